// Finds the spells that are over, by the jumps at their two ends, so that a trend can leave them
// out. The search for steps misses many of them, since it needs five nights at each level.
import time { Date }
import ./stats { low_noise_of, median }
import ./steps { least_change, shortest_level, window }

// The level next to a spell is the median of up to this many nights.
const nights_beside = 3

// A jump of a minute will do, since a job's can be under its margin's smallest change.
const least_jump = 60

// This is how many times the noise a jump has to be.
const jump_factor = 6

// A night can be this many times the noise from a level, and still be at it.
const stray_factor = 10

// One night, as a trend sees it. A stand-in takes the place of a night in a brief spell, so that
// the night still counts toward how long its level has held.
pub data Point { date: Date, seconds: Int, is_stand_in: Bool = false, starts_afresh: Bool = false }

// `from` is the position of a spell's first night, and `to` that of the first night back. `noise`
// is that of the nights around it.
data Span { from: Int, to: Int, noise: Int }

fn Span.size(self) -> Int { @to - @from }

fn Span.stands_out(self, gap: Int, least: Int) -> Bool {
  gap.abs() >= max(least, jump_factor * @noise)
}

data Nights { values: List<Int>, noise: Int }

fn Nights.new(points: [Point], noise: Int) -> Nights {
  Nights { values: points.map(point => point.seconds), noise }
}

fn Nights.jumps_at(self, night: Int) -> Bool {
  before = @values[night - 1]
  (@values[night] - before).abs() >= max(least_jump, jump_factor * @noise)
}

// Returns the nights before this one, back to the last jump among them.
fn Nights.run_before(self, night: Int) -> [Int] {
  var from = night - 1
  while from > 0 and not @jumps_at(from) { from -= 1 }
  @values[from..night]
}

// Returns this night and those after it, up to the next jump.
fn Nights.run_from(self, night: Int) -> [Int] {
  var to = night + 1
  while to < @values.size and not @jumps_at(to) { to += 1 }
  @values[night..to]
}

// A job varies more once it has grown, so the noise beside a spell can be far above the year's.
fn Nights.span(self, from: Int, to: Int) -> Span {
  (earlier, later) = (@values[..from].last_items(window), @values[to..].first_items(window))
  var noise = max(@noise, low_noise_of(earlier.list() + later.list()))
  for side in [earlier, later] {
    if side.size == window { noise = max(noise, low_noise_of(side)) }
  }

  Span { from, to, noise }
}

// The level that the nights jump away from at `from`. A night is at it if it's less than `reach`
// away.
data Level { seconds: Int, reach: Int, from: Int }

fn Level.holds(self, value: Int) -> Bool { (value - @seconds).abs() < @reach }

fn Nights.level_left_at(self, from: Int) -> Level? {
  if not @jumps_at(from) { return none }
  seconds = median(@run_before(from).last_items(nights_beside))
  jump = (@values[from] - seconds).abs()
  reach = max(min(least_change(seconds), jump), min(stray_factor * @noise, jump / 2))
  level = Level { seconds, reach, from }
  if level.holds(@values[from - 1]) and not level.holds(@values[from]) { level } else { none }
}

// Returns the spell that ends on this night, if the nights jump back to the level there.
fn Nights.spell_to(self, level: Level, to: Int) -> Span? {
  if not level.holds(@values[to]) { return none }
  spell = @span(level.from, to)
  jumps = [@values[level.from] - level.seconds, @values[to] - @values[to - 1]]

  // The jump back can be the smaller one, since it needn't come all the way.
  if jumps.all(jump => spell.stands_out(jump, least_jump / 2)) { spell } else { none }
}

// A spell can pass close by its level on the way, so it ends at the return that comes nearest.
fn Nights.brief_spell_from(self, from: Int) -> Span? {
  level = try @level_left_at(from)
  var spells = List<Span>()
  for to in from + 1..min(from + shortest_level, @values.size) {
    spells.push(@spell_to(level, to) else continue)
  }

  spells.min_by(spell => (@values[spell.to] - level.seconds).abs())
}

// Returns how much a chain of spells from one level accounts for. Every night that it covers
// counts, and those at the level count a little more.
fn Nights.weight(self, chain: [Span]) -> Int {
  (from, to) = (chain[0].from, chain[chain.size - 1].to)
  covered = @run_before(from).size + (to - from) + @run_from(to).size
  5 * covered - chain.sum(spell => spell.size())
}

// The nights between two spells look like a spell themselves, from the other level. So spells are
// chained by their level, and the chain that accounts for most has the first pick.
fn Nights.brief_spells(self) -> List<Span> {
  var chains = List<List<Span>>()
  for night in 1..@values.size {
    spell = @brief_spell_from(night) else continue
    last_jump = night - @run_before(night).size
    match chains.find_last_where(chain => last_jump <= chain[chain.size - 1].to < night) {
      some(i) => chains[i].push(spell)
      none => chains.push([spell])
    }
  }

  var found = List<Span>()
  for spell in chains.sorted_by(chain => -@weight(chain)).flatten() {
    if found.all(other => other.to < spell.from or spell.to < other.from) { found.push(spell) }
  }

  found
}

fn replace_brief_spells(edit points: List<Point>, noise: Int) {
  nights = Nights(points, noise)
  for spell in nights.brief_spells() {
    before = nights.run_before(spell.from).last_items(nights_beside).list()
    after = nights.run_from(spell.to).first_items(nights_beside).list()
    level = median(before + after)
    for edit point in points[spell.from..spell.to] {
      point.seconds = level
      point.is_stand_in = true
    }

    // What a spell left behind would otherwise be fitted as creep.
    if spell.stands_out(after[0] - before[before.size - 1], least_change(level) / 2) {
      points[spell.to].starts_afresh = true
    }
  }
}

pub fn without_spells(points: [Point]) -> List<Point> {
  noise = low_noise_of(points.map(point => point.seconds))
  var rest = points.list()
  replace_brief_spells(edit rest, noise)
  rest
}
