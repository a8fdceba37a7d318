// Finds the spells that are over, by the jumps at their two ends, so that a trend can leave them
// out. The search for steps misses many of them, since it needs five nights at each level. The ones
// that it does see are the ones that are told, and come from shifts.stet.
import ./definitions {
  CleanChange, are_alike, is_a_jump, is_a_spell, is_at, is_cut_from, is_in_a_spell, is_level_before,
  is_on_its_side, is_over, loses_only_spells, times,
}
import ./points { Point, are_by_date }
import ./stats {
  doubt_between, doubt_factor, extent, jump_factor, low_noise_of, median, stray_factor,
}
import ./steps { least_change, shortest_level, window }

// A spell is brief if it lasts under five nights, and then one night on each side shows that it's
// over. A long one takes `nights_beside`.
type Length = brief | long
const nights_beside = 3

// Where a spell lies. `from` is the position of its first night, and `to` that of the first night
// back. `noise` is that of the nights around it.
data SpellBounds { from: Int, to: Int, noise: Int }

fn SpellBounds.size(self) -> Int { @to - @from }
fn SpellBounds.covers(self, other: SpellBounds) -> Bool { @from <= other.from and other.to <= @to }

fn SpellBounds.is_clear_of(self, other: SpellBounds) -> Bool {
  other.to < @from or @to < other.from
}

fn SpellBounds.stands_out(self, gap: Int, least: Int) -> Bool {
  gap.abs() >= max(least, jump_factor * @noise)
}

data Nights { values: List<Int>, noise: Int, sought: Length }

fn Nights.new(points: [Point], noise: Int, sought: Length) -> Nights {
  Nights { values: points.map(point => point.seconds), noise, sought }
}

// Half the smallest change will do, since a spell needn't come all the way back. For a brief spell
// it's half the least that any job has, since a margin's smallest change can be far above its
// job's. Asking so little of a long one would take creep that was later mended for a spell.
fn Nights.least_jump(self, level: Int) -> Int {
  least_change(if @sought == :brief { 0 } else { level }) / 2
}

fn Nights.jumps_at(self, night: Int) -> Bool {
  claim result or is_on_its_side(@values, night, @values[night - 1], @noise)

  before = @values[night - 1]
  (@values[night] - before).abs() >= max(@least_jump(before), jump_factor * @noise)
}

// Returns the nights before this one, back to the last jump among them.
fn Nights.run_before(self, night: Int) -> [Int] {
  claim 0 < result.size <= night <= @values.size and result == @values[night - result.size..night]
  claim every seconds in result { is_on_its_side(@values, night - 1, seconds, @noise) }

  var from = night - 1
  while from > 0 and not @jumps_at(from) { from -= 1 }
  @values[from..night]
}

// Returns this night and those after it, up to the next jump.
fn Nights.run_from(self, night: Int) -> [Int] {
  claim every seconds in result { is_on_its_side(@values, night, seconds, @noise) }

  var to = night + 1
  while to < @values.size and not @jumps_at(to) { to += 1 }
  @values[night..to]
}

// A job varies more once it has grown, so the noise beside a spell can be far above the year's.
fn Nights.bounds(self, from: Int, to: Int) -> SpellBounds {
  (earlier, later) = (@values[..from].last_items(window), @values[to..].first_items(window))
  var noise = max(@noise, low_noise_of(earlier.list() + later.list()))
  for side in [earlier, later] {
    if side.size == window { noise = max(noise, low_noise_of(side)) }
  }

  SpellBounds { from, to, noise }
}

// The level that the nights jump away from at `from`. A night is at it if it's less than `reach`
// away.
data Level { seconds: Int, reach: Int, from: Int }

fn Level.holds(self, value: Int) -> Bool { (value - @seconds).abs() < @reach }
fn Level.is_close(self, value: Int) -> Bool { 2 * (value - @seconds).abs() < @reach }
fn Level.holds_all(self, values: [Int]) -> Bool { values.all(value => @holds(value)) }

// The nights were at this level and jumped from it, and even the edge of its reach is still at it.
spec fn Nights.leave(self, level: Level) -> Bool {
  is_a_jump(@values, level.from, @noise)
    and is_on_its_side(@values, level.from - 1, level.seconds, @noise)
    and is_level_before(@values, level.from, level.seconds)
    and (@values[level.from - 1] - level.seconds).abs() < level.reach
    and is_at(level.seconds, level.seconds + level.reach - 1, @values[level.from], @noise)
}

// The spell is over, and no clean change falls inside it.
spec fn Nights.have_spell(self, spell: SpellBounds) -> Bool {
  0 < spell.from < spell.to < @values.size
    and is_a_spell(@values, spell.from, spell.to, @noise)
    and is_on_its_side(@values, spell.from - 1, @values[spell.to], @noise)
}

fn Nights.level_left_at(self, from: Int) -> Level? {
  claim if result is some(left) { left.from == from and @leave(left) }

  if not @jumps_at(from) { return none }
  seconds = median(@run_before(from).last_items(nights_beside))
  jump = (@values[from] - seconds).abs()
  reach = max(min(least_change(seconds), jump), min(stray_factor * @noise, jump / 2))
  level = Level { seconds, reach, from }
  if level.holds(@values[from - 1]) and not level.holds(@values[from]) { level } else { none }
}

// Returns the spell that ends on this night, if the nights jump back to the level there.
fn Nights.spell_to(self, level: Level, to: Int) -> SpellBounds? {
  claim if result is some(found) {
    found.from == level.from
      and found.to == to
      and is_a_jump(@values, to, @noise)
      and (@values[to] - level.seconds).abs() < level.reach
  }

  if not level.holds(@values[to]) { return none }
  spell = @bounds(level.from, to)
  jumps = [@values[level.from] - level.seconds, @values[to] - @values[to - 1]]
  if jumps.all(jump => spell.stands_out(jump, @least_jump(level.seconds))) { spell } else { none }
}

// A spell can pass close by its level on the way, so it ends at the return that comes nearest.
// Among those that noise can't tell apart, that's the first.
fn Nights.brief_spell_from(self, from: Int) -> SpellBounds? {
  claim if result is some(found) { found.from == from and @have_spell(found) }

  level = try @level_left_at(from)
  var spells = List<SpellBounds>()
  for to in from + 1..min(from + shortest_level, @values.size) {
    invariant every spell in spells {
      spell.from == from and is_over(@values, from, spell.to, level.seconds, @noise)
    }

    invariant every spell in spells { is_on_its_side(@values, from - 1, @values[spell.to], @noise) }

    // Its jumps can be small, but together they have to make the smallest change.
    if extent(@values[from - 1..to]) < least_change(level.seconds) { continue }
    spells.push(@spell_to(level, to) else continue)
  }

  spells.min_by(spell => (@values[spell.to] - level.seconds).abs() / (jump_factor * @noise + 1))
}

// A level is backed by each night that its chain of spells covers. Those at the level count a
// little more than those in a spell, which decides between two levels that cover the same nights.
const level_night_weight = 5
const spell_night_weight = 4

// Returns how sure the level is that a chain of spells left. One that held for five nights is as
// sure as if every night had been at it.
fn Nights.weight(self, chain: [SpellBounds]) -> Int {
  runs = chain.map(spell => max(@run_before(spell.from).size, @run_from(spell.to).size))
  if runs.any(nights => nights >= shortest_level) { return level_night_weight * @values.size }
  (from, to) = (chain[0].from, chain[chain.size - 1].to)
  covered = @run_before(from).size + (to - from) + @run_from(to).size
  away = chain.sum(spell => spell.size())
  level_night_weight * (covered - away) + spell_night_weight * away
}

// The nights between two spells look like a spell themselves, from the other level. So spells are
// chained by their level, and the surest level has the first pick. In a tie, the shorter spell
// does.
fn Nights.brief_spells(self) -> List<SpellBounds> {
  claim every spell in result { @have_spell(spell) }

  var chains = List<List<SpellBounds>>()
  for night in 1..@values.size {
    invariant every chain in chains {
      every link in chain { @have_spell(link) }
    }

    spell = @brief_spell_from(night) else continue
    last_jump = night - @run_before(night).size
    match chains.find_last_where(chain => last_jump <= chain[chain.size - 1].to < night) {
      some(i) => chains[i].push(spell)
      none => chains.push([spell])
    }
  }

  weighed = chains.flat_map(chain => {
    weight = @weight(chain)
    chain.map(spell => (weight, spell))
  })

  var found = List<SpellBounds>()
  for (_, spell) in weighed.sorted_by(((weight, spell)) => (-weight, spell.size())) {
    if found.all(other => spell.is_clear_of(other) or spell.covers(other)) {
      found.retain(other => not spell.covers(other))
      found.push(spell)
    }
  }

  found
}

fn put_stand_ins(edit points: List<Point>, spell: SpellBounds, level: Int) {
  claim points.size == old points.size and every i, was in old points {
    points[i]
      == if spell.from <= i < spell.to {
        Point { ..was, seconds: level, is_stand_in: true }
      } else {
        was
      }
  }

  for edit point in points[spell.from..spell.to] {
    point.seconds = level
    point.is_stand_in = true
  }
}

fn replace_brief_spells(take points: List<Point>, noise: Int) -> List<Point> {
  claim loses_only_spells(old points, result, noise)
  claim is_cut_from(result, old points)
  claim if are_by_date(old points) { are_by_date(result) }
  claim every change: CleanChange {
    if change.is_in(old points, noise) { change.is_in(result, noise) }
  }

  nights = Nights(points, noise, :brief)
  for spell in nights.brief_spells() {
    invariant points.size == nights.values.size
    invariant every i in 0..points.size { points[i].date == (old points)[i].date }

    // A stand-in stays on its night's side of a clean change, and never takes its first night.
    invariant every i in 0..points.size {
      is_on_its_side(nights.values, i, points[i].seconds, noise)
    }

    invariant every i in 0..points.size {
      are_alike(points[i], (old points)[i])
        or (i > 0 and is_on_its_side(nights.values, i - 1, nights.values[i], noise))
    }

    invariant every i in 0..points.size {
      are_alike(points[i], (old points)[i]) or (points[i].is_stand_in and 0 < i < points.size - 1)
    }

    invariant every i in 0..points.size {
      are_alike(points[i], (old points)[i]) or is_in_a_spell(nights.values, i, noise)
    }

    before = nights.run_before(spell.from).last_items(nights_beside).list()
    after = nights.run_from(spell.to).first_items(nights_beside).list()
    level = median(before + after)
    prove is_on_its_side(nights.values, spell.from - 1, level, noise)
    prove every i in spell.from - 1..=spell.to { is_on_its_side(nights.values, i, level, noise) }
    put_stand_ins(edit points, spell, level)

    // What a spell left behind would otherwise be fitted as creep.
    if spell.stands_out(after[0] - before[before.size - 1], least_change(level) / 2) {
      points[spell.to].starts_afresh = true
    }
  }

  points
}

// It ends at the first jump back that holds for long enough. There's none if the nights drift back.
fn Nights.long_spell_from(self, from: Int) -> SpellBounds? {
  claim if result is some(found) { found.from == from and @have_spell(found) }

  if not (nights_beside <= from < @values.size - 1) { return none }
  level = try @level_left_at(from)

  // A small jump that's followed by another like it is the start of creep.
  (jump, next) = (@values[from] - level.seconds, @values[from + 1] - @values[from])
  if jump.abs() < min(least_change(level.seconds), 2 * next.abs()) { return none }
  if not level.holds_all(@values[from - nights_beside..from]) { return none }
  for to in from + 1..=@values.size - nights_beside {
    if not level.holds_all(@values[to..to + nights_beside]) { continue }
    spell = @spell_to(level, to) else {
      if level.is_close(@values[to]) { return none }
      continue
    }

    prove is_over(@values, from, to, level.seconds, @noise)
    is_mostly_away = 2 * @values[from..to].count(value => level.is_close(value)) < spell.size()
    return if spell.size() >= shortest_level and is_mostly_away { spell } else { none }
  }

  none
}

// The levels on the two sides of a long spell, and the gap that noise alone could put between them.
// The search for steps can see both sides only if they `are_settled`.
data Sides { before: Int, after: Int, doubt: Int, are_settled: Bool }

// Creep pulls a median away from the spell's edge, so this takes only as many nights as bring the
// doubt down to half the smallest change.
fn Nights.sides_of(self, spell: SpellBounds) -> Sides {
  (earlier, later) = (@run_before(spell.from), @run_from(spell.to))
  least = least_change(@values[spell.from - 1])

  // With n nights on each side, the doubt is doubt_factor × noise × √(2 / n). This is the n at
  // which that comes to least / 2.
  enough = max(nights_beside, 2 * (2 * doubt_factor * spell.noise / least).pow(2))
  (before, after) = (earlier.last_items(enough), later.first_items(enough))
  Sides {
    before: median(before),
    after: median(after),
    doubt: doubt_between(before.size, after.size, spell.noise),
    are_settled: min(earlier.size, later.size) >= shortest_level,
  }
}

fn Sides.gap(self) -> Int { (@after - @before).abs() }

// Between settled sides, the steps are the better judge of a gap that noise might explain.
fn Sides.are_level(self) -> Bool {
  @gap() < least_change(@before) or (not @are_settled and @gap() < @doubt)
}

// The jump back from one spell never begins another, so this steps over the brief ones too.
fn Nights.long_spells(self) -> List<SpellBounds> {
  claim every spell in result { @have_spell(spell) }
  claim every i in 1..result.size { result[i - 1].to < result[i].from }

  var found = List<SpellBounds>(), night = 1
  while night < @values.size {
    invariant every earlier in found { @have_spell(earlier) and earlier.to < night }

    if @long_spell_from(night) is some(spell) and @sides_of(spell).are_level() {
      found.push(spell)
      night = spell.to
    } else if @brief_spell_from(night) is some(spell) {
      night = spell.to
    }

    night += 1
  }

  found
}

fn cut_out(edit points: List<Point>, spell: SpellBounds, starts_afresh: Bool) {
  spec gone = spell.to - spell.from
  claim 0 <= spell.from <= spell.to <= old points.size and points.size == old points.size - gone
  claim every i, kept in points {
    are_alike(kept, (old points)[if i < spell.from { i } else { i + gone }])
  }

  claim every i in spell.to..old points.size { are_alike(points[i - gone], (old points)[i]) }

  claim every change: CleanChange {
    every noise: Int {
      if change.is_in(old points, noise) and change.is_outside(old points, spell.from, spell.to) {
        change.is_in(points, noise)
      }
    }
  }

  if starts_afresh { points[spell.to].starts_afresh = true }
  points.remove_range(spell.from, spell.to)
}

fn drop_long_spells(take points: List<Point>, noise: Int) -> List<Point> {
  claim loses_only_spells(old points, result, noise)
  claim is_cut_from(result, old points)
  claim if are_by_date(old points) { are_by_date(result) }
  claim every change: CleanChange {
    if change.is_in(old points, noise) { change.is_in(result, noise) }
  }

  nights = Nights(points, noise, :long)
  spells = nights.long_spells()
  for at, spell in reverse spells {
    // The latest spell is cut first, so the nights before it keep their positions.
    spec untouched = if at < spells.size { spells[at].from } else { nights.values.size }

    invariant untouched <= points.size
      and every i in 0..untouched { are_alike(points[i], (old points)[i]) }
    invariant is_cut_from(points, old points)

    invariant every i in untouched..nights.values.size {
      is_in_a_spell(times(old points), i, noise)
        or any k in untouched..points.size { are_alike(points[k], (old points)[i]) }
    }

    sides = nights.sides_of(spell)
    starts_afresh =
      sides.are_settled or spell.stands_out(sides.gap(), least_change(sides.before) / 2)
    prove every i in spell.from..spell.to { is_in_a_spell(times(old points), i, noise) }
    cut_out(edit points, spell, starts_afresh)
    prove every i in 0..spell.from { are_alike(points[i], (old points)[i]) }
    prove every i in spell.to..untouched { are_alike(points[i - spell.size()], (old points)[i]) }
  }

  points
}

// Long spells go first, or the three nights beside one could be taken for a brief spell. They get a
// second look, since a brief spell can also break up those three nights.
pub fn without_spells(points: [Point]) -> List<Point> {
  spec typical = low_noise_of(points.map(point => point.seconds))
  spec first_look = drop_long_spells(points.list(), typical)
  spec second_look = replace_brief_spells(first_look, typical)

  // Each look leaves out only spells that are over, among the nights that the one before it left.
  claim loses_only_spells(points, first_look, typical)
  claim loses_only_spells(first_look, second_look, typical)
  claim loses_only_spells(second_look, result, typical)
  claim is_cut_from(result, points)
  claim if are_by_date(points) { are_by_date(result) }

  // A clean change is never dropped with a spell, or moved to another date.
  claim every change: CleanChange {
    if change.is_in(points, typical) { change.is_in(result, typical) }
  }

  noise = low_noise_of(points.map(point => point.seconds))
  rest = drop_long_spells(points.list(), noise)
  drop_long_spells(replace_brief_spells(rest, noise), noise)
}
