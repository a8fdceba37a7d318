// Draws jobs and margins that hold a level, and then keep leaving it for under five nights.
import ../testing/histories { Extra, day, levels, noisy, series, smallest_change, trend }
import ./findings { Finding, finding_of }
import ./margins { outlook_of }

type HighLevel = Int where 1200 <= it <= 30_000
type Held = Int where 20 <= it <= 60
type Away = Int where 1 <= it <= 4
type Back = Int where 1 <= it <= 4
data Relapse { away: Away, back: Back }
type Relapses = List<Relapse> where 1 <= it.size <= 4

// The last spell may still be going on, for `open` nights.
type Open = Int where 0 <= it <= 4

// Returns whether each night is in a spell. The relapses go round three times.
fn marks(held: Int, relapses: [Relapse], open: Int) -> List<Bool> {
  round = relapses.flat_map(one => List.filled(one.away, true) + List.filled(one.back, false))
  List.filled(held, false) + round.repeat(3) + List.filled(open, true)
}

fn keep_coming_back(marked: [Bool]) -> Bool {
  marked.last_items(20).count(is_away => is_away) >= 11 and marked.last_items(5).has(true)
}

test "a trend ends where most of its latest nights are, just when their spells keep coming back" (
  level: HighLevel,
  is_up: Bool,
  extra: Extra,
  held: Held,
  relapses: Relapses,
  open: Open,
) {
  gap = smallest_change(level) + extra
  moved = if is_up { level + gap } else { level - gap }
  marked = marks(held, relapses, open)
  values = marked.map(is_away => if is_away { moved } else { Int(level) })
  found = trend(values)
  expect (found.between_spells is not none) == keep_coming_back(marked)
  if keep_coming_back(marked) {
    expect (found.first_level(), found.last_level()) == (level, moved)
    expect found.creeps.is_empty() and found.spells.is_empty()
    expect finding_of(series(values)) == if is_up { Finding.slower } else { Finding.faster }
    expect outlook_of(series(values)) == if moved > 0 { :holding } else { :gone }
  }
}

table minutes_of(mark: u8) -> Int {
  '^'  => 180
  '#'  => 120
  '_'  => 20
  else => 60
}

// Each mark is a night, and forty nights of 1 h come first.
fn minutes_now(nights: Str) -> Int {
  trend(levels([(40, 60)]) + nights.bytes.map(mark => 60 * minutes_of(mark))).last_level() / 60
}

test "spells keep coming back only if they fill eleven of the latest twenty nights, to one side" {
  expect minutes_now("###...####...####...") == 120
  expect minutes_now("##....####...####...") == 60
  expect minutes_now("###...####...####....") == 60
  expect minutes_now("###._.####...####...") == 120
  expect minutes_now("###...____...####...") == 60
}

test "spells keep coming back only if they fill one of the latest five nights" {
  expect minutes_now("####.####.####.####....") == 120
  expect minutes_now("####.####.####.####.....") == 60
}

test "a spell of five nights doesn't count as coming back, or hide the level from those that do" {
  expect minutes_now("#####...###...###...") == 60
  expect minutes_now("######...###.###.###.###.###.") == 120
}

test "spells that keep coming back outrank a recent step" {
  expect minutes_now("####.####.####.....^^^") == 120
  expect minutes_now("####.####.####.....#") == 120
}

test "creep under spells that keep coming back isn't carried forward" {
  values = List.filled_by(100, i => 3600 + 20 * i + if i >= 60 and i % 4 != 3 { 3600 } else { 0 })
  found = trend(values)

  // The middle two of the last 20 are nights 85 and 86.
  expect (found.first_level(), found.last_level()) == (3600, 8910)
  expect found.ongoing_rate() is none and finding_of(series(values)) == :slower
}

test "a creeping job that has always had a light night each week is still creeping" {
  light = each(1, 2, 3)
  values = List.filled_by(100, i => 7200 + 20 * i - if i % 4 == light { 1200 } else { 0 })
  expect finding_of(series(values)) == :creeping and trend(values).last_level() > 9100
}

test "a shift keeps its date, though the old level has come back once a week since" {
  found = trend(levels([(40, 60), (10, 120)]) + levels([(1, 60), (4, 120)]).repeat(5))
  expect found.shifts.map(shift => shift.date) == [day(40)] and found.last_level() == 7200
}

test "a quiet week doesn't make a level of a job's light nights" {
  weeks = levels([(1, 60), (3, 120)]).repeat(6)
  found = trend(levels([(20, 120)]) + weeks + levels([(5, 60), (3, 120)]) + weeks)
  expect found.shifts.is_empty() and (found.first_level(), found.last_level()) == (7200, 7200)
}

test "spells that keep coming back are seen through noise" {
  (away, percent) = (each(2, 3, 4), each(2, 4))
  for seed in 0..10 {
    values = noisy(levels([(100, 60)]) + levels([(away, 120), (1, 60)]).repeat(20), percent, seed)
    in_order = values.last_items(20).sorted()
    expect trend(values).last_level() == (in_order[9] + in_order[10]) / 2
    expect finding_of(series(values)) == :slower
  }
}

test "the few nights between recurring spells don't make up a shift in a noisy, creeping job" {
  for seed in 0..20 {
    values = List.filled_by(190, i => 10 * i + if i >= 100 and i % 4 != 3 { 7200 } else { 3600 })
    found = trend(noisy(values, 4, seed))
    expect found.between_spells is not none and found.shifts.all(shift => shift.date < day(100))
  }
}
