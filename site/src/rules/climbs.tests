// Draws jobs and margins that hold a level, and then climb or fall to the latest night.
import ../testing/histories { AnyLevel, Rhythm, day, noisy, series, smallest_change, trend }
import ./margins { outlook_of }

type Held = Int where 1 <= it <= 400
type Climbing = Int where 5 <= it <= 60
type Gain = Int where 0 <= it <= 600

// It starts up to `delay` days after the level's last night, and gains `extra` seconds a day more
// than it needs to make the smallest change.
data Ascent { rhythm: Rhythm, nights: Climbing, delay: u8, extra: Gain, is_up: Bool }

// Returns the nights with the climb added, and its pace in seconds a day.
fn Ascent.after(self, earlier: [Int]) -> (List<Int>, Int) {
  (level, eve) = (earlier[earlier.size - 1], @rhythm.day_of(earlier.size - 1))
  knee = eve + Int(@delay) % (@rhythm.day_of(earlier.size) - eve)
  days = List.filled_by(@nights, i => @rhythm.day_of(earlier.size + i) - knee)
  speed = smallest_change(level).ceil_div(days[@nights - 1]) + @extra
  pace = if @is_up { speed } else { -speed }
  (earlier.list() + days.map(since => level + pace * since), pace)
}

fn expect_creep(earlier: [Int], ascent: Ascent, shifts: [Int]) {
  (values, pace) = ascent.after(earlier)
  found = trend(values, ascent.rhythm)
  expect found.shifts.map(shift => shift.date) == shifts.map(at => day(ascent.rhythm.day_of(at)))
  expect found.ongoing_rate() is some(rate) and 100 * (rate - pace * 365 / 12).abs() <= rate.abs()
  expect (found.first_level() - values[0]).abs() <= 1
  expect (found.last_level() - values[values.size - 1]).abs() <= 1
}

test "a steady climb from a level is creep at its own pace, with no shift" (
  level: AnyLevel,
  held: Held,
  ascent: Ascent,
) {
  set_time_limit(120s)
  if held + ascent.nights >= 10 { expect_creep(List.filled(held, Int(level)), ascent, []) }
}

type Stage = Int where 5 <= it <= 40

test "a shift before a climb keeps its date" (
  level: AnyLevel,
  before: Stage,
  extra: Gain,
  held: Stage,
  ascent: Ascent,
) {
  set_time_limit(120s)

  // A climb back toward the first level could end a spell.
  jump = (smallest_change(level) + extra) * if ascent.is_up { 1 } else { -1 }
  expect_creep(List.filled(before, Int(level)) + List.filled(held, level + jump), ascent, [before])
}

test "a spell before a climb leaves nothing behind" (
  level: AnyLevel,
  before: Stage,
  away: Stage,
  held: Stage,
  ascent: Ascent,
) {
  set_time_limit(120s)

  // A climb that takes up much of the history counts as noise in the search for spells.
  spell = List.filled(before + 3 * ascent.nights, Int(level)) + List.filled(away - 4, level + 7200)
  expect_creep(spell + List.filled(held, Int(level)), ascent, [])
}

test "a climb back through an old level isn't taken for the end of a spell" (
  level: AnyLevel,
  before: Stage,
  held: Stage,
  ascent: Ascent,
) {
  set_time_limit(120s)
  (values, pace) = ascent.after(List.filled(before + held, Int(level)))
  old_level = values[values.size - 2]
  found = trend(List.filled(before, old_level) + values[before..].list(), ascent.rhythm)
  expect found.ongoing_rate() is some(rate) and 100 * (rate - pace * 365 / 12).abs() <= rate.abs()
  expect found.spells.is_empty() and (found.last_level() - values[values.size - 1]).abs() <= 1
}

// A year of nights at 7 h ends with eight that gain 3 min a day.
fn fortnight() -> List<Int> {
  List.filled(192, 25_200) + [4, 5, 6, 7, 11, 12, 13, 14].map(days => 25_200 + 180 * days)
}

fn has_its_pace(values: [Int]) -> Bool {
  found = trend(values, :four_a_week)
  found.shifts.is_empty() and found.ongoing_rate() is some(rate) and 4 * (rate - 5475).abs() <= 5475
}

test "one freak night on the way doesn't hide a climb" {
  var values = fortnight()
  values[each(188..199)] += each(-3600, 3600)
  expect has_its_pace(values)
}

test "a little noise seldom hides a climb" {
  expect List.filled_by(50, seed => noisy(fortnight(), 1, seed)).count(has_its_pace) >= 40
}

test "a climb is found in a job that grows only on the nights that it runs" {
  values = List.filled(192, 25_200) + [2, 3, 4, 5, 7, 8, 9, 10].map(runs => 25_200 + 252 * runs)
  expect has_its_pace(values)
}

test "a climb is found in times that are given in whole minutes" {
  rising = List.filled_by(40, i => 20 * (Rhythm.four_a_week.day_of(i) + 4))
  found =
    trend(List.filled(800, 3600) + rising.map(gain => 3600 + (gain + 30) / 60 * 60), :four_a_week)
  expect found.shifts.is_empty() and found.ongoing_rate() is some(rate) and 590 < rate < 630
}

test "two steps are no climb, however close they come" {
  (rhythm, first, second) = (each(Rhythm.all), each(3..=6), each(3..=6))
  values = List.filled(100, 25_200) + List.filled(first, 26_100) + List.filled(second, 27_000)
  expect find_climb(List.filled_by(values.size, i => Point {
    date: day(rhythm.day_of(i)),
    seconds: values[i],
  })) is none
}

test "a fall that's a second short of the smallest change isn't creep" {
  for (drop, is_creep) in [(599, false), (600, true)] {
    values = List.filled(100, 25_200) + List.filled_by(10, i => 25_200 - drop * (i + 1) / 10)
    expect trend(values).creeps.is_empty() != is_creep
  }
}

type Side = Int where 1 <= it <= 60

test "a plain step never gets a date for running out" (
  rhythm: Rhythm,
  before: AnyLevel,
  after: AnyLevel,
  earlier: Side,
  later: Side,
) {
  values = List.filled(earlier, Int(before)) + List.filled(later, Int(after))
  expect outlook_of(series(values, rhythm)) is not :runs_out(_)
}

test "a plain step is never ongoing creep, wherever it falls in a short history" {
  (rhythm, nights, drop) = (each(Rhythm.all), each(10..=16), each(300, 660, 1200, 3600, 7000))
  for at in 1..nights {
    values = List.filled(at, 7200) + List.filled(nights - at, 7200 - drop)
    expect trend(values, rhythm).ongoing_rate() is none
  }
}
