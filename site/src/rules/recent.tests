// Draws jobs and margins that hold a level and then jump, under five nights from the end.
import ../testing/histories {
  AnyLevel, Extra, Move, day, levels, noisy, series, smallest_change, trend,
}
import ./findings { Finding, finding_of }
import ./margins { outlook_of }

type Held = Int where 5 <= it <= 40
type Moves = List<Move> where 1 <= it.size <= 4

fn is_a_climb(level: Int, latest: [Int]) -> Bool {
  nights = [level] + latest.list()
  gaps = List.filled_by(latest.size, i => nights[i + 1] - nights[i])
  least = smallest_change(level)
  latest.size >= 2 and (gaps.all(gap => gap >= least) or gaps.all(gap => gap <= -least))
}

// Each of `latest` is at least the smallest change from the level.
fn level_now(level: Int, latest: [Int]) -> Int {
  is_one_sided = latest.all(night => night > level) or latest.all(night => night < level)
  if latest.size < 3 or not is_one_sided { return level }
  in_order = latest.sorted()
  middle = (in_order[1] + in_order[latest.size - 2]).floor_div(2)
  [middle, latest[latest.size - 1]].min_by(night => (night - level).abs()) else panic("it has two")
}

// `earlier` ends with five nights or more at one level.
fn expect_recent_step(earlier: [Int], moves: [Move]) {
  level = earlier[earlier.size - 1]
  latest = moves.map(move => move.applied_to(level))
  values = earlier.list() + latest
  if values.size < 10 or is_a_climb(level, latest) { return }

  (found, first, now) = (trend(values, :weekly), earlier[0], level_now(level, latest))
  expect found.creeps.is_empty() and found.shifts.all(shift => shift.date < day(7 * earlier.size))
  expect (found.first_level(), found.last_level()) == (first, now)
  expect outlook_of(series(values, :weekly)) == if now > 0 { :holding } else { :gone }
  expect finding_of(series(values, :weekly))
    == if (now - first).abs() < smallest_change(first) {
      Finding.steady
    } else if now > first {
      :slower
    } else {
      :faster
    }
}

test "a recent step is neither creep nor a shift, and three nights of it move the level" (
  level: AnyLevel,
  held: Held,
  moves: Moves,
) {
  expect_recent_step(List.filled(held, Int(level)), moves)
}

test "a recent step follows its rule after a shift" (
  level: AnyLevel,
  before: Held,
  shift: Move,
  held: Held,
  moves: Moves,
) {
  // A step back toward the first level can end a spell.
  onward = moves.map(move => Move { ..move, is_up: shift.is_up })
  earlier = List.filled(before, Int(level)) + List.filled(held, shift.applied_to(level))
  expect_recent_step(earlier, onward)
}

type Length = Int where 1 <= it <= 12
type Back = Int where 3 <= it <= 8

test "a recent step follows its rule after a spell" (
  level: AnyLevel,
  before: Held,
  spell: Move,
  length: Length,
  back: Back,
  moves: Moves,
) {
  // Nights that differ by exactly a minute can't be told from rounding, which counts as noise.
  if (spell.applied_to(level) - level).abs() == 60 { return }
  earlier = List.filled(before, Int(level))
    + List.filled(length, spell.applied_to(level))
    + List.filled(back, Int(level))
  expect_recent_step(earlier, moves)
}

test "a margin that has held a lower level for its last nights is shown at it" (
  level: AnyLevel,
  held: Held,
  extra: Extra,
) {
  lower = Move { is_up: false, extra }.applied_to(level)
  for nights in max(3, 10 - held)..=6 {
    expect trend(List.filled(held, Int(level)) + List.filled(nights, lower), :weekly).last_level()
      == lower
  }
}

type Percent = Int where 1 <= it <= 99

// A change that's a step for a short job can be under the smallest one for its margin.
test "a margin is shown at a recent step's level even if the night before had gone part of the way" (
  level: AnyLevel,
  held: Held,
  part: Percent,
  extra: Extra,
) {
  earlier = List.filled(held + 1, Int(level)) + [level - smallest_change(level) * part / 100]
  lower = Move { is_up: false, extra }.applied_to(level)
  found = trend(earlier + List.filled(each(3, 4), lower), :weekly)
  expect found.creeps.is_empty() and (found.first_level(), found.last_level()) == (level, lower)
}

test "a recent step counts against the one that it undoes, which isn't then for good" {
  found = trend(levels([(20, 60), (6, 180), (2, 60)]), :weekly)
  expect found.shifts.is_empty() and found.creeps.is_empty() and found.last_level() == 180 * 60
}

test "a recent step is seen through noise" {
  (held, nights, minutes) = (each(9, 46, 196), each(1..=4), each(20, 120))
  for seed in 0..10 {
    values = noisy(levels([(held, 60), (nights, minutes)]), 2, seed)
    found = trend(values, :weekly)
    expect found.creeps.is_empty()
      and found.shifts.is_empty()
      and found.has_changed() == (nights >= 3)
    expect found.last_level() == level_now(found.first_level(), values[held..])
  }
}

// It's slower by `slope` seconds on each of the last `nights` month ends.
fn late_creep(nights: Int, slope: Int) -> List<Int> {
  List.filled_by(12, i => 3600 + slope * max(0, i + nights - 11))
}

test "late creep at an even pace is never taken for a step" {
  (nights, slope) = (each(4, 5, 6), each(120, 240, 359, 360, 361, 420, 1800))
  expect finding_of(series(late_creep(nights, slope), :weekly)) == :creeping
}

test "late creep is seldom taken for a step where noise makes its pace uneven" {
  (nights, slope) = each((5, 180), (5, 360), (4, 900))
  found = List.filled_by(
    50,
    seed => finding_of(series(noisy(late_creep(nights, slope), 2, seed), :weekly)),
  )
  expect found.count(finding => finding == :creeping) >= 45
}

test "a bad last night or two doesn't hide the creep under them" {
  (size, bad) = (each(12, 50, 200), each(1, 2))
  values = List.filled_by(size, i => 3600 + 1200 * i / size + if i < size - bad { 0 } else { 3000 })
  expect finding_of(series(values, :weekly)) == :creeping
}
