// Draws jobs that jump away from a level and back, and holds what's found to that level.
import ../testing/histories { JobLevel, day, levels, noisy, series, smallest_change, trend }
import ./findings { finding_of }
import ./margins { outlook_of }

type Seconds = Int where 1 <= it <= 28_800
type Beside = Int where 1 <= it <= 30
type Brief = List<Seconds> where 1 <= it.size <= 4

type BesideLong = Int where 3 <= it <= 30
type StageNights = Int where 5 <= it <= 20
data Stage { nights: StageNights, seconds: Seconds }
type Stages = List<Stage> where 1 <= it.size <= 3

type Gap = Int where 1 <= it <= 12
data Pair { at_level: Gap, away: Gap }
type Pairs = List<Pair> where 1 <= it.size <= 5

// A time that's too near the level is moved just far enough to be a change.
fn away_from(level: Int, seconds: Int) -> Int {
  least = smallest_change(level)
  if (seconds - level).abs() >= least { return seconds }
  if seconds < level { level - least } else { level + least }
}

// The job starts nine hours before opening time.
fn margins(values: [Int]) -> List<Int> { values.map(seconds => 32_400 - seconds) }

fn expect_level(nights: [Int]) {
  found = trend(nights)
  expect found.creeps.is_empty() and found.shifts.is_empty() and not found.has_changed()

  // A night that's off the level by less than the smallest change is blended into it.
  (first, last) = (nights[0], nights[nights.size - 1])
  least = smallest_change(first)
  if nights.all(night => night == first or night == last or (night - first).abs() >= least) {
    expect (found.first_level(), found.last_level()) == (first, last)
  } else {
    expect (found.first_level() - first).abs() < least and (found.last_level() - last).abs() < least
  }
}

fn expect_nothing_lasted(values: [Int]) {
  expect finding_of(series(values)) == :steady
  expect outlook_of(series(margins(values))) == :holding
  expect_level(values)
  expect_level(margins(values))
}

// Returns how many of 50 years, whose nights vary by 4%, are steady with no creep and no shift.
fn quiet_years(stretches: [(Int, Int)]) -> Int {
  List
    .filled_by(50, seed => trend(noisy(levels(stretches), 4, seed)))
    .count(found => found.creeps.is_empty() and found.shifts.is_empty() and not found.has_changed())
}

test "a spell of under five nights leaves nothing behind" (
  level: JobLevel,
  before: Beside,
  during: Brief,
  after: Beside,
) {
  away = during.map(seconds => away_from(level, seconds))
  values = List.filled(before, Int(level)) + away + List.filled(after, Int(level))
  if values.size >= 10 { expect_nothing_lasted(values) }
}

test "a brief spell that's partly too small a change for its margin leaves nothing behind" {
  expect_nothing_lasted(levels([(5, 2)]) + [356, 403, 1003, 1, 120])
  expect_nothing_lasted(List.filled(14, 601) + [1201, 2, 1, 601, 601])
  expect_nothing_lasted(List.filled(5, 601) + [2, 1, 901, 601, 601])
  expect_nothing_lasted([601, 1201, 2, 1, 2] + List.filled(7, 601))
}

test "a brief spell with a stage that the job is also back from leaves nothing behind" {
  expect_nothing_lasted([550, 610, 1] + List.filled(8, 550))
}

test "a brief spell anywhere in a year of month ends leaves nothing behind" {
  (length, minutes) = (each(1..=4), each(20, 54, 66, 180))
  for before in 1..12 - length {
    expect_nothing_lasted(levels([(before, 60), (length, minutes), (12 - before - length, 60)]))
  }
}

test "two brief spells leave nothing behind, however few nights are between" {
  (first, second, minutes) = (each(1..=4), each(1..=4), each(20, 180))
  for before in 1..11 - first - second {
    for between in 1..12 - first - second - before {
      after = 12 - before - first - between - second
      expect_nothing_lasted(levels([
        (before, 60),
        (first, 180),
        (between, 60),
        (second, minutes),
        (after, 60),
      ]))
    }
  }
}

test "a brief spell is over if it ends less than the smallest change from its level" {
  before = each(1..=9)
  expect_nothing_lasted(levels([(before, 60), (2, 180), (10 - before, each(55, 65))]))
  expect trend(levels([(5, 60), (2, 180), (5, 66)])).has_changed()
}

test "a brief spell is over even if the latest night is slow again" {
  expect not trend(levels([(7, 60), (3, 180), (1, 60), (1, 180)])).has_changed()
}

test "the nights between slow ones aren't taken for the spells" {
  expect trend(levels([(1, 180), (2, 60), (1, 180), (8, 60)])).last_level() == 3600
  weekly = trend(levels([(1, 180), (3, 60)]).repeat(20) + levels([(1, 180)]))
  expect (weekly.first_level(), weekly.last_level()) == (3600, 3600)
}

test "a brief spell doesn't hide a shift, or move it" {
  found = trend(levels([(6, 60), (3, 90), (2, each(30, 180)), (1, 90)]))
  expect found.shifts.map(shift => shift.date) == [day(6)] and found.creeps.is_empty()
  expect (found.first_level(), found.last_level()) == (3600, 5400)
}

test "a slow night just before a shift doesn't bring its date forward" {
  found = trend(levels([(20, 60), (1, 90), (2, 60), (each(6, 100), 90)]))
  expect found.shifts.map(shift => shift.date) == [day(23)]
}

test "a brief spell doesn't hide creep, or steepen it" {
  (from, length) = (each(1..=8), each(1..=3))
  found =
    trend(List.filled_by(12, i => 3600 + 60 * i + if from <= i < from + length { 7200 } else { 0 }))
  expect found.ongoing_rate() == 60 * 365 / 12 and found.shifts.is_empty()
  expect (found.first_level(), found.last_level()) == (3600, 4260)
}

// These are the month ends of the sample's general ledger.
test "a wobble under the smallest change isn't a spell, and doesn't hide a late rise" {
  values = [3411, 3511, 3507, 3510, 3469, 3474, 3481, 3457, 4340, 4704, 4471, 4252]
  expect finding_of(series(values)) == :slower and trend(values).last_level() == 4252
}

test "a brief spell is seen through noise" {
  (before, length) = each((1, 2), (9, 2), (7, 4), (3, 3))
  expect quiet_years([(before, 60), (length, each(20, 180)), (12 - before - length, 60)]) >= 48
}

test "a long spell, in any stages, leaves nothing behind" (
  level: JobLevel,
  before: BesideLong,
  during: Stages,
  after: BesideLong,
) {
  away = during.flat_map(stage => List.filled(stage.nights, away_from(level, stage.seconds)))
  expect_nothing_lasted(List.filled(before, Int(level)) + away + List.filled(after, Int(level)))
}

test "a long spell whose stages are each too small a change for its margin leaves nothing behind" {
  expect_nothing_lasted(levels([(each(3, 30), 60), (6, 68), (6, 76), (3, 60)]))
  expect_nothing_lasted(levels([(3, 60), (5, 68), (5, 58), (3, 60)]))
  expect_nothing_lasted(levels([(3, 60), (5, 58), (7, 68), (5, 63), (3, 60)]))
  expect_nothing_lasted(
    List.filled(5, 601) + List.filled(7, 1) + List.filled(6, 2) + List.filled(8, 601)
  )
}

test "a long spell with three or four nights on a side leaves nothing behind" {
  (before, after, minutes) = (each(3, 4, 23), each(3, 4, 23), each(20, 51, 66, 180))
  for length in [5, 6, 10, 33] {
    expect_nothing_lasted(levels([(before, 60), (length, minutes), (after, 60)]))
  }
}

test "a long spell that crept while it lasted leaves nothing behind" {
  (beside, slope) = (each(3, 20), each(-120, 120))
  away = List.filled_by(20, i => 10_800 + slope * i)
  expect_nothing_lasted(levels([(beside, 60)]) + away + levels([(beside, 60)]))
}

test "a long spell with another beside it leaves nothing behind" {
  (first, between, second) = (each(2, 10), each(1, 3, 4, 20), each(1, 4, 10))
  expect_nothing_lasted(levels([(3, 60), (first, 180), (between, 60), (second, 180), (3, 60)]))
}

// Every brief spell has a night on each side, and every long one has three.
fn expect_run_of_spells(pairs: [Pair], last: Int) {
  var values = List<Int>(), needed = 1, in_brief = List<Int>()
  for pair in pairs {
    beside = if pair.away < 5 { 1 } else { 3 }
    values.append(levels([(max(pair.at_level, max(needed, beside)), 60), (pair.away, 180)]))
    if pair.away < 5 {
      in_brief.append(List.filled_by(pair.away, i => values.size - 1 - i))
    }

    needed = beside
  }

  values.append(levels([(max(last, needed), 60)]))

  // If the level never holds for long, many spells are just as well read as the level themselves.
  if pairs.size > 2 and last < 5 and pairs.all(pair => pair.at_level < 5) { return }

  if in_brief.count(night => night >= values.size - 20) >= 11
      and in_brief.any(night => night >= values.size - 5) {
    expect trend(values).last_level() == 180 * 60
    expect trend(margins(values)).last_level() == 360 * 60
    return
  }

  // Where most nights jump, that can't be told from noise.
  if values.size >= 10 and 4 * pairs.size < values.size { expect_nothing_lasted(values) }
}

test "any run of spells leaves nothing behind, unless they keep coming back" (
  pairs: Pairs,
  last: Gap,
) {
  expect_run_of_spells(pairs, last)
}

test "spells can keep coming back in a history of under twenty nights" {
  expect_run_of_spells(
    [Pair { at_level: 5, away: 4 }, Pair { at_level: 1, away: 3 }, Pair { at_level: 1, away: 4 }],
    1,
  )
}

test "the nights between a brief spell and a later shift aren't taken for a long spell" {
  found = trend(levels([(each(1, 10), 60), (4, 180), (20, 60), (30, 180)]))
  expect found.shifts.map(shift => shift.date) == [day(found.levels.size - 30)]
  expect found.first_level() == 3600
}

test "a long spell is over if it ends less than the smallest change from its level" {
  (before, after) = each((3, 23), (23, 3), (3, 3))
  expect_nothing_lasted(levels([(before, 60), (10, each(70, 180)), (after, each(55, 65))]))
  expect trend(levels([(23, 60), (10, 180), (5, 66)])).has_changed()
}

test "a long spell is over even if the latest night is slow again" {
  found = trend(levels([(each(3, 20), 60), (30, 180), (3, 60), (1, 180)]))
  expect found.shifts.is_empty() and found.creeps.is_empty() and not found.has_changed()
}

test "a slow night among the three after a long spell doesn't keep it open" {
  expect_nothing_lasted(levels([(20, 60), (10, 180), (2, 60), (1, 90), (2, 60)]))
}

test "a long spell doesn't hide a later shift, or move it" {
  found = trend(levels([(3, 60), (10, 180), (3, 60), (20, 90)]))
  expect found.shifts.map(shift => (shift.date, shift.before)) == [(day(16), 3600)]
  expect found.creeps.is_empty() and (found.first_level(), found.last_level()) == (3600, 5400)
}

test "a long spell doesn't hide creep, or steepen it" {
  from = each(3, 20, 37)
  found =
    trend(List.filled_by(48, i => 3600 + 24 * i + if from <= i < from + 8 { 7200 } else { 0 }))
  expect found.ongoing_rate() == 24 * 365 / 12 and found.shifts.is_empty()
  expect (found.first_level(), found.last_level()) == (3600, 4728)
}

test "creep that was mended is still creep, since it never jumped away" {
  slope = each(120, 240)
  rising = List.filled_by(30, i => 3600 + slope * i)
  expect not trend(levels([(10, 60)]) + rising + levels([(10, 60)])).creeps.is_empty()
}

test "a long spell is seen through noise" {
  (before, after) = each((3, 23), (23, 3), (36, 4))
  expect quiet_years([(before, 60), (10, each(20, 180)), (after, 60)]) >= 48
}

test "the wider swings of a job that has grown aren't taken for spells" {
  found = trend(noisy(levels([(120, 10), (80, 300)]), each(4, 10), each(0..15)))
  expect found.creeps.is_empty() and found.shifts.map(shift => shift.date) == [day(120)]
}

test "times that flicker by a minute, since they were rounded, aren't taken for spells" {
  rising = noisy(List.filled_by(200, i => 900 + i), 4, each(0..15))
  found = trend(rising.map(seconds => (seconds + 30) / 60 * 60))
  expect found.ongoing_rate() is not none and found.shifts.is_empty()
}
