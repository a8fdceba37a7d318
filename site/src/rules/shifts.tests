import time { Date }
import ../sentences { job_story }
import ../testing/histories {
  Extra, JobLevel, Move, day, levels, noisy, series, smallest_change, trend,
}
import ./creep { fit_creep }
import ./findings { Finding, finding_of }
import ./steps { find_steps }

fn changes_in(values: [Int]) -> Changes {
  steps = find_steps(values)
  fit = fit_creep(List.filled_by(values.size, day => day), values, steps.map(step => step.at))
  sort_out(Course { values, steps, cuts: steps.map(step => step.at), levels: fit.levels })
}

fn shifts_in(values: [Int]) -> List<Int> { changes_in(values).shifts.map(shift => shift.at) }

test "a shift is found on its very night, with the levels on each side" {
  expect changes_in(levels([(40, 30), (60, 45)])).shifts
    == [Step { at: 40, before: 1800, after: 2700, threshold: 180 }]
  expect shifts_in(noisy(levels([(70, 30), (130, 45)]), 4, each(0..20))) == [70]
}

test "several shifts are found, in either direction" {
  expect shifts_in(noisy(levels([(50, 30), (50, 60), (50, 42)]), 3, each(0..20))) == [50, 100]
  close = changes_in(levels([(30, 30), (6, 45), (30, 60)])).shifts
  expect close.map(shift => (shift.at, shift.before, shift.after))
    == [(30, 1800, 2700), (36, 2700, 3600)]
}

test "a slow spell that ended is not a shift, and nor is its end" {
  length = each(7, 12, 40, 140)
  changes = changes_in(noisy(levels([(50, 30), (length, 50), (15, 30)]), 4, each(0..10)))
  expect changes.shifts.is_empty()
  expect changes.spells.map(spell => (spell.start().at, spell.end.at)) == [(50, 50 + length)]
}

test "a spell that barely stands out from the noise leaves no shift behind" {
  expect shifts_in(noisy(levels([(80, 60), (each(8, 10, 20), 78), (100, 60)]), 6, each(0..20)))
    == []
}

test "a step that has only just been undone is not for good" {
  expect shifts_in(levels([(50, 30), (50, 50), (3, 30)])) == []
  expect shifts_in(levels([(50, 30), (50, 50), (2, 30)])) == [50]
}

test "a step that faded back to just above its old level is not for good" {
  fading = List.filled_by(40, night => 3000 - 29 * night)
  expect shifts_in(levels([(50, 30), (20, 50)]) + fading + levels([(30, 31)])) == []
}

test "a shift takes five nights on each side" {
  expect shifts_in(levels([(5, 30), (5, 60)])) == [5]
  expect shifts_in(levels([(4, 30), (5, 60)])) == []
}

test "a few bad nights at either end are not a shift" {
  count = each(1..=4)
  expect shifts_in(levels([(50, 30), (count, 60)])) == []
  expect shifts_in(levels([(count, 60), (50, 30)])) == []
}

test "a change of under a tenth is ignored, unless it's ten minutes" {
  expect shifts_in(levels([(30, 50), (30, 54)])) == []
  expect shifts_in(levels([(30, 240), (30, 250)])) == [30]
}

test "noise and steady creep have no shifts" {
  seed = each(0..40)
  expect shifts_in(noisy(levels([(200, 60)]), each(4, 15), seed)) == []
  expect shifts_in(noisy(List.filled_by(200, i => 3000 + 15 * i), 4, seed)) == []
  expect shifts_in(noisy(List.filled_by(12, i => 3000 + 250 * i), 2, seed)) == []
}

// The next tests draw jobs that change for good, and expect each change on its very night.

type Nights = Int where 5 <= it <= 40

// No job takes under a second.
fn job_after(move: Move, level: Int) -> Int { max(1, move.applied_to(level)) }

fn expect_shift(values: [Int], night: Int, before: Int, after: Int) {
  found = trend(values)
  expect found.shifts.map(shift => (shift.date, shift.before, shift.after))
    == [(day(night), before, after)]
  expect (found.first_level(), found.last_level()) == (before, after) and found.creeps.is_empty()
  expect finding_of(series(values)) == if after > before { Finding.slower } else { Finding.faster }
}

test "a step that lasted is reported as a shift" (
  level: JobLevel,
  change: Move,
  before: Nights,
  after: Nights,
) {
  moved = job_after(change, level)
  expect_shift(List.filled(before, Int(level)) + List.filled(after, moved), before, level, moved)
}

test "a step that's a second short of the smallest change isn't reported" (
  level: JobLevel,
  is_up: Bool,
  before: Nights,
  after: Nights,
) {
  gap = smallest_change(level) - 1
  moved = if is_up { level + gap } else { level - gap }
  values = List.filled(before, Int(level)) + List.filled(after, moved)
  expect finding_of(series(values)) == :steady and trend(values).shifts.is_empty()
}

test "a drop is held to a tenth of the level that it left, and not of the one that it reached" {
  values = List.filled(20, 6000) + List.filled(40, each(5410, 5430))
  expect finding_of(series(values)) == :steady and trend(values).creeps.is_empty()
}

type Length = Int where 1 <= it <= 15
data Detour { change: Move, before: Nights, length: Length, after: Nights }

fn Detour.nights_at(self, level: Int) -> List<Int> {
  List.filled(@before, level)
    + List.filled(@length, job_after(@change, level))
    + List.filled(@after, level)
}

test "a step that lasted isn't lost with a spell before it" (
  level: JobLevel,
  spell: Detour,
  change: Move,
  after: Nights,
) {
  (earlier, moved) = (spell.nights_at(level), job_after(change, level))
  expect_shift(earlier + List.filled(after, moved), earlier.size, level, moved)
}

// The spell goes further the same way, since one that went back could be read as the step's end.
test "a step that lasted isn't lost with a spell after it" (
  level: JobLevel,
  before: Nights,
  extra: Extra,
  spell: Detour,
) {
  change = Move { is_up: spell.change.is_up, extra }
  moved = job_after(change, level)

  // A job that's down to under a minute has no room for a shorter spell.
  if not change.is_up and moved <= 60 { return }
  expect_shift(List.filled(before, Int(level)) + spell.nights_at(moved), before, level, moved)
}

// With its one slow night left in, the step passes for part of the creep.
test "a step on top of creep is dated, though a spell beside it leaves the creep much the same" {
  values = List.filled_by(
    48,
    i => 3600 + 1500 * i / 48 + if i == 22 { 4000 } else if i >= 24 { 450 } else { 0 },
  )
  found = trend(noisy(values, 2, 9))
  expect found.shifts.map(shift => shift.date) == [day(24)] and found.ongoing_rate() is not none
}

// The rest draw jobs that pass through several levels, and hold what's found to those levels.

type StageNights = Int where 8 <= it <= 20
type Units = Int where 40 <= it <= 140
data Stage { nights: StageNights, units: Units }
type Stages = List<Stage> where 1 <= it.size <= 6

// The smallest change is a minute for short jobs, a tenth for most, and ten minutes for long ones.
table Scale | seconds: Int {
  short     | 6
  usual     | 60
  long      | 180
}

fn is_apart(earlier: Int, later: Int) -> Bool {
  (later - earlier).abs() >= smallest_change(earlier)
}

// A stage that's too near the one before to be a step only prolongs it.
fn values_of(stages: Stages, scale: Scale) -> List<Int> {
  var values = List<Int>(), level = stages[0].units * scale.seconds
  for stage in stages {
    if is_apart(level, stage.units * scale.seconds) { level = stage.units * scale.seconds }
    values.grow_by(stage.nights, level)
  }

  values
}

fn night_of(date: Date) -> Int { Int(date.day_number()) - Int(day(0).day_number()) }

// Returns what's found in each of 50 years whose nights vary by `percent`.
fn findings(stretches: [(Int, Int)], percent: Int) -> List<Finding> {
  List.filled_by(50, seed => finding_of(series(noisy(levels(stretches), percent, seed))))
}

test "the finding depends only on the first level and the last" (stages: Stages, scale: Scale) {
  values = values_of(stages, scale)
  if values.size < 10 { return }
  (first, last) = (values[0], values[values.size - 1])
  if is_apart(first, last) {
    expect finding_of(series(values)) == if last > first { Finding.slower } else { :faster }
    expect trend(values).net_change() == last - first
  } else {
    expect finding_of(series(values)) == :steady
  }
}

test "a spell ends on the first night that's back at the level before it" (
  stages: Stages,
  scale: Scale,
) {
  values = values_of(stages, scale)
  if values.size < 10 { return }
  for spell in trend(values).spells {
    (first, last) = (night_of(spell.first), night_of(spell.last))
    expect values[first..last + 1].all(value => is_apart(values[first - 1], value))
    expect not is_apart(values[first - 1], values[last + 1])
  }
}

test "a job never came back from a shift" (stages: Stages, scale: Scale) {
  values = values_of(stages, scale)
  if values.size < 10 { return }
  for shift in trend(values).shifts {
    expect values[night_of(shift.date)..].all(value => is_apart(shift.before, value))
  }
}

test "whatever a job did before it came back is one spell" (stages: Stages, scale: Scale) {
  home = 90 * scale.seconds
  away = values_of(stages, scale).filter(value => is_apart(home, value) and is_apart(value, home))
  if away.is_empty() { return }
  found = trend(List.filled(8, home) + away + List.filled(8, home))
  expect found.shifts.is_empty()
  expect found.spells.map(spell => (spell.first, spell.last)) == [(day(8), day(7 + away.size))]
}

test "a noisy job that plainly settled elsewhere isn't said to have gone back" {
  values = noisy(levels([(60, 60), (60, each(90, 120, 180)), (60, 72)]), each(4, 10), each(0..10))
  expect not job_story(series(values)).contains("went back")
}

test "a noisy job that was partly mended is slower" {
  found = findings([(67, 60), (67, 90), (67, 72)], 10)
  expect not found.has(:faster) and found.count(finding => finding == :slower) >= 48
}

test "noise doesn't pass for a change in a job that came back" {
  found = findings([(12, 300), (12, 500), (12, 300)], 4)
  expect found.count(finding => finding == :steady) >= 49
}

test "a slow week that has only just ended doesn't count toward the change" {
  seed = each(0..10)
  expect not trend(noisy(levels([(50, 30), (8, 50), (3, 30)]), 4, seed)).has_changed()
  slower = trend(noisy(levels([(50, 60), (50, 90), (8, 180), (3, 90)]), 4, seed))
  expect 25 * 60 < slower.net_change() < 35 * 60
}

test "no level in between, however briefly it held, hides a change" (during: Units, after: Units) {
  (first, middle, last) = (90 * 60, during * 60, after * 60)
  if not (is_apart(first, middle) and is_apart(middle, last) and is_apart(first, last)) { return }
  for nights in shortest_level..=14 {
    found = finding_of(series(levels([(12, 90), (nights, during), (18, after)])))
    expect found == if last > first { Finding.slower } else { :faster }
  }
}
