// Draws jobs that pass through several levels, and holds what's found to those levels.
import time { Date }
import ../sentences { job_story }
import ../testing/histories { day, levels, noisy, series, smallest_change, trend }
import ./steps { shortest_level }
import ./year { Finding, finding_of }

type Nights = Int where 8 <= it <= 20
type Units = Int where 40 <= it <= 140
data Stage { nights: Nights, units: Units }
type Stages = List<Stage> where 1 <= it.size <= 6

// The smallest change is a minute for short jobs, a tenth for most, and ten minutes for long ones.
table Scale | seconds: Int {
  short     | 6
  usual     | 60
  long      | 180
}

fn is_apart(earlier: Int, later: Int) -> Bool {
  (later - earlier).abs() >= smallest_change(earlier)
}

// A stage that's too near the one before to be a step only prolongs it.
fn values_of(stages: Stages, scale: Scale) -> List<Int> {
  var values = List<Int>(), level = stages[0].units * scale.seconds
  for stage in stages {
    if is_apart(level, stage.units * scale.seconds) { level = stage.units * scale.seconds }
    values.grow_by(stage.nights, level)
  }

  values
}

fn night_of(date: Date) -> Int { Int(date.day_number()) - Int(day(0).day_number()) }

// Returns what's found in each of 50 years whose nights vary by `percent`.
fn findings(stretches: [(Int, Int)], percent: Int) -> List<Finding> {
  List.filled_by(50, seed => finding_of(series(noisy(levels(stretches), percent, seed))))
}

test "the finding depends only on the first level and the last" (stages: Stages, scale: Scale) {
  values = values_of(stages, scale)
  if values.size < 10 { return }
  (first, last) = (values[0], values[values.size - 1])
  if is_apart(first, last) {
    expect finding_of(series(values)) == if last > first { Finding.slower } else { :faster }
    expect trend(values).lasting_change() == last - first
  } else {
    expect finding_of(series(values)) == :steady
  }
}

test "a spell ends on the first night that's back at the level before it" (
  stages: Stages,
  scale: Scale,
) {
  values = values_of(stages, scale)
  if values.size < 10 { return }
  for spell in trend(values).spells {
    (first, last) = (night_of(spell.first), night_of(spell.last))
    expect values[first..last + 1].all(value => is_apart(values[first - 1], value))
    expect not is_apart(values[first - 1], values[last + 1])
  }
}

test "a job never came back from a shift" (stages: Stages, scale: Scale) {
  values = values_of(stages, scale)
  if values.size < 10 { return }
  for shift in trend(values).shifts {
    expect values[night_of(shift.date)..].all(value => is_apart(shift.before, value))
  }
}

test "whatever a job did before it came back is one spell" (stages: Stages, scale: Scale) {
  home = 90 * scale.seconds
  away = values_of(stages, scale).filter(value => is_apart(home, value) and is_apart(value, home))
  if away.is_empty() { return }
  found = trend(List.filled(8, home) + away + List.filled(8, home))
  expect found.shifts.is_empty()
  expect found.spells.map(spell => (spell.first, spell.last)) == [(day(8), day(7 + away.size))]
}

test "a noisy job that plainly settled elsewhere isn't said to have gone back" {
  values = noisy(levels([(60, 60), (60, each(90, 120, 180)), (60, 72)]), each(4, 10), each(0..10))
  expect not job_story(series(values)).contains("went back")
}

test "a noisy job that was partly mended is slower" {
  found = findings([(67, 60), (67, 90), (67, 72)], 10)
  expect not found.has(:faster) and found.count(finding => finding == :slower) >= 48
}

test "noise doesn't pass for a change in a job that came back" {
  found = findings([(12, 300), (12, 500), (12, 300)], 4)
  expect found.count(finding => finding == :steady) >= 49
}

test "a slow week that has only just ended doesn't count toward the change" {
  seed = each(0..10)
  expect not trend(noisy(levels([(50, 30), (8, 50), (3, 30)]), 4, seed)).has_changed()
  slower = trend(noisy(levels([(50, 60), (50, 90), (8, 180), (3, 90)]), 4, seed))
  expect 25 * 60 < slower.lasting_change() < 35 * 60
}

test "no level in between, however briefly it held, hides a change" (during: Units, after: Units) {
  (first, middle, last) = (90 * 60, during * 60, after * 60)
  if not (is_apart(first, middle) and is_apart(middle, last) and is_apart(first, last)) { return }
  for nights in shortest_level..=14 {
    found = finding_of(series(levels([(12, 90), (nights, during), (18, after)])))
    expect found == if last > first { Finding.slower } else { :faster }
  }
}
