import ../testing/histories { levels, noisy }
import ./creep { fit_creep }
import ./steps { find_steps }

fn changes_in(values: [Int]) -> Changes {
  steps = find_steps(values)
  fit = fit_creep(List.filled_by(values.size, day => day), values, steps.map(step => step.at))
  sort_out(Course { values, steps, cuts: steps.map(step => step.at), levels: fit.levels })
}

fn shifts_in(values: [Int]) -> List<Int> { changes_in(values).shifts.map(shift => shift.at) }

test "a shift is found on its very night, with the levels on each side" {
  expect changes_in(levels([(40, 30), (60, 45)])).shifts
    == [Step { at: 40, before: 1800, after: 2700, threshold: 180 }]
  expect shifts_in(noisy(levels([(70, 30), (130, 45)]), 4, each(0..20))) == [70]
}

test "several shifts are found, in either direction" {
  expect shifts_in(noisy(levels([(50, 30), (50, 60), (50, 42)]), 3, each(0..20))) == [50, 100]
  close = changes_in(levels([(30, 30), (6, 45), (30, 60)])).shifts
  expect close.map(shift => (shift.at, shift.before, shift.after))
    == [(30, 1800, 2700), (36, 2700, 3600)]
}

test "a slow spell that ended is not a shift, and nor is its end" {
  length = each(7, 12, 40, 140)
  changes = changes_in(noisy(levels([(50, 30), (length, 50), (15, 30)]), 4, each(0..10)))
  expect changes.shifts.is_empty()
  expect changes.spells.map(spell => (spell.start().at, spell.end.at)) == [(50, 50 + length)]
}

test "a spell that barely stands out from the noise leaves no shift behind" {
  expect shifts_in(noisy(levels([(80, 60), (each(8, 10, 20), 78), (100, 60)]), 6, each(0..20)))
    == []
}

test "a step that has only just been undone is not for good" {
  expect shifts_in(levels([(50, 30), (50, 50), (3, 30)])) == []
  expect shifts_in(levels([(50, 30), (50, 50), (2, 30)])) == [50]
}

test "a step that faded back to just above its old level is not for good" {
  fading = List.filled_by(40, night => 3000 - 29 * night)
  expect shifts_in(levels([(50, 30), (20, 50)]) + fading + levels([(30, 31)])) == []
}

test "a shift takes five nights on each side" {
  expect shifts_in(levels([(5, 30), (5, 60)])) == [5]
  expect shifts_in(levels([(4, 30), (5, 60)])) == []
}

test "a few bad nights at either end are not a shift" {
  count = each(1..=4)
  expect shifts_in(levels([(50, 30), (count, 60)])) == []
  expect shifts_in(levels([(count, 60), (50, 30)])) == []
}

test "a change of under a tenth is ignored, unless it's ten minutes" {
  expect shifts_in(levels([(30, 50), (30, 54)])) == []
  expect shifts_in(levels([(30, 240), (30, 250)])) == [30]
}

test "noise and steady creep have no shifts" {
  seed = each(0..40)
  expect shifts_in(noisy(levels([(200, 60)]), each(4, 15), seed)) == []
  expect shifts_in(noisy(List.filled_by(200, i => 3000 + 15 * i), 4, seed)) == []
  expect shifts_in(noisy(List.filled_by(12, i => 3000 + 250 * i), 2, seed)) == []
}
