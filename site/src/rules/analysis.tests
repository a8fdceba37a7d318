import ../testing/histories { day, levels, measures, noisy, rising }
import ./trends { Spell }

test "a shift is not counted again as creep" {
  found = trend_of(measures(levels([(40, 30), (60, 45)])))
  expect found.shifts.map(shift => (shift.date, shift.before, shift.after))
    == [(day(40), 1800, 2700)]
  expect found.creeps.is_empty() and (found.first_level(), found.last_level()) == (1800, 2700)
}

test "a shift on top of creep leaves both" {
  found = trend_of(measures(rising(60, 3000, 10) + rising(61, 5400, 10)))
  expect found.shifts.map(shift => shift.date) == [day(60)] and found.creeps.last()?.rise == 1200
}

test "a spell is dated by its first and last nights" {
  found = trend_of(measures(levels([(30, 30), (10, 45), (30, 30)])))
  expect found.spells
    == [Spell { first: day(30), last: day(39), excess: 900, had_stages: false, went_back: true }]
  expect not found.has_changed()
}

test "a few bad nights don't raise a steady job's level" {
  expect trend_of(measures(levels([(5, 30), (4, 90), (5, 30)]))).last_level() == 1800

  found = trend_of(measures(levels([(10, 30), (6, 55), (9, 30)])))
  expect found.last_level() == 1800 and not found.has_changed()
}

test "noise alone is no change" {
  expect not trend_of(measures(noisy(levels([(each(12, 50, 200), 60)]), each(4, 15), each(0..30))))
    .has_changed()
}

test "long month ends don't disturb the ordinary nights" {
  var history = measures(levels([(90, 30)]))
  for i in 0..9 {
    history[81 + i] = Measure { date: day(81 + i), kind: :month_end, seconds: 9000 }
  }

  found = series_by_kind(history)
  expect found.map(series => (series.kind, series.trend?.has_changed()))
    == [(Kind.ordinary, some(false)), (Kind.month_end, none)]
}

test "any series has a level for each night" (first: [i16; 10], rest: List<i16>) {
  values = (first.list() + rest).map(value => Int(value))
  expect trend_of(measures(values)).levels.size == values.size
}

test "a short spell on top of creep is still a spell" {
  found = trend_of(measures(rising(60, 3000, 10) + rising(12, 5400, 10) + rising(60, 3720, 10)))
  expect found.shifts.is_empty() and found.ongoing_rate() is not none
  expect found.spells.map(spell => (spell.first, spell.last, spell.went_back))
    == [(day(60), day(71), true)]
}
