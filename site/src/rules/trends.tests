import ../testing/histories { day, levels, measures, noisy }

fn creep_in(values: [Int]) -> Creep { trend_of(measures(values)).creep else panic("there's creep") }

fn rising(nights: Int, from: Int, by: Int) -> List<Int> {
  List.filled_by(nights, i => from + by * i)
}

test "steady creep is measured exactly" {
  found = trend_of(measures(rising(101, 3000, 12)))
  expect found.creep == Creep { from: day(0), to: day(100), rise: 1200, is_ongoing: true }
  expect found.levels == rising(101, 3000, 12) and found.shifts.is_empty()
  expect found.creep?.per_month() == 365
}

test "creep is found under noise and freak nights" {
  var values = noisy(rising(200, 3000, 6), 5, each(0..20))
  (values[3], values[198]) = (20_000, 0)
  found = creep_in(values)
  expect 1050 < found.rise < 1350 and found.is_ongoing
}

test "a year of month ends is enough to show creep" {
  found = trend_of(measures(noisy(rising(12, 6000, 300), 3, each(0..20)), :monthly)).creep
  expect found is some(creeping) and creeping.is_ongoing and 250 < creeping.per_month() < 400
}

test "one disaster among twelve month ends doesn't drag the latest level with it" {
  margins = [117, 100, 105, 90, 86, 68, 35, 50, 29, 29, -82, 25].map(minutes => minutes * 60)
  expect 0 < trend_of(measures(margins, :monthly)).last_level() < 25 * 60
}

type Growth = Int where 1200 <= it <= 3600

test "one freak night, wherever it is, doesn't hide steady creep" (growth: Growth, position: u8) {
  (nights, freak) = (each(12, 25, 50), each(600, 14_400))
  var values = rising(nights, 3600, growth / nights)
  values[Int(position) % nights] = freak
  expect trend_of(measures(values)).ongoing_rate() is some(rate) and rate > 0
}

test "one freak night seldom hides the creep of twelve month ends which vary a little" {
  (night, freak) = (each(0..12), each(600, 14_400))
  var seen = 0
  for seed in 0..20 {
    var values = noisy(rising(12, 3600, 120), 2, seed)
    values[night] = freak
    if (trend_of(measures(values)).ongoing_rate() else 0) > 0 { seen += 1 }
  }

  expect seen >= 18
}

test "creep that began late, or that stopped, is dated" {
  late = creep_in(levels([(90, 50)]) + rising(31, 3000, 30))
  expect late == Creep { from: day(90), to: day(120), rise: 900, is_ongoing: true }
  stopped = creep_in(rising(60, 3000, 10) + levels([(61, 60)]))
  expect stopped == Creep { from: day(0), to: day(60), rise: 600, is_ongoing: false }
}

test "a shift is not counted again as creep" {
  found = trend_of(measures(levels([(40, 30), (60, 45)])))
  expect found.shifts == [Shift { date: day(40), before: 1800, after: 2700 }]
  expect found.creep is none and (found.first_level(), found.last_level()) == (1800, 2700)
}

test "a shift on top of creep leaves both" {
  found = trend_of(measures(rising(60, 3000, 10) + rising(61, 5400, 10)))
  expect found.shifts.map(shift => shift.date) == [day(60)] and found.creep?.rise == 1200
}

test "a spell is dated by its first and last nights" {
  found = trend_of(measures(levels([(30, 30), (10, 45), (30, 30)])))
  expect found.spells
    == [Spell { first: day(30), last: day(39), excess: 900, had_stages: false, went_back: true }]
  expect not found.has_changed()
}

test "a few bad nights don't raise a steady job's level" {
  expect trend_of(measures(levels([(5, 30), (4, 90), (5, 30)]))).last_level() == 1800

  found = trend_of(measures(levels([(10, 30), (6, 55), (9, 30)])))
  expect found.last_level() == 1800 and not found.has_changed()
}

test "noise alone is no change" {
  expect not trend_of(measures(noisy(levels([(each(12, 50, 200), 60)]), each(4, 15), each(0..30))))
    .has_changed()
}

test "long month ends don't disturb the ordinary nights" {
  var history = measures(levels([(90, 30)]))
  for i in 0..9 {
    history[81 + i] = Measure { date: day(81 + i), kind: :month_end, seconds: 9000 }
  }

  found = series_by_kind(history)
  expect found.map(series => (series.kind, series.trend?.has_changed()))
    == [(Kind.ordinary, some(false)), (Kind.month_end, none)]
}

test "any series has a level for each night" (first: [i16; 10], rest: List<i16>) {
  values = (first.list() + rest).map(value => Int(value))
  expect trend_of(measures(values)).levels.size == values.size
}

test "a short spell on top of creep is still a spell" {
  found = trend_of(measures(rising(60, 3000, 10) + rising(12, 5400, 10) + rising(60, 3720, 10)))
  expect found.shifts.is_empty() and found.ongoing_rate() is not none
  expect found.spells.map(spell => (spell.first, spell.last, spell.went_back))
    == [(day(60), day(71), true)]
}
