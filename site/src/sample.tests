import ./rules/margins { most_pressing, outlook_of }
import ./rules/year { Year }
import ./testing/pastes { on }

fn sample_year() -> Year {
  Year.from_source(sample_source()) else panic("the sample has runs")
}

test "every line of the sample is read" {
  year = sample_year()

  // There are 253 business days and 52 Saturdays.
  expect year.lines_left_out == 0 and year.nights.size == 305
  expect year.nights.count(night => night.kind == :month_end) == 12
  expect year.nights.count(night => night.kind == :after_holiday) == 6
}

test "the stories in the sample are found, and no others" {
  year = sample_year()
  changed = year.jobs.filter(job => job.finding() != :steady)
  expect changed.map(job => "{job.name}: {job.finding().label}") == [
    "Interest accrual: Creeping",
    "Regulatory returns: Creeping",
    "Card settlement: Slower",
    "General ledger: Slower",
    "Fraud scoring: Faster",
  ]

  trends = year.jobs.filter_map(job => job.main_series()?.trend)
  expect trends.flat_map(trend => trend.shifts.map(shift => shift.date))
    == [on("2026-06-09"), on("2026-09-22"), on("2026-03-17")]
  expect trends.flat_map(trend => trend.spells.map(spell => (spell.first, spell.last)))
    == [(on("2026-07-14"), on("2026-08-07"))]
}

test "month ends are the first to run out of margin" {
  year = sample_year()
  pressing = most_pressing(year.margins) else panic("the sample has margins")
  expect pressing.kind == :month_end
  expect outlook_of(pressing) is :runs_out(date) and date < on("2027-04-01")
}
