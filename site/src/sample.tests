import test_tabs { BrowserTab, open_tab }
import ./rules/margins { most_pressing, outlook_of }
import ./rules/year { Year }
import ./testing/pastes { on }
import ./testing/tabs { choose_job, headline, stories, table_rows, under_headline }

fn sample_year() -> Year { Year.from_source(sample_source()) }

test "every line of the sample is read" {
  year = sample_year()

  // There are 253 business days and 52 Saturdays.
  expect year.lines_left_out == 0 and year.nights.size == 305
  expect year.nights.count(night => night.kind == :month_end) == 12
  expect year.nights.count(night => night.kind == :after_holiday) == 6
}

test "the stories in the sample are found, and no others" {
  year = sample_year()
  changed = year.jobs.filter(job => job.finding() != :steady)
  expect changed.map(job => "{job.name}: {job.finding().label}") == [
    "Interest accrual: Creeping",
    "Regulatory returns: Creeping",
    "Card settlement: Slower",
    "General ledger: Slower",
    "Fraud scoring: Faster",
  ]

  trends = year.jobs.filter_map(job => job.main_series()?.trend)
  expect trends.flat_map(trend => trend.shifts.map(shift => shift.date))
    == [on("2026-06-09"), on("2026-09-22"), on("2026-03-17")]
  expect trends.flat_map(trend => trend.spells.map(spell => (spell.first, spell.last)))
    == [(on("2026-07-14"), on("2026-08-07"))]
}

test "month ends are the first to run out of margin" {
  year = sample_year()
  pressing = most_pressing(year.margins) else panic("the sample has margins")
  expect pressing.kind == :month_end
  expect outlook_of(pressing) is :runs_out(date) and date < on("2027-04-01")
}

fn month_end_story(tab: BrowserTab, job: Str) -> Text {
  choose_job(tab, job)
  stories(tab).last() else panic("the job has stories")
}

test "the sample's general ledger stepped up on month ends, while two other jobs crept"
    with test_tabs {
  tab = open_tab("/")
  expect month_end_story(tab, "General ledger") == "It has gone from 58 min to 1 h 11 min."
  expect month_end_story(tab, "Regulatory returns").starts_with("Creeping up")
  expect month_end_story(tab, "Interest accrual").starts_with("Creeping up")
}

test "the sample's changed jobs and its margins have these figures" with test_tabs {
  tab = open_tab("/")
  expect table_rows(tab, ".jobs")[..5] == [
    "Interest accrual | Creeping | 56 min | 1 h 58 min | 2",
    "Regulatory returns | Creeping | 22 min | 37 min | 1",
    "Card settlement | Slower | 42 min | 1 h 3 min | 4",
    "General ledger | Slower | 48 min | 1 h 4 min | 3",
    "Fraud scoring | Faster | 50 min | 31 min | 1",
  ]
  expect table_rows(tab, ".margins")[..4] == [
    "Ordinary | 188 | 3 h 44 min | 2 h 7 min | −5 min | 3 min 48 s | Lasts over two years",
    "After a weekend | 46 | 3 h 21 min | 1 h 25 min | −10 min | 1 h 31 min | Runs out in September 2027",
    "After a holiday | 6 | – | – | – | −25 min | No verdict",
    "Month end | 12 | 2 h 18 min | 23 min | −10 min | −1 h 2 min | Runs out in March 2027",
  ]
}

test "the sample's one bad month end doesn't move its headline" with test_tabs {
  tab = open_tab("/")
  expect headline(tab) == "At this pace, month ends run out of margin in March 2027."
  expect under_headline(tab)[0].contains("from 2 h 18 min to 23 min, and is shrinking by 10 min")
}
