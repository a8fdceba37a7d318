// What the headline says when the latest nights were late or tight, or a trend is out of date.
import test_tabs { BrowserTab }
import time { Date }
import ../rules/news { news_of }
import ../rules/year { Year }
import ../sentences
import ../testing/pastes { attempt, on, runs_on, wednesdays, weekdays, weekly, year_of }
import ../testing/tabs {
  headline, open_nights, open_one_job, open_with, table_rows, total, totals, under_headline,
}

with test_tabs

// The job creeps from 6 h to 6 h 55 min, and then takes `minutes` from Monday 14 December.
fn open_jumped(last: Str, minutes: Int) -> BrowserTab {
  open_one_job(
    weekdays(last: last),
    date => 1m * if date < on("2026-12-14") { 355 + 5 * Int(date.month) } else { minutes },
  )
}

test "a week of late nights takes the headline, and leaves the trend alone" {
  tab = open_jumped("2026-12-18", 560)
  expect headline(tab) == "The last 4 ordinary nights were late." and under_headline(tab) == []
  expect not tab.screen().contains("stands")
  expect table_rows(tab, ".margins")[0].contains(" | 2 h 4 min | ")
}

test "two late nights don't take the headline" {
  tab = open_jumped("2026-12-16", 560)
  expect under_headline(tab).size == 1
  expect headline(tab) == "On ordinary nights, the margin stands at 2 h 5 min."
}

test "a week that was only just in time is told under the headline" {
  tab = open_jumped("2026-12-18", 535)
  expect headline(tab) == "On ordinary nights, the margin stands at 2 h 4 min."
  expect under_headline(tab)[1..] == ["The last 3 ordinary nights had at most 5 min to spare."]
}

test "late nights count even if a small job failed in them" {
  tab = open_nights(weekdays(), date => if date.month < 7 {
    attempt("A", date, 5h) + attempt("B", date, 5m)
  } else {
    attempt("A", date, 560m) + attempt("B", date, 5m, status: "failed")
  })

  expect headline(tab) == "The last 96 ordinary nights were late."
  expect under_headline(tab)[0]
    .starts_with("The trend is out of date for ordinary nights (last finished ")
}

// The job takes 1 h, or else runs 20 minutes past opening time.
fn open_late_on(last: Str, is_late: fn(Date) -> Bool) -> BrowserTab {
  open_one_job(weekdays(last: last), date => if is_late(date) { 560m } else { 1h })
}

fn is_friday_from_july(date: Date) -> Bool { date.weekday() == 5 and date.month >= 7 }

test "late Fridays take the headline, and move no trend or finding" {
  tab = open_late_on("2026-12-18", is_friday_from_july)

  // Two more were month ends.
  expect headline(tab) == "The last 23 ordinary Fridays were late." and under_headline(tab) == []
  expect totals(tab) == ["252", "25", "0", "0"]
  expect table_rows(tab, ".margins")[0] == "Ordinary | 193 | 8 h | 8 h | – | −20 min | Holding"
  expect table_rows(tab, ".jobs") == ["A | Steady | 1 h | 1 h | 0"]

  sooner = open_late_on("2026-12-17", is_friday_from_july)
  expect headline(sooner) == "The last 22 ordinary Fridays were late."
  expect under_headline(sooner) == []
}

test "a kind's own late nights outrank late Fridays" {
  tab = open_late_on("2026-12-18", date => is_friday_from_july(date) or date >= on("2026-12-16"))
  expect headline(tab) == "The last 3 ordinary nights were late."
}

test "a weekday takes the headline with three late nights, and the one that was late last wins" {
  (days, title) = each(
    ("4 11 18", "The last 3 ordinary Fridays were late."),
    ("3 4 10 11 17 18", "The last 3 ordinary Fridays were late."),
    ("3 10 17", "The last 3 ordinary Thursdays were late."),
    ("11 18", "On ordinary nights, the margin stands at 8 h."),
  )
  tab = open_late_on("2026-12-18", date => date.month == 12 and " {days} ".contains(" {date.day} "))
  expect headline(tab) == title
}

// The last Friday is 23 October, which is 45 days before 7 December.
test "late Fridays are ignored once none has run for over 45 days" {
  (last, title) = each(
    ("2026-12-07", "The last 16 ordinary Fridays were late."),
    ("2026-12-08", "On ordinary nights, the margin stands at 8 h."),
  )
  tab = open_nights(weekdays(last: last), date => if not is_friday_from_july(date) {
    attempt("A", date, 1h)
  } else if date <= on("2026-10-23") {
    attempt("A", date, 560m)
  } else {
    ""
  })

  expect headline(tab) == title
}

test "a margin that's running out is still told under late Fridays" {
  tab = open_one_job(weekdays(), date => {
    is_late = date.weekday() == 5 and date >= on("2026-12-04")
    1m * if is_late { 560 } else { 60 + date.day_of_year() }
  })

  expect headline(tab) == "The last 3 ordinary Fridays were late."
  expect under_headline(tab)[0].starts_with("At this pace, ")
    and under_headline(tab)[0].contains("April 2027.")
}

// Each of these ends a night that usually has 50 minutes to spare.
table Ending    | spare_minutes: Int | status: Str {
  late          | -1                 | "ok"
  failed_late   | -90                | "failed"
  on_the_stroke | 0                  | "ok"
  tight         | 20                 | "ok"
  nearly_tight  | 21                 | "ok"
  usual         | 50                 | "ok"
  failed_early  | 5                  | "failed"
}

// The nights of one kind run weekly. With `has_history`, they follow 20 usual ones.
type Endings = List<Ending> where it.size <= 6
data Weeks { has_history: Bool, endings: Endings }

fn Weeks.all(self) -> List<Ending> {
  List.filled(if @has_history { 20 } else { 1 }, Ending.usual) + @endings
}

fn Weeks.lines(self, first: Str) -> Text {
  nights = @all()
  List
    .filled_by(nights.size, week => {
      date = on(first).plus_days(7 * week) else panic("it's in 2026")
      attempt("A", date, 1m * (540 - nights[week].spare_minutes), status: nights[week].status)
    })
    .join("")
}

// Returns the minutes to spare on the nights that finished or were late, latest first.
fn Weeks.told(self) -> List<Int> {
  @all().filter(night => night != :failed_early).map(night => night.spare_minutes).reversed()
}

fn Weeks.late_in_a_row(self) -> Int {
  @told().find_where(spare => spare >= 0) else panic("the first is on time")
}

fn Weeks.last_late_week(self) -> Int? { @all().find_last_where(night => night.spare_minutes < 0) }

// `tell` returns the headline for some runs, and then what's under it.
fn expect_the_facts(wednesdays: Weeks, saturdays: Weeks, tell: fn(Str, Year) -> List<Text>) {
  runs = wednesdays.lines("2026-01-07") + saturdays.lines("2026-01-10")
  year = year_of(runs)
  told = tell(runs, year)
  kinds = [("ordinary nights", wednesdays), ("closed days", saturdays)]

  // In the same week, Saturday is the later.
  late = kinds.filter(kind => kind.1.late_in_a_row() >= 3)
  if late.sorted_by(kind => kind.1.last_late_week() else 0).last() is some((name, weeks)) {
    expect told[0] == "The last {weeks.late_in_a_row()} {name} were late."
    expect not told.join(" ").contains("stands")
  } else {
    expect not told.join(" ").contains("late.")
  }

  tight = kinds.filter_map(((name, weeks)) => {
    now = try year.margins.first_where(series => series.kind.plural == name)?.trend?.last_level()
    most = try weeks.told().first_items(3).max()
    if most < 0 or 60 * (most + 30) > now { return none }
    "The last 3 {name} had at most {most} min to spare."
  })

  expect told.filter(line => line.contains("to spare")) == tight
}

test "the headline tells of any kind's last three nights just when they were late or tight" (
  wednesdays: Weeks,
  saturdays: Weeks,
) {
  expect_the_facts(wednesdays, saturdays, (_, year) => {
    news = news_of(year.margins, year.nights)
    [sentences.headline(news)]
      + sentences.standfirst(news, year.margins, year.nights)
      + year.margins.filter_map(series => sentences.tight_text(series, year.nights))
  })
}

test "the page tells of late or tight nights at each limit, and where two kinds have them" {
  choices: List<Endings> = [
    [:late, :late, :late],
    [:late, :failed_early, :failed_late, :late, :late, :failed_early],
    [:failed_late, :failed_late, :tight],
    [:failed_late, :failed_late, :nearly_tight],
    [:failed_late, :on_the_stroke, :failed_late],
  ]
  expect_the_facts(
    Weeks { has_history: true, endings: choices[each(0..5)] },
    Weeks { has_history: true, endings: choices[each(0..5)] },
    (runs, _) => {
      tab = open_with(runs, bank_zone: "UTC")
      [headline(tab)] + under_headline(tab)
    },
  )
}

// In the rest, some kind of night has stopped running, or has stopped finishing.

test "a headline says so if its trend is from before the nights stopped finishing" {
  (minutes, late, title, story) = each(
    (300, "0", "On ordinary nights, the margin stands at 4 h.", "It shows no lasting change. "),
    (600, "11", "The last 11 ordinary nights were late.", ""),
  )
  failing = weekly(3, "2026-07-01", "2026-09-09")
  tab = open_with(
    wednesdays("Ledger", 22, week => if week < 25 { 300 } else { minutes }, weeks: 36)
      + runs_on(failing, date => attempt("Ping", date, 1m, status: "failed")),
    bank_zone: "UTC",
  )
  expect total(tab, "Late") == late
  expect headline(tab) == title
  expect under_headline(tab)
    == ["{story}The trend is out of date for ordinary nights (last finished 24 Jun 2026)."]
}

test "a forecast for a batch that was retired months ago is said to be out of date" {
  saturdays = weekly(6, "2026-01-01", "2026-04-30")
  tab = open_with(
    wednesdays("Ledger", 22, _ => 60, weeks: 36)
      + runs_on(saturdays, date => attempt("Archive", date, 1m * (360 + date.day_of_year()))),
    bank_zone: "UTC",
  )
  expect headline(tab) == "At this pace, closed days run out of margin in June 2026."
  expect under_headline(tab)[0]
    .ends_with("a month. The trend is out of date for closed days (last finished 25 Apr 2026).")
}

test "a kind of night that never finished is named under the headline" {
  tab = open_with(
    wednesdays("Ledger", 22, _ => 60) + "Ledger,2026-03-31 22:00,2026-04-01 09:00,failed"
  )
  expect under_headline(tab)[0]
    == "It shows no lasting change. There are too few month ends to tell."
}

// Wednesdays run to 9 September. The last of the 36 Saturdays fail, or else are not run.
test "a kind of night is named just when it has no trend, or one that's out of date" {
  (weeks_lost, goes_on_failing) = (each(0, 2, 3, 5, 6, 20, 27, 36), each(true, false))
  saturdays = weekly(6, "2026-01-01", "2026-09-05")
  (good, lost) = (saturdays[..36 - weeks_lost], saturdays[36 - weeks_lost..])
  tab = open_with(
    wednesdays("Ledger", 22, _ => 300, weeks: 36)
      + runs_on(good, date => attempt("Archive", date, 1h))
      + if goes_on_failing {
        runs_on(lost, date => attempt("Archive", date, 10h, status: "failed"))
      } else {
        ""
      },
    bank_zone: "UTC",
  )

  // With five weeks lost, the last good night is 39 days before the end, and with six it's 46.
  is_in_doubt = if goes_on_failing { weeks_lost >= 3 } else { 6 <= weeks_lost < 36 }
  expect under_headline(tab)[0].contains("closed days") == is_in_doubt
  expect not under_headline(tab)[0].contains("ordinary nights")
}
