// Dates, and the lines that tests paste.
import time { Date, TimeOfDay }
import tzdata
import zone
import ../rules/calendar { Calendar }
import ../rules/hours { Hours }
import ../rules/nights { Night, gather_nights }
import ../rules/reading { read_runs }
import ../rules/source { Source }
import ../rules/year { Year }

pub fn on(text: Str) -> Date { Date.parse(text) else panic("the test's date is real") }

pub fn utc(text: Str) -> Moment {
  time.parse("{text.replace(" ", "T")}:00Z") else panic("the test's time is real")
}

// A bank in London that opens at 07:00, and starts a new business date at noon.
pub fn london() -> Hours {
  Hours {
    zone: tzdata.load("Europe/London") else panic("London has a zone"),
    opens: TimeOfDay.parse("07:00") else panic("that's a time"),
    cutover: TimeOfDay.parse("12:00") else panic("that's a time"),
  }
}

// This is 0 up to that date.
pub fn days_since(text: Str, date: Date) -> Int { max(0, time.days_between(on(text), date)) }

pub fn weekdays(first: Str = "2026-01-01", last: Str = "2026-12-18") -> List<Date> {
  on(first).through(on(last)).filter(date => date.weekday() <= 5)
}

// Monday is weekday 1.
pub fn weekly(weekday: Int, first: Str, last: Str) -> List<Date> {
  on(first).through(on(last)).filter(date => date.weekday() == weekday)
}

// These are the last weekdays of each month of 2026.
pub fn month_end_dates() -> List<Date> {
  dates = weekdays(last: "2026-12-31")
  List.filled_by(12, i => dates.last_where(date => date.month == i + 1) else panic("it has some"))
}

// Returns the line of one attempt, which starts `delay` after 22:00 UTC on `date`.
pub fn attempt(
  job: Str,
  date: Date,
  length: Duration,
  delay: Duration = 0s,
  status: Str = "ok",
) -> Text {
  start = date.start_of_day() + 22h + delay
  "{job},{start},{start + length},{status}\n"
}

// `batch` gives each date's lines.
pub fn runs_on(dates: [Date], batch: fn(Date) -> Text) -> Text {
  dates.map(date => batch(date)).join("")
}

// Returns a line for each Wednesday from 7 January 2026. The 25th is 24 June and the 36th is 9
// September, and none up to then is a month end. `minutes` is given each one's position, and the
// job starts at `hour` on the bank's clock.
pub fn wednesdays(job: Str, hour: Int, minutes: fn(Int) -> Int, weeks: Int = 25) -> Text {
  List
    .filled_by(weeks, week => {
      start = utc("2026-01-07 00:00") + 168h * week + 1h * hour
      "{job},{zone.format("%F %R", start)},{zone.format("%F %R", start + 1m * minutes(week))}\n"
    })
    .join("")
}

// The bank is `london()`, and every line has to be one that can be read.
pub fn nights_in(text: Str) -> List<Night> {
  reading = read_runs(text, london().zone)
  expect reading.problems.is_empty()
  gather_nights(reading.runs, Calendar {}, london())
}

// Returns each night's date, and then its jobs.
pub fn outline(text: Str) -> List<Text> {
  nights_in(text).map(night => "{night.date} {night.jobs.map(job => job.name).join(" ")}")
}

pub fn year_of(runs: Str) -> Year { Year.from_source(Source { runs }) }

// Returns the lines of a job that starts at 20:00 on each date in the first half of 2026.
pub fn nightly(job: Str, minutes: fn(Date) -> Int) -> Text {
  dates = on("2026-01-01").through(on("2026-06-30"))
  runs_on(dates, date => attempt(job, date, 1m * minutes(date), delay: -2h))
}
