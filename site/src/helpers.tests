// Helpers for the page tests.
import json
import test_tabs { BrowserTab, css, open_blank_tab }
import time { Date }
import zone
import ./rules/helpers { on, utc }
import ./rules/source { Source }

// Opens the page on these runs, as if they had been pasted on an earlier visit. The bank opens at
// 07:00.
pub fn open_with(runs: Str, holidays: Str = "", bank_zone: Str = "Europe/London") -> BrowserTab {
  tab = open_blank_tab()
  tab.store(:local, "source", json.encode(Source { runs, calendar: holidays, zone: bank_zone }))

  tab.visit("/")
  tab
}

// Returns each row of the table inside `parent`, with its cells joined by bars.
pub fn table_rows(tab: BrowserTab, parent: Str) -> List<Text> {
  width = tab.count(css("{parent} thead th"))
  tab.texts(css("{parent} tbody :is(td, th)")).chunks(width).list().map(cells => cells.join(" | "))
}

// Returns a line for each Wednesday from 7 January 2026. The 25th is 24 June and the 36th is 9
// September, and none up to then is a month end. `minutes` is given each one's position, and the
// job starts at `hour` on the bank's clock.
pub fn wednesdays(job: Str, hour: Int, minutes: fn(Int) -> Int, weeks: Int = 25) -> Text {
  List
    .filled_by(weeks, week => {
      start = utc("2026-01-07 00:00") + 168h * week + 1h * hour
      "{job},{zone.format("%F %R", start)},{zone.format("%F %R", start + 1m * minutes(week))}\n"
    })
    .join("")
}

// Returns a line for each of the 261 weekdays of 2026. The job starts at 22:00 UTC.
pub fn weekdays(job: Str, minutes: fn(Date) -> Int) -> Text {
  on("2026-01-01")
    .through(on("2026-12-31"))
    .filter(date => date.weekday() <= 5)
    .map(date => {
      start = date.start_of_day() + 22h
      "{job},{start},{start + 1m * minutes(date)}\n"
    })
    .join("")
}

// These are the last weekdays of each month of 2026.
pub fn month_end_dates() -> List<Date> {
  dates = on("2026-01-01").through(on("2026-12-31")).filter(date => date.weekday() <= 5)
  List.filled_by(12, i => dates.last_where(date => date.month == i + 1) else panic("it has some"))
}

// Returns a line for each of those, given its minutes. The job starts at 22:00 UTC.
pub fn month_ends(job: Str, minutes: [Int]) -> Text {
  dates = month_end_dates()
  List
    .filled_by(12, i => {
      start = dates[i].start_of_day() + 22h
      "{job},{start},{start + 1m * minutes[i]}\n"
    })
    .join("")
}

// Each of these jobs has a different story. Week 12 is 1 April.
pub fn storied_runs() -> Text {
  wednesdays("Backup", 13, _ => 20)
    + wednesdays("Fraud", 14, week => if week < 8 { 50 } else { 35 })
    + wednesdays("Payments", 15, week => if 10 <= week < 18 { 55 } else { 30 })
    + wednesdays("Cards", 17, week => if week < 12 { 40 } else { 60 })
    + wednesdays("Interest", 19, week => 60 + 7 * week)
    + """
      Cards,2026-01-14 16:10,2026-01-14 16:40,failed
      Cards,2026-01-30 17:00,2026-01-30 18:10,ok
      Fees,2026-01-30 18:10,2026-01-30 18:20,failed
      """
}

// Returns the line of one attempt, which starts `hour` hours into `date` in UTC.
pub fn attempt(job: Str, date: Date, hour: Int, minutes: Int, status: Str = "ok") -> Text {
  start = date.start_of_day() + 1h * hour
  "{job},{start},{start + 1m * minutes},{status}\n"
}

// Opens the page on a batch for each weekday from 1 January 2026 to `last`, at a bank in UTC.
pub fn open_until(last: Str, batch: fn(Date) -> Text) -> BrowserTab {
  dates = on("2026-01-01").through(on(last)).filter(date => date.weekday() <= 5)
  open_with(dates.map(date => batch(date)).join(""), bank_zone: "UTC")
}

// Opens the page on one job, A, which starts at 22:00 UTC on each of these weekdays.
pub fn open_timed(
  seconds: fn(Date) -> Int,
  first: Str = "2026-01-01",
  last: Str = "2026-12-18",
) -> BrowserTab {
  lines = on(first).through(on(last)).filter(date => date.weekday() <= 5).map(date => {
    start = date.start_of_day() + 22h
    "A,{start},{start + 1s * seconds(date)}\n"
  })

  open_with(lines.join(""), bank_zone: "UTC")
}

// This is 0 up to that date.
pub fn days_since(text: Str, date: Date) -> Int { max(0, time.days_between(on(text), date)) }

// Returns the line of one attempt. Its two ends are in minutes from 22:00 UTC on `date`.
pub fn between(job: Str, date: Date, from: Int, to: Int, status: Str = "ok") -> Text {
  evening = date.start_of_day() + 22h
  "{job},{evening + 1m * from},{evening + 1m * to},{status}\n"
}

// Load takes an hour, and then Interest and Fraud run side by side. Interest takes 2 h, and 4 h
// from July. Fraud takes 2 h 30 min, and 3 h from July. Ledger starts 5 min after both, and takes 1
// h.
pub fn forked_batch(date: Date, delay: Int = 0, fraud_minutes: Int? = none) -> Text {
  (interest, usual_fraud) = if date.month < 7 { (120, 150) } else { (240, 180) }
  fraud = fraud_minutes else usual_fraud
  (fork, join) = (delay + 60, delay + 60 + max(interest, fraud))
  between("Load", date, delay, fork)
    + between("Interest", date, fork, fork + interest)
    + between("Fraud", date, fork, fork + fraud)
    + between("Ledger", date, join + 5, join + 65)
}

// On 14 October, Load fails after 30 min. It's retried at 01:30, or else nothing more runs.
pub fn open_with_failed_load(is_retried: Bool) -> BrowserTab {
  open_until("2026-12-18", date => if date == on("2026-10-14") {
    between("Load", date, 0, 30, "failed")
      + if is_retried { forked_batch(date, delay: 210) } else { "" }
  } else {
    forked_batch(date)
  })
}

// Backup starts this many minutes after 04:00 on every night, and takes 30.
pub fn open_with_backup(minute: Int) -> BrowserTab {
  open_until(
    "2026-12-18",
    date => forked_batch(date) + between("Backup", date, 360 + minute, 390 + minute),
  )
}

// On month ends, Fraud takes 5 h all year.
pub fn open_with_heavy_month_ends() -> BrowserTab {
  heavy = month_end_dates()
  open_until(
    "2026-12-18",
    date => forked_batch(date, fraud_minutes: if heavy.has(date) { some(300) } else { none }),
  )
}

pub const clock_change_runs =
  "A,2026-03-28 23:00,2026-03-29 00:55\nB,2026-03-29 02:05,2026-03-29 03:05"
