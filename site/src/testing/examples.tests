// Batches that the tests of several parts of the page share.
import test_tabs { BrowserTab }
import time { Date }
import ./pastes { attempt, month_end_dates, on, wednesdays, weekdays }
import ./tabs { open_nights, open_one_job }

// Each of these jobs has a different story. Week 12 is 1 April.
pub fn storied_runs() -> Text {
  wednesdays("Backup", 13, _ => 20)
    + wednesdays("Fraud", 14, week => if week < 8 { 50 } else { 35 })
    + wednesdays("Payments", 15, week => if 10 <= week < 18 { 55 } else { 30 })
    + wednesdays("Cards", 17, week => if week < 12 { 40 } else { 60 })
    + wednesdays("Interest", 19, week => 60 + 7 * week)
    + """
      Cards,2026-01-14 16:10,2026-01-14 16:40,failed
      Cards,2026-01-30 17:00,2026-01-30 18:10,ok
      Fees,2026-01-30 18:10,2026-01-30 18:20,failed
      """
}

// Load takes an hour, and then Interest and Fraud run side by side. Interest takes 2 h, and 4 h
// from July. Fraud takes 2 h 30 min, and 3 h from July. Ledger starts 5 min after both, and takes
// an hour.
pub fn forked_batch(date: Date, delay: Duration = 0s, odd_fraud: Duration? = none) -> Text {
  (interest, usual_fraud) = if date.month < 7 { (2h, 150m) } else { (4h, 3h) }
  fraud = odd_fraud else usual_fraud
  (fork, join) = (delay + 1h, delay + 1h + max(interest, fraud))
  attempt("Load", date, 1h, delay: delay)
    + attempt("Interest", date, interest, delay: fork)
    + attempt("Fraud", date, fraud, delay: fork)
    + attempt("Ledger", date, 1h, delay: join + 5m)
}

// On 14 October, Load fails after 30 min. It's retried at 01:30, or else nothing more runs.
pub fn open_with_failed_load(is_retried: Bool) -> BrowserTab {
  open_nights(weekdays(), date => if date == on("2026-10-14") {
    attempt("Load", date, 30m, status: "failed")
      + if is_retried { forked_batch(date, delay: 210m) } else { "" }
  } else {
    forked_batch(date)
  })
}

// Backup starts this many minutes after 04:00 on every night, and takes 30.
pub fn open_with_backup(minute: Int) -> BrowserTab {
  open_nights(
    weekdays(),
    date => forked_batch(date) + attempt("Backup", date, 30m, delay: 6h + 1m * minute),
  )
}

// On month ends, Fraud takes 5 h all year.
pub fn open_with_heavy_month_ends() -> BrowserTab {
  heavy = month_end_dates()
  open_nights(
    weekdays(),
    date => forked_batch(date, odd_fraud: if heavy.has(date) { some(5h) } else { none }),
  )
}

pub const clock_change_runs =
  "A,2026-03-28 23:00,2026-03-29 00:55\nB,2026-03-29 02:05,2026-03-29 03:05"

// Ledger runs on each of the 261 weekdays of 2026.
pub fn open_year(minutes: fn(Date) -> Int) -> BrowserTab {
  open_one_job(weekdays(last: "2026-12-31"), date => 1m * minutes(date), job: "Ledger")
}
