// Jobs that no longer run.
import test_tabs { BrowserTab, css }
import time { Date }
import ./testing/pastes { attempt, on, weekdays }
import ./testing/tabs { choose_job, choose_kind, open_nights, stories, table_rows, total }

with test_tabs

// Ledger takes 1 h all year. Old feed grows by a minute a day, until its last run.
fn retiring(date: Date, last: Str) -> Text {
  attempt("Ledger", date, 1h)
    + if date <= on(last) { attempt("Old feed", date, 1m * (30 + date.day_of_year())) } else { "" }
}

fn open_retired(last: Str) -> BrowserTab { open_nights(weekdays(), date => retiring(date, last)) }

fn expect_nothing_to_mend(tab: BrowserTab) {
  expect total(tab, "Jobs worse") == "0" and tab.count(css(".findings .job")) == 0
  for kind in ["Ordinary", "After a weekend", "Month end"] {
    choose_kind(tab, kind)
    expect tab.count(css(".remedies table")) == 0
  }
}

test "a job that was retired in April is Stopped, and its creep is past" {
  tab = open_retired("2026-04-30")
  expect table_rows(tab, ".jobs")
    == ["Ledger | Steady | 1 h | 1 h | 0", "Old feed | Stopped | 31 min | 2 h 29 min | 0"]
  expect_nothing_to_mend(tab)
  expect tab.count(css("#job-detail > p")) == 0
  choose_job(tab, "Old feed")
  expect tab.texts(css("#job-detail > p")) == ["Stopped. Its last night was 30 Apr 2026."]
  expect stories(tab) == [
    "Crept up by 1 h 58 min from January 2026 to April 2026.",
    "Crept up by 1 h 52 min from January 2026 to April 2026.",
    "It takes 10 nights to show a trend, and this has 4.",
  ]
  expect not tab.screen().contains("Creeping")
}

test "a job is Stopped after 40 nights without it, of whatever kinds" {
  stopped = open_retired("2026-10-23")
  expect table_rows(stopped, ".jobs")[1].starts_with("Old feed | Stopped | ")
  expect_nothing_to_mend(stopped)

  running = open_retired("2026-10-26")
  expect table_rows(running, ".jobs")[0].starts_with("Old feed | Creeping | ")
  expect total(running, "Jobs worse") == "1"
    and running.screen().contains("Creeping up by 30 min a month")
  choose_kind(running, "Ordinary")
  expect table_rows(running, ".remedies")[0].starts_with("Old feed | ")
}

test "a failed attempt counts, both to keep a job running and as its last night" {
  (failed_on, finding, told) = each(
    ("2026-10-23", "Stopped", "Stopped. Its last night was 23 Oct 2026."),
    ("2026-10-26", "Creeping", ""),
  )
  tab = open_nights(weekdays(), date => {
    failure = if date == on(failed_on) {
      attempt("Old feed", date, 5m, status: "failed")
    } else {
      ""
    }

    retiring(date, "2026-04-30") + failure
  })

  choose_job(tab, "Old feed")
  expect table_rows(tab, ".jobs").any(row => row.starts_with("Old feed | {finding} | "))
  expect tab.texts(css("#job-detail > p")).join("") == told
}

test "any job with a verdict can stop, but one with none still has none" {
  tab = open_nights(
    weekdays(),
    date => attempt("Ledger", date, 1h)
      + if date.month > 4 {
        ""
      } else {
        attempt("Level", date, 20m)
          + attempt("Tuned", date, if date.month < 3 { 40m } else { 20m })
          + if date.day == 7 { attempt("Rare", date, 5m) } else { "" }
      },
  )

  expect tab.texts(css(".jobs td .badge")) == ["Steady", "Stopped", "Stopped", "No verdict"]
  expect_nothing_to_mend(tab)
}
