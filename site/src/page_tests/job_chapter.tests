// The table of jobs, and the chosen job's stories.
import json
import test_tabs { BrowserTab, css }
import time { Date }
import ../rules/source { Source }
import ../testing/examples { storied_runs }
import ../testing/pastes { attempt, days_since, on, wednesdays, weekdays }
import ../testing/tabs {
  choose_job, choose_kind, open_nights, open_with, stories, table_rows, total,
}

with test_tabs

test "each job has its finding, with the worst first" {
  expect table_rows(open_with(storied_runs()), ".jobs") == [
    "Interest | Creeping | 1 h | 3 h 48 min | 0",
    "Cards | Slower | 40 min | 1 h | 1",
    "Fraud | Faster | 50 min | 35 min | 0",
    "Backup | Steady | 20 min | 20 min | 0",
    "Payments | Steady | 30 min | 30 min | 0",
    "Fees | No verdict | – | – | 0",
  ]
}

test "a chosen job's story is told for each kind of night" {
  tab = open_with(storied_runs())
  expect stories(tab) == ["Creeping up by 30 min a month since January 2026."]
  choose_job(tab, "Cards")
  expect tab.texts(css(".stories dt")) == ["Ordinary", "Month end"]
  expect stories(tab) == [
    "Shifted for good from 40 min to 1 h, first seen on 1 Apr 2026.",
    "It takes 10 nights to show a trend, and this has 1.",
  ]

  // The chart is 73 min 45 s high, and the month end took 70 minutes on its day 25 of 172.
  expect tab.attribute(css(".jobs .kind-month_end .dots"), "d") == "M14.53 5.08h0"

  // The shift is halfway through the 24 weeks.
  expect tab.texts(css(".jobs .shift")) == ["1 Apr 2026"]
  plot = tab.bounding_box(css(".jobs .plot"))
  expect (tab.bounding_box(css(".jobs .shift")).x - plot.x - plot.width / 2.0).abs() < 1.0

  choose_job(tab, "Payments")
  expect stories(tab) == ["Ran 25 min longer from 18 Mar 2026 to 6 May 2026, and then went back."]
  expect tab.count(css(".jobs .shift")) == 0
  choose_job(tab, "Backup")
  expect stories(tab) == ["No lasting change. It takes about 20 min."]
  choose_job(tab, "Fees")
  expect tab.is_visible("This job never finished, so it has no times to show.")
}

fn numbered_jobs(count: Int) -> Text {
  List.filled_by(count, n => "Job {n},2026-03-10 22:00,2026-03-10 22:30").join("\n")
}

fn search_thirty_jobs(words: Str) -> BrowserTab {
  tab = open_with(numbered_jobs(30))
  tab.type("Find a job", words)
  test_tabs.wait(1s)
  tab
}

test "a job in a long list can be found by name" {
  expect search_thirty_jobs("9").texts(css(".jobs td button")) == ["Job 19", "Job 29", "Job 9"]
}

test "a search of the operator's jobs doesn't hide the sample's" {
  tab = search_thirty_jobs("Job 9")
  tab.click("See the sample")
  expect tab.count(css(".jobs td button")) == 13
}

test "whatever nights take their place, jobs are only hidden by a search that's in sight" {
  (tab, count) = (search_thirty_jobs("9"), each(1, 10, 25, 26, 40))
  tab.store(:local, "source", json.encode(Source { runs: numbered_jobs(count) }))
  is_searching = tab.is_visible("Find a job") and tab.value("Find a job") == "9"
  expect tab.count(css(".jobs td button")) == if is_searching { count / 10 } else { min(count, 25) }
}

// This spell left a change behind, and its early start is taken for creep, whose line overshoots.
test "a level that's fitted below zero is held to the shortest night" {
  minutes = List.filled(4, 10) + List.filled(6, 300) + List.filled(15, 40)
  tab = open_with(wednesdays("Ledger", 20, week => minutes[week]))
  expect table_rows(tab, ".jobs") == ["Ledger | Slower | 10 min | 40 min | 0"]
}

// Returns the headings that show, once it's sure that each is whole and has its column under it.
fn whole_headings(tab: BrowserTab) -> Int {
  headings = tab.bounding_boxes(css(".jobs th"))
  cells = tab.bounding_boxes(css(".jobs tbody tr:first-child > *"))
  expect headings.map(box => (box.x, box.width)) == cells.map(box => (box.x, box.width))
  expect not tab.overflows_horizontally(css(".jobs .compact"))
  headings.size
}

test "on a phone, the heading for retries goes with its column" {
  tab = test_tabs.open_tab("/")
  for (width, headings) in [(390, 4), (768, 4), (769, 5), (1280, 5)] {
    tab.resize(width, 800)
    expect whole_headings(tab) == headings
  }
}

test "on a phone, a long name doesn't push a heading out of sight" {
  tab = open_with(
    wednesdays("GL_POSTING_EXTRACT_OVERNIGHT_EMEA", 20, _ => 645)
      + "Fees,2026-01-30 18:10,2026-01-30 18:20"
  )
  tab.resize(390, 800)
  expect whole_headings(tab) == 4
}

// The rest have jobs that no longer run.

// Ledger takes 1 h all year. Old feed grows by a minute a day, until its last run.
fn retiring(date: Date, last: Str) -> Text {
  attempt("Ledger", date, 1h)
    + if date <= on(last) { attempt("Old feed", date, 1m * (30 + date.day_of_year())) } else { "" }
}

fn open_retired(last: Str) -> BrowserTab { open_nights(weekdays(), date => retiring(date, last)) }

fn expect_nothing_to_mend(tab: BrowserTab) {
  expect total(tab, "Jobs worse") == "0" and tab.count(css(".findings .job")) == 0
  for kind in ["Ordinary", "After a weekend", "Month end"] {
    choose_kind(tab, kind)
    expect tab.count(css(".remedies table")) == 0
  }
}

test "a job that was retired in April is Stopped, and its creep is past" {
  tab = open_retired("2026-04-30")
  expect table_rows(tab, ".jobs")
    == ["Ledger | Steady | 1 h | 1 h | 0", "Old feed | Stopped | 31 min | 2 h 29 min | 0"]
  expect_nothing_to_mend(tab)
  expect tab.count(css("#job-detail > p")) == 0
  choose_job(tab, "Old feed")
  expect tab.texts(css("#job-detail > p")) == ["Stopped. Its last night was 30 Apr 2026."]
  expect stories(tab) == [
    "Crept up by 1 h 58 min from January 2026 to April 2026.",
    "Crept up by 1 h 52 min from January 2026 to April 2026.",
    "It takes 10 nights to show a trend, and this has 4.",
  ]
  expect not tab.screen().contains("Creeping")
}

test "a job is Stopped after 40 nights without it, of whatever kinds" {
  stopped = open_retired("2026-10-23")
  expect table_rows(stopped, ".jobs")[1].starts_with("Old feed | Stopped | ")
  expect_nothing_to_mend(stopped)

  running = open_retired("2026-10-26")
  expect table_rows(running, ".jobs")[0].starts_with("Old feed | Creeping | ")
  expect total(running, "Jobs worse") == "1"
    and running.screen().contains("Creeping up by 30 min a month")
  choose_kind(running, "Ordinary")
  expect table_rows(running, ".remedies")[0].starts_with("Old feed | ")
}

test "a failed attempt counts, both to keep a job running and as its last night" {
  (failed_on, finding, told) = each(
    ("2026-10-23", "Stopped", "Stopped. Its last night was 23 Oct 2026."),
    ("2026-10-26", "Creeping", ""),
  )
  tab = open_nights(weekdays(), date => {
    failure = if date == on(failed_on) {
      attempt("Old feed", date, 5m, status: "failed")
    } else {
      ""
    }

    retiring(date, "2026-04-30") + failure
  })

  choose_job(tab, "Old feed")
  expect table_rows(tab, ".jobs").any(row => row.starts_with("Old feed | {finding} | "))
  expect tab.texts(css("#job-detail > p")).join("") == told
}

test "any job with a verdict can stop, but one with none still has none" {
  tab = open_nights(
    weekdays(),
    date => attempt("Ledger", date, 1h)
      + if date.month > 4 {
        ""
      } else {
        attempt("Level", date, 20m)
          + attempt("Tuned", date, if date.month < 3 { 40m } else { 20m })
          + if date.day == 7 { attempt("Rare", date, 5m) } else { "" }
      },
  )

  expect tab.texts(css(".jobs td .badge")) == ["Steady", "Stopped", "Stopped", "No verdict"]
  expect_nothing_to_mend(tab)
}

// Both kinds have a trend. Only its Mondays were creeping up, from far below where they began.
fn tuned_then_retired(date: Date) -> Duration {
  if date.weekday() != 1 { return 30m }
  if date.month < 3 { 5h } else { 1h + 1m * days_since("2026-03-01", date) }
}

test "a Stopped job is summed up by the kind on which it was creeping up, though that got faster" {
  tab = open_nights(weekdays(), date => {
    old_feed = attempt("Old feed", date, tuned_then_retired(date))
    attempt("Ledger", date, 1h) + if date.month <= 6 { old_feed } else { "" }
  })

  expect table_rows(tab, ".jobs")[1] == "Old feed | Stopped | 5 h | 3 h | 0"
}

test "a Stopped job's creep isn't played down, though it only got back to where it began" {
  tab = open_nights(weekdays(), date => {
    minutes = if date.month < 3 { 180 } else { 59 + days_since("2026-03-01", date) }
    attempt("Ledger", date, 1h)
      + if date.month <= 6 { attempt("Old feed", date, 1m * minutes) } else { "" }
  })

  choose_job(tab, "Old feed")
  expect table_rows(tab, ".jobs")[1] == "Old feed | Stopped | 3 h | 2 h 56 min | 0"
  expect tab.texts(css(".stories .muted"))
    == ["It takes 10 nights to show a trend, and this has 6."]
}
