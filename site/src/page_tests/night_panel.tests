// The open night's figures, verdicts and attempts.
import test_tabs { BrowserTab, css, role, wait }
import time { Date }
import ../testing/pastes { attempt, on, weekdays }
import ../testing/tabs {
  figures, lanes, open_nights, open_with, table_rows, total, totals, troubled, verdict,
}

with test_tabs

// There are six month ends of about five hours, and then six ordinary nights of two. The last
// ordinary night is as long as a month end.
const runs = """
  Ledger,2026-01-30 22:00,2026-01-31 03:00
  Ledger,2026-02-27 22:00,2026-02-28 03:02
  Ledger,2026-03-31 22:00,2026-04-01 03:04
  Ledger,2026-04-30 22:00,2026-05-01 03:06
  Ledger,2026-05-29 22:00,2026-05-30 03:08
  Ledger,2026-06-16 22:00,2026-06-17 00:00
  Ledger,2026-06-17 22:00,2026-06-18 00:00
  Ledger,2026-06-18 22:00,2026-06-19 00:00
  Ledger,2026-06-19 22:00,2026-06-20 00:00
  Ledger,2026-06-23 22:00,2026-06-24 00:00
  Ledger,2026-06-24 22:00,2026-06-25 03:10
  Ledger,2026-06-30 22:00,2026-07-01 03:10
  """

fn open_last(text: Str, holidays: Str = "") -> BrowserTab {
  tab = open_with(text, holidays)
  tab.press_in("Night to magnify", "end")
  tab
}

fn heading(tab: BrowserTab) -> List<Text> { tab.texts(css(".night-panel hgroup > *")) }

test "five hours is usual at month end, long on an ordinary night, and unjudged too early" {
  tab = open_last(runs)
  expect heading(tab) == ["Tue 30 Jun 2026", "Month end"] and tab.is_disabled("Night below")
  expect figures(tab) == ["22:00–03:10", "5 h 10 min", "3 h 50 min to spare"]
  expect verdict(tab)
    == "Usual It was within 15 min of the median of the 5 month ends before it, which is 5 h 4 min."
  expect table_rows(tab, ".night-panel") == ["Ledger | 5 h 10 min | 5 h 4 min | Usual"]
  expect tab.attribute(css(".peers i:first-of-type"), "data-tip") == "Fri 30 Jan 2026: 5 h"

  // The band reaches 912 seconds to each side of the median, and the peers are 120 seconds apart.
  strip = tab.bounding_box(css(".peers .band"))
  expect tab.bounding_boxes(css(".peers i, .peers b")).map(mark => {
    (
      (mark.x + mark.width / 2.0 - strip.x - strip.width / 2.0) * 1824.0 / strip.width / 60.0
    ).round()
  }) == [-4.0, -2.0, 0.0, 2.0, 4.0, 6.0]

  tab.click("Night above")
  expect heading(tab) == ["Wed 24 Jun 2026", "Ordinary"]
  expect verdict(tab)
    == "Long It took 3 h 10 min longer than the median of the 5 ordinary nights before it, which is 2 h."
  expect table_rows(tab, ".night-panel") == ["Ledger | 5 h 10 min | 2 h | Long"]
  band = tab.bounding_box(css(".peers .band"))
  expect tab.bounding_box(css(".peers b")).x > band.x + band.width

  for _ in 0..6 { tab.click("Night above") }
  expect heading(tab) == ["Fri 29 May 2026", "Month end"] and tab.count(css(".peers")) == 0
  expect verdict(tab) == "No verdict It takes 5 earlier month ends to judge this one, and it has 4."
  expect table_rows(tab, ".night-panel") == ["Ledger | 5 h 8 min | – | No verdict"]
  tab.click("Close this night")
  expect heading(tab) == []
}

test "a late night shows each attempt where it ran" {
  tab = open_last(
    """
      Cards,2026-04-06 23:00,2026-04-07 00:00,failed
      Cards,2026-04-07 01:00,2026-04-07 03:00,ok
      Backup,2026-04-07 03:00,2026-04-07 07:30,ok
      """,
    "2026-04-06 Easter Monday",
  )
  expect heading(tab) == ["Mon 6 Apr 2026", "Closed day · Easter Monday"]
  expect figures(tab) == ["23:00–07:30", "8 h 30 min", "30 min late"]
  expect lanes(tab) == ["Cards 2 h, after 1 failure", "Backup 4 h 30 min"]
  expect tab.attribute(css(".lane .tone-failed"), "aria-label")
    == "23:00:00 BST to 00:00:00 BST, failed after 1 h"

  // The axis is nine hours long, from 22:45 to 07:45.
  stack = tab.bounding_box(css(".nights"))
  minutes = 540.0 / stack.width
  expect tab.bounding_boxes(css(".lane i"))
      .map(bar => (((bar.x - stack.x) * minutes).round(), (bar.width * minutes).round()))
    == [(15.0, 60.0), (135.0, 120.0), (255.0, 270.0)]
  expect (tab.bounding_box(css(".dawn")).width * minutes).round() == 495.0
  expect tab.attribute(css(".night .tone-failed"), "d") == "M-28800 0H-25200V1H-28800Z"
}

test "a batch that died early is not shown as having a margin" {
  tab = open_last("Cards,2026-03-10 22:00,2026-03-10 22:10,failed")
  expect figures(tab) == ["22:00–22:10", "10 min", "Unknown"]
  expect verdict(tab)
    == "No verdict Cards failed and never finished, so this night isn't compared with others."
  expect table_rows(tab, ".night-panel") == ["Cards | Failed | – | No verdict"]
  expect tab.texts(css(".lens header span")) == ["didn't finish"]
}

test "the nights that the clocks change show the time that really passed" {
  tab = open_last("""
    A,2026-03-28 23:00,2026-03-29 03:00
    A,2026-06-20 23:00,2026-06-21 03:00
    A,2026-10-24 23:00,2026-10-25 03:00
    """)
  expect figures(tab) == ["23:00–03:00", "5 h", "4 h to spare"]
  expect tab.has_text(css(".clock-change"), "The clocks went back 1 h")
  tab.press("up")
  expect figures(tab)[1] == "4 h" and tab.count(css(".clock-change")) == 0
  tab.press("up")
  expect figures(tab)[1] == "3 h"
    and tab.has_text(css(".clock-change"), "The clocks went forward 1 h")
}

test "the keys alone show when each attempt ran" {
  tab = open_last("""
    Cards,2026-04-07 23:00,2026-04-08 00:00,failed
    Cards,2026-04-08 01:00,2026-04-08 03:00,ok
    """)
  for times in [
    "23:00:00 BST to 00:00:00 BST, failed after 1 h",
    "01:00:00 BST to 03:00:00 BST, 2 h",
  ] {
    tab.press("tab")
    wait(1s)
    expect tab.texts(role(:tooltip)) == [times]
  }
}

// The next tests open an export that was taken while the latest batch was still running.

// Only A has run on Thursday 12 March.
fn open_cut_off(last: Str, status: Str = "ok") -> BrowserTab {
  open_nights(weekdays(last: last), date => if date == on("2026-03-12") {
    attempt("A", date, 1h, status: status)
  } else {
    attempt("A", date, 1h) + attempt("B", date, 2h, delay: 3h)
  })
}

test "a latest night that lacks a usual job didn't finish" {
  tab = open_cut_off("2026-03-12")
  expect troubled(tab) == ["Thu 12 Mar 2026 didn't finish"]
  expect table_rows(tab, ".margins")[0] == "Ordinary | 38 | 4 h | 4 h | – | 4 h | Holding"
  tab.press_in("Night to magnify", "end")
  expect figures(tab) == ["22:00–23:00", "1 h", "Unknown"]
  expect verdict(tab) == "No verdict B is missing, so this night isn't compared with others."
  expect table_rows(tab, ".night-panel") == ["A | 1 h | 1 h | Usual"]
}

test "a job that failed in a cut-off night is told apart from one that's missing" {
  tab = open_cut_off("2026-03-12", "failed")
  tab.press_in("Night to magnify", "end")
  expect verdict(tab)
    == "No verdict A failed and never finished, and B is missing, so this night isn't compared with others."
}

test "every job that's missing from a cut-off night is named" {
  tab = open_nights(weekdays(last: "2026-03-12"), date => {
    jobs: List<Text> = if date == on("2026-03-12") { ["A"] } else { ["A", "B", "C"] }
    jobs.map(job => attempt(job, date, 1h)).join("")
  })

  tab.press_in("Night to magnify", "end")
  expect verdict(tab) == "No verdict B and C are missing, so this night isn't compared with others."
}

test "a night that lacks a usual job is finished and short once another follows" {
  tab = open_cut_off("2026-03-13")
  expect troubled(tab) == []
  tab.press_in("Night to magnify", "end")
  tab.click("Night above")
  expect figures(tab) == ["22:00–23:00", "1 h", "8 h to spare"]
  expect verdict(tab).starts_with("Short It took 4 h less")
}

// In the rest, a job fails and is run again.

// A fails on Tuesday 10 March, and `between` runs before Wednesday's batch. That night is opened.
fn open_wednesday(between: Str) -> BrowserTab {
  tab = open_nights(weekdays(last: "2026-03-11"), date => if date == on("2026-03-10") {
    "{attempt("A", date, 10m, status: "failed")}{between}\n"
  } else {
    attempt("A", date, 1h) + attempt("B", date, 2h, delay: 3h)
  })

  tab.press_in("Night to magnify", "end")
  tab
}

test "an afternoon rerun finishes the night that failed" {
  tab = open_wednesday("A,2026-03-11 14:00,2026-03-11 15:00\nB,2026-03-11 15:00,2026-03-11 17:00")
  expect figures(tab) == ["22:00–03:00", "5 h", "4 h to spare"]
  expect tab.texts(css(".verdict .badge")) == ["Usual"]
  expect table_rows(tab, ".night-panel") == ["A | 1 h | 1 h | Usual", "B | 2 h | 2 h | Usual"]

  tab.click("Night above")
  expect figures(tab) == ["22:00–17:00", "19 h", "10 h late"]
  expect tab.texts(css(".lens header span")) == ["10 h late"]
  expect lanes(tab) == ["A 1 h, after 1 failure", "B 2 h"]
  expect totals(tab)[1..3] == ["1", "1"]
}

test "a false start of the next batch is no rerun" {
  tab = open_wednesday("A,2026-03-11 21:30,2026-03-11 21:40,failed")
  expect figures(tab)[1] == "5 h 30 min" and lanes(tab) == ["A 1 h, after 1 failure", "B 2 h"]
  tab.click("Night above")
  expect tab.texts(css(".lens header span")) == ["didn't finish"]
}

test "a Friday failure that's rerun on Monday stays Monday's" {
  tab = open_nights(weekdays(last: "2026-03-09"), date => if date == on("2026-03-06") {
    attempt("A", date, 10m, status: "failed")
  } else if date == on("2026-03-09") {
    attempt("A", date, 1h, delay: -8h) + attempt("A", date, 1h)
  } else {
    attempt("A", date, 1h)
  })

  tab.press_in("Night to magnify", "end")
  expect figures(tab) == ["14:00–23:00", "9 h", "8 h to spare"]
  tab.click("Night above")
  expect tab.texts(css(".lens header > *")) == ["Fri 6 Mar 2026", "didn't finish"]
}

// This scheduler logs whole minutes.
test "a retry in the same minute as its failure is kept, in either order" {
  (is_failure_first, copies) = (each(true, false), each(1, 2))
  tab = open_nights(weekdays(last: "2026-03-10"), date => {
    usual = attempt("A", date, 1h) + attempt("B", date, 2h, delay: 3h)
    if date != on("2026-03-10") { return usual }
    failure = attempt("A", date, 0s, status: "failed")
    (if is_failure_first { failure + usual } else { usual + failure }).repeat(copies)
  })

  expect tab.count(css(".alert")) == copies - 1
  if copies == 2 { expect tab.has_text(css(".alert"), "3 lines were left out") }
  expect total(tab, "Retries") == "1"
  tab.press_in("Night to magnify", "end")
  expect tab.texts(css(".lens header span")) == ["4 h to spare"]
  expect lanes(tab) == ["A 1 h, after 1 failure", "B 2 h"]
}
