// Jobs whose time jumped late in the year, as the page tells of them.
import test_tabs { BrowserTab }
import time { Date }
import ../../testing/examples { open_year }
import ../../testing/pastes { month_end_dates, wednesdays }
import ../../testing/tabs { headline, open_one_job, open_with, stories, table_rows, what_changed }

with test_tabs

fn open_month_ends(minutes: [Int]) -> BrowserTab {
  open_one_job(month_end_dates(), date => 1m * minutes[date.month - 1], job: "Ledger")
}

test "a step on the last four month ends doesn't use up their margin" {
  tab = open_year(date => if date.month < 9 { 420 } else { 480 })
  expect headline(tab) == "On ordinary nights, the margin stands at 1 h."
  expect table_rows(tab, ".margins")
    == ["Ordinary | 199", "After a weekend | 50", "Month end | 12"].map(
      kind => "{kind} | 2 h | 1 h | – | 1 h | Holding"
    )
  expect what_changed(tab) == ["Ledger", "Slower", "+1 h"]
  expect stories(tab) == [
    "Shifted for good from 7 h to 8 h, first seen on 1 Sep 2026.",
    "Shifted for good from 7 h to 8 h, first seen on 7 Sep 2026.",
    "It has gone from 7 h to 8 h.",
  ]
}

test "a step on the last three month ends is measured from the other month ends" {
  tab = open_year(date => {
    usual = if month_end_dates().has(date) { 480 } else { 420 }
    usual + if date.month < 10 { 0 } else { 30 }
  })

  expect headline(tab) == "On month ends, the margin stands at 30 min."
  expect table_rows(tab, ".margins") == [
    "Ordinary | 199 | 2 h | 1 h 30 min | – | 1 h 30 min | Holding",
    "After a weekend | 50 | 2 h | 1 h 30 min | – | 1 h 30 min | Holding",
    "Month end | 12 | 1 h | 30 min | – | 30 min | Holding",
  ]
  expect stories(tab) == [
    "Shifted for good from 7 h to 7 h 30 min, first seen on 1 Oct 2026.",
    "Shifted for good from 7 h to 7 h 30 min, first seen on 5 Oct 2026.",
    "It has gone from 8 h to 8 h 30 min.",
  ]
}

test "a step in December moves the margin of four Mondays, but not that of one month end" {
  tab = open_year(date => if date.month < 12 { 420 } else { 450 })
  expect headline(tab) == "On ordinary nights, the margin stands at 1 h 30 min."
  expect table_rows(tab, ".margins") == [
    "Ordinary | 199 | 2 h | 1 h 30 min | – | 1 h 30 min | Holding",
    "After a weekend | 50 | 2 h | 1 h 30 min | – | 1 h 30 min | Holding",
    "Month end | 12 | 2 h | 2 h | – | 1 h 30 min | Holding",
  ]
  expect what_changed(tab) == ["Ledger", "Slower", "+30 min"]
}

test "a job that only runs on month ends is slower after a recent step up" {
  tab = open_month_ends([60, 61, 59, 60, 62, 60, 59, 61, 91, 89, 92, 90])
  expect table_rows(tab, ".jobs") == ["Ledger | Slower | 1 h | 1 h 30 min | 0"]
  expect stories(tab) == ["It has gone from 1 h to 1 h 30 min."]
}

test "a job that only runs on month ends is faster after a recent step down" {
  tab = open_month_ends(List.filled(9, 90) + [60, 60, 60])
  expect what_changed(tab) == ["Ledger", "Faster", "−30 min"]
  expect stories(tab) == ["It has gone from 1 h 30 min to 1 h."]
}

test "a job that was mended in December raises no alarm" {
  tab = open_year(date => match date.month {
    10 | 11 => 180
    12 => 85
    else => 60
  })

  expect headline(tab) == "On ordinary nights, the margin stands at 7 h 35 min."
  expect table_rows(tab, ".margins")
    == ["Ordinary | 199", "After a weekend | 50", "Month end | 12"].map(
      kind => "{kind} | 8 h | 7 h 35 min | – | 6 h | Holding"
    )
  expect what_changed(tab) == ["Ledger", "Slower", "+25 min"]
  expect stories(tab) == [
    "Shifted for good from 1 h to 3 h, first seen on 1 Oct 2026. "
      + "Shifted for good from 3 h to 1 h 25 min, first seen on 1 Dec 2026.",
    "Shifted for good from 1 h to 3 h, first seen on 5 Oct 2026. "
      + "It has gone from 3 h to 1 h 25 min.",
    "It has gone from 1 h to 1 h 25 min.",
  ]
}

test "three nights of a recent step move a job's level, and two are too few" {
  (before, row, story) = each(
    (33, "Ledger | Slower | 1 h | 1 h 30 min | 0", "It has gone from 1 h to 1 h 30 min."),
    (34, "Ledger | Steady | 1 h | 1 h | 0", "No lasting change. It takes about 1 h."),
  )
  runs = wednesdays("Ledger", 22, week => if week < before { 60 } else { 90 }, weeks: 36)
  tab = open_with(runs, bank_zone: "UTC")
  expect table_rows(tab, ".jobs") == [row] and stories(tab) == [story]
}

test "month ends that really creep still run out of margin" {
  gradual = open_month_ends(List.filled_by(12, month => 420 + 5 * month))
  expect what_changed(gradual)[1] == "Creeping"
  expect headline(gradual) == "At this pace, month ends run out of margin in January 2028."

  steep = open_month_ends(List.filled(8, 60) + [90, 120, 150, 180])
  expect what_changed(steep)[1] == "Creeping"
  expect headline(steep) == "At this pace, month ends run out of margin in July 2028."
}
