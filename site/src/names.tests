// Runs with too many job names, as when each name has its date in it.
import json
import test_tabs { BrowserTab, css }
import time { Date }
import zone
import ./testing/pastes { attempt, on, weekdays }
import ./testing/tabs { caption, editor_status, open_with, sample_caption }

with test_tabs

const own_runs = "Ledger,2026-03-10 22:00,2026-03-11 01:00"
const own_caption = "Your nights, 10 Mar 2026 to 10 Mar 2026"

// Returns the first `count` runs of a year in which 150 jobs run in turn on each weekday.
fn dated_runs(count: Int) -> Text {
  days = weekdays(last: "2026-12-31")
  List
    .filled_by(count, i => {
      (date, job) = (days[i / 150], i % 150)
      name = "J{job}_{zone.format("%Y%m%d", date.start_of_day())}"
      attempt(name, date, 3m, delay: 3m * job)
    })
    .join("")
}

fn refusal(count: Int) -> Text {
  "There are {count.with_commas()} different job names, and the limit is 5,000. "
    + "A date in a name makes each run a new job."
}

fn edit_with(runs: Str) -> BrowserTab {
  tab = open_with(own_runs, bank_zone: "UTC")
  tab.click("Edit your nights")
  tab.add_file("year.csv", "text/csv", runs.bytes)
  tab.drop_files(css(".drop-zone"), ["year.csv"])
  tab
}

test "the editor refuses too many job names, and the saved nights stay" {
  set_time_limit(120s)
  count = each(5001, 39_150)
  tab = edit_with(dated_runs(count))
  expect editor_status(tab) == refusal(count) and tab.is_disabled("Stack the nights")
  tab.press_in("The bank opens at", "enter")
  tab.reload()
  expect caption(tab) == own_caption
}

test "5,000 job names stack, however many runs they have" {
  set_time_limit(120s)
  tab = edit_with(dated_runs(5000) + attempt("J0_20260101", on("2026-01-02"), 3m))
  expect editor_status(tab) == "5,001 runs read."
  tab.click("Stack the nights")
  expect caption(tab) == "Your nights, 1 Jan 2026 to 17 Feb 2026"
}

test "saved runs with too many job names open on the sample, and can be forgotten" {
  set_time_limit(120s)
  count = each(5001, 39_150)
  tab = open_with(dated_runs(count), bank_zone: "UTC")
  expect caption(tab) == sample_caption
  expect tab.texts(css(".alert")) == [
    "Your nights can't be shown, so this is the sample. {refusal(count)} Edit your nights, or forget them.",
  ]
  expect tab.texts(css(".masthead button")) == ["Forget your nights", "Edit your nights"]
  tab.click("Forget your nights")
  tab.reload()
  expect tab.count(css(".alert")) == 0
    and not (tab.stored(:local, "source") else "").contains("J7_")
}

test "saved runs with too many job names can be edited" {
  set_time_limit(120s)
  tab = open_with(dated_runs(5001), bank_zone: "UTC")
  tab.click("Edit your nights")
  expect editor_status(tab) == refusal(5001)
  tab.type("Run times", own_runs)
  tab.click("Stack the nights")
  expect caption(tab) == own_caption and tab.count(css(".alert")) == 0
}
