// Years of 36,500 runs.
import test_tabs { css }
import time { Date }
import zone
import ../testing/pastes { attempt, on }
import ../testing/tabs { editor_status, open_with, totals }

with test_tabs

// Job 7 takes ten minutes longer from 1 July.
fn busy_year(jobs: Int) -> Text {
  first_evening = Date { year: 2026, month: 1, day: 1 }.start_of_day() + 20h
  var text = ""
  for day in 0..365 {
    for job in 0..jobs {
      start = first_evening + 24h * day + 5m * job
      length = 20m + 1s * (day * job % 60) + if job == 7 and day >= 181 { 10m } else { 0s }
      text.add("Job {job},{zone.format("%FT%TZ", start)},{zone.format("%FT%TZ", start + length)}\n")
    }
  }

  text
}

test "a hundred jobs a night for a year" {
  set_time_limit(120s)
  tab = open_with(busy_year(100))
  expect totals(tab) == ["365", "0", "0", "1"]
  expect tab.has_text(css(".findings"), "first seen on 1\u{a0}Jul\u{a0}2026")
  tab.press_in("Night to magnify", "end")
  expect tab.count(css(".lane")) == 100
  tab.click("Same weekday")
  tab.click("Night above")
  expect tab.has_text(css(".verdict"), "the 20 Wednesdays before it")
  tab.click("Edit your nights")
  expect editor_status(tab) == "36,500 runs read."
}

// This is the most work for a plan, since each job waits for all before it, and every night is
// late.
test "a plan for a hundred jobs in turn, on a year of nights that were an hour late" {
  set_time_limit(120s)
  lines = on("2026-01-01")
    .through(on("2026-12-31"))
    .flat_map(date => List.filled_by(100, job => attempt("Job {job}", date, 6m, delay: 6m * job)))
  tab = open_with(lines.join(""), bank_zone: "UTC")
  for job in 0..10 {
    expect tab.texts(css(".planner .outcome"))
      == ["Of the 365 late nights that finished, 0 would have been on time."]
    tab.type("Cut Job {11 * job}", "10")
  }

  expect tab.texts(css(".planner tbody tr > :nth-child(2)")) == ["1 h", "1 h", "1 h", "1 h"]
  expect tab.texts(css(".planner .outcome"))
    == ["Of the 365 late nights that finished, 365 would have been on time."]
}
