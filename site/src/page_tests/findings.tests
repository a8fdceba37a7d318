// The lists beside the stack, and lining the nights up on a job.
import test_tabs { BrowserTab, css, wait }
import time { Date }
import ../testing/examples { storied_runs }
import ../testing/pastes { attempt, on, wednesdays, weekdays }
import ../testing/tabs {
  choose_job, choose_kind, headline, magnified, open_nights, open_one_job, open_with, total, totals,
  troubled, what_changed,
}

with test_tabs

fn pick(tab: BrowserTab, job: Str) {
  tab.click(css(".findings b", text: job))
  wait(1s)
}

test "the jobs that changed are listed, and a passing spell isn't" {
  tab = open_with(storied_runs())
  expect what_changed(tab) == [
    "Interest", "Creeping", "+2 h 48 min", "Cards", "Slower", "+20 min", "Fraud", "Faster",
    "−15 min",
  ]
  expect tab.has_text(css(".findings"), "1 job has too few like nights for a verdict.")
  expect tab.texts(css(".legend li"))[..2] == ["Interest", "Cards"]
}

test "a late or unfinished night is listed, and opens in the stack" {
  tab = open_with(storied_runs() + "\nLedger,2026-02-03 22:00,2026-02-04 07:05")
  expect tab.texts(css(".findings .troubled .change")) == ["5 min late", "didn't finish"]
  expect totals(tab) == ["27", "1", "1", "2"]
  tab.click(css(".findings .change", text: "5 min late"))
  expect magnified(tab) == ["Tue 3 Feb 2026"] and tab.is_focused("Night to magnify")
}

// Ten jobs take 1 h. From July, J1 takes 10 min more, J2 20 min more, and so on.
fn ten_slower_jobs(date: Date) -> Text {
  step = if date.month < 7 { 0s } else { 10m }
  List.filled_by(10, i => attempt("J{i + 1}", date, 1h + step * (i + 1))).join("")
}

test "eight changed jobs are listed and the rest are counted, but all are there to mend" {
  tab = open_nights(weekdays(), ten_slower_jobs)
  expect total(tab, "Jobs worse") == "10"
  expect what_changed(tab).chunks(3).list().map(cells => cells.join(" | ")) == [
    "J10 | Slower | +1 h 40 min",
    "J9 | Slower | +1 h 30 min",
    "J8 | Slower | +1 h 20 min",
    "J7 | Slower | +1 h 10 min",
    "J6 | Slower | +1 h",
    "J5 | Slower | +50 min",
    "J4 | Slower | +40 min",
    "J3 | Slower | +30 min",
  ]
  expect tab.texts(css(".findings ul + p")) == ["2 more are under “Job by job”."]

  choose_kind(tab, "Ordinary")
  expect tab.texts(css(".remedies tbody tr > :first-child"))
    == ["J10"] + List.filled_by(9, i => "J{i + 1}")
  expect tab.texts(css(".remedies tbody tr > :last-child"))
    == ["10 min"] + List<Text>.filled(9, "Nothing")
  expect tab.texts(css(".remedies .outcome"))
    == ["Cutting all this growth together would win 1 h 40 min on ordinary nights."]
}

test "the latest five of eight late Mondays are listed, and their job's story names its kind" {
  tab = open_one_job(weekdays(), date => {
    if date.weekday() == 1 and date >= on("2026-10-26") { 560m } else { 1h }
  })

  // 30 November was a month end.
  expect headline(tab) == "The last 7 nights after a weekend were late."
  expect troubled(tab)
    == ["14 Dec", "7 Dec", "30 Nov", "23 Nov", "16 Nov"].map(day => "Mon {day} 2026 20 min late")
  expect tab.texts(css(".findings ul + p")) == ["Those are the latest of 8."]
  expect tab.texts(css(".findings .job small")) == [
    "On nights after a weekend: Shifted for good from 1 h to 9 h 20 min, first seen on 26 Oct 2026.",
  ]
}

test "a year with no change and no late night says so" {
  tab = open_with(wednesdays("Ledger", 22, _ => 60))
  expect tab.is_visible("No job shows a lasting change.")
  expect tab.is_visible("Every night finished before opening time.")
}

test "lining up on a job puts all its starts in one place, and marks its shift" {
  tab = open_with(
    wednesdays("Cards", 20, week => if week < 12 { 40 } else { 60 }) + """
      Early,2026-06-25 18:00,2026-06-25 19:00
      Cards,2026-06-25 22:00,2026-06-25 23:00
      """
  )
  starts = tab.bounding_boxes(css(".rows .tone-warm_1")).map(bar => bar.x.round())
  expect starts.size == 26 and starts[25] > starts[0]

  tab.set_reduced_motion(true)
  pick(tab, "Cards")
  expect tab.bounding_boxes(css(".rows .tone-warm_1")).all(bar => bar.x.round() == starts[0])
  expect tab.count(css(".rows .tone-dim")) == 1
    and tab.texts(css(".time-axis .opening")) == ["Starts"]
  expect tab.texts(css(".shift-mark")) == ["+20 min from 1 Apr 2026"]
  expect tab.bounding_box(css(".shift-mark")).y
    == tab.bounding_box(css(`[data-date="2026-04-01"]`)).y
}

test "a retried night is lined up on the attempt that succeeded" {
  tab = open_with(
    wednesdays("Cards", 20, week => if week < 12 { 40 } else { 60 }) + """
      Cards,2026-06-25 20:00,2026-06-25 20:30,failed
      Cards,2026-06-25 21:00,2026-06-25 22:00,ok
      """
  )
  tab.set_reduced_motion(true)
  pick(tab, "Cards")
  starts = tab.bounding_boxes(css(".rows .tone-warm_1")).map(bar => bar.x.round())
  expect starts.size == 26 and starts.all(x => x == starts[0])
}

test "each way out of a line-up goes back to clock time" {
  tab = open_with(storied_runs())
  pick(tab, "Fraud")
  expect tab.texts(css(".opening")) == ["Starts"] and tab.texts(css("#job-detail h3")) == ["Fraud"]
  match each(0..5) {
    0 => pick(tab, "Fraud")
    1 => tab.click("Back to clock time")
    2 => tab.press("escape")
    3 => tab.press_in("Night to magnify", "down")
    else => choose_job(tab, "Backup")
  }

  expect tab.texts(css(".opening")) == ["Opens 07:00"] and tab.count(css(".tone-dim")) == 0
}
