// An export that was taken while the latest batch was still running.
import test_tabs { BrowserTab, css }
import time { Date }
import ./helpers { attempt, open_until, table_rows }
import ./rules/helpers as dates { on }

with test_tabs

fn verdict(tab: BrowserTab) -> Text { tab.texts(css(".verdict")).join("") }
fn troubled(tab: BrowserTab) -> List<Text> { tab.texts(css(".troubled")) }

// Only A has run on Thursday 12 March.
fn open_cut_off(last: Str, status: Str = "ok") -> BrowserTab {
  open_until(last, date => if date == on("2026-03-12") {
    attempt("A", date, 22, 60, status)
  } else {
    attempt("A", date, 22, 60) + attempt("B", date, 25, 120)
  })
}

test "a latest night that lacks a usual job didn't finish" {
  tab = open_cut_off("2026-03-12")
  expect troubled(tab) == ["Thu 12 Mar 2026 didn't finish"]
  expect table_rows(tab, ".margins")[0] == "Ordinary | 38 | 4 h | 4 h | – | 4 h | Holding"
  tab.press_in("Night to magnify", "end")
  expect tab.texts(css(".figures dd")) == ["22:00–23:00", "1 h", "Unknown"]
  expect verdict(tab) == "No verdict B is missing, so this night isn't compared with others."
  expect table_rows(tab, ".night-panel") == ["A | 1 h | 1 h | Usual"]
}

test "a job that failed in it is told apart from one that's missing" {
  tab = open_cut_off("2026-03-12", "failed")
  tab.press_in("Night to magnify", "end")
  expect verdict(tab)
    == "No verdict A failed and never finished, and B is missing, so this night isn't compared with others."
}

test "every missing job is named" {
  tab = open_until("2026-03-12", date => {
    jobs: List<Text> = if date == on("2026-03-12") { ["A"] } else { ["A", "B", "C"] }
    jobs.map(job => attempt(job, date, 22, 60)).join("")
  })

  tab.press_in("Night to magnify", "end")
  expect verdict(tab) == "No verdict B and C are missing, so this night isn't compared with others."
}

test "once another night follows, it's finished and short" {
  tab = open_cut_off("2026-03-13")
  expect troubled(tab) == []
  tab.press_in("Night to magnify", "end")
  tab.click("Night above")
  expect tab.texts(css(".figures dd")) == ["22:00–23:00", "1 h", "8 h to spare"]
  expect verdict(tab).starts_with("Short It took 4 h less")
}
