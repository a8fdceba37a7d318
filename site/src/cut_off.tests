// An export that was taken while the latest batch was still running.
import test_tabs { BrowserTab, css }
import time { Date }
import ./testing/pastes { attempt, on, weekdays }
import ./testing/tabs { figures, open_nights, table_rows, troubled, verdict }

with test_tabs

// Only A has run on Thursday 12 March.
fn open_cut_off(last: Str, status: Str = "ok") -> BrowserTab {
  open_nights(weekdays(last: last), date => if date == on("2026-03-12") {
    attempt("A", date, 1h, status: status)
  } else {
    attempt("A", date, 1h) + attempt("B", date, 2h, delay: 3h)
  })
}

test "a latest night that lacks a usual job didn't finish" {
  tab = open_cut_off("2026-03-12")
  expect troubled(tab) == ["Thu 12 Mar 2026 didn't finish"]
  expect table_rows(tab, ".margins")[0] == "Ordinary | 38 | 4 h | 4 h | – | 4 h | Holding"
  tab.press_in("Night to magnify", "end")
  expect figures(tab) == ["22:00–23:00", "1 h", "Unknown"]
  expect verdict(tab) == "No verdict B is missing, so this night isn't compared with others."
  expect table_rows(tab, ".night-panel") == ["A | 1 h | 1 h | Usual"]
}

test "a job that failed in a cut-off night is told apart from one that's missing" {
  tab = open_cut_off("2026-03-12", "failed")
  tab.press_in("Night to magnify", "end")
  expect verdict(tab)
    == "No verdict A failed and never finished, and B is missing, so this night isn't compared with others."
}

test "every job that's missing from a cut-off night is named" {
  tab = open_nights(weekdays(last: "2026-03-12"), date => {
    jobs: List<Text> = if date == on("2026-03-12") { ["A"] } else { ["A", "B", "C"] }
    jobs.map(job => attempt(job, date, 1h)).join("")
  })

  tab.press_in("Night to magnify", "end")
  expect verdict(tab) == "No verdict B and C are missing, so this night isn't compared with others."
}

test "a night that lacks a usual job is finished and short once another follows" {
  tab = open_cut_off("2026-03-13")
  expect troubled(tab) == []
  tab.press_in("Night to magnify", "end")
  tab.click("Night above")
  expect figures(tab) == ["22:00–23:00", "1 h", "8 h to spare"]
  expect verdict(tab).starts_with("Short It took 4 h less")
}
