// A batch that fails overnight, and is run again the next afternoon.
import test_tabs { BrowserTab, css }
import ./testing/pastes { attempt, on, weekdays }
import ./testing/tabs { figures, lanes, open_nights, table_rows, totals }

with test_tabs

// A fails on Tuesday 10 March, and `between` runs before Wednesday's batch. That night is opened.
fn open_wednesday(between: Str) -> BrowserTab {
  tab = open_nights(weekdays(last: "2026-03-11"), date => if date == on("2026-03-10") {
    "{attempt("A", date, 10m, status: "failed")}{between}\n"
  } else {
    attempt("A", date, 1h) + attempt("B", date, 2h, delay: 3h)
  })

  tab.press_in("Night to magnify", "end")
  tab
}

test "an afternoon rerun finishes the night that failed" {
  tab = open_wednesday("A,2026-03-11 14:00,2026-03-11 15:00\nB,2026-03-11 15:00,2026-03-11 17:00")
  expect figures(tab) == ["22:00–03:00", "5 h", "4 h to spare"]
  expect tab.texts(css(".verdict .badge")) == ["Usual"]
  expect table_rows(tab, ".night-panel") == ["A | 1 h | 1 h | Usual", "B | 2 h | 2 h | Usual"]

  tab.click("Night above")
  expect figures(tab) == ["22:00–17:00", "19 h", "10 h late"]
  expect tab.texts(css(".lens header span")) == ["10 h late"]
  expect lanes(tab) == ["A 1 h, after 1 failure", "B 2 h"]
  expect totals(tab)[1..3] == ["1", "1"]
}

test "a false start of the next batch is no rerun" {
  tab = open_wednesday("A,2026-03-11 21:30,2026-03-11 21:40,failed")
  expect figures(tab)[1] == "5 h 30 min" and lanes(tab) == ["A 1 h, after 1 failure", "B 2 h"]
  tab.click("Night above")
  expect tab.texts(css(".lens header span")) == ["didn't finish"]
}

test "a Friday failure that's rerun on Monday stays Monday's" {
  tab = open_nights(weekdays(last: "2026-03-09"), date => if date == on("2026-03-06") {
    attempt("A", date, 10m, status: "failed")
  } else if date == on("2026-03-09") {
    attempt("A", date, 1h, delay: -8h) + attempt("A", date, 1h)
  } else {
    attempt("A", date, 1h)
  })

  tab.press_in("Night to magnify", "end")
  expect figures(tab) == ["14:00–23:00", "9 h", "8 h to spare"]
  tab.click("Night above")
  expect tab.texts(css(".lens header > *")) == ["Fri 6 Mar 2026", "didn't finish"]
}
