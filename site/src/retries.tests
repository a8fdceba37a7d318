// A scheduler that logs whole minutes, and retries a job in the minute that it failed.
import test_tabs { css }
import ./testing/pastes { attempt, on, weekdays }
import ./testing/tabs { lanes, open_nights, total }

with test_tabs

test "a retry in the same minute as its failure is kept, in either order" {
  (is_failure_first, copies) = (each(true, false), each(1, 2))
  tab = open_nights(weekdays(last: "2026-03-10"), date => {
    usual = attempt("A", date, 1h) + attempt("B", date, 2h, delay: 3h)
    if date != on("2026-03-10") { return usual }
    failure = attempt("A", date, 0s, status: "failed")
    (if is_failure_first { failure + usual } else { usual + failure }).repeat(copies)
  })

  expect tab.count(css(".alert")) == copies - 1
  if copies == 2 { expect tab.has_text(css(".alert"), "3 lines were left out") }
  expect total(tab, "Retries") == "1"
  tab.press_in("Night to magnify", "end")
  expect tab.texts(css(".lens header span")) == ["4 h to spare"]
  expect lanes(tab) == ["A 1 h, after 1 failure", "B 2 h"]
}
