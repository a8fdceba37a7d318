// What the headline says when the latest nights were late, or much tighter than their trend.
import test_tabs { BrowserTab, css }
import ./helpers { attempt, open_until, table_rows }
import ./rules/helpers as dates { on }

with test_tabs

fn headline(tab: BrowserTab) -> List<Text> { tab.texts(css(".headline hgroup > *")) }

// The job creeps from 6 h to 6 h 55 min, and then takes `minutes` from Monday 14 December.
fn open_jumped(last: Str, minutes: Int) -> BrowserTab {
  open_until(last, date => {
    attempt(
      "A",
      date,
      22,
      if date < on("2026-12-14") { 355 + 5 * Int(date.month) } else { minutes },
    )
  })
}

test "a week of late nights takes the headline, and leaves the trend alone" {
  tab = open_jumped("2026-12-18", 560)
  expect headline(tab) == ["The last 4 ordinary nights were late."]
  expect not tab.screen().contains("stands")
  expect table_rows(tab, ".margins")[0].contains(" | 2 h 4 min | ")
}

test "two late nights don't" {
  tab = open_jumped("2026-12-16", 560)
  expect headline(tab).size == 2
  expect headline(tab)[0] == "On ordinary nights, the margin stands at 2 h 5 min."
}

test "a week that was only just in time is told under the headline" {
  tab = open_jumped("2026-12-18", 535)
  expect headline(tab)[0] == "On ordinary nights, the margin stands at 2 h 4 min."
  expect headline(tab)[2..] == ["The last 3 ordinary nights had at most 5 min to spare."]
}

test "late nights count even if a small job failed in them" {
  tab = open_until("2026-12-18", date => if date.month < 7 {
    attempt("A", date, 22, 300) + attempt("B", date, 22, 5)
  } else {
    attempt("A", date, 22, 560) + attempt("B", date, 22, 5, "failed")
  })

  expect headline(tab)[0] == "The last 96 ordinary nights were late."
  expect headline(tab)[1]
    .starts_with("The trend is out of date for ordinary nights (last finished ")
}
