// The list of jobs that got worse, and what mending them would win.
import test_tabs { BrowserTab, css, open_tab }
import ../testing/examples {
  clock_change_runs, forked_batch, open_with_failed_load, open_with_heavy_month_ends,
}
import ../testing/pastes { attempt, wednesdays, weekdays }
import ../testing/tabs { choose_kind, chosen_kind, open_nights, open_with, table_rows }

with test_tabs

// Returns the list's rows, and then the sentence that ends it.
fn listed(tab: BrowserTab) -> List<Text> {
  has_rows = tab.count(css(".remedies table")) > 0
  (if has_rows { table_rows(tab, ".remedies") } else { [] }) + tab.texts(css(".remedies .outcome"))
}

const forked_list: List<Text> = [
  "Interest | 2 h | 5 of 5 | 1 h",
  "Fraud | 30 min | 0 of 5 | Nothing",
  "Cutting all this growth together would win 1 h 30 min on ordinary nights.",
]

test "a job wins until another holds the night up, and together they win more" {
  tab = open_nights(weekdays(), date => forked_batch(date))
  expect tab.texts(css(".chapter h2"))[..3]
    == ["The margin before opening", "Winning it back", "Job by job"]
  expect tab.texts(css(".remedies header option")) == ["Ordinary", "After a weekend", "Month end"]
  choose_kind(tab, "Ordinary")
  expect listed(tab) == forked_list
}

test "a night that didn't finish doesn't change the list of jobs to mend" {
  tab = open_with_failed_load(false)
  choose_kind(tab, "Ordinary")
  expect listed(tab) == forked_list
}

test "the jobs to mend start on the most pressing kind, and are those worse on that kind alone" {
  tab = open_with_heavy_month_ends()
  expect chosen_kind(tab) == "month_end"
  expect listed(tab) == [
    "Interest | 2 h | 0 of 5 | Nothing",
    "Cutting all this growth together would win nothing on month ends.",
  ]

  choose_kind(tab, "Ordinary")
  expect listed(tab) == forked_list
}

test "in the sample, Regulatory returns isn't worth mending" {
  tab = open_tab("/")
  expect chosen_kind(tab) == "month_end"
  choose_kind(tab, "Ordinary")

  // It ended after Statements on 22 and 30 December, but by under four minutes.
  expect listed(tab) == [
    "Interest accrual | 1 h 2 min | 5 of 5 | 1 h 2 min",
    "Card settlement | 21 min | 5 of 5 | 21 min",
    "General ledger | 16 min | 5 of 5 | 16 min",
    "Regulatory returns | 15 min | 2 of 5 | Nothing",
    "Cutting all this growth together would win 1 h 39 min on ordinary nights.",
  ]

  choose_kind(tab, "Closed day")
  expect listed(tab) == ["No job is worse on closed days."]
}

test "equal wins go by name, and not by growth" {
  tab = open_with(
    wednesdays("Cards", 13, week => if week < 12 { 30 } else { 90 })
      + wednesdays("Backup", 13, week => if week < 12 { 30 } else { 50 })
      + wednesdays("Ledger", 20, week => if week < 12 { 30 } else { 40 }),
    bank_zone: "UTC",
  )

  expect listed(tab) == [
    "Ledger | 10 min | 5 of 5 | 10 min",
    "Backup | 20 min | 0 of 5 | Nothing",
    "Cards | 1 h | 0 of 5 | Nothing",
    "Cutting all this growth together would win 10 min on ordinary nights.",
  ]
}

test "a job that's creeping, but quicker than at first, has no growth to cut" {
  tab = open_with(
    wednesdays("A", 20, week => if week < 12 { 200 } else { 30 + 2 * week }, weeks: 36)
  )
  expect table_rows(tab, ".jobs") == ["A | Creeping | 3 h 20 min | 1 h 40 min | 0"]
  expect listed(tab)[0] == "A | – | 5 of 5 | Nothing"
}

test "one night gives no verdict on what to mend" {
  expect listed(open_with(clock_change_runs)) == [
    "No job is known to be worse, and there's no verdict, since it takes 10 finished closed days.",
  ]
}

test "a job can be worse on a kind that has too few finished nights for a win" {
  last_good_day = each(0, 8)
  tab = open_nights(weekdays(last: "2026-03-27"), date => {
    status = if date.day_of_year() <= last_good_day { "ok" } else { "failed" }
    attempt("A", date, if date.month == 1 { 1h } else { 90m })
      + attempt("B", date, 5m, status: status)
  })

  choose_kind(tab, "Ordinary")
  chains = if last_good_day == 0 { 0 } else { 5 }
  expect listed(tab) == [
    "A | 30 min | {chains} of {chains} | No verdict",
    "There's no verdict, since it takes 10 finished ordinary nights.",
  ]
}
