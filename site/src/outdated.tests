// What the headline says when some kind of night has stopped running, or has stopped finishing.
import test_tabs { BrowserTab, css }
import time { Date }
import ./testing/pastes { attempt, runs_on, wednesdays, weekly }
import ./testing/tabs { headline, open_with, total, under_headline }

with test_tabs

test "a headline says so if its trend is from before the nights stopped finishing" {
  (minutes, late, title, story) = each(
    (300, "0", "On ordinary nights, the margin stands at 4 h.", "It shows no lasting change. "),
    (600, "11", "The last 11 ordinary nights were late.", ""),
  )
  failing = weekly(3, "2026-07-01", "2026-09-09")
  tab = open_with(
    wednesdays("Ledger", 22, week => if week < 25 { 300 } else { minutes }, weeks: 36)
      + runs_on(failing, date => attempt("Ping", date, 1m, status: "failed")),
    bank_zone: "UTC",
  )
  expect total(tab, "Late") == late
  expect headline(tab) == title
  expect under_headline(tab)
    == ["{story}The trend is out of date for ordinary nights (last finished 24 Jun 2026)."]
}

test "a forecast for a batch that was retired months ago is said to be out of date" {
  saturdays = weekly(6, "2026-01-01", "2026-04-30")
  tab = open_with(
    wednesdays("Ledger", 22, _ => 60, weeks: 36)
      + runs_on(saturdays, date => attempt("Archive", date, 1m * (360 + date.day_of_year()))),
    bank_zone: "UTC",
  )
  expect headline(tab) == "At this pace, closed days run out of margin in June 2026."
  expect under_headline(tab)[0]
    .ends_with("a month. The trend is out of date for closed days (last finished 25 Apr 2026).")
}

test "a kind of night that never finished is named under the headline" {
  tab = open_with(
    wednesdays("Ledger", 22, _ => 60) + "Ledger,2026-03-31 22:00,2026-04-01 09:00,failed"
  )
  expect under_headline(tab)[0]
    == "It shows no lasting change. There are too few month ends to tell."
}

// Wednesdays run to 9 September. The last of the 36 Saturdays fail, or else are not run.
test "a kind of night is named just when it has no trend, or one that's out of date" {
  (weeks_lost, goes_on_failing) = (each(0, 2, 3, 5, 6, 20, 27, 36), each(true, false))
  saturdays = weekly(6, "2026-01-01", "2026-09-05")
  (good, lost) = (saturdays[..36 - weeks_lost], saturdays[36 - weeks_lost..])
  tab = open_with(
    wednesdays("Ledger", 22, _ => 300, weeks: 36)
      + runs_on(good, date => attempt("Archive", date, 1h))
      + if goes_on_failing {
        runs_on(lost, date => attempt("Archive", date, 10h, status: "failed"))
      } else {
        ""
      },
    bank_zone: "UTC",
  )

  // With five weeks lost, the last good night is 39 days before the end, and with six it's 46.
  is_in_doubt = if goes_on_failing { weeks_lost >= 3 } else { 6 <= weeks_lost < 36 }
  expect under_headline(tab)[0].contains("closed days") == is_in_doubt
  expect not under_headline(tab)[0].contains("ordinary nights")
}
