// Jobs whose creep stopped, turned or took up again, as the page tells of them.
import test_tabs { BrowserTab }
import ../../testing/pastes { wednesdays }
import ../../testing/tabs { headline, open_with, stories, table_rows }

with test_tabs

// The 37th Wednesday is 16 September. Week 12 is 1 April, 18 is 13 May, and 24 is 24 June.
fn open_weeks(minutes: fn(Int) -> Int) -> BrowserTab {
  open_with(wednesdays("Ledger", 22, minutes, weeks: 37), bank_zone: "UTC")
}

// It ends with 54 minutes to spare, and is losing four a week.
test "a job that was tuned in the spring and has crept up since is creeping" {
  tab = open_weeks(week => if week < 18 { 540 - 7 * week } else { 414 + 4 * (week - 18) })
  expect table_rows(tab, ".jobs") == ["Ledger | Creeping | 9 h | 8 h 6 min | 0"]
  expect stories(tab) == [
    "Crept down by 2 h 6 min from January 2026 to May 2026. "
      + "Creeping up by 17 min a month since May 2026.",
  ]
  expect headline(tab) == "At this pace, ordinary nights run out of margin in December 2026."
}

test "creep that paused and took up again hasn't leveled off" {
  tab = open_weeks(week => 240 + 3 * min(week, 12) + max(0, week - 24))
  expect table_rows(tab, ".jobs") == ["Ledger | Creeping | 4 h | 4 h 48 min | 0"]
  expect stories(tab) == [
    "Crept up by 36 min from January 2026 to April 2026. "
      + "Creeping up by 4 min 20 s a month since June 2026.",
  ]
}

test "a job that crept up and back down is steady" {
  tab = open_weeks(week => 420 - 7 * (week - 18).abs())
  expect table_rows(tab, ".jobs") == ["Ledger | Steady | 4 h 54 min | 4 h 54 min | 0"]
}

test "creep that has stopped is not called creeping" {
  tab = open_with(wednesdays("Ledger", 20, week => 60 + 3 * min(week, 12)))
  expect stories(tab)
    == ["Crept up by 36 min from January 2026 to April 2026, and then leveled off."]
  expect table_rows(tab, ".jobs") == ["Ledger | Slower | 1 h | 1 h 36 min | 0"]
}
