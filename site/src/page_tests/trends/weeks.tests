// Jobs that are heavier on some weekdays all year, as the page tells of them.
import test_tabs { BrowserTab, css }
import time { Date }
import ../../testing/pastes { days_since, weekdays }
import ../../testing/tabs { open_one_job, stories, table_rows }

with test_tabs

// Returns the trend at first, the trend now and the creep, and then the outlook.
fn ordinary_margin(tab: BrowserTab) -> List<Text> {
  cells = tab.texts(css(".margins tbody tr:first-child > *"))
  cells[2..5].list() + [cells[6]]
}

// It takes 30 min more on the `heavy` weekdays, and 20 min more from 1 July.
fn stepped(date: Date, minutes: Int, heavy: [Int]) -> Duration {
  extra = if heavy.has(date.weekday()) { 30 } else { 0 }
  1m * (minutes + extra + if date.month >= 7 { 20 } else { 0 })
}

test "heavy Fridays don't move a shift's date" {
  tab = open_one_job(weekdays(last: each("2026-12-17", "2026-12-18")), date => stepped(date, 60, [
    5,
  ]))
  expect stories(tab)[0] == "Shifted for good from 1 h to 1 h 20 min, first seen on 1 Jul 2026."
  expect table_rows(tab, ".jobs") == ["A | Slower | 1 h | 1 h 20 min | 0"]
  expect ordinary_margin(tab) == ["8 h", "7 h 40 min", "–", "Holding"]
}

test "with two heavy weekdays, a job is given at its shorter level, and a margin at its tighter" {
  tab = open_one_job(weekdays(last: each("2026-12-17", "2026-12-18")), date => stepped(date, 60, [
    4, 5,
  ]))
  expect stories(tab)[0] == "Shifted for good from 1 h to 1 h 20 min, first seen on 1 Jul 2026."
  expect table_rows(tab, ".jobs") == ["A | Slower | 1 h | 1 h 20 min | 0"]
  expect ordinary_margin(tab) == ["7 h 30 min", "7 h 10 min", "–", "Holding"]
}

test "heavy Wednesdays and Fridays don't turn a step into creep" {
  tab = open_one_job(weekdays(last: each("2026-12-17", "2026-12-18")), date => stepped(date, 480, [
    3, 5,
  ]))
  expect stories(tab)[0] == "Shifted for good from 8 h to 8 h 20 min, first seen on 1 Jul 2026."
  expect table_rows(tab, ".jobs") == ["A | Slower | 8 h | 8 h 20 min | 0"]
  expect ordinary_margin(tab) == ["30 min", "10 min", "–", "Holding"]
}

test "heavy Fridays don't give creep a shift, or another pace" {
  tab = open_one_job(
    weekdays(last: each("2026-12-17", "2026-12-18")),
    date => 30s * days_since("2026-09-01", date) + if date.weekday() == 5 { 90m } else { 1h },
  )
  expect stories(tab)[0] == "Creeping up by 15 min a month since September 2026."
  expect table_rows(tab, ".jobs") == ["A | Creeping | 1 h | 1 h 54 min | 0"]
  expect ordinary_margin(tab)[2] == "−15 min"
}
