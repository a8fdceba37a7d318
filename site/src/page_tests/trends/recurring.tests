// A job that's slow on most nights, but never on five like nights in a row.
import test_tabs { BrowserTab }
import ../../testing/pastes { weekdays }
import ../../testing/tabs { open_one_job, stories, table_rows }

with test_tabs

// From July to `last_month`, it takes 2 h on every night but Thursdays.
fn open_slowed(last: Str, last_month: Int) -> BrowserTab {
  open_one_job(weekdays(last: last), date => {
    is_slow = 7 <= date.month <= last_month and date.weekday() != 4
    if is_slow { 2h } else { 1h }
  })
}

test "slow nights that keep coming back are the job's time now" {
  (last, nights) = each(("2026-12-17", 192), ("2026-12-18", 193))
  tab = open_slowed(last, 12)
  expect stories(tab)[0] == "It has gone from 1 h to 2 h."
  expect table_rows(tab, ".jobs") == ["A | Slower | 1 h | 2 h | 0"]
  expect table_rows(tab, ".margins")[0] == "Ordinary | {nights} | 8 h | 7 h | – | 7 h | Holding"
}

test "slow nights that have stopped coming back leave nothing behind" {
  tab = open_slowed("2026-12-18", 10)
  expect table_rows(tab, ".jobs") == ["A | Steady | 1 h | 1 h | 0"]
  expect table_rows(tab, ".margins")[0] == "Ordinary | 193 | 8 h | 8 h | – | 7 h | Holding"
}

test "a shift before spells that keep coming back is told, and then the move from it" {
  tab = open_one_job(weekdays(), date => {
    is_slow = date.month >= 7 and date.weekday() != 4
    1m * if is_slow { 120 } else if date.month >= 4 { 60 } else { 40 }
  })

  expect stories(tab)[0]
    == "Shifted for good from 40 min to 1 h, first seen on 1 Apr 2026. It has gone from 1 h to 2 h."
  expect table_rows(tab, ".jobs") == ["A | Slower | 40 min | 2 h | 0"]
}
