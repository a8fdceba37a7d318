// A job that held its level, and has grown every night of late, as the page tells of it.
import test_tabs
import time { Date }
import ../../testing/pastes { days_since, on, weekdays }
import ../../testing/tabs { headline, open_one_job, stories, table_rows }

with test_tabs

// It takes 7 h, and `minutes` more for each day since 4 December.
fn fortnight(date: Date, minutes: Int) -> Duration {
  1m * (420 + minutes * days_since("2026-12-04", date))
}

test "a fortnight's growth is creep, and uses up the margin in January" {
  tab = open_one_job(weekdays(), date => fortnight(date, 3))
  expect stories(tab)[0] == "Creeping up by 1 h 31 min a month since December 2026."
  expect table_rows(tab, ".jobs") == ["A | Creeping | 7 h | 7 h 42 min | 0"]
  expect table_rows(tab, ".margins")[0]
    == "Ordinary | 193 | 2 h | 1 h 18 min | −1 h 31 min | 1 h 18 min | Runs out in January 2027"
  expect headline(tab) == "At this pace, ordinary nights run out of margin in January 2027."
}

test "a fortnight's growth is creep however long the level held before it" {
  tab = open_one_job(weekdays(first: each("2022-01-01", "2026-11-30")), date => fortnight(date, 3))
  expect stories(tab)[0] == "Creeping up by 1 h 31 min a month since December 2026."
  expect headline(tab) == "At this pace, ordinary nights run out of margin in January 2027."
}

test "a fortnight's growth is creep though a minute is added and taken off on alternate nights" {
  odd = each(0, 1)
  tab = open_one_job(
    weekdays(),
    date => fortnight(date, 3) + if date.day_number() % 2 == odd { 1m } else { -1m },
  )
  expect stories(tab)[0].starts_with("Creeping up by 1 h ")
  expect headline(tab) == "At this pace, ordinary nights run out of margin in January 2027."
}

test "a fortnight's growth keeps its pace though Wednesdays are always light" {
  tab = open_one_job(weekdays(), date => {
    fortnight(date, 3) - if date.weekday() == 3 { 20m } else { 0s }
  })

  expect table_rows(tab, ".jobs") == ["A | Creeping | 7 h | 7 h 42 min | 0"]
  expect stories(tab)[0] == "Creeping up by 1 h 31 min a month since December 2026."
  expect headline(tab) == "At this pace, ordinary nights run out of margin in January 2027."
}

test "a fortnight's growth at five minutes a day uses up the margin in December" {
  tab = open_one_job(weekdays(), date => fortnight(date, 5))
  expect stories(tab)[0] == "Creeping up by 2 h 32 min a month since December 2026."
  expect headline(tab) == "At this pace, ordinary nights run out of margin in December 2026."
}

test "a fortnight's fall is creep" {
  tab = open_one_job(weekdays(), date => fortnight(date, -3))
  expect stories(tab)[0] == "Creeping down by 1 h 31 min a month since December 2026."
  expect table_rows(tab, ".jobs") == ["A | Faster | 7 h | 6 h 18 min | 0"]
}

test "a step as large as a fortnight's growth is a shift, and gives no date for running out" {
  tab = open_one_job(weekdays(), date => if date < on("2026-12-10") { 7h } else { 455m })
  expect stories(tab)[0] == "Shifted for good from 7 h to 7 h 35 min, first seen on 10 Dec 2026."
  expect table_rows(tab, ".jobs") == ["A | Slower | 7 h | 7 h 35 min | 0"]
  expect table_rows(tab, ".margins").all(row => row.ends_with(" | Holding"))
}

test "a job that was tuned in June, and has grown back to its old time, is still creeping" {
  tab = open_one_job(weekdays(), date => fortnight(date, 3) + if date.month < 6 { 35m } else { 0s })
  expect stories(tab)[0] == "Creeping up by 1 h 31 min a month since December 2026."
  expect headline(tab) == "At this pace, ordinary nights run out of margin in January 2027."
}

test "a shift before a climb is told, and so is a climb that starts between two Mondays" {
  tab = open_one_job(
    weekdays(),
    date => 1m * (days_since("2026-10-01", date) + if date.month < 4 { 300 } else { 360 }),
  )

  expect stories(tab)[..2] == ["1 Apr", "6 Apr"].map(
    day => "Shifted for good from 5 h to 6 h, first seen on {day} 2026. "
      + "Creeping up by 30 min a month since October 2026."
  )
}
