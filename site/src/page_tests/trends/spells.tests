// Jobs whose time jumped for a while and then went back, as the page tells of them.
import test_tabs { BrowserTab, css }
import ../../testing/examples { open_year }
import ../../testing/pastes { on, wednesdays }
import ../../testing/tabs {
  headline, open_with, stories, table_rows, total, under_headline, what_changed,
}

with test_tabs

// The job takes `during` minutes from `first` to `last`, including both.
fn open_spell(first: Str, last: Str, during: Int, usual: Int = 60) -> BrowserTab {
  open_year(date => if on(first) <= date <= on(last) { during } else { usual })
}

fn tells_of_change(story: Str) -> Bool { story.contains("Cre") or story.contains("Shifted") }

const steady_story = "No lasting change. It takes about 1 h."

// Reads a length such as "1 h 5 min" or "−15 min".
fn seconds_in(cell: Str) -> Int {
  if cell.strip_prefix("−") is some(size) { return -seconds_in(size) }
  cell.words().list().chunks(2).list().sum(part => {
    count = part[0].to_int() else panic("a length has numbers")
    count * match part[1] {
      "h" => 3600
      "min" => 60
      else => 1
    }
  })
}

test "a spell early in the year gives no level that the job never had" {
  cells =
    open_spell("2026-01-29", "2026-03-11", 300, usual: 10).texts(css(".jobs tbody :is(td, th)"))
  expect cells[2..4].all(cell => 600 <= seconds_in(cell) <= 18_000)
}

test "a spell over a few month ends is no creep, and doesn't use up their margin" {
  (first, last, during, tightest) = each(
    ("2026-10-01", "2026-11-30", 180, "6 h"),
    ("2026-10-01", "2026-11-30", 20, "8 h"),
    ("2026-02-02", "2026-03-31", 180, "6 h"),
    ("2026-03-02", "2026-05-29", 180, "6 h"),
  )
  tab = open_spell(first, last, during)
  expect table_rows(tab, ".margins")[2] == "Month end | 12 | 8 h | 8 h | – | {tightest} | Holding"
  expect stories(tab)[2] == steady_story
}

test "a job whose spell is over is steady on every kind of night" {
  (first, last, during, told) = each(
    ("2026-10-01", "2026-11-30", 180, "2 h longer from 1 Oct 2026 to 27 Nov 2026"),
    ("2026-02-02", "2026-03-31", 180, "2 h longer from 3 Feb 2026 to 27 Mar 2026"),
    ("2026-10-01", "2026-11-30", 20, "40 min shorter from 1 Oct 2026 to 27 Nov 2026"),
  )
  tab = open_spell(first, last, during)
  expect table_rows(tab, ".jobs") == ["Ledger | Steady | 1 h | 1 h | 0"]
    and total(tab, "Jobs worse") == "0"
  expect stories(tab) == ["Ran {told}, and then went back.", steady_story, steady_story]
  tightest = if during == 180 { "6 h" } else { "8 h" }
  expect table_rows(tab, ".margins")
    == ["Ordinary | 199", "After a weekend | 50", "Month end | 12"].map(
      kind => "{kind} | 8 h | 8 h | – | {tightest} | Holding"
    )
  expect headline(tab) == "On ordinary nights, the margin stands at 8 h."
}

test "three nights on each side are enough to show that a long spell is over" {
  before = each(3, 23)
  runs =
    wednesdays("Ledger", 22, week => if before <= week < before + 10 { 180 } else { 60 }, weeks: 36)
  tab = open_with(runs, bank_zone: "UTC")
  expect table_rows(tab, ".jobs") == ["Ledger | Steady | 1 h | 1 h | 0"]
  expect stories(tab) == [steady_story]
  expect under_headline(tab) == ["It shows no lasting change."]
}

test "a spell after the year's fourth Monday doesn't make the job worse" {
  tab = open_spell("2026-01-29", "2026-03-11", 300, usual: 10)
  expect total(tab, "Jobs worse") == "0" and not tells_of_change(stories(tab)[1])
}

test "a spell that left the job slower still has its shifts dated" {
  tab = open_year(date => match date.month {
    1 => 60
    2 | 3 => 180
    else => 85
  })

  expect what_changed(tab) == ["Ledger", "Slower", "+25 min"]
  expect stories(tab)[0]
    == "Shifted for good from 1 h to 3 h, first seen on 3 Feb 2026. "
      + "Shifted for good from 3 h to 1 h 25 min, first seen on 1 Apr 2026."
}

test "month ends that climb and don't come back are still creeping" {
  month_ends = ["2026-09-30", "2026-10-30", "2026-11-30", "2026-12-31"].map(date => on(date))
  tab = open_year(date => month_ends.find(date).map(i => 90 + 30 * i) else 60)
  expect table_rows(tab, ".jobs") == ["Ledger | Creeping | 1 h | 2 h 42 min | 0"]
  expect headline(tab) == "At this pace, month ends run out of margin in July 2028."
}

test "a spell in stages of five nights isn't taken for steep creep" {
  tab = open_with(wednesdays("Ledger", 20, week => [2, 120, 60, 45, 2][week / 5]))
  expect table_rows(tab, ".jobs") == ["Ledger | Steady | 2 min | 2 min | 0"]
}
