// Jobs whose time jumped for a while and then went back, as the page tells of them.
import test_tabs { BrowserTab, css }
import ./helpers { open_with, table_rows, weekdays }
import ./rules/helpers as dates { on }

with test_tabs

// The job takes `during` minutes from `first` to `last`, including both.
fn open_spell(first: Str, last: Str, during: Int, usual: Int = 60) -> BrowserTab {
  runs = weekdays("Ledger", date => if on(first) <= date <= on(last) { during } else { usual })
  open_with(runs, bank_zone: "UTC")
}

// The kinds come in the order of ordinary nights, nights after a weekend and month ends.
fn stories(tab: BrowserTab) -> List<Text> { tab.texts(css(".stories dd")) }

const steady_story = "No lasting change. It takes about 1 h."

// Reads a length such as "1 h 5 min" or "−15 min".
fn seconds_in(cell: Str) -> Int {
  if cell.strip_prefix("−") is some(size) { return -seconds_in(size) }
  cell.words().list().chunks(2).list().sum(part => {
    count = part[0].to_int() else panic("a length has numbers")
    count * match part[1] {
      "h" => 3600
      "min" => 60
      else => 1
    }
  })
}

test "a spell early in the year gives no level that the job never had" {
  cells =
    open_spell("2026-01-29", "2026-03-11", 300, usual: 10).texts(css(".jobs tbody :is(td, th)"))
  expect cells[2..4].all(cell => 600 <= seconds_in(cell) <= 18_000)
}

test "a spell over a few month ends is no creep, and doesn't use up their margin" {
  (first, last, during, tightest) = each(
    ("2026-10-01", "2026-11-30", 180, "6 h"),
    ("2026-10-01", "2026-11-30", 20, "8 h"),
    ("2026-02-02", "2026-03-31", 180, "6 h"),
    ("2026-03-02", "2026-05-29", 180, "6 h"),
  )
  tab = open_spell(first, last, during)
  expect table_rows(tab, ".margins")[2] == "Month end | 12 | 8 h | 8 h | – | {tightest} | Holding"
  expect stories(tab)[2] == steady_story
}
