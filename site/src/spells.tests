// Jobs whose time jumped for a while and then went back, as the page tells of them.
import test_tabs { BrowserTab, css }
import ./helpers { open_with, weekdays }
import ./rules/helpers as dates { on }

with test_tabs

// The job takes `during` minutes from `first` to `last`, including both.
fn open_spell(first: Str, last: Str, during: Int, usual: Int = 60) -> BrowserTab {
  runs = weekdays("Ledger", date => if on(first) <= date <= on(last) { during } else { usual })
  open_with(runs, bank_zone: "UTC")
}

// Reads a length such as "1 h 5 min" or "−15 min".
fn seconds_in(cell: Str) -> Int {
  if cell.strip_prefix("−") is some(size) { return -seconds_in(size) }
  cell.words().list().chunks(2).list().sum(part => {
    count = part[0].to_int() else panic("a length has numbers")
    count * match part[1] {
      "h" => 3600
      "min" => 60
      else => 1
    }
  })
}

test "a spell early in the year gives no level that the job never had" {
  cells =
    open_spell("2026-01-29", "2026-03-11", 300, usual: 10).texts(css(".jobs tbody :is(td, th)"))
  expect cells[2..4].all(cell => 600 <= seconds_in(cell) <= 18_000)
}
