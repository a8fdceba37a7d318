// Typing a plan of cuts, and reading back what it would win.
import json
import test_tabs { BrowserTab, css, open_tab }
import ../rules/source { Source }
import ../testing/examples {
  clock_change_runs, forked_batch, open_with_backup, open_with_failed_load,
  open_with_heavy_month_ends,
}
import ../testing/pastes { attempt, on, weekdays }
import ../testing/tabs {
  choose_kind, chosen_kind, open_nights, open_one_job, open_with, table_rows, total, troubled,
}

with test_tabs

fn forecasts(tab: BrowserTab) -> List<Text> { table_rows(tab, ".planner") }
fn wins(tab: BrowserTab) -> List<Text> { tab.texts(css(".planner tbody tr > :nth-child(2)")) }
fn late_nights(tab: BrowserTab) -> Text { tab.texts(css(".planner .outcome")).join("") }

// With no holidays or weekend batches, a year has these three kinds.
fn on_every_kind(cells: Str) -> List<Text> {
  ["Ordinary | {cells}", "After a weekend | {cells}", "Month end | {cells}"]
}

fn open_forked() -> BrowserTab { open_nights(weekdays(), date => forked_batch(date)) }

test "cuts along the chain add up, until the plan is cleared" {
  tab = open_forked()
  expect forecasts(tab) == on_every_kind("Nothing | 2 h 55 min | Holding")
  tab.type("Cut Interest", "20")
  tab.type("Cut Load", "15")
  expect forecasts(tab) == on_every_kind("35 min | 3 h 30 min | Holding")
  expect late_nights(tab) == "No night that finished was late."

  tab.click("Clear the plan")
  expect forecasts(tab) == on_every_kind("Nothing | 2 h 55 min | Holding")
  expect tab.value("Cut Interest") == "" and tab.value("Cut Load") == ""

  // Ledger only takes an hour.
  tab.type("Cut Ledger", "90")
  expect forecasts(tab) == on_every_kind("1 h | 3 h 55 min | Holding")
}

test "anything but whole minutes is explained beside its field, and is no cut" {
  tab = open_forked()
  explained = css(".cuts label:has([aria-invalid='true'])")
  for wrong in ["-5", "1.5", "1441", "ten"] {
    tab.type("Cut Load", "1440")
    expect wins(tab) == ["1 h", "1 h", "1 h"] and tab.count(explained) == 0
    tab.type("Cut Load", wrong)
    expect wins(tab) == ["Nothing", "Nothing", "Nothing"] and tab.value("Cut Load") == wrong
    expect tab.texts(explained) == ["Load No cut. Type whole minutes from 0 to 1,440."]
  }

  tab.type("Cut Ledger", "5")
  expect wins(tab) == ["5 min", "5 min", "5 min"] and tab.count(explained) == 1
  tab.type("Cut Load", " ")
  expect wins(tab) == ["5 min", "5 min", "5 min"] and tab.count(explained) == 0
}

test "each kind wins by its own nights" {
  tab = open_with_heavy_month_ends()
  tab.type("Cut Interest", "120")
  expect forecasts(tab) == [
    "Ordinary | 1 h | 3 h 55 min | Holding",
    "After a weekend | 1 h | 3 h 55 min | Holding",
    "Month end | Nothing | 1 h 55 min | Holding",
  ]
}

test "a late night is on time once it has won all that it was late by" {
  tab = open_with_failed_load(true)
  tab.type("Cut Interest", "34")
  expect late_nights(tab) == "Of the 1 late night that finished, 0 would have been on time."
  tab.type("Cut Interest", "35")
  expect late_nights(tab) == "Of the 1 late night that finished, 1 would have been on time."
  expect troubled(tab) == ["Wed 14 Oct 2026 35 min late"]
  expect total(tab, "Late") == "1"
}

test "a late night counts though its kind has no verdict, but not if it didn't finish" {
  tab = open_nights(weekdays(last: "2026-01-02"), date => {
    attempt("A", date, 550m, status: if date.day == 1 { "ok" } else { "failed" })
  })

  tab.type("Cut A", "10")
  expect total(tab, "Late") == "2"
  expect late_nights(tab) == "Of the 1 late night that finished, 1 would have been on time."
}

test "a plan can cut a Stopped job, which saves its late nights but wins nothing now" {
  tab = open_nights(
    weekdays(),
    date => attempt("Ledger", date, 1h) + match date.month {
      1..=3 => attempt("Old feed", date, 30m)
      4 => attempt("Old feed", date, 560m)
      else => ""
    },
  )

  expect table_rows(tab, ".jobs")[1].starts_with("Old feed | Stopped | ")
  expect total(tab, "Late") == "22" and total(tab, "Jobs worse") == "0"
  tab.type("Cut Old feed", "19")
  expect late_nights(tab) == "Of the 22 late nights that finished, 0 would have been on time."
  tab.type("Cut Old feed", "20")
  expect late_nights(tab) == "Of the 22 late nights that finished, 22 would have been on time."
  expect wins(tab) == ["Nothing", "Nothing", "Nothing"]
}

test "a night that didn't finish changes no win" {
  tab = open_with_failed_load(false)
  tab.type("Cut Interest", "20")
  tab.type("Cut Load", "15")
  expect forecasts(tab) == on_every_kind("35 min | 3 h 30 min | Holding")
}

test "nothing before a job that starts by the clock wins anything" {
  tab = open_with_backup(21)
  tab.type("Cut Interest", "120")
  expect wins(tab) == ["Nothing", "Nothing", "Nothing"]
  tab.type("Cut Interest", "")
  tab.type("Cut Backup", "10")
  expect wins(tab) == ["10 min", "10 min", "10 min"]
}

test "a job that waits keeps its gap when a plan is replayed" {
  tab = open_with_backup(20)
  tab.type("Cut Interest", "120")
  expect wins(tab) == ["1 h", "1 h", "1 h"]
}

test "a job doesn't wait for one that it overlapped for half the year" {
  tab = open_nights(weekdays(), date => {
    took = if date.month < 7 { 60 } else { 180 }
    attempt("A", date, 1m * took)
      + attempt("B", date, 2h, delay: 1m * took)
      + attempt("X", date, 170m)
  })

  tab.type("Cut A", "120")
  expect wins(tab) == ["2 h", "2 h", "2 h"]
  tab.type("Cut A", "180")
  expect wins(tab) == ["2 h 10 min", "2 h 10 min", "2 h 10 min"]
  tab.click("Clear the plan")
  tab.type("Cut X", "60")
  expect wins(tab) == ["Nothing", "Nothing", "Nothing"]
}

test "creep goes on at the same pace from the margin that a plan gives" {
  tab = open_one_job(weekdays(), date => 7h + 10s * (date.day_of_year() - 1))

  outlooks = css(".planner tbody tr > :last-child")
  expect tab.texts(outlooks) == List.filled(3, "Runs out in December 2027")
  tab.type("Cut A", "30")
  expect wins(tab) == ["30 min", "30 min", "30 min"]
  expect tab.texts(outlooks) == List.filled(3, "Runs out in June 2028")
  tab.type("Cut A", "90")
  expect tab.texts(outlooks) == List.filled(3, "Lasts over two years")
  expect tab.has_text(css(".headline h2"), "run out of margin in December 2027.")
  expect tab.texts(css(".margins tbody tr > :last-child"))
    == List.filled(3, "Runs out in December 2027")
}

test "a margin that has gone can be won back" {
  tab = open_nights(weekdays(last: "2026-01-29"), date => attempt("A", date, 560m))
  tab.type("Cut A", "20")
  expect forecasts(tab)[0] == "Ordinary | 20 min | 0 min | Already gone"
  tab.type("Cut A", "21")
  expect forecasts(tab)[0] == "Ordinary | 21 min | 1 min | Holding"
}

test "one night gives no verdict, with or without a plan" {
  tab = open_with(clock_change_runs)
  expect forecasts(tab) == ["Closed day | – | – | No verdict"]
  tab.type("Cut A", "30")
  expect forecasts(tab) == ["Closed day | – | – | No verdict"]
}

test "a plan for the sample changes nothing outside its section" {
  tab = open_tab("/")
  tab.press_in("Night to magnify", "end")
  elsewhere = css(".masthead, main > :not(.winning), .remedies")
  before = tab.texts(elsewhere)
  tab.type("Cut Interest accrual", "30")
  expect wins(tab) == ["30 min", "30 min", "–", "30 min", "Nothing"]
  expect forecasts(tab)[2] == "After a holiday | – | – | No verdict"
  expect late_nights(tab) == "Of the 2 late nights that finished, 1 would have been on time."
  expect before.size == 7 and tab.texts(elsewhere) == before
}

test "a plan lasts through other choices, but isn't saved" {
  tab = open_forked()
  saved = tab.stored(:local, "source")
  tab.type("Cut Load", "15")
  choose_kind(tab, "Month end")
  tab.click("Like with like")
  tab.press_in("Night to magnify", "end")
  expect tab.value("Cut Load") == "15" and tab.stored(:local, "source") == saved
  tab.reload()
  expect tab.value("Cut Load") == ""
}

test "a plan goes when other nights are shown, even if they have the same job" {
  tab = open_nights(weekdays(last: "2026-02-27"), date => attempt("Backup", date, 1h))
  tab.type("Cut Backup", "15")
  tab.click("See the sample")
  expect tab.value("Cut Backup") == "" and chosen_kind(tab) == "month_end"
  tab.type("Cut Backup", "15")
  tab.click("Back to your nights")
  expect tab.value("Cut Backup") == "" and chosen_kind(tab) == "ordinary"

  // Another tab pastes these.
  tab.type("Cut Backup", "15")
  tab.store(:local, "source", json.encode(Source { runs: attempt("Backup", on("2026-01-03"), 1h) }))

  expect tab.value("Cut Backup") == "" and chosen_kind(tab) == "closed"
}

test "on a phone, no figure is cut off, and the wins are in view with the fields" {
  tab = open_tab("/")
  tab.resize(360, 740)
  tab.type("Cut Interest accrual", "100")
  for cell in tab.bounding_boxes(css(".winning :is(td, th, input)")) {
    expect cell.x >= 12.0 and cell.x + cell.width <= 348.0
  }

  expect tab.bounding_box(css(".planner")).height < 740.0
}
