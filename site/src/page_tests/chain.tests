// The open night's chain, as it's named in the panel and marked in the lens.
import test_tabs { BrowserTab, css }
import ../testing/examples {
  clock_change_runs, forked_batch, open_with_backup, open_with_failed_load,
  open_with_heavy_month_ends,
}
import ../testing/pastes { attempt, weekdays }
import ../testing/tabs { magnified, open_nights, open_with }

with test_tabs

fn chain(tab: BrowserTab) -> Text { tab.texts(css(".chain li")).join(", ") }
fn split(tab: BrowserTab) -> Text { tab.texts(css(".chain p")).join("") }

// Opens the night that's this many before the latest.
fn open_back(tab: BrowserTab, nights: Int, date: Str) {
  tab.press_in("Night to magnify", "end")
  for _ in 0..nights { tab.press("up") }
  expect magnified(tab) == [date]
}

test "the chain goes through whichever of two jobs ended last" {
  tab = open_nights(weekdays(), date => forked_batch(date))
  open_back(tab, 0, "Fri 18 Dec 2026")
  expect chain(tab) == "Load, Interest, Ledger"
  expect split(tab)
    == "It took 6 h 5 min, with 6 h of work, no failed attempts and 5 min of waiting."
  expect tab.texts(css(".on-chain span")) == ["Load 1 h", "Interest 4 h", "Ledger 1 h"]
  expect tab.texts(css(".lane [data-link='2']")) == ["Interest 4 h"]
  expect tab.texts(css(".lane span:not([data-link])")) == ["Fraud 3 h"]

  tab.press("home")
  for _ in 0..49 { tab.press("down") }
  expect magnified(tab) == ["Wed 11 Mar 2026"]
  expect chain(tab) == "Load, Fraud, Ledger"
  expect tab.texts(css(".lane [data-link='2']")) == ["Fraud 2 h 30 min"]
}

test "month ends have a chain of their own" {
  tab = open_with_heavy_month_ends()
  open_back(tab, 14, "Mon 30 Nov 2026")
  expect chain(tab) == "Load, Fraud, Ledger"
  tab.press("down")
  expect chain(tab) == "Load, Interest, Ledger"
}

test "a failure and the wait for its retry are on the chain" {
  tab = open_with_failed_load(true)
  open_back(tab, 47, "Wed 14 Oct 2026")
  expect tab.texts(css(".lens header span")) == ["35 min late"]
  expect chain(tab) == "Load, Interest, Ledger"
  expect split(tab)
    == "It took 9 h 35 min, with 6 h of work, 30 min of failed attempts and 3 h 5 min of waiting."
}

test "a night that didn't finish has no chain" {
  tab = open_with_failed_load(false)
  open_back(tab, 47, "Wed 14 Oct 2026")
  expect tab.count(css(".chain, .on-chain")) == 0
  tab.press("down")
  expect tab.count(css(".chain, .on-chain")) == 4
}

test "a job that starts over 15 minutes after the others starts by the clock" {
  tab = open_with_backup(21)
  open_back(tab, 0, "Fri 18 Dec 2026")
  expect chain(tab) == "Backup"
  expect split(tab) == "It took 30 min, with 30 min of work, no failed attempts and no waiting."
}

test "a job that starts 15 minutes after the others waits for them" {
  tab = open_with_backup(20)
  open_back(tab, 0, "Fri 18 Dec 2026")
  expect chain(tab) == "Load, Interest, Ledger, Backup"
}

test "a gap in a chain is the time that passed, though the clocks went forward in it" {
  tab = open_with(clock_change_runs)
  open_back(tab, 0, "Sat 28 Mar 2026")
  expect chain(tab) == "A, B"
  expect split(tab)
    == "It took 3 h 5 min, with 2 h 55 min of work, no failed attempts and 10 min of waiting."
}

test "a chain's work, failures and waiting add up as they're shown, to the second" {
  tab = open_with("""
    A,2026-01-06 22:00:00,2026-01-06 22:10:29,failed
    A,2026-01-06 22:20:58,2026-01-06 22:31:27
    """)
  open_back(tab, 0, "Tue 6 Jan 2026")
  expect split(tab)
    == "It took 31 min 27 s, with 10 min 29 s of work, 10 min 29 s of failed attempts and 10 min 29 s of waiting."
}

test "attempts that overlap count once in a chain's time" {
  tab = open_nights(weekdays(last: "2026-01-01"), date => {
    attempt("A", date, 1h, status: "failed")
      + attempt("A", date, 70m, delay: 20m)
      + attempt("A", date, 10m, delay: 30m)
  })

  open_back(tab, 0, "Thu 1 Jan 2026")
  expect split(tab)
    == "It took 1 h 30 min, with 1 h 10 min of work, 20 min of failed attempts and no waiting."
}

test "a failure that took no time is still told in a chain's time" {
  tab = open_nights(
    weekdays(last: "2026-01-01"),
    date => attempt("A", date, 0s, status: "failed") + attempt("A", date, 1h),
  )
  open_back(tab, 0, "Thu 1 Jan 2026")
  expect split(tab) == "It took 1 h, with 1 h of work, 0 min of failed attempts and no waiting."
}
