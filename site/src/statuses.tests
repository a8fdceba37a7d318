// What becomes of failed attempts, under each kind of header.
import test_tabs { BrowserTab, css, open_tab }
import ./testing/tabs { editor_status, total, troubled }

with test_tabs

const attempts = """
  Ledger,2026-03-10 21:00,2026-03-10 21:20,failed
  Ledger,2026-03-10 21:30,2026-03-10 22:30,ok
  Ledger,2026-03-11 21:00,2026-03-11 21:05,failed
  """

fn editor_with(runs: Str) -> BrowserTab {
  tab = open_tab("/")
  tab.click("Paste your own nights")
  tab.type("Time zone", "UTC")
  tab.type("Run times", runs)
  tab
}

fn notices(tab: BrowserTab) -> List<Text> { tab.texts(css("dialog .notice")) }

fn ledger_on_first_night(tab: BrowserTab) -> Text {
  tab.press_in("Night to magnify", "home")
  tab.texts(css(".lane small")).join("")
}

test "a column whose name ends in status is the status" {
  set_time_limit(120s)
  header = each("Job Name,Start Time,End Time,Job Status", "job,start,end,RUN_STATUS")
  tab = editor_with("{header}\n{attempts}")
  expect notices(tab).is_empty()
  tab.click("Stack the nights")
  expect total(tab, "Retries") == "1"
  expect troubled(tab) == ["Wed 11 Mar 2026 didn't finish"]
  expect ledger_on_first_night(tab) == "1 h, after 1 failure"
}

test "with no status column, the editor says that the lines count as successes" {
  set_time_limit(120s)
  tab = editor_with("job,start,end,remark\n{attempts}")
  expect notices(tab)
    == ["Found no status column in a header, so the lines under it all count as successes."]
  expect editor_status(tab) == "3 runs read."
  tab.click("Stack the nights")
  expect total(tab, "Retries") == "0" and tab.count(css(".alert")) == 0
  expect ledger_on_first_night(tab) == "1 h 20 min"
}

test "a failure outside the status column isn't passed over in silence" {
  set_time_limit(120s)
  tab = editor_with("job,start,end,Result,Exit Status\n{attempts.replace(",failed", ",,failed")}")
  expect notices(tab) == [
    "Line 2 counts as a success by its status, though another column says that it failed. So does 1 more.",
  ]
  expect not tab.is_disabled("Stack the nights")
}
