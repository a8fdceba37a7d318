// Pasting, saving and forgetting the operator's own nights.
import json
import test_tabs { BrowserTab, css, open_tab }
import time { Date }
import zone
import ../testing/pastes { attempt, on, weekdays }
import ../testing/tabs {
  caption, editor_status, headline, open_editor, open_with, sample_caption, total, totals, troubled,
  what_changed,
}

with test_tabs

const two_nights = """
  job,start,end
  Ledger,2026-03-10 22:00,2026-03-11 01:00
  Backup,2026-03-11 01:00,2026-03-11 02:00
  Ledger,2026-03-11 22:00,2026-03-12 01:30
  """

const own_caption = "Your nights, 10 Mar 2026 to 11 Mar 2026"

fn fill_editor(tab: BrowserTab, runs: Str, holidays: Str = "") {
  tab.type("Time zone", "Europe/London")
  tab.type("Holidays", holidays)
  tab.type("Run times", runs)
}

fn paste(runs: Str) -> BrowserTab {
  tab = open_editor()
  fill_editor(tab, runs)
  tab.click("Stack the nights")
  tab
}

test "pasted nights are stacked, and are still there after a reload" {
  set_time_limit(120s)
  tab = paste(two_nights)
  expect caption(tab) == own_caption and tab.count(css(".night")) == 2
  tab.reload()
  expect caption(tab) == own_caption
  tab.click("Edit your nights")
  expect tab.value("Run times") == two_nights and editor_status(tab) == "3 runs read."
}

const readme_example = """
  job,start,end
  Ledger,2026-01-07 22:00,2026-01-08 04:00
  Ledger,2026-01-14 22:00,2026-01-15 04:10
  Ledger,2026-01-21 22:00,2026-01-22 04:20
  Ledger,2026-01-28 22:00,2026-01-29 04:30
  Ledger,2026-02-04 22:00,2026-02-05 04:40
  Ledger,2026-02-11 22:00,2026-02-12 04:50
  Ledger,2026-02-18 22:00,2026-02-19 05:00
  Ledger,2026-02-25 22:00,2026-02-26 05:10
  Ledger,2026-03-04 22:00,2026-03-05 05:20
  Ledger,2026-03-11 22:00,2026-03-12 05:30
  """

test "README.md's example gives the headline and the finding that it shows" {
  set_time_limit(120s)
  tab = open_editor()
  tab.type("Run times", readme_example)
  tab.type("Time zone", "UTC")
  tab.click("Stack the nights")
  expect headline(tab) == "At this pace, ordinary nights run out of margin in May 2026."
  expect what_changed(tab) == ["Ledger", "Creeping", "+1 h 30 min"]
  expect tab.texts(css(".findings .job small"))
    == ["Creeping up by 43 min a month since January 2026."]
}

test "a look at the sample keeps the operator's nights" {
  tab = open_with(two_nights)
  tab.press_in("Night to magnify", "end")
  tab.click("See the sample")
  expect caption(tab) == sample_caption and tab.count(css(".lens")) == 0
  tab.click("Back to your nights")
  expect caption(tab) == own_caption
}

test "forgetting removes the nights from the browser, and can be undone" {
  set_time_limit(120s)
  tab = paste(two_nights)
  expect (tab.stored(:local, "source") else "").contains("Ledger")
  tab.click("Forget your nights")
  expect caption(tab) == sample_caption
  expect not tab.stored_keys(:local)
    .any(key => (tab.stored(:local, key) else "").contains("Ledger"))
  tab.click("Undo")
  expect caption(tab) == own_caption
}

test "a late Undo doesn't overwrite newer nights" {
  set_time_limit(120s)
  tab = open_with(two_nights)
  tab.click("Forget your nights")
  tab.click("Paste your own nights")
  expect tab.value("Run times") == ""
  fill_editor(tab, "A,2026-05-05 22:00,2026-05-05 23:00")
  tab.click("Stack the nights")
  tab.click("Undo")
  expect caption(tab) == "Your nights, 5 May 2026 to 5 May 2026"
}

test "a half-filled form survives being closed, and changes nothing" {
  tab = open_editor()
  fill_editor(tab, two_nights)
  tab.click("Close")
  expect caption(tab) == sample_caption
  tab.click("Paste your own nights")
  expect tab.value("Run times") == two_nights and tab.value("Time zone") == "Europe/London"
}

test "the form says what's in the way" {
  set_time_limit(120s)
  tab = open_editor()
  expect editor_status(tab) == "Paste some run times to begin."
    and tab.is_disabled("Stack the nights")
  fill_editor(tab, "hello")
  expect editor_status(tab) == "None of those lines could be read as a run."
  tab.type("Run times", two_nights)
  tab.type("Time zone", "Narnia")
  expect editor_status(tab) == "Choose a time zone from the list, such as Europe/London."
  tab.type("Time zone", "new york")
  tab.click(test_tabs.role(:option, "America/New_York"))
  tab.type("The bank opens at", "13:00")
  expect editor_status(tab)
    == "The bank has to open earlier in the day than a new business date starts."
  tab.type("A new date starts at", "16:00")
  for day in ["Mon", "Tue", "Wed", "Thu", "Fri"] { tab.click(day) }
  expect editor_status(tab) == "Tick at least one business day."
    and tab.is_disabled("Stack the nights")
  tab.click("Wed")
  tab.click("Stack the nights")
  tab.click("Like with like")
  expect tab.texts(css(".nights h3")) == ["After a weekend1 night", "Closed day1 night"]
  expect tab.texts(css(".opening")) == ["Opens 13:00"]
}

test "bad lines are explained, and leaving them out is never silent" {
  set_time_limit(120s)
  tab = open_editor()
  fill_editor(tab, "{two_nights}\nBackup,2026-03-11 23:30,2026-03-11 02:00", "2026-01-01\nEaster")
  expect tab.texts(css(".problems p")) == [
    "Line 5: It ends before it starts. An end after midnight needs the next day's date.",
    "Line 2: It doesn't begin with a date like 2026-04-03.",
  ]
  tab.click("Stack without 2 lines")
  expect tab.has_text(css(".alert"), "2 lines were left out")
}

test "the first five bad lines are explained, and the rest are counted" {
  set_time_limit(120s)
  tab = open_editor()
  tab.type("Time zone", "UTC")
  tab.type("Run times", "A,2026-03-10 22:00,2026-03-10 23:00" + "\nB,soon,later".repeat(7))
  expect tab.texts(css(".problems p"))
    == List.filled_by(5, i => "Line {i + 2}: “soon” isn't a time like 2026-03-09 22:15.")
      + ["And 2 more."]
  expect editor_status(tab) == "1 run read."
  tab.click("Stack without 7 lines")
  expect tab.texts(css(".alert")) == [
    "7 lines were left out, so some nights may look shorter than they were. Edit your nights to see why.",
  ]
}

test "the sample can be filled in, and stacked as the operator's own nights" {
  set_time_limit(120s)
  tab = open_editor()
  tab.click("Fill in the sample")
  expect tab.value("Time zone") == "Europe/London" and tab.value("The bank opens at") == "06:00"
  expect not tab.is_visible("Fill in the sample") and editor_status(tab) == "2,724 runs read."
  tab.click("Stack the nights")
  expect caption(tab) == "Your nights, 2 Jan 2026 to 31 Dec 2026"
  expect headline(tab) == "At this pace, month ends run out of margin in March 2027."
  expect totals(tab) == ["305", "2", "29", "4"]
}

test "the chosen time zone and hours date a night, and are told under How it decides" {
  set_time_limit(120s)
  tab = open_editor()
  tab.type("Time zone", "Asia/Tokyo")
  tab.type("The bank opens at", "08:30")
  tab.type("A new date starts at", "15:00")
  tab.type("Run times", "A,2026-03-11 14:00,2026-03-11 14:30")
  tab.click("Stack the nights")
  expect troubled(tab) == ["Tue 10 Mar 2026 6 h late"]
  expect tab.has_text(css(".method"), "Runs before 15:00 belong to the night before")
  expect tab.has_text(css(".method"), "Every night is due at 08:30 the next morning")
  expect tab.has_text(css(".method"), "Clock times are read in Asia/Tokyo.")
}

test "files can be dropped, and one that isn't text leaves the paste alone" {
  tab = open_editor()
  tab.add_file("march.csv", "text/csv", two_nights.bytes)
  tab.add_file("april.csv", "text/csv", "job,start,end\nA,2026-04-01 22:00,2026-04-01 23:00".bytes)
  tab.add_file("book.xlsx", "application/zip", [0x50, 0xff, 0xfe])
  tab.drop_files(css(".drop-zone"), ["march.csv", "april.csv"])
  expect editor_status(tab) == "4 runs read."
  tab.drop_files(css(".drop-zone"), ["book.xlsx"])
  expect tab.is_visible("That file isn't UTF-8 text. Save it as CSV, and try again.")
  expect editor_status(tab) == "4 runs read."
}

test "nights that are too large to save are still shown" {
  tab = open_editor()
  tab.set_storage_full(true)
  fill_editor(tab, two_nights)
  tab.click("Stack the nights")
  expect caption(tab) == own_caption
}

test "a second tab follows the first, even with a night open" {
  set_time_limit(120s)
  first = open_tab("/")
  first.press_in("Night to magnify", "end")
  _ = paste(two_nights)
  expect caption(first) == own_caption and first.count(css(".lens")) == 0
}

// Excel still offers to save such files, as "CSV (Macintosh)".
test "a file whose lines end in a lone carriage return is read to its end" {
  set_time_limit(120s)
  tab = open_editor()
  (first, second) =
    ("A,2026-04-01 22:00,2026-04-01 23:00,ok", "A,2026-04-02 22:00,2026-04-02 23:00")
  tab.add_file("march.csv", "text/csv", two_nights.replace("\n", "\r").bytes)
  tab.add_file("april.csv", "text/csv", "{first}\r{second},ok\r".bytes)
  tab.drop_files(css(".drop-zone"), ["april.csv"])
  expect editor_status(tab) == "2 runs read."
  tab.drop_files(css(".drop-zone"), ["april.csv", "march.csv"])
  expect editor_status(tab) == "5 runs read."
}

// The next tests see what becomes of failed attempts, under each kind of header.

const attempts = """
  Ledger,2026-03-10 21:00,2026-03-10 21:20,failed
  Ledger,2026-03-10 21:30,2026-03-10 22:30,ok
  Ledger,2026-03-11 21:00,2026-03-11 21:05,failed
  """

fn editor_with(runs: Str) -> BrowserTab {
  tab = open_editor()
  tab.type("Time zone", "UTC")
  tab.type("Run times", runs)
  tab
}

fn notices(tab: BrowserTab) -> List<Text> { tab.texts(css("dialog .notice")) }

fn ledger_on_first_night(tab: BrowserTab) -> Text {
  tab.press_in("Night to magnify", "home")
  tab.texts(css(".lane small")).join("")
}

test "a column whose name ends in status is the status" {
  set_time_limit(120s)
  header = each("Job Name,Start Time,End Time,Job Status", "job,start,end,RUN_STATUS")
  tab = editor_with("{header}\n{attempts}")
  expect notices(tab).is_empty()
  tab.click("Stack the nights")
  expect total(tab, "Retries") == "1"
  expect troubled(tab) == ["Wed 11 Mar 2026 didn't finish"]
  expect ledger_on_first_night(tab) == "1 h, after 1 failure"
}

test "with no status column, the editor says that the lines count as successes" {
  set_time_limit(120s)
  tab = editor_with("job,start,end,remark\n{attempts}")
  expect notices(tab)
    == ["Found no status column in a header, so the lines under it all count as successes."]
  expect editor_status(tab) == "3 runs read."
  tab.click("Stack the nights")
  expect total(tab, "Retries") == "0" and tab.count(css(".alert")) == 0
  expect ledger_on_first_night(tab) == "1 h 20 min"
}

test "a failure outside the status column isn't passed over in silence" {
  set_time_limit(120s)
  tab = editor_with("job,start,end,Result,Exit Status\n{attempts.replace(",failed", ",,failed")}")
  expect notices(tab) == [
    "Line 2 counts as a success by its status, though another column says that it failed. So does 1 more.",
  ]
  expect not tab.is_disabled("Stack the nights")
}

// The rest paste runs with too many job names, as when each name has its date in it.

const one_night = "Ledger,2026-03-10 22:00,2026-03-11 01:00"
const one_night_caption = "Your nights, 10 Mar 2026 to 10 Mar 2026"

// Returns the first `count` runs of a year in which 150 jobs run in turn on each weekday.
fn dated_runs(count: Int) -> Text {
  days = weekdays(last: "2026-12-31")
  List
    .filled_by(count, i => {
      (date, job) = (days[i / 150], i % 150)
      name = "J{job}_{zone.format("%Y%m%d", date.start_of_day())}"
      attempt(name, date, 3m, delay: 3m * job)
    })
    .join("")
}

fn refusal(count: Int) -> Text {
  "There are {count.with_commas()} different job names, and the limit is 5,000. "
    + "A date in a name makes each run a new job."
}

fn edit_with(runs: Str) -> BrowserTab {
  tab = open_with(one_night, bank_zone: "UTC")
  tab.click("Edit your nights")
  tab.add_file("year.csv", "text/csv", runs.bytes)
  tab.drop_files(css(".drop-zone"), ["year.csv"])
  tab
}

test "the editor refuses too many job names, and the saved nights stay" {
  set_time_limit(120s)
  count = each(5001, 39_150)
  tab = edit_with(dated_runs(count))
  expect editor_status(tab) == refusal(count) and tab.is_disabled("Stack the nights")
  tab.press_in("The bank opens at", "enter")
  tab.reload()
  expect caption(tab) == one_night_caption
}

test "5,000 job names stack, however many runs they have" {
  set_time_limit(120s)
  tab = edit_with(dated_runs(5000) + attempt("J0_20260101", on("2026-01-02"), 3m))
  expect editor_status(tab) == "5,001 runs read."
  tab.click("Stack the nights")
  expect caption(tab) == "Your nights, 1 Jan 2026 to 17 Feb 2026"
}

test "saved runs with too many job names open on the sample, and can be forgotten" {
  set_time_limit(120s)
  count = each(5001, 39_150)
  tab = open_with(dated_runs(count), bank_zone: "UTC")
  expect caption(tab) == sample_caption
  expect tab.texts(css(".alert")) == [
    "Your nights can't be shown, so this is the sample. {refusal(count)} Edit your nights, or forget them.",
  ]
  expect tab.texts(css(".masthead button")) == ["Forget your nights", "Edit your nights"]
  tab.click("Forget your nights")
  tab.reload()
  expect tab.count(css(".alert")) == 0
    and not (tab.stored(:local, "source") else "").contains("J7_")
}

test "saved runs with too many job names can be edited" {
  set_time_limit(120s)
  tab = open_with(dated_runs(5001), bank_zone: "UTC")
  tab.click("Edit your nights")
  expect editor_status(tab) == refusal(5001)
  tab.type("Run times", one_night)
  tab.click("Stack the nights")
  expect caption(tab) == one_night_caption and tab.count(css(".alert")) == 0
}
