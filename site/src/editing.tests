import test_tabs { BrowserTab, css, open_tab }
import ./testing/tabs { caption, editor_status, open_with, sample_caption }

with test_tabs

const two_nights = """
  job,start,end
  Ledger,2026-03-10 22:00,2026-03-11 01:00
  Backup,2026-03-11 01:00,2026-03-11 02:00
  Ledger,2026-03-11 22:00,2026-03-12 01:30
  """

const own_caption = "Your nights, 10 Mar 2026 to 11 Mar 2026"

fn open_editor() -> BrowserTab {
  tab = open_tab("/")
  tab.click("Paste your own nights")
  tab
}

fn fill_editor(tab: BrowserTab, runs: Str, holidays: Str = "") {
  tab.type("Time zone", "Europe/London")
  tab.type("Holidays", holidays)
  tab.type("Run times", runs)
}

fn paste(runs: Str) -> BrowserTab {
  tab = open_editor()
  fill_editor(tab, runs)
  tab.click("Stack the nights")
  tab
}

test "pasted nights are stacked, and are still there after a reload" {
  set_time_limit(120s)
  tab = paste(two_nights)
  expect caption(tab) == own_caption and tab.count(css(".night")) == 2
  tab.reload()
  expect caption(tab) == own_caption
  tab.click("Edit your nights")
  expect tab.value("Run times") == two_nights and editor_status(tab) == "3 runs read."
}

test "a look at the sample keeps the operator's nights" {
  tab = open_with(two_nights)
  tab.press_in("Night to magnify", "end")
  tab.click("See the sample")
  expect caption(tab) == sample_caption and tab.count(css(".lens")) == 0
  tab.click("Back to your nights")
  expect caption(tab) == own_caption
}

test "forgetting removes the nights from the browser, and can be undone" {
  set_time_limit(120s)
  tab = paste(two_nights)
  expect (tab.stored(:local, "source") else "").contains("Ledger")
  tab.click("Forget your nights")
  expect caption(tab) == sample_caption
  expect not tab.stored_keys(:local)
    .any(key => (tab.stored(:local, key) else "").contains("Ledger"))
  tab.click("Undo")
  expect caption(tab) == own_caption
}

test "a late Undo doesn't overwrite newer nights" {
  set_time_limit(120s)
  tab = open_with(two_nights)
  tab.click("Forget your nights")
  tab.click("Paste your own nights")
  expect tab.value("Run times") == ""
  fill_editor(tab, "A,2026-05-05 22:00,2026-05-05 23:00")
  tab.click("Stack the nights")
  tab.click("Undo")
  expect caption(tab) == "Your nights, 5 May 2026 to 5 May 2026"
}

test "a half-filled form survives being closed, and changes nothing" {
  tab = open_editor()
  fill_editor(tab, two_nights)
  tab.click("Close")
  expect caption(tab) == sample_caption
  tab.click("Paste your own nights")
  expect tab.value("Run times") == two_nights and tab.value("Time zone") == "Europe/London"
}

test "the form says what's in the way" {
  set_time_limit(120s)
  tab = open_editor()
  expect editor_status(tab) == "Paste some run times to begin."
    and tab.is_disabled("Stack the nights")
  fill_editor(tab, "hello")
  expect editor_status(tab) == "None of those lines could be read as a run."
  tab.type("Run times", two_nights)
  tab.type("Time zone", "Narnia")
  expect editor_status(tab) == "Choose a time zone from the list, such as Europe/London."
  tab.type("Time zone", "new york")
  tab.click(test_tabs.role(:option, "America/New_York"))
  tab.type("The bank opens at", "13:00")
  expect editor_status(tab)
    == "The bank has to open earlier in the day than a new business date starts."
  tab.type("A new date starts at", "16:00")
  for day in ["Mon", "Tue", "Wed", "Thu", "Fri"] { tab.click(day) }
  expect editor_status(tab) == "Tick at least one business day."
    and tab.is_disabled("Stack the nights")
  tab.click("Wed")
  tab.click("Stack the nights")
  tab.click("Like with like")
  expect tab.texts(css(".nights h3")) == ["After a weekend1 night", "Closed day1 night"]
  expect tab.texts(css(".opening")) == ["Opens 13:00"]
}

test "bad lines are explained, and leaving them out is never silent" {
  set_time_limit(120s)
  tab = open_editor()
  fill_editor(tab, "{two_nights}\nBackup,2026-03-11 23:30,2026-03-11 02:00", "2026-01-01\nEaster")
  expect tab.texts(css(".problems p")) == [
    "Line 5: It ends before it starts. An end after midnight needs the next day's date.",
    "Line 2: It doesn't begin with a date like 2026-04-03.",
  ]
  tab.click("Stack without 2 lines")
  expect tab.has_text(css(".alert"), "2 lines were left out")
}

test "files can be dropped, and one that isn't text leaves the paste alone" {
  tab = open_editor()
  tab.add_file("march.csv", "text/csv", two_nights.bytes)
  tab.add_file("april.csv", "text/csv", "job,start,end\nA,2026-04-01 22:00,2026-04-01 23:00".bytes)
  tab.add_file("book.xlsx", "application/zip", [0x50, 0xff, 0xfe])
  tab.drop_files(css(".drop-zone"), ["march.csv", "april.csv"])
  expect editor_status(tab) == "4 runs read."
  tab.drop_files(css(".drop-zone"), ["book.xlsx"])
  expect tab.is_visible("That file isn't UTF-8 text. Save it as CSV, and try again.")
  expect editor_status(tab) == "4 runs read."
}

test "nights that are too large to save are still shown" {
  tab = open_editor()
  tab.set_storage_full(true)
  fill_editor(tab, two_nights)
  tab.click("Stack the nights")
  expect caption(tab) == own_caption
}

test "a second tab follows the first, even with a night open" {
  set_time_limit(120s)
  first = open_tab("/")
  first.press_in("Night to magnify", "end")
  _ = paste(two_nights)
  expect caption(first) == own_caption and first.count(css(".lens")) == 0
}

// Excel still offers to save such files, as "CSV (Macintosh)".
test "a file whose lines end in a lone carriage return is read to its end" {
  set_time_limit(120s)
  tab = open_editor()
  (first, second) =
    ("A,2026-04-01 22:00,2026-04-01 23:00,ok", "A,2026-04-02 22:00,2026-04-02 23:00")
  tab.add_file("march.csv", "text/csv", two_nights.replace("\n", "\r").bytes)
  tab.add_file("april.csv", "text/csv", "{first}\r{second},ok\r".bytes)
  tab.drop_files(css(".drop-zone"), ["april.csv"])
  expect editor_status(tab) == "2 runs read."
  tab.drop_files(css(".drop-zone"), ["april.csv", "march.csv"])
  expect editor_status(tab) == "5 runs read."
}
