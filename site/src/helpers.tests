// Helpers for the page tests.
import test_tabs { BrowserTab, open_tab }

pub fn fill_editor(tab: BrowserTab, runs: Str, holidays: Str = "") {
  tab.type("Time zone", "Europe/London")
  tab.type("Holidays", holidays)
  tab.type("Run times", runs)
}

// Opens the page on these runs, for a bank in London that opens at 07:00.
pub fn open_with(runs: Str, holidays: Str = "") -> BrowserTab {
  tab = open_tab("/")
  tab.click("Paste your own nights")
  fill_editor(tab, runs, holidays)
  tab.click("Stack the nights")
  tab
}
