// Helpers for the page tests.
import json
import test_tabs { BrowserTab, css, open_blank_tab }
import ./rules/source { Source }

// Opens the page on these runs, as if they had been pasted on an earlier visit. The bank is in
// London, and opens at 07:00.
pub fn open_with(runs: Str, holidays: Str = "") -> BrowserTab {
  tab = open_blank_tab()
  tab.store(:local, "source", json.encode(Source {
    runs,
    calendar: holidays,
    zone: "Europe/London",
  }))

  tab.visit("/")
  tab
}

// Returns each row of the table inside `parent`, with its cells joined by bars.
pub fn table_rows(tab: BrowserTab, parent: Str) -> List<Text> {
  width = tab.count(css("{parent} thead th"))
  tab.texts(css("{parent} tbody :is(td, th)")).chunks(width).list().map(cells => cells.join(" | "))
}
