// Opens the page on some runs, and reads back what it shows.
import json
import test_tabs { BrowserTab, css, open_blank_tab }
import time { Date }
import ../rules/source { Source }
import ./pastes { attempt, runs_on }

// Opens the page on these runs, as if they had been pasted on an earlier visit. The bank opens at
// 07:00.
pub fn open_with(runs: Str, holidays: Str = "", bank_zone: Str = "Europe/London") -> BrowserTab {
  tab = open_blank_tab()
  tab.store(:local, "source", json.encode(Source { runs, calendar: holidays, zone: bank_zone }))

  tab.visit("/")
  tab
}

// Opens the page on a batch for each of these dates, at a bank in UTC.
pub fn open_nights(dates: [Date], batch: fn(Date) -> Text, holidays: Str = "") -> BrowserTab {
  open_with(runs_on(dates, batch), holidays, bank_zone: "UTC")
}

// The batch is just this job, which succeeds on every night.
pub fn open_one_job(dates: [Date], length: fn(Date) -> Duration, job: Str = "A") -> BrowserTab {
  open_nights(dates, date => attempt(job, date, length(date)))
}

// Returns each row of the table inside `parent`, with its cells joined by bars.
pub fn table_rows(tab: BrowserTab, parent: Str) -> List<Text> {
  width = tab.count(css("{parent} thead th"))
  tab.texts(css("{parent} tbody :is(td, th)")).chunks(width).list().map(cells => cells.join(" | "))
}
