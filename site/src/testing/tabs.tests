// Opens the page on some runs, and reads back what it shows.
import json
import test_tabs { BrowserTab, css, open_blank_tab, open_tab }
import time { Date }
import ../rules/source { Source }
import ./pastes { attempt, runs_on }

// Opens the page on these runs, as if they had been pasted on an earlier visit. The bank opens at
// 07:00.
pub fn open_with(runs: Str, holidays: Str = "", bank_zone: Str = "Europe/London") -> BrowserTab {
  tab = open_blank_tab()
  tab.store(:local, "source", json.encode(Source { runs, calendar: holidays, zone: bank_zone }))

  tab.visit("/")
  tab
}

// Opens the page on a batch for each of these dates, at a bank in UTC.
pub fn open_nights(dates: [Date], batch: fn(Date) -> Text, holidays: Str = "") -> BrowserTab {
  open_with(runs_on(dates, batch), holidays, bank_zone: "UTC")
}

// The batch is just this job, which succeeds on every night.
pub fn open_one_job(dates: [Date], length: fn(Date) -> Duration, job: Str = "A") -> BrowserTab {
  open_nights(dates, date => attempt(job, date, length(date)))
}

// Returns each row of the table inside `parent`, with its cells joined by bars.
pub fn table_rows(tab: BrowserTab, parent: Str) -> List<Text> {
  width = tab.count(css("{parent} thead th"))
  tab.texts(css("{parent} tbody :is(td, th)")).chunks(width).list().map(cells => cells.join(" | "))
}

pub fn choose_job(tab: BrowserTab, job: Str) { tab.click(css(".jobs button", text: job)) }
pub fn choose_kind(tab: BrowserTab, kind: Str) { tab.type(css(".remedies header select"), kind) }
pub fn chosen_kind(tab: BrowserTab) -> Text { tab.value(css(".remedies header select")) }

pub const sample_caption = "Sample: an invented London bank, 2 Jan 2026 to 31 Dec 2026"

pub fn caption(tab: BrowserTab) -> Text { tab.texts(css(".source")).join("") }
pub fn editor_status(tab: BrowserTab) -> Text { tab.texts(css("dialog footer p")).join("") }

pub fn headline(tab: BrowserTab) -> Text { tab.texts(css(".headline h2")).join("") }
pub fn under_headline(tab: BrowserTab) -> List<Text> { tab.texts(css(".headline p")) }

// These are "Nights", "Late", "Retries" and "Jobs worse".
pub fn totals(tab: BrowserTab) -> List<Text> { tab.texts(css(".headline dd")) }

pub fn total(tab: BrowserTab, label: Str) -> Text {
  totals(tab)[tab.texts(css(".headline dt")).find(label) else panic("there's no total of {label}")]
}

// Returns each listed job's name, finding and change, one after another.
pub fn what_changed(tab: BrowserTab) -> List<Text> {
  tab.texts(css(".findings .job .title > :not(i)"))
}

pub fn troubled(tab: BrowserTab) -> List<Text> { tab.texts(css(".findings .troubled")) }

// Returns the chosen job's story on each kind of night. With no holidays or weekend batches, those
// are ordinary nights, nights after a weekend and month ends.
pub fn stories(tab: BrowserTab) -> List<Text> { tab.texts(css(".stories dd")) }

// Returns the open night's date, or nothing if none is open.
pub fn magnified(tab: BrowserTab) -> List<Text> { tab.texts(css(".lens strong")) }

pub fn lanes(tab: BrowserTab) -> List<Text> { tab.texts(css(".lane span")) }
pub fn figures(tab: BrowserTab) -> List<Text> { tab.texts(css(".figures dd")) }
pub fn verdict(tab: BrowserTab) -> Text { tab.texts(css(".verdict")).join("") }

pub fn open_editor() -> BrowserTab {
  tab = open_tab("/")
  tab.click("Paste your own nights")
  tab
}
