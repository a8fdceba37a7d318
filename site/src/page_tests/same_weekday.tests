// Judging the open night against its own weekday.
import test_tabs { BrowserTab, css, open_tab }
import time { Date }
import ../testing/pastes { attempt, month_end_dates, on, weekdays }
import ../testing/tabs { open_nights, open_one_job, table_rows, verdict }
import ../words { night_text }

with test_tabs

// A takes 1 h, but 90 min on Fridays. B starts as A ends, and takes 2 h.
fn weekly_batch(
  date: Date,
  a_minutes: Int? = none,
  delay: Duration = 0s,
  b_status: Str = "ok",
) -> Text {
  took = 1m * (a_minutes else if date.weekday() == 5 { 90 } else { 60 })
  attempt("A", date, took, delay: delay)
    + attempt("B", date, 2h, delay: delay + took, status: b_status)
}

fn open_autumn() -> BrowserTab {
  open_nights(weekdays(first: "2026-08-03", last: "2026-10-29"), date => weekly_batch(date))
}

fn open_autumn_but(odd_date: Str, odd_batch: fn(Date) -> Text) -> BrowserTab {
  open_nights(weekdays(first: "2026-08-03", last: "2026-10-29"), date => if date == on(odd_date) {
    odd_batch(date)
  } else {
    weekly_batch(date)
  })
}

fn open_date(tab: BrowserTab) -> Text { tab.texts(css(".night-panel h2")).join("") }
fn jobs(tab: BrowserTab) -> List<Text> { table_rows(tab, ".night-panel") }
fn dots(tab: BrowserTab) -> Int { tab.count(css(".peers .dot")) }

// Walks up the stack from the latest night, after skipping this many pages of twenty rows.
fn go_to(tab: BrowserTab, date: Str, pages: Int = 0) {
  tab.press_in("Night to magnify", "end")
  for _ in 0..pages { tab.press("pageup") }
  for _ in 0..60 {
    if open_date(tab) == night_text(on(date)) { return }
    tab.press("up")
  }

  panic("there's no night of {date} near here")
}

test "a Friday that's long for an ordinary night is usual for a Friday" {
  tab = open_autumn()
  go_to(tab, "2026-10-23")
  expect not tab.is_checked("Same weekday") and dots(tab) == 20
  expect verdict(tab)
    == "Long It took 30 min longer than the median of the 20 ordinary nights before it, which is 3 h."
  expect jobs(tab) == ["A | 1 h 30 min | 1 h | Long", "B | 2 h | 2 h | Usual"]
  expect tab.texts(css(".weekday small")) == []

  tab.click("Same weekday")
  expect verdict(tab)
    == "Usual It was within 11 min of the median of the 11 Fridays before it, which is 3 h 30 min."
  expect jobs(tab) == ["A | 1 h 30 min | 1 h 30 min | Usual", "B | 2 h | 2 h | Usual"]
  expect dots(tab) == 11 and tab.texts(css(".weekday small")) == ["Only ordinary nights count."]
  expect tab.attribute(css(".peers i:last-of-type"), "data-tip") == "Fri 16 Oct 2026: 3 h 30 min"
  (band, bar) = (tab.bounding_box(css(".peers .band")), tab.bounding_box(css(".peers b")))
  expect (bar.x + bar.width / 2.0 - band.x - band.width / 2.0).abs() < 1.0

  tab.click("Night above")
  expect open_date(tab) == "Thu 22 Oct 2026" and tab.is_checked("Same weekday")
  expect verdict(tab)
    == "Usual It was within 9 min of the median of the 11 Thursdays before it, which is 3 h."

  tab.reload()
  go_to(tab, "2026-10-23")
  expect not tab.is_checked("Same weekday") and dots(tab) == 20
}

test "Same weekday is worked by the keys, and keeps its setting when the night is closed" {
  tab = open_autumn()
  go_to(tab, "2026-10-23")
  tab.press_in("Close this night", "tab")
  tab.press("space")
  expect tab.is_focused("Same weekday") and tab.is_checked("Same weekday") and dots(tab) == 11
  tab.press("escape")
  expect open_date(tab) == ""

  go_to(tab, "2026-10-26")
  expect tab.is_checked("Same weekday") and tab.stored_keys(:local) == ["source"]
  expect verdict(tab)
    == "Usual It was within 9 min of the median of the 11 Mondays before it, which is 3 h."
  tab.press_in("Same weekday", "space")
  expect verdict(tab)
    == "Usual It was within 9 min of the median of the 11 nights after a weekend before it, which is 3 h."
}

test "a Friday that really went wrong is long even for a Friday" {
  tab = open_autumn_but("2026-10-23", date => weekly_batch(date, a_minutes: 130))
  go_to(tab, "2026-10-23")
  expect verdict(tab)
    == "Long It took 1 h 10 min longer than the median of the 20 ordinary nights before it, which is 3 h."
  tab.click("Same weekday")
  expect verdict(tab)
    == "Long It took 40 min longer than the median of the 11 Fridays before it, which is 3 h 30 min."
  expect jobs(tab)[0] == "A | 2 h 10 min | 1 h 30 min | Long"
}

test "a Friday without its weekly work is short for a Friday" {
  tab = open_autumn_but("2026-10-23", date => weekly_batch(date, a_minutes: 60))
  go_to(tab, "2026-10-23")
  expect verdict(tab)
    == "Usual It was within 9 min of the median of the 20 ordinary nights before it, which is 3 h."
  tab.click("Same weekday")
  expect verdict(tab)
    == "Short It took 30 min less than the median of the 11 Fridays before it, which is 3 h 30 min."
  expect jobs(tab)[0] == "A | 1 h | 1 h 30 min | Short"
}

test "Same weekday takes five earlier Fridays, however many come later" {
  tab = open_autumn()
  go_to(tab, "2026-09-04")
  expect verdict(tab).starts_with("Long ")
  tab.click("Same weekday")
  expect verdict(tab) == "No verdict It takes 5 earlier Fridays to judge this one, and it has 4."
  expect jobs(tab) == ["A | 1 h 30 min | – | No verdict", "B | 2 h | – | No verdict"]
  expect dots(tab) == 0
  go_to(tab, "2026-09-11")
  expect verdict(tab)
    == "Usual It was within 11 min of the median of the 5 Fridays before it, which is 3 h 30 min."
}

test "a Friday that didn't finish is left out, but its finished job is judged" {
  tab = open_autumn_but("2026-10-09", date => weekly_batch(date, b_status: "failed"))
  go_to(tab, "2026-10-09")
  tab.click("Same weekday")
  expect verdict(tab)
    == "No verdict B failed and never finished, so this night isn't compared with others."
  expect jobs(tab) == ["A | 1 h 30 min | 1 h 30 min | Usual", "B | Failed | – | No verdict"]
  go_to(tab, "2026-10-23")
  expect tab.has_text(css(".verdict"), "the 10 Fridays before it")
}

test "a job's Fridays are those on which it finished, even if the night didn't" {
  tab = open_autumn_but("2026-08-14", date => weekly_batch(date, b_status: "failed"))
  go_to(tab, "2026-09-11")
  tab.click("Same weekday")
  expect verdict(tab) == "No verdict It takes 5 earlier Fridays to judge this one, and it has 4."
  expect jobs(tab) == ["A | 1 h 30 min | 1 h 30 min | Usual", "B | 2 h | – | No verdict"]
}

test "a Friday's batch that starts after midnight is still a Friday's" {
  tab = open_autumn_but("2026-10-16", date => weekly_batch(date, delay: 150m))
  go_to(tab, "2026-10-16")
  tab.click("Same weekday")
  expect verdict(tab)
    == "Usual It was within 11 min of the median of the 10 Fridays before it, which is 3 h 30 min."
  go_to(tab, "2026-10-23")
  expect tab.has_text(css(".verdict"), "the 11 Fridays before it")
}

test "only the latest twenty Tuesdays count toward a Tuesday's verdict" {
  tab = open_one_job(weekdays(first: "2026-07-06", last: "2026-12-29"), date => {
    weeks = (date.day_number() - on("2026-07-07").day_number()) / 7
    1m * if date.weekday() == 2 { 60 + 2 * weeks } else { 30 }
  })

  go_to(tab, "2026-12-29")
  tab.click("Same weekday")
  expect verdict(tab)
    == "Long It took 21 min longer than the median of the 20 Tuesdays before it, which is 1 h 29 min."
  expect jobs(tab) == ["A | 1 h 50 min | 1 h 29 min | Long"] and dots(tab) == 20
}

// Returns all that the box mustn't change.
fn the_rest(tab: BrowserTab) -> List<Text> {
  tab.texts(css(".headline, .lens, .figures, .chain, .chapter"))
}

test "in the sample, Same weekday changes the open night's verdicts and nothing else" {
  tab = open_tab("/")
  findings = tab.texts(css(".findings"))
  go_to(tab, "2026-09-23", pages: 4)
  unticked = the_rest(tab)
  tab.click("Same weekday")
  expect tab.has_text(css(".verdict"), "the 20 Wednesdays before it, which is 7 h 14 min.")
  expect the_rest(tab) == unticked and unticked.size == 8
  go_to(tab, "2026-02-25", pages: 12)
  expect tab.has_text(css(".verdict"), "the 6 Wednesdays before it, which is 6 h 14 min.")
  tab.click("Close this night")
  expect tab.texts(css(".findings")) == findings and findings.size == 1
}

// Five of 2026's month ends are Fridays, the last on 30 October, and A takes 4 h on a month end.
// Fridays 14 August and 9 October follow holidays, and the batch runs on those holidays too.
fn open_mixed_fridays() -> BrowserTab {
  heavy = month_end_dates()
  open_nights(
    weekdays(last: "2026-11-06"),
    date => weekly_batch(date, a_minutes: if heavy.has(date) { some(240) } else { none }),
    holidays: "2026-08-13 Summer\n2026-10-08 Autumn",
  )
}

test "a month end is never judged against ordinary nights on its weekday" {
  tab = open_mixed_fridays()
  go_to(tab, "2026-10-30")
  expect verdict(tab)
    == "Usual It was within 18 min of the median of the 9 month ends before it, which is 6 h."
  tab.click("Same weekday")
  expect verdict(tab)
    == "No verdict It takes 5 earlier Friday month ends to judge this one, and it has 4."
  expect jobs(tab) == ["A | 4 h | – | No verdict", "B | 2 h | – | No verdict"]
  expect tab.texts(css(".weekday small")) == ["Only month ends count."]
}

test "an ordinary Friday only meets ordinary Fridays, and the other kinds are named" {
  tab = open_mixed_fridays()
  go_to(tab, "2026-11-06")
  tab.click("Same weekday")
  expect dots(tab) == 20
  expect tab.attribute(css(".peers i:first-of-type"), "data-tip") == "Fri 15 May 2026: 3 h 30 min"
  expect tab.attribute(css(".peers i:last-of-type"), "data-tip") == "Fri 23 Oct 2026: 3 h 30 min"
  go_to(tab, "2026-10-09")
  expect verdict(tab)
    == "No verdict It takes 5 earlier Fridays after a holiday to judge this one, and it has 1."
  tab.click("Night above")
  expect verdict(tab)
    == "No verdict It takes 5 earlier closed Thursdays to judge this one, and it has 1."
}
