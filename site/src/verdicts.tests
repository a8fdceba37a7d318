import test_tabs { BrowserTab, css, role, wait }
import ./testing/tabs { figures, lanes, open_with, table_rows, verdict }

with test_tabs

// There are six month ends of about five hours, and then six ordinary nights of two. The last
// ordinary night is as long as a month end.
const runs = """
  Ledger,2026-01-30 22:00,2026-01-31 03:00
  Ledger,2026-02-27 22:00,2026-02-28 03:02
  Ledger,2026-03-31 22:00,2026-04-01 03:04
  Ledger,2026-04-30 22:00,2026-05-01 03:06
  Ledger,2026-05-29 22:00,2026-05-30 03:08
  Ledger,2026-06-16 22:00,2026-06-17 00:00
  Ledger,2026-06-17 22:00,2026-06-18 00:00
  Ledger,2026-06-18 22:00,2026-06-19 00:00
  Ledger,2026-06-19 22:00,2026-06-20 00:00
  Ledger,2026-06-23 22:00,2026-06-24 00:00
  Ledger,2026-06-24 22:00,2026-06-25 03:10
  Ledger,2026-06-30 22:00,2026-07-01 03:10
  """

fn open_last(text: Str, holidays: Str = "") -> BrowserTab {
  tab = open_with(text, holidays)
  tab.press_in("Night to magnify", "end")
  tab
}

fn heading(tab: BrowserTab) -> List<Text> { tab.texts(css(".night-panel hgroup > *")) }

test "five hours is usual at month end, long on an ordinary night, and unjudged too early" {
  tab = open_last(runs)
  expect heading(tab) == ["Tue 30 Jun 2026", "Month end"] and tab.is_disabled("Night below")
  expect figures(tab) == ["22:00–03:10", "5 h 10 min", "3 h 50 min to spare"]
  expect verdict(tab)
    == "Usual It was within 15 min of the median of the 5 month ends before it, which is 5 h 4 min."
  expect table_rows(tab, ".night-panel") == ["Ledger | 5 h 10 min | 5 h 4 min | Usual"]
  expect tab.attribute(css(".peers i:first-of-type"), "data-tip") == "Fri 30 Jan 2026: 5 h"

  // The band reaches 912 seconds to each side of the median, and the peers are 120 seconds apart.
  strip = tab.bounding_box(css(".peers .band"))
  expect tab.bounding_boxes(css(".peers i, .peers b")).map(mark => {
    (
      (mark.x + mark.width / 2.0 - strip.x - strip.width / 2.0) * 1824.0 / strip.width / 60.0
    ).round()
  }) == [-4.0, -2.0, 0.0, 2.0, 4.0, 6.0]

  tab.click("Night above")
  expect heading(tab) == ["Wed 24 Jun 2026", "Ordinary"]
  expect verdict(tab)
    == "Long It took 3 h 10 min longer than the median of the 5 ordinary nights before it, which is 2 h."
  expect table_rows(tab, ".night-panel") == ["Ledger | 5 h 10 min | 2 h | Long"]
  band = tab.bounding_box(css(".peers .band"))
  expect tab.bounding_box(css(".peers b")).x > band.x + band.width

  for _ in 0..6 { tab.click("Night above") }
  expect heading(tab) == ["Fri 29 May 2026", "Month end"] and tab.count(css(".peers")) == 0
  expect verdict(tab) == "No verdict It takes 5 earlier month ends to judge this one, and it has 4."
  expect table_rows(tab, ".night-panel") == ["Ledger | 5 h 8 min | – | No verdict"]
  tab.click("Close this night")
  expect heading(tab) == []
}

test "a late night shows each attempt where it ran" {
  tab = open_last(
    """
      Cards,2026-04-06 23:00,2026-04-07 00:00,failed
      Cards,2026-04-07 01:00,2026-04-07 03:00,ok
      Backup,2026-04-07 03:00,2026-04-07 07:30,ok
      """,
    "2026-04-06 Easter Monday",
  )
  expect heading(tab) == ["Mon 6 Apr 2026", "Closed day · Easter Monday"]
  expect figures(tab) == ["23:00–07:30", "8 h 30 min", "30 min late"]
  expect lanes(tab) == ["Cards 2 h, after 1 failure", "Backup 4 h 30 min"]
  expect tab.attribute(css(".lane .tone-failed"), "aria-label")
    == "23:00:00 BST to 00:00:00 BST, failed after 1 h"

  // The axis is nine hours long, from 22:45 to 07:45.
  stack = tab.bounding_box(css(".nights"))
  minutes = 540.0 / stack.width
  expect tab.bounding_boxes(css(".lane i"))
      .map(bar => (((bar.x - stack.x) * minutes).round(), (bar.width * minutes).round()))
    == [(15.0, 60.0), (135.0, 120.0), (255.0, 270.0)]
  expect (tab.bounding_box(css(".dawn")).width * minutes).round() == 495.0
  expect tab.attribute(css(".night .tone-failed"), "d") == "M-28800 0H-25200V1H-28800Z"
}

test "a batch that died early is not shown as having a margin" {
  tab = open_last("Cards,2026-03-10 22:00,2026-03-10 22:10,failed")
  expect figures(tab) == ["22:00–22:10", "10 min", "Unknown"]
  expect verdict(tab)
    == "No verdict Cards failed and never finished, so this night isn't compared with others."
  expect table_rows(tab, ".night-panel") == ["Cards | Failed | – | No verdict"]
  expect tab.texts(css(".lens header span")) == ["didn't finish"]
}

test "the nights that the clocks change show the time that really passed" {
  tab = open_last("""
    A,2026-03-28 23:00,2026-03-29 03:00
    A,2026-06-20 23:00,2026-06-21 03:00
    A,2026-10-24 23:00,2026-10-25 03:00
    """)
  expect figures(tab) == ["23:00–03:00", "5 h", "4 h to spare"]
  expect tab.has_text(css(".clock-change"), "The clocks went back 1 h")
  tab.press("up")
  expect figures(tab)[1] == "4 h" and tab.count(css(".clock-change")) == 0
  tab.press("up")
  expect figures(tab)[1] == "3 h"
    and tab.has_text(css(".clock-change"), "The clocks went forward 1 h")
}

test "the keys alone show when each attempt ran" {
  tab = open_last("""
    Cards,2026-04-07 23:00,2026-04-08 00:00,failed
    Cards,2026-04-08 01:00,2026-04-08 03:00,ok
    """)
  for times in [
    "23:00:00 BST to 00:00:00 BST, failed after 1 h",
    "01:00:00 BST to 03:00:00 BST, 2 h",
  ] {
    tab.press("tab")
    wait(1s)
    expect tab.texts(role(:tooltip)) == [times]
  }
}
