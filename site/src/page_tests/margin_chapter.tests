// The table and the chart of margins, and the headline that they lead to.
import json
import test_tabs { BrowserTab, css, open_tab }
import ../rules/source { Source }
import ../sample { sample_source }
import ../testing/pastes { wednesdays }
import ../testing/tabs { headline, magnified, open_with, table_rows, totals, under_headline }

with test_tabs

// The margin starts at four hours and loses seven minutes a week, which is a minute a day. On 24
// June, 72 minutes are left. The one month end is late, after a retry.
fn open_creeping() -> BrowserTab {
  open_with(
    wednesdays("Ledger", 22, week => 300 + 7 * week) + """
      Ledger,2026-03-31 22:00,2026-03-31 23:00,failed
      Ledger,2026-03-31 23:30,2026-04-01 07:20,ok
      """
  )
}

test "a shrinking margin is measured, and carried forward" {
  tab = open_creeping()
  expect headline(tab) == "At this pace, ordinary nights run out of margin in September 2026."
  expect tab.has_text(
    css(".headline p"),
    "from 4 h to 1 h 12 min, and is shrinking by 30 min a month.",
  )
  expect totals(tab) == ["26", "1", "1", "1"]
  expect table_rows(tab, ".margins") == [
    "Ordinary | 25 | 4 h | 1 h 12 min | −30 min | 1 h 12 min | Runs out in September 2026",
    "Month end | 1 | – | – | – | −20 min | No verdict",
  ]
}

// The chart spans 260 days from 3 January, and 290 minutes down from 4 h 15 min.
test "the chart draws the margins where the table says they are, and a dot opens its night" {
  tab = open_creeping()
  expect tab.texts(css(".margins .rule")) == ["0", "1 h", "2 h", "3 h", "4 h"]
  expect tab.texts(css(".margins .date-tick")).join(" ") == "Feb 2026 Mar Apr May Jun Jul Aug Sep"
  expect tab.attribute(css(".margins .kind-month_end .dots"), "d") == "M33.46 94.83h0"
  trend = tab.attribute(css(".margins .trend"), "d") else ""
  expect trend.starts_with("M1.54 5.17L") and trend.ends_with("L66.15 63.1")
  expect ["x1", "y1", "x2", "y2"].map(name => tab.attribute(css(".margins line"), name) else "")
    == ["66.15", "63.1", "93.85", "87.93"]

  plot = tab.bounding_box(css(".margins .plot"))
  tab.point_at(css(".margins .plot"), plot.width * 0.335, plot.height * 0.95)
  expect tab.texts(css(".readout")) == ["Tue 31 Mar 2026 · Month end · −20 min"]
  tab.pointer_down()
  tab.pointer_up()
  expect magnified(tab) == ["Tue 31 Mar 2026"]
}

test "a margin that dropped once is not said to be running out" {
  tab = open_with(wednesdays("Ledger", 22, week => if week < 12 { 300 } else { 500 }))
  expect headline(tab) == "On ordinary nights, the margin stands at 40 min."
  expect tab.has_text(css(".headline p"), "from 4 h to 40 min, and isn't creeping down now.")
  expect tab.count(css(".margins line")) == 0
}

test "a calm headline doesn't speak for month ends that are too few to judge" {
  tab = open_with(wednesdays("Ledger", 22, _ => 60) + "Ledger,2026-03-31 22:00,2026-04-01 06:55")
  expect headline(tab) == "On ordinary nights, the margin stands at 8 h."
  expect under_headline(tab)
    == ["It shows no lasting change. There are too few month ends to tell."]
}

test "a batch that's always late has no margin" {
  tab = open_with(wednesdays("Ledger", 22, _ => 570))
  expect headline(tab) == "The last 25 ordinary nights were late."
  expect under_headline(tab)
    == ["There's no margin left on ordinary nights. It shows no lasting change."]
  expect table_rows(tab, ".margins")
    == ["Ordinary | 25 | −30 min | −30 min | – | −30 min | Already gone"]
}

test "with no finished night, there's no verdict and no chart" {
  tab = open_with("Ledger,2026-03-10 22:00,2026-03-10 23:00,failed")
  expect headline(tab) == "There are too few like nights to show a trend."
  expect tab.has_text(css(".margins"), "No night finished")
    and tab.count(css(".margins .plot")) == 0
}

test "a margin that has used up what a fix won is still said to be shrinking" {
  tab = open_with(
    wednesdays("Ledger", 22, week => 300 + 7 * week - if week < 18 { 0 } else { 245 }, weeks: 36),
    bank_zone: "UTC",
  )
  expect under_headline(tab)
    == ["The trend has gone from 4 h to 4 h, and is shrinking by 30 min a month."]
}

// The last month end then has only the jobs that were done by midnight. As the latest night it's
// left out, and the trend ends on November's bad one. Once a night follows, it has hours to spare.
test "an export that stops at midnight on New Year's Eve doesn't hide the month ends' creep" {
  (later, month) = each(("", "January"), ("Backup,2027-01-02 21:00,2027-01-02 21:44,ok", "March"))
  whole = sample_source()
  runs = whole.runs.lines().filter(line => not line.contains("2027-01-01")).join("\n")
  tab = open_tab("/")
  tab.store(:local, "source", json.encode(Source { ..whole, runs: "{runs}\n{later}" }))
  expect tab.has_text(css(".source"), "Your nights")
  expect headline(tab) == "At this pace, month ends run out of margin in {month} 2027."
}
