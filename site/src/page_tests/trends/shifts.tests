// Jobs that passed through several levels, as the page tells of them.
import test_tabs { BrowserTab, css }
import ../../testing/pastes { wednesdays }
import ../../testing/tabs { open_with, stories, table_rows, total, under_headline, what_changed }

with test_tabs

// The stages share 36 Wednesdays equally. With three, the later ones begin on 1 April and 24 June.
// With four, they begin on 11 March, 13 May and 15 July.
fn open_stages(minutes: [Int]) -> BrowserTab {
  runs = wednesdays("Ledger", 22, week => minutes[week * minutes.size / 36], weeks: 36)
  open_with(runs, bank_zone: "UTC")
}

test "a job that was partly mended is slower by what it never won back" {
  tab = open_stages([60, 180, 85])
  expect table_rows(tab, ".jobs") == ["Ledger | Slower | 1 h | 1 h 25 min | 0"]
  expect what_changed(tab) == ["Ledger", "Slower", "+25 min"] and total(tab, "Jobs worse") == "1"
  expect under_headline(tab)
    == ["The trend has gone from 8 h to 7 h 35 min, and isn't creeping down now."]
}

test "a tenth of the first level is the smallest change that counts" {
  expect what_changed(open_stages([60, 120, 66])) == ["Ledger", "Slower", "+6 min"]
  expect table_rows(open_stages([60, 120, 65]), ".jobs")
    == ["Ledger | Steady | 1 h | 1 h 5 min | 0"]
}

test "a job that overshot is measured from where it began" {
  expect what_changed(open_stages([60, 120, 50])) == ["Ledger", "Faster", "−10 min"]
  expect what_changed(open_stages([60, 20, 90])) == ["Ledger", "Slower", "+30 min"]
}

test "a job that ended where it began is steady" {
  tab = open_stages(each([60, 120, 90, 60], [60, 30, 45, 60], [60, 90, 120, 60]))
  expect table_rows(tab, ".jobs") == ["Ledger | Steady | 1 h | 1 h | 0"]
  expect what_changed(tab).is_empty() and total(tab, "Jobs worse") == "0"
  expect under_headline(tab) == ["It shows no lasting change."]
}

test "a change with no shift to date it is still told" {
  tab = open_stages([60, 120, 65, 130, 70])
  expect what_changed(tab) == ["Ledger", "Slower", "+10 min"]
  expect tab.has_text(css(".stories"), "It has gone from 1 h to 1 h 10 min.")
}

test "a job that settled elsewhere has its shifts dated, and didn't go back" {
  (minutes, told) = each(
    (
      [60, 180, 85],
      "Shifted for good from 1 h to 3 h, first seen on 1 Apr 2026. "
        + "Shifted for good from 3 h to 1 h 25 min, first seen on 24 Jun 2026.",
    ),
    (
      [60, 120, 66],
      "Shifted for good from 1 h to 2 h, first seen on 1 Apr 2026. "
        + "Shifted for good from 2 h to 1 h 6 min, first seen on 24 Jun 2026.",
    ),
    ([60, 120, 50], "Shifted for good from 2 h to 50 min, first seen on 24 Jun 2026."),
    ([60, 20, 90], "Shifted for good from 20 min to 1 h 30 min, first seen on 24 Jun 2026."),
  )
  expect stories(open_stages(minutes)) == [told]
}

test "a job that came back to within the smallest change went back" {
  expect stories(open_stages([60, 120, 65]))
    == ["Ran 1 h longer from 1 Apr 2026 to 17 Jun 2026, and then went back."]
}

test "a spell in stages is one spell, and none of them is a shift" {
  (minutes, excess) = each(
    ([60, 120, 90, 60], "1 h longer"),
    ([60, 30, 45, 60], "30 min shorter"),
    ([60, 90, 120, 60], "1 h longer"),
  )
  tab = open_stages(minutes)
  expect stories(tab) == ["Ran up to {excess} from 11 Mar 2026 to 8 Jul 2026, and then went back."]
  expect tab.count(css(".jobs .shift")) == 0
}

// The stages' medians are 60 and 68 minutes, and a typical night is five minutes from those.
test "where noise hides what a spell left, the job is steady but isn't said to have gone back" {
  minutes = List.filled_by(36, week => [60, 120, 68][week / 12] + [-5, 0, 5][week % 3])
  tab = open_stages(minutes)
  expect table_rows(tab, ".jobs") == ["Ledger | Steady | 1 h | 1 h 8 min | 0"]
  expect stories(tab) == [
    "Ran 1 h longer from 1 Apr 2026 to 17 Jun 2026. "
      + "The nights vary too much to tell whether a change is left.",
  ]
}

test "a bad release that lasted six nights doesn't hide what it left behind" {
  tab = open_stages([60, 60, 180, 85, 85, 85])
  expect table_rows(tab, ".jobs") == ["Ledger | Slower | 1 h | 1 h 25 min | 0"]
}
