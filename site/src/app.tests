import test_tabs { css, open_blank_tab, open_tab, wait }
import ./testing/examples { storied_runs }
import ./testing/tabs { magnified, open_with }

with test_tabs

test "the sample year is stacked by date, or like with like" {
  tab = open_tab("/")
  expect tab.count(css(".night")) == 305 and tab.count(css(".nights h3")) == 0
  expect tab.texts(css(".time-axis span"))
    == ["20:00", "22:00", "00:00", "02:00", "04:00", "Opens 06:00"]
  expect tab.texts(css(".month")).join(" ") == "Jan Feb Mar Apr May Jun Jul Aug Sep Oct Nov Dec"
  expect tab.count(css(".kind-mark")) == 18 and tab.count(css(".kind-mark.kind-month_end")) == 12
  tab.click("Like with like")
  expect tab.texts(css(".nights h3 small"))
    == ["189 nights", "46 nights", "6 nights", "12 nights", "52 nights"]
}

// By date, each of the sample's rows is two pixels high.
test "a night is named under the pointer, and magnified by a press" {
  tab = open_tab("/")
  tab.point_at(css(".scrubber"), 100.0, 5.0)
  expect tab.has_text(css(".hovered"), "Mon 5 Jan 2026 · After a weekend")
  expect magnified(tab) == []
  tab.pointer_down()
  tab.pointer_up()
  expect magnified(tab) == ["Mon 5 Jan 2026"] and tab.count(css(".lane")) == 10
  tab.press("escape")
  expect magnified(tab) == []
}

test "a drag moves the lens a night for each row, until it's let go" {
  tab = open_tab("/")
  tab.point_at(css(".scrubber"), 100.0, 5.0)
  tab.pointer_down()
  tab.point_at(css(".scrubber"), 100.0, 17.0)
  expect magnified(tab) == ["Mon 12 Jan 2026"]
  tab.pointer_up()
  tab.point_at(css(".scrubber"), 100.0, 400.0)
  expect magnified(tab) == ["Mon 12 Jan 2026"]
}

test "a tap opens a night, and a touch that turns into a scroll doesn't" {
  tab = open_blank_tab()
  tab.add_touch_screen()
  tab.visit("/")
  tab.finger_down(css(".scrubber"), 100.0, 5.0)
  tab.cancel_touch()
  expect magnified(tab) == []
  tab.finger_down(css(".scrubber"), 100.0, 5.0)
  tab.finger_up()
  expect magnified(tab) == ["Mon 5 Jan 2026"]
}

test "the keys follow the order that the nights are drawn in" {
  tab = open_tab("/")
  tab.press_in("Night to magnify", "up")
  expect magnified(tab) == ["Thu 31 Dec 2026"]
  tab.press("down")
  expect magnified(tab) == ["Thu 31 Dec 2026"]
  tab.click("Like with like")
  tab.press_in("Night to magnify", "up")
  expect magnified(tab) == ["Mon 30 Nov 2026"]
  tab.press("home")
  expect magnified(tab) == ["Tue 6 Jan 2026"]
  tab.press("end")
  expect magnified(tab) == ["Sat 26 Dec 2026"]
}

test "on a phone, the page fits, and the open night's controls are in view with it" {
  tab = open_tab("/")
  tab.resize(390, 800)
  expect not tab.overflows_horizontally(css("html"))
  tab.click(css(".findings .change", text: "didn't finish"))
  wait(1s)
  (lens, panel) = (tab.bounding_box(css(".lens")), tab.bounding_box(css(".night-panel")))
  expect lens.y >= 0.0 and not lens.overlaps(panel) and panel.y + panel.height <= 801.0
  expect not tab.overflows_horizontally(css("html"))
}

test "the stack says where a new year begins" {
  tab = open_with("A,2025-12-30 22:00,2025-12-30 23:00\nA,2026-01-06 22:00,2026-01-06 23:00")
  expect tab.texts(css(".month")) == ["Dec", "2026"]
}

test "nothing that's clicked or typed at random breaks the page" {
  set_time_limit(120s)
  open_with(storied_runs()).run_random_steps(80)
}

// A peer's dot is left out, since it only repeats what the keys show on that peer's own night.
test "whatever has a tooltip can be reached by the keys" {
  tab = open_tab("/")
  tab.press_in("Night to magnify", "end")
  expect tab.count(css("[data-tip]:not(.peers *)")) > 0
  expect tab.count(css("[data-tip]:not(.peers *, button, [tabindex='0'])")) == 0
}
