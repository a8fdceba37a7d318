import test_tabs { css, open_tab }

with test_tabs

test "the sample year is stacked by date, or like with like" {
  tab = open_tab("/")
  expect tab.count(css(".night")) == 305 and tab.count(css(".nights h3")) == 0
  expect tab.texts(css(".time-axis span"))
    == ["20:00", "22:00", "00:00", "02:00", "04:00", "Opens 06:00"]
  expect tab.texts(css(".month")).join(" ") == "Jan Feb Mar Apr May Jun Jul Aug Sep Oct Nov Dec"
  tab.click("Like with like")
  expect tab.texts(css(".nights h3 small"))
    == ["189 nights", "46 nights", "6 nights", "12 nights", "52 nights"]
}
