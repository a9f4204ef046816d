import test_tabs { css, open_tab }

with test_tabs

test "each tab draws its own map, with a bridge wherever a road meets the river" {
  tab = open_tab("/")
  expect (tab.count(css(".road")), tab.count(css(".marsh")), tab.count(css(".bridge"))) == (8, 2, 4)
  tab.click("Chive Downs")
  expect (tab.count(css(".road")), tab.count(css(".marsh")), tab.count(css(".bridge")))
    == (12, 1, 5)
}
