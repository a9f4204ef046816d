// Going on to another map or a new year.
import test_tabs { BrowserTab, css }
import ./player {
  name_the_vale, open_at_harvest, open_window, scroll_to_foot, sell_through, text_of,
}

with test_tabs

fn expect_opens_at_top(tab: BrowserTab, label: Str, title: Str, season: Str) {
  scroll_to_foot(tab)
  expect tab.bounding_box(css("html")).y < 0.0
  tab.click(label)
  expect tab.bounding_box(css("html")).y == 0.0
  expect tab.name_of(css(".map > svg")) == "Map of {title}" and text_of(tab, ".season") == season
}

test "on a phone, the next map and the next year each open with the whole map in view" {
  tab = open_window(390, 844, true)
  name_the_vale(tab)
  sell_through(tab, ["Bramley", "Clove"])
  expect_opens_at_top(tab, "On to Leek Fen", "Leek Fen", "Summer, year 1")
  map = tab.bounding_box(css(".map"))
  expect map.y + map.height <= 844.0

  tab.click(css("[role=tab]", showing: "Shallot Vale"))
  expect_opens_at_top(tab, "Play again with new tolls", "Shallot Vale", "Summer, year 2")
  expect tab.bounding_box(css(".map")) == map
}

test "by keyboard in a low window, a map that's already sold and its next year open at the top" {
  tab = open_at_harvest(:fen)
  sell_through(tab, ["Alder", "Cress"])
  tab.click("Shallot Vale")
  name_the_vale(tab)
  sell_through(tab, ["Bramley", "Clove"])
  tab.resize(1280, 500)
  for label in ["On to Leek Fen", "Play again with new tolls"] {
    scroll_to_foot(tab)
    tab.press_in(label, "enter")
    expect tab.bounding_box(css("html")).y == 0.0
  }

  expect tab.is_visible("0 of 4 named") and text_of(tab, ".season") == "Summer, year 2"
}
