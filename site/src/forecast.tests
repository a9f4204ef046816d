import test_tabs { css }
import ./player { go_through, open_at_harvest, sell, set_first_load, text_of }

with test_tabs

test "one cart's forecast appears when its route is finished, and is what it brings" {
  tab = open_at_harvest(:vale)
  go_through(tab, ["Bramley"])
  expect tab.count(css(".sum")) == 0
  go_through(tab, ["Clove"])
  expect text_of(tab, ".forecast .sum") == "72 − 22 = 50 | 50 − 4 = 46"
  expect text_of(tab, ".news") == "Forecast: 46 of 72"
  sell(tab)
  expect text_of(tab, ".score") == "46 of 72 reached the market"

  // Forecasts are free.
  expect text_of(tab, ".ledger header p") == "0 trial loads · par 21"
  expect text_of(tab, ".rosettes .won b") == "Thrift | Sharp eye | Best route"
}

test "each finished cart has a forecast, and only a complete plan has a total" {
  tab = open_at_harvest(:vale)
  tab.click("Add a second cart")
  go_through(tab, ["Bramley", "Clove"])
  expect text_of(tab, ".forecast .sum") == "36 − 0 = 36 | 36 − 3 = 33"
  expect text_of(tab, ".cart-heading") == "First cart | Second cart with 36 onions"
  expect text_of(tab, ".news") == "The first cart needs a route to the market."

  tab.click("Lay the first cart’s route")
  go_through(tab, ["Bramley", "Clove"])
  expect text_of(tab, ".news") == "Forecast: 33 + 33 = 66 of 72"
  set_first_load(tab, "72")
  expect tab.count(css(".sum")) == 0
  set_first_load(tab, "37")
  expect text_of(tab, ".forecast .sum") == "37 − 0 = 37 | 37 − 3 = 34 | 35 − 0 = 35 | 35 − 2 = 33"
  expect text_of(tab, ".news") == "Forecast: 34 + 33 = 67 of 72"
}
