import test_tabs { css }
import ./atlas { Region }
import ./fixtures { drawn_year }
import ./player {
  go_through, lay_two_carts, name_all, open_at_harvest, sell, set_first_load, text_of, typed_loads,
}

with test_tabs

test "one cart's forecast appears when its route is finished, and is what it brings" {
  tab = open_at_harvest(:vale)
  go_through(tab, ["Bramley"])
  expect tab.count(css(".sum")) == 0
  go_through(tab, ["Clove"])
  expect text_of(tab, ".forecast .sum") == "72 − 22 = 50 | 50 − 4 = 46"
  expect text_of(tab, ".news") == "Forecast: 46 of 72"
  sell(tab)
  expect text_of(tab, ".score") == "46 of 72 reached the market"

  // Forecasts are free.
  expect text_of(tab, ".ledger header p") == "0 trial loads · par 21"
  expect text_of(tab, ".rosettes .won b") == "Thrift | Sharp eye | Best route"
}

test "each finished cart has a forecast, and only a complete plan has a total" {
  tab = open_at_harvest(:vale)
  tab.click("Add a second cart")
  go_through(tab, ["Bramley", "Clove"])
  expect text_of(tab, ".forecast .sum") == "36 − 0 = 36 | 36 − 3 = 33"
  expect text_of(tab, ".cart-heading") == "First cart | Second cart with 36 onions"
  expect text_of(tab, ".news") == "The first cart needs a route to the market."

  tab.click("Lay the first cart’s route")
  go_through(tab, ["Bramley", "Clove"])
  expect text_of(tab, ".news") == "Forecast: 33 + 33 = 66 of 72"
  set_first_load(tab, "72")
  expect tab.count(css(".sum")) == 0
  set_first_load(tab, "37")
  expect text_of(tab, ".forecast .sum") == "37 − 0 = 37 | 37 − 3 = 34 | 35 − 0 = 35 | 35 − 2 = 33"
  expect text_of(tab, ".news") == "Forecast: 34 + 33 = 67 of 72"
}

test "the best so far outlasts a worse plan, another map and a reload, but not the year" {
  tab = open_at_harvest(:vale)
  expect tab.count(css(".so-far")) == 0
  lay_two_carts(tab, 50, ["Bramley", "Clove"], ["Bramley", "Clove"])
  expect text_of(tab, ".so-far p") == "Best so far: 67 onions"
  for label in ["Lay the second cart’s route", "Clear route"] { tab.click(label) }
  go_through(tab, ["Ashby", "Clove"])
  expect text_of(tab, ".forecast .sum") == "50 − 0 = 50 | 50 − 4 = 46 | 22 − 7 = 15 | 15 − 1 = 14"
  expect text_of(tab, ".news") == "Forecast: 46 + 14 = 60 of 72"
  expect text_of(tab, ".so-far p") == "Best so far: 67 onions"

  tab.click("Leek Fen")
  name_all(tab, Region.fen.country(), Region.fen.first_year().tolls)
  expect tab.count(css(".so-far")) == 0
  tab.reload()
  tab.click("Shallot Vale")
  tab.click("Put that plan back")
  expect typed_loads(tab) == "50 and 22"
  expect text_of(tab, ".way") == "Bramley → Clove | Bramley → Clove"
  expect text_of(tab, ".news") == "Forecast: 46 + 21 = 67 of 72"

  sell(tab)
  tab.click("Play again with new tolls")
  name_all(tab, Region.vale.country(), drawn_year(:vale, 2).tolls)
  expect tab.count(css(".so-far")) == 0
  go_through(tab, ["Bramley", "Clove"])
  expect tab.count(css(".so-far")) == 1
}

test "the earlier plan is kept on a tie, and is put back over a bad load" {
  tab = open_at_harvest(:vale)
  lay_two_carts(tab, 37, ["Bramley", "Clove"], ["Bramley", "Clove"])
  set_first_load(tab, "50")
  expect text_of(tab, ".news") == "Forecast: 46 + 21 = 67 of 72"
  set_first_load(tab, "36.5")
  tab.click("Put that plan back")
  expect typed_loads(tab) == "37 and 35"
}

test "putting back a plan of one cart takes the second away" {
  tab = open_at_harvest(:vale)
  go_through(tab, ["Bramley", "Clove"])
  tab.click("Add a second cart")
  tab.click("Put that plan back")
  expect text_of(tab, ".news") == "Forecast: 46 of 72" and tab.is_visible("Add a second cart")
}

test "a plan that's laid on the way to a bad load counts for the best so far" {
  tab = open_at_harvest(:vale)
  lay_two_carts(tab, 36, ["Ashby", "Clove"], ["Bramley", "Clove"])
  expect text_of(tab, ".so-far p") == "Best so far: 55 onions"
  set_first_load(tab, "2")
  for key in ["2", "0"] { tab.press(key) }
  expect typed_loads(tab) == "220 and "
  expect text_of(tab, ".news") == "Each cart takes from 1 to 71 whole onions."
  expect text_of(tab, ".so-far p") == "Best so far: 60 onions"
  tab.click("Put that plan back")
  expect typed_loads(tab) == "22 and 50"
  expect text_of(tab, ".news") == "Forecast: 14 + 46 = 60 of 72"
}
