import test_tabs { css, open_tab, wait }
import ./atlas { Region }
import ./fixtures { drawn_year }
import ./player {
  ask_at_inn, go_through, harvest_rosettes, lay_two_carts, name_all, name_the_vale, open_at_harvest,
  sell, sell_through, text_of,
}

with test_tabs

test "a harvest that's watched to the market is compared with the best plan" {
  tab = open_at_harvest(:vale)
  go_through(tab, ["Bramley", "Ashby", "Clove"])
  tab.click("Send the harvest")
  wait(11s)
  expect text_of(tab, ".score") == "32 of 72 reached the market"
  expect text_of(tab, ".standing") == "That’s 35 onions short of the best plan, which brings 67."
  expect text_of(tab, ".ranking")
    == "3 of the 4 open routes would have brought more of this load, the best by 14 onions."
  expect text_of(tab, ".news").starts_with("You sold 32 onions,")
  expect text_of(tab, ".cut") == "−22 | −16 | −2"
  expect text_of(tab, ".chosen .sum") == "72 − 22 = 50 | 50 − 16 = 34 | 34 − 2 = 32"
  expect text_of(tab, ".best .village-name") == "Bramley | Clove | Bramley | Clove"
  expect text_of(tab, ".best .sum") == "50 − 0 = 50 | 50 − 4 = 46 | 22 − 0 = 22 | 22 − 1 = 21"
  expect (tab.count(css(".leg")), tab.count(css(".best-leg"))) == (4, 6)
}

test "the best route for one cart is still 21 short of the best plan" {
  tab = open_tab("/")
  name_the_vale(tab)
  sell_through(tab, ["Bramley", "Clove"])
  expect tab.is_visible("There was a better way")
  expect text_of(tab, ".standing") == "That’s 21 onions short of the best plan, which brings 67."
  expect text_of(tab, ".ranking") == "None of the 4 open routes does better with this load."
  expect text_of(tab, ".cart-heading")
    == "One cart with 72 onions | First cart with 50 onions | Second cart with 22 onions"
}

test "one cart is praised in a year when no two do as well" {
  tab = open_tab("/")
  name_the_vale(tab)
  for number in 2..=4 {
    sell_through(tab, ["Bramley", "Clove"])
    tab.click("Play again with new tolls")
    name_all(tab, Region.vale.country(), drawn_year(:vale, number).tolls)
  }

  sell_through(tab, ["Bramley", "Clove"])
  expect text_of(tab, ".score") == "65 of 83 reached the market"
  expect tab.is_visible("You know your onions!") and tab.count(css(".best, .best-leg")) == 0
  expect text_of(tab, ".standing") == "No plan of one or two carts does better."
  expect text_of(tab, ".rosettes .won b") == "Thrift | Sharp eye | Best route | Full market"
  expect tab.is_visible("Shallot Vale (4 of 4 rosettes)")
  expect text_of(tab, ".ranking") == "None of the 4 open routes does better with this load."
}

test "the fen's best split wins both harvest rosettes" {
  tab = open_at_harvest(:fen)
  lay_two_carts(tab, 85, ["Bittern", "Dabwick"], ["Bittern", "Cress"])
  sell(tab)
  expect text_of(tab, ".chosen .sum") == "85 − 10 = 75 | 75 − 0 = 75 | 14 − 2 = 12 | 12 − 2 = 10"
  expect text_of(tab, ".score") == "85 of 99 reached the market"
  expect harvest_rosettes(tab) == "Best route | Full market"
}

test "each cart is ranked for its own load, even one that arrives empty" {
  tab = open_at_harvest(:fen)
  lay_two_carts(tab, 94, ["Alder", "Cress"], ["Alder", "Cress"])
  sell(tab)
  expect text_of(tab, ".chosen .sum") == "94 − 9 = 85 | 85 − 9 = 76 | 5 − 5 = 0 | 0 − 0 = 0"
  expect tab.texts(css(".ranking")) == [
    "None of the 13 open routes does better with this load.",
    "1 of the 13 open routes would have brought more of this load, the best by 2 onions.",
  ]
  expect text_of(tab, ".score") == "76 of 99 reached the market"
  expect text_of(tab, ".standing") == "That’s 9 onions short of the best plan, which brings 85."
  expect harvest_rosettes(tab) == ""
}

test "the best routes for a poor split win Best route, but not Full market" {
  tab = open_at_harvest(:marches)
  lay_two_carts(tab, 60, ["Arden", "Dore", "Frith"], ["Arden", "Dore", "Frith"])
  sell(tab)
  expect text_of(tab, ".chosen li:last-child .sum b") == "44 | 44"
  expect text_of(tab, ".standing") == "That’s 2 onions short of the best plan, which brings 90."
  expect harvest_rosettes(tab) == "Best route"
  expect text_of(tab, ".best .cart-heading")
    == "First cart with 81 onions | Second cart with 39 onions"
  expect text_of(tab, ".best .village-name")
    == "Bailey | Corve | Dore | Frith | Bailey | Corve | Dore | Frith"
  expect text_of(tab, ".best li:last-child .sum b") == "61 | 29"
}

test "the best plan with its carts swapped ties it, and the last map has none to go on to" {
  tab = open_tab("/")
  tab.click("Garlic Marches")
  ask_at_inn(tab)
  name_all(tab, Region.marches.country(), Region.marches.first_year().tolls)
  route: List<Str> = ["Bailey", "Corve", "Dore", "Frith"]
  lay_two_carts(tab, 39, route, route)
  sell(tab)
  expect text_of(tab, ".chosen li:last-child .sum b") == "29 | 61"
  expect text_of(tab, ".score") == "90 of 120 reached the market"
  expect tab.is_visible("You know your onions!")
  expect text_of(tab, ".rosettes small")
    == "0 trials, par 49 | asked at the inn | unbeaten | best total"
  expect text_of(tab, ".rosettes .won b") == "Thrift | Best route | Full market"
  expect text_of(tab, ".verdict > .row button") == "Play again with new tolls"
}
