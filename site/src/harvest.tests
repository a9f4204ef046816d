import test_tabs { css, open_tab, wait }
import ./player {
  go_through, lay_two_carts, name_the_vale, open_at_harvest, sell_through, send, text_of,
}

with test_tabs

test "naming the last toll floods the marsh, and ends the trials" {
  tab = open_tab("/")
  go_through(tab, ["Bramley"])
  send(tab, [10])
  expect tab.count(css(".flood")) == 0
  name_the_vale(tab)
  expect tab.texts(css(".tolls li")) == [
    "Ashby takes a third of the load, rounded down.",
    "Bramley takes everything above 50.",
    "Clove takes 1 onion for every full dozen.",
  ]
  expect text_of(tab, ".brief strong") == "72 onions" and tab.count(css(".flood")) == 2
  expect not tab.is_visible("Send a trial load")
  expect tab.is_disabled("Take Bramley again, as in trial 1")

  go_through(tab, ["Bramley"])
  expect text_of(tab, ".route") == "Farm → Bramley → pick the next village"
  expect tab.is_disabled("Send the harvest")
}

test "the harvest shows each deduction in turn, and then the verdict" {
  tab = open_tab("/")
  name_the_vale(tab)
  go_through(tab, ["Bramley", "Ashby", "Clove"])
  tab.click("Send the harvest")
  expect tab.count(css(".sum")) == 0 and tab.count(css(".wagon .bulb")) == 9
  wait(2s)
  expect text_of(tab, ".news") == "Bramley takes 22 of 72, leaving 50."
  expect tab.count(css(".paid")) == 22 and tab.count(css(".wagon .bulb")) == 7
  wait(3s)
  expect text_of(tab, ".sum") == "72 − 22 = 50 | 50 − 16 = 34"
  expect tab.count(css(".crate .bulb")) == 72 and tab.count(css(".gone")) == 38
  expect tab.count(css(".gone.village-1")) == 22 and tab.count(css(".gone.village-0")) == 16
  expect tab.count(css(".verdict, .best-leg")) == 0

  wait(6s)
  expect text_of(tab, ".score") == "32 of 72 reached the market"
}

test "watching the best plan, and leaving halfway, doesn't change the result" {
  tab = open_tab("/")
  name_the_vale(tab)
  sell_through(tab, ["Ashby", "Bramley", "Clove"])
  tab.click("Watch the best plan")
  wait(2s)
  expect text_of(tab, ".cut") == "free"
  tab.click("Leek Fen")
  wait(3s)
  expect tab.count(css(".wagon, .cut")) == 0
  tab.click("Shallot Vale (2 of 4 rosettes)")
  expect text_of(tab, ".cut") == "−24 | free | −4"
  expect text_of(tab, ".score") == "44 of 72 reached the market"
}

test "a double click on Send can't land on Skip" {
  tab = open_tab("/")
  name_the_vale(tab)
  go_through(tab, ["Ashby", "Clove"])
  tab.click("Send the harvest")
  wait(500ms)
  expect tab.is_disabled("Skip to the market")
}

test "the arrow keys pass over a finished map without losing the focus" {
  tab = open_tab("/")
  name_the_vale(tab)
  sell_through(tab, ["Ashby", "Clove"])
  tab.click("Leek Fen")
  tab.press("left")
  tab.press("left")
  expect tab.is_focused("Garlic Marches")
}

test "a trial that's still on the road when the last toll is named is dropped" {
  tab = open_tab("/")
  go_through(tab, ["Ashby"])
  tab.click("Send a trial load")
  name_the_vale(tab)
  wait(2s)
  expect text_of(tab, ".ledger header p") == "0 trial loads · par 21"
  sell_through(tab, ["Bramley", "Clove"])
  expect text_of(tab, ".score") == "46 of 72 reached the market"
}

test "each cut is marked at the village that took it" {
  tab = open_tab("/")
  name_the_vale(tab)
  sell_through(tab, ["Bramley", "Ashby", "Clove"])
  for (village, cut) in [("Bramley", "−22"), ("Ashby", "−16"), ("Clove", "−2")] {
    place = tab.attribute(css(".pin", showing: village), "style")
    expect place is not none and tab.attribute(css(".pin", text: cut), "style") == place
  }
}

test "the first cart is watched and then the second, and both outlast a reload" {
  tab = open_at_harvest(:vale)
  lay_two_carts(tab, 50, ["Bramley", "Clove"], ["Ashby", "Clove"])
  tab.click("Send the harvest")
  for _ in 0..2 {
    expect text_of(tab, ".news") == "First cart: setting out with 50 onions…"
    wait(7500ms)
    expect text_of(tab, ".news") == "Second cart: setting out with 22 onions…"
    expect text_of(tab, ".sum") == "50 − 0 = 50 | 50 − 4 = 46"
    expect not tab.is_disabled("Skip to the market")
    wait(1s)
    expect text_of(tab, ".news") == "Second cart: Ashby takes 7 of 22, leaving 15."
    expect tab.count(css(".paid")) == 7
    tab.reload()
    expect text_of(tab, ".news").starts_with("You sold 60 onions,")
    expect text_of(tab, ".cut.cart-0") == "free | −4" and text_of(tab, ".cut.cart-1") == "−7 | −1"
    tab.click("Watch your plan")
  }
}
