import test_tabs { BrowserTab, css, wait }
import ./player {
  go_through, harvest_rosettes, lay_two_carts, open_at_harvest, sell, set_first_load, text_of,
  typed_loads,
}

with test_tabs

test "the second cart takes half the harvest, and needs a route of its own" {
  tab = open_at_harvest(:vale)
  expect text_of(tab, ".news") == "The cart needs a route to the market."
  go_through(tab, ["Bramley", "Clove"])
  tab.click("Add a second cart")
  expect typed_loads(tab) == "36 and 36"
    and text_of(tab, ".way") == "Bramley → Clove | No route yet"
  for stop in ["Bramley", "Clove"] {
    expect text_of(tab, ".news") == "The second cart needs a route to the market."
    expect tab.is_disabled("Send the harvest")
    go_through(tab, [stop])
  }

  expect not tab.is_disabled("Send the harvest")
  tab.click("Lay the first cart’s route")
  tab.click("Clear route")
  expect text_of(tab, ".news") == "The first cart needs a route to the market."
  expect text_of(tab, ".way") == "No route yet | Bramley → Clove"
}

test "a bad load can't be sent, and a good one gives the other cart the rest" {
  tab = open_at_harvest(:vale)
  lay_two_carts(tab, 36, ["Bramley", "Clove"], ["Bramley", "Clove"])
  for (load, rest) in [("0", "72"), ("72", "0"), ("36.5", ""), ("", ""), ("73", ""), ("-1", "")] {
    set_first_load(tab, load)
    expect typed_loads(tab) == "{load} and {rest}" and tab.is_disabled("Send the harvest")
    expect text_of(tab, ".news") == "Each cart takes from 1 to 71 whole onions."
  }

  tab.type("Onions in the second cart", "1")
  expect typed_loads(tab) == "71 and 1"
  set_first_load(tab, "37")
  expect typed_loads(tab) == "37 and 35"

  // Sending is final, so Enter in a load doesn't do it.
  tab.press("enter")
  sell(tab)
  expect text_of(tab, ".score") == "67 of 72 reached the market"
  expect harvest_rosettes(tab) == "Best route | Full market"
  expect tab.count(css(".best, .best-leg")) == 0
}

test "taking the second cart away gives the first the whole harvest, and keeps its route" {
  tab = open_at_harvest(:vale)
  lay_two_carts(tab, 50, ["Ashby", "Clove"], ["Bramley", "Clove"])
  set_first_load(tab, "")
  tab.click("Lay the second cart’s route")
  tab.click("Remove the second cart")
  expect text_of(tab, ".route") == "Farm → Ashby → Clove → Market"
  expect tab.count(css(".leg")) == 3 and tab.count(css(".legend")) == 0
  tab.click("Add a second cart")
  expect typed_loads(tab) == "36 and 36" and text_of(tab, ".way") == "Ashby → Clove | No route yet"
  tab.click("Remove the second cart")
  sell(tab)
  expect text_of(tab, ".chosen .sum") == "72 − 24 = 48 | 48 − 4 = 44"
}

test "the map shows both routes, and which one is being laid" {
  tab = open_at_harvest(:vale)
  lay_two_carts(tab, 50, ["Bramley", "Clove"], ["Ashby", "Bramley", "Clove"])
  expect (tab.count(css(".leg.cart-0")), tab.count(css(".leg.cart-1.waiting"))) == (3, 4)
  expect text_of(tab, ".legend li") == "First cart (laying) | Second cart"
  expect text_of(tab, ".route") == "First cart: Farm → Bramley → Clove → Market"
  expect (text_of(tab, ".order.cart-0"), text_of(tab, ".order.cart-1")) == ("1 | 2", "1 | 2 | 3")
  expect tab.attribute("Go through Ashby", "aria-pressed") == "false"

  tab.click("Lay the second cart’s route")
  expect (tab.count(css(".leg.cart-0.waiting")), tab.count(css(".waiting"))) == (3, 3)
  expect text_of(tab, ".legend li") == "First cart | Second cart (laying)"
  expect tab.attribute("Go through Ashby", "aria-pressed") == "true"
}

test "the odd onion goes in the first cart" {
  tab = open_at_harvest(:fen)
  tab.click("Add a second cart")
  expect typed_loads(tab) == "50 and 49"
}

fn tab_to(tab: BrowserTab, label: Str, key: Str = "tab") {
  for _ in 0..30 {
    if not tab.is_focused(label) { tab.press(key) }
  }

  expect tab.is_focused(label)
}

fn press(tab: BrowserTab, label: Str, key: Str = "tab") {
  tab_to(tab, label, key: key)
  tab.press("enter")
}

test "two carts can be laid, sent, skipped and watched again with the keyboard alone" {
  set_time_limit(120s)
  tab = open_at_harvest(:vale)
  for label in ["Go through Bramley", "Go through Clove", "Add a second cart"] { press(tab, label) }
  expect tab.is_focused("Remove the second cart")
  press(tab, "Go through Ashby", key: "shift+tab")
  press(tab, "Go through Clove")

  tab_to(tab, "Lay the second cart’s route")
  tab.press("up")
  expect text_of(tab, ".route") == "First cart: Farm → Bramley → Clove → Market"
  tab_to(tab, "Onions in the first cart")
  for key in ["up", "down", "down"] { tab.press(key) }
  expect typed_loads(tab) == "35 and 37"
  press(tab, "Put that plan back")
  expect typed_loads(tab) == "37 and 35"

  press(tab, "Send the harvest", key: "shift+tab")
  for _ in 0..2 {
    wait(2s)
    tab.press("tab")
    expect tab.is_focused("Skip to the market")
    tab.press("enter")
    expect text_of(tab, ".score") == "56 of 72 reached the market"
    press(tab, "Watch the best plan")
  }
}
