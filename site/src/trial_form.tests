import test_tabs { css, open_tab, wait }
import ./player { go_through, send, text_of }

with test_tabs

test "a trial travels under a sheet, and tells only what arrived" {
  tab = open_tab("/")
  go_through(tab, ["Ashby", "Clove"])
  tab.type("Load", "100")
  expect tab.value("Onions to send") == "100" and tab.count(css(".heap .bulb")) == 13
  tab.click("Send a trial load")
  wait(600ms)
  expect tab.count(css(".wagon .sheet")) == 1 and tab.count(css(".wagon .bulb")) == 0
  expect tab.is_disabled("Go through Bramley")
  wait(1s)
  expect text_of(tab, ".news") == "You sent 100 by Ashby → Clove, and 62 arrived."
  expect tab.count(css(".wagon")) == 0
}

test "the order of two villages shows in what arrives" {
  tab = open_tab("/")
  go_through(tab, ["Ashby", "Bramley"])
  send(tab, [120])
  expect text_of(tab, ".news strong") == "50 arrived"
  tab.click("Clear route")
  go_through(tab, ["Bramley", "Ashby"])
  send(tab, [120])
  expect text_of(tab, ".news strong") == "34 arrived"
}

test "the cart won't leave without a whole route, or with a load that it can't hold" {
  tab = open_tab("/")
  expect tab.is_disabled("Send a trial load")
  go_through(tab, ["Ashby"])
  tab.type("Onions to send", each("", "0", "-3", "121", "2.5"))
  tab.press("enter")
  expect tab.is_disabled("Send a trial load")
  expect text_of(tab, ".news") == "The cart takes from 1 to 120 whole onions."
}

test "leaving the map calls a trial off" {
  tab = open_tab("/")
  go_through(tab, ["Ashby"])
  tab.click("Send a trial load")
  for map in ["Leek Fen", "Shallot Vale"] {
    tab.click(map)
    wait(2s)
    expect text_of(tab, ".news").starts_with("Every village takes a secret toll.")
  }
}
