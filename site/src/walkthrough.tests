// Plays the worked example in README.md, step by step. If one changes, change the other.
import test_tabs { css, open_tab, wait }
import ./player { go_through, send, set_first_load, text_of }

with test_tabs

test "README.md's year in Shallot Vale runs as shown, and wins every rosette" {
  tab = open_tab("/")
  go_through(tab, ["Ashby"])
  tab.click("Send a trial load")
  wait(2s)
  expect text_of(tab, ".news") == "You sent 60 by Ashby, and 40 arrived."
  send(tab, [101])
  expect text_of(tab, ".news") == "You sent 101 by Ashby, and 68 arrived."

  tab.click("A share")
  tab.type("Share", "a third")
  tab.type("Rounding", "down")
  expect text_of(tab, ".ledger .fits") == "✓ fit | ✓ fit"
  tab.click("Name this toll")

  tab.click("On to the next toll")
  for load in [60, 100] {
    send(tab, [load])
    expect text_of(tab, ".news") == "You sent {load} by Bramley, and 50 arrived."
  }

  tab.click("All above a limit")
  tab.type("Limit", "50")
  tab.click("Name this toll")

  tab.click("On to the next toll")
  expect text_of(tab, ".route") == "Farm → Ashby → Clove → Market"
  send(tab, [16, 18, 120])
  expect tab.texts(css(".stops li")).filter(line => line.starts_with("Clove")).reversed()
    == ["Clove 11 − 0 = 11", "Clove 12 − 1 = 11", "Clove 80 − 6 = 74"]
  tab.click("So many per batch")
  for (field, text) in [("Fee", "1"), ("Batches counted", "full"), ("Batch", "12")] {
    tab.type(field, text)
  }

  tab.click("Name this toll")

  go_through(tab, ["Bramley", "Clove"])
  expect text_of(tab, ".news") == "Forecast: 46 of 72"
  tab.click("Add a second cart")
  go_through(tab, ["Bramley", "Clove"])
  set_first_load(tab, "50")
  expect text_of(tab, ".news") == "Forecast: 46 + 21 = 67 of 72"

  tab.click("Send the harvest")
  wait(15s)
  expect tab.is_visible("You know your onions!")
  expect text_of(tab, ".rosettes .won b") == "Thrift | Sharp eye | Best route | Full market"
}
