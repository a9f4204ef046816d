import test_tabs { css, open_tab }
import ./player { go_through, name_the_vale, name_toll, pencil, sell_through, send, text_of }

with test_tabs

test "the wrong rounding is refused, and the right one is accepted" {
  tab = open_tab("/")
  name_toll(tab, "Ashby", "A share", [("Share", "a third"), ("Rounding", "up")])
  expect text_of(tab, ".refusal").starts_with("The gatekeeper shakes her head.")
  expect text_of(tab, ".refused") == "Refused: 1/3, round up"
  expect tab.is_disabled("Name this toll") and tab.is_visible("0 of 3 named")

  tab.type("Rounding", "down")
  expect text_of(tab, ".refusal") == ""
  expect text_of(tab, ".sign") == "1/3, round down? | toll? | toll?"
  tab.click("Name this toll")
  expect text_of(tab, ".named p") == "Ashby takes a third of the load, rounded down."
  expect text_of(tab, ".sign") == "1/3, round down | toll? | toll?"
  expect tab.is_visible("1 of 3 named")
}

test "a toll in other words is accepted" {
  tab = open_tab("/")
  name_toll(tab, "Clove", "A share", [("Share", "a twelfth")])
  expect tab.is_visible("They call it “1 onion for every full dozen”, which comes to the same.")
}

test "a toll that's half filled in, or out of range, isn't put to the gatekeeper" {
  tab = open_tab("/")
  expect tab.is_disabled("Name this toll")
  name_toll(tab, "Bramley", "All above a limit", [("Limit", each("", "0", "120", "4.5"))])
  expect tab.count(css(".refused")) == 0 and tab.is_focused("Limit")
  expect text_of(tab, ".sign") == "toll? | toll? | toll?"
}

test "a limit that the Rules rule out can still be pencilled and proposed" {
  tab = open_tab("/")
  pencil(tab, "Bramley", "All above a limit", [("Limit", "52")])
  expect text_of(tab, ".sign") == "toll? | all above 52? | toll?"
  tab.click("Name this toll")
  expect text_of(tab, ".refused") == "Refused: all above 52"
}

test "each village keeps its own pencilled toll, until it's rubbed out" {
  tab = open_tab("/")
  pencil(tab, "Ashby", "A flat fee", [("Fee", "7")])
  pencil(tab, "Bramley", "The leftovers", [("Sack", "9")])
  tab.click("Leek Fen")
  expect text_of(tab, ".sign") == "toll? | toll? | toll? | toll?"
  tab.click("Shallot Vale")
  expect text_of(tab, ".sign") == "7 flat? | leftovers of 9s? | toll?"
  expect tab.value("Sack") == "9"
  tab.click("The leftovers")
  expect text_of(tab, ".sign") == "7 flat? | toll? | toll?"
}

test "the book turns to the village that the route is testing" {
  tab = open_tab("/")
  name_toll(tab, "Ashby", "A share", [("Share", "a third")])
  go_through(tab, ["Ashby", "Clove"])
  expect text_of(tab, ".sentence") == "What might Clove take? Pick a kind to pencil in."
}

test "going from a large map to a small one leaves no village behind" {
  tab = open_tab("/")
  tab.click("Garlic Marches")
  pencil(tab, "Garth", "A flat fee", [])
  tab.click("Shallot Vale")
  expect text_of(tab, ".sentence") == "What might Ashby take? Pick a kind to pencil in."
}

test "the fen's tolls can all be spelled out, and started batches differ from full ones" {
  tab = open_tab("/")
  tab.click("Leek Fen")
  name_toll(tab, "Alder", "A flat fee", [("Fee", "9")])
  name_toll(tab, "Cress", "A share", [("Share", "a tenth"), ("Rounding", "up")])
  name_toll(tab, "Dabwick", "The leftovers", [("Sack", "15")])
  name_toll(tab, "Bittern", "So many per batch", [("Fee", "2"), ("Batch", "20")])
  expect text_of(tab, ".refused") == "Refused: 2 per full 20"
  tab.type("Batches counted", "started")
  tab.click("Name this toll")
  expect tab.is_visible("Harvest time")
}

test "a number can be typed by way of one that's out of range" {
  tab = open_tab("/")
  pencil(tab, "Ashby", "The leftovers", [("Sack", "1")])
  expect tab.value("Sack") == "1"
  tab.press("2")
  expect text_of(tab, ".sign") == "leftovers of 12s? | toll? | toll?"
}

test "Enter in a number leaves the toll pencilled, and costs no rosette" {
  tab = open_tab("/")
  go_through(tab, ["Ashby"])
  send(tab, [60])
  pencil(tab, "Ashby", "A flat fee", [("Fee", "7")])
  tab.press("enter")
  expect text_of(tab, ".ledger .misfits") == "✗ would lose 7" and tab.value("Fee") == "7"
  expect tab.count(css(".refused")) == 0

  pencil(tab, "Bramley", "All above a limit", [("Limit", "50")])
  tab.press("enter")
  expect tab.is_visible("0 of 3 named")
  tab.press("tab")
  expect tab.is_focused("Name this toll")
  tab.press("enter")
  expect text_of(tab, ".named p") == "Bramley takes everything above 50."

  name_toll(tab, "Ashby", "A share", [("Share", "a third")])
  name_toll(tab, "Clove", "So many per batch", [("Batch", "12")])
  sell_through(tab, ["Bramley", "Clove"])
  expect text_of(tab, ".score") == "46 of 72 reached the market"
  expect text_of(tab, ".rosettes .won b") == "Thrift | Sharp eye | Best route"
}

test "a refused toll can't be proposed again in other words, and each other mistake counts" {
  tab = open_tab("/")
  name_toll(tab, "Ashby", "A share", [("Share", "a quarter"), ("Rounding", "down")])
  pencil(tab, "Ashby", "So many per batch", [("Fee", "1"), ("Batch", "4")])
  expect text_of(tab, ".refusal").starts_with("The gatekeeper shakes her head.")
  expect tab.is_disabled("Name this toll")

  tab.type("Batches counted", "started")
  tab.click("Name this toll")
  expect text_of(tab, ".refused") == "Refused: 1/4, round down · 1 per started 4"

  name_the_vale(tab)
  sell_through(tab, ["Bramley", "Clove"])
  expect text_of(tab, ".rosettes li:not(.won) b") == "Sharp eye | Full market"
  expect text_of(tab, ".rosettes li:not(.won) small") == "2 wrong guesses | fell short"
}
