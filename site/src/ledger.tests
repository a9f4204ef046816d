import test_tabs { BrowserTab, css, open_tab, wait }
import ./player { go_through, name_toll, pencil, send, text_of }

with test_tabs

fn rows(tab: BrowserTab) -> List<Text> {
  tab.texts(css(".ledger tbody :is(td, th):not(:empty)")).chunks(6).map(cells => cells.join(", "))
}

test "the ledger lists the newest trial first, and checks each against the player's tolls" {
  tab = open_tab("/")
  expect tab.is_visible("Each trial load will be written down here.")
  go_through(tab, ["Ashby"])
  send(tab, [60, 100])
  go_through(tab, ["Clove"])
  send(tab, [55])
  pencil(tab, "Ashby", "A share", [("Share", "a third"), ("Rounding", "up")])
  expect rows(tab) == [
    "3, Ashby → Clove, 55, 34, 21, –",
    "2, Ashby, 100, 67, 33, ✗ would lose 34",
    "1, Ashby, 60, 40, 20, ✓ fit",
  ]

  name_toll(tab, "Clove", "So many per batch", [("Batch", "12")])
  expect rows(tab)[0] == "3, Ashby → Clove, 55, 34, 21, ✗ would lose 22"
  tab.click("Take Ashby again, as in trial 1")
  expect text_of(tab, ".route") == "Farm → Ashby → Market"
}

test "pressing Enter twice sends one load, and a change on the way doesn't alter it" {
  tab = open_tab("/")
  go_through(tab, ["Bramley"])
  tab.press_in("Onions to send", "enter")
  tab.type("Onions to send", "70")
  tab.press("enter")
  wait(5s)
  expect rows(tab) == ["1, Bramley, 60, 50, 10, –"]
}

test "the empty ledger is just its heading and one line" {
  tab = open_tab("/")
  expect text_of(tab, ".ledger > p") == "Each trial load will be written down here."
  expect tab.bounding_box(css(".ledger")).height < 100.0
}
