import test_tabs { css, open_tab }
import ./player { ask_at_inn, text_of }

with test_tabs

test "the innkeeper gives the kind and then the toll, but only once the player is sure" {
  tab = open_tab("/")
  tab.click("Ask at the inn")
  tab.press("escape")
  expect text_of(tab, ".gossip") == ""
  ask_at_inn(tab)
  expect text_of(tab, ".gossip") == "The innkeeper winks. “A share, that’s their game.”"
  ask_at_inn(tab)
  expect text_of(tab, ".gossip").ends_with("“They take a third of the load, rounded down.”")
  expect not tab.is_visible("Ask at the inn")
}

test "the innkeeper tells of the village that's asked about, and of no other" {
  tab = open_tab("/")
  tab.click("Garlic Marches")
  tab.click(css("[role=tab]", text: "Frith"))
  for _ in 0..2 { ask_at_inn(tab) }
  expect text_of(tab, ".gossip").ends_with("“They take 3 onions for every started batch of 25.”")
  for village in ["Arden", "Bailey", "Corve", "Dore", "Eyton", "Garth"] {
    tab.click(css("[role=tab]", text: village))
    expect text_of(tab, ".gossip") == ""
  }
}
