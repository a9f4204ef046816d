// Whatever the player has put on the page is there when they come back to it.
import test_tabs { BrowserTab, css, open_tab, wait }
import ./atlas { Region }
import ./player {
  ask_at_inn, go_through, name_the_vale, name_toll, pencil, pencil_toll, send, text_of,
}
import ./toll { Toll }

with test_tabs

// The page's text and controls, with the toll book open at each village in turn.
fn leaf_through(tab: BrowserTab, regions: [Region]) -> List<Text> {
  var pages = List<Text>()
  for region in regions {
    country = region.country()
    tab.click(country.title)
    if not tab.is_disabled("Clear route") { tab.click("Clear route") }
    for site in country.sites {
      tab.click(css("[role=tab]", text: site.name))
      pages.push(tab.screen())
    }
  }

  pages
}

test "the page reads the same after a reload, in a new window, and in one that was open already" {
  set_time_limit(120s)
  (tab, onlooker) = (open_tab("/"), open_tab("/"))

  // The vale has a trial, a toll that's half filled in, a refusal, gossip and a named toll.
  go_through(tab, ["Ashby"])
  send(tab, [60])
  pencil(tab, "Ashby", "A heavy-load fee", [("Fee", "7"), ("Limit", "")])
  name_toll(tab, "Bramley", "A flat fee", [("Fee", "2")])
  ask_at_inn(tab)
  name_toll(tab, "Clove", "So many per batch", [("Batch", "12")])

  // The moor has every kind in pencil, with no blank left as it began.
  tab.click("Ramson Moor")
  tolls: List<Toll> = [
    :share(7, :nearest), :per_batch(3, 14, :started), :above(85), :flat(9), :leftovers(11),
    :heavy(20, 70),
  ]
  for village, toll in tolls { pencil_toll(tab, Region.moor.country().name(village), toll) }

  wait(5s)
  regions = [Region.vale, Region.moor]
  pages = leaf_through(tab, regions)
  expect leaf_through(onlooker, regions) == pages
  tab.reload()
  expect leaf_through(tab, regions) == pages
  tab.close()
  expect leaf_through(open_tab("/"), regions) == pages
}

test "a reload keeps the map, the ledger and the named tolls" {
  tab = open_tab("/")
  tab.click("Leek Fen")
  go_through(tab, ["Alder"])
  send(tab, [4])
  name_toll(tab, "Alder", "A flat fee", [("Fee", "9")])
  tab.reload()
  expect text_of(tab, ".news") == "You sent 4 by Alder, and 0 arrived."
  expect text_of(tab, ".sign") == "9 flat | toll? | toll? | toll?"
}

test "a reload keeps a pencilled toll" {
  tab = open_tab("/")
  pencil(tab, "Ashby", "A flat fee", [("Fee", "7")])
  tab.reload()
  expect text_of(tab, ".sign") == "7 flat? | toll? | toll?" and tab.value("Fee") == "7"
}

test "a reload doesn't call the harvest back" {
  tab = open_tab("/")
  name_the_vale(tab)
  go_through(tab, ["Ashby", "Clove"])
  tab.click("Send the harvest")
  tab.reload()
  expect text_of(tab, ".score") == "44 of 72 reached the market"
}
