// Whatever the player has put on the page is there when they come back to it.
import test_tabs { BrowserTab, css, open_tab, wait }
import ./atlas { Region }
import ./player { ask_at_inn, go_through, name_toll, pencil, pencil_toll, send }
import ./toll { Toll }

with test_tabs

// The page's text and controls, with the toll book open at each village in turn.
fn leaf_through(tab: BrowserTab, regions: [Region]) -> List<Text> {
  var pages = List<Text>()
  for region in regions {
    country = region.country()
    tab.click(country.title)
    if not tab.is_disabled("Clear route") { tab.click("Clear route") }
    for site in country.sites {
      tab.click(css("[role=tab]", text: site.name))
      pages.push(tab.screen())
    }
  }

  pages
}

test "the page reads the same after a reload, in a new window, and in one that was open already" {
  set_time_limit(120s)
  (tab, onlooker) = (open_tab("/"), open_tab("/"))

  // The vale has a trial, a toll that's half filled in, a refusal, gossip and a named toll.
  go_through(tab, ["Ashby"])
  send(tab, [60])
  pencil(tab, "Ashby", "A heavy-load fee", [("Fee", "7"), ("Limit", "")])
  name_toll(tab, "Bramley", "A flat fee", [("Fee", "2")])
  ask_at_inn(tab)
  name_toll(tab, "Clove", "So many per batch", [("Batch", "12")])

  // The moor has every kind in pencil, with no blank left as it began.
  tab.click("Ramson Moor")
  tolls: List<Toll> = [
    :share(7, :nearest), :per_batch(3, 14, :started), :above(85), :flat(9), :leftovers(11),
    :heavy(20, 70),
  ]
  for village, toll in tolls { pencil_toll(tab, Region.moor.country().name(village), toll) }

  wait(5s)
  regions = [Region.vale, Region.moor]
  pages = leaf_through(tab, regions)
  expect leaf_through(onlooker, regions) == pages
  tab.reload()
  expect leaf_through(tab, regions) == pages
  tab.close()
  expect leaf_through(open_tab("/"), regions) == pages
}
