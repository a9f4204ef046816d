// Plays through the page on every map, and reads back what the trials and the harvest show.
import test_tabs { BrowserTab, becomes_true, css, open_tab }
import ./atlas { Region }
import ./country { Country }
import ./haul { arrival }
import ./player { go_through, name_all, sell_through, send, text_of }
import ./roads { Route, all_routes, high_roads }
import ./toll { Load }
import ./wording { onions, sentence, sign }
import ./year { Year, draw_year }

with test_tabs

test "a harvest through all seven villages shows each one's own toll, as worked out by hand" {
  tab = open_tab("/")
  tab.click("Garlic Marches")
  marches = Region.marches.country()
  name_all(tab, marches, Region.marches.first_year().tolls)
  sell_through(tab, ["Arden", "Corve", "Bailey", "Eyton", "Garth", "Dore", "Frith"])
  expect tab.texts(css(".chosen li > span")) == [
    "Arden a sixth of the load, rounded up",
    "120 − 20 = 100",
    "Corve whatever doesn’t fill a sack of 7",
    "100 − 2 = 98",
    "Bailey 2 onions for every full batch of 15",
    "98 − 12 = 86",
    "Eyton everything above 85",
    "86 − 1 = 85",
    "Garth a quarter of the load, rounded to the nearest (halves up)",
    "85 − 21 = 64",
    "Dore 22 onions from any load above 80",
    "64 − 0 = 64",
    "Frith 3 onions for every started batch of 25",
    "64 − 9 = 55",
  ]
  expect text_of(tab, ".cut") == "−20 | −2 | −12 | −1 | −21 | free | −9"
  expect text_of(tab, ".score") == "55 of 120 reached the market"
}

// The two lines that each stop should have in a list of deductions.
fn account(country: Country, year: Year, route: Route) -> List<Text> {
  var lines = List<Text>(), load = year.harvest
  for village in route {
    taken = year.tolls[village].cut(load)
    lines.push("{country.name(village)} {sentence(year.tolls[village])}")
    lines.push("{load} − {taken} = {load - taken}")
    load -= taken
  }

  lines
}

// Follows a journey that has just set out, from gate to gate and on to the market.
fn watch(tab: BrowserTab, country: Country, year: Year, route: Route) {
  lines = account(country, year, route)
  var load = year.harvest
  for i, village in route {
    expect becomes_true(4s, () => tab.count(css(".sum")) > i)
    expect tab.texts(css(".deductions li > span")) == lines[..2 * (i + 1)]

    taken = year.tolls[village].cut(load)
    expect text_of(tab, ".news")
      == "{country.name(village)} takes {taken} of {load}, leaving {load - taken}."
    expect tab.count(css(".gone.village-{village}")) == taken
    expect tab.count(css(".cut")) == i + 1
    load -= taken
  }

  expect tab.count(css(".crate .bulb")) == year.harvest
  expect becomes_true(4s, () => tab.count(css(".verdict")) == 1)
}

// The map has one line of this class for each road of the route, and no others.
fn expect_drawn(tab: BrowserTab, class: Str, country: Country, route: Route) {
  points = [country.farm] + route.map(village => country.sites[village].at) + [country.market]
  expect tab.count(css(class)) == points.size - 1
  for i in 1..points.size {
    expect tab.count(css("{class}[d^='M {points[i - 1].svg()}'][d$='{points[i].svg()}']")) == 1
  }
}

fn play_year(tab: BrowserTab, country: Country, year: Year) {
  name_all(tab, country, year.tolls)
  expect text_of(tab, ".season") == "Autumn, year {year.number}"
  expect text_of(tab, ".brief strong") == onions(year.harvest)
  expect tab.texts(css(".tolls li")) == List.filled_by(
    year.tolls.size,
    village => "{country.name(village)} takes {sentence(year.tolls[village])}.",
  )
  expect tab.texts(css(".sign")) == year.tolls.map(toll => sign(toll))

  // The harvest takes the longest route that isn't the best.
  ranked = all_routes(high_roads(country.roads()))
    .sorted_by(route => -arrival(year.tolls, route, year.harvest))
  best = ranked[0]
  chosen = ranked[1..].max_by(route => route.size) else panic("every map offers a choice")
  go_through(tab, chosen.map(village => country.name(village)))
  tab.click("Send the harvest")
  watch(tab, country, year, chosen)

  sold = arrival(year.tolls, chosen, year.harvest)
  better = ranked.count(route => arrival(year.tolls, route, year.harvest) > sold)
  shortfall = arrival(year.tolls, best, year.harvest) - sold
  expect text_of(tab, ".score") == "{sold} of {year.harvest} reached the market"
  expect text_of(tab, ".standing")
    == "{better} of the {ranked.size} open routes would have beaten yours, the best by {onions(shortfall)}."
  expect tab.texts(css(".chosen li > span")) == account(country, year, chosen)
  expect tab.texts(css(".best li > span")) == account(country, year, best)
  expect text_of(tab, ".news").starts_with("You sold {onions(sold)},")
  expect_drawn(tab, ".leg", country, chosen)
  expect_drawn(tab, ".best-leg", country, best)

  tab.click("Watch the best route")
  watch(tab, country, year, best)
}

test "every map's harvest shows every deduction, in its first year and in the next" {
  set_time_limit(120s)
  region = each(Region.all)
  country = region.country()
  tab = open_tab("/")
  tab.set_frame_rate(4)
  tab.click(country.title)
  play_year(tab, country, region.first_year())
  tab.click("Play again with new tolls")
  play_year(tab, country, draw_year(country.roads(), country.sites.size, 2))
}

test "every map's trials show what the true tolls leave, and fit those tolls once they're named" {
  set_time_limit(120s)
  region = each(Region.all)
  country = region.country()
  tolls = region.first_year().tolls
  tab = open_tab("/")
  tab.click(country.title)

  // The routes run from the shortest to the longest.
  routes = all_routes(country.roads()).sorted_by(route => route.size)
  loads: List<Load> = [1, 2, 59, 60, 97, 119, 120]
  var rows = List<Text>()
  for i, load in loads {
    route = routes[i * (routes.size - 1) / (loads.size - 1)]
    if i > 0 { tab.click("Clear route") }
    go_through(tab, route.map(village => country.name(village)))
    send(tab, [load])

    (way, arrived) =
      (route.map(village => country.name(village)).join(" → "), arrival(tolls, route, load))
    expect text_of(tab, ".news") == "You sent {load} by {way}, and {arrived} arrived."
    rows.push("{i + 1} {way} {load} {arrived} {load - arrived} ✓ fit")
  }

  name_all(tab, country, tolls)
  expect tab.texts(css(".ledger tbody tr")) == rows.reversed()
}
