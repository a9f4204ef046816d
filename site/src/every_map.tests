// Plays through the page on every map, and reads back what the trials and the harvest show.
import test_tabs { BrowserTab, becomes_true, css, open_tab }
import ./atlas { Region }
import ./country { Country }
import ./fixtures { drawn_year }
import ./geometry { Curve }
import ./haul { arrival, deductions }
import ./plan { Trip, best_plan }
import ./player { go_through, name_all, sell_through, send, text_of }
import ./roads { all_routes, high_roads }
import ./toll { Load, Toll }
import ./wording { onions, sentence, sign }
import ./year { Year }

with test_tabs

test "a harvest through all seven villages shows each one's own toll, as worked out by hand" {
  tab = open_tab("/")
  tab.click("Garlic Marches")
  marches = Region.marches.country()
  name_all(tab, marches, Region.marches.first_year().tolls)
  sell_through(tab, ["Arden", "Corve", "Bailey", "Eyton", "Garth", "Dore", "Frith"])
  expect tab.texts(css(".chosen li > span")) == [
    "Arden a sixth of the load, rounded up",
    "120 − 20 = 100",
    "Corve whatever doesn’t fill a sack of 7",
    "100 − 2 = 98",
    "Bailey 2 onions for every full batch of 15",
    "98 − 12 = 86",
    "Eyton everything above 85",
    "86 − 1 = 85",
    "Garth a quarter of the load, rounded to the nearest (halves up)",
    "85 − 21 = 64",
    "Dore 22 onions from any load above 80",
    "64 − 0 = 64",
    "Frith 3 onions for every started batch of 25",
    "64 − 9 = 55",
  ]
  expect text_of(tab, ".cut") == "−20 | −2 | −12 | −1 | −21 | free | −9"
  expect text_of(tab, ".score") == "55 of 120 reached the market"
}

// The two lines that each stop should have in a list of deductions.
fn account(country: Country, year: Year, plan: [Trip]) -> List<Text> {
  var lines = List<Text>()
  for trip in plan {
    var load = trip.load
    for village in trip.route {
      taken = year.tolls[village].cut(load)
      lines.push("{country.name(village)} {sentence(year.tolls[village])}")
      lines.push("{load} − {taken} = {load - taken}")
      load -= taken
    }
  }

  lines
}

// Follows a plan that has just set out, cart by cart, from gate to gate and on to the market.
fn watch(tab: BrowserTab, country: Country, year: Year, plan: [Trip]) {
  lines = account(country, year, plan)
  var gates = 0
  for cart, trip in plan {
    label = if plan.size == 1 { "" } else if cart == 0 { "First cart: " } else { "Second cart: " }
    var load = trip.load
    for village in trip.route {
      gates += 1
      expect becomes_true(6s, () => tab.count(css(".sum")) >= gates)
      expect tab.texts(css(".deductions li > span")) == lines[..2 * gates]

      taken = year.tolls[village].cut(load)
      expect text_of(tab, ".news")
        == "{label}{country.name(village)} takes {taken} of {load}, leaving {load - taken}."
      expect tab.count(css(".gone.village-{village}")) == taken
      expect tab.count(css(".cut")) == gates
      load -= taken
    }

    expect tab.count(css(".crate .bulb")) == trip.load
  }

  expect becomes_true(4s, () => tab.count(css(".verdict")) == 1)
}

// The map has one line of this class for each road of each cart's route, and no others.
fn expect_drawn(tab: BrowserTab, class: Str, country: Country, plan: [Trip]) {
  expect tab.count(css(class)) == plan.sum(trip => trip.route.size + 1)
  for cart, trip in plan {
    points = [country.farm] + trip.route.map(stop => country.sites[stop].at) + [country.market]
    for i in 1..points.size {
      road = Curve.bent(points[i - 1], points[i], 0).beside(if cart == 0 { 0.0 } else { 13.0 })
      line = "{class}.cart-{cart}[d^='M {road.start.svg()}'][d$='{road.end.svg()}']"
      expect tab.count(css(line)) == 1
    }
  }
}

fn play_year(tab: BrowserTab, country: Country, year: Year) {
  name_all(tab, country, year.tolls)
  expect text_of(tab, ".season") == "Autumn, year {year.number}"
  expect text_of(tab, ".brief strong") == onions(year.harvest)
  expect tab.texts(css(".tolls li")) == List.filled_by(
    year.tolls.size,
    village => "{country.name(village)} takes {sentence(year.tolls[village])}.",
  )
  expect tab.texts(css(".sign")) == year.tolls.map(toll => sign(toll))

  // The harvest takes the longest route that isn't the best.
  ranked = all_routes(high_roads(country.roads()))
    .sorted_by(route => -arrival(year.tolls, route, year.harvest))
  route = ranked[1..].max_by(it => it.size) else panic("every map offers a choice")
  chosen = [Trip { load: year.harvest, route }]
  go_through(tab, route.map(village => country.name(village)))
  sold = arrival(year.tolls, route, year.harvest)
  expect tab.texts(css(".forecast li > span")) == account(country, year, chosen)
  expect text_of(tab, ".news") == "Forecast: {sold} of {year.harvest}"
  tab.click("Send the harvest")
  watch(tab, country, year, chosen)

  better = ranked.count(other => arrival(year.tolls, other, year.harvest) > sold)
  margin = arrival(year.tolls, ranked[0], year.harvest) - sold
  best = best_plan(high_roads(country.roads()), year.tolls, year.harvest) else panic("no plan")
  most = best.sum(trip => arrival(year.tolls, trip.route, trip.load))
  expect text_of(tab, ".score") == "{sold} of {year.harvest} reached the market"
  expect text_of(tab, ".standing")
    == "That’s {onions(most - sold)} short of the best plan, which brings {most}."
  expect text_of(tab, ".ranking")
    == "{better} of the {ranked.size} open routes would have brought more of this load, the best by {onions(margin)}."
  expect tab.texts(css(".chosen li > span")) == account(country, year, chosen)
  expect tab.texts(css(".best li > span")) == account(country, year, best)
  expect text_of(tab, ".news").starts_with("You sold {onions(sold)},")
  expect_drawn(tab, ".leg", country, chosen)
  expect_drawn(tab, ".best-leg", country, best)

  tab.click("Watch the best plan")
  watch(tab, country, year, best)
}

test "every map's harvest shows every deduction, in its first year and in the next" {
  set_time_limit(120s)
  region = each(Region.all)
  country = region.country()
  tab = open_tab("/")
  tab.set_frame_rate(4)
  tab.click(country.title)
  play_year(tab, country, region.first_year())
  tab.click("Play again with new tolls")
  play_year(tab, country, drawn_year(region, 2))
}

fn stop_by_stop(country: Country, tolls: [Toll], trip: Trip) -> Text {
  deductions(tolls, trip.route, trip.load)
    .map(step => "{country.name(step.village)} {step.brought} − {step.taken} = {step.left}")
    .join(" ")
}

test "every map's trials show what the true tolls leave, and fit those tolls once they're named" {
  set_time_limit(120s)
  region = each(Region.all)
  country = region.country()
  tolls = region.first_year().tolls
  tab = open_tab("/")
  tab.click(country.title)

  // The routes run from the shortest to the longest.
  routes = all_routes(country.roads()).sorted_by(route => route.size)
  loads: List<Load> = [1, 2, 59, 60, 97, 119, 120]
  var rows = List<Text>()
  for i, load in loads {
    route = routes[i * (routes.size - 1) / (loads.size - 1)]
    if i > 0 { tab.click("Clear route") }
    go_through(tab, route.map(village => country.name(village)))
    send(tab, [load])

    (way, arrived) =
      (route.map(village => country.name(village)).join(" → "), arrival(tolls, route, load))
    expect text_of(tab, ".news") == "You sent {load} by {way}, and {arrived} arrived."
    row = "{i + 1} {way} {load} {arrived} {load - arrived} ✓ fit"
    rows = [row, stop_by_stop(country, tolls, Trip { load, route })] + rows
  }

  name_all(tab, country, tolls)
  expect tab.texts(css(".ledger tbody tr")) == rows
}
