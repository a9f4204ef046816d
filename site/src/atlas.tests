import ./fixtures { drawn_year }
import ./roads { all_routes, high_roads }
import ./toll { Toll }
import ./year { is_good_puzzle }

// The page's rules promise this.
fn has_round_limit(toll: Toll) -> Bool {
  match toll {
    :above(limit) | :heavy(_, limit) => limit % 5 == 0
    else => true
  }
}

test "every first year is a good puzzle" {
  region = each(Region.all)
  country = region.country()
  expect region.first_year().tolls.size == country.sites.size
  expect region.first_year().tolls.all(has_round_limit)
  expect is_good_puzzle(country.roads(), region.first_year())
}

test "every map has later years, which differ from one to the next" {
  set_time_limit(120s)
  region = each(Region.all)
  country = region.country()
  var last = region.first_year()
  for number in 2..12 {
    year = drawn_year(region, number)
    expect year.number == number and year.tolls.size == country.sites.size
    expect year.tolls != last.tolls
    expect year.tolls.all(has_round_limit)
    last = year
  }
}

test "each village of the moor has a toll of its own in the fourth year" {
  tolls = drawn_year(:moor, 4).tolls
  for toll in tolls { expect tolls.count(other => other.matches(toll)) == 1 }
}

// The proofs take each map's roads as they're given.
test "each map's roads join its own places, and the harvest can pass through every village" {
  country = each(Region.all).country()
  villages = List.filled_by(country.sites.size, i => Place.village(i))
  places = villages + [Place.farm, Place.market]
  expect country.roads().all(road => places.has(road.from) and places.has(road.to))
  expect country.roads().any(road => road.is_low)

  routes = all_routes(high_roads(country.roads()))
  for village in 0..country.sites.size { expect routes.any(route => route.has(village)) }
}
