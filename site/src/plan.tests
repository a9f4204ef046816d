import ./atlas { Region }
import ./fixtures { drawn_year }
import ./roads { Village, high_roads }
import ./year { Year }

fn harvest_roads(region: Region) -> List<Road> { high_roads(region.country().roads()) }

fn first_best(region: Region) -> Plan? {
  year = region.first_year()
  best_plan(harvest_roads(region), year.tolls, year.harvest)
}

fn trip(load: Load, route: Route) -> Trip { Trip { load, route } }

test "a plan has one cart or two, which hold the whole harvest and each have a route" {
  roads = harvest_roads(:vale)
  expect is_plan(roads, 72, [trip(72, [1, 2])])
  expect is_plan(roads, 72, [trip(1, [1, 2]), trip(71, [1, 2])])
  expect not is_plan(roads, 72, [])
  expect not is_plan(roads, 72, [trip(71, [1, 2])])
  expect not is_plan(roads, 72, [trip(72, [1, 2]), trip(0, [1, 2])])
  expect not is_plan(roads, 72, [trip(37, [1, 2]), trip(36, [1, 2])])
  expect not is_plan(roads, 72, [trip(36, [1, 2]), trip(36, [1])])
  expect not is_plan(roads, 72, List.filled(3, trip(24, [1, 2])))
}

test "in their first years, the vale, the fen and the marches each have a best plan of two carts" {
  expect first_best(:vale) == some([trip(50, [1, 2]), trip(22, [1, 2])])
  expect first_best(:fen) == some([trip(85, [1, 3]), trip(14, [1, 2])])
  expect first_best(:marches) == some([trip(81, [1, 2, 3, 5]), trip(39, [1, 2, 3, 5])])
}

test "among equal plans, one cart comes first, then the fullest first cart, then the fewest stops" {
  roads = harvest_roads(:vale)
  free = Toll.above(119)
  expect best_plan(roads, [:flat(1), free, free], 72) == some([trip(72, [1, 2])])
  expect best_plan(roads, [free, free, :above(40)], 72)?.map(it => (it.load, it.route.size))
    == some([(40, 2), (32, 2)])
}

test "there's no plan without an onion, or without a road to market" {
  tolls = Region.vale.first_year().tolls
  expect best_plan(harvest_roads(:vale), tolls, 0) is none
  expect best_plan([], tolls, 72) is none
  expect best_plan(harvest_roads(:vale), tolls, 1)?.size == 1
}

// The lower, the sooner a plan is shown. This is written from README.md, apart from the search.
fn rank(tolls: [Toll], plan: [Trip]) -> (Int, Int, Int, Int) {
  var sold = 0, stops = 0
  for cart in plan {
    var left = cart.load
    for village in cart.route { left -= tolls[village].cut(left) }
    sold += left
    stops += cart.route.size
  }

  (-sold, plan.size, -plan[0].load, stops)
}

fn expect_best_of_all(roads: [Road], tolls: [Toll], harvest: Load) {
  best = best_plan(roads, tolls, harvest) else panic("every map has a way to market")
  expect is_plan(roads, harvest, best)
  routes = all_routes(roads)
  var lowest = rank(tolls, [trip(harvest, routes[0])])
  for route in routes {
    lowest = min(lowest, rank(tolls, [trip(harvest, route)]))
    for load in 1..harvest {
      for other in routes {
        lowest = min(lowest, rank(tolls, [trip(load, route), trip(harvest - load, other)]))
      }
    }
  }

  expect rank(tolls, best) == lowest
}

test "the search agrees with trying every split and pair of routes, on every map" {
  set_time_limit(120s)
  region = each(Region.all)
  for year in [region.first_year(), drawn_year(region, 2)] {
    expect_best_of_all(harvest_roads(region), year.tolls, year.harvest)
  }
}

test "the search agrees with trying every plan, under any tolls" (
  a: Toll,
  b: Toll,
  c: Toll,
  harvest: Load,
) {
  if harvest > 0 { expect_best_of_all(harvest_roads(:vale), [a, b, c], harvest) }
}

// The first loads with which some pair of routes brings at least this many.
fn splits_that_reach(region: Region, year: Year, target: Int) -> List<Int> {
  routes = all_routes(harvest_roads(region))
  var loads = List<Int>()
  for load in 1..year.harvest {
    reaches = routes.any(first => routes.any(second => {
      total_arrival(year.tolls, [trip(load, first), trip(year.harvest - load, second)]) >= target
    }))

    if reaches { loads.push(load) }
  }

  loads
}

test "only one split brings 85 in the fen, and none brings 65 in the vale's fourth year" {
  expect splits_that_reach(:fen, Region.fen.first_year(), 85) == [14, 85]
  expect splits_that_reach(:vale, drawn_year(:vale, 4), 65).is_empty()
}
