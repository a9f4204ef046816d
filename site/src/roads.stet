// The roads of a map, and the routes that a cart can take along them.

// A village is known by its position in its map's list.
pub type Village = Size

pub type Place = farm | village(Village) | market

// A road runs both ways. A low one crosses the marsh, and is flooded at harvest time.
pub data Road { from: Place, to: Place, is_low: Bool = false }

// The villages that a cart calls at, in order. It sets out from the farm, and ends at the market.
pub type Route = List<Village>

pub fn high_roads(roads: [Road]) -> List<Road> {
  claim every road: Road { result.has(road) == (roads.has(road) and not road.is_low) }

  roads.filter(road => not road.is_low)
}

pub fn Road.joins(self, a: Place, b: Place) -> Bool {
  (@from == a and @to == b) or (@from == b and @to == a)
}

pub fn are_joined(roads: [Road], a: Place, b: Place) -> Bool { roads.any(road => road.joins(a, b)) }

// Where the cart stands after these stops.
pub fn end_of(stops: [Village]) -> Place {
  if stops.last() is some(village) { :village(village) } else { :farm }
}

// Whether the cart can go on to this village next. It never calls at one twice.
pub fn can_go_on(roads: [Road], stops: [Village], next: Village) -> Bool {
  not stops.has(next) and are_joined(roads, end_of(stops), :village(next))
}

// Whether the cart can make these stops, though they may not bring it to the market.
pub fn can_drive(roads: [Road], stops: [Village]) -> Bool {
  claim result == every i in 0..stops.size { can_go_on(roads, stops[..i], stops[i]) }

  for i, village in stops {
    if not can_go_on(roads, stops[..i], village) { return false }
  }

  true
}

// What counts as a route, in the player's terms. It shares no helper with the code, so that a slip
// in one can't change the rule too.
spec fn leads_to_market(roads: [Road], stops: [Village]) -> Bool {
  if stops.is_empty() { return has_road(roads, :farm, :market) }

  has_road(roads, :farm, :village(stops[0]))
    and every i in 1..stops.size { has_road(roads, :village(stops[i - 1]), :village(stops[i])) }
    and has_road(roads, :village(stops[stops.size - 1]), :market)
    and has_no_repeats(stops)
}

spec fn has_road(roads: [Road], a: Place, b: Place) -> Bool {
  any road in roads {
    (road.from, road.to) == (a, b) or (road.to, road.from) == (a, b)
  }
}

pub spec fn has_no_repeats<T: Equal>(items: [T]) -> Bool {
  every later in 0..items.size {
    every earlier in 0..later { items[earlier] != items[later] }
  }
}

pub fn is_route(roads: [Road], stops: [Village]) -> Bool {
  claim result == leads_to_market(roads, stops)

  can_drive(roads, stops) and are_joined(roads, end_of(stops), :market)
}

// The villages that the cart can go on to.
pub fn next_stops(roads: [Road], stops: [Village]) -> List<Village> {
  claim every village: Village { result.has(village) == can_go_on(roads, stops, village) }
  claim has_no_repeats(result)

  here = end_of(stops)
  var found = List<Village>()
  for road in roads {
    there = if road.from == here { road.to } else if road.to == here { road.from } else { continue }
    :village(village) = there else continue
    if not stops.has(village) and not found.has(village) { found.push(village) }
  }

  found
}

// Every way from the farm to the market, once each.
pub fn all_routes(roads: [Road]) -> List<Route> {
  claim every route in result { is_route(roads, route) }
  claim every route: Route {
    if is_route(roads, route) { result.has(route) }
  }

  claim has_no_repeats(result)

  routes_from(roads, [])
}

spec fn begins_with(route: [Village], start: [Village]) -> Bool {
  start.size <= route.size and route[..start.size] == start
}

fn routes_from(roads: [Road], start: Route) -> List<Route> {
  proved require can_drive(roads, start)
  claim every route in result { is_route(roads, route) and begins_with(route, start) }
  claim every route: Route {
    if is_route(roads, route) and begins_with(route, start) { result.has(route) }
  }

  claim has_no_repeats(result)

  var found = List<Route>()
  if are_joined(roads, end_of(start), :market) { found.push(start) }
  choices = next_stops(roads, start)
  for i, village in choices {
    // Each route is found already, or else it goes on by one of the choices that are left.
    invariant every route: Route {
      if is_route(roads, route) and begins_with(route, start) {
        found.has(route) or (route.size > start.size and choices[i..].has(route[start.size]))
      }
    }

    // No route that's found goes on by one of those choices, so none is found twice.
    invariant every route in found {
      route.size == start.size or not choices[i..].has(route[start.size])
    }

    found.append(routes_from(roads, copy start + [village]))
  }

  found
}
