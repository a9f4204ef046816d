// What becomes of a load on its way to market. Throughout, `tolls` has one toll for each village.
import ./roads { Road, Route, Village, all_routes }
import ./toll { Load, Toll }

// What happened at one village's gate.
pub data Deduction { village: Village, brought: Load, taken: Load, left: Load }

// Each village takes its cut of what the one before it left.
pub spec fn left_after(tolls: [Toll], stops: [Village], load: Load) -> Load {
  require every village in stops { village < tolls.size }
  claim result <= load

  last = stops.last() else return load
  brought = left_after(tolls, stops[..stops.size - 1], load)
  brought - tolls[last].cut(brought)
}

// How many onions are still on the cart after these stops.
pub fn arrival(tolls: [Toll], stops: [Village], load: Load) -> Load {
  claim result == left_after(tolls, stops, load)
  claim result <= load
  claim every village in stops { village < tolls.size }

  var left = load
  for village in stops { left -= tolls[village].cut(left) }

  left
}

pub fn deductions(tolls: [Toll], route: [Village], load: Load) -> List<Deduction> {
  claim result.size == route.size
  claim every i, step in result {
    step.village == route[i]
      and step.brought == left_after(tolls, route[..i], load)
      and step.taken == tolls[route[i]].cut(step.brought)
      and step.left == step.brought - step.taken
  }

  // No onion appears or goes missing on the way.
  claim result.sum(step => step.taken) + left_after(tolls, route, load) == load

  var steps = List<Deduction>(), brought = load
  for village in route {
    taken = tolls[village].cut(brought)
    steps.push(Deduction { village, brought, taken, left: brought - taken })
    brought -= taken
  }

  steps
}

pub spec fn take_alike(ours: [Toll], theirs: [Toll]) -> Bool {
  ours.size == theirs.size and every village, toll in ours { toll.matches(theirs[village]) }
}

// What would arrive by each route, in the order of `all_routes`.
pub fn all_arrivals(roads: [Road], tolls: [Toll], load: Load) -> List<Load> {
  claim result.size == all_routes(roads).size
  claim every i, route in all_routes(roads) { result[i] == arrival(tolls, route, load) }

  var arrivals = List<Load>()
  for route in all_routes(roads) { arrivals.push(arrival(tolls, route, load)) }

  arrivals
}

// The route on which the most onions arrive, and of those, one with the fewest stops.
pub fn best_route(routes: [Route], tolls: [Toll], load: Load) -> Route? {
  claim if result is some(best) { routes.has(best) }
  claim every other in routes {
    result is some(best)
      and arrival(tolls, other, load) <= arrival(tolls, best, load)
      and (arrival(tolls, other, load) < arrival(tolls, best, load) or best.size <= other.size)
  }

  routes.max_by(route => (arrival(tolls, route, load), -route.size))
}
