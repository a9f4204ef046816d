// How the harvest is shared among the carts, and the search for the best way.
import json { Json }
import ./haul { arrival, best_route }
import ./roads { Road, Route, all_routes, is_route }
import ./toll { Load, Toll }

// One cart's part in the harvest.
pub data Trip { load: Load, route: Route }
Trip is Json

// The carts, in the order that they leave.
pub type Plan = List<Trip>

// Whether the plan puts every onion in one of its one or two carts, and each has a way to market.
pub fn is_plan(roads: [Road], harvest: Load, plan: [Trip]) -> Bool {
  claim result
    == (1 <= plan.size <= 2
      and plan.sum(trip => trip.load) == harvest
      and every trip in plan { trip.load >= 1 and is_route(roads, trip.route) })

  match plan {
    [only] => only.load == harvest and can_leave(roads, only)
    [first, second] =>
      first.load + second.load == harvest and can_leave(roads, first) and can_leave(roads, second)
    else => false
  }
}

fn can_leave(roads: [Road], trip: Trip) -> Bool { trip.load >= 1 and is_route(roads, trip.route) }

// Each cart pays every toll on its own load, whatever the other has paid.
pub spec fn brought(tolls: [Toll], plan: [Trip]) -> Int {
  match plan {
    [only] => arrival(tolls, only.route, only.load)
    [first, second] =>
      arrival(tolls, first.route, first.load) + arrival(tolls, second.route, second.load)
    else => 0
  }
}

pub fn total(tolls: [Toll], plan: [Trip]) -> Int {
  require 1 <= plan.size <= 2
  claim result == brought(tolls, plan)

  plan.sum(trip => arrival(tolls, trip.route, trip.load))
}

// Among equals, one cart comes before two, then the fullest first cart, then the fewest stops.
pub spec fn comes_no_later(plan: [Trip], other: [Trip]) -> Bool {
  if plan.size != other.size or plan.is_empty() { return plan.size < other.size }
  if plan[0].load != other[0].load { return plan[0].load > other[0].load }

  plan.sum(trip => trip.route.size) <= other.sum(trip => trip.route.size)
}

// It's none only if there's no plan at all.
pub fn best_plan(roads: [Road], tolls: [Toll], harvest: Load) -> Plan? {
  claim if result is some(best) { is_plan(roads, harvest, best) }
  claim every other: Plan {
    if is_plan(roads, harvest, other) {
      result is some(best) and brought(tolls, other) <= brought(tolls, best)
    }
  }

  claim every other: Plan {
    if is_plan(roads, harvest, other)
        and result is some(best)
        and brought(tolls, other) == brought(tolls, best) {
      comes_no_later(best, other)
    }
  }

  if harvest == 0 { return none }
  routes = all_routes(roads)
  var best: Plan = [try best_trip(routes, tolls, harvest)]

  // A plan with the lighter cart first brings the same as its carts swapped, so it's never shown.
  for light in 1..=harvest / 2 {
    plan: Plan = [
      try best_trip(routes, tolls, harvest - light),
      try best_trip(routes, tolls, light),
    ]
    if total(tolls, plan) > total(tolls, best) { best = plan }
  }

  best
}

fn best_trip(routes: [Route], tolls: [Toll], load: Load) -> Trip? {
  Trip { load, route: try best_route(routes, tolls, load) }
}
