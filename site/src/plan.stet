// How the harvest is shared among the carts, and the search for the best way.
import json { Json }
import ./haul { Deduction, arrival, best_route, deductions }
import ./roads { Road, Route, all_routes, is_route }
import ./toll { Load, Toll }

// One cart's part in the harvest.
pub data Trip { load: Load, route: Route }
Trip is Json

// The carts, in the order that they leave.
pub type Plan = List<Trip>

// Whether the plan puts every onion in one of its one or two carts, and each has a way to market.
pub fn is_plan(roads: [Road], harvest: Load, plan: [Trip]) -> Bool {
  claim result
    == (1 <= plan.size <= 2
      and plan.sum(trip => trip.load) == harvest
      and every trip in plan { trip.load >= 1 and is_route(roads, trip.route) })

  match plan {
    [only] => only.load == harvest and can_leave(roads, only)
    [first, second] =>
      first.load + second.load == harvest and can_leave(roads, first) and can_leave(roads, second)
    else => false
  }
}

fn can_leave(roads: [Road], trip: Trip) -> Bool { trip.load >= 1 and is_route(roads, trip.route) }

// Each cart pays every toll on its own load, whatever the other has paid.
pub spec fn brought(tolls: [Toll], plan: [Trip]) -> Int {
  match plan {
    [only] => arrival(tolls, only.route, only.load)
    [first, second] =>
      arrival(tolls, first.route, first.load) + arrival(tolls, second.route, second.load)
    else => 0
  }
}

pub fn total(tolls: [Toll], plan: [Trip]) -> Int {
  require 1 <= plan.size <= 2
  claim result == brought(tolls, plan)

  plan.sum(trip => arrival(tolls, trip.route, trip.load))
}

// Among equals, one cart comes before two, then the fullest first cart, then the fewest stops.
pub spec fn comes_no_later(plan: [Trip], other: [Trip]) -> Bool {
  if plan.size != other.size or plan.is_empty() { return plan.size < other.size }
  if plan[0].load != other[0].load { return plan[0].load > other[0].load }

  plan.sum(trip => trip.route.size) <= other.sum(trip => trip.route.size)
}

// It's none only if there's no plan at all.
pub fn best_plan(roads: [Road], tolls: [Toll], harvest: Load) -> Plan? {
  claim if result is some(best) { is_plan(roads, harvest, best) }
  claim every other: Plan {
    if is_plan(roads, harvest, other) {
      result is some(best) and brought(tolls, other) <= brought(tolls, best)
    }
  }

  claim every other: Plan {
    if is_plan(roads, harvest, other)
        and result is some(best)
        and brought(tolls, other) == brought(tolls, best) {
      comes_no_later(best, other)
    }
  }

  if harvest == 0 { return none }
  routes = all_routes(roads)
  var best: Plan = [try best_trip(routes, tolls, harvest)]

  // A plan with the lighter cart first brings the same as its carts swapped, so it's never shown.
  for light in 1..=harvest / 2 {
    plan: Plan = [
      try best_trip(routes, tolls, harvest - light),
      try best_trip(routes, tolls, light),
    ]
    if total(tolls, plan) > total(tolls, best) { best = plan }
  }

  best
}

fn best_trip(routes: [Route], tolls: [Toll], load: Load) -> Trip? {
  Trip { load, route: try best_route(routes, tolls, load) }
}

// One cart's way to market.
pub data Receipt { trip: Trip, steps: List<Deduction>, arrived: Load }

// A receipt has a step for each stop, and accounts for every onion in its cart.
pub spec fn is_complete(receipt: Receipt, tolls: [Toll], trip: Trip) -> Bool {
  Receipt { steps, arrived, .. } = receipt
  receipt.trip == trip
    and arrived == arrival(tolls, trip.route, trip.load)
    and steps.size == trip.route.size
    and steps.sum(step => step.taken) + arrived == trip.load
    and every i, step in steps {
      step.village == trip.route[i]
        and step.brought == (if i == 0 { trip.load } else { steps[i - 1].left })
        and step.village < tolls.size
        and step.taken == tolls[step.village].cut(step.brought)
        and step.left == step.brought - step.taken
    }
}

pub fn receipt(tolls: [Toll], trip: Trip) -> Receipt {
  claim is_complete(result, tolls, trip)

  Receipt {
    trip,
    steps: deductions(tolls, trip.route, trip.load),
    arrived: arrival(tolls, trip.route, trip.load),
  }
}

pub spec fn are_complete(receipts: [Receipt], tolls: [Toll], plan: [Trip]) -> Bool {
  receipts.size == plan.size and every i, trip in plan { is_complete(receipts[i], tolls, trip) }
}

pub fn receipts(tolls: [Toll], plan: [Trip]) -> List<Receipt> {
  claim are_complete(result, tolls, plan)

  plan.map(trip => receipt(tolls, trip))
}

pub spec fn take_alike(ours: [Toll], theirs: [Toll]) -> Bool {
  ours.size == theirs.size and every village, toll in ours { toll.matches(theirs[village]) }
}

pub fn plan_of(carts: [Receipt]) -> Plan { carts.map(cart => cart.trip) }

pub fn sold(carts: [Receipt]) -> Int { carts.sum(cart => cart.arrived) }
