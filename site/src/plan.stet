// How the harvest is shared among the carts, and the search for the best way.
import json { Json }
import ./haul { Deduction, arrival, best_route, deductions, left_after, take_alike }
import ./roads { Road, Route, all_routes, is_route }
import ./toll { Load, Toll }

// One cart's part in the harvest.
pub data Trip { load: Load, route: Route }
Trip is Json

// The carts, in the order that they leave.
pub type Plan = List<Trip>

// Whether the plan puts every onion in one of its one or two carts, and each has a way to market.
pub fn is_plan(roads: [Road], harvest: Load, plan: [Trip]) -> Bool {
  claim result
    == (1 <= plan.size <= 2
      and plan.sum(trip => trip.load) == harvest
      and every trip in plan { trip.load >= 1 and is_route(roads, trip.route) })

  match plan {
    [only] => only.load == harvest and can_leave(roads, only)
    [first, second] =>
      first.load + second.load == harvest and can_leave(roads, first) and can_leave(roads, second)
    else => false
  }
}

fn can_leave(roads: [Road], trip: Trip) -> Bool { trip.load >= 1 and is_route(roads, trip.route) }

// What reaches the market. Each cart pays every toll on its own load, whatever the other has paid.
pub spec fn total_arrival_spec(tolls: [Toll], plan: [Trip]) -> Int {
  match plan {
    [only] => trip_arrival(tolls, only)
    [first, second] => trip_arrival(tolls, first) + trip_arrival(tolls, second)
    else => 0
  }
}

spec fn trip_arrival(tolls: [Toll], trip: Trip) -> Int {
  is_on_map = every stop in trip.route { stop < tolls.size }
  if is_on_map { left_after(tolls, trip.route, trip.load) } else { 0 }
}

fn total_arrival(tolls: [Toll], plan: [Trip]) -> Int {
  require 1 <= plan.size <= 2
  claim result == total_arrival_spec(tolls, plan)

  plan.sum(trip => arrival(tolls, trip.route, trip.load))
}

// Among equals, one cart comes before two, then the fullest first cart, then the fewest stops.
pub spec fn comes_no_later(plan: [Trip], other: [Trip]) -> Bool {
  if plan.size != other.size or plan.is_empty() { return plan.size < other.size }
  if plan[0].load != other[0].load { return plan[0].load > other[0].load }

  plan.sum(trip => trip.route.size) <= other.sum(trip => trip.route.size)
}

// It's none only if there's no plan at all.
pub fn best_plan(roads: [Road], tolls: [Toll], harvest: Load) -> Plan? {
  claim if result is some(best) { is_plan(roads, harvest, best) }
  claim every other: Plan {
    if is_plan(roads, harvest, other) {
      result is some(best) and total_arrival_spec(tolls, other) <= total_arrival_spec(tolls, best)
    }
  }

  claim every other: Plan {
    if is_plan(roads, harvest, other)
        and result is some(best)
        and total_arrival_spec(tolls, other) == total_arrival_spec(tolls, best) {
      comes_no_later(best, other)
    }
  }

  if harvest == 0 { return none }
  routes = all_routes(roads)
  var best: Plan = [try best_trip(routes, tolls, harvest)]

  // A plan with the lighter cart first brings the same as its carts swapped, so it's never shown.
  for light in 1..=harvest / 2 {
    invariant is_plan(roads, harvest, best) and lighter_load(best) < light
    invariant best[0].load == harvest - lighter_load(best)
    invariant every other: Plan {
      if is_plan(roads, harvest, other) and lighter_load(other) < light {
        is_ahead(tolls, best, other)
      }
    }

    plan: Plan = [
      try best_trip(routes, tolls, harvest - light),
      try best_trip(routes, tolls, light),
    ]
    prove every other: Plan {
      if is_plan(roads, harvest, other) and lighter_load(other) == light {
        is_ahead(tolls, plan, other)
      }
    }

    if total_arrival(tolls, plan) > total_arrival(tolls, best) { best = plan }
  }

  best
}

// With one cart, it's the load of the one that stays at home.
spec fn lighter_load(plan: [Trip]) -> Int {
  if plan is [first, second] { min(first.load, second.load) } else { 0 }
}

spec fn is_ahead(tolls: [Toll], plan: [Trip], other: [Trip]) -> Bool {
  total_arrival_spec(tolls, other) < total_arrival_spec(tolls, plan)
    or (total_arrival_spec(tolls, other) == total_arrival_spec(tolls, plan)
      and comes_no_later(plan, other))
}

fn best_trip(routes: [Route], tolls: [Toll], load: Load) -> Trip? {
  Trip { load, route: try best_route(routes, tolls, load) }
}

// One cart's way to market.
pub data Receipt { trip: Trip, steps: List<Deduction>, arrived: Load }

// A receipt has a step for each stop, and accounts for every onion in its cart.
pub spec fn is_complete(receipt: Receipt, tolls: [Toll], trip: Trip) -> Bool {
  Receipt { steps, arrived, .. } = receipt
  receipt.trip == trip
    and every stop in trip.route { stop < tolls.size }
    and arrived == left_after(tolls, trip.route, trip.load)
    and steps.size == trip.route.size
    and steps.sum(step => step.taken) + arrived == trip.load
    and every i, step in steps {
      step.village == trip.route[i]
        and step.brought == (if i == 0 { trip.load } else { steps[i - 1].left })
        and step.taken == tolls[step.village].cut(step.brought)
        and step.left == step.brought - step.taken
    }
}

pub fn receipt(tolls: [Toll], trip: Trip) -> Receipt {
  claim is_complete(result, tolls, trip)

  Receipt {
    trip,
    steps: deductions(tolls, trip.route, trip.load),
    arrived: arrival(tolls, trip.route, trip.load),
  }
}

pub spec fn are_complete(receipts: [Receipt], tolls: [Toll], plan: [Trip]) -> Bool {
  receipts.size == plan.size and every i, trip in plan { is_complete(receipts[i], tolls, trip) }
}

pub fn receipts(tolls: [Toll], plan: [Trip]) -> List<Receipt> {
  claim are_complete(result, tolls, plan)

  plan.map(trip => receipt(tolls, trip))
}

// Tolls that match have the same receipts, however they're worded.
pub proof fn same_receipts(carts: [Receipt], ours: [Toll], theirs: [Toll], plan: [Trip]) {
  require take_alike(ours, theirs), are_complete(carts, ours, plan)
  claim are_complete(carts, theirs, plan)
}

pub proof fn only_receipt(a: Receipt, b: Receipt, tolls: [Toll], trip: Trip) {
  require is_complete(a, tolls, trip), is_complete(b, tolls, trip)
  claim a == b

  same_steps(a, b, tolls, trip, a.steps.size)
}

proof fn same_steps(a: Receipt, b: Receipt, tolls: [Toll], trip: Trip, count: Int) {
  require is_complete(a, tolls, trip), is_complete(b, tolls, trip), 0 <= count <= a.steps.size
  claim every i in 0..count { a.steps[i] == b.steps[i] }

  if count > 0 { same_steps(a, b, tolls, trip, count - 1) }
}

pub fn plan_of(carts: [Receipt]) -> Plan { carts.map(cart => cart.trip) }

pub fn sold(carts: [Receipt]) -> Int { carts.sum(cart => cart.arrived) }

pub proof fn sold_is_total_arrival(carts: [Receipt], tolls: [Toll], plan: [Trip]) {
  require are_complete(carts, tolls, plan), 1 <= plan.size <= 2
  claim sold(carts) == total_arrival_spec(tolls, plan)
}
