// How the harvest turned out: the player's plan beside the best one.
import ./haul { all_arrivals, arrival }
import ./plan {
  Plan, Receipt, Trip, are_complete, best_plan, comes_no_later, is_plan, plan_of, receipts, sold,
  sold_is_total_arrival, total_arrival_spec,
}
import ./roads { Road, Route, all_routes, is_route }
import ./toll { Load, Toll }

pub data Outcome {
  chosen: List<Receipt>,
  best: List<Receipt>,
  // For each chosen cart, what would have arrived of its load by each of the open routes.
  arrivals: List<List<Load>>,
}

pub fn Outcome.shortfall(self) -> Int { sold(@best) - sold(@chosen) }

// How many open routes would have brought more of this cart's load.
pub fn Outcome.better_routes(self, cart: Size) -> Int {
  @arrivals[cart].count(arrived => arrived > @chosen[cart].arrived)
}

pub fn Outcome.has_best_routes(self) -> Bool {
  require @arrivals.size == @chosen.size
  claim result == every cart, receipt in @chosen {
    every arrived in @arrivals[cart] { arrived <= receipt.arrived }
  }

  every cart in 0..@chosen.size { @better_routes(cart) == 0 }
}

// This would give away the best plan, so package.stet keeps it from the views.
pub fn judge(roads: [Road], tolls: [Toll], harvest: Load, plan: [Trip]) -> Outcome? {
  proved require 1 <= plan.size <= 2 and plan.sum(trip => trip.load) == harvest
  claim if is_plan(roads, harvest, plan) { result is not none }

  // The player can watch every deduction, of both plans.
  claim if result is some(outcome) {
    are_complete(outcome.chosen, tolls, plan)
      and is_plan(roads, harvest, plan_of(outcome.best))
      and are_complete(outcome.best, tolls, plan_of(outcome.best))
  }

  // Every onion of the harvest leaves in one cart, and is either taken or reaches the market.
  claim if result is some(outcome) {
    is_all_there(outcome.chosen, harvest) and is_all_there(outcome.best, harvest)
  }

  // Each cart is ranked among all the open routes, with each counted once.
  claim if result is some(outcome) {
    routes = all_routes(roads)
    outcome.arrivals.size == outcome.chosen.size and every cart, receipt in outcome.chosen {
      outcome.arrivals[cart].size == routes.size and every i, route in routes {
        outcome.arrivals[cart][i] == arrival(tolls, route, receipt.trip.load)
      }
    }
  }

  // The player is told that no route does better just when that's so.
  claim if result is some(outcome) {
    outcome.has_best_routes() == every cart in outcome.chosen {
      every other: Route {
        if is_route(roads, other) { arrival(tolls, other, cart.trip.load) <= cart.arrived }
      }
    }
  }

  // Nobody is shown a "best" plan that another would have beaten, or that should give way on a tie.
  claim every other: Plan {
    if result is some(outcome) and is_plan(roads, harvest, other) {
      total_arrival_spec(tolls, other) <= sold(outcome.best)
        and (total_arrival_spec(tolls, other) < sold(outcome.best)
          or comes_no_later(plan_of(outcome.best), other))
    }
  }

  // The shortfall is what the best plan would have added.
  claim if result is some(outcome) {
    outcome.shortfall()
      == total_arrival_spec(tolls, plan_of(outcome.best)) - total_arrival_spec(tolls, plan)
  }

  best = try best_plan(roads, tolls, harvest)
  found = Outcome {
    chosen: receipts(tolls, plan),
    best: receipts(tolls, best),
    arrivals: plan.map(trip => all_arrivals(roads, tolls, trip.load)),
  }

  prove plan_of(found.best) == best
  proof sold_is_total_arrival(found.best, tolls, best)
  proof sold_is_total_arrival(found.chosen, tolls, plan)
  prove every cart, receipt in found.chosen {
    every other: Route {
      if is_route(roads, other) {
        found.arrivals[cart].has(arrival(tolls, other, receipt.trip.load))
      }
    }
  }

  found
}

spec fn is_all_there(carts: [Receipt], harvest: Load) -> Bool {
  carts.sum(cart => cart.trip.load) == harvest
    and carts.sum(cart => cart.steps.sum(step => step.taken)) + sold(carts) == harvest
}
