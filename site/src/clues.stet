// Whether the tolls on a map can be worked out from nothing but what arrives. This sees the true
// tolls, and is for choosing a fair year. What the player is told comes from suggestion.stet.
import ./haul { arrival, left_after }
import ./lead { Lead, shortest_first }
import ./roads { Road, Village, has_no_repeats, is_route }
import ./suspects { all_tolls }
import ./toll { Load, Toll, cart_capacity }

// Whether no load on this route would show that the village's toll had been swapped for `toll`.
fn passes_for_truth(true_tolls: [Toll], lead: Lead, toll: Toll) -> Bool {
  require lead.village < true_tolls.size
  claim result == passes_for_truth_spec(true_tolls, lead, toll)

  var swapped: List<Toll> = copy true_tolls
  swapped[lead.village] = toll

  // Most wrong tolls give themselves away on a full cart, so that goes first.
  for load in reverse 1..=cart_capacity {
    if arrival(swapped, lead.route, load) != arrival(true_tolls, lead.route, load) { return false }
  }

  // An empty cart needs no trial.
  prove left_after(swapped, lead.route, 0) == 0 and left_after(true_tolls, lead.route, 0) == 0
  true
}

pub spec fn passes_for_truth_spec(true_tolls: [Toll], lead: Lead, toll: Toll) -> Bool {
  lead.village < true_tolls.size
    and every stop in lead.route { stop < true_tolls.size }
    and every load: Load {
      left_after(true_tolls.with_item_at(lead.village, toll), lead.route, load)
        == left_after(true_tolls, lead.route, load)
    }
}

// Whether someone who knows the route's other tolls can rule out every wrong answer.
pub fn no_wrong_toll_passes(true_tolls: [Toll], lead: Lead) -> Bool {
  require lead.village < true_tolls.size
  claim result == every toll: Toll {
    if passes_for_truth_spec(true_tolls, lead, toll) { toll.matches(true_tolls[lead.village]) }
  }

  all_tolls().all(
    toll => not passes_for_truth(true_tolls, lead, toll) or toll.matches(true_tolls[lead.village])
  )
}

// Whether the lead's village is the one unknown on its route, and trials there can settle its toll.
pub spec fn is_lead(roads: [Road], true_tolls: [Toll], known: [Village], lead: Lead) -> Bool {
  is_route(roads, lead.route)
    and lead.village < true_tolls.size
    and lead.route.has(lead.village)
    and every stop in lead.route { known.has(stop) == (stop != lead.village) }
    and no_wrong_toll_passes(true_tolls, lead)
}

pub spec fn has_lead(roads: [Road], true_tolls: [Toll], known: [Village]) -> Bool {
  any lead: Lead { is_lead(roads, true_tolls, known, lead) }
}

// The shortest route that has just one unknown toll, and can settle it.
fn next_lead(roads: [Road], true_tolls: [Toll], known: [Village]) -> Lead? {
  claim if result is some(lead) { is_lead(roads, true_tolls, known, lead) }
  claim every other: Lead {
    if is_lead(roads, true_tolls, known, other) {
      result is some(lead) and lead.route.size <= other.route.size
    }
  }

  routes = shortest_first(roads)
  for at, route in routes {
    invariant every other: Lead {
      if is_lead(roads, true_tolls, known, other) {
        routes.has(other.route) and not routes[..at].has(other.route)
      }
    }

    prove every other: Lead {
      if is_lead(roads, true_tolls, known, other) and other.route == route {
        route.filter(stop => not known.has(stop)) == [other.village]
      }
    } by {
      one_unknown(route, known, other.village)
    }

    [village] = route.filter(stop => not known.has(stop)) else continue
    lead = Lead { village, route: copy route }
    if no_wrong_toll_passes(true_tolls, lead) { return lead }
  }

  none
}

proof fn one_unknown(stops: [Village], known: [Village], village: Village) {
  require has_no_repeats(stops), every stop in stops { known.has(stop) == (stop != village) }
  claim stops.filter(stop => not known.has(stop)) == if stops.has(village) { [village] } else { [] }

  if not stops.is_empty() { one_unknown(stops[..stops.size - 1], known, village) }
}

// Whether all the tolls can be settled, one after another, without a guess.
pub fn are_deducible(roads: [Road], true_tolls: [Toll]) -> Bool {
  // Nobody is ever stuck, whichever tolls they've named so far.
  claim every named: List<Village> {
    if result and any village in 0..true_tolls.size { not named.has(village) } {
      has_lead(roads, true_tolls, named)
    }
  }

  var known = List<Village>()
  while next_lead(roads, true_tolls, known) is some(lead) {
    invariant every named: List<Village> {
      if any village in known { not named.has(village) } { has_lead(roads, true_tolls, named) }
    }

    // This lead serves any player who has named all the villages before it, but not its own.
    prove every named: List<Village> {
      if known.all(village => named.has(village)) and not named.has(lead.village) {
        is_lead(roads, true_tolls, named, lead)
      }
    }

    known.push(lead.village)
  }

  proof pigeonhole_in_range(known, village => village, 0, true_tolls.size)
  known.size == true_tolls.size
}
