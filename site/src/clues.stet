// Whether the tolls on a map can be worked out from nothing but what arrives.
import ./haul { arrival, left_after }
import ./roads { Road, Route, Village, all_routes, has_no_repeats, is_route }
import ./suspects { all_tolls }
import ./toll { Load, Toll, cart_capacity }

// A route on which to work out the toll of one more village.
pub data Lead { village: Village, route: Route }

// Whether every load on the route would arrive the same, whichever of the two was the toll.
pub spec fn arrive_alike(tolls: [Toll], lead: Lead, a: Toll, b: Toll) -> Bool {
  lead.village < tolls.size
    and every stop in lead.route { stop < tolls.size }
    and every load: Load {
      left_after(tolls.with_item_at(lead.village, a), lead.route, load)
        == left_after(tolls.with_item_at(lead.village, b), lead.route, load)
    }
}

// Whether no load on this route would show that the village's toll had been swapped for `suspect`.
fn can_pass_for(tolls: [Toll], lead: Lead, suspect: Toll) -> Bool {
  require lead.village < tolls.size
  claim result == arrive_alike(tolls, lead, suspect, tolls[lead.village])

  var swapped: List<Toll> = copy tolls
  swapped[lead.village] = suspect

  // Most suspects give themselves away on a full cart, so that goes first.
  for load in reverse 1..=cart_capacity {
    if arrival(swapped, lead.route, load) != arrival(tolls, lead.route, load) { return false }
  }

  // An empty cart needs no trial.
  prove left_after(swapped, lead.route, 0) == 0 and left_after(tolls, lead.route, 0) == 0
  true
}

// Whether someone who knows the route's other tolls can rule out every wrong answer.
pub fn is_telling(tolls: [Toll], lead: Lead) -> Bool {
  require lead.village < tolls.size
  claim result == every suspect: Toll {
    if arrive_alike(tolls, lead, suspect, tolls[lead.village]) {
      suspect.matches(tolls[lead.village])
    }
  }

  all_tolls()
    .all(suspect => not can_pass_for(tolls, lead, suspect) or suspect.matches(tolls[lead.village]))
}

// Whether the lead's village is the one unknown on its route, and trials there can settle its toll.
pub spec fn is_lead(roads: [Road], tolls: [Toll], known: [Village], lead: Lead) -> Bool {
  is_route(roads, lead.route)
    and lead.village < tolls.size
    and lead.route.has(lead.village)
    and every stop in lead.route { known.has(stop) == (stop != lead.village) }
    and is_telling(tolls, lead)
}

pub spec fn has_lead(roads: [Road], tolls: [Toll], known: [Village]) -> Bool {
  any lead: Lead { is_lead(roads, tolls, known, lead) }
}

pub fn shortest_first(roads: [Road]) -> List<Route> {
  all_routes(roads).sorted_by(route => route.size)
}

// The shortest route that has just one unknown toll, and can settle it.
fn next_lead(roads: [Road], tolls: [Toll], known: [Village]) -> Lead? {
  claim if result is some(lead) { is_lead(roads, tolls, known, lead) }
  claim every other: Lead {
    if is_lead(roads, tolls, known, other) {
      result is some(lead) and lead.route.size <= other.route.size
    }
  }

  routes = shortest_first(roads)
  for at, route in routes {
    invariant every other: Lead {
      if is_lead(roads, tolls, known, other) {
        routes.has(other.route) and not routes[..at].has(other.route)
      }
    }

    prove every other: Lead {
      if is_lead(roads, tolls, known, other) and other.route == route {
        route.filter(stop => not known.has(stop)) == [other.village]
      }
    } by {
      one_unknown(route, known, other.village)
    }

    [village] = route.filter(stop => not known.has(stop)) else continue
    lead = Lead { village, route: copy route }
    if is_telling(tolls, lead) { return lead }
  }

  none
}

proof fn one_unknown(stops: [Village], known: [Village], village: Village) {
  require has_no_repeats(stops), every stop in stops { known.has(stop) == (stop != village) }
  claim stops.filter(stop => not known.has(stop)) == if stops.has(village) { [village] } else { [] }

  if not stops.is_empty() { one_unknown(stops[..stops.size - 1], known, village) }
}

// Whether all the tolls can be settled, one after another, without a guess.
pub fn are_deducible(roads: [Road], tolls: [Toll]) -> Bool {
  // Nobody is ever stuck, whichever tolls they've named so far.
  claim every named: List<Village> {
    if result and any village in 0..tolls.size { not named.has(village) } {
      has_lead(roads, tolls, named)
    }
  }

  var known = List<Village>()
  while next_lead(roads, tolls, known) is some(lead) {
    invariant every named: List<Village> {
      if any village in known { not named.has(village) } { has_lead(roads, tolls, named) }
    }

    // This lead serves any player who has named all the villages before it, but not its own.
    prove every named: List<Village> {
      if known.all(village => named.has(village)) and not named.has(lead.village) {
        is_lead(roads, tolls, named, lead)
      }
    }

    known.push(lead.village)
  }

  proof pigeonhole_in_range(known, village => village, 0, tolls.size)
  known.size == tolls.size
}
