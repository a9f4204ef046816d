// Whether the tolls on a map can be worked out from nothing but what arrives.
import ./haul { arrival }
import ./roads { Road, Route, Village, all_routes }
import ./suspects { all_tolls }
import ./toll { Toll, cart_capacity }

// A route that can settle the toll of one more village.
pub data Lead { village: Village, route: Route }

// Whether no load on this route would show that the village's toll had been swapped for `suspect`.
fn can_pass_for(tolls: [Toll], lead: Lead, suspect: Toll) -> Bool {
  var swapped: List<Toll> = copy tolls
  swapped[lead.village] = suspect

  // Most suspects give themselves away on a full cart, so that goes first.
  for load in reverse 1..=cart_capacity {
    if arrival(swapped, lead.route, load) != arrival(tolls, lead.route, load) { return false }
  }

  true
}

// Whether someone who knows the route's other tolls can rule out every wrong answer.
fn is_telling(tolls: [Toll], lead: Lead) -> Bool {
  claim result == every suspect: Toll {
    if can_pass_for(tolls, lead, suspect) { suspect.matches(tolls[lead.village]) }
  }

  all_tolls()
    .all(suspect => not can_pass_for(tolls, lead, suspect) or suspect.matches(tolls[lead.village]))
}

// The shortest route that has just one unknown toll, and can settle it.
pub fn next_lead(roads: [Road], tolls: [Toll], known: [Village]) -> Lead? {
  for route in all_routes(roads).sorted_by(route => route.size) {
    [village] = route.filter(stop => not known.has(stop)) else continue
    lead = Lead { village, route: copy route }
    if is_telling(tolls, lead) { return lead }
  }

  none
}

// Whether all the tolls can be settled, one after another, without a guess.
pub fn are_deducible(roads: [Road], tolls: [Toll]) -> Bool {
  var known = List<Village>()
  while next_lead(roads, tolls, known) is some(lead) { known.push(lead.village) }

  known.size == tolls.size
}
