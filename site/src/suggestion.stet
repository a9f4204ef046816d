// Suggests a route from what the player knows. The code here never sees an unnamed toll. Where a
// claim has `true_tolls`, it's about all that they might be. Its terms are defined in
// suggestion_spec.stet.
import ./clues { passes_for_truth_spec }
import ./evidence { expected_arrival }
import ./knowledge { Note, Trial, named_tolls }
import ./lead { Lead, shortest_first }
import ./roads { Road, Village, is_route }
import ./suggestion_spec {
  can_tell_apart_spec, could_be_true, has_one_unknown, is_dead_end_spec, is_eligible,
  is_suspect_spec, no_wrong_suspect_passes,
}
import ./suspects { all_tolls }
import ./toll { Toll, cart_capacity }

// The shortest route that has just one unknown toll, and that isn't a dead end.
pub fn suggest(roads: [Road], notes: [Note], trials: [Trial]) -> Lead? {
  claim if result is some(lead) { is_eligible(roads, notes, trials, lead) }
  claim every other: Lead {
    if is_eligible(roads, notes, trials, other) {
      result is some(lead) and lead.route.size <= other.route.size
    }
  }

  // While some route could settle a toll, there's always a suggestion, and it's no longer.
  claim every true_tolls: List<Toll> {
    every other: Lead {
      if could_be_true(true_tolls, notes, trials)
          and is_route(roads, other.route)
          and has_one_unknown(notes, other)
          and no_wrong_suspect_passes(true_tolls, notes, trials, other) {
        result is some(lead) and lead.route.size <= other.route.size
      }
    }
  }

  routes = shortest_first(roads)
  for at, route in routes {
    // No route that's eligible, or that could settle a toll, has been passed over.
    invariant every other: Lead {
      if is_eligible(roads, notes, trials, other) {
        routes.has(other.route) and not routes[..at].has(other.route)
      }
    }

    invariant every true_tolls: List<Toll> {
      every other: Lead {
        if could_be_true(true_tolls, notes, trials)
            and is_route(roads, other.route)
            and has_one_unknown(notes, other)
            and no_wrong_suspect_passes(true_tolls, notes, trials, other) {
          routes.has(other.route) and not routes[..at].has(other.route)
        }
      }
    }

    village = route.first_where(stop => notes[stop].named is none) else continue
    if route.any(stop => notes[stop].named is none and stop != village) { continue }
    lead = Lead { village, route: copy route }
    if not is_dead_end(notes, trials, lead) { return lead }
  }

  none
}

// Whether the toll is in doubt, and no load on this route could lessen that.
fn is_dead_end(notes: [Note], trials: [Trial], lead: Lead) -> Bool {
  require lead.village < notes.size
  claim result == is_dead_end_spec(notes, trials, lead)
  claim every true_tolls: List<Toll> {
    if result and could_be_true(true_tolls, notes, trials) and has_one_unknown(notes, lead) {
      not no_wrong_suspect_passes(true_tolls, notes, trials, lead)
    }
  }

  suspects = all_tolls().filter(toll => is_suspect(notes, trials, lead.village, toll))

  // Nothing fits if a save was edited to hold a limit that the Rules don't allow.
  first = suspects.first() else return false
  if suspects.any(other => can_tell_apart(notes, lead, first, other)) { return false }

  prove every toll: Toll {
    suspects.has(toll) == is_suspect_spec(notes, trials, lead.village, toll)
  }

  prove every a in suspects {
    every b in suspects { not can_tell_apart_spec(notes, lead, a, b) }
  }

  // The true toll is among the suspects, so each of them could pass for it.
  prove every true_tolls: List<Toll> {
    if could_be_true(true_tolls, notes, trials) and has_one_unknown(notes, lead) {
      suspects.has(true_tolls[lead.village])
    }
  }

  prove every true_tolls: List<Toll> {
    every other in suspects {
      if could_be_true(true_tolls, notes, trials) and has_one_unknown(notes, lead) {
        passes_for_truth_spec(true_tolls, lead, other)
      }
    }
  }

  not suspects.all(other => other.matches(first))
}

// Whether the Rules, the notes and the trials allow this toll. A trial that met another unknown one
// rules nothing out.
fn is_suspect(notes: [Note], trials: [Trial], village: Village, toll: Toll) -> Bool {
  require village < notes.size
  claim result == is_suspect_spec(notes, trials, village, toll)
  claim every true_tolls: List<Toll> {
    if could_be_true(true_tolls, notes, trials)
        and notes[village].named is none
        and toll == true_tolls[village] {
      result
    }
  }

  if not toll.has_round_limit() or not notes[village].agrees_with(toll) { return false }
  beliefs = beliefs_with(notes, village, toll)
  trials.all(trial => {
    expected = expected_arrival(beliefs, trial.route, trial.sent)
    expected is none or expected == trial.arrived
  })
}

// Whether some load on the route would arrive differently under the two tolls.
fn can_tell_apart(notes: [Note], lead: Lead, a: Toll, b: Toll) -> Bool {
  require lead.village < notes.size
  claim result == can_tell_apart_spec(notes, lead, a, b)

  // Where two tolls can't be told apart, one would pass for the truth if the other were true.
  claim every true_tolls: List<Toll> {
    if not result and could_be_true(true_tolls, notes, []) and has_one_unknown(notes, lead) {
      passes_for_truth_spec(true_tolls.with_item_at(lead.village, b), lead, a)
    }
  }

  (with_a, with_b) = (beliefs_with(notes, lead.village, a), beliefs_with(notes, lead.village, b))
  any load in 0..=cart_capacity {
    expected_arrival(with_a, lead.route, load) != expected_arrival(with_b, lead.route, load)
  }
}

// The named tolls, with this one pencilled in for the village.
fn beliefs_with(notes: [Note], village: Village, toll: Toll) -> List<Toll?> {
  var beliefs = named_tolls(notes)
  beliefs[village] = toll
  beliefs
}
