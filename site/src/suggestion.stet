// Suggests a route from what the player knows. Throughout, `notes` has what they've learned of
// each village, and nothing here sees an unnamed toll.
import ./clues { Lead, arrive_alike, shortest_first }
import ./evidence { expected_arrival }
import ./haul { left_after }
import ./knowledge { Note, Trial, named_tolls, named_tolls_spec }
import ./roads { Road, Route, Village, is_route }
import ./suspects { all_tolls }
import ./toll { Load, Toll, cart_capacity }

// Whether these could be the true tolls, for all that the player knows.
pub spec fn could_be(tolls: [Toll], notes: [Note], trials: [Trial]) -> Bool {
  tolls.size == notes.size
    and every village, note in notes {
      if note.named is some(toll) {
        toll.matches(tolls[village])
      } else {
        tolls[village].has_round_limit() and note.agrees_with_spec(tolls[village])
      }
    }
    and every trial in trials {
      every stop in trial.route { stop < tolls.size }
        and trial.arrived == left_after(tolls, trial.route, trial.sent)
    }
}

// Whether the lead's village is the one unknown on its route.
pub spec fn has_one_unknown(notes: [Note], lead: Lead) -> Bool {
  lead.route.has(lead.village) and every stop in lead.route {
    stop < notes.size and (notes[stop].named is none) == (stop == lead.village)
  }
}

// What would arrive if the village took this toll. It's none if another toll is unknown.
spec fn supposed(notes: [Note], village: Village, toll: Toll, route: Route, load: Load) -> Load? {
  require village < notes.size

  expected_arrival(named_tolls_spec(notes).with_item_at(village, toll), route, load)
}

spec fn is_suspect(notes: [Note], trials: [Trial], village: Village, toll: Toll) -> Bool {
  village < notes.size
    and toll.has_round_limit()
    and notes[village].agrees_with_spec(toll)
    and every trial in trials {
      expected = supposed(notes, village, toll, trial.route, trial.sent)
      expected is none or expected == trial.arrived
    }
}

spec fn can_tell_apart(notes: [Note], lead: Lead, a: Toll, b: Toll) -> Bool {
  lead.village < notes.size and any load: Load {
    supposed(notes, lead.village, a, lead.route, load)
      != supposed(notes, lead.village, b, lead.route, load)
  }
}

// Whether the lead's toll is settled, or some load on its route could tell more.
spec fn is_promising(notes: [Note], trials: [Trial], lead: Lead) -> Bool {
  is_settled = every a: Toll {
    every b: Toll {
      if is_suspect(notes, trials, lead.village, a) and is_suspect(notes, trials, lead.village, b) {
        a.matches(b)
      }
    }
  }

  is_settled or any a: Toll {
    any b: Toll {
      is_suspect(notes, trials, lead.village, a)
        and is_suspect(notes, trials, lead.village, b)
        and can_tell_apart(notes, lead, a, b)
    }
  }
}

// Whether trials on the lead's route could rule out every wrong answer that's still open.
spec fn could_settle(tolls: [Toll], notes: [Note], trials: [Trial], lead: Lead) -> Bool {
  lead.village < tolls.size and every suspect: Toll {
    if is_suspect(notes, trials, lead.village, suspect)
        and arrive_alike(tolls, lead, suspect, tolls[lead.village]) {
      suspect.matches(tolls[lead.village])
    }
  }
}

pub spec fn is_eligible(roads: [Road], notes: [Note], trials: [Trial], lead: Lead) -> Bool {
  is_route(roads, lead.route) and has_one_unknown(notes, lead) and is_promising(notes, trials, lead)
}

// The shortest route that has just one unknown toll, and that isn't a dead end.
pub fn suggest(roads: [Road], notes: [Note], trials: [Trial]) -> Lead? {
  claim if result is some(lead) { is_route(roads, lead.route) and has_one_unknown(notes, lead) }
  claim if result is some(lead) { is_eligible(roads, notes, trials, lead) }
  claim every other: Lead {
    if is_eligible(roads, notes, trials, other) {
      result is some(lead) and lead.route.size <= other.route.size
    }
  }

  // While some route could settle a toll, there's always a suggestion, and it's no longer.
  claim every tolls: List<Toll> {
    every other: Lead {
      if could_be(tolls, notes, trials)
          and is_route(roads, other.route)
          and has_one_unknown(notes, other)
          and could_settle(tolls, notes, trials, other) {
        result is some(lead) and lead.route.size <= other.route.size
      }
    }
  }

  routes = shortest_first(roads)
  for at, route in routes {
    // No route that's eligible, or that could settle a toll, has been passed over.
    invariant every other: Lead {
      if is_eligible(roads, notes, trials, other) {
        routes.has(other.route) and not routes[..at].has(other.route)
      }
    }

    invariant every tolls: List<Toll> {
      every other: Lead {
        if could_be(tolls, notes, trials)
            and is_route(roads, other.route)
            and has_one_unknown(notes, other)
            and could_settle(tolls, notes, trials, other) {
          routes.has(other.route) and not routes[..at].has(other.route)
        }
      }
    }

    village = route.first_where(stop => notes[stop].named is none) else continue
    if route.any(stop => notes[stop].named is none and stop != village) { continue }
    lead = Lead { village, route: copy route }
    if not is_dead_end(notes, trials, lead) { return lead }
  }

  none
}

// Whether the toll is in doubt, and no load on this route could lessen that.
fn is_dead_end(notes: [Note], trials: [Trial], lead: Lead) -> Bool {
  require lead.village < notes.size
  claim result == not is_promising(notes, trials, lead)
  claim every tolls: List<Toll> {
    if result and could_be(tolls, notes, trials) and has_one_unknown(notes, lead) {
      not could_settle(tolls, notes, trials, lead)
    }
  }

  suspects = all_tolls().filter(suspect => is_allowed(notes, trials, lead.village, suspect))

  // Nothing fits if a save was edited to hold a limit that the Rules don't allow.
  first = suspects.first() else return false
  if not suspects.all(other => look_alike(notes, lead, first, other)) { return false }

  prove every toll: Toll {
    suspects.has(toll) == is_suspect(notes, trials, lead.village, toll)
  }

  prove every a in suspects {
    every b in suspects { not can_tell_apart(notes, lead, a, b) }
  }

  // The true toll is among the suspects, so each of them could pass for it.
  prove every tolls: List<Toll> {
    if could_be(tolls, notes, trials) and has_one_unknown(notes, lead) {
      suspects.has(tolls[lead.village]) and arrive_alike(tolls, lead, first, tolls[lead.village])
    }
  }

  prove every tolls: List<Toll> {
    every other in suspects {
      if could_be(tolls, notes, trials) and has_one_unknown(notes, lead) {
        arrive_alike(tolls, lead, first, other)
          and arrive_alike(tolls, lead, other, tolls[lead.village])
      }
    }
  }

  not suspects.all(other => other.matches(first))
}

// Whether the Rules, the notes and the trials allow this toll. A trial that met another unknown one
// rules nothing out.
fn is_allowed(notes: [Note], trials: [Trial], village: Village, suspect: Toll) -> Bool {
  require village < notes.size
  claim result == is_suspect(notes, trials, village, suspect)
  claim every tolls: List<Toll> {
    if could_be(tolls, notes, trials)
        and notes[village].named is none
        and suspect == tolls[village] {
      result
    }
  }

  if not suspect.has_round_limit() or not notes[village].agrees_with(suspect) { return false }
  beliefs = suppose(notes, village, suspect)
  trials.all(trial => {
    expected = expected_arrival(beliefs, trial.route, trial.sent)
    expected is none or expected == trial.arrived
  })
}

// Whether every load on the route would arrive the same, whichever of the two was the toll.
fn look_alike(notes: [Note], lead: Lead, a: Toll, b: Toll) -> Bool {
  require lead.village < notes.size
  claim result == not can_tell_apart(notes, lead, a, b)
  claim every tolls: List<Toll> {
    if result and could_be(tolls, notes, []) and has_one_unknown(notes, lead) {
      arrive_alike(tolls, lead, a, b)
    }
  }

  (with_a, with_b) = (suppose(notes, lead.village, a), suppose(notes, lead.village, b))
  every load in 0..=cart_capacity {
    expected_arrival(with_a, lead.route, load) == expected_arrival(with_b, lead.route, load)
  }
}

fn suppose(notes: [Note], village: Village, suspect: Toll) -> List<Toll?> {
  var beliefs = named_tolls(notes)
  beliefs[village] = suspect
  beliefs
}
