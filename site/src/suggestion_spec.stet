// The definitions that the claims in suggestion.stet use. One whose name ends in `_spec` says what
// the function of that name returns, so `is_suspect_spec` is the spec of `is_suspect`.
import ./clues { passes_for_truth_spec }
import ./evidence { expected_arrival }
import ./haul { left_after }
import ./knowledge { Note, Trial }
import ./lead { Lead }
import ./roads { Road, Route, Village, is_route }
import ./toll { Load, Toll }

// Whether the lead may be suggested.
pub spec fn is_eligible(roads: [Road], notes: [Note], trials: [Trial], lead: Lead) -> Bool {
  is_route(roads, lead.route)
    and has_one_unknown(notes, lead)
    and not is_dead_end_spec(notes, trials, lead)
}

// Whether the lead's village is the one unknown on its route.
pub spec fn has_one_unknown(notes: [Note], lead: Lead) -> Bool {
  lead.route.has(lead.village) and every stop in lead.route {
    stop < notes.size and (notes[stop].named is none) == (stop == lead.village)
  }
}

// A lead is no dead end if its toll is settled, or if some load on its route could tell more.
pub spec fn is_dead_end_spec(notes: [Note], trials: [Trial], lead: Lead) -> Bool {
  is_settled = every a: Toll {
    every b: Toll {
      if is_suspect_spec(notes, trials, lead.village, a)
          and is_suspect_spec(notes, trials, lead.village, b) {
        a.matches(b)
      }
    }
  }

  can_tell_more = any a: Toll {
    any b: Toll {
      is_suspect_spec(notes, trials, lead.village, a)
        and is_suspect_spec(notes, trials, lead.village, b)
        and can_tell_apart_spec(notes, lead, a, b)
    }
  }

  not is_settled and not can_tell_more
}

pub spec fn is_suspect_spec(notes: [Note], trials: [Trial], village: Village, toll: Toll) -> Bool {
  village < notes.size
    and toll.has_round_limit()
    and notes[village].agrees_with_spec(toll)
    and every trial in trials {
      expected = arrival_if(notes, village, toll, trial.route, trial.sent)
      expected is none or expected == trial.arrived
    }
}

pub spec fn can_tell_apart_spec(notes: [Note], lead: Lead, a: Toll, b: Toll) -> Bool {
  lead.village < notes.size and any load: Load {
    arrival_if(notes, lead.village, a, lead.route, load)
      != arrival_if(notes, lead.village, b, lead.route, load)
  }
}

// What would arrive if the village took this toll. It's none if another toll is unknown.
spec fn arrival_if(notes: [Note], village: Village, toll: Toll, route: Route, load: Load) -> Load? {
  require village < notes.size

  expected_arrival(notes.map(note => note.named).with_item_at(village, toll), route, load)
}

// Whether these could be the true tolls, for all that the player knows. A claim supposes this of
// any tolls at all, so it never needs the real ones.
pub spec fn could_be_true(true_tolls: [Toll], notes: [Note], trials: [Trial]) -> Bool {
  true_tolls.size == notes.size
    and every village, note in notes {
      if note.named is some(toll) {
        toll.matches(true_tolls[village])
      } else {
        true_tolls[village].has_round_limit() and note.agrees_with_spec(true_tolls[village])
      }
    }
    and every trial in trials {
      every stop in trial.route { stop < true_tolls.size }
        and trial.arrived == left_after(true_tolls, trial.route, trial.sent)
    }
}

// Whether trials on the lead's route could rule out every wrong answer that's still open.
pub spec fn no_wrong_suspect_passes(
  true_tolls: [Toll],
  notes: [Note],
  trials: [Trial],
  lead: Lead,
) -> Bool {
  lead.village < true_tolls.size and every toll: Toll {
    if is_suspect_spec(notes, trials, lead.village, toll)
        and passes_for_truth_spec(true_tolls, lead, toll) {
      toll.matches(true_tolls[lead.village])
    }
  }
}
