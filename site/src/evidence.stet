// Sets the player's beliefs against their trials. Nothing here sees the true tolls.
import fields
import ./haul { left_after }
import ./knowledge { Trial }
import ./roads { Village }
import ./toll { Load, Toll, cart_capacity }

spec fn are_right(beliefs: [Toll?], tolls: [Toll], route: [Village]) -> Bool {
  beliefs.size == tolls.size and every village in route {
    village < tolls.size and beliefs[village] is some(belief) and belief.matches(tolls[village])
  }
}

// What would arrive if the beliefs were right. It's none if a village on the route has none.
pub fn expected_arrival(beliefs: [Toll?], route: [Village], load: Load) -> Load? {
  claim (result is none)
    == any village in route { village < beliefs.size and beliefs[village] is none }

  // A player who has the tolls right is never told that a trial doesn't fit.
  claim every tolls: List<Toll> {
    if are_right(beliefs, tolls, route) { result == left_after(tolls, route, load) }
  }

  var left = load
  for village in route { left -= (try beliefs[village]).cut(left) }

  left
}

pub data Entry { number: Int, sent: Int, arrived: Int, lost: Int, expected_loss: Int? }
pub Entry is fields.Fields

// How a trial stands against the beliefs. It's unchecked while a village on its route has none.
pub type Fit = unchecked | fits | misfits(expected_loss: Int)

pub fn Entry.fit(self) -> Fit {
  claim (result == :unchecked) == (@expected_loss is none)
  claim (result == :fits) == (@expected_loss == @lost)
  claim if result is :misfits(loss) { @expected_loss == loss }

  loss = @expected_loss else return :unchecked
  if loss == @lost { :fits } else { :misfits(loss) }
}

pub fn entries(trials: [Trial], beliefs: [Toll?]) -> List<Entry> {
  claim result.size == trials.size
  claim every i, entry in result {
    Trial { route, sent, arrived } = trials[i]
    (entry.number, entry.sent, entry.arrived, entry.lost) == (i + 1, sent, arrived, sent - arrived)
      and (entry.expected_loss == entry.lost) == (expected_arrival(beliefs, route, sent) == arrived)
  }

  // A trial that doesn't fit shows what the beliefs would have lost.
  claim every i, entry in result {
    match expected_arrival(beliefs, trials[i].route, trials[i].sent) {
      some(expected) => entry.expected_loss == entry.sent - expected
      none => entry.expected_loss is none
    }
  }

  List.filled_by(trials.size, i => {
    Trial { route, sent, arrived } = trials[i]
    expected_loss = expected_arrival(beliefs, route, sent).map(expected => sent - expected)
    Entry { number: i + 1, sent, arrived, lost: sent - arrived, expected_loss }
  })
}

// What the beliefs would lose on this route from each load, starting at a load of 0.
pub fn expected_losses(beliefs: [Toll?], route: [Village]) -> List<Int>? {
  claim (result is none) == (expected_arrival(beliefs, route, 0) is none)
  claim if result is some(losses) {
    losses.size == cart_capacity + 1 and every load: Load {
      expected_arrival(beliefs, route, load) == load - losses[load]
    }
  }

  var losses = List<Int>()
  for load in 0..=cart_capacity {
    losses.push(load - (try expected_arrival(beliefs, route, load)))
  }

  losses
}
