// A player who sees only what a person would, and never guesses, checks that the game is fair.
import ./atlas { Region }
import ./evidence { expected_arrival }
import ./game { Game }
import ./knowledge { named_tolls }
import ./lead { Lead }
import ./roads { Village }
import ./rosette { par }
import ./suspects { all_tolls }
import ./toll { Load, Toll, cart_capacity }

// What would arrive if each suspect were the village's toll.
fn forecasts(game: Game, lead: Lead, suspects: [Toll], load: Load) -> List<Load> {
  var beliefs = named_tolls(game.notes), arrivals = List<Load>()
  for suspect in suspects {
    beliefs[lead.village] = suspect
    arrivals.push(expected_arrival(beliefs, lead.route, load) else panic("a lead has one unknown"))
  }

  arrivals
}

// The load whose worst answer would leave the fewest suspects.
fn most_telling_load(game: Game, lead: Lead, suspects: [Toll]) -> Load {
  var best: Load? = none, fewest = suspects.size
  for load in 1..=cart_capacity {
    var counts = List.filled(cart_capacity + 1, 0)
    for arrived in forecasts(game, lead, suspects, load) { counts[arrived] += 1 }
    if counts.max() is some(most) and most < fewest {
      best = load
      fewest = most
    }
  }

  best else panic("no load tells the suspects apart")
}

// The tolls that the Rules allow, and that fit every trial on which this was the only unknown one.
fn suspects_for(game: Game, village: Village) -> List<Toll> {
  var suspects = all_tolls().filter(toll => toll.has_round_limit())
  for trial in game.trials {
    if trial.route.filter(stop => not game.is_named(stop)) != [village] { continue }
    lead = Lead { village, route: copy trial.route }
    suspects.retain(suspect => forecasts(game, lead, [suspect], trial.sent) == [trial.arrived])
  }

  suspects
}

// Names the toll if it's settled, and otherwise sends one more trial.
fn follow(edit game: Game, lead: Lead) {
  suspects = suspects_for(game, lead.village)
  if suspects.all(suspect => suspect.matches(suspects[0])) {
    expect game.propose(lead.village, suspects[0])
  } else {
    expect game.send_trial(lead.route, most_telling_load(game, lead, suspects)) is not none
  }
}

test "reasoning alone names every toll within par" {
  set_time_limit(120s)
  var game = Game(each(Region.all))
  for _ in 0..10 {
    while game.lead() is some(lead) { follow(edit game, lead) }
    expect game.stage() == :planning
    expect game.trials.size <= par(game)
    game = game.next_year()
  }
}
