import ./plan { plan_of }

// In the vale's first year, Ashby takes a third, Bramley all above fifty, and Clove one per dozen.
fn solved_vale() -> Game {
  var game = Game(:vale)
  expect game.propose(0, :share(3, :down))
  expect game.propose(1, :above(50))
  expect game.stage() == :deducing
  expect game.propose(2, :share(12, :down))
  game
}

fn one_cart(route: Route) -> Plan { [Trip { load: 72, route }] }

fn two_carts(first: Load, second: Load, route: Route = [1, 2]) -> Plan {
  [Trip { load: first, route: [1, 2] }, Trip { load: second, route }]
}

test "a trial tells what arrived, and only runs on a whole route" {
  var game = Game(:vale)
  expect game.send_trial([0, 2], 100)?.arrived == 62
  expect game.send_trial([2], 100) is none
  expect game.trials == [Trial { route: [0, 2], sent: 100, arrived: 62 }]
}

test "the same mistake in other words is counted once" {
  var game = Game(:vale)
  expect not game.propose(0, :share(4, :down))
  expect not game.propose(0, :per_batch(1, 4, :full))
  expect game.notes[0] == Note { refused: [:share(4, :down)] }
}

test "nothing changes a village once it's named" {
  var game = solved_vale()
  expect not game.propose(1, :flat(1))
  game.ask_at_inn(1)
  expect game.notes[1] == Note { named: :above(50) }
}

test "the innkeeper tells the kind, and then the toll" {
  var game = Game(:vale)
  game.ask_at_inn(1)
  expect game.notes[1].gossip == :kind(:above)
  game.ask_at_inn(1)
  expect game.notes[1] == Note { gossip: :everything(:above(50)) }
}

test "the harvest waits for the tolls, keeps off the marsh, and goes once" {
  var early = Game(:vale)
  expect not early.send_harvest(one_cart([0, 2]))

  var game = solved_vale()
  expect game.send_trial([0, 2], 72) is none
  expect not game.send_harvest(one_cart([1])) and game.outcome() is none
  expect game.send_harvest(one_cart([0, 2]))
  expect not game.send_harvest(one_cart([1, 2]))

  outcome = game.outcome() else panic("the harvest has gone")
  expect (sold(outcome.chosen), sold(outcome.best), outcome.shortfall()) == (44, 67, 23)
  expect plan_of(outcome.best)
    == [Trip { load: 50, route: [1, 2] }, Trip { load: 22, route: [1, 2] }]
  expect outcome.arrivals[0].sorted() == [32, 44, 44, 46] and outcome.better_routes(0) == 1
}

test "two carts go together or not at all, and each pays on its own load" {
  var game = solved_vale()
  for plan in [
    two_carts(72, 0),
    two_carts(0, 72),
    two_carts(50, 21),
    two_carts(50, 22, route: [1]),
  ] {
    expect not game.send_harvest(plan) and game == solved_vale()
  }

  plan = two_carts(50, 22, route: [0, 2])
  expect game.send_harvest(plan) and game.sent_plan == plan
  expect not game.send_harvest(two_carts(50, 22))

  outcome = game.outcome() else panic("the harvest has gone")
  expect outcome.chosen.map(cart => cart.arrived) == [46, 14] and outcome.shortfall() == 7
  expect (outcome.better_routes(0), outcome.better_routes(1)) == (0, 1)
  expect not outcome.has_best_routes()
}

// Clove's toll is named here in other words than its own.
test "there's no forecast until every toll is named, and then it's what the harvest brings" {
  plan = two_carts(50, 22, route: [0, 2])
  expect Game(:vale).forecast(plan) is none

  var game = solved_vale()
  said = game.forecast(plan)
  expect said?.map(cart => cart.arrived) == some([46, 14])
  expect game.send_harvest(plan) and game.outcome()?.chosen == said
}

test "the next year starts from nothing" {
  game = solved_vale().next_year()
  expect game.year_number() == 2 and game.notes.all(note => note == Note {})
}
