// The four prizes that a year's play can win.
import ./game { Game }
import ./plan { sold }

pub table Rosette | title: Str {
  thrift          | "Thrift"
  sharp_eye       | "Sharp eye"
  best_route      | "Best route"
  full_market     | "Full market"
}

// The most trial loads that still win Thrift. It leaves room to be sure, as detective.tests shows.
pub fn par(game: Game) -> Int { 7 * game.notes.size }

pub fn mistakes(game: Game) -> Int {
  claim (result == 0) == every note in game.notes { note.refused.is_empty() }

  game.notes.sum(note => note.refused.size)
}

pub fn has_gossiped(game: Game) -> Bool { game.notes.any(note => note.gossip is not :nothing) }

// Rosettes are only given once the harvest is sold.
pub fn won(game: Game) -> List<Rosette> {
  claim if game.stage() != :sold { result.is_empty() }
  claim if game.outcome() is some(outcome) {
    is_sharp = every note in game.notes { note.refused.is_empty() and note.gossip is :nothing }
    result.has(:thrift) == (game.trials.size <= 7 * game.notes.size)
      and result.has(:sharp_eye) == is_sharp
      and result.has(:best_route) == outcome.has_best_routes()
      and result.has(:full_market) == (sold(outcome.chosen) == sold(outcome.best))
  }

  outcome = game.outcome() else return []
  Rosette.all.filter(rosette => match rosette {
    :thrift => game.trials.size <= par(game)
    :sharp_eye => mistakes(game) == 0 and not has_gossiped(game)
    :best_route => outcome.has_best_routes()
    :full_market => outcome.shortfall() == 0
  })
}
