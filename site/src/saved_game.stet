// The checks on a game that has been loaded from a save.
part of game

// Whether the game could have been played on its map as that is now, and under its own tolls.
pub spec fn is_possible(game: Game) -> Bool {
  country = game.region.country()
  tolls = game.year.tolls
  tolls.size == country.sites.size
    and every trial in game.trials {
      is_route(country.roads(), trial.route)
        and every stop in trial.route { stop < tolls.size }
        and trial.arrived == left_after(tolls, trial.route, trial.sent)
    }
    and every village, note in game.notes { is_honest(note, tolls[village]) }
    and game.year.harvest >= 1
    and every kept in [game.sent_plan(), game.best_so_far] {
      if kept is some(plan) {
        is_plan(high_roads(country.roads()), game.year.harvest, plan)
      }
    }
}

// A game that was saved may have been damaged or edited since, or its map may have changed.
pub fn Game.fits(self, region: Region) -> Bool {
  claim result == (@region == region and is_possible(self))

  // The ledger never shows a loss below zero.
  claim if result {
    every trial in @trials { trial.arrived <= trial.sent }
  }

  roads = region.country().roads()
  @region == region
    and @year.harvest >= 1
    and is_plan_or_none(high_roads(roads), @year.harvest, @sent_plan())
    and is_plan_or_none(high_roads(roads), @year.harvest, @best_so_far)
    and @notes.size == region.country().sites.size
    and @trials.all(trial => is_route(roads, trial.route) and trial.is_true(@year.tolls))
    and every village in 0..@notes.size { @notes[village].is_true(@year.tolls[village]) }
}

fn is_plan_or_none(roads: [Road], harvest: Load, plan: Plan?) -> Bool {
  if plan is some(carts) { is_plan(roads, harvest, carts) } else { true }
}
