// How a game is written in a save, and the checks on one that's read back.
part of game

import json { Json }

// A game as saves have always held it. They're older than the second cart, so the sent plan is in
// two fields here, and nowhere else. The fields are private, since they hold the true tolls.
type SavedGame {
  region: Region,
  year: Year,
  notes: List<Note>,
  trials: List<Trial> = [],
  // The first cart's route. That cart carries whatever the second doesn't.
  harvest_route: Route? = none,
  second_cart: Trip? = none,
  best_so_far: Plan? = none,
}

pub SavedGame is Json

pub Game is StandIn {
  fn stand_in(self) -> SavedGame {
    SavedGame {
      region: @region,
      year: @year,
      notes: @notes,
      trials: @trials,
      harvest_route: @sent_plan.map(plan => plan[0].route),
      second_cart: if @sent_plan is some([_, second]) { second } else { none },
      best_so_far: @best_so_far,
    }
  }

  // It's none if the game would break one of Game's claims.
  fn from_stand_in(take saved: SavedGame) -> Game? {
    SavedGame { region, year, notes, trials, harvest_route, second_cart, best_so_far } = take saved
    if not are_rightly_named(notes, year.tolls) { return none }
    if harvest_route is not none and notes.any(note => note.named is none) { return none }

    sent_plan: Plan? = match (harvest_route, second_cart) {
      (none, none) => none
      (some(route), none) => [Trip { load: year.harvest, route }]
      (some(route), some(second)) if second.load <= year.harvest => [
        Trip { load: year.harvest - second.load, route },
        second,
      ]
      else => return none
    }

    Game { region, year, notes, trials, sent_plan, best_so_far }
  }
}

fn are_rightly_named(notes: [Note], tolls: [Toll]) -> Bool {
  notes.size == tolls.size and every village, note in notes {
    if note.named is some(named) { named.matches(tolls[village]) } else { true }
  }
}

// Going from one shape to the other loses nothing, in either direction.
pub proof fn saving_loses_nothing(game: Game, saved: SavedGame) {
  claim Game.from_stand_in(game.stand_in()) == game
  claim if Game.from_stand_in(saved) is some(loaded) { loaded.stand_in() == saved }
}

// Whether the game could have been played on its map as that is now, and under its own tolls.
pub spec fn is_possible(game: Game) -> Bool {
  country = game.region.country()
  tolls = game.year.tolls
  tolls.size == country.sites.size
    and every trial in game.trials {
      is_route(country.roads(), trial.route)
        and every stop in trial.route { stop < tolls.size }
        and trial.arrived == left_after(tolls, trial.route, trial.sent)
    }
    and every village, note in game.notes { note.agrees_with_spec(tolls[village]) }
    and game.year.harvest >= 1
    and every kept in [game.sent_plan, game.best_so_far] {
      if kept is some(plan) {
        is_plan(high_roads(country.roads()), game.year.harvest, plan)
      }
    }
}

// A game that was saved may have been damaged or edited since, or its map may have changed.
pub fn Game.fits(self, region: Region) -> Bool {
  claim result == (@region == region and is_possible(self))

  // The ledger never shows a loss below zero.
  claim if result {
    every trial in @trials { trial.arrived <= trial.sent }
  }

  roads = region.country().roads()
  @region == region
    and @year.harvest >= 1
    and is_plan_or_none(high_roads(roads), @year.harvest, @sent_plan)
    and is_plan_or_none(high_roads(roads), @year.harvest, @best_so_far)
    and @notes.size == region.country().sites.size
    and @trials.all(trial => is_route(roads, trial.route) and trial.agrees_with(@year.tolls))
    and every village in 0..@notes.size { @notes[village].agrees_with(@year.tolls[village]) }
}

fn is_plan_or_none(roads: [Road], harvest: Load, plan: Plan?) -> Bool {
  if plan is some(carts) { is_plan(roads, harvest, carts) } else { true }
}
