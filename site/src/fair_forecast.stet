// Proves that a plan brings exactly what its forecast said, deduction by deduction. The page never
// calls this.
part of game

import ./plan { only_receipt }

pub fn plan_brings_its_forecast(edit game: Game, plan: Plan) -> Bool {
  require game.stage() == :planning and is_plan(game.open_roads(), game.harvest(), plan)
  claim result

  said = game.forecast(plan) else return false
  if not game.send_harvest(plan) { return false }
  outcome = game.outcome() else return false
  prove every i in 0..plan.size { outcome.chosen[i] == said[i] } by {
    only_receipt(outcome.chosen[i], said[i], game.year.tolls, plan[i])
  }

  outcome.chosen == said
}
