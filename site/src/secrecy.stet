// Proves that a game gives away nothing of an unnamed toll but what the player has asked for. Each
// proof sets two games side by side, which differ only in such tolls. A new method of Game belongs
// in one of them.
part of game

// Whether the games are the same, apart from the tolls that haven't been named.
fn are_alike(a: Game, b: Game) -> Bool {
  (a.region, a.notes, a.trials) == (b.region, b.notes, b.trials)
    and (a.sent_plan, a.best_so_far) == (b.sent_plan, b.best_so_far)
    and (a.year.number, a.year.harvest) == (b.year.number, b.year.harvest)
    and every village, note in a.notes {
      note.named is none or a.year.tolls[village] == b.year.tolls[village]
    }
}

// This is all that the views read of a game, besides its public fields.
pub proof fn alike_games_read_alike(a: Game, b: Game, village: Village, plan: Plan, trial: Trial) {
  require are_alike(a, b), village < a.notes.size
  claim (a.year_number(), a.harvest(), a.stage()) == (b.year_number(), b.harvest(), b.stage())
  claim a.is_named(village) == b.is_named(village)
  claim a.official_toll(village) == b.official_toll(village)
  claim a.open_roads() == b.open_roads()
  claim a.lines(trial) == b.lines(trial)
  claim a.lead() == b.lead()
  claim a.forecast(plan) == b.forecast(plan)
  claim a.outcome() == b.outcome()
}

// If the same number would arrive, a trial can't tell the games apart, whatever happens on the way.
pub fn trial_tells_only_what_arrives(edit a: Game, edit b: Game, route: Route, load: Load) -> Bool {
  require are_alike(a, b)
  require arrival(a.year.tolls, route, load) == arrival(b.year.tolls, route, load)
  claim result and are_alike(a, b)

  a.send_trial(route, load) == b.send_trial(route, load)
}

// A refusal doesn't tell how near the guess was.
pub fn refusal_tells_only_no(edit a: Game, edit b: Game, village: Village, toll: Toll) -> Bool {
  require are_alike(a, b), village < a.notes.size
  require not toll.matches(a.year.tolls[village]), not toll.matches(b.year.tolls[village])
  claim result and are_alike(a, b)

  a.propose(village, toll) == b.propose(village, toll)
}

// Naming one village's toll tells nothing of another's.
pub fn naming_tells_of_one_toll(edit a: Game, edit b: Game, village: Village, toll: Toll) -> Bool {
  require are_alike(a, b), village < a.notes.size
  require a.year.tolls[village] == b.year.tolls[village]
  claim result and are_alike(a, b)

  a.propose(village, toll) == b.propose(village, toll)
}

// The innkeeper tells of one village, and on the first visit tells only its kind of toll.
pub fn inn_tells_of_one_toll(edit a: Game, edit b: Game, village: Village) {
  require are_alike(a, b), village < a.notes.size
  require a.year.tolls[village].kind() == b.year.tolls[village].kind()
  require a.notes[village].gossip is :nothing or a.year.tolls[village] == b.year.tolls[village]
  claim are_alike(a, b)

  a.ask_at_inn(village)
  b.ask_at_inn(village)
}

// Nor can anything be learned by trying to lay a plan or send the harvest early.
pub fn harvest_tells_nothing_early(edit a: Game, edit b: Game, plan: Plan) -> Bool {
  require are_alike(a, b)
  claim result and are_alike(a, b)

  a.lay(plan)
  b.lay(plan)
  a.send_harvest(plan) == b.send_harvest(plan)
}
