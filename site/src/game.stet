// One year on one map, from the first trial load to the harvest. The true tolls are private to this
// file, which decides what the player may learn of them.
import json { Json }
import ./atlas { Region }
import ./clues { Lead }
import ./haul { Deduction, all_arrivals, arrival, best_route, deductions }
import ./roads { Road, Route, Village, all_routes, high_roads, is_route }
import ./suggestion { is_eligible, suggest }
import ./toll { Kind, Load, Toll }
import ./year { Year, draw_year, is_good_puzzle }

part secrecy

pub type Stage = deducing | planning | sold

// A load that was sent to see what would arrive.
pub data Trial { route: Route, sent: Load, arrived: Load }

// What the innkeeper has let slip about a toll.
pub type Gossip = nothing | kind(Kind) | everything(Toll)

// What the player has learned about one village.
pub data Note { named: Toll? = none, refused: List<Toll> = [], gossip: Gossip = :nothing }

pub type Game {
  pub readonly region: Region,
  year: Year,
  pub readonly notes: List<Note>,
  pub readonly trials: List<Trial> = [],
  pub readonly harvest_route: Route? = none,
}
  claim @notes.size == @year.tolls.size
  // A toll that's shown as named never misleads the player, whatever the load.
  claim every village, note in @notes {
    if note.named is some(named) { named.matches(@year.tolls[village]) }
  }
  // The harvest only leaves once every toll has been named.
  claim @harvest_route is none or @notes.all(note => note.named is not none)
  // No move changes the tolls or the harvest's size, and none changes anything once it's sold.
  claim every method { @region == old @region and @year == old @year }
  claim every method {
    if old @harvest_route is not none { identical(self, old self) }
  }
  // A toll stays named, so the marsh never opens again.
  claim every method {
    every village, note in old @notes { note.named is none or @notes[village] == note }
  }
  // Fair play never makes a game that would be thrown away when it's loaded.
  claim every method {
    if is_possible(old self) { is_possible(self) }
  }

Trial is Json
Gossip is Json
Note is Json
pub Game is Json

pub fn Game.new(region: Region) -> Game { begin(region, region.first_year()) }

pub fn Game.next_year(self) -> Game {
  claim if is_possible(self) { is_possible(result) }
  claim is_good_puzzle(@region.country().roads(), result.year)
  claim result.year.number == @year.number + 1
  claim result
    == Game { region: @region, year: result.year, notes: List.filled(@notes.size, Note {}) }

  begin(@region, draw_year(@region.country().roads(), @notes.size, @year.number + 1))
}

fn begin(region: Region, take year: Year) -> Game {
  Game { region, notes: List.filled(year.tolls.size, Note {}), year }
}

// Whether the game could have been played on its map as that is now, and under its own tolls.
pub spec fn is_possible(game: Game) -> Bool {
  country = game.region.country()
  tolls = game.year.tolls
  tolls.size == country.sites.size
    and every trial in game.trials {
      is_route(country.roads(), trial.route)
        and trial.arrived == arrival(tolls, trial.route, trial.sent)
    }
    and every village, note in game.notes { is_honest(note, tolls[village]) }
    and if game.harvest_route is some(route) {
      is_route(high_roads(country.roads()), route)
    } else {
      true
    }
}

// The innkeeper doesn't lie, and the right toll isn't among those that the page won't propose
// again.
spec fn is_honest(note: Note, toll: Toll) -> Bool {
  (note.gossip == :nothing or note.gossip == :kind(toll.kind()) or note.gossip == :everything(toll))
    and every refused in note.refused { not refused.matches(toll) }
}

// A game that was saved may have been damaged or edited since, or its map may have changed.
pub fn Game.fits(self, region: Region) -> Bool {
  claim result == (@region == region and is_possible(self))

  // The ledger never shows a loss below zero.
  claim if result {
    every trial in @trials { trial.arrived <= trial.sent }
  }

  roads = region.country().roads()
  if @harvest_route is some(route) and not is_route(high_roads(roads), route) { return false }
  @region == region
    and @notes.size == region.country().sites.size
    and @trials.all(trial => is_route(roads, trial.route) and trial.is_true(@year.tolls))
    and every village in 0..@notes.size { @notes[village].is_true(@year.tolls[village]) }
}

fn Trial.is_true(self, tolls: [Toll]) -> Bool { @arrived == arrival(tolls, @route, @sent) }

fn Note.is_true(self, toll: Toll) -> Bool {
  not @has_refused(toll) and match @gossip {
    :nothing => true
    :kind(kind) => kind == toll.kind()
    :everything(told) => told == toll
  }
}

pub fn Game.year_number(self) -> Int { @year.number }

pub fn Game.harvest(self) -> Load { @year.harvest }

pub fn Game.is_named(self, village: Village) -> Bool { @notes[village].named is not none }

// The toll in the village's own words, which stays secret until it has been named.
pub fn Game.official_toll(self, village: Village) -> Toll? {
  require village < @notes.size
  claim if @notes[village].named is none { result is none } else { result == @year.tolls[village] }

  if @is_named(village) { @year.tolls[village] } else { none }
}

pub fn Game.stage(self) -> Stage {
  claim (result == :deducing) == any note in @notes { note.named is none }
  claim (result == :sold) == (@harvest_route is not none)

  if @harvest_route is not none { return :sold }
  if @notes.all(note => note.named is not none) { :planning } else { :deducing }
}

// The marsh floods as soon as the last toll is named.
pub fn Game.open_roads(self) -> List<Road> {
  claim every road: Road {
    is_drawn = any track in @region.country().tracks { track.road == road }
    is_flooded = road.is_low and every note in @notes { note.named is not none }
    result.has(road) == (is_drawn and not is_flooded)
  }

  roads = @region.country().roads()
  if @stage() == :deducing { roads } else { high_roads(roads) }
}

// Returns none if there's no such route, or if the time for trials is over.
pub fn Game.send_trial(edit self, route: Route, load: Load) -> Trial? {
  claim (result is not none) == old (@stage() == :deducing and is_route(@open_roads(), route))
  claim if result is some(trial) {
    trial == Trial { route, sent: load, arrived: arrival(@year.tolls, route, load) }
      and @trials == old @trials + [trial]
  } else {
    @trials == old @trials
  }

  claim identical(self, Game { ..old self, trials: @trials })

  if @stage() != :deducing or not is_route(@open_roads(), route) { return none }
  trial = Trial { route, sent: load, arrived: arrival(@year.tolls, route, load) }
  @trials.push(trial)
  trial
}

// Returns whether the village accepts the toll. The same mistake isn't counted twice.
pub fn Game.propose(edit self, village: Village, toll: Toll) -> Bool {
  require village < @notes.size
  claim result == every load: Load { toll.cut(load) == @year.tolls[village].cut(load) }
  claim @is_named(village) == (result or old @is_named(village))
  claim if result and not old @is_named(village) {
    @notes[village] == Note { ..old @notes[village], named: toll }
  }

  // Every wrong guess goes on the record.
  claim if not @is_named(village) {
    is_repeat = any earlier in old @notes[village].refused { earlier.matches(toll) }
    @notes[village].refused == old @notes[village].refused + (if is_repeat { [] } else { [toll] })
      and @notes[village].gossip == old @notes[village].gossip
  }

  claim every other, note in old @notes { other == village or @notes[other] == note }
  claim identical(self, Game { ..old self, notes: @notes })

  is_right = toll.matches(@year.tolls[village])
  if @is_named(village) { return is_right }

  edit note = @notes[village]
  if is_right { note.named = toll } else if not note.has_refused(toll) { note.refused.push(toll) }

  is_right
}

pub fn Note.has_refused(self, toll: Toll) -> Bool { @refused.any(other => other.matches(toll)) }

// The innkeeper tells the kind of toll first, and the whole of it if asked again.
pub fn Game.ask_at_inn(edit self, village: Village) {
  require village < @notes.size
  claim @is_named(village) or @notes[village].gossip is not :nothing
  claim if not @is_named(village) {
    (@notes[village].gossip is :everything(_)) == (old @notes[village].gossip is not :nothing)
  }

  claim @notes[village] == Note { ..old @notes[village], gossip: @notes[village].gossip }
  claim every other, note in old @notes { other == village or @notes[other] == note }
  claim identical(self, Game { ..old self, notes: @notes })

  toll = @year.tolls[village]
  edit note = @notes[village]
  if note.named is not none { return }
  note.gossip = if note.gossip is :nothing { :kind(toll.kind()) } else { :everything(toll) }
}

// The route to suggest, which goes by what the player knows.
pub fn Game.lead(self) -> Lead? {
  claim if result is some(lead) {
    is_route(@open_roads(), lead.route)
      and lead.route.has(lead.village)
      and every stop in lead.route { @is_named(stop) == (stop != lead.village) }
  }

  // It's the shortest that's eligible, and it's none only if no route is.
  spec named = @notes.map(note => note.named)
  claim if result is some(lead) { is_eligible(@open_roads(), named, @trials, lead) }
  claim every other: Lead {
    if is_eligible(@open_roads(), named, @trials, other) {
      result is some(lead) and lead.route.size <= other.route.size
    }
  }

  suggest(@open_roads(), @notes.map(note => note.named), @trials)
}

// There's one harvest a year, so this returns false if it has already gone.
pub fn Game.send_harvest(edit self, route: Route) -> Bool {
  claim result == old (@stage() == :planning and is_route(@open_roads(), route))
  claim @harvest_route == (if result { some(route) } else { old @harvest_route })
  claim if result { old @harvest_route is none }
  claim identical(self, Game { ..old self, harvest_route: @harvest_route })

  // The harvest never sets out across the marsh.
  claim if result {
    is_route(@region.country().roads().filter(road => not road.is_low), route)
  }

  if @stage() != :planning or not is_route(@open_roads(), route) { return false }
  @harvest_route = route
  true
}

// The harvest's way along one route, under the true tolls.
pub data Receipt { route: Route, steps: List<Deduction>, arrived: Load }

// A receipt has a step for each stop, and accounts for every onion.
spec fn is_complete(receipt: Receipt, year: Year) -> Bool {
  Receipt { route, steps, arrived } = receipt
  steps.size == route.size
    and steps.sum(step => step.taken) + arrived == year.harvest
    and every i, step in steps {
      step.village == route[i]
        and step.brought == (if i == 0 { year.harvest } else { steps[i - 1].left })
        and step.village < year.tolls.size
        and step.taken == year.tolls[step.village].cut(step.brought)
        and step.left == step.brought - step.taken
    }
}

pub data Outcome {
  chosen: Receipt,
  best: Receipt,
  // What would have arrived by each of the open routes.
  arrivals: List<Load>,
}

pub fn Outcome.is_perfect(self) -> Bool { @chosen.arrived == @best.arrived }

// It's none until the harvest has gone.
pub fn Game.outcome(self) -> Outcome? {
  claim if @harvest_route is some(route) and is_route(@open_roads(), route) { result is not none }
  claim if result is some(outcome) {
    @harvest_route == outcome.chosen.route
      and is_route(@open_roads(), outcome.best.route)
      and outcome.chosen.arrived == arrival(@year.tolls, outcome.chosen.route, @year.harvest)
      and outcome.best.arrived == arrival(@year.tolls, outcome.best.route, @year.harvest)
  }

  // The player can watch every deduction, on both routes.
  claim if result is some(outcome) {
    is_complete(outcome.chosen, @year) and is_complete(outcome.best, @year)
  }

  // The harvest is ranked among all the open routes, with each counted once.
  claim if result is some(outcome) {
    routes = all_routes(@open_roads())
    outcome.arrivals.size == routes.size and every i, route in routes {
      outcome.arrivals[i] == arrival(@year.tolls, route, @year.harvest)
    }
  }

  // The player is told that no route does better just when that's so.
  claim if result is some(outcome) and is_route(@open_roads(), outcome.chosen.route) {
    outcome.is_perfect() == every arrived in outcome.arrivals { arrived <= outcome.chosen.arrived }
  }

  // Nobody is shown a "best" route that another would have beaten.
  claim every other: Route {
    if result is some(outcome) and is_route(@open_roads(), other) {
      arrival(@year.tolls, other, @year.harvest) <= outcome.best.arrived
    }
  }

  chosen = try @harvest_route
  roads = @open_roads()
  best = try best_route(all_routes(roads), @year.tolls, @year.harvest)
  Outcome {
    chosen: receipt(@year, chosen),
    best: receipt(@year, best),
    arrivals: all_arrivals(roads, @year.tolls, @year.harvest),
  }
}

fn receipt(year: Year, route: Route) -> Receipt {
  claim is_complete(result, year)

  Receipt {
    route,
    steps: deductions(year.tolls, route, year.harvest),
    arrived: arrival(year.tolls, route, year.harvest),
  }
}
