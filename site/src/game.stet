// One year on one map, from the first trial load to the harvest. The true tolls are private to this
// file and its parts. The moves here decide what the player may learn of them.
import ./atlas { Region }
import ./haul { arrival, left_after, take_alike }
import ./knowledge { Note, Trial, named_tolls }
import ./lead { Lead }
import ./outcome { Outcome, judge }
import ./plan {
  Plan, Receipt, Trip, are_complete, is_plan, receipts, same_receipts, sold, total_arrival_spec,
}
import ./reckoning { Line, gives_as_much, is_certain, is_true_of, reckon }
import ./roads { Road, Route, Village, high_roads, is_route }
import ./suggestion { suggest }
import ./suggestion_spec { is_eligible }
import ./toll { Load, Toll }
import ./year { Year, draw_year, is_good_puzzle }

part saved_game, secrecy, fair_forecast

pub type Stage = deducing | planning | sold

pub type Game {
  pub readonly region: Region,
  year: Year,
  pub readonly notes: List<Note>,
  pub readonly trials: List<Trial> = [],
  // It's none until the harvest has gone.
  pub readonly sent_plan: Plan? = none,
  // Of the plans that the player has laid this year, the first to forecast the most.
  pub readonly best_so_far: Plan? = none,
}
  claim @notes.size == @year.tolls.size
  // A toll that's shown as named never misleads the player, whatever the load.
  claim every village, note in @notes {
    if note.named is some(named) { named.matches(@year.tolls[village]) }
  }
  // The harvest only leaves once every toll has been named.
  claim @sent_plan is none or @notes.all(note => note.named is not none)
  claim if @sent_plan is some(plan) {
    1 <= plan.size <= 2 and plan.sum(trip => trip.load) == @year.harvest
  }
  // No move changes the tolls or the harvest's size, and none changes anything once it's sold.
  claim every method { @region == old @region and @year == old @year }
  claim every method {
    if old @sent_plan is not none { identical(self, old self) }
  }
  // A toll stays named, so the marsh never opens again.
  claim every method {
    every village, note in old @notes { note.named is none or @notes[village] == note }
  }
  // Fair play never makes a game that would be thrown away when it's loaded.
  claim every method {
    if is_possible(old self) { is_possible(self) }
  }

pub fn Game.new(region: Region) -> Game { begin(region, region.first_year()) }

pub fn Game.next_year(self) -> Game {
  claim if is_possible(self) { is_possible(result) }
  claim is_good_puzzle(@region.country().roads(), result.year)
  claim result.year.number == @year.number + 1
  claim result
    == Game { region: @region, year: result.year, notes: List.filled(@notes.size, Note {}) }

  begin(@region, draw_year(@region.country().roads(), @notes.size, @year.number + 1))
}

fn begin(region: Region, take year: Year) -> Game {
  Game { region, notes: List.filled(year.tolls.size, Note {}), year }
}

pub fn Game.year_number(self) -> Int { @year.number }

pub fn Game.harvest(self) -> Load { @year.harvest }

pub fn Game.is_named(self, village: Village) -> Bool { @notes[village].named is not none }

// The toll in the village's own words, which stays secret until it has been named.
pub fn Game.official_toll(self, village: Village) -> Toll? {
  require village < @notes.size
  claim if @notes[village].named is none { result is none } else { result == @year.tolls[village] }

  if @is_named(village) { @year.tolls[village] } else { none }
}

pub fn Game.stage(self) -> Stage {
  claim (result == :deducing) == any note in @notes { note.named is none }
  claim (result == :sold) == (@sent_plan is not none)

  if @sent_plan is not none { return :sold }
  if @notes.all(note => note.named is not none) { :planning } else { :deducing }
}

// The marsh floods as soon as the last toll is named.
pub fn Game.open_roads(self) -> List<Road> {
  claim every road: Road {
    is_drawn = any track in @region.country().tracks { track.road == road }
    is_flooded = road.is_low and every note in @notes { note.named is not none }
    result.has(road) == (is_drawn and not is_flooded)
  }

  roads = @region.country().roads()
  if @stage() == :deducing { roads } else { high_roads(roads) }
}

// Returns none if there's no such route, or if the time for trials is over.
pub fn Game.send_trial(edit self, route: Route, load: Load) -> Trial? {
  claim (result is not none) == old (@stage() == :deducing and is_route(@open_roads(), route))
  claim if result is some(trial) {
    trial == Trial { route, sent: load, arrived: arrival(@year.tolls, route, load) }
      and @trials == old @trials + [trial]
  } else {
    @trials == old @trials
  }

  claim identical(self, Game { ..old self, trials: @trials })

  if @stage() != :deducing or not is_route(@open_roads(), route) { return none }
  trial = Trial { route, sent: load, arrived: arrival(@year.tolls, route, load) }
  @trials.push(trial)
  trial
}

// The trial stop by stop, which goes by what the player knows.
pub fn Game.lines(self, trial: Trial) -> List<Line> {
  // There's a line for each stop, and every number in it is what really happened.
  claim if is_possible(self) and @trials.has(trial) {
    result.size == trial.route.size and every i, line in result {
      came_in = left_after(@year.tolls, trial.route[..i], trial.sent)
      left = left_after(@year.tolls, trial.route[..i + 1], trial.sent)
      line.village == trial.route[i] and is_true_of(line, came_in, left)
    }
  }

  // All that the trial and the named tolls make certain is given.
  spec named = @notes.map(note => note.named)
  claim every i, line in result {
    every other: Line {
      if is_certain(named, trial.route, trial.sent, trial.arrived, i, other) {
        gives_as_much(line, other)
      }
    }
  }

  reckon(named_tolls(@notes), trial.route, trial.sent, trial.arrived)
}

// Returns whether the village accepts the toll. The same mistake isn't counted twice.
pub fn Game.propose(edit self, village: Village, toll: Toll) -> Bool {
  require village < @notes.size
  claim result == every load: Load { toll.cut(load) == @year.tolls[village].cut(load) }
  claim @is_named(village) == (result or old @is_named(village))
  claim if result and not old @is_named(village) {
    @notes[village] == Note { ..old @notes[village], named: toll }
  }

  // Every wrong guess goes on the record.
  claim if not @is_named(village) {
    is_repeat = any earlier in old @notes[village].refused { earlier.matches(toll) }
    @notes[village].refused == old @notes[village].refused + (if is_repeat { [] } else { [toll] })
      and @notes[village].gossip == old @notes[village].gossip
  }

  claim every other, note in old @notes { other == village or @notes[other] == note }
  claim identical(self, Game { ..old self, notes: @notes })

  is_right = toll.matches(@year.tolls[village])
  if @is_named(village) { return is_right }

  edit note = @notes[village]
  if is_right { note.named = toll } else if not note.has_refused(toll) { note.refused.push(toll) }

  is_right
}

// The innkeeper tells the kind of toll first, and the whole of it if asked again.
pub fn Game.ask_at_inn(edit self, village: Village) {
  require village < @notes.size
  claim @is_named(village) or @notes[village].gossip is not :nothing
  claim if not @is_named(village) {
    (@notes[village].gossip is :everything(_)) == (old @notes[village].gossip is not :nothing)
  }

  claim @notes[village] == Note { ..old @notes[village], gossip: @notes[village].gossip }
  claim every other, note in old @notes { other == village or @notes[other] == note }
  claim identical(self, Game { ..old self, notes: @notes })

  toll = @year.tolls[village]
  edit note = @notes[village]
  if note.named is not none { return }
  note.gossip = if note.gossip is :nothing { :kind(toll.kind()) } else { :everything(toll) }
}

// The route to suggest, which goes by what the player knows.
pub fn Game.lead(self) -> Lead? {
  claim if result is some(lead) {
    is_route(@open_roads(), lead.route)
      and lead.route.has(lead.village)
      and every stop in lead.route { @is_named(stop) == (stop != lead.village) }
  }

  // It's the shortest that's eligible, and it's none only if no route is.
  claim if result is some(lead) { is_eligible(@open_roads(), @notes, @trials, lead) }
  claim every other: Lead {
    if is_eligible(@open_roads(), @notes, @trials, other) {
      result is some(lead) and lead.route.size <= other.route.size
    }
  }

  suggest(@open_roads(), @notes, @trials)
}

// The tolls in the player's own words. It's none until they've all been named.
fn Game.all_named_tolls(self) -> List<Toll>? {
  claim (result is none) == (@stage() == :deducing)
  claim if result is some(named) { take_alike(named, @year.tolls) }

  var named = List<Toll>()
  for note in @notes { named.push(try note.named) }

  named
}

// What the named tolls would take from these carts. It's none while any toll is unnamed.
pub fn Game.forecast(self, carts: [Trip]) -> List<Receipt>? {
  claim (result is none) == (@stage() == :deducing)
  claim if result is some(said) { are_complete(said, @year.tolls, carts) }

  named = try @all_named_tolls()
  forecast = receipts(named, carts)
  proof same_receipts(forecast, named, @year.tolls, carts)
  forecast
}

fn Game.forecast_total(self, plan: [Trip]) -> Int {
  require @stage() != :deducing, 1 <= plan.size <= 2
  claim result == total_arrival_spec(@year.tolls, plan)

  sold(@forecast(plan) else panic("every toll is named"))
}

// Keeps the plan if it's complete, and forecasts more than any before it.
pub fn Game.lay(edit self, plan: Plan) {
  claim if old (@stage() == :planning and is_plan(@open_roads(), @year.harvest, plan)) {
    is_beaten = old @best_so_far is some(kept)
      and total_arrival_spec(@year.tolls, kept) >= total_arrival_spec(@year.tolls, plan)
    @best_so_far == (if is_beaten { old @best_so_far } else { some(plan) })
  } else {
    @best_so_far == old @best_so_far
  }

  claim identical(self, Game { ..old self, best_so_far: @best_so_far })

  if @stage() != :planning or not is_plan(@open_roads(), @year.harvest, plan) { return }
  if @best_so_far is some(kept) and @forecast_total(kept) >= @forecast_total(plan) { return }
  @best_so_far = plan
}

// There's one harvest a year, so this returns false if it has already gone.
pub fn Game.send_harvest(edit self, plan: Plan) -> Bool {
  claim result == old (@stage() == :planning and is_plan(@open_roads(), @year.harvest, plan))
  claim @sent_plan == (if result { some(plan) } else { old @sent_plan })
  claim if result { old @sent_plan is none }
  claim identical(self, Game { ..old self, sent_plan: @sent_plan })

  // The harvest never sets out across the marsh.
  claim every trip in plan {
    if result {
      is_route(@region.country().roads().filter(road => not road.is_low), trip.route)
    }
  }

  if @stage() != :planning or not is_plan(@open_roads(), @year.harvest, plan) { return false }
  @sent_plan = plan
  true
}

// It's none until the harvest has gone.
pub fn Game.outcome(self) -> Outcome? {
  claim match @sent_plan {
    some(plan) => result == judge(@open_roads(), @year.tolls, @year.harvest, plan)
    none => result is none
  }

  plan = try @sent_plan
  judge(@open_roads(), @year.tolls, @year.harvest, plan)
}
