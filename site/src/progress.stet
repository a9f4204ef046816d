// All that's kept between visits.
import json { Json }
import ./atlas { Region }
import ./game { Game, is_possible }
import ./rosette

pub data Progress {
  last_region: Region = :vale,
  games: Map<Region, Game> = Map(),
  past_records: Map<Region, Int> = Map(),
}

Progress is Json

// A saved game that doesn't fit its map, or its own tolls, gives way to a new one.
pub fn Progress.game(self, region: Region) -> Game {
  claim result.region == region and is_possible(result)
  claim if @games.get(region) is some(saved) and saved.fits(region) { result == saved }

  if @games.get(region) is some(saved) and saved.fits(region) { saved } else { Game(region) }
}

pub fn Progress.play<R: Owned>(edit self, region: Region, move: fn(edit Game) -> R) -> R {
  var played = @game(region)
  answer = move(edit played)
  @games[region] = played
  answer
}

// The most rosettes that any one year on this map has won.
pub fn Progress.record(self, region: Region) -> Int {
  max(@past_records.get(region) else 0, rosette.won(@game(region)).size)
}

// A year has to be finished first, so a second press can't throw the new one away.
pub fn Progress.start_next_year(edit self, region: Region) {
  finished = @game(region)
  if finished.stage() != :sold { return }
  @past_records[region] = @record(region)
  @games[region] = finished.next_year()
}
