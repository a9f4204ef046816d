// All that's kept between visits.
import json { Json }
import ./atlas { Region }
import ./game { Game, is_possible }
import ./rosette

pub data Progress {
  last_region: Region = :vale,
  games: Map<Region, Game> = Map(),
  past_records: Map<Region, Int> = Map(),
}

Progress is Json

// A save whose games have yet to be read.
data Unopened { games: Map<Region, json.RawJson> = Map(), rest: json.Unknown }
Unopened is Json

// A game that can't be read is left out, so that it doesn't take the others with it.
pub fn read_save(text: Str) -> Progress? {
  var save = try json.try_decode<Unopened>(text)
  save.games.retain((_, game) => json.try_decode<Game>(game.text()) is not none)
  json.try_decode<Progress>(json.encode(save))
}

// A saved game that doesn't fit its map, or its own tolls, gives way to a new one.
pub fn Progress.game(self, region: Region) -> Game {
  claim result.region == region and is_possible(result)
  claim if @games.get(region) is some(saved) and saved.fits(region) { result == saved }

  if @games.get(region) is some(saved) and saved.fits(region) { saved } else { Game(region) }
}

pub fn Progress.play<R: Owned>(edit self, region: Region, move: fn(edit Game) -> R) -> R {
  claim every other: Region {
    other == region or @games.get(other) == old @games.get(other)
  }

  claim @past_records == old @past_records

  var played = @game(region)
  answer = move(edit played)
  @games[region] = played
  answer
}

// The most rosettes that any one year on this map has won.
pub fn Progress.record(self, region: Region) -> Int {
  claim result >= (@past_records.get(region) else 0) and result >= rosette.won(@game(region)).size
  claim result == (@past_records.get(region) else 0) or result == rosette.won(@game(region)).size

  max(@past_records.get(region) else 0, rosette.won(@game(region)).size)
}

// A year has to be finished first, so a second press can't throw the new one away.
pub fn Progress.start_next_year(edit self, region: Region) {
  claim if old @game(region).stage() == :sold {
    @past_records.get(region) == old @record(region)
      and @games.get(region) is some(next)
      and next.year_number() == old @game(region).year_number() + 1
  } else {
    identical(self, old self)
  }

  claim every other: Region {
    other == region
      or (@games.get(other) == old @games.get(other)
        and @past_records.get(other) == old @past_records.get(other))
  }

  finished = @game(region)
  if finished.stage() != :sold { return }
  @past_records[region] = @record(region)
  @games[region] = finished.next_year()
}
