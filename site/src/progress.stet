// All that's kept between visits.
import json { Json }
import ./atlas { Region }
import ./game { Game }

pub data Progress { last_region: Region = :vale, games: Map<Region, Game> = Map() }
Progress is Json

// A saved game that no longer fits its map gives way to a new one.
pub fn Progress.game(self, region: Region) -> Game {
  if @games.get(region) is some(saved) and saved.fits(region) { saved } else { Game(region) }
}

pub fn Progress.play<R: Owned>(edit self, region: Region, move: fn(edit Game) -> R) -> R {
  var played = @game(region)
  answer = move(edit played)
  @games[region] = played
  answer
}
