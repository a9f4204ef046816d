// The map that's open, and the game on it.
import ./atlas { Region }
import ./game { Game }
import ./roads { Route, Village }
import ./toll { Load, Toll }

pub var region = Region.vale
var games = Region.all.map(each_region => Game(each_region))

pub live game = @games[Int(@region)]
pub live country = @region.country()
pub live stage = @game.stage()
pub live outcome = @game.outcome()
pub live open_roads = @game.open_roads()

pub fn open(chosen: Region) { @region = chosen }

pub fn send_trial(route: Route, load: Load) { _ = @games[Int(@region)].send_trial(route, load) }

pub fn propose(village: Village, toll: Toll) -> Bool { @games[Int(@region)].propose(village, toll) }

pub fn send_harvest(route: Route) -> Bool { @games[Int(@region)].send_harvest(route) }
