// The map that's open, and the game on it. Every move is made on the newest saved game.
import storage
import ./atlas { Region }
import ./game { Game }
import ./knowledge { Gossip }
import ./plan { Plan }
import ./progress { Progress, read_save }
import ./roads { Route, Village }
import ./toll { Load, Toll }

live saved = storage.slot("onion-road", Progress {}, from_text: read_save)

// Two windows can have different maps open, so this only starts from what's saved.
pub var region: Region = @saved.value.last_region

pub live game = @saved.value.game(@region)
pub live country = @region.country()
pub live stage = @game.stage()
pub live outcome = @game.outcome()
pub live open_roads = @game.open_roads()

pub fn open(chosen: Region) {
  @region = chosen
  @saved.change(it => it.last_region = chosen)
}

fn play<R: Owned>(move: pure fn(edit Game) -> R) -> R {
  here = @region
  @saved.change(it => it.play(here, move))
}

pub fn send_trial(route: Route, load: Load) { _ = play(it => it.send_trial(route, load)) }

pub fn propose(village: Village, toll: Toll) -> Bool { play(it => it.propose(village, toll)) }

pub fn lay(plan: Plan) { play(it => it.lay(plan)) }

pub fn send_harvest(plan: Plan) -> Bool { play(it => it.send_harvest(plan)) }

// The player agreed to ask in this year, having heard this much. Another window may have moved on.
pub fn ask_at_inn(village: Village, year_number: Int, heard: Gossip) {
  play(it => {
    if it.year_number() == year_number and it.notes[village].gossip == heard {
      it.ask_at_inn(village)
    }
  })
}

pub fn start_next_year() {
  here = @region
  @saved.change(it => it.start_next_year(here))
}

pub fn record(of: Region) -> Int { @saved.value.record(of) }
