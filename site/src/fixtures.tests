// The years, games and saves that tests start from.
import json { Json }
import test_tabs { BrowserTab, open_blank_tab }
import ./atlas { Region }
import ./game { Game }
import ./knowledge { Note }
import ./progress { Progress }
import ./year { Year, draw_year }

// The year that the page draws for this map. Only the first is set by hand.
pub fn drawn_year(region: Region, number: Int) -> Year {
  country = region.country()
  draw_year(country.roads(), country.sites.size, number)
}

// The least that a saved game can hold. A save is the only way to choose a game's tolls.
data Unplayed { region: Region, year: Year, notes: List<Note> }
Unplayed is Json

pub fn new_game(region: Region, year: Year) -> Game {
  notes = List.filled(year.tolls.size, Note {})
  json.decode<Game>(json.encode(Unplayed { region, year, notes }))
}

const save_key = "onion-road"

// The text of a save that holds just this game.
pub fn save_of(game: Game) -> Text {
  json.encode(Progress { last_region: game.region, games: Map.of([game], it => (it.region, it)) })
}

// A page that's open hears this as another window's move.
pub fn write_save(tab: BrowserTab, save: Str) { tab.store(:local, save_key, save) }

// It's none until the first move.
pub fn saved_text(tab: BrowserTab) -> Text? { tab.stored(:local, save_key) }

pub fn saved_game(tab: BrowserTab, region: Region) -> Game {
  json.decode<Progress>(saved_text(tab) else `{}`).game(region)
}

pub fn edit_save(tab: BrowserTab, truth: Str, lie: Str) {
  save = saved_text(tab) else panic("nothing has been saved")
  expect save.contains(truth)
  write_save(tab, save.replace(truth, lie))
}

// Windows share a save only if they're in the same browser.
pub fn open_save(save: Str, browser: Str = "tab") -> BrowserTab {
  tab = open_blank_tab(browser: browser)
  write_save(tab, save)
  tab.visit("/")
  tab
}

pub fn open_game(game: Game, browser: Str = "tab") -> BrowserTab {
  open_save(save_of(game), browser: browser)
}
