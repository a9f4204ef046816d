import test_tabs { BrowserTab, css, open_tab, wait }
import ./atlas { Region }
import ./fixtures { open_game, open_save, save_of, saved_game, write_save }
import ./game { Game }
import ./player { go_through, name_toll, open_window, pencil, sell_through, send, text_of }

with test_tabs

fn rows(tab: BrowserTab) -> List<Text> {
  tab.texts(css(".ledger .trial :is(td, th):not(:empty)")).chunks(6).map(cells => cells.join(", "))
}

test "the ledger lists the newest trial first, and checks each against the player's tolls" {
  tab = open_tab("/")
  expect tab.is_visible("Each trial load will be written down here.")
  go_through(tab, ["Ashby"])
  send(tab, [60, 100])
  go_through(tab, ["Clove"])
  send(tab, [55])
  pencil(tab, "Ashby", "A share", [("Share", "a third"), ("Rounding", "up")])
  expect rows(tab) == [
    "3, Ashby → Clove, 55, 34, 21, –",
    "2, Ashby, 100, 67, 33, ✗ would lose 34",
    "1, Ashby, 60, 40, 20, ✓ fit",
  ]

  name_toll(tab, "Clove", "So many per batch", [("Batch", "12")])
  expect rows(tab)[0] == "3, Ashby → Clove, 55, 34, 21, ✗ would lose 22"
  tab.click("Take Ashby again, as in trial 1")
  expect text_of(tab, ".route") == "Farm → Ashby → Market"
}

test "pressing Enter twice sends one load, and a change on the way doesn't alter it" {
  tab = open_tab("/")
  go_through(tab, ["Bramley"])
  tab.press_in("Onions to send", "enter")
  tab.type("Onions to send", "70")
  tab.press("enter")
  wait(5s)
  expect rows(tab) == ["1, Bramley, 60, 50, 10, –"]
}

test "the empty ledger is just its heading and one line" {
  tab = open_tab("/")
  expect text_of(tab, ".ledger > p") == "Each trial load will be written down here."
  expect tab.bounding_box(css(".ledger")).height < 100.0
}

fn lines(tab: BrowserTab) -> Text { text_of(tab, ".stops li") }

test "a trial by one village shows its deduction, though nothing is named" {
  tab = open_tab("/")
  go_through(tab, ["Ashby"])
  send(tab, [59])
  expect lines(tab) == "Ashby 59 − 19 = 40"
}

test "a named toll shows what reached the next village, whatever is pencilled in for that" {
  tab = open_tab("/")
  name_toll(tab, "Bramley", "All above a limit", [("Limit", "50")])
  go_through(tab, ["Bramley", "Clove"])
  send(tab, [60])
  expected = "Bramley 60 − 10 = 50 | Clove 50 − 4 = 46"
  expect rows(tab) == ["1, Bramley → Clove, 60, 46, 14, –"] and lines(tab) == expected

  pencil(tab, "Clove", "A flat fee", [("Fee", "7")])
  expect text_of(tab, ".ledger .misfits") == "✗ would lose 17" and lines(tab) == expected
}

test "a named toll is worked back from the market, and sorting keeps lines with their trial" {
  tab = open_tab("/")
  tab.click("Leek Fen")
  name_toll(tab, "Alder", "A flat fee", [("Fee", "9")])
  go_through(tab, ["Bittern", "Alder"])
  send(tab, [61])
  expect lines(tab) == "Bittern 61 − 8 = 53 | Alder 53 − 9 = 44"

  tab.click("Clear route")
  go_through(tab, ["Alder", "Cress"])
  send(tab, [4])
  heavy = "1 Bittern → Alder 61 44 17 – | Bittern 61 − 8 = 53 Alder 53 − 9 = 44"
  light = "2 Alder → Cress 4 0 4 – | Alder 4 − 4 = 0 Cress 0 − 0 = 0"
  tab.click("Sent")
  expect text_of(tab, ".ledger tbody tr") == "{light} | {heavy}"
  tab.click("Sent")
  expect text_of(tab, ".ledger tbody tr") == "{heavy} | {light}"
}

test "what passed between two unnamed tolls is kept back until one is named" {
  tab = open_tab("/")
  go_through(tab, ["Ashby", "Clove"])
  send(tab, [60])
  hidden = "Ashby 60 − ? = ? | Clove ? − ? = 37"
  expect lines(tab) == hidden

  // These are wrong, though they fit the trial.
  pencil(tab, "Ashby", "A flat fee", [("Fee", "5")])
  pencil(tab, "Clove", "A flat fee", [("Fee", "18")])
  expect text_of(tab, ".ledger .fits") == "✓ fit" and lines(tab) == hidden

  // These are right.
  pencil(tab, "Ashby", "A share", [("Share", "a third")])
  pencil(tab, "Clove", "So many per batch", [("Fee", "1"), ("Batch", "12")])
  expect text_of(tab, ".ledger .fits") == "✓ fit" and lines(tab) == hidden

  tab.click("Name this toll")
  expect lines(tab) == "Ashby 60 − 20 = 40 | Clove 40 − 3 = 37"
}

// The page wrote this before the ledger had lines.
const old_save = `{"last_region":"vale","games":[["vale",{"region":"vale","year":{"number":1,`
  + `"tolls":[{"share":[3,"down"]},{"above":50},{"per_batch":[1,12,"full"]}],"harvest":72},`
  + `"notes":[{"named":{"share":[3,"down"]},"refused":[],"gossip":"nothing"},`
  + `{"named":{"above":50},"refused":[],"gossip":"nothing"},`
  + `{"named":{"per_batch":[1,12,"full"]},"refused":[],"gossip":"nothing"}],`
  + `"trials":[{"route":[0,1,2],"sent":100,"arrived":46}]}]],"past_records":[]}`

test "an old save's trial has its lines, which outlast the harvest and cost no rosette" {
  tab = open_save(old_save)
  expected = "Ashby 100 − 33 = 67 | Bramley 67 − 17 = 50 | Clove 50 − 4 = 46"
  expect lines(tab) == expected
  sell_through(tab, ["Bramley", "Clove"])
  expect text_of(tab, ".rosettes .won b") == "Thrift | Sharp eye | Best route"
  expect text_of(tab, ".ledger header p") == "1 trial load · par 21" and lines(tab) == expected
}

test "each page of the ledger has the lines of its own trials" {
  // Bramley takes one more onion in each of these than in the last.
  var game = Game(:vale)
  for load in 51..=76 { expect game.send_trial([1], load) is not none }
  expect game.send_trial([0, 1, 2], 100) is not none
  for village, toll in Region.vale.first_year().tolls { expect game.propose(village, toll) }

  tab = open_game(game)
  expect tab.count(css(".stops")) == 25
  expect tab.texts(css(".stops")).last() == "Bramley 53 − 3 = 50"
  tab.click("Next page")
  expect tab.texts(css(".ledger tbody tr")) == [
    "2 Bramley 52 50 2 ✓ fit",
    "Bramley 52 − 2 = 50",
    "1 Bramley 51 50 1 ✓ fit",
    "Bramley 51 − 1 = 50",
  ]
}

// Nothing scrolls sideways, and nothing spills out of its cell.
fn fits(tab: BrowserTab) -> Bool {
  not tab.overflows_horizontally(css("html, .ledger, .ledger :is(:has(> table), td, ol)"))
}

// Dewpond has the longest name of any village.
fn send_by_dewpond(tab: BrowserTab) {
  tab.click("Chive Downs")
  go_through(tab, ["Amble", "Dewpond"])
  send(tab, [120])
}

fn pencil_a_misfit(tab: BrowserTab) {
  for village in ["Amble", "Dewpond"] { pencil(tab, village, "A flat fee", [("Fee", "30")]) }
  expect rows(tab) == ["1, Amble → Dewpond, 120, 78, 42, ✗ would lose 60"]
}

// Phones, upright and on their sides, and the narrowest windows with the toll book beside the
// ledger.
const mouse_windows: List<(Int, Int)> = [
  (320, 640), (360, 800), (381, 640), (390, 800), (568, 640), (981, 800), (1000, 800), (1024, 800),
  (1037, 800),
]

const touch_windows: List<(Int, Int)> = [
  (320, 320), (561, 320), (583, 320), (1024, 320), (568, 320),
]

fn expect_fits_tight_windows(tab: BrowserTab, has_touch: Bool) {
  for (width, height) in if has_touch { touch_windows } else { mouse_windows } {
    tab.resize(width, height)
    expect fits(tab)
  }
}

test "an everyday ledger fits the tightest windows, whichever column it's sorted by" {
  set_time_limit(120s)
  has_touch = each(false, true)
  tab = open_window(568, 320, has_touch)
  go_through(tab, ["Bramley", "Clove"])
  send(tab, [60])
  expect rows(tab) == ["1, Bramley → Clove, 60, 46, 14, –"]
  expect_fits_tight_windows(tab, has_touch)

  // This trial has a long route, and every figure of its lines is given.
  tab.click("Garlic Marches")
  name_toll(tab, "Bailey", "So many per batch", [("Fee", "2"), ("Batch", "15")])
  name_toll(tab, "Corve", "The leftovers", [("Sack", "7")])
  name_toll(tab, "Dore", "A heavy-load fee", [("Fee", "22"), ("Limit", "80")])
  go_through(tab, ["Bailey", "Corve", "Dore", "Frith"])
  send(tab, [120])
  pencil(tab, "Frith", "A flat fee", [("Fee", "30")])
  expect lines(tab)
    == "Bailey 120 − 16 = 104 | Corve 104 − 6 = 98 | Dore 98 − 22 = 76 | Frith 76 − 12 = 64"
  expect_fits_tight_windows(tab, has_touch)

  // In so low a window, the toasts for those tolls cover the map until they go.
  wait(5s)
  send_by_dewpond(tab)
  for has_misfit in [false, true] {
    if has_misfit { pencil_a_misfit(tab) }
    expect_fits_tight_windows(tab, has_touch)
    for column in ["Sent", "Arrived", "Lost", "No."] {
      if has_touch { tab.tap(column) } else { tab.click(column) }
      expect_fits_tight_windows(tab, has_touch)
    }
  }
}

// It has the longest name, the longest figures, pages, and a sort on every column at once.
test "the widest ledger fits at each width, by mouse and by touch" {
  set_time_limit(180s)
  tab = open_window(1280, 800, each(false, true))
  send_by_dewpond(tab)
  pencil_a_misfit(tab)
  pencil(tab, "Amble", "All above a limit", [("Limit", "1")])
  var game = saved_game(tab, :downs)
  for _ in 0..999 { _ = game.send_trial([0, 3], 120) }
  write_save(tab, save_of(game))
  tab.key_down("shift")
  for column in ["Sent", "Arrived", "Lost"] { tab.click(column) }
  tab.key_up("shift")
  expect tab.count(css(`.ledger th[aria-sort$="scending"]`)) == 4
  expect rows(tab)[0] == "1000, Amble → Dewpond, 120, 78, 42, ✗ would lose 120"

  var too_narrow = List<Int>()
  for width in 320..=1400 by 10 {
    tab.resize(width, 800)
    if not fits(tab) { too_narrow.push(width) }
  }

  expect too_narrow == []
}
