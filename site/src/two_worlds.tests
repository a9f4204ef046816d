// Plays two games side by side whose unnamed tolls differ, and compares what their pages hold.
import test_tabs { BrowserTab, css, wait }
import ./fixtures { new_game, open_game }
import ./player { go_through, name_toll, pencil, text_of }
import ./toll { Toll }
import ./year { Year }

with test_tabs

// Opens the vale under each set of tolls, in a browser of its own.
fn open_worlds(worlds: [List<Toll>]) -> List<BrowserTab> {
  List.filled_by(worlds.size, i => {
    game = new_game(:vale, Year { number: 1, tolls: worlds[i], harvest: 72 })
    open_game(game, browser: "world {i}")
  })
}

// The page's text and controls, and how many elements it has.
fn reading(tab: BrowserTab) -> List<Text> {
  tab.screen().lines().map(line => Text(line)) + ["{tab.count(css("*"))} elements"]
}

// These can carry a secret that the text doesn't show, as in the height of a line.
const attributes: List<Text> = ["class", "d", "transform", "cx", "cy", "title", "data-tip"]

// Each question takes a while, so this doesn't go into the scenery, the icons or the donkey.
const fixed_pictures = ".landscape, .buildings, .cart, button svg"

fn drawing(tab: BrowserTab, path: Str = ".board") -> List<Text> {
  var lines: List<Text> = [attributes.map(name => tab.attribute(css(path), name) else "").join("|")]
  for i in 1..=tab.count(css("{path}:not({fixed_pictures}) > *")) {
    lines.append(drawing(tab, path: "{path} > :nth-child({i})"))
  }

  lines
}

fn expect_alike(tabs: [BrowserTab], look: fn(BrowserTab) -> List<Text>) {
  ours = look(tabs[0])
  for tab in tabs[1..] { expect look(tab) == ours }
}

// Bramley's toll is the same in each. Of 60 sent by Ashby and Clove, 37 arrive in each, though
// Ashby passes on 40, 55 or 45 of them.
const usual_tolls: List<Toll> = [:share(3, :down), :above(50), :per_batch(1, 12, :full)]
const other_kinds: List<Toll> = [:flat(5), :above(50), :above(37)]
const other_numbers: List<Toll> = [:share(4, :up), :above(50), :per_batch(2, 10, :full)]

test "the page is the same whatever the unnamed tolls are, until a different number arrives" {
  set_time_limit(180s)
  tabs = open_worlds([usual_tolls, other_kinds, other_numbers])
  expect_alike(tabs, reading)

  for tab in tabs { go_through(tab, ["Ashby", "Clove"]) }
  for tab in tabs { tab.click("Send a trial load") }
  wait(600ms)
  expect tabs[1].count(css(".wagon")) == 1
  expect_alike(tabs, tab => reading(tab) + drawing(tab, path: ".map"))
  for _ in 0..8 {
    wait(100ms)
    expect_alike(tabs, reading)
  }

  expect text_of(tabs[1], ".news strong") == "37 arrived"

  // These are the true tolls in the first game, and the page mustn't let on.
  for tab in tabs {
    pencil(tab, "Clove", "So many per batch", [("Batch", "12")])
    pencil(tab, "Ashby", "A share", [("Share", "a third")])
  }

  expect text_of(tabs[1], ".caption") == "Your line meets 1 of 1 dot."
  expect_alike(tabs, tab => reading(tab) + drawing(tab))

  // In the first game this guess has only its rounding wrong.
  for tab in tabs {
    tab.type("Rounding", "up")
    tab.click("Name this toll")
  }

  expect text_of(tabs[1], ".refused") == "Refused: 1/3, round up"
  expect_alike(tabs, tab => reading(tab) + drawing(tab, path: ".column form"))

  for tab in tabs { tab.click("Ask at the inn") }
  expect_alike(tabs, reading)

  for tab in tabs {
    tab.press("escape")
    name_toll(tab, "Bramley", "All above a limit", [("Limit", "50")])
  }

  expect tabs[1].is_visible("1 of 3 named")
  expect_alike(tabs, reading)

  for tab in tabs { tab.reload() }
  expect_alike(tabs, reading)

  // The games do differ.
  for tab in tabs {
    go_through(tab, ["Ashby"])
    tab.click("Send a trial load")
  }

  wait(2s)
  expect tabs.map(tab => text_of(tab, ".news strong")) == ["40 arrived", "55 arrived", "45 arrived"]
}

// No more than fifty onions get past Ashby, so that way can only settle the first of Clove's tolls.
test "a suggested route is the same whatever the unnamed toll is" {
  tabs = open_worlds([[:above(50), :flat(4), :flat(5)], [:above(50), :flat(4), :heavy(5, 60)]])
  for tab in tabs {
    name_toll(tab, "Ashby", "All above a limit", [("Limit", "50")])
    name_toll(tab, "Bramley", "A flat fee", [("Fee", "4")])
  }

  button = each("Suggest a route", "On to the next toll")
  for tab in tabs { tab.click(button) }
  for tab in tabs {
    expect text_of(tab, ".route") == "Farm → Ashby → Clove → Market"
  }

  expect_alike(tabs, reading)
}
