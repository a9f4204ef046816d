import test_tabs { BrowserTab, css, open_tab }
import ./fixtures { drawn_year, new_game, open_game }
import ./game { Game }
import ./player { ask_at_inn, go_through, name_toll, pencil_toll, send, text_of }
import ./year { Year }

with test_tabs

fn suggested(tab: BrowserTab) -> Text {
  tab.click("Suggest a route")
  text_of(tab, ".route")
}

test "a suggested route has one unknown toll, and the book turns to it" {
  tab = open_tab("/")
  tab.click("Chive Downs")
  tab.click("Suggest a route")
  expect text_of(tab, ".route") == "Farm → Barrow → Market"
  name_toll(tab, "Barrow", "A share", [("Share", "a fifth"), ("Rounding", "nearest")])
  tab.click("On to the next toll")
  expect text_of(tab, ".route") == "Farm → Barrow → Ewell → Market"
  expect text_of(tab, ".sentence").starts_with("What might Ewell take?")
}

// No more than fifty onions get past Ashby here.
test "a suggestion moves on once the trials show that its route can't settle the toll" {
  (clove, first_stop) = each((Toll.flat(5), Village(0)), (Toll.heavy(5, 60), Village(1)))
  var game = new_game(:vale, Year { number: 1, tolls: [:above(50), :flat(4), clove], harvest: 90 })
  expect game.propose(0, :above(50)) and game.propose(1, :flat(4))
  expect game.lead() == Lead { village: 2, route: [0, 2] }
  _ = game.send_trial([0, 2], 120)

  // Fifty fills sacks of five, ten or twenty-five, so this way still has something to tell.
  expect game.lead() == Lead { village: 2, route: [0, 2] }
  _ = game.send_trial([0, 2], 49)
  expect game.lead() == Lead { village: 2, route: [first_stop, 2] }
}

test "a suggestion stays with a toll that the trials have settled" {
  var game = Game(:vale)
  for load in 1..=120 { _ = game.send_trial([0], load) }
  expect game.lead() == Lead { village: 0, route: [0] }
}

// Chalk takes everything above a limit, which Ewell's sacks of 15 then blur.
fn open_tenth_downs_with_barrow_named() -> BrowserTab {
  tab = open_game(new_game(:downs, drawn_year(:downs, 10)))
  name_toll(tab, "Barrow", "So many per batch", [
    ("Fee", "2"), ("Batch", "8"), ("Batches counted", "started"),
  ])
  tab
}

fn name_ewell(tab: BrowserTab) { name_toll(tab, "Ewell", "The leftovers", [("Sack", "15")]) }

fn open_tenth_downs() -> BrowserTab {
  tab = open_tenth_downs_with_barrow_named()
  name_ewell(tab)
  expect suggested(tab) == "Farm → Barrow → Chalk → Ewell → Market"
  tab
}

test "a suggestion moves on when only limits that the Rules forbid could be told apart" {
  tab = open_tenth_downs()
  send(tab, [117, 106, 120, 61, 101, 109, 102, 116])
  expect text_of(tab, ".trial td:nth-child(4)") == "75 | 75 | 75 | 75 | 45 | 75 | 75 | 75"
  for _ in 0..2 {
    expect suggested(tab) == "Farm → Barrow → Ewell → Dewpond → Market"
    tab.reload()
  }
}

test "a save that's edited to hold another limit still gets suggestions, and can be solved" {
  toll = each(Toll.above(52), Toll.heavy(9, 52))
  year = Year { number: 1, tolls: [toll, :flat(4), :flat(5)], harvest: 72 }
  tab = open_game(new_game(:vale, year))
  go_through(tab, ["Ashby"])

  // No toll that the Rules allow fits all of these.
  send(tab, [52, 53, 120])
  tab.click("Clear route")
  expect suggested(tab) == "Farm → Ashby → Market"
  pencil_toll(tab, "Ashby", toll)
  tab.click("Name this toll")
  expect suggested(tab) == "Farm → Bramley → Market"
}

// Of the limits, 75, 80 and 85 fit this trial, and every load on the route arrives the same for
// each.
test "a suggestion moves on when only kinds that the innkeeper has ruled out could be told apart" {
  tab = open_tenth_downs()
  send(tab, [120])
  expect suggested(tab) == "Farm → Barrow → Chalk → Ewell → Market"
  ask_at_inn(tab)
  expect text_of(tab, ".gossip").contains("All above a limit")
  expect suggested(tab) == "Farm → Barrow → Ewell → Dewpond → Market"
}

test "a suggestion moves on when only a toll that's been refused could be told apart" {
  tab = open_tenth_downs()
  send(tab, [117, 106, 120, 61, 101, 109, 102])
  expect suggested(tab) == "Farm → Barrow → Chalk → Ewell → Market"
  name_toll(tab, "Chalk", "A heavy-load fee", [("Fee", "12"), ("Limit", "85")])
  expect suggested(tab) == "Farm → Barrow → Ewell → Dewpond → Market"
}

test "a trial with two unnamed tolls on its route counts once one of them is named" {
  tab = open_tenth_downs_with_barrow_named()
  go_through(tab, ["Barrow", "Chalk", "Ewell"])
  send(tab, [117, 106, 120, 61, 101, 109, 102, 116])
  expect suggested(tab) == "Farm → Barrow → Ewell → Market"
  name_ewell(tab)
  expect suggested(tab) == "Farm → Barrow → Ewell → Dewpond → Market"
}

test "a suggestion comes back to a toll that the innkeeper has settled, until it's named" {
  tab = open_tenth_downs()
  send(tab, [120])
  ask_at_inn(tab)
  expect suggested(tab) == "Farm → Barrow → Ewell → Dewpond → Market"
  tab.click(css("[role=tab]", text: "Chalk"))
  ask_at_inn(tab)
  expect text_of(tab, ".gossip") == "The innkeeper sighs. “They take everything above 85.”"
  expect suggested(tab) == "Farm → Barrow → Chalk → Ewell → Market"
}
