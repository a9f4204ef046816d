// What the page saves, and how it opens on a save that's damaged, edited or old.
import test_tabs { css, open_tab }
import ./fixtures { edit_save, open_save, saved_text, write_save }
import ./player {
  go_through, lay_two_carts, name_the_vale, name_toll, open_at_harvest, pencil, sell, sell_through,
  send, text_of,
}

with test_tabs

test "a save that's damaged, or doesn't fit the map, starts the map afresh" {
  tab = open_tab("/")
  go_through(tab, ["Ashby"])
  send(tab, [60])
  if each(true, false) {
    write_save(tab, "nonsense")
  } else {
    edit_save(tab, `"route":[0]`, `"route":[9]`)
  }

  tab.reload()
  expect text_of(tab, ".news").starts_with("Every village takes a secret toll.")
}

test "a saved trial that the tolls contradict starts its map afresh, and the others are kept" {
  tab = open_tab("/")
  tab.click("Leek Fen")
  name_toll(tab, "Alder", "A flat fee", [("Fee", "9")])
  tab.click("Shallot Vale")
  go_through(tab, ["Ashby"])
  send(tab, [60])
  expect text_of(tab, ".news") == "You sent 60 by Ashby, and 40 arrived."

  edit_save(tab, `"arrived":40`, `"arrived":90`)
  if each(false, true) { tab.reload() }
  expect text_of(tab, ".news").starts_with("Every village takes a secret toll.")
  expect text_of(tab, ".ledger header p") == "0 trial loads · par 21"
  tab.click("Leek Fen")
  expect tab.is_visible("1 of 4 named")
}

test "a wrongly named toll in one map's save doesn't cost another map its rosettes" {
  tab = open_tab("/")
  name_the_vale(tab)
  sell_through(tab, ["Bramley", "Clove"])
  tab.click("Leek Fen")
  name_toll(tab, "Alder", "A flat fee", [("Fee", "9")])

  edit_save(tab, `"named":{"flat":9}`, `"named":{"flat":8}`)
  tab.reload()
  expect tab.count(css(".pips .won")) == 3 and tab.is_visible("0 of 4 named")

  // What couldn't be read is set aside when the next move is saved.
  tab.click("Name this toll")
  expect tab.stored(:local, "onion-road.replaced")?.contains(`"named":{"flat":8}`) == true
}

// The page wrote this before there were two carts, with the harvest sent by Bramley and Clove.
const one_cart_save = `{"last_region":"vale","games":[["vale",{"region":"vale","year":{"number":1,`
  + `"tolls":[{"share":[3,"down"]},{"above":50},{"per_batch":[1,12,"full"]}],"harvest":72},`
  + `"notes":[{"named":{"share":[3,"down"]},"refused":[],"gossip":"nothing"},`
  + `{"named":{"above":50},"refused":[],"gossip":"nothing"},`
  + `{"named":{"per_batch":[1,12,"full"]},"refused":[],"gossip":"nothing"}],`
  + `"trials":[],"harvest_route":[1,2]}]],"past_records":[]}`

test "a game that was sold before there were two carts is a plan of one, and keeps its rosettes" {
  tab = open_save(one_cart_save)
  expect text_of(tab, ".score") == "46 of 72 reached the market"
  expect text_of(tab, ".standing") == "That’s 21 onions short of the best plan, which brings 67."
  expect text_of(tab, ".chosen .sum") == "72 − 22 = 50 | 50 − 4 = 46"
  expect text_of(tab, ".best .sum") == "50 − 0 = 50 | 50 − 4 = 46 | 22 − 0 = 22 | 22 − 1 = 21"
  expect text_of(tab, ".rosettes .won b") == "Thrift | Sharp eye | Best route"
  expect tab.is_visible("Shallot Vale (3 of 4 rosettes)")
}

test "a game that was being planned before there were two carts carries on" {
  tab = open_save(one_cart_save.replace(`,"harvest_route":[1,2]`, ""))
  sell_through(tab, ["Ashby", "Clove"])
  expect text_of(tab, ".score") == "44 of 72 reached the market"
}

test "a save may leave out the last map, and whatever is empty" {
  tab = open_save(
    `{"games":[["vale",{"region":"vale","notes":[{},{},{}],"year":{"number":1,`
      + `"harvest":72,"tolls":[{"flat":5},{"above":50},{"above":37}]}}]]}`
  )
  go_through(tab, ["Ashby"])
  send(tab, [60])
  expect text_of(tab, ".news") == "You sent 60 by Ashby, and 55 arrived."
}

const two_cart_save = `{"last_region":"vale","games":[["vale",{"region":"vale","year":{"number":1,`
  + `"tolls":[{"share":[3,"down"]},{"above":50},{"per_batch":[1,12,"full"]}],"harvest":72},`
  + `"notes":[{"named":{"share":[3,"down"]},"refused":[],"gossip":"nothing"},`
  + `{"named":{"above":50},"refused":[],"gossip":"nothing"},`
  + `{"named":{"per_batch":[1,12,"full"]},"refused":[],"gossip":"nothing"}],`
  + `"trials":[],"harvest_route":[1,2],"second_cart":{"load":22,"route":[0,2]},`
  + `"best_so_far":[{"load":50,"route":[1,2]},{"load":22,"route":[0,2]}]}]],"past_records":[]}`

test "a game that's sold in two carts is saved in the words that it always was" {
  tab = open_at_harvest(:vale)
  lay_two_carts(tab, 50, ["Bramley", "Clove"], ["Ashby", "Clove"])
  sell(tab)
  expect saved_text(tab) == two_cart_save
}

test "a game that was saved with two carts opens at its verdict, and is saved again unchanged" {
  tab = open_save(two_cart_save)
  expect text_of(tab, ".score") == "60 of 72 reached the market"
  expect text_of(tab, ".standing") == "That’s 7 onions short of the best plan, which brings 67."
  tab.click("On to Leek Fen")
  expect saved_text(tab) == two_cart_save.replace(`"last_region":"vale"`, `"last_region":"fen"`)
}

test "damage to the pencilled tolls spares the game, and the next pencilling is kept" {
  tab = open_tab("/")
  go_through(tab, ["Ashby"])
  send(tab, [60])
  name_toll(tab, "Bramley", "All above a limit", [("Limit", "50")])
  pencil(tab, "Ashby", "A flat fee", [("Fee", "7")])
  expect text_of(tab, ".sign") == "7 flat? | all above 50 | toll?"

  tab.store(:local, "onion-road-pencil", "nonsense")
  tab.reload()
  expect text_of(tab, ".sign") == "toll? | all above 50 | toll?"
  expect text_of(tab, ".route") == "Pick villages on the map to lay a route to the market."
  expect text_of(tab, ".stops li") == "Ashby 60 − 20 = 40" and tab.is_visible("1 of 3 named")

  pencil(tab, "Ashby", "A flat fee", [("Fee", "8")])
  tab.reload()
  expect text_of(tab, ".sign") == "8 flat? | all above 50 | toll?" and tab.value("Fee") == "8"
}
