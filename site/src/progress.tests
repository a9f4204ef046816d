import ./plan { Plan, Trip }
import ./roads { Route }

// The innkeeper gives away every toll, so this year can't win Sharp eye.
fn name_by_gossip(edit game: Game) {
  for village in 0..game.notes.size {
    for _ in 0..2 { game.ask_at_inn(village) }
    :everything(toll) = game.notes[village].gossip else panic("the second visit tells all")
    expect game.propose(village, toll)
  }
}

fn sell_by_gossip(edit game: Game, route: Route) {
  name_by_gossip(edit game)
  expect game.send_harvest([Trip { load: game.harvest(), route }])
}

const two_carts: Plan = [Trip { load: 50, route: [1, 2] }, Trip { load: 22, route: [0, 2] }]

test "a worse year doesn't lower a map's record" {
  var progress = Progress {}
  progress.past_records[:vale] = 3
  progress.play(:vale, game => sell_by_gossip(edit game, [0, 2]))
  progress.start_next_year(:vale)
  expect (progress.record(:vale), progress.record(:fen)) == (3, 0)
}

test "starting the next year twice starts only one" {
  var progress = Progress {}
  progress.play(:vale, game => sell_by_gossip(edit game, [0, 2]))
  for _ in 0..2 { progress.start_next_year(:vale) }
  expect progress.game(:vale).year_number() == 2 and progress.record(:vale) == 1
}

// The save reads back as it was, and after the edit the vale starts afresh.
fn expect_edit_is_caught(progress: Progress, truth: Str, lie: Str) {
  saved = json.encode(progress)
  expect read_save(saved)?.game(:vale) == progress.games[:vale]
  expect saved.contains(truth)
  expect read_save(saved.replace(truth, lie))?.game(:vale) == Game(:vale)
}

test "a save's trials, refusals and gossip are held to its tolls" {
  var progress = Progress {}
  progress.play(:vale, game => {
    _ = game.send_trial([0], 60)
    _ = game.propose(0, :share(4, :down))
    game.ask_at_inn(0)
  })

  (truth, lie) = each(
    (`"arrived":40`, `"arrived":90`),
    (`"arrived":40`, `"arrived":39`),
    (`"sent":60`, `"sent":61`),
    (`"route":[0]`, `"route":[1]`),
    (`{"share":[4,"down"]}`, `{"share":[3,"down"]}`),
    (`{"kind":"share"}`, `{"kind":"flat"}`),
    (`{"kind":"share"}`, `{"everything":{"flat":3}}`),
  )
  expect_edit_is_caught(progress, truth, lie)
}

test "a saved harvest can't have crossed the marsh" {
  var progress = Progress {}
  progress.play(:vale, game => sell_by_gossip(edit game, [1, 2]))
  expect_edit_is_caught(progress, `"harvest_route":[1,2]`, `"harvest_route":[1]`)
}

test "a saved second cart needs a first, a share of the harvest and an open route" {
  var progress = Progress {}
  progress.play(:vale, game => name_by_gossip(edit game))
  expect progress.play(:vale, game => game.send_harvest(two_carts))
  (truth, lie) = each(
    (`"load":22`, `"load":0`),
    (`"load":22`, `"load":72`),
    (`"load":22`, `"load":73`),
    (`"route":[0,2]`, `"route":[0]`),
    (`"route":[0,2]`, `"route":[9]`),
    (`"harvest_route":[1,2],`, ""),
  )
  expect_edit_is_caught(progress, truth, lie)
}

test "a saved best so far has to be a plan that could be sent" {
  var progress = Progress {}
  progress.play(:vale, game => {
    name_by_gossip(edit game)
    game.lay(two_carts)
  })

  (truth, lie) = each((`"load":22`, `"load":23`), (`"route":[0,2]`, `"route":[9]`))
  expect_edit_is_caught(progress, truth, lie)
}

test "a saved year with no harvest, which could never be sent, starts afresh" {
  var progress = Progress {}
  progress.play(:vale, game => name_by_gossip(edit game))
  expect_edit_is_caught(progress, `"harvest":72`, `"harvest":0`)
}

test "a better year raises a map's record, and the next year doesn't take it away" {
  var progress = Progress {}
  progress.past_records[:vale] = 1
  progress.play(:vale, game => sell_by_gossip(edit game, [1, 2]))
  expect progress.record(:vale) == 2
  progress.start_next_year(:vale)
  expect progress.record(:vale) == 2
}

test "a saved game with a toll that's wrongly named is refused" {
  var progress = Progress {}
  expect progress.play(:vale, game => game.propose(1, :above(50)))
  expect_edit_is_caught(progress, `"named":{"above":50}`, `"named":{"above":55}`)
}

test "whichever word or number of one map's game is damaged, the rest of the save is kept" {
  var progress = Progress { last_region: :fen }
  progress.past_records[:vale] = 3
  _ = progress.play(:fen, game => game.send_trial([0], 60))
  progress.play(:vale, game => {
    _ = game.send_trial([0], 60)
    _ = game.propose(0, :share(4, :down))
    name_by_gossip(edit game)
    game.lay(two_carts)
    expect game.send_harvest(two_carts)
  })

  expect progress.play(:moor, game => game.propose(0, :leftovers(9)))
  saved = json.encode(progress)
  expect read_save(saved) == progress

  region = each(progress.games.keys())
  game = json.encode(progress.games[region])
  for at, byte in game.bytes {
    if byte is not ('a'..='z' | '0'..='9') { continue }
    damaged = "{game[..at]}{if byte.is_digit() { "99" } else { "x" }}{game[at + 1..]}"
    found = read_save(saved.replace(game, damaged))
    expect found?.past_records == progress.past_records and found?.last_region == Region.fen
    for other, kept in progress.games { expect other == region or found?.game(other) == kept }
  }
}
