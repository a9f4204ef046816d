import ./roads { Route }

// The innkeeper gives away every toll, so this year can't win Sharp eye.
fn sell_by_gossip(edit game: Game, route: Route) {
  for village in 0..game.notes.size {
    for _ in 0..2 { game.ask_at_inn(village) }
    :everything(toll) = game.notes[village].gossip else panic("the second visit tells all")
    expect game.propose(village, toll)
  }

  expect game.send_harvest(route)
}

test "a worse year doesn't lower a map's record" {
  var progress = Progress {}
  progress.past_records[:vale] = 3
  progress.play(:vale, game => sell_by_gossip(edit game, [0, 2]))
  progress.start_next_year(:vale)
  expect (progress.record(:vale), progress.record(:fen)) == (3, 0)
}

test "starting the next year twice starts only one" {
  var progress = Progress {}
  progress.play(:vale, game => sell_by_gossip(edit game, [0, 2]))
  for _ in 0..2 { progress.start_next_year(:vale) }
  expect progress.game(:vale).year_number() == 2 and progress.record(:vale) == 1
}
