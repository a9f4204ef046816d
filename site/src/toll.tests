fn cuts(toll: Toll, loads: [Load]) -> List<Int> { loads.map(load => Int(toll.cut(load))) }

test "a share rounds as it says" {
  expect cuts(:share(4, :down), [0, 8, 9, 10, 11]) == [0, 2, 2, 2, 2]
  expect cuts(:share(4, :up), [0, 8, 9, 10, 11]) == [0, 2, 3, 3, 3]
  expect cuts(:share(4, :nearest), [0, 8, 9, 10, 11]) == [0, 2, 2, 3, 3]
}

test "a batch that's only started is charged for if the toll says so" {
  expect cuts(:per_batch(2, 12, :full), [0, 11, 12, 13, 120]) == [0, 0, 2, 2, 20]
  expect cuts(:per_batch(2, 12, :started), [0, 11, 12, 13, 120]) == [0, 2, 2, 4, 20]
}

test "a load that's just at a limit passes free" {
  expect cuts(:above(50), [49, 50, 51, 120]) == [0, 0, 1, 70]
  expect cuts(:heavy(9, 50), [49, 50, 51, 120]) == [0, 0, 9, 9]
}

test "the leftovers are what doesn't fill a sack" {
  expect cuts(:leftovers(8), [7, 8, 9, 119]) == [7, 0, 1, 7]
}

test "a cart that can't pay gives what it has" {
  expect cuts(:flat(7), [0, 3, 7, 8]) == [0, 3, 7, 7]
  expect cuts(:per_batch(5, 10, :started), [2]) == [2]
  expect cuts(:heavy(30, 10), [11]) == [11]
}

test "tolls match by what they take, and not by their words" {
  expect Toll.share(12, :down).matches(:per_batch(1, 12, :full))
  expect Toll.share(2, :up).matches(:share(2, :nearest))
  expect not Toll.share(3, :up).matches(:share(3, :nearest))
}

test "one load is enough to tell two tolls apart, at either end of the range" {
  expect not Toll.heavy(1, 119).matches(:heavy(2, 119))
  expect not Toll.flat(1).matches(:heavy(1, 1))
}

test "each toll knows its kind" {
  tolls: List<Toll> = [
    :share(2, :up), :per_batch(1, 2, :full), :above(1), :flat(1), :leftovers(2), :heavy(1, 1),
  ]
  expect tolls.map(toll => toll.kind().name).join(" ")
    == "share per_batch above flat leftovers heavy"
}

// The suggestion and its claims share this function, so no proof would notice a slip in it.
test "the Rules allow just the limits that are multiples of five, for both kinds that have one" {
  fives = List.filled_by(23, i => 5 * (i + 1))
  for limit in 1..cart_capacity {
    expect Toll.above(limit).has_round_limit() == fives.has(limit)
    expect Toll.heavy(7, limit).has_round_limit() == fives.has(limit)
  }

  others: List<Toll> = [:share(7, :up), :per_batch(3, 7, :full), :flat(7), :leftovers(7)]
  expect others.all(toll => toll.has_round_limit())
}
