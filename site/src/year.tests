// Each village has a road to itself, so any tolls can be deduced.
const fork: List<Road> = [
  Road { from: :farm, to: :village(0) },
  Road { from: :farm, to: :village(1) },
  Road { from: :village(0), to: :market },
  Road { from: :village(1), to: :market },
]

fn year_of(tolls: List<Toll>) -> Year { Year { number: 1, tolls, harvest: 90 } }

test "a year is no good if two routes tie for the best" {
  expect is_good_puzzle(fork, year_of([:flat(30), :above(61)]))
  expect not is_good_puzzle(fork, year_of([:flat(30), :above(60)]))
}

test "a marsh road can neither spoil the winner nor be one" {
  marsh = [
    Road { from: :farm, to: :village(2), is_low: true },
    Road { from: :village(2), to: :market },
  ]
  expect is_good_puzzle(fork + marsh, year_of([:flat(9), :flat(8), :above(82)]))
  expect not is_good_puzzle(fork + marsh, year_of([:flat(9), :above(81), :flat(8)]))
  expect not is_good_puzzle([Road { from: :farm, to: :market, is_low: true }], year_of([]))
}

test "a year is no good if two villages take the same, even in other words" {
  third_way = [Road { from: :farm, to: :village(2) }, Road { from: :village(2), to: :market }]
  roads = fork + third_way
  expect is_good_puzzle(roads, year_of([:share(8, :down), :flat(2), :per_batch(1, 8, :started)]))
  expect not is_good_puzzle(roads, year_of([:share(8, :up), :flat(2), :per_batch(1, 8, :started)]))
}

test "the best route has to save a third of the harvest" {
  expect is_good_puzzle(fork, year_of([:above(30), :above(20)]))
  expect not is_good_puzzle(fork, year_of([:above(29), :above(20)]))
}

test "a year is no good if a toll can't be deduced" {
  lane = fork[..1] + fork[2..] + [Road { from: :village(0), to: :village(1) }]
  expect is_good_puzzle(lane, year_of([:above(52), :above(50)]))
  expect not is_good_puzzle(lane, year_of([:above(51), :above(50)]))
}
