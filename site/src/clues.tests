// Village 0 has a road to itself, and village 1 can only be reached through it.
const lane: List<Road> = [
  Road { from: :farm, to: :village(0) },
  Road { from: :village(0), to: :market },
  Road { from: :village(0), to: :village(1) },
  Road { from: :village(1), to: :market },
]

test "each lead builds on the tolls that are known" {
  tolls: List<Toll> = [:share(3, :down), :above(50)]
  expect next_lead(lane, tolls, []) == Lead { village: 0, route: [0] }
  expect next_lead(lane, tolls, [0]) == Lead { village: 1, route: [0, 1] }
  expect next_lead(lane, tolls, [0, 1]) is none
  expect are_deducible(lane, tolls)
}

test "a limit can't be deduced unless two loads that reach it are over it" {
  expect are_deducible(lane, [:above(52), :above(50)])
  expect not are_deducible(lane, [:above(50), :above(50)])

  // Here the second village might as well take one onion from any load over fifty.
  expect not are_deducible(lane, [:above(51), :above(50)])
}

test "rounding can't be deduced if every load that comes divides evenly" {
  expect not are_deducible(lane, [:leftovers(6), :share(3, :up)])
  expect are_deducible(lane, [:leftovers(7), :share(3, :up)])
}

test "nothing can be deduced if no village has a road to itself" {
  expect not are_deducible([lane[0], lane[2], lane[3]], [:flat(3), :flat(4)])
}
