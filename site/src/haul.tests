const tolls: List<Toll> = [:share(3, :down), :above(50), :heavy(30, 60), :flat(5)]

test "the order of the villages changes what arrives" {
  expect arrival(tolls, [0, 1], 100) == 50
  expect arrival(tolls, [1, 0], 100) == 34
}

test "each deduction starts from what the last one left" {
  expect deductions(tolls, [0, 2, 1], 100) == [
    Deduction { village: 0, brought: 100, taken: 33, left: 67 },
    Deduction { village: 2, brought: 67, taken: 30, left: 37 },
    Deduction { village: 1, brought: 37, taken: 0, left: 37 },
  ]
}

test "the best route may pay a small toll, to slip under a large one" {
  roads = [
    Road { from: :farm, to: :village(2) },
    Road { from: :farm, to: :village(3) },
    Road { from: :village(3), to: :village(2) },
    Road { from: :village(2), to: :market },
  ]
  expect best_route(all_routes(roads), tolls, 65) == some([3, 2])
  expect best_route(all_routes(roads), tolls, 66) == some([2])
  expect best_route(all_routes(roads[..3]), tolls, 66) is none
}
