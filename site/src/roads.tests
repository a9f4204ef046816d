// Villages 0 and 1 are neighbors, and both lead to the market. Village 2 is a dead end.
const diamond: List<Road> = [
  Road { from: :farm, to: :village(0) },
  Road { from: :village(1), to: :farm },
  Road { from: :village(0), to: :village(1) },
  Road { from: :village(1), to: :village(2) },
  Road { from: :village(0), to: :market },
  Road { from: :market, to: :village(1) },
]

test "the routes pass through neighbors in either order" {
  expected: List<Route> = [[0], [0, 1], [1], [1, 0]]
  expect all_routes(diamond) == expected
}

test "a route keeps to the roads, never doubles back, and ends at the market" {
  expect is_route(diamond, [1, 0])
  expect not is_route(diamond, [])
  expect not is_route(diamond, [2, 1])
  expect not is_route(diamond, [1, 2, 1])
  expect can_drive(diamond, [1, 2]) and not is_route(diamond, [1, 2])
}

test "a map without roads has no routes" { expect all_routes([]).is_empty() }

test "two roads between the same places make one route" {
  beside = [Road { from: :village(0), to: :farm, is_low: true }]
  expect all_routes(diamond + beside) == all_routes(diamond)
}
