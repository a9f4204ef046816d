fn figure(number: Load?) -> Text { number.map(it => "{it}") else "?" }

// The route goes through the villages in the order of their tolls.
fn sums(named: [Toll?], sent: Load, arrived: Load) -> Text {
  reckon(named, List.filled_by(named.size, i => i), sent, arrived)
    .map(line => "{figure(line.brought)} - {figure(line.taken)} = {figure(line.left)}")
    .join(", ")
}

test "one unnamed toll is worked out from both ends" {
  expect sums([none], 59, 40) == "59 - 19 = 40"
  expect sums([:above(50), none, :flat(9)], 60, 37) == "60 - 10 = 50, 50 - 4 = 46, 46 - 9 = 37"
}

test "two unnamed tolls keep their shares of a loss to themselves, unless there was none" {
  expect sums([none, none], 60, 37) == "60 - ? = ?, ? - ? = 37"
  expect sums([none, none], 60, 59) == "60 - ? = ?, ? - ? = 59"
  expect sums([none, none], 60, 60) == "60 - 0 = 60, 60 - 0 = 60"
}

test "working back through a named toll stops where two loads would leave the same" {
  expect sums([none, :above(50)], 100, 50) == "100 - ? = ?, ? - ? = 50"
  expect sums([none, :above(50)], 60, 40) == "60 - 20 = 40, 40 - 0 = 40"
  expect sums([none, :share(3, :down)], 60, 34) == "60 - ? = ?, ? - ? = 34"
  expect sums([none, :share(3, :down)], 60, 33) == "60 - 11 = 49, 49 - 16 = 33"
  expect sums([none, :flat(9)], 8, 0) == "8 - ? = ?, ? - ? = 0"

  // A third leaves 34 of 50 or of 51, but only 50 were sent.
  expect sums([none, :share(3, :down)], 50, 34) == "50 - 0 = 50, 50 - 16 = 34"
}

test "a named toll's cut can be certain when its load isn't" {
  expect sums([none, :flat(9), none], 61, 39) == "61 - ? = ?, ? - 9 = ?, ? - ? = 39"
  expect sums([none, :flat(9), none], 61, 0) == "61 - ? = ?, ? - ? = ?, ? - ? = 0"
}

test "a load can be certain between two unnamed tolls" {
  expect sums([none, :leftovers(15), none], 40, 27) == "40 - ? = ?, ? - ? = 30, 30 - 3 = 27"
}

// Every way that the journey could go, as the load on each leg.
fn journeys(named: [Toll?], route: [Village], sent: Int) -> List<List<Int>> {
  village = route.first() else return [[sent]]
  var found = List<List<Int>>()
  for taken in 0..=sent {
    if named[village] is some(toll) and toll.cut(sent) != taken { continue }
    for rest in journeys(named, route[1..], sent - taken) { found.push([sent] + rest) }
  }

  found
}

fn certain(numbers: [Int]) -> Load? {
  if numbers.min() == numbers.max() { numbers[0] } else { none }
}

const small_tolls: List<Toll?> = [
  none, :share(3, :nearest), :per_batch(2, 4, :started), :above(5), :flat(2), :leftovers(4),
  :heavy(3, 6),
]

test "a figure is given just when every journey that fits the trial agrees on it" {
  named = [each(small_tolls), each(small_tolls), each(small_tolls)]
  route: List<Village> = [2, 0, 1]
  for sent in 0..=10 {
    all = journeys(named, route, sent)
    for arrived in 0..=sent {
      fitting = all.filter(legs => legs.last() == arrived)
      if fitting.is_empty() { continue }
      expect reckon(named, route, sent, arrived) == List.filled_by(route.size, i => Line {
        village: route[i],
        brought: certain(fitting.map(legs => legs[i])),
        taken: certain(fitting.map(legs => legs[i] - legs[i + 1])),
        left: certain(fitting.map(legs => legs[i + 1])),
      })
    }
  }
}
