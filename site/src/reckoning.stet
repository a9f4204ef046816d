// Works out what happened at each stop of a trial, as far as the player could on paper. Nothing
// here sees the true tolls. Throughout, `named` has each village's toll, if it has been named.
import ./roads { Village }
import ./toll { Load, Toll }

// A deduction as the player knows it. A figure is none if it could have been more than one number.
pub data Line { village: Village, brought: Load?, taken: Load?, left: Load? }

pub fn reckon(named: [Toll?], route: [Village], sent: Load, arrived: Load) -> List<Line> {
  loads = possible_loads(named, route, sent, arrived)
  List.filled_by(route.size, i => line_at(route[i], named[route[i]], loads[i], loads[i + 1]))
}

// For each leg of the journey, from the farm to the market, all that the cart could have held.
fn possible_loads(named: [Toll?], route: [Village], sent: Load, arrived: Load) -> List<List<Load>> {
  var loads: List<List<Load>> = [[sent]]
  for i, village in route { loads.push(work_forward(named[village], loads[i])) }

  loads[route.size].retain(load => load == arrived)
  for i, village in reverse route { loads[i] = work_back(named[village], loads[i], loads[i + 1]) }

  loads
}

// What a village could leave of these loads. An unnamed toll might take anything.
fn work_forward(toll: Toll?, brought: [Load]) -> List<Load> {
  if toll is some(known) { return brought.map(load => load - known.cut(load)) }
  most = brought.max() else return []
  List.filled_by(most + 1, load => load)
}

// Those of the loads brought that could have become one of the loads left.
fn work_back(toll: Toll?, brought: [Load], left: [Load]) -> List<Load> {
  if toll is some(known) {
    return brought.filter(load => left.has(load - known.cut(load)))
  }

  least = left.min() else return []
  brought.filter(load => load >= least)
}

fn line_at(village: Village, toll: Toll?, before: [Load], after: [Load]) -> Line {
  (brought, left) = (agreed(before), agreed(after))
  taken = if toll is some(known) {
    agreed(before.map(load => known.cut(load)))
  } else if brought is some(came) and left is some(went) {
    some(came - went)
  } else {
    none
  }

  Line { village, brought, taken, left }
}

// The number that they all are, if there is one.
fn agreed(numbers: [Load]) -> Load? {
  first = try numbers.first()
  if numbers.all(number => number == first) { first } else { none }
}
