// Works out what happened at each stop of a trial, as far as the player could on paper. Nothing
// here sees the true tolls. Throughout, `named` has each village's toll, if it has been named.
import ./haul { left_after }
import ./roads { Village }
import ./toll { Load, Toll }

// A deduction as the player knows it. A figure is none if it could have been more than one number.
pub data Line { village: Village, brought: Load?, taken: Load?, left: Load? }

// For all that the player knows, an unnamed toll might take anything.
spec fn could_leave(toll: Toll?, brought: Load, left: Load) -> Bool {
  if toll is some(known) { left == brought - known.cut(brought) } else { left <= brought }
}

// Whether the cart could hold this load after `leg` stops, going by what was sent.
spec fn could_reach(named: [Toll?], route: [Village], sent: Load, leg: Size, load: Load) -> Bool {
  require leg <= route.size, every village in route { village < named.size }

  if leg == 0 { return load == sent }
  any brought: Load {
    could_reach(named, route, sent, leg - 1, brought)
      and could_leave(named[route[leg - 1]], brought, load)
  }
}

// The same, going by what arrived.
spec fn could_end(named: [Toll?], route: [Village], arrived: Load, leg: Size, load: Load) -> Bool {
  require leg <= route.size, every village in route { village < named.size }

  if leg == route.size { return load == arrived }
  any left: Load {
    could_leave(named[route[leg]], load, left) and could_end(named, route, arrived, leg + 1, left)
  }
}

// Whether the trial could have happened, and the line is true of this stop however it did.
pub spec fn is_certain(
  named: [Toll?],
  route: [Village],
  sent: Load,
  arrived: Load,
  stop: Size,
  line: Line,
) -> Bool {
  require stop < route.size, every village in route { village < named.size }

  (any load: Load {
    could_reach(named, route, sent, stop, load) and could_end(named, route, arrived, stop, load)
  })
    and every brought: Load {
      every left: Load {
        could_happen = could_reach(named, route, sent, stop, brought)
          and could_leave(named[route[stop]], brought, left)
          and could_end(named, route, arrived, stop + 1, left)
        if could_happen { is_true_of(line, brought, left) }
      }
    }
}

pub spec fn gives_as_much(line: Line, other: Line) -> Bool {
  (other.brought is none or line.brought == other.brought)
    and (other.taken is none or line.taken == other.taken)
    and (other.left is none or line.left == other.left)
}

// Whether each figure that the line gives is that of this deduction.
pub spec fn is_true_of(line: Line, brought: Load, left: Load) -> Bool {
  (line.brought is none or line.brought == brought)
    and (if line.taken is some(taken) { taken == brought - left } else { true })
    and (line.left is none or line.left == left)
}

spec fn are_named_rightly(named: [Toll?], tolls: [Toll]) -> Bool {
  named.size == tolls.size and every village, toll in named {
    if toll is some(known) { known.matches(tolls[village]) }
  }
}

pub fn reckon(named: [Toll?], route: [Village], sent: Load, arrived: Load) -> List<Line> {
  require every village in route { village < named.size }
  claim result.size == route.size and every i, line in result { line.village == route[i] }

  // Whatever the unnamed tolls are, a figure that's given is what really happened.
  claim every tolls: List<Toll> {
    if are_named_rightly(named, tolls) and left_after(tolls, route, sent) == arrived {
      every i, line in result {
        is_true_of(
          line,
          left_after(tolls, route[..i], sent),
          left_after(tolls, route[..i + 1], sent),
        )
      }
    }
  }

  // No figure is kept back that's the same in all the ways that the stop could have gone.
  claim every i, line in result {
    every other: Line {
      if is_certain(named, route, sent, arrived, i, other) { gives_as_much(line, other) }
    }
  }

  loads = possible_loads(named, route, sent, arrived)

  // The load that the cart really held is never ruled out.
  prove every tolls: List<Toll> {
    every leg in 0..=route.size {
      if are_named_rightly(named, tolls) and left_after(tolls, route, sent) == arrived {
        loads[leg].has(left_after(tolls, route[..leg], sent))
      }
    }
  } by {
    true_load_could_end(named, tolls, route, sent, leg)
  }

  var lines = List<Line>()
  for i, village in route {
    line = line_at(village, named[village], loads[i], loads[i + 1])
    prove are_linked(named[village], loads[i], loads[i + 1])
    lines.push(line)
  }

  lines
}

proof fn true_load_could_end(
  named: [Toll?],
  tolls: [Toll],
  route: [Village],
  sent: Load,
  leg: Size,
) {
  require are_named_rightly(named, tolls), leg <= route.size
  require every village in route { village < named.size }

  spec arrived = left_after(tolls, route, sent)
  claim could_end(named, route, arrived, leg, left_after(tolls, route[..leg], sent))

  if leg < route.size { true_load_could_end(named, tolls, route, sent, leg + 1) }
}

// For each leg of the journey, from the farm to the market, all that the cart could have held.
fn possible_loads(named: [Toll?], route: [Village], sent: Load, arrived: Load) -> List<List<Load>> {
  require every village in route { village < named.size }
  claim result.size == route.size + 1
  claim every leg, held in result {
    every load: Load {
      held.has(load)
        == (could_reach(named, route, sent, leg, load)
          and could_end(named, route, arrived, leg, load))
    }
  }

  var loads: List<List<Load>> = [[sent]]
  for i, village in route {
    invariant loads.size == i + 1 and every leg, held in loads {
      every load: Load { held.has(load) == could_reach(named, route, sent, leg, load) }
    }

    loads.push(work_forward(named[village], loads[i]))
  }

  loads[route.size].retain(load => load == arrived)
  for i, village in reverse route {
    invariant loads.size == route.size + 1 and every leg, held in loads {
      every load: Load {
        held.has(load)
          == (could_reach(named, route, sent, leg, load)
            and (leg < i or could_end(named, route, arrived, leg, load)))
      }
    }

    loads[i] = work_back(named[village], loads[i], loads[i + 1])
  }

  loads
}

// What a village could leave of these loads.
fn work_forward(toll: Toll?, brought: [Load]) -> List<Load> {
  claim every left: Load {
    result.has(left) == any load in brought { could_leave(toll, load, left) }
  }

  if toll is some(known) { return brought.map(load => load - known.cut(load)) }
  most = brought.max() else return []
  List.filled_by(most + 1, load => load)
}

// Those of the loads brought that could have become one of the loads left.
fn work_back(toll: Toll?, brought: [Load], left: [Load]) -> List<Load> {
  claim every load: Load {
    result.has(load) == (brought.has(load) and any rest in left { could_leave(toll, load, rest) })
  }

  if toll is some(known) {
    return brought.filter(load => left.has(load - known.cut(load)))
  }

  least = left.min() else return []
  brought.filter(load => load >= least)
}

// Whether each load before a village could become one of those after it, and the other way round.
spec fn are_linked(toll: Toll?, before: [Load], after: [Load]) -> Bool {
  every brought in before {
    any left in after { could_leave(toll, brought, left) }
  }
    and every left in after {
      any brought in before { could_leave(toll, brought, left) }
    }
}

spec fn is_true_of_all(line: Line, toll: Toll?, before: [Load], after: [Load]) -> Bool {
  every brought in before {
    every left in after {
      if could_leave(toll, brought, left) { is_true_of(line, brought, left) }
    }
  }
}

fn line_at(village: Village, toll: Toll?, before: [Load], after: [Load]) -> Line {
  claim result.village == village and is_true_of_all(result, toll, before, after)
  claim every other: Line {
    if are_linked(toll, before, after) and is_true_of_all(other, toll, before, after) {
      before.is_empty() or gives_as_much(result, other)
    }
  }

  (brought, left) = (agreed(before), agreed(after))
  taken = if toll is some(known) {
    agreed(before.map(load => known.cut(load)))
  } else if brought is some(came) and left is some(went) {
    some(came - went)
  } else {
    none
  }

  Line { village, brought, taken, left }
}

// The number that they all are, if there is one.
fn agreed(numbers: [Load]) -> Load? {
  first = try numbers.first()
  if numbers.all(number => number == first) { first } else { none }
}
