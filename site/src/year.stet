// Each year the villages set new tolls, and the farm has a new harvest.
import json { Json }
import random { Rng }
import ./clues { are_deducible, has_lead }
import ./haul { all_arrivals, arrival }
import ./roads { Road, Route, Village, all_routes, high_roads, is_route }
import ./toll { Counting, Kind, Load, Rounding, Toll, cart_capacity }

pub data Year { number: Int, tolls: List<Toll>, harvest: Load }
Year is Json

// The kinds that round are the most fun to work out, so there are two of each.
const hat: List<Kind> = Kind.all[..] + [Kind.share, Kind.per_batch]

// Draws years until one makes a good puzzle. The same map and number always give the same year.
pub fn draw_year(roads: [Road], village_count: Size, number: Int) -> Year {
  require village_count <= hat.size
  claim is_good_puzzle(roads, result)
  claim result.number == number and result.tolls.size == village_count and result.harvest >= 1
  claim every toll in result.tolls { toll.has_round_limit() }

  var rng = random.stream(number, village_count)
  for _ in 0..1000 {
    kinds = rng.sample(hat, village_count)
    var tolls = List<Toll>()
    for kind in kinds { tolls.push(draw_toll(edit rng, kind)) }
    year = Year { number, tolls, harvest: rng.between(80, cart_capacity) }
    if is_good_puzzle(roads, year) { return year }
  }

  panic("this map's roads don't allow a good puzzle")
}

pub fn is_good_puzzle(roads: [Road], year: Year) -> Bool {
  claim if result {
    any winner: Route { beats_all_others(high_roads(roads), year, winner) }
  }

  claim every named: List<Village> {
    if result and any village in 0..year.tolls.size { not named.has(village) } {
      has_lead(roads, year.tolls, named)
    }
  }

  // Each village takes its cut in a different way, and not just in different words.
  claim every i, ours in year.tolls {
    every j, theirs in year.tolls {
      if result and i != j {
        any load: Load { ours.cut(load) != theirs.cut(load) }
      }
    }
  }

  are_all_different(year.tolls)
    and has_clear_winner(high_roads(roads), year)
    and are_deducible(roads, year.tolls)
}

fn are_all_different(tolls: [Toll]) -> Bool {
  every i in 0..tolls.size {
    every j in 0..tolls.size { i == j or not tolls[i].matches(tolls[j]) }
  }
}

spec fn beats_all_others(roads: [Road], year: Year, winner: Route) -> Bool {
  is_route(roads, winner) and every other: Route {
    if is_route(roads, other) and other != winner {
      arrival(year.tolls, other, year.harvest) < arrival(year.tolls, winner, year.harvest)
    }
  }
}

// Whether one route beats all the others, and saves at least a third of the harvest.
fn has_clear_winner(roads: [Road], year: Year) -> Bool {
  claim result == any winner: Route {
    beats_all_others(roads, year, winner)
      and 3 * arrival(year.tolls, winner, year.harvest) >= year.harvest
  }

  arrivals = all_arrivals(roads, year.tolls, year.harvest)
  most = arrivals.max() else return false
  spec routes = all_routes(roads)
  spec first = arrivals.find(most) else 0

  // Only a route that brings the most can be the winner.
  prove every winner: Route {
    if beats_all_others(roads, year, winner) { winner == routes[first] }
  }

  proof is_alone(arrivals, first)

  // It is the winner just when no other brings as many.
  prove (arrivals.count(arrived => arrived == most) == 1)
    == beats_all_others(roads, year, routes[first])
  arrivals.count(arrived => arrived == most) == 1 and 3 * most >= year.harvest
}

// A count of one means that no other position has the same number.
proof fn is_alone(arrivals: [Load], at: Int) {
  require 0 <= at < arrivals.size
  claim (arrivals.count(arrived => arrived == arrivals[at]) == 1)
    == every i, arrived in arrivals { i == at or arrived != arrivals[at] }
}

// Villages like round numbers, which also keeps the search for a limit short.
fn draw_toll(edit rng: Rng, kind: Kind) -> Toll {
  match kind {
    :share => :share(pick(edit rng, [3, 4, 5, 6, 7, 8, 10]), pick(edit rng, Rounding.all))
    :per_batch => :per_batch(
      rng.between(1, 3),
      pick(edit rng, [8, 10, 12, 15, 20]),
      pick(edit rng, Counting.all),
    )
    :above => :above(5 * rng.between(10, 18))
    :flat => :flat(rng.between(4, 15))
    :leftovers => :leftovers(pick(edit rng, [7, 8, 9, 10, 12, 15]))
    :heavy => :heavy(rng.between(10, 25), 10 * rng.between(4, 9))
  }
}

fn pick<T: Copy + Owned>(edit rng: Rng, choices: [T]) -> T { choices[rng.below(choices.size)] }
