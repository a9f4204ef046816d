// Each year the villages set new tolls, and the farm has a new harvest.
import json { Json }
import random { Rng }
import ./clues { are_deducible }
import ./haul { arrival }
import ./roads { Road, all_routes, high_roads }
import ./toll { Counting, Kind, Load, Rounding, Toll, cart_capacity }

pub data Year { number: Int, tolls: List<Toll>, harvest: Load }
Year is Json

// Draws years until one makes a good puzzle. The same map and number always give the same year.
pub fn draw_year(roads: [Road], village_count: Size, number: Int) -> Year {
  claim is_good_puzzle(roads, result)

  var rng = random.stream(number, village_count)
  for _ in 0..1000 {
    // The kinds that round are the most fun to work out, so there are two of each in the hat.
    kinds = rng.sample(Kind.all[..] + [Kind.share, Kind.per_batch], village_count)
    var tolls = List<Toll>()
    for kind in kinds { tolls.push(draw_toll(edit rng, kind)) }
    year = Year { number, tolls, harvest: rng.between(80, cart_capacity) }
    if is_good_puzzle(roads, year) { return year }
  }

  panic("this map's roads don't allow a good puzzle")
}

pub fn is_good_puzzle(roads: [Road], year: Year) -> Bool {
  has_clear_winner(high_roads(roads), year) and are_deducible(roads, year.tolls)
}

// Whether one route beats all the others, and saves at least a third of the harvest.
fn has_clear_winner(roads: [Road], year: Year) -> Bool {
  arrivals = all_routes(roads).map(route => arrival(year.tolls, route, year.harvest))
  most = arrivals.max() else return false
  arrivals.count(arrived => arrived == most) == 1 and 3 * most >= year.harvest
}

// Villages like round numbers, which also keeps the search for a limit short.
fn draw_toll(edit rng: Rng, kind: Kind) -> Toll {
  match kind {
    :share => :share(pick(edit rng, [3, 4, 5, 6, 7, 8, 10]), pick(edit rng, Rounding.all))
    :per_batch => :per_batch(
      rng.between(1, 3),
      pick(edit rng, [8, 10, 12, 15, 20]),
      pick(edit rng, Counting.all),
    )
    :above => :above(5 * rng.between(10, 18))
    :flat => :flat(rng.between(4, 15))
    :leftovers => :leftovers(pick(edit rng, [7, 8, 9, 10, 12, 15]))
    :heavy => :heavy(rng.between(10, 25), 10 * rng.between(4, 9))
  }
}

fn pick<T: Copy + Owned>(edit rng: Rng, choices: [T]) -> T { choices[rng.below(choices.size)] }
