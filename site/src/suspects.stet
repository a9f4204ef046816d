// The list of every toll that a player could propose.
import ./toll { Batch, Counting, Fee, Limit, Parts, Rounding, Toll, cart_capacity }

pub fn all_tolls() -> List<Toll> {
  claim every toll: Toll { result.has(toll) }

  var tolls = tolls_without_fee()
  for fee in 1..=30 {
    invariant every toll: Toll { fee_of(toll) >= fee or tolls.has(toll) }

    tolls.append(tolls_with_fee(fee))
  }

  tolls
}

spec fn fee_of(toll: Toll) -> Int {
  match toll {
    :flat(fee) | :per_batch(fee, _, _) | :heavy(fee, _) => fee
    else => 0
  }
}

fn tolls_without_fee() -> List<Toll> {
  claim every toll: Toll { fee_of(toll) != 0 or result.has(toll) }

  var tolls = List<Toll>()
  for parts in 2..=12 {
    invariant every done: Parts {
      every rounding: Rounding { done >= parts or tolls.has(:share(done, rounding)) }
    }

    tolls.push(:share(parts, :down))
    tolls.push(:share(parts, :up))
    tolls.push(:share(parts, :nearest))
  }

  for limit in 1..cart_capacity {
    invariant every done: Limit { done >= limit or tolls.has(:above(done)) }

    tolls.push(:above(limit))
  }

  for sack in 2..=30 {
    invariant every done: Batch { done >= sack or tolls.has(:leftovers(done)) }

    tolls.push(:leftovers(sack))
  }

  tolls
}

fn tolls_with_fee(fee: Fee) -> List<Toll> {
  claim every toll: Toll { fee_of(toll) != fee or result.has(toll) }

  var tolls: List<Toll> = [:flat(fee)]
  for batch in 2..=30 {
    invariant every done: Batch {
      every counting: Counting { done >= batch or tolls.has(:per_batch(fee, done, counting)) }
    }

    tolls.push(:per_batch(fee, batch, :full))
    tolls.push(:per_batch(fee, batch, :started))
  }

  for limit in 1..cart_capacity {
    invariant every done: Limit { done >= limit or tolls.has(:heavy(fee, done)) }

    tolls.push(:heavy(fee, limit))
  }

  tolls
}
