// The tolls that a village can charge, and what each one takes from a load.
import json { Json }

// The cart holds ten dozen onions.
pub const cart_capacity = 120

pub type Load = Int where 0 <= it <= cart_capacity
pub type Parts = Int where 2 <= it <= 12
pub type Fee = Int where 1 <= it <= 30, "Give a whole number from 1 to 30."
pub type Batch = Int where 2 <= it <= 30, "Give a whole number from 2 to 30."
pub type Limit = Int where 1 <= it < cart_capacity, "Give a whole number from 1 to 119."

// With `nearest`, half an onion rounds up.
pub type Rounding = down | up | nearest

// A toll by the batch charges for the full batches only, or for one that's been started too.
pub type Counting = full | started

pub type Toll =
  | share(parts: Parts, rounding: Rounding)
  | per_batch(fee: Fee, batch: Batch, counting: Counting)
  | above(limit: Limit)
  | flat(fee: Fee)
  | leftovers(sack: Batch)
  | heavy(fee: Fee, limit: Limit)

pub type Kind = share | per_batch | above | flat | leftovers | heavy

Rounding is Json
Counting is Json
Toll is Json
Kind is Json

pub fn Toll.kind(self) -> Kind {
  match self {
    :share(_, _) => :share
    :per_batch(_, _, _) => :per_batch
    :above(_) => :above
    :flat(_) => :flat
    :leftovers(_) => :leftovers
    :heavy(_, _) => :heavy
  }
}

// The Rules promise this of every village's toll, though a player may propose any limit.
pub fn Toll.has_round_limit(self) -> Bool {
  match self {
    :above(limit) | :heavy(_, limit) => limit % 5 == 0
    else => true
  }
}

// How many onions the village takes from a load.
pub fn Toll.cut(self, load: Load) -> Load {
  claim result <= load
  claim is_as_worded(self, load, result)

  due = match self {
    :share(parts, :down) => load / parts
    :share(parts, :up) => load.ceil_div(parts)
    :share(parts, :nearest) => (2 * load + parts) / (2 * parts)
    :per_batch(fee, batch, :full) => fee * (load / batch)
    :per_batch(fee, batch, :started) => fee * load.ceil_div(batch)
    :above(limit) => max(load - limit, 0)
    :flat(fee) => fee
    :leftovers(sack) => load % sack
    :heavy(fee, limit) => if load > limit { fee } else { 0 }
  }

  min(due, load)
}

// What the words of each toll promise about its cut.
spec fn is_as_worded(toll: Toll, load: Int, cut: Int) -> Bool {
  match toll {
    :share(parts, :down) => cut * parts <= load < (cut + 1) * parts
    :share(parts, :up) => (cut - 1) * parts < load <= cut * parts
    :share(parts, :nearest) => -parts < 2 * (cut * parts - load) <= parts
    :per_batch(fee, batch, counting) => {
      batches = load / batch + (if counting == :started and load % batch > 0 { 1 } else { 0 })
      cut == min(fee * batches, load)
    }
    :above(limit) => load - cut == min(load, limit)
    :flat(fee) => load - cut == max(load - fee, 0)
    :leftovers(sack) => cut < sack and (load - cut) % sack == 0
    :heavy(fee, limit) => if load <= limit { cut == 0 } else { load - cut == max(load - fee, 0) }
  }
}

// Whether two tolls take the same from every load that the cart can hold, however they're worded.
pub fn Toll.matches(self, other: Toll) -> Bool {
  claim result == every load: Load { @cut(load) == other.cut(load) }

  for load in 0..=cart_capacity {
    if @cut(load) != other.cut(load) { return false }
  }

  true
}
