// Tolls in words. Wherever a toll rounds, its words say how.
import ./toll { Kind, Parts, Rounding, Toll }

pub table kind_name(kind: Kind) -> Str {
  :share     => "A share"
  :per_batch => "So many per batch"
  :above     => "All above a limit"
  :flat      => "A flat fee"
  :leftovers => "The leftovers"
  :heavy     => "A heavy-load fee"
}

const share_names: List<Text> = [
  "half", "a third", "a quarter", "a fifth", "a sixth", "a seventh", "an eighth", "a ninth",
  "a tenth", "an eleventh", "a twelfth",
]

pub fn share_name(parts: Parts) -> Text { share_names[parts - 2] }

pub table rounding_name(rounding: Rounding) -> Str {
  :down    => "down"
  :up      => "up"
  :nearest => "to the nearest (halves up)"
}

pub fn sentence(toll: Toll) -> Text {
  match toll {
    :share(parts, rounding) => "{share_name(parts)} of the load, rounded {rounding_name(rounding)}"
    :per_batch(fee, 12, counting) => "{onions(fee)} for every {counting.name} dozen"
    :per_batch(fee, batch, counting) => "{onions(fee)} for every {counting.name} batch of {batch}"
    :above(limit) => "everything above {limit}"
    :flat(fee) => "{onions(fee)} from every load"
    :leftovers(sack) => "whatever doesn’t fill a sack of {sack}"
    :heavy(fee, limit) => "{onions(fee)} from any load above {limit}"
  }
}

pub fn sentence_if_known(toll: Toll?) -> Text {
  toll.map(known => sentence(known)) else "an unknown toll"
}

// The few words that fit on a village's signboard.
pub fn sign(toll: Toll) -> Text {
  match toll {
    :share(parts, :nearest) => "1/{parts}, to nearest"
    :share(parts, rounding) => "1/{parts}, round {rounding.name}"
    :per_batch(fee, batch, counting) => "{fee} per {counting.name} {batch}"
    :above(limit) => "all above {limit}"
    :flat(fee) => "{fee} flat"
    :leftovers(sack) => "leftovers of {sack}s"
    :heavy(fee, limit) => "{fee} if above {limit}"
  }
}

pub fn onions(count: Int) -> Text { count.with_noun("onion", "onions") }

pub table cart_name(cart: Size, cart_count: Size) -> Str {
  _ | 1 => "One cart"
  0 | _ => "First cart"
  _ | _ => "Second cart"
}
