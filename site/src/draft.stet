// A toll as it stands in the form, where it may be half filled in.
import json { Json }
import ./toll { Batch, Counting, Fee, Kind, Limit, Parts, Rounding, Toll }

pub data Draft {
  kind: Kind? = none,
  parts: Parts = 2,
  rounding: Rounding = :down,
  counting: Counting = :full,
  fee: Fee? = 1,
  batch: Batch? = 5,
  limit: Limit? = 30,
}

pub Draft is Json

pub fn Draft.toll(self) -> Toll? {
  match try @kind {
    :share => Toll.share(@parts, @rounding)
    :per_batch => Toll.per_batch(try @fee, try @batch, @counting)
    :above => Toll.above(try @limit)
    :flat => Toll.flat(try @fee)
    :leftovers => Toll.leftovers(try @batch)
    :heavy => Toll.heavy(try @fee, try @limit)
  }
}
