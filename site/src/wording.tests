import ./suspects { all_tolls }

test "each toll has a sentence and a sign" {
  cases: List<(Toll, Text, Text)> = [
    (:share(2, :up), "half of the load, rounded up", "1/2, round up"),
    (
      :share(12, :nearest),
      "a twelfth of the load, rounded to the nearest (halves up)",
      "1/12, to nearest",
    ),
    (:per_batch(1, 12, :full), "1 onion for every full dozen", "1 per full 12"),
    (:per_batch(2, 15, :started), "2 onions for every started batch of 15", "2 per started 15"),
    (:above(50), "everything above 50", "all above 50"),
    (:flat(9), "9 onions from every load", "9 flat"),
    (:leftovers(8), "whatever doesn’t fill a sack of 8", "leftovers of 8s"),
    (:heavy(20, 90), "20 onions from any load above 90", "20 if above 90"),
  ]
  for (toll, long, short) in cases { expect sentence(toll) == long and sign(toll) == short }
}

test "no two tolls have the same words, so the rounding is never left out" {
  tolls = all_tolls()
  expect Set.of(tolls.map(toll => sentence(toll))).size == tolls.size
  expect Set.of(tolls.map(toll => sign(toll))).size == tolls.size
}

test "every share and every rounding is called by its own name" {
  expect List.filled_by(11, i => share_name(i + 2)).join(", ")
    == "half, a third, a quarter, a fifth, a sixth, a seventh, an eighth, a ninth, a tenth, "
      + "an eleventh, a twelfth"

  parts: Parts = each(2..=12)
  expect sentence(:share(parts, :down)).ends_with(", rounded down")
  expect sentence(:share(parts, :up)).ends_with(", rounded up")
  expect sentence(:share(parts, :nearest)).ends_with(", rounded to the nearest (halves up)")
}
