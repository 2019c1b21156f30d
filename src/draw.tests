// Each of the 24 orders is expected 500 times, give or take 22.
test "every order is equally likely, with a new seed or in a new reshuffle" {
  (first_seed, has_new_seeds) = (Seed(), each(true, false))
  var counts = Map<Text, Int>()
  for i in 0..12_000 {
    (seed, id) = if has_new_seeds { (Seed(), Text("r")) } else { (copy first_seed, Text("r{i}")) }
    counts.get_or_insert(order(seed, id, ["a", "b", "c", "d"]).join(""), 0) += 1
  }

  expect counts.size == 24 and counts.all((_, count) => 370 < count < 630)
}
