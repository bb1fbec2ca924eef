// Returns the sets of the items below 60 whose weights add up to a multiple of `modulus`, each with
// the item `tag` added. The weights are the powers of `base`.
fn balanced_sets(edit pool: Pool, base: Int, modulus: Int, tag: Item) -> Diagram {
  var by_remainder = List.filled(modulus, empty), weight = 1
  by_remainder[0] = pool.single_set([tag])
  for item in reverse 0..60 {
    below = replace(edit by_remainder, [])
    for sum in 0..modulus {
      by_remainder.push(pool.branch(item, below[sum], below[(sum + weight) % modulus]))
    }

    for diagram in below { pool.release(diagram) }
    weight = weight * base % modulus
  }

  for diagram in by_remainder[1..] { pool.release(diagram) }
  by_remainder[0]
}

// Their tags keep these families apart, which only shows at the bottom. So the intersection makes
// no nodes, but meets most pairs of them at each item.
test "an operation with far more results than nodes doesn't keep recomputing them" {
  var pool = Pool.new(7000)
  a = balanced_sets(edit pool, 2, 53, 60)
  b = balanced_sets(edit pool, 2, 59, 61)
  expect pool.intersection(a, b) == empty
  expect pool.work.results_computed <= 8 * (60 * 53 * 59)
}
