test "a check doesn't go through the nodes that its family shares with the rule" {
  var pool = Pool.new(100_000)
  rule = pool.exactly_one([1, 9999], 10_000)
  without_zero = pool.difference(rule, pool.exactly_one([0], 10_000))
  family = pool.branch(0, without_zero, pool.single_set([9998]))
  before = pool.work.results_computed
  expect pool.difference(family, rule) == pool.single_set([0, 9998])
  expect pool.work.results_computed - before == 2
}

test "rules share the work of finding a family's stray items" {
  var pool = Pool.new(100_000), family = pool.single_set([5000])
  for item in reverse 0..3000 by 3 { family = pool.branch(item, family, family) }
  for choice in 0..30 {
    _ = pool.intersection(family, pool.exactly_one([choice], 3000))
  }

  expect pool.work.results_computed <= 2 * 1000
}

test "a check remembers few results along a long set, but enough for the sets that join it" {
  var pool = Pool.new(100_000)
  rule = pool.exactly_one([0, 2999], 3000)
  long = List.filled_by(1600, n => Item(1000 + n))
  expect pool.difference(pool.single_set([0] + long), rule) == empty
  expect pool.memo.arrivals <= 1600 / adders_per_result + 2

  // Each of these has one item of its own, and then joins the long set at another point.
  family = pool.from_sets(List.filled_by(200, n => [0, Item(1 + n)] + long[7 * n..]))
  before = pool.work.results_computed
  expect pool.difference(family, rule) == empty
  expect pool.work.results_computed - before <= 1600 + 200 * (adders_per_result + 1)
}
