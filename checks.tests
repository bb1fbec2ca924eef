test "a check doesn't go through the nodes that its family shares with the constraint" {
  var pool = Pool.new(100_000)
  constraint = pool.exactly_one([1, 9999], 10_000)
  without_zero = pool.difference(constraint, pool.exactly_one([0], 10_000))
  family = pool.branch(0, without_zero, pool.single_set([9998]))
  before = pool.work.results_computed
  expect pool.difference(family, constraint) == pool.single_set([0, 9998])
  expect pool.work.results_computed - before == 2
}

test "constraints share the work of finding a family's stray items" {
  var pool = Pool.new(100_000), family = pool.single_set([5000])
  for item in reverse 0..3000 by 3 { family = pool.branch(item, family, family) }
  for choice in 0..30 {
    _ = pool.intersection(family, pool.exactly_one([choice], 3000))
  }

  expect pool.work.results_computed <= 2 * 1000
}
