import ./tests/boards { Board }
import ./tests/helpers { items_from, with_set }

test "a rule leaves out the items beyond its own" {
  var pool = Pool.new(100)
  (within, beyond) = (pool.single_set([1, 2]), pool.single_set([1, 3]))
  family = pool.union(within, beyond)
  expect pool.intersection(family, pool.exactly_one([0, 1], 3)) == within
  expect pool.intersection(pool.exactly_one([1], 4), family) == family
  expect pool.intersection(unit, pool.exactly_one([2], 4)) == empty
}

test "a family whose nodes are far apart is narrowed too" {
  var pool = Pool.new(1_000_000)
  (one, two) = (pool.single_set([1]), pool.single_set([1, 2]))
  _ = pool.exactly_one([0], each(100, 100_000))
  family = pool.branch(0, one, two)
  expect pool.intersection(family, pool.exactly_one([1, 2], 3)) == one
  expect pool.marks.all(mark => mark == 0)
}

test "a large family is narrowed, though its few newest nodes are far above the rest" {
  var pool = Pool.new(10_000_000)
  large = pool.exactly_one([1], 2000)
  _ = pool.exactly_one([0], 500_000)
  family = pool.union(large, pool.single_set([0]))
  before = pool.memo.arrivals
  passed = pool.intersection(family, pool.exactly_one([1999], 2000))
  expect pool.memo.arrivals == before and pool.count(passed).bit_length() == 1999
}

test "a remembered result revives a dead intersection with a rule" {
  var pool = Pool.new(1000)
  (a, b) = (pool.exactly_one([1, 5, 9], 12), pool.exactly_one([2, 5, 7], 12))
  pool.release(pool.intersection(a, b))
  pool.release(b)
  before = pool.work
  revived = pool.intersection(a, pool.exactly_one([2, 5, 7], 12))
  expect pool.work == Work { ..before, results_reused: before.results_reused + 1 }
  expect pool.count(revived).to_u64() == 5 << 7
}

// Cell n is covered by the items n and n + 6, so the diagram is 64 nodes wide.
fn pairs_cover(edit pool: Pool, cells: [Item]) -> Diagram {
  covers: List<List<Item>> = cells.map(cell => [cell, cell + 6])
  Board { place_count: 13, covers: [[12]] + covers }.tilings(edit pool)
}

test "a cover that's reached by another route has the same handle" {
  var pool = Pool.new(10_000)
  first = pairs_cover(edit pool, [0, 1, 2, 3, 4, 5])
  if each(true, false) { pool.collect() }
  expect pairs_cover(edit pool, each([5, 4, 3, 2, 1, 0], [0, 1, 2, 3, 4, 5], [2, 5, 0, 4, 1, 3]))
    == first
  expect pool.count(first).to_u64() == 64 and pool.census().live == 127
}

// Narrowing would go through the whole family at each step, but only one of its paths is new.
test "a rule that keeps meeting nearly the same family only pays for the difference" {
  var pool = Pool.new(1_000_000, sweep_from: each(0, 1_000_000))
  var family = empty, last = empty, expected = 0
  is_held = each(true, false)
  _ = if is_held { pool.exactly_one([18, 19], 20) } else { empty }
  for n in 0..3000 {
    bits = n * 611_953 % (1 << 20)
    set = items_from(0, 20).filter(at => ((bits >> at) & 1) == 1)
    family = with_set(edit pool, family, set)
    rule = pool.exactly_one([18, 19], 20)
    narrowed = pool.intersection(family, rule)
    for diagram in [rule, last] { pool.release(diagram) }
    last = narrowed
    expected += Int((bits >> 18) is 1 | 2)
  }

  expect pool.count(last).to_u64() == u64(expected)
  expect pool.work.results_computed <= 3000 * 100
}

test "a rule that was left to the memo goes back to narrowing once it's seldom used" {
  var pool = Pool.new(1000)
  rule = pool.exactly_one([1, 5], 12)
  for item in 6..12 {
    set = pool.single_set([1, item])
    expect pool.intersection(set, rule) == set
  }

  expect pool.reuse.favors_memo(pool.held.node_of(rule))
  for item in 100..103 {
    pool.release(pool.single_set([item]))
    pool.collect()
  }

  expect not pool.reuse.favors_memo(pool.held.node_of(rule))
}
