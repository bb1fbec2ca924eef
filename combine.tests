import ./tests/helpers { multiples }

// Their tags keep these families apart, which only shows at the bottom. So the intersection makes
// no nodes, but meets most pairs of them at each item.
test "an operation with far more results than nodes doesn't keep recomputing them" {
  var pool = Pool.new(7000)
  a = multiples(edit pool, 53, 60)
  b = multiples(edit pool, 59, 61)
  expect pool.intersection(a, b) == empty
  expect pool.work.results_computed <= 8 * (60 * 53 * 59)
}

test "a difference with far more results than nodes doesn't keep recomputing them" {
  var pool = Pool.new(7000)
  a = multiples(edit pool, 53, 60)
  b = multiples(edit pool, 59, 61)
  expect pool.difference(a, b) == a and pool.difference(b, a) == b
  expect pool.work.results_computed <= 2 * 8 * (60 * 53 * 59)
}

test "a low max_results doesn't stall an operation whose results fit the pool" {
  max_results = each(0, 64, 300)
  var pool = Pool.new(2000, max_results: max_results)
  a = multiples(edit pool, 3, 60)
  b = multiples(edit pool, 5, 60)
  expect pool.intersection(a, b) == multiples(edit pool, 15, 60)
  expect pool.memo.entries.size() <= pool.capacity
}

// The answer and its operands fit in either pool, and the memo may be as large as the pool.
test "one node less of capacity doesn't stall an operation" {
  var pool = Pool.new(each(1 << 16, (1 << 16) - 1), max_results: 0)
  a = multiples(edit pool, 29, 60)
  b = multiples(edit pool, 51, 60)
  _ = pool.intersection(a, b)
  expect pool.work.results_computed <= 2 * (60 * 29 * 51)
}

test "the memo keeps to its limit when an operation would like more" {
  var pool = Pool.new(1000, max_results: 3000)
  a = multiples(edit pool, 7, 60)
  b = multiples(edit pool, 9, 61)
  expect pool.intersection(a, b) == empty
  expect pool.work.results_computed > 3000 and pool.memo.entries.size() == 3000
  expect pool.difference(a, b) == a and pool.memo.entries.size() == 3000
}

// The operands below have fewer than 500 nodes, and more than 800 pairs of them meet.
type TightCapacity = Int where 500 <= it <= 800
type FewResults = Int where 0 <= it <= 800

test "a hard operation gets all the room for results that the options allow, and no more" (
  capacity: TightCapacity,
  max_results: FewResults,
) {
  var pool = Pool.new(capacity, max_results: max_results)
  a = multiples(edit pool, 3, 60)
  b = multiples(edit pool, 5, 61)
  expect pool.intersection(a, b) == empty

  entries = pool.memo_entries()
  expect entries.size == max(capacity, max_results)
  expect entries.count(entry => entry != memo.unused) > entries.size / 2
}

test "sweeps give back the memory that one hard operation needed" {
  var pool = Pool.new(7000)
  a = multiples(edit pool, 53, 60)
  b = multiples(edit pool, 59, 61)
  _ = pool.intersection(a, b)
  expect pool.memo.entries.size() > 4 * 7000

  for item in 100..110 {
    pool.release(pool.single_set([item]))
    pool.collect()
  }

  expect pool.memo.entries.size() <= 4 * 7000
}

test "an operation on long chains reuses the work of the last one" {
  var pool = Pool.new(100_000), a = pool.single_set([5000]), b = pool.single_set([5001])
  for item in reverse 0..3000 {
    a = pool.branch(item, empty, a)
    b = pool.branch(item, empty, b)
    _ = pool.union(a, b)
  }

  // Working each one out in full would take 1500 steps on average.
  expect pool.work.results_computed <= 3000 * (max_stem_steps + 1)
  expect pool.count(pool.union(a, b)).to_u64() == 2
}

test "calls that make no node don't fill the memory with their results" {
  var pool = Pool.new(1_000_000)
  sets = List.filled_by(100, item => pool.single_set([item]))
  for a in sets {
    for b in sets {
      expect pool.intersection(a, b) == if a == b { a } else { empty }
    }
  }

  expect pool.outcomes.answers.size == 100 and pool.memo.entries.size() <= 200

  // They don't keep out a result that could revive a node, and the latest is still remembered.
  pool.release(pool.union(sets[0], sets[1]))
  _ = pool.intersection(sets[50], sets[60])
  before = pool.work
  _ = pool.union(sets[0], sets[1])
  _ = pool.intersection(sets[50], sets[60])
  expect pool.outcomes.answers.size == 101 and pool.work.results_computed == before.results_computed
}
