// Whole jobs are revived. One lost result is enough to make a repeat slower than the first round.

import random
import zdd { Diagram, Item, Pool, Work }
import ./boards { Board }
import ./helpers { by_unions }

type Job = from_first_cell | from_last_cell | listed_sets

fn Job.run(self, edit pool: Pool) -> Diagram {
  match self {
    :from_first_cell => Board(6, 8).tilings(edit pool)
    :from_last_cell => Board(6, 8).reversed().tilings(edit pool)
    :listed_sets => {
      var rng = random.new(1)
      by_unions(edit pool, List.filled_by(999, _ => List.filled_by(8, _ => Item(rng.below(60)))))
    }
  }
}

test "a job that's released and done again computes nothing, whatever was done in between" {
  job = each(Job.all)
  var pool = Pool.new(1_000_000, sweep_from: 1_000_000)
  first = job.run(edit pool)
  count = pool.count(first)
  pool.release(first)
  pool.release(each(Job.all).run(edit pool))

  before = pool.work
  expect pool.count(job.run(edit pool)) == count
  expect pool.work == Work { ..before, results_reused: pool.work.results_reused }
}

test "differences that are released and done again compute nothing" {
  var pool = Pool.new(1_000_000, sweep_from: 1_000_000)
  board = Board(4, 6).reversed()
  tilings = board.tilings(edit pool)
  before = take_away_each(edit pool, tilings, board.place_count)
  after = take_away_each(edit pool, tilings, board.place_count)
  expect after == Work { ..before, results_reused: after.results_reused }
}

// Takes away the tilings that use each fifth domino in turn, and returns the pool's work so far.
fn take_away_each(edit pool: Pool, tilings: Diagram, place_count: Int) -> Work {
  var left = pool.retain(tilings)
  for place in 0..place_count by 5 {
    using = pool.exactly_one([place], place_count)
    fewer = pool.difference(left, using)
    pool.release(left)
    pool.release(using)
    left = fewer
  }

  pool.release(left)
  pool.work
}

// Returns the family whose sets are `[item]` and `[end]`.
fn pair(edit pool: Pool, item: Item, end: Item) -> Diagram {
  (one, other) = (pool.single_set([item]), pool.single_set([end]))
  pool.union(one, other)
}

test "a call's result is kept even if an earlier operation had worked it out on its way" {
  var pool = Pool.new(1_000_000, sweep_from: 1_000_000)
  (a, b) = (pair(edit pool, 1, 2), pair(edit pool, 1, 3))
  (wider_a, wider_b) = (pool.branch(0, a, a), pool.branch(0, b, b))
  pool.release(pool.union(wider_a, wider_b))
  pool.release(pool.union(a, b))

  // These take the slots of the results that were found on the way.
  (lower, upper) = (pool.exactly_one([5], 3000), pool.exactly_one([2999], 3000))
  pool.release(pool.union(lower, upper))

  before = pool.work
  _ = pool.union(a, b)
  expect pool.work.results_computed == before.results_computed
}

test "a sweep loses no call's result whose diagrams are all live" {
  var pool = Pool.new(100_000), unions = List<Diagram>()
  pool.release(pool.single_set([7, 8, 9]))
  sets = List.filled_by(1000, item => pool.single_set([item]))
  for at in 1..sets.size { unions.push(pool.union(sets[at - 1], sets[at])) }
  pool.collect()

  before = pool.work
  for at in 1..sets.size { expect pool.union(sets[at], sets[at - 1]) == unions[at - 1] }
  expect before.sweeps == 1 and pool.work.results_computed == before.results_computed
}
