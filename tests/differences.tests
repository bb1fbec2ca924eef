import zdd { Census, Full, Item, Pool, Work }
import ./boards { Board }
import ./helpers { all_subsets, by_unions, items_from }
import ./samples { right_and_wrong, sets_of_a, sets_of_b, seven_nodes }

test "the four results on two families are all revived, and none is taken for another" {
  var pool = Pool.new(1000)
  (a, b) = (by_unions(edit pool, sets_of_a), by_unions(edit pool, sets_of_b))
  (only_a, only_b) = (pool.difference(a, b), pool.difference(b, a))
  (either, both) = (pool.union(a, b), pool.intersection(a, b))
  expect only_b == pool.single_set([1, 2])
  expect pool.count(either).to_u64() == 6 and pool.count(both).to_u64() == 2
  for diagram in [only_a, only_b, either, both] { pool.release(diagram) }

  before = pool.work
  again = [pool.intersection(a, b), pool.union(a, b), pool.difference(b, a), pool.difference(a, b)]
  expect pool.work == Work { ..before, results_reused: before.results_reused + 4 }
  expect again[0] == by_unions(edit pool, [[0], [1]])
  expect again[1] == by_unions(edit pool, sets_of_a + sets_of_b)
  expect again[2] == by_unions(edit pool, [[1, 2]])
  expect again[3] == by_unions(edit pool, [[], [0, 1, 2], [0, 2]])
  expect pool.difference(a, a) == zdd.empty
}

test "a sweep that moves a difference's diagrams keeps its result" {
  var pool = Pool.new(1000)
  pool.release(pool.single_set([7, 8, 9]))
  (a, b) = (by_unions(edit pool, sets_of_a), by_unions(edit pool, sets_of_b))
  (only_a, only_b) = (pool.difference(a, b), pool.difference(b, a))
  pool.collect()

  before = pool.work
  expect before.sweeps == 1 and pool.difference(a, b) == only_a and pool.difference(b, a) == only_b
  expect pool.work.results_computed == before.results_computed
}

test "a difference that needs no node works in a pool with no room" {
  var pool = Pool.new(7)
  (c, d) = seven_nodes(edit pool)
  expect pool.difference(d, c) == zdd.empty
}

test "a difference is refused if it's one node too large, and leaves no dead one" {
  var pool = Pool.new(8)
  (c, d) = seven_nodes(edit pool)
  expect pool.difference(c, d) fails Full { capacity: 8 }
  expect pool.census() == Census { live: 7, dead: 0 }
}

test "a difference may take the last node" {
  var pool = Pool.new(9)
  (c, d) = seven_nodes(edit pool)
  expect pool.difference(c, d) == pool.single_set([0, 1, 3])
}

test "differences show a mistake that equal counts hide" {
  var pool = Pool.new(10_000)
  (right, wrong) = right_and_wrong(edit pool)
  expect pool.count(right).to_u64() == 36 and pool.count(wrong).to_u64() == 36

  (missing, extra) = (pool.difference(right, wrong), pool.difference(wrong, right))
  expect pool.count(missing).to_u64() == 18 and pool.count(extra).to_u64() == 18
}

// Returns the dominoes that cross one inner grid line.
fn crossing(board: Board, side: Int, line: Int, is_across: Bool) -> List<Item> {
  List.filled_by(side, at => {
    cell = if is_across { line * side + at } else { at * side + line }
    board.place_on(cell, cell - if is_across { side } else { 1 })
  })
}

test "taking away the tilings with a fault line leaves the fault-free ones" {
  set_time_limit(120s)
  (side, fault_free) = each((6, 0), (8, 25_506), (10, 1_759_280_998))
  var pool = Pool.new(2_000_000)
  board = Board(side, side)
  var left = board.reversed().tilings(edit pool)
  for line in 1..side {
    for is_across in [true, false] {
      banned = crossing(board, side, line, is_across)
      allowed = items_from(0, board.place_count).filter(place => not banned.has(place))
      uncrossed = all_subsets(edit pool, allowed)
      fewer = pool.difference(left, uncrossed)
      pool.release(left)
      pool.release(uncrossed)
      left = fewer
    }
  }

  expect pool.count(left).to_u64() == u64(fault_free)
}
