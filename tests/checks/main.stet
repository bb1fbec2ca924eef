// Checks long lists against rules, and many short ones against a long rule. A rule is an
// `exactly_one` family. It also lists the first sets of a long one.

import big
import random
import tasks
import zdd { Diagram, Item, Pool }
import ../boards { Board }
import ../helpers { confirm, with_set }

// Each job should take under a second. The limit leaves room for a slow or busy machine.
const limits = tasks.Limits { cpu: :total(3s), memory: 300_000_000 }

// Each has a rook in every row and every column, and they all differ.
fn placements(side: Int, count: Size, slope: Int) -> List<List<Item>> {
  List.filled_by(count, k => {
    List.filled_by(side, row => Item(row * side + ((slope + k / side) * row + k) % side))
  })
}

fn first_column(edit pool: Pool, side: Int) -> Diagram {
  pool.exactly_one(List.filled_by(side, row => Item(row * side)), side * side)
}

fn after_unrelated_list(edit pool: Pool) {
  sets = placements(307, 4000, 1)
  listed = pool.from_sets(sets)
  pool.release(pool.from_sets(placements(307, 4000, 100)))
  rest = pool.difference(listed, pool.single_set(sets[0]))
  passed = pool.intersection(rest, first_column(edit pool, 307))
  confirm(passed == rest and pool.count(passed).to_u64() == 3999, "the rest of the list")
}

fn with_stray_item(edit pool: Pool, is_taken_out: Bool) {
  var listed = pool.from_sets(placements(307, 4000, 1) + [[94_249]])
  if is_taken_out { listed = pool.difference(listed, pool.single_set([94_249])) }
  passed = pool.intersection(listed, first_column(edit pool, 307))
  confirm(pool.count(passed).to_u64() == 4000, "the count without the stray set")
}

fn find_bad_sets(edit pool: Pool) {
  bad: List<List<Item>> = [[0, 307], [1]]
  listed = pool.from_sets(placements(307, 4000, 1) + bad)
  failed = pool.difference(listed, first_column(edit pool, 307))
  confirm(pool.sets_from(failed, big.Nat.zero(), 9) == bad, "the bad sets")
}

fn check_small_sets(edit pool: Pool) {
  rule = pool.exactly_one([0, 1], 200_000)
  for k in 0..20_000 {
    one = pool.single_set([0, 2 + 7919 * k % 199_998, 2 + 104_729 * k % 199_998])
    passed = pool.intersection(one, rule)
    confirm(pool.count(passed).to_u64() == 1, "the count of a small set")
    pool.release(one)
    pool.release(passed)
  }
}

fn after_short_lists(edit pool: Pool) {
  for (count, slope) in [(10, 20), (10, 40), (3000, 1)] {
    (listed, rule) = (pool.from_sets(placements(101, count, slope)), first_column(edit pool, 101))
    passed = pool.intersection(listed, rule)
    confirm(pool.count(passed).to_u64() == u64(count), "the count of a list")
    for diagram in [listed, rule, passed] { pool.release(diagram) }
  }
}

fn list_first_sets(edit pool: Pool) {
  (rule, zero) = (pool.exactly_one([0, 1], 400_000), big.Nat.zero())
  confirm("{pool.sets_from(rule, zero, 3)}" == "[[0], [0, 2], [0, 2, 3]]", "the first sets")

  found = pool.sets_at(rule, [big.Nat.from_u64(3), zero]).filter_map(set => set)
  confirm("{found}" == "[[0, 2, 3, 4], [0]]", "the sets at 3 and 0")
}

const board = Board(14, 14)

// Returns different domino tilings of that board, by turning pairs of dominoes at random.
fn walk_among_tilings(count: Int) -> List<List<Item>> {
  var rng = random.new(1), partners = List.filled_by(196, cell => cell ^ 1)
  var tilings = Set<List<Item>>()
  while tilings.size < count {
    corner = 14 * rng.below(13) + rng.below(13)
    for (along, beside) in [(1, 14), (14, 1)] {
      cells = [corner, corner + beside, corner + along, corner + along + beside]
      if partners[cells[0]] != cells[2] or partners[cells[1]] != cells[3] { continue }
      for at, cell in cells { partners[cell] = cells[at ^ 1] }
      tilings.put(places_of(partners))
      break
    }
  }

  tilings.into_list()
}

fn places_of(partners: [Int]) -> List<Item> {
  var places = List<Item>()
  for cell, partner in partners {
    if cell < partner { places.push(board.place_on(cell, partner)) }
  }

  places
}

// Going through the whole family after each tiling would take billions of steps.
fn check_after_each_tiling(edit pool: Pool, subtracts: Bool) {
  last_cell = pool.exactly_one(board.covers[195], board.place_count)
  var family = zdd.empty, answer = zdd.empty
  for tiling in walk_among_tilings(20_000) {
    family = with_set(edit pool, family, tiling)
    pool.release(answer)
    answer = if subtracts {
      pool.difference(family, last_cell)
    } else {
      pool.intersection(family, last_cell)
    }
  }

  confirm(pool.count(answer).to_u64() == if subtracts { 0 } else { 20_000 }, "the last count")
}

type Job =
  | unrelated_list
  | stray_item
  | stray_item_taken_out
  | bad_sets
  | small_sets
  | short_lists_first
  | first_sets
  | intersection_after_each_tiling
  | difference_after_each_tiling

fn Job.run(self) {
  var pool = Pool.new(20_000_000)
  match self {
    :unrelated_list => after_unrelated_list(edit pool)
    :stray_item => with_stray_item(edit pool, false)
    :stray_item_taken_out => with_stray_item(edit pool, true)
    :bad_sets => find_bad_sets(edit pool)
    :small_sets => check_small_sets(edit pool)
    :short_lists_first => after_short_lists(edit pool)
    :first_sets => list_first_sets(edit pool)
    :intersection_after_each_tiling => check_after_each_tiling(edit pool, false)
    :difference_after_each_tiling => check_after_each_tiling(edit pool, true)
  }

  confirm(pool.work.results_computed <= 10_000_000, "the results computed")
}

fn main() -> u8 {
  var has_passed = true
  for job in Job.all {
    start = Clock.monotonic()
    tasks.isolated(limits: limits, () => job.run()) catch tasks.StopReport(report) {
      Console.print("{job}: stopped for {report.reason}")
      has_passed = false
      continue
    }

    Console.print("{job}: {Clock.monotonic() - start}")
  }

  u8(not has_passed)
}
