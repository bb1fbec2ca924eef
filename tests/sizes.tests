import zdd { Diagram, Pool }
import ./boards { Board, dominoes, square }
import ./helpers { all_subsets, by_unions, items_from }
import ./samples { deep_family, right_and_wrong, sets_of_a, seven_nodes }

fn sizes_of(pool: Pool, diagram: Diagram) -> Text {
  pool.counts_by_size(diagram).map(each => "{each.count} of {each.size}").join(", ")
}

test "sizes come smallest first, and one that has no set is left out" {
  var pool = Pool.new(1000)
  a = by_unions(edit pool, sets_of_a)
  gapped = by_unions(edit pool, [[0, 1, 2, 3], [9], [2, 4, 6, 8]])
  expect sizes_of(pool, a) == "1 of 0, 2 of 1, 1 of 2, 1 of 3"
  expect sizes_of(pool, gapped) == "1 of 1, 2 of 4"
  expect sizes_of(pool, zdd.unit) == "1 of 0" and pool.counts_by_size(zdd.empty).is_empty()
}

test "sizes are counted in a pool with no room" {
  var pool = Pool.new(7)
  (c, _) = seven_nodes(edit pool)
  expect sizes_of(pool, c) == "2 of 3"
}

test "sizes show a mistake that equal counts hide" {
  var pool = Pool.new(10_000)
  (right, wrong) = right_and_wrong(edit pool)
  expect sizes_of(pool, right) == "36 of 8" and sizes_of(pool, wrong) == "18 of 8, 18 of 9"
}

test "tilings with dominoes and single squares are counted by their number of pieces" {
  var pool = Pool.new(1_000_000)
  tilings = Board(4, 4, dominoes + [square]).reversed().tilings(edit pool)
  expect sizes_of(pool, tilings)
    == "36 of 8, 552 of 9, 2150 of 10, 3388 of 11, 2593 of 12, 1044 of 13, 224 of 14, 24 of 15, "
      + "1 of 16"
}

test "the sizes of all subsets are the binomial coefficients, however large" {
  var pool = Pool.new(200)
  all = all_subsets(edit pool, items_from(0, 200))
  counts = pool.counts_by_size(all)
  expect counts.size == 201 and "{counts[1].count}" == "200" and "{counts[200].count}" == "1"
  expect "{counts[100].count}" == "90548514656103281165404177077484163874504589675413336841320"
}

test "sizes can be far apart, in a diagram that's deeper than the call stack" {
  var pool = Pool.new(400_000)
  deep = deep_family(edit pool)
  expect sizes_of(pool, deep) == "1 of 0, 1 of 200000"
}
