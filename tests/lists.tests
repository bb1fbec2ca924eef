import zdd { Census, Full, Item, Pool }
import ./helpers { all_subsets, by_unions, items_from, listing }
import ./samples { deep_set, right_and_wrong, sets_of_a }

const capacity = 3_000_000

test "a list's sets and their items may be in any order, and may repeat" {
  var pool = Pool.new(capacity)
  family = pool.from_sets([[2, 0], [1], [], [0, 2, 2], [0], [2, 1, 0]])
  expect pool.count(family).to_u64() == 5
  expect "{listing(pool, family)}" == "[[], [0], [0, 1, 2], [0, 2], [1]]"
  expect pool.census() == Census { live: 5, dead: 0 }

  pool.release(family)
  expect not pool.is_live(family) and pool.census().live == 0
}

test "a list may have no sets, or just the empty one, and then needs no room" {
  var pool = Pool.new(each(capacity, 0))
  expect pool.from_sets([]) == zdd.empty
  expect pool.from_sets([[]]) == zdd.unit and pool.from_sets([[], []]) == zdd.unit
}

test "a list of a family that's already held adds one hold to its handle" {
  var pool = Pool.new(capacity)
  single = pool.single_set([3, 7])
  expect pool.from_sets([[7, 3, 7], [3, 7]]) == single
  pool.release(single)
  expect pool.is_live(single)
  pool.release(single)
  expect not pool.is_live(single)
}

test "a family's listing leads back to its handle, even if it's reversed" {
  var pool = Pool.new(capacity)
  (all, _) = right_and_wrong(edit pool)
  tilings = listing(pool, all)
  expect tilings.size == 36 and pool.from_sets(each(tilings, tilings.reversed())) == all
}

test "a difference shows the tiling that a list lacks" {
  var pool = Pool.new(capacity)
  (all, _) = right_and_wrong(edit pool)
  var tilings = listing(pool, all)
  tilings[7] = tilings[8]
  theirs = pool.from_sets(tilings)
  expect pool.count(theirs).to_u64() == 35

  missing = pool.difference(all, theirs)
  expect "{listing(pool, missing)}" == "[[0, 4, 8, 9, 13, 16, 21, 23]]"
  expect pool.difference(theirs, all) == zdd.empty
}

test "a listed set can be longer than the call stack is deep, and have the largest item" {
  var pool = Pool.new(capacity)
  sets: List<List<Item>> = [[], deep_set()]
  family = pool.from_sets(sets)
  expect pool.count(family).to_u64() == 2 and listing(pool, family) == sets
}

test "listed sets can begin with more of the same items than the call stack is deep" {
  var pool = Pool.new(capacity)
  sets = [copy deep_set()[..199_999], deep_set()]
  family = pool.from_sets(sets.reversed())
  expect listing(pool, family) == sets
}

test "a repeated set counts once, whatever its size" {
  var pool = Pool.new(capacity)
  set = List.filled_by(each(1, 255, 256, 257, 1000), n => Item(n))
  sets = [copy set[1..], copy set, set + [5000]]
  family = pool.from_sets(sets + sets.map(items => items.reversed()) + sets)
  expect pool.count(family).to_u64() == 3 and family == by_unions(edit pool, sets)
}

test "sets whose items add up to the same aren't taken for repeats" {
  var pool = Pool.new(capacity)
  sets: List<List<Item>> = [[], [0], [0, 1, 2], [0, 3], [1, 2], [2, 4_294_967_294], [3]]
  family = pool.from_sets(sets + sets + sets)
  expect listing(pool, family) == sets
}

test "a list that can't fit reports the pool full, and leaves nothing behind" {
  var pool = Pool.new(2)
  expect pool.from_sets([[0], [1], [2]]) fails Full { capacity: 2 }
  expect pool.census() == Census { live: 0, dead: 0 }

  family = pool.from_sets([[0], [1]])
  expect pool.count(family).to_u64() == 2
}

test "a list fits wherever its family does, though a loop of unions wouldn't" {
  var roomy = Pool.new(capacity)
  subsets = all_subsets(edit roomy, items_from(0, 10))
  (sets, needed) = each((sets_of_a, 5), (listing(roomy, subsets), 10))

  var pool = Pool.new(needed)
  expect by_unions(edit pool, sets) fails Full { .. }

  pool = Pool.new(needed)
  family = pool.from_sets(sets)
  expect listing(pool, family) == sets and pool.from_sets(sets.reversed()) == family
}

// An intersection with a rule takes a shortcut, unless the family has items beyond it.
test "a listed family's largest item isn't overlooked by a rule" {
  var pool = Pool.new(100)
  family = pool.from_sets([[1, 2], [0, 5], [0, 3]])
  rule = pool.exactly_one([0, 1], 5)
  expect pool.intersection(family, rule) == by_unions(edit pool, [[0, 3], [1, 2]])
}

test "any list gives the same handle as a loop of unions" (sets: List<List<Item>>) {
  var pool = Pool.new(capacity)
  expect pool.from_sets(sets) == by_unions(edit pool, sets)
}
