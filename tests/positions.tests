import big
import random
import sim
import zdd { Census, Diagram, Item, Pool }
import ./helpers { all_subsets, by_unions, items_from }
import ./samples { deep_family, deep_set, right_and_wrong, sets_of_a, sets_of_b, seven_nodes }

fn nat(n: u64) -> big.Nat { big.Nat.from_u64(n) }

fn power_of_two(n: Size) -> big.Nat { nat(1).shl(n) }

test "sets are listed in dictionary order, until the limit or the family's end" {
  var pool = Pool.new(1000)
  a = by_unions(edit pool, each(sets_of_a, sets_of_a.reversed()))
  expect pool.sets_from(a, nat(0), Int.max_value()) == sets_of_a
  expect pool.sets_from(a, nat(3), 1_000_000_000_000) == sets_of_a[3..]
  expect pool.sets_from(a, nat(1), 2) == sets_of_a[1..3]
  expect pool.sets_from(a, nat(5), 9).is_empty() and pool.sets_from(a, nat(0), 0).is_empty()
  expect pool.sets_from(zdd.empty, nat(0), 9).is_empty()
  expect pool.sets_from(zdd.unit, nat(0), 9) == sets_of_a[..1]
}

test "a difference lists the sets that one family has and another lacks" {
  var pool = Pool.new(1000)
  (a, b) = (by_unions(edit pool, sets_of_a), by_unions(edit pool, sets_of_b))
  only_a = pool.difference(a, b)
  expect "{pool.sets_from(only_a, nat(0), 9)}" == "[[], [0, 1, 2], [0, 2]]"
}

test "the first tiling of each difference shows where two equal counts disagree" {
  var pool = Pool.new(10_000)
  (right, wrong) = right_and_wrong(edit pool)
  (missing, extra) = (pool.difference(right, wrong), pool.difference(wrong, right))
  expect "{pool.sets_from(missing, nat(0), 1)}" == "[[0, 4, 7, 11, 14, 18, 21, 23]]"
  expect "{pool.sets_from(extra, nat(0), 1)}" == "[[0, 1, 2, 6, 9, 14, 18, 21, 23]]"
}

test "the lookups only read, so they work in a pool with no room" {
  var pool = Pool.new(7)
  (c, _) = seven_nodes(edit pool)
  before = pool.work
  expect "{pool.sets_from(c, nat(0), 9)}" == "[[0, 1, 2], [0, 1, 3]]"
  expect pool.sets_at(c, [nat(1)])[0] == pool.sets_from(c, nat(1), 1)[0]
  expect pool.position_of(c, [0, 1, 3]) == nat(1)
  expect pool.work == before and pool.census() == Census { live: 7, dead: 0 }

  pool.release(c)
  expect not pool.is_live(c)
}

test "a set can be longer than the call stack is deep, and have the largest item" {
  var pool = Pool.new(400_000)
  deep = deep_family(edit pool)
  listed = pool.sets_from(deep, nat(0), 9)
  expect listed.size == 2 and listed[0].is_empty() and listed[1] == deep_set()
  expect pool.position_of(deep, listed[1]) == nat(1)
  expect pool.sets_at(deep, [nat(1)])[0] == listed[1]
}

test "positions are answered in the order asked, and the empty set isn't taken for none" {
  var pool = Pool.new(1000)
  a = by_unions(edit pool, sets_of_a)
  expected: List<List<Item>?> = [some([1]), some([]), none, some([1])]
  expect pool.sets_at(a, [nat(4), nat(0), nat(5), nat(4)]) == expected
  expect pool.sets_at(a, []).is_empty() and pool.sets_at(zdd.empty, [nat(0)]) == [none]
}

test "a set's position is found from its items, in any order and with repeats" {
  var pool = Pool.new(1000)
  a = by_unions(edit pool, sets_of_a)
  expect pool.position_of(a, [2, 0, 2]) == nat(3) and pool.position_of(a, []) == nat(0)
  expect pool.position_of(a, [0, 1]) is none and pool.position_of(zdd.empty, []) is none
}

test "positions can be as large as counts" {
  var pool = Pool.new(200)
  all = all_subsets(edit pool, items_from(0, 200))
  last = power_of_two(200).checked_sub(nat(1)) else panic("it isn't 0")
  expected: List<List<Item>?> = [some(items_from(0, 200)), some([199]), none, none]
  expect pool.sets_at(all, [nat(200), last, power_of_two(200), power_of_two(999)]) == expected
  expect "{pool.sets_from(all, power_of_two(199), 3)}" == "[[0, 199], [1], [1, 2]]"
  expect pool.position_of(all, [199]) == last
    and pool.position_of(all, items_from(0, 200)) == nat(200)
}

test "sets are found on both sides of position 2^120, where a lookup starts to count further" {
  var pool = Pool.new(1000)
  all = all_subsets(edit pool, items_from(0, 121))
  (half, count) = (power_of_two(120), power_of_two(121))
  (before_half, last) = (try half.checked_sub(nat(1)), try count.checked_sub(nat(1)))
  expect "{pool.sets_from(all, before_half, 3)}" == "[[0, 119, 120], [0, 120], [1]]"

  expected: List<List<Item>?> = [some([0, 120]), some([120]), none]
  expect pool.sets_at(all, [half, last, count]) == expected
}

test "each set is found on a chain of any length" {
  (length, bottom) = (each(0..70), each(zdd.empty, zdd.unit))
  var pool = Pool.new(length), singles = bottom
  for item in reverse 0..length { singles = pool.branch(item, singles, zdd.unit) }

  first = Int(bottom == zdd.unit)
  found = pool.sets_at(singles, List.filled_by(length, n => nat(u64(first + n))))
  expect found == List<List<Item>?>.filled_by(length, n => some([Item(n)]))
}

// Returns a family with a node for each item. Its children are among the last few to be made, so
// its count has thousands of digits.
fn deep_and_dense(edit pool: Pool, edit rng: random.Rng, depth: Size) -> Diagram {
  var made: List<Diagram> = [zdd.unit]
  reach = 1 + rng.below(4)
  for item in reverse 0..depth {
    recent = made.last_items(reach)
    absent = if rng.below(8) == 0 { zdd.empty } else { recent[rng.below(recent.size)] }
    made.push(pool.branch(item, absent, made[made.size - 1]))
  }

  made[depth]
}

test "finding sets takes memory for each node and each digit of a position, but not of the count" {
  set_time_limit(120s)
  var rng = random.new(u64(each(0..4))), pool = Pool.new(100_000)
  (depth, bits) = (40_000, each(0, 6, 64, 120, 300))
  family = deep_and_dense(edit pool, edit rng, depth)
  position = power_of_two(bits).add(nat(u64(rng.below(9))))
  var listed = List<List<Item>>(), found = List<List<Item>?>()
  most = depth * (300 + 2 * bits)
  expect sim.bytes_allocated(() => { listed = pool.sets_from(family, position, 3) }) < most
  expect sim.bytes_allocated(() => { found = pool.sets_at(family, [position, nat(0)]) }) < most

  expect listed.size == 3 and found[0] == listed[0]
  expect pool.position_of(family, listed[2]) == position.add(nat(2))
  expect pool.position_of(family, try found[1]) == nat(0)
}
