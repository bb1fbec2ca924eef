import big
import zdd { Item, Pool }
import ./samples { all_subsets, family_of, sets_of_a }

fn nat(n: u64) -> big.Nat { big.Nat.from_u64(n) }

fn power_of_two(n: Size) -> big.Nat { nat(1).shl(n) }

fn first_items(count: Size) -> List<Item> { List.filled_by(count, n => Item(n)) }

test "positions are answered in the order asked, and the empty set isn't taken for none" {
  var pool = Pool.new(1000)
  a = family_of(edit pool, sets_of_a)
  expected: List<List<Item>?> = [some([1]), some([]), none, some([1])]
  expect pool.sets_at(a, [nat(4), nat(0), nat(5), nat(4)]) == expected
  expect pool.sets_at(a, []).is_empty() and pool.sets_at(zdd.empty, [nat(0)]) == [none]
}

test "a set's position is found from its items, in any order and with repeats" {
  var pool = Pool.new(1000)
  a = family_of(edit pool, sets_of_a)
  expect pool.position_of(a, [2, 0, 2]) == nat(3) and pool.position_of(a, []) == nat(0)
  expect pool.position_of(a, [0, 1]) is none and pool.position_of(zdd.empty, []) is none
}

test "positions can be as large as counts" {
  var pool = Pool.new(200)
  all = all_subsets(edit pool, first_items(200))
  last = power_of_two(200).checked_sub(nat(1)) else panic("it isn't 0")
  expected: List<List<Item>?> = [some(first_items(200)), some([199]), none, none]
  expect pool.sets_at(all, [nat(200), last, power_of_two(200), power_of_two(999)]) == expected
  expect pool.position_of(all, [199]) == last
    and pool.position_of(all, first_items(200)) == nat(200)
}

test "each set is found on a chain of any length" {
  (length, bottom) = (each(0..70), each(zdd.empty, zdd.unit))
  var pool = Pool.new(length), singles = bottom
  for item in reverse 0..length { singles = pool.branch(item, singles, zdd.unit) }

  first = Int(bottom == zdd.unit)
  found = pool.sets_at(singles, List.filled_by(length, n => nat(u64(first + n))))
  expect found == List<List<Item>?>.filled_by(length, n => some([Item(n)]))
}
