// To *check* a family is to intersect it with a rule, or to subtract the rule from it. A rule is an
// `exactly_one` family.

import big
import zdd { Diagram, Item, Pool }

fn listing(pool: Pool, family: Diagram) -> List<List<Item>> {
  pool.sets_from(family, big.Nat.zero(), Int.max_value())
}

test "a set with an item at or past a rule's item count isn't in the rule" {
  var pool = Pool.new(20_000_000)
  family = pool.from_sets([[], [0], [0, 1], [0, 4], [0, 5], [1, 2, 9], [1, 3], [2], [7]])
  rule = pool.exactly_one([0, 1], 5)
  (a, b) = each((family, rule), (rule, family))
  (passed, failed) = (pool.intersection(a, b), pool.difference(family, rule))
  expect "{listing(pool, passed)}" == "[[0], [0, 4], [1, 3]]"
  expect "{listing(pool, failed)}" == "[[], [0, 1], [0, 5], [1, 2, 9], [2], [7]]"
  expect pool.count(pool.difference(rule, family)).to_u64() == 13
}
