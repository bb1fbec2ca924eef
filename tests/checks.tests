// To *check* a family is to intersect it with a rule, or to subtract the rule from it. A rule is an
// `exactly_one` family.

import random
import sim
import zdd { Census, Diagram, Full, Item, Pool }
import ./helpers { listing }

test "a set with an item at or past a rule's item count isn't in the rule" {
  var pool = Pool.new(20_000_000)
  family = pool.from_sets([[], [0], [0, 1], [0, 4], [0, 5], [1, 2, 9], [1, 3], [2], [7]])
  rule = pool.exactly_one([0, 1], 5)
  (a, b) = each((family, rule), (rule, family))
  (passed, failed) = (pool.intersection(a, b), pool.difference(family, rule))
  expect "{listing(pool, passed)}" == "[[0], [0, 4], [1, 3]]"
  expect "{listing(pool, failed)}" == "[[], [0, 1], [0, 5], [1, 2, 9], [2], [7]]"
  expect pool.count(pool.difference(rule, family)).to_u64() == 13
}

type Check = family_and_rule | rule_and_family | family_minus_rule

fn Check.run(self, edit pool: Pool, family: Diagram, rule: Diagram) -> Diagram {
  match self {
    :family_and_rule => pool.intersection(family, rule)
    :rule_and_family => pool.intersection(rule, family)
    :family_minus_rule => pool.difference(family, rule)
  }
}

// In a woven family most nodes have several parents. A small rule is a family too.
type Shape = listed | woven | small_rule

// Something that happened to the family or the rule before the check.
type Event = stray_set_added | stray_set_came_and_went | unrelated_load | earlier_checks | sweep

type Trial { pool: Pool, rng: random.Rng, item_count: Int, choices: List<Item> = [] }

fn Trial.any_items(edit self, count: Size) -> List<Item> {
  List.filled_by(count, _ => Item(@rng.below(@item_count)))
}

fn Trial.any_set(edit self) -> List<Item> {
  @any_items(@rng.below(6))
    + List.filled_by(@rng.below(3), _ => @choices[@rng.below(@choices.size)])
}

fn Trial.any_family(edit self, shape: Shape) -> Diagram {
  match shape {
    :listed => @pool.from_sets(List.filled_by(1 + @rng.below(40), _ => @any_set()))
    :woven => {
      var family = zdd.unit, shorter = zdd.unit
      for item in reverse Set.of(@any_items(8) + @any_set()).keys().sorted() {
        (family, shorter) = (@pool.branch(item, family, shorter), family)
      }

      family
    }
    :small_rule => @pool.exactly_one([@rng.below(6), @rng.below(6)], 6)
  }
}

// Returns the family as it is afterward.
fn Trial.undergo(edit self, event: Event, family: Diagram, rule: Diagram) -> Diagram {
  match event {
    :stray_set_added | :stray_set_came_and_went => {
      stray = @pool.single_set(@any_set() + [@item_count + @rng.below(3) * 1_000_000])
      larger = @pool.union(family, stray)
      return if event is :stray_set_added { larger } else { @pool.difference(larger, stray) }
    }
    :unrelated_load => {
      _ = @pool.exactly_one([0], 100_000 + @rng.below(9))
      return @pool.union(family, @pool.single_set(@any_set()))
    }
    :earlier_checks => for _ in 0..4 {
      one = @pool.single_set(@any_set())
      @pool.release(Check.all[@rng.below(3)].run(edit @pool, one, rule))
      @pool.release(one)
    }
    :sweep => @pool.collect()
  }

  family
}

fn Trial.is_in_rule(self, set: [Item]) -> Bool {
  set.all(item => item < @item_count) and set.count(item => @choices.has(item)) == 1
}

fn node_count(sets: [List<Item>]) -> Int {
  var pool = Pool.new(100_000)
  _ = pool.from_sets(sets)
  pool.census().live
}

test "a check is exact, and computes only a few results for each of the family's nodes" (
  check: Check,
  shape: Shape,
  history: [Event?; 4],
  seed: u64,
) {
  set_time_limit(120s)
  var rng = random.new(seed)
  item_count = 10 + rng.below(3000)
  var trial = Trial { pool: Pool.new(10_000_000), rng, item_count }
  trial.choices = trial.any_items(1 << trial.rng.below(11))
  rule = trial.pool.exactly_one(trial.choices, item_count)
  var family = trial.any_family(shape)
  for event in history.filter_map(event => event) { family = trial.undergo(event, family, rule) }

  before = trial.pool.work.results_computed
  answer = check.run(edit trial.pool, family, rule)
  sets = listing(trial.pool, family)
  expect listing(trial.pool, answer)
    == sets.filter(set => trial.is_in_rule(set) != (check is :family_minus_rule))
  expect trial.pool.work.results_computed - before <= 4 * node_count(sets)
}

test "a small check takes no memory for a rule's choices, however many or far apart they are" {
  var pool = Pool.new(10_000_000)
  one = pool.single_set([0, 1])
  choices: List<Item> = each([0, 199_999], List.filled_by(100_000, n => Item(2 * n)))
  (rule, check) = (pool.exactly_one(choices, 200_000), each(Check.all))
  expect sim.bytes_allocated(() => { _ = check.run(edit pool, one, rule) }) < 20_000
}

test "a small check takes no memory for what lies between its nodes, even after a large check" {
  var pool = Pool.new(10_000_000)
  (rule, below) = (pool.exactly_one([0, 2], 3), pool.single_set([1, 2]))
  (large, long_rule) = (pool.exactly_one([0], 200_000), pool.exactly_one([199_999], 200_000))
  _ = pool.intersection(large, long_rule)
  (family, check) = (pool.branch(0, below, zdd.unit), each(Check.all))

  // This gives each node the byte that a sweep or a check marks it in.
  pool.collect()
  expect sim.bytes_allocated(() => { _ = check.run(edit pool, family, rule) }) < 20_000
}

test "a small check takes far less than a byte for each item of its rule, or node of its pool" {
  set_time_limit(120s)
  item_count = 3_000_000
  var trial = Trial { pool: Pool.new(100_000_000), rng: random.new(1), item_count }
  trial.choices = trial.any_items(each(2, 50, 400_000))

  // Each family that's made from these has the rule and a large check's answer among its nodes.
  early = Shape.all.map(shape => trial.any_family(shape))
  rule = trial.pool.exactly_one(trial.choices, item_count)
  _ = trial.pool.intersection(rule, trial.pool.exactly_one([item_count / 2], item_count))

  // This leaves the list of nodes with room to spare, so that no check happens to grow it.
  trial.pool.release(trial.pool.exactly_one([0], 2 * item_count))
  trial.pool.collect()
  for _ in 0..60 {
    var family = trial.any_family(Shape.all[trial.rng.below(3)])
    if early.get(trial.rng.below(6)) is some(other) { family = trial.pool.union(family, other) }
    if trial.rng.below(4) == 0 { family = trial.undergo(:stray_set_added, family, rule) }

    check = Check.all[trial.rng.below(3)]
    expect sim.bytes_allocated(() => { _ = check.run(edit trial.pool, family, rule) }) < 1_000_000
  }
}

test "two rules with different item counts are intersected in either order, and subtracted" {
  var pool = Pool.new(1000)
  (short, long) = (pool.exactly_one([0, 1], 3), pool.exactly_one([1, 3], 5))
  (a, b) = each((short, long), (long, short))
  (both, only_short) = (pool.intersection(a, b), pool.difference(short, long))
  expect "{listing(pool, both)}" == "[[1], [1, 2]]"
  expect "{listing(pool, only_short)}" == "[[0], [0, 2]]"
  expect pool.count(pool.difference(long, short)).to_u64() == 14
}

test "a rule's sets are subtracted alike, whether or not they're still known to be a rule" {
  var pool = Pool.new(1000)
  sets: List<List<Item>> = [[0], [0, 2], [1], [1, 2]]
  rule = pool.exactly_one([0, 1], 3)
  expect pool.from_sets(sets) == rule
  pool.release(rule)
  expect pool.is_live(rule)

  family = pool.from_sets([[0, 2], [0, 1], [1, 3]])
  failed = pool.difference(family, rule)
  expect "{listing(pool, failed)}" == "[[0, 1], [1, 3]]"

  pool.release(failed)
  pool.release(rule)
  pool.collect()
  again = pool.difference(family, pool.from_sets(sets))
  expect "{listing(pool, again)}" == "[[0, 1], [1, 3]]"
}

test "a family that skips more than 64 items at a time is checked" {
  var pool = Pool.new(1000)
  family = pool.from_sets([[0, 65, 131], [0, 66, 200], [64, 200, 299], [65, 200, 300], [130]])
  rule = pool.exactly_one([0, 200], 300)
  (passed, failed) = (pool.intersection(family, rule), pool.difference(family, rule))
  expect "{listing(pool, passed)}" == "[[0, 65, 131], [64, 200, 299]]"
  expect "{listing(pool, failed)}" == "[[0, 66, 200], [65, 200, 300], [130]]"
}

test "a check that doesn't fit leaves nothing behind, and the next may take the last node" {
  var pool = Pool.new(8)
  (rule, family) = (pool.exactly_one([0, 1], 3), pool.from_sets([[0, 1], [0, 2], [1, 2]]))
  expect pool.census() == Census { live: 7, dead: 0 }
  expect pool.difference(family, rule) fails Full { capacity: 8 }
  expect pool.census() == Census { live: 7, dead: 0 }

  passed = pool.intersection(family, rule)
  expect "{listing(pool, passed)}" == "[[0, 2], [1, 2]]" and pool.census().live == 8
}

test "a rule among the most items is refused at once, unless it has no choices" {
  var pool = Pool.new(1000)
  expect pool.exactly_one([each(0, 4_294_967_294)], 4_294_967_295) fails Full { capacity: 1000 }
  expect pool.census() == Census { live: 0, dead: 0 }
  expect pool.exactly_one([], 4_294_967_295) == zdd.empty
}
