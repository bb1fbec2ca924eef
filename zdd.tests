import big
import sim
import tasks
import ./tests/helpers { all_subsets, by_unions, items_from }

fn Pool.memo_entries(self) -> List<memo.Entry> {
  List.filled_by(@memo.entries.size(), at => @memo.entries.at(at))
}

test "a set's items may be in any order, and may repeat" {
  var pool = Pool.new(10)
  family = pool.single_set([7, 2, 7, 4])
  expect pool.single_set([2, 4, 7]) == family and pool.single_set([2, 4]) != family
  expect pool.has(family, [4, 7, 2, 2])
  expect not pool.has(family, [2, 4]) and not pool.has(family, [2, 4, 7, 8])
  expect pool.single_set([]) == unit and pool.has(unit, []) and not pool.has(empty, [])
}

test "the smallest and largest items can be used" {
  var pool = Pool.new(2)
  family = pool.single_set([0, 4_294_967_294])
  expect pool.has(family, [0, 4_294_967_294]) and not pool.has(family, [0])
}

test "a branch has the sets with its item and those without" {
  var pool = Pool.new(10)
  five = pool.single_set([5])
  family = pool.branch(1, unit, five)
  expect pool.has(family, []) and pool.has(family, [1, 5])
  expect not pool.has(family, [1]) and not pool.has(family, [5])
  expect pool.branch(1, five, empty) == five
  expect pool.branch(1, empty, five) == pool.single_set([1, 5])
}

test "a diagram is live until its last hold is released" {
  var pool = Pool.new(10)
  family = pool.single_set([3])
  expect pool.retain(family) == family
  pool.release(family)
  expect pool.is_live(family)
  pool.release(family)
  expect not pool.is_live(family)

  again = pool.single_set([3])
  expect pool.is_live(again) and not pool.is_live(family)
}

test "the terminals need no room, and can't be released" {
  var pool = Pool.new(0)
  pool.release(empty)
  pool.release(unit)
  expect pool.is_live(empty) and pool.is_live(unit)
  expect pool.single_set([1]) fails Full { capacity: 0 }
}

test "a full pool says how large it is" {
  expect "{Full { capacity: 9 }}" == "the pool is full: it needs a capacity of more than 9 nodes"
}

type Misuse =
  | negative_limit
  | read_released
  | release_twice
  | retain_released
  | branch_out_of_order
  | stray_choice

fn commit(misuse: Misuse) {
  var pool = Pool.new(10)
  kept = pool.single_set([3])
  released = pool.single_set([4])
  pool.release(released)
  match misuse {
    :negative_limit => _ = pool.sets_from(kept, big.Nat.zero(), -1)
    :read_released => _ = pool.has(released, [4])
    :release_twice => pool.release(released)
    :retain_released => _ = pool.retain(released)
    :stray_choice => _ = pool.exactly_one([3], 3)
    :branch_out_of_order => _ = pool.branch(3, unit, kept)
  }
}

test "a misuse panics, and doesn't give a wrong answer" {
  sim.allow_panics(1)
  misuse = each(Misuse.all)
  expect tasks.isolated(() => commit(misuse)) fails tasks.StopReport { reason: :panic, .. }
}

test "another pool's handle isn't live, and doesn't equal this pool's" {
  var small = Pool.new(1000), large = Pool.new(2000)
  a = small.exactly_one([0, 1], 5)
  b = large.single_set([3])
  expect a != b and not large.is_live(a) and not small.is_live(b)
  expect small.count(a).to_u64() == 16 and large.count(b).to_u64() == 1
}

test "pools are told apart by their whole capacity and their whole name" {
  (first, second) = each(
    ((1000, 0), (1000, 4_294_967_295)),
    ((1000, 2000), (2000, 1000)),
    ((1000, 0), (1000, 1 << 31)),
    ((1000, 0), (1000 + (1 << 31), 0)),
  )
  var one = Pool.new(first.0, name: first.1), other = Pool.new(second.0, name: second.1)
  (a, b) = (one.single_set([3]), other.single_set([3]))
  expect a != b and not one.is_live(b) and not other.is_live(a)
  expect one.is_live(a) and other.is_live(b)
}

test "a result that's empty or unit belongs to every pool" {
  var one = Pool.new(1000, name: 1), other = Pool.new(2000, name: 2)
  (a, b) = (one.single_set([1]), one.single_set([2]))
  (no_sets, one_set) = (one.intersection(a, b), one.single_set([]))
  expect no_sets == empty and one_set == unit
  expect other.count(no_sets).is_zero() and other.count(one_set).to_u64() == 1
}

type Use =
  | count
  | counts_by_size
  | has
  | sets_from
  | sets_at
  | position_of
  | retain
  | release
  | union
  | intersection
  | difference
  | branch

// The calls that take one diagram are given `foreign`, and the others `partner` too.
fn Use.apply(self, take pool: Pool, foreign: Diagram, partner: Diagram, is_first: Bool) {
  (a, b) = if is_first { (foreign, partner) } else { (partner, foreign) }
  match self {
    :count => _ = pool.count(foreign)
    :counts_by_size => _ = pool.counts_by_size(foreign)
    :has => _ = pool.has(foreign, [3])
    :sets_from => _ = pool.sets_from(foreign, big.Nat.zero(), 0)
    :sets_at => _ = pool.sets_at(foreign, [])
    :position_of => _ = pool.position_of(foreign, [99])
    :retain => _ = pool.retain(foreign)
    :release => pool.release(foreign)
    :union => _ = pool.union(a, b)
    :intersection => _ = pool.intersection(a, b)
    :difference => _ = pool.difference(a, b)
    :branch => _ = pool.branch(0, a, b)
  }
}

fn panics(call: fn() fails Full) -> Bool {
  tasks.isolated(call) catch tasks.StopReport { reason: :panic, .. } { return true }
  false
}

test "each call panics on another pool's handle, in either place" {
  sim.allow_panics(1)
  var small = Pool.new(1000), large = Pool.new(2000)
  foreign = small.exactly_one([0, 1], 5)
  own = large.single_set([3])
  (use, partner, is_first) = (each(Use.all), each(own, empty, unit), each(true, false))
  expect panics(() => use.apply(large, foreign, partner, is_first))
}

test "each call panics on a released handle, even if that's both of its operands" {
  sim.allow_panics(1)
  var pool = Pool.new(1000)
  own = pool.single_set([3])
  released = by_unions(edit pool, [[1], [2], [2, 3]])
  pool.release(released)
  (use, partner, is_first) = (each(Use.all), each(own, released, empty, unit), each(true, false))
  expect panics(() => use.apply(pool, released, partner, is_first))
}

test "the terminals have no sets and one set" {
  pool = Pool.new(0)
  expect pool.count(empty).is_zero() and pool.count(unit).to_u64() == 1
}

test "n items have 2^n subsets, on both sides of each digit's limit" {
  n = each(1, 31, 32, 33, 63, 64, 65, 127, 128, 129, 1000)
  var pool = Pool.new(n)
  family = all_subsets(edit pool, items_from(0, n))
  expect pool.count(family) == big.Nat.from_u64(1).shl(n)
}

test "a small diagram is counted in a pool of many other nodes" {
  var pool = Pool.new(400_000)
  _ = pool.exactly_one([0], 300_000)
  n = each(3, 130)
  family = all_subsets(edit pool, items_from(0, n))
  expect pool.count(family) == big.Nat.from_u64(1).shl(n)
}

test "the sets with no two neighboring items are counted by the Fibonacci numbers" {
  var pool = Pool.new(300), family = unit, shorter = unit
  for item in reverse 0..298 {
    (family, shorter) = (pool.branch(item, family, shorter), family)
  }

  expect "{pool.count(family)}" == "222232244629420445529739893461909967206666939096499764990979600"
}

test "a union has the sets of either family, and an intersection those of both" {
  var pool = Pool.new(100)
  a = by_unions(edit pool, [[], [1], [1, 2], [3]])
  b = by_unions(edit pool, [[2], [1, 2], [3], [1, 3]])
  either = pool.union(a, b)
  expect either == by_unions(edit pool, [[1, 3], [3], [2], [1, 2], [1], []])
  expect pool.count(either).to_u64() == 6
  expect pool.intersection(a, b) == by_unions(edit pool, [[3], [1, 2]])
  expect pool.intersection(a, unit) == unit and pool.intersection(b, unit) == empty
  expect pool.union(a, empty) == a and pool.intersection(empty, a) == empty
}

test "a difference has the sets of the first family that aren't in the second" {
  var pool = Pool.new(100)
  a = by_unions(edit pool, [[], [1], [1, 2], [3]])
  b = by_unions(edit pool, [[2], [1, 2], [3], [1, 3]])
  expect pool.difference(a, b) == by_unions(edit pool, [[], [1]])
  expect pool.difference(b, a) == by_unions(edit pool, [[2], [1, 3]])
  expect pool.difference(unit, a) == empty and pool.difference(unit, b) == unit
  expect pool.difference(a, unit) == by_unions(edit pool, [[1], [1, 2], [3]])
  expect pool.difference(a, empty) == a and pool.difference(empty, a) == empty
  expect pool.difference(a, a) == empty and pool.difference(unit, unit) == empty
}

test "exactly_one leaves the other items free" {
  var pool = Pool.new(100)
  expect pool.exactly_one([2, 0, 2], 3) == by_unions(edit pool, [[0], [2], [0, 1], [1, 2]])
  expect pool.exactly_one([], 3) == empty
}

test "huge families are combined without visiting their sets" {
  var pool = Pool.new(1000)
  a = all_subsets(edit pool, items_from(0, 200))
  b = all_subsets(edit pool, items_from(100, 300))
  expect pool.intersection(a, b) == all_subsets(edit pool, items_from(100, 200))

  either = pool.union(a, b)
  one = big.Nat.from_u64(1)
  expect pool.count(either).add(one.shl(100)) == one.shl(201)

  only_a = pool.difference(a, b)
  expect pool.count(only_a).add(one.shl(100)) == one.shl(200)
}

test "a diagram can be deeper than the call stack" {
  depth = 100_000
  var pool = Pool.new(4 * depth)
  a = pool.single_set(List.filled_by(depth, n => Item(n)))
  b = pool.single_set(List.filled_by(depth + 1, n => Item(n)))
  either = pool.union(a, b)
  expect pool.count(either).to_u64() == 2 and pool.intersection(either, b) == b
  expect pool.difference(either, b) == a
}

test "a remembered result revives a dead diagram, until it's swept" {
  var pool = Pool.new(1000)
  a = all_subsets(edit pool, items_from(0, 20))
  b = all_subsets(edit pool, items_from(10, 30))
  either = pool.union(a, b)
  count = pool.count(either)
  with_union = pool.census()
  pool.release(either)
  expect with_union.dead == 0 and pool.census() == Census { live: 40, dead: with_union.live - 40 }

  before = pool.work
  revived = pool.union(b, a)
  expect pool.work == Work { ..before, results_reused: before.results_reused + 1 }
  expect pool.census() == with_union and pool.count(revived) == count

  pool.release(revived)
  pool.collect()
  expect pool.census() == Census { live: 40, dead: 0 }
  remade = pool.union(a, b)
  expect pool.work.nodes_made == before.nodes_made + with_union.live - 40
  expect pool.count(remade) == count
}

test "a sweep keeps the results that name only live nodes" {
  var pool = Pool.new(1000)
  a = all_subsets(edit pool, items_from(0, 20))
  b = all_subsets(edit pool, items_from(10, 30))
  either = pool.union(a, b)
  pool.release(pool.single_set([99]))
  pool.collect()
  before = pool.work
  expect before.sweeps == 1 and pool.union(a, b) == either
  expect pool.work.results_computed == before.results_computed
}

test "a recycled node doesn't inherit a result or a handle" {
  var pool = Pool.new(3)
  one = pool.single_set([1])
  two = pool.single_set([2])
  expect pool.intersection(one, two) == empty
  pool.release(two)
  pool.collect()

  // This takes the place of `two`.
  one_or_none = pool.branch(1, unit, unit)
  expect pool.intersection(one, one_or_none) == one and not pool.is_live(two)
}

// The union of these two families needs 10 nodes beside their 40, one for each item that only
// the first has.
test "a sweep at any point in an operation leaves its answer exact" {
  free = each(0..10)
  var pool = Pool.new(50, sweep_from: 50)
  a = all_subsets(edit pool, items_from(0, 20))
  b = all_subsets(edit pool, items_from(10, 30))
  pool.release(all_subsets(edit pool, items_from(100, 110 - free)))
  expect pool.census() == Census { live: 40, dead: 10 - free }

  either = pool.union(a, b)
  expect pool.work.sweeps == 1 and pool.census() == Census { live: 50, dead: 0 }
  expect pool.count(either).to_u64() == (1 << 21) - (1 << 10)
}

test "a full pool has no dead nodes, and works again once there's room" {
  var pool = Pool.new(50)
  a = all_subsets(edit pool, items_from(0, 20))
  b = all_subsets(edit pool, items_from(10, 30))
  in_the_way = pool.single_set([99])
  pool.release(all_subsets(edit pool, items_from(100, 105)))

  expect pool.union(a, b) fails Full { capacity: 50 }
  expect pool.census() == Census { live: 41, dead: 0 }
  expect pool.count(a).to_u64() == 1 << 20 and pool.count(b).to_u64() == 1 << 20

  pool.release(in_the_way)
  either = pool.union(a, b)
  expect pool.count(either).to_u64() == (1 << 21) - (1 << 10)
}

test "dead nodes are left alone until a quarter of the pool is in use" {
  var pool = Pool.new(400)
  for item in 0..100 { pool.release(pool.single_set([item])) }
  expect pool.work.sweeps == 0 and pool.census() == Census { live: 0, dead: 100 }
  _ = pool.single_set([100])
  expect pool.work.sweeps == 1 and pool.census() == Census { live: 1, dead: 0 }
}

test "a few dead nodes aren't worth a sweep while the pool can grow" {
  var pool = Pool.new(400)
  pool.release(all_subsets(edit pool, items_from(1000, 1049)))
  _ = all_subsets(edit pool, items_from(0, 351))
  expect pool.work.sweeps == 0 and pool.census() == Census { live: 351, dead: 49 }
  _ = pool.single_set([999])
  expect pool.work.sweeps == 1 and pool.census() == Census { live: 352, dead: 0 }
}

test "a stream of garbage neither fills the pool nor keeps it sweeping" {
  var pool = Pool.new(1_000_000, sweep_from: 0)
  _ = all_subsets(edit pool, items_from(0, 100))
  for item in 1000..11_000 { pool.release(pool.single_set([item])) }
  expect pool.stored.nodes.end() <= 400 and pool.work.sweeps <= 10_000 / 100
}
