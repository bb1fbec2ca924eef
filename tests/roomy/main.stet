// A call on small diagrams shouldn't take longer because the pool has many other nodes. This makes
// the same calls in two pools, and compares their times.

import big
import random
import zdd { Diagram, Item, Pool }

const item_count = 40

// The larger pool has 100 times the nodes, so time for each of them is far beyond this.
const max_slowdown = 8

// These are all the calls but `census` and `collect`, which are meant to visit the whole pool.
type Call =
  | single_set
  | exactly_one
  | branch
  | union
  | intersection
  | intersection_with_new_rule
  | difference
  | count
  | counts_by_size
  | has
  | sets_from
  | sets_at
  | position_of
  | retain_and_release

// Its families are small, and are on both sides of the padding.
type Trial { pool: Pool, rng: random.Rng = random.new(1), families: List<Diagram> = [] }

fn Trial.new(padding: zdd.ItemCount) -> Trial {
  var trial = Trial { pool: Pool.new(100_000_000) }
  trial.add_families()
  _ = trial.pool.exactly_one([0], padding)
  trial.add_families()
  trial
}

fn Trial.add_families(edit self) {
  for _ in 0..200 {
    (a, b) = (@any_items(4), @any_items(4))
    (first, second) = (@pool.single_set(a), @pool.single_set(b))
    @families.push(@pool.union(first, second))
  }
}

// Every list has the last item, so that new diagrams share an old node. The first is left for
// `branch`.
fn Trial.any_items(edit self, count: Size) -> List<Item> {
  List.filled_by(count, _ => Item(1 + @rng.below(item_count - 1))) + [item_count - 1]
}

fn Trial.any_family(edit self) -> Diagram { @families[@rng.below(@families.size)] }

fn Trial.run(edit self, call: Call) {
  (a, b, items) = (@any_family(), @any_family(), @any_items(8))
  match call {
    :single_set => _ = @pool.single_set(items)
    :exactly_one => _ = @pool.exactly_one(items, item_count)
    :branch => _ = @pool.branch(0, a, b)
    :union => _ = @pool.union(a, b)
    :intersection => _ = @pool.intersection(a, b)
    :intersection_with_new_rule => {
      rule = @pool.exactly_one(items, item_count)
      _ = @pool.intersection(a, rule)
    }
    :difference => _ = @pool.difference(a, b)
    :count => if @pool.count(a).is_zero() { panic("each family has a set") }
    :counts_by_size => if @pool.counts_by_size(a).is_empty() { panic("each family has a size") }
    :has => if @pool.has(a, items) { panic("no family has a set that large") }
    :sets_from => if @pool.sets_from(a, big.Nat.zero(), 9).is_empty() {
      panic("each family has a set")
    }
    :sets_at => if @pool.sets_at(a, [big.Nat.zero()])[0] is none { panic("each family has a set") }
    :position_of => {
      one = @pool.single_set(items)
      if @pool.position_of(one, items) is none { panic("it has that set") }
    }
    :retain_and_release => @pool.release(@pool.retain(a))
  }
}

// The best of many short rounds leaves out the growth of lists, and the machine's other work.
fn Trial.time(edit self, call: Call) -> Duration {
  var best = 1h
  for _ in 0..20 {
    start = Clock.monotonic()
    for _ in 0..300 { @run(call) }
    best = min(best, Clock.monotonic() - start)
  }

  best
}

fn main() -> u8 {
  var small = Trial(200_000), large = Trial(20_000_000), is_any_slow = false
  for call in Call.all {
    (usual, padded) = (small.time(call), large.time(call))
    is_slow = padded > usual * max_slowdown
    Console.print(
      "{call}: {usual}, and then {padded}{if is_slow { ", which is too slow" } else { "" }}"
    )
    if is_slow { is_any_slow = true }
  }

  u8(is_any_slow)
}
