// A call on small diagrams shouldn't take longer because the pool has many other nodes. This makes
// the same calls in two pools, and compares their times.

import random
import zdd { Item, Pool }

const item_count = 40

// The larger pool has 100 times the nodes, so time for each of them is far beyond this.
const max_slowdown = 8

// Checks new sets against new constraints. Each set ends with the pool's oldest node.
fn time_checks(padding: zdd.ItemCount) -> Duration {
  var pool = Pool.new(100_000_000), rng = random.new(1), best = 1h
  _ = pool.single_set([item_count - 1])
  _ = pool.exactly_one([0], padding)

  // The best of many short rounds leaves out the growth of lists, and the machine's other work.
  for _ in 0..20 {
    start = Clock.monotonic()
    for _ in 0..50 {
      set = pool.single_set(any_items(edit rng, 4))
      constraint = pool.exactly_one(any_items(edit rng, 8), item_count)
      _ = pool.intersection(set, constraint)
    }

    best = min(best, Clock.monotonic() - start)
  }

  best
}

fn any_items(edit rng: random.Rng, count: Size) -> List<Item> {
  List.filled_by(count, _ => Item(rng.below(item_count))) + [item_count - 1]
}

fn main() -> u8 {
  (small, large) = (time_checks(200_000), time_checks(20_000_000))
  Console.print("{small} in the small pool, and {large} in the large one")
  u8(large > small * max_slowdown)
}
