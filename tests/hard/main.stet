// Intersects two diagrams of about 50,000 nodes that need 43 million results, with the default
// options. If the table of results can't hold most of those, it takes exponential time.

import zdd { Diagram, Item, Pool }

// Returns the sets of the items below 60 whose weights add up to a multiple of `modulus`, each with
// the item `tag` added. Item i weighs 2^(59 - i).
fn balanced_sets(edit pool: Pool, modulus: Int, tag: Item) -> Diagram {
  var by_remainder = List.filled(modulus, zdd.empty), weight = 1
  by_remainder[0] = pool.single_set([tag])
  for item in reverse 0..60 {
    below = by_remainder.take()
    for sum in 0..modulus {
      by_remainder.push(pool.branch(item, below[sum], below[(sum + weight) % modulus]))
    }

    for diagram in below { pool.release(diagram) }
    weight = weight * 2 % modulus
  }

  for diagram in by_remainder[1..] { pool.release(diagram) }
  by_remainder[0]
}

fn main() -> u8 {
  var pool = Pool.new(1_000_000)
  a = balanced_sets(edit pool, 1019, 60)
  b = balanced_sets(edit pool, 1061, 61)
  both = pool.intersection(a, b)
  Console.print("{pool.count(both)} sets, and {pool.work.results_computed} results computed")
  u8(both != zdd.empty or pool.work.results_computed >= 65_000_000)
}
