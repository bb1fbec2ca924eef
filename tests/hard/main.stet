// Intersects two diagrams of about 50,000 nodes that need 43 million results, with the default
// options. If the table of results can't hold most of those, it takes exponential time.

import zdd { Pool }
import ../helpers { multiples }

fn main() -> u8 {
  var pool = Pool.new(1_000_000)
  a = multiples(edit pool, 1019, 60)
  b = multiples(edit pool, 1061, 61)
  both = pool.intersection(a, b)
  Console.print("{pool.count(both)} sets, and {pool.work.results_computed} results computed")
  u8(both != zdd.empty or pool.work.results_computed >= 65_000_000)
}
