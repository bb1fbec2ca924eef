// What the tests, the timed programs and the benchmark share, apart from their boards. It only uses
// the package's public calls.

import big
import zdd { Diagram, Item, Pool }

// A program can't use `expect`, so it uses this.
pub fn confirm(is_right: Bool, subject: Str) {
  if not is_right { panic("wrong: {subject}") }
}

pub fn listing(pool: Pool, family: Diagram) -> List<List<Item>> {
  pool.sets_from(family, big.Nat.zero(), Int.max_value())
}

// Returns the items from `first` up to, but not including, `end`.
pub fn items_from(first: Int, end: Int) -> List<Item> {
  List.filled_by(end - first, n => Item(first + n))
}

// Returns the family of these sets, and holds nothing else. It doesn't use `from_sets`, so that
// tests can compare the two.
pub fn by_unions(edit pool: Pool, sets: [List<Item>]) -> Diagram {
  var family = zdd.empty
  for items in sets { family = with_set(edit pool, family, items) }
  family
}

// Trades a hold on the family for one on its union with this set.
pub fn with_set(edit pool: Pool, family: Diagram, items: [Item]) -> Diagram {
  one = pool.single_set(items)
  larger = pool.union(family, one)
  pool.release(one)
  pool.release(family)
  larger
}

// Returns every set of these items, which have to be in order.
pub fn all_subsets(edit pool: Pool, items: [Item]) -> Diagram {
  var family = zdd.unit
  for item in reverse items {
    larger = pool.branch(item, family, family)
    pool.release(family)
    family = larger
  }

  family
}

// Returns the sets whose weights add up to a multiple of `modulus`, each with the items of `ending`
// added. There's a weight for each item from 0 on, and the ending's items come after those.
pub fn balanced_sets(edit pool: Pool, modulus: Int, weights: [Int], ending: [Item]) -> Diagram {
  var by_remainder = List.filled(modulus, zdd.empty)
  by_remainder[0] = pool.single_set(ending)
  for item, weight in reverse weights {
    below = by_remainder.take()
    for sum in 0..modulus {
      by_remainder.push(pool.branch(item, below[sum], below[(sum + weight) % modulus]))
    }

    for diagram in below { pool.release(diagram) }
  }

  for diagram in by_remainder[1..] { pool.release(diagram) }
  by_remainder[0]
}

// Returns the multiples of `modulus` that have 60 bits, each with the item `tag` added. Item i
// stands for the bit that's worth 2^(59 - i).
pub fn multiples(edit pool: Pool, modulus: Int, tag: Item) -> Diagram {
  balanced_sets(edit pool, modulus, List.filled_by(60, item => 1 << (59 - item)), [tag])
}
