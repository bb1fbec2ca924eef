// The small families that several files of tests share.

import zdd { Diagram, Item, Pool }
import ./boards { Board }
import ./helpers { by_unions, items_from }

pub const sets_of_a: List<List<Item>> = [[], [0], [0, 1, 2], [0, 2], [1]]
pub const sets_of_b: List<List<Item>> = [[0], [1], [1, 2]]

// Returns the family of {0, 1, 2} and {0, 1, 3}, and that of just {0, 1, 2}. They take 7 nodes, and
// no other is made.
pub fn seven_nodes(edit pool: Pool) -> (Diagram, Diagram) {
  three = pool.branch(3, zdd.empty, zdd.unit)
  two_or_three = pool.branch(2, three, zdd.unit)
  after_zero = pool.branch(1, zdd.empty, two_or_three)
  both = pool.branch(0, zdd.empty, after_zero)
  for diagram in [three, two_or_three, after_zero] { pool.release(diagram) }
  (both, pool.single_set([0, 1, 2]))
}

// Returns the domino tilings of a 4 by 4 board, and what's built in their place if domino 0 is left
// out of its cells' choices.
pub fn right_and_wrong(edit pool: Pool) -> (Diagram, Diagram) {
  board = Board(4, 4).reversed()
  mistaken = board.covers.map(places => places.filter(place => place != 0))
  (board.tilings(edit pool), Board { ..board, covers: mistaken }.tilings(edit pool))
}

// The second set of `deep_family`, which has 200,000 items.
pub fn deep_set() -> List<Item> { items_from(0, 199_999) + [4_294_967_294] }

pub fn deep_family(edit pool: Pool) -> Diagram { by_unions(edit pool, [[], deep_set()]) }
