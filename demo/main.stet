// Counts the ways to tile a square board with dominoes, which is sequence A004003 in the OEIS.
//
// Each place where a domino could lie is an item. A tiling is a set of places that covers each cell
// exactly once, so the tilings are the intersection of one family for each cell.

import zdd { Capacity, Diagram, Item, Pool }

// A larger board would have more places than there are items.
type Side = Int where 1 <= it <= 46_341

data Board {
  place_count: Int,

  // For each cell, row by row, the places that cover it.
  covers: List<List<Item>>,
}

fn Board.new(side: Side) -> Board {
  var board = Board { place_count: 0, covers: List.filled(side * side, List<Item>()) }
  for cell in 0..side * side {
    if cell % side < side - 1 { board.add_place(cell, cell + 1) }
    if cell / side < side - 1 { board.add_place(cell, cell + side) }
  }

  board
}

fn Board.add_place(edit self, cell: Int, neighbor: Int) {
  @covers[cell].push(@place_count)
  @covers[neighbor].push(@place_count)
  @place_count += 1
}

// If this fails, it leaves some diagrams held. That does no harm here, since the program ends.
fn tilings(edit pool: Pool, board: Board) -> Diagram {
  // Starting from the last cell leaves the bottom of the diagram alone at each step, so only its
  // top has to be made again.
  var so_far = pool.exactly_one(board.covers[board.covers.size - 1], board.place_count)
  for places in reverse board.covers[..board.covers.size - 1] {
    covered = pool.exactly_one(places, board.place_count)
    narrowed = pool.intersection(so_far, covered)
    pool.release(so_far)
    pool.release(covered)
    so_far = narrowed
  }

  so_far
}

fn arguments() -> (Side, Capacity)? {
  [side, capacity] = Env.args() else return none
  (try Side.of(try side.to_int()), try Capacity.of(try capacity.to_int()))
}

fn main() -> u8 {
  (side, capacity) = arguments() else {
    Log.line("usage: dominoes SIDE CAPACITY, as in: dominoes 8 10000")
    return 2
  }

  var pool = Pool.new(capacity)
  all = tilings(edit pool, Board(side))
  Console.print("{pool.count(all)} tilings, in a diagram of {pool.census().live} nodes")

  work = pool.work
  Console.print("{work.nodes_made} nodes made, and {work.sweeps} sweeps")
  Console.print("{work.results_computed} results computed, and {work.results_reused} reused")
  0
}
