// The boards that the tests and the benchmark tile.

import zdd { Diagram, Item, Pool }

// The cells of a piece, as rows and columns from the corner of the box around it.
pub type Shape = List<(Int, Int)>

// The first lies across, and the second down.
pub const dominoes: List<Shape> = [[(0, 0), (0, 1)], [(0, 0), (1, 0)]]

pub const square: Shape = [(0, 0)]

// Each place for a piece is an item. They're numbered by their corners, row by row, and then in the
// order of the shapes.
pub data Board {
  place_count: Int,

  // For each cell, the places that cover it. The cells start out row by row.
  covers: List<List<Item>>,
}

pub fn Board.new(rows: Int, columns: Int, shapes: [Shape] = dominoes) -> Board {
  var board = Board { place_count: 0, covers: List.filled(rows * columns, List<Item>()) }
  for corner in 0..rows * columns {
    for shape in shapes {
      cells = shape.map(((down, across)) => (corner / columns + down, corner % columns + across))
      if cells.any(((row, column)) => row >= rows or column >= columns) { continue }
      for (row, column) in cells { board.covers[row * columns + column].push(board.place_count) }
      board.place_count += 1
    }
  }

  board
}

// Returns the place that covers both of these cells.
pub fn Board.place_on(self, cell: Int, neighbor: Int) -> Item {
  @covers[cell].first_where(place => @covers[neighbor].has(place)) else panic("they're neighbors")
}

// Lists the cells from the last to the first, which is the quicker order to tile them in.
pub fn Board.reversed(self) -> Board { Board { ..self, covers: @covers.reversed() } }

// Returns the sets that have exactly one of each cell's places, and holds nothing else. It takes
// the cells in the order that they're listed.
pub fn Board.tilings(self, edit pool: Pool) -> Diagram {
  var so_far = pool.exactly_one(@covers[0], @place_count)
  for places in @covers[1..] {
    so_far = intersect_and_release(edit pool, so_far, pool.exactly_one(places, @place_count))
  }

  so_far
}

// Trades a hold on each of two families for one on their intersection.
pub fn intersect_and_release(edit pool: Pool, a: Diagram, b: Diagram) -> Diagram {
  both = pool.intersection(a, b)
  pool.release(a)
  pool.release(b)
  both
}
