// Times an editor's batch of counts. Each job has its own pool, with the default options.
//
// With no arguments it runs the whole batch, and otherwise the jobs that are named. The counts go
// to standard output, and the times to standard error.

import random
import zdd { Capacity, Diagram, Item, Pool }

// The cells of a piece, as rows and columns from the corner of the box around it.
type Shape = List<(Int, Int)>

const dominoes: List<Shape> = [[(0, 0), (0, 1)], [(0, 0), (1, 0)]]

const l_trominoes: List<Shape> = [
  [(0, 0), (0, 1), (1, 0)],
  [(0, 0), (0, 1), (1, 1)],
  [(0, 0), (1, 0), (1, 1)],
  [(0, 1), (1, 0), (1, 1)],
]

// Each place for a piece is an item, and they're numbered row by row.
data Board {
  place_count: Int,

  // For each cell, row by row, the places that cover it.
  covers: List<List<Item>>,
}

fn Board.new(rows: Int, columns: Int, shapes: [Shape]) -> Board {
  var board = Board { place_count: 0, covers: List.filled(rows * columns, List<Item>()) }
  for corner in 0..rows * columns {
    for shape in shapes {
      cells = shape.map(((down, across)) => (corner / columns + down, corner % columns + across))
      if cells.any(((row, column)) => row >= rows or column >= columns) { continue }
      for (row, column) in cells { board.covers[row * columns + column].push(board.place_count) }
      board.place_count += 1
    }
  }

  board
}

type Direction = from_first | from_last

fn tilings(edit pool: Pool, board: Board, direction: Direction) -> Diagram {
  covers = if direction is :from_last { board.covers.reversed() } else { copy board.covers }
  var so_far = pool.exactly_one(covers[0], board.place_count)
  for places in covers[1..] {
    covered = pool.exactly_one(places, board.place_count)
    narrowed = pool.intersection(so_far, covered)
    pool.release(so_far)
    pool.release(covered)
    so_far = narrowed
  }

  so_far
}

// Returns the union of random sets, which each have `size` different items below `item_count`.
fn listed_sets(edit pool: Pool, count: Int, size: Int, item_count: Int) -> Diagram {
  var rng = random.new(1), items = List.filled_by(item_count, n => Item(n)), so_far = zdd.empty
  for _ in 0..count {
    for at in 0..size { items.swap(at, at + rng.below(item_count - at)) }
    one = pool.single_set(items[..size])
    larger = pool.union(so_far, one)
    pool.release(so_far)
    pool.release(one)
    so_far = larger
  }

  so_far
}

table Job   | capacity: Capacity {
  dominoes  | 3_000_000
  trominoes | 5_000_000
  strip     | 1_000_000
  forward   | 1_000_000
  listed    | 6_000_000
}

fn Job.build(self, edit pool: Pool) -> Diagram {
  match self {
    :dominoes => tilings(edit pool, Board(16, 16, dominoes), :from_last)
    :trominoes => tilings(edit pool, Board(15, 15, l_trominoes), :from_last)
    :strip => tilings(edit pool, Board(800, 8, dominoes), :from_last)
    :forward => tilings(edit pool, Board(14, 14, dominoes), :from_first)
    :listed => listed_sets(edit pool, 200_000, 18, 200)
  }
}

fn Job.run(self) {
  start = Clock.monotonic()
  var pool = Pool.new(@capacity)
  family = @build(edit pool)
  built = Clock.monotonic()
  Console.print("{@name}: {pool.count(family)}")
  Log.line("built in {built - start}, counted in {Clock.monotonic() - built}, with {pool.work}")
}

fn main() -> u8 {
  names = Env.args()
  jobs = names.filter_map(name => Job.all.first_where(job => job.name == name))
  if jobs.size < names.size {
    Log.line("usage: bench [JOB…], where the jobs are {Job.all}")
    return 2
  }

  chosen: [Job] = if names.is_empty() { Job.all } else { jobs }
  for job in chosen { job.run() }
  0
}
