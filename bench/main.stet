// Times an editor's batch of counts. Each job has its own pool, with the default options.
//
// With no arguments it runs the batch, and otherwise the jobs that are named. Those that aren't in
// the batch are there to show that other work doesn't pay for its speed. The counts go to standard
// output, and the times to standard error.

import random
import zdd { Capacity, Diagram, Item, Pool }
import /tests/boards { Board, Shape }
import /tests/helpers { balanced_sets, with_set }

const l_trominoes: List<Shape> = [
  [(0, 0), (0, 1), (1, 0)],
  [(0, 0), (0, 1), (1, 1)],
  [(0, 0), (1, 0), (1, 1)],
  [(0, 1), (1, 0), (1, 1)],
]

fn shuffled(take board: Board) -> Board {
  var rng = random.new(1)
  rng.shuffle(edit board.covers)
  board
}

// Returns the union of random sets, which each have `size` different ones of the items.
fn listed_sets(edit pool: Pool, count: Int, size: Int, take items: List<Item>) -> Diagram {
  var rng = random.new(u64(count)), so_far = zdd.empty
  for _ in 0..count {
    for at in 0..size { items.swap(at, at + rng.below(items.size - at)) }
    so_far = with_set(edit pool, so_far, items[..size])
  }

  so_far
}

fn spaced_items(count: Int, gap: Int) -> List<Item> { List.filled_by(count, n => Item(n * gap)) }

// Returns the sets of the items below 100 whose random weights add up to a multiple of `modulus`.
fn weighed_sets(edit pool: Pool, modulus: Int) -> Diagram {
  var rng = random.new(u64(modulus))
  balanced_sets(edit pool, modulus, List.filled_by(100, _ => rng.below(modulus)).reversed(), [])
}

// Combines wide diagrams that have nothing to do with tilings.
fn tangled_sets(edit pool: Pool) -> Diagram {
  var so_far = weighed_sets(edit pool, 101)
  for modulus in 102..112 {
    other = weighed_sets(edit pool, modulus)
    third = weighed_sets(edit pool, 4)
    either = pool.union(so_far, other)
    narrowed = pool.intersection(either, third)
    for diagram in [so_far, third, either, narrowed] { pool.release(diagram) }
    so_far = other
  }

  so_far
}

// Narrows a family that isn't an exact cover, so that many of its parts come out the same.
fn narrowed_sets(edit pool: Pool) -> Diagram {
  listed = listed_sets(edit pool, 50_000, 8, spaced_items(30, 1))
  var rng = random.new(1), items = spaced_items(30, 1)
  for _ in 0..200 {
    rng.shuffle(edit items)
    rule = pool.exactly_one(items[..4], 30)
    pool.release(pool.intersection(listed, rule))
    pool.release(rule)
  }

  listed
}

// Counts the tilings of a tiny board many times, each in a new pool.
fn tiny_boards(edit pool: Pool) -> Diagram {
  board = Board(2, 3).reversed()
  for _ in 0..100_000 {
    pool = Pool.new(pool.capacity)
    all = board.tilings(edit pool)
    if pool.count(all).to_u64() != 3 { panic("a 2 by 3 board has 3 tilings") }
  }

  board.tilings(edit pool)
}

// Does the work, releases its result, and does it again. The pool never sweeps.
fn repeated(edit pool: Pool, work: fn(edit Pool) -> Diagram fails zdd.Full) -> Diagram {
  pool = Pool.new(pool.capacity, sweep_from: pool.capacity)
  pool.release(work(edit pool))
  before = pool.work
  again = work(edit pool)
  if pool.work.nodes_made > before.nodes_made { panic("the repeat made a node") }
  Console.print("the repeat computed {pool.work.results_computed - before.results_computed}")
  again
}

table Job        | capacity: Capacity | is_in_batch: Bool {
  dominoes       | 3_000_000          | true
  trominoes      | 5_000_000          | true
  strip          | 1_000_000          | true
  forward        | 1_000_000          | true
  listed         | 6_000_000          | true
  tiny           | 100                | false
  shuffled       | 20_000_000         | false
  crowded        | 450_000            | false
  sparse         | 3_000_000          | false
  tangled        | 10_000_000         | false
  narrowed       | 1_000_000          | false
  dominoes_twice | 50_000_000         | false
  forward_twice  | 50_000_000         | false
  listed_twice   | 50_000_000         | false
}

fn Job.build(self, edit pool: Pool) -> Diagram {
  match self {
    :dominoes => Board(16, 16).reversed().tilings(edit pool)
    :trominoes => Board(15, 15, l_trominoes).reversed().tilings(edit pool)
    :strip => Board(800, 8).reversed().tilings(edit pool)
    :forward => Board(14, 14).tilings(edit pool)
    :listed => listed_sets(edit pool, 200_000, 18, spaced_items(200, 1))
    :tiny => tiny_boards(edit pool)
    :shuffled => shuffled(Board(12, 12)).tilings(edit pool)
    :crowded => Board(14, 14).reversed().tilings(edit pool)
    :sparse => listed_sets(edit pool, 20_000, 18, spaced_items(4000, 1_000_000))
    :tangled => tangled_sets(edit pool)
    :narrowed => narrowed_sets(edit pool)
    :dominoes_twice =>
      repeated(edit pool, (edit same) => Board(14, 14).reversed().tilings(edit same))
    :forward_twice => repeated(edit pool, (edit same) => Board(14, 14).tilings(edit same))
    :listed_twice =>
      repeated(edit pool, (edit same) => listed_sets(edit same, 20_000, 18, spaced_items(200, 1)))
  }
}

fn Job.run(self) {
  start = Clock.monotonic()
  var pool = Pool.new(@capacity)
  family = @build(edit pool)
  built = Clock.monotonic()
  Console.print("{@name}: {pool.count(family)}")
  Log.line("built in {built - start}, counted in {Clock.monotonic() - built}, with {pool.work}")
}

fn main() -> u8 {
  names = Env.args()
  jobs = names.filter_map(name => Job.all.first_where(job => job.name == name))
  if jobs.size < names.size {
    Log.line("usage: bench [JOB…], where the jobs are {Job.all}")
    return 2
  }

  chosen = if names.is_empty() { Job.all.filter(job => job.is_in_batch) } else { jobs }
  for job in chosen { job.run() }
  0
}
