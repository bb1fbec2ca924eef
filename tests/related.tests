// What a pool did before may save a job some work, but mustn't add much to it.

import zdd { Diagram, Item, Pool }
import ./boards { Board, intersect_and_release }
import ./helpers { all_subsets, items_from }

type Order = from_first | from_last | snaking

// It counts the tilings of a board, but may leave a place out of its cells' choices, or forbid one.
// A family that forbids a place isn't known to be an exact cover.
data Job { order: Order, left_out: u8?, forbidden: u8? }

// How the pool is used, apart from the jobs.
data Habits { holds_families: Bool, holds_results: Bool, is_roomy: Bool }

const rows = 6
const columns = 7

type Editor { pool: Pool, habits: Habits, place_count: Int, covers: List<List<Item>> }

fn Editor.new(habits: Habits) -> Editor {
  Board { place_count, covers } = Board(rows, columns)
  var pool = Pool.new(if habits.is_roomy { 200_000_000 } else { 20_000 })
  if habits.holds_families {
    for places in covers { _ = pool.exactly_one(places, place_count) }
  }

  Editor { pool, habits, place_count, covers }
}

fn Order.cell(self, step: Int) -> Int {
  (row, column) = (step / columns, step % columns)
  match self {
    :from_first => step
    :from_last => rows * columns - 1 - step
    :snaking => row * columns + if row % 2 == 0 { column } else { columns - 1 - column }
  }
}

fn Editor.place(self, pick: u8?) -> Int? { pick.map(n => Int(n) % @place_count) }

// Returns every set of the places that aren't forbidden.
fn Editor.allowed(edit self, job: Job) -> Diagram {
  all_subsets(edit @pool, items_from(0, @place_count).filter(at => @place(job.forbidden) != at))
}

// Returns the job's count, and how many results it computed.
fn Editor.run(edit self, job: Job) -> (Text, Int) {
  before = @pool.work.results_computed
  var so_far = @allowed(job)
  for step in 0..rows * columns {
    places = @covers[job.order.cell(step)].filter(place => @place(job.left_out) != place)
    so_far = intersect_and_release(edit @pool, so_far, @pool.exactly_one(places, @place_count))
  }

  count = "{@pool.count(so_far)}"
  if not @habits.holds_results { @pool.release(so_far) }
  (count, @pool.work.results_computed - before)
}

test "a job computes little more after a related one than in a new pool" (
  habits: Habits,
  first: Job,
  second: Job,
) {
  set_time_limit(120s)
  var alone = Editor(habits), after_first = Editor(habits)
  _ = after_first.run(first)
  (count, computed) = after_first.run(second)
  (new_count, new_computed) = alone.run(second)
  expect count == new_count and computed <= new_computed * 3 / 2
}

// A later job has to look for its nodes among the dead ones, and that's slower than making them.
test "by default, three million dead nodes linger, but no more, however large the pool is" {
  var pool = Pool.new(each(12_000_000, 200_000_000, 4_294_967_294))
  pool.release(pool.exactly_one([0], 3_000_000))
  expect pool.work.sweeps == 0 and pool.census().dead == 3_000_000
  _ = pool.single_set([0])
  expect pool.census().dead == 0
}

test "more dead nodes linger if the caller asks for that" {
  var pool = Pool.new(200_000_000, sweep_from: 4_000_000)
  pool.release(pool.exactly_one([0], 3_999_999))
  _ = pool.single_set([0])
  expect pool.work.sweeps == 0
}

// The second job's diagrams have new tops, but their bottoms are the first job's.
test "a job computes little more after a related one, even if other nodes lie between them" {
  habits = Habits { holds_families: each(true, false), holds_results: true, is_roomy: true }
  first = Job { order: each(Order.all), left_out: none, forbidden: none }
  second = Job { ..first, order: each(Order.all) }
  var alone = Editor(habits), after_first = Editor(habits)
  _ = after_first.run(first)
  _ = after_first.pool.exactly_one([0], 150_000)
  (count, computed) = after_first.run(second)
  (new_count, new_computed) = alone.run(second)
  expect count == new_count and computed <= new_computed * 3 / 2
}
