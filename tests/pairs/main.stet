// A job shouldn't be much slower because a related one was done in its pool before. This counts the
// domino tilings of a 14 by 14 board twice, in one pool and in two, and compares the times.

import zdd { Capacity, Diagram, Pool, Work }
import ../boards { Board, intersect_and_release }

const board = Board(14, 14)
const tilings = "112202208776036178000000"
const max_slowdown = 3

// Leaving out domino 0 frees its item, which doubles the half of the tilings that don't use it.
type Job = from_first | from_last | without_domino_0

table Pair      | capacity: Capacity | first: Job  | second: Job       | holds_families: Bool {
  other_order   | 200_000_000        | :from_last  | :from_first       | false
  small_change  | 200_000_000        | :from_first | :without_domino_0 | false
  held_families | 3_000_000          | :from_last  | :from_first       | true
}

// If it holds any families, it has one for each cell.
type Editor { pool: Pool, families: List<Diagram> = [] }

fn Editor.new(capacity: Capacity, holds_families: Bool) -> Editor {
  var editor = Editor { pool: Pool.new(capacity) }
  if holds_families {
    for places in board.covers {
      editor.families.push(editor.pool.exactly_one(places, board.place_count))
    }
  }

  editor
}

fn Editor.family(edit self, job: Job, cell: Int) -> Diagram {
  if @families.get(cell) is some(held) { return @pool.retain(held) }

  places = board.covers[cell].filter(place => place != 0 or job is not :without_domino_0)
  @pool.exactly_one(places, board.place_count)
}

fn Editor.run(edit self, job: Job) {
  var cells = List.filled_by(board.covers.size, cell => cell)
  if job is :from_last { cells.reverse() }
  var so_far = @family(job, cells[0])
  for cell in cells[1..] {
    so_far = intersect_and_release(edit @pool, so_far, @family(job, cell))
  }

  if "{@pool.count(so_far)}" != tilings { panic("the count is wrong") }
  @pool.release(so_far)
}

fn Pair.time(self, shares_pool: Bool) -> Duration {
  start = Clock.monotonic()
  var editor = Editor(@capacity, @holds_families)
  editor.run(@first)
  if not shares_pool { editor = Editor(@capacity, @holds_families) }
  editor.run(@second)
  Clock.monotonic() - start
}

// The best of a few rounds leaves out the machine's other work.
fn Pair.is_fast(self) -> Bool {
  var in_one = 1h, in_two = 1h
  for _ in 0..5 {
    in_one = min(in_one, @time(true))
    in_two = min(in_two, @time(false))
  }

  Console.print("{@name}: {in_one} in one pool, and {in_two} in two")
  in_one <= in_two * max_slowdown
}

fn repeats_for_nothing() -> Bool {
  var editor = Editor(200_000_000, false)
  editor.run(:from_last)
  before = editor.pool.work
  editor.run(:from_last)
  after = editor.pool.work
  Console.print("the same job: {before}, and then {after}")
  after == Work { ..before, results_reused: after.results_reused }
}

fn main() -> u8 {
  var has_passed = repeats_for_nothing()
  for pair in Pair.all {
    if not pair.is_fast() { has_passed = false }
  }

  u8(not has_passed)
}
