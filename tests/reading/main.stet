// Times the calls that read large families, and checks their answers.

import big
import zdd { Diagram, Item, Pool }

// Each place for a piece is an item. They're numbered by their first cells, row by row, and then in
// the order of a domino across, a domino down and a single square.
fn tilings(edit pool: Pool, side: Int, has_squares: Bool) -> Diagram {
  var covers = List.filled(side * side, List<Item>()), place_count = 0
  for cell in 0..covers.size {
    var pieces = List<List<Int>>()
    if cell % side < side - 1 { pieces.push([cell, cell + 1]) }
    if cell / side < side - 1 { pieces.push([cell, cell + side]) }
    if has_squares { pieces.push([cell]) }
    for piece in pieces {
      for covered in piece { covers[covered].push(place_count) }
      place_count += 1
    }
  }

  var so_far = pool.exactly_one(covers[covers.size - 1], place_count)
  for places in reverse covers[..covers.size - 1] {
    covered = pool.exactly_one(places, place_count)
    narrowed = pool.intersection(so_far, covered)
    pool.release(so_far)
    pool.release(covered)
    so_far = narrowed
  }

  so_far
}

fn check(is_right: Bool, subject: Str) {
  if not is_right { panic("wrong: {subject}") }
}

fn timed<T: Owned>(job: Str, limit: Duration, call: fn() -> T) -> T {
  start = Clock.monotonic()
  answer = call()
  taken = Clock.monotonic() - start
  Console.print("{job}: {taken}")
  check(taken < limit, "the time for {job}")
  answer
}

fn count_pieces() {
  var pool = Pool.new(10_000_000)
  all = tilings(edit pool, 12, true)
  counts = timed("the sizes of 12 by 12", 5s, () => pool.counts_by_size(all))
  check(counts.map(each => Int(each.size)) == List.filled_by(73, n => 72 + n), "the sizes")

  ends = (counts[..2] + counts[70..]).map(each => "{each.count}").join(" ")
  check(ends == "53060477521960000 27072526755869119104 33992 264 1", "the first and last counts")

  var total = big.Nat.zero()
  for each in counts { total = total.add(each.count) }
  check("{total}" == "5270137993816086266962874395450234534887", "the total")
}

fn main() { count_pieces() }
