// Decides whether dead nodes are worth more kept or reclaimed.
//
// A pool stops to decide when it stores as many nodes as its *limit*, which rises toward its
// capacity. A sweep takes time for every stored node, and loses the results that could have revived
// the dead. So while the pool can still grow, it only sweeps if that frees at least half of it.

pub type Decision = sweep | raise_limit(Size) | full

// Dead nodes aren't free to keep. A related job has to look for each of its nodes among them, which
// takes far longer than making it. So a generous capacity doesn't keep more than this many.
const max_first_limit = 3_000_000

// The limit of a new pool, unless its caller chooses one.
pub fn first_limit(capacity: Size) -> Size { min(capacity / 4, max_first_limit) }

pub fn decide(live: Size, dead: Size, capacity: Size) -> Decision {
  require live + dead <= capacity

  // The pool is full only when live nodes take up all of it.
  claim (result is :full) == (live == capacity)

  // Otherwise there's room for a node afterward, within the capacity.
  claim if result is :sweep { dead > 0 }
  claim if result is :raise_limit(limit) { live + dead < limit <= capacity }

  // Unless there's no choice, a sweep frees at least as many nodes as it keeps.
  claim if result is :sweep { dead >= live or live + dead == capacity }

  // The limit only rises with the number of live nodes, so garbage can't make the pool large.
  claim if result is :raise_limit(limit) { limit <= max(4 * live, 1) }

  // It rises fast enough that the pool seldom has to stop.
  claim if result is :raise_limit(limit) { limit >= min(2 * (live + dead), capacity) }

  stored = live + dead
  if stored == capacity {
    return if dead > 0 { :sweep } else { :full }
  }

  if dead >= max(live, 1) { :sweep } else { :raise_limit(min(max(2 * stored, 1), capacity)) }
}

test decide {
  50, 50, 1000  => :sweep
  51, 49, 1000  => :raise_limit(200)
  600, 0, 1000  => :raise_limit(1000)
  0, 0, 1000    => :raise_limit(1)
  999, 1, 1000  => :sweep
  1000, 0, 1000 => :full
  0, 0, 0       => :full
}
