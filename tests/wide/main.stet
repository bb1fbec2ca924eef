// A node is packed another way once ids pass 2^24. This makes the same calls on a small pool and on
// one that passes that id partway through, and compares their handles, counts, sets and live
// nodes.

import random
import zdd { Diagram, Item, Pool }
import ../boards { Board }

const first_wide_id = 1 << 24

// The padding's items are from here on, so it shares no node with the other families. They all
// fit in 16 bits, so only the ids make a node wide.
const first_padding_item = 1000

const board = Board(8, 8)

// Stores exactly this many nodes, and returns the diagrams that hold them.
fn pad(edit pool: Pool, count: Int) -> List<Diagram> {
  var held = List<Diagram>(), last = 65_534
  while pool.work.nodes_made < count {
    size = min(count - pool.work.nodes_made, last - first_padding_item)
    held.push(pool.single_set(List.filled_by(size, n => Item(last - n))))
    last -= 1
  }

  held
}

// Each of these jobs adds every tenth of its results to `held`, and ends with the same family
// whichever way it goes.
type Job = tilings | listed_sets | mixed

fn Job.run(self, edit pool: Pool, is_backward: Bool, edit held: List<Diagram>) {
  var rng = random.new(1)
  var parts = if self is :tilings {
    copy board.covers
  } else {
    List.filled_by(400, _ => List.filled_by(6, _ => Item(rng.below(30))))
  }

  if is_backward { parts.reverse() }
  var so_far = if self is :tilings {
    pool.exactly_one(parts[0], board.place_count)
  } else {
    zdd.empty
  }

  for at, items in parts {
    next = match self {
      :tilings => pool.intersection(so_far, pool.exactly_one(items, board.place_count))
      :listed_sets => pool.union(so_far, pool.single_set(items))
      :mixed => if at % 40 == 0 or at % 40 == 39 {
        pool.union(so_far, pool.exactly_one(items, 30))
      } else {
        pool.retain(so_far)
      }
    }

    if at % 10 == 0 { held.push(so_far) } else { pool.release(so_far) }
    so_far = next
  }

  held.push(so_far)
  if self is not :tilings {
    held.push(pool.intersection(so_far, pool.exactly_one([3, 9, 20], 31)))
    held.push(pool.difference(so_far, pool.exactly_one([3, 9, 20], 31)))
  }
}

// A pool, and the families that are to be compared.
type Subject { pool: Pool, held: List<Diagram> = [] }

fn compare(small: Subject, wide: Subject, padding_size: Int, moment: Str) {
  if wide.pool.census().live - padding_size != small.pool.census().live {
    panic("the live nodes differ {moment}")
  }

  for at, diagram in small.held {
    if small.pool.count(diagram) != wide.pool.count(wide.held[at]) {
      panic("count {at} differs {moment}")
    }

    if small.held.find(diagram) != wide.held.find(wide.held[at]) {
      panic("handle {at} is equal to different ones {moment}")
    }

    // A lookup takes several times as long as a count.
    if at % 8 != 0 { continue }

    middle = small.pool.count(diagram).shr(1)
    if small.pool.sets_from(diagram, middle, 3) != wide.pool.sets_from(wide.held[at], middle, 3) {
      panic("the sets of {at} differ {moment}")
    }
  }
}

// The job passes the first wide id when it has made this percentage of its nodes.
fn cross(job: Job, is_backward: Bool, percent: Int) {
  var small = Subject { pool: Pool.new(1 << 25, sweep_from: 1 << 25) }
  var wide = copy small
  job.run(edit small.pool, is_backward, edit small.held)

  padding_size = first_wide_id - 2 - small.pool.work.nodes_made * percent / 100
  padding = pad(edit wide.pool, padding_size)
  job.run(edit wide.pool, is_backward, edit wide.held)
  if wide.pool.work.nodes_made != padding_size + small.pool.work.nodes_made {
    panic("a node of {job} was stored twice, or not at all")
  }

  compare(small, wide, padding_size, "after {job} at {percent}%")

  // The first sweep leaves some nodes on each side of that id, and the second brings them all back.
  for padding_left in [padding_size, 0] {
    if padding_left == 0 {
      for diagram in padding { wide.pool.release(diagram) }
    }

    small.pool.collect()
    wide.pool.collect()
    for again in Job.all {
      again.run(edit small.pool, not is_backward, edit small.held)
      again.run(edit wide.pool, not is_backward, edit wide.held)
    }

    compare(small, wide, padding_left, "after {job} at {percent}%, and a sweep")
  }
}

fn main() {
  for job in Job.all {
    for percent in [0, 1, 30, 70, 100] { cross(job, percent % 20 == 10, percent) }
  }
}
