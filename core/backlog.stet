// Lists the runs of nodes that were stored without being added to the index.
//
// Most of them are swept before anything has looked for a node like theirs. So a run is only
// indexed once a search could find something in it.

import ./nodes { NodeId, Run, terminal_count }
import ./reach { Reached }

data Entry {
  run: Run,
  is_indexed: Bool,

  // The position of the last entry before this one with the same item.
  previous: Size?,
}

pub type Backlog {
  // These are in the order of their ids.
  entries: List<Entry> = [],

  // For each item, the position of its last entry that's still waiting.
  latest: Map<u32, Size> = Map(),
}

// Says if this id is in a run with this item, which hasn't been indexed.
pub spec fn Backlog.is_waiting(self, item: u32, id: Int) -> Bool {
  opaque
  any entry in @entries { not entry.is_indexed and entry.run.has(item, id) }
}

// Its runs are in order and before `end`, and an item's links lead to each one that's waiting.
pub spec fn Backlog.is_sound(self, end: Int) -> Bool {
  opaque
  are_in_order(@entries, end) and are_linked(@entries) and are_listed(@entries, @latest)
}

spec fn are_in_order(entries: [Entry], end: Int) -> Bool {
  every at, entry in entries {
    terminal_count <= entry.run.start <= entry.run.end <= end
      and every earlier in 0..at { entries[earlier].run.end <= entry.run.start }
  }
}

spec fn are_linked(entries: [Entry]) -> Bool {
  every at, entry in entries { leads_to_all(entries, at, entry.run.item, entry.previous) }
}

spec fn are_listed(entries: [Entry], latest: Map<u32, Size>) -> Bool {
  every item: u32 { leads_to_all(entries, entries.size, item, latest.get(item)) }
}

// Says if a link skips none of the entries before `end` that are waiting with this item.
spec fn leads_to_all(entries: [Entry], end: Int, item: u32, link: Size?) -> Bool {
  end <= entries.size
    and (if link is some(at) { at < end and entries[at].run.item == item } else { true })
    and every at in 0..end {
      if entries[at].run.item == item and not entries[at].is_indexed {
        link is some(last) and at <= last
      }
    }
}

pub proof fn Backlog.ignores_later_nodes(self, end: Int, later_end: Int) {
  require @is_sound(end), end <= later_end
  claim @is_sound(later_end)
}

pub fn Backlog.new() -> Backlog {
  claim result.is_sound(terminal_count)

  Backlog {}
}

pub inline fn Backlog.is_empty(self) -> Bool {
  claim if result {
    every item: u32 {
      every id: u32 { not @is_waiting(item, id) }
    }
  }

  @entries.is_empty()
}

// The run has to come after all the others.
pub fn Backlog.add(edit self, run: Run) {
  claim if (old self).is_sound(run.start) and terminal_count <= run.start <= run.end {
    @is_sound(run.end)
  }

  claim every item: u32 {
    every id: u32 {
      if (old self).is_waiting(item, id) or run.has(item, id) { @is_waiting(item, id) }
    }
  }

  previous = @latest.put(run.item, @entries.size)
  @entries.push(Entry { run, is_indexed: false, previous })
}

// Adds what's waiting with this item, from the id `earliest` on, and returns how many nodes that
// is.
pub inline fn Backlog.list_waiting(self, item: u32, earliest: Size, edit runs: List<Run>) -> Int {
  spec is_ready = @is_sound(1 << 32)
  claim (old runs).is_prefix_of(runs)
  claim every id: u32 {
    if is_ready and id >= earliest and @is_waiting(item, id) {
      any run in runs { run.has(item, id) }
    }
  }

  var next = @latest.get(item), count = 0
  spec var done_from = @entries.size
  while next is some(at) and @entries[at].run.end > earliest {
    invariant if is_ready {
      0 <= done_from and leads_to_all(@entries, done_from, item, next)
    }

    invariant every done in max(done_from, 0)..@entries.size {
      every id: u32 {
        if is_ready
            and id >= earliest
            and not @entries[done].is_indexed
            and @entries[done].run.has(item, id) {
          any run in runs { run.has(item, id) }
        }
      }
    }

    entry = @entries[at]
    if not entry.is_indexed {
      run = Run { ..entry.run, start: max(entry.run.start, earliest) }
      runs.push(run)
      count += run.end - run.start
    }

    next = entry.previous
    spec done_from = at
  }

  count
}

// Removes and returns a run with this item that reaches the id `earliest`, if one is waiting.
pub fn Backlog.take_run(edit self, item: u32, earliest: Int, end: ProofOnly<Size>) -> Run? {
  spec is_ready = (old self).is_sound(end)
  claim if is_ready { @is_sound(end) }
  claim if is_ready and result is some(run) { terminal_count <= run.start <= run.end <= end }
  claim if is_ready and result is none {
    every id: u32 { id < earliest or not @is_waiting(item, id) }
  }

  claim every other: u32 {
    every id: u32 {
      if (old self).is_waiting(other, id) {
        @is_waiting(other, id) or (result is some(run) and run.has(other, id))
      }
    }
  }

  while @latest.get(item) is some(at) and @entries[at].run.end > earliest {
    invariant @entries == old @entries
    invariant if is_ready { @is_sound(end) }

    entry = @entries[at]
    @entries[at].is_indexed = true
    @unlink(entry)
    if not entry.is_indexed { return entry.run }
  }

  none
}

// Keeps the live part of each run, and follows it to where a sweep has moved it.
pub fn Backlog.renumber(edit self, live: Reached) {
  spec is_ready = (old self).is_sound(1 << 32) and live.is_live(0) and live.is_live(1)
  claim if is_ready { @is_sound(live.size) }
  claim every item: u32 {
    every id: u32 {
      if is_ready and (old self).is_waiting(item, id) and live.is_live(id) {
        @is_waiting(item, live.new_id(id))
      }
    }
  }

  first_gap = live.first_gap()
  moving = @entries.split_off(@entries.partition_point(entry => entry.run.end <= first_gap))
  spec kept = @entries
  prove every id in 0..first_gap + 1 { live.new_id(id) == id }
  for left, entry in reverse moving {
    invariant every item: u32 {
      if is_ready {
        leads_to_all(old @entries, kept.size + left, item, @latest.get(item))
      }
    }

    if @latest.get(entry.run.item) is some(at) and at >= @entries.size { @unlink(entry) }
  }

  spec var moved_end = if kept.last() is some(last) { last.run.end } else { terminal_count }
  for done, entry in moving {
    invariant if is_ready { @is_sound(moved_end) and moved_end <= live.size }
    invariant every later in moving[done..] {
      if is_ready { moved_end <= live.new_id(later.run.start) }
    }

    invariant every earlier in (old @entries)[..kept.size + done] {
      every id: u32 {
        if is_ready
            and not earlier.is_indexed
            and earlier.run.has(earlier.run.item, id)
            and live.is_live(id) {
          @is_waiting(earlier.run.item, live.new_id(id))
        }
      }
    }

    (start, end) = (live.size_before(entry.run.start), live.size_before(entry.run.end))
    if start < end and not entry.is_indexed {
      proof if is_ready { live.moves_together(0, terminal_count) }

      @add(Run { item: entry.run.item, start, end })
      spec moved_end = end
    }
  }
}

fn Backlog.unlink(edit self, entry: Entry) {
  if entry.previous is some(previous) {
    @latest[entry.run.item] = previous
  } else {
    _ = @latest.swap_remove(entry.run.item)
  }
}
