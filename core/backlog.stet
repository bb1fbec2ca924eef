// Lists the runs of nodes that were stored without being added to the index.
//
// Most of them are swept before anything has looked for a node like theirs. So a run is only
// indexed once a search could find something in it.

import ./nodes { NodeId, Run }
import ./reach { Reached }

data Entry {
  run: Run,
  is_indexed: Bool,

  // The position of the last entry before this one with the same item.
  previous: Size?,
}

pub type Backlog {
  // These are in the order of their ids.
  entries: List<Entry> = [],

  // For each item, the position of its last entry that's still waiting.
  latest: Map<u32, Size> = Map(),
}

pub fn Backlog.new() -> Backlog { Backlog {} }

pub inline fn Backlog.is_empty(self) -> Bool { @entries.is_empty() }

// The run has to come after all the others.
pub fn Backlog.add(edit self, run: Run) {
  previous = @latest.put(run.item, @entries.size)
  @entries.push(Entry { run, is_indexed: false, previous })
}

// Visits what's waiting with this item, from the id `earliest` on.
pub inline fn Backlog.each_waiting(self, item: u32, earliest: Int, visit: fn(Run)) {
  var next = @latest.get(item)
  while next is some(at) and @entries[at].run.end > earliest {
    entry = @entries[at]
    if not entry.is_indexed {
      visit(Run { ..entry.run, start: max(entry.run.start, earliest) })
    }

    next = entry.previous
  }
}

// Removes and returns a run with this item that reaches the id `earliest`, if one is waiting.
pub fn Backlog.take_run(edit self, item: u32, earliest: Int) -> Run? {
  while @latest.get(item) is some(at) and @entries[at].run.end > earliest {
    entry = @entries[at]
    @entries[at].is_indexed = true
    @unlink(entry)
    if not entry.is_indexed { return entry.run }
  }

  none
}

// Keeps the live part of each run, and follows it to where a sweep has moved it.
pub fn Backlog.renumber(edit self, live: Reached) {
  first_gap = live.first_gap()
  moving = @entries.split_off(@entries.partition_point(entry => entry.run.end <= first_gap))
  for entry in reverse moving {
    if @latest.get(entry.run.item) is some(at) and at >= @entries.size { @unlink(entry) }
  }

  for entry in moving {
    (start, end) = (live.size_before(entry.run.start), live.size_before(entry.run.end))
    if start < end and not entry.is_indexed { @add(Run { item: entry.run.item, start, end }) }
  }
}

fn Backlog.unlink(edit self, entry: Entry) {
  if entry.previous is some(previous) {
    @latest[entry.run.item] = previous
  } else {
    _ = @latest.swap_remove(entry.run.item)
  }
}
