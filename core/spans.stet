// Reads a list of sets that's in dictionary order as a tree. The sets that begin with the same
// items are together there, and so are those among them that have the same item next.

import ./families { Family, are_sorted, begin_alike, combined, have_same_sets, item_after, only }
import ./nodes { no_item }

part listings

// The sets from `start` until `end`, which all begin with the same `depth` items.
pub data Span { start: Size, end: Size, depth: Size }

pub spec fn Span.is_in(self, sets: [[u32]]) -> Bool {
  @start <= @end <= sets.size
    and every at in @start..@end { begin_alike(sets[@start], sets[at], @depth) }
}

// Its sets are in the order of their next items.
pub spec fn Span.is_rising(self, sets: [[u32]]) -> Bool {
  @end <= sets.size and every later in @start..@end {
    every earlier in @start..later {
      item_after(sets[earlier], @depth) <= item_after(sets[later], @depth)
    }
  }
}

// A span, divided by the largest item that any of its sets has next.
pub data Fork { item: u32, lacking: Span, having: Span }

// Returns the set's item after its first `depth`. A set that has ended comes before any other.
pub inline fn next_item(set: [u32], depth: Size) -> Int {
  claim result == item_after(set, depth)

  if depth < set.size { Int(set[depth]) } else { -1 }
}

// Says if one of the span's sets has no more items.
pub inline fn Span.has_ended_set(self, sets: [List<u32>]) -> Bool {
  @start < @end and sets[@start].size == @depth
}

// Returns none if none of the span's sets has another item.
pub inline fn Span.fork(self, sets: [List<u32>], below: ProofOnly<Family>) -> Fork? {
  spec is_ready = are_sorted(sets) and @is_in(sets)
  claim if is_ready {
    if result is some(fork) {
      fork.lacking.is_in(sets)
        and fork.having.is_in(sets)
        and @onto(sets, below)
          == fork.lacking.onto(sets, :split(fork.item, below, fork.having.rests(sets)))
    } else {
      @onto(sets, below) == below
    }
  }

  if @start == @end { return none }

  item = try sets[@end - 1].get(@depth)
  middle = @start + sets[@start..@end - 1].partition_point(set => next_item(set, @depth) < item)
  proof if is_ready {
    // The sets are in order, so the search finds the start of those that have the item.
    @is_in_order(sets)
    prove middle == first_with_item(sets, @start, @end - 1, @depth, item)
  }

  // The sets are read from the last to the first, and are far apart in memory.
  if middle >= 2 { sets[middle - 2].prefetch(@depth) }
  Fork {
    item,
    lacking: Span { ..self, end: middle },
    having: Span { start: middle, end: @end, depth: @depth + 1 },
  }
}
