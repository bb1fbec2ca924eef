// Puts sets in dictionary order, by one item at a time. Comparing whole sets would read the items
// that they begin with over and over, and on millions of sets that's slower than a loop of unions.

import ./families { are_sorted, begin_alike, comes_before, have_same_sets, item_after }
import ./spans { Span, next_item }

// How far ahead to look for items that all of a span's sets have. One late set can show that they
// have none, so with no limit a long set could be read again for each of its items.
const max_skip = 32

pub fn sort_sets(edit sets: [List<u32>]) {
  claim are_sorted(sets) and have_same_sets(sets, old sets)

  var unsorted: List<Span> = [Span { start: 0, end: sets.size, depth: 0 }]
  while unsorted.pop() is some(span) {
    invariant is_sorted_but_for(sets, unsorted) and have_same_sets(sets, old sets)

    spec before = sets
    spec rest = unsorted
    proof takes_last_span(sets, rest, span)
    if span.end - span.start < 2 { continue }

    deeper = Span { ..span, depth: shared_depth(span, sets) }
    sort_by_next_item(deeper, edit sets)
    push_ties(deeper, sets, edit unsorted)
    proof replaces_span(before, sets, rest, span, deeper, unsorted[rest.size..])
  }
}

// The spans are in order, and don't overlap.
spec fn are_apart(spans: [Span]) -> Bool {
  every later, span in spans {
    every earlier in 0..later { spans[earlier].end <= span.start }
  }
}

spec fn has_both(spans: [Span], earlier: Int, later: Int) -> Bool {
  any span in spans { span.start <= earlier and later < span.end }
}

// Two sets can only be out of order if they're in the same span.
spec fn is_sorted_but_for(sets: [[u32]], spans: [Span]) -> Bool {
  opaque
  are_apart(spans) and (every span in spans { span.is_in(sets) }) and every later in 0..sets.size {
    every earlier in 0..later {
      has_both(spans, earlier, later) or not comes_before(sets[later], sets[earlier])
    }
  }
}

// Returns a depth up to which the span's sets are still alike. Reading on in each set is much
// quicker than coming back to it for each item.
fn shared_depth(span: Span, sets: [List<u32>]) -> Size {
  claim if span.is_in(sets) { Span { ..span, depth: result }.is_in(sets) }

  var shared = sets[span.start][span.depth..].first_items(max_skip)
  for at in span.start + 1..span.end {
    invariant if span.is_in(sets) {
      (every n in 0..shared.size { shared[n] == item_after(sets[span.start], span.depth + n) })
        and every done in span.start..at {
          begin_alike(sets[span.start], sets[done], span.depth + shared.size)
        }
    }

    if shared.is_empty() { break }
    shared = shared.common_prefix(sets[at][span.depth..])
  }

  span.depth + shared.size
}

inline fn sort_by_next_item(span: Span, edit sets: [List<u32>]) {
  claim is_reordered(old sets, sets, span) and span.is_rising(sets)
  claim have_same_sets(sets, old sets)
  claim if span.is_in(old sets) { span.is_in(sets) }

  sets[span.start..span.end].sort_by_int(set => next_item(set, span.depth))
}

// Only the span's sets have moved, and they're still in it.
spec fn is_reordered(before: [[u32]], after: [[u32]], span: Span) -> Bool {
  span.end <= after.size and after.size == before.size and every at, set in after {
    if span.start <= at < span.end {
      any source in span.start..span.end { set == before[source] }
    } else {
      set == before[at]
    }
  }
}

// Pushes a span for each item that several of this one's sets have next. Those have to be together.
fn push_ties(span: Span, sets: [List<u32>], edit unsorted: List<Span>) {
  spec is_ready = span.is_in(sets) and span.is_rising(sets)
  claim (old unsorted).is_prefix_of(unsorted)
  claim if is_ready {
    are_ties(unsorted[old unsorted.size..], sets, span, span.end)
  }

  var start = span.start
  spec var ties: [Span] = []
  while start < span.end {
    invariant unsorted == old unsorted + ties and start >= span.start
    invariant if is_ready { start <= span.end and are_ties(ties, sets, span, start) }
    invariant if is_ready and span.start < start < span.end {
      item_after(sets[start - 1], span.depth) < item_after(sets[start], span.depth)
    }

    item = next_item(sets[start], span.depth)
    var end = start + 1
    while end < span.end and next_item(sets[end], span.depth) == item {
      invariant every at in start..end { item_after(sets[at], span.depth) == item }

      end += 1
    }

    if item >= 0 and end - start > 1 {
      tie = Span { start, end, depth: span.depth + 1 }
      unsorted.push(tie)
      spec ties = ties + [tie]
    }

    start = end
  }
}

// These are spans within this one, which has no other two sets before `end` with one next item.
spec fn are_ties(ties: [Span], sets: [[u32]], span: Span, end: Int) -> Bool {
  are_apart(ties)
    and (every tie in ties {
      span.start <= tie.start and tie.end <= end and tie.is_in(sets)
    })
    and end <= sets.size
    and every later in span.start..end {
      every earlier in span.start..later {
        has_both(ties, earlier, later)
          or item_after(sets[earlier], span.depth) < max(item_after(sets[later], span.depth), 0)
      }
    }
}

proof fn takes_last_span(sets: [[u32]], rest: [Span], span: Span) {
  require is_sorted_but_for(sets, rest + [span])
  claim span.is_in(sets)
  claim if span.end - span.start < 2 { is_sorted_but_for(sets, rest) }
}

// Once a span is sorted by its next items, only its ties can be out of order.
proof fn replaces_span(
  before: [[u32]],
  sets: [[u32]],
  rest: [Span],
  span: Span,
  deeper: Span,
  ties: [Span],
) {
  require is_sorted_but_for(before, rest + [span]), is_reordered(before, sets, span)
  require deeper.start == span.start, deeper.end == span.end, deeper.is_in(sets)
  require are_ties(ties, sets, deeper, span.end)
  claim is_sorted_but_for(sets, rest + ties)

  prove every later in span.start..span.end {
    every earlier in span.start..later {
      has_both(ties, earlier, later) or not comes_before(sets[later], sets[earlier])
    }
  } by {
    families.next_items_decide(sets[later], sets[earlier], deeper.depth)
  }
}
