// Puts sets in dictionary order, by one item at a time. Comparing whole sets would read the items
// that they begin with over and over, and on millions of sets that's slower than a loop of unions.

import ./spans { Span, next_item }

// How far ahead to look for items that all of a span's sets have. One late set can show that they
// have none, so with no limit a long set could be read again for each of its items.
const max_skip = 32

// Each set has to have its items in order.
pub fn sort_sets(edit sets: [List<u32>]) {
  var unsorted: List<Span> = [Span { start: 0, end: sets.size, depth: 0 }]
  while unsorted.pop() is some(span) {
    if span.end - span.start < 2 { continue }

    depth = shared_depth(span, sets)
    sets[span.start..span.end].sort_by_int(set => next_item(set, depth))
    push_ties(Span { ..span, depth }, sets, edit unsorted)
  }
}

// Returns a depth up to which the span's sets are still alike. Reading on in each set is much
// quicker than coming back to it for each item.
fn shared_depth(span: Span, sets: [List<u32>]) -> Size {
  var shared = sets[span.start][span.depth..].first_items(max_skip)
  for at in span.start + 1..span.end {
    if shared.is_empty() { break }
    shared = shared.common_prefix(sets[at][span.depth..])
  }

  span.depth + shared.size
}

// Pushes a span for each item that several of this one's sets have next. Those have to be together.
fn push_ties(span: Span, sets: [List<u32>], edit unsorted: List<Span>) {
  var start = span.start
  while start < span.end {
    item = next_item(sets[start], span.depth)
    var end = start + 1
    while end < span.end and next_item(sets[end], span.depth) == item { end += 1 }
    if item >= 0 and end - start > 1 { unsorted.push(Span { start, end, depth: span.depth + 1 }) }
    start = end
  }
}
