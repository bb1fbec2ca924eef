// Makes a family from a list of sets.
//
// A loop of unions would need room for the families on its way, and could report the pool full
// though the answer fits. So this sorts the sets, and makes only the answer's own nodes, from the
// bottom up. It keeps its own stack, since a set can be as long as the pool is large.

part of zdd

// A repeat of a short set costs far less to drop than to sort. A long one costs little either way,
// beside reading it, and then looking for repeats would slow the lists that have none.
const max_short_size = 256

// Returns the sets in dictionary order, each with its items in order. Some may still repeat.
fn sorted_sets(lists: [List<Item>]) -> List<List<u32>> {
  var sets = List<List<u32>>(), short = Set<List<u32>>()
  for items in lists {
    set = if is_rising(items) { items.map(item => u32(item)) } else { distinct_in_order(items) }
    if set.size <= max_short_size { short.put(set) } else { sets.push(set) }
  }

  sets.append(short.into_list())
  sorting.sort_sets(edit sets)
  sets
}

fn is_rising(items: [Item]) -> Bool {
  for at in 1..items.size {
    if items[at - 1] >= items[at] { return false }
  }

  true
}

// Returns the node for these sets, which have to be in dictionary order.
fn Pool.make_listed(edit self, sets: [List<u32>]) -> NodeId fails Full {
  // The span's sets are still to be added to `made`, which has those that came after them. For each
  // fork above, the same is set aside.
  var span = Span { start: 0, end: sets.size, depth: 0 }, forks = List<Fork>()
  var made = chain_end(span, sets)
  loop {
    if span.fork(sets) is some(fork) {
      @set_aside(made)
      forks.push(fork)
      span = fork.having
      if span.end - span.start == 1 {
        // Most nodes are usually for the end of just one set, and those needn't use the stack.
        made = @make_only(sets[span.start][span.depth..])
        span = Span { ..span, end: span.start }
      } else {
        made = chain_end(span, sets)
      }
    } else {
      fork = forks.pop() else return made
      span = fork.lacking
      made = @make(fork.item, @take_unfinished(), made)
    }
  }
}

// Returns the node for the family of just this set, whose items have to be in order.
fn Pool.make_only(edit self, set: [u32]) -> NodeId fails Full {
  var root = nodes.unit
  for item in reverse set { root = @make(item, nodes.empty, root) }
  root
}

// Returns the terminal that's reached by leaving out every item that the span's sets have next.
inline fn chain_end(span: Span, sets: [List<u32>]) -> NodeId {
  if span.has_ended_set(sets) { nodes.unit } else { nodes.empty }
}

// Returns a number that's above all the items of these sets, which each have theirs in order.
fn item_end_of(sets: [List<u32>]) -> Int {
  var end = 0
  for set in sets {
    if set.last() is some(item) { end = max(end, Int(item) + 1) }
  }

  end
}
