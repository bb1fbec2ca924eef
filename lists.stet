// Makes a family from a list of sets.
//
// A loop of unions would need room for the families on its way, and could report the pool full
// though the answer fits. So this sorts the sets, and makes only the answer's own nodes, from the
// bottom up. It keeps its own stack, since a set can be as long as the pool is large.

part of zdd

// Returns the sets in dictionary order, each with its items in order.
fn sorted_sets(lists: [List<Item>]) -> List<List<u32>> {
  var sets = lists.map(items => distinct_in_order(items))
  sorting.sort_sets(edit sets)
  sets
}

// Returns the node for these sets, which have to be in dictionary order.
fn Pool.make_listed(edit self, sets: [List<u32>]) -> NodeId fails Full {
  // The span's sets are still to be added to `made`, which has those that came after them. For each
  // fork above, the same is set aside.
  var span = Span { start: 0, end: sets.size, depth: 0 }, forks = List<Fork>()
  var made = chain_end(span, sets)
  loop {
    if span.fork(sets) is some(fork) {
      @set_aside(made)
      forks.push(fork)
      span = fork.having
      made = chain_end(span, sets)
    } else {
      fork = forks.pop() else return made
      span = fork.lacking
      made = @make(fork.item, @take_unfinished(), made)
    }
  }
}

// Returns the terminal that's reached by leaving out every item that the span's sets have next.
inline fn chain_end(span: Span, sets: [List<u32>]) -> NodeId {
  if span.has_ended_set(sets) { nodes.unit } else { nodes.empty }
}

// Returns a number that's above all the items of these sets, which each have theirs in order.
fn item_end_of(sets: [List<u32>]) -> Int {
  var end = 0
  for set in sets {
    if set.last() is some(item) { end = max(end, Int(item) + 1) }
  }

  end
}
