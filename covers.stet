// Builds the constraints of exact covers. Most of a constraint's nodes are in *free chains*, whose
// items a set may have or not, so both of a node's children are the next one down.

part of zdd

// A free chain on `unit`, which is every set of the items from its top's until `end`.
data FreeTail { top: NodeId = nodes.unit, end: ItemCount = 0 }

// The choices have to be in order.
fn Pool.make_constraint(edit self, choices: [Item], item_count: ItemCount) -> NodeId fails Full {
  // Of the sets of the items from `end` on, these are the ones with one choice and with none.
  var end = choices[choices.size - 1] + 1
  var with_one = nodes.empty, with_none = @make_free_tail(end, item_count)
  for choice in reverse choices {
    @unfinished.push(with_none)
    with_one = @make_free_chain(choice + 1, end, with_one)
    with_none = @take_unfinished()

    @unfinished.push(with_one)
    with_none = @make_free_chain(choice + 1, end, with_none)
    with_one = @take_unfinished()

    @unfinished.push(with_none)
    with_one = @make(u32(choice), with_one, with_none)
    with_none = @take_unfinished()
    end = choice
  }

  @make_free_chain(0, end, with_one)
}

// Returns every set of the items from `first` until `end`. One constraint's tail is usually close
// to the next one's, so it starts from the last tail if it can.
fn Pool.make_free_tail(edit self, first: ItemCount, end: ItemCount) -> NodeId fails Full {
  var top = if @free_tail.end == end { @free_tail.top } else { nodes.unit }
  while @stored.nodes.at(top).item < first { top = @stored.nodes.at(top).low }
  top = @make_free_chain(first, min(Int(@stored.nodes.at(top).item), end), top)
  @free_tail = FreeTail { top, end }
  top
}

// Returns the sets of `below` with any of the items from `first` until `end` added.
fn Pool.make_free_chain(edit self, first: Int, end: Int, below: NodeId) -> NodeId fails Full {
  if below == nodes.empty { return below }

  var top = below, item = end
  while item > first {
    item -= 1
    top = @make(u32(item), top, top)

    // The newest node has no parents, so the rest of the chain is new too.
    if top == @stored.nodes.end() - 1 {
      count = min(item - first, @limit - @stored.size())
      top = @stored.add_free_chain(count)
      @work.nodes_made += count
      item -= count
    }
  }

  top
}
