// Builds the constraints of exact covers, and intersects families with them. Most of a constraint's
// nodes are in *free chains*, whose items a set may have or not, so both of a node's children are
// the next one down.

part of zdd

// A free chain on `unit`, which is every set of the items from its top's until `end`.
data FreeTail { top: NodeId = nodes.unit, end: ItemCount = 0 }

fn Pool.make_constraint(edit self, constraint: Constraint) -> NodeId fails Full {
  Constraint { choices, item_count } = constraint

  // Of the sets of the items from `end` on, these are the ones with one choice and with none.
  var end = Int(choices[choices.size - 1]) + 1
  var with_one = nodes.empty, with_none = @make_free_tail(end, item_count)
  for choice in reverse choices {
    // Each is set aside while the other is built on.
    @set_aside(with_none)
    with_one = @make_free_chain(choice + 1, end, with_one)
    with_none = @take_unfinished()

    @set_aside(with_one)
    with_none = @make_free_chain(choice + 1, end, with_none)
    with_one = @take_unfinished()

    @set_aside(with_none)
    with_one = @make(choice, with_one, with_none)
    with_none = @take_unfinished()
    end = choice
  }

  @make_free_chain(0, end, with_one)
}

// Returns every set of the items from `first` until `end`. One constraint's tail is usually close
// to the next one's, so it starts from the last tail if it can.
fn Pool.make_free_tail(edit self, first: ItemCount, end: ItemCount) -> NodeId fails Full {
  var top = if @free_tail.end == end { @free_tail.top } else { nodes.unit }
  while @stored.nodes.at(top).item < first { top = @stored.nodes.at(top).low }
  top = @make_free_chain(first, min(Int(@stored.nodes.at(top).item), end), top)
  @free_tail = FreeTail { top, end }
  top
}

// Returns the sets of `below` with any of the items from `first` until `end` added.
fn Pool.make_free_chain(edit self, first: Int, end: Int, below: NodeId) -> NodeId fails Full {
  if below == nodes.empty { return below }

  var top = below, item = end
  while item > first {
    item -= 1
    top = @make(u32(item), top, top)

    // The newest node has no parents, so the rest of the chain is new too.
    if top == @stored.nodes.end() - 1 {
      count = min(item - first, @limit - @stored.size())
      top = @stored.add_free_chain(count)
      @work.nodes_made += count
      item -= count
    }
  }

  top
}

// Returns the intersection, if one operand is a new constraint and the other can be narrowed by it.
fn Pool.narrow_either(edit self, a: Diagram, b: Diagram) -> NodeId? fails Full {
  if @held.take_constraint(b, proof_only(@list())) is some(constraint) {
    return @narrow(a, constraint)
  }

  @narrow(b, try @held.take_constraint(a, proof_only(@list())))
}

fn Pool.narrow(edit self, family: Diagram, constraint: Constraint) -> NodeId? fails Full {
  facts = @facts_of(family)
  if facts.item_end > constraint.item_count { return none }

  // A free chain at the top, before the first choice, is simply put back on the result.
  root = @held.node_of(family)
  first_item = Int(@stored.nodes.at(root).item)
  chain_size = @stored.nodes.free_chain_size(root, max(constraint.choices[0] - first_item, 0))
  if not @draft.narrow(@stored, root - u32(chain_size), Choices(constraint.choices), edit @marks) {
    return none
  }

  @work.results_computed += @draft.result_count

  // A cover's nodes with one item share no set, so no two of them can give the same answer.
  is_all_new = facts.is_cover and @stored.backlog_lacks(@draft.nodes, @draft.doubtful)
  answer = if is_all_new { @add_drafted_nodes() } else { @make_drafted_nodes() }
  @draft.clear()
  @make_free_chain(first_item, first_item + chain_size, answer)
}

// Stores the draft's nodes all at once, and returns its root.
fn Pool.add_drafted_nodes(edit self) -> NodeId fails Full {
  @make_room(@draft.size())
  @stored.add_all(@draft.nodes)
  @work.nodes_made += @draft.size()
  @draft.root
}

// Makes the draft's nodes one at a time, and returns its root. Their ids are kept in `unfinished`.
fn Pool.make_drafted_nodes(edit self) -> NodeId fails Full {
  for at in nodes.terminal_count..@draft.nodes.end() {
    node = @draft.nodes.at(at)
    made = @make(node.item, @made_id(node.low), @made_id(node.high))
    @set_aside(made)
  }

  root = @made_id(@draft.root)
  @unfinished.clear()
  root
}

fn Pool.made_id(self, drafted: NodeId) -> NodeId {
  if drafted < @draft.first_id { drafted } else { @unfinished[drafted - @draft.first_id] }
}
