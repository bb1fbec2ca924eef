// Finds room for new nodes.
//
// Nodes have no reference counts. A node is live if it can be reached from a held diagram or from
// the running call's unfinished result, and that's only worked out when space runs low. Until then
// a dead node stays in the table and in the memo, so reviving a whole diagram costs one lookup.

part of zdd

// Returns the one node for this family, and adds it if it isn't stored.
inline fn Pool.make(edit self, item: u32, low: NodeId, high: NodeId) -> NodeId fails Full {
  if high == nodes.empty { return low }

  node = Node { item, low, high }

  // The newest node has no parents yet, so there's nothing to search for.
  is_simple = node.earliest_id() == @stored.nodes.end() and @stored.size() < @limit
  if not is_simple { return @find_or_add(node) }

  @work.nodes_made += 1
  @stored.add_on_newest(node)
}

fn Pool.find_or_add(edit self, node: Node) -> NodeId fails Full {
  if @stored.find(node) is some(id) { return id }

  added = if @stored.size() == @limit { @make_room_for(node) } else { node }
  @work.nodes_made += 1
  @stored.add(added)
}

// Returns the node with the ids that its children have afterward.
fn Pool.make_room_for(edit self, node: Node) -> Node fails Full {
  @unfinished.extend([node.low, node.high])
  @make_room(1)
  high = @take_unfinished()
  Node { item: node.item, low: @take_unfinished(), high }
}

fn Pool.take_unfinished(edit self) -> NodeId { @unfinished.pop() else panic("a part was pushed") }

// Makes room for this many more nodes of the running call's result. It decides as it would if they
// were added one at a time, so those that fit within the limit count as live.
//
// An operation's operands are held by its caller, so they're safe.
fn Pool.make_room(edit self, count: Int) fails Full {
  if @stored.size() + count <= @limit { return }

  live = @live_nodes()
  var dead = @census_of(live).dead
  while @stored.size() + count > @limit {
    match policy.decide(@limit - dead, dead, @capacity) {
      :sweep => {
        @sweep(live)
        dead = 0
      }
      :raise_limit(limit) => @limit = limit
      :full => @give_up()
    }
  }
}

// Abandoning the unfinished result leaves its nodes dead, so they're swept before the report.
fn Pool.give_up(edit self) fails Full {
  @unfinished.clear()
  @stem.clear()
  @splits.clear()
  @draft.clear()
  @collect()
  fail Full { capacity: @capacity }
}

fn Pool.live_nodes(edit self) -> Reached {
  Reached(@stored.nodes, @held.roots() + @unfinished + @draft.revived, @settled, edit @marks)
}

fn Pool.census_of(self, live: Reached) -> Census {
  live_count = live.size - nodes.terminal_count
  Census { live: live_count, dead: @stored.size() - live_count }
}

// Moves the live nodes together, so any id that isn't renumbered here is stale afterward.
fn Pool.sweep(edit self, live: Reached) {
  if @census_of(live).dead == 0 { return }

  @memo.purge(live)
  @memo.renumber(live)
  @memo.shrink_toward(@stored.nodes.end())
  @outcomes.sweep(live)
  @stored.sweep(live)
  @settled.extend(@stored.nodes, live.first_gap(), edit @marks)
  @held.renumber(live)
  @draft.renumber(live)
  for edit id in @unfinished { id = live.rank(id) }
  for edit step in @stem { step.obvious = live.rank(step.obvious) }
  for edit split in @splits { split = split.renumbered(live) }
  @free_tail.top = if live.has(@free_tail.top) { live.rank(@free_tail.top) } else { nodes.unit }
  @work.sweeps += 1
}
