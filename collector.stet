// Finds room for new nodes.
//
// Nodes have no reference counts. A node is live if it can be reached from a held diagram or from
// the running call's unfinished result, and that's only worked out when space runs low. Until then
// a dead node stays in the table and in the memo, so reviving a whole diagram costs one lookup.

part of zdd

// Returns the one node for this family, and adds it if it isn't stored.
inline fn Pool.make(edit self, item: u32, low: NodeId, high: NodeId) -> NodeId fails Full {
  if high == nodes.empty { return low }

  node = Node { item, low, high }
  if @stored.find(node) is some(id) { return id }
  if @stored.size == @limit { @make_room(node) }
  @memo.expect_results(@stored.size)
  @work.nodes_made += 1
  @stored.add(node)
}

// Protects one part of an unfinished result from sweeps while another part is built.
fn Pool.keeping(edit self, kept: NodeId, build: fn(edit Pool) -> NodeId fails Full) -> NodeId
    fails Full {
  @unfinished.push(kept)
  built = build(edit self)
  _ = @unfinished.pop()
  built
}

// Makes room to add `node`. An operation's operands are held by its caller, so they're safe.
fn Pool.make_room(edit self, node: Node) fails Full {
  live = @live_nodes([node.low, node.high])
  census = @census_of(live)
  match policy.decide(census.live, census.dead, @capacity) {
    :sweep => @sweep(live)
    :raise_limit(limit) => @limit = limit
    :full => @give_up()
  }
}

// Abandoning the unfinished result leaves its nodes dead, so they're swept before the report.
fn Pool.give_up(edit self) fails Full {
  @unfinished.clear()
  @collect()
  fail Full { capacity: @capacity }
}

fn Pool.live_nodes(self, also_needed: [NodeId] = []) -> BitSet {
  var roots = @held.roots()
  roots.extend(@unfinished)
  roots.extend(also_needed)
  @stored.reachable(roots)
}

fn Pool.census_of(self, live: BitSet) -> Census {
  live_count = live.count() - nodes.terminal_count
  Census { live: live_count, dead: @stored.size - live_count }
}

fn Pool.sweep(edit self, live: BitSet) {
  if @census_of(live).dead == 0 { return }

  @memo.purge(live)
  @memo.shrink_toward(@stored.nodes.end())
  @stored.sweep(live)
  @work.sweeps += 1
}
