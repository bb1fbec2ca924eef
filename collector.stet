// Finds room for new nodes.
//
// Nodes have no reference counts. A node is live if it can be reached from a held diagram or from
// the running call's unfinished result, and that's only worked out when space runs low. Until then
// a dead node stays in the table and in the remembered results, so reviving a whole diagram costs
// one lookup.

part of zdd

// Returns the one node for this family, and adds it if it isn't stored.
inline fn Pool.make(edit self, item: u32, low: NodeId, high: NodeId) -> NodeId fails Full {
  spec before = old self
  spec is_ready = before.can_join(item, low, high)
  claim if is_ready and fails {
    @has_given_up(before)
      and before.overflows_with(joined(item, before.family_at(low), before.family_at(high)))
  }

  claim if is_ready and succeeds {
    @keeps(before)
      and @is_node_for(result, joined(item, before.family_at(low), before.family_at(high)))
  }

  if high == nodes.empty { return low }

  node = Node { item, low, high }
  proof if is_ready {
    node_is_split(@list(), low)
    node_is_split(@list(), high)
  }

  // The newest node has no parents yet, so there's nothing to search for.
  is_simple = node.earliest_id() == @stored.nodes.end() and @stored.size() < @limit
  if not is_simple { return @find_or_add(node) }

  @work.nodes_made += 1
  id = @stored.add_on_newest(node)
  proof if is_ready {
    @has_grown(before)
    node_is_split(@list(), id)
  }

  id
}

spec fn Pool.can_join(self, item: u32, low: NodeId, high: NodeId) -> Bool {
  @is_sound()
    and max(low, high) < @list().size
    and item < @family_at(low).first_item()
    and item < @family_at(high).first_item()
}

spec fn Pool.is_node_for(self, id: NodeId, wanted: Family) -> Bool {
  id < @list().size and @family_at(id) == wanted
}

spec fn Pool.meaning(self, node: Node) -> Family {
  :split(node.item, @family_at(node.low), @family_at(node.high))
}

spec fn Pool.can_store(self, node: Node) -> Bool { nodes.can_follow(@list(), @list().size, node) }

fn Pool.find_or_add(edit self, node: Node) -> NodeId fails Full {
  spec before = old self
  spec is_ready = before.is_sound() and before.can_store(node)
  claim if is_ready and fails {
    @has_given_up(before) and before.overflows_with(before.meaning(node))
  }

  claim if is_ready and succeeds {
    @keeps(before) and @is_node_for(result, before.meaning(node))
  }

  found = @stored.find(node)
  proof if is_ready { @has_grown(before) }
  if found is some(id) { return id }

  added = if @stored.size() == @limit { @make_room_for(node) } else { node }
  spec roomy = self
  @work.nodes_made += 1
  id = @stored.add(added)
  proof if is_ready {
    @has_grown(roomy)
    node_is_split(@list(), id)
  }

  id
}

// Returns the node with the ids that its children have afterward.
fn Pool.make_room_for(edit self, node: Node) -> Node fails Full {
  spec before = old self
  spec is_ready = before.is_sound() and before.can_store(node) and before.stored.lacks(node)
  claim if succeeds { @stored.size() < @limit }
  claim if is_ready and fails {
    @has_given_up(before) and before.overflows_with(before.meaning(node))
  }

  claim if is_ready and succeeds {
    @keeps(before)
      and @can_store(result)
      and @stored.lacks(result)
      and @meaning(result) == before.meaning(node)
  }

  @set_aside(node.low)
  @set_aside(node.high)
  proof if is_ready {
    families.node_is_stored(@list(), node)
    @counts_pieces([@meaning(node)], @meaning(node))
    @is_step_toward(before, @meaning(node), @meaning(node))
  }

  @make_room(1)
  high = @take_unfinished()
  moved = Node { item: node.item, low: @take_unfinished(), high }
  proof if is_ready {
    prove @meaning(moved) == before.meaning(node)
    node_is_split(@list(), moved.low)
    node_is_split(@list(), moved.high)
    families.node_is_stored(@list(), moved)
  }

  moved
}

// Keeps a part of the result safe from sweeps, and up to date, until it's taken back.
inline fn Pool.set_aside(edit self, id: NodeId) {
  claim if (old self).is_sound() and id < @list().size {
    @keeps_stacks(old self)
      and @unfinished_view() == (old self).unfinished_view() + [@family_at(id)]
  }

  @unfinished.push(id)
}

fn Pool.take_unfinished(edit self) -> NodeId {
  claim if (old self).is_sound() {
    @keeps_stacks(old self)
      and result < @list().size
      and (old self).unfinished_view() == @unfinished_view() + [@family_at(result)]
  }

  @unfinished.pop() else panic("a part was pushed")
}

// Makes room for this many more nodes of the running call's result. It decides as it would if they
// were added one at a time, so those that fit within the limit count as live.
//
// An operation's operands are held by its caller, so they're safe.
fn Pool.make_room(edit self, count: Int) fails Full {
  spec before = old self
  spec is_ready = before.is_sound()
  claim if succeeds {
    @stored.size() + count <= @limit and @draft.size() == before.draft.size()
  }

  // It fails exactly when the new nodes can't fit beside those that are needed, and no dead one is
  // left.
  claim if is_ready { fails == (before.needed_count() + count > @capacity) }
  claim if is_ready and fails { @has_given_up(before) }
  claim if is_ready and succeeds { @has_only_swept(before) }

  // It keeps the dead nodes unless they're in the way, or reclaiming them is worth it.
  claim if is_ready and @work.sweeps > before.work.sweeps { before.is_worth_sweeping(count) }

  if @stored.size() + count <= @limit { return }

  live = @live_nodes()
  var dead = @census_of(live).dead
  proof if is_ready {
    live.counts_live(before.list())
    before.counts_needed(live, before.list().size)
  }

  while @stored.size() + count > @limit {
    invariant dead == 0 or @keeps_roots(live)
    invariant @draft.size() == before.draft.size()
    invariant if is_ready {
      @has_only_swept(before) and @stored.size() - dead == before.needed_count() and dead >= 0
    }

    invariant if is_ready {
      before.limit <= @limit
        and before.stored.size() + count > before.limit
        and (before.is_worth_sweeping(count)
          or (@work.sweeps == before.work.sweeps and @stored.size() == before.stored.size()))
    }

    invariant if is_ready and dead > 0 {
      @is_marked_by(live) and live.size - nodes.terminal_count == before.needed_count()
    }

    match policy.decide(@limit - dead, dead, @capacity) {
      :sweep => {
        @sweep(live)
        dead = 0
      }
      :raise_limit(limit) => @limit = limit
      :full => @give_up()
    }
  }
}

// The new nodes would pass the capacity, or they'd pass the limit and half of the pool is dead.
spec fn Pool.is_worth_sweeping(self, count: Int) -> Bool {
  end = @stored.size() + count
  end > @capacity or (end > @limit and 2 * @needed_count() <= @stored.size())
}

spec fn Pool.has_only_swept(self, before: Pool) -> Bool {
  @keeps(before)
    and has_only_families_of(@list(), before.list())
    and (@draft.is_batch(@list()) or not before.draft.is_batch(before.list()))
}

// Abandoning the unfinished result leaves its nodes dead, so they're swept before the report.
fn Pool.give_up(edit self) fails Full {
  claim fails
  claim if (old self).is_sound() { @has_given_up(old self) }

  @unfinished.clear()
  @stem.clear()
  @splits.clear()
  @draft.clear()
  proof if (old self).is_sound() { @draft.empty_is_sound(@list()) }
  @collect()
  fail Full { capacity: @capacity }
}

fn Pool.live_nodes(edit self) -> Reached {
  claim @keeps_roots(result)
  claim if (old self).is_sound() {
    are_clear(@marks) and @is_marked_by(result) and (old self).is_marked_by(result)
  }

  roots = @held.roots() + @unfinished + @draft.revived
  proof if @is_sound() { @held.has_roots(@list()) }
  live = Reached(@stored.nodes, roots, @settled, edit @marks)
  prove every id in 0..@list().size {
    if (old self).is_sound() { live.is_live(id) == @is_needed(id) }
  } by {
    @finds_needed(live, roots, id)
  }

  live
}

spec fn Pool.keeps_roots(self, live: Reached) -> Bool {
  live.is_live(nodes.empty) and live.is_live(nodes.unit) and every node: NodeId {
    if @held.is_root(node) { live.is_live(node) }
  }
}

fn Pool.census_of(self, live: Reached) -> Census {
  live_count = live.size - nodes.terminal_count
  Census { live: live_count, dead: @stored.size() - live_count }
}

// Moves the live nodes together, so any id that isn't renumbered here is stale afterward.
fn Pool.sweep(edit self, live: Reached) {
  spec before = old self
  spec earlier = before.list()
  spec is_ready = before.is_sound() and before.is_marked_by(live)
  proved require before.keeps_roots(live)
  claim @draft.size() == before.draft.size()
  claim if is_ready { @has_only_swept(before) and @list().size == live.size }
  claim if is_ready and before.is_valid() { @has_no_dead_nodes() }

  proof if is_ready { live.counts_live(earlier) }

  if @census_of(live).dead == 0 { return }

  @memo.purge(live)
  spec purged = @memo.entries.all()
  @memo.renumber(live)
  spec renumbered = @memo.entries.all()
  @memo.shrink_toward(@stored.nodes.end())
  @outcomes.sweep(live)
  @reuse.sweep(live)
  @stored.sweep(live)
  spec list = @list()
  first_gap = live.first_gap()
  proof if is_ready { settles(@settled, live, earlier, list, first_gap) }
  @settled.extend(@stored.nodes, first_gap, edit @marks)
  @held.renumber(live)
  proof if is_ready { @draft.has_no_empty_highs(earlier) }
  @draft.renumber(live)
  for edit id in @unfinished { id = live.rank(id) }
  for edit step in @stem { step.obvious = live.rank(step.obvious) }
  for edit split in @splits { split = split.renumbered(live) }
  @free_tail.top = if live.has(@free_tail.top) { live.rank(@free_tail.top) } else { nodes.unit }
  @work.sweeps += 1

  proof if is_ready {
    // Each result that the purge kept has followed its three nodes, so it names no recycled one.
    memo_stays_right(live, earlier, list, before.memo.entries.all(), purged, renumbered)
    prove is_memo_right(@memo.entries.all(), list) by {
      unfold is_memo_right(renumbered, list)
      memo.unused_is_right(list)
    }

    outcomes_stay_right(live, earlier, list, before.outcomes, @outcomes)

    // Taking the stacks one at a time makes the search much shorter.
    prove every at, id in before.unfinished { @unfinished[at] == live.new_id(id) }
    prove every at, step in before.stem { step.becomes(live, @stem[at]) }
    prove every at, split in before.splits { split.becomes(live, @splits[at]) }
    prove before.held.becomes(live, @held) and before.draft.becomes(live, @draft)
    @has_swept(before, live)
  }
}
