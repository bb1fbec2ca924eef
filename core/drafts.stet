// Says what a finished draft means, and that a sweep doesn't change that. It's all for proofs.

part of narrowing

pub spec fn Draft.has_clear_answers(self) -> Bool { @answers.is_clear() }

pub spec fn Draft.is_empty(self) -> Bool {
  @size() == 0
    and @revived.size == 0
    and @root == nodes.empty
    and @source is :empty
    and @answers.is_clear()
}

// The stored nodes that come before the draft's, and then those.
pub spec fn Draft.after(self, list: [Node]) -> [Node] {
  list[..min(@first_id, list.size)] + @nodes.all()[terminal_count..]
}

// Says if a sweep would keep this node, given that it keeps the source and the revived nodes.
spec fn Draft.keeps_live(self, all: [Node], id: Int) -> Bool {
  id < terminal_count
    or id >= @first_id
    or @source.has_part(family(all, id))
    or any revived in @revived { revived == id }
}

// The node is drafted or revived.
pub spec fn Draft.adds(self, id: Int) -> Bool {
  id >= @first_id or any revived in @revived { revived == id }
}

pub spec fn Draft.is_sound(self, list: [Node]) -> Bool {
  opaque

  claim if result {
    terminal_count <= @first_id <= list.size
      and is_well_formed(@after(list))
      and @root < @after(list).size
  }

  claim if result {
    every id in @revived { id < @first_id }
  }

  all = @after(list)
  terminal_count <= @first_id <= list.size
    and is_well_formed(all)
    and @root < all.size
    and @keeps_live(all, @root)
    and (every id in @revived { id < @first_id })
    and (every id in 0..all.size {
      if @adds(id) { family(all, @root).has_part(family(all, id)) }
    })
    and every id in @first_id..all.size {
      @keeps_live(all, all[id].low) and @keeps_live(all, all[id].high)
    }
}

// The family of each drafted node, and then the root's.
pub spec fn Draft.families(self, list: [Node]) -> [Family] {
  opaque

  claim result.size == @size() + 1

  range_list(0, @size() + 1)
    .map(at => family(@after(list), if at < @size() { @first_id + at } else { @root }))
}

pub proof fn Draft.lists_families(self, list: [Node]) {
  require @first_id <= list.size
  claim every id in @first_id..@first_id + @size() {
    @families(list)[id - @first_id] == family(@after(list), id)
  }

  claim @families(list)[@size()] == family(@after(list), @root)
  claim every id in 0..@first_id { family(@after(list), id) == family(list, id) }
}

// Its nodes could be stored as they are: they're all new and different, and under the last one.
pub spec fn Draft.is_batch(self, list: [Node]) -> Bool {
  opaque

  claim if result {
    @first_id == list.size and are_distinct(@after(list)) and @is_whole(list)
  }

  @first_id == list.size and are_distinct(@after(list)) and @is_whole(list)
}

pub spec fn Draft.is_whole(self, list: [Node]) -> Bool {
  @size() == 0 or is_whole(@after(list), @first_id, @after(list).size - 1)
}

// It's the goal's family, narrowed.
pub spec fn Draft.is_result(self, stored: NodeTable, goal: Goal) -> Bool {
  opaque

  claim if result {
    @is_sound(goal.list) and @source == family(goal.list, goal.root) and @first_id == goal.list.size
  }

  claim if result {
    family(@after(goal.list), @root) == @source.narrowed(goal.choices.items, 1)
  }

  @is_sound(goal.list)
    and @source == family(goal.list, goal.root)
    and @first_id == goal.list.size
    and family(@after(goal.list), @root) == @source.narrowed(goal.choices.items, 1)
    and @is_whole(goal.list)
    and every b in terminal_count..@nodes.end() {
      @is_listed(stored, b) and every a in terminal_count..b {
        not @source.is_in_cover() or @nodes.all()[a] != @nodes.all()[b]
      }
    }
}

pub proof fn Draft.is_all_new(self, stored: NodeTable, goal: Goal) {
  require stored.is_sound(),
    goal.list == stored.nodes.all(),
    @is_result(stored, goal),
    @source.is_in_cover()
  require every at in @doubtful {
    if at < @nodes.end() and stored.only_waits(@nodes.all()[at]) { stored.lacks(@nodes.all()[at]) }
  }

  claim @is_batch(goal.list)

  all = @after(goal.list)
  prove every b in terminal_count..all.size {
    every a in terminal_count..b { all[a] != all[b] }
  } by {
    if b >= @first_id { prove @is_listed(stored, b - @first_id + terminal_count) }
  }
}

pub proof fn Draft.adds_only_parts(self, list: [Node]) {
  spec all = @after(list)

  require @is_sound(list)

  claim every id in 0..all.size {
    if @adds(id) { family(all, @root).has_part(family(all, id)) }
  }
}

pub proof fn Draft.empty_is_sound(self, list: [Node]) {
  require @is_empty(), is_well_formed(list), terminal_count <= @first_id <= list.size
  claim @is_sound(list)
}

pub proof fn Draft.ignores_later_nodes(self, after: [Node], before: [Node]) {
  require @is_sound(before), extends(after, before)
  claim @is_sound(after) and @families(after) == @families(before)
}

// The id that a stored or drafted node has after a sweep.
spec fn Draft.new_id(self, live: Reached, id: Int) -> Int {
  if id < @first_id { live.new_id(id) } else { id - max(@first_id - live.size, 0) }
}

spec fn Draft.moves_node(self, live: Reached, before: Node, after: Node) -> Bool {
  after.item == before.item
    and after.low == @new_id(live, before.low)
    and after.high == @new_id(live, before.high)
}

// The drafted nodes before the position `end` have been renumbered, and the rest haven't.
spec fn Draft.has_moved(self, live: Reached, after: [Node], end: Int) -> Bool {
  after.size == @nodes.end() and every at in terminal_count..after.size {
    if at < end {
      @moves_node(live, @nodes.all()[at], after[at])
    } else {
      after[at] == @nodes.all()[at]
    }
  }
}

pub spec fn Draft.becomes(self, live: Reached, moved: Draft) -> Bool {
  moved.first_id == min(@first_id, live.size)
    and moved.source == @source
    and moved.root == @new_id(live, @root)
    and @has_moved(live, moved.nodes.all(), @nodes.end())
    and moved.revived.size == @revived.size
    and every at, id in @revived { moved.revived[at] == live.new_id(id) }
}

// A sweep has turned `before` into `after`, and kept all that the draft needs.
pub spec fn Draft.outlasts(
  self,
  live: Reached,
  before: [Node],
  after: [Node],
  moved: Draft,
) -> Bool {
  is_well_formed(before)
    and is_well_formed(after)
    and after.size <= before.size
    and live.is_closed(before)
    and live.moves(before, after)
    and @is_sound(before)
    and @becomes(live, moved)
    and (every id in @revived { live.is_live(id) })
    and every id in terminal_count..before.size {
      if @source.has_part(family(before, id)) { live.is_live(id) }
    }
}

proof fn Draft.keeps_node(
  self,
  live: Reached,
  before: [Node],
  after: [Node],
  moved: Draft,
  id: Int,
) {
  spec all = @after(before)
  spec moved_all = moved.after(after)

  require @outlasts(live, before, after, moved),
    0 <= id < all.size,
    id >= @first_id or live.is_live(id)

  claim 0 <= @new_id(live, id) < moved_all.size
    and (@new_id(live, id) < moved.first_id) == (id < @first_id)
  claim @moves_node(live, all[id], moved_all[@new_id(live, id)])
  claim every child in [all[id].low, all[id].high] { child >= @first_id or live.is_live(child) }

  unfold @is_sound(before)
}

proof fn Draft.keeps_family(
  self,
  live: Reached,
  before: [Node],
  after: [Node],
  moved: Draft,
  id: Int,
) {
  spec all = @after(before)

  require @outlasts(live, before, after, moved),
    0 <= id < all.size,
    id >= @first_id or live.is_live(id)
  decreases id

  claim family(moved.after(after), @new_id(live, id)) == family(all, id)

  @keeps_node(live, before, after, moved, id)
  if id < @first_id {
    live.keeps_family(before, after, id)
  } else {
    @keeps_family(live, before, after, moved, all[id].low)
    @keeps_family(live, before, after, moved, all[id].high)
  }
}

pub proof fn Draft.stays_sound(self, live: Reached, before: [Node], after: [Node], moved: Draft) {
  require @outlasts(live, before, after, moved)
  claim moved.is_sound(after) and moved.families(after) == @families(before)

  (all, moved_all) = (@after(before), moved.after(after))
  shift = @first_id - moved.first_id
  unfold @is_sound(before)
  @lists_families(before)
  moved.lists_families(after)
  live.moves_together(0, 1)
  live.moves_together(0, terminal_count)
  prove every id in 0..all.size {
    if @keeps_live(all, id) {
      0 <= @new_id(live, id) < moved_all.size
        and (@new_id(live, id) < moved.first_id) == (id < @first_id)
        and (id == 0 or @new_id(live, id) > 0)
        and moved.keeps_live(moved_all, @new_id(live, id))
        and moved_all[@new_id(live, id)].item == all[id].item
        and family(moved_all, @new_id(live, id)) == family(all, id)
    }
  } by {
    @keeps_node(live, before, after, moved, id)
    @keeps_family(live, before, after, moved, id)
  }

  prove every id in moved.first_id..moved_all.size {
    can_follow(moved_all, id, moved_all[id])
      and moved.keeps_live(moved_all, moved_all[id].low)
      and moved.keeps_live(moved_all, moved_all[id].high)
  } by {
    @keeps_node(live, before, after, moved, id + shift)
    prove can_follow(all, id + shift, all[id + shift])
      and @keeps_live(all, all[id + shift].low)
      and @keeps_live(all, all[id + shift].high)
  }

  prove every id in 0..moved_all.size {
    if moved.adds(id) {
      family(moved_all, moved.root).has_part(family(moved_all, id))
    }
  } by {
    prove @keeps_live(all, id + shift) or id < moved.first_id
    prove every revived in @revived { @adds(revived) and @keeps_live(all, revived) }
  }

  prove is_well_formed(moved_all)
  prove every at in 0..@size() + 1 { moved.families(after)[at] == @families(before)[at] } by {
    prove @keeps_live(all, @first_id + at)
  }
}

pub proof fn Draft.stays_batch(self, live: Reached, before: [Node], after: [Node], moved: Draft) {
  require @outlasts(live, before, after, moved), @is_batch(before)
  claim moved.is_batch(after)

  (all, moved_all) = (@after(before), moved.after(after))
  shift = @first_id - moved.first_id
  @stays_sound(live, before, after, moved)
  prove every b in terminal_count..moved_all.size {
    every a in terminal_count..b { moved_all[a] != moved_all[b] }
  } by {
    old_a = if a < moved.first_id { live.old_id(a) } else { a + shift }
    old_b = if b < moved.first_id { live.old_id(b) } else { b + shift }
    @keeps_family(live, before, after, moved, old_a)
    @keeps_family(live, before, after, moved, old_b)
    node_is_split(moved_all, a)
    node_is_split(moved_all, b)
    families.families_differ(all, old_a, old_b)
  }

  prove every id in moved.first_id..moved_all.size - 1 {
    has_parent_before(moved_all, id, moved_all.size)
  } by {
    prove has_parent_before(all, id + shift, all.size)
  }
}

pub proof fn Draft.has_no_empty_highs(self, list: [Node]) {
  require @is_sound(list)
  claim every at in terminal_count..@nodes.end() { @nodes.all()[at].high != nodes.empty }
}
