// Says what's true of a pool between calls, and at each point of one where a sweep can come. It's
// all for proofs.

part of zdd

spec fn Pool.list(self) -> [Node] { @stored.nodes.all() }

spec fn Pool.family_at(self, id: Int) -> Family { family(@list(), id) }

spec fn Pool.held_families(self) -> [Family] { @held.families(@list()) }

spec fn Pool.family_of(self, diagram: Diagram) -> Family {
  holds.family_among(@held_families(), diagram)
}

// The node is stored, and a sweep would keep it for the sake of a held diagram.
spec fn Pool.is_held(self, id: Int) -> Bool {
  0 <= id < @list().size and is_part_of_any(@family_at(id), @held_families())
}

// A sweep would keep the node, for a held diagram or for the running call.
spec fn Pool.is_needed(self, id: Int) -> Bool {
  opaque
  @is_held(id)
    or any root in @unfinished + @draft.revived { @family_at(root).has_part(@family_at(id)) }
}

spec fn Pool.needed_count(self) -> Int {
  range_list(nodes.terminal_count, @list().size).count(id => @is_needed(id))
}

// Every node that's stored is part of a live diagram.
pub spec fn Pool.has_no_dead_nodes(self) -> Bool {
  every id in 0..@list().size { @is_held(id) }
}

spec fn is_memo_right(entries: [memo.Entry], list: [Node]) -> Bool {
  opaque
  every entry in entries { entry.is_right(list) }
}

spec fn are_outcomes_right(outcomes: Outcomes, list: [Node]) -> Bool {
  opaque
  every question, answer in outcomes.answers { memo.Entry { question, answer }.is_right(list) }
}

spec fn FreeTail.is_right(self, list: [Node]) -> Bool {
  @top < list.size
    and (@top == nodes.unit or list[@top].item < @end)
    and family(list, @top) == with_any(list[@top].item, @end, :unit)
}

// This holds wherever a sweep can come.
spec fn Pool.is_sound(self) -> Bool {
  list = @list()
  @stored.is_sound()
    and @held.is_sound(list)
    and is_memo_right(@memo.entries.all(), list)
    and are_outcomes_right(@outcomes, list)
    and @settled.describes(list)
    and are_clear(@marks)
    and @free_tail.is_right(list)
    and @draft.is_sound(list)
    and @draft.has_clear_answers()
    and is_part_of_any(@draft.source, @held_families())
    and (every id in @unfinished { id < list.size })
    and (every step in @stem { @is_held(step.obvious) })
    and every split in @splits { @holds_split(split) }
}

spec fn Pool.holds_split(self, split: Split) -> Bool {
  @is_held(split.operands.0)
    and @is_held(split.operands.1)
    and @is_held(split.highs.0)
    and @is_held(split.highs.1)
}

// This holds of a new pool, and after every call.
pub spec fn Pool.is_valid(self) -> Bool {
  @is_sound()
    and @unfinished.size == 0
    and @stem.size == 0
    and @splits.size == 0
    and @draft.is_empty()
}

// These are a StemStep and a Split, with families in place of ids.
spec data StepView { item: u32, obvious: Family, is_high_obvious: Bool }

spec data SplitView {
  operands: (Family, Family),
  item: u32,
  highs: (Family, Family),
  has_low: Bool,
}

spec fn StemStep.view(self, list: [Node]) -> StepView {
  StepView { item: @item, obvious: family(list, @obvious), is_high_obvious: @is_high_obvious }
}

spec fn Split.view(self, list: [Node]) -> SplitView {
  SplitView {
    operands: (family(list, @operands.0), family(list, @operands.1)),
    item: @item,
    highs: (family(list, @highs.0), family(list, @highs.1)),
    has_low: @has_low,
  }
}

spec fn families_at(list: [Node], ids: [NodeId]) -> [Family] { ids.map(id => family(list, id)) }

spec fn step_views(list: [Node], stem: [StemStep]) -> [StepView] {
  stem.map(step => step.view(list))
}

spec fn split_views(list: [Node], splits: [Split]) -> [SplitView] {
  splits.map(split => split.view(list))
}

spec fn Pool.unfinished_view(self) -> [Family] { families_at(@list(), @unfinished) }

spec fn Pool.stem_view(self) -> [StepView] { step_views(@list(), @stem) }

spec fn Pool.splits_view(self) -> [SplitView] { split_views(@list(), @splits) }

// Unless there's been a sweep, every node is still there, dead or not, and so is each call's
// result.
pub spec fn Pool.lets_linger(self, before: Pool) -> Bool {
  @work.sweeps > before.work.sweeps
    or (@work.sweeps == before.work.sweeps
      and extends(@list(), before.list())
      and every question, _ in before.outcomes.answers { @outcomes.answers.has(question) })
}

// It's still sound, and each handle has the same holds and the same family.
spec fn Pool.keeps_handles(self, before: Pool) -> Bool {
  @is_sound()
    and @held.ledger() == before.held.ledger()
    and @held_families() == before.held_families()
    and @lets_linger(before)
}

spec fn Pool.keeps_draft(self, before: Pool) -> Bool {
  @draft.families(@list()) == before.draft.families(before.list())
    and (@draft.is_empty() or not before.draft.is_empty())
}

// Only `unfinished` may differ.
spec fn Pool.keeps_stacks(self, before: Pool) -> Bool {
  @keeps_handles(before)
    and @keeps_draft(before)
    and @stem_view() == before.stem_view()
    and @splits_view() == before.splits_view()
}

// Nodes may have been added, moved or swept, but every id that the pool keeps means what it did.
spec fn Pool.keeps(self, before: Pool) -> Bool {
  @keeps_stacks(before) and @unfinished_view() == before.unfinished_view()
}

// How a call that didn't fit leaves the pool.
spec fn Pool.has_given_up(self, before: Pool) -> Bool {
  @is_valid() and @keeps_handles(before) and @has_no_dead_nodes()
}

// A handle that was live and still is has the same family.
spec fn Pool.keeps_families(self, before: Pool) -> Bool {
  every diagram: Diagram {
    if @held.ledger().is_live(diagram) and before.held.ledger().is_live(diagram) {
      @family_of(diagram) == before.family_of(diagram)
    }
  }
}

// How a call that returns a diagram leaves the pool.
spec fn Pool.has_given(self, before: Pool, diagram: Diagram, wanted: Family) -> Bool {
  @is_valid()
    and @held.ledger().is_live(diagram)
    and @family_of(diagram) == wanted
    and @held.ledger().follows(before.held.ledger(), diagram, 1)
    and @keeps_families(before)
    and @lets_linger(before)
}

proof fn Pool.finds_family(self, diagram: Diagram) {
  require @is_sound()
  claim @is_held(@held.node(diagram))
    and @family_at(@held.node(diagram)) == @family_of(diagram)
    and @family_of(diagram).is_reduced()

  @held.finds_family(@list(), diagram)
  node_is_split(@list(), @held.node(diagram))
}

proof fn Pool.keeps_held_families(self, before: Pool) {
  require before.is_valid(),
    @held.is_sound(@list()),
    identical(self, Pool { ..before, held: @held })
  require every diagram: Diagram {
    if @held.ledger().is_live(diagram) and before.held.ledger().is_live(diagram) {
      @held.node(diagram) == before.held.node(diagram)
    }
  }

  claim @is_valid() and @keeps_families(before)
}

// Storing more nodes changes nothing else.
proof fn Pool.has_grown(self, before: Pool) {
  require before.is_sound(),
    @stored.is_sound(),
    extends(@list(), before.list()),
    @work.sweeps == before.work.sweeps
  require identical(self, Pool { ..before, stored: @stored, work: @work })
  claim @keeps(before)

  (list, earlier) = (@list(), before.list())
  @held.ignores_later_nodes(list, earlier)
  @settled.ignores_later_nodes(earlier, list)
  @draft.ignores_later_nodes(list, earlier)
  prove every entry in @memo.entries.all() { entry.is_right(list) }

  prove every question, answer in @outcomes.answers {
    memo.Entry { question, answer }.is_right(list)
  }
}

// The live nodes are exactly those that are needed.
spec fn Pool.is_marked_by(self, live: Reached) -> Bool {
  live.is_closed(@list()) and every id in 0..@list().size { live.is_live(id) == @is_needed(id) }
}

proof fn Pool.finds_needed(self, live: Reached, roots: [NodeId], id: Int) {
  require @is_sound(),
    live.is_closed(@list()),
    0 <= id < @list().size,
    live.is_live(id) == reach.is_under(@list(), roots, id)
  require every root in roots { live.is_live(root) }
  require every root: NodeId {
    roots.has(root) == (@held.is_root(root) or @unfinished.has(root) or @draft.revived.has(root))
  }

  claim live.is_live(id) == @is_needed(id)

  unfold @is_needed(id)
  @held.has_roots(@list())
  if id >= nodes.terminal_count {
    if live.is_live(id) { reach.under_is_part(@list(), roots, id) }
    prove every root in roots {
      if @family_at(root).has_part(@family_at(id)) { live.is_live(id) }
    } by {
      live.has_parts(@list(), root, id)
    }
  }
}

proof fn Pool.counts_needed(self, live: Reached, end: Int) {
  require @is_marked_by(live), nodes.terminal_count <= end <= @list().size
  decreases end
  claim live.new_id(end) - nodes.terminal_count
    == range_list(nodes.terminal_count, end).count(id => @is_needed(id))

  if end == nodes.terminal_count {} else { @counts_needed(live, end - 1) }
}

// Each node was there before, so a sweep adds no family.
spec fn has_only_families_of(list: [Node], before: [Node]) -> Bool {
  every id in 0..list.size { is_stored(before, family(list, id)) }
}

proof fn parts_are_held(held: [Family], whole: Family, piece: Family) {
  require is_part_of_any(whole, held), whole.has_part(piece)
  claim is_part_of_any(piece, held)

  prove every each in held {
    if each.has_part(whole) { each.has_part(piece) }
  } by {
    each.has_parts_of(whole, piece)
  }
}

// The nodes before a sweep's first gap stay as they are.
proof fn settles(settled: Settled, live: Reached, before: [Node], after: [Node], first_gap: Int) {
  require nodes.is_well_formed(before),
    live.is_closed(before),
    live.moves(before, after),
    settled.describes(before)
  require first_gap >= 0, every id in 0..first_gap { live.is_live(id) }
  claim first_gap <= after.size and (first_gap < settled.end() or settled.describes(after))

  prove every id in 0..first_gap + 1 { live.new_id(id) == id }

  if first_gap >= settled.end() {
    prove every id in 0..first_gap { after[id] == before[id] }

    settled.ignores_later_nodes(before, after)
  }
}

proof fn memo_stays_right(
  live: Reached,
  before: [Node],
  after: [Node],
  entries: [memo.Entry],
  purged: [memo.Entry],
  renumbered: [memo.Entry],
) {
  require nodes.is_well_formed(before),
    live.is_closed(before),
    live.moves(before, after),
    after.size > 0,
    is_memo_right(entries, before)
  require every entry in purged {
    entry == memo.unused or (entries.has(entry) and memo.names_only(entry, live))
  }

  require every entry in renumbered {
    entry == memo.unused
      or any source in purged { source != memo.unused and source.becomes(live, entry) }
  }

  claim is_memo_right(renumbered, after)

  prove every entry in renumbered {
    every source in purged {
      if source != memo.unused and source.becomes(live, entry) { entry.is_right(after) }
    }
  } by {
    source.stays_right(live, before, after, entry)
  }
}

proof fn outcomes_stay_right(
  live: Reached,
  before: [Node],
  after: [Node],
  known: Outcomes,
  kept: Outcomes,
) {
  require nodes.is_well_formed(before),
    live.is_closed(before),
    live.moves(before, after),
    are_outcomes_right(known, before)
  require outcomes.has_only_moved(kept.answers, known.answers, live)
  claim are_outcomes_right(kept, after)

  prove every moved, moved_answer in kept.answers {
    every question, answer in known.answers {
      source = memo.Entry { question, answer }
      entry = memo.Entry { question: moved, answer: moved_answer }
      if memo.names_only(source, live) and source.becomes(live, entry) { entry.is_right(after) }
    }
  } by {
    memo.Entry { question, answer }.stays_right(live, before, after, memo.Entry {
      question: moved,
      answer: moved_answer,
    })
  }
}

// Each id that the pool keeps, outside its tables of nodes and results, has followed its node.
spec fn Pool.has_renumbered(self, before: Pool, live: Reached) -> Bool {
  before.held.becomes(live, @held)
    and before.draft.becomes(live, @draft)
    and @unfinished.size == before.unfinished.size
    and @stem.size == before.stem.size
    and @splits.size == before.splits.size
    and (every at, id in before.unfinished { @unfinished[at] == live.new_id(id) })
    and (every at, step in before.stem { step.becomes(live, @stem[at]) })
    and (every at, split in before.splits { split.becomes(live, @splits[at]) })
    and @free_tail.end == before.free_tail.end
    and @free_tail.top
      == if live.is_live(before.free_tail.top) { live.new_id(before.free_tail.top) } else { 1 }
}

spec fn StemStep.becomes(self, live: Reached, moved: StemStep) -> Bool {
  moved.item == @item
    and moved.is_high_obvious == @is_high_obvious
    and moved.obvious == live.new_id(@obvious)
}

spec fn Split.becomes(self, live: Reached, moved: Split) -> Bool {
  moved.item == @item
    and moved.has_low == @has_low
    and moved.operands.0 == live.new_id(@operands.0)
    and moved.operands.1 == live.new_id(@operands.1)
    and moved.highs.0 == live.new_id(@highs.0)
    and moved.highs.1 == live.new_id(@highs.1)
}

// Once each of its parts has been swept, the whole pool is sound again.
proof fn Pool.has_swept(self, before: Pool, live: Reached) {
  spec earlier = before.list()
  spec list = @list()

  require before.is_sound(), before.is_marked_by(live), before.keeps_roots(live)
  require @stored.is_sound(), live.moves(earlier, list), @has_renumbered(before, live)
  require is_memo_right(@memo.entries.all(), list), are_outcomes_right(@outcomes, list)
  require @settled.describes(list), are_clear(@marks), @draft.has_clear_answers()
  require @held.ledger() == before.held.ledger(), @work.sweeps > before.work.sweeps

  claim @has_only_swept(before)
  claim if before.is_valid() { @has_no_dead_nodes() }

  live.moves_together(0, 1)
  live.keeps_form(earlier, list)
  before.held.stays_sound(live, earlier, list, @held)
  prove every id in 0..earlier.size {
    if live.is_live(id) {
      live.new_id(id) < list.size and family(list, live.new_id(id)) == family(earlier, id)
    }
  } by {
    live.keeps_family(earlier, list, id)
  }

  prove every id in 0..earlier.size {
    if before.is_held(id) { live.is_live(id) and @is_held(live.new_id(id)) }
  } by {
    unfold before.is_needed(id)
  }

  prove every id in before.unfinished + before.draft.revived { live.is_live(id) } by {
    unfold before.is_needed(id)
  }

  prove every id in 0..earlier.size {
    if before.draft.source.has_part(family(earlier, id)) { before.is_held(id) }
  } by {
    parts_are_held(before.held_families(), before.draft.source, family(earlier, id))
  }

  before.draft.stays_sound(live, earlier, list, @draft)
  if before.draft.is_batch(earlier) { before.draft.stays_batch(live, earlier, list, @draft) }
  prove @free_tail.is_right(list) by { unfold with_any(no_item, @free_tail.end, :unit) }
  prove @draft.has_clear_answers() and is_part_of_any(@draft.source, @held_families())
  prove every at, id in @unfinished { id < list.size } by {
    prove live.is_live(before.unfinished[at])
  }

  prove every at, step in @stem { @is_held(step.obvious) } by {
    prove before.is_held(before.stem[at].obvious)
  }

  prove every at, split in @splits { @holds_split(split) } by {
    prove before.holds_split(before.splits[at])
  }

  prove @is_sound()
  prove @unfinished_view() == before.unfinished_view()
  prove @stem_view() == before.stem_view()
  prove every at, split in before.splits { @splits[at].view(list) == split.view(earlier) }

  prove every id in 0..list.size {
    is_stored(earlier, family(list, id)) and (@is_held(id) or not before.is_valid())
  } by {
    prove family(earlier, live.old_id(id)) == family(list, id)
  }
}
