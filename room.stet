// Says why a call that's refused couldn't have fitted. It's all for proofs.

part of zdd

spec data Pieces { list: [Family] }

// They're all different, and none is a terminal's, so each takes a node of its own.
spec fn each_need_a_node(pieces: [Family]) -> Bool {
  every at, piece in pieces {
    piece is :split(_, _, _) and every earlier in 0..at { pieces[earlier] != piece }
  }
}

// Between them, these families have more parts than this many nodes could stand for.
spec fn are_too_large(wholes: [Family], capacity: Int) -> Bool {
  opaque
  any pieces: Pieces {
    pieces.list.size > capacity
      and each_need_a_node(pieces.list)
      and every piece in pieces.list { is_part_of_any(piece, wholes) }
  }
}

// The answer can't fit beside the live diagrams.
spec fn Pool.has_no_room_for(self, answer: Family) -> Bool {
  are_too_large(@held_families() + [answer], @capacity)
}

// The held families, what the running call has so far, and one more.
spec fn Pool.wholes_with(self, whole: Family) -> [Family] {
  @held_families() + @unfinished_view() + [@drafted_root(), whole]
}

spec fn Pool.overflows_with(self, whole: Family) -> Bool {
  are_too_large(@wholes_with(whole), @capacity)
}

spec fn is_in(piece: Family, whole: Family) -> Bool {
  piece is not :split(_, _, _) or whole.has_part(piece)
}

proof fn stay_too_large(wholes: [Family], larger: [Family], capacity: Int) {
  require are_too_large(wholes, capacity), every whole in wholes { is_part_of_any(whole, larger) }
  claim are_too_large(larger, capacity)

  prove every piece: Family {
    if is_part_of_any(piece, wholes) { is_part_of_any(piece, larger) }
  } by {
    prove every whole in wholes {
      if whole.has_part(piece) { is_part_of_any(piece, larger) }
    } by {
      parts_are_held(larger, whole, piece)
    }
  }
}

// If a step toward the wanted family doesn't fit, nor does that.
proof fn Pool.is_step_toward(self, before: Pool, piece: Family, wanted: Family) {
  require @is_sound(), @capacity == before.capacity, @held_families() == before.held_families()
  require is_in(piece, wanted) or before.drafted_root().has_part(piece)
  require every low in @unfinished_view() {
    is_in(low, wanted) or before.drafted_root().has_part(low) or before.unfinished_view().has(low)
  }

  require @draft.is_empty()
    or @drafted_root() == before.drafted_root()
    or is_in(@drafted_root(), wanted)
  claim if @overflows_with(piece) { before.overflows_with(wanted) }

  @draft.lists_families(@list())
  larger = before.wholes_with(wanted)
  prove larger[larger.size - 1] == wanted and larger[larger.size - 2] == before.drafted_root()
  if @overflows_with(piece) { stay_too_large(@wholes_with(piece), larger, @capacity) }
}

proof fn Pool.has_only_held(self, answer: Family) {
  require @is_valid()
  claim if @overflows_with(answer) { @has_no_room_for(answer) }
}

// The families of the needed nodes before `end`.
spec fn Pool.needed_before(self, end: Int) -> [Family] {
  if end <= nodes.terminal_count { return [] }
  @needed_before(end - 1) + if @is_needed(end - 1) { [@family_at(end - 1)] } else { [] }
}

proof fn Pool.lists_needed(self, end: Int) {
  require @is_sound(), nodes.terminal_count <= end <= @list().size
  decreases end
  claim @needed_before(end).size
    == range_list(nodes.terminal_count, end).count(id => @is_needed(id))
  claim each_need_a_node(@needed_before(end))
  claim every piece in @needed_before(end) {
    any id in nodes.terminal_count..end { @is_needed(id) and @family_at(id) == piece }
  }

  if end > nodes.terminal_count {
    @lists_needed(end - 1)
    prove every id in 0..end - 1 { @family_at(id) != @family_at(end - 1) } by {
      if @family_at(id) == @family_at(end - 1) { families.families_differ(@list(), id, end - 1) }
    }
  }
}

// These new parts of the result don't fit beside the needed nodes.
proof fn Pool.counts_pieces(self, new: [Family], whole: Family) {
  require @is_sound(), each_need_a_node(new)
  require every piece in new {
    not is_stored(@list(), piece) and (whole.has_part(piece) or @drafted_root().has_part(piece))
  }

  claim if @needed_count() + new.size > @capacity { @overflows_with(whole) }

  wholes = @wholes_with(whole)
  @lists_needed(@list().size)
  @draft.lists_families(@list())
  @draft.adds_only_parts(@list())
  prove every id in 0..@list().size {
    if @is_needed(id) { is_part_of_any(@family_at(id), wholes) }
  } by {
    prove every root in @draft.revived {
      if @family_at(root).has_part(@family_at(id)) { @drafted_root().has_part(@family_at(id)) }
    } by {
      @drafted_root().has_parts_of(@family_at(root), @family_at(id))
    }
  }

  pieces = Pieces { list: @needed_before(@list().size) + new }
  prove each_need_a_node(pieces.list)
    and every piece in pieces.list { is_part_of_any(piece, wholes) }
}

proof fn Pool.counts_batch(self) {
  require @is_sound(), @draft.is_batch(@list())
  claim if @needed_count() + @draft.size() > @capacity { @overflows_with(:empty) }

  all = @draft.after(@list())
  new = @draft.families(@list())[..@draft.size()]

  prove every b in 0..all.size {
    every a in 0..b { family(all, a) != family(all, b) }
  } by {
    if family(all, a) == family(all, b) { families.families_differ(all, a, b) }
  }

  @counts_pieces(new, :empty)
}

proof fn stem_is_in(stem: [StepView], answer: Family, wanted: Family) {
  require leads_up_to(stem, answer, wanted)
  decreases stem.size
  claim is_in(answer, wanted)

  if stem.last() is some(step) {
    above = if step.is_high_obvious {
      joined(step.item, answer, step.obvious)
    } else {
      joined(step.item, step.obvious, answer)
    }

    stem_is_in(stem[..stem.size - 1], above, wanted)
    if wanted.has_part(above) and above.has_part(answer) { wanted.has_parts_of(above, answer) }
  }
}

proof fn splits_are_in(
  operation: Operation,
  splits: [SplitView],
  lows: [Family],
  answer: Family,
  wanted: Family,
) {
  require awaits(operation, splits, lows, answer, wanted)
  decreases splits.size
  claim is_in(answer, wanted) and every low in lows { is_in(low, wanted) }

  if splits.last() is some(split) {
    whole = split.result(operation)
    splits_are_in(
      operation,
      splits[..splits.size - 1],
      lows[..lows.size - Int(split.has_low)],
      whole,
      wanted,
    )
    if wanted.has_part(whole) { wanted.has_parts_of(whole, whole.lacking(split.item)) }
  }
}

proof fn forks_are_in(sets: [[u32]], forks: [Fork], lows: [Family], high: Family, wanted: Family) {
  require completes(sets, forks, lows, high, wanted)
  decreases forks.size
  claim wanted.has_part(high) and every low in lows { wanted.has_part(low) }

  if forks.last() is some(fork) and lows.last() is some(low) {
    piece = Family.split(fork.item, low, high)
    whole = fork.lacking.onto(sets, piece)
    forks_are_in(sets, forks[..forks.size - 1], lows[..lows.size - 1], whole, wanted)
    fork.lacking.keeps(sets, piece)
    wanted.has_parts_of(whole, piece)
  }
}
