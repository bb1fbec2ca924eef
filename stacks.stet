// Says what the stacks of a running call stand for. It's all for proofs.

part of zdd

spec fn Pool.result_at(self, operation: Operation, a: NodeId, b: NodeId) -> Family {
  combined(operation, @family_at(a), @family_at(b))
}

// The result of this call on two live diagrams is among those that are kept until a sweep.
spec fn Pool.remembers(self, operation: Operation, a: Diagram, b: Diagram) -> Bool {
  @outcomes.answers.has(Question(operation, @held.node(a), @held.node(b)))
}

spec fn Work.has_only_reused(self, before: Work) -> Bool {
  self == Work { ..before, results_reused: @results_reused }
}

// They're parts of held diagrams, and their result isn't obvious.
spec fn Pool.can_split(self, a: NodeId, b: NodeId) -> Bool {
  @is_held(a) and @is_held(b) and a != b and min(a, b) != nodes.empty
}

// A call has its answer, and has left nothing on the stacks.
spec fn Pool.is_back(self, before: Pool) -> Bool { @is_valid() and @keeps_handles(before) }

// Only the stem is in use.
spec fn Pool.is_on_stem(self, before: Pool) -> Bool {
  @keeps_handles(before) and @draft.is_empty() and @unfinished.size == 0 and @splits.size == 0
}

// Only the splits and their first halves have changed.
spec fn Pool.is_working(self, before: Pool) -> Bool {
  @keeps_handles(before) and @draft.is_empty() and @stem_view() == before.stem_view()
}

// Says if going back up the stem from this answer gives the wanted one.
spec fn leads_up_to(stem: [StepView], answer: Family, wanted: Family) -> Bool {
  step = stem.last() else return answer == wanted
  (low, high) = if step.is_high_obvious { (answer, step.obvious) } else { (step.obvious, answer) }
  step.item < low.first_item()
    and step.item < high.first_item()
    and leads_up_to(stem[..stem.size - 1], joined(step.item, low, high), wanted)
}

spec fn SplitView.result(self, operation: Operation) -> Family {
  combined(operation, @operands.0, @operands.1)
}

// Says if this is the answer that the top split is waiting for, and so on down to the wanted one.
// `lows` are the answers to the first halves.
spec fn awaits(
  operation: Operation,
  splits: [SplitView],
  lows: [Family],
  answer: Family,
  wanted: Family,
) -> Bool {
  opaque

  decreases splits.size

  split = splits.last() else return lows.size == 0 and answer == wanted
  whole = split.result(operation)
  below = splits[..splits.size - 1]
  whole.is_divided_by(split.item)
    and combined(operation, split.highs.0, split.highs.1) == whole.having(split.item)
    and if split.has_low {
      answer == whole.having(split.item)
        and lows.size > 0
        and lows[lows.size - 1] == whole.lacking(split.item)
        and awaits(operation, below, lows[..lows.size - 1], whole, wanted)
    } else {
      answer == whole.lacking(split.item) and awaits(operation, below, lows, whole, wanted)
    }
}

spec fn Pool.awaits(self, operation: Operation, answer: Family, wanted: Family) -> Bool {
  awaits(operation, @splits_view(), @unfinished_view(), answer, wanted)
}

spec fn Pool.awaits_node(self, operation: Operation, answer: NodeId, wanted: Family) -> Bool {
  answer < @list().size and @awaits(operation, @family_at(answer), wanted)
}

// They're parts of held diagrams, and the stack is waiting for their result.
spec fn Pool.awaits_result(
  self,
  operation: Operation,
  operands: (NodeId, NodeId),
  wanted: Family,
) -> Bool {
  @is_held(operands.0)
    and @is_held(operands.1)
    and @awaits(operation, @result_at(operation, operands.0, operands.1), wanted)
}

// They're parts of held diagrams, and their results are this family's halves.
spec fn Pool.are_halves(self, halves: Halves, operation: Operation, whole: Family) -> Bool {
  Halves { item, lows, highs } = halves
  @is_held(lows.0)
    and @is_held(lows.1)
    and @is_held(highs.0)
    and @is_held(highs.1)
    and whole.is_divided_by(item)
    and @result_at(operation, lows.0, lows.1) == whole.lacking(item)
    and @result_at(operation, highs.0, highs.1) == whole.having(item)
}

// The second half of each split is a part of the check, and its sets want what's listed for it.
spec fn Pool.has_check_splits(self, operation: Operation, check: Check) -> Bool {
  @high_wants.size == @splits.size and every at, view in @splits_view() {
    check.asks(self, operation, view.highs, @high_wants[at])
  }
}

// So are these operands.
spec fn Pool.is_checking(
  self,
  operation: Operation,
  check: Check,
  operands: (NodeId, NodeId),
  wants: Wants,
) -> Bool {
  @has_check_splits(operation, check)
    and check.asks(self, operation, (@family_at(operands.0), @family_at(operands.1)), wants)
}

// If the rest of the splits' work doesn't fit, nor did the whole.
proof fn Pool.is_splitting_toward(
  self,
  before: Pool,
  operation: Operation,
  answer: NodeId,
  wanted: Family,
) {
  require @is_working(before), @capacity == before.capacity, @awaits_node(operation, answer, wanted)
  claim if @overflows_with(wanted) { before.overflows_with(wanted) }

  splits_are_in(operation, @splits_view(), @unfinished_view(), @family_at(answer), wanted)
  @is_step_toward(before, wanted, wanted)
}

proof fn Pool.can_swap(self, operation: Operation, a: NodeId, b: NodeId) {
  require @is_sound(), max(a, b) < @list().size
  claim operation is :difference or @result_at(operation, a, b) == @result_at(operation, b, a)
  claim if a == b {
    @result_at(operation, a, b) == if operation is :difference { :empty } else { @family_at(a) }
  }

  node_is_split(@list(), a)
  node_is_split(@list(), b)
  families.combining_is_reduced(operation, @family_at(a), @family_at(b))
}

proof fn Pool.answers_question(self, operation: Operation, a: NodeId, b: NodeId, answer: NodeId) {
  require @is_sound(), max(a, b) < @list().size
  claim memo.Entry { question: Question(operation, a, b), answer }.is_right(@list())
    == @is_node_for(answer, @result_at(operation, a, b))

  @can_swap(operation, a, b)
  @can_swap(:intersection, a, b)
}

proof fn Pool.holds_children(self, id: NodeId) {
  require @is_sound(), @is_held(id)
  claim @is_held(@list()[id].low) and @is_held(@list()[id].high)

  if id >= nodes.terminal_count {
    parts_are_held(@held_families(), @family_at(id), @family_at(@list()[id].low))
    parts_are_held(@held_families(), @family_at(id), @family_at(@list()[id].high))
  }
}

// Only `unfinished` is in use, as when a family is made from a list.
spec fn Pool.uses_only_unfinished(self, before: Pool) -> Bool {
  @keeps_handles(before) and @draft.is_empty() and @stem.size == 0 and @splits.size == 0
}

// Says if this is the family of what's left of the sets that have the top fork's item, and so on
// down to the wanted one. `lows` are what had been made at each fork.
spec fn completes(
  sets: [[u32]],
  forks: [Fork],
  lows: [Family],
  high: Family,
  wanted: Family,
) -> Bool {
  opaque

  decreases forks.size

  fork = forks.last() else return lows.size == 0 and high == wanted
  low = lows.last() else return false
  whole = fork.lacking.onto(sets, :split(fork.item, low, high))
  fork.lacking.is_in(sets)
    and completes(sets, forks[..forks.size - 1], lows[..lows.size - 1], whole, wanted)
}
