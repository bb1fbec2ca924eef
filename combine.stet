// Works out unions, intersections and differences, unless routes.stet finds a quicker way. It keeps
// its own stack, since a diagram can be as deep as the pool is large.

part of zdd

// Beyond this many steps, a stem is likely enough to meet a remembered result to look for one.
const max_stem_steps = 256

// Even a pool with few nodes keeps the results of this many calls.
const min_outcomes = 64

// An operation's *stem* is the path from its first question, for as long as each split leaves at
// most one half whose answer isn't obvious. No question on it can come up twice in the operation,
// so those after the first aren't remembered.
data StemStep { item: u32, obvious: NodeId, is_high_obvious: Bool }

// A question that has been split on its first item. The half without that item is answered first.
data Split {
  operands: (NodeId, NodeId),
  item: u32,
  highs: (NodeId, NodeId),

  // If this is true, the answer to the first half is in the pool's `unfinished`.
  has_low: Bool,
}

fn Split.renumbered(self, live: Reached) -> Split {
  claim @becomes(live, result)

  Split {
    ..self,
    operands: (live.rank(@operands.0), live.rank(@operands.1)),
    highs: (live.rank(@highs.0), live.rank(@highs.1)),
  }
}

inline fn Pool.combine(edit self, operation: Operation, a: Diagram, b: Diagram) -> Diagram
    fails Full {
  spec before = old self
  spec is_ready = before.is_valid()
  spec wanted = combined(operation, before.family_of(a), before.family_of(b))
  claim if is_ready and fails { @has_given_up(before) and before.has_no_room_for(wanted) }
  claim if is_ready and succeeds { @has_given(before, result, wanted) }
  claim if is_ready and before.remembers(operation, a, b) {
    succeeds and @work.has_only_reused(before.work)
  }

  // However it found its result, it keeps that, unless it made no node and too many are kept.
  claim if is_ready and succeeds and before.can_split(before.held.node(a), before.held.node(b)) {
    @remembers(operation, a, b) or @outcomes.answers.size >= max(@stored.size(), min_outcomes)
  }

  claim if is_ready and succeeds and @work.nodes_made > before.work.nodes_made {
    @remembers(operation, a, b)
  }

  (left, right) = (@held.node_of(a), @held.node_of(b))
  facts = facts_of_result(
    operation,
    @facts_of(a),
    @facts_of(b),
    proof_only((@family_of(a), @family_of(b))),
  )
  proof if is_ready {
    @finds_family(a)
    @finds_family(b)
  }

  if @obvious_answer(operation, left, right) is some(answer) { return @hold(answer, facts) }

  proof if is_ready { before.has_only_held(wanted) }
  made_before = @work.nodes_made
  known = @recall(operation, left, right)
  proof if is_ready { @is_step_toward(before, wanted, wanted) }
  answer = known else @route(operation, a, b)
  prove if is_ready { @is_back(before) and @is_node_for(answer, wanted) }

  // A sweep may have moved the operands.
  question = Question(operation, @held.node_of(a), @held.node_of(b))
  proof if is_ready {
    @finds_family(a)
    @finds_family(b)
    prove @family_of(a) != @family_of(b) by {
      if @family_of(a) == @family_of(b) { families.families_differ(before.list(), left, right) }
    }

    @answers_question(operation, @held.node(a), @held.node(b), answer)
  }

  // Calls that make no node could go on for ever, so only so many of those are kept for certain.
  if @work.nodes_made > made_before or @outcomes.answers.size < max(@stored.size(), min_outcomes) {
    @outcomes.remember(question, answer)
    prove if is_ready { are_outcomes_right(@outcomes, @list()) }
  } else if known is none {
    @remember(question, answer)
  }

  prove if is_ready { @is_back(before) and @is_node_for(answer, wanted) }
  diagram = @hold(answer, facts)
  prove question == Question(operation, @held.node(a), @held.node(b))
  diagram
}

fn facts_of_result(
  operation: Operation,
  a: Facts,
  b: Facts,
  operands: ProofOnly<(Family, Family)>,
) -> Facts {
  spec is_ready = operands.0.is_reduced()
    and operands.1.is_reduced()
    and a.describe(operands.0)
    and b.describe(operands.1)
  claim if is_ready { result.describe(combined(operation, operands.0, operands.1)) }

  proof if is_ready {
    (first, second) = operands
    end = max(a.item_end, b.item_end)
    first.ends_before_later(a.item_end, end)
    second.ends_before_later(b.item_end, end)
    families.combining_keeps_ends(:union, first, second, end)
    families.combining_keeps_ends(:difference, first, second, a.item_end)
    families.combining_is_reduced(:intersection, first, second)
    if a.is_cover and b.is_cover { families.covers_intersect(first, second) }
  }

  match operation {
    :union => Facts { item_end: max(a.item_end, b.item_end) }
    :intersection => Facts {
      item_end: min(a.item_end, b.item_end),
      is_cover: a.is_cover and b.is_cover,
    }
    :difference => Facts { item_end: a.item_end }
  }
}

inline fn Pool.follow_stem(edit self, operation: Operation, a: NodeId, b: NodeId) -> NodeId
    fails Full {
  spec before = old self
  spec is_ready = before.is_valid() and before.can_split(a, b)
  spec wanted = before.result_at(operation, a, b)
  claim if is_ready and fails { @has_given_up(before) and before.overflows_with(wanted) }
  claim if is_ready and succeeds { @is_back(before) and @is_node_for(result, wanted) }

  var answer = @descend_stem(operation, a, b)
  while @stem.size > 0 {
    invariant if is_ready {
      @is_on_stem(before)
        and answer < @list().size
        and leads_up_to(@stem_view(), @family_at(answer), wanted)
    }

    spec steps = @stem_view()
    step = @stem.pop() else panic("the stem isn't empty")
    prove if is_ready {
      @stem_view() == steps[..steps.size - 1] and step.view(@list()) == steps[steps.size - 1]
    }

    (low, high) = if step.is_high_obvious { (answer, step.obvious) } else { (step.obvious, answer) }
    spec above = joined(step.item, @family_at(low), @family_at(high))
    proof if is_ready {
      stem_is_in(@stem_view(), above, wanted)
      @is_step_toward(before, above, wanted)
    }

    answer = @make(step.item, low, high)
  }

  answer
}

// Pushes the steps of the stem, and returns the answer to the question at its end.
inline fn Pool.descend_stem(edit self, operation: Operation, a: NodeId, b: NodeId) -> NodeId
    fails Full {
  spec before = old self
  spec is_ready = before.is_valid() and before.can_split(a, b)
  spec wanted = before.result_at(operation, a, b)
  claim if is_ready and fails { @has_given_up(before) and before.overflows_with(wanted) }
  claim if is_ready and succeeds {
    @is_on_stem(before)
      and result < @list().size
      and leads_up_to(@stem_view(), @family_at(result), wanted)
  }

  var left = a, right = b
  while @stem.size < max_stem_steps {
    invariant if is_ready {
      @is_on_stem(before)
        and @can_split(left, right)
        and leads_up_to(@stem_view(), @result_at(operation, left, right), wanted)
    }

    // A stem's nodes were mostly made together, so the next ones are just before these.
    @stored.nodes.prefetch(Int(min(left, right)) - 8)
    spec steps = @stem_view()
    Halves { item, lows, highs } = @halves(left, right, proof_only(operation))
    if @obvious_answer(operation, highs.0, highs.1) is some(obvious) {
      @stem.push(StemStep { item, obvious, is_high_obvious: true })
      (left, right) = lows
    } else if @obvious_answer(operation, lows.0, lows.1) is some(obvious) {
      @stem.push(StemStep { item, obvious, is_high_obvious: false })
      (left, right) = highs
    } else {
      break
    }

    prove if is_ready {
      @stem_view()[..steps.size] == steps
        and leads_up_to(@stem_view(), @result_at(operation, left, right), wanted)
    }

    if @obvious_answer(operation, left, right) is some(answer) {
      @work.results_computed += @stem.size
      return answer
    }
  }

  @work.results_computed += @stem.size
  spec rest = @result_at(operation, left, right)
  proof if is_ready {
    stem_is_in(@stem_view(), rest, wanted)
    @is_step_toward(before, rest, wanted)
  }

  @work_out(operation, left, right)
}

// Answers a question, and remembers the results on the way.
inline fn Pool.work_out(edit self, operation: Operation, a: NodeId, b: NodeId) -> NodeId
    fails Full {
  spec before = old self
  spec is_ready = before.is_on_stem(before) and before.is_held(a) and before.is_held(b)
  spec wanted = before.result_at(operation, a, b)
  claim if is_ready and fails { @has_given_up(before) and before.overflows_with(wanted) }
  claim if is_ready and succeeds {
    @is_on_stem(before) and @stem_view() == before.stem_view() and @is_node_for(result, wanted)
  }

  computed_before = @work.results_computed
  var answer = @descend(operation, (a, b), proof_only(wanted))
  while @splits.last() is some(split) {
    invariant if is_ready {
      @is_working(before) and @awaits_node(operation, answer, wanted)
    }

    if split.has_low {
      proof if is_ready { @is_splitting_toward(before, operation, answer, wanted) }
      entry = @close_split(operation, answer, computed_before, proof_only(wanted))
      @remember(entry.question, entry.answer)
      answer = entry.answer
    } else {
      highs = @turn_to_highs(answer, proof_only(operation), proof_only(wanted))
      answer = @descend(operation, highs, proof_only(wanted))
    }
  }

  proof unfold awaits(operation, @splits_view(), @unfinished_view(), @family_at(answer), wanted)
  answer
}

// Splits a question, and then its first half, and so on until one has a known answer, which it
// returns.
inline fn Pool.descend(
  edit self,
  operation: Operation,
  operands: (NodeId, NodeId),
  wanted: ProofOnly<Family>,
) -> NodeId {
  spec before = old self
  spec is_ready = before.is_working(before) and before.awaits_result(operation, operands, wanted)
  claim if is_ready {
    @is_working(before) and @awaits_node(operation, result, wanted)
  }

  var left = operands.0, right = operands.1
  loop {
    invariant if is_ready {
      @is_working(before) and @awaits_result(operation, (left, right), wanted)
    }

    if @obvious_answer(operation, left, right) is some(answer) { return answer }
    if @recall(operation, left, right) is some(answer) { return answer }

    halves = @halves(left, right, proof_only(operation))
    @open_split((left, right), halves, proof_only(operation), wanted)

    // This loads while the first half is worked out.
    @memo.prefetch(Question(operation, halves.highs.0, halves.highs.1))
    (left, right) = halves.lows
  }
}

// Puts a question on the stack, to wait for the answer to its first half. A check shares this
// function, `turn_to_highs` and `close_split`.
inline fn Pool.open_split(
  edit self,
  operands: (NodeId, NodeId),
  halves: Halves,
  operation: ProofOnly<Operation>,
  wanted: ProofOnly<Family>,
) {
  spec before = old self
  spec views = before.splits_view()
  spec is_ready = before.is_working(before)
    and before.awaits_result(operation, operands, wanted)
    and before.are_halves(halves, operation, before.result_at(operation, operands.0, operands.1))
  claim if is_ready {
    @is_working(before) and @awaits_result(operation, halves.lows, wanted)
  }

  claim @splits_view().size == views.size + 1
    and @splits_view()[..views.size] == views
    and @splits_view()[views.size].highs == (@family_at(halves.highs.0), @family_at(halves.highs.1))

  @work.results_computed += 1
  @splits.push(Split { operands, item: halves.item, highs: halves.highs, has_low: false })
  proof if is_ready {
    prove @splits_view()[..views.size] == views
      and @splits_view()[views.size].result(operation)
        == @result_at(operation, operands.0, operands.1)
  }
}

// Sets aside the answer to the top split's first half, and returns the operands of its second.
inline fn Pool.turn_to_highs(
  edit self,
  low: NodeId,
  operation: ProofOnly<Operation>,
  wanted: ProofOnly<Family>,
) -> (NodeId, NodeId) {
  spec before = old self
  spec views = before.splits_view()
  spec lows = before.unfinished_view()
  spec is_ready = before.is_working(before)
    and before.awaits_node(operation, low, wanted)
    and views.size > 0
    and not views[views.size - 1].has_low
  claim if is_ready {
    @is_working(before) and @awaits_result(operation, result, wanted)
  }

  claim if is_ready {
    top = views[views.size - 1]
    @splits_view() == views.with_item_at(views.size - 1, SplitView { ..top, has_low: true })
      and top.highs == (@family_at(result.0), @family_at(result.1))
  }

  @set_aside(low)
  @splits[@splits.size - 1].has_low = true
  highs = @splits[@splits.size - 1].highs
  proof if is_ready {
    prove @splits_view()[..views.size - 1] == views[..views.size - 1]
      and @unfinished_view()[..lows.size] == lows
    unfold awaits(
      operation,
      @splits_view(),
      @unfinished_view(),
      @result_at(operation, highs.0, highs.1),
      wanted,
    )
  }

  highs
}

// Takes the top split off the stack, given the answer to its second half, and returns its question
// and answer. The pool had computed `computed_before` results when the first split was opened.
inline fn Pool.close_split(
  edit self,
  operation: Operation,
  high: NodeId,
  computed_before: Int,
  wanted: ProofOnly<Family>,
) -> memo.Entry fails Full {
  spec before = old self
  spec views = before.splits_view()
  spec lows = before.unfinished_view()
  spec is_ready = before.is_working(before)
    and before.awaits_node(operation, high, wanted)
    and views.size > 0
    and views[views.size - 1].has_low
  claim if is_ready and fails { @has_given_up(before) and before.overflows_with(wanted) }
  claim if is_ready and succeeds {
    @is_working(before)
      and @awaits_node(operation, result.answer, wanted)
      and result.is_right(@list())
      and @splits_view() == views[..views.size - 1]
  }

  split = @splits[@splits.size - 1]
  spec top = views[views.size - 1]
  proof if is_ready {
    unfold awaits(operation, views, lows, @family_at(high), wanted)
  }

  low = @take_unfinished()
  proof if is_ready {
    prove @unfinished_view() == lows[..lows.size - 1] and @family_at(low) == lows[lows.size - 1]
    splits_are_in(
      operation,
      views[..views.size - 1],
      @unfinished_view(),
      top.result(operation),
      wanted,
    )
    @is_step_toward(before, top.result(operation), wanted)
  }

  answer = @join(split, low, high)
  prove if is_ready { @is_node_for(answer, top.result(operation)) }

  // An operation can have far more results than the pool has nodes. If they kept pushing each other
  // out of the memo, it would take exponential time.
  @expect_results(@work.results_computed - computed_before)

  // A sweep may have renumbered the split since it was read.
  finished = @splits.pop() else panic("the split is still on the stack")
  proof if is_ready {
    prove finished.view(@list()) == top and @splits_view() == views[..views.size - 1]
    @answers_question(operation, finished.operands.0, finished.operands.1, answer)
  }

  memo.Entry { question: Question(operation, finished.operands.0, finished.operands.1), answer }
}

// The operands have to differ.
inline fn Pool.recall(edit self, operation: Operation, a: NodeId, b: NodeId) -> NodeId? {
  claim @work.has_only_reused(old @work)
  claim if @outcomes.answers.has(Question(operation, a, b)) { result is not none }
  claim if @is_sound() and a != b and result is some(answer) {
    @is_node_for(answer, @result_at(operation, a, b))
  }

  question = Question(operation, a, b)
  answer = try (@memo.recall(question) else @outcomes.recall(question))
  @work.results_reused += 1
  proof if @is_sound() and a != b { @answers_question(operation, a, b, answer) }

  answer
}

// The memo grows with the pool, but only if there are results to fill it.
inline fn Pool.remember(edit self, question: Question, answer: NodeId) {
  claim if (old self).is_sound() and memo.Entry { question, answer }.is_right(@list()) {
    is_memo_right(@memo.entries.all(), @list())
  }

  @expect_results(min(@stored.size(), 2 * @memo.arrivals))
  @memo.remember(question, answer)
}

inline fn Pool.expect_results(edit self, count: Int) {
  claim if (old self).is_sound() { is_memo_right(@memo.entries.all(), @list()) }

  @memo.expect_results(count)
}

// Joins the answers to a question's halves. That often gives one of its operands, whose node is
// quicker to compare with than the table is to search.
inline fn Pool.join(edit self, split: Split, low: NodeId, high: NodeId) -> NodeId fails Full {
  spec before = old self
  spec is_ready = before.can_join(split.item, low, high)
  claim if is_ready and fails {
    @has_given_up(before)
      and before.overflows_with(joined(split.item, before.family_at(low), before.family_at(high)))
  }

  claim if is_ready and succeeds {
    @keeps(before)
      and @is_node_for(result, joined(split.item, before.family_at(low), before.family_at(high)))
  }

  node = Node { item: split.item, low, high }
  (first, second) = split.operands
  if @stored.nodes.at(first) == node { return first }
  if @stored.nodes.at(second) == node { return second }
  @make(split.item, low, high)
}

inline fn Pool.obvious_answer(self, operation: Operation, a: NodeId, b: NodeId) -> NodeId? {
  claim if result is some(answer) {
    answer == a or answer == b or (operation is :difference and answer == nodes.empty)
  } else {
    a != b and min(a, b) != nodes.empty
  }

  claim if @is_sound() and max(a, b) < @list().size and result is some(answer) {
    @family_at(answer) == @result_at(operation, a, b)
  }

  proof if @is_sound() and max(a, b) < @list().size {
    @can_swap(operation, a, b)
    unfold combined(operation, @family_at(a), @family_at(b))
  }

  if a == b {
    return if operation is :difference { nodes.empty } else { a }
  }

  if min(a, b) != nodes.empty { return none }

  match operation {
    :union => max(a, b)
    :intersection => nodes.empty
    :difference => a
  }
}

// For each of two families, the sets that lack the first item of either, and what's left of those
// that have it.
data Halves { item: u32, lows: (NodeId, NodeId), highs: (NodeId, NodeId) }

inline fn Pool.halves(self, a: NodeId, b: NodeId, operation: ProofOnly<Operation>) -> Halves {
  spec is_ready = @is_sound() and @can_split(a, b)
  claim if is_ready { @are_halves(result, operation, @result_at(operation, a, b)) }

  proof if is_ready {
    // A sweep keeps the halves, since they're parts of the operands.
    @holds_children(a)
    @holds_children(b)
    node_is_split(@list(), a)
    node_is_split(@list(), b)
    families.combining_divides(operation, @family_at(a), @family_at(b))
  }

  (left, right) = (@stored.nodes.at(a), @stored.nodes.at(b))
  if left.item < right.item {
    Halves { item: left.item, lows: (left.low, b), highs: (left.high, nodes.empty) }
  } else if right.item < left.item {
    Halves { item: right.item, lows: (a, right.low), highs: (nodes.empty, right.high) }
  } else {
    Halves { item: left.item, lows: (left.low, right.low), highs: (left.high, right.high) }
  }
}
