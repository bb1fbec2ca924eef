// Works out unions and intersections. It keeps its own stack, since a diagram can be as deep as the
// pool is large.

part of zdd

// Beyond this many steps, a stem is likely enough to meet a remembered result to look for one.
const max_stem_steps = 256

// Even a pool with few nodes keeps the results of this many calls.
const min_outcomes = 64

// An operation's *stem* is the path from its first question, for as long as each split leaves at
// most one half whose answer isn't obvious. No question on it can come up twice in the operation,
// so those after the first aren't remembered.
data StemStep { item: u32, obvious: NodeId, is_high_obvious: Bool }

// A question that has been split on its first item. The half without that item is answered first.
data Split {
  question: Question,
  item: u32,
  highs: (NodeId, NodeId),

  // If this is true, the answer to the first half is in the pool's `unfinished`.
  has_low: Bool,
}

fn Split.renumbered(self, live: Reached) -> Split {
  claim result.item == @item and result.has_low == @has_low
  claim result.question.first == live.new_id(@question.first)
    and result.question.second == live.new_id(@question.second)
  claim result.highs.0 == live.new_id(@highs.0) and result.highs.1 == live.new_id(@highs.1)

  Split {
    ..self,
    question: @question.renumbered(live),
    highs: (live.rank(@highs.0), live.rank(@highs.1)),
  }
}

inline fn Pool.combine(edit self, operation: Operation, a: Diagram, b: Diagram) -> Diagram
    fails Full {
  (left, right) = (@held.node_of(a), @held.node_of(b))
  facts = facts_of_result(operation, @facts_of(a), @facts_of(b))
  known = obvious_answer(operation, left, right) else @recall(Question(operation, left, right))
  if known is some(answer) { return @hold(answer, facts) }

  made_before = @work.nodes_made
  narrowed = if operation is :intersection { @narrow_either(a, b) } else { none }
  answer = narrowed else @follow_stem(operation, left, right)

  // A sweep may have moved the operands.
  question = Question(operation, @held.node_of(a), @held.node_of(b))

  // Calls that make no node could go on for ever, so only so many of those are kept for certain.
  if @work.nodes_made > made_before or @outcomes.answers.size < max(@stored.size(), min_outcomes) {
    @outcomes.remember(question, answer)
  } else {
    @remember(question, answer)
  }

  @hold(answer, facts)
}

fn facts_of_result(operation: Operation, a: Facts, b: Facts) -> Facts {
  match operation {
    :union => Facts { item_end: max(a.item_end, b.item_end) }
    :intersection => Facts {
      item_end: min(a.item_end, b.item_end),
      is_cover: a.is_cover and b.is_cover,
    }
  }
}

inline fn Pool.follow_stem(edit self, operation: Operation, a: NodeId, b: NodeId) -> NodeId
    fails Full {
  var answer = @descend_stem(operation, a, b)
  while @stem.pop() is some(step) {
    (low, high) = if step.is_high_obvious { (answer, step.obvious) } else { (step.obvious, answer) }
    answer = @make(step.item, low, high)
  }

  answer
}

// Pushes the steps of the stem, and returns the answer to the question at its end.
inline fn Pool.descend_stem(edit self, operation: Operation, a: NodeId, b: NodeId) -> NodeId
    fails Full {
  var left = a, right = b
  while @stem.size < max_stem_steps {
    // A stem's nodes were mostly made together, so the next ones are just before these.
    @stored.nodes.prefetch(Int(min(left, right)) - 8)
    Halves { item, lows, highs } = @halves(left, right)
    if obvious_answer(operation, highs.0, highs.1) is some(obvious) {
      @stem.push(StemStep { item, obvious, is_high_obvious: true })
      (left, right) = lows
    } else if obvious_answer(operation, lows.0, lows.1) is some(obvious) {
      @stem.push(StemStep { item, obvious, is_high_obvious: false })
      (left, right) = highs
    } else {
      break
    }

    if obvious_answer(operation, left, right) is some(answer) {
      @work.results_computed += @stem.size
      return answer
    }
  }

  @work.results_computed += @stem.size
  @work_out(operation, left, right)
}

// Answers a question, and remembers each result on the way.
inline fn Pool.work_out(edit self, operation: Operation, a: NodeId, b: NodeId) -> NodeId
    fails Full {
  computed_before = @work.results_computed
  var answer = @descend(operation, a, b)
  while @splits.last() is some(split) {
    if split.has_low {
      low = @take_unfinished()
      answer = @join(split, low, answer)

      // An operation can have far more results than the pool has nodes. If they kept pushing each
      // other out of the memo, it would take exponential time.
      @memo.expect_results(@work.results_computed - computed_before)

      // A sweep may have renumbered the split since it was read.
      joined = @splits.pop() else panic("the split is still on the stack")
      @remember(joined.question, answer)
    } else {
      @set_aside(answer)
      @splits[@splits.size - 1].has_low = true
      answer = @descend(operation, split.highs.0, split.highs.1)
    }
  }

  answer
}

// Splits a question, and then its first half, and so on until one has a known answer, which it
// returns.
inline fn Pool.descend(edit self, operation: Operation, a: NodeId, b: NodeId) -> NodeId {
  var left = a, right = b
  loop {
    if obvious_answer(operation, left, right) is some(answer) { return answer }

    question = Question(operation, left, right)
    if @recall(question) is some(answer) { return answer }

    @work.results_computed += 1
    Halves { item, lows, highs } = @halves(left, right)
    @splits.push(Split { question, item, highs, has_low: false })
    (left, right) = lows
  }
}

inline fn Pool.recall(edit self, question: Question) -> NodeId? {
  answer = try (@memo.recall(question) else @outcomes.recall(question))
  @work.results_reused += 1
  answer
}

// The memo grows with the pool, but only if there are results to fill it.
inline fn Pool.remember(edit self, question: Question, answer: NodeId) {
  @memo.expect_results(min(@stored.size(), 2 * @memo.arrivals))
  @memo.remember(question, answer)
}

// Joins the answers to a question's halves. That often gives one of its operands, whose node is
// quicker to compare with than the table is to search.
inline fn Pool.join(edit self, split: Split, low: NodeId, high: NodeId) -> NodeId fails Full {
  node = Node { item: split.item, low, high }
  Question { first, second } = split.question
  if @stored.nodes.at(first) == node { return first }
  if @stored.nodes.at(second) == node { return second }
  @make(split.item, low, high)
}

fn obvious_answer(operation: Operation, a: NodeId, b: NodeId) -> NodeId? {
  if a == b { return a }
  if min(a, b) != nodes.empty { return none }

  match operation {
    :union => max(a, b)
    :intersection => nodes.empty
  }
}

// For each of two families, the sets that lack the first item of either, and what's left of those
// that have it.
data Halves { item: u32, lows: (NodeId, NodeId), highs: (NodeId, NodeId) }

inline fn Pool.halves(self, a: NodeId, b: NodeId) -> Halves {
  (left, right) = (@stored.nodes.at(a), @stored.nodes.at(b))
  if left.item < right.item {
    Halves { item: left.item, lows: (left.low, b), highs: (left.high, nodes.empty) }
  } else if right.item < left.item {
    Halves { item: right.item, lows: (a, right.low), highs: (nodes.empty, right.high) }
  } else {
    Halves { item: left.item, lows: (left.low, right.low), highs: (left.high, right.high) }
  }
}
