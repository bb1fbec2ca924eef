// Works out unions and intersections. It keeps its own stack, since a diagram can be as deep as the
// pool is large.

part of zdd

// A question that has been split on its first item. The half without that item is answered first.
data Split {
  question: Question,
  item: u32,
  highs: (NodeId, NodeId),

  // If this is true, the answer to the first half is in the pool's `unfinished`.
  has_low: Bool,
}

fn Split.renumbered(self, live: Reached) -> Split {
  Split {
    ..self,
    question: @question.renumbered(live),
    highs: (live.rank(@highs.0), live.rank(@highs.1)),
  }
}

inline fn Pool.combine(edit self, operation: Operation, a: NodeId, b: NodeId) -> NodeId fails Full {
  computed_before = @work.results_computed
  var answer = @descend(operation, a, b)
  while @splits.last() is some(split) {
    if split.has_low {
      low = @take_unfinished()
      answer = @join(split, low, answer)

      // An operation can have far more results than the pool has nodes. If they kept pushing each
      // other out of the memo, it would take exponential time.
      @memo.expect_results(@work.results_computed - computed_before)

      // A sweep may have renumbered the split since it was read.
      joined = @splits.pop() else panic("the split is still on the stack")
      @memo.remember(joined.question, answer)
    } else {
      @unfinished.push(answer)
      @splits[@splits.size - 1].has_low = true
      answer = @descend(operation, split.highs.0, split.highs.1)
    }
  }

  answer
}

// Splits a question, and then its first half, and so on until one has a known answer, which it
// returns.
inline fn Pool.descend(edit self, operation: Operation, a: NodeId, b: NodeId) -> NodeId {
  var left = a, right = b
  loop {
    if obvious_answer(operation, left, right) is some(answer) { return answer }

    question = Question(operation, left, right)
    if @memo.recall(question) is some(answer) {
      @work.results_reused += 1
      return answer
    }

    @work.results_computed += 1
    item = min(@stored.nodes.at(left).item, @stored.nodes.at(right).item)
    (left_low, left_high) = @halves(left, item)
    (right_low, right_high) = @halves(right, item)
    @splits.push(Split { question, item, highs: (left_high, right_high), has_low: false })
    (left, right) = (left_low, right_low)
  }
}

// Joins the answers to a question's halves. That often gives one of its operands, whose node is
// quicker to compare with than the table is to search.
inline fn Pool.join(edit self, split: Split, low: NodeId, high: NodeId) -> NodeId fails Full {
  node = Node { item: split.item, low, high }
  Question { first, second } = split.question
  if @stored.nodes.at(first) == node { return first }
  if @stored.nodes.at(second) == node { return second }
  @make(split.item, low, high)
}

fn obvious_answer(operation: Operation, a: NodeId, b: NodeId) -> NodeId? {
  if a == b { return a }
  if min(a, b) != nodes.empty { return none }

  match operation {
    :union => max(a, b)
    :intersection => nodes.empty
  }
}

// Returns the sets that lack `item`, and what's left of those that have it. The family has no
// smaller item.
fn Pool.halves(self, id: NodeId, item: u32) -> (NodeId, NodeId) {
  node = @stored.nodes.at(id)
  if node.item == item { (node.low, node.high) } else { (id, nodes.empty) }
}
