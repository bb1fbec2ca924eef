// Remembers the results of whole calls. The memo would let a newer result push one out, and since
// the fast paths remember nothing on their way, that whole call would have to be worked out again.

import ./memo { Question }
import ./nodes { NodeId }
import ./reach { Reached }

pub type Outcomes {
  pub readonly answers: Map<Question, NodeId> = Map(),

  // No question has a larger id, so one about a newer node needs no search.
  newest_operand: NodeId = nodes.empty,
}

pub fn Outcomes.new() -> Outcomes { Outcomes {} }

pub inline fn Outcomes.recall(self, question: Question) -> NodeId? {
  if max(question.first, question.second) > @newest_operand { return none }
  @answers.get(question)
}

pub inline fn Outcomes.remember(edit self, question: Question, answer: NodeId) {
  @answers[question] = answer
  @newest_operand = max(@newest_operand, max(question.first, question.second))
}

// Forgets each result that names a dead node, and follows the rest to where a sweep moves them.
pub fn Outcomes.sweep(edit self, live: Reached) {
  var kept = Outcomes {}
  for question, answer in @answers {
    if live.has(question.first) and live.has(question.second) and live.has(answer) {
      kept.remember(question.renumbered(live), live.rank(answer))
    }
  }

  self = kept
}
