// Remembers the results of whole calls. The memo would let a newer result push one out, and since
// the fast paths remember nothing on their way, that whole call would have to be worked out again.

import ./memo { Entry, Question, names_only }
import ./nodes { NodeId }
import ./reach { Reached }

pub type Outcomes {
  pub readonly answers: Map<Question, NodeId> = Map(),

  // No question has a larger id, so one about a newer node needs no search.
  newest_operand: NodeId = nodes.empty,
}
  claim every question, _ in @answers { max(question.first, question.second) <= @newest_operand }

pub fn Outcomes.new() -> Outcomes { Outcomes {} }

pub inline fn Outcomes.recall(self, question: Question) -> NodeId? {
  claim result == @answers.get(question)

  if max(question.first, question.second) > @newest_operand { return none }
  @answers.get(question)
}

pub inline fn Outcomes.remember(edit self, question: Question, answer: NodeId) {
  claim every other: Question {
    @answers.get(other) == if other == question { some(answer) } else { (old @answers).get(other) }
  }

  @answers[question] = answer
  @newest_operand = max(@newest_operand, max(question.first, question.second))
}

// Forgets each result that names a dead node, and follows the rest to where a sweep moves them.
pub fn Outcomes.sweep(edit self, live: Reached) {
  claim has_only_moved(@answers, old @answers, live)
  claim every question, answer in old @answers {
    if names_only(Entry { question, answer }, live) { has_moved(@answers, question, answer, live) }
  }

  var kept = Outcomes {}
  for question, answer in @answers {
    invariant has_only_moved(kept.answers, @answers, live)
    invariant every done, known in @answers {
      if not _rest.has(done) and names_only(Entry { question: done, answer: known }, live) {
        has_moved(kept.answers, done, known, live)
      }
    }

    if live.has(question.first) and live.has(question.second) and live.has(answer) {
      kept.remember(question.renumbered(live), live.rank(answer))
    }
  }

  self = kept
}

pub spec fn has_only_moved(
  after: Map<Question, NodeId>,
  before: Map<Question, NodeId>,
  live: Reached,
) -> Bool {
  every moved, moved_answer in after {
    any question, answer in before {
      source = Entry { question, answer }
      names_only(source, live)
        and source.becomes(live, Entry { question: moved, answer: moved_answer })
    }
  }
}

spec fn has_moved(
  after: Map<Question, NodeId>,
  question: Question,
  answer: NodeId,
  live: Reached,
) -> Bool {
  moved = Question {
    ..question,
    first: u32(live.new_id(question.first)),
    second: u32(live.new_id(question.second)),
  }

  after.get(moved) is some(found) and found == live.new_id(answer)
}
