// Remembers the results of unions, intersections and differences. A result doesn't keep its nodes
// alive, and a newer one may take its slot.

import bitset { BitSet }
import ./families { Operation, combined, extends, family }
import ./hashing { mix }
import ./nodes { Node, NodeId, is_well_formed }
import ./reach { Reached }

part entries

// Unions and intersections are commutative, so the order of the operands is free to say which one
// is meant. A union has the smaller id first, and an intersection has the larger.
pub data Question { first: NodeId, second: NodeId, is_difference: Bool = false }

// The operands have to differ.
pub fn Question.new(operation: Operation, a: NodeId, b: NodeId) -> Question {
  match operation {
    :union => Question { first: min(a, b), second: max(a, b) }
    :intersection => Question { first: max(a, b), second: min(a, b) }
    :difference => Question { first: a, second: b, is_difference: true }
  }
}

pub spec fn Question.operation(self) -> Operation {
  if @is_difference { :difference } else if @first < @second { :union } else { :intersection }
}

// A sweep keeps the nodes in order, so the operation stays the same.
pub inline fn Question.renumbered(self, live: Reached) -> Question {
  claim result.first == live.new_id(@first) and result.second == live.new_id(@second)
  claim result.is_difference == @is_difference

  Question { ..self, first: live.rank(@first), second: live.rank(@second) }
}

// A result is never given for the wrong operation, or for other operands.
pub proof fn questions_differ(one: Operation, other: Operation, ids: [NodeId; 4]) {
  require ids[0] != ids[1], ids[2] != ids[3]
  claim (Question(one, ids[0], ids[1]) == Question(other, ids[2], ids[3]))
    == (one == other
      and ((ids[0] == ids[2] and ids[1] == ids[3])
        or (one is not :difference and ids[0] == ids[3] and ids[1] == ids[2])))
}

pub data Entry { question: Question, answer: NodeId }

// Its three nodes are stored, and the answer's family is the operation's result on the others.
pub spec fn Entry.is_right(self, list: [Node]) -> Bool {
  opaque

  claim if result {
    max(max(@question.first, @question.second), @answer) < list.size
  }

  Question { first, second, .. } = @question
  max(max(first, second), @answer) < list.size
    and family(list, @answer)
      == combined(@question.operation(), family(list, first), family(list, second))
}

// Says if `after` is this result, with the ids that its nodes have after a sweep.
pub spec fn Entry.becomes(self, live: Reached, after: Entry) -> Bool {
  after.question.first == live.new_id(@question.first)
    and after.question.second == live.new_id(@question.second)
    and after.question.is_difference == @question.is_difference
    and after.answer == live.new_id(@answer)
}

pub proof fn Entry.ignores_later_nodes(self, after: [Node], before: [Node]) {
  require @is_right(before), extends(after, before)
  claim @is_right(after)
}

// A result that outlasts a sweep is still right, so none of its ids stands for a recycled node.
pub proof fn Entry.stays_right(self, live: Reached, before: [Node], after: [Node], moved: Entry) {
  require is_well_formed(before), live.is_closed(before), live.moves(before, after)
  require @is_right(before), names_only(self, live), @becomes(live, moved)
  claim moved.is_right(after)

  live.keeps_family(before, after, @question.first)
}

pub proof fn unused_is_right(list: [Node]) {
  require list.size > 0
  claim unused.is_right(list)
}

// No question has equal operands, so this matches none.
pub const unused = Entry {
  question: Question { first: nodes.empty, second: nodes.empty },
  answer: nodes.empty,
}

const min_size = 64

// How many slots a result that has to move may try.
const max_probes = 16

// A new result always takes its question's own slot.
pub type Memo {
  pub readonly entries: EntryList,

  // A sweep changes the questions' slots. So that the results don't push each other out, one that
  // finds a slot taken goes on to the next, and adds the slot that it passed to this set.
  passed: BitSet = BitSet.new(),

  // The results that the last sweep kept, and those that have been remembered since.
  pub readonly arrivals: Int = 0,

  // No question has a larger id, so one about a newer node needs no search.
  newest_operand: NodeId = nodes.empty,

  pub readonly max_size: Size,
}

pub fn Memo.new(max_size: Size) -> Memo {
  claim every entry in result.entries.all() { entry == unused }

  Memo { entries: EntryList.new(min_size), max_size }
}

pub inline fn Memo.recall(self, question: Question) -> NodeId? {
  claim if result is some(answer) { @entries.all().has(Entry { question, answer }) }

  var at = @slot_of(question)
  if max(question.first, question.second) > @newest_operand {
    // Its answer will be stored there.
    @entries.prefetch(at)
    return none
  }

  for _ in 0..max_probes {
    if @entries.answer_at(at, question) is some(answer) { return answer }
    if not @passed.has(at) { break }
    at = @slot_after(at)
  }

  none
}

pub inline fn Memo.prefetch(self, question: Question) { @entries.prefetch(@slot_of(question)) }

pub inline fn Memo.remember(edit self, question: Question, answer: NodeId) {
  claim every entry in @entries.all() {
    entry == Entry { question, answer } or (old @entries.all()).has(entry)
  }

  @entries.set(@slot_of(question), Entry { question, answer })
  @arrivals += 1
  @newest_operand = max(@newest_operand, max(question.first, question.second))
}

// Forgets each result that names a node which is about to be recycled.
pub fn Memo.purge(edit self, live: Reached) {
  claim @entries.size() == old @entries.size()
  claim every entry in @entries.all() { entry == unused or names_only(entry, live) }
  claim every at, entry in old @entries.all() {
    @entries.all()[at] == if names_only(entry, live) { entry } else { unused }
  }

  for at in 0..@entries.size() {
    invariant every other, before in old @entries.all() {
      @entries.all()[other] == if other >= at or names_only(before, live) { before } else { unused }
    }

    entry = @entries.at(at)
    question = entry.question
    if not (live.has(question.first) and live.has(question.second) and live.has(entry.answer)) {
      @entries.set(at, unused)
    }
  }
}

pub spec fn names_only(entry: Entry, live: Reached) -> Bool {
  live.is_live(entry.question.first)
    and live.is_live(entry.question.second)
    and live.is_live(entry.answer)
}

// Follows the nodes to where a sweep has moved them. It has to come after `purge`.
pub simd fn Memo.renumber(edit self, live: Reached) {
  claim every entry in @entries.all() {
    entry == unused
      or any source in old @entries.all() { source != unused and source.becomes(live, entry) }
  }

  var moving = EntryList.new(0)
  for at in 0..@entries.size() {
    invariant every other, before in old @entries.all() {
      @entries.all()[other] == if other >= at { before } else { unused }
    }

    invariant every moved in moving.all() {
      any source in old @entries.all() { source != unused and source.becomes(live, moved) }
    }

    entry = @entries.at(at)
    if entry == unused { continue }

    question = entry.question.renumbered(live)
    moving.push(Entry { question, answer: live.rank(entry.answer) })
    @entries.set(at, unused)
  }

  @settle(moving)
  @arrivals = moving.size()
  @newest_operand = NodeId(live.size_before(@newest_operand + 1) - 1)
}

// Grows a step if it's too small for this many results, and has room to. A last step that's
// less than a doubling may lose some.
pub inline fn Memo.expect_results(edit self, count: Int) {
  claim has_nothing_new(@entries.all(), old @entries.all())

  // Only its limit keeps it from growing, and it never passes that.
  claim @entries.size() >= min(count, @max_size) or @entries.size() >= 2 * old @entries.size()
  claim @entries.size() <= max(@max_size, old @entries.size())

  size = @entries.size()
  if size < min(count, @max_size) { @resize(min(size * 2, @max_size)) }
}

// Shrinks a step if it's far too large for this many results, which may lose some. Otherwise one
// hard operation would slow every later purge.
pub fn Memo.shrink_toward(edit self, count: Int) {
  claim has_nothing_new(@entries.all(), old @entries.all())

  size = @entries.size()
  if size > max(4 * count, min_size) { @resize(max(size / 2, min_size)) }
}

fn Memo.resize(edit self, size: Size) {
  claim has_nothing_new(@entries.all(), old @entries.all())

  before = replace(edit @entries, EntryList.new(size))
  @settle(before)
}

pub spec fn has_nothing_new(after: [Entry], before: [Entry]) -> Bool {
  every entry in after { entry == unused or before.has(entry) }
}

// Puts results into a table that's empty.
fn Memo.settle(edit self, moving: EntryList) {
  claim every entry in @entries.all() { moving.all().has(entry) or (old @entries.all()).has(entry) }

  @passed.clear()
  for source in 0..moving.size() {
    entry = moving.at(source)
    if entry == unused { continue }

    var at = @slot_of(entry.question)
    for _ in 1..max_probes {
      if @entries.at(at) == unused { break }
      @passed.add(at)
      at = @slot_after(at)
    }

    @entries.set(at, entry)
  }
}

fn Memo.slot_after(self, at: Int) -> Int {
  if at + 1 < @entries.size() { at + 1 } else { 0 }
}

// Scales the hash to the number of slots, which needn't be a power of two.
fn Memo.slot_of(self, question: Question) -> Int {
  operands = (u64(question.first) << 32) | u64(question.second)

  // A difference mustn't always take the slot of another operation on the same operands.
  code = mix(if question.is_difference { ~operands } else { operands })
  Int(code.mul_high(u64(@entries.size())))
}
