// Intersects a family with an exactly-one constraint, without a stack or a table of results.
//
// A node of the family can only meet the constraint in two states: the rest of a set has to have
// one choice, or it has to have none. So a pass down the list marks the states that each node is
// wanted in, and a pass back up works out its answers. Below the last choice they're obvious.

import masks
import ./nodes { Node, NodeId, NodeList, terminal_count }
import ./reach { Marks, Reached, cover_ids, group_size, marked_in }
import ./table { NodeTable }

// These are the bits of a node's mark.
const wants_one: u8 = 1
const wants_none: u8 = 2

// If the nodes are too far apart, the passes would spend their time on the gaps. So they may cover
// this many groups of ids, and some more for each node that they find.
const free_groups = 256
const groups_per_node = 8

// The nodes of a result, which aren't stored yet, and might turn out to be duplicates.
pub type Draft {
  // After the terminals, these are in order, as if they were added to the end of the list.
  pub readonly nodes: NodeList = NodeList.new(),

  // The id that the first one would get. A child with a smaller id is stored.
  pub readonly first_id: Size = terminal_count,

  pub readonly root: NodeId = nodes.empty,

  // The stored nodes that it uses which aren't the family's, and may have been dead.
  pub readonly revived: List<NodeId> = [],

  // The positions of its nodes whose children are both stored. Only those could be in the backlog.
  pub readonly doubtful: List<u32> = [],

  // How many pairs of a node and a state were answered.
  pub readonly result_count: Int = 0,

  // This is scratch space, with the answers for each id in a Span.
  answers: List<Answers> = [],
}

pub fn Draft.new() -> Draft { Draft {} }

pub inline fn Draft.size(self) -> Int { @nodes.end() - terminal_count }

// A node's sets that have no choice are in the low half, and those with one are in the high half.
// Below the last choice, that's just the node's id.
type Answers = u64

// For each item up to the last choice, 1 if it's a choice and otherwise 0.
type ChoiceFlags = List<u8>

// The ids from the root down to the lowest wanted node that isn't below the last choice.
data Span { floor: Size, root: NodeId, node_count: Size }

// Drafts the sets under `root` that have exactly one of the choices, which have to be in order.
// Returns false if it's the wrong tool for this family.
pub fn Draft.narrow(
  edit self,
  stored: NodeTable,
  root: NodeId,
  choices: [Int],
  edit marks: Marks,
) -> Bool {
  list = stored.nodes
  var flags = List.filled(choices[choices.size - 1] + 1, u8(0))
  for choice in choices { flags[choice] = 1 }

  cover_ids(edit marks, root + 1)
  span = mark_wanted(list, root, flags, edit marks) else return false
  max_size = 2 * span.node_count
  if list.end() + max_size >= u32.max_value() {
    marks.fill(0)
    return false
  }

  @first_id = list.end()
  @nodes.prepare(terminal_count + max_size + 1, list, list.end() + max_size)
  @answers.grow_to(root + 2 - span.floor, 0)
  @answer_wanted(stored, span, flags, edit marks)
  true
}

// Leaves marks only within the span that it returns.
simd fn mark_wanted(list: NodeList, root: NodeId, flags: ChoiceFlags, edit marks: [u8]) -> Span? {
  var span = Span { floor: root + 1, root, node_count: 0 }, lowest = root
  var group = Int(root / group_size)
  marks[root] = wants_one
  while group >= lowest / group_size {
    if root / group_size - group > free_groups + groups_per_node * span.node_count {
      marks[lowest..root + 1].fill(0)
      return none
    }

    first = group * group_size
    var waiting = marked_in(marks, group)
    while waiting != 0 {
      lane = 63 - waiting.leading_zeros()
      waiting ^= u64(1) << lane
      id = NodeId(first + lane)
      node = list.at(id)
      is_choice = flags.get(node.item) else continue

      // A terminal needs no mark, so the node stands in for it.
      low = if node.low < terminal_count { id } else { node.low }
      high = if node.high < terminal_count { id } else { node.high }
      wanted = marks[id]
      marks[low] |= wanted
      marks[high] |= if node.high < terminal_count { 0 } else { (wanted << (is_choice & 1)) & 3 }
      if max(node.low, node.high) >= first {
        waiting = marked_in(marks, group) & ((u64(1) << lane) - 1)
      }

      lowest = min(lowest, min(low, high))
      span.floor = id
      span.node_count += 1
    }

    group -= 1
  }

  marks[lowest..span.floor].fill(0)
  span
}

simd fn Draft.answer_wanted(
  edit self,
  stored: NodeTable,
  span: Span,
  flags: ChoiceFlags,
  edit marks: [u8],
) {
  // Position 0 of the answers stands for every id below the floor.
  below_floor = span.floor - 1
  id_offset = @first_id - terminal_count
  var end = terminal_count, result_count = 0
  for group in span.floor / group_size..=span.root / group_size {
    var waiting = marked_in(marks, group)
    if waiting == 0 { continue }

    while waiting != 0 {
      id = NodeId(group * group_size + waiting.trailing_zeros())
      waiting = masks.clear_first_set_bit(waiting)
      node = stored.nodes.at(id)
      is_choice = flags.get(node.item) else {
        @answers[id - below_floor] = id
        continue
      }

      lows = answers_of(@answers, below_floor, node.low)
      highs = answers_of(@answers, below_floor, node.high) <<% (32 * (is_choice & 1))
      var answers: Answers = 0
      for (wanted, shift) in [(wants_none, 0), (wants_one, 32)] {
        if (marks[id] & wanted) == 0 { continue }

        (low, high) = (u32.wrap(lows >> shift), u32.wrap(highs >> shift))
        is_same = (low == node.low) & (high == node.high)
        var is_new = (high != nodes.empty) & (not is_same)
        var answer = if high == nodes.empty {
          low
        } else if is_same {
          id
        } else {
          u32(end + id_offset)
        }

        if is_new & (max(low, high) < @first_id) {
          if stored.find_indexed(Node { item: node.item, low, high }) is some(found) {
            (answer, is_new) = (found, false)
            @revived.push(found)
          } else {
            @doubtful.push(u32(end))
          }
        }

        answers |= u64(answer) << shift

        // The node is written anyway, and only kept if it's needed, which saves a branch.
        @nodes.set(end, Node { item: node.item, low, high })
        end += Int(is_new)
        result_count += 1
      }

      @answers[id - below_floor] = answers
    }

    marks.chunk(group, group_size).fill(0)
  }

  @nodes.truncate(end)
  @root = u32(answers_of(@answers, below_floor, span.root) >> 32)
  @result_count = result_count
}

inline fn answers_of(answers: [Answers], below_floor: Int, id: NodeId) -> Answers {
  answers[max(id - below_floor, 0)] | if id > below_floor { 0 } else { u64(id) }
}

// Follows the stored nodes to where a sweep has moved them, and closes the gap after the list.
pub simd fn Draft.renumber(edit self, live: Reached) {
  shift = u32(max(@first_id - live.size, 0))
  for at in terminal_count..@nodes.end() {
    Node { item, low, high } = @nodes.at(at)
    @nodes.set(at, Node { item, low: @moved(low, live, shift), high: @moved(high, live, shift) })
  }

  for edit id in @revived { id = live.rank(id) }
  @root = @moved(@root, live, shift)
  @first_id -= shift
}

inline fn Draft.moved(self, id: NodeId, live: Reached, shift: u32) -> NodeId {
  if id < @first_id { live.rank(id) } else { id - shift }
}

pub fn Draft.clear(edit self) {
  @nodes.truncate(terminal_count)
  @revived.clear()
  @doubtful.clear()
  @root = nodes.empty
}
