// Intersects a family with an exactly-one constraint, without a stack or a table of results.
//
// A node of the family can only meet the constraint in two states: the rest of a set has to have
// one choice, or it has to have none. So a pass down the list marks the states that each node is
// wanted in, and a pass back up works out its answers. Below the last choice they're obvious.

import masks
import ./answers { Answers }
import ./nodes {
  Node, NodeId, NodeList, Row, each_lane, group_size, min_vector_lanes, terminal_count,
}
import ./reach { Marks, Reached, marked_in }
import ./table { NodeTable }
import ./wanted { Choices, Wanted, wants_none, wants_one }

// The nodes of a result, which aren't stored yet, and might turn out to be duplicates.
pub type Draft {
  // After the terminals, these are in order, as if they were added to the end of the list.
  pub readonly nodes: NodeList = NodeList.new(),

  // The id that the first one would get. A child with a smaller id is stored.
  pub readonly first_id: Size = terminal_count,

  pub readonly root: NodeId = nodes.empty,

  // The stored nodes that it uses which aren't the family's, and may have been dead.
  pub readonly revived: List<NodeId> = [],

  // The positions of its nodes whose children are both stored. Only those could be in the backlog.
  pub readonly doubtful: List<u32> = [],

  // How many pairs of a node and a state were answered.
  pub readonly result_count: Int = 0,

  // While it's being written, the list is longer than this.
  end: Size = terminal_count,

  answers: Answers = Answers.new(),
}

pub fn Draft.new() -> Draft { Draft {} }

pub inline fn Draft.size(self) -> Int { @nodes.end() - terminal_count }

// Drafts the sets under `root` that have exactly one of the choices. Returns false if it's the
// wrong tool for this family.
pub fn Draft.narrow(
  edit self,
  stored: NodeTable,
  root: NodeId,
  choices: Choices,
  edit marks: Marks,
) -> Bool {
  list = stored.nodes
  found = wanted.mark(list, root, stored.whole_from(root), choices, edit marks) else return false
  max_size = 2 * found.node_count
  if list.end() + max_size >= u32.max_value() {
    marks.fill(0)
    return false
  }

  @first_id = list.end()
  @result_count = 0
  lowest_group = found.groups.last() else return true

  @end = terminal_count
  if not list.is_narrow() or list.end() + max_size > nodes.max_narrow_id { @nodes.widen() }
  @answers.cover(lowest_group, root / group_size)
  @answer_groups(stored, found, choices, edit marks)
  true
}

simd fn Draft.answer_groups(
  edit self,
  stored: NodeTable,
  found: Wanted,
  choices: Choices,
  edit marks: [u8],
) {
  // Each node from `copied_from` until `copied_end` has had one answer, which was a new node. So
  // those answers are all the same distance from their nodes.
  var root: NodeId = 0, copied_from = 0, copied_end = 0
  for group in reverse found.groups {
    first = group * group_size
    root = NodeId(first + marked_in(marks, group).bit_width() - 1)
    if @nodes.end() <= @end + 2 * group_size { @nodes.grow_by(3 * group_size) }
    if first != copied_end { copied_from = first }

    // Before the first choice, the nodes above those that were copied are simply copied too.
    is_early = first >= found.early_from and marked_in(marks, group) == u64.max_value()
    end_before = @end
    if is_early and @nodes.is_narrow() and stored.nodes.has_children_from(group, copied_from) {
      @copy_group(stored.nodes, group)
    } else {
      @answer_group(stored, group, choices, marks)
    }

    if is_early and @end == end_before + group_size { copied_end = first + group_size }
    marks.chunk(group, group_size).fill(0)
  }

  @nodes.truncate(@end)
  @root = @answers.get(wants_one, root)
  for group in found.groups {
    @answers.clear(wants_one, group)
    if group * group_size < found.early_from { @answers.clear(wants_none, group) }
  }
}

inline fn Draft.copy_group(edit self, list: NodeList, group: Size) {
  first = group * group_size
  first_answer = u32(@first_id + @end - terminal_count)
  @nodes.set_block(@end, list.shifted(group, Int(first_answer) - first))
  @answers.set_consecutive(group, first_answer)
  @end += group_size
  @result_count += group_size
}

// While it can, it takes all the nodes with one item together, since those can't be each other's
// children.
inline fn Draft.answer_group(
  edit self,
  stored: NodeTable,
  group: Size,
  choices: Choices,
  marks: [u8],
) {
  bytes = marks.chunk(group, group_size)
  with_one = masks.bitmask_x64(lane => (bytes[lane] & wants_one) != 0)
  with_none = masks.bitmask_x64(lane => (bytes[lane] & wants_none) != 0)
  @result_count += with_one.count_ones() + with_none.count_ones()

  var waiting = with_one | with_none
  while waiting != 0 and stored.nodes.is_plain(group) and @nodes.is_narrow() {
    item = stored.nodes.at(group * group_size + waiting.trailing_zeros()).item
    others = waiting & ~stored.nodes.lanes_with_item(group, item)
    same = waiting & (others -% 1) & ~others
    if same.count_ones() < min_vector_lanes { break }

    waiting ^= same
    is_choice = choices.has(item)
    @answer_lanes(stored, Lanes { group, bits: same & with_none, item, is_choice }, wants_none)
    @answer_lanes(stored, Lanes { group, bits: same & with_one, item, is_choice }, wants_one)
  }

  each_lane(group, waiting, id => {
    is_choice = choices.has(stored.nodes.at(id).item)
    if (marks[id] & wants_none) != 0 { @answer(stored, id, wants_none, is_choice) }
    if (marks[id] & wants_one) != 0 { @answer(stored, id, wants_one, is_choice) }
  })
}

// Some nodes of a plain group, which all have this item.
data Lanes { group: Size, bits: u64, item: u32, is_choice: Bool }

// A new node is seldom stored already, so it first assumes that none is.
inline fn Draft.answer_lanes(edit self, stored: NodeTable, lanes: Lanes, state: u8) {
  if lanes.bits == 0 or @accept(stored, @draft_quickly(stored.nodes, lanes, state)) { return }
  each_lane(lanes.group, lanes.bits, id => @answer(stored, id, state, lanes.is_choice))
}

// Writes nodes after `end`, and returns their end. Only the lookups and the new nodes take a step
// for each lane, and the rest is done for the whole group with vectors.
inline fn Draft.draft_quickly(edit self, list: NodeList, lanes: Lanes, state: u8) -> Size {
  is_choice = lanes.is_choice
  first = NodeId(lanes.group * group_size)
  (old_lows, old_highs) = list.children_in(lanes.group)
  lows = @answers.get_row(state, old_lows, lanes.bits)
  var highs: Row = [nodes.empty; group_size]
  if not is_choice or state == wants_one {
    highs = @answers.get_row(if is_choice { wants_none } else { state }, old_highs, lanes.bits)
  }

  var row: Row = [0; group_size]
  for lane in 0..group_size {
    row[lane] = if highs[lane] == nodes.empty { lows[lane] } else { first | u32(lane) }
  }

  has_high = masks.bitmask_x64(lane => highs[lane] != nodes.empty)
  differs = masks.bitmask_x64(
    lane => ((lows[lane] ^ old_lows[lane]) | (highs[lane] ^ old_highs[lane])) != 0
  )
  id_offset = u32(@first_id - terminal_count)
  var end = u32(@end)
  each_lane(0, lanes.bits & has_high & differs, lane => {
    @nodes.narrow_set(end, Node { item: lanes.item, low: lows[lane], high: highs[lane] })
    row[lane] = end + id_offset
    end += 1
  })

  @answers.set_row(state, lanes.group, lanes.bits, row)
  end
}

// Keeps the nodes up to `end`, unless one of them is found to be stored.
inline fn Draft.accept(edit self, stored: NodeTable, end: Size) -> Bool {
  doubtful_before = @doubtful.size
  if @nodes.has_node_below(@end, end, @first_id) {
    for at in @end..end {
      node = @nodes.narrow_at(at)
      if node.earliest_id() > @first_id { continue }
      if stored.find_indexed(node) is not none {
        @doubtful.truncate(doubtful_before)
        return false
      }

      @doubtful.push(u32(at))
    }
  }

  @end = end
  true
}

inline fn Draft.answer(edit self, stored: NodeTable, id: NodeId, state: u8, is_choice: Bool) {
  before = stored.nodes.at(id)
  node = @answers.node_for(before, state, is_choice)
  answer = if node.high == nodes.empty {
    node.low
  } else if node == before {
    id
  } else {
    @make(stored, node)
  }

  @answers.set(state, id, answer)
}

fn Draft.make(edit self, stored: NodeTable, node: Node) -> NodeId {
  if node.earliest_id() <= @first_id {
    if stored.find_indexed(node) is some(found) {
      @revived.push(found)
      return found
    }

    @doubtful.push(u32(@end))
  }

  @nodes.set(@end, node)
  @end += 1
  NodeId(@first_id + @end - 1 - terminal_count)
}

// Follows the stored nodes to where a sweep has moved them, and closes the gap after the list.
pub simd fn Draft.renumber(edit self, live: Reached) {
  shift = u32(max(@first_id - live.size, 0))
  for group in 0..@nodes.end().ceil_div(group_size) {
    first = group * group_size
    if group > 0 and @nodes.has_children_from(group, @first_id) {
      @nodes.set_block(first, @nodes.shifted(group, -Int(shift)))
      continue
    }

    for at in max(first, terminal_count)..min(first + group_size, @nodes.end()) {
      Node { item, low, high } = @nodes.at(at)
      @nodes.set(at, Node { item, low: @moved(low, live, shift), high: @moved(high, live, shift) })
    }
  }

  for edit id in @revived { id = live.rank(id) }
  @root = @moved(@root, live, shift)
  @first_id -= shift
}

inline fn Draft.moved(self, id: NodeId, live: Reached, shift: u32) -> NodeId {
  if id < @first_id { live.rank(id) } else { id - shift }
}

pub fn Draft.clear(edit self) {
  @nodes.truncate(terminal_count)
  @revived.clear()
  @doubtful.clear()
  @root = nodes.empty
}
