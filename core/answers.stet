// For each node of a family that's being narrowed, its sets with one choice and those with none.

import ./nodes { Node, NodeId, Row, each_lane, group_size }
import ./wanted { wants_none, wants_one }

// They're stored so that 0 is right for a node below the last choice, which has no sets with one
// and keeps all with none. The lists are for the ids after `base`.
//
// Position 0 stands for all the earlier ids, and everything is 0 between uses.
pub type Answers {
  base: Size = 0,
  with_one: List<NodeId> = [],

  // Each is stored as its exclusive or with the node's own id.
  with_none: List<NodeId> = [],
}

pub fn Answers.new() -> Answers { Answers {} }

// Makes room for the answers in these groups.
pub fn Answers.cover(edit self, first_group: Size, last_group: Size) {
  @base = max(first_group * group_size - 1, 0)
  size = (last_group + 1) * group_size - @base
  @with_one.grow_to(size, 0)
  @with_none.grow_to(size, 0)
}

pub inline fn Answers.get(self, state: u8, id: NodeId) -> NodeId {
  at = max(id - @base, 0)
  if state == wants_one { @with_one[at] } else { @with_none[at] ^ id }
}

pub inline fn Answers.set(edit self, state: u8, id: NodeId, answer: NodeId) {
  at = id - @base
  if state == wants_one { @with_one[at] = answer } else { @with_none[at] = answer ^ id }
}

// Returns the answers for these lanes of a row of ids. The other lanes are junk.
pub inline fn Answers.get_row(self, state: u8, ids: Row, lanes: u64) -> Row {
  table: [NodeId] = if state == wants_one { @with_one } else { @with_none }
  base = u32(@base)
  var row: Row = [0; group_size]
  for lane in 0..group_size { row[lane] = max(ids[lane], base) - base }
  each_lane(0, lanes, lane => { row[lane] = table[row[lane]] })
  if state == wants_none {
    for lane in 0..group_size { row[lane] ^= ids[lane] }
  }

  row
}

pub inline fn Answers.set_row(edit self, state: u8, group: Size, lanes: u64, row: Row) {
  first = NodeId(group * group_size)
  edit table = if state == wants_one { @with_one } else { @with_none }
  edit places = table[first - @base..][..group_size]
  for lane in 0..group_size {
    stored = if state == wants_one { row[lane] } else { row[lane] ^ (first | u32(lane)) }
    places[lane] = if ((lanes >> lane) & 1) == 1 { stored } else { places[lane] }
  }
}

// Sets a group's answers for `wants_one` to the ids from `first_answer` on.
pub inline fn Answers.set_consecutive(edit self, group: Size, first_answer: NodeId) {
  require first_answer <= u32.max_value() - group_size

  for lane, edit answer in @with_one[group * group_size - @base..][..group_size] {
    answer = first_answer + u32(lane)
  }
}

pub inline fn Answers.clear(edit self, state: u8, group: Size) {
  edit table = if state == wants_one { @with_one } else { @with_none }
  table[group * group_size - @base..][..group_size].fill(0)
}

// Returns the node with its children's answers, whose high child may then be empty.
pub inline fn Answers.node_for(self, node: Node, state: u8, is_choice: Bool) -> Node {
  high = if not is_choice {
    @get(state, node.high)
  } else if state == wants_one {
    @get(wants_none, node.high)
  } else {
    nodes.empty
  }

  Node { item: node.item, low: @get(state, node.low), high }
}
