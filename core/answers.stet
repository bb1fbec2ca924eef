// For each node of a family that's being narrowed, its sets with one choice and those with none.

import masks
import ./nodes { Node, NodeId, Row, group_size, take_lane }
import ./rules { Wants }

// They're stored so that 0 is right for a node below the last choice, which has no sets with one
// and keeps all with none. The lists are for the ids after `base`.
//
// Position 0 stands for all the earlier ids, and everything is 0 between uses.
pub type Answers {
  pub readonly base: Size = 0,
  with_one: List<NodeId> = [],

  // Each is stored as its exclusive or with the node's own id.
  with_none: List<NodeId> = [],
}

// No id is this large, nor is any that a position in the lists could stand for.
pub const beyond_ids = 1 << 58

// A node's answer until it's given another.
pub spec fn blank(wants: Wants, id: Int) -> Int {
  if wants is :one { 0 } else { id }
}

pub spec fn Answers.answer(self, wants: Wants, id: Int) -> Int {
  opaque

  claim if 0 <= id < 1 << 32 { 0 <= result < 1 << 32 }

  stored = (if wants is :one { @with_one } else { @with_none }).get(max(id - @base, 0)) else 0
  if stored == 0 {
    blank(wants, id)
  } else if wants is :one {
    stored
  } else {
    stored ^ u32.wrap(id)
  }
}

pub spec fn Answers.is_clear(self) -> Bool {
  opaque
  (every stored in @with_one { stored == 0 }) and every stored in @with_none { stored == 0 }
}

pub spec fn Answers.is_blank(self) -> Bool {
  every id in 0..beyond_ids { @answer(:one, id) == 0 and @answer(:zero, id) == id }
}

pub proof fn Answers.blank_is_clear(self) {
  claim @is_blank() == @is_clear()

  prove every at, stored in @with_one {
    if @is_blank() { stored == 0 }
  } by {
    prove @answer(:one, @base + at) == 0
  }

  prove every at, stored in @with_none {
    if @is_blank() { stored == 0 }
  } by {
    prove @answer(:zero, @base + at) == @base + at
  }
}

// Says if no earlier id shares this one's position.
pub spec fn Answers.has_place(self, id: Int) -> Bool { id > @base or @base == 0 }

// The only answers that have changed are for these wants, from `start` until `end`.
pub spec fn Answers.differ_within(
  self,
  before: Answers,
  wants: Wants,
  start: Int,
  end: Int,
) -> Bool {
  every id in 0..beyond_ids {
    ((wants is :one and start <= id < end) or @answer(:one, id) == before.answer(:one, id))
      and ((wants is not :one and start <= id < end)
        or @answer(:zero, id) == before.answer(:zero, id))
  }
}

pub fn Answers.new() -> Answers {
  claim result.is_clear()

  Answers {}
}

// Makes room for the answers in these groups.
pub fn Answers.cover(edit self, first_group: Size, last_group: Size) {
  claim @has_place(first_group * group_size)
  claim if (old self).is_clear() { @is_clear() }

  @base = max(first_group * group_size - 1, 0)
  size = (last_group + 1) * group_size - @base
  @with_one.grow_to(size, 0)
  @with_none.grow_to(size, 0)
}

pub inline fn Answers.get(self, wants: Wants, id: NodeId) -> NodeId {
  claim result == @answer(wants, id)

  at = max(id - @base, 0)
  if wants is :one { @with_one[at] } else { @with_none[at] ^ id }
}

pub inline fn Answers.set(edit self, wants: Wants, id: NodeId, answer: NodeId) {
  claim @answer(wants, id) == answer
  claim if @has_place(id) { @differ_within(old self, wants, id, id + 1) }

  at = id - @base
  if wants is :one { @with_one[at] = answer } else { @with_none[at] = answer ^ id }
}

// Returns the answers for these lanes of a row of ids. The other lanes are junk.
pub inline fn Answers.get_row(self, wants: Wants, ids: Row, lanes: u64) -> Row {
  claim every lane in 0..group_size {
    if has_bit(lanes, lane) { result[lane] == @answer(wants, ids[lane]) }
  }

  table: [NodeId] = if wants is :one { @with_one } else { @with_none }
  base = u32(@base)
  var row: Row = [0; group_size]
  for lane in 0..group_size { row[lane] = max(ids[lane], base) - base }
  var rest = lanes
  while rest != 0 {
    invariant every lane in 0..group_size {
      at = max(ids[lane] - @base, 0)
      if has_bit(rest, lane) {
        row[lane] == at
      } else if has_bit(lanes, lane) {
        at < table.size and row[lane] == table[at]
      }
    }

    lane = take_lane(0, edit rest)
    row[lane] = table[row[lane]]
  }

  if wants is not :one {
    for lane in 0..group_size { row[lane] ^= ids[lane] }
  }

  row
}

pub inline fn Answers.set_row(edit self, wants: Wants, group: Size, lanes: u64, row: Row) {
  spec start = group * group_size
  claim if @has_place(start) { @differ_within(old self, wants, start, start + group_size) }
  claim every id in start..start + group_size {
    @answer(wants, id)
      == if has_bit(lanes, id - start) { row[id - start] } else { (old self).answer(wants, id) }
  }

  first = NodeId(group * group_size)
  edit table = if wants is :one { @with_one } else { @with_none }
  edit places = table[first - @base..][..group_size]
  spec before = places
  for lane in 0..group_size {
    invariant every at in 0..group_size {
      places[at]
        == if at >= lane or not has_bit(lanes, at) {
          before[at]
        } else if wants is :one {
          row[at]
        } else {
          row[at] ^ u32.wrap(start + at)
        }
    }

    stored = if wants is :one { row[lane] } else { row[lane] ^ (first + u32(lane)) }
    places[lane] = if ((lanes >> lane) & 1) == 1 { stored } else { places[lane] }
  }
}

// Sets a group's answers with one choice to the ids from `first_answer` on.
pub inline fn Answers.set_consecutive(edit self, group: Size, first_answer: NodeId) {
  require first_answer <= u32.max_value() - group_size
  spec start = group * group_size
  claim if @has_place(start) { @differ_within(old self, :one, start, start + group_size) }

  claim every id in start..start + group_size { @answer(:one, id) == first_answer + id - start }

  for lane, edit answer in @with_one[group * group_size - @base..][..group_size] {
    answer = first_answer + u32(lane)
  }
}

// Says if a group's answers with one choice are the ids from `first_answer` on.
pub inline fn Answers.are_consecutive(self, group: Size, first_answer: NodeId) -> Bool {
  spec start = group * group_size
  claim every id in start..start + group_size {
    if result { @answer(:one, id) == first_answer + id - start }
  }

  answers = @with_one[group * group_size - @base..][..group_size]
  matching = masks.bitmask_x64(lane => answers[lane] -% u32(lane) == first_answer)
  first_answer <= u32.max_value() - group_size and matching == u64.max_value()
}

pub inline fn Answers.clear(edit self, wants: Wants, group: Size) {
  spec start = group * group_size
  claim if @has_place(start) { @differ_within(old self, wants, start, start + group_size) }
  claim every id in start..start + group_size { @answer(wants, id) == blank(wants, id) }

  edit table = if wants is :one { @with_one } else { @with_none }
  table[group * group_size - @base..][..group_size].fill(0)
}

// Returns the node with its children's answers, whose high child may then be empty.
pub inline fn Answers.node_for(self, node: Node, wants: Wants, is_choice: Bool) -> Node {
  high = if not is_choice {
    @get(wants, node.high)
  } else if wants is :one {
    @get(:zero, node.high)
  } else {
    nodes.empty
  }

  Node { item: node.item, low: @get(wants, node.low), high }
}
