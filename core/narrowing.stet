// Intersects a family with a rule, without a stack or a table of results.
//
// Only two things can be wanted of a node of the family: the rest of a set has to have one choice,
// or it has to have none. So a pass down the list marks what's wanted of each node, and a pass back
// up works out its answers. Below the last choice they're obvious.

import masks
import ./answers { Answers, beyond_ids, blank }
import ./families { Family, are_distinct, extends, family, node_is_split }
import ./gaps { GapBudget }
import ./nodes {
  Node, NodeId, NodeList, Row, can_follow, group_size, highest_lane, is_well_formed, lanes_below,
  min_vector_lanes, take_lane, terminal_count,
}
import ./reach { Marks, Reached, are_clear, has_parent_before, marked_in }
import ./rules { Choices, Wants }
import ./table { NodeTable, is_whole }
import ./wanted { Goal, Wanted }

part drafting, drafts

// The nodes of a result, which aren't stored yet, and might turn out to be duplicates.
pub type Draft {
  // After the terminals, these are in order, as if they were added to the end of the list.
  pub readonly nodes: NodeList = NodeList.new(),

  // The id that the first one would get. A child with a smaller id is stored.
  pub readonly first_id: Size = terminal_count,

  pub readonly root: NodeId = nodes.empty,

  // The stored nodes that it uses which aren't the family's, and may have been dead.
  pub readonly revived: List<NodeId> = [],

  // The positions of its nodes whose children are both stored. Only those could be in the backlog.
  pub readonly doubtful: List<u32> = [],

  // How many answers were worked out, which is one for each bit of each mark.
  pub readonly result_count: Int = 0,

  // While it's being written, the list is longer than this.
  end: Size = terminal_count,

  answers: Answers = Answers.new(),

  // The family that it was narrowed from, which has to stay live while the draft is in use.
  pub readonly source: ProofOnly<Family> = proof_only(:empty),
}

pub fn Draft.new() -> Draft {
  claim result.is_empty() and result.first_id == terminal_count

  Draft {}
}

pub inline fn Draft.size(self) -> Int { @nodes.end() - terminal_count }

// Drafts the sets under `root` that have exactly one of the choices. Returns false if the family's
// nodes are too far apart for the budget, or the draft might run out of ids.
pub fn Draft.narrow(
  edit self,
  stored: NodeTable,
  root: NodeId,
  choices: Choices,
  edit marks: Marks,
  edit budget: GapBudget,
) -> Bool {
  spec all = stored.nodes.all()
  spec goal = Goal { list: all, root, choices }
  spec is_ready =
    stored.is_sound() and goal.is_valid() and are_clear(old marks) and (old self).is_empty()
  claim if is_ready { are_clear(marks) }
  claim if not result { identical(self, old self) }
  claim if is_ready and result { @is_result(stored, goal) and @has_clear_answers() }

  list = stored.nodes
  found = wanted.mark(list, root, stored.whole_from(root), choices, edit marks, edit budget)
    else return false
  if list.end() + 2 * found.node_count >= u32.max_value() {
    marks.fill(0)
    return false
  }

  @first_id = list.end()
  @result_count = 0
  @source = proof_only(family(all, root))
  lowest_group = found.groups.last() else {
    proof if is_ready { @needs_no_nodes(stored, goal) }
    return true
  }

  @end = terminal_count
  @answers.cover(lowest_group, root / group_size)
  proof @answers.blank_is_clear()
  @answer_groups(stored, found, choices, edit marks, proof_only(goal))
  true
}

simd fn Draft.answer_groups(
  edit self,
  stored: NodeTable,
  found: Wanted,
  choices: Choices,
  edit marks: [u8],
  goal: ProofOnly<Goal>,
) {
  spec is_ready = (old self).has_answered(stored, Progress.at(goal, 0))
    and found.describes(goal)
    and found.groups.size > 0
    and choices.items == goal.choices.items
    and old @source == family(goal.list, goal.root)
    and (every group in found.groups { (old @answers).has_place(group * group_size) })
    and every id, mark in old marks { mark == goal.mark_of(id) }
  claim if is_ready {
    @is_result(stored, goal) and @answers.is_clear() and are_clear(marks)
  }

  // Each node from `copied_from` until `copied_end` has had one answer, which was a new node. So
  // those answers are all the same distance from their nodes.
  var root: NodeId = 0, copied_from = 0, copied_end = 0
  spec var next = 0
  for left, group in reverse found.groups {
    invariant next
      == if left == found.groups.size { 0 } else { (found.groups[left] + 1) * group_size }
    invariant if is_ready { @has_answered(stored, Progress.at(goal, next)) }
    invariant if is_ready {
      every id, mark in marks {
        mark == if id < next { 0 } else { goal.mark_of(id) }
      }
    }

    invariant if is_ready {
      copied_end <= next and (copied_end < next or @has_copied(copied_from, next))
    }

    invariant if is_ready and left == 0 { root == goal.root }

    first = group * group_size
    root = NodeId(first + highest_lane(marked_in(marks, group)))
    spec before = self
    if @nodes.end() <= @end + 2 * group_size { @nodes.grow_by(3 * group_size) }
    if first != copied_end { copied_from = first }
    proof if is_ready { @skips(before, stored, goal, next, first) }

    // Before the first choice, the nodes above those that were copied are simply copied too.
    is_early = first >= found.early_from and marked_in(marks, group) == u64.max_value()
    first_answer = NodeId(@next_id())
    prove if is_ready { @has_copied(copied_from, first) }
    if is_early and @has_compact_room() and stored.nodes.has_children_from(group, copied_from) {
      @copy_group(stored, group, proof_only(goal), proof_only(copied_from))
      copied_end = first + group_size
    } else {
      @answer_group(stored, group, choices, marks, proof_only(goal))
      if is_early
          and @next_id() == first_answer + group_size
          and @answers.are_consecutive(group, first_answer) {
        copied_end = first + group_size
      }
    }

    marks.chunk(group, group_size).fill(0)
    spec next = first + group_size
  }

  spec answered = self
  @nodes.truncate(@end)
  @root = @answers.get(:one, root)
  proof if is_ready {
    @skips(answered, stored, goal, next, next)
    @is_finished(stored, Progress.at(goal, next))
  }

  @clear_answers(found, proof_only(goal))
}

inline fn Draft.clear_answers(edit self, found: Wanted, goal: ProofOnly<Goal>) {
  spec is_ready = found.describes(goal)
    and are_only_wanted(old @answers, goal)
    and every group in found.groups { (old @answers).has_place(group * group_size) }
  claim if is_ready { @answers.is_clear() }

  for done, group in found.groups {
    invariant if is_ready { are_only_wanted(@answers, goal) }
    invariant every id in 0..beyond_ids {
      if is_ready and found.groups[..done].has(id / group_size) {
        @answers.answer(:one, id) == 0 and @answers.answer(:zero, id) == id
      }
    }

    @answers.clear(:one, group)
    if group * group_size < found.early_from { @answers.clear(:zero, group) }
  }

  proof @answers.blank_is_clear()
}

// The id of the next node to be drafted.
inline fn Draft.next_id(self) -> Int { @first_id + @end - terminal_count }

// Says if a whole group of nodes could be drafted with no upper bits.
inline fn Draft.has_compact_room(self) -> Bool {
  @nodes.is_compact() and @next_id() + group_size <= nodes.max_compact_id
}

inline fn Draft.copy_group(
  edit self,
  stored: NodeTable,
  group: Size,
  goal: ProofOnly<Goal>,
  copied_from: ProofOnly<Int>,
) {
  spec start = group * group_size
  spec is_ready = (old self).has_answered(stored, Progress.at(goal, start))
    and (old self).has_copied(copied_from, start)
    and (old self).has_compact_room()
    and stored.nodes.is_plain(group)
    and every id in start..start + group_size {
      node = stored.nodes.all()[id]
      goal.mark_of(id) == Wants.one.bit
        and not goal.is_choice(id)
        and (node.low == nodes.empty or node.low >= copied_from)
        and node.high >= copied_from
    }

  claim if is_ready {
    @has_answered(stored, Progress.at(goal, start + group_size))
      and @has_copied(copied_from, start + group_size)
  }

  first = group * group_size
  first_answer = u32(@next_id())
  proof if is_ready { @has_basics(stored, Progress.at(goal, start)) }

  block = stored.nodes.shifted(group, Int(first_answer) - first)

  @nodes.set_block(@end, block)
  @answers.set_consecutive(group, first_answer)
  @end += group_size
  @result_count += group_size
  proof if is_ready {
    end = start + group_size
    prove @has_copied(copied_from, end)
    prove every id in start..end { @is_answered(goal, id, :one, @end) }

    prove every at in old @end..@end {
      @is_made(goal, at, :one, end) and @is_listed(stored, at) and @is_after_children(at)
    }

    (old self).advances(old self, stored, Progress.at(goal, start), :zero, end)
    @advances(old self, stored, Progress.at(goal, start).to(:zero, end), :one, end)
  }
}

// While it can, it takes all the nodes with one item together, since those can't be each other's
// children.
inline fn Draft.answer_group(
  edit self,
  stored: NodeTable,
  group: Size,
  choices: Choices,
  marks: [u8],
  goal: ProofOnly<Goal>,
) {
  spec first = group * group_size
  spec is_ready = (old self).has_answered(stored, Progress.at(goal, first))
    and choices.items == goal.choices.items
    and every id in first..min(first + group_size, marks.size) { marks[id] == goal.mark_of(id) }
  claim if is_ready {
    @has_answered(stored, Progress.at(goal, first + group_size))
      and start_alike(@answers, old @answers, first)
  }

  bytes = marks.chunk(group, group_size)
  with_one = masks.bitmask_x64(lane => (bytes[lane] & Wants.one.bit) != 0)
  with_none = masks.bitmask_x64(lane => (bytes[lane] & Wants.zero.bit) != 0)
  @result_count += with_one.count_ones() + with_none.count_ones()
  proof if is_ready { @skips(old self, stored, goal, first, first) }
  prove every id in first..first + group_size {
    if is_ready {
      has_bit(with_one, id - first) == goal.is_wanted(id, :one)
        and has_bit(with_none, id - first) == goal.is_wanted(id, :zero)
    }
  }

  var waiting = with_one | with_none
  spec var next = first
  while waiting != 0 and stored.nodes.is_plain(group) and @nodes.is_compact() {
    invariant if is_ready { are_waiting(waiting, goal, first, next) }
    invariant if is_ready {
      @has_answered(stored, Progress.at(goal, next)) and start_alike(@answers, old @answers, first)
    }

    item = stored.nodes.at(group * group_size + masks.first_set_bit(waiting)).item
    others = waiting & ~stored.nodes.lanes_with_item(group, item)
    same = lanes_below(waiting, others)
    if same.count_ones() < min_vector_lanes { break }

    spec end = first + masks.first_set_bit(others)
    spec progress = Progress.at(goal, next)
    prove if is_ready { item != nodes.no_item and next <= end }
    prove every id in first..first + group_size {
      if is_ready {
        has_bit(same, id - first) == (next <= id < end and goal.mark_of(id) != 0)
          and (not has_bit(same, id - first) or goal.item(id) == item)
      }
    }

    waiting ^= same
    is_choice = choices.has(item)
    none_lanes = Lanes { group, bits: same & with_none, item, is_choice }
    one_lanes = Lanes { group, bits: same & with_one, item, is_choice }
    prove if is_ready {
      none_lanes.are_next(progress, :zero, end)
        and one_lanes.are_next(progress.to(:zero, end), :one, end)
    }

    @answer_lanes(stored, none_lanes, :zero, proof_only(progress), proof_only(end))
    @answer_lanes(stored, one_lanes, :one, proof_only(progress.to(:zero, end)), proof_only(end))
    spec next = end
  }

  while waiting != 0 {
    invariant if is_ready { are_waiting(waiting, goal, first, next) }
    invariant if is_ready {
      @has_answered(stored, Progress.at(goal, next)) and start_alike(@answers, old @answers, first)
    }

    id = take_lane(group, edit waiting)
    is_choice = choices.has(stored.nodes.at(id).item)
    spec progress = Progress.at(goal, id)
    proof if is_ready { @skips(self, stored, goal, next, id) }
    if (marks[id] & Wants.zero.bit) != 0 {
      @answer(stored, id, :zero, is_choice, proof_only(progress))
    } else {
      proof if is_ready { @advances(self, stored, progress, :zero, id + 1) }
    }

    if (marks[id] & Wants.one.bit) != 0 {
      @answer(stored, id, :one, is_choice, proof_only(progress.to(:zero, id + 1)))
    } else {
      proof if is_ready {
        @advances(self, stored, progress.to(:zero, id + 1), :one, id + 1)
      }
    }

    spec next = id + 1
  }

  proof if is_ready { @skips(self, stored, goal, next, first + group_size) }
}

// Some nodes of a plain group, which all have this item.
data Lanes { group: Size, bits: u64, item: u32, is_choice: Bool }

// A new node is seldom stored already, so it first assumes that none is.
inline fn Draft.answer_lanes(
  edit self,
  stored: NodeTable,
  lanes: Lanes,
  wants: Wants,
  progress: ProofOnly<Progress>,
  until: ProofOnly<Int>,
) {
  spec first = lanes.group * group_size
  spec is_ready = (old self).has_answered(stored, progress)
    and lanes.are_next(progress, wants, until)
    and stored.nodes.is_compact()
  claim if is_ready {
    @has_answered(stored, progress.to(wants, until)) and start_alike(@answers, old @answers, first)
  }

  if lanes.bits != 0 and @has_compact_room() {
    end = @draft_quickly(stored, lanes, wants, progress, until)
    if @accept(stored, end) {
      proof if is_ready { @advances(old self, stored, progress, wants, until) }
      return
    }

    proof if is_ready {
      @advances(old self, stored, progress, wants, progress.end_of(wants))
    }
  }

  var rest = lanes.bits
  spec var next = progress.end_of(wants)
  while rest != 0 {
    invariant if is_ready {
      Lanes { ..lanes, bits: rest }.are_next(progress.to(wants, next), wants, until)
    }

    invariant if is_ready {
      @has_answered(stored, progress.to(wants, next)) and start_alike(@answers, old @answers, first)
    }

    id = take_lane(lanes.group, edit rest)
    @answer(stored, id, wants, lanes.is_choice, proof_only(progress.to(wants, id)))
    spec next = id + 1
  }
}

// Writes nodes after `end`, and returns their end. Only the lookups and the new nodes take a step
// for each lane, and the rest is done for the whole group with vectors.
inline fn Draft.draft_quickly(
  edit self,
  stored: NodeTable,
  lanes: Lanes,
  wants: Wants,
  progress: ProofOnly<Progress>,
  until: ProofOnly<Int>,
) -> Size {
  spec goal = progress.goal
  spec start = lanes.group * group_size
  spec is_ready = (old self).has_answered(stored, progress)
    and lanes.are_next(progress, wants, until)
    and stored.nodes.is_compact()
    and (old self).has_compact_room()
    and lanes.bits != 0
  claim if is_ready {
    @nodes.is_compact() and @end <= result <= @nodes.end() and @id_at(result) <= 1 << 32
  }

  claim if is_ready { @keeps(old self, progress, wants) }
  claim every id in progress.end_of(wants)..until {
    if is_ready and goal.is_wanted(id, wants) { @is_answered(goal, id, wants, result) }
  }

  claim every at in @end..result {
    if is_ready { @is_made(goal, at, wants, until) and @is_after_children(at) }
  }

  is_choice = lanes.is_choice
  first = NodeId(lanes.group * group_size)
  (old_lows, old_highs) = stored.nodes.children_in(lanes.group)
  lows = @answers.get_row(wants, old_lows, lanes.bits)
  var highs: Row = [nodes.empty; group_size]
  if not is_choice or wants is :one {
    highs = @answers.get_row(if is_choice { :zero } else { wants }, old_highs, lanes.bits)
  }

  prove every lane in 0..group_size {
    if is_ready and has_bit(lanes.bits, lane) {
      id = start + lane
      goal.is_wanted(id, wants)
        and goal.list[id] == Node { item: lanes.item, low: old_lows[lane], high: old_highs[lane] }
        and lows[lane] == low_answer(@answers, goal, id, wants)
        and highs[lane] == high_answer(@answers, goal, id, wants)
        and max(lows[lane], highs[lane]) < @next_id()
        and nodes.is_small(Node { item: lanes.item, low: lows[lane], high: highs[lane] })
    }
  }

  var row: Row = [0; group_size]
  for lane in 0..group_size {
    row[lane] = if highs[lane] == nodes.empty { lows[lane] } else { first + u32(lane) }
  }

  has_high = masks.bitmask_x64(lane => highs[lane] != nodes.empty)
  differs = masks.bitmask_x64(
    lane => ((lows[lane] ^ old_lows[lane]) | (highs[lane] ^ old_highs[lane])) != 0
  )
  id_offset = u32(@first_id - terminal_count)
  var end = u32(@end), rest = lanes.bits & has_high & differs
  spec new = rest
  prove every lane in 0..group_size {
    has_bit(new, lane)
      == (has_bit(lanes.bits, lane)
        and highs[lane] != nodes.empty
        and (lows[lane] != old_lows[lane] or highs[lane] != old_highs[lane]))
  }

  spec var next = 0
  while rest != 0 {
    invariant @end <= end <= @end + next and 0 <= next <= group_size
    invariant every lane in 0..group_size {
      has_bit(rest, lane) == (has_bit(new, lane) and lane >= next)
    }

    invariant every lane in 0..group_size {
      if has_bit(new, lane) and lane < next {
        at = row[lane] - id_offset
        @end <= at < end
          and (not is_ready
            or @nodes.all()[at] == Node { item: lanes.item, low: lows[lane], high: highs[lane] })
      } else {
        row[lane] == if highs[lane] == nodes.empty { lows[lane] } else { start + lane }
      }
    }

    invariant every at in @end..end {
      any lane in 0..next { has_bit(new, lane) and row[lane] == at + id_offset }
    }

    lane = take_lane(0, edit rest)
    @nodes.compact_set(end, Node { item: lanes.item, low: lows[lane], high: highs[lane] })
    row[lane] = end + id_offset
    end += 1
    spec next = lane + 1
  }

  @answers.set_row(wants, lanes.group, lanes.bits, row)
  proof if is_ready {
    prove @answers.has_place(start)

    prove every lane in 0..group_size {
      if has_bit(lanes.bits, lane) {
        @answers.answer(wants, start + lane) == row[lane]
          and lows[lane] == low_answer(@answers, goal, start + lane, wants)
          and highs[lane] == high_answer(@answers, goal, start + lane, wants)
      }
    } by {
      prove can_follow(goal.list, start + lane, goal.list[start + lane])
    }
  }

  end
}

// Keeps the nodes up to `end`, unless one of them is found to be stored.
inline fn Draft.accept(edit self, stored: NodeTable, end: Size) -> Bool {
  spec is_ready = stored.is_sound() and (old @nodes).is_compact()
  claim (old @doubtful).is_prefix_of(@doubtful) and @end == if result { end } else { old @end }
  claim every at in old @end..end {
    if is_ready and result { @is_listed(stored, at) }
  }

  doubtful_before = @doubtful.size
  if @nodes.has_node_below(@end, end, @first_id) {
    for at in @end..end {
      node = @nodes.compact_at(at)
      if node.earliest_id() > @first_id { continue }
      if stored.find_indexed(node) is not none {
        @doubtful.truncate(doubtful_before)
        return false
      }

      @doubtful.push(u32(at))
    }
  }

  @end = end
  true
}

inline fn Draft.answer(
  edit self,
  stored: NodeTable,
  id: NodeId,
  wants: Wants,
  is_choice: Bool,
  progress: ProofOnly<Progress>,
) {
  spec goal = progress.goal
  spec is_ready = (old self).has_answered(stored, progress)
    and goal.is_wanted(id, wants)
    and is_choice == goal.is_choice(id)
    and progress.end_of(wants) == id
    and progress.can_go_to(wants, id + 1)
  claim if is_ready {
    @has_answered(stored, progress.to(wants, id + 1)) and start_alike(@answers, old @answers, id)
  }

  proof if is_ready { @has_basics(stored, progress) }

  before = stored.nodes.at(id)
  node = @answers.node_for(before, wants, is_choice)
  answer = if node.high == nodes.empty {
    node.low
  } else if node == before {
    id
  } else {
    @make(stored, node)
  }

  @answers.set(wants, id, answer)
  proof if is_ready {
    prove node.low == low_answer(@answers, goal, id, wants)
      and node.high == high_answer(@answers, goal, id, wants)
    @advances(old self, stored, progress, wants, id + 1)
  }
}

fn Draft.make(edit self, stored: NodeTable, node: Node) -> NodeId {
  spec is_ready = stored.is_sound()
    and old @first_id == stored.nodes.end()
    and node.high != nodes.empty
    and terminal_count <= old @end <= (old @nodes).end()
  claim if is_ready {
    @end <= @nodes.end() and every at in 0..old @end { @nodes.all()[at] == (old @nodes).all()[at] }
  }

  claim (old @doubtful).is_prefix_of(@doubtful)
  claim if is_ready {
    result >= terminal_count and @node(stored.nodes.all(), result) == node
  }

  claim if is_ready {
    if result < @first_id {
      @end == old @end and @revived == old @revived + [result]
    } else {
      @end == old @end + 1
        and @revived == old @revived
        and result == @id_at(old @end)
        and @is_listed(stored, old @end)
    }
  }

  if node.earliest_id() <= @first_id {
    if stored.find_indexed(node) is some(found) {
      @revived.push(found)
      return found
    }

    @doubtful.push(u32(@end))
  }

  @nodes.put(@end, node)
  @end += 1
  NodeId(@next_id() - 1)
}

// Follows the stored nodes to where a sweep has moved them, and closes the gap after the list.
pub simd fn Draft.renumber(edit self, live: Reached) {
  spec before = old @nodes.all()
  spec is_ready = every at in terminal_count..before.size { before[at].high != nodes.empty }
  claim @has_clear_answers() == (old self).has_clear_answers()
  claim @size() == (old self).size() and @first_id == min(old @first_id, live.size)
  claim if is_ready { (old self).becomes(live, self) }

  shift = u32(max(@first_id - live.size, 0))
  proof nodes.compact_nodes_are_small(@nodes)
  for group in 0..@nodes.end().ceil_div(group_size) {
    invariant @nodes.end() == before.size and @nodes.is_compact() == (old @nodes).is_compact()
    invariant if is_ready { (old self).has_moved(live, @nodes.all(), group * group_size) }

    first = group * group_size
    if group > 0 and @nodes.has_children_from(group, @first_id) {
      block = @nodes.shifted(group, -Int(shift))

      @nodes.set_block(first, block)
      continue
    }

    for at in max(first, terminal_count)..min(first + group_size, @nodes.end()) {
      invariant if is_ready { (old self).has_moved(live, @nodes.all(), at) }

      Node { item, low, high } = @nodes.at(at)
      @nodes.set(at, Node { item, low: @moved(low, live, shift), high: @moved(high, live, shift) })
    }
  }

  for edit id in @revived { id = live.rank(id) }
  @root = @moved(@root, live, shift)
  @first_id -= shift
}

inline fn Draft.moved(self, id: NodeId, live: Reached, shift: u32) -> NodeId {
  if id < @first_id { live.rank(id) } else { id - shift }
}

pub fn Draft.clear(edit self) {
  claim @is_empty() == (old self).has_clear_answers()

  @nodes.truncate(terminal_count)
  @revived.clear()
  @doubtful.clear()
  @root = nodes.empty
  @source = proof_only(:empty)
}
