// Finds the nodes under some roots. A node always comes after its children, so that takes one pass
// down the list, and no stack.

import masks
import ./families { Family, are_distinct, family }
import ./nodes {
  Node, NodeId, NodeList, group_size, is_well_formed, only_adds, take_lane, terminal_count,
}

part ranks

// A byte for each node, in whole groups. They're all 0 between uses.
pub type Marks = List<u8>

pub spec fn are_clear(marks: [u8]) -> Bool {
  every mark in marks { mark == 0 }
}

spec fn is_marked(marks: [u8], id: Int) -> Bool { 0 <= id < marks.size and marks[id] != 0 }

pub fn cover_ids(edit marks: Marks, end: Size) { marks.grow_to(end.round_up(group_size), 0) }

pub spec fn has_child(node: Node, id: Int) -> Bool { node.low == id or node.high == id }

// Says if this is a terminal, a root, or a child of a node that's under a root.
pub spec fn is_under(list: [Node], roots: [NodeId], id: Int) -> Bool {
  opaque

  decreases list.size - id

  0 <= id < list.size
    and (id < terminal_count
      or (any root in roots { root == id })
      or any parent in id + 1..list.size {
        has_child(list[parent], id) and is_under(list, roots, parent)
      })
}

proof fn none_is_above(list: [Node], roots: [NodeId], highest: Int, id: Int) {
  require highest >= 1, id > highest, every root in roots { root <= highest }
  decreases list.size - id
  claim not is_under(list, roots, id)

  prove every parent in id + 1..list.size { not is_under(list, roots, parent) } by {
    none_is_above(list, roots, highest, parent)
  }
}

proof fn children_are_under(list: [Node], roots: [NodeId], id: Int) {
  require is_well_formed(list), is_under(list, roots, id)
  claim 0 <= id < list.size
  claim is_under(list, roots, list[id].low) and is_under(list, roots, list[id].high)
}

// Returns a bit for each id in the group that's marked.
pub inline fn marked_in(marks: [u8], group: Int) -> u64 {
  claim 0 <= group and (group + 1) * group_size <= marks.size
  claim every lane in 0..group_size {
    has_bit(result, lane) == (marks[group * group_size + lane] != 0)
  }

  bytes = marks.chunk(group, group_size)
  masks.bitmask_x64(lane => bytes[lane] != 0)
}

// The terminals, some roots, and every node under them.
pub type Reached {
  pub readonly groups: List<u64>,

  // For each group, how many ids were reached before it.
  ranks: List<u32>,

  pub readonly size: Size,
}
  claim @ranks.size == @groups.size
  claim every group, rank in @ranks { rank == count_before(@groups, group * group_size) }
  claim @size == count_before(@groups, @groups.size * group_size)

pub spec fn Reached.is_live(self, id: Int) -> Bool {
  opaque

  claim if result { 0 <= id < @groups.size * group_size }

  has_id(@groups, id)
}

// How many live ids are before this one. If it's live too, that's its id after a sweep.
pub spec fn Reached.new_id(self, id: Int) -> Int {
  opaque

  claim 0 <= result <= max(id, 0)

  count_before(@groups, id)
}

// The terminals are live, and so is each child of a live node.
pub spec fn Reached.is_closed(self, list: [Node]) -> Bool {
  @is_live(nodes.empty) and @is_live(nodes.unit) and every id in 0..@groups.size * group_size {
    if @is_live(id) {
      id < list.size and @is_live(list[id].low) and @is_live(list[id].high)
    }
  }
}

// `after` has just the live nodes of `before`, at their new ids, and with their children's.
pub spec fn Reached.moves(self, before: [Node], after: [Node]) -> Bool {
  after.size == @size and @has_moved(before, after, before.size)
}

// Says the same of the ids before `end`.
pub spec fn Reached.has_moved(self, before: [Node], after: [Node], end: Int) -> Bool {
  every id in 0..min(end, before.size) {
    if @is_live(id) {
      @new_id(id) < after.size and @renumbers(before[id], after[@new_id(id)])
    }
  }
}

pub spec fn Reached.renumbers(self, before: Node, after: Node) -> Bool {
  after.item == before.item
    and after.low == @new_id(before.low)
    and after.high == @new_id(before.high)
}

// Some groups at the start of the list that have outlasted a sweep, and will probably outlast more.
pub type Settled {
  group_count: Size = 0,

  // Their nodes that have no parent among them. If all of these are reached, so are the rest.
  tops: List<NodeId> = [],
}

pub spec fn Settled.end(self) -> Int { @group_count * group_size }

pub spec fn Settled.describes(self, list: [Node]) -> Bool {
  opaque

  claim if result { @end() <= list.size }

  @end() <= list.size and every id in terminal_count..@end() {
    (any top in @tops { top == id }) or has_parent_before(list, id, @end())
  }
}

pub spec fn has_parent_before(list: [Node], id: Int, end: Int) -> Bool {
  any parent in max(id + 1, 0)..min(end, list.size) { has_child(list[parent], id) }
}

pub proof fn Settled.ignores_later_nodes(self, before: [Node], after: [Node]) {
  require @describes(before), @end() <= after.size
  require every id in 0..@end() { before[id] == after[id] }
  claim @describes(after)
}

pub fn Settled.new() -> Settled {
  claim result.end() == 0
  claim every list: List<Node> { result.describes(list) }

  Settled {}
}

// Takes in the groups that a sweep has left as they were, which are those before `first_gap`.
pub fn Settled.extend(edit self, list: NodeList, first_gap: Size, edit marks: Marks) {
  spec is_ready = is_well_formed(list.all())
    and are_clear(old marks)
    and first_gap <= list.end()
    and (first_gap < (old self).end() or (old self).describes(list.all()))
  claim if is_ready { @describes(list.all()) and are_clear(marks) }

  if first_gap / group_size < @group_count { self = Settled {} }

  (start, end) = (@group_count * group_size, first_gap.round_down(group_size))
  if start == end { return }

  for group in start / group_size..end / group_size {
    invariant if is_ready {
      every id in 0..marks.size {
        if marks[id] != 0 {
          id < end and (id < terminal_count or has_parent_before(list.all(), id, end))
        }
      }
    }

    mark_children(list, group, u64.max_value(), edit marks)
  }

  @tops.retain(id => marks[id] == 0)
  for id in start..end {
    invariant if is_ready {
      every earlier in terminal_count..id {
        (any top in @tops { top == earlier }) or has_parent_before(list.all(), earlier, end)
      }
    }

    if marks[id] == 0 { @tops.push(NodeId(id)) }
  }

  marks[..end].fill(0)
  @group_count = end / group_size
}

inline fn mark_children(list: NodeList, group: Size, lanes: u64, edit marks: [u8]) {
  spec first = group * group_size
  claim every id in 0..marks.size {
    if marks[id] != (old marks)[id] {
      marks[id] != 0 and is_child_of_lane(list.all(), first, lanes, id)
    }
  }

  claim every lane in 0..group_size {
    if has_bit(lanes, lane) { has_marked_children(list.all(), marks, first + lane) }
  }

  var rest = lanes
  while rest != 0 {
    invariant every lane in 0..group_size {
      if has_bit(rest, lane) {
        has_bit(lanes, lane)
      } else if has_bit(lanes, lane) {
        has_marked_children(list.all(), marks, first + lane)
      }
    }

    node = list.at(take_lane(group, edit rest))
    marks[node.low] = 1
    marks[node.high] = 1
  }
}

spec fn is_child_of_lane(list: [Node], first: Size, lanes: u64, id: Int) -> Bool {
  any lane in 0..group_size {
    has_bit(lanes, lane) and first + lane < list.size and has_child(list[first + lane], id)
  }
}

spec fn has_marked_children(list: [Node], marks: [u8], id: Int) -> Bool {
  0 <= id < list.size and is_marked(marks, list[id].low) and is_marked(marks, list[id].high)
}

spec fn marks_only_under(list: [Node], roots: [NodeId], marks: [u8]) -> Bool {
  every id in 0..marks.size {
    if marks[id] != 0 { is_under(list, roots, id) }
  }
}

// Marks the children of a group's marked nodes, until that marks no more of the group. It returns
// the group's marks.
inline fn close_group(
  list: NodeList,
  group: Size,
  edit marks: [u8],
  roots: ProofOnly<[NodeId]>,
) -> u64 {
  spec first = group * group_size
  spec all = list.all()
  spec is_ready = is_well_formed(all) and marks_only_under(all, roots, old marks)
  claim first + group_size <= marks.size
  claim every id in 0..marks.size {
    if (old marks)[id] != 0 { marks[id] != 0 }
  }

  claim every lane in 0..group_size {
    if marks[first + lane] != 0 { has_bit(result, lane) }
  }

  claim if is_ready { marks_only_under(all, roots, marks) }
  claim if is_ready {
    every id in first + group_size..marks.size { marks[id] == (old marks)[id] }
  }

  claim if is_ready {
    every lane in 0..group_size {
      if has_bit(result, lane) {
        is_under(all, roots, first + lane) and is_followed(all, marks, first, result, first + lane)
      }
    }
  }

  var done: u64 = 0, waiting = marked_in(marks, group)
  if waiting == 0 { return 0 }

  list.prefetch_group(group - 6)

  // Without these, a chain would take a round for each of its nodes.
  links = if waiting == u64.max_value() { 0 } else { list.lanes_after_child(group) }

  // Following the links finds all the children of these.
  only_linked = if links == 0 { 0 } else { list.lanes_that_only_add(group) & ~1 }
  while waiting != 0 {
    invariant every lane in 0..group_size {
      has_bit(waiting, lane) == (marks[first + lane] != 0 and not has_bit(done, lane))
    }

    invariant if is_ready { marks_only_under(all, roots, marks) }

    found = with_linked(waiting, links)
    prove every lane in 0..group_size {
      if is_ready and has_bit(found, lane) { is_under(all, roots, first + lane) }
    } by {
      linked_lanes_are_under(all, roots, first, found, lane)
    }

    prove every lane in 0..group_size {
      if is_ready and has_bit(found, lane) {
        is_under(all, roots, all[first + lane].low) and is_under(all, roots, all[first + lane].high)
      }
    } by {
      children_are_under(all, roots, first + lane)
    }

    lanes = found & ~done
    mark_children(list, group, lanes & ~only_linked, edit marks)
    done |= lanes
    waiting = marked_in(marks, group) & ~done
  }

  done
}

// Each of the node's children is `empty`, or is marked, or is in one of these lanes.
spec fn is_followed(list: [Node], marks: [u8], first: Int, lanes: u64, id: Int) -> Bool {
  0 <= id < list.size
    and (list[id].low == nodes.empty or is_marked(marks, list[id].low))
    and (is_marked(marks, list[id].high) or has_bit(lanes, list[id].high - first))
}

proof fn linked_lanes_are_under(list: [Node], roots: [NodeId], first: Size, found: u64, lane: Int) {
  require is_well_formed(list), has_bit(found, lane)
  require every at in 0..group_size {
    if has_bit(found, at) {
      is_under(list, roots, first + at)
        or (has_bit(found, at + 1)
          and first + at + 1 < list.size
          and has_child(list[first + at + 1], first + at))
    }
  }

  decreases group_size - lane
  claim is_under(list, roots, first + lane)

  if not is_under(list, roots, first + lane) {
    linked_lanes_are_under(list, roots, first, found, lane + 1)
  }
}

// Adds each lane that's just below one of the lanes that's in `links`, and so on down.
inline fn with_linked(lanes: u64, links: u64) -> u64 {
  claim every lane in 0..64 {
    has_bit(result, lane)
      == (has_bit(lanes, lane) or (has_bit(result, lane + 1) and has_bit(links, lane + 1)))
  } by bits

  var found = lanes, long_links = links
  for step in 0..6 {
    found |= (found & long_links) >> (1 << step)
    long_links &= long_links <<% (1 << step)
  }

  found
}

pub simd fn Reached.new(
  list: NodeList,
  roots: [NodeId],
  settled: Settled,
  edit marks: Marks,
) -> Reached {
  spec all = list.all()
  spec is_ready = is_well_formed(all)
    and are_clear(old marks)
    and settled.describes(all)
    and every root in roots { root < all.size }
  claim result.is_live(nodes.empty) and result.is_live(nodes.unit)
  claim every root in roots { result.is_live(root) }

  // The live nodes include every child of a live node, and are just those that are under a root.
  claim if is_ready { result.is_closed(all) and are_clear(marks) }
  claim if is_ready {
    every id in 0..all.size { result.is_live(id) == is_under(all, roots, id) }
  }

  end = Int(roots.max() else 0) + 1
  cover_ids(edit marks, end)
  marks[..terminal_count].fill(1)
  for root in roots {
    invariant marks.size >= end.round_up(group_size) and marks[0] != 0 and marks[1] != 0
    invariant if is_ready { marks_only_under(all, roots, marks) }

    marks[root] = 1
  }

  var groups = List.filled(end.ceil_div(group_size), u64(0))
  for group in reverse 0..groups.size {
    invariant every root in roots { is_found(groups, marks, group, root) }
    invariant is_found(groups, marks, group, 0) and is_found(groups, marks, group, 1)
    invariant if is_ready { marks_only_under(all, roots, marks) }
    invariant if is_ready {
      every id in group * group_size..marks.size { marks[id] == 0 }
    }

    invariant if is_ready {
      every id in group * group_size..groups.size * group_size {
        if has_id(groups, id) {
          id < all.size
            and is_under(all, roots, id)
            and is_found(groups, marks, group, all[id].low)
            and is_found(groups, marks, group, all[id].high)
        }
      }
    }

    if group + 1 == settled.group_count and settled.tops.all(id => marks[id] != 0) {
      prove every id in 0..settled.end() {
        if is_ready { is_under(all, roots, id) }
      } by {
        settled_nodes_are_under(settled, all, roots, id)
      }

      groups[..group + 1].fill(u64.max_value())
      marks[..(group + 1) * group_size].fill(0)
      break
    }

    groups[group] = close_group(list, group, edit marks, proof_only(roots))
    if groups[group] != 0 { marks.chunk(group, group_size).fill(0) }
  }

  reached = Reached.of_groups(groups)
  prove if is_ready { reached.is_closed(all) }
  prove every id in 0..all.size {
    if is_ready and is_under(all, roots, id) { reached.is_live(id) }
  } by {
    closed_sets_have_all_under(reached, all, roots, id)
  }

  reached
}

// Finds the nodes under one root, for a call that only reads the pool, and so can't use its marks.
pub fn Reached.under(list: NodeList, root: NodeId) -> Reached {
  spec is_ready = is_well_formed(list.all()) and root < list.end()
  claim result.is_live(root)
  claim if is_ready { result.is_closed(list.all()) }
  claim every id in max(root, 1) + 1..list.end() {
    if is_ready { not result.is_live(id) }
  } by {
    none_is_above(list.all(), [root], max(root, 1), id)
  }

  var marks: Marks = []
  Reached(list, [root], Settled.new(), edit marks)
}

// The groups from `done_from` on are finished, and the earlier ids only have marks.
spec fn is_found(groups: [u64], marks: [u8], done_from: Int, id: Int) -> Bool {
  if id < done_from * group_size { is_marked(marks, id) } else { has_id(groups, id) }
}

proof fn settled_nodes_are_under(settled: Settled, list: [Node], roots: [NodeId], id: Int) {
  require is_well_formed(list), settled.describes(list), 0 <= id < settled.end()
  require every top in settled.tops { is_under(list, roots, top) }
  decreases settled.end() - id
  claim is_under(list, roots, id)

  prove every parent in id + 1..settled.end() { is_under(list, roots, parent) } by {
    settled_nodes_are_under(settled, list, roots, parent)
  }
}

proof fn closed_sets_have_all_under(live: Reached, list: [Node], roots: [NodeId], id: Int) {
  require live.is_closed(list),
    is_under(list, roots, id),
    every root in roots { live.is_live(root) }
  decreases list.size - id
  claim live.is_live(id)

  prove every parent in id + 1..list.size {
    if is_under(list, roots, parent) { live.is_live(parent) }
  } by {
    closed_sets_have_all_under(live, list, roots, parent)
  }
}

// Leaves out the nodes that only add their item to the sets of the node before them.
pub inline fn Reached.without_adders(take self, list: NodeList) -> Reached {
  claim result.groups.size == @groups.size
  claim every id in 0..@groups.size * group_size {
    result.is_live(id) == (@is_live(id) and not only_adds(list.all(), id))
  }

  var groups = take @groups
  for group, edit lanes in groups {
    invariant every id in 0..groups.size * group_size {
      has_id(groups, id)
        == (has_id(old @groups, id) and (id >= group * group_size or not only_adds(list.all(), id)))
    }

    if lanes != 0 { lanes &= ~list.lanes_that_only_add(group) }
  }

  Reached.of_groups(groups)
}

inline fn Reached.of_groups(take groups: List<u64>) -> Reached {
  claim result.groups == groups
  claim every id in 0..groups.size * group_size { result.is_live(id) == has_id(groups, id) }

  var ranks = List.filled(groups.size, u32(0)), size = 0
  for group, bits in groups {
    invariant ranks.size == groups.size and size == count_before(groups, group * group_size)
    invariant every earlier in 0..group {
      ranks[earlier] == count_before(groups, earlier * group_size)
    }

    proof count_in_group(groups, group, group_size)
    ranks[group] = u32(size)
    size += bits.count_ones()
  }

  Reached { groups, ranks, size }
}

pub inline fn Reached.has(self, id: NodeId) -> Bool {
  claim result == @is_live(id)

  bits = @groups.get(id / group_size) else return false
  ((bits >> (id % group_size)) & 1) == 1
}

// Returns how many ids before this one were reached, which is a live node's id after a sweep.
pub inline fn Reached.rank(self, id: NodeId) -> NodeId {
  claim result == @new_id(id)

  proof if id / group_size < @groups.size {
    count_in_group(@groups, id / group_size, id % group_size)
  }

  earlier = @groups[id / group_size] & ((u64(1) << (id % group_size)) - 1)
  @ranks[id / group_size] + u32(earlier.count_ones())
}

// Does the same for an id that may be beyond the last group.
pub fn Reached.size_before(self, id: Size) -> Size {
  claim result == @new_id(id)

  if id < @groups.size * group_size { @rank(NodeId(id)) } else { @size }
}

pub inline fn Reached.renumbered(self, node: Node) -> Node {
  claim @renumbers(node, result)

  Node { item: node.item, low: @rank(node.low), high: @rank(node.high) }
}

// Returns the first id that wasn't reached. A sweep leaves the nodes before it where they are.
pub fn Reached.first_gap(self) -> Size {
  claim result <= @groups.size * group_size
  claim not @is_live(result) and every id in 0..result { @is_live(id) }

  group = @groups.find_where(bits => bits != u64.max_value()) else return @groups.size * group_size
  group * group_size + masks.first_set_bit(~@groups[group])
}

// Returns the group's lanes that were reached, from the id `start` on. That can't be in a later
// group.
pub inline fn Reached.lanes_from(self, group: Size, start: Size) -> u64 {
  claim every id in group * group_size..(group + 1) * group_size {
    if start / group_size <= group {
      has_bit(result, id - group * group_size) == (id >= start and @is_live(id))
    }
  }

  var bits = @groups[group]
  if group == start / group_size { bits &= u64.max_value() <<% (start % group_size) }
  bits
}
