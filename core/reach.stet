// Finds the nodes under some roots. A node always comes after its children, so that takes one pass
// down the list, and no stack.

import masks
import ./nodes { Node, NodeId, NodeList, each_lane, group_size, terminal_count }

// A byte for each node, in whole groups. They're all 0 between uses.
pub type Marks = List<u8>

pub fn cover_ids(edit marks: Marks, end: Size) { marks.grow_to(end.round_up(group_size), 0) }

// Returns a bit for each id in the group that's marked.
pub inline fn marked_in(marks: [u8], group: Int) -> u64 {
  bytes = marks.chunk(group, group_size)
  masks.bitmask_x64(lane => bytes[lane] != 0)
}

// The terminals, some roots, and every node under them.
pub type Reached {
  pub readonly groups: List<u64>,

  // For each group, how many ids were reached before it.
  ranks: List<u32>,

  pub readonly size: Size,
}

// Some groups at the start of the list that have outlasted a sweep, and will probably outlast more.
pub type Settled {
  group_count: Size = 0,

  // Their nodes that have no parent among them. If all of these are reached, so are the rest.
  tops: List<NodeId> = [],
}

pub fn Settled.new() -> Settled { Settled {} }

// Takes in the groups that a sweep has left as they were, which are those before `first_gap`.
pub fn Settled.extend(edit self, list: NodeList, first_gap: Size, edit marks: Marks) {
  if first_gap / group_size < @group_count { self = Settled {} }

  (start, end) = (@group_count * group_size, first_gap.round_down(group_size))
  if start == end { return }

  for group in start / group_size..end / group_size {
    mark_children(list, group, u64.max_value(), edit marks)
  }

  @tops.retain(id => marks[id] == 0)
  for id in start..end {
    if marks[id] == 0 { @tops.push(NodeId(id)) }
  }

  marks[..end].fill(0)
  @group_count = end / group_size
}

inline fn mark_children(list: NodeList, group: Size, lanes: u64, edit marks: [u8]) {
  each_lane(group, lanes, id => {
    node = list.at(id)
    marks[node.low] = 1
    marks[node.high] = 1
  })
}

// Marks the children of a group's marked nodes, until that marks no more of the group. It returns
// the group's marks.
inline fn close_group(list: NodeList, group: Size, edit marks: [u8]) -> u64 {
  var done: u64 = 0, waiting = marked_in(marks, group)
  if waiting == 0 { return 0 }

  list.prefetch_group(group - 6)

  // Without these, a chain would take a round for each of its nodes.
  links = if waiting == u64.max_value() { 0 } else { list.lanes_after_child(group) }

  // Following the links finds all the children of these.
  only_linked = if links == 0 { 0 } else { list.lanes_that_only_add(group) & ~1 }
  while waiting != 0 {
    lanes = with_linked(waiting, links) & ~done
    mark_children(list, group, lanes & ~only_linked, edit marks)
    done |= lanes
    waiting = marked_in(marks, group) & ~done
  }

  done
}

// Adds each lane that's just below one of the lanes that's in `links`, and so on down.
inline fn with_linked(lanes: u64, links: u64) -> u64 {
  var found = lanes, long_links = links
  for step in 0..6 {
    found |= (found & long_links) >> (1 << step)
    long_links &= long_links <<% (1 << step)
  }

  found
}

pub simd fn Reached.new(
  list: NodeList,
  roots: [NodeId],
  settled: Settled,
  edit marks: Marks,
) -> Reached {
  end = Int(roots.max() else 0) + 1
  cover_ids(edit marks, end)
  marks[..terminal_count].fill(1)
  for root in roots { marks[root] = 1 }

  var groups = List.filled(end.ceil_div(group_size), u64(0))
  for group in reverse 0..groups.size {
    if group + 1 == settled.group_count and settled.tops.all(id => marks[id] != 0) {
      groups[..group + 1].fill(u64.max_value())
      marks[..(group + 1) * group_size].fill(0)
      break
    }

    groups[group] = close_group(list, group, edit marks)
    if groups[group] != 0 { marks.chunk(group, group_size).fill(0) }
  }

  Reached.of_groups(groups)
}

// Leaves out the lanes that `dropped` gives for each group.
pub inline fn Reached.without(take self, dropped: fn(Size) -> u64) -> Reached {
  var groups = take @groups
  for group, edit lanes in groups {
    if lanes != 0 { lanes &= ~dropped(group) }
  }

  Reached.of_groups(groups)
}

inline fn Reached.of_groups(take groups: List<u64>) -> Reached {
  var ranks = List.filled(groups.size, u32(0)), size = 0
  for group, bits in groups {
    ranks[group] = u32(size)
    size += bits.count_ones()
  }

  Reached { groups, ranks, size }
}

pub inline fn Reached.has(self, id: NodeId) -> Bool {
  bits = @groups.get(id / group_size) else return false
  ((bits >> (id % group_size)) & 1) == 1
}

// Returns how many ids before this one were reached, which is a live node's id after a sweep.
pub inline fn Reached.rank(self, id: NodeId) -> NodeId {
  earlier = @groups[id / group_size] & ((u64(1) << (id % group_size)) - 1)
  @ranks[id / group_size] + u32(earlier.count_ones())
}

// Does the same for an id that may be beyond the last group.
pub fn Reached.size_before(self, id: Size) -> Size {
  if id < @groups.size * group_size { @rank(NodeId(id)) } else { @size }
}

pub inline fn Reached.renumbered(self, node: Node) -> Node {
  Node { item: node.item, low: @rank(node.low), high: @rank(node.high) }
}

// Returns the first id that wasn't reached. A sweep leaves the nodes before it where they are.
pub fn Reached.first_gap(self) -> Size {
  group = @groups.find_where(bits => bits != u64.max_value()) else return @size
  group * group_size + (~@groups[group]).trailing_zeros()
}

// Visits the reached ids from `start` on, in order.
pub inline fn Reached.each_from(self, start: Size, visit: fn(NodeId)) {
  for group in start / group_size..@groups.size { @each_in(group, start, visit) }
}

// Does the same for one group.
pub inline fn Reached.each_in(self, group: Size, start: Size, visit: fn(NodeId)) {
  var bits = @groups[group]
  if group == start / group_size { bits &= u64.max_value() <<% (start % group_size) }
  each_lane(group, bits, visit)
}
