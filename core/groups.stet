// Reads and moves nodes in groups of 64, in ways that the compiler can vectorize.

part of nodes

// A group has a *lane* for each of its ids, and a set of lanes is the bits of a u64.
pub const group_size = 64

const terminal_lanes: u64 = 0b11

// Fewer lanes than this are quicker to take one at a time.
pub const min_vector_lanes = 3

// An id for each lane.
pub type Row = [NodeId; group_size]

// Removes the lowest of a group's lanes, and returns its id.
pub inline fn take_lane(group: Size, edit lanes: u64) -> NodeId {
  proved require lanes != 0
  claim has_bit(old lanes, result - group * group_size)
  claim every lane in 0..group_size {
    has_bit(lanes, lane) == (has_bit(old lanes, lane) and group * group_size + lane > result)
  }

  claim every lane in 0..result - group * group_size { not has_bit(old lanes, lane) }

  lane = masks.first_set_bit(lanes)
  lanes = masks.clear_first_set_bit(lanes)
  NodeId(group * group_size) + u32(lane)
}

pub inline fn highest_lane(lanes: u64) -> Int {
  claim lanes == 0 or has_bit(lanes, result)
  claim every lane in 0..group_size { lane <= result or not has_bit(lanes, lane) }

  lanes.bit_width() - 1
}

// Returns the lanes that are above all of the others. Those can't include the top one.
pub inline fn lanes_above(lanes: u64, others: u64) -> u64 {
  claim every lane in 0..group_size {
    if not has_bit(others, 63) {
      has_bit(result, lane) == (has_bit(lanes, lane) and lane > highest_lane(others))
    }
  }

  lanes & (u64.max_value() <<% others.bit_width())
}

// Returns the lanes that are below all of the others.
pub inline fn lanes_below(lanes: u64, others: u64) -> u64 {
  claim every lane in 0..group_size {
    has_bit(result, lane) == (has_bit(lanes, lane) and lane < masks.first_set_bit(others))
  }

  lanes & (others -% 1) & ~others
}

// The processor doesn't foresee a pass that takes the groups downward, but their lanes upward.
pub inline fn NodeList.prefetch_group(self, group: Int) {
  for line in 0..group_size / 8 { @lower.prefetch(group * group_size + line * 8) }
}

// Says if the group is complete and compact, which lets it be handled with vectors.
pub inline fn NodeList.is_plain(self, group: Size) -> Bool {
  @is_compact() and (group + 1) * group_size <= @end()
}

// Returns the low and the high children in a plain group.
pub inline fn NodeList.children_in(self, group: Size) -> (Row, Row) {
  claim (group + 1) * group_size <= @end()
  claim every lane in 0..group_size {
    node = @all()[group * group_size + lane]
    if @is_compact() { result.0[lane] == node.low and result.1[lane] == node.high }
  }

  words = @lower.chunk(group, group_size)
  var lows: Row = [0; group_size], highs: Row = [0; group_size]
  for lane in 0..group_size { lows[lane] = unpacked(words[lane], 0).low }
  for lane in 0..group_size { highs[lane] = unpacked(words[lane], 0).high }
  (lows, highs)
}

// Returns the lanes of a plain group whose nodes have this item.
pub inline fn NodeList.lanes_with_item(self, group: Size, item: u32) -> u64 {
  claim (group + 1) * group_size <= @end()
  claim every lane in 0..group_size {
    if @is_compact() and item != no_item {
      has_bit(result, lane) == (@all()[group * group_size + lane].item == item)
    }
  }

  words = @lower.chunk(group, group_size)
  masks.bitmask_x64(lane => (words[lane] >> (2 * id_bits)) == u64(item) + 1)
}

// Returns the lanes whose nodes are just after a child.
pub inline fn NodeList.lanes_after_child(self, group: Size) -> u64 {
  claim every lane in 0..group_size {
    id = group * group_size + lane
    has_bit(result, lane) == (terminal_count <= id < @end() and @all()[id].earliest_id() == id)
  }

  @lanes_where(group, (id, node) => max(node.low, node.high) + 1 == id)
}

// Returns the lanes whose nodes only add their item to the sets of the node before them.
pub inline fn NodeList.lanes_that_only_add(self, group: Size) -> u64 {
  claim every lane in 0..group_size {
    has_bit(result, lane) == only_adds(@all(), group * group_size + lane)
  }

  @lanes_where(group, (id, node) => node.only_adds(id))
}

pub spec fn only_adds(list: [Node], id: Int) -> Bool {
  terminal_count <= id < list.size and list[id].low == empty and list[id].high + 1 == id
}

inline fn NodeList.lanes_where(self, group: Size, test: fn(NodeId, Node) -> Bool) -> u64 {
  first = NodeId(group * group_size)
  if @is_plain(group) {
    words = @lower.chunk(group, group_size)
    lanes = masks.bitmask_x64(lane => test(first | u32(lane), unpacked(words[lane], 0)))
    return if group == 0 { lanes & ~terminal_lanes } else { lanes }
  }

  var lanes: u64 = 0
  for id in max(Int(first), terminal_count)..min(Int(first) + group_size, @end()) {
    invariant every lane in 0..group_size {
      at = first + lane
      has_bit(lanes, lane)
        == (terminal_count <= at < min(id, @end()) and test(NodeId(at), @all()[at]))
    }

    lanes |= u64(test(NodeId(id), @at(id))) << (id % group_size)
  }

  lanes
}

// Returns true only if each child in the group is `empty`, or has an id from `floor` on.
pub inline fn NodeList.has_children_from(self, group: Size, floor: Size) -> Bool {
  claim if result { @is_plain(group) and floor >= terminal_count }
  claim if result {
    every id in group * group_size..(group + 1) * group_size {
      Node { low, high, .. } = @all()[id]
      (low == empty or low >= floor) and (high == empty or high >= floor)
    }
  }

  if not @is_plain(group) or floor < terminal_count { return false }

  // Subtracting 1 makes `empty` the largest id.
  var lowest = u32.max_value()
  for lower in @lower.chunk(group, group_size) {
    node = unpacked(lower, 0)
    lowest = min(lowest, min(node.low -% 1, node.high -% 1))
  }

  lowest >= floor - 1
}

// A group of compact nodes, on its way from one place to another.
pub type Block { words: [u64; group_size] }

pub spec fn Block.node(self, lane: Int) -> Node {
  opaque

  require 0 <= lane < group_size

  unpacked(@words[lane], 0)
}

spec fn shifted_word(word: u64, shift: Int) -> u64 {
  require -id_mask <= shift <= id_mask

  for_high = u64.wrap(shift) <<% id_bits
  word +% if (word & id_mask) == 0 { for_high } else { for_high +% u64.wrap(shift) }
}

// Says if the node's children are still compact ids once they've moved this far.
pub spec fn can_shift(node: Node, shift: Int) -> Bool {
  -id_mask <= shift <= id_mask
    and 0 <= node.high + shift <= id_mask
    and (node.low == empty or 0 <= node.low + shift <= id_mask)
}

pub spec fn is_shifted(before: Node, shift: Int, after: Node) -> Bool {
  after.item == before.item
    and after.high == before.high + shift
    and after.low == if before.low == empty { 0 } else { before.low + shift }
}

proof fn shifting_is_exact(word: u64, shift: Int) {
  require can_shift(unpacked(word, 0), shift)
  claim is_shifted(unpacked(word, 0), shift, unpacked(shifted_word(word, shift), 0)) by bits
}

// Returns a group that has passed `has_children_from`, with `shift` added to each child but
// `empty`. The children still have to fit.
pub inline fn NodeList.shifted(self, group: Size, shift: Int) -> Block {
  claim (group + 1) * group_size <= @end()
  claim every lane in 0..group_size {
    node = @all()[group * group_size + lane]
    if @is_compact() and can_shift(node, shift) { is_shifted(node, shift, result.node(lane)) }
  } by {
    shifting_is_exact(@lower[group * group_size + lane], shift)
  }

  words = @lower.chunk(group, group_size)
  for_high = u64.wrap(shift) <<% id_bits
  for_both = for_high +% u64.wrap(shift)
  var block = Block { words: [0; group_size] }
  for lane in 0..group_size {
    block.words[lane] = words[lane]
      +% if (words[lane] & id_mask) == 0 { for_high } else { for_both }
  }

  block
}

// Replaces the nodes from `start` on. The list has to be compact.
pub inline fn NodeList.set_block(edit self, start: Size, block: Block) {
  claim @end() == old @end() and @is_compact() == old @is_compact() and start + group_size <= @end()
  claim every id in 0..@end() {
    if @is_compact() {
      @all()[id]
        == if start <= id < start + group_size { block.node(id - start) } else { (old @all())[id] }
    }
  }

  @lower[start..start + group_size].copy_from(block.words)
}

// Says if a node from `start` until `end` has both its children below `floor`. It has to be
// compact.
pub inline fn NodeList.has_node_below(self, start: Size, end: Size, floor: Size) -> Bool {
  claim end <= @end()
  claim every id in start..end {
    if @is_compact() and not result { @all()[id].earliest_id() > floor }
  }

  var lowest = u32.max_value()
  for lower in @lower[start..end] {
    node = unpacked(lower, 0)
    lowest = min(lowest, max(node.low, node.high))
  }

  lowest < floor
}

// Returns the first id from `start` on, from which all nodes until `end` have an earlier item.
pub simd fn NodeList.start_of_items_before(self, item: u32, start: Size, end: Size) -> Size {
  claim min(start, end) <= result <= end
  claim every id in result..min(end, @end()) { @all()[id].item < item }

  var at = end
  while at > start {
    invariant every id in at..min(end, @end()) { @all()[id].item < item }

    if at % group_size == 0 and at - group_size >= start and @is_compact() {
      var latest: u32 = 0
      for lower in @lower[at - group_size..at] { latest = max(latest, unpacked(lower, 0).item) }
      if latest < item {
        at -= group_size
        continue
      }
    }

    if @at(at - 1).item >= item { break }
    at -= 1
  }

  at
}
