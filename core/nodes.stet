// Nodes, and a list that packs most of them into 8 bytes.

import masks

// A node's position in its list, which is after its children's. The first two are the terminals.
pub type NodeId = u32

// The family with no sets.
pub const empty: NodeId = 0

// The family whose only set is the empty set.
pub const unit: NodeId = 1

pub const terminal_count = 2

// The terminals have this item, so that they come after every other node.
pub const no_item: u32 = 0xffff_ffff

// The sets of `low`, together with the sets of `high` with `item` added to each. Every item in
// those two is greater than `item`, and `high` isn't empty.
pub data Node { item: u32, low: NodeId, high: NodeId }

// The id just after both of the node's children.
pub inline fn Node.earliest_id(self) -> Int { Int(max(@low, @high)) + 1 }

// The nodes from `start` until `end`, which all have this item.
pub data Run { item: u32, start: Size, end: Size }

// The ids are often taken in groups, with a bit of a u64 for each *lane* of the group.
pub const group_size = 64

const terminal_lanes: u64 = 0b11

// Fewer lanes than this are quicker to take one at a time.
pub const min_vector_lanes = 3

// An id for each lane.
pub type Row = [NodeId; group_size]

// Visits the ids of a group's lanes, in order.
pub inline fn each_lane(group: Size, lanes: u64, visit: fn(NodeId)) {
  first = NodeId(group * group_size)
  var rest = lanes
  while rest != 0 {
    visit(first | u32(rest.trailing_zeros()))
    rest = masks.clear_first_set_bit(rest)
  }
}

const terminal = Node { item: no_item, low: empty, high: empty }

const id_bits = 24
const id_mask = (1 << id_bits) - 1

pub const max_narrow_id = id_mask

// Packs the low 24 bits of each child and the low 16 of the item. The item is stored plus one, so
// that the terminals' has no upper bits.
inline fn lower_bits(node: Node) -> u64 {
  u64(node.low & id_mask)
    | (u64(node.high & id_mask) << id_bits)
    | (u64(node.item +% 1) <<% (2 * id_bits))
}

inline fn upper_bits(node: Node) -> u32 {
  (node.low >> id_bits) | ((node.high >> id_bits) << 8) | ((node.item +% 1) & 0xffff_0000)
}

inline fn unpacked(lower: u64, upper: u32) -> Node {
  Node {
    item: (u32(lower >> (2 * id_bits)) | (upper & 0xffff_0000)) -% 1,
    low: u32(lower & id_mask) | (upper <<% id_bits),
    high: u32((lower >> id_bits) & id_mask) | ((upper >> 8) <<% id_bits),
  }
}

// `upper` stays empty until some node has upper bits. From then on it's as long as `lower`.
pub type NodeList { pub readonly lower: List<u64>, upper: List<u32> }

pub fn NodeList.new() -> NodeList {
  NodeList { lower: List.filled(terminal_count, lower_bits(terminal)), upper: [] }
}

// The id that the next node will get.
pub inline fn NodeList.end(self) -> Size { @lower.size }

pub inline fn NodeList.is_narrow(self) -> Bool { @upper.is_empty() }

pub inline fn NodeList.at(self, id: Int) -> Node {
  if @is_narrow() { @narrow_at(id) } else { unpacked(@lower[id], @upper[id]) }
}

// This saves a test in a hot loop. The list has to be narrow.
pub inline fn NodeList.narrow_at(self, id: Int) -> Node { unpacked(@lower[id], 0) }

pub inline fn NodeList.prefetch(self, id: Int) { @lower.prefetch(id) }

// The processor doesn't foresee a pass that takes the groups downward, but their lanes upward.
pub inline fn NodeList.prefetch_group(self, group: Int) {
  for line in 0..group_size / 8 { @lower.prefetch(group * group_size + line * 8) }
}

// Says if the group is complete and narrow, which lets it be handled with vectors.
pub inline fn NodeList.is_plain(self, group: Size) -> Bool {
  @is_narrow() and (group + 1) * group_size <= @end()
}

// Returns the low and the high children in a plain group.
pub inline fn NodeList.children_in(self, group: Size) -> (Row, Row) {
  words = @lower.chunk(group, group_size)
  var lows: Row = [0; group_size], highs: Row = [0; group_size]
  for lane in 0..group_size { lows[lane] = unpacked(words[lane], 0).low }
  for lane in 0..group_size { highs[lane] = unpacked(words[lane], 0).high }
  (lows, highs)
}

// Returns the lanes of a plain group whose nodes have this item.
pub inline fn NodeList.lanes_with_item(self, group: Size, item: u32) -> u64 {
  words = @lower.chunk(group, group_size)
  masks.bitmask_x64(lane => (words[lane] >> (2 * id_bits)) == u64(item) + 1)
}

// Returns the lanes whose nodes are just after a child.
pub inline fn NodeList.lanes_after_child(self, group: Size) -> u64 {
  @lanes_where(group, (id, node) => max(node.low, node.high) +% 1 == id)
}

// Returns the lanes whose nodes only add their item to the sets of the node before them.
pub inline fn NodeList.lanes_that_only_add(self, group: Size) -> u64 {
  @lanes_where(group, (id, node) => (node.low == empty) & (node.high +% 1 == id))
}

inline fn NodeList.lanes_where(self, group: Size, test: fn(NodeId, Node) -> Bool) -> u64 {
  first = NodeId(group * group_size)
  if @is_plain(group) {
    words = @lower.chunk(group, group_size)
    lanes = masks.bitmask_x64(lane => test(first | u32(lane), unpacked(words[lane], 0)))
    return if group == 0 { lanes & ~terminal_lanes } else { lanes }
  }

  var lanes: u64 = 0
  for id in max(Int(first), terminal_count)..min(Int(first) + group_size, @end()) {
    lanes |= u64(test(NodeId(id), @at(id))) << (id % group_size)
  }

  lanes
}

// Returns true only if each child in the group is `empty`, or has an id from `floor` on.
pub inline fn NodeList.has_children_from(self, group: Size, floor: Size) -> Bool {
  if not @is_plain(group) or floor < terminal_count { return false }

  // Subtracting 1 makes `empty` the largest id.
  var lowest = u32.max_value()
  for lower in @lower.chunk(group, group_size) {
    node = unpacked(lower, 0)
    lowest = min(lowest, min(node.low -% 1, node.high -% 1))
  }

  lowest >= floor - 1
}

// A group of narrow nodes, on its way from one place to another.
pub type Block { words: [u64; group_size] }

// Returns a group that has passed `has_children_from`, with `shift` added to each child but
// `empty`. The children still have to fit.
pub inline fn NodeList.shifted(self, group: Size, shift: Int) -> Block {
  words = @lower.chunk(group, group_size)
  for_high = u64.wrap(shift) <<% id_bits
  for_both = for_high +% u64.wrap(shift)
  var block = Block { words: [0; group_size] }
  for lane in 0..group_size {
    block.words[lane] = words[lane]
      +% if (words[lane] & id_mask) == 0 { for_high } else { for_both }
  }

  block
}

// Replaces the nodes from `start` on. The list has to be narrow.
pub inline fn NodeList.set_block(edit self, start: Size, block: Block) {
  @lower[start..start + group_size].copy_from(block.words)
}

// Says if a node from `start` until `end` has both its children below `floor`. It has to be narrow.
pub inline fn NodeList.has_node_below(self, start: Size, end: Size, floor: Size) -> Bool {
  var lowest = u32.max_value()
  for lower in @lower[start..end] {
    node = unpacked(lower, 0)
    lowest = min(lowest, max(node.low, node.high))
  }

  lowest < floor
}

// Returns the first id from `start` on, from which all nodes until `end` have an earlier item.
pub simd fn NodeList.start_of_items_before(self, item: u32, start: Size, end: Size) -> Size {
  var at = end
  while at > start {
    if at % group_size == 0 and at - group_size >= start and @is_narrow() {
      var latest: u32 = 0
      for lower in @lower[at - group_size..at] { latest = max(latest, unpacked(lower, 0).item) }
      if latest < item {
        at -= group_size
        continue
      }
    }

    if @at(at - 1).item >= item { break }
    at -= 1
  }

  at
}

// Divides the nodes after the terminals into the longest runs that it can.
pub simd fn NodeList.runs(self) -> List<Run> {
  var runs = List<Run>(), start = terminal_count
  while start < @end() {
    item = @at(start).item
    var end = start + 1
    if @upper.is_empty() {
      end += @lower[end..].find_where(lower => unpacked(lower, 0).item != item) else (@end() - end)
    } else {
      while end < @end() and @at(end).item == item { end += 1 }
    }

    runs.push(Run { item, start, end })
    start = end
  }

  runs
}

// Pushes the nodes of another list, apart from its terminals.
pub fn NodeList.extend(edit self, other: NodeList) {
  if @upper.is_empty() and other.upper.is_empty() {
    @lower.extend(other.lower[terminal_count..])
  } else {
    for id in terminal_count..other.end() { @push(other.at(id)) }
  }
}

pub inline fn NodeList.push(edit self, node: Node) {
  if upper_bits(node) != 0 or not @upper.is_empty() {
    @upper.grow_to(@lower.size, 0)
    @upper.push(upper_bits(node))
  }

  @lower.push(lower_bits(node))
}

// In a free chain, each node has the item before the last one's, and that node as both children.
// This is what that adds to the lower bits.
const free_chain_step: u64 = (u64(1) | (u64(1) << id_bits)) -% (u64(1) << (2 * id_bits))

// Counts how many nodes from `top` down, up to `max_count`, are a free chain with no gaps in its
// ids. It doesn't count the chain's last node, whose item may be further from the one below.
pub simd fn NodeList.free_chain_size(self, top: NodeId, max_count: Size) -> Size {
  node = @at(top)
  if top < terminal_count or not @upper.is_empty() { return 0 }
  if node.low != node.high or node.earliest_id() != top { return 0 }

  // Blocks are tested whole, since the compiler can do that with vectors.
  first = @lower[top]
  count = min(max_count, top - terminal_count)
  var size = 0
  while size + 32 <= count {
    block = @lower[top - size - 32..top - size]
    lowest = first -% u64(size + 32) *% free_chain_step
    var differences: u64 = 0
    for at in 0..32 {
      differences |= block[at] ^ (lowest +% u64(at) *% free_chain_step)
    }

    if differences != 0 { break }
    size += 32
  }

  while size < count and @lower[top - size - 1] == first -% u64(size + 1) *% free_chain_step {
    size += 1
  }

  size
}

// Pushes a free chain of `count` nodes on the last node.
pub simd fn NodeList.push_free_chain(edit self, count: Size) {
  require count <= @at(@end() - 1).item

  last = u32(@end() - 1)
  item = @at(last).item
  if not @upper.is_empty() or @end() + count > id_mask {
    for n in 0..u32(count) {
      @push(Node { item: item - n - 1, low: last + n, high: last + n })
    }

    return
  }

  var lower = lower_bits(Node { item: item -% 1, low: last, high: last })
  for _ in 0..count {
    @lower.push(lower)
    lower = lower +% free_chain_step
  }
}

// Gives the list upper bits, so that it can `set` any node.
pub fn NodeList.widen(edit self) { @upper.grow_to(@lower.size, 0) }

// Adds places for `set` to fill.
pub fn NodeList.grow_by(edit self, count: Size) {
  @lower.grow_by(count, 0)
  if not @is_narrow() { @upper.grow_by(count, 0) }
}

// Replaces a node. It may only have upper bits if the list already does.
pub inline fn NodeList.set(edit self, id: Int, node: Node) {
  @narrow_set(id, node)
  if not @is_narrow() { @upper[id] = upper_bits(node) }
}

// This saves a test in a hot loop. The list has to be narrow.
pub inline fn NodeList.narrow_set(edit self, id: Int, node: Node) { @lower[id] = lower_bits(node) }

pub fn NodeList.truncate(edit self, end: Size) {
  require end >= terminal_count

  @lower.truncate(end)
  @upper.truncate(end)
}
