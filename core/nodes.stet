// Nodes, and a list that packs most of them into 8 bytes.

import masks

part groups, chains

// A node's position in its list, which is after its children's. The first two are the terminals.
pub type NodeId = u32

// The family with no sets.
pub const empty: NodeId = 0

// The family whose only set is the empty set.
pub const unit: NodeId = 1

pub const terminal_count = 2

// The terminals have this item, so that they come after every other node.
pub const no_item: u32 = 0xffff_ffff

// The sets of `low`, together with the sets of `high` with `item` added to each. Every item in
// those two is greater than `item`, and `high` isn't empty.
pub data Node { item: u32, low: NodeId, high: NodeId }

// The id just after both of the node's children.
pub inline fn Node.earliest_id(self) -> Int { Int(max(@low, @high)) + 1 }

// The nodes from `start` until `end`, which all have this item.
pub data Run { item: u32, start: Size, end: Size }

const terminal = Node { item: no_item, low: empty, high: empty }

const id_bits = 24
const id_mask = (1 << id_bits) - 1

pub const max_narrow_id = id_mask

// Packs the low 24 bits of each child and the low 16 of the item. The item is stored plus one, so
// that the terminals' has no upper bits.
inline fn lower_bits(node: Node) -> u64 {
  u64(node.low & id_mask)
    | (u64(node.high & id_mask) << id_bits)
    | (u64(node.item +% 1) <<% (2 * id_bits))
}

inline fn upper_bits(node: Node) -> u32 {
  (node.low >> id_bits) | ((node.high >> id_bits) << 8) | ((node.item +% 1) & 0xffff_0000)
}

inline fn unpacked(lower: u64, upper: u32) -> Node {
  Node {
    item: (u32(lower >> (2 * id_bits)) | (upper & 0xffff_0000)) -% 1,
    low: u32(lower & id_mask) | (upper <<% id_bits),
    high: u32((lower >> id_bits) & id_mask) | ((upper >> 8) <<% id_bits),
  }
}

// Packing loses nothing, and a node with small enough parts needs no upper bits.
pub proof fn packing_is_exact(node: Node) {
  claim unpacked(lower_bits(node), upper_bits(node)) == node by bits
  claim (upper_bits(node) == 0)
    == ((node.item < 65_535 or node.item == no_item)
      and node.low < 1 << 24
      and node.high < 1 << 24) by bits
}

// The list is *narrow* until some node has upper bits. From then on `upper` is as long as `lower`.
pub type NodeList { pub readonly lower: List<u64>, upper: List<u32> }

pub fn NodeList.new() -> NodeList {
  NodeList { lower: List.filled(terminal_count, lower_bits(terminal)), upper: [] }
}

// The id that the next node will get.
pub inline fn NodeList.end(self) -> Size { @lower.size }

pub inline fn NodeList.is_narrow(self) -> Bool { @upper.is_empty() }

pub inline fn NodeList.at(self, id: Int) -> Node {
  if @is_narrow() { @narrow_at(id) } else { unpacked(@lower[id], @upper[id]) }
}

// This saves a test in a hot loop. The list has to be narrow.
pub inline fn NodeList.narrow_at(self, id: Int) -> Node { unpacked(@lower[id], 0) }

pub inline fn NodeList.prefetch(self, id: Int) { @lower.prefetch(id) }

// Divides the nodes after the terminals into the longest runs that it can.
pub simd fn NodeList.runs(self) -> List<Run> {
  var runs = List<Run>(), start = terminal_count
  while start < @end() {
    item = @at(start).item
    var end = start + 1
    if @is_narrow() {
      end += @lower[end..].find_where(lower => unpacked(lower, 0).item != item) else (@end() - end)
    } else {
      while end < @end() and @at(end).item == item { end += 1 }
    }

    runs.push(Run { item, start, end })
    start = end
  }

  runs
}

// Pushes the nodes of another list, apart from its terminals.
pub fn NodeList.extend(edit self, other: NodeList) {
  if @is_narrow() and other.is_narrow() {
    @lower.extend(other.lower[terminal_count..])
  } else {
    for id in terminal_count..other.end() { @push(other.at(id)) }
  }
}

pub inline fn NodeList.push(edit self, node: Node) {
  if upper_bits(node) != 0 or not @is_narrow() {
    @upper.grow_to(@lower.size, 0)
    @upper.push(upper_bits(node))
  }

  @lower.push(lower_bits(node))
}

// Gives the list upper bits, so that it can `set` any node.
pub fn NodeList.widen(edit self) { @upper.grow_to(@lower.size, 0) }

// Adds places for `set` to fill.
pub fn NodeList.grow_by(edit self, count: Size) {
  @lower.grow_by(count, 0)
  if not @is_narrow() { @upper.grow_by(count, 0) }
}

// Replaces a node. It may only have upper bits if the list already does.
pub inline fn NodeList.set(edit self, id: Int, node: Node) {
  @narrow_set(id, node)
  if not @is_narrow() { @upper[id] = upper_bits(node) }
}

// This saves a test in a hot loop. The list has to be narrow.
pub inline fn NodeList.narrow_set(edit self, id: Int, node: Node) { @lower[id] = lower_bits(node) }

pub fn NodeList.truncate(edit self, end: Size) {
  require end >= terminal_count

  @lower.truncate(end)
  @upper.truncate(end)
}
