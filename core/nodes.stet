// Nodes, and a list that packs most of them into 8 bytes.

import masks

part groups, chains

// A node's position in its list, which is after its children's. The first two are the terminals.
pub type NodeId = u32

// The family with no sets.
pub const empty: NodeId = 0

// The family whose only set is the empty set.
pub const unit: NodeId = 1

pub const terminal_count = 2

// The terminals have this item, so that they come after every other node.
pub const no_item: u32 = 0xffff_ffff

pub type Item = Int where 0 <= it < no_item

// The sets of `low`, together with the sets of `high` with `item` added to each. Every item in
// those two is greater than `item`, and `high` isn't empty.
pub data Node { item: u32, low: NodeId, high: NodeId }

// The id just after both of the node's children.
pub inline fn Node.earliest_id(self) -> Int { Int(max(@low, @high)) + 1 }

// Says if the node with this id only adds its item to the sets of the node before it, as most of a
// list's nodes do. It has no branch, so that a group of nodes can be tested with vectors.
pub inline fn Node.only_adds(self, id: NodeId) -> Bool { (@low == empty) & (@high + 1 == id) }

// The nodes from `start` until `end`, which all have this item.
pub data Run { item: u32, start: Size, end: Size }

pub spec fn Run.has(self, item: u32, id: Int) -> Bool { @item == item and @start <= id < @end }

const terminal = Node { item: no_item, low: empty, high: empty }

const id_bits = 24
const id_mask = (1 << id_bits) - 1

pub const max_compact_id = id_mask

// Packs the low 24 bits of each child and the low 16 of the item. The item is stored plus one, so
// that the terminals' has no upper bits.
inline fn lower_bits(node: Node) -> u64 {
  u64(node.low & id_mask)
    | (u64(node.high & id_mask) << id_bits)
    | (u64(node.item +% 1) <<% (2 * id_bits))
}

inline fn upper_bits(node: Node) -> u32 {
  (node.low >> id_bits) | ((node.high >> id_bits) << 8) | ((node.item +% 1) & 0xffff_0000)
}

inline fn unpacked(lower: u64, upper: u32) -> Node {
  Node {
    item: (u32(lower >> (2 * id_bits)) | (upper & 0xffff_0000)) -% 1,
    low: u32(lower & id_mask) | (upper <<% id_bits),
    high: u32((lower >> id_bits) & id_mask) | ((upper >> 8) <<% id_bits),
  }
}

// Packing loses nothing, and a node with small enough parts needs no upper bits.
pub proof fn packing_is_exact(node: Node) {
  claim unpacked(lower_bits(node), upper_bits(node)) == node by bits
  claim (upper_bits(node) == 0)
    == ((node.item < 65_535 or node.item == no_item)
      and node.low < 1 << 24
      and node.high < 1 << 24) by bits
}

// The list is *compact* until some node has upper bits. From then on `upper` is as long as `lower`.
pub type NodeList { pub readonly lower: List<u64>, upper: List<u32> }
  claim @lower.size >= terminal_count
  claim @upper.is_empty() or @upper.size == @lower.size

// The nodes, unpacked.
pub spec fn NodeList.all(self) -> [Node] {
  opaque

  claim result.size == @lower.size

  range_list(0, @lower.size).map(id => unpacked(@lower[id], @upper.get(id) else 0))
}

// Says if the node needs no upper bits.
pub spec fn is_small(node: Node) -> Bool {
  (node.item < 65_535 or node.item == no_item) and node.low <= id_mask and node.high <= id_mask
}

// The list starts with the terminals. Each other node is after its children, has an item before
// theirs, and adds it to some set.
pub spec fn is_well_formed(list: [Node]) -> Bool {
  terminal_count <= list.size <= 1 << 32
    and list[empty] == terminal
    and list[unit] == terminal
    and every id in terminal_count..list.size { can_follow(list, id, list[id]) }
}

// Says if this node may come after the list's first `end`.
pub spec fn can_follow(list: [Node], end: Int, node: Node) -> Bool {
  node.low < end <= list.size
    and empty < node.high < end
    and node.item < list[node.low].item
    and node.item < list[node.high].item
}

// Equal nodes have the same lower bits, in any list.
pub spec fn lower_of(node: Node) -> u64 {
  opaque
  lower_bits(node)
}

pub proof fn lower_bits_are_kept(list: NodeList, id: Int) {
  require 0 <= id < list.end()
  claim list.lower[id] == lower_of(list.all()[id])
}

pub proof fn compact_nodes_are_small(list: NodeList) {
  claim if list.is_compact() {
    every node in list.all() { is_small(node) }
  }
}

pub fn NodeList.new() -> NodeList {
  claim result.all() == [terminal, terminal]

  NodeList { lower: List.filled(terminal_count, lower_bits(terminal)), upper: [] }
}

// The id that the next node will get.
pub inline fn NodeList.end(self) -> Size { @lower.size }

pub inline fn NodeList.is_compact(self) -> Bool { @upper.is_empty() }

pub inline fn NodeList.at(self, id: Int) -> Node {
  claim 0 <= id < @end() and result == @all()[id]

  if @is_compact() { @compact_at(id) } else { unpacked(@lower[id], @upper[id]) }
}

// This saves a test in a hot loop. The list has to be compact.
pub inline fn NodeList.compact_at(self, id: Int) -> Node {
  claim 0 <= id < @end()
  claim if @is_compact() { result == @all()[id] }

  unpacked(@lower[id], 0)
}

pub inline fn NodeList.prefetch(self, id: Int) { @lower.prefetch(id) }

// Says if these runs, one after another, are the nodes from the terminals until `end`.
pub spec fn are_runs(list: [Node], runs: [Run], end: Int) -> Bool {
  end == end_of_runs(runs, runs.size) and every at, run in runs {
    run.start == end_of_runs(runs, at)
      and terminal_count <= run.start < run.end <= list.size
      and every id in run.start..run.end { list[id].item == run.item }
  }
}

// Where the first few runs end.
pub spec fn end_of_runs(runs: [Run], count: Int) -> Int {
  if 0 < count <= runs.size { runs[count - 1].end } else { terminal_count }
}

// Divides the nodes after the terminals into the longest runs that it can.
pub simd fn NodeList.runs(self) -> List<Run> {
  claim are_runs(@all(), result, @end())

  var runs = List<Run>(), start = terminal_count
  while start < @end() {
    item = @at(start).item
    var end = start + 1
    if @is_compact() {
      end += @lower[end..].find_where(lower => unpacked(lower, 0).item != item) else (@end() - end)
    } else {
      while end < @end() and @at(end).item == item {
        invariant start < end <= @end() and every id in start..end { @all()[id].item == item }

        end += 1
      }
    }

    runs.push(Run { item, start, end })
    start = end
  }

  runs
}

// Pushes the nodes of another list, apart from its terminals.
pub fn NodeList.extend(edit self, other: NodeList) {
  claim @all() == old @all() + other.all()[terminal_count..]

  if @is_compact() and other.is_compact() {
    @lower.extend(other.lower[terminal_count..])
  } else {
    for id in terminal_count..other.end() {
      invariant @all() == old @all() + other.all()[terminal_count..id]

      @push(other.at(id))
    }
  }
}

pub inline fn NodeList.push(edit self, node: Node) {
  claim @all() == old @all() + [node]

  proof packing_is_exact(node)

  if upper_bits(node) != 0 or not @is_compact() {
    @upper.grow_to(@lower.size, 0)
    @upper.push(upper_bits(node))
  }

  @lower.push(lower_bits(node))
}

// Adds places for `set` to fill.
pub fn NodeList.grow_by(edit self, count: Size) {
  claim (old @all()).is_prefix_of(@all())

  if not @is_compact() { @upper.grow_by(count, 0) }
  @lower.grow_by(count, 0)
}

// Replaces a node. It may only have upper bits if the list already does.
pub inline fn NodeList.set(edit self, id: Int, node: Node) {
  claim @end() == old @end() and @is_compact() == old @is_compact() and 0 <= id < @end()
  claim if is_small(node) or not @is_compact() { @all() == (old @all()).with_item_at(id, node) }

  proof packing_is_exact(node)

  @lower[id] = lower_bits(node)
  if not @is_compact() { @upper[id] = upper_bits(node) }
}

// Replaces a node with any other.
pub inline fn NodeList.put(edit self, id: Int, node: Node) {
  claim 0 <= id < @end() and @all() == (old @all()).with_item_at(id, node)

  if upper_bits(node) != 0 { @upper.grow_to(@lower.size, 0) }
  @set(id, node)
}

// This saves a test in a hot loop. The list has to be compact.
pub inline fn NodeList.compact_set(edit self, id: Int, node: Node) {
  claim @end() == old @end() and @upper == old @upper and 0 <= id < @end()
  claim if is_small(node) and @is_compact() { @all() == (old @all()).with_item_at(id, node) }

  @lower[id] = lower_bits(node)
}

pub fn NodeList.truncate(edit self, end: Size) {
  require end >= terminal_count
  claim @all() == (old @all())[..min(end, old @end())]

  @lower.truncate(end)
  @upper.truncate(end)
}
