// Finds room for new nodes.

part of zdd

const min_memo_size = 64

// Returns the one node for this family, and adds it if it isn't stored.
inline fn Pool.make(edit self, item: u32, low: NodeId, high: NodeId) -> NodeId fails Full {
  if high == nodes.empty { return low }

  node = Node { item, low, high }
  if @stored.find(node) is some(id) { return id }
  if @stored.size == @capacity {
    @unfinished.clear()
    fail Full { capacity: @capacity }
  }

  if @stored.size > @memo.entries.size { @memo.resize(@memo.entries.size * 2) }
  @work.nodes_made += 1
  @stored.add(node)
}
