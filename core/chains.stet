// Reads and writes free chains without unpacking their nodes.

part of nodes

// In a free chain, each node has the item before the last one's, and that node as both children.
// This is what that adds to the lower bits.
const free_chain_step: u64 = (u64(1) | (u64(1) << id_bits)) -% (u64(1) << (2 * id_bits))

// Counts how many nodes from `top` down, up to `max_count`, are a free chain with no gaps in its
// ids. It doesn't count the chain's last node, whose item may be further from the one below.
pub simd fn NodeList.free_chain_size(self, top: NodeId, max_count: Size) -> Size {
  node = @at(top)
  if top < terminal_count or not @is_narrow() { return 0 }
  if node.low != node.high or node.earliest_id() != top { return 0 }

  // Blocks are tested whole, since the compiler can do that with vectors.
  first = @lower[top]
  count = min(max_count, top - terminal_count)
  var size = 0
  while size + 32 <= count {
    block = @lower[top - size - 32..top - size]
    lowest = first -% u64(size + 32) *% free_chain_step
    var differences: u64 = 0
    for at in 0..32 {
      differences |= block[at] ^ (lowest +% u64(at) *% free_chain_step)
    }

    if differences != 0 { break }
    size += 32
  }

  while size < count and @lower[top - size - 1] == first -% u64(size + 1) *% free_chain_step {
    size += 1
  }

  size
}

// Pushes a free chain of `count` nodes on the last node.
pub simd fn NodeList.push_free_chain(edit self, count: Size) {
  require count <= @at(@end() - 1).item
  claim @end() == old @end() + count

  last = u32(@end() - 1)
  item = @at(last).item
  if not @is_narrow() or @end() + count > id_mask {
    for n in 0..u32(count) {
      @push(Node { item: item - n - 1, low: last + n, high: last + n })
    }

    return
  }

  var lower = lower_bits(Node { item: item -% 1, low: last, high: last })
  for _ in 0..count {
    @lower.push(lower)
    lower = lower +% free_chain_step
  }
}
