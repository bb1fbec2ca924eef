// Reads and writes free chains without unpacking their nodes.

part of nodes

// In a free chain, each node has the item before the last one's, and that node as both children.
// This is what that adds to the lower bits.
const free_chain_step: u64 = (u64(1) | (u64(1) << id_bits)) -% (u64(1) << (2 * id_bits))

// Says if the node is the next one up from `below`, whose id is given, in a free chain.
pub spec fn is_free_on(node: Node, id: Int, below: Node) -> Bool {
  node.item == below.item - 1 and node.low == id and node.high == id
}

proof fn step_goes_up(node: Node) {
  require is_small(node), node.item > 0, node.low == node.high, node.low < id_mask
  require node.item != no_item
  claim lower_bits(node) +% free_chain_step
    == lower_bits(Node { item: node.item - 1, low: node.low + 1, high: node.low + 1 }) by bits
}

// Counts how many nodes from `top` down, up to `max_count`, are a free chain with no gaps in its
// ids. It doesn't count the chain's last node, whose item may be further from the one below.
pub simd fn NodeList.free_chain_size(self, top: NodeId, max_count: Size) -> Size {
  claim result <= min(max_count, top)
  claim every id in top - result + 1..top + 1 {
    if is_well_formed(@all()) { is_free_on(@all()[id], id - 1, @all()[id - 1]) }
  }

  node = @at(top)
  if top < terminal_count or not @is_compact() { return 0 }
  if node.low != node.high or node.earliest_id() != top { return 0 }

  // Blocks are tested whole, since the compiler can do that with vectors.
  count = min(max_count, top - terminal_count)
  var size = 0
  while size + 32 <= count {
    block = @lower[top - size - 32..top - size + 1]
    var differences: u64 = 0
    for at in 0..32 {
      invariant differences != 0 or @steps_up(top - size - 32, top - size - 32 + at)

      differences |= (block[at] +% free_chain_step) ^ block[at + 1]
    }

    if differences != 0 { break }
    size += 32
  }

  while size < count and @lower[top - size - 1] +% free_chain_step == @lower[top - size] {
    size += 1
  }

  prove every id in top - size + 1..top + 1 {
    if is_well_formed(@all()) { is_free_on(@all()[id], id - 1, @all()[id - 1]) }
  } by {
    @steps_are_chain(top - size, top, id)
  }

  size
}

// Each node after `bottom`, up to `top`, is packed as the one before it plus a step.
spec fn NodeList.steps_up(self, bottom: Int, top: Int) -> Bool {
  0 <= bottom
    and top < @end()
    and every id in bottom..top { @lower[id] +% free_chain_step == @lower[id + 1] }
}

proof fn step_goes_down(below: u64, above: u64) {
  spec upper = unpacked(above, 0)
  spec lower = unpacked(below, 0)

  require below +% free_chain_step == above,
    upper.low == upper.high,
    upper.low > 0,
    upper.item != no_item

  claim lower.low == upper.low - 1
    and lower.high == lower.low
    and (lower.item == upper.item + 1 or lower.item == no_item) by bits
}

proof fn NodeList.steps_are_chain(self, bottom: Int, top: Int, id: Int) {
  require @is_compact(),
    is_well_formed(@all()),
    @steps_up(bottom, top),
    terminal_count <= bottom < id <= top
  require @all()[top].low == top - 1, @all()[top].high == top - 1
  decreases top - id
  claim is_free_on(@all()[id], id - 1, @all()[id - 1])
    and @all()[id - 1].low == id - 2
    and @all()[id - 1].high == id - 2

  if id < top { @steps_are_chain(bottom, top, id + 1) }
  prove can_follow(@all(), id, @all()[id]) and can_follow(@all(), id - 1, @all()[id - 1])
  prove @all()[id] == unpacked(@lower[id], 0) and @all()[id - 1] == unpacked(@lower[id - 1], 0)
  step_goes_down(@lower[id - 1], @lower[id])
}

// Pushes a free chain of `count` nodes on the last node.
pub simd fn NodeList.push_free_chain(edit self, count: Size) {
  require count <= @at(@end() - 1).item
  claim @end() == old @end() + count and (old @all()).is_prefix_of(@all())
  claim every id in old @end()..@end() { is_free_on(@all()[id], id - 1, @all()[id - 1]) }

  last = u32(@end() - 1)
  item = @at(last).item
  if not @is_compact() or @end() + count > id_mask or item == no_item {
    for n in 0..u32(count) {
      invariant @end() == old @end() + n and (old @all()).is_prefix_of(@all())

      @push(Node { item: item - n - 1, low: last + n, high: last + n })
    }

    return
  }

  var lower = lower_bits(Node { item: item -% 1, low: last, high: last })
  for n in 0..count {
    invariant @all()[@end() - 1].item == item - n
    invariant n == count
      or lower
        == lower_bits(Node { item: u32(item - n - 1), low: u32(last + n), high: u32(last + n) })

    spec node = Node { item: u32(item - n - 1), low: u32(last + n), high: u32(last + n) }
    spec before = @all()
    proof packing_is_exact(node)
    proof if n + 1 < count { step_goes_up(node) }
    @lower.push(lower)
    prove @all() == before + [node]
    lower = lower +% free_chain_step
  }
}
