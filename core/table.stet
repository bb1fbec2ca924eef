// Stores each distinct node once, so that equal families have equal ids.

import bitset { BitSet }
import ./hashing { mix }
import ./nodes { Node, NodeId, NodeList, empty, no_item, terminal_count, unit }

const prefetch_distance = 32

pub type NodeTable {
  pub readonly nodes: NodeList,

  // A hash table with linear probing, which is at most half full. Its size is a power of two. A
  // slot is 0 if it's unused. Otherwise its low bits are an id, and the bits that no id needs are a
  // tag from the node's hash, so that a search seldom has to load a node that doesn't match.
  slots: List<u32>,

  // The first of the swept nodes, which are linked by `low`. The list ends at `empty`.
  first_vacant: NodeId,

  // How many nodes are stored, not counting the terminals.
  pub readonly size: Size,
}

pub fn NodeTable.new() -> NodeTable {
  NodeTable { nodes: NodeList.new(), slots: List.filled(16, u32(0)), first_vacant: empty, size: 0 }
}

pub inline fn NodeTable.find(self, node: Node) -> NodeId? {
  code = hash(node)
  id_mask = @id_mask()
  tag = u32.wrap(code) & ~id_mask
  var at = @first_slot(code)
  while @slots[at] != 0 {
    id = @slots[at] ^ tag
    if id <= id_mask and @nodes.at(id) == node { return id }
    at = (at + 1) & (@slots.size - 1)
  }

  none
}

// Stores a node that `find` didn't find.
pub inline fn NodeTable.add(edit self, node: Node) -> NodeId {
  var id = @first_vacant
  if id != empty {
    @first_vacant = @nodes.at(id).low
    @nodes.set(id, node)
  } else {
    // No node is vacant, so all of them are stored.
    if @nodes.end() * 2 == @slots.size { @rebuild_slots(@slots.size * 2, _ => true) }
    id = NodeId(@nodes.end())
    @nodes.push(node)
  }

  @index(id)
  @size += 1
  id
}

// Returns the ids of the terminals, the roots and every node under them.
pub fn NodeTable.reachable(self, take roots: List<NodeId>) -> BitSet {
  var reached = BitSet.of([empty, unit]), waiting = roots
  while waiting.pop() is some(start) {
    var id = start
    while reached.add(id) {
      waiting.push(@nodes.at(id).high)
      id = @nodes.at(id).low
    }
  }

  reached
}

// Recycles every node but those in `live`, which has to come from `reachable`. No node moves.
pub fn NodeTable.sweep(edit self, live: BitSet) {
  @first_vacant = empty
  @size = 0
  for id in reverse terminal_count..@nodes.end() {
    if live.has(id) {
      @size += 1
    } else {
      @nodes.set(id, Node { item: no_item, low: @first_vacant, high: empty })
      @first_vacant = NodeId(id)
    }
  }

  @rebuild_slots(@slots.size, id => live.has(id))
}

fn NodeTable.rebuild_slots(edit self, size: Size, is_stored: fn(Int) -> Bool) {
  @slots.clear()
  @slots.grow_to(size, 0)
  for id in terminal_count..@nodes.end() {
    // Slots are far apart in memory, so each is loaded well before it's needed.
    later = id + prefetch_distance
    if later < @nodes.end() and is_stored(later) {
      @slots.prefetch(@first_slot(hash(@nodes.at(later))))
    }

    if is_stored(id) { @index(NodeId(id)) }
  }
}

inline fn NodeTable.index(edit self, id: NodeId) {
  code = hash(@nodes.at(id))
  var at = @first_slot(code)
  while @slots[at] != 0 { at = (at + 1) & (@slots.size - 1) }
  @slots[at] = (u32.wrap(code) & ~@id_mask()) | id
}

fn NodeTable.id_mask(self) -> u32 { u32(@slots.size / 2 - 1) }

// The position and the tag come from different bits of the hash.
fn NodeTable.first_slot(self, code: u64) -> Int { Int(code >> 31) & (@slots.size - 1) }

fn hash(node: Node) -> u64 {
  mix(((u64(node.low) << 32) | u64(node.high)) +% u64(node.item) *% 0xd6e8_feb8_6659_fd93)
}
