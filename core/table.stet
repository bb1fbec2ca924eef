// Stores each distinct node once, so that equal families have equal ids.

import ./hashing { mix }
import ./nodes { Node, NodeId, NodeList, terminal_count }
import ./reach { Reached }

const prefetch_distance = 32

pub type NodeTable {
  pub readonly nodes: NodeList,

  // A hash table with linear probing, which is at most half full. Its size is a power of two. A
  // slot is 0 if it's unused. Otherwise its low bits are an id, and the bits that no id needs are a
  // tag from the node's hash, so that a search seldom has to load a node that doesn't match.
  slots: List<u32>,
}

pub fn NodeTable.new() -> NodeTable {
  NodeTable { nodes: NodeList.new(), slots: List.filled(16, u32(0)) }
}

// How many nodes are stored, not counting the terminals.
pub inline fn NodeTable.size(self) -> Int { @nodes.end() - terminal_count }

pub inline fn NodeTable.find(self, node: Node) -> NodeId? {
  code = hash(node)
  id_mask = @id_mask()
  tag = u32.wrap(code) & ~id_mask
  var at = @first_slot(code)
  while @slots[at] != 0 {
    id = @slots[at] ^ tag
    if id <= id_mask and @nodes.at(id) == node { return id }
    at = (at + 1) & (@slots.size - 1)
  }

  none
}

// Stores a node that `find` didn't find.
pub inline fn NodeTable.add(edit self, node: Node) -> NodeId {
  if @nodes.end() * 2 == @slots.size { @rebuild_slots(@slots.size * 2) }
  id = NodeId(@nodes.end())
  @nodes.push(node)
  @index(id)
  id
}

// Drops every node but those in `live`, and closes the gaps. The nodes keep their order.
pub simd fn NodeTable.sweep(edit self, live: Reached) {
  var end = live.first_gap()
  live.each_from(end, id => {
    @nodes.set(end, live.renumbered(@nodes.at(id)))
    end += 1
  })

  @nodes.truncate(end)
  @rebuild_slots(@slots.size)
}

fn NodeTable.rebuild_slots(edit self, size: Size) {
  @slots.clear()
  @slots.grow_to(size, 0)
  for id in terminal_count..@nodes.end() {
    // Slots are far apart in memory, so each is loaded well before it's needed.
    later = id + prefetch_distance
    if later < @nodes.end() { @slots.prefetch(@first_slot(hash(@nodes.at(later)))) }
    @index(NodeId(id))
  }
}

inline fn NodeTable.index(edit self, id: NodeId) {
  code = hash(@nodes.at(id))
  var at = @first_slot(code)
  while @slots[at] != 0 { at = (at + 1) & (@slots.size - 1) }
  @slots[at] = (u32.wrap(code) & ~@id_mask()) | id
}

fn NodeTable.id_mask(self) -> u32 { u32(@slots.size / 2 - 1) }

// The position and the tag come from different bits of the hash.
fn NodeTable.first_slot(self, code: u64) -> Int { Int(code >> 31) & (@slots.size - 1) }

fn hash(node: Node) -> u64 {
  mix(((u64(node.low) << 32) | u64(node.high)) +% u64(node.item) *% 0xd6e8_feb8_6659_fd93)
}
