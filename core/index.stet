// A hash table that finds a node's id from its contents, for the nodes that were added to it.

import bitset { BitSet }
import ./hashing { mix }
import ./nodes { Node, NodeId, NodeList }

const min_slots = 16
const prefetch_distance = 16

pub type Index {
  // These are in the order that they were added.
  pub readonly ids: List<NodeId> = [],

  // This uses linear probing, and is at most half full. Its size is a power of two. A slot is 0 if
  // it's unused. Otherwise its low bits are an id, and the bits that no id needs are a tag from the
  // node's hash, so that a search seldom has to load a node that doesn't match.
  slots: List<u32>,

  id_mask: u32 = 0xffff,

  // The earliest id that each node could have had. Most searches that will fail end here.
  earliest_ids: BitSet = BitSet.new(),

  // The last node to be added only gets its slot when the next one is, and meanwhile that's loaded.
  unplaced: Node? = none,
}

pub fn Index.new() -> Index { Index { slots: List.filled(min_slots, u32(0)) } }

pub inline fn Index.find(self, list: NodeList, node: Node) -> NodeId? {
  if not @earliest_ids.has(node.earliest_id()) { return none }
  if @unplaced == node { return @ids.last() }

  code = hash(node)
  tag = @tag(code)
  var at = @first_slot(code)
  while @slots[at] != 0 {
    id = @slots[at] ^ tag
    if id <= @id_mask and list.at(id) == node { return id }
    at = @slot_after(at)
  }

  none
}

pub inline fn Index.add(edit self, list: NodeList, id: NodeId) {
  if @unplaced is some(node) { @place(node, @ids[@ids.size - 1]) }

  node = list.at(id)
  @unplaced = node
  @slots.prefetch(@first_slot(hash(node)))
  @earliest_ids.add(node.earliest_id())
  @ids.push(id)
  if @ids.size * 2 > @slots.size or id > @id_mask { @rebuild(list) }
}

// Makes it an index of just these nodes.
pub fn Index.reset(edit self, list: NodeList, take ids: List<NodeId>) {
  @ids = ids
  @rebuild(list)
}

fn Index.rebuild(edit self, list: NodeList) {
  var size = @slots.size
  while @ids.size * 2 > size { size *= 2 }
  while @id_mask < list.end() - 1 { @id_mask = (@id_mask << 1) | 1 }

  @unplaced = none
  @earliest_ids.clear()
  @slots.clear()
  @slots.grow_to(size, 0)
  for at in 0..@ids.size {
    // The nodes and the slots are far apart in memory, so each is loaded well before it's needed.
    if @ids.get(at + 2 * prefetch_distance) is some(later) { list.prefetch(later) }
    if @ids.get(at + prefetch_distance) is some(later) {
      @slots.prefetch(@first_slot(hash(list.at(later))))
    }

    node = list.at(@ids[at])
    @earliest_ids.add(node.earliest_id())
    @place(node, @ids[at])
  }
}

inline fn Index.place(edit self, node: Node, id: NodeId) {
  code = hash(node)
  var at = @first_slot(code)
  while @slots[at] != 0 { at = @slot_after(at) }
  @slots[at] = @tag(code) | id
}

// The position and the tag come from different bits of the hash.
fn Index.first_slot(self, code: u64) -> Int { Int(code >> 31) & (@slots.size - 1) }

fn Index.tag(self, code: u64) -> u32 { u32.wrap(code) & ~@id_mask }

fn Index.slot_after(self, at: Int) -> Int { (at + 1) & (@slots.size - 1) }

fn hash(node: Node) -> u64 {
  mix(((u64(node.low) << 32) | u64(node.high)) +% u64(node.item) *% 0xd6e8_feb8_6659_fd93)
}
