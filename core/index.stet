// A hash table that finds a node's id from its contents, for the nodes that were added to it.

import bitset { BitSet }
import ./families { extends }
import ./hashing { mix }
import ./nodes { Node, NodeId, NodeList, terminal_count }

const min_slots = 16
const prefetch_distance = 16

pub type Index {
  // These are in the order that they were added.
  pub readonly ids: List<NodeId> = [],

  // This uses linear probing, and is at most half full. Its size is a power of two. A slot is 0 if
  // it's unused. Otherwise its low bits are an id, and the bits that no id needs are a tag from the
  // node's hash, so that a search seldom has to load a node that doesn't match.
  slots: List<u32>,

  id_mask: u32 = 0xffff,

  // The earliest id that each node could have had. Most searches that will fail end here.
  earliest_ids: BitSet = BitSet.new(),

  // The last node to be added only gets its slot when the next one is, and meanwhile that's loaded.
  unplaced: Node? = none,
}
  claim @slots.size > 0 and (@slots.size & (@slots.size - 1)) == 0
  claim (@id_mask & (@id_mask +% 1)) == 0

// Says if a search would find each of the `ids`, given the nodes that they stand for.
pub spec fn Index.is_sound(self, list: [Node]) -> Bool {
  opaque

  claim if result {
    every id in @ids { terminal_count <= id < list.size }
  }

  (every id in @ids {
    terminal_count <= id < list.size
      and id <= @id_mask
      and @earliest_ids.has(list[id].earliest_id())
  })
    and (@unplaced is none or (@ids.size > 0 and @unplaced == list[@ids[@ids.size - 1]]))
    and every at in 0..@ids.size - Int(@unplaced is not none) {
      @is_placed(list[@ids[at]], @ids[at])
    }
}

spec fn Index.is_placed(self, node: Node, id: NodeId) -> Bool {
  leads_to(@slots, first_slot(hash(node), @slots.size), tag(hash(node), @id_mask) | id)
}

// Says if a search from this slot meets the value before it meets an unused slot.
spec fn leads_to(slots: [u32], start: Int, value: u32) -> Bool {
  value != 0 and any end in 0..slots.size { slots[end] == value and are_used(slots, start, end) }
}

spec fn are_used(slots: [u32], start: Int, end: Int) -> Bool {
  every at in 0..slots.size {
    if (if start <= end { start <= at < end } else { start <= at or at < end }) { slots[at] != 0 }
  }
}

pub proof fn Index.ignores_later_nodes(self, after: [Node], before: [Node]) {
  require @is_sound(before), extends(after, before)
  claim @is_sound(after)
}

proof fn tags_come_off(code: u64, id_mask: u32, id: NodeId) {
  require (id_mask & (id_mask +% 1)) == 0, terminal_count <= id <= id_mask
  claim ((tag(code, id_mask) | id) ^ tag(code, id_mask)) == id
    and (tag(code, id_mask) | id) != 0 by bits
}

pub fn Index.new() -> Index {
  claim result.ids.is_empty() and every list: List<Node> { result.is_sound(list) }

  Index { slots: List.filled(min_slots, u32(0)) }
}

pub inline fn Index.find(self, list: NodeList, node: Node) -> NodeId? {
  claim if @is_sound(list.all()) {
    if result is some(id) {
      id < list.end() and list.all()[id] == node
    } else {
      every id in @ids { list.all()[id] != node }
    }
  }

  if not @earliest_ids.has(node.earliest_id()) { return none }
  if @unplaced == node { return @ids.last() }

  code = hash(node)
  node_tag = tag(code, @id_mask)
  prove every id in @ids {
    if @is_sound(list.all()) { id <= @id_mask and ((node_tag | id) ^ node_tag) == id }
  } by {
    tags_come_off(code, @id_mask, id)
  }

  var at = first_slot(code, @slots.size)
  while @slots[at] != 0 {
    invariant every id in @ids {
      if @is_sound(list.all()) and list.all()[id] == node { leads_to(@slots, at, node_tag | id) }
    }

    id = @slots[at] ^ node_tag
    if id <= @id_mask and list.at(id) == node { return id }
    at = @slot_after(at)
  }

  none
}

pub inline fn Index.add(edit self, list: NodeList, id: NodeId) {
  claim @ids == old @ids + [id]
  claim if (old self).is_sound(list.all()) and id >= terminal_count { @is_sound(list.all()) }

  if @unplaced is some(node) { @place(node, @ids[@ids.size - 1]) }

  node = list.at(id)
  @unplaced = node
  @slots.prefetch(first_slot(hash(node), @slots.size))
  @earliest_ids.add(node.earliest_id())
  @ids.push(id)
  if @ids.size * 2 > @slots.size or id > @id_mask { @rebuild(list) }
}

// Makes it an index of just these nodes.
pub fn Index.reset(edit self, list: NodeList, take ids: List<NodeId>) {
  claim @ids == ids
  claim if ids.all(id => id >= terminal_count) { @is_sound(list.all()) }

  @ids = ids
  @rebuild(list)
}

fn Index.rebuild(edit self, list: NodeList) {
  spec are_nodes = every id in old @ids { id >= terminal_count }
  claim if are_nodes { @is_sound(list.all()) }

  var size = @slots.size
  while @ids.size * 2 > size { size *= 2 }

  while @id_mask < list.end() - 1 { @id_mask = (@id_mask << 1) | 1 }

  @unplaced = none
  @earliest_ids.clear()
  @slots.clear()
  @slots.grow_to(size, 0)
  for at in 0..@ids.size {
    invariant every id in @ids[..at] {
      id < list.end()
        and @earliest_ids.has(list.all()[id].earliest_id())
        and (not are_nodes or @is_placed(list.all()[id], id))
    }

    // The nodes and the slots are far apart in memory, so each is loaded well before it's needed.
    if @ids.get(at + 2 * prefetch_distance) is some(later) { list.prefetch(later) }
    if @ids.get(at + prefetch_distance) is some(later) {
      @slots.prefetch(first_slot(hash(list.at(later)), @slots.size))
    }

    node = list.at(@ids[at])
    @earliest_ids.add(node.earliest_id())
    @place(node, @ids[at])
  }
}

inline fn Index.place(edit self, node: Node, id: NodeId) {
  claim @slots.size == old @slots.size
  claim if terminal_count <= id <= @id_mask { @is_placed(node, id) }
  claim every start in 0..@slots.size {
    every value: u32 {
      if leads_to(old @slots, start, value) { leads_to(@slots, start, value) }
    }
  }

  code = hash(node)
  var at = first_slot(code, @slots.size)
  while @slots[at] != 0 {
    invariant 0 <= at < @slots.size and are_used(@slots, first_slot(code, @slots.size), at)

    at = @slot_after(at)
  }

  proof if terminal_count <= id <= @id_mask { tags_come_off(code, @id_mask, id) }
  @slots[at] = tag(code, @id_mask) | id
}

// The position and the tag come from different bits of the hash.
fn first_slot(code: u64, slot_count: Size) -> Int { Int(code >> 31) & (slot_count - 1) }

fn tag(code: u64, id_mask: u32) -> u32 { u32.wrap(code) & ~id_mask }

fn Index.slot_after(self, at: Int) -> Int {
  claim if 0 <= at < @slots.size {
    result == if at + 1 == @slots.size { 0 } else { at + 1 }
  }

  (at + 1) & (@slots.size - 1)
}

fn hash(node: Node) -> u64 {
  mix(((u64(node.low) << 32) | u64(node.high)) +% u64(node.item) *% 0xd6e8_feb8_6659_fd93)
}
