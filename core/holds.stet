// Tracks the diagrams that the caller holds, and issues their handles.

import ./nodes { NodeId, terminal_count }
import ./reach { Reached }

// A handle names a slot and not a node, since a sweep moves nodes. A slot gets a new serial number
// each time that it's used, so a handle that was released can't be mistaken for a later one.
pub type Diagram { slot: u32, serial: Int }

pub Diagram is Equal

// The terminals are always live, so they have no Hold. Their ids are their slots.
pub const empty = Diagram { slot: nodes.empty, serial: 0 }
pub const unit = Diagram { slot: nodes.unit, serial: 0 }

type Hold { node: NodeId, serial: Int, count: Int }

const vacant = Hold { node: nodes.empty, serial: 0, count: 0 }

pub type Holds {
  // The first of these is for the slot after the terminals'.
  slots: List<Hold> = [],

  vacant_slots: List<u32> = [],
  slot_by_node: Map<NodeId, u32> = Map(),
  last_serial: Int = 0,
}

pub fn Holds.new() -> Holds { Holds {} }

pub fn Holds.add(edit self, node: NodeId) -> Diagram {
  if node < terminal_count { return Diagram { slot: node, serial: 0 } }

  slot = @slot_by_node.get(node) else @take_slot(node)
  edit hold = @slots[slot - terminal_count]
  hold.count += 1
  Diagram { slot, serial: hold.serial }
}

fn Holds.take_slot(edit self, node: NodeId) -> u32 {
  slot = @vacant_slots.pop() else u32(@slots.size + terminal_count)
  @slots.grow_to(slot - terminal_count + 1, vacant)
  @last_serial += 1
  @slots[slot - terminal_count] = Hold { node, serial: @last_serial, count: 0 }
  @slot_by_node[node] = slot
  slot
}

pub fn Holds.remove(edit self, diagram: Diagram) {
  node = @node_of(diagram)
  if node < terminal_count { return }

  edit hold = @slots[diagram.slot - terminal_count]
  hold.count -= 1
  if hold.count == 0 {
    hold = vacant
    @vacant_slots.push(diagram.slot)
    _ = @slot_by_node.swap_remove(node)
  }
}

pub fn Holds.has(self, diagram: Diagram) -> Bool {
  diagram.slot < terminal_count
    or @slots.get(diagram.slot - terminal_count)?.serial == diagram.serial
}

pub fn Holds.roots(self) -> List<NodeId> { @slot_by_node.keys() }

// This is the only way to get from a handle to a node.
pub fn Holds.node_of(self, diagram: Diagram) -> NodeId {
  if not @has(diagram) { panic("this diagram was released, or is from another pool") }
  if diagram.slot < terminal_count { return diagram.slot }
  @slots[diagram.slot - terminal_count].node
}

// Follows the held nodes to where a sweep has moved them.
pub fn Holds.renumber(edit self, live: Reached) {
  slots = @slot_by_node.values()
  @slot_by_node.clear()
  for slot in slots {
    edit hold = @slots[slot - terminal_count]
    hold.node = live.rank(hold.node)
    @slot_by_node[hold.node] = slot
  }
}
