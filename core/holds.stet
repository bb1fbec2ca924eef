// Tracks the diagrams that the caller holds, and issues their handles.

import ./nodes { NodeId, terminal_count }
import ./reach { Reached }

// A handle names a slot and not a node, since a sweep moves nodes. A slot gets a new serial number
// each time that it's used, so a handle that was released can't be mistaken for a later one.
pub type Diagram { slot: u32, serial: Int }

pub Diagram is Equal

// The terminals are always live, so they have no Hold. Their ids are their slots.
pub const empty = Diagram { slot: nodes.empty, serial: 0 }
pub const unit = Diagram { slot: nodes.unit, serial: 0 }

// What's known about a family from the calls that returned it.
pub data Facts {
  // All its items are less than this.
  item_end: Int,

  // It's an intersection of exactly-one constraints. In such a family, the end of a set decides
  // which constraints its beginning has to meet. So two nodes with the same item share no set.
  is_cover: Bool = false,
}

// Combines two accounts of the same family.
fn Facts.with_more(self, other: Facts) -> Facts {
  Facts { item_end: min(@item_end, other.item_end), is_cover: @is_cover or other.is_cover }
}

const terminal_facts = Facts { item_end: 0 }

// The sets of the items below `item_count` that have exactly one of the choices, which are in
// order.
pub data Constraint { choices: List<u32>, item_count: Int }

type Hold { node: NodeId, serial: Int, count: Int, facts: Facts, constraint: Constraint? = none }

const vacant = Hold { node: nodes.empty, serial: 0, count: 0, facts: terminal_facts }

pub type Holds {
  // The first of these is for the slot after the terminals'.
  slots: List<Hold> = [],

  vacant_slots: List<u32> = [],
  slot_by_node: Map<NodeId, u32> = Map(),
  last_serial: Int = 0,
}

pub fn Holds.new() -> Holds { Holds {} }

pub fn Holds.add(edit self, node: NodeId, facts: Facts) -> Diagram {
  if node < terminal_count { return Diagram { slot: node, serial: 0 } }

  slot = @slot_by_node.get(node) else @take_slot(node, facts)
  edit hold = @slots[slot - terminal_count]
  hold.count += 1
  hold.facts = hold.facts.with_more(facts)
  Diagram { slot, serial: hold.serial }
}

fn Holds.take_slot(edit self, node: NodeId, facts: Facts) -> u32 {
  slot = @vacant_slots.pop() else u32(@slots.size + terminal_count)
  @slots.grow_to(slot - terminal_count + 1, vacant)
  @last_serial += 1
  @slots[slot - terminal_count] = Hold { node, serial: @last_serial, count: 0, facts }
  @slot_by_node[node] = slot
  slot
}

pub fn Holds.remove(edit self, diagram: Diagram) {
  node = @node_of(diagram)
  if node < terminal_count { return }

  edit hold = @slots[diagram.slot - terminal_count]
  hold.count -= 1
  if hold.count == 0 {
    hold = vacant
    @vacant_slots.push(diagram.slot)
    _ = @slot_by_node.swap_remove(node)
  }
}

pub fn Holds.has(self, diagram: Diagram) -> Bool {
  diagram.slot < terminal_count
    or @slots.get(diagram.slot - terminal_count)?.serial == diagram.serial
}

pub fn Holds.roots(self) -> List<NodeId> { @slot_by_node.keys() }

// This is the only way to get from a handle to a node.
pub fn Holds.node_of(self, diagram: Diagram) -> NodeId {
  if not @has(diagram) { panic("this diagram was released, or is from another pool") }
  if diagram.slot < terminal_count { return diagram.slot }
  @slots[diagram.slot - terminal_count].node
}

// The diagram has to be live.
pub fn Holds.facts_of(self, diagram: Diagram) -> Facts {
  if diagram.slot < terminal_count { return terminal_facts }
  @slots[diagram.slot - terminal_count].facts
}

// Records that a live diagram, which isn't a terminal, is this constraint.
pub fn Holds.set_constraint(edit self, diagram: Diagram, take constraint: Constraint) {
  @slots[diagram.slot - terminal_count].constraint = constraint
}

// Returns a live diagram's constraint, but only once.
pub fn Holds.take_constraint(edit self, diagram: Diagram) -> Constraint? {
  if diagram.slot < terminal_count { return none }
  @slots[diagram.slot - terminal_count].constraint.take()
}

// Follows the held nodes to where a sweep has moved them.
pub fn Holds.renumber(edit self, live: Reached) {
  slots = @slot_by_node.values()
  @slot_by_node.clear()
  for slot in slots {
    edit hold = @slots[slot - terminal_count]
    hold.node = live.rank(hold.node)
    @slot_by_node[hold.node] = slot
  }
}
