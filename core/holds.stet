// Tracks the diagrams that the caller holds, and issues their handles.

import ./nodes { NodeId, terminal_count }

// A node gets a new serial number each time that it goes from unheld to held, so a handle that was
// released can't be mistaken for whatever has its node later.
pub type Diagram { node: NodeId, serial: Int }

pub Diagram is Equal

pub const empty = Diagram { node: nodes.empty, serial: 0 }
pub const unit = Diagram { node: nodes.unit, serial: 0 }

type Hold { serial: Int, count: Int }

// The terminals are always live, so they aren't counted.
pub type Holds { by_node: Map<NodeId, Hold>, last_serial: Int }

pub fn Holds.new() -> Holds { Holds { by_node: Map(), last_serial: 0 } }

pub fn Holds.add(edit self, node: NodeId) -> Diagram {
  if node < terminal_count { return Diagram { node, serial: 0 } }

  edit hold = @by_node.get_or_insert(node, Hold { serial: @last_serial + 1, count: 0 })
  @last_serial = max(@last_serial, hold.serial)
  hold.count += 1
  Diagram { node, serial: hold.serial }
}

pub fn Holds.remove(edit self, diagram: Diagram) {
  node = @node_of(diagram)
  if node < terminal_count { return }

  edit hold = @by_node.get(node) else panic("a live diagram has a hold")
  hold.count -= 1
  if hold.count == 0 { _ = @by_node.swap_remove(node) }
}

pub fn Holds.has(self, diagram: Diagram) -> Bool {
  diagram.node < terminal_count or @by_node.get(diagram.node)?.serial == diagram.serial
}

pub fn Holds.roots(self) -> List<NodeId> { @by_node.keys() }

// This is the only way to get from a handle to a node.
pub fn Holds.node_of(self, diagram: Diagram) -> NodeId {
  if not @has(diagram) { panic("this diagram was released, or is from another pool") }
  diagram.node
}
