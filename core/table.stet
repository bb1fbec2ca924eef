// Stores each distinct node once, so that equal families have equal ids.
//
// Most nodes are made just after one of their children, and a sweep keeps the two together. Such a
// node is found by looking next to that child, so only the others are in the index.

import ./index { Index }
import ./nodes { Node, NodeId, NodeList, terminal_count }
import ./reach { Reached }

pub type NodeTable { pub readonly nodes: NodeList, index: Index }

pub fn NodeTable.new() -> NodeTable { NodeTable { nodes: NodeList.new(), index: Index.new() } }

// How many nodes are stored, not counting the terminals.
pub inline fn NodeTable.size(self) -> Int { @nodes.end() - terminal_count }

pub inline fn NodeTable.find(self, node: Node) -> NodeId? {
  earliest = node.earliest_id()
  if earliest == @nodes.end() { return none }
  if @nodes.at(earliest) == node { return NodeId(earliest) }
  @index.find(@nodes, node)
}

// Stores a node that `find` didn't find.
pub inline fn NodeTable.add(edit self, node: Node) -> NodeId {
  id = NodeId(@nodes.end())
  @nodes.push(node)
  if id != node.earliest_id() { @index.add(@nodes, id) }
  id
}

// Adds a free chain of the `count` items before the newest node's, and returns its top.
pub fn NodeTable.add_free_chain(edit self, count: Size) -> NodeId {
  @nodes.push_free_chain(count)
  NodeId(@nodes.end() - 1)
}

// Drops every node but those in `live`, and closes the gaps. The nodes keep their order.
pub simd fn NodeTable.sweep(edit self, live: Reached) {
  var end = live.first_gap()
  live.each_from(end, id => {
    @nodes.set(end, live.renumbered(@nodes.at(id)))
    end += 1
  })

  @nodes.truncate(end)
  @index.reset(@nodes, @index.ids.filter_map(id => if live.has(id) { live.rank(id) } else { none }))
}
