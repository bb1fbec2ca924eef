// Copies one diagram out of a pool, so that a call which only reads can keep something for each of
// its nodes, and take no time or memory for the pool's others.

import ./families { Family, extends, family, node_is_split }
import ./nodes { Node, NodeId, NodeList, is_well_formed, terminal_count }
import ./reach { Reached }

// A search takes time for each of a diagram's nodes, and a pass takes it for each id up to the
// root. So a search gives way to a pass once it has found more than one node for this many ids. The
// pass that copies has to test each id, but the one that counts skips a whole empty group at a
// time, so that's worth turning to much sooner.
pub table Pass | ids_per_searched_node: Int {
  copying      | 64
  counting     | 1024
}

// The terminals, and the nodes under one root. Their ids are their positions here.
pub data Excerpt { nodes: List<Node>, root: NodeId }

pub spec fn Excerpt.is_sound(self) -> Bool { is_well_formed(@nodes) and @root < @nodes.size }

pub spec fn Excerpt.whole(self) -> Family { family(@nodes, @root) }

pub fn Excerpt.new(list: NodeList, root: NodeId) -> Excerpt {
  claim if is_well_formed(list.all()) and root < list.end() {
    result.is_sound() and result.whole() == family(list.all(), root)
  }

  if root < terminal_count {
    return Excerpt { nodes: [list.at(nodes.empty), list.at(nodes.unit)], root }
  }

  search(list, root, :copying) else copy_by_pass(list, root)
}

// Copies the nodes in the order of their ids, as a sweep would.
fn copy_by_pass(list: NodeList, root: NodeId) -> Excerpt {
  spec all = list.all()
  spec is_ready = is_well_formed(all) and terminal_count <= root < all.size
  claim if is_ready { result.is_sound() and result.whole() == family(all, root) }

  under = Reached.under(list, root)
  var copied = List<Node>()
  copied.reserve(under.size)
  for id in 0..Int(root) + 1 {
    invariant copied.size == under.new_id(id) and under.has_moved(all, copied, id)

    if under.has(NodeId(id)) { copied.push(under.renumbered(list.at(id))) }
  }

  proof if is_ready {
    under.skips_gaps(root + 1, all.size)
    under.counts_live(all)
    under.keeps_form(all, copied)
    under.keeps_family(all, copied, root)
  }

  Excerpt { nodes: copied, root: under.rank(root) }
}

// Copies each node after its children, so the root is last. It gives up if the diagram has so many
// nodes that this pass would be quicker.
pub fn search(list: NodeList, root: NodeId, otherwise: Pass) -> Excerpt? {
  spec all = list.all()
  spec is_ready = is_well_formed(all) and terminal_count <= root < all.size
  claim if is_ready and result is some(excerpt) {
    excerpt.is_sound()
      and excerpt.whole() == family(all, root)
      and excerpt.root == excerpt.nodes.size - 1
  }

  max_nodes = root / otherwise.ids_per_searched_node
  if max_nodes == 0 { return none }

  var copied: List<Node> = [list.at(nodes.empty), list.at(nodes.unit)]
  var new_ids = Map<NodeId, NodeId>(), path: List<NodeId> = [root]
  while path.last() is some(id) {
    invariant path.size == 0 or path[0] == root
    invariant if is_ready {
      every waiting in path { waiting >= terminal_count }
    }

    invariant if is_ready {
      is_well_formed(copied) and every known, new_id in new_ids {
        new_id < copied.size and family(copied, new_id) == family(all, known)
      }
    }

    invariant if is_ready and path.size == 0 {
      family(copied, copied.size - 1) == family(all, root)
    }

    if copied.size + path.size > max_nodes { return none }

    node = list.at(id)
    low = new_id_of(new_ids, node.low) else {
      path.push(node.low)
      continue
    }

    high = new_id_of(new_ids, node.high) else {
      path.push(node.high)
      continue
    }

    spec earlier = copied
    new_ids[id] = NodeId(copied.size)
    copied.push(Node { item: node.item, low, high })
    proof if is_ready {
      node_is_split(all, id)
      node_is_split(all, node.low)
      node_is_split(all, node.high)
      node_is_split(earlier, low)
      node_is_split(earlier, high)
      prove extends(copied, earlier) and is_well_formed(copied)
      node_is_split(copied, earlier.size)
    }

    _ = path.pop()
  }

  Excerpt { root: NodeId(copied.size - 1), nodes: copied }
}

// The terminals keep their ids, so they needn't be looked up.
inline fn new_id_of(new_ids: Map<NodeId, NodeId>, id: NodeId) -> NodeId? {
  if id < terminal_count { id } else { new_ids.get(id) }
}
