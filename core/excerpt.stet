// Copies one diagram out of a pool, so that a call which only reads can keep something for each of
// its nodes, and take no time or memory for the pool's others.

import ./families { Family, extends, family, node_is_split }
import ./nodes { Node, NodeId, NodeList, is_well_formed, terminal_count }
import ./reach { Marks, Reached, Settled }

// A pass along the list covers about this many ids in the time that a search takes for one node.
const ids_per_searched_node = 64

// The terminals, and the nodes under one root. Their ids are their positions here.
pub data Excerpt { nodes: List<Node>, root: NodeId }

pub spec fn Excerpt.is_sound(self) -> Bool { is_well_formed(@nodes) and @root < @nodes.size }

pub spec fn Excerpt.whole(self) -> Family { family(@nodes, @root) }

pub fn Excerpt.new(list: NodeList, root: NodeId) -> Excerpt {
  claim if is_well_formed(list.all()) and root < list.end() {
    result.is_sound() and result.whole() == family(list.all(), root)
  }

  if root < terminal_count {
    return Excerpt { nodes: [list.at(nodes.empty), list.at(nodes.unit)], root }
  }

  search(list, root, root / ids_per_searched_node) else scan(list, root)
}

// Copies the nodes in the order of their ids, as a sweep would.
fn scan(list: NodeList, root: NodeId) -> Excerpt {
  spec all = list.all()
  spec is_ready = is_well_formed(all) and terminal_count <= root < all.size
  claim if is_ready { result.is_sound() and result.whole() == family(all, root) }

  var marks: Marks = []
  under = Reached(list, [root], Settled.new(), edit marks)
  var copied = List<Node>()
  copied.reserve(under.size)
  for id in 0..Int(root) + 1 {
    invariant copied.size == under.new_id(id) and under.has_moved(all, copied, id)

    if under.has(NodeId(id)) { copied.push(under.renumbered(list.at(id))) }
  }

  proof if is_ready {
    prove every id in root + 1..all.size { not under.is_live(id) } by {
      reach.none_is_above(all, [root], root, id)
    }

    under.skips_gaps(root + 1, all.size)
    under.counts_live(all)
    under.keeps_form(all, copied)
    under.keeps_family(all, copied, root)
  }

  Excerpt { nodes: copied, root: under.rank(root) }
}

// Copies each node after its children, or gives up if there are too many.
fn search(list: NodeList, root: NodeId, max_nodes: Int) -> Excerpt? {
  spec all = list.all()
  spec is_ready = is_well_formed(all) and terminal_count <= root < all.size
  claim if is_ready and result is some(excerpt) {
    excerpt.is_sound() and excerpt.whole() == family(all, root)
  }

  var copied: List<Node> = [list.at(nodes.empty), list.at(nodes.unit)]
  var new_ids = Map<NodeId, NodeId>.of_pairs([(nodes.empty, nodes.empty), (nodes.unit, nodes.unit)])
  var path: List<NodeId> = [root]
  while path.last() is some(id) {
    invariant new_ids.has(nodes.empty) and new_ids.has(nodes.unit)
    invariant if is_ready {
      every waiting in path { waiting >= terminal_count }
    }

    invariant if is_ready {
      is_well_formed(copied) and every known, new_id in new_ids {
        new_id < copied.size and family(copied, new_id) == family(all, known)
      }
    }

    if new_ids.size + path.size > max_nodes { return none }

    node = list.at(id)
    low = new_ids.get(node.low) else {
      path.push(node.low)
      continue
    }

    high = new_ids.get(node.high) else {
      path.push(node.high)
      continue
    }

    spec earlier = copied
    new_ids[id] = NodeId(copied.size)
    copied.push(Node { item: node.item, low, high })
    proof if is_ready {
      node_is_split(all, id)
      node_is_split(all, node.low)
      node_is_split(all, node.high)
      node_is_split(earlier, low)
      node_is_split(earlier, high)
      prove extends(copied, earlier) and is_well_formed(copied)
      node_is_split(copied, earlier.size)
    }

    _ = path.pop()
  }

  Excerpt { nodes: copied, root: new_ids[root] }
}
