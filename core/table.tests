import ./nodes { empty, unit }

test "a node is found once it has been added, and not before" (picks: List<(u8, u8, u8)>) {
  var stored = NodeTable.new(), model = Map<Node, NodeId>()
  for (item, to_low, to_high) in picks.repeat(3) {
    last = stored.nodes.end() - 1
    (low, high) = (last - Int(to_low) % (last + 1), last - Int(to_high) % last)
    node = Node { item: item % 2, low: u32(low), high: u32(high) }
    expect stored.find(node) == model.get(node)
    if not model.has(node) { model[node] = stored.add(node) }
  }

  for node, id in model { expect stored.find(node) == id }
  expect stored.size() == model.size
}

test "nodes keep their ids as the table grows" {
  var stored = NodeTable.new()
  wanted = List.filled_by(70_000, n => Node { item: u32(n % 7), low: u32(n / 7), high: unit })
  ids = wanted.map(node => stored.add(node))
  for at, node in wanted {
    expect stored.find(node) == ids[at] and stored.nodes.at(ids[at]) == node
    expect stored.find(Node { ..node, item: 7 }) is none
  }
}

test "a sweep keeps what the roots reach, and moves it into the gaps" {
  var stored = NodeTable.new()
  low = stored.add(Node { item: 5, low: empty, high: unit })
  stray_node = Node { item: 4, low, high: unit }
  stray = stored.add(stray_node)
  high = stored.add(Node { item: 6, low: empty, high: unit })
  root_node = Node { item: 1, low, high }
  root = stored.add(root_node)

  var marks = List<u8>()
  stored.sweep(Reached(stored.nodes, [root], edit marks))
  expect stored.size() == 3 and stored.find(stray_node) is none
  expect stored.find(Node { item: 6, low: empty, high: unit }) == stray
  expect stored.find(Node { ..root_node, high: stray }) == high
  expect stored.add(Node { item: 0, low: high, high }) == root
}

test "a chain of nodes takes no room in the index" {
  var stored = NodeTable.new(), top = unit
  for item in reverse 0..100 {
    top = stored.add(Node { item: u32(item), low: empty, high: top })
  }

  expect stored.index.ids.is_empty() and stored.find(stored.nodes.at(top)) == top
}
