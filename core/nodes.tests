test "a node is found once it has been added, and not before" (wanted: List<Node>) {
  var stored = NodeTable.new(), model = Map<Node, NodeId>()
  for node in wanted + wanted {
    expect stored.find(node) == model.get(node)
    if not model.has(node) { model[node] = stored.add(node) }
  }

  expect stored.size == model.size
}

test "nodes keep their ids as the table grows" {
  var stored = NodeTable.new()
  wanted = List.filled_by(5000, n => Node { item: u32(n % 7), low: u32(n / 7), high: unit })
  ids = wanted.map(node => stored.add(node))
  for at, node in wanted {
    expect stored.find(node) == ids[at] and stored.nodes[ids[at]] == node
    expect stored.find(Node { ..node, item: 7 }) is none
  }
}
