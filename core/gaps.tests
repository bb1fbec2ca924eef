import ./nodes { Node }

// Returns a family with this many nodes, whose root is the last.
fn chain(size: Int) -> (NodeList, NodeId) {
  var list = NodeList.new()
  for item in reverse 0..size {
    list.push(Node { item: u32(item), low: nodes.empty, high: NodeId(list.end() - 1) })
  }

  (list, NodeId(list.end() - 1))
}

// Returns how many empty groups the pass gets through, if it has only marked the root.
fn GapBudget.deepest(edit self, size: Int, is_cover: Bool) -> Int {
  (list, root) = chain(size)
  @start(is_cover)
  var depth = 0
  while @may_cross(list, root, depth + 1, 1) { depth += 1 }
  depth
}

test "a larger family crosses a longer gap, though the pass has only met its root" {
  var budget = GapBudget.new()
  expect budget.deepest(127, false) == 1024 + 8
  expect budget.deepest(128, false) == 1024 + 8 * 128
  expect budget.deepest(5000, false) > 8 * 5000 / 2
}

test "only an exact cover of 128 nodes or more takes the spare groups, and it uses them up" {
  var budget = GapBudget.new()
  budget.earn(500)
  expect budget.deepest(127, true) == 1024 + 8
  expect budget.deepest(128, false) == 1024 + 8 * 128
  expect budget.deepest(128, true) == 1024 + 8 * 128 + 500
  expect budget.deepest(128, true) == 1024 + 8 * 128
}
