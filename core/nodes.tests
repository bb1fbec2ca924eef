test "a list gives back its nodes, before and after one needs upper bits" (
  compact: List<(u8, u16, u16)>,
  any: List<Node>,
) {
  wanted = compact.map(((item, low, high)) => Node { item, low, high }) + any
  var list = NodeList.new()
  for node in wanted { list.push(node) }
  expect list.at(empty) == terminal and list.at(unit) == terminal
  for at, node in wanted { expect list.at(terminal_count + at) == node }
}

test "a node only takes more room if a part of it is too large" {
  largest = Node { item: 65_534, low: id_mask, high: id_mask }
  node = each(
    Node { ..largest, item: 65_535 },
    Node { ..largest, low: 1 << 24 },
    Node { ..largest, high: 1 << 24 },
  )
  var list = NodeList.new()
  list.push(largest)
  expect list.upper.is_empty()
  list.push(node)
  expect list.at(2) == largest and list.at(3) == node
}

test "a free chain is the same whether or not the list has upper bits" {
  item = each(u32(100), u32(65_534), u32(65_560))
  var list = NodeList.new()
  list.push(Node { item, low: empty, high: unit })
  list.push_free_chain(100)
  expect list.end() == 103
  for n in 0..u32(100) {
    expect list.at(3 + n) == Node { item: item - 1 - n, low: 2 + n, high: 2 + n }
  }
}

test "a free chain is measured up to its end, or the most that's asked for" {
  size = each(0, 1, 31, 32, 33, 100)
  var list = NodeList.new()
  list.push(Node { item: 900, low: unit, high: unit })
  list.push_free_chain(40)
  list.push(each(Node { item: 500, low: 42, high: 42 }, Node { item: 859, low: 41, high: 42 }))
  list.push_free_chain(size)
  top = u32(list.end() - 1)
  whole = if list.at(43).item == 500 { size } else { max(size - 1, 0) }
  for max_count in [0, 5, 32, 64, 1000] {
    expect list.free_chain_size(top, max_count) == min(whole, max_count)
  }
}
