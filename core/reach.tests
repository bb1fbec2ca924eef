// Each node's children are this far before it, or are terminals.
fn list_of(distances: [(u8, u8)]) -> NodeList {
  var list = NodeList.new()
  for (to_low, to_high) in distances.repeat(10) {
    (low, high) = (max(list.end() - 1 - to_low, 0), max(list.end() - 1 - to_high, 1))
    list.push(Node { item: 0, low: u32(low), high: u32(high) })
  }

  list
}

test "it reaches what a search from the roots does" (distances: List<(u8, u8)>, picks: List<u16>) {
  list = list_of(distances)
  roots = picks.map(pick => NodeId(Int(pick) % list.end()))
  var found = Set.of([nodes.empty, nodes.unit]), waiting = copy roots
  while waiting.pop() is some(id) {
    if not found.has(id) { waiting.extend([list.at(id).low, list.at(id).high]) }
    found.add(id)
  }

  var marks: Marks = [], visited = List<NodeId>()
  reached = Reached(list, roots, Settled.new(), edit marks)
  expect marks.all(mark => mark == 0) and reached.size == found.size
  for id in 0..list.end() { expect reached.has(NodeId(id)) == found.has(NodeId(id)) }

  in_order = found.keys().sorted()
  for rank, id in in_order { expect reached.rank(id) == rank }
  expect reached.first_gap() == in_order.count(id => reached.rank(id) == id)
  for group in reached.first_gap() / group_size..reached.groups.size {
    var lanes = reached.lanes_from(group, reached.first_gap())
    while lanes != 0 { visited.push(take_lane(group, edit lanes)) }
  }

  expect visited == in_order[reached.first_gap()..]
}

test "settled groups don't change what's reached" (distances: List<(u8, u8)>, ends: List<u16>) {
  list = list_of(distances)
  var settled = Settled.new(), marks = List.filled(list.end().round_up(group_size), u8(0))
  for end in ends.first_items(4) {
    settled.extend(list, Int(end) % (list.end() + 1), edit marks)
    last = NodeId(list.end() - 1)
    for roots in [settled.tops + [last], settled.tops.filter(id => id % 7 > 0), [last]] {
      expect Reached(list, roots, settled, edit marks)
        == Reached(list, roots, Settled.new(), edit marks)
      expect marks.all(mark => mark == 0)
    }
  }
}

test "links are followed down as far as they go" (lanes: u64, links: u64) {
  var found = lanes
  for _ in 0..64 { found |= (found & links) >> 1 }
  expect with_linked(lanes, links) == found
}
