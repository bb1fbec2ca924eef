import random
import ./nodes { empty, unit }

test "a node is found once it has been added, and not before" (picks: List<(u8, u8, u8)>) {
  var stored = NodeTable.new(), model = Map<Node, NodeId>()
  for (item, to_low, to_high) in picks.repeat(3) {
    last = stored.nodes.end() - 1
    (low, high) = (last - Int(to_low) % (last + 1), last - Int(to_high) % last)
    node = Node { item: item % 2, low: u32(low), high: u32(high) }
    expect stored.find(node) == model.get(node)
    if not model.has(node) { model[node] = stored.add(node) }
  }

  for node, id in model { expect stored.find(node) == id }
  expect stored.size() == model.size
}

test "nodes keep their ids as the table grows" {
  var stored = NodeTable.new()
  wanted = List.filled_by(70_000, n => Node { item: u32(n % 7), low: u32(n / 7), high: unit })
  ids = wanted.map(node => stored.add(node))
  for at, node in wanted {
    expect stored.find(node) == ids[at] and stored.nodes.at(ids[at]) == node
    expect stored.find(Node { ..node, item: 7 }) is none
  }
}

test "a sweep keeps what the roots reach, and moves it into the gaps" {
  var stored = NodeTable.new()
  low = stored.add(Node { item: 5, low: empty, high: unit })
  stray_node = Node { item: 4, low, high: unit }
  stray = stored.add(stray_node)
  high = stored.add(Node { item: 6, low: empty, high: unit })
  root_node = Node { item: 1, low, high }
  root = stored.add(root_node)

  var marks = List<u8>()
  stored.sweep(Reached(stored.nodes, [root], reach.Settled.new(), edit marks))
  expect stored.size() == 3 and stored.find(stray_node) is none
  expect stored.find(Node { item: 6, low: empty, high: unit }) == stray
  expect stored.find(Node { ..root_node, high: stray }) == high
  expect stored.add(Node { item: 0, low: high, high }) == root
}

test "a chain of nodes takes no room in the index" {
  var stored = NodeTable.new(), top = unit
  for item in reverse 0..100 {
    top = stored.add(Node { item: u32(item), low: empty, high: top })
  }

  expect stored.index.ids.is_empty() and stored.find(stored.nodes.at(top)) == top
}

// Adds nodes with this item, whose low children are `lows`, and returns them.
fn NodeTable.add_run(edit self, item: u32, lows: [NodeId]) -> List<Node> {
  run = lows.map(low => Node { item, low, high: unit })
  @add_all(batch_of(run))
  run
}

fn batch_of(wanted: [Node]) -> NodeList {
  var batch = NodeList.new()
  for node in wanted { batch.push(node) }
  batch
}

fn ids(start: Int, end: Int) -> List<NodeId> { List.filled_by(end - start, n => u32(start + n)) }

test "a batch's nodes are indexed only when one like them is looked for" {
  var stored = NodeTable.new()
  for item in 100..140 {
    _ = stored.add(Node { item: u32(item), low: empty, high: unit })
  }

  indexed = stored.index.ids.size
  older = stored.add_run(5, ids(2, 22))
  other = stored.add_run(6, ids(2, 22))
  newer = stored.add_run(5, ids(22, 42))
  expect stored.index.ids.size == indexed and stored.find_indexed(older[3]) is none

  expect stored.backlog_lacks(batch_of(other + [Node { item: 6, low: 30, high: unit }]), [22])
  for node in older + other + newer { expect not stored.backlog_lacks(batch_of([node]), [2]) }

  expect stored.find(older[3]) == 45 and stored.find(newer[3]) == 85
  expect stored.index.ids.size == indexed + 40
}

test "a batch's nodes are found after any searches and sweeps" (seed: u64) {
  var rng = random.new(seed), stored = NodeTable.new(), marks = List<u8>()
  for item in 100..130 {
    _ = stored.add(Node { item: u32(item), low: empty, high: unit })
  }

  for _ in 0..30 {
    item = u32(rng.below(4))
    known = ids(2, stored.nodes.end()).map(id => stored.nodes.at(id))
    lows =
      ids(2, 32).filter(low => rng.below(2) == 0 and not known.has(Node { item, low, high: 1 }))
    _ = stored.add_run(item, lows)

    end = stored.nodes.end()
    if rng.below(4) == 0 { _ = stored.find(stored.nodes.at(end - 1)) }
    if rng.below(2) == 0 {
      first_dead = 32 + rng.below(end - 31)
      roots = ids(2, end).filter(id => id < first_dead or rng.below(2) == 0)
      stored.sweep(Reached(stored.nodes, roots, reach.Settled.new(), edit marks))
    }

    var searched = copy stored
    for id in ids(2, stored.nodes.end()) { expect searched.find(stored.nodes.at(id)) == id }
  }
}

test "a small batch isn't checked against a long backlog" {
  var stored = NodeTable.new()
  for item in 100..300 {
    _ = stored.add(Node { item: u32(item), low: empty, high: unit })
  }

  _ = stored.add_run(5, ids(3, 202))
  missing = Node { item: 5, low: 2, high: unit }
  expect not stored.backlog_lacks(batch_of([missing]), [2]) and stored.find(missing) is none
}

test "finding a node next to its child, or in the index, leaves the backlog alone" {
  var stored = NodeTable.new()
  below = stored.add(Node { item: 200, low: empty, high: unit })
  chained = Node { item: 5, low: below, high: below }
  id = stored.add(chained)
  for item in 100..120 {
    _ = stored.add(Node { item: u32(item), low: empty, high: unit })
  }

  apart = Node { item: 5, low: below, high: unit }
  apart_id = stored.add(apart)
  _ = stored.add_run(5, ids(4, 24))
  indexed = stored.index.ids.size
  expect stored.find(chained) == id and stored.find(apart) == apart_id
  expect stored.index.ids.size == indexed
}
