// The textbook version of the package, which shares no code with it. It's recursive, keeps every
// node and result in a Map, and never collects. A family is the position of its root.

import big

data Node { item: Int, low: Int, high: Int }

const terminal = Node { item: 1 << 40, low: 0, high: 0 }

pub type Textbook {
  nodes: List<Node> = [terminal, terminal],
  ids: Map<Node, Int> = Map(),
  results: Map<(Bool, Int, Int), Int> = Map(),
  differences: Map<(Int, Int), Int> = Map(),
}

pub fn Textbook.new() -> Textbook { Textbook {} }

pub fn Textbook.first_item(self, family: Int) -> Int { @nodes[family].item }

pub fn Textbook.branch(edit self, item: Int, low: Int, high: Int) -> Int {
  if high == 0 { return low }

  node = Node { item, low, high }
  if @ids.get(node) is some(id) { return id }
  @ids[node] = @nodes.size
  @nodes.push(node)
  @nodes.size - 1
}

pub fn Textbook.single_set(edit self, items: [Int]) -> Int {
  var family = 1
  for item in reverse Set.of(items).keys().sorted() { family = @branch(item, 0, family) }
  family
}

pub fn Textbook.from_sets(edit self, sets: [List<Int>]) -> Int {
  var family = 0
  for items in sets { family = @combine(true, family, @single_set(items)) }
  family
}

pub fn Textbook.exactly_one(edit self, choices: [Int], item_count: Int) -> Int {
  var with_one = 0, with_none = 1
  for item in reverse 0..item_count {
    if choices.has(item) {
      with_one = @branch(item, with_one, with_none)
    } else {
      with_one = @branch(item, with_one, with_one)
      with_none = @branch(item, with_none, with_none)
    }
  }

  with_one
}

pub fn Textbook.combine(edit self, is_union: Bool, a: Int, b: Int) -> Int {
  if a == b { return a }
  if a == 0 or b == 0 {
    return if is_union { a + b } else { 0 }
  }

  if @results.get((is_union, a, b)) is some(known) { return known }

  item = min(@nodes[a].item, @nodes[b].item)
  (a_low, a_high) = @halves(a, item)
  (b_low, b_high) = @halves(b, item)
  low = @combine(is_union, a_low, b_low)
  high = @combine(is_union, a_high, b_high)
  family = @branch(item, low, high)
  @results[(is_union, a, b)] = family
  family
}

pub fn Textbook.difference(edit self, a: Int, b: Int) -> Int {
  if a == 0 or a == b { return 0 }
  if b == 0 { return a }
  if @differences.get((a, b)) is some(known) { return known }

  item = min(@nodes[a].item, @nodes[b].item)
  (a_low, a_high) = @halves(a, item)
  (b_low, b_high) = @halves(b, item)
  low = @difference(a_low, b_low)
  high = @difference(a_high, b_high)
  family = @branch(item, low, high)
  @differences[(a, b)] = family
  family
}

fn Textbook.halves(self, family: Int, item: Int) -> (Int, Int) {
  node = @nodes[family]
  if node.item == item { (node.low, node.high) } else { (family, 0) }
}

// Returns the nodes of these families, apart from the terminals.
pub fn Textbook.nodes_of(self, families: [Int]) -> Set<Int> {
  var found = Set<Int>(), waiting = copy families
  while waiting.pop() is some(id) {
    if id < 2 or found.has(id) { continue }
    found.add(id)
    waiting.extend([@nodes[id].low, @nodes[id].high])
  }

  found
}

pub fn Textbook.count(self, family: Int) -> big.Nat {
  var counts = Map.of_pairs([(0, big.Nat.zero()), (1, big.Nat.from_u64(1))])
  for id in @nodes_of([family]).keys().sorted() {
    counts[id] = counts[@nodes[id].low].add(counts[@nodes[id].high])
  }

  counts[family]
}

// Returns one of the family's sets, by tossing a coin wherever there's a choice.
pub fn Textbook.any_set(self, family: Int, toss: fn() -> Bool) -> List<Int> {
  var items = List<Int>(), at = family
  while at >= 2 {
    node = @nodes[at]
    takes_item = node.low == 0 or toss()
    if takes_item { items.push(node.item) }
    at = if takes_item { node.high } else { node.low }
  }

  items
}
