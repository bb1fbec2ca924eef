// Finds a family's sets by their positions in dictionary order.
//
// A set is reached by a *path*, which lists the nodes whose items it has. It's found by how many
// sets come *after* it, since that number stays the same along a chain of low children.
//
// Exact counts could each be as long as the diagram is deep. But to find the sets before some
// position, it's enough to count that many for each first item. That gives each node a *weight*.

import big
import ./excerpt { Excerpt }
import ./families { Family, family, node_is_split }
import ./nodes { Item, Node, NodeId, terminal_count }

// A lower cap would save little memory, and each item whose sets reach it takes longer to find.
const min_cap_bits = 120

// What's known of one node's family.
data Summary {
  has_empty_set: Bool,
  weight: big.Nat,

  // A node on its chain of low children, and how many steps down that is. These are the jumps of a
  // skew binary list, so a search of the chain takes a logarithmic number of them.
  shortcut: NodeId,
  span: u32,
}

spec fn Summary.describes(self, list: [Node], id: Int, cap: Int?) -> Bool {
  @has_empty_set == family(list, id).has_empty_set()
    and @weight.value() == family(list, id).weight(cap)
    and @shortcut <= id
    and family(list, id).leads_to(family(list, @shortcut))
}

pub type Numbering {
  excerpt: Excerpt,
  summaries: List<Summary>,

  // It only finds the positions below this. If there's none, each weight is an exact count.
  pub readonly cap: big.Nat?,
}

pub spec fn value_of(cap: big.Nat?) -> Int? {
  if cap is some(most) { some(most.value()) } else { none }
}

pub spec fn is_below(position: big.Nat, cap: big.Nat?) -> Bool {
  most = cap else return true
  position.value() < most.value()
}

// Returns a cap that's above all these positions.
pub fn cap_for(positions: [big.Nat]) -> big.Nat {
  claim every position in positions { position.value() < result.value() }

  var cap = big.Nat.from_u64(1).shl(min_cap_bits)
  for position in positions {
    if position.compare(cap) >= 0 { cap = position.add(big.Nat.from_u64(1)) }
  }

  cap
}

pub spec fn Numbering.is_sound(self) -> Bool {
  @excerpt.is_sound()
    and @summaries.size == @excerpt.nodes.size
    and every id, summary in @summaries { summary.describes(@excerpt.nodes, id, value_of(@cap)) }
}

pub spec fn Numbering.whole(self) -> Family { @excerpt.whole() }

spec fn Numbering.family_at(self, id: Int) -> Family { family(@excerpt.nodes, id) }

spec fn Numbering.weight_at(self, id: Int) -> Int { @family_at(id).weight(value_of(@cap)) }

pub spec fn as_set(items: [Item]) -> [u32] { items.map(item => u32(item)) }

// These items are in order, and are the family's set at this position.
pub spec fn is_at(numbered: Family, position: Int, items: [Item]) -> Bool {
  numbered.has(as_set(items)) and numbered.position(as_set(items)) == position
}

pub fn Numbering.new(take excerpt: Excerpt, take cap: big.Nat?) -> Numbering {
  claim result.cap == cap
  claim if excerpt.is_sound() { result.is_sound() and result.whole() == excerpt.whole() }

  var summaries: List<Summary> = [
    Summary { has_empty_set: false, weight: big.Nat.zero(), shortcut: nodes.empty, span: 0 },
    Summary { has_empty_set: true, weight: big.Nat.zero(), shortcut: nodes.unit, span: 0 },
  ]

  list = excerpt.nodes
  summaries.reserve(list.size)
  for id in terminal_count..list.size {
    invariant summaries.size == id
    invariant if excerpt.is_sound() {
      every done, summary in summaries { summary.describes(list, done, value_of(cap)) }
    }

    node = list[id]
    low = summaries[node.low]
    further = summaries[low.shortcut]
    proof if excerpt.is_sound() {
      node_is_split(list, id)
      family(list, node.low)
        .leads_further(family(list, low.shortcut), family(list, further.shortcut))
    }

    (shortcut, span) = if low.span == further.span {
      (further.shortcut, 1 + low.span + further.span)
    } else {
      (node.low, u32(1))
    }

    high = summaries[node.high]
    weight = if high.cap_reached(cap) is some(most) {
      most.add(low.weight)
    } else {
      high.weight_plus(low.weight)
    }

    summaries.push(Summary { has_empty_set: low.has_empty_set, weight, shortcut, span })
  }

  Numbering { excerpt, summaries, cap }
}

// Returns the cap if the node's weight reaches it. Its parents then count only that many of its
// sets.
inline fn Summary.cap_reached(self, cap: big.Nat?) -> read big.Nat? {
  if cap is some(most) and @weight.compare(most) >= 0 { most } else { none }
}

// Returns its weight, with one more for the empty set, added to `other`.
fn Summary.weight_plus(self, other: big.Nat) -> big.Nat {
  claim result.value() == @weight.value() + Int(@has_empty_set) + other.value()

  sum = @weight.add(other)
  if @has_empty_set { sum.add(big.Nat.from_u64(1)) } else { sum }
}

pub fn Numbering.set_at(self, position: big.Nat) -> List<Item>? {
  claim if @is_sound() and is_below(position, @cap) {
    if result is some(items) {
      position.value() < @whole().count() and is_at(@whole(), position.value(), items)
    } else {
      position.value() >= @whole().count()
    }
  }

  @items_on(try @path_to(position))
}

pub fn Numbering.sets_from(self, position: big.Nat, limit: Int) -> List<List<Item>> {
  spec first = position.value()
  spec is_ready = @is_sound() and is_below(position, @cap)
  claim if is_ready {
    result.size == max(min(limit, @whole().count() - first), 0)
      and every at, items in result { is_at(@whole(), first + at, items) }
  }

  var sets = List<List<Item>>()
  var path = @path_to(position) else return sets
  while sets.size < limit {
    invariant if is_ready {
      @is_set(path)
        and @position_on(path) == first + sets.size
        and every at, items in sets { is_at(@whole(), first + at, items) }
    }

    sets.push(@items_on(path))
    if not @advance(edit path) { break }
  }

  sets
}

// Moves a path on to the next set, or returns false if there's none. It only takes time for the
// items that it drops and adds.
fn Numbering.advance(self, edit path: List<NodeId>) -> Bool {
  spec is_ready = @is_sound() and @is_set(old path)
  spec next = @position_on(old path) + 1
  claim if is_ready { result == (next < @whole().count()) }
  claim if is_ready and result { @is_set(path) and @position_on(path) == next }

  // The next set adds to this one if it can. Otherwise it goes on without this one's last item.
  var at = path.last().map(id => @excerpt.nodes[id].high) else @excerpt.root
  while at < terminal_count {
    invariant if is_ready { @resumes(path, at, next) }

    dropped = path.pop() else return false
    proof if is_ready {
      node_is_split(@excerpt.nodes, dropped)
      @family_at(@end_of(path)).leads_further(@family_at(dropped), @family_at(@node(dropped).low))
    }

    at = @excerpt.nodes[dropped].low
  }

  loop {
    invariant if is_ready { at >= terminal_count and @resumes(path, at, next) }

    proof if is_ready {
      node_is_split(@excerpt.nodes, at)
      @extends_path(path, at)
    }

    path.push(at)
    at = @excerpt.nodes[at].high
    if @summaries[at].has_empty_set { return true }
  }
}

// From this position on, the sets are the node's nonempty ones after the path's items, and then
// those that the path has passed.
spec fn Numbering.resumes(self, path: [NodeId], id: NodeId, position: Int) -> Bool {
  @is_path(path)
    and id < @excerpt.nodes.size
    and @family_at(@end_of(path)).leads_to(@family_at(id))
    and position + @family_at(id).nonempty_count() + @passed(path) == @whole().count()
}

// The family has to have the set. Any set could be past a cap, so this numbers the family without
// one, and isn't a method that a Numbering with a cap would offer.
pub fn position_of(take excerpt: Excerpt, set: [u32]) -> big.Nat {
  spec whole = (old excerpt).whole()
  spec is_ready = (old excerpt).is_sound() and whole.has(set)
  claim if is_ready { result.value() == whole.position(set) }

  exact = Numbering(excerpt, none)
  list = exact.excerpt.nodes
  var at = exact.excerpt.root, after = big.Nat.zero()
  for done, item in set {
    invariant if is_ready { exact.is_partway(set, done, at, after.value()) }

    while list[at].item < item {
      invariant if is_ready { exact.is_partway(set, done, at, after.value()) }

      proof if is_ready { node_is_split(list, at) }
      at = list[at].low
    }

    proof if is_ready {
      node_is_split(list, at)
      families.sets_are_in_order(exact.family_at(at), set[done..])
    }

    after = after.add(exact.summaries[list[at].low].weight)
    at = list[at].high
  }

  proof if is_ready {
    node_is_split(list, exact.excerpt.root)
    whole.counts_around(set)
  }

  after = after.add(exact.summaries[at].weight)
  exact.weight_on_other_side(after) else panic("the family has the set")
}

// The node has the rest of the set, and the first items have passed this many later sets.
spec fn Numbering.is_partway(self, set: [u32], done: Int, id: NodeId, passed: Int) -> Bool {
  0 <= done <= set.size
    and id < @excerpt.nodes.size
    and @family_at(id).has(set[done..])
    and passed + @family_at(id).count_after(set[done..]) == @whole().count_after(set)
}

// Given the weight on one side of a set, returns that on the other.
fn Numbering.weight_on_other_side(self, weight: big.Nat) -> big.Nat? {
  spec all = @weight_at(@excerpt.root) + Int(@whole().has_empty_set())
  claim if @is_sound() {
    if result is some(others) {
      others.value() + 1 + weight.value() == all
    } else {
      weight.value() >= all
    }
  }

  total = @summaries[@excerpt.root].weight_plus(big.Nat.zero())
  total.checked_sub(weight.add(big.Nat.from_u64(1)))
}

// Says if the node has more weight than this.
inline fn Numbering.is_heavier(self, id: NodeId, weight: big.Nat) -> Bool {
  claim id < @summaries.size
  claim if @is_sound() { result == (@weight_at(id) > weight.value()) }

  @summaries[id].weight.compare(weight) > 0
}

fn Numbering.path_to(self, position: big.Nat) -> List<NodeId>? {
  spec is_ready = @is_sound() and is_below(position, @cap)
  claim if is_ready {
    if result is some(path) {
      position.value() < @whole().count()
        and @is_set(path)
        and @position_on(path) == position.value()
    } else {
      position.value() >= @whole().count()
    }
  }

  var after = try @weight_on_other_side(position)
  var path = List<NodeId>(), at = @excerpt.root
  while @is_heavier(at, after) {
    invariant if is_ready {
      @is_path(path)
        and at == @end_of(path)
        and at < @excerpt.nodes.size
        and after.value() < @weight_at(at) + Int(@family_at(at).has_empty_set())
        and @weight_at(at) - after.value() <= position.value() + 1
        and @position_on(path) + @weight_at(at) - after.value() == position.value()
    }

    at = @last_heavier(at, after)
    node = @excerpt.nodes[at]
    proof if is_ready {
      node_is_split(@excerpt.nodes, at)
      @extends_path(path, at)
      @family_at(@end_of(path)).loses_weight(@family_at(at), value_of(@cap))
    }

    // The high child's sets that were beyond the cap come after this one too.
    path.push(at)
    high = @summaries[node.high]
    rest = if high.cap_reached(@cap) is not none {
      high.weight_plus(after).checked_sub(@summaries[at].weight)
    } else {
      after.checked_sub(@summaries[node.low].weight)
    }

    after = rest else panic("the low child is no heavier")
    at = node.high
  }

  path
}

// Returns the last node on a chain of low children that has more weight than this. The first one
// has to.
fn Numbering.last_heavier(self, first: NodeId, weight: big.Nat) -> NodeId {
  spec is_ready = @is_sound() and @weight_at(first) > weight.value()
  claim if is_ready {
    terminal_count <= result < @excerpt.nodes.size
      and @family_at(first).leads_to(@family_at(result))
      and @weight_at(result) > weight.value()
      and @weight_at(@excerpt.nodes[result].low) <= weight.value()
  }

  var at = first
  while @is_heavier(@excerpt.nodes[at].low, weight) {
    invariant if is_ready {
      @family_at(first).leads_to(@family_at(at)) and @weight_at(at) > weight.value()
    }

    shortcut = @summaries[at].shortcut
    next = if @is_heavier(shortcut, weight) { shortcut } else { @excerpt.nodes[at].low }
    proof if is_ready {
      @family_at(first).leads_further(@family_at(at), @family_at(next))
    }

    at = next
  }

  at
}

fn Numbering.items_on(self, path: [NodeId]) -> List<Item> {
  claim if @is_sound() and @is_set(path) { is_at(@whole(), @position_on(path), result) }

  items = path.map(id => Item(@excerpt.nodes[id].item))
  proof if @is_sound() and @is_set(path) {
    @family_at(@end_of(path)).starts_with_empty_set([])
    @follows_path(path, [])
    node_is_split(@excerpt.nodes, @excerpt.root)
    @whole().counts_around(as_set(items))
  }

  items
}

spec fn Numbering.node(self, id: Int) -> Node {
  @excerpt.nodes.get(id) else Node { item: nodes.no_item, low: 0, high: 0 }
}

// The node for whatever can follow a path's items.
spec fn Numbering.end_of(self, path: [NodeId]) -> NodeId {
  if path.last() is some(id) { @node(id).high } else { @excerpt.root }
}

// Each node is on the chain of low children from where the earlier ones end.
spec fn Numbering.is_path(self, path: [NodeId]) -> Bool {
  id = path.last() else return true
  earlier = path[..path.size - 1]
  terminal_count <= id < @excerpt.nodes.size
    and @family_at(@end_of(earlier)).leads_to(@family_at(id))
    and @is_path(earlier)
}

spec fn Numbering.set_on(self, path: [NodeId]) -> [u32] { path.map(id => @node(id).item) }

// How many sets come after all those that begin with the path's items.
spec fn Numbering.passed(self, path: [NodeId]) -> Int {
  claim result >= 0

  id = path.last() else return 0
  @passed(path[..path.size - 1]) + @family_at(@node(id).low).nonempty_count()
}

// The path's items are a set of the family, with no more added.
spec fn Numbering.is_set(self, path: [NodeId]) -> Bool {
  @is_path(path) and @family_at(@end_of(path)).has_empty_set()
}

// That set's position, from how many come after it.
spec fn Numbering.position_on(self, path: [NodeId]) -> Int {
  @whole().count() - 1 - @passed(path) - @family_at(@end_of(path)).nonempty_count()
}

proof fn Numbering.extends_path(self, path: [NodeId], id: NodeId) {
  require @is_path(path), terminal_count <= id < @excerpt.nodes.size
  require @family_at(@end_of(path)).leads_to(@family_at(id))
  claim @is_path(path + [id]) and @end_of(path + [id]) == @node(id).high
  claim @passed(path + [id]) == @passed(path) + @family_at(@node(id).low).nonempty_count()
}

proof fn Numbering.follows_path(self, path: [NodeId], rest: [u32]) {
  require @excerpt.is_sound(), @is_path(path)
  decreases path.size
  claim @whole().has(@set_on(path) + rest) == @family_at(@end_of(path)).has(rest)
  claim @whole().count_after(@set_on(path) + rest)
    == @passed(path) + @family_at(@end_of(path)).count_after(rest)

  if path.last() is some(id) {
    earlier = path[..path.size - 1]
    longer = [@node(id).item] + rest
    prove @set_on(path) + rest == @set_on(earlier) + longer and longer[1..] == rest
    @follows_path(earlier, longer)
    node_is_split(@excerpt.nodes, id)
    node_is_split(@excerpt.nodes, @end_of(earlier))
    @family_at(@end_of(earlier)).keeps_later_sets(@family_at(id), longer)
  }
}
