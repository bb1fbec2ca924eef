// Zero-suppressed decision diagrams, which store families of sets in a fixed pool of shared nodes.
//
// Each call that returns a Diagram gives the caller one hold on it, which `release` gives back. A
// diagram is *live* while it has a hold. Passing one that isn't live is a bug, and panics.

pub module

import big
import sorted/numbers
import ./core/counting
import ./core/excerpt { Excerpt }
import ./core/families {
  Family, Operation, are_choices, combined, extends, family, is_stored, joined, node_is_split,
  with_any, with_choices,
}
import ./core/gaps { GapBudget }
import ./core/holds { Facts, Holds, Ledger, Origin }
import ./core/memo { Memo, Question }
import ./core/narrowing { Draft }
import ./core/nodes { Node, NodeId, no_item }
import ./core/numbering { Numbering }
import ./core/outcomes { Outcomes }
import ./core/policy
import ./core/reach { Marks, Reached, Settled, are_clear, is_part_of_any }
import ./core/reuse { Reuse }
import ./core/rules { Choices, Rule, Wants }
import ./core/sizes
import ./core/sorting
import ./core/spans { Fork, Span }
import ./core/table { NodeTable }
import ./core/wanted { Goal }

part checks, collector, combine, covers, lists, promises, room, routes, soundness, stacks

// A member of a set. A diagram asks about its smallest item first.
pub type Item = nodes.Item

pub type ItemCount = Int where 0 <= it <= no_item

// A number of nodes, which is limited by their 32-bit ids.
pub type Capacity = Int where 0 <= it <= (1 << 32) - nodes.terminal_count

// Tells a pool from others of the same capacity.
pub type Name = Int where 0 <= it < 1 << 32

// A handle to a family of sets. Two live handles from one pool are equal exactly when their
// families are. It's never live in a pool of another capacity or name than the one it came from.
pub type Diagram = holds.Diagram

// The family with no sets. It's live in every pool, and needn't be released.
pub const empty: Diagram = holds.empty

// The family whose only set is the empty set. It's live in every pool, and needn't be released.
pub const unit: Diagram = holds.unit

// The result didn't fit beside the live diagrams, which are unharmed. No dead node is left.
pub data Full { capacity: Capacity }

pub Full is Shown {
  fn text(self) -> Text {
    "the pool is full: it needs a capacity of more than {@capacity} nodes"
  }
}

// What a pool has done since it was made. An operation has a result for each pair of nodes that it
// has to look at, which it either works out or remembers.
pub data Work {
  nodes_made: Int = 0,
  results_computed: Int = 0,
  results_reused: Int = 0,
  sweeps: Int = 0,
}

// A `size`, and the `count` of a family's sets that have that many items.
pub type SizeCount = sizes.SizeCount

// The nodes that a pool stores. Live ones are part of a live diagram, and dead ones aren't.
pub data Census { live: Int, dead: Int }

pub type Pool {
  pub readonly capacity: Capacity,
  pub readonly name: Name,
  pub readonly work: Work = Work {},

  // When this many nodes are stored, adding one more takes a sweep or a higher limit.
  limit: Size,

  stored: NodeTable = NodeTable.new(),
  held: Holds,
  memo: Memo,
  outcomes: Outcomes = Outcomes.new(),
  settled: Settled = Settled.new(),

  // These decide which intersections are narrowed, as routes.stet says.
  reuse: Reuse = Reuse.new(),
  gap_budget: GapBudget = GapBudget.new(),

  // The parts of the running call's result that don't have a parent yet. A sweep keeps them.
  unfinished: List<NodeId> = [],

  // These are the stacks of `combine`. They're kept here so that a sweep can renumber them.
  stem: List<StemStep> = [],
  splits: List<Split> = [],

  // For each split of a running check, what the sets of its second half want. It's kept here so
  // that a small check needn't allocate it.
  high_wants: List<Wants> = [],

  // The result of the running call, if it's intersecting a family with a rule.
  draft: Draft = Draft.new(),

  // The bottom of the last rule. It's forgotten if it's swept.
  free_tail: FreeTail = FreeTail {},

  // This is scratch space.
  marks: Marks = [],
}
  // It never stores more nodes than its capacity.
  claim @stored.size() <= @limit <= @capacity
  // Its handles carry its capacity and its name, which never change.
  claim @held.origin.capacity == @capacity and @held.origin.name == @name
  claim every pub method { @capacity == old @capacity and @name == old @name }
  // No call changes the limit on its table of results.
  claim every pub method { @memo.max_size == old @memo.max_size }
  // No call changes the sets of a diagram that's still live, or brings a released handle back.
  claim every pub method {
    if (old self).is_valid() {
      @is_valid() and @respects(old self) and @lets_linger(old self)
    }
  }
  // A call that's refused leaves every handle as it was, and no dead node.
  claim every pub method except [retain, release, collect] {
    if (old self).is_valid() and fails { @has_same_holds(old self) and @has_no_dead_nodes() }
  }

// Makes a pool that never stores more than `capacity` nodes. It takes memory only as it fills.
//
// Dead nodes are left alone until `sweep_from` nodes are stored, which by default is a quarter of
// the capacity, or three million if that's less. Pass 0 to keep the pool smallest, or the capacity
// to recompute least.
//
// The table of remembered results grows as it's needed, by 12 bytes for each. It has no limit but
// `max_results`, if that's given, and an operation that outgrows it can take exponential time. So
// it may always grow as large as the capacity. The results of whole calls are kept apart from it.
//
// Pools refuse each other's handles if they differ in capacity or in `name`.
pub fn Pool.new(
  capacity: Capacity,
  sweep_from: Size? = none,
  max_results: Size? = none,
  name: Name = 0,
) -> Pool {
  claim result.is_valid() and result.capacity == capacity and result.name == name

  // Only a limit that the caller chose can make an operation short of room for its results.
  claim every count: Size {
    result.may_remember(count)
      == if max_results is some(most) { count <= max(most, capacity) } else { true }
  }

  pool = Pool {
    capacity,
    name,
    limit: min(sweep_from else policy.first_limit(capacity), capacity),
    held: Holds.new(Origin { capacity: u32(capacity), name: u32(name) }),
    memo: Memo.new(max(max_results else Size.largest(), capacity)),
  }

  proof {
    memo.unused_is_right(pool.list())
    pool.draft.empty_is_sound(pool.list())
  }

  pool
}

// Returns the family whose only set has these items. They may be in any order, and may repeat.
pub fn Pool.single_set(edit self, items: [Item]) -> Diagram fails Full {
  spec is_ready = (old self).is_valid()
  spec answer = families.only(distinct_in_order(items))
  claim if is_ready and fails { (old self).has_no_room_for(answer) }
  claim if is_ready and succeeds { @has_one_more_hold(old self, result) }
  claim every set: List<u32> {
    if is_ready and succeeds { @has_set(result, set) == (set == distinct_in_order(items)) }
  }

  ordered = distinct_in_order(items)
  proof spans.only_is_reduced(ordered)
  proof if is_ready { @has_only_held(answer) }
  root = @make_only(ordered)
  proof spans.only_ends_before(ordered, ordered.last().map(item => Int(item) + 1) else 0)
  prove every set: List<u32> { families.only(ordered).has(set) == (set == ordered) } by {
    families.only_has_one(ordered, set)
  }

  @hold(root, Facts { item_end: ordered.last().map(item => Int(item) + 1) else 0 })
}

// Returns the family with just these sets. They may be in any order and may repeat, and so may each
// one's items. It accepts what `sets_from` returns, and takes room only for the family's own nodes.
pub fn Pool.from_sets(edit self, sets: [List<Item>]) -> Diagram fails Full {
  spec is_ready = (old self).is_valid()
  spec answer = spans.listed(as_sets(sets))
  claim if is_ready and fails { (old self).has_no_room_for(answer) }
  claim if is_ready and succeeds { @has_one_more_hold(old self, result) }
  claim every set: List<u32> {
    if is_ready and succeeds {
      @has_set(result, set) == any items in sets { distinct_in_order(items) == set }
    }
  }

  ordered = sorted_sets(sets)
  item_end = item_end_of(ordered)
  proof {
    Span { start: 0, end: ordered.size, depth: 0 }.has_all(ordered, as_sets(sets))
    spans.listing_is_exact(as_sets(sets), [])
    spans.listing_keeps_ends(as_sets(sets), item_end)
  }

  prove every set: List<u32> {
    answer.has(set) == any items in sets { distinct_in_order(items) == set }
  }

  proof if is_ready { @has_only_held(answer) }
  root = @make_listed(ordered)
  @hold(root, Facts { item_end })
}

// Returns the sets of the items below `item_count` that have exactly one of `choices`. Those have
// to be below it too, and may be in any order or repeat. Such a family is a *rule*. Intersect rules
// to get exact covers.
pub fn Pool.exactly_one(edit self, choices: [Item], item_count: ItemCount) -> Diagram fails Full {
  require choices.all(item => item < item_count)
  spec is_ready = (old self).is_valid()
  spec answer = with_choices(distinct_in_order(choices), 0, item_count, 1)
  claim if is_ready and fails { (old self).has_no_room_for(answer) }
  claim if is_ready and succeeds { @has_one_more_hold(old self, result) }
  claim every set: List<u32> {
    if is_ready and succeeds {
      @has_set(result, set)
        == (families.is_within(set, 0, item_count)
          and families.chosen(set, distinct_in_order(choices)) == 1)
    }
  }

  if choices.is_empty() { return empty }

  ordered = distinct_in_order(choices)
  proof {
    families.rules_are_reduced(ordered, 0, item_count, 1)
    families.rules_are_covers(ordered, item_count)
    families.rules_fork(ordered, 0, item_count)
  }

  prove every set: List<u32> {
    answer.has(set)
      == (families.is_within(set, 0, item_count) and families.chosen(set, ordered) == 1)
  } by {
    families.rules_are_exact(ordered, 0, item_count, 1, set)
  }

  proof if is_ready { @has_only_held(answer) }
  (root, after_choice) = @make_rule(ordered, item_count)
  diagram = @hold(root, Facts { item_end: item_count, is_cover: true })

  proof if is_ready { @finds_family(diagram) }
  rule = Rule { choices: Choices(ordered), item_count, after_choice }
  @held.set_rule(diagram, rule, proof_only(@list()))
  diagram
}

// Returns the sets of `absent`, together with the sets of `present` with `item` added to each.
// `item` has to be less than every item in those two. It takes at most one new node.
pub fn Pool.branch(edit self, item: Item, absent: Diagram, present: Diagram) -> Diagram fails Full {
  spec is_ready = (old self).is_valid()
  spec answer = joined(u32(item), (old self).family_of(absent), (old self).family_of(present))
  claim (old self).is_live(absent) and (old self).is_live(present)
  claim if is_ready and fails { (old self).has_no_room_for(answer) }
  claim if is_ready and succeeds { @has_one_more_hold(old self, result) }
  claim every set: List<u32> {
    if is_ready and succeeds {
      @has_set(result, set)
        == ((old self).has_set(absent, set)
          or (set.size > 0 and set[0] == item and (old self).has_set(present, set[1..])))
    }
  }

  low = @held.node_of(absent)
  high = @held.node_of(present)
  if item >= min(@stored.nodes.at(low).item, @stored.nodes.at(high).item) {
    panic("a branch's item has to be less than every item below it")
  }

  (low_end, high_end) = (@facts_of(absent).item_end, @facts_of(present).item_end)
  item_end = max(max(low_end, high_end), item + 1)
  proof if is_ready {
    (lacking, having) = (@family_of(absent), @family_of(present))
    @finds_family(absent)
    @finds_family(present)
    node_is_split(@list(), low)
    node_is_split(@list(), high)
    lacking.ends_before_later(low_end, item_end)
    having.ends_before_later(high_end, item_end)
    prove every set: List<u32> {
      joined(u32(item), lacking, having).has(set)
        == (lacking.has(set) or (set.size > 0 and set[0] == item and having.has(set[1..])))
    } by {
      if lacking.has(set) { families.sets_are_in_order(lacking, set) }
    }
  }

  proof if is_ready { @has_only_held(answer) }
  root = @make(u32(item), low, high)
  @hold(root, Facts { item_end })
}

// Returns the sets that are in either family.
pub fn Pool.union(edit self, a: Diagram, b: Diagram) -> Diagram fails Full {
  spec is_ready = (old self).is_valid()
  spec answer = combined(:union, (old self).family_of(a), (old self).family_of(b))
  claim (old self).is_live(a) and (old self).is_live(b)
  claim if is_ready and fails { (old self).has_no_room_for(answer) }
  claim if is_ready and succeeds { @has_one_more_hold(old self, result) }
  claim every set: List<u32> {
    if is_ready and succeeds {
      @has_set(result, set) == ((old self).has_set(a, set) or (old self).has_set(b, set))
    }
  }

  proof if is_ready { @combines_exactly(:union, a, b) }

  @combine(:union, a, b)
}

// Returns the sets that are in both families.
pub fn Pool.intersection(edit self, a: Diagram, b: Diagram) -> Diagram fails Full {
  spec is_ready = (old self).is_valid()
  spec answer = combined(:intersection, (old self).family_of(a), (old self).family_of(b))
  claim (old self).is_live(a) and (old self).is_live(b)
  claim if is_ready and fails { (old self).has_no_room_for(answer) }
  claim if is_ready and succeeds { @has_one_more_hold(old self, result) }
  claim every set: List<u32> {
    if is_ready and succeeds {
      @has_set(result, set) == ((old self).has_set(a, set) and (old self).has_set(b, set))
    }
  }

  proof if is_ready { @combines_exactly(:intersection, a, b) }

  @combine(:intersection, a, b)
}

// Returns the sets of `a` that aren't in `b`.
pub fn Pool.difference(edit self, a: Diagram, b: Diagram) -> Diagram fails Full {
  spec is_ready = (old self).is_valid()
  spec answer = combined(:difference, (old self).family_of(a), (old self).family_of(b))
  claim (old self).is_live(a) and (old self).is_live(b)
  claim if is_ready and fails { (old self).has_no_room_for(answer) }
  claim if is_ready and succeeds { @has_one_more_hold(old self, result) }
  claim every set: List<u32> {
    if is_ready and succeeds {
      @has_set(result, set) == ((old self).has_set(a, set) and not (old self).has_set(b, set))
    }
  }

  proof if is_ready { @combines_exactly(:difference, a, b) }

  @combine(:difference, a, b)
}

// Returns how many sets the family has, exactly.
pub fn Pool.count(self, diagram: Diagram) -> big.Nat {
  claim @is_live(diagram)
  claim if @is_valid() { result.value() == @sets(diagram).size }

  proof if @is_valid() {
    @finds_family(diagram)
    families.counting_is_exact(@family_of(diagram), [])
  }

  counting.count(@stored.nodes, @held.node_of(diagram))
}

// Returns each size that the family's sets have, smallest first, with the exact number of those
// sets.
pub fn Pool.counts_by_size(self, diagram: Diagram) -> List<SizeCount> {
  claim @is_live(diagram)
  claim if @is_valid() {
    every at, each in result {
      each.count.value() == @count_of_size(diagram, each.size)
        and each.count.value() > 0
        and every earlier in 0..at { result[earlier].size < each.size }
    }
  }

  claim every size: Int {
    if @is_valid() and @count_of_size(diagram, size) > 0 {
      any each in result { each.size == size }
    }
  }

  counts = sizes.count_by_size(@excerpt(diagram))
  proof if @is_valid() {
    prove every each in counts { each.count.value() == @count_of_size(diagram, each.size) } by {
      sizes.counts_are_exact(counts, @family_of(diagram), each.size)
    }

    prove every size: Int {
      if @count_of_size(diagram, size) > 0 {
        any each in counts { each.size == size }
      }
    } by {
      sizes.counts_are_exact(counts, @family_of(diagram), size)
    }
  }

  counts
}

// Says whether the family has the set of these items. They may be in any order, and may repeat.
pub fn Pool.has(self, diagram: Diagram, items: [Item]) -> Bool {
  claim @is_live(diagram)
  claim if @is_valid() { result == @has_set(diagram, distinct_in_order(items)) }

  var at = @held.node_of(diagram)
  set = distinct_in_order(items)
  spec answer = @has_set(diagram, set)
  proof if @is_valid() { @finds_family(diagram) }
  for done, item in set {
    invariant if @is_valid() {
      at < @list().size and @family_at(at).has(set[done..]) == answer
    }

    while @stored.nodes.at(at).item < item {
      invariant if @is_valid() {
        at < @list().size and @family_at(at).has(set[done..]) == answer
      }

      proof if @is_valid() { node_is_split(@list(), at) }
      at = @stored.nodes.at(at).low
    }

    proof if @is_valid() {
      node_is_split(@list(), at)
      if answer { families.sets_are_in_order(@family_at(at), set[done..]) }
    }

    if @stored.nodes.at(at).item != item { return false }
    at = @stored.nodes.at(at).high
  }

  while at >= nodes.terminal_count {
    invariant if @is_valid() {
      at < @list().size and @family_at(at).has(set[set.size..]) == answer
    }

    proof if @is_valid() { node_is_split(@list(), at) }
    at = @stored.nodes.at(at).low
  }

  at == nodes.unit
}

// Lists the family's sets in dictionary order, from this position until the limit or the family's
// end. The first is at position 0, and a set's items come smallest first.
pub fn Pool.sets_from(self, diagram: Diagram, position: big.Nat, limit: Int) -> List<List<Item>> {
  require limit >= 0
  claim @is_live(diagram)
  claim if @is_valid() {
    result.size == min(limit, max(@sets(diagram).size - position.value(), 0))
  }

  claim if @is_valid() {
    every at, items in result { @has_at(diagram, position.value() + at, items) }
  }

  @numbering(diagram, numbering.cap_for([position])).sets_from(position, limit)
}

// Returns the set at each position, in the order asked, or none for a position that's at or past
// the count. The positions are those of `sets_from`.
pub fn Pool.sets_at(self, diagram: Diagram, positions: [big.Nat]) -> List<List<Item>?> {
  claim @is_live(diagram) and result.size == positions.size
  claim if @is_valid() {
    every at, position in positions {
      (result[at] is none) == (position.value() >= @sets(diagram).size)
        and (if result[at] is some(items) {
          @has_at(diagram, position.value(), items)
        } else {
          true
        })
    }
  }

  numbered = @numbering(diagram, numbering.cap_for(positions))
  positions.map(position => numbered.set_at(position))
}

// Returns the position of the set of these items, or none if the family lacks it. They may be in
// any order, and may repeat.
pub fn Pool.position_of(self, diagram: Diagram, items: [Item]) -> big.Nat? {
  spec set = distinct_in_order(items)
  claim @is_live(diagram)
  claim if @is_valid() { (result is not none) == @has_set(diagram, set) }
  claim if @is_valid() and result is some(position) { position.value() == @position(diagram, set) }

  if not @has(diagram, items) { return none }
  numbering.position_of(@excerpt(diagram), distinct_in_order(items))
}

// Takes one more hold on a live diagram, for a second owner, and returns the same handle.
pub fn Pool.retain(edit self, diagram: Diagram) -> Diagram {
  claim (old self).is_live(diagram)
  claim if (old self).is_valid() { result == diagram and @has_one_more_hold(old self, diagram) }

  @hold(@held.node_of(diagram), @facts_of(diagram))
}

// Gives back one hold. After the last one, the handle is never live again, but its nodes linger,
// and a later call can revive them.
pub fn Pool.release(edit self, diagram: Diagram) {
  claim (old self).is_live(diagram) and @has_one_less_hold(old self, diagram)
  claim if (old self).holds_on(diagram) == 1 { @was_released(diagram) } else { @is_live(diagram) }

  @held.remove(diagram, proof_only(@list()))
  proof if (old self).is_valid() { @keeps_held_families(old self) }
}

pub fn Pool.is_live(self, diagram: Diagram) -> Bool { @held.has(diagram) }

// Counts the live and dead nodes. It has to visit all the live ones.
pub fn Pool.census(self) -> Census {
  claim if @is_valid() {
    result.live == @needed_count() and result.live + result.dead == @stored.size()
  }

  var marks: Marks = []
  roots = @held.roots()
  proof if @is_valid() { @held.has_roots(@list()) }
  live = Reached(@stored.nodes, roots, @settled, edit marks)
  proof if @is_valid() {
    prove every id in 0..@list().size { live.is_live(id) == @is_needed(id) } by {
      @finds_needed(live, roots, id)
    }

    live.counts_live(@list())
    @counts_needed(live, @list().size)
  }

  @census_of(live)
}

// Sweeps the dead nodes now. A pool does that by itself when it needs to.
pub fn Pool.collect(edit self) {
  claim if (old self).is_valid() { @has_no_dead_nodes() and @keeps(old self) }

  @sweep(@live_nodes())
}

inline fn Pool.hold(edit self, root: NodeId, facts: Facts) -> Diagram {
  spec is_ready = (old self).is_valid()
    and root < (old self).list().size
    and facts.describe((old self).family_at(root))
  claim if is_ready { @has_given(old self, result, (old self).family_at(root)) }
  claim every other: Diagram {
    if (old self).is_live(other) and (old @held).node(other) == root { other == result }
  }

  diagram = @held.add(root, facts, proof_only(@list()))
  proof if is_ready { @finds_family(diagram) }

  diagram
}

inline fn Pool.facts_of(self, diagram: Diagram) -> Facts {
  claim if @is_sound() { result.describe(@family_of(diagram)) }

  @held.facts_of(diagram, proof_only(@list()))
}

fn Pool.excerpt(self, diagram: Diagram) -> Excerpt {
  claim @is_live(diagram)
  claim if @is_valid() { result.is_sound() and result.whole() == @family_of(diagram) }

  proof if @is_valid() { @finds_family(diagram) }

  Excerpt(@stored.nodes, @held.node_of(diagram))
}

fn Pool.numbering(self, diagram: Diagram, take cap: big.Nat) -> Numbering {
  claim @is_live(diagram) and result.cap == cap
  claim if @is_valid() {
    result.is_sound()
      and result.whole() == @family_of(diagram)
      and result.whole().count() == @sets(diagram).size
  }

  proof if @is_valid() {
    @finds_family(diagram)
    families.counting_is_exact(@family_of(diagram), [])
  }

  Numbering(@excerpt(diagram), cap)
}

fn distinct_in_order(items: [Item]) -> List<u32> {
  claim every item: Item { items.has(item) == result.has(u32(item)) }
  claim every at, item in result {
    item < no_item and every earlier in 0..at { result[earlier] < item }
  }

  claim if every at in 1..items.size { items[at - 1] < items[at] } {
    result == numbering.as_set(items)
  }

  var ordered = items.map(item => u32(item))
  numbers.sort_u32s(edit ordered)
  ordered.dedup()
  proof if every at in 1..items.size { items[at - 1] < items[at] } {
    same_members_sorted(ordered, numbering.as_set(items), (a, b) => a < b)
  }

  ordered
}
