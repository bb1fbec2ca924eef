// The words that the pool's public claims use, and the promises that span more than one call. It's
// all for proofs. A set is the list of its items, in increasing order.

part of zdd

pub spec fn Pool.has_set(self, diagram: Diagram, set: [u32]) -> Bool {
  @family_of(diagram).has(set)
}

pub spec fn Pool.sets(self, diagram: Diagram) -> [[u32]] { @family_of(diagram).sets() }

// How many of the diagram's sets have this many items.
pub spec fn Pool.count_of_size(self, diagram: Diagram, size: Int) -> Int {
  @sets(diagram).count(set => set.size == size)
}

// How many of the diagram's sets come before this one in dictionary order.
pub spec fn Pool.position(self, diagram: Diagram, set: [u32]) -> Int {
  @sets(diagram).count(other => families.comes_before(other, set))
}

// These items, in this order, are the diagram's set at this position.
pub spec fn Pool.has_at(self, diagram: Diagram, position: Int, items: [Item]) -> Bool {
  @has_set(diagram, numbering.as_set(items))
    and @position(diagram, numbering.as_set(items)) == position
}

// How many holds a handle has. The terminals need none.
pub spec fn Pool.holds_on(self, diagram: Diagram) -> Int { @held.ledger().holds_on(diagram) }

// The handle isn't live, and its serial number can't be given out again.
pub spec fn Pool.was_released(self, diagram: Diagram) -> Bool { @held.ledger().is_retired(diagram) }

// The table of results may grow to this many entries, if an operation needs them.
pub spec fn Pool.may_remember(self, count: Int) -> Bool { count <= @memo.max_size }

pub spec fn Pool.has_same_holds(self, before: Pool) -> Bool {
  @held.ledger() == before.held.ledger()
}

// The handle is live with one more hold than it had, and no other has changed.
pub spec fn Pool.has_one_more_hold(self, before: Pool, diagram: Diagram) -> Bool {
  @held.ledger().is_live(diagram) and @held.ledger().follows(before.held.ledger(), diagram, 1)
}

pub spec fn Pool.has_one_less_hold(self, before: Pool, diagram: Diagram) -> Bool {
  @held.ledger().follows(before.held.ledger(), diagram, -1)
}

// Each diagram that's still live has the same family, and each released handle is still released.
pub spec fn Pool.respects(self, before: Pool) -> Bool {
  @keeps_families(before) and every diagram: Diagram {
    if before.was_released(diagram) { @was_released(diagram) }
  }
}

// Two live diagrams have the same handle, or else one has a set that the other lacks.
pub proof fn handles_tell_families_apart(pool: Pool, a: Diagram, b: Diagram) {
  spec set = families.distinguishing_set(pool.family_of(a), pool.family_of(b))

  require pool.is_valid(), pool.is_live(a), pool.is_live(b)

  claim a == b or pool.has_set(a, set) != pool.has_set(b, set)

  pool.finds_family(a)
  pool.finds_family(b)
  if pool.family_of(a) == pool.family_of(b) {
    families.families_differ(pool.list(), pool.held.node(a), pool.held.node(b))
  } else {
    families.sets_differ(pool.family_of(a), pool.family_of(b))
  }
}

// Pools that differ in capacity or in name never have the same handle live, apart from these two.
// That's so whatever each has done, so it covers a handle that the first has released since.
pub proof fn pools_share_only_terminals(one: Pool, other: Pool, diagram: Diagram) {
  require one.capacity != other.capacity or one.name != other.name
  claim (one.is_live(diagram) and other.is_live(diagram)) == (diagram == empty or diagram == unit)
}

// The list that `count` measures has each of the diagram's sets once, and nothing else.
pub proof fn sets_are_listed_once(pool: Pool, diagram: Diagram, set: [u32]) {
  require pool.is_valid()
  claim pool.sets(diagram).count(listed => listed == set) == Int(pool.has_set(diagram, set))

  pool.finds_family(diagram)
  families.counting_is_exact(pool.family_of(diagram), set)
}

// Each of a diagram's sets has a position of its own below the count, and they're in dictionary
// order. That only depends on the sets, and not on the nodes that stand for them.
pub proof fn positions_are_in_order(pool: Pool, diagram: Diagram, a: [u32], b: [u32]) {
  require pool.is_valid(), pool.has_set(diagram, a), pool.has_set(diagram, b)
  claim pool.position(diagram, a) < pool.sets(diagram).size
  claim (pool.position(diagram, a) == pool.position(diagram, b)) == (a == b)
  claim (pool.position(diagram, a) < pool.position(diagram, b)) == families.comes_before(a, b)

  pool.finds_family(diagram)
  pool.family_of(diagram).counts_around(a)
  families.counting_is_exact(pool.family_of(diagram), a)
  families.counting_is_exact(pool.family_of(diagram), b)

  // Whichever set comes first has the smaller position.
  families.order_is_total(a, b)
  if families.comes_before(a, b) { families.positions_rise(pool.sets(diagram), a, b) }
  if families.comes_before(b, a) { families.positions_rise(pool.sets(diagram), b, a) }
}

// A set that a diagram has lists its items smallest first, each once.
pub proof fn items_are_in_order(pool: Pool, diagram: Diagram, set: [u32]) {
  require pool.is_valid(), pool.has_set(diagram, set)
  claim every at in 1..set.size { set[at - 1] < set[at] }

  pool.finds_family(diagram)
  families.sets_are_in_order(pool.family_of(diagram), set)
}

// Each set that a lookup returns leads back to the position that it was found at.
pub proof fn positions_lead_back(pool: Pool, diagram: Diagram, position: big.Nat, items: [Item]) {
  require pool.is_valid(), pool.has_at(diagram, position.value(), items)
  claim if pool.position_of(diagram, items) returns answer {
    answer is some(found) and found.value() == position.value()
  }

  items_are_in_order(pool, diagram, numbering.as_set(items))
}

pub proof fn terminals_are_fixed(pool: Pool, set: [u32]) {
  claim pool.is_live(empty) and not pool.has_set(empty, set)
  claim pool.is_live(unit) and pool.has_set(unit, set) == (set.size == 0)
}

proof fn Pool.combines_exactly(self, operation: Operation, a: Diagram, b: Diagram) {
  require @is_valid()
  claim every set: List<u32> {
    combined(operation, @family_of(a), @family_of(b)).has(set)
      == operation.keeps(@has_set(a, set), @has_set(b, set))
  } by {
    @finds_family(a)
    @finds_family(b)
    families.combining_is_exact(operation, @family_of(a), @family_of(b), set)
  }
}
