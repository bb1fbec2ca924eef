// Compares small, crowded pools with a plain model, and inspects their insides after every step.

import big
import random

// The model has six items. A set is a number with a bit for each item, and a family is a number
// with a bit for each of the 64 sets.
type ModelItem = Int where 0 <= it < 6
type ModelSet = Int where 0 <= it < 64
type ModelFamily = u64

const sets_with: List<ModelFamily> = List.filled_by(6, item => exactly_one_of(1 << item))

fn exactly_one_of(choices: ModelSet) -> ModelFamily {
  var family: ModelFamily = 0
  for set in 0..64 {
    if u8(set & choices).count_ones() == 1 { family |= u64(1) << set }
  }

  family
}

fn items_of(set: ModelSet) -> List<Item> {
  List.filled_by(6, item => Item(item)).filter(item => ((set >> item) & 1) == 1)
}

fn first_item(family: ModelFamily) -> Size? { sets_with.find_where(sets => (family & sets) != 0) }

fn branched(item: Int, absent: ModelFamily, present: ModelFamily) -> ModelFamily {
  absent | (present << (1 << item))
}

// Diagrams need one node for each distinct family that comes from splitting on first items.
fn nodes_needed(families: [ModelFamily]) -> Int {
  var found = Set<ModelFamily>(), waiting = copy families
  while waiting.pop() is some(family) {
    item = first_item(family) else continue
    if found.has(family) { continue }
    found.add(family)
    waiting.extend([family & ~sets_with[item], (family & sets_with[item]) >> (1 << item)])
  }

  found.size
}

// A u8 picks one of the diagrams that are held.
type Step =
  | single_set(ModelSet)
  | from_sets(List<ModelSet>)
  | exactly_one(ModelSet)
  | branch(ModelItem, u8, u8)
  | union(u8, u8)
  | intersection(u8, u8)
  | difference(u8, u8)
  | retain(u8)
  | release(u8)
  | collect

data Held { diagram: Diagram, family: ModelFamily }

type Trial {
  pool: Pool,
  held: List<Held> = [Held { diagram: empty, family: 0 }, Held { diagram: unit, family: 1 }],
  released: List<Diagram> = [],
  refusals: Int = 0,
}

fn Trial.pick(self, n: u8) -> Held { @held[Int(n) % @held.size] }

fn Trial.run(edit self, step: Step) {
  match step {
    :single_set(set) => @build(u64(1) << set, (edit pool) => pool.single_set(items_of(set)))
    :from_sets(sets) => {
      var family: ModelFamily = 0
      for set in sets { family |= u64(1) << set }
      @build(family, (edit pool) => pool.from_sets(sets.map(items_of)))
    }
    :exactly_one(choices) =>
      @build(exactly_one_of(choices), (edit pool) => pool.exactly_one(items_of(choices), 6))
    :branch(item, i, j) => {
      (a, b) = (@pick(i), @pick(j))
      if first_item(a.family | b.family) is some(first) and first <= item { return }
      @build(
        branched(item, a.family, b.family),
        (edit pool) => pool.branch(item, a.diagram, b.diagram),
      )
    }
    :union(i, j) => {
      (a, b) = (@pick(i), @pick(j))
      @build(a.family | b.family, (edit pool) => pool.union(a.diagram, b.diagram))
    }
    :intersection(i, j) => {
      (a, b) = (@pick(i), @pick(j))
      @build(a.family & b.family, (edit pool) => pool.intersection(a.diagram, b.diagram))
    }
    :difference(i, j) => {
      (a, b) = (@pick(i), @pick(j))
      @build(a.family & ~b.family, (edit pool) => pool.difference(a.diagram, b.diagram))
    }
    :retain(i) => {
      a = @pick(i)
      @build(a.family, (edit pool) => pool.retain(a.diagram))
    }
    :release(i) => @release(Int(i) % @held.size)
    :collect => {
      @pool.collect()
      expect @pool.census().dead == 0
    }
  }

  @check_diagrams()
  @check_insides()
}

// A call has to succeed exactly when its result fits beside the live diagrams.
fn Trial.build(edit self, family: ModelFamily, call: fn(edit Pool) -> Diagram fails Full) {
  fits = nodes_needed(@held.map(held => held.family) + [family]) <= @pool.capacity
  diagram = call(edit @pool) catch _ {
    expect not fits and @pool.census().dead == 0
    @refusals += 1
    return
  }

  expect fits
  for set in 0..64 {
    expect @pool.has(diagram, items_of(set)) == (((family >> set) & 1) == 1)
  }

  @held.push(Held { diagram, family })
}

fn sets_of(family: ModelFamily) -> List<List<Item>> {
  List.filled_by(64, set => ModelSet(set)).filter(set => ((family >> set) & 1) == 1).map(items_of)
}

fn Pool.check_sizes(self, held: Held) {
  sets = sets_of(held.family)
  expected = List.filled_by(7, size => (size, sets.count(set => set.size == size)))
  expect @counts_by_size(held.diagram).map(each => (Int(each.size), each.count))
    == expected.filter(((_, n)) => n > 0).map(((size, n)) => (size, big.Nat.from_u64(u64(n))))
}

// Lists compare in dictionary order.
fn Pool.check_positions(self, held: Held) {
  sets = sets_of(held.family).sorted()
  positions = List.filled_by(sets.size + 2, n => big.Nat.from_u64(u64(n)))
  expect @sets_at(held.diagram, positions) == sets.map(set => some(set)) + [none, none]
  expect @sets_from(held.diagram, big.Nat.zero(), 100) == sets
  for at, position in positions {
    expect @sets_from(held.diagram, position, 3) == sets[min(at, sets.size)..].first_items(3)
  }

  for set in 0..64 {
    expect @position_of(held.diagram, items_of(set))
      == sets.find(items_of(set)).map(at => positions[at])
  }
}

fn Trial.release(edit self, at: Int) {
  if at < 2 { return }

  gone = @held.remove(at)
  @pool.release(gone.diagram)
  if not @held.any(held => held.family == gone.family) { @released.push(gone.diagram) }
}

fn Trial.check_diagrams(self) {
  for one in @held {
    expect @pool.count(one.diagram).to_u64() == u64(one.family.count_ones())
    expect @held.all(other => (other.diagram == one.diagram) == (other.family == one.family))
  }

  // The diagram that's read changes as the steps go by, so most have been through sweeps.
  chosen = @held[@pool.work.nodes_made % @held.size]
  @pool.check_sizes(chosen)
  @pool.check_positions(chosen)

  expect not @released.any(diagram => @pool.is_live(diagram))
  census = @pool.census()
  expect census.live == nodes_needed(@held.map(held => held.family))
  expect census.live + census.dead <= @pool.capacity
}

fn Trial.check_insides(self) {
  @pool.check_nodes()
  for held in @held {
    expect @family_at(@pool.held.node_of(held.diagram)) == held.family
    @pool.check_facts(held.diagram)
  }

  outcomes = @pool.outcomes.answers.map((question, answer) => memo.Entry { question, answer })
  for entry in @pool.memo_entries() + outcomes {
    if entry == memo.unused { continue }
    Question { first, second, is_difference } = entry.question
    (a, b) = (@family_at(first), @family_at(second))
    expect @family_at(entry.answer)
      == if is_difference { a & ~b } else if first < second { a | b } else { a & b }
  }
}

// Reads a family from the table.
fn Trial.family_at(self, id: NodeId) -> ModelFamily {
  if id < 2 { return u64(id) }

  node = @pool.stored.nodes.at(id)
  branched(node.item, @family_at(node.low), @family_at(node.high))
}

// Checks that each family has one node, even among the dead ones, since any of them can be revived.
fn Pool.check_nodes(self) {
  list = @stored.nodes
  expect @stored.size() <= @limit <= @capacity and @marks.all(mark => mark == 0)
  expect @unfinished.is_empty() and @stem.is_empty() and @splits.is_empty()
  expect @draft.size() == 0 and @draft.revived.is_empty()

  // Only one of two equal nodes could be found.
  var stored = copy @stored
  for id in nodes.terminal_count..list.end() {
    node = list.at(id)
    expect node.earliest_id() <= id and node.high != nodes.empty
    expect node.item < min(list.at(node.low).item, list.at(node.high).item)
    expect stored.find(node) == NodeId(id)
  }
}

// Checks the facts that let an intersection skip its searches.
fn Pool.check_facts(self, diagram: Diagram) {
  list = @stored.nodes
  facts = @facts_of(diagram)
  var under = Set<NodeId>(), waiting: List<NodeId> = [@held.node_of(diagram)]
  while waiting.pop() is some(id) {
    if id < nodes.terminal_count or under.has(id) { continue }
    under.add(id)
    waiting.extend([list.at(id).low, list.at(id).high])
    expect list.at(id).item < facts.item_end
  }

  if not facts.is_cover { return }

  var apart = Set<(NodeId, NodeId)>()
  for _, ids in under.keys().group_by(id => list.at(id).item) {
    for at, id in ids {
      expect ids[..at].all(other => not shares_a_set(list, id, other, edit apart))
    }
  }
}

// `apart` has the pairs that are already known to share none.
fn shares_a_set(
  list: nodes.NodeList,
  a: NodeId,
  b: NodeId,
  edit apart: Set<(NodeId, NodeId)>,
) -> Bool {
  if a == nodes.empty or b == nodes.empty or apart.has((a, b)) { return false }
  if a == b { return true }

  apart.add((a, b))
  (left, right) = (list.at(a), list.at(b))
  if left.item < right.item { return shares_a_set(list, left.low, b, edit apart) }
  if right.item < left.item { return shares_a_set(list, a, right.low, edit apart) }
  shares_a_set(list, left.low, right.low, edit apart)
    or shares_a_set(list, left.high, right.high, edit apart)
}

type SmallCapacity = Int where 0 <= it <= 24

test "a pool agrees with the model" (
  capacity: SmallCapacity,
  sweep_from: SmallCapacity?,
  steps: List<Step>,
) {
  var trial = Trial { pool: Pool.new(capacity, sweep_from) }
  for step in steps { trial.run(step) }
}

fn random_step(edit rng: random.Rng, held_count: Int) -> Step {
  (i, j) = (u8(rng.below(256)), u8(rng.below(256)))
  if rng.below(16) + 10 < held_count { return :release(i) }

  match rng.below(51) {
    0..=6 => :single_set(rng.below(64))
    7..=9 => :exactly_one(rng.below(64))
    10..=12 => :branch(rng.below(6), i, j)
    13..=30 => :union(i, j)
    31..=37 => :intersection(i, j)
    38..=45 => :difference(i, j)
    46 => :retain(i)
    47..=49 => :from_sets(List.filled_by(rng.below(9), _ => ModelSet(rng.below(64))))
    else => :collect
  }
}

// Generated lists are too short to build large families, or to recycle a node many times.
test "a pool agrees with the model through a long, crowded run" {
  seed = each(0..12)
  var rng = random.new(u64(seed))
  var trial = Trial { pool: Pool.new(12 + seed, sweep_from: each(0, 100)) }
  for _ in 0..600 { trial.run(random_step(edit rng, trial.held.size)) }
  expect trial.refusals > 0 and trial.pool.work.sweeps > 20 and trial.pool.work.results_reused > 0
}

// Builds any family, and holds nothing else.
fn diagram_of(edit pool: Pool, family: ModelFamily) -> Diagram {
  item = first_item(family) else return if family == 0 { empty } else { unit }
  absent = diagram_of(edit pool, family & ~sets_with[item])
  present = diagram_of(edit pool, (family & sets_with[item]) >> (1 << item))
  diagram = pool.branch(item, absent, present)
  pool.release(absent)
  pool.release(present)
  diagram
}

// Adds dead nodes, which no operation on the model's items can revive, until `free` are unused.
fn crowd(edit pool: Pool, free: Int) {
  pool.collect()
  for n in 0..pool.capacity - pool.census().live - free { pool.release(pool.single_set([100 + n])) }
}

fn dense_family(edit rng: random.Rng) -> ModelFamily {
  (u64(rng.below(1 << 32)) << 32) | u64(rng.below(1 << 32))
}

// A small diagram is found by a search if it's after many other nodes, and otherwise by a pass.
test "any family is read rightly, wherever it is in the pool" (family: ModelFamily, is_late: Bool) {
  var pool = Pool.new(10_000)
  if is_late { _ = pool.exactly_one([100], 5000) }
  held = Held { diagram: diagram_of(edit pool, family), family }
  pool.check_sizes(held)
  pool.check_positions(held)
}

// The pool's own caps are far above the model's counts.
test "each set is found with the lowest cap that allows for it" (family: ModelFamily) {
  var pool = Pool.new(100)
  diagram = diagram_of(edit pool, family)
  sets = sets_of(family).sorted()
  for at in 0..=sets.size {
    numbered = pool.numbering(diagram, big.Nat.from_u64(u64(at + 1)))
    expect numbered.sets_from(big.Nat.from_u64(u64(at)), 2) == sets[at..].first_items(2)
  }
}

// In dense families, a finished half often waits for the other half to get its nodes.
test "a sweep may interrupt an operation at any of its new nodes, in a pool that just fits" {
  var rng = random.new(u64(each(0..20)))
  (a, b) = (dense_family(edit rng), dense_family(edit rng))
  (step, answer) = each(
    (Step.union(2, 3), a | b),
    (Step.intersection(2, 3), a & b),
    (Step.difference(2, 3), a & ~b),
  )
  capacity = nodes_needed([a, b, answer])
  for free in 0..capacity - nodes_needed([a, b]) {
    var trial = Trial { pool: Pool.new(capacity, sweep_from: capacity) }
    for family in [a, b] {
      trial.build(family, (edit pool) => diagram_of(edit pool, family))
    }

    crowd(edit trial.pool, free)
    sweeps = trial.pool.work.sweeps
    trial.run(step)
    expect trial.refusals == 0 and trial.pool.work.sweeps == sweeps + 1
  }
}

test "a sweep may interrupt from_sets at any of its nodes, in a pool that just fits" {
  var rng = random.new(u64(each(0..20)))
  family = dense_family(edit rng)
  var sets = List.filled_by(64, set => ModelSet(set)).filter(set => ((family >> set) & 1) == 1)
  rng.shuffle(edit sets)
  capacity = nodes_needed([family])
  for free in 0..capacity {
    var trial = Trial { pool: Pool.new(capacity, sweep_from: capacity) }
    crowd(edit trial.pool, free)
    trial.run(:from_sets(sets))
    expect trial.refusals == 0 and trial.pool.work.sweeps == 1
  }
}

test "a sweep may interrupt exactly_one at any of its nodes, in a pool that just fits" {
  choices = each(1..64)
  capacity = nodes_needed([exactly_one_of(choices)])
  for free in 0..capacity {
    var trial = Trial { pool: Pool.new(capacity, sweep_from: capacity) }
    crowd(edit trial.pool, free)
    trial.run(:exactly_one(choices))
    expect trial.refusals == 0 and trial.pool.work.sweeps == 1
  }
}

// The family is either any at all, or an exact cover, whose result is stored another way.
test "a sweep may interrupt an intersection with a rule, in a pool that just fits" {
  var rng = random.new(u64(each(0..20)))
  (earlier, choices) = (1 + rng.below(63), 1 + rng.below(63))
  is_cover = each(false, true)
  family = if is_cover { exactly_one_of(earlier) } else { dense_family(edit rng) }
  operands = [family, exactly_one_of(choices)]
  capacity = nodes_needed(operands + [operands[0] & operands[1]])
  for free in 0..capacity - nodes_needed(operands) {
    var trial = Trial { pool: Pool.new(capacity, sweep_from: capacity) }

    // This is swept, so that the operands move.
    crowd(edit trial.pool, nodes_needed(operands) + free)
    if is_cover {
      trial.run(:exactly_one(earlier))
    } else {
      trial.build(family, (edit pool) => diagram_of(edit pool, family))
    }

    trial.run(:exactly_one(choices))
    trial.run(:intersection(2, 3))
    expect trial.refusals == 0 and trial.pool.work.sweeps == 1
    expect trial.pool.work.results_reused == 0
  }
}

// Puts the model's items too far apart for a check to walk along a rule between them.
fn sparse_family(edit pool: Pool, family: ModelFamily) -> Diagram {
  pool.from_sets(sets_of(family).map(set => set.map(item => Item(100 * item))))
}

// The last of those items is past the rule's.
test "a sweep may move a check's anchors at any of its new nodes, in a pool that just fits" {
  var rng = random.new(u64(each(0..10)))
  (family, choices) = (dense_family(edit rng), 1 + rng.below(31))
  items = items_of(choices).map(item => Item(100 * item))
  passing = exactly_one_of(choices) & ~sets_with[5]
  subtracts = each(true, false)
  answer = family & if subtracts { ~passing } else { passing }

  var roomy = Pool.new(10_000)
  _ = (sparse_family(edit roomy, family), roomy.exactly_one(items, 450))
  for_operands = roomy.census().live
  _ = sparse_family(edit roomy, answer)
  capacity = roomy.census().live
  for free in 0..capacity - for_operands {
    var pool = Pool.new(capacity, sweep_from: capacity)
    for n in 0..capacity - for_operands - free { pool.release(pool.single_set([1000 + n])) }
    (a, b) = (sparse_family(edit pool, family), pool.exactly_one(items, 450))
    checked = if subtracts { pool.difference(a, b) } else { pool.intersection(a, b) }
    expect pool.work.sweeps == 1 and checked == sparse_family(edit pool, answer)
    pool.check_nodes()
  }
}

// A cover's new nodes are stored without being compared with each other, so a wrong `is_cover`
// would store one twice. Some rules here have fewer items, and some families aren't covers.
test "narrowing keeps each node unique, and the facts about each family true" (seed: u64) {
  set_time_limit(120s)
  var rng = random.new(seed), pool = Pool.new(4000, sweep_from: 50 << rng.below(7))
  item_count = 8 + rng.below(24)
  var earlier: List<Diagram> = [pool.exactly_one([0], item_count)]
  for _ in 0..12 {
    end = item_count - if rng.below(6) == 0 { rng.below(4) } else { 0 }
    choices = List.filled_by(1 + rng.below(4), _ => Item(rng.below(end)))
    rule = pool.exactly_one(choices, end) catch _ { break }
    family = earlier[if rng.below(4) == 0 { rng.below(earlier.size) } else { earlier.size - 1 }]
    next = match rng.below(11) {
      0 => pool.union(family, rule)
      1 => pool.intersection(family, earlier[rng.below(earlier.size)])
      2 => pool.difference(family, rule)
      else => pool.intersection(family, rule)
    } catch _ {
      break
    }

    pool.check_nodes()
    pool.check_facts(rule)
    pool.check_facts(next)
    pool.release(rule)
    if next != empty { earlier.push(next) }
    if earlier.size > 3 { pool.release(earlier.remove(0)) }
  }

  pool.check_nodes()
}
