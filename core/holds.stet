// Tracks the diagrams that the caller holds, and issues their handles.

import ./families { Family, are_distinct, extends, family }
import ./nodes { Node, NodeId, is_well_formed, terminal_count }
import ./reach { Reached }
import ./rules { Rule }

// Says which pool a handle is from.
pub data Origin { capacity: u32, name: u32 }

// A handle names a slot and not a node, since a sweep moves nodes. A slot gets a new serial number
// each time that it's used, so a handle that was released can't be mistaken for a later one.
pub type Diagram { slot: u32, serial: Int, origin: Origin }
  claim if @slot < terminal_count {
    @serial == 0 and @origin == terminal_origin
  } else {
    @serial > 0
  }

pub Diagram is Equal

// The terminals are always live, in every pool, so they have no Hold. Their ids are their slots.
pub const empty = Diagram { slot: nodes.empty, serial: 0, origin: terminal_origin }
pub const unit = Diagram { slot: nodes.unit, serial: 0, origin: terminal_origin }

const terminal_origin = Origin { capacity: 0, name: 0 }

// What's known about a family from the calls that returned it.
pub data Facts {
  // All its items are less than this.
  item_end: Int,

  // It's an intersection of rules. In such a family, the end of a set decides which rules its
  // beginning has to meet. So two nodes with the same item share no set.
  is_cover: Bool = false,
}

pub spec fn Facts.describe(self, described: Family) -> Bool {
  described.ends_before(@item_end) and (not @is_cover or described.is_cover())
}

// Combines two accounts of the same family.
fn Facts.with_more(self, other: Facts) -> Facts {
  Facts { item_end: min(@item_end, other.item_end), is_cover: @is_cover or other.is_cover }
}

const terminal_facts = Facts { item_end: 0 }

type Hold { node: NodeId, serial: Int, count: Int, facts: Facts, rule: Rule? = none }

const vacant = Hold { node: nodes.empty, serial: 0, count: 0, facts: terminal_facts }

pub type Holds {
  pub readonly origin: Origin,

  // The first of these is for the slot after the terminals'.
  slots: List<Hold> = [],

  vacant_slots: List<u32> = [],
  slot_by_node: Map<NodeId, u32> = Map(),
  last_serial: Int = 0,
}
  claim @last_serial >= 0
  claim every at, hold in @slots {
    if hold.serial == 0 {
      hold.node == nodes.empty and hold.rule is none and hold.count == 0
    } else {
      0 < hold.serial <= @last_serial
        and hold.count > 0
        and @slot_by_node.get(hold.node) is some(slot)
        and slot == at + terminal_count
    }
  }
  claim every node, slot in @slot_by_node {
    node >= terminal_count and @slots.get(slot - terminal_count) is some(hold) and hold.node == node
  }
  claim every at, slot in @vacant_slots {
    @slots.get(slot - terminal_count) is some(hold)
      and hold.serial == 0
      and every earlier in 0..at { @vacant_slots[earlier] != slot }
  }

// What a caller knows of its handles. A sweep changes none of it.
pub spec data Ledger { origin: Origin, serials: [Int], counts: [Int], last_serial: Int }

pub spec fn Holds.ledger(self) -> Ledger {
  Ledger {
    origin: @origin,
    serials: @slots.map(hold => hold.serial),
    counts: @slots.map(hold => hold.count),
    last_serial: @last_serial,
  }
}

pub spec fn Ledger.is_live(self, diagram: Diagram) -> Bool {
  diagram.slot < terminal_count
    or (diagram.origin == @origin and @serials.get(diagram.slot - terminal_count) == diagram.serial)
}

// How many holds the handle has. The terminals need none.
pub spec fn Ledger.holds_on(self, diagram: Diagram) -> Int {
  if @is_live(diagram) { @counts.get(diagram.slot - terminal_count) else 0 } else { 0 }
}

// The handle isn't live, and its serial number has been used up.
pub spec fn Ledger.is_retired(self, diagram: Diagram) -> Bool {
  not @is_live(diagram) and diagram.serial <= @last_serial
}

// This handle has gained that many holds, or lost them, and no other has changed.
pub spec fn Ledger.follows(self, before: Ledger, diagram: Diagram, gain: Int) -> Bool {
  (diagram.slot < terminal_count or @holds_on(diagram) == before.holds_on(diagram) + gain)
    and every other: Diagram {
      (not before.is_retired(other) or @is_retired(other))
        and (other == diagram
          or (@is_live(other) == before.is_live(other)
            and @holds_on(other) == before.holds_on(other)))
    }
}

// The node that a live handle stands for.
pub spec fn Holds.node(self, diagram: Diagram) -> NodeId {
  if diagram.slot < terminal_count { diagram.slot } else { @hold(diagram).node }
}

spec fn Holds.hold(self, diagram: Diagram) -> Hold {
  @slots.get(diagram.slot - terminal_count) else vacant
}

// The diagram is known to be a rule, which has all of this family's items.
pub spec fn Holds.is_rule_over(self, diagram: Diagram, checked: Family) -> Bool {
  @hold(diagram).rule is some(rule) and checked.ends_before(rule.item_count)
}

pub spec fn Holds.is_root(self, node: Int) -> Bool {
  0 <= node < 1 << 32 and @slot_by_node.has(u32(node))
}

// Each held node is stored, and what's recorded about its family is true.
pub spec fn Holds.is_sound(self, list: [Node]) -> Bool {
  opaque
  every hold in @slots { hold.is_sound(list) }
}

spec fn Hold.is_sound(self, list: [Node]) -> Bool {
  @node < list.size
    and @facts.describe(family(list, @node))
    and (if @rule is some(rule) { rule.describes(list, family(list, @node)) } else { true })
}

// The family that each slot holds.
pub spec fn Holds.families(self, list: [Node]) -> [Family] {
  opaque
  @slots.map(hold => family(list, hold.node))
}

// The family of a live handle, among those that the slots hold.
pub spec fn family_among(held: [Family], diagram: Diagram) -> Family {
  if diagram.slot < terminal_count {
    return if diagram.slot == nodes.unit { :unit } else { :empty }
  }

  held.get(diagram.slot - terminal_count) else :empty
}

pub proof fn Holds.finds_family(self, list: [Node], diagram: Diagram) {
  require @is_sound(list), list.size >= terminal_count
  claim @node(diagram) < list.size
    and family_among(@families(list), diagram) == family(list, @node(diagram))
}

// Two live handles that stand for one node are the same.
pub proof fn Holds.handles_differ(self, a: Diagram, b: Diagram) {
  require @ledger().is_live(a), @ledger().is_live(b), @node(a) == @node(b)
  claim a == b
}

pub proof fn Holds.has_roots(self, list: [Node]) {
  require @is_sound(list)
  claim every node: NodeId {
    if @is_root(node) { node < list.size and @families(list).has(family(list, node)) }
  }

  claim every held in @families(list) {
    held is :empty or any node in 0..list.size { @is_root(node) and family(list, node) == held }
  }
}

pub proof fn Holds.ignores_later_nodes(self, after: [Node], before: [Node]) {
  require @is_sound(before), extends(after, before)
  claim @is_sound(after) and @families(after) == @families(before)
}

pub spec fn Holds.becomes(self, live: Reached, after: Holds) -> Bool {
  after.slots.size == @slots.size
    and every at, hold in @slots { hold.becomes(live, after.slots[at]) }
}

spec fn Hold.becomes(self, live: Reached, moved: Hold) -> Bool {
  moved.node == live.new_id(@node)
    and identical(Hold { ..moved, node: @node, rule: @rule }, self)
    and (if @rule is some(rule) {
      moved.rule is some(after) and rule.becomes(live, after)
    } else {
      moved.rule is none
    })
}

pub proof fn Holds.stays_sound(self, live: Reached, before: [Node], after: [Node], moved: Holds) {
  require is_well_formed(before),
    are_distinct(before),
    live.is_closed(before),
    live.moves(before, after)
  require @is_sound(before),
    @becomes(live, moved),
    every node: NodeId {
      if @is_root(node) { live.is_live(node) }
    }

  claim moved.is_sound(after) and moved.families(after) == @families(before)

  prove every at, hold in @slots {
    moved.slots[at].node < after.size
      and family(after, moved.slots[at].node) == family(before, hold.node)
  } by {
    live.keeps_family(before, after, hold.node)
  }

  prove every at, hold in @slots {
    if hold.rule is not none {
      moved.slots[at].rule is some(moved_rule)
        and moved_rule.describes(after, family(before, hold.node))
    }
  } by {
    if hold.rule is some(rule) { live.has_parts(before, hold.node, rule.after_choice) }
  }
}

pub fn Holds.new(origin: Origin) -> Holds {
  claim result.origin == origin and every list: List<Node> { result.is_sound(list) }

  Holds { origin }
}

pub fn Holds.add(edit self, node: NodeId, facts: Facts, list: ProofOnly<[Node]>) -> Diagram {
  claim @ledger().is_live(result) and @node(result) == node
  claim @ledger().follows((old self).ledger(), result, 1)
  claim every other: Diagram {
    if (old self).ledger().is_live(other) and (old self).node(other) == node { other == result }
  }

  claim every other: Diagram {
    if (old self).ledger().is_live(other) { @node(other) == (old self).node(other) }
  }

  claim if (old self).is_sound(list) and node < list.size and facts.describe(family(list, node)) {
    @is_sound(list)
  }

  if node < terminal_count {
    return Diagram { slot: node, serial: 0, origin: terminal_origin }
  }

  slot = @slot_by_node.get(node) else return @add_first(node, facts)
  edit hold = @slots[slot - terminal_count]
  hold.count += 1
  hold.facts = hold.facts.with_more(facts)
  Diagram { slot, serial: hold.serial, origin: @origin }
}

fn Holds.add_first(edit self, node: NodeId, facts: Facts) -> Diagram {
  proved require node >= terminal_count and not @slot_by_node.has(node)

  slot = @vacant_slots.pop() else u32(@slots.size + terminal_count)
  @slots.grow_to(slot - terminal_count + 1, vacant)
  @last_serial += 1
  @slots[slot - terminal_count] = Hold { node, serial: @last_serial, count: 1, facts }
  @slot_by_node[node] = slot
  Diagram { slot, serial: @last_serial, origin: @origin }
}

pub fn Holds.remove(edit self, diagram: Diagram, list: ProofOnly<[Node]>) {
  claim @ledger().follows((old self).ledger(), diagram, -1)
  claim if (old self).ledger().holds_on(diagram) == 1 {
    @ledger().is_retired(diagram)
  } else {
    @ledger().is_live(diagram)
  }

  claim every other: Diagram {
    if @ledger().is_live(other) { @node(other) == (old self).node(other) }
  }

  claim if (old self).is_sound(list) { @is_sound(list) }

  node = @node_of(diagram)
  if node < terminal_count { return }

  edit hold = @slots[diagram.slot - terminal_count]
  hold.count -= 1
  if hold.count == 0 {
    hold = vacant
    @vacant_slots.push(diagram.slot)
    _ = @slot_by_node.swap_remove(node)
  }
}

pub fn Holds.has(self, diagram: Diagram) -> Bool {
  claim result == @ledger().is_live(diagram)

  diagram.slot < terminal_count
    or (diagram.origin == @origin
      and @slots.get(diagram.slot - terminal_count)?.serial == diagram.serial)
}

pub fn Holds.roots(self) -> List<NodeId> {
  claim every node: NodeId { result.has(node) == @is_root(node) }

  @slot_by_node.keys()
}

// This is the only way to get from a handle to a node.
pub fn Holds.node_of(self, diagram: Diagram) -> NodeId {
  claim @ledger().is_live(diagram) and result == @node(diagram)

  if not @has(diagram) { panic("this diagram was released, or is from another pool") }
  if diagram.slot < terminal_count { return diagram.slot }
  @slots[diagram.slot - terminal_count].node
}

// The diagram has to be live.
pub fn Holds.facts_of(self, diagram: Diagram, list: ProofOnly<[Node]>) -> Facts {
  claim if @is_sound(list) { result.describe(family(list, @node(diagram))) }

  if diagram.slot < terminal_count { return terminal_facts }
  @slots[diagram.slot - terminal_count].facts
}

// Records that a live diagram, which isn't a terminal, is this rule.
pub fn Holds.set_rule(edit self, diagram: Diagram, take rule: Rule, list: ProofOnly<[Node]>) {
  claim @ledger() == (old self).ledger() and @families(list) == (old self).families(list)
  claim if (old self).is_sound(list) and rule.describes(list, family(list, old @node(diagram))) {
    @is_sound(list)
  }

  edit hold = @slots[diagram.slot - terminal_count]
  if hold.serial == 0 { panic("the rule is held") }
  hold.rule = rule
}

// Returns the rule that a live diagram is known to be.
pub fn Holds.rule_of(self, diagram: Diagram, list: ProofOnly<[Node]>) -> read Rule? {
  claim if @is_sound(list) and result is some(rule) {
    rule.describes(list, family_among(@families(list), diagram))
  }

  if diagram.slot < terminal_count { return none }
  @slots[diagram.slot - terminal_count].rule
}

// Follows the held nodes to where a sweep has moved them.
pub fn Holds.renumber(edit self, live: Reached) {
  proved require live.is_live(nodes.empty) and live.is_live(nodes.unit)
  proved require every node: NodeId {
    if @is_root(node) { live.is_live(node) }
  }

  claim @ledger() == (old self).ledger() and (old self).becomes(live, self)

  proof live.moves_together(0, terminal_count)
  slots = @slot_by_node.values()
  spec roots = @slot_by_node.keys()
  @slot_by_node.clear()
  for done, slot in slots {
    invariant @slots.size == old @slots.size
    invariant every at, before in old @slots {
      if roots[..done].has(before.node) {
        before.becomes(live, @slots[at])
      } else {
        identical(@slots[at], before)
      }
    }

    invariant every at in 0..done { @slot_by_node.get(u32(live.new_id(roots[at]))) == slots[at] }
    invariant every node, held in @slot_by_node {
      any at in 0..done { slots[at] == held and node == live.new_id(roots[at]) }
    }

    edit hold = @slots[slot - terminal_count]
    hold.node = live.rank(hold.node)
    if edit hold.rule is some(rule) { rule.after_choice = live.rank(rule.after_choice) }
    @slot_by_node[hold.node] = slot
  }
}
