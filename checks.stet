// A *check* intersects a family with a rule, or subtracts one from it. If it isn't narrowed, it's
// worked out like other operations, but without a result for each of the rule's nodes.
//
// A check keeps track of how many choices the rest of a set wants. So where the family skips many
// items, it can put one of two *anchors* in place of the rule's node, and go by the choices.
// Otherwise it keeps to the real nodes, which other rules and the family itself may share. Either
// way, each of the family's nodes meets at most four of the rule's.

part of zdd

// A check walks along the rule for up to this many items, to catch up with the family.
const max_walk = 64

// Along the end of a single set, a check remembers one result in this many.
const max_run_steps = 16

// All the family's items are less than `item_end`.
data Check { rule: Diagram, item_end: Int }

// The second operand gives the same result as the part of the rule that the first one wants.
spec fn Check.asks(
  self,
  pool: Pool,
  operation: Operation,
  operands: (Family, Family),
  wants: Wants,
) -> Bool {
  asks(operation, pool.family_of(@rule), @item_end, operands, wants)
}

spec fn asks(
  operation: Operation,
  rule: Family,
  item_end: Int,
  operands: (Family, Family),
  wants: Wants,
) -> Bool {
  (checked, other) = operands
  operation is not :union
    and checked.ends_before(item_end)
    and rule.can_want(checked, wants.count)
    and combined(operation, checked, other)
      == combined(operation, checked, rule.wanting(wants.count))
}

// Of two rules in an intersection, the one with fewer items is taken as the family.
inline fn Pool.check_or_follow_stem(
  edit self,
  operation: Operation,
  a: Diagram,
  b: Diagram,
) -> NodeId fails Full {
  spec before = old self
  spec is_ready = before.is_valid() and before.can_split(before.held.node(a), before.held.node(b))
  spec wanted = before.result_at(operation, before.held.node(a), before.held.node(b))
  claim if is_ready and fails { @has_given_up(before) and before.overflows_with(wanted) }
  claim if is_ready and succeeds { @is_back(before) and @is_node_for(result, wanted) }

  is_swapped = operation is :intersection and @item_count_of(a) > @item_count_of(b)
  (checked, rule) = if is_swapped { (b, a) } else { (a, b) }
  (left, right) = (@held.node_of(checked), @held.node_of(rule))
  proof if is_ready {
    @can_swap(operation, left, right)
    @finds_family(checked)
  }

  if operation is :union or @item_count_of(rule) == 0 {
    return @follow_stem(operation, left, right)
  }

  @work_out(operation, left, right, Check { rule, item_end: @facts_of(checked).item_end })
}

// Returns a rule's item count, or 0 if the diagram isn't known to be one.
inline fn Pool.item_count_of(self, diagram: Diagram) -> Int {
  @held.rule_of(diagram, proof_only(@list()))?.item_count else 0
}

inline fn Pool.rule_in(self, check: Check) -> read Rule {
  claim if @is_sound() { result.describes(@list(), @family_of(check.rule)) }

  @held.rule_of(check.rule, proof_only(@list())) else panic("a check has a rule")
}

inline fn Pool.anchor(self, check: Check, wants: Wants) -> NodeId {
  claim if @is_sound() {
    @is_held(result) and @family_at(result) == @family_of(check.rule).wanting(wants.count)
  }

  proof if @is_sound() { @finds_family(check.rule) }
  match wants {
    :one => @held.node_of(check.rule)
    :zero => @rule_in(check).after_choice
    :impossible => nodes.empty
  }
}

// Returns the node to pair with the family's node `a`, in place of `b`.
inline fn Pool.partner_of(
  self,
  check: Check,
  a: NodeId,
  b: NodeId,
  wants: Wants,
  operation: ProofOnly<Operation>,
) -> NodeId {
  spec is_ready = @is_sound()
    and @is_held(a)
    and @is_held(b)
    and check.asks(self, operation, (@family_at(a), @family_at(b)), wants)
  claim if is_ready {
    @is_held(result) and @result_at(operation, a, result) == @result_at(operation, a, b)
  }

  claim if is_ready and a == nodes.unit { result < nodes.terminal_count }

  if min(a, b) == nodes.empty { return b }

  item = @stored.nodes.at(a).item
  rule = @rule_in(check)
  proof if is_ready { node_is_split(@list(), a) }
  if item > rule.choices.last
      and (wants is not :zero or a == nodes.unit or check.item_end <= rule.item_count) {
    proof if is_ready {
      if check.item_end <= rule.item_count {
        @family_at(a).ends_before_later(check.item_end, rule.item_count)
      }

      families.checking_ends(
        operation,
        @family_at(a),
        rule.choices.items,
        rule.item_count,
        wants.count,
      )
    }

    return if wants is :zero { a } else { nodes.empty }
  }

  if item - Int(@stored.nodes.at(b).item) > max_walk { return @anchor(check, wants) }

  var at = b
  while @stored.nodes.at(at).item < item {
    // None of the family's sets has the items that are passed, so the result stays the same.
    invariant if is_ready {
      @is_held(at) and @result_at(operation, a, at) == @result_at(operation, a, b)
    }

    proof if is_ready {
      node_is_split(@list(), at)
      @holds_children(at)
      families.combining_passes(operation, @family_at(a), @family_at(at))
    }

    at = @stored.nodes.at(at).low
  }

  at
}

// Splits a check on its family's first item. It also returns what the sets with that item want.
inline fn Pool.check_halves(
  self,
  check: Check,
  a: NodeId,
  b: NodeId,
  wants: Wants,
  operation: ProofOnly<Operation>,
) -> (Halves, Wants) {
  spec is_ready = @is_sound()
    and @can_split(a, b)
    and a != nodes.unit
    and check.asks(self, operation, (@family_at(a), @family_at(b)), wants)
  claim if is_ready {
    @are_halves(result.0, operation, @result_at(operation, a, b))
  }

  claim if is_ready {
    Halves { lows, highs, .. } = result.0
    check.asks(self, operation, (@family_at(lows.0), @family_at(lows.1)), wants)
      and check.asks(self, operation, (@family_at(highs.0), @family_at(highs.1)), result.1)
  }

  Node { item, low, high } = @stored.nodes.at(a)
  rule = @rule_in(check)
  is_choice = item <= rule.choices.last and rule.choices.has(item)
  high_wants = if item < rule.item_count { wants.after(is_choice) } else { :impossible }
  proof if is_ready {
    node_is_split(@list(), a)
    @holds_children(a)
    families.checking_divides(
      operation,
      @family_at(a),
      rule.choices.items,
      rule.item_count,
      wants.count,
    )
  }

  if @stored.nodes.at(b).item >= item { return (@halves(a, b, operation), high_wants) }

  halves = Halves {
    item,
    lows: (low, @anchor(check, wants)),
    highs: (high, @anchor(check, high_wants)),
  }

  (halves, high_wants)
}

// Says if a check is at a node that only adds an item to the sets of the one before it, as most of
// a list's nodes do. A few such steps are quicker to take again than to look up in the memo.
inline fn Pool.is_in_run(self, check: Check?) -> Bool {
  if check is none { return false }

  id = @splits.last()?.operands.0 else return false
  node = @stored.nodes.at(id)
  id % max_run_steps != 0 and node.low == nodes.empty and node.earliest_id() == id
}
