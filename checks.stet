// A *check* intersects a family with a rule, or subtracts one from it. If it isn't narrowed, it's
// worked out on the same stack of splits as other operations, but without a result for each of the
// rule's nodes.
//
// A check keeps track of how many choices the rest of a set wants. So where the family skips many
// items, it can put one of two *anchors* in place of the rule's node, and go by the choices.
// Otherwise it keeps to the real nodes, which other rules and the family itself may share. Either
// way, each of the family's nodes meets at most four of the rule's.

part of zdd

// A check walks along the rule for up to this many items, to catch up with the family.
const max_walk = 64

// Along a chain of nodes that only add an item, a check remembers one result in this many.
const adders_per_result = 16

// All the family's items are less than `item_end`.
data Check { rule: Diagram, item_end: Int }

// The second operand gives the same result as the part of the rule that the first one wants.
spec fn Check.asks(
  self,
  pool: Pool,
  operation: Operation,
  operands: (Family, Family),
  wants: Wants,
) -> Bool {
  asks(operation, pool.family_of(@rule), @item_end, operands, wants)
}

spec fn asks(
  operation: Operation,
  rule: Family,
  item_end: Int,
  operands: (Family, Family),
  wants: Wants,
) -> Bool {
  (checked, other) = operands
  operation is not :union
    and checked.ends_before(item_end)
    and rule.can_want(checked, wants.count)
    and combined(operation, checked, other)
      == combined(operation, checked, rule.wanting(wants.count))
}

// It has its own loop, since it keeps track of more than `work_out` does, and remembers less.
inline fn Pool.run_check(edit self, operation: Operation, family: Diagram, rule: Diagram) -> NodeId
    fails Full {
  spec before = old self
  spec is_ready = before.is_valid() and operation is not :union
  spec wanted = combined(operation, before.family_of(family), before.family_of(rule))
  claim if is_ready and fails { @has_given_up(before) and before.overflows_with(wanted) }
  claim if is_ready and succeeds { @is_back(before) and @is_node_for(result, wanted) }

  check = Check { rule, item_end: @facts_of(family).item_end }
  proof if is_ready { @finds_family(family) }

  // A check that didn't fit may have left some of these.
  @high_wants.clear()
  computed_before = @work.results_computed
  roots = (@held.node_of(family), @anchor(check, :one))
  var answer = @descend_check(operation, check, roots, :one, proof_only(wanted))
  while @splits.last() is some(split) {
    invariant if is_ready {
      @is_working(before) and @awaits_node(operation, answer, wanted)
    }

    invariant if is_ready { @has_check_splits(operation, check) }

    if split.has_low {
      proof if is_ready { @is_splitting_toward(before, operation, answer, wanted) }
      entry = @close_split(operation, answer, computed_before, proof_only(wanted))
      _ = @high_wants.pop()
      if @uses_memo_under(@splits.last()) { @remember(entry.question, entry.answer) }
      answer = entry.answer
    } else {
      highs = @turn_to_highs(answer, proof_only(operation), proof_only(wanted))
      wants = @high_wants[@high_wants.size - 1]
      answer = @descend_check(operation, check, highs, wants, proof_only(wanted))
    }
  }

  answer
}

// Splits a part of a check, and then its first half, and so on until one has a known answer, which
// it returns. Leaving out an item doesn't change what a set wants, so they all want the same.
inline fn Pool.descend_check(
  edit self,
  operation: Operation,
  check: Check,
  operands: (NodeId, NodeId),
  wants: Wants,
  wanted: ProofOnly<Family>,
) -> NodeId {
  spec before = old self
  spec is_ready = before.is_working(before)
    and before.awaits_result(operation, operands, wanted)
    and before.is_checking(operation, check, operands, wants)
  claim if is_ready {
    @is_working(before) and @awaits_node(operation, result, wanted)
  }

  claim if is_ready { @has_check_splits(operation, check) }

  // Only the first question needs this test, since a node that only adds an item has an empty first
  // half.
  var uses_memo = @uses_memo_under(@splits.last())
  var left = operands.0, right = operands.1
  loop {
    invariant if is_ready {
      @is_working(before) and @awaits_result(operation, (left, right), wanted)
    }

    invariant if is_ready { @is_checking(operation, check, (left, right), wants) }

    right = @partner_of(check, left, right, wants, proof_only(operation))
    if @obvious_answer(operation, left, right) is some(answer) { return answer }
    if uses_memo and @recall(operation, left, right) is some(answer) { return answer }

    (halves, high_wants) = @check_halves(check, left, right, wants, proof_only(operation))
    @open_split((left, right), halves, proof_only(operation), wanted)
    @high_wants.push(high_wants)

    // This loads while the first half is worked out, if that has any sets.
    if halves.lows.0 != nodes.empty {
      @memo.prefetch(Question(operation, halves.highs.0, halves.highs.1))
    }

    (left, right) = halves.lows
    uses_memo = true
  }
}

// Says if a check looks up and remembers a question that's a half of this split. Its first question
// has no parent.
//
// Along a chain of nodes that only add an item, a few steps are quicker to take again than to look
// up. Such nodes have consecutive ids, so the multiples of a number are evenly spaced among them.
// And unlike a count of steps, that picks the same nodes wherever a set joins the chain.
inline fn Pool.uses_memo_under(self, parent: Split?) -> Bool {
  id = parent?.operands.0 else return true
  id % adders_per_result == 0 or not @stored.nodes.at(id).only_adds(id)
}

inline fn Pool.rule_in(self, check: Check) -> read Rule {
  claim if @is_sound() { result.describes(@list(), @family_of(check.rule)) }

  @held.rule_of(check.rule, proof_only(@list())) else panic("a check has a rule")
}

inline fn Pool.anchor(self, check: Check, wants: Wants) -> NodeId {
  claim if @is_sound() {
    @is_held(result) and @family_at(result) == @family_of(check.rule).wanting(wants.count)
  }

  proof if @is_sound() { @finds_family(check.rule) }
  match wants {
    :one => @held.node_of(check.rule)
    :zero => @rule_in(check).after_choice
    :impossible => nodes.empty
  }
}

// Returns the node to pair with the family's node `a`, in place of `b`.
inline fn Pool.partner_of(
  self,
  check: Check,
  a: NodeId,
  b: NodeId,
  wants: Wants,
  operation: ProofOnly<Operation>,
) -> NodeId {
  spec is_ready = @is_sound()
    and @is_held(a)
    and @is_held(b)
    and check.asks(self, operation, (@family_at(a), @family_at(b)), wants)
  claim if is_ready {
    @is_held(result) and @result_at(operation, a, result) == @result_at(operation, a, b)
  }

  claim if is_ready and a == nodes.unit { result < nodes.terminal_count }

  if min(a, b) == nodes.empty { return b }

  item = @stored.nodes.at(a).item
  rule = @rule_in(check)
  proof if is_ready { node_is_split(@list(), a) }
  if item > rule.choices.last
      and (wants is not :zero or a == nodes.unit or check.item_end <= rule.item_count) {
    proof if is_ready {
      if check.item_end <= rule.item_count {
        @family_at(a).ends_before_later(check.item_end, rule.item_count)
      }

      families.checking_ends(
        operation,
        @family_at(a),
        rule.choices.items,
        rule.item_count,
        wants.count,
      )
    }

    return if wants is :zero { a } else { nodes.empty }
  }

  if item - Int(@stored.nodes.at(b).item) > max_walk { return @anchor(check, wants) }

  var at = b
  while @stored.nodes.at(at).item < item {
    // None of the family's sets has the items that are passed, so the result stays the same.
    invariant if is_ready {
      @is_held(at) and @result_at(operation, a, at) == @result_at(operation, a, b)
    }

    proof if is_ready {
      node_is_split(@list(), at)
      @holds_children(at)
      families.combining_passes(operation, @family_at(a), @family_at(at))
    }

    at = @stored.nodes.at(at).low
  }

  at
}

// Splits a check on its family's first item. It also returns what the sets with that item want.
inline fn Pool.check_halves(
  self,
  check: Check,
  a: NodeId,
  b: NodeId,
  wants: Wants,
  operation: ProofOnly<Operation>,
) -> (Halves, Wants) {
  spec is_ready = @is_sound()
    and @can_split(a, b)
    and a != nodes.unit
    and check.asks(self, operation, (@family_at(a), @family_at(b)), wants)
  claim if is_ready {
    @are_halves(result.0, operation, @result_at(operation, a, b))
  }

  claim if is_ready {
    Halves { lows, highs, .. } = result.0
    check.asks(self, operation, (@family_at(lows.0), @family_at(lows.1)), wants)
      and check.asks(self, operation, (@family_at(highs.0), @family_at(highs.1)), result.1)
  }

  Node { item, low, high } = @stored.nodes.at(a)
  rule = @rule_in(check)
  is_choice = item <= rule.choices.last and rule.choices.has(item)
  high_wants = if item < rule.item_count { wants.after(is_choice) } else { :impossible }
  proof if is_ready {
    node_is_split(@list(), a)
    @holds_children(a)
    families.checking_divides(
      operation,
      @family_at(a),
      rule.choices.items,
      rule.item_count,
      wants.count,
    )
  }

  if @stored.nodes.at(b).item >= item { return (@halves(a, b, operation), high_wants) }

  halves = Halves {
    item,
    lows: (low, @anchor(check, wants)),
    highs: (high, @anchor(check, high_wants)),
  }

  (halves, high_wants)
}
