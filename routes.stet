// Chooses how to work out an operation whose answer isn't obvious or remembered. It takes the first
// of these routes that applies:
//
// 1. Narrowing (covers.stet) intersects a family with a rule in two passes. It's the quickest, but
//    `try_narrowing` lists the families that it doesn't suit.
// 2. A check (checks.stet) takes any other intersection with a rule, and a family minus a rule.
// 3. The ordinary operation (combine.stet) takes the rest.

part of zdd

inline fn Pool.route(edit self, operation: Operation, a: Diagram, b: Diagram) -> NodeId fails Full {
  spec before = old self
  spec is_ready = before.is_valid() and before.can_split(before.held.node(a), before.held.node(b))
  spec wanted = combined(operation, before.family_of(a), before.family_of(b))
  claim if is_ready and fails { @has_given_up(before) and before.overflows_with(wanted) }
  claim if is_ready and succeeds { @is_back(before) and @is_node_for(result, wanted) }

  proof if is_ready {
    @finds_family(a)
    @finds_family(b)
    @can_swap(operation, @held.node(a), @held.node(b))
  }

  if operation is :intersection {
    if @try_narrowing(a, b) is some(answer) { return answer }
    proof if is_ready { @is_step_toward(before, wanted, wanted) }
    if @try_narrowing(b, a) is some(answer) { return answer }
  }

  proof if is_ready {
    @finds_family(a)
    @finds_family(b)
    @is_step_toward(before, wanted, wanted)
  }

  if @as_check(operation, a, b) is some((family, rule)) {
    return @run_check(operation, family, rule)
  }

  @follow_stem(operation, @held.node_of(a), @held.node_of(b))
}

// Returns the intersection, unless one of these is so:
// - `other` isn't known to be a rule.
// - The family may have an item past the rule's, which narrowing wouldn't notice.
// - The rule keeps meeting nearly the same family, so the memo would save more (core/reuse.stet).
// - The family's nodes turn out to be too far apart in the pool (core/gaps.stet).
// - The pool is so large that the draft might run out of ids.
fn Pool.try_narrowing(edit self, family: Diagram, other: Diagram) -> NodeId? fails Full {
  spec before = old self
  spec is_ready = before.is_valid()
  spec wanted = combined(:intersection, before.family_of(family), before.family_of(other))
  claim if is_ready and fails { @has_given_up(before) and before.overflows_with(wanted) }
  claim if is_ready and succeeds {
    @is_back(before)
      and if result is some(id) { @is_node_for(id, wanted) } else { @list() == before.list() }
  }

  item_count = try @item_count_of(other)
  may_have_strays = @facts_of(family).item_end > item_count
  is_suited = not may_have_strays and not @reuse.favors_memo(@held.node_of(other))

  (computed, made) = (@work.results_computed, @work.nodes_made)
  proof if is_ready and is_suited {
    @family_of(family).ends_before_later(@facts_of(family).item_end, item_count)
  }

  answer = if is_suited { @narrow(family, other) } else { none }

  // A sweep may have moved the rule.
  @reuse.record(@held.node_of(other), @work.results_computed - computed, @work.nodes_made - made)
  answer
}

// Returns the family and the rule, if the operation is a check. Of two rules in an intersection,
// the one with fewer items is taken as the family.
inline fn Pool.as_check(self, operation: Operation, a: Diagram, b: Diagram) -> (Diagram, Diagram)? {
  claim if result is some(pair) {
    operation is not :union and (pair == (a, b) or (operation is :intersection and pair == (b, a)))
  }

  match (operation, @item_count_of(a), @item_count_of(b)) {
    (:intersection, some(_), none) => (b, a)
    (:intersection, some(in_a), some(in_b)) if in_a > in_b => (b, a)
    (:intersection | :difference, _, some(_)) => (a, b)
    else => none
  }
}

// Returns none if the diagram isn't known to be a rule.
inline fn Pool.item_count_of(self, diagram: Diagram) -> Int? {
  @held.rule_of(diagram, proof_only(@list()))?.item_count
}
