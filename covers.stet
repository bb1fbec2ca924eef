// Builds rules, which are the `exactly_one` families, and intersects families with them. Most of a
// rule's nodes are in *free chains*, whose items a set may have or not, so both of a node's
// children are the next one down.

part of zdd

// A free chain on `unit`, which is every set of the items from its top's until `end`.
data FreeTail { top: NodeId = nodes.unit, end: ItemCount = 0 }

// Returns its root, and the node for what may follow its first choice.
fn Pool.make_rule(edit self, choices: [u32], item_count: Int) -> (NodeId, NodeId) fails Full {
  spec before = old self
  spec is_ready = before.is_sound() and are_choices(choices, item_count)
  spec wanted = with_choices(choices, 0, item_count, 1)
  claim if is_ready and fails { @has_given_up(before) and before.overflows_with(wanted) }
  claim if is_ready and succeeds {
    @keeps(before) and @is_node_for(result.0, wanted) and @is_node_for(result.1, wanted.wanting(0))
  }

  // Of the sets of the items from `end` on, these are the ones with one choice and with none.
  var end = Int(choices[choices.size - 1]) + 1
  proof if is_ready {
    passes_gap(choices, item_count, end, item_count)
    unfold with_choices(choices, item_count, item_count, 0)
    unfold with_choices(choices, item_count, item_count, 1)
    @is_step_toward(before, with_choices(choices, end, item_count, 0), wanted)
  }

  var with_one = nodes.empty, with_none = @make_free_tail(end, item_count)

  for left, choice in reverse choices {
    invariant end == if left == choices.size { choices[left - 1] + 1 } else { choices[left] }
    invariant if is_ready {
      @keeps(before)
        and @is_node_for(with_one, with_choices(choices, end, item_count, 1))
        and @is_node_for(with_none, with_choices(choices, end, item_count, 0))
    }

    proof if is_ready {
      passes_gap(choices, item_count, choice + 1, end)
      families.rules_have_parts(choices, choice, item_count)
      unfold with_choices(choices, choice, item_count, 1)
      unfold with_choices(choices, choice, item_count, 0)
      unfold with_choices(choices, choice + 1, item_count, -1)
    }

    // Each is set aside while the other is built on.
    @set_aside(with_none)
    proof if is_ready {
      @is_step_toward(before, with_choices(choices, choice + 1, item_count, 1), wanted)
    }

    with_one = @make_free_chain(choice + 1, end, with_one)
    with_none = @take_unfinished()
    prove if is_ready {
      @keeps(before) and @is_node_for(with_none, with_choices(choices, end, item_count, 0))
    }

    @set_aside(with_one)
    proof if is_ready {
      @is_step_toward(before, with_choices(choices, choice + 1, item_count, 0), wanted)
    }

    with_none = @make_free_chain(choice + 1, end, with_none)
    with_one = @take_unfinished()
    prove if is_ready {
      @keeps(before) and @is_node_for(with_one, with_choices(choices, choice + 1, item_count, 1))
    }

    @set_aside(with_none)
    proof if is_ready {
      @is_step_toward(before, with_choices(choices, choice, item_count, 1), wanted)
    }

    with_one = @make(choice, with_one, with_none)
    with_none = @take_unfinished()
    prove if is_ready {
      @keeps(before) and @is_node_for(with_none, with_choices(choices, choice + 1, item_count, 0))
    }

    end = choice
  }

  proof if is_ready {
    passes_gap(choices, item_count, 0, end)
    families.rules_fork(choices, 0, item_count)
    prove @is_node_for(with_none, wanted.wanting(0)) by {
      unfold with_choices(choices, end, item_count, 0)
    }
  }

  @set_aside(with_none)
  proof if is_ready { @is_step_toward(before, wanted, wanted) }
  root = @make_free_chain(0, end, with_one)
  (root, @take_unfinished())
}

// The items between two choices add a free chain, whether one choice is still wanted or none.
proof fn passes_gap(choices: [u32], count: Int, first: Int, end: Int) {
  require are_choices(choices, count),
    0 <= first <= end <= count,
    every choice in choices { not first <= choice < end }

  claim with_choices(choices, first, count, 0)
    == with_any(first, end, with_choices(choices, end, count, 0))
  claim with_choices(choices, first, count, 1)
    == with_any(first, end, with_choices(choices, end, count, 1))
  claim with_choices(choices, first, count, 0).first_item() >= first
    and with_choices(choices, first, count, 1).first_item() >= first
  claim with_choices(choices, end, count, 0).first_item() >= end
    and with_choices(choices, end, count, 1).first_item() >= end
  claim every item in [first, end] {
    is_in(with_choices(choices, item, count, 1), with_choices(choices, 0, count, 1))
      and (item <= choices[0]
        or is_in(with_choices(choices, item, count, 0), with_choices(choices, 0, count, 1)))
  }

  families.rules_have_parts(choices, first, count)
}

// Returns every set of the items from `first` until `end`. One rule's tail is usually close to the
// next one's, so it starts from the last tail if it can.
fn Pool.make_free_tail(edit self, first: ItemCount, end: ItemCount) -> NodeId fails Full {
  spec before = old self
  spec is_ready = before.is_sound() and first <= end
  claim if is_ready and fails {
    @has_given_up(before) and before.overflows_with(with_any(first, end, :unit))
  }

  claim if is_ready and succeeds {
    @keeps(before) and @is_node_for(result, with_any(first, end, :unit))
  }

  var top = if @free_tail.end == end { @free_tail.top } else { nodes.unit }
  proof families.chain_starts(no_item, end, :unit)
  while @stored.nodes.at(top).item < first {
    invariant if is_ready { FreeTail { top, end }.is_right(@list()) }

    proof if is_ready {
      item = @list()[top].item
      node_is_split(@list(), top)
      families.chain_starts(item, end, :unit)
    }

    top = @stored.nodes.at(top).low
  }

  middle = min(Int(@stored.nodes.at(top).item), end)
  proof if is_ready { families.chains_join(first, middle, end, :unit) }

  top = @make_free_chain(first, middle, top)
  proof if is_ready { node_is_split(@list(), top) }
  @free_tail = FreeTail { top, end }
  top
}

// Returns the sets of `below` with any of the items from `first` until `end` added.
fn Pool.make_free_chain(edit self, first: Int, end: Int, below: NodeId) -> NodeId fails Full {
  spec before = old self
  spec bottom = before.family_at(below)
  spec is_ready =
    before.is_sound() and below < before.list().size and 0 <= first <= end <= bottom.first_item()
  claim if is_ready and fails {
    @has_given_up(before) and before.overflows_with(with_any(first, end, bottom))
  }

  claim if is_ready and succeeds {
    @keeps(before) and @is_node_for(result, with_any(first, end, bottom))
  }

  if below == nodes.empty { return below }

  var top = below, item = end
  proof if is_ready { families.chain_starts(end, end, bottom) }
  while item > first {
    invariant if is_ready {
      first <= item <= end and @keeps(before) and @is_node_for(top, with_any(item, end, bottom))
    }

    proof if is_ready {
      families.chain_starts(item, end, bottom)
      families.chain_starts(item - 1, end, bottom)
    }

    proof if is_ready {
      families.chains_join(first, item - 1, end, bottom)
      families.chain_starts(first, item - 1, with_any(item - 1, end, bottom))
      @is_step_toward(before, with_any(item - 1, end, bottom), with_any(first, end, bottom))
    }

    item -= 1
    top = @make(u32(item), top, top)

    // The newest node has no parents, so the rest of the chain is new too.
    if top == @stored.nodes.end() - 1 {
      spec shorter = self
      count = min(item - first, @limit - @stored.size())
      top = @stored.add_free_chain(count)
      proof if is_ready {
        @has_grown(shorter)
        node_is_split(shorter.list(), top - count)
        families.nodes_are_chain(@list(), top - count, top)
        families.chains_join(item - count, item, end, bottom)
      }

      @work.nodes_made += count
      item -= count
    }
  }

  top
}

// Intersects a family with a rule that has all of its items. Returns none if the draft is given up.
fn Pool.narrow(edit self, diagram: Diagram, other: Diagram) -> NodeId? fails Full {
  spec before = old self
  spec whole = before.family_of(diagram)
  spec is_ready = before.is_valid() and before.held.is_rule_over(other, whole)
  spec wanted = combined(:intersection, whole, before.family_of(other))
  claim if is_ready and fails { @has_given_up(before) and before.overflows_with(wanted) }
  claim if is_ready and succeeds {
    @is_back(before)
      and if result is some(id) { @is_node_for(id, wanted) } else { @list() == before.list() }
  }

  // This is only read before the pool changes, so its choices aren't copied.
  rule = @held.rule_of(other, proof_only(@list())) else panic("it's a rule")
  facts = @facts_of(diagram)

  // A free chain at the top, before the first choice, is simply put back on the result.
  choices = rule.choices
  root = @held.node_of(diagram)
  first_item = Int(@stored.nodes.at(root).item)
  chain_size = @stored.nodes.free_chain_size(root, max(choices.first - first_item, 0))
  below = root - u32(chain_size)
  spec goal = Goal { list: @list(), root: below, choices }
  spec source = @family_at(below)
  spec narrowed = source.narrowed(choices.items, 1)
  proof if is_ready {
    @finds_family(diagram)
    families.nodes_are_chain(@list(), below, root)
    node_is_split(@list(), below)
    if source is not :empty {
      families.chain_starts(first_item, first_item + chain_size, source)
    }

    parts_are_held(@held_families(), whole, source)
    families.narrowing_intersects(whole, choices.items, rule.item_count)
    families.narrowing_is_reduced(source, choices.items, 1)
    if chain_size > 0 {
      families.narrowing_skips_chain(choices.items, first_item, first_item + chain_size, source)
    } else {
      unfold with_any(first_item, first_item, narrowed)
    }

    prove wanted == with_any(first_item, first_item + chain_size, narrowed)
    prove source.is_in_cover() or not facts.is_cover
  }

  @gap_budget.start(facts.is_cover)
  if not @draft.narrow(@stored, below, choices, edit @marks, edit @gap_budget) { return none }

  @work.results_computed += @draft.result_count
  @gap_budget.earn(@draft.result_count)

  // A cover's nodes with one item share no set, so no two of them can give the same answer.
  is_all_new = facts.is_cover and @stored.backlog_lacks(@draft.nodes, @draft.doubtful)
  proof if is_ready {
    @draft.lists_families(@list())
    if is_all_new { @draft.is_all_new(@stored, goal) }
    prove @is_drafted(before) and @drafted_root() == narrowed
    if narrowed is not :empty {
      families.chain_starts(first_item, first_item + chain_size, narrowed)
    }

    @is_step_toward(before, :empty, wanted)
  }

  answer = if is_all_new { @add_drafted_nodes() } else { @make_drafted_nodes() }
  @draft.clear()
  proof if is_ready {
    @draft.empty_is_sound(@list())
    prove @is_back(before)
    @is_step_toward(before, wanted, wanted)
  }

  @make_free_chain(first_item, first_item + chain_size, answer)
}

// Only the draft is in use.
spec fn Pool.is_drafted(self, before: Pool) -> Bool {
  @keeps_handles(before) and @unfinished.size == 0 and @stem.size == 0 and @splits.size == 0
}

spec fn Pool.drafted_root(self) -> Family { @draft.families(@list())[@draft.size()] }

// Stores the draft's nodes all at once, and returns its root.
fn Pool.add_drafted_nodes(edit self) -> NodeId fails Full {
  spec before = old self
  spec is_ready = before.is_drafted(before) and before.draft.is_batch(before.list())
  claim if is_ready and fails { @has_given_up(before) and before.overflows_with(:empty) }
  claim if is_ready and succeeds {
    @is_drafted(before) and @is_node_for(result, before.drafted_root())
  }

  proof if is_ready { @counts_batch() }
  @make_room(@draft.size())
  spec roomy = self
  prove if is_ready {
    @draft.after(@list()) == @list() + @draft.nodes.all()[nodes.terminal_count..]
  }

  @stored.add_all(@draft.nodes)
  proof if is_ready {
    @has_grown(roomy)
    @draft.lists_families(roomy.list())
  }

  @work.nodes_made += @draft.size()
  @draft.root
}

// Makes the draft's nodes one at a time, and returns its root. Their ids are kept in `unfinished`.
fn Pool.make_drafted_nodes(edit self) -> NodeId fails Full {
  spec before = old self
  spec is_ready = before.is_drafted(before)
  spec drafted = before.draft.families(before.list())
  claim if is_ready and fails { @has_given_up(before) and before.overflows_with(:empty) }
  claim if is_ready and succeeds {
    @is_drafted(before) and @is_node_for(result, before.drafted_root())
  }

  for at in nodes.terminal_count..@draft.nodes.end() {
    invariant if is_ready {
      @keeps_stacks(before) and @unfinished_view() == drafted[..at - nodes.terminal_count]
    }

    node = @draft.nodes.at(at)
    proof if is_ready {
      all = @draft.after(@list())
      id = @draft.first_id + at - nodes.terminal_count
      @draft.lists_families(@list())
      prove all[id] == node and nodes.can_follow(all, id, node)
      node_is_split(all, id)
      @draft.adds_only_parts(@list())
      prove every done, low in @unfinished_view() {
        low == family(all, @draft.first_id + done) and @drafted_root().has_part(low)
      }

      @is_step_toward(before, family(all, id), :empty)
    }

    made = @make(node.item, @made_id(node.low), @made_id(node.high))
    @set_aside(made)
  }

  proof if is_ready { @draft.lists_families(@list()) }
  root = @made_id(@draft.root)
  @unfinished.clear()
  root
}

fn Pool.made_id(self, drafted: NodeId) -> NodeId {
  spec is_ready = @is_sound()
    and @unfinished.size <= @draft.size()
    and @unfinished_view() == @draft.families(@list())[..@unfinished.size]
  claim if is_ready { @is_node_for(result, family(@draft.after(@list()), drafted)) }

  if drafted < @draft.first_id { drafted } else { @unfinished[drafted - @draft.first_id] }
}
