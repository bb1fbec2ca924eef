// Says how far the second pass of narrowing has got. It's all for proofs.
//
// While it runs, each answer is only tied to its children's. What they all mean is worked out once,
// at the end.

part of narrowing

// The wanted nodes before these ids have their answers, in each of the two states.
spec data Progress { goal: Goal, one_end: Int, none_end: Int }

spec fn Progress.at(goal: Goal, end: Int) -> Progress {
  Progress { goal, one_end: end, none_end: end }
}

spec fn Progress.end_of(self, state: u8) -> Int {
  if state == wants_one { @one_end } else { @none_end }
}

spec fn Progress.to(self, state: u8, end: Int) -> Progress {
  if state == wants_one {
    Progress { ..self, one_end: end }
  } else {
    Progress { ..self, none_end: end }
  }
}

// The answers with one choice are made from those with none, so they can't get ahead of them.
spec fn Progress.can_go_to(self, state: u8, end: Int) -> Bool {
  @end_of(state) <= end and (state == wants_none or (state == wants_one and end <= @none_end))
}

// The lanes are the group's wanted nodes from `next` on.
spec fn are_waiting(lanes: u64, goal: Goal, first: Int, next: Int) -> Bool {
  first <= next <= first + group_size and every id in first..first + group_size {
    has_bit(lanes, id - first) == (id >= next and goal.states(id) != 0)
  }
}

// They're all the nodes before `end` that are still wanted in this state.
spec fn Lanes.are_next(self, progress: Progress, state: u8, end: Int) -> Bool {
  first = @group * group_size
  first <= progress.end_of(state)
    and end <= first + group_size
    and progress.can_go_to(state, end)
    and every id in first..first + group_size {
      has_bit(@bits, id - first)
          == (progress.end_of(state) <= id < end and progress.goal.wants(id, state))
        and (not has_bit(@bits, id - first)
          or (progress.goal.item(id) == @item and progress.goal.is_choice(id) == @is_choice))
    }
}

spec fn low_answer(answers: Answers, goal: Goal, id: Int, state: u8) -> Int {
  answers.answer(state, goal.list.get(id)?.low else 0)
}

spec fn high_answer(answers: Answers, goal: Goal, id: Int, state: u8) -> Int {
  high_state = goal.high_state(id, state)
  if high_state == 0 { 0 } else { answers.answer(high_state, goal.list.get(id)?.high else 0) }
}

spec fn are_only_wanted(answers: Answers, goal: Goal) -> Bool {
  every id in 0..beyond_ids {
    (goal.wants(id, wants_one) or answers.answer(wants_one, id) == 0)
      and (goal.wants(id, wants_none) or answers.answer(wants_none, id) == id)
      and (goal.states(id) == 0 or answers.has_place(id - id % group_size))
  }
}

spec fn start_alike(answers: Answers, before: Answers, end: Int) -> Bool {
  every id in 0..min(end, beyond_ids) {
    answers.answer(wants_one, id) == before.answer(wants_one, id)
  }
}

spec fn Draft.id_at(self, at: Int) -> Int { @first_id + at - terminal_count }

spec fn Draft.at_id(self, id: Int) -> Int { id - @first_id + terminal_count }

// The stored or drafted node with this id.
spec fn Draft.node(self, list: [Node], id: Int) -> Node? {
  if id < @first_id { list.get(id) } else { @nodes.all().get(id - @first_id + terminal_count) }
}

// The node's answer is made from its children's, and comes before the position `end`.
spec fn Draft.is_answered(self, goal: Goal, id: Int, state: u8, end: Int) -> Bool {
  answer = @answers.answer(state, id)
  (low, high) = (low_answer(@answers, goal, id, state), high_answer(@answers, goal, id, state))
  if not 0 <= answer < @id_at(end) { return false }
  if high == 0 { return answer == low }

  node = @node(goal.list, answer) else return false
  answer >= terminal_count
    and node.item == goal.item(id)
    and node.low == low
    and node.high == high
    and (answer >= @first_id or answer == id or any revived in @revived { revived == answer })
}

// The node was made or found as the answer of one before `end`. A stored one's position is below 2.
spec fn Draft.is_made(self, goal: Goal, at: Int, state: u8, end: Int) -> Bool {
  any id in 0..end {
    goal.wants(id, state)
      and @answers.answer(state, id) == @id_at(at)
      and high_answer(@answers, goal, id, state) != 0
  }
}

spec fn Draft.is_after_children(self, at: Int) -> Bool {
  @nodes.all().get(at) is some(node) and node.earliest_id() <= @id_at(at)
}

// If the drafted node could be a stored one, that's in the backlog, and it's listed as doubtful.
spec fn Draft.is_listed(self, stored: NodeTable, at: Int) -> Bool {
  @nodes.all().get(at) is some(node)
    and (node.earliest_id() > @first_id
      or (stored.only_waits(node) and any doubtful in @doubtful { doubtful == at }))
}

// The nodes from `start` until `end` have the last drafted nodes as their answers, in order.
spec fn Draft.has_copied(self, start: Int, end: Int) -> Bool {
  0 <= start <= end
    and end - start <= @end - terminal_count
    and every id in start..end { @answers.answer(wants_one, id) == id + @id_at(@end) - end }
}

spec fn Draft.is_under_way(self, stored: NodeTable, progress: Progress) -> Bool {
  goal = progress.goal
  stored.is_sound()
    and goal.is_valid()
    and goal.list == stored.nodes.all()
    and @first_id == goal.list.size
    and terminal_count <= @end <= @nodes.end()
    and @id_at(@end) <= 1 << 32
    and 0 <= progress.one_end <= progress.none_end
}

spec fn Draft.has_answered(self, stored: NodeTable, progress: Progress) -> Bool {
  opaque

  claim if result { @is_under_way(stored, progress) }

  goal = progress.goal
  @is_under_way(stored, progress)
    and are_only_wanted(@answers, goal)
    and (every id in @revived {
      id < @first_id
        and (@is_made(goal, @at_id(id), wants_one, progress.one_end)
          or @is_made(goal, @at_id(id), wants_none, progress.none_end))
    })
    and (every id in 0..progress.one_end {
      if goal.wants(id, wants_one) { @is_answered(goal, id, wants_one, @end) }
    })
    and (every id in 0..progress.none_end {
      if goal.wants(id, wants_none) { @is_answered(goal, id, wants_none, @end) }
    })
    and every at in terminal_count..@end {
      @is_after_children(at)
        and @is_listed(stored, at)
        and (@is_made(goal, at, wants_one, progress.one_end)
          or @is_made(goal, at, wants_none, progress.none_end))
    }
}

proof fn Draft.has_basics(self, stored: NodeTable, progress: Progress) {
  require @has_answered(stored, progress)
  claim are_only_wanted(@answers, progress.goal) and every id in @revived { id < @first_id }
}

// Nothing that was finished has changed. Only answers that are still wanted in this state may have.
spec fn Draft.keeps(self, before: Draft, progress: Progress, state: u8) -> Bool {
  @first_id == before.first_id
    and @answers.base == before.answers.base
    and before.end <= min(@nodes.end(), before.nodes.end())
    and (every at in terminal_count..before.end { @nodes.all()[at] == before.nodes.all()[at] })
    and before.revived.is_prefix_of(@revived)
    and before.doubtful.is_prefix_of(@doubtful)
    and every id in 0..beyond_ids {
      may_change = id >= progress.end_of(state) and progress.goal.wants(id, state)
      ((may_change and state == wants_one)
          or @answers.answer(wants_one, id) == before.answers.answer(wants_one, id))
        and ((may_change and state != wants_one)
          or @answers.answer(wants_none, id) == before.answers.answer(wants_none, id))
    }
}

// A step of the pass, which answers the nodes that are wanted in one state before `end`.
proof fn Draft.advances(
  self,
  before: Draft,
  stored: NodeTable,
  progress: Progress,
  state: u8,
  end: Int,
) {
  spec goal = progress.goal

  require before.has_answered(stored, progress),
    progress.can_go_to(state, end),
    @keeps(before, progress, state)
  require before.end <= @end <= @nodes.end(), @id_at(@end) <= 1 << 32
  require every at in before.revived.size..@revived.size {
    @revived[at] < @first_id and @is_made(goal, @at_id(@revived[at]), state, end)
  }

  require every id in progress.end_of(state)..end {
    if goal.wants(id, state) { @is_answered(goal, id, state, @end) }
  }

  require every at in before.end..@end {
    @is_after_children(at) and @is_listed(stored, at) and @is_made(goal, at, state, end)
  }

  claim @has_answered(stored, progress.to(state, end))

  prove every id in 0..progress.one_end {
    if goal.wants(id, wants_one) {
      @has_same_answer(before, goal, id, wants_one) and @is_answered(goal, id, wants_one, @end)
    }
  }

  prove every id in 0..progress.none_end {
    if goal.wants(id, wants_none) {
      @has_same_answer(before, goal, id, wants_none) and @is_answered(goal, id, wants_none, @end)
    }
  }
}

spec fn Draft.has_same_answer(self, before: Draft, goal: Goal, id: Int, state: u8) -> Bool {
  @answers.answer(state, id) == before.answers.answer(state, id)
    and low_answer(@answers, goal, id, state) == low_answer(before.answers, goal, id, state)
    and high_answer(@answers, goal, id, state) == high_answer(before.answers, goal, id, state)
}

// Passes over nodes that aren't wanted.
proof fn Draft.skips(self, before: Draft, stored: NodeTable, goal: Goal, start: Int, end: Int) {
  require before.has_answered(stored, Progress.at(goal, start)),
    start <= end,
    every id in start..end { goal.states(id) == 0 }
  require @keeps(before, Progress.at(goal, start), wants_none),
    @end == before.end,
    @revived == before.revived
  claim @has_answered(stored, Progress.at(goal, end))

  @advances(before, stored, Progress.at(goal, start), wants_none, end)
}

// Every wanted node is answered, and the list has been cut to its end.
spec fn Draft.is_complete(self, stored: NodeTable, progress: Progress) -> Bool {
  @has_answered(stored, progress)
    and progress.one_end > progress.goal.root
    and @nodes.end() == @end
    and @source == family(progress.goal.list, progress.goal.root)
}

spec fn choice_count(state: u8) -> Int {
  if state == wants_one { 1 } else { 0 }
}

// Each answer is its node's sets that have as many choices as its state says.
proof fn Draft.answer_is_right(self, stored: NodeTable, progress: Progress, id: Int, state: u8) {
  spec goal = progress.goal
  spec all = @after(goal.list)
  spec answer = @answers.answer(state, id)

  require @is_complete(stored, progress),
    0 <= id < goal.list.size,
    state == wants_one or state == wants_none
  require goal.wants(id, state) or goal.item(id) > goal.choices.last,
    @source.has_part(family(goal.list, id))
  decreases id

  claim 0 <= answer < all.size and @keeps_live(all, answer)
  claim family(all, answer)
    == family(goal.list, id).narrowed(goal.choices.items, choice_count(state))

  node_is_split(goal.list, id)
  prove extends(all, goal.list)
  if goal.wants(id, state) {
    node = goal.list[id]
    high_state = goal.high_state(id, state)
    prove can_follow(goal.list, id, node) and @is_answered(goal, id, state, @end)
    @source.has_parts_of(family(goal.list, id), family(goal.list, node.low))
    @source.has_parts_of(family(goal.list, id), family(goal.list, node.high))
    @answer_is_right(stored, progress, node.low, state)
    if high_state != 0 { @answer_is_right(stored, progress, node.high, high_state) }
    if high_answer(@answers, goal, id, state) != 0 {
      prove all[answer].earliest_id() <= answer by {
        if answer >= @first_id {
          prove @is_after_children(answer - @first_id + terminal_count)
        }
      }
    }
  } else {
    families.narrowing_is_reduced(family(goal.list, id), goal.choices.items, choice_count(state))
  }
}

// The node and the state that a drafted node is the answer to.
spec fn Draft.origin(self, progress: Progress, at: Int) -> (Int, u8) {
  opaque

  claim if @is_made(progress.goal, at, wants_one, progress.one_end)
      or @is_made(progress.goal, at, wants_none, progress.none_end) {
    @is_origin(progress.goal, at, result.0, result.1)
  }

  @find_origin(progress.goal, at, max(progress.one_end, progress.none_end))
}

spec fn Draft.is_origin(self, goal: Goal, at: Int, id: Int, state: u8) -> Bool {
  goal.wants(id, state)
    and @answers.answer(state, id) == @id_at(at)
    and high_answer(@answers, goal, id, state) != 0
}

spec fn Draft.find_origin(self, goal: Goal, at: Int, end: Int) -> (Int, u8) {
  decreases end
  claim if @is_made(goal, at, wants_one, end) or @is_made(goal, at, wants_none, end) {
    @is_origin(goal, at, result.0, result.1)
  }

  if end <= 0 or @is_origin(goal, at, end - 1, wants_one) { return (end - 1, wants_one) }
  if @is_origin(goal, at, end - 1, wants_none) {
    (end - 1, wants_none)
  } else {
    @find_origin(goal, at, end - 1)
  }
}

proof fn Draft.node_is_right(self, stored: NodeTable, progress: Progress, at: Int) {
  spec goal = progress.goal
  spec all = @after(goal.list)
  spec id = @origin(progress, at).0
  spec state = @origin(progress, at).1

  require @is_complete(stored, progress), terminal_count <= at < @end

  claim @is_origin(goal, at, id, state)
    and @source.has_part(family(goal.list, id))
    and @is_listed(stored, at)
  claim all[@id_at(at)].item == goal.item(id) and can_follow(all, @id_at(at), all[@id_at(at)])
  claim @keeps_live(all, all[@id_at(at)].low) and @keeps_live(all, all[@id_at(at)].high)
  claim family(all, @id_at(at))
    == family(goal.list, id).narrowed(goal.choices.items, choice_count(state))

  prove @is_origin(goal, at, id, state)
    and @is_after_children(at)
    and @is_listed(stored, at)
    and @is_answered(goal, id, state, @end)

  node = goal.list[id]
  goal.starts_at_root(id)
  goal.wants_children(id, state)
  node_is_split(goal.list, id)
  @source.has_parts_of(family(goal.list, id), family(goal.list, node.low))
  @source.has_parts_of(family(goal.list, id), family(goal.list, node.high))
  @answer_is_right(stored, progress, id, state)
  @answer_is_right(stored, progress, node.low, state)
  @answer_is_right(stored, progress, node.high, goal.high_state(id, state))
  families.narrowing_is_reduced(family(goal.list, id), goal.choices.items, choice_count(state))
}

// A drafted answer is the root's, or a child of a later one.
proof fn Draft.answer_is_used(self, stored: NodeTable, progress: Progress, id: Int, state: u8) {
  spec goal = progress.goal
  spec all = @after(goal.list)
  spec answer = @answers.answer(state, id)

  require @is_complete(stored, progress),
    is_well_formed(all),
    goal.wants(id, state),
    answer >= @first_id
  decreases goal.root - id

  claim answer == @answers.answer(wants_one, goal.root) or has_parent_before(all, answer, all.size)

  prove every parent in id + 1..goal.root + 1 {
    every from: u8 {
      if goal.wants(parent, from) and goal.leads(parent, from, id, state) {
        answer == @answers.answer(wants_one, goal.root) or has_parent_before(all, answer, all.size)
      }
    }
  } by {
    prove @is_answered(goal, parent, from, @end)
    if high_answer(@answers, goal, parent, from) == 0 {
      @answer_is_used(stored, progress, parent, from)
    }
  }
}

// A cover's nodes with one item share no set, so no two of them give the same answer.
proof fn Draft.nodes_differ(self, stored: NodeTable, progress: Progress, a: Int, b: Int) {
  spec goal = progress.goal
  spec all = @after(goal.list)

  require @is_complete(stored, progress), is_well_formed(all), @source.is_in_cover()
  require terminal_count <= a < b < @end

  claim @nodes.all()[a] != @nodes.all()[b]

  if @nodes.all()[a] == @nodes.all()[b] {
    @node_is_right(stored, progress, a)
    @node_is_right(stored, progress, b)
    node_is_split(all, @id_at(a))
    node_is_split(all, @id_at(b))
    families.sets_differ(family(all, @id_at(a)), :empty)
    set = families.distinguishing_set(family(all, @id_at(a)), :empty)
    (a_id, a_state) = @origin(progress, a)
    (b_id, b_state) = @origin(progress, b)
    node_is_split(goal.list, a_id)
    node_is_split(goal.list, b_id)
    node_is_split(goal.list, goal.root)
    families.narrowing_is_exact(
      family(goal.list, a_id),
      goal.choices.items,
      choice_count(a_state),
      set,
    )
    families.narrowing_is_exact(
      family(goal.list, b_id),
      goal.choices.items,
      choice_count(b_state),
      set,
    )
    families.inner_parts_are_apart(@source, family(goal.list, a_id), family(goal.list, b_id), set)
    families.families_differ(goal.list, a_id, b_id)
  }
}

// Whatever was made or found for an answer is a part of the root's.
proof fn Draft.made_is_part(self, stored: NodeTable, progress: Progress, at: Int) {
  spec goal = progress.goal

  require @is_complete(stored, progress)
  require @is_made(goal, at, wants_one, progress.one_end)
    or @is_made(goal, at, wants_none, progress.none_end)

  claim @source.narrowed(goal.choices.items, 1).has_part(family(@after(goal.list), @id_at(at)))

  (id, state) = @origin(progress, at)
  goal.starts_at_root(id)
  @answer_is_right(stored, progress, id, state)
  wanted_is_part(goal, id, state)
}

spec fn target(goal: Goal, id: Int, state: u8) -> Family {
  family(goal.list, id).narrowed(goal.choices.items, choice_count(state))
}

proof fn wanted_is_part(goal: Goal, id: Int, state: u8) {
  spec whole = target(goal, goal.root, wants_one)

  require goal.is_valid(), goal.wants(id, state), target(goal, id, state) is not :empty
  decreases goal.root - id

  claim whole.has_part(target(goal, id, state))

  prove every parent in id + 1..goal.root + 1 {
    every from: u8 {
      if goal.wants(parent, from) and goal.leads(parent, from, id, state) {
        whole.has_part(target(goal, id, state))
      }
    }
  } by {
    wanted_is_part(goal, parent, from)
    whole.has_parts_of(target(goal, parent, from), target(goal, id, state))
  }
}

proof fn Draft.is_finished(self, stored: NodeTable, progress: Progress) {
  spec goal = progress.goal

  require @is_complete(stored, progress),
    goal.wants(goal.root, wants_one),
    @root == @answers.answer(wants_one, goal.root)

  claim @is_result(stored, goal) and are_only_wanted(@answers, goal)

  all = @after(goal.list)
  @has_basics(stored, progress)
  @answer_is_right(stored, progress, goal.root, wants_one)
  prove every id in @first_id..all.size {
    can_follow(all, id, all[id])
      and @keeps_live(all, all[id].low)
      and @keeps_live(all, all[id].high)
  } by {
    @node_is_right(stored, progress, id - @first_id + terminal_count)
  }

  prove is_well_formed(all)
  prove every id in 0..all.size {
    if @adds(id) { family(all, @root).has_part(family(all, id)) }
  } by {
    @made_is_part(stored, progress, @at_id(id))
  }

  prove every id in @first_id..all.size { id == @root or has_parent_before(all, id, all.size) } by {
    at = id - @first_id + terminal_count
    @answer_is_used(stored, progress, @origin(progress, at).0, @origin(progress, at).1)
  }

  prove @size() == 0 or all.size - 1 == @root
  prove every b in terminal_count..@end {
    every a in terminal_count..b {
      if @source.is_in_cover() { @nodes.all()[a] != @nodes.all()[b] }
    }
  } by {
    @nodes_differ(stored, progress, a, b)
  }
}

// If the root is below the last choice, none of its sets has one.
proof fn Draft.needs_no_nodes(self, stored: NodeTable, goal: Goal) {
  require stored.is_sound(),
    goal.is_valid(),
    goal.list == stored.nodes.all(),
    goal.states(goal.root) == 0
  require @size() == 0,
    @revived.size == 0,
    @root == nodes.empty,
    @first_id == goal.list.size,
    @source == family(goal.list, goal.root)
  claim @is_result(stored, goal)

  node_is_split(goal.list, goal.root)
  families.narrowing_is_reduced(@source, goal.choices.items, 1)
}
