// Says how far the second pass of narrowing has got. It's all for proofs.
//
// While it runs, each answer is only tied to its children's. What they all mean is worked out once,
// at the end.

part of narrowing

// The wanted nodes before these ids have their answers, with one choice and with none.
spec data Progress { goal: Goal, one_end: Int, none_end: Int }

spec fn Progress.at(goal: Goal, end: Int) -> Progress {
  Progress { goal, one_end: end, none_end: end }
}

spec fn Progress.end_of(self, wants: Wants) -> Int {
  if wants is :one { @one_end } else { @none_end }
}

spec fn Progress.to(self, wants: Wants, end: Int) -> Progress {
  if wants is :one { Progress { ..self, one_end: end } } else { Progress { ..self, none_end: end } }
}

// The answers with one choice are made from those with none, so they can't get ahead of them.
spec fn Progress.can_go_to(self, wants: Wants, end: Int) -> Bool {
  @end_of(wants) <= end and (wants is :zero or (wants is :one and end <= @none_end))
}

// The lanes are the group's wanted nodes from `next` on.
spec fn are_waiting(lanes: u64, goal: Goal, first: Int, next: Int) -> Bool {
  first <= next <= first + group_size and every id in first..first + group_size {
    has_bit(lanes, id - first) == (id >= next and goal.mark_of(id) != 0)
  }
}

// They're all the nodes before `end` that still need this answer.
spec fn Lanes.are_next(self, progress: Progress, wants: Wants, end: Int) -> Bool {
  first = @group * group_size
  first <= progress.end_of(wants)
    and end <= first + group_size
    and progress.can_go_to(wants, end)
    and every id in first..first + group_size {
      has_bit(@bits, id - first)
          == (progress.end_of(wants) <= id < end and progress.goal.is_wanted(id, wants))
        and (not has_bit(@bits, id - first)
          or (progress.goal.item(id) == @item and progress.goal.is_choice(id) == @is_choice))
    }
}

spec fn low_answer(answers: Answers, goal: Goal, id: Int, wants: Wants) -> Int {
  answers.answer(wants, goal.list.get(id)?.low else 0)
}

spec fn high_answer(answers: Answers, goal: Goal, id: Int, wants: Wants) -> Int {
  high_wants = goal.high_wants(id, wants)
  if high_wants is :impossible {
    0
  } else {
    answers.answer(high_wants, goal.list.get(id)?.high else 0)
  }
}

spec fn are_only_wanted(answers: Answers, goal: Goal) -> Bool {
  every id in 0..beyond_ids {
    (goal.is_wanted(id, :one) or answers.answer(:one, id) == 0)
      and (goal.is_wanted(id, :zero) or answers.answer(:zero, id) == id)
      and (goal.mark_of(id) == 0 or answers.has_place(id - id % group_size))
  }
}

spec fn start_alike(answers: Answers, before: Answers, end: Int) -> Bool {
  every id in 0..min(end, beyond_ids) { answers.answer(:one, id) == before.answer(:one, id) }
}

spec fn Draft.id_at(self, at: Int) -> Int { @first_id + at - terminal_count }

spec fn Draft.at_id(self, id: Int) -> Int { id - @first_id + terminal_count }

// The stored or drafted node with this id.
spec fn Draft.node(self, list: [Node], id: Int) -> Node? {
  if id < @first_id { list.get(id) } else { @nodes.all().get(id - @first_id + terminal_count) }
}

// The node's answer is made from its children's, and comes before the position `end`.
spec fn Draft.is_answered(self, goal: Goal, id: Int, wants: Wants, end: Int) -> Bool {
  answer = @answers.answer(wants, id)
  (low, high) = (low_answer(@answers, goal, id, wants), high_answer(@answers, goal, id, wants))
  if not 0 <= answer < @id_at(end) { return false }
  if high == 0 { return answer == low }

  node = @node(goal.list, answer) else return false
  answer >= terminal_count
    and node.item == goal.item(id)
    and node.low == low
    and node.high == high
    and (answer >= @first_id or answer == id or any revived in @revived { revived == answer })
}

// The node was made or found as the answer of one before `end`. A stored one's position is below 2.
spec fn Draft.is_made(self, goal: Goal, at: Int, wants: Wants, end: Int) -> Bool {
  any id in 0..end {
    goal.is_wanted(id, wants)
      and @answers.answer(wants, id) == @id_at(at)
      and high_answer(@answers, goal, id, wants) != 0
  }
}

spec fn Draft.is_after_children(self, at: Int) -> Bool {
  @nodes.all().get(at) is some(node) and node.earliest_id() <= @id_at(at)
}

// If the drafted node could be a stored one, that's in the backlog, and it's listed as doubtful.
spec fn Draft.is_listed(self, stored: NodeTable, at: Int) -> Bool {
  @nodes.all().get(at) is some(node)
    and (node.earliest_id() > @first_id
      or (stored.only_waits(node) and any doubtful in @doubtful { doubtful == at }))
}

// The nodes from `start` until `end` have the last drafted nodes as their answers, in order.
spec fn Draft.has_copied(self, start: Int, end: Int) -> Bool {
  0 <= start <= end
    and end - start <= @end - terminal_count
    and every id in start..end { @answers.answer(:one, id) == id + @id_at(@end) - end }
}

spec fn Draft.is_under_way(self, stored: NodeTable, progress: Progress) -> Bool {
  goal = progress.goal
  stored.is_sound()
    and goal.is_valid()
    and goal.list == stored.nodes.all()
    and @first_id == goal.list.size
    and terminal_count <= @end <= @nodes.end()
    and @id_at(@end) <= 1 << 32
    and 0 <= progress.one_end <= progress.none_end
}

spec fn Draft.has_answered(self, stored: NodeTable, progress: Progress) -> Bool {
  opaque

  claim if result { @is_under_way(stored, progress) }

  goal = progress.goal
  @is_under_way(stored, progress)
    and are_only_wanted(@answers, goal)
    and (every id in @revived {
      id < @first_id
        and (@is_made(goal, @at_id(id), :one, progress.one_end)
          or @is_made(goal, @at_id(id), :zero, progress.none_end))
    })
    and (every id in 0..progress.one_end {
      if goal.is_wanted(id, :one) { @is_answered(goal, id, :one, @end) }
    })
    and (every id in 0..progress.none_end {
      if goal.is_wanted(id, :zero) { @is_answered(goal, id, :zero, @end) }
    })
    and every at in terminal_count..@end {
      @is_after_children(at)
        and @is_listed(stored, at)
        and (@is_made(goal, at, :one, progress.one_end)
          or @is_made(goal, at, :zero, progress.none_end))
    }
}

proof fn Draft.has_basics(self, stored: NodeTable, progress: Progress) {
  require @has_answered(stored, progress)
  claim are_only_wanted(@answers, progress.goal) and every id in @revived { id < @first_id }
}

// Nothing that was finished has changed. Only the answers of this kind that were still wanted may
// have.
spec fn Draft.keeps(self, before: Draft, progress: Progress, wants: Wants) -> Bool {
  @first_id == before.first_id
    and @answers.base == before.answers.base
    and before.end <= min(@nodes.end(), before.nodes.end())
    and (every at in terminal_count..before.end { @nodes.all()[at] == before.nodes.all()[at] })
    and before.revived.is_prefix_of(@revived)
    and before.doubtful.is_prefix_of(@doubtful)
    and every id in 0..beyond_ids {
      may_change = id >= progress.end_of(wants) and progress.goal.is_wanted(id, wants)
      ((may_change and wants is :one)
          or @answers.answer(:one, id) == before.answers.answer(:one, id))
        and ((may_change and wants is not :one)
          or @answers.answer(:zero, id) == before.answers.answer(:zero, id))
    }
}

// A step of the pass, which gives one kind of answer to the nodes before `end` that need it.
proof fn Draft.advances(
  self,
  before: Draft,
  stored: NodeTable,
  progress: Progress,
  wants: Wants,
  end: Int,
) {
  spec goal = progress.goal

  require before.has_answered(stored, progress),
    progress.can_go_to(wants, end),
    @keeps(before, progress, wants)
  require before.end <= @end <= @nodes.end(), @id_at(@end) <= 1 << 32
  require every at in before.revived.size..@revived.size {
    @revived[at] < @first_id and @is_made(goal, @at_id(@revived[at]), wants, end)
  }

  require every id in progress.end_of(wants)..end {
    if goal.is_wanted(id, wants) { @is_answered(goal, id, wants, @end) }
  }

  require every at in before.end..@end {
    @is_after_children(at) and @is_listed(stored, at) and @is_made(goal, at, wants, end)
  }

  claim @has_answered(stored, progress.to(wants, end))

  prove every id in 0..progress.one_end {
    if goal.is_wanted(id, :one) {
      @has_same_answer(before, goal, id, :one) and @is_answered(goal, id, :one, @end)
    }
  }

  prove every id in 0..progress.none_end {
    if goal.is_wanted(id, :zero) {
      @has_same_answer(before, goal, id, :zero) and @is_answered(goal, id, :zero, @end)
    }
  }
}

spec fn Draft.has_same_answer(self, before: Draft, goal: Goal, id: Int, wants: Wants) -> Bool {
  @answers.answer(wants, id) == before.answers.answer(wants, id)
    and low_answer(@answers, goal, id, wants) == low_answer(before.answers, goal, id, wants)
    and high_answer(@answers, goal, id, wants) == high_answer(before.answers, goal, id, wants)
}

// Passes over nodes that aren't wanted.
proof fn Draft.skips(self, before: Draft, stored: NodeTable, goal: Goal, start: Int, end: Int) {
  require before.has_answered(stored, Progress.at(goal, start)),
    start <= end,
    every id in start..end { goal.mark_of(id) == 0 }
  require @keeps(before, Progress.at(goal, start), :zero),
    @end == before.end,
    @revived == before.revived
  claim @has_answered(stored, Progress.at(goal, end))

  @advances(before, stored, Progress.at(goal, start), :zero, end)
}

// Every wanted node is answered, and the list has been cut to its end.
spec fn Draft.is_complete(self, stored: NodeTable, progress: Progress) -> Bool {
  @has_answered(stored, progress)
    and progress.one_end > progress.goal.root
    and @nodes.end() == @end
    and @source == family(progress.goal.list, progress.goal.root)
}

// Each answer is its node's sets that have as many choices as are wanted.
proof fn Draft.answer_is_right(self, stored: NodeTable, progress: Progress, id: Int, wants: Wants) {
  spec goal = progress.goal
  spec all = @after(goal.list)
  spec answer = @answers.answer(wants, id)

  require @is_complete(stored, progress), 0 <= id < goal.list.size, wants is not :impossible
  require goal.is_wanted(id, wants) or goal.item(id) > goal.choices.last,
    @source.has_part(family(goal.list, id))
  decreases id

  claim 0 <= answer < all.size and @keeps_live(all, answer)
  claim family(all, answer) == family(goal.list, id).narrowed(goal.choices.items, wants.count)

  node_is_split(goal.list, id)
  prove extends(all, goal.list)
  if goal.is_wanted(id, wants) {
    node = goal.list[id]
    high_wants = goal.high_wants(id, wants)
    prove can_follow(goal.list, id, node) and @is_answered(goal, id, wants, @end)
    @source.has_parts_of(family(goal.list, id), family(goal.list, node.low))
    @source.has_parts_of(family(goal.list, id), family(goal.list, node.high))
    @answer_is_right(stored, progress, node.low, wants)
    if high_wants is not :impossible { @answer_is_right(stored, progress, node.high, high_wants) }
    if high_answer(@answers, goal, id, wants) != 0 {
      prove all[answer].earliest_id() <= answer by {
        if answer >= @first_id {
          prove @is_after_children(answer - @first_id + terminal_count)
        }
      }
    }
  } else {
    families.narrowing_is_reduced(family(goal.list, id), goal.choices.items, wants.count)
  }
}

// The node that a drafted node is an answer of, and what was wanted of it.
spec fn Draft.origin(self, progress: Progress, at: Int) -> (Int, Wants) {
  opaque

  claim if @is_made(progress.goal, at, :one, progress.one_end)
      or @is_made(progress.goal, at, :zero, progress.none_end) {
    @is_origin(progress.goal, at, result.0, result.1)
  }

  @find_origin(progress.goal, at, max(progress.one_end, progress.none_end))
}

spec fn Draft.is_origin(self, goal: Goal, at: Int, id: Int, wants: Wants) -> Bool {
  goal.is_wanted(id, wants)
    and @answers.answer(wants, id) == @id_at(at)
    and high_answer(@answers, goal, id, wants) != 0
}

spec fn Draft.find_origin(self, goal: Goal, at: Int, end: Int) -> (Int, Wants) {
  decreases end
  claim if @is_made(goal, at, :one, end) or @is_made(goal, at, :zero, end) {
    @is_origin(goal, at, result.0, result.1)
  }

  if end <= 0 or @is_origin(goal, at, end - 1, :one) { return (end - 1, :one) }
  if @is_origin(goal, at, end - 1, :zero) {
    (end - 1, :zero)
  } else {
    @find_origin(goal, at, end - 1)
  }
}

proof fn Draft.node_is_right(self, stored: NodeTable, progress: Progress, at: Int) {
  spec goal = progress.goal
  spec all = @after(goal.list)
  spec id = @origin(progress, at).0
  spec wants = @origin(progress, at).1

  require @is_complete(stored, progress), terminal_count <= at < @end

  claim @is_origin(goal, at, id, wants)
    and @source.has_part(family(goal.list, id))
    and @is_listed(stored, at)
  claim all[@id_at(at)].item == goal.item(id) and can_follow(all, @id_at(at), all[@id_at(at)])
  claim @keeps_live(all, all[@id_at(at)].low) and @keeps_live(all, all[@id_at(at)].high)
  claim family(all, @id_at(at)) == family(goal.list, id).narrowed(goal.choices.items, wants.count)

  prove @is_origin(goal, at, id, wants)
    and @is_after_children(at)
    and @is_listed(stored, at)
    and @is_answered(goal, id, wants, @end)

  node = goal.list[id]
  goal.starts_at_root(id)
  goal.wants_children(id, wants)
  node_is_split(goal.list, id)
  @source.has_parts_of(family(goal.list, id), family(goal.list, node.low))
  @source.has_parts_of(family(goal.list, id), family(goal.list, node.high))
  @answer_is_right(stored, progress, id, wants)
  @answer_is_right(stored, progress, node.low, wants)
  @answer_is_right(stored, progress, node.high, goal.high_wants(id, wants))
  families.narrowing_is_reduced(family(goal.list, id), goal.choices.items, wants.count)
}

// A drafted answer is the root's, or a child of a later one.
proof fn Draft.answer_is_used(self, stored: NodeTable, progress: Progress, id: Int, wants: Wants) {
  spec goal = progress.goal
  spec all = @after(goal.list)
  spec answer = @answers.answer(wants, id)

  require @is_complete(stored, progress),
    is_well_formed(all),
    goal.is_wanted(id, wants),
    answer >= @first_id
  decreases goal.root - id

  claim answer == @answers.answer(:one, goal.root) or has_parent_before(all, answer, all.size)

  prove every parent in id + 1..goal.root + 1 {
    every from: Wants {
      if goal.is_wanted(parent, from) and goal.leads(parent, from, id, wants) {
        answer == @answers.answer(:one, goal.root) or has_parent_before(all, answer, all.size)
      }
    }
  } by {
    prove @is_answered(goal, parent, from, @end)
    if high_answer(@answers, goal, parent, from) == 0 {
      @answer_is_used(stored, progress, parent, from)
    }
  }
}

// A cover's nodes with one item share no set, so no two of them give the same answer.
proof fn Draft.nodes_differ(self, stored: NodeTable, progress: Progress, a: Int, b: Int) {
  spec goal = progress.goal
  spec all = @after(goal.list)

  require @is_complete(stored, progress), is_well_formed(all), @source.is_in_cover()
  require terminal_count <= a < b < @end

  claim @nodes.all()[a] != @nodes.all()[b]

  if @nodes.all()[a] == @nodes.all()[b] {
    @node_is_right(stored, progress, a)
    @node_is_right(stored, progress, b)
    node_is_split(all, @id_at(a))
    node_is_split(all, @id_at(b))
    families.sets_differ(family(all, @id_at(a)), :empty)
    set = families.distinguishing_set(family(all, @id_at(a)), :empty)
    (a_id, a_wants) = @origin(progress, a)
    (b_id, b_wants) = @origin(progress, b)
    node_is_split(goal.list, a_id)
    node_is_split(goal.list, b_id)
    node_is_split(goal.list, goal.root)
    families.narrowing_is_exact(family(goal.list, a_id), goal.choices.items, a_wants.count, set)
    families.narrowing_is_exact(family(goal.list, b_id), goal.choices.items, b_wants.count, set)
    families.inner_parts_are_apart(@source, family(goal.list, a_id), family(goal.list, b_id), set)
    families.families_differ(goal.list, a_id, b_id)
  }
}

// Whatever was made or found for an answer is a part of the root's.
proof fn Draft.made_is_part(self, stored: NodeTable, progress: Progress, at: Int) {
  spec goal = progress.goal

  require @is_complete(stored, progress)
  require @is_made(goal, at, :one, progress.one_end) or @is_made(goal, at, :zero, progress.none_end)

  claim @source.narrowed(goal.choices.items, 1).has_part(family(@after(goal.list), @id_at(at)))

  (id, wants) = @origin(progress, at)
  goal.starts_at_root(id)
  @answer_is_right(stored, progress, id, wants)
  wanted_is_part(goal, id, wants)
}

spec fn target(goal: Goal, id: Int, wants: Wants) -> Family {
  family(goal.list, id).narrowed(goal.choices.items, wants.count)
}

proof fn wanted_is_part(goal: Goal, id: Int, wants: Wants) {
  spec whole = target(goal, goal.root, :one)

  require goal.is_valid(), goal.is_wanted(id, wants), target(goal, id, wants) is not :empty
  decreases goal.root - id

  claim whole.has_part(target(goal, id, wants))

  prove every parent in id + 1..goal.root + 1 {
    every from: Wants {
      if goal.is_wanted(parent, from) and goal.leads(parent, from, id, wants) {
        whole.has_part(target(goal, id, wants))
      }
    }
  } by {
    wanted_is_part(goal, parent, from)
    whole.has_parts_of(target(goal, parent, from), target(goal, id, wants))
  }
}

proof fn Draft.is_finished(self, stored: NodeTable, progress: Progress) {
  spec goal = progress.goal

  require @is_complete(stored, progress),
    goal.is_wanted(goal.root, :one),
    @root == @answers.answer(:one, goal.root)

  claim @is_result(stored, goal) and are_only_wanted(@answers, goal)

  all = @after(goal.list)
  @has_basics(stored, progress)
  @answer_is_right(stored, progress, goal.root, :one)
  prove every id in @first_id..all.size {
    can_follow(all, id, all[id])
      and @keeps_live(all, all[id].low)
      and @keeps_live(all, all[id].high)
  } by {
    @node_is_right(stored, progress, id - @first_id + terminal_count)
  }

  prove is_well_formed(all)
  prove every id in 0..all.size {
    if @adds(id) { family(all, @root).has_part(family(all, id)) }
  } by {
    @made_is_part(stored, progress, @at_id(id))
  }

  prove every id in @first_id..all.size { id == @root or has_parent_before(all, id, all.size) } by {
    at = id - @first_id + terminal_count
    @answer_is_used(stored, progress, @origin(progress, at).0, @origin(progress, at).1)
  }

  prove @size() == 0 or all.size - 1 == @root
  prove every b in terminal_count..@end {
    every a in terminal_count..b {
      if @source.is_in_cover() { @nodes.all()[a] != @nodes.all()[b] }
    }
  } by {
    @nodes_differ(stored, progress, a, b)
  }
}

// If the root is below the last choice, none of its sets has one.
proof fn Draft.needs_no_nodes(self, stored: NodeTable, goal: Goal) {
  require stored.is_sound(),
    goal.is_valid(),
    goal.list == stored.nodes.all(),
    goal.mark_of(goal.root) == 0
  require @size() == 0,
    @revived.size == 0,
    @root == nodes.empty,
    @first_id == goal.list.size,
    @source == family(goal.list, goal.root)
  claim @is_result(stored, goal)

  node_is_split(goal.list, goal.root)
  families.narrowing_is_reduced(@source, goal.choices.items, 1)
}
