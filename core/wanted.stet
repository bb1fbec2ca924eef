// The first pass of narrowing, which finds what's wanted of each node of a family. A node's *mark*
// has a bit for each thing that is.

import ./families { Family, family, node_is_split }
import ./gaps { GapBudget }
import ./nodes {
  Node, NodeId, NodeList, group_size, highest_lane, is_well_formed, lanes_above, min_vector_lanes,
  no_item, take_lane, terminal_count,
}
import ./reach { Marks, are_clear, cover_ids, has_child, marked_in }
import ./rules { Choices, Wants }
import ./table { is_whole }

part goals

// The nodes that were marked, which are those under the root that aren't below the last choice.
pub data Wanted {
  // The groups that they're in, from the highest down.
  groups: List<Size> = [],

  node_count: Int = 0,

  // The nodes from here up to the root are all wanted, with one choice. Unless it's the root
  // itself, their items are before the first choice.
  early_from: Size = 0,
}

pub spec fn Wanted.describes(self, goal: Goal) -> Bool {
  (every at, group in @groups {
    every earlier in 0..at { @groups[earlier] > group }
  })
    and (if goal.mark_of(goal.root) == 0 {
      @groups.size == 0
    } else {
      @groups.first() == goal.root / group_size
    })
    and every id in 0..goal.list.size {
      if goal.mark_of(id) != 0 {
        @groups.has(id / group_size)
          and (id < @early_from or goal.mark_of(id) == Wants.one.bit)
          and (id < @early_from or @early_from == goal.root or not goal.is_choice(id))
      }
    }
}

// Marks the nodes under `root`, or leaves no marks if they're too far apart for the budget. The
// nodes from `whole_from` up to the root have to be all under it.
pub simd fn mark(
  list: NodeList,
  root: NodeId,
  whole_from: NodeId,
  choices: Choices,
  edit marks: Marks,
  edit budget: GapBudget,
) -> Wanted? {
  spec goal = Goal { list: list.all(), root, choices }
  spec is_ready = goal.is_valid() and are_clear(old marks) and is_whole(goal.list, whole_from, root)
  claim if is_ready and result is none { are_clear(marks) }
  claim if is_ready and result is some(found) {
    found.describes(goal) and every id, mark in marks { mark == goal.mark_of(id) }
  }

  var wanted = Wanted {}
  if list.at(root).item > choices.last {
    prove every id in 0..max(marks.size, list.end()) {
      if is_ready { goal.mark_of(id) == 0 }
    } by {
      goal.starts_at_root(id)
    }

    return wanted
  }

  // Before the first choice every set still wants one, so those nodes needn't be followed.
  cover_ids(edit marks, root + 1)
  early_from = min(list.start_of_items_before(choices.first, whole_from, root + 1), root)
  wanted.early_from = early_from
  marks[early_from..root + 1].fill(Wants.one.bit)
  prove every id in early_from..root + 1 {
    if is_ready { goal.mark_of(id) == Wants.one.bit }
  } by {
    goal.wants_one_early(whole_from, early_from, id)
  }

  var lowest = u32(early_from), group = Int(root / group_size)
  while group >= lowest / group_size {
    invariant if is_ready {
      goal.allows(marks) and every id in 0..min(lowest, marks.size) { marks[id] == 0 }
    }

    invariant if is_ready {
      every id in early_from..root + 1 { marks[id] == Wants.one.bit }
    }

    invariant every id in (group + 1) * group_size..marks.size {
      if is_ready and marks[id] != 0 {
        goal.has_passed(marks, id) and wanted.groups.has(id / group_size)
      }
    }

    invariant every id in 0..early_from {
      if is_ready and marks[id] != 0 {
        any listed in wanted.groups { is_child_of_group(goal.list, listed, id) }
      }
    }

    invariant every at, listed in wanted.groups {
      listed > group and every earlier in 0..at { wanted.groups[earlier] > listed }
    }

    invariant if is_ready {
      if group == root / group_size {
        wanted.groups.size == 0
      } else {
        wanted.groups.first() == root / group_size
      }
    }

    if marked_in(marks, group) != 0 {
      list.prefetch_group(group - 4)
      first = group * group_size
      is_done = early_from <= first
        and first + group_size <= root
        and list.has_children_from(group, early_from)
      if not is_done {
        lowest = min(lowest, mark_children(list, group, choices, edit marks, proof_only(goal)))
      }

      wanted.groups.push(group)
      wanted.node_count += marked_in(marks, group).count_ones()
    } else if not budget.may_cross(list, root, root / group_size - group, wanted.node_count) {
      // This group is empty, so the early nodes are all in the groups that were listed.
      prove if is_ready { (group + 1) * group_size <= early_from } by {
        prove if is_ready and early_from < (group + 1) * group_size {
          marks[max(early_from, group * group_size)] != 0
        }
      }

      unmark(list, wanted.groups, edit marks)
      return none
    }

    group -= 1
  }

  prove every id in 0..marks.size {
    if is_ready { marks[id] == goal.mark_of(id) }
  } by {
    goal.needs_all_marks(marks, id)
  }

  wanted
}

// Clears the marks of these groups' nodes, and of their children. Those can be as far apart as the
// pool is large, so clearing everything between them would be slow.
fn unmark(list: NodeList, groups: [Size], edit marks: [u8]) {
  claim are_unmarked(list.all(), groups, marks, old marks)

  for done, group in groups {
    first = group * group_size
    for id in first..min(first + group_size, list.end()) {
      invariant are_unmarked(list.all(), groups[..done], marks, old marks)
      invariant every at, mark in marks {
        if first <= at < id or has_parent_in(list.all(), first, id, at) { mark == 0 }
      }

      node = list.at(id)
      marks[id] = 0
      marks[node.low] = 0
      marks[node.high] = 0
    }
  }
}

// Passes a group's marks on to their children, and returns the lowest id that it marked. While it
// can, it takes all the nodes with one item together, since those can't be each other's children.
inline fn mark_children(
  list: NodeList,
  group: Size,
  choices: Choices,
  edit marks: [u8],
  goal: ProofOnly<Goal>,
) -> NodeId {
  spec first = group * group_size
  spec is_ready = goal.is_for(list.all(), choices) and goal.allows(old marks)
  claim first + group_size <= marks.size
  claim if is_ready {
    goal.allows(marks) and only_grow(marks, old marks, result, first + group_size)
  }

  claim if is_ready {
    every id in first..first + group_size { goal.has_passed(marks, id) }
  }

  claim every id in 0..marks.size {
    if is_ready and marks[id] != (old marks)[id] { is_child_of_group(goal.list, group, id) }
  }

  var lowest = u32.max_value(), done: u64 = 0
  loop {
    invariant every id in 0..marks.size {
      if is_ready and marks[id] != (old marks)[id] { is_child_of_group(goal.list, group, id) }
    }

    invariant if is_ready {
      goal.allows(marks) and only_grow(marks, old marks, lowest, first + group_size)
    }

    // A node that's still waiting can't be the parent of one that's done, since its item is no
    // earlier.
    invariant every id in first..min(first + group_size, marks.size) {
      if is_ready and has_bit(done, id - first) {
        marks[id] != 0
          and goal.has_passed(marks, id)
          and every later in id + 1..min(first + group_size, marks.size) {
            if marks[later] != 0 and not has_bit(done, later - first) {
              goal.item(later) >= goal.item(id)
            }
          }
      }
    }

    waiting = marked_in(marks, group) & ~done
    if waiting == 0 { return lowest }

    last = group * group_size + highest_lane(waiting)
    item = list.at(last).item
    var lanes: u64 = 0
    if list.is_plain(group) {
      others = waiting & ~list.lanes_with_item(group, item)
      lanes = lanes_above(waiting, others)
    }

    if lanes.count_ones() < min_vector_lanes {
      return min(lowest, mark_singly(list, group * group_size, last, choices, edit marks, goal))
    }

    prove every id in first..first + group_size {
      has_bit(waiting, id - first) == (marks[id] != 0 and not has_bit(done, id - first))
    }

    prove list.is_compact() and (not is_ready or item != no_item)
    prove every id in first..first + group_size {
      if is_ready and has_bit(lanes, id - first) {
        has_bit(waiting, id - first)
          and goal.item(id) == item
          and every later in id..first + group_size {
            has_bit(lanes, later - first) == has_bit(waiting, later - first)
          }
      }
    }

    is_choice = choices.has(item)
    lowest = min(lowest, mark_lanes(list, group, lanes, is_choice, choices.last, edit marks, goal))
    prove every id in first..first + group_size {
      has_bit(done | lanes, id - first) == (has_bit(done, id - first) or has_bit(lanes, id - first))
    }

    done |= lanes
  }
}

// Does what `Wants.after` does, to both bits of a mark at once.
inline fn high_mark(mark: u8, is_choice: Bool) -> u8 {
  spec after_choice = if includes(mark, Wants.one.bit) { Wants.zero.bit } else { 0 }
  claim if mark <= 3 {
    result == if is_choice { after_choice } else { mark }
  }

  if is_choice { (mark & Wants.one.bit) * Wants.zero.bit } else { mark }
}

inline fn add_to_mark(edit marks: [u8], id: NodeId, bits: u8) {
  claim id < marks.size and every other, mark in marks { other == id or mark == (old marks)[other] }
  claim if max((old marks)[id], bits) <= 3 {
    marks[id]
      == if includes((old marks)[id], bits) {
        (old marks)[id]
      } else if (old marks)[id] == 0 {
        bits
      } else {
        3
      }
  }

  marks[id] |= bits
}

inline fn mark_singly(
  list: NodeList,
  first: Int,
  last: Int,
  choices: Choices,
  edit marks: [u8],
  goal: ProofOnly<Goal>,
) -> NodeId {
  spec is_ready = goal.is_for(list.all(), choices) and goal.allows(old marks)
  claim if is_ready {
    goal.allows(marks) and only_grow(marks, old marks, result, last)
  }

  claim if is_ready {
    every id in first..last + 1 { goal.has_passed(marks, id) }
  }

  claim every id in 0..marks.size {
    if is_ready and marks[id] != (old marks)[id] { has_parent_in(goal.list, first, last + 1, id) }
  }

  var lowest = u32.max_value()
  for id in reverse first..last + 1 {
    invariant if is_ready {
      goal.allows(marks) and only_grow(marks, old marks, lowest, last)
    }

    invariant if is_ready {
      every done in id..last + 1 { goal.has_passed(marks, done) }
    }

    mark = marks[id]
    if mark == 0 { continue }

    proof if is_ready { goal.passes_mark(id, mark) }
    Node { item, low, high } = list.at(id)
    if list.at(low).item <= choices.last {
      add_to_mark(edit marks, low, mark)
      lowest = min(lowest, low)
    }

    if list.at(high).item <= choices.last {
      add_to_mark(edit marks, high, high_mark(mark, choices.has(item)))
      lowest = min(lowest, high)
    }
  }

  lowest
}

inline fn mark_lanes(
  list: NodeList,
  group: Size,
  lanes: u64,
  is_choice: Bool,
  last_choice: u32,
  edit marks: [u8],
  goal: ProofOnly<Goal>,
) -> NodeId {
  spec first = group * group_size
  spec is_ready = goal.is_for(list.all(), goal.choices)
    and goal.allows(old marks)
    and list.is_compact()
    and last_choice == goal.choices.last
    and every id in first..first + group_size {
      if has_bit(lanes, id - first) {
        id < marks.size
          and (old marks)[id] != 0
          and goal.is_choice(id) == is_choice
          and goal.item(id) == goal.item(first + highest_lane(lanes))
      }
    }

  claim if is_ready {
    goal.allows(marks) and only_grow(marks, old marks, result, first + group_size)
  }

  claim every id in 0..marks.size {
    if is_ready and marks[id] != (old marks)[id] { goal.is_child_of_lane(first, lanes, id) }
  }

  claim every id in first..first + group_size {
    if is_ready and has_bit(lanes, id - first) { goal.has_passed(marks, id) }
  }

  var lowest = u32.max_value(), rest = lanes
  while rest != 0 {
    invariant if is_ready {
      goal.allows(marks) and only_grow(marks, old marks, lowest, first + group_size)
    }

    invariant every id in 0..marks.size {
      if is_ready and marks[id] != (old marks)[id] { goal.is_child_of_lane(first, lanes, id) }
    }

    invariant every id in first..first + group_size {
      if has_bit(rest, id - first) {
        has_bit(lanes, id - first)
      } else if is_ready and has_bit(lanes, id - first) {
        goal.has_passed(marks, id)
      }
    }

    id = take_lane(group, edit rest)
    node = list.compact_at(id)
    mark = marks[id]
    proof if is_ready { goal.passes_mark(id, mark) }

    // A child that needs no mark is replaced by the node itself, which saves a branch. So the
    // node's own mark is put back afterward.
    low = if list.compact_at(node.low).item <= last_choice { node.low } else { id }
    high = if list.compact_at(node.high).item <= last_choice { node.high } else { id }
    add_to_mark(edit marks, low, mark)
    add_to_mark(edit marks, high, high_mark(mark, is_choice))
    marks[id] = mark
    lowest = min(lowest, min(low, high))
  }

  lowest
}
