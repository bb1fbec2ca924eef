// The first pass of narrowing, which finds the states that each node of a family is wanted in.

import ./nodes { Node, NodeId, NodeList, each_lane, group_size, min_vector_lanes }
import ./reach { Marks, cover_ids, marked_in }

// These are the bits of a node's mark. They say how many choices the rest of a set has to have.
pub const wants_one: u8 = 1
pub const wants_none: u8 = 2

// If the nodes are too far apart, the pass would spend its time on the gaps. So it may cover this
// many groups of ids, and some more for each node that it finds.
const free_groups = 1024
const groups_per_node = 8

// The choices of a constraint, which has at least one.
pub type Choices { pub readonly first: u32, pub readonly last: u32, flags: List<Bool> }

// The items have to be in order.
pub fn Choices.new(items: [u32]) -> Choices {
  last = items[items.size - 1]
  var flags = List.filled(last + 1 - items[0], false)
  for item in items { flags[item - items[0]] = true }
  Choices { first: items[0], last, flags }
}

pub inline fn Choices.has(self, item: u32) -> Bool { item >= @first and @flags[item - @first] }

// The nodes that were marked, which are those under the root that aren't below the last choice.
pub data Wanted {
  // The groups that they're in, from the highest down.
  groups: List<Size> = [],

  node_count: Int = 0,

  // The nodes from here up to the root are all wanted, with one choice. Unless it's the root
  // itself, their items are before the first choice.
  early_from: Size = 0,
}

// Marks the nodes under `root`, or gives up and leaves no marks. The nodes from `whole_from` up to
// the root have to be all under it.
pub simd fn mark(
  list: NodeList,
  root: NodeId,
  whole_from: NodeId,
  choices: Choices,
  edit marks: Marks,
) -> Wanted? {
  var wanted = Wanted {}
  if list.at(root).item > choices.last { return wanted }

  // Before the first choice there's only one state, so those nodes needn't be followed.
  cover_ids(edit marks, root + 1)
  early_from = min(list.start_of_items_before(choices.first, whole_from, root + 1), root)
  wanted.early_from = early_from
  marks[early_from..root + 1].fill(wants_one)

  var lowest = u32(early_from), group = Int(root / group_size)
  while group >= lowest / group_size {
    if marked_in(marks, group) != 0 {
      list.prefetch_group(group - 4)
      first = group * group_size
      is_done = early_from <= first
        and first + group_size <= root
        and list.has_children_from(group, early_from)
      if not is_done {
        lowest = min(lowest, mark_children(list, group, choices, edit marks))
      }

      wanted.groups.push(group)
      wanted.node_count += marked_in(marks, group).count_ones()
    } else if root / group_size - group > free_groups + groups_per_node * wanted.node_count {
      marks[lowest..root + 1].fill(0)
      return none
    }

    group -= 1
  }

  wanted
}

// Passes a group's marks on to their children, and returns the lowest id that it marked. While it
// can, it takes all the nodes with one item together, since those can't be each other's children.
inline fn mark_children(list: NodeList, group: Size, choices: Choices, edit marks: [u8]) -> NodeId {
  var lowest = u32.max_value(), done: u64 = 0
  loop {
    waiting = marked_in(marks, group) & ~done
    if waiting == 0 { return lowest }

    last = group * group_size + waiting.bit_width() - 1
    item = list.at(last).item
    var lanes: u64 = 0
    if list.is_plain(group) {
      others = waiting & ~list.lanes_with_item(group, item)
      lanes = waiting & (u64.max_value() <<% others.bit_width())
    }

    if lanes.count_ones() < min_vector_lanes {
      return min(lowest, mark_singly(list, group * group_size, last, choices, edit marks))
    }

    is_choice = choices.has(item)
    lowest = min(lowest, mark_lanes(list, group, lanes, is_choice, choices.last, edit marks))
    done |= lanes
  }
}

// A set that takes a choice has had its one.
inline fn high_states(states: u8, is_choice: Bool) -> u8 {
  if is_choice { (states & wants_one) * wants_none } else { states }
}

inline fn mark_singly(
  list: NodeList,
  first: Int,
  last: Int,
  choices: Choices,
  edit marks: [u8],
) -> NodeId {
  var lowest = u32.max_value()
  for id in reverse first..=last {
    states = marks[id]
    if states == 0 { continue }

    Node { item, low, high } = list.at(id)
    if list.at(low).item <= choices.last {
      marks[low] |= states
      lowest = min(lowest, low)
    }

    if list.at(high).item <= choices.last {
      marks[high] |= high_states(states, choices.has(item))
      lowest = min(lowest, high)
    }
  }

  lowest
}

inline fn mark_lanes(
  list: NodeList,
  group: Size,
  lanes: u64,
  is_choice: Bool,
  last_choice: u32,
  edit marks: [u8],
) -> NodeId {
  var lowest = u32.max_value()
  each_lane(group, lanes, id => {
    node = list.narrow_at(id)
    states = marks[id]

    // A child that needs no mark is replaced by the node itself, which saves a branch. So the
    // node's own mark is put back afterward.
    low = if list.narrow_at(node.low).item <= last_choice { node.low } else { id }
    high = if list.narrow_at(node.high).item <= last_choice { node.high } else { id }
    marks[low] |= states
    marks[high] |= high_states(states, is_choice)
    marks[id] = states
    lowest = min(lowest, min(low, high))
  })

  lowest
}
