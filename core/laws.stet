// Ties families to their sets, and to the nodes that stand for them.

part of families

pub proof fn node_is_split(list: [Node], id: Int) {
  require is_well_formed(list), 0 <= id < list.size
  decreases id
  claim family(list, id).is_reduced() and family(list, id).first_item() == list[id].item
  claim if id >= terminal_count {
    family(list, id)
      == :split(list[id].item, family(list, list[id].low), family(list, list[id].high))
  }

  if id >= terminal_count {
    node_is_split(list, list[id].low)
    node_is_split(list, list[id].high)
  }
}

pub proof fn later_nodes_change_nothing(after: [Node], before: [Node], id: Int) {
  about extends(after, before), family(after, id)

  require extends(after, before), id < before.size
  decreases id

  claim family(after, id) == family(before, id)

  if id >= terminal_count {
    later_nodes_change_nothing(after, before, min(before[id].low, id - 1))
    later_nodes_change_nothing(after, before, min(before[id].high, id - 1))
  }
}

// Distinct nodes stand for distinct families.
pub proof fn families_differ(list: [Node], a: Int, b: Int) {
  require is_well_formed(list), are_distinct(list), 0 <= a < list.size, 0 <= b < list.size
  require family(list, a) == family(list, b)
  decreases a
  claim a == b

  if a >= terminal_count and b >= terminal_count {
    families_differ(list, list[a].low, list[b].low)
    families_differ(list, list[a].high, list[b].high)
  }
}

// A set that a family has is in order, and starts no earlier than the family's first item.
pub proof fn sets_are_in_order(family: Family, set: [u32]) {
  require family.is_reduced(), family.has(set)
  claim every item in set { family.first_item() <= item < no_item }
  claim every at in 1..set.size { set[at - 1] < set[at] }

  if family is :split(item, low, high) {
    if set.size > 0 and set[0] == item {
      sets_are_in_order(high, set[1..])
    } else {
      sets_are_in_order(low, set)
    }
  }
}

// Any item that isn't after a family's first divides its sets in two.
pub proof fn splits_on(family: Family, item: u32, set: [u32]) {
  require family.is_reduced(), item <= family.first_item()
  claim family.has(set)
    == if set.size > 0 and set[0] == item {
      family.having(item).has(set[1..])
    } else {
      family.lacking(item).has(set)
    }
}

pub proof fn joining_is_exact(item: u32, low: Family, high: Family, set: [u32]) {
  require low.is_reduced(), item < low.first_item()
  claim joined(item, low, high).has(set)
    == if set.size > 0 and set[0] == item { high.has(set[1..]) } else { low.has(set) }
}

pub proof fn combining_is_reduced(operation: Operation, a: Family, b: Family) {
  require a.is_reduced(), b.is_reduced()
  decreases a.depth() + b.depth()
  claim combined(operation, a, b).is_reduced()
  claim combined(operation, a, b).first_item() >= min(a.first_item(), b.first_item())
  claim operation is :difference or combined(operation, a, b) == combined(operation, b, a)
  claim if a == b {
    combined(operation, a, b) == if operation is :difference { :empty } else { a }
  }

  item = min(a.first_item(), b.first_item())
  if item != no_item {
    combining_is_reduced(operation, a.lacking(item), b.lacking(item))
    combining_is_reduced(operation, a.having(item), b.having(item))
  }
}

// A union has the sets of either family, an intersection those of both, and a difference those of
// just the first.
pub proof fn combining_is_exact(operation: Operation, a: Family, b: Family, set: [u32]) {
  require a.is_reduced(), b.is_reduced()
  decreases a.depth() + b.depth()
  claim combined(operation, a, b).has(set) == operation.keeps(a.has(set), b.has(set))

  item = min(a.first_item(), b.first_item())
  if item != no_item and a is not :empty and b is not :empty {
    low = combined(operation, a.lacking(item), b.lacking(item))
    combining_is_reduced(operation, a.lacking(item), b.lacking(item))
    joining_is_exact(item, low, combined(operation, a.having(item), b.having(item)), set)
    splits_on(a, item, set)
    splits_on(b, item, set)
    if set.size > 0 and set[0] == item {
      combining_is_exact(operation, a.having(item), b.having(item), set[1..])
    } else {
      combining_is_exact(operation, a.lacking(item), b.lacking(item), set)
    }
  }
}

// Returns a set that only one of two different families has.
pub spec fn distinguishing_set(a: Family, b: Family) -> [u32] {
  opaque

  decreases a.depth() + b.depth()

  item = min(a.first_item(), b.first_item())
  if item == no_item { return [] }
  if a.lacking(item) != b.lacking(item) {
    return distinguishing_set(a.lacking(item), b.lacking(item))
  }

  [item] + distinguishing_set(a.having(item), b.having(item))
}

// So two families with the same sets are equal.
pub proof fn sets_differ(a: Family, b: Family) {
  require a.is_reduced(), b.is_reduced(), a != b
  decreases a.depth() + b.depth()
  claim a.has(distinguishing_set(a, b)) != b.has(distinguishing_set(a, b))

  item = min(a.first_item(), b.first_item())
  set = distinguishing_set(a, b)
  if item != no_item {
    splits_on(a, item, set)
    splits_on(b, item, set)
    if a.lacking(item) != b.lacking(item) {
      sets_differ(a.lacking(item), b.lacking(item))
      sets_are_in_order(
        if a.lacking(item).has(set) { a.lacking(item) } else { b.lacking(item) },
        set,
      )
    } else {
      sets_differ(a.having(item), b.having(item))
    }
  }
}

// `sets` lists each of a family's sets once, and nothing else. So `count` is how many it has.
pub proof fn counting_is_exact(family: Family, set: [u32]) {
  require family.is_reduced()
  claim family.sets().size == family.count()
  claim family.sets().count(each => each == set) == Int(family.has(set))

  if family is :split(item, low, high) {
    counting_is_exact(low, set)
    counting_is_exact(high, set[min(set.size, 1)..])
    if low.has(set) { sets_are_in_order(low, set) }
    count_with_item(high.sets(), item, set)
  }
}

proof fn count_with_item(sets: [[u32]], item: u32, set: [u32]) {
  claim sets.map(each => [item] + each).count(each => each == set)
    == if set.size > 0 and set[0] == item { sets.count(each => each == set[1..]) } else { 0 }

  if sets.size > 0 { count_with_item(sets[..sets.size - 1], item, set) }
}

pub proof fn only_has_one(set: [u32], other: [u32]) {
  claim only(set).has(other) == (other == set)

  if set.size > 0 and other.size > 0 { only_has_one(set[1..], other[1..]) }
}

// A node is stored exactly when its family is.
pub proof fn node_is_stored(list: [Node], node: Node) {
  require is_well_formed(list), are_distinct(list), can_follow(list, list.size, node)
  claim is_stored(list, :split(node.item, family(list, node.low), family(list, node.high)))
    == any id in terminal_count..list.size { list[id] == node }

  wanted: Family = :split(node.item, family(list, node.low), family(list, node.high))
  prove every id in terminal_count..list.size {
    (family(list, id) == wanted) == (list[id] == node)
  } by {
    if family(list, id) == wanted {
      families_differ(list, list[id].low, node.low)
      families_differ(list, list[id].high, node.high)
    }
  }
}

// Says if the family can be put back together from its two halves on this item.
pub spec fn Family.is_divided_by(self, item: u32) -> Bool {
  item < @lacking(item).first_item()
    and item < @having(item).first_item()
    and self == joined(item, @lacking(item), @having(item))
}

// Each half of an operation's result is that of its operands' halves.
pub proof fn combining_divides(operation: Operation, a: Family, b: Family) {
  spec item = min(a.first_item(), b.first_item())

  require a.is_reduced(), b.is_reduced(), a is not :empty, b is not :empty, item < no_item

  claim combined(operation, a, b).is_divided_by(item)
  claim combined(operation, a, b).lacking(item)
    == combined(operation, a.lacking(item), b.lacking(item))
  claim combined(operation, a, b).having(item)
    == combined(operation, a.having(item), b.having(item))

  combining_is_reduced(operation, a.lacking(item), b.lacking(item))
}

pub proof fn only_has_tails(set: [u32], start: Int) {
  require 0 <= start <= set.size
  decreases start
  claim only(set).has_part(only(set[start..]))

  if start > 0 { only_has_tails(set[1..], start - 1) }
}
