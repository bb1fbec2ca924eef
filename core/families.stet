// Says what a diagram means. Apart from Operation, all of this is for proofs, and none of it runs.
//
// A set is the list of its items in increasing order. A Family is a diagram with nothing shared and
// no ids, so a sweep has to leave it exactly as it was.

import ./nodes { Node, can_follow, is_well_formed, no_item, terminal_count }

part laws, choosing, checking, order

// A split has the sets of its first family, and those of its second with the item added.
pub spec type Family = empty | unit | split(u32, Family, Family)

pub spec fn Family.has(self, set: [u32]) -> Bool {
  match self {
    :empty => false
    :unit => set.size == 0
    :split(item, low, high) => if set.size > 0 and set[0] == item {
      high.has(set[1..])
    } else {
      low.has(set)
    }
  }
}

// Lists the family's sets.
pub spec fn Family.sets(self) -> [[u32]] {
  match self {
    :empty => []
    :unit => [[]]
    :split(item, low, high) => low.sets() + high.sets().map(set => [item] + set)
  }
}

pub spec fn Family.count(self) -> Int {
  claim result >= 0

  match self {
    :empty => 0
    :unit => 1
    :split(_, low, high) => low.count() + high.count()
  }
}

pub spec fn Family.first_item(self) -> u32 {
  if self is :split(item, _, _) { item } else { no_item }
}

// Its items are in order, and it only splits on one that some set has.
pub spec fn Family.is_reduced(self) -> Bool {
  :split(item, low, high) = self else return true
  item < low.first_item()
    and item < high.first_item()
    and high is not :empty
    and low.is_reduced()
    and high.is_reduced()
}

pub spec fn joined(item: u32, low: Family, high: Family) -> Family {
  if high is :empty { low } else { :split(item, low, high) }
}

// The sets that lack an item, which mustn't be after the family's first.
pub spec fn Family.lacking(self, item: u32) -> Family {
  if self is :split(first, low, _) and first == item { low } else { self }
}

// What's left of the sets that have that item.
pub spec fn Family.having(self, item: u32) -> Family {
  if self is :split(first, _, high) and first == item { high } else { :empty }
}

spec fn Family.depth(self) -> Int {
  claim result >= 0

  if self is :split(_, low, high) { 1 + max(low.depth(), high.depth()) } else { 0 }
}

pub type Operation = union | intersection | difference

// Says if the result has a set, given which of the operands do.
pub spec fn Operation.keeps(self, is_in_first: Bool, is_in_second: Bool) -> Bool {
  match self {
    :union => is_in_first or is_in_second
    :intersection => is_in_first and is_in_second
    :difference => is_in_first and not is_in_second
  }
}

// The operation's result, by the textbook's recursion.
pub spec fn combined(operation: Operation, a: Family, b: Family) -> Family {
  opaque

  decreases a.depth() + b.depth()

  if a is :empty or b is :empty {
    return match operation {
      :union => if a is :empty { b } else { a }
      :intersection => :empty
      :difference => a
    }
  }

  item = min(a.first_item(), b.first_item())
  if item == no_item {
    return if operation is :difference { :empty } else { :unit }
  }

  low = combined(operation, a.lacking(item), b.lacking(item))
  joined(item, low, combined(operation, a.having(item), b.having(item)))
}

// The family that a node stands for.
pub spec fn family(list: [Node], id: Int) -> Family {
  opaque

  decreases id
  claim (result is :empty) == (id <= 0)
  claim (result is :unit) == (id == 1)

  if id < terminal_count {
    return if id == 1 { :unit } else { :empty }
  }

  node = list.get(id) else Node { item: no_item, low: 0, high: 0 }
  :split(node.item, family(list, min(node.low, id - 1)), family(list, min(node.high, id - 1)))
}

pub spec fn is_stored(list: [Node], wanted: Family) -> Bool {
  any id in 0..list.size { family(list, id) == wanted }
}

// The family that has just this set.
pub spec fn only(set: [u32]) -> Family {
  if set.size == 0 { :unit } else { :split(set[0], :empty, only(set[1..])) }
}

// No node is stored twice.
pub spec fn are_distinct(list: [Node]) -> Bool {
  opaque

  every b in terminal_count..list.size {
    every a in terminal_count..b { list[a] != list[b] }
  }
}

// The list has only grown, so each of its old ids stands for the same family.
pub spec fn extends(after: [Node], before: [Node]) -> Bool {
  before.size <= after.size and every id in 0..before.size { after[id] == before[id] }
}
