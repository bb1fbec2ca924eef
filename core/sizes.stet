// Counts a family's sets by their size.

import big
import ./excerpt { Excerpt }
import ./families { Family, family, node_is_split }
import ./nodes { Node, NodeId, terminal_count }

// How many of a family's sets have this many items.
pub data SizeCount { size: Size, count: big.Nat }

pub fn count_by_size(excerpt: Excerpt) -> List<SizeCount> {
  claim if excerpt.is_sound() { describe(result, excerpt.whole()) }

  list = excerpt.nodes

  // A node's counts can be large, so they're dropped once its parents have theirs. Going up one
  // item at a time keeps few at once, whatever order the nodes were made in.
  var order = List.filled_by(list.size - terminal_count, at => NodeId(at + terminal_count))
  order.sort_by_int(id => -Int(list[id].item))
  var parents_left = List.filled(list.size, 0)
  for id in order {
    parents_left[list[id].low] += 1
    parents_left[list[id].high] += 1
  }

  var known = List<List<SizeCount>?>.filled(list.size, none)
  known[nodes.empty] = []
  known[nodes.unit] = [SizeCount { size: 0, count: big.Nat.from_u64(1) }]
  for id in order {
    invariant if excerpt.is_sound() { are_counts_right(known, list) }

    node = list[id]
    lacking = known[node.low] else panic("a child has a later item")
    having = known[node.high] else panic("a child has a later item")
    counts = merged(lacking, having)
    proof if excerpt.is_sound() {
      prove id >= terminal_count
      node_is_split(list, id)
      prove every size: Int { total(counts, size) == count_of_size(family(list, id), size) } by {
        prove total(lacking, size) == count_of_size(family(list, node.low), size)
        prove total(having, size - 1) == count_of_size(family(list, node.high), size - 1)
      }
    }

    known[id] = counts
    for child in [node.low, node.high] {
      invariant if excerpt.is_sound() { are_counts_right(known, list) }

      parents_left[child] -= 1
      if parents_left[child] == 0 { known[child] = none }
    }
  }

  known[excerpt.root].take() else panic("the root has no parent")
}

// Returns a node's counts, from those of its children. The sets of `having` gain an item.
fn merged(lacking: [SizeCount], having: [SizeCount]) -> List<SizeCount> {
  claim if are_tidy(lacking) and are_tidy(having) { are_tidy(result) }
  claim every size: Int {
    total(result, size) == total(lacking, size) + total(having, size - 1)
  }

  var counts = List<SizeCount>(), low = 0, high = 0
  counts.reserve(max(lacking.size, having.size) + 1)
  while low < lacking.size or high < having.size {
    invariant 0 <= low <= lacking.size and 0 <= high <= having.size
    invariant every size: Int {
      total(counts, size) == total(lacking[..low], size) + total(having[..high], size - 1)
    }

    invariant if are_tidy(lacking) and are_tidy(having) {
      are_tidy(counts) and every done in counts {
        (low == lacking.size or done.size < lacking[low].size)
          and (high == having.size or done.size <= having[high].size)
      }
    }

    if high == having.size or (low < lacking.size and lacking[low].size <= having[high].size) {
      counts.push(lacking[low])
      low += 1
    } else if low == lacking.size or lacking[low].size > having[high].size + 1 {
      counts.push(SizeCount { size: having[high].size + 1, count: having[high].count })
      high += 1
    } else {
      counts.push(SizeCount { ..lacking[low], count: lacking[low].count.add(having[high].count) })
      low += 1
      high += 1
    }
  }

  counts
}

// The sizes are in increasing order, and each has a set.
pub spec fn are_tidy(counts: [SizeCount]) -> Bool {
  every at, each in counts {
    each.count.value() > 0 and every earlier in 0..at { counts[earlier].size < each.size }
  }
}

// The count that's listed for a size, or 0 if there's none.
spec fn total(counts: [SizeCount], size: Int) -> Int {
  claim size >= 0 or result == 0

  counts.sum(each => if each.size == size { each.count.value() } else { 0 })
}

pub spec fn describe(counts: [SizeCount], described: Family) -> Bool {
  are_tidy(counts) and every size: Int { total(counts, size) == count_of_size(described, size) }
}

// The counts that are known are those of their nodes.
spec fn are_counts_right(known: [List<SizeCount>?], list: [Node]) -> Bool {
  every id, slot in known {
    if slot is some(counts) { describe(counts, family(list, id)) }
  }
}

spec fn count_of_size(counted: Family, size: Int) -> Int {
  claim size >= 0 or result == 0

  match counted {
    :empty => 0
    :unit => Int(size == 0)
    :split(_, low, high) => count_of_size(low, size) + count_of_size(high, size - 1)
  }
}

proof fn sizes_are_counted(counted: Family, size: Int) {
  claim count_of_size(counted, size) == counted.sets().count(set => set.size == size)

  if counted is :split(item, low, high) {
    sizes_are_counted(low, size)
    sizes_are_counted(high, size - 1)
  }
}

// Each size that the family's sets have is listed, with the number of those sets.
pub proof fn counts_are_exact(counts: [SizeCount], described: Family, size: Int) {
  spec wanted = described.sets().count(set => set.size == size)

  require describe(counts, described)

  claim every each in counts {
    if each.size == size { each.count.value() == wanted }
  }

  claim wanted == 0 or any each in counts { each.size == size }

  sizes_are_counted(described, size)
}
