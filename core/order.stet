// Says what dictionary order is, and where each of a family's sets comes in it.
//
// A split's sets come in three parts: the empty set if it has that, then those with its item, and
// then the other sets of its first family.

part of families

// At the first place where they differ, the first set has ended, or else has the smaller item.
pub spec fn comes_before(a: [u32], b: [u32]) -> Bool {
  b.size > 0 and (a.size == 0 or a[0] < b[0] or (a[0] == b[0] and comes_before(a[1..], b[1..])))
}

// No set comes before an earlier one, though it may repeat.
pub spec fn are_sorted(sets: [[u32]]) -> Bool {
  opaque
  every later in 0..sets.size {
    every earlier in 0..later { not comes_before(sets[later], sets[earlier]) }
  }
}

pub spec fn have_same_sets(a: [[u32]], b: [[u32]]) -> Bool {
  (every set in a { b.has(set) }) and every set in b { a.has(set) }
}

// Both sets have at least this many items, and those are the same.
pub spec fn begin_alike(a: [u32], b: [u32], depth: Int) -> Bool {
  0 <= depth <= min(a.size, b.size) and every at in 0..depth { a[at] == b[at] }
}

// The set's item after its first `depth`, or -1 if it has ended.
pub spec fn item_after(set: [u32], depth: Int) -> Int {
  if 0 <= depth < set.size { Int(set[depth]) } else { -1 }
}

// Sets that begin alike are ordered by their next items, unless they have the same one.
pub proof fn next_items_decide(a: [u32], b: [u32], depth: Int) {
  require begin_alike(a, b, depth)
  decreases depth
  claim if item_after(a, depth) != item_after(b, depth) or a.size == depth {
    comes_before(a, b) == (item_after(a, depth) < item_after(b, depth))
  }

  if depth > 0 { next_items_decide(a[1..], b[1..], depth - 1) }
}

// How many of the family's sets come before this one.
pub spec fn Family.position(self, set: [u32]) -> Int {
  @sets().count(other => comes_before(other, set))
}

pub spec fn Family.has_empty_set(self) -> Bool {
  match self {
    :empty => false
    :unit => true
    :split(_, low, _) => low.has_empty_set()
  }
}

pub spec fn Family.nonempty_count(self) -> Int {
  claim result >= 0 and result + Int(@has_empty_set()) == @count()

  if self is :split(_, low, high) { low.nonempty_count() + high.count() } else { 0 }
}

pub spec fn capped(count: Int, cap: Int?) -> Int {
  if cap is some(most) { min(count, max(most, 0)) } else { count }
}

// How many sets it has that aren't empty, but counting no more than the cap for each first item.
pub spec fn Family.weight(self, cap: Int?) -> Int {
  claim 0 <= result <= @nonempty_count() and capped(result, cap) == capped(@nonempty_count(), cap)

  :split(_, low, high) = self else return 0
  low.weight(cap) + capped(high.weight(cap) + Int(high.has_empty_set()), cap)
}

// How many of the family's sets come after this one, which it has to have.
pub spec fn Family.count_after(self, set: [u32]) -> Int {
  claim result >= 0

  :split(item, low, high) = self else return 0
  if set.size == 0 { return @nonempty_count() }
  if set[0] == item {
    high.count_after(set[1..]) + low.nonempty_count()
  } else {
    low.count_after(set)
  }
}

// Says if leaving out some first items gives this family.
pub spec fn Family.leads_to(self, later: Family) -> Bool {
  self == later or (self is :split(_, low, _) and low.leads_to(later))
}

pub proof fn Family.leads_further(self, middle: Family, later: Family) {
  require @leads_to(middle), middle.leads_to(later)
  claim @leads_to(later)
}

// Leaving out first items takes as much weight as it takes sets, until that reaches the cap.
pub proof fn Family.loses_weight(self, later: Family, cap: Int?) {
  spec lost = @weight(cap) - later.weight(cap)

  require @leads_to(later)

  claim 0 <= lost and capped(lost, cap) == capped(@nonempty_count() - later.nonempty_count(), cap)

  if self != later and self is :split(_, low, _) { low.loses_weight(later, cap) }
}

pub proof fn Family.starts_with_empty_set(self, set: [u32]) {
  require set.size == 0
  claim @has(set) == @has_empty_set() and @count_after(set) == @nonempty_count()
}

// Leaving out first items changes nothing about the sets that start with a later one.
pub proof fn Family.keeps_later_sets(self, later: Family, set: [u32]) {
  require @is_reduced(), @leads_to(later), set.size > 0, set[0] >= later.first_item()
  claim @first_item() <= later.first_item()
  claim @has(set) == later.has(set) and @count_after(set) == later.count_after(set)

  if self != later and self is :split(_, low, _) { low.keeps_later_sets(later, set) }
}

proof fn positions_with_item(sets: [[u32]], item: u32, set: [u32]) {
  claim sets.map(each => [item] + each).count(each => comes_before(each, set))
    == if set.size == 0 or set[0] < item {
      0
    } else if set[0] == item {
      sets.count(each => comes_before(each, set[1..]))
    } else {
      sets.size
    }

  if sets.size > 0 { positions_with_item(sets[..sets.size - 1], item, set) }
}

// Only the empty set comes before a set that starts below all of a family's items.
proof fn Family.follows_earlier_set(self, set: [u32]) {
  require @is_reduced(), set.size == 0 or set[0] < @first_item()
  claim @position(set) == Int(set.size > 0 and @has_empty_set())

  if self is :split(item, low, high) {
    low.follows_earlier_set(set)
    positions_with_item(high.sets(), item, set)
  }
}

// Each of a family's other sets is either before this one or after it.
pub proof fn Family.counts_around(self, set: [u32]) {
  require @is_reduced(), @has(set)
  claim @position(set) + 1 + @count_after(set) == @count()

  if set.size > 0 and self is :split(item, low, high) {
    positions_with_item(high.sets(), item, set)
    if set[0] == item {
      high.counts_around(set[1..])
      low.follows_earlier_set(set)
    } else {
      low.counts_around(set)
      sets_are_in_order(low, set)
      counting_is_exact(high, set)
    }
  }
}

// Of two different sets, exactly one comes before the other.
pub proof fn order_is_total(a: [u32], b: [u32]) {
  claim Int(comes_before(a, b)) + Int(comes_before(b, a)) + Int(a == b) == 1

  if a.size > 0 and b.size > 0 { order_is_total(a[1..], b[1..]) }
}

proof fn order_is_transitive(a: [u32], b: [u32], c: [u32]) {
  claim if comes_before(a, b) and comes_before(b, c) { comes_before(a, c) }

  if a.size > 0 and b.size > 0 and c.size > 0 { order_is_transitive(a[1..], b[1..], c[1..]) }
}

// The sets before a later one include the earlier one, and all that are before that.
pub proof fn positions_rise(sets: [[u32]], a: [u32], b: [u32]) {
  require comes_before(a, b)
  claim sets.count(each => comes_before(each, a)) + sets.count(each => each == a)
    <= sets.count(each => comes_before(each, b))

  if sets.size > 0 {
    positions_rise(sets[..sets.size - 1], a, b)
    order_is_transitive(sets[sets.size - 1], a, b)
  }
}
