// Says what family a list of sets stands for, and how that's put together from the list's spans.
// It's all for proofs.

part of spans

// The family that has just these sets, as a loop of unions would make it.
pub spec fn listed(sets: [[u32]]) -> Family {
  last = sets.last() else return :empty
  combined(:union, listed(sets[..sets.size - 1]), only(last))
}

// Its items are in order, none repeats, and a List could hold them.
pub spec fn is_set(set: [u32]) -> Bool {
  set.size <= Size.max_items() and every at, item in set {
    item < no_item and every earlier in 0..at { set[earlier] < item }
  }
}

// Where the sets just before `end` that have this item next begin.
spec fn first_with_item(sets: [[u32]], start: Int, end: Int, depth: Int, item: u32) -> Int {
  decreases end
  claim if 0 <= start <= end <= sets.size {
    start <= result <= end
      and (every at in result..end { item_after(sets[at], depth) == item })
      and (result == start or item_after(sets[result - 1], depth) != item)
  }

  if 0 <= start < end <= sets.size and item_after(sets[end - 1], depth) == item {
    first_with_item(sets, start, end - 1, depth, item)
  } else {
    end
  }
}

spec fn ending(set: [u32], depth: Int) -> Family {
  if set.size == depth { :unit } else { :empty }
}

// The sets of `below`, and what's left of a span's sets that haven't ended.
spec fn stacked(sets: [[u32]], start: Int, end: Int, depth: Int, below: Family) -> Family {
  opaque

  decreases (end, (if 0 < end <= sets.size { sets[end - 1].size } else { 0 }) - depth)

  if not (0 <= start < end <= sets.size and 0 <= depth < sets[end - 1].size) { return below }

  item = sets[end - 1][depth]
  middle = first_with_item(sets, start, end - 1, depth, item)
  having = stacked(sets, middle, end, depth + 1, ending(sets[middle], depth + 1))
  stacked(sets, start, middle, depth, :split(item, below, having))
}

pub spec fn Span.onto(self, sets: [[u32]], below: Family) -> Family {
  stacked(sets, @start, @end, @depth, below)
}

// The family of what's left of the span's sets.
pub spec fn Span.rests(self, sets: [[u32]]) -> Family {
  @onto(sets, if @start < @end <= sets.size { ending(sets[@start], @depth) } else { :empty })
}

proof fn stacking_keeps(sets: [[u32]], start: Int, end: Int, depth: Int, below: Family) {
  decreases end
  claim stacked(sets, start, end, depth, below).has_part(below)

  if 0 <= start < end <= sets.size and 0 <= depth < sets[end - 1].size {
    item = sets[end - 1][depth]
    middle = first_with_item(sets, start, end - 1, depth, item)
    having = stacked(sets, middle, end, depth + 1, ending(sets[middle], depth + 1))
    stacking_keeps(sets, start, middle, depth, :split(item, below, having))
    stacked(sets, start, end, depth, below).has_parts_of(:split(item, below, having), below)
  }
}

pub proof fn Span.keeps(self, sets: [[u32]], below: Family) {
  claim @onto(sets, below).has_part(below)
  claim if @start == @end { @onto(sets, below) == below }

  stacking_keeps(sets, @start, @end, @depth, below)
}

pub proof fn Span.is_in_order(self, sets: [[u32]]) {
  require are_sorted(sets), @is_in(sets)
  claim @is_rising(sets)
}

pub proof fn Span.has_one_rest(self, sets: [[u32]]) {
  require @end == @start + 1, @is_in(sets)
  decreases sets[@start].size - @depth
  claim @rests(sets) == only(sets[@start][@depth..])

  set = sets[@start]
  if @depth < set.size { Span { ..self, depth: @depth + 1 }.has_one_rest(sets) }
}

// One of the span's sets ends with just these items.
spec fn Span.has_rest(self, sets: [[u32]], rest: [u32]) -> Bool {
  any at in @start..@end {
    at < sets.size and @depth <= sets[at].size and sets[at][@depth..] == rest
  }
}

// Its sets' next items, if they have any, are between these two.
spec fn Span.is_between(self, sets: [[u32]], floor: Int, ceiling: Int) -> Bool {
  floor < ceiling and @end <= sets.size and every at in @start..@end {
    sets[at].size == @depth or floor < item_after(sets[at], @depth) < ceiling
  }
}

proof fn Span.stacks_exactly(self, sets: [[u32]], below: Family, floor: Int, rest: [u32]) {
  spec whole = @onto(sets, below)

  require are_sorted(sets), @is_in(sets), every set in sets { is_set(set) }
  require below.is_reduced(), @is_between(sets, floor, below.first_item())
  decreases (@end, (if @end > 0 { sets[@end - 1].size } else { 0 }) - @depth)

  claim whole.is_reduced() and floor < whole.first_item()
  claim whole.has(rest) == (below.has(rest) or (rest.size > 0 and @has_rest(sets, rest)))
  claim (whole is :empty) == (below is :empty and (@start == @end or sets[@end - 1].size == @depth))

  @is_in_order(sets)
  if @start < @end and @depth < sets[@end - 1].size {
    item = sets[@end - 1][@depth]
    middle = first_with_item(sets, @start, @end - 1, @depth, item)
    lacking = Span { ..self, end: middle }
    having = Span { start: middle, end: @end, depth: @depth + 1 }
    having.is_in_order(sets)
    after = rest[min(rest.size, 1)..]
    having.stacks_exactly(sets, ending(sets[middle], @depth + 1), item, after)

    // The split has the sets with the item, and the smaller items go on top of it.
    prove having.rests(sets).has(after) == having.has_rest(sets, after)
    lacking.stacks_exactly(sets, :split(item, below, having.rests(sets)), floor, rest)
    if below.has(rest) { families.sets_are_in_order(below, rest) }
  }
}

pub proof fn only_is_reduced(set: [u32]) {
  require is_set(set)
  claim only(set).is_reduced()

  if set.size > 0 { only_is_reduced(set[1..]) }
}

pub proof fn listing_is_exact(sets: [[u32]], wanted: [u32]) {
  require every set in sets { is_set(set) }
  claim listed(sets).is_reduced() and listed(sets).has(wanted) == any set in sets { set == wanted }

  if sets.last() is some(last) {
    earlier = sets[..sets.size - 1]
    listing_is_exact(earlier, wanted)
    only_is_reduced(last)
    families.only_has_one(last, wanted)
    families.combining_is_reduced(:union, listed(earlier), only(last))
    families.combining_is_exact(:union, listed(earlier), only(last), wanted)
  }
}

// The span of a whole sorted list stands for the same family as any list of those sets.
pub proof fn Span.has_all(self, sets: [[u32]], given: [[u32]]) {
  require @start == 0, @end == sets.size, @depth == 0
  require are_sorted(sets), have_same_sets(sets, given), every set in given { is_set(set) }
  claim @rests(sets) == listed(given)

  witness = families.distinguishing_set(@rests(sets), listed(given))
  below: Family = if sets.size > 0 { ending(sets[0], 0) } else { :empty }
  @stacks_exactly(sets, below, -1, witness)
  listing_is_exact(given, witness)
  if @rests(sets) != listed(given) { families.sets_differ(@rests(sets), listed(given)) }
}

pub proof fn listing_keeps_ends(sets: [[u32]], end: Int) {
  require every set in sets {
    every item in set { item < end }
  }

  claim listed(sets).ends_before(end)

  if sets.last() is some(last) {
    listing_keeps_ends(sets[..sets.size - 1], end)
    only_ends_before(last, end)
    families.combining_keeps_ends(:union, listed(sets[..sets.size - 1]), only(last), end)
  }
}

pub proof fn only_ends_before(set: [u32], end: Int) {
  require every item in set { item < end }
  claim only(set).ends_before(end)

  if set.size > 0 { only_ends_before(set[1..], end) }
}
