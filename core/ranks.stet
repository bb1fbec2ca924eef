// Says what a sweep does to ids. The live ones keep their order, and the gaps between them close.

part of reach

spec fn has_id(groups: [u64], id: Int) -> Bool {
  0 <= id < groups.size * group_size and has_bit(groups[id / group_size], id % group_size)
}

// How many of the ids before this one are in the groups.
spec fn count_before(groups: [u64], id: Int) -> Int {
  claim 0 <= result <= max(id, 0)

  if id <= 0 { 0 } else { count_before(groups, id - 1) + Int(has_id(groups, id - 1)) }
}

spec fn ones_below(bits: u64, lane: Int) -> Int {
  require 0 <= lane <= 64

  if lane == 64 { bits.count_ones() } else { (bits & ((u64(1) << lane) - 1)).count_ones() }
}

proof fn one_more_lane(bits: u64, lane: Int) {
  require 0 <= lane < 64
  claim ones_below(bits, lane + 1) == ones_below(bits, lane) + Int(has_bit(bits, lane))
}

proof fn count_in_group(groups: [u64], group: Int, lane: Int) {
  require 0 <= group < groups.size, 0 <= lane <= 64
  decreases lane
  claim count_before(groups, group * group_size + lane)
    == count_before(groups, group * group_size) + ones_below(groups[group], lane)

  if lane > 0 {
    count_in_group(groups, group, lane - 1)
    one_more_lane(groups[group], lane - 1)
  }
}

proof fn counts_rise(groups: [u64], a: Int, b: Int) {
  require a <= b
  decreases b - a
  claim count_before(groups, a) <= count_before(groups, b) <= count_before(groups, a) + b - a
  claim if a < b and has_id(groups, a) { count_before(groups, a) < count_before(groups, b) }
  claim if a >= groups.size * group_size { count_before(groups, a) == count_before(groups, b) }

  if a < b { counts_rise(groups, a, b - 1) }
}

// A sweep keeps the live ids in order, and gives no two of them the same new id.
pub proof fn Reached.keeps_order(self, a: Int, b: Int) {
  about @new_id(a), @new_id(b)

  require a <= b

  claim @new_id(a) <= @new_id(b) <= @new_id(a) + b - a
  claim if a < b and @is_live(a) { @new_id(a) < @new_id(b) }

  counts_rise(@groups, a, b)
}

pub proof fn Reached.fits(self, id: Int) {
  about @new_id(id)
  claim @new_id(id) + Int(@is_live(id)) <= @size
  claim if id >= @groups.size * group_size { @new_id(id) == @size }

  if id < @groups.size * group_size { counts_rise(@groups, id, @groups.size * group_size) }
}

// Ids that have no gap among them all move by the same distance.
pub proof fn Reached.moves_together(self, start: Int, end: Int) {
  require start <= end, every id in start..end { @is_live(id) }
  decreases end - start
  claim @new_id(end) == @new_id(start) + end - start

  if start < end { @moves_together(start, end - 1) }
}

pub proof fn Reached.skips_gaps(self, start: Int, end: Int) {
  require start <= end, every id in start..end { not @is_live(id) }
  decreases end - start
  claim @new_id(end) == @new_id(start)

  if start < end { @skips_gaps(start, end - 1) }
}

// Returns the live id that a sweep turns into this one. So the new ids have no gaps.
pub spec fn Reached.old_id(self, id: Int) -> Int {
  opaque

  claim if 0 <= id < @size { @is_live(result) and @new_id(result) == id }

  id_of_rank(@groups, id, @groups.size * group_size)
}

spec fn id_of_rank(groups: [u64], rank: Int, end: Int) -> Int {
  claim if 0 <= rank < count_before(groups, end) {
    has_id(groups, result) and count_before(groups, result) == rank
  }

  if end <= 0 or count_before(groups, end - 1) <= rank {
    end - 1
  } else {
    id_of_rank(groups, rank, end - 1)
  }
}

// A sweep leaves each live node standing for the same family.
pub proof fn Reached.keeps_family(self, before: [Node], after: [Node], id: Int) {
  require is_well_formed(before), @is_closed(before), @moves(before, after), @is_live(id)
  decreases id
  claim family(after, @new_id(id)) == family(before, id)

  if id >= terminal_count {
    @keeps_family(before, after, before[id].low)
    @keeps_family(before, after, before[id].high)
  }
}

pub proof fn Reached.keeps_form(self, before: [Node], after: [Node]) {
  require is_well_formed(before), @is_closed(before), @moves(before, after)
  claim is_well_formed(after) and after.size <= before.size
  claim if are_distinct(before) { are_distinct(after) }

  @moves_together(0, 1)
  @moves_together(0, terminal_count)
  prove @size <= before.size by { prove @old_id(@size - 1) < before.size }
  prove every id in terminal_count..after.size { nodes.can_follow(after, id, after[id]) } by {
    source = @old_id(id)
    prove terminal_count <= source < before.size
    prove @renumbers(before[source], after[id])
    @keeps_order(before[source].low, source)
    @keeps_order(before[source].high, source)
    @keeps_order(1, before[source].high)
  }

  prove every b in terminal_count..after.size {
    every a in terminal_count..b {
      if are_distinct(before) { after[a] != after[b] }
    }
  } by {
    prove terminal_count <= @old_id(a) < @old_id(b) < before.size
    prove before[@old_id(a)] != before[@old_id(b)] by { unfold are_distinct(before) }
    prove @renumbers(before[@old_id(a)], after[a]) and @renumbers(before[@old_id(b)], after[b])
  }
}

pub proof fn Reached.has_lanes(self, group: Int) {
  require 0 <= group < @groups.size
  claim every id in group * group_size..(group + 1) * group_size {
    @is_live(id) == has_bit(@groups[group], id - group * group_size)
  }
}

// Says if the family is a terminal's, or a part of one of these.
pub spec fn is_part_of_any(piece: Family, wholes: [Family]) -> Bool {
  piece is not :split(_, _, _) or any whole in wholes { whole.has_part(piece) }
}

// Each node under a root stands for a part of that root's family.
pub proof fn under_is_part(list: [Node], roots: [NodeId], id: Int) {
  require is_well_formed(list), is_under(list, roots, id), id >= terminal_count
  decreases list.size - id
  claim any root in roots { family(list, root).has_part(family(list, id)) }

  prove every parent in id + 1..list.size {
    if has_child(list[parent], id) and is_under(list, roots, parent) {
      any root in roots { family(list, root).has_part(family(list, id)) }
    }
  } by {
    under_is_part(list, roots, parent)
    prove every root in roots {
      if family(list, root).has_part(family(list, parent)) {
        family(list, root).has_part(family(list, id))
      }
    } by {
      family(list, root).has_parts_of(family(list, parent), family(list, id))
    }
  }
}

// And the node for each part of a live node's family is live.
pub proof fn Reached.has_parts(self, list: [Node], root: Int, id: Int) {
  require is_well_formed(list),
    are_distinct(list),
    @is_closed(list),
    @is_live(root),
    0 <= id < list.size
  require family(list, root).has_part(family(list, id))
  decreases root
  claim @is_live(id)

  if family(list, root) == family(list, id) {
    families.families_differ(list, root, id)
  } else if family(list, list[root].low).has_part(family(list, id)) {
    @has_parts(list, list[root].low, id)
  } else {
    @has_parts(list, list[root].high, id)
  }
}

// `size` is the number of live nodes.
pub proof fn Reached.counts_live(self, list: [Node]) {
  require @is_closed(list)
  claim @size == @new_id(list.size) and @size >= terminal_count
  claim every id in 0..list.size { @is_live(id) or @size < list.size } by {
    @skips_gaps(id, id + 1)
  }

  @moves_together(0, terminal_count)
  @skips_gaps(list.size, max(list.size, @groups.size * group_size))
}
