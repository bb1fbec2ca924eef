// Says what a sweep does to ids. The live ones keep their order, and the gaps between them close.

part of reach

spec fn has_id(groups: [u64], id: Int) -> Bool {
  0 <= id < groups.size * group_size and has_bit(groups[id / group_size], id % group_size)
}

// How many of the ids before this one are in the groups.
spec fn count_before(groups: [u64], id: Int) -> Int {
  claim 0 <= result <= max(id, 0)

  if id <= 0 { 0 } else { count_before(groups, id - 1) + Int(has_id(groups, id - 1)) }
}

spec fn ones_below(bits: u64, lane: Int) -> Int {
  require 0 <= lane <= 64

  if lane == 64 { bits.count_ones() } else { (bits & ((u64(1) << lane) - 1)).count_ones() }
}

proof fn one_more_lane(bits: u64, lane: Int) {
  require 0 <= lane < 64
  claim ones_below(bits, lane + 1) == ones_below(bits, lane) + Int(has_bit(bits, lane)) by {
    cases lane
  }
}

proof fn count_in_group(groups: [u64], group: Int, lane: Int) {
  require 0 <= group < groups.size, 0 <= lane <= 64
  decreases lane
  claim count_before(groups, group * group_size + lane)
    == count_before(groups, group * group_size) + ones_below(groups[group], lane)

  if lane > 0 {
    count_in_group(groups, group, lane - 1)
    one_more_lane(groups[group], lane - 1)
  }
}

proof fn counts_rise(groups: [u64], a: Int, b: Int) {
  require a <= b
  decreases b - a
  claim count_before(groups, a) <= count_before(groups, b) <= count_before(groups, a) + b - a
  claim if a < b and has_id(groups, a) { count_before(groups, a) < count_before(groups, b) }
  claim if a >= groups.size * group_size { count_before(groups, a) == count_before(groups, b) }

  if a < b { counts_rise(groups, a, b - 1) }
}

// A sweep keeps the live ids in order, and gives no two of them the same new id.
pub proof fn Reached.keeps_order(self, a: Int, b: Int) {
  about @new_id(a), @new_id(b)

  require a <= b

  claim @new_id(a) <= @new_id(b) <= @new_id(a) + b - a
  claim if a < b and @is_live(a) { @new_id(a) < @new_id(b) }

  counts_rise(@groups, a, b)
}

pub proof fn Reached.fits(self, id: Int) {
  about @new_id(id)
  claim @new_id(id) + Int(@is_live(id)) <= @size

  if id < @groups.size * group_size {
    counts_rise(@groups, id, @groups.size * group_size)
  } else {
    counts_rise(@groups, @groups.size * group_size, id)
  }
}

// Ids that have no gap among them all move by the same distance.
pub proof fn Reached.moves_together(self, start: Int, end: Int) {
  require start <= end, every id in start..end { @is_live(id) }
  decreases end - start
  claim @new_id(end) == @new_id(start) + end - start

  if start < end { @moves_together(start, end - 1) }
}

pub proof fn Reached.skips_gaps(self, start: Int, end: Int) {
  require start <= end, every id in start..end { not @is_live(id) }
  decreases end - start
  claim @new_id(end) == @new_id(start)

  if start < end { @skips_gaps(start, end - 1) }
}

// Returns the live id that a sweep turns into this one. So the new ids have no gaps.
pub spec fn Reached.old_id(self, id: Int) -> Int {
  opaque

  claim if 0 <= id < @size { @is_live(result) and @new_id(result) == id }

  id_of_rank(@groups, id, @groups.size * group_size)
}

spec fn id_of_rank(groups: [u64], rank: Int, end: Int) -> Int {
  claim if 0 <= rank < count_before(groups, end) {
    has_id(groups, result) and count_before(groups, result) == rank
  }

  if end <= 0 or count_before(groups, end - 1) <= rank {
    end - 1
  } else {
    id_of_rank(groups, rank, end - 1)
  }
}
