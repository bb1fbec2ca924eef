// Counts the sets in a family exactly.

import big
import ./excerpt { Excerpt }
import ./families { family, node_is_split }
import ./nodes { Node, NodeId, NodeList, group_size, is_well_formed, take_lane, terminal_count }
import ./reach { Reached }

pub fn count(list: NodeList, root: NodeId) -> big.Nat {
  claim if is_well_formed(list.all()) and root < list.end() {
    result.value() == count_at(list.all(), root)
  }

  if root < terminal_count { return big.Nat.from_u64(u64(root == nodes.unit)) }

  var tally = match excerpt.search(list, root, :counting) {
    some(found) => tally_excerpt(found)
    none => tally_by_pass(list, root)
  }

  tally.finish()
}

pub spec fn count_at(list: [Node], id: Int) -> Int { family(list, id).count() }

// A count is the sum of the counts at these two earlier positions.
data Sum { low: u32, high: u32 }

// Works out the lowest 64-bit digit of each count as it's added, and then one more digit in each
// pass. So it needs the same memory for each count however large they are.
type Tally {
  // The terminals are first.
  digits: List<u64> = [0, 1],

  // These are only kept from the first count that has a second digit. Their positions start from 1
  // there, and 0 stands for all the earlier counts.
  sums: List<Sum> = [],
  carries: List<Bool> = [],
}
  claim @carries.size == @sums.size and @sums.size < @digits.size
  claim every at, sum in @sums { sum.low <= at and sum.high <= at }

// The count at this position.
spec fn Tally.value(self, at: Int) -> Int {
  opaque
  (@digits.get(at) else 0) + (1 << 64) * rest(@sums, @carries, at - (@digits.size - @sums.size - 1))
}

// What's above the last digit that's been worked out, for a position among the sums.
spec fn rest(sums: [Sum], carries: [Bool], at: Int) -> Int {
  opaque

  decreases at

  if at <= 0 or at > min(sums.size, carries.size) { return 0 }

  sum = sums[at - 1]
  rest(sums, carries, min(sum.low, at - 1))
    + rest(sums, carries, min(sum.high, at - 1))
    + Int(carries[at - 1])
}

proof fn no_rest_before_a_carry(sums: [Sum], carries: [Bool], at: Int) {
  require at <= carries.size, every i in 0..at { not carries[i] }
  decreases at
  claim rest(sums, carries, at) == 0

  if 0 < at <= sums.size {
    no_rest_before_a_carry(sums, carries, min(sums[at - 1].low, at - 1))
    no_rest_before_a_carry(sums, carries, min(sums[at - 1].high, at - 1))
  }
}

// The number that has these digits, the lowest first, and `top` above them.
spec fn number(limbs: [u64], top: Int) -> Int {
  if limbs.size == 0 { top } else { limbs[0] + (1 << 64) * number(limbs[1..], top) }
}

proof fn one_more_digit(limbs: [u64], digit: u64, top: Int) {
  claim number(limbs + [digit], top) == number(limbs, digit + (1 << 64) * top)
  claim number(limbs, 0) == big.limbs_value(limbs)

  if limbs.size > 0 { one_more_digit(limbs[1..], digit, top) }
}

fn Tally.new() -> Tally {
  claim result.digits.size == terminal_count and result.value(0) == 0 and result.value(1) == 1

  Tally {}
}

inline fn Tally.add(edit self, low: u32, high: u32) {
  claim @digits.size == old @digits.size + 1
  claim @value(old @digits.size) == (old self).value(low) + (old self).value(high)
  claim every at in 0..old @digits.size { @value(at) == (old self).value(at) }

  (digit, carry) = add_digits(@digits[low], @digits[high], false)
  if carry or not @sums.is_empty() {
    last_short = u32(@digits.size - @sums.size - 1)
    @sums.push(Sum { low: low.saturating_sub(last_short), high: high.saturating_sub(last_short) })
    @carries.push(carry)
  }

  @digits.push(digit)
}

// Returns the last count.
fn Tally.finish(edit self) -> big.Nat {
  spec whole = (old self).value(old @digits.size - 1)
  claim result.value() == whole

  var limbs: List<u64> = [@digits[@digits.size - 1]]

  // The counts before the first carry have no more digits.
  while @carries.find(true) is some(start) {
    invariant whole == number(limbs, rest(@sums, @carries, @sums.size))

    spec before = @carries
    prove every at in 0..start + 1 { rest(@sums, before, at) == 0 } by {
      no_rest_before_a_carry(@sums, before, at)
    }

    @digits[..start + 1].fill(0)
    for at in start..@sums.size {
      invariant every done in 0..at + 1 {
        rest(@sums, before, done) == @digits[done] + (1 << 64) * rest(@sums, @carries, done)
      }

      spec so_far = @carries
      (digit, carry) = add_digits(@digits[@sums[at].low], @digits[@sums[at].high], @carries[at])
      @digits[at + 1] = digit
      @carries[at] = carry
      prove every done in 0..at + 1 { rest(@sums, @carries, done) == rest(@sums, so_far, done) }
    }

    proof one_more_digit(limbs, @digits[@sums.size], rest(@sums, @carries, @sums.size))
    limbs.push(@digits[@sums.size])
  }

  proof one_more_digit(limbs, 0, 0)
  big.Nat.from_limbs(limbs)
}

fn add_digits(a: u64, b: u64, carry: Bool) -> (u64, Bool) {
  claim result.0 + (if result.1 { 1 << 64 } else { 0 }) == a + b + (if carry { 1 } else { 0 })

  partial = a +% b
  digit = partial +% u64(carry)
  (digit, (partial < a) | (digit < partial))
}

fn tally_excerpt(found: Excerpt) -> Tally {
  claim if found.is_sound() {
    result.value(result.digits.size - 1) == count_at(found.nodes, found.nodes.size - 1)
  }

  var tally = Tally.new()
  tally.digits.reserve(found.nodes.size)
  for id in terminal_count..found.nodes.size {
    invariant tally.digits.size == id
    invariant if found.is_sound() {
      every done in 0..id { tally.value(done) == count_at(found.nodes, done) }
    }

    tally.add(found.nodes[id].low, found.nodes[id].high)
  }

  tally
}

// Adds the nodes under `root` in the order of their ids. It reads them where they are, since an
// excerpt of a large diagram would take more time and memory than the count. And one that only adds
// an item to the sets of the node before it has the same count, so it shares that one's position.
simd fn tally_by_pass(list: NodeList, root: NodeId) -> Tally {
  spec all = list.all()
  spec is_ready = is_well_formed(all) and terminal_count <= root < all.size
  claim if is_ready { result.value(result.digits.size - 1) == count_at(all, root) }

  under = Reached.under(list, root)
  spec reached = under
  counted = under.without_adders(list)

  // So each node's count is at the position of the last counted one that isn't after it.
  prove if is_ready { shares_counts(all, reached, counted) }

  var tally = Tally.new()
  tally.digits.reserve(counted.size)
  proof if is_ready { counted.moves_together(0, 1) }

  for group in 0..counted.groups.size {
    invariant if is_ready {
      tally.has_counted(all, counted, max(group * group_size, terminal_count))
    }

    spec var next = max(group * group_size, terminal_count)
    var lanes = counted.lanes_from(group, terminal_count)
    while lanes != 0 {
      invariant max(group * group_size, terminal_count) <= next <= (group + 1) * group_size
      invariant every id in group * group_size..(group + 1) * group_size {
        has_bit(lanes, id - group * group_size) == (id >= next and counted.is_live(id))
      }

      invariant if is_ready { tally.has_counted(all, counted, next) }

      id = take_lane(group, edit lanes)
      node = list.at(id)
      proof if is_ready {
        counted.skips_gaps(next, id)
        node_is_split(all, id)
        position_has_count(all, reached, counted, node.low)
        position_has_count(all, reached, counted, node.high)
      }

      tally.add(counted.rank(node.low + 1) - 1, counted.rank(node.high + 1) - 1)
      spec next = id + 1
    }

    proof counted.skips_gaps(next, (group + 1) * group_size)
  }

  proof if is_ready {
    prove every id in root + 1..counted.groups.size * group_size { not counted.is_live(id) }
    position_has_count(all, reached, counted, root)
  }

  tally
}

// The tally has the count of each counted node before `end`, in order.
spec fn Tally.has_counted(self, list: [Node], counted: Reached, end: Int) -> Bool {
  @digits.size == counted.new_id(end)
    and every at in 0..@digits.size { @value(at) == count_at(list, counted.old_id(at)) }
}

// Each reached node is counted, unless it only adds an item to the sets of the node before it.
spec fn shares_counts(list: [Node], reached: Reached, counted: Reached) -> Bool {
  is_well_formed(list) and reached.is_closed(list) and every id in 0..list.size {
    if reached.is_live(id) and not counted.is_live(id) { nodes.only_adds(list, id) }
  }
}

proof fn position_has_count(list: [Node], reached: Reached, counted: Reached, id: Int) {
  require shares_counts(list, reached, counted), reached.is_live(id)
  decreases id
  claim counted.new_id(id + 1) > 0
  claim count_at(list, counted.old_id(counted.new_id(id + 1) - 1)) == count_at(list, id)

  if counted.is_live(id) {
    counted.moves_together(id, id + 1)
  } else {
    position_has_count(list, reached, counted, id - 1)
  }
}
