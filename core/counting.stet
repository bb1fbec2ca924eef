// Counts the sets in a family exactly.

import big
import ./nodes { NodeId, NodeList, terminal_count }
import ./reach { Marks, Reached, Settled }

// A pass down the list covers about this many ids in the time that a search takes for one node.
const ids_per_searched_node = 1024

pub fn count(list: NodeList, root: NodeId) -> big.Nat {
  if root < terminal_count { return big.Nat.from_u64(u64(root == nodes.unit)) }

  var tally = search(list, root, root / ids_per_searched_node) else scan(list, root)
  tally.finish()
}

// A count is the sum of the counts at these two earlier positions.
data Sum { low: u32, high: u32 }

// Works out the lowest 64-bit digit of each count as it's added, and then one more digit in each
// pass. So it needs the same memory for each count however large they are.
type Tally {
  // The terminals are first.
  digits: List<u64> = [0, 1],

  // These are only kept from the first count that has a second digit. Their positions start from 1
  // there, and 0 stands for all the earlier counts.
  sums: List<Sum> = [],
  carries: List<Bool> = [],
}

inline fn Tally.add(edit self, low: u32, high: u32) {
  (digit, carry) = add_digits(@digits[low], @digits[high], false)
  if carry or not @sums.is_empty() {
    last_short = u32(@digits.size - @sums.size - 1)
    @sums.push(Sum { low: low.saturating_sub(last_short), high: high.saturating_sub(last_short) })
    @carries.push(carry)
  }

  @digits.push(digit)
}

// Returns the last count.
fn Tally.finish(edit self) -> big.Nat {
  var limbs: List<u64> = [@digits[@digits.size - 1]]

  // The counts before the first carry have no more digits.
  while @carries.find(true) is some(start) {
    @digits[..start + 1].fill(0)
    for at in start..@sums.size {
      (digit, carry) = add_digits(@digits[@sums[at].low], @digits[@sums[at].high], @carries[at])
      @digits[at + 1] = digit
      @carries[at] = carry
    }

    limbs.push(@digits[@sums.size])
  }

  big.Nat.from_limbs(limbs)
}

fn add_digits(a: u64, b: u64, carry: Bool) -> (u64, Bool) {
  claim result.0 + (if result.1 { 1 << 64 } else { 0 }) == a + b + (if carry { 1 } else { 0 })

  partial = a +% b
  digit = partial +% u64(carry)
  (digit, (partial < a) | (digit < partial))
}

// Adds the nodes under `root` in the order of their ids. One that only adds an item to the sets of
// the node before it has the same count, so it shares that one's position.
simd fn scan(list: NodeList, root: NodeId) -> Tally {
  var marks: Marks = []
  reached = Reached(list, [root], Settled.new(), edit marks)
  marks = []
  counted = reached.without(group => list.lanes_that_only_add(group))

  var tally = Tally {}
  tally.digits.reserve(counted.size)
  counted.each_from(terminal_count, id => {
    node = list.at(id)
    tally.add(counted.rank(node.low + 1) - 1, counted.rank(node.high + 1) - 1)
  })

  tally
}

// Adds the nodes under `root`, each after its children, or gives up if there are too many.
fn search(list: NodeList, root: NodeId, max_nodes: Int) -> Tally? {
  if max_nodes == 0 { return none }

  var tally = Tally {}
  var positions = Map<NodeId, u32>.of_pairs([(nodes.empty, nodes.empty), (nodes.unit, nodes.unit)])
  var path: List<NodeId> = [root]
  while path.last() is some(id) {
    if positions.size + path.size > max_nodes { return none }

    node = list.at(id)
    low = positions.get(node.low) else {
      path.push(node.low)
      continue
    }

    high = positions.get(node.high) else {
      path.push(node.high)
      continue
    }

    positions[id] = u32(tally.digits.size)
    tally.add(low, high)
    _ = path.pop()
  }

  tally
}
