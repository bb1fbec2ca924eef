// Counts the sets in a family exactly.

import big
import ./nodes { NodeId, NodeList, terminal_count }
import ./reach { Marks, Reached, Settled }

// A pass down the list covers about this many ids in the time that a search takes for one node.
const ids_per_searched_node = 1024

// A node's count is the sum of the counts at these two earlier positions in a list of Sums.
data Sum { low: u32, high: u32 }

pub fn count(list: NodeList, root: NodeId) -> big.Nat {
  if root < terminal_count { return big.Nat.from_u64(u64(root == nodes.unit)) }
  if search(list, root, root / ids_per_searched_node) is some(sums) { return last_total(sums) }

  var marks: Marks = []
  reached = Reached(list, [root], Settled.new(), edit marks)
  marks = []
  if short_count(list, reached) is some(total) { return big.Nat.from_u64(total) }
  last_total(sums_of(list, reached))
}

// Returns the count of the last node if it fits in 32 bits, which takes the least memory.
simd fn short_count(list: NodeList, reached: Reached) -> u32? {
  var counts: List<u32> = [0, 1]
  counts.reserve(reached.size)
  for group in 0..reached.groups.size {
    var all_bits: u64 = 0
    reached.each_in(group, terminal_count, id => {
      node = reached.renumbered(list.at(id))
      total = u64(counts[node.low]) + counts[node.high]
      all_bits |= total
      counts.push(u32.wrap(total))
    })

    if all_bits >= 1 << 32 { return none }
  }

  counts.last()
}

simd fn sums_of(list: NodeList, reached: Reached) -> List<Sum> {
  var sums = List.filled(terminal_count, Sum { low: 0, high: 0 })
  sums.reserve(reached.size)
  reached.each_from(terminal_count, id => {
    node = reached.renumbered(list.at(id))
    sums.push(Sum { low: node.low, high: node.high })
  })

  sums
}

// Works out one 64-bit digit of every node's count in each pass, starting with the lowest. So it
// needs the same memory for each node however large the counts are.
fn last_total(sums: [Sum]) -> big.Nat {
  var digits = List<u64>(), carries = List.filled(sums.size, false), limbs = List<u64>()
  digits.grow_to(sums.size, 0)
  digits[nodes.unit] = 1

  // The counts before this position have no more digits.
  var start = terminal_count
  loop {
    for at in start..sums.size {
      (digit, carry) = add_digits(digits[sums[at].low], digits[sums[at].high], carries[at])
      digits[at] = digit
      carries[at] = carry
    }

    limbs.push(digits[sums.size - 1])
    start = carries.find(true) else return big.Nat.from_limbs(limbs)
    digits[..start].fill(0)
  }
}

fn add_digits(a: u64, b: u64, carry: Bool) -> (u64, Bool) {
  claim result.0 + (if result.1 { 1 << 64 } else { 0 }) == a + b + (if carry { 1 } else { 0 })

  partial = a +% b
  digit = partial +% u64(carry)
  (digit, (partial < a) | (digit < partial))
}

// Lists the nodes under `root`, each after its children, or gives up if there are too many. The
// terminals are first, and it's last.
fn search(list: NodeList, root: NodeId, max_nodes: Int) -> List<Sum>? {
  if max_nodes == 0 { return none }

  var sums = List.filled(terminal_count, Sum { low: 0, high: 0 })
  var positions = Map<NodeId, u32>.of_pairs([(nodes.empty, nodes.empty), (nodes.unit, nodes.unit)])
  var path: List<NodeId> = [root]
  while path.last() is some(id) {
    if sums.size + path.size > max_nodes { return none }

    node = list.at(id)
    low = positions.get(node.low) else {
      path.push(node.low)
      continue
    }

    high = positions.get(node.high) else {
      path.push(node.high)
      continue
    }

    positions[id] = u32(sums.size)
    sums.push(Sum { low, high })
    _ = path.pop()
  }

  sums
}
