// Counts the sets in a family exactly.

import big
import ./nodes { NodeId }
import ./table { NodeTable }

// A node's count is the sum of the counts at these two earlier positions in a list of Sums.
data Sum { low: u32, high: u32 }

// Works out one 64-bit digit of every node's count in each pass, starting with the lowest. So it
// needs the same memory for each node however large the counts are.
pub fn count(stored: NodeTable, root: NodeId) -> big.Nat {
  if root < nodes.terminal_count { return big.Nat.from_u64(u64(root == nodes.unit)) }

  sums = children_first(stored, root)
  var digits = List.filled(sums.size, u64(0)), carries = List.filled(sums.size, false)
  var limbs = List<u64>()
  loop {
    digits[nodes.unit] = u64(limbs.is_empty())
    for at in nodes.terminal_count..sums.size {
      (digit, carry) = add_digits(digits[sums[at].low], digits[sums[at].high], carries[at])
      digits[at] = digit
      carries[at] = carry
    }

    limbs.push(digits[sums.size - 1])
    if not carries.has(true) { return big.Nat.from_limbs(limbs) }
  }
}

fn add_digits(a: u64, b: u64, carry: Bool) -> (u64, Bool) {
  claim result.0 + (if result.1 { 1 << 64 } else { 0 }) == a + b + (if carry { 1 } else { 0 })

  partial = a +% b
  digit = partial +% u64(carry)
  (digit, (partial < a) | (digit < partial))
}

// Lists the nodes under `root`, each after its children. The terminals are first, and it's last.
fn children_first(stored: NodeTable, root: NodeId) -> List<Sum> {
  var sums = List.filled(nodes.terminal_count, Sum { low: 0, high: 0 })
  var positions = Map<NodeId, u32>.of_pairs([(nodes.empty, nodes.empty), (nodes.unit, nodes.unit)])
  var path: List<NodeId> = [root]
  while path.last() is some(id) {
    node = stored.nodes.at(id)
    low = positions.get(node.low) else {
      path.push(node.low)
      continue
    }

    high = positions.get(node.high) else {
      path.push(node.high)
      continue
    }

    positions[id] = u32(sums.size)
    sums.push(Sum { low, high })
    _ = path.pop()
  }

  sums
}
