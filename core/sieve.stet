// A Bloom filter of nodes. It lets through each node that was added, and very few others.

import masks
import ./nodes { Node, NodeId, NodeList, Row, Run, group_size, lower_of, take_lane }

pub type Sieve { words: List<u32>, shift: Int where 0 <= it < 32 }

pub spec fn Sieve.lets_through(self, node: Node) -> Bool {
  opaque
  @has_code(hash(lower_of(node)))
}

spec fn Sieve.has_code(self, code: u32) -> Bool {
  @words.get(code >> @shift) is some(word) and has_bits(word, pattern(code))
}

spec fn has_bits(word: u32, bits: u32) -> Bool {
  opaque
  (bits & ~word) == 0
}

proof fn adding_keeps_bits(word: u32, added: u32) {
  claim has_bits(word | added, added)
  claim every bits: u32 {
    if has_bits(word, bits) { has_bits(word | added, bits) }
  }
}

pub fn Sieve.new(node_count: Size) -> Sieve {
  width = min(u64(node_count).bit_width() + 1, 32)
  Sieve { words: List.filled(1 << width, u32(0)), shift: 32 - width }
}

pub inline fn Sieve.add(edit self, list: NodeList, id: Int) {
  claim 0 <= id < list.end() and @lets_through(list.all()[id])
  claim every node: Node {
    if (old self).lets_through(node) { @lets_through(node) }
  }

  proof if 0 <= id < list.end() { nodes.lower_bits_are_kept(list, id) }

  code = hash(list.lower[id])
  proof adding_keeps_bits(@words.get(code >> @shift) else 0, pattern(code))
  @words[code >> @shift] |= pattern(code)
}

pub inline fn Sieve.passes(self, list: NodeList, id: Int) -> Bool {
  claim 0 <= id < list.end() and result == @lets_through(list.all()[id])

  proof if 0 <= id < list.end() { nodes.lower_bits_are_kept(list, id) }

  code = hash(list.lower[id])
  (pattern(code) & ~@words[code >> @shift]) == 0
}

// Adds the ids in the run that pass to `passed`.
pub simd fn Sieve.sift(self, list: NodeList, run: Run, edit passed: List<Int>) {
  claim every id in old passed { passed.has(id) }
  claim @has_sifted(list.all(), run.start, run.end, passed)

  var start = run.start
  while start + group_size <= run.end {
    invariant every id in old passed { passed.has(id) }
    invariant start >= run.start and @has_sifted(list.all(), run.start, start, passed)

    list.prefetch_group(start / group_size + 4)
    lower = list.lower[start..start + group_size]
    var codes: Row = [0; group_size], words: Row = [0; group_size]
    for lane in 0..group_size { codes[lane] = hash(lower[lane]) }
    for lane in 0..group_size { words[lane] = @words[codes[lane] >> @shift] }
    var lanes = masks.bitmask_x64(lane => (pattern(codes[lane]) & ~words[lane]) == 0)
    prove every id in start..start + group_size {
      has_bit(lanes, id - start) == @lets_through(list.all()[id])
    } by {
      nodes.lower_bits_are_kept(list, id)
    }

    while lanes != 0 {
      invariant every id in old passed { passed.has(id) }
      invariant @has_sifted(list.all(), run.start, start, passed)
      invariant every id in start..start + group_size {
        if @lets_through(list.all()[id]) { has_bit(lanes, id - start) or passed.has(id) }
      }

      passed.push(start + take_lane(0, edit lanes))
    }

    start += group_size
  }

  for id in start..run.end {
    invariant every earlier in old passed { passed.has(earlier) }
    invariant @has_sifted(list.all(), run.start, id, passed)

    if @passes(list, id) { passed.push(id) }
  }
}

pub spec fn Sieve.has_sifted(self, list: [Node], start: Size, end: Int, passed: [Int]) -> Bool {
  every id in start..min(end, list.size) {
    if @lets_through(list[id]) { passed.has(id) }
  }
}

inline fn hash(lower: u64) -> u32 {
  mixed = u32.wrap(lower) *% 0x85eb_ca6b +% u32(lower >> 32) *% 0xc2b2_ae35
  (mixed ^ (mixed >> 15)) *% 0x9e37_79b9
}

inline fn pattern(code: u32) -> u32 { (u32(1) << (code & 31)) | (u32(1) << ((code >> 5) & 31)) }
