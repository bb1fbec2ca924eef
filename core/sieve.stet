// A Bloom filter of nodes. It lets through each node that was added, and very few others.

import masks
import ./nodes { NodeId, NodeList, Row, Run, each_lane, group_size }

pub type Sieve { words: List<u32>, shift: Int where 0 <= it < 32 }

pub fn Sieve.new(node_count: Size) -> Sieve {
  width = min(u64(node_count).bit_width() + 1, 32)
  Sieve { words: List.filled(1 << width, u32(0)), shift: 32 - width }
}

pub inline fn Sieve.add(edit self, list: NodeList, id: Int) {
  code = hash(list.lower[id])
  @words[code >> @shift] |= pattern(code)
}

pub inline fn Sieve.passes(self, list: NodeList, id: Int) -> Bool {
  code = hash(list.lower[id])
  (pattern(code) & ~@words[code >> @shift]) == 0
}

// Adds the ids in the run that pass to `passed`.
pub simd fn Sieve.sift(self, list: NodeList, run: Run, edit passed: List<Int>) {
  var start = run.start
  while start + group_size <= run.end {
    list.prefetch_group(start / group_size + 4)
    lower = list.lower[start..start + group_size]
    var codes: Row = [0; group_size], words: Row = [0; group_size]
    for lane in 0..group_size { codes[lane] = hash(lower[lane]) }
    for lane in 0..group_size { words[lane] = @words[codes[lane] >> @shift] }
    lanes = masks.bitmask_x64(lane => (pattern(codes[lane]) & ~words[lane]) == 0)
    each_lane(0, lanes, lane => passed.push(start + lane))
    start += group_size
  }

  for id in start..run.end {
    if @passes(list, id) { passed.push(id) }
  }
}

// Equal nodes have the same lower bits, in any list.
inline fn hash(lower: u64) -> u32 {
  mixed = u32.wrap(lower) *% 0x85eb_ca6b +% u32(lower >> 32) *% 0xc2b2_ae35
  (mixed ^ (mixed >> 15)) *% 0x9e37_79b9
}

inline fn pattern(code: u32) -> u32 { (u32(1) << (code & 31)) | (u32(1) << ((code >> 5) & 31)) }
