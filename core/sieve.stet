// A Bloom filter of nodes. It lets through each node that was added, and very few others.

pub type Sieve { words: List<u64>, shift: Int where 0 < it < 64 }

pub fn Sieve.new(node_count: Size) -> Sieve {
  width = max(u64(node_count).bit_width(), 1)
  Sieve { words: List.filled(1 << width, u64(0)), shift: 64 - width }
}

// A node is given by a fingerprint, which is the same for equal nodes.
pub inline fn Sieve.add(edit self, fingerprint: u64) {
  code = hash(fingerprint)
  @words[Int(code >> @shift)] |= pattern(code)
}

pub inline fn Sieve.passes(self, fingerprint: u64) -> Bool {
  code = hash(fingerprint)
  (pattern(code) & ~@words[Int(code >> @shift)]) == 0
}

inline fn hash(fingerprint: u64) -> u64 {
  (fingerprint ^ (fingerprint >> 29)) *% 0x9e37_79b9_7f4a_7c15
}

inline fn pattern(code: u64) -> u64 {
  (u64(1) << Int((code >> 26) & 63)) | (u64(1) << Int((code >> 32) & 63))
}
