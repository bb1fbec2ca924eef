// Spreads every bit of a key over the whole result. It takes two rounds, since after one, keys with
// consecutive ids still crowd into a few slots.
pub fn mix(key: u64) -> u64 { stir(stir(key)) }

fn stir(key: u64) -> u64 {
  product = key *% 0x9e37_79b9_7f4a_7c15
  product ^ (product >> 32)
}
