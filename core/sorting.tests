import random

test "any sets are sorted as lists compare" (sets: List<List<u32>>) {
  var ordered = copy sets
  sort_sets(edit ordered)
  expect ordered == sets.sorted()
}

// Generated sets seldom begin alike. These are a few long ones, cut short or changed at one item.
test "sets that begin alike are sorted, on both sides of the longest skip" (seed: u64) {
  var rng = random.new(seed), sets = [List.filled_by(3 * max_skip, n => u32(2 * n))].list()
  for _ in 0..rng.below(60) {
    var set = copy sets[rng.below(sets.size)]
    at = rng.below(3 * max_skip)
    if rng.below(2) == 0 { set.truncate(at) } else if at < set.size { set[at] |= 1 }
    sets.push(set)
  }

  rng.shuffle(edit sets)
  expected = sets.sorted()
  sort_sets(edit sets)
  expect sets == expected
}
