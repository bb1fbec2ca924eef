# Reviews

## 2027-01-09, at 8d5e3be
I found one bug, which is about time. I saw no wrong answer, lost diagram or panic.

### Bug: small families can take minutes to check against a held `exactly_one` family
This checks 20,000 sets of two or three items against one cell's rule. A board of about 316 by 316
has this many places for dominoes.

```stet
import random
import local/zdd { Item, Pool }

fn main() {
  n = 200_000
  var pool = Pool.new(3_000_000), rng = random.new(1)
  cell = pool.exactly_one([0, 1], n)
  for _ in 0..20_000 {
    one = pool.single_set([0, Item(2 + rng.below(n - 2)), Item(2 + rng.below(n - 2))])
    pool.release(pool.intersection(one, cell))
    pool.release(one)
  }

  Console.print("{pool.work}")
}
```

**It should take under a second.** README.md says that such an intersection "is two passes over the
other diagram", which here has at most three nodes, or else that it "only pays for what differs"
between one intersection and the next.

**It takes over two minutes** in an optimized build, though the answers are right. The first two
intersections compute one result each, and the third computes 199,999. Adding `pool.collect()` to
the loop, which README.md says you never have to call, makes it over 500 times as fast.

| n | Time | Results computed | Time with `collect()` | Results with `collect()` |
|-:|-:|-:|-:|-:|
| 2,000 | 0.8 s | 26 million | not run | not run |
| 20,000 | 10 s | 273 million | 0.04 s | 20,000 |
| 200,000 | 133 s | 2.8 billion | 0.24 s | 20,000 |

### For the owner to decide
README.md names the first three of these gaps.
- **An old handle can silently give another family's count.** Take `a = pool.single_set([1, 2])` in
  a `Pool.new(1000)`, start afresh with `pool = Pool.new(1000)`, and call
  `pool.exactly_one([0, 1], 5)`. Then `a` is live, and counts 16 and not 1. It happens with the
  default options, to anyone who makes a new pool for each board and keeps a handle by mistake.
- **A low `max_results` can stall a call, with no warning.** An intersection that needs 2.8 million
  results takes 0.6 s with no limit or with 2,000,000. It took 21 s with 1,200,000, and I stopped it
  after 40 s with 600,000. That's the job in tests/hard, with the moduli 251 and 241.
- **`from_sets` can be a little slower than the loop of unions,** which the ticket and NOTES.md say
  it shouldn't be. README.md calls that a tie. The worst list had 20,000 sets, where set i has
  20,000 - i, the items 30,000 to 30,499, and 40,000 + i. It took 1.25 to 1.46 times as long in three
  runs, which is about 30 ms more. Sampled tilings of long boards took 0.95 to 1.1 times as long.
- **`count` is quadratic in a deep diagram with a long count.** README.md only says that of counts
  by size. `exactly_one([0], n)` takes 1.2 s to count if n is 200,000, and 29 s if it's a million.

### What I tried
- About 940,000 random calls in 5,400 crowded pools, each mirrored in a roomy pool that never swept.
  They included 225,000 sweeps, and another 100,000 calls were refused as `Full`. Some had items on
  both sides of 65,535, or next to 2^32 - 2. I compared handles, counts and live nodes. In all but
  the pools around 65,535, I also checked sizes, listings, positions and a sample of each answer's
  sets.
- `from_sets` against the loop on about 35 lists, among them nested sets, shared beginnings and ends,
  equal sums, millions of repeats, permutations and listed tilings. The handles always matched.
- Pools of 0, 1 and 2 nodes, the largest capacity, item and limit, and a nearly full pool.
- Taking 100,000 listed tilings out of their family, at once and one at a time, and putting them
  back. I also repeated a job after a related one, which computed nothing.
