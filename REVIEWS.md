# Reviews

## 2027-01-09, at 8d5e3be
I found one bug, which is about time. I saw no wrong answer, lost diagram or panic.

### Bug: small families can take minutes to check against a held `exactly_one` family
This checks 20,000 sets of two or three items against one cell's rule. A board of about 316 by 316
has this many places for dominoes.

```stet
import random
import local/zdd { Item, Pool }

fn main() {
  n = 200_000
  var pool = Pool.new(3_000_000), rng = random.new(1)
  cell = pool.exactly_one([0, 1], n)
  for _ in 0..20_000 {
    one = pool.single_set([0, Item(2 + rng.below(n - 2)), Item(2 + rng.below(n - 2))])
    pool.release(pool.intersection(one, cell))
    pool.release(one)
  }

  Console.print("{pool.work}")
}
```

**It should take under a second.** README.md says that such an intersection "is two passes over the
other diagram", which here has at most three nodes, or else that it "only pays for what differs"
between one intersection and the next.

**It takes over two minutes** in an optimized build, though the answers are right. The first two
intersections compute one result each, and the third computes 199,999. Adding `pool.collect()` to
the loop, which README.md says you never have to call, makes it over 500 times as fast.

| n | Time | Results computed | Time with `collect()` | Results with `collect()` |
|-:|-:|-:|-:|-:|
| 2,000 | 0.8 s | 26 million | not run | not run |
| 20,000 | 10 s | 273 million | 0.04 s | 20,000 |
| 200,000 | 133 s | 2.8 billion | 0.24 s | 20,000 |

### For the owner to decide
README.md names the first three of these gaps.
- **An old handle can silently give another family's count.** Take `a = pool.single_set([1, 2])` in
  a `Pool.new(1000)`, start afresh with `pool = Pool.new(1000)`, and call
  `pool.exactly_one([0, 1], 5)`. Then `a` is live, and counts 16 and not 1. It happens with the
  default options, to anyone who makes a new pool for each board and keeps a handle by mistake.
- **A low `max_results` can stall a call, with no warning.** An intersection that needs 2.8 million
  results takes 0.6 s with no limit or with 2,000,000. It took 21 s with 1,200,000, and I stopped it
  after 40 s with 600,000. That's the job in tests/hard, with the moduli 251 and 241.
- **`from_sets` can be a little slower than the loop of unions,** which the ticket and NOTES.md say
  it shouldn't be. README.md calls that a tie. The worst list had 20,000 sets, where set i has
  20,000 - i, the items 30,000 to 30,499, and 40,000 + i. It took 1.25 to 1.46 times as long in three
  runs, which is about 30 ms more. Sampled tilings of long boards took 0.95 to 1.1 times as long.
- **`count` is quadratic in a deep diagram with a long count.** README.md only says that of counts
  by size. `exactly_one([0], n)` takes 1.2 s to count if n is 200,000, and 29 s if it's a million.

### What I tried
- About 940,000 random calls in 5,400 crowded pools, each mirrored in a roomy pool that never swept.
  They included 225,000 sweeps, and another 100,000 calls were refused as `Full`. Some had items on
  both sides of 65,535, or next to 2^32 - 2. I compared handles, counts and live nodes. In all but
  the pools around 65,535, I also checked sizes, listings, positions and a sample of each answer's
  sets.
- `from_sets` against the loop on about 35 lists, among them nested sets, shared beginnings and ends,
  equal sums, millions of repeats, permutations and listed tilings. The handles always matched.
- Pools of 0, 1 and 2 nodes, the largest capacity, item and limit, and a nearly full pool.
- Taking 100,000 listed tilings out of their family, at once and one at a time, and putting them
  back. I also repeated a job after a related one, which computed nothing.

## 2027-01-09, second review, at 74af0ce
I found two more bugs, both about time and memory. I saw no wrong answer, lost diagram or panic.

README.md says that an intersection with an `exactly_one` family "is two passes over the other
diagram, with no table of results", unless that family's intersections keep making few new nodes.
Both bugs break that on the family's first intersection. All times are for optimized builds.

### Bug 1: loading an unrelated list makes one intersection take 52 s and 9 GB
This loads 4,000 ways to put 300 rooks on a board, and then a second list, which it releases. It
takes one set out of the first list, and checks the rest against the rule for one column.

```stet
import random
import local/zdd { Item, Pool }

const side = 300

fn rooks(seed: u64) -> List<List<Item>> {
  var rng = random.new(seed), columns = List.filled_by(side, n => n), sets = List<List<Item>>()
  for _ in 0..4000 {
    rng.shuffle(edit columns)
    sets.push(List.filled_by(side, row => Item(row * side + columns[row])))
  }

  sets
}

fn main() {
  var pool = Pool.new(20_000_000)
  sets = rooks(1)
  listed = pool.from_sets(sets)
  pool.release(pool.from_sets(rooks(2)))  // This is the unrelated list.
  corrected = pool.difference(listed, pool.single_set(sets[0]))
  rule = pool.exactly_one(List.filled_by(side, row => Item(row * side)), side * side)
  Console.print("{pool.count(pool.intersection(corrected, rule))} sets, {pool.work}")
}
```

**It should take well under a second,** as it does without the unrelated list, since the two
operands are the same families either way. The larger has 1.2 million nodes. **It takes 52 s and
9.3 GB** to print the right count, 3999, so a machine with 8 GB couldn't hold it.

| Program | Time | Memory | Results computed |
|-|-:|-:|-:|
| As it's written | 52 s | 9.3 GB | 356 million |
| Without the unrelated list | 0.03 s | 33 MB | 1.2 million |
| With `pool.collect()` after that line | 0.06 s | 57 MB | 1.2 million |

Tilings show it too. I listed 100,000 random domino tilings of 14 by 14, took one out, and checked
the rest against each cell's rule in turn. That took 11 s, but 198 s if a second list of that size
was loaded and held before the one was taken out.

### Bug 2: one stray item in a list does the same, even after it's taken out
In that program, delete the unrelated list, and write `sets = rooks(1) + [[side * side]]`. That adds
one set whose item is just off the board, as a contributor's slip might.

**It should still take well under a second,** since the diagram has one more node, and the rule only
has to drop that set. **It takes 54 s and 9.2 GB,** with the right count. It's no better once the
stray set is gone, though the family is then just the 4,000 good sets.

| Added set | Set taken out | Time | Memory |
|-|-|-:|-:|
| `[side * side]` | `sets[0]` | 54 s | 9.2 GB |
| `[side * side]` | `[side * side]` | 53 s | 9.2 GB |
| `[side * side - 1]` | `sets[0]` | 0.03 s | 33 MB |

With one such item in one tiling, the check of 100,000 domino tilings above took 198 s, and not 11.
Checking the 9,356 pentomino tilings of 6 by 10 against each of their 72 rules took 12 s, and not
0.02.

### The first review's bug is still open
It doesn't need the rule to be held, or the families to be small. With a side of 100, I checked two
lists of 10 placements against one column's rule, which I made and released each time. A list of
3,000 then took 3 s and 580 MB to check against it, but 3 ms against the next column's.

### For the owner to decide
- **Listing one short set can take all of a machine's memory.** README.md names this gap, but not
  that it's quadratic. For `exactly_one([0, 1], n)`, `sets_from` with a limit of 1 returns `[[0]]`
  after using 2.4 GB if n is 200,000, and 9.6 GB if it's 400,000.

### What I tried
- About 1.5 million random calls on families of up to 15 items and thousands of sets, against a
  plain model that shares no code with the package. I compared every answer's count and handle, and
  for one in six its listing, sizes and a position.
- About 370,000 exact covers of random boards of up to 8 by 8, in several orders of their cells,
  against a separate count.
- Those two ran in 40,000 pools, with 920,000 sweeps and 50,000 refusals as `Full`. About 1,570 of
  the pools were padded so that their ids passed 2^24 just before they filled.
- Twenty related domino counts in one pool and in twenty, on three boards and in both orders. The
  worst took 0.8 s against 0.05 s, with few sweeps, which README.md warns of.
- Small jobs with a `collect()` after each, in a pool that had held 29 million nodes or two million
  handles. Each job took at most 0.7 ms.
- The demo, with the smallest boards and pools, odd sides, the largest capacity and bad arguments.
