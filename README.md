# zdd
Zero-suppressed decision diagrams in a fixed pool of nodes. A diagram stores a huge family of sets,
such as all the tilings of a board. This package takes their unions, intersections and differences,
counts them exactly, and shows their sets. Nodes that you've released linger, so that a remembered
result can revive them. When space runs low they're swept, even partway through an operation.

Add it to a program with `stet add PATH/TO/THIS/FOLDER local/zdd`.

```stet
import local/zdd { Pool }

// A strip of three cells can be tiled with squares (items 0, 2 and 4) and dominoes (1 and 3). Each
// cell has to be covered by exactly one piece.
fn main() {
  var pool = Pool.new(1000)
  var tilings = pool.exactly_one([0, 1], 5)
  pieces_on_cells: List<List<zdd.Item>> = [[1, 2, 3], [3, 4]]
  for pieces in pieces_on_cells {
    covered = pool.exactly_one(pieces, 5)
    narrowed = pool.intersection(tilings, covered)
    pool.release(tilings)
    pool.release(covered)
    tilings = narrowed
  }

  Console.print("{pool.count(tilings)} tilings")  // This prints "3 tilings".
}
```

| Call | What it does |
|-|-|
| `Pool.new(capacity)` | Makes a pool that stores at most that many nodes. |
| `zdd.empty`, `zdd.unit` | The family with no sets, and the one with just the empty set. |
| `single_set(items)` | Returns the family with just that set. |
| `from_sets(sets)` | Returns the family with just the sets in that list. |
| `exactly_one(choices, n)` | Returns the sets of the items below n that have exactly one of the choices. |
| `branch(item, absent, present)` | Returns the sets of `absent`, and those of `present` with the item added. The item has to be less than all of theirs. |
| `union(a, b)`, `intersection(a, b)` | Combine two families. |
| `difference(a, b)` | Returns the sets of a that aren't in b. |
| `count(a)` | Returns the number of sets, as a `big.Nat`. |
| `counts_by_size(a)` | Lists each `size` that some set has, smallest first, with the `count` of those sets. |
| `has(a, items)` | Says whether the family has that set. |
| `sets_from(a, position, limit)` | Lists the sets from that position on, until the limit or the family's end. |
| `sets_at(a, positions)` | Returns the set at each position, or `none` for one that's at or past the count. |
| `position_of(a, items)` | Returns that set's position, or `none` if the family lacks it. |
| `retain(a)`, `release(a)`, `is_live(a)` | Take another hold, give one back, or ask whether there is one. |
| `collect()` | Sweeps now. You never have to. |
| `census()`, `work` | The live and dead nodes, and totals of nodes made, results and sweeps. |

- **Each call that returns a diagram gives you one hold on it.** Release it once when you're done.
  Using a handle after its last release panics.
- **Compare live diagrams with `==`.** They're equal exactly when their families are.
- **A call fails with `Full` if its result can't fit beside the live diagrams.** Those are unharmed
  and still held, so you can release some and try again.
- **Pools that differ in capacity or in name refuse each other's handles,** as they do released ones,
  and those handles are never `==`. Only `zdd.empty` and `zdd.unit` belong to every pool.
- **Give pools of the same capacity different names,** as in `Pool.new(1000, name: 1)`. A name is
  from 0 to 2^32 - 1, and is 0 by default. Pools that are alike in both aren't told apart, and nor
  are copies of a pool, so there one's handle can silently stand for a different family in the other.

## Where two counts disagree
A difference has the tilings that one family has and another lacks, even if their counts are equal.

```stet
import big
import local/zdd { Diagram, Item, Pool }

fn tilings(edit pool: Pool, pieces_on_cells: [List<Item>]) -> Diagram {
  var so_far = pool.exactly_one(pieces_on_cells[0], 5)
  for pieces in pieces_on_cells[1..] {
    covered = pool.exactly_one(pieces, 5)
    narrowed = pool.intersection(so_far, covered)
    pool.release(so_far)
    pool.release(covered)
    so_far = narrowed
  }

  so_far
}

// This is the strip above. A contributor forgot that domino 3 covers the middle cell.
fn main() {
  var pool = Pool.new(1000)
  ours = tilings(edit pool, [[0, 1], [1, 2, 3], [3, 4]])
  theirs = tilings(edit pool, [[0, 1], [1, 2], [3, 4]])
  missing = pool.difference(ours, theirs)
  for tiling in pool.sets_from(missing, big.Nat.zero(), 10) {
    Console.print("they lack {tiling}")  // This prints "they lack [0, 3]".
  }
}
```

- **Sets are numbered in dictionary order,** from 0. Write each one's items smallest first. At the
  first place where two sets differ, the one that has ended comes first, or else the one with the
  smaller item: {}, {0}, {0, 1, 2}, {0, 2}, {1}.
- **A position is a `big.Nat`,** like a count, and a limit is any Int from 0 up. A set comes back as
  a `List<zdd.Item>`, smallest first, which `has`, `position_of` and `single_set` accept.
- **Counts by size and the three lookups only read,** so they work in a pool with no room left.
- **Ask for many sets in one call.** Each lookup first counts the sets under every node of its
  diagram. After that, a listed set takes time for its items. A set that's asked for by its position
  takes a binary search and a subtraction for each item.
- **A lookup keeps those counts until it returns,** outside the pool's capacity. That's about 90
  bytes for each node. `sets_from` and `sets_at` only count as far as their largest position, so a
  long count costs them nothing: the first sets of a family of 400,000 nodes take 38 MB.
- **Some lookups can still take memory that's quadratic in a deep diagram.** `position_of` keeps
  exact counts, whichever set it's given. In the family of all sets of the items below 200,000,
  that's 2.5 GB. `sets_from` and `sets_at` take as much if a position has about as many digits as
  the count. `counts_by_size` can too, since its answer has a long count for each size.
- **Counts by size take time for each size at each node.** So they're quadratic in a deep diagram
  with as many sizes as nodes: 50,000 sets that each add an item to the last take 9 s.

| Family | Call | Time |
|-|-|-:|
| Dominoes and single squares on 12 by 12 | `counts_by_size` | 0.6 s |
| Dominoes on 14 by 14 | `sets_from`, for 100,000 sets | 0.04 s |
| Dominoes on 14 by 14 | `sets_at`, for 10,000 positions | 0.08 s |
| Dominoes on 14 by 14 | `position_of` | 0.01 s |
| Dominoes on 18 by 18 | Any lookup of one set | 0.4 to 0.8 s |

## A family from a list
`pool.from_sets([[2, 0], [1], [], [0, 2, 2]])` is the family of {}, {0, 2} and {1}. Use it to compare
a contributor's list of tilings with your own family.

- **The sets may be in any order, and so may each one's items.** Repeats of either count once. It
  accepts what `sets_from` returns, from this pool or another.
- **A list with no sets gives `zdd.empty`,** and a list of just the empty set gives `zdd.unit`.
- **It only needs room for the family's own nodes,** so it can fit where a loop of unions wouldn't.
- **It keeps a sorted copy of the list until it returns,** outside the pool's capacity. That's 4
  bytes for each item, and up to about 100 for each set. Its stack takes up to 60 more for each item
  of the longest beginning that two sets share.

It's often about twice as fast as that loop. If the sets are long and share little, both spend
their time making the same nodes, and take about as long.

| List | `from_sets` | A loop of unions |
|-|-:|-:|
| 100,000 domino tilings of 14 by 14, as `sets_from` lists them | 0.06 s | 0.15 s |
| The same, shuffled | 0.10 s | 0.25 s |
| 200,000 random sets of 18 items from 200 | 0.13 s | 0.25 s |
| 10,000 random halves of 2000 items | 0.06 s | 0.06 s |

## Checking a family against a rule
A *rule* is a family that `exactly_one` returned, for as long as you hold it. Intersecting a family
with it, in either order, gives the sets that obey it, and `difference(family, rule)` gives those
that break it. A set with an item at or past the rule's item count breaks it.

- **Those checks take time and memory in proportion to the family's own diagram,** apart from making
  the rule and from any sweep. That's so whatever items the family has or once had, whatever else
  is loaded, and however long the rule is or often it's been used. An intersection of two rules
  goes by the one with fewer items.
- **A check can also pay for earlier calls,** though never much more in all than those took. Like
  any call that makes nodes, it may grow one of the pool's tables, or index an earlier exact cover.
  If its family is itself an exact cover, of 128 nodes or more, it may also cross the unrelated nodes
  between that family's own, with 8 bytes of scratch space for each.
- **A union with a rule, and a rule minus a family, are ordinary operations.** They can cost the
  size of the family times that of the rule.
- **A held rule takes a byte for each item from its first choice to its last,** outside the pool's
  capacity.

| Family | Check | Time |
|-|-|-:|
| 4,000 placements of 307 rooks (1.2 million nodes) | Intersected with a column's rule | 0.01 s |
| The same | Minus that rule, or intersected despite a stray item | 0.04 s |
| 20,000 domino tilings of 14 by 14 (1.4 million nodes) | Intersected with each cell's rule | 1 s |
| The same | Minus each cell's rule | 6 s |

## When it sweeps
Dead nodes are left alone until the pool stores a quarter of its capacity, or three million nodes if
that's less. At that point it sweeps if at least half of its nodes are dead, and otherwise keeps them
and doubles the point. At its capacity, it sweeps however few are dead. A sweep takes time for the
whole pool, so one that's nearly full of live nodes is slow. Give it about twice what's live.

`Pool.new` has two options besides `name`:
- `sweep_from` replaces that first point. Pass 0 for the smallest pool, or the capacity for the least
  recomputation. A high one can slow a later job, as "Related jobs in one pool" shows.
- `max_results` limits the table of remembered results, which grows as it's needed from 64 entries
  of 12 bytes. Unions, intersections and differences share it, and differences add a bit to each
  entry. A value below the capacity is raised to it.

By default that table has no limit, so **the capacity doesn't bound a pool's memory.** An operation
can take up to 36 bytes for each pair of nodes that it meets, and that can approach the product of
its diagrams' sizes. Two diagrams of 50,000 nodes that need 43 million results take 6 s and 1.2 GB.
Afterward each sweep halves the table, until it has at most four entries for each node.

Set `max_results` if running out of memory would be worse than waiting, as when the machine is shared
or the diagrams come from someone else. An operation that meets more than about twice that many
pairs can then take exponential time, with no warning.

Each call's own result is kept apart from that table, until a sweep takes one of its diagrams. So a
job that you release and do again before a sweep computes nothing. The exception is a call that
makes no node, whose result can be forgotten if the pool already keeps as many results as it has
nodes. The kept results don't count toward `max_results`, and there are at most about two for each
node that the pool has held at once.

Memory is taken as the pool fills. A node needs 9 bytes, or 13 once the pool has had an item above
65,534 or 2^24 nodes at a time. One that has to be in the hash table needs 12 to 20 more, but in
tilings and listed sets few do. The table of results usually has at most two entries for each node,
unless one operation needs more. Holds, counts and an operation's scratch space need some more, in
proportion to the nodes that are stored.

## What's fast
- **Exact covers.** An intersection with an `exactly_one` family, new or held, is two passes over the
  other diagram, with no table of results. It's fastest if that diagram was itself made only by
  intersecting such families. If one family's intersections keep making few new nodes, it goes over
  to the table, so that it only pays for what differs between them.
- **Other checks against a rule** use that table too, and are about five times slower than the two
  passes. That's a difference, or an intersection with a family that may have an item past the
  rule's, or whose few nodes are far apart in the pool.
- **Adding a set.** A union with a `single_set` follows one path, and remembers only its own result.

Other operations look up each pair of nodes in the table of results, and on large diagrams they
mostly wait for memory.

bench/main.stet times an editor's batch of counts, and some other jobs that you can name.

    $ stet build bench/main.stet -o tmp/bench
    $ tmp/bench

| Job | Capacity | Time | Memory |
|-|-:|-:|-:|
| Dominoes on 16 by 16, from the last cell | 3,000,000 | 0.18 s | 53 MB |
| L-trominoes on 15 by 15, from the last cell | 5,000,000 | 0.15 s | 65 MB |
| Dominoes on 800 by 8, from the last cell | 1,000,000 | 0.08 s | 19 MB |
| Dominoes on 14 by 14, from the first cell | 1,000,000 | 0.09 s | 24 MB |
| The union of 200,000 sets of 18 items from 200 | 6,000,000 | 0.24 s | 75 MB |

### Related jobs in one pool
A job that's done again in another order, or with a small change, usually takes about as long as in
a new pool. These are pairs of domino counts, with a capacity of 200,000,000 and the default options
unless they say otherwise. The change is to leave the first domino out of its cells' choices.

| Board | First job | Second job | In one pool | In two |
|-|-|-|-:|-:|
| 14 by 14 | From the last cell | From the first | 0.12 s | 0.12 s |
| 14 by 14 | From the first cell | With the change | 0.17 s | 0.18 s |
| 14 by 14, capacity 3,000,000, families held | From the last cell | From the first | 0.13 s | 0.13 s |
| 14 by 14 | From the first cell | From the last | 0.31 s | 0.12 s |
| 16 by 16, first result held | From the last cell | With each row reversed | 0.91 s | 0.28 s |
| 10 by 10 | From the last cell | From the first | 0.035 s | 0.005 s |
| 10 rows by 12 | From the first cell | With the change | 0.44 s | 0.04 s |
| 14 by 14, `sweep_from` at the capacity | From the first cell | With the change | 18 s | 0.64 s |

**A slowdown remains where the second job needs many nodes that are still stored,** since finding a
node takes far longer than making one. That happens if the first job's result is still held, or if
its dead nodes haven't been swept: the jobs are too small to reach three million nodes, or
`sweep_from` is high. Calling `collect()` between the jobs clears the dead ones.

## The demo
demo/main.stet counts the domino tilings of a square board (OEIS A004003), given its side and the
pool's capacity.

    $ stet build demo/main.stet -o tmp/dominoes
    $ tmp/dominoes 8 10000
    12988816 tilings, in a diagram of 2298 nodes
    …

| Side | Capacity | Nodes made | Sweeps | Time | Memory |
|-:|-:|-:|-:|-:|-:|
| 14 | 500,000 | 2.2 million | 11 | 0.03 s | 8 MB |
| 16 | 3,000,000 | 11 million | 8 | 0.18 s | 52 MB |
| 18 | 20,000,000 | 54 million | 7 | 1.3 s | 360 MB |

## What's proved, and what's tested
These are proved, for a new pool and after any sequence of calls. They cover the fast paths, ids of
any size, and a sweep at any point in an operation.
- **Equal families have equal handles.** Two live diagrams either have the same handle, or one has a
  set that the other lacks.
- **Answers are exact.** `union`, `intersection`, `difference`, `single_set`, `exactly_one` and
  `branch` return just the sets that the table of calls says. `has` is right about each set, and
  `count` is the number of sets, however large.
- **A family made from a list has every set in the list, and no other,** whatever their order and
  repeats. So it has the same handle as that family built in any other way. The rules below about
  holds and `Full` cover `from_sets` too.
- **Counts by size are exact.** They list just the sizes that some set has, smallest first, each
  with the number of those sets.
- **Each set has one position,** which is the number of the family's sets before it in dictionary
  order. So it doesn't depend on how the family was built, or on sweeps. Different sets have
  different positions, all below the count.
- **The lookups are exact.** `sets_at` gives the set at each position that's below the count, and
  `none` for the others. `sets_from` lists the sets at consecutive positions, and stops just at the
  limit or the count. `position_of` is `none` just for a set that the family lacks, and leads each
  set that those two return back to its position. Their items come smallest first.
- **Collection changes nothing that's live.** No call changes the sets of a diagram that's still
  held, and so none changes its count.
- **A remembered result never names a recycled node.** Each names three stored nodes, and is the
  right answer for the families that those stand for now.
- **`Full` is only reported when it's true.** The live diagrams and the answer would need more nodes
  than the capacity. No dead node is left, and every handle has the holds that it had. The pool
  never stores more nodes than its capacity.
- **Dead nodes linger.** No node is dropped until a sweep. Nor is the result of a call to `union`,
  `intersection` or `difference`, unless that call made no node and many results are kept already.
  Asking for a kept result adds nothing to the nodes made or the results computed in `work`.
- **Making room for new nodes only sweeps** if they'd pass the capacity, or if they'd pass the point
  under "When it sweeps" and at least half of the stored nodes are dead.
- **A released handle stays dead.** Each call that returns a diagram adds one hold to it, `release`
  takes one away, and no other handle's holds change.
- **Another pool's handle is refused.** Pools that differ in capacity or in name have no live handle
  in common, but for `zdd.empty` and `zdd.unit`. Apart from `is_live`, no call that's given a handle
  returns or reports `Full` unless that handle is live in its pool. Two pools with the same capacity
  and name have no such protection.
- **A pool sets no limit on its table of results** unless it's given `max_results`. Then the limit is
  that or the capacity, whichever is larger, and no call changes it. That the pool keeps the table
  within that limit is only tested.
- `census` counts the live and dead nodes exactly, and `collect` leaves no dead one.

Counts by size and the lookups can't make a node, take a hold or start a sweep, since the compiler
only lets them read the pool.

The proofs stop here, and these are only tested:
- **That a valid call finishes, and doesn't panic.** The claims are about calls that return or fail
  with `Full`. Many indexes and conversions are checked at run time, so a slip there would panic.
- **That a sweep keeps the results whose nodes are live.** That's proved of the steps that drop
  results, but not of a whole sweep. Losing a result would cost time, but not change an answer.
- **How much else is reused.** The results inside an operation can push each other out, and so can
  those of calls that weren't kept. Tests repeat whole jobs, and expect them to compute nothing.
- **The rest of "When it sweeps".** It isn't proved that only making room, `Full` and `collect` start
  a sweep, or that the pool sweeps before it's full. The rule for raising the point where it sweeps
  is proved to give at most four times what's live (or one node, if none is). That the pool follows
  that rule is only tested.
- **Time, memory, how the table of results grows and shrinks, and the totals in `work`.** That
  includes that a check against a rule is in proportion to its family, that a lookup doesn't step
  through the earlier sets, take a count for each one or keep more digits than it needs, and that
  `from_sets` keeps up with a loop of unions on a long list.

The proofs rely on the claims of the standard library, `big`, `bitset` and `sorted`. Whether a
handle is live, a branch's order, the range of items and the sign of a limit are checked at run
time, on every call.

The main tests compare small, crowded pools with a plain model. After each step they check every
handle, count, stored node and remembered result, and that a call fails exactly when its result
can't fit. They also read one diagram's sizes, sets and positions. Others compare larger diagrams
with a textbook version of the package, force a sweep at each point in an operation, compare handles
in pools whose ids pass 2^24, time small calls in a large pool, compare related jobs in one pool and
in two, run an operation with 43 million results, time the lookups in large families, time
`from_sets` against a loop of unions, limit the work and memory of checks and listings, run the two
programs above, and compare tiling counts with the published ones.

### Reading the proofs
The public claims are in zdd.stet, in words that promises.stet and core/families.stet define, along
with `comes_before` in core/order.stet, `as_set` in core/numbering.stet, `listed` in
core/listings.stet and `as_sets` in lists.stet. Most say `if is_valid`, which `Pool.new` establishes
and every call keeps. A helper's claims say `if is_ready`, which is what it needs from its callers.
`stet doc FILE --code` prints a file without its proofs, and these files have nothing else:

| Files | What they say |
|-|-|
| promises.stet | What the public claims mean, and the promises that compare two handles |
| soundness.stet, stacks.stet, room.stet | What's true of a pool, of an operation's stacks, and of a refusal |
| core/families.stet, core/laws.stet, core/choosing.stet | What a diagram means, with no ids, and why covers can be narrowed quickly |
| core/checking.stet | Why a check may go by a rule's choices, and leave out its nodes |
| core/order.stet | What dictionary order is, and where a family's sets come in it |
| core/listings.stet | What family a list of sets stands for, and why making it from the sorted list gives that |
| core/ranks.stet | What a sweep does to ids |
| core/goals.stet, core/drafting.stet, core/drafts.stet | What narrowing's two passes find, and what its result means |
