# zdd
This package counts and compares huge families of sets, such as all the tilings of a board. It's for
editors who check the terms of an integer sequence. It stores each family as a zero-suppressed
decision diagram, so all 1.1 × 10^23 domino tilings of a 14 by 14 board take only 362,211 nodes.

The nodes are kept in a pool of fixed capacity. Those that you've released are *dead*, but they
linger, so that a remembered result can revive them. When space runs low the pool *sweeps* them
away, even partway through an operation.

Add it to a program with `stet add PATH/TO/THIS/FOLDER local/zdd`. Before you try a large job, read
[Limits](#limits).

## Counting tilings
Number each place where a piece could lie. Those numbers are the *items*, and a tiling is a set of
them. Each cell has a *rule*, which is that exactly one of the pieces that could cover it is used.
`exactly_one` returns the sets that obey a rule, so the tilings are the intersection of all the
rules.

```stet
import local/zdd { Item, Pool }

// A strip of three cells can be tiled with squares (items 0, 2 and 4) and dominoes (1 and 3).
const pieces_on_cells: List<List<Item>> = [[0, 1], [1, 2, 3], [3, 4]]

fn main() {
  var pool = Pool.new(1000)
  var tilings = pool.exactly_one(pieces_on_cells[0], 5)
  for pieces in pieces_on_cells[1..] {
    rule = pool.exactly_one(pieces, 5)
    fewer = pool.intersection(tilings, rule)
    pool.release(tilings)
    pool.release(rule)
    tilings = fewer
  }

  Console.print("{pool.count(tilings)} tilings")  // This prints "3 tilings".
}
```

demo/main.stet does the same for dominoes on a square board (OEIS A004003), given its side and the
pool's capacity. A side of 18, in a pool of 20,000,000, takes 1.3 s and 360 MB.

    $ stet build demo/main.stet -o tmp/dominoes
    $ tmp/dominoes 8 10000
    12988816 tilings, in a diagram of 2298 nodes
    …

## Checking a contributor's list
`from_sets` turns a list into a family. Subtracting it from your own shows the tilings that it
lacks, even if the two counts are equal. Subtracting a rule from it shows the sets that break that
rule, and intersecting them gives those that obey it. Either of those is called a *check*.

```stet
import big
import local/zdd { Diagram, Item, Pool }

const pieces_on_cells: List<List<Item>> = [[0, 1], [1, 2, 3], [3, 4]]

fn first_sets(pool: Pool, family: Diagram) -> Text {
  "{pool.sets_from(family, big.Nat.zero(), 10)}"
}

// This is the strip above. The program is short, so it releases nothing.
fn main() {
  var pool = Pool.new(1000)
  rules = pieces_on_cells.map(pieces => pool.exactly_one(pieces, 5))
  var ours = rules[0]
  for rule in rules[1..] { ours = pool.intersection(ours, rule) }

  theirs = pool.from_sets([[4, 2, 0], [1, 4], [1, 3]])
  missing = pool.difference(ours, theirs)
  Console.print("they lack {first_sets(pool, missing)}")  // This prints "they lack [[0, 3]]".

  for cell, rule in rules {
    wrong = pool.difference(theirs, rule)
    if wrong != zdd.empty {
      // This prints "cell 1 is covered wrongly in [[1, 3]]".
      Console.print("cell {cell} is covered wrongly in {first_sets(pool, wrong)}")
    }
  }
}
```

A check takes time and memory in proportion to the family's own diagram, however long the rule is.
A set with an item at or past the rule's item count breaks the rule.

## The calls
| Call | What it does |
|-|-|
| `Pool.new(capacity)` | Makes a pool that stores at most that many nodes. |
| `zdd.empty`, `zdd.unit` | These are the family with no sets, and the one with just the empty set. |
| `single_set(items)` | Returns the family with just that set. |
| `from_sets(sets)` | Returns the family with just the sets in that list. |
| `exactly_one(choices, n)` | Returns the sets of the items below n that have exactly one of the choices. |
| `branch(item, absent, present)` | Returns the sets of `absent`, and those of `present` with the item added. The item has to be less than all of theirs. |
| `union(a, b)`, `intersection(a, b)` | Return the sets that are in either family, or in both. |
| `difference(a, b)` | Returns the sets of a that aren't in b. |
| `count(a)` | Returns the number of sets, as a `big.Nat`. |
| `counts_by_size(a)` | Lists each `size` that some set has, smallest first, with the `count` of those sets. |
| `has(a, items)` | Says whether the family has that set. |
| `sets_from(a, position, limit)` | Lists the sets from that position on, until the limit or the family's end. |
| `sets_at(a, positions)` | Returns the set at each position, or `none` for one that's at or past the count. |
| `position_of(a, items)` | Returns that set's position, or `none` if the family lacks it. |
| `retain(a)`, `release(a)`, `is_live(a)` | Take another hold, give one back, or ask whether there is one. |
| `collect()` | Sweeps now. You never have to. |
| `census()`, `work` | Give the live and dead nodes, and the totals of nodes made, results and sweeps. |

- **Each call that returns a diagram gives you one hold on it.** Release it once when you're done. A
  diagram is *live* until its last release, and using it after that panics.
- **Compare live diagrams with `==`.** They're equal exactly when their families are.
- **A call fails with `Full` if its result can't fit beside the live diagrams.** Those are unharmed
  and still held, so you can release some and try again.
- **Items and sets may be given in any order,** and repeats count once. A set comes back as a
  `List<zdd.Item>`, smallest first.
- **Sets are numbered from 0 in dictionary order,** as in {}, {0}, {0, 1, 2}, {0, 2}, {1}. A
  position is a `big.Nat`, and a limit is any Int from 0 up. The three *lookups* that use positions
  each begin by counting, so ask for many sets in one call. They work even in a pool with no room
  left.

## Choosing a pool
Give a pool about twice the capacity that's live at once. It only takes memory as it fills.

It leaves dead nodes alone until it stores a quarter of its capacity, or three million nodes if
that's less. At that point it sweeps if at least half of its nodes are dead, and otherwise keeps
them and doubles the point. At its capacity, it sweeps however few are dead.

`Pool.new` has three options:
- `sweep_from` replaces that first point. Pass 0 for the smallest pool, or the capacity for the
  least recomputation.
- `max_results` limits the table of remembered results, which otherwise grows as it's needed. A
  value below the capacity is raised to it. Set it if running out of memory would be worse than
  waiting.
- `name` is a number from 0 to 2^32 - 1, and is 0 by default. Pools that differ in capacity or in
  name refuse each other's handles, apart from `zdd.empty` and `zdd.unit`.

## Limits
**A wrong pool can go unnoticed.** Two pools with the same capacity and name aren't told apart, and
nor are copies of a pool. One's handle can then silently stand for a different family in the other,
so give such pools different names.

These things can be slow:
- **`count` takes quadratic time in a deep diagram with a long count.** Counting
  `exactly_one([0], n)` takes 1.2 s if n is 200,000, and 29 s if it's a million.
- **`counts_by_size` takes time for each size at each node.** So it's quadratic in a deep diagram
  with many sizes: 50,000 sets that each add an item to the last take 9 s.
- **On some lists, `from_sets` takes about 1.5 times as long as a loop of unions,** though it's
  often twice as fast.
- **Below a gap of more than 64 items, checks against different rules may each go through the whole
  family.** Subtracting 499 rules in turn from one family of 100,000 nodes, with such a gap and a
  stray item, took 2.9 s, where it once took 0.04 s.
- **Only checks are sure to be in proportion to the family.** A union with a rule, or a rule minus a
  family, can cost the product of their sizes, like any other operation. The pool only knows that a
  family is a rule while you hold it from `exactly_one`.
- **A check can pay for a sweep, or for earlier calls,** though never much more in all than those
  took. It may grow one of the pool's tables, or index an earlier intersection of rules. If its
  family is itself an intersection of rules, with 128 nodes or more, it may also cross the unrelated
  nodes among that family's own, with 8 bytes of scratch space for each.
- **A pool that's nearly full of live nodes sweeps often,** and each sweep takes time for all of it.
- **A job is slower if it needs many nodes that an earlier job left stored,** since finding a node
  takes far longer than making one. That happens if the earlier result is still held, or if its dead
  nodes haven't been swept because the jobs are small or `sweep_from` is high. A pair of related
  counts on a 14 by 14 board took 18 s with `sweep_from` at the capacity, and 0.64 s in two pools.
  Calling `collect()` between the jobs clears the dead nodes.
- **A low `max_results` can stall a call, with no warning.** An operation that meets more than about
  twice that many pairs of nodes can take exponential time.

**The capacity doesn't bound a pool's memory.** A node takes 9 to 33 bytes, and these come on top:
- **An operation can take 36 bytes for each pair of nodes that it meets,** unless you set
  `max_results`. Two diagrams of 50,000 nodes that need 43 million results take 6 s and 1.2 GB.
- **A lookup takes about 90 bytes for each node of its diagram,** until it returns.
- **Some lookups take quadratic memory in a deep diagram.** `position_of` takes 2.5 GB in the family
  of all sets of 200,000 items. `sets_from` and `sets_at` take as much if a position has about as
  many digits as the count, and `counts_by_size` can too.
- **`from_sets` keeps a sorted copy of its list** until it returns. That's 4 bytes for each item,
  and up to about 100 for each set.
- **A held rule takes a byte for each item from its first choice to its last.**

## What's proved
These hold for a new pool and after any sequence of calls. They cover the fast paths, and a sweep at
any point in an operation.
- **Equal families have equal handles.** Two live diagrams either have the same handle, or one has a
  set that the other lacks.
- **Answers are exact.** Each call that returns a family gives just the sets that the table of calls
  says. `has`, `count`, `counts_by_size` and `census` are right, however large the answer.
- **The lookups are exact.** A set's position is the number of the family's sets before it in
  dictionary order. The three lookups return what the table says, and `position_of` leads each set
  that the other two return back to its position.
- **Collection changes nothing that's live.** No call changes the sets of a diagram that's still
  held, and so none changes its count. `collect` leaves no dead node.
- **A remembered result never names a recycled node.** Each names three stored nodes, and is the
  right answer for the families that those stand for now.
- **`Full` is only reported when it's true.** The live diagrams and the answer would need more nodes
  than the capacity. No dead node is left, and every handle has the holds that it had. The pool
  never stores more nodes than its capacity.
- **Dead nodes linger.** No node is dropped until a sweep. Nor is the result of a call to `union`,
  `intersection` or `difference`, unless that call made no node and many results are kept already.
  Asking for a kept result adds nothing to the nodes made or the results computed in `work`.
- **Making room for new nodes only sweeps** if they'd pass the capacity, or if they'd pass the point
  under "Choosing a pool" and at least half of the stored nodes are dead.
- **A released handle stays dead.** Each call that returns a diagram adds one hold to it, `release`
  takes one away, and no other handle's holds change.
- **Another pool's handle is refused.** Pools that differ in capacity or in name have no live handle
  in common, but for `zdd.empty` and `zdd.unit`. Apart from `is_live`, no call that's given a handle
  returns or reports `Full` unless that handle is live in its pool.
- **A pool sets no limit on its table of results** unless it's given `max_results`. Then the limit
  is that or the capacity, whichever is larger, and no call changes it.

The proofs rely on the claims of the standard library, `big`, `bitset` and `sorted`. Whether a
handle is live, a branch's order, the range of items and the sign of a limit are tested at run time,
on every call.

## What's only tested
- **It isn't proved that a valid call finishes without a panic.** The claims are about calls that
  return or fail with `Full`. Many indexes are guarded at run time, so a slip there would panic.
- **Time and memory are only tested.** That includes what a check or a lookup costs, that the table
  of results keeps within its limit, and the totals in `work`.
- **How much work is reused is mostly tested.** It isn't proved that a whole sweep keeps the results
  whose nodes are live. Losing one would cost time, but wouldn't change an answer.
- **The rest of when a pool sweeps is only tested.** It isn't proved that only making room, `Full`
  and `collect` start a sweep, that the pool sweeps before it's full, or that it doubles the point.

The main tests compare small, crowded pools with a plain model, and inspect every handle, node and
remembered result after each step. Others compare larger diagrams with a textbook version of the
package, force a sweep at each point in an operation, time large jobs, compare tiling counts with
the published ones, and run the two examples above.

## Finding your way in the code
Run `stet prove --thorough` and then `stet test --thorough --scripts` to check a change. NOTES.md
has the rules to keep, and `stet doc FILE --code` prints a file without its proofs.

| Files | What they hold |
|-|-|
| zdd.stet, promises.stet | The public calls and their claims, and the words that those claims use |
| routes.stet | Which of the next three ways an operation takes |
| covers.stet, core/narrowing.stet | *Narrowing*, which intersects a family with a rule in two passes |
| checks.stet | Other checks against a rule |
| combine.stet | Ordinary unions, intersections and differences |
| lists.stet | How a family is made from a list |
| collector.stet | How the pool makes room, and sweeps |
| soundness.stet, stacks.stet, room.stet | What's true of a pool, of an operation's stacks, and of a refusal |
| core/ | The tables, the counts and lookups, and what a diagram means (families.stet) |
| tests/ | Tests of the public calls, timed programs, and what they share (boards.stet and helpers.stet) |
| bench/main.stet | A benchmark of an editor's batch of counts, each of which takes well under a second |
