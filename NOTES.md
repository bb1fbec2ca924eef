# Notes

## Open questions about the spec
None.

## Rules that must always hold
1. Two live diagrams have the same handle exactly when they have the same sets, however each was
   built.
2. Every answer is exact, however large it is. That covers unions, intersections, differences,
   counts and counts by size, and a family that's made from a list has every set in it and no other.
3. Collection never changes a live diagram or its count, even partway through an operation.
4. A remembered result can revive a dead node without working it out again, until that node is
   swept. It never names a recycled node.
5. The pool never stores more nodes than its capacity. It's reported full only after all dead nodes
   have been reclaimed, and only if the answer's own nodes can't fit beside the live diagrams. So
   neither a list's order nor its repeats decide whether it fits.
6. A handle that has been released, or is from a pool of another capacity or name, never stands for
   a family in this pool, unless it's `zdd.empty` or `zdd.unit`. A call refuses it even where the
   answer wouldn't depend on it.
7. The positions from 0 to one less than the count give each of a family's sets exactly once, in
   dictionary order, and each set's position leads back to it. How the family was built, and what
   has been swept, make no difference.
8. Counts by size and the lookups only read. They make no node, take no hold and start no sweep.
9. A *check* intersects a family with a *rule*, which is an `exactly_one` family, or subtracts the
   rule from it. It never costs the size of the family times the size of the rule.

## Other rules
- The unfinished result of a call that didn't fit is swept, so a retry has to work it out again.
- A family that's revived after its last release gets a new handle.
- `zdd.empty` and `zdd.unit` take no room and are always live. Releasing them does nothing.
- Items run from 0 to 2^32 - 2, and the capacity does too, since both are stored in 32 bits.
- On a long list, `from_sets` should keep up with a loop of unions, except that on some lists it
  takes about 1.5 times as long. Its stack takes up to 60 bytes for each item of the longest
  beginning that two sets share.
- With the default options, two related jobs should take at most three times as long in one pool as
  in two, except where README.md says that they don't.
- Every union, intersection and difference keeps its own result until a sweep takes one of its three
  diagrams. If the call made no node, that's only so while fewer calls' results are kept in all than
  there are nodes (or than 64). These don't count toward `max_results`, and there are at most about
  two for each node that the pool has held at once.
- The three operations share one table for their other results. It grows from 64 entries of 12
  bytes, and each sweep halves it until it has at most four entries for each node.
- An operation that isn't a check also remembers the results of the smaller questions on its way,
  except before it first forks (for up to 256 steps). So adding a single set follows one path.
- A check remembers those smaller results if it's a difference, if the family may have an item past
  the rule's, if its nodes are few and far apart, or while the rule's count of repeats is 2 or more.
  An intersection is a repeat if it makes at most one node for every 8 results, or if it remembers
  them. Each sweep halves the count. Where the family doesn't fork, it may remember only one in 16.
- A result that isn't kept as a call's own can be forgotten though its nodes are live, when a newer
  one takes its slot, or when a sweep or a change of the table's size leaves it with 16 taken slots
  in a row.
- An intersection of two rules costs no more than a check of the one with fewer items.
- A check needn't go through the nodes that its family shares with the rule, or repeat what another
  rule with the same end worked out. But it may do both below a point where the family skips more
  than 64 items: as far as the last choice, or to the end if the family may have a stray item.
- A node takes 9 bytes, or 13 once the pool has had an item above 65,534 or 2^24 nodes at a time.
  One that has to be in the hash table takes 12 to 20 more.
- A lookup never steps through the earlier sets, and one call for many sets doesn't cost a whole
  count for each. A listed set takes time for its items, and a set that's asked for by its position
  takes a binary search and a subtraction for each item.
- `sets_from` and `sets_at` keep about as many digits at each node as their largest position has, or
  about 40 if that's more.
