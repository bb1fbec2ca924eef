# Notes

## Open questions about the spec
None.

## Rules that must always hold
1. Two live diagrams for the same family have the same handle, and different families never do.
2. A union, an intersection, a difference, a count or a count by size is exact, however large it is.
3. Collection never changes a live diagram or its count, even partway through an operation.
4. A remembered result never names a recycled node.
5. The pool is reported full only after all dead nodes have been reclaimed, and only if the answer
   can't fit beside the live diagrams. It never stores more nodes than its capacity.
6. Until a dead node is swept, a remembered result can revive it without working it out again.
7. A handle that has been released never stands for some other family.
8. A handle from a pool of another capacity or name never stands for a family in this one, unless
   it's `zdd.empty` or `zdd.unit`.
9. The positions from 0 to one less than the count give each of a family's sets exactly once, in
   dictionary order, and each set's position leads back to it. How the family was built, and what
   has been swept, make no difference.
10. Counts by size and the lookups only read. They make no node, take no hold and start no sweep.
11. A call refuses a handle that isn't live, even where the answer wouldn't depend on it.
12. A family that's made from a list has every set in the list and no other. The order of the sets
    or of their items, and any repeats, make no difference to its handle or to whether it fits.
13. A *check* intersects a family with a *rule*, which is an `exactly_one` family, or subtracts the
    rule from it. It never costs the size of the family times the size of the rule.

## Other rules
- By default, dead nodes are left alone until the pool stores a quarter of its capacity, or three
  million nodes if that's less. From then on they're swept if at least half of the stored nodes are
  dead, or if there's no free node left.
- The unfinished result of a call that didn't fit is dead, so it's swept before the pool is reported
  full. A retry has to work it out again.
- A nearly full pool may be slow. It sweeps as often as it has to, since it mustn't report full while
  a node is dead.
- With the default options, two related jobs should take at most three times as long in one pool as
  in two. README.md says where they don't.
- A family that's revived after its last release gets a new handle. The old one stays dead.
- `zdd.empty` and `zdd.unit` take no room and are always live. Releasing them does nothing.
- Items run from 0 to 2^32 - 2, and the capacity does too, since both are stored in 32 bits.
- A list of items may be in any order, and repeats count once.
- Making a family from a list takes room only for that family's own nodes, as rule 5 asks. So it can
  fit where a loop of unions wouldn't. On a long list it should be no slower than that loop.
- A call's own result is kept until a sweep takes one of its three diagrams. If the call made no
  node, that's only so while fewer calls' results are kept in all than there are nodes (or than 64).
- Any other result can be forgotten though its nodes are live, when a newer one takes its slot, or
  when a sweep or a change of the table's size leaves it with 16 taken slots in a row.
- Every union, intersection and difference remembers its own result. One that isn't a check also
  remembers those of the smaller questions on its way, except before it first forks (for up to 256
  steps).
- The three operations share one table of results, so `max_results` limits them all together.
- A check remembers the smaller results if it's a difference, if the family may have an item past
  the rule's, if its nodes are few and far apart, or while the rule's count of repeats is 2 or more.
  An intersection is a repeat if it makes at most one node for every 8 results, or if it remembers
  them. Each sweep halves the count. Where the family doesn't fork, it may remember only one in 16.
- A check needn't go through the nodes that its family shares with the rule, or repeat what another
  rule with the same end worked out. But it may do both below a point where the family skips more
  than 64 items: as far as the last choice, or to the end if the family may have a stray item.
- A lookup never steps through the earlier sets, and one call for many sets doesn't cost a whole
  count for each, even in a family where a set has to be picked from very many first items.
- `sets_from` and `sets_at` keep about as many digits at each node as their largest position has, or
  about 40 if that's more, however long the count is. `position_of` keeps exact counts.
