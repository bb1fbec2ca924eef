// Makes a family from a list of sets.
//
// A loop of unions would need room for the families on its way, and could report the pool full
// though the answer fits. So this sorts the sets, and makes only the answer's own nodes, from the
// bottom up. It keeps its own stack, since a set can be as long as the pool is large.

part of zdd

// Returns the sets in dictionary order, each with its items in order. One may still be there twice.
fn sorted_sets(lists: [List<Item>]) -> List<List<u32>> {
  claim families.are_sorted(result) and families.have_same_sets(result, as_sets(lists))

  // A repeat costs far less to drop than to sort, but hashing every set would slow a list that has
  // none. So a set is only hashed if an earlier one had the same checksum.
  var sets = List<List<u32>>(), checksums = Set<u32>(), suspects = Set<List<u32>>()
  for done, items in lists {
    invariant every earlier in lists[..done] {
      sets.has(distinct_in_order(earlier)) or suspects.has(distinct_in_order(earlier))
    }

    invariant every set in sets { as_sets(lists).has(set) }
    invariant every set in suspects { as_sets(lists).has(set) }

    set = if is_rising(items) { items.map(item => u32(item)) } else { distinct_in_order(items) }
    if checksums.add(checksum(set)) { sets.push(set) } else { suspects.put(set) }
  }

  sets.append(suspects.into_list())
  sorting.sort_sets(edit sets)
  sets
}

spec fn as_sets(lists: [List<Item>]) -> [[u32]] { lists.map(items => distinct_in_order(items)) }

fn is_rising(items: [Item]) -> Bool {
  claim result == every at in 1..items.size { items[at - 1] < items[at] }

  for at in 1..items.size {
    if items[at - 1] >= items[at] { return false }
  }

  true
}

fn checksum(set: [u32]) -> u32 {
  var sum: u32 = 0
  for item in set { sum = sum +% item }
  sum
}

// Returns the node for these sets, which have to be in dictionary order.
fn Pool.make_listed(edit self, sets: [List<u32>]) -> NodeId fails Full {
  spec before = old self
  spec wanted = Span { start: 0, end: sets.size, depth: 0 }.rests(sets)
  spec is_ready = before.is_valid() and families.are_sorted(sets) and wanted.is_reduced()
  claim if is_ready and fails { @has_given_up(before) and before.overflows_with(wanted) }
  claim if is_ready and succeeds { @is_back(before) and @is_node_for(result, wanted) }

  // The span's sets are still to be added to `made`, which has those that came after them. For each
  // fork above, the same is set aside.
  var span = Span { start: 0, end: sets.size, depth: 0 }, forks = List<Fork>()
  var made = chain_end(span, sets)
  proof unfold completes(sets, forks, @unfinished_view(), wanted, wanted)
  loop {
    invariant if is_ready {
      @uses_only_unfinished(before)
        and made < @list().size
        and span.is_in(sets)
        and completes(sets, forks, @unfinished_view(), span.onto(sets, @family_at(made)), wanted)
    }

    spec lows = @unfinished_view()
    spec whole = span.onto(sets, @family_at(made))
    spec above = forks
    if span.fork(sets, proof_only(@family_at(made))) is some(fork) {
      @set_aside(made)
      forks.push(fork)
      span = fork.having
      prove if is_ready {
        completes(sets, forks, @unfinished_view(), span.rests(sets), wanted)
      } by {
        prove forks[..above.size] == above and @unfinished_view()[..lows.size] == lows
        unfold completes(sets, forks, @unfinished_view(), span.rests(sets), wanted)
      }

      if span.end - span.start == 1 {
        proof if is_ready {
          span.has_one_rest(sets)
          forks_are_in(sets, forks, @unfinished_view(), span.rests(sets), wanted)
          @is_step_toward(before, span.rests(sets), wanted)
        }

        // Most nodes are usually for the end of just one set, and those needn't use the stack.
        made = @make_only(sets[span.start][span.depth..])
        span = Span { ..span, end: span.start }
        proof span.keeps(sets, @family_at(made))
      } else {
        made = chain_end(span, sets)
      }
    } else {
      proof unfold completes(sets, forks, lows, whole, wanted)
      fork = forks.pop() else return made
      span = fork.lacking
      low = @take_unfinished()
      spec piece = Family.split(fork.item, @family_at(low), @family_at(made))
      proof if is_ready {
        prove @unfinished_view() == lows[..lows.size - 1] and @family_at(low) == lows[lows.size - 1]
        forks_are_in(sets, forks, @unfinished_view(), span.onto(sets, piece), wanted)
        span.keeps(sets, piece)
        wanted.has_parts_of(span.onto(sets, piece), piece)
        wanted.has_reduced_parts(piece)
        @is_step_toward(before, piece, wanted)
      }

      made = @make(fork.item, low, made)
    }
  }
}

// Returns the node for the family of just this set, whose items have to be in order.
fn Pool.make_only(edit self, set: [u32]) -> NodeId fails Full {
  spec before = old self
  spec wanted = families.only(set)
  spec is_ready = before.uses_only_unfinished(before) and wanted.is_reduced()
  claim if is_ready and fails { @has_given_up(before) and before.overflows_with(wanted) }
  claim if is_ready and succeeds { @keeps(before) and @is_node_for(result, wanted) }

  var root = nodes.unit
  for left, item in reverse set {
    invariant if is_ready {
      @keeps(before) and @is_node_for(root, families.only(set[left..]))
    }

    proof if is_ready {
      families.only_has_tails(set, left)
      wanted.has_reduced_parts(families.only(set[left..]))
      @is_step_toward(before, families.only(set[left..]), wanted)
    }

    root = @make(item, nodes.empty, root)
  }

  root
}

// Returns the terminal that's reached by leaving out every item that the span's sets have next.
inline fn chain_end(span: Span, sets: [List<u32>]) -> NodeId {
  if span.has_ended_set(sets) { nodes.unit } else { nodes.empty }
}

// Returns a number that's above all the items of these sets, which each have theirs in order.
fn item_end_of(sets: [List<u32>]) -> Int {
  claim every set in sets {
    if spans.is_set(set) {
      every item in set { item < result }
    }
  }

  var end = 0
  for set in sets {
    if set.last() is some(item) { end = max(end, Int(item) + 1) }
  }

  end
}
