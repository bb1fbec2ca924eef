// Stores each distinct node once, so that equal families have equal ids.
//
// Most nodes are made just after one of their children, and a sweep keeps the two together. Such a
// node is found by looking next to that child. Each of the others is in the index or the backlog.
//
// A *batch* is a list of nodes that are stored all at once, as one operation's result.

import ./backlog { Backlog }
import ./families { are_distinct, extends }
import ./index { Index }
import ./nodes {
  Node, NodeId, NodeList, Run, can_follow, group_size, is_well_formed, take_lane, terminal_count,
}
import ./reach { Reached, has_parent_before }
import ./sieve { Sieve }

// A shorter run is cheaper to index than to keep track of.
const min_waiting_run = 8

// To check a batch, this many waiting nodes may be read for each of its own.
const max_reads_per_node = 32

pub type NodeTable {
  pub readonly nodes: NodeList,
  index: Index,
  backlog: Backlog,

  // The first and last ids of the latest batch, or two terminals if it's been swept.
  batch: (NodeId, NodeId) = (nodes.empty, nodes.empty),
}

// No node is stored twice, and a search would find each one.
pub spec fn NodeTable.is_sound(self) -> Bool {
  opaque

  claim if result { is_well_formed(@nodes.all()) and are_distinct(@nodes.all()) }

  is_well_formed(@nodes.all())
    and are_distinct(@nodes.all())
    and @index.is_sound(@nodes.all())
    and @backlog.is_sound(@nodes.end())
    and is_whole(@nodes.all(), @batch.0, @batch.1)
    and every id in terminal_count..@nodes.end() { @can_find(id) }
}

// The node is just after a child, or in the index, or in the backlog.
spec fn NodeTable.can_find(self, id: Int) -> Bool {
  0 <= id < min(@nodes.end(), 1 << 32)
    and (@nodes.all()[id].earliest_id() == id
      or @index.ids.has(u32(id))
      or @backlog.is_waiting(@nodes.all()[id].item, id))
}

// Each node from `first` on has a parent that isn't after `last`, so they're all under that one.
pub spec fn is_whole(list: [Node], first: Int, last: Int) -> Bool {
  (first == last or terminal_count <= first < last)
    and last < list.size
    and every id in first..last { has_parent_before(list, id, last + 1) }
}

pub spec fn NodeTable.lacks(self, node: Node) -> Bool {
  every id in terminal_count..@nodes.end() { @nodes.all()[id] != node }
}

// If the node is stored at all, it's in the backlog.
pub spec fn NodeTable.only_waits(self, node: Node) -> Bool {
  opaque
  every id in terminal_count..@nodes.end() {
    if @nodes.all()[id] == node { @backlog.is_waiting(node.item, id) }
  }
}

pub fn NodeTable.new() -> NodeTable {
  claim result.is_sound() and result.size() == 0

  NodeTable { nodes: NodeList.new(), index: Index.new(), backlog: Backlog.new() }
}

// How many nodes are stored, not counting the terminals.
pub inline fn NodeTable.size(self) -> Int { @nodes.end() - terminal_count }

pub inline fn NodeTable.find(edit self, node: Node) -> NodeId? {
  claim if (old self).is_sound() { @is_sound() }
  claim if (old self).is_sound() {
    if result is some(id) { id < @nodes.end() and @nodes.all()[id] == node } else { @lacks(node) }
  }

  proof unfold @is_sound()

  // This has to come first, or each node that's made again would index the runs with its item.
  if @find_indexed(node) is some(id) { return id }
  if @backlog.is_empty() or not @catch_up(node.item, node.earliest_id()) { return none }
  @index.find(@nodes, node)
}

// Does the same, but may miss a node that's in the backlog.
pub inline fn NodeTable.find_indexed(self, node: Node) -> NodeId? {
  claim if @is_sound() {
    if result is some(id) {
      id < @nodes.end() and @nodes.all()[id] == node
    } else {
      @only_waits(node)
    }
  }

  claim if result is none { not @is_after_child(node) }

  if @is_after_child(node) { NodeId(node.earliest_id()) } else { @index.find(@nodes, node) }
}

inline fn NodeTable.is_after_child(self, node: Node) -> Bool {
  node.earliest_id() < @nodes.end() and @nodes.at(node.earliest_id()) == node
}

// Indexes the runs with this item that reach the id `earliest`, and says if there were any.
fn NodeTable.catch_up(edit self, item: u32, earliest: Int) -> Bool {
  spec is_ready = (old self).is_sound()
  claim if is_ready { @is_sound() }
  claim if is_ready {
    every id: u32 { id < earliest or not @backlog.is_waiting(item, id) }
  }

  claim result or @index.ids == old @index.ids

  var found_any = false
  while @backlog.take_run(item, earliest, proof_only(@nodes.end())) is some(run) {
    invariant if is_ready { @is_sound() }

    @index_run(run)
    found_any = true
  }

  found_any
}

fn NodeTable.index_run(edit self, run: Run) {
  spec is_ready = (old @index).is_sound((old @nodes).all()) and run.start >= terminal_count
  claim if is_ready { @index.is_sound(@nodes.all()) }
  claim every id in old @index.ids { @index.ids.has(id) }
  claim every id in run.start..min(run.end, 1 << 32) {
    id < @nodes.end() and (@nodes.all()[id].earliest_id() == id or @index.ids.has(u32(id)))
  }

  for id in run.start..run.end {
    if id != @nodes.at(id).earliest_id() { @index.add(@nodes, NodeId(id)) }
  }
}

// Stores a node that `find` didn't find.
pub inline fn NodeTable.add(edit self, node: Node) -> NodeId {
  spec is_ready = (old self).is_sound()
    and (old self).lacks(node)
    and can_follow(old @nodes.all(), old @nodes.end(), node)
  claim result == old @nodes.end() and @nodes.all() == old @nodes.all() + [node]
  claim if is_ready { @is_sound() }

  id = NodeId(@nodes.end())
  @nodes.push(node)
  proof if is_ready { (old self).can_grow(@nodes.all()) }
  if id != node.earliest_id() { @index.add(@nodes, id) }
  id
}

// What stays true when nodes are pushed, even before the index or the backlog is told.
proof fn NodeTable.can_grow(self, list: [Node]) {
  require @is_sound(), extends(list, @nodes.all())
  claim @index.is_sound(list) and @backlog.is_sound(@nodes.end()) and @backlog.is_sound(list.size)
  claim is_whole(list, @batch.0, @batch.1)
  claim every id in terminal_count..@nodes.end() { @can_find(id) }

  unfold @is_sound()
}

// Stores a node that has the newest one as a child. That has no parent yet, so this node is new.
pub inline fn NodeTable.add_on_newest(edit self, node: Node) -> NodeId {
  spec is_ready = (old self).is_sound()
    and node.earliest_id() == old @nodes.end()
    and can_follow(old @nodes.all(), old @nodes.end(), node)
  claim result == old @nodes.end() and @nodes.all() == old @nodes.all() + [node]
  claim if is_ready { @is_sound() }

  @nodes.push(node)
  proof if is_ready { (old self).can_grow(@nodes.all()) }
  NodeId(@nodes.end() - 1)
}

// Returns true only if none of the nodes at the positions `doubtful` in `batch` is in the backlog.
// It may return false if that would take too long to find out.
pub simd fn NodeTable.backlog_lacks(self, batch: NodeList, doubtful: [u32]) -> Bool {
  claim every at in doubtful {
    if result and @is_sound() and at < batch.end() and @only_waits(batch.all()[at]) {
      @lacks(batch.all()[at])
    }
  }

  proof unfold @is_sound()
  proof if @is_sound() { @backlog.ignores_later_nodes(@nodes.end(), 1 << 32) }

  if @backlog.is_empty() { return true }

  var waiting = List<Run>(), reads_left = max_reads_per_node * batch.end(), next = 0
  while next < doubtful.size {
    invariant every at in doubtful[..next] {
      at < batch.end() and (not @is_sound() or @is_among(waiting, batch.all()[at]))
    }

    spec first = next
    item = batch.at(doubtful[next]).item
    var earliest = @nodes.end()
    while next < doubtful.size and batch.at(doubtful[next]).item == item {
      invariant every at in doubtful[first..next] {
        at < batch.end()
          and batch.all()[at].item == item
          and earliest <= batch.all()[at].earliest_id()
      }

      earliest = min(earliest, batch.at(doubtful[next]).earliest_id())
      next += 1
    }

    reads_left -= @backlog.list_waiting(item, earliest, edit waiting)
    if reads_left < 0 { return false }
  }

  if waiting.is_empty() { return true }

  // Each side is sifted by the other, which leaves very few nodes to compare.
  var sieve = Sieve(doubtful.size), suspects = List<Int>()
  for done, at in doubtful {
    invariant every earlier in doubtful[..done] { sieve.lets_through(batch.all()[earlier]) }

    sieve.add(batch, at)
  }

  for done, run in waiting {
    invariant every earlier in waiting[..done] {
      sieve.has_sifted(@nodes.all(), earlier.start, earlier.end, suspects)
    }

    sieve.sift(@nodes, run, edit suspects)
  }

  prove every at in doubtful {
    every id in terminal_count..@nodes.end() {
      if @is_sound() and @only_waits(batch.all()[at]) and @nodes.all()[id] == batch.all()[at] {
        suspects.has(id)
      }
    }
  }

  if suspects.is_empty() { return true }

  sieve = Sieve(4 * suspects.size)
  for done, id in suspects {
    invariant every earlier in suspects[..done] {
      0 <= earlier < @nodes.end() and sieve.lets_through(@nodes.all()[earlier])
    }

    sieve.add(@nodes, id)
  }

  suspect_nodes = Set.of(suspects.map(id => @nodes.at(id)))
  not doubtful.any(at => sieve.passes(batch, at) and suspect_nodes.has(batch.at(at)))
}

// If the node is in the backlog, it's in one of these runs.
spec fn NodeTable.is_among(self, runs: [Run], node: Node) -> Bool {
  every id in terminal_count..@nodes.end() {
    if @nodes.all()[id] == node and @backlog.is_waiting(node.item, id) {
      any run in runs { run.has(node.item, id) }
    }
  }
}

// Stores the nodes of a batch, which have to be new and all different. Their children's ids already
// allow for where they'll go, and they're all under the last one.
pub fn NodeTable.add_all(edit self, batch: NodeList) {
  spec all = old @nodes.all() + batch.all()[terminal_count..]
  spec is_ready = (old self).is_sound()
    and is_well_formed(all)
    and are_distinct(all)
    and (batch.end() == terminal_count or is_whole(all, old @nodes.end(), all.size - 1))
  claim @nodes.all() == all
  claim if is_ready { @is_sound() }

  offset = @size()
  @nodes.extend(batch)
  if @size() > offset {
    @batch = (NodeId(offset + terminal_count), NodeId(@nodes.end() - 1))
  }

  runs = batch.runs()
  for done, run in runs {
    spec end = nodes.end_of_runs(runs, done) + offset

    invariant if is_ready { @index.is_sound(all) and @backlog.is_sound(end) }
    invariant if is_ready {
      every id in terminal_count..end { @can_find(id) }
    }

    moved = Run { item: run.item, start: run.start + offset, end: run.end + offset }
    if run.end - run.start < min_waiting_run { @index_run(moved) } else { @backlog.add(moved) }
  }
}

// Returns an id from which all the nodes up to `root` are known to be under it.
pub fn NodeTable.whole_from(self, root: NodeId) -> NodeId {
  claim if @is_sound() and root < @nodes.end() { is_whole(@nodes.all(), result, root) }

  if root == @batch.1 { @batch.0 } else { root }
}

// Adds a free chain of the `count` items before the newest node's, and returns its top.
pub fn NodeTable.add_free_chain(edit self, count: Size) -> NodeId {
  claim result == old @nodes.end() + count - 1 and @nodes.end() == result + 1
  claim extends(@nodes.all(), old @nodes.all())
  claim every id in old @nodes.end()..@nodes.end() {
    nodes.is_free_on(@nodes.all()[id], id - 1, @nodes.all()[id - 1])
  }

  claim if (old self).is_sound() { @is_sound() }

  @nodes.push_free_chain(count)
  proof if (old self).is_sound() { (old self).can_grow(@nodes.all()) }
  NodeId(@nodes.end() - 1)
}

// Drops every node but those in `live`, and closes the gaps. The nodes keep their order.
pub fn NodeTable.sweep(edit self, live: Reached) {
  spec before = old @nodes.all()
  spec is_ready = (old self).is_sound() and live.is_closed(before)
  claim @nodes.end() <= old @nodes.end()
  claim if is_ready { @is_sound() and live.moves(before, @nodes.all()) }

  proof if is_ready {
    @can_grow(before)
    @backlog.ignores_later_nodes(before.size, 1 << 32)
  }

  close_gaps(edit @nodes, live)
  proof if is_ready {
    live.keeps_form(before, @nodes.all())
    live.moves_together(0, terminal_count)
  }

  proof if is_ready and live.is_live(@batch.1) {
    stays_whole(live, before, @nodes.all(), @batch.0, @batch.1)
  }

  @backlog.renumber(live)
  @batch = if live.has(@batch.1) { (live.rank(@batch.0), live.rank(@batch.1)) } else { (0, 0) }
  @index.reset(@nodes, renumbered(@index.ids, live))

  // A node that was just after a child still is, since no gap lay between them.
  prove every id in terminal_count..@nodes.end() {
    if is_ready { @can_find(id) }
  } by {
    source = live.old_id(id)
    prove terminal_count <= source < before.size and (old self).can_find(source)
    prove live.renumbers(before[source], @nodes.all()[id])
    if before[source].earliest_id() == source { live.moves_together(source - 1, source) }
  }
}

// Returns the new ids of those that are live.
inline fn renumbered(ids: [NodeId], live: Reached) -> List<NodeId> {
  claim every id in ids {
    if live.is_live(id) {
      any kept in result { kept == live.new_id(id) }
    }
  }

  claim every kept in result {
    any id in ids { kept == live.new_id(id) }
  }

  ids.filter_map(id => if live.has(id) { live.rank(id) } else { none })
}

simd fn close_gaps(edit list: NodeList, live: Reached) {
  spec before = old list.all()
  spec is_ready = is_well_formed(before) and live.is_closed(before)
  claim list.end() <= before.size
  claim if is_ready { live.moves(before, list.all()) }

  first_gap = live.first_gap()
  prove every id in 0..first_gap + 1 { live.new_id(id) == id }
  proof nodes.compact_nodes_are_small(list)

  // The nodes from `solid_from` on all move by the same distance, as there's no gap among them.
  var end = first_gap, solid_from = first_gap
  for group in first_gap / group_size..live.groups.size {
    spec done = max(group * group_size, first_gap)

    invariant list.end() == before.size and list.is_compact() == (old list).is_compact()
    invariant end == live.new_id(done) and every id in solid_from..done { live.is_live(id) }
    invariant if is_ready { is_moving(live, before, list.all(), done) }

    first = group * group_size
    is_solid = live.groups[group] == u64.max_value()
    proof live.has_lanes(group)
    if is_solid and list.has_children_from(group, solid_from) {
      prove first_gap <= first
      prove every id in min(solid_from, first)..first + group_size + 1 {
        live.new_id(id) == id + end - first
      } by {
        live.moves_together(min(id, first), max(id, first))
      }

      block = list.shifted(group, end - first)
      prove every id in first..first + group_size {
        if is_ready { live.renumbers(before[id], block.node(id - first)) }
      } by {
        prove list.all()[id] == before[id] and nodes.is_small(before[id])
        prove nodes.can_shift(before[id], end - first)
      }

      list.set_block(end, block)
      end += group_size
      continue
    }

    if not is_solid { solid_from = first + group_size }
    var lanes = live.lanes_from(group, first_gap)
    spec var next = max(first, first_gap)
    while lanes != 0 {
      invariant first <= next <= first + group_size and end == live.new_id(next)
      invariant every id in first..first + group_size {
        has_bit(lanes, id - first) == (id >= next and live.is_live(id))
      }

      invariant if is_ready { is_moving(live, before, list.all(), next) }

      id = take_lane(group, edit lanes)
      proof live.skips_gaps(next, id)
      proof live.moves_together(id, id + 1)
      list.set(end, live.renumbered(list.at(id)))
      end += 1
      spec next = id + 1
    }

    proof live.skips_gaps(next, first + group_size)
  }

  prove if is_ready { live.size <= before.size } by {
    prove live.old_id(live.size - 1) < before.size
  }

  list.truncate(end)
}

// The live nodes before `done` have been moved, and none from there on has been written over.
spec fn is_moving(live: Reached, before: [Node], list: [Node], done: Size) -> Bool {
  list.size == before.size
    and live.has_moved(before, list, done)
    and every id in done..list.size { list[id] == before[id] }
}

pub proof fn whole_is_live(live: Reached, list: [Node], first: Int, last: Int, id: Int) {
  require live.is_closed(list), is_whole(list, first, last), live.is_live(last), first <= id <= last
  decreases last - id
  claim live.is_live(id)

  prove every parent in id + 1..last + 1 { live.is_live(parent) } by {
    whole_is_live(live, list, first, last, parent)
  }
}

proof fn stays_whole(live: Reached, before: [Node], after: [Node], first: Int, last: Int) {
  require live.is_closed(before),
    live.moves(before, after),
    is_whole(before, first, last),
    live.is_live(last)
  claim is_whole(after, live.new_id(first), live.new_id(last))

  prove every id in first..last + 1 { live.is_live(id) } by {
    whole_is_live(live, before, first, last, id)
  }

  prove every id in live.new_id(first)..live.new_id(last) {
    has_parent_before(after, id, live.new_id(last) + 1)
  } by {
    source = live.old_id(id)
    prove first <= source < last and has_parent_before(before, source, last + 1)
  }
}
