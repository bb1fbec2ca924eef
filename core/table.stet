// Stores each distinct node once, so that equal families have equal ids.
//
// Most nodes are made just after one of their children, and a sweep keeps the two together. Such a
// node is found by looking next to that child. Each of the others is in the index or the backlog.
//
// A *batch* is a list of nodes that are stored all at once, as one operation's result.

import ./backlog { Backlog }
import ./index { Index }
import ./nodes { Node, NodeId, NodeList, Run, group_size, terminal_count }
import ./reach { Reached }
import ./sieve { Sieve }

// A shorter run is cheaper to index than to keep track of.
const min_waiting_run = 8

// To check a batch, this many waiting nodes may be read for each of its own.
const max_reads_per_node = 32

pub type NodeTable {
  pub readonly nodes: NodeList,
  index: Index,
  backlog: Backlog,

  // The first and last ids of the latest batch, or two terminals if it's been swept.
  batch: (NodeId, NodeId) = (nodes.empty, nodes.empty),
}

pub fn NodeTable.new() -> NodeTable {
  NodeTable { nodes: NodeList.new(), index: Index.new(), backlog: Backlog.new() }
}

// How many nodes are stored, not counting the terminals.
pub inline fn NodeTable.size(self) -> Int { @nodes.end() - terminal_count }

pub inline fn NodeTable.find(edit self, node: Node) -> NodeId? {
  // This has to come first, or each node that's made again would index the runs with its item.
  if @find_indexed(node) is some(id) { return id }
  if @backlog.is_empty() or not @catch_up(node.item, node.earliest_id()) { return none }
  @index.find(@nodes, node)
}

// Does the same, but may miss a node that's in the backlog.
pub inline fn NodeTable.find_indexed(self, node: Node) -> NodeId? {
  if @is_after_child(node) { NodeId(node.earliest_id()) } else { @index.find(@nodes, node) }
}

inline fn NodeTable.is_after_child(self, node: Node) -> Bool {
  node.earliest_id() < @nodes.end() and @nodes.at(node.earliest_id()) == node
}

// Indexes the runs with this item that reach the id `earliest`, and says if there were any.
fn NodeTable.catch_up(edit self, item: u32, earliest: Int) -> Bool {
  var found_any = false
  while @backlog.take_run(item, earliest, proof_only(@nodes.end())) is some(run) {
    @index_run(run)
    found_any = true
  }

  found_any
}

fn NodeTable.index_run(edit self, run: Run) {
  for id in run.start..run.end {
    if id != @nodes.at(id).earliest_id() { @index.add(@nodes, NodeId(id)) }
  }
}

// Stores a node that `find` didn't find.
pub inline fn NodeTable.add(edit self, node: Node) -> NodeId {
  id = NodeId(@nodes.end())
  @nodes.push(node)
  if id != node.earliest_id() { @index.add(@nodes, id) }
  id
}

// Stores a node that has the newest one as a child.
pub inline fn NodeTable.add_on_newest(edit self, node: Node) -> NodeId {
  @nodes.push(node)
  NodeId(@nodes.end() - 1)
}

// Returns true only if none of the nodes at the positions `doubtful` in `batch` is in the backlog.
// It may return false if that would take too long to find out.
pub simd fn NodeTable.backlog_lacks(self, batch: NodeList, doubtful: [u32]) -> Bool {
  if @backlog.is_empty() { return true }

  var waiting = List<Run>(), reads_left = max_reads_per_node * batch.end(), next = 0
  while next < doubtful.size {
    item = batch.at(doubtful[next]).item
    var earliest = @nodes.end()
    while next < doubtful.size and batch.at(doubtful[next]).item == item {
      earliest = min(earliest, batch.at(doubtful[next]).earliest_id())
      next += 1
    }

    reads_left -= @backlog.list_waiting(item, earliest, edit waiting)
    if reads_left < 0 { return false }
  }

  if waiting.is_empty() { return true }

  // Each side is sifted by the other, which leaves very few nodes to compare.
  var sieve = Sieve(doubtful.size), suspects = List<Int>()
  for at in doubtful { sieve.add(batch, at) }
  for run in waiting { sieve.sift(@nodes, run, edit suspects) }
  if suspects.is_empty() { return true }

  sieve = Sieve(4 * suspects.size)
  for id in suspects { sieve.add(@nodes, id) }
  suspect_nodes = Set.of(suspects.map(id => @nodes.at(id)))
  not doubtful.any(at => sieve.passes(batch, at) and suspect_nodes.has(batch.at(at)))
}

// Stores the nodes of a batch, which have to be new and all different. Their children's ids already
// allow for where they'll go, and they're all under the last one.
pub fn NodeTable.add_all(edit self, batch: NodeList) {
  offset = @size()
  @nodes.extend(batch)
  if @size() > offset {
    @batch = (NodeId(offset + terminal_count), NodeId(@nodes.end() - 1))
  }

  for run in batch.runs() {
    moved = Run { item: run.item, start: run.start + offset, end: run.end + offset }
    if run.end - run.start < min_waiting_run { @index_run(moved) } else { @backlog.add(moved) }
  }
}

// Returns an id from which all the nodes up to `root` are known to be under it.
pub fn NodeTable.whole_from(self, root: NodeId) -> NodeId {
  if root == @batch.1 { @batch.0 } else { root }
}

// Adds a free chain of the `count` items before the newest node's, and returns its top.
pub fn NodeTable.add_free_chain(edit self, count: Size) -> NodeId {
  @nodes.push_free_chain(count)
  NodeId(@nodes.end() - 1)
}

// Drops every node but those in `live`, and closes the gaps. The nodes keep their order.
pub simd fn NodeTable.sweep(edit self, live: Reached) {
  first_gap = live.first_gap()

  // The nodes from `solid_from` on all move by the same distance, as there's no gap among them.
  var end = first_gap, solid_from = first_gap
  for group in first_gap / group_size..live.groups.size {
    first = group * group_size
    is_solid = live.groups[group] == u64.max_value()
    if is_solid and @nodes.has_children_from(group, solid_from) {
      @nodes.set_block(end, @nodes.shifted(group, end - first))
      end += group_size
      continue
    }

    if not is_solid { solid_from = first + group_size }
    live.each_in(group, first_gap, id => {
      @nodes.set(end, live.renumbered(@nodes.at(id)))
      end += 1
    })
  }

  @nodes.truncate(end)
  @backlog.renumber(live)
  @batch = if live.has(@batch.1) { (live.rank(@batch.0), live.rank(@batch.1)) } else { (0, 0) }
  @index.reset(@nodes, @index.ids.filter_map(id => if live.has(id) { live.rank(id) } else { none }))
}
