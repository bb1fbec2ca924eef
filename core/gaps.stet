// Decides how far narrowing may go through the ids that lie between a family's nodes.
//
// Its first pass takes a step for each group of ids below the root, whether or not the family has a
// node there. So if the nodes are too far apart, it would spend its time on the gaps.

import ./nodes { NodeId, NodeList, terminal_count }

// The pass may cover this many groups, and some more for each node that the family is known to
// have.
const free_groups = 1024
const groups_per_node = 8

// A family with fewer nodes than this is small, and has to make do with those groups.
const min_large_size = free_groups / groups_per_node

pub type GapBudget {
  // A large exact cover may go further, since making its answer any other way would index the
  // backlog. Each result that narrowing computes earns one more group for that, so it can't lose
  // more time than it has saved.
  spare_groups: Size = 0,

  // These are about the family that's being narrowed. A search has found this many of its nodes.
  is_cover: Bool = false,
  nodes_found: Int = 0,
}

pub fn GapBudget.new() -> GapBudget { GapBudget {} }

// Turns to another family.
pub fn GapBudget.start(edit self, is_cover: Bool) {
  self = GapBudget { spare_groups: @spare_groups, is_cover }
}

pub fn GapBudget.earn(edit self, results_computed: Int) { @spare_groups += results_computed }

// Says if the pass may cross an empty group that's `depth` groups below the root's.
pub inline fn GapBudget.may_cross(
  edit self,
  list: NodeList,
  root: NodeId,
  depth: Int,
  nodes_marked: Int,
) -> Bool {
  while depth > free_groups + groups_per_node * max(nodes_marked, @nodes_found) {
    if @is_cover and @nodes_found >= min_large_size and @spare_groups > 0 {
      @spare_groups -= 1
      return true
    }

    if not @finds_more_nodes(list, root) { return false }
  }

  true
}

// A large family can have a few new nodes far above the rest, and looks small to the pass until
// that gap is crossed. So this searches it, and says if it has enough nodes to go twice as far.
fn GapBudget.finds_more_nodes(edit self, list: NodeList, root: NodeId) -> Bool {
  enough = 2 * @nodes_found + min_large_size
  var seen = Set<NodeId>(), waiting: List<NodeId> = [root]
  while seen.size < 2 * enough and waiting.pop() is some(id) {
    if id >= terminal_count and seen.add(id) { waiting.extend([list.at(id).low, list.at(id).high]) }
  }

  @nodes_found = seen.size
  @nodes_found >= enough
}
