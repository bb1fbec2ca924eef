// Decides which rules to narrow by, and which to leave to the memo.
//
// Narrowing is by far the quicker way to make new nodes, but it remembers nothing on its way. So if
// a rule keeps meeting families that share most of their nodes, it would go through those nodes
// each time, where the memo would go through them once.

import ./nodes { NodeId }
import ./reach { Reached }

// Each of two related jobs can use a rule once, and find that its answer was already there.
const max_repeats = 2

// An intersection that computes this many results for each node that it makes is mostly going over
// old ground.
const results_per_node = 8

pub type Reuse {
  // For the root of a rule, how many of its recent intersections went over old ground, or were left
  // to the memo.
  repeats: Map<NodeId, Int> = Map(),
}

pub fn Reuse.new() -> Reuse { Reuse {} }

pub fn Reuse.favors_memo(self, rule: NodeId) -> Bool { (@repeats.get(rule) else 0) >= max_repeats }

// Notes what narrowing did for one intersection. Both numbers are 0 if that was left to the memo.
pub fn Reuse.record(edit self, rule: NodeId, results_computed: Int, nodes_made: Int) {
  if results_computed >= results_per_node * nodes_made { @repeats.increment(rule) }
}

// Follows the rules to where a sweep moves them. Their counts are halved, so that one that's only
// used now and then goes back to narrowing.
pub fn Reuse.sweep(edit self, live: Reached) {
  var kept = Reuse {}
  for rule, count in @repeats {
    if count > 1 and live.has(rule) { kept.repeats[live.rank(rule)] = count / 2 }
  }

  self = kept
}
