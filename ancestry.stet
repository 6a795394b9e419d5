// Follows parent links as they stood at some moment. A stale link still says who the parent is.
// Wherever a function takes `histories`, that's every node's history, listed by NodeId.

part proofs/ancestry

import ./history { History, NodeId, Sample }

// Returns a node, its parent, and so on up to its root.
pub fn lineage<T: Owned>(histories: [History<T>], node: NodeId, at: Moment) -> List<NodeId> {
  proved require node < histories.size and has_known_parents(histories)
  proved require is_forest(histories, at)
  claim is_lineage(histories, result, at) and result[0] == node
  claim every member in result { member < histories.size }

  // A lineage has no node twice, so this always gets to the root.
  var nodes: List<NodeId> = [node]
  for steps in 0..histories.size {
    // The loop never runs out of steps.
    invariant steps < histories.size
    invariant reaches_root(histories, nodes[nodes.size - 1], at, histories.size - 1 - steps)

    parent = histories[nodes[nodes.size - 1]].parent_at(at) else break
    nodes.push(parent)
  }

  nodes
}

// Counts the nodes that two lineages have in common, which are at their ends.
pub fn count_shared(a: [NodeId], b: [NodeId]) -> Int {
  claim is_shared_count(a, b, result)

  var shared = 0
  while shared < min(a.size, b.size) and a[a.size - 1 - shared] == b[b.size - 1 - shared] {
    shared += 1
  }

  shared
}

// The claims about ancestors, here and elsewhere, are written in terms of these definitions.

// A number of links, with no upper limit.
pub spec data Steps { count: Int }

pub spec fn sample_of<T: Owned>(histories: [History<T>], node: NodeId, at: Moment) -> Sample<T>? {
  if node < histories.size { histories[node].in_force(at) } else { none }
}

pub spec fn parent_of<T: Owned>(histories: [History<T>], node: NodeId, at: Moment) -> NodeId? {
  sample_of(histories, node, at)?.parent
}

// Whether every parent has a history of its own.
pub spec fn has_known_parents<T: Owned>(histories: [History<T>]) -> Bool {
  every links in histories {
    every parent: NodeId {
      if links.parents.has(parent) { parent < histories.size }
    }
  }
}

// Whether each of some nodes is the child of the next, and the last is a root.
pub spec fn is_lineage<T: Owned>(histories: [History<T>], nodes: [NodeId], at: Moment) -> Bool {
  nodes.size > 0
    and parent_of(histories, nodes[nodes.size - 1], at) is none
    and every i in 0..nodes.size - 1 { parent_of(histories, nodes[i], at) == nodes[i + 1] }
}

// Whether two lists end with exactly this many of the same nodes.
pub spec fn is_shared_count(a: [NodeId], b: [NodeId], count: Int) -> Bool {
  0 <= count <= min(a.size, b.size)
    and (every i in a.size - count..a.size { a[i] == b[i - a.size + b.size] })
    and (count == min(a.size, b.size) or a[a.size - 1 - count] != b[b.size - 1 - count])
}

// Whether the path between `a` and `b` has the link from `child` to its parent. It does if just one
// of them is under that child.
pub spec fn is_on_path<T: Owned>(
  histories: [History<T>],
  child: NodeId,
  a: NodeId,
  b: NodeId,
  at: Moment,
) -> Bool {
  is_under(histories, a, child, at) != is_under(histories, b, child, at)
}

pub spec fn are_connected<T: Owned>(
  histories: [History<T>],
  a: NodeId,
  b: NodeId,
  at: Moment,
) -> Bool {
  any top: NodeId {
    is_under(histories, a, top, at) and is_under(histories, b, top, at)
  }
}

// Whether following at most `steps` links leads to a root, which it never does from a cycle.
pub spec fn reaches_root<T: Owned>(
  histories: [History<T>],
  node: NodeId,
  at: Moment,
  steps: Int,
) -> Bool {
  decreases max(steps, 0)

  parent = parent_of(histories, node, at) else return true
  steps > 0 and reaches_root(histories, parent, at, steps - 1)
}

// Whether `ancestor` is `node` or is above it.
pub spec fn is_under<T: Owned>(
  histories: [History<T>],
  node: NodeId,
  ancestor: NodeId,
  at: Moment,
) -> Bool {
  opaque
  any steps: Steps { reaches(histories, node, ancestor, at, steps.count) }
}

spec fn reaches<T: Owned>(
  histories: [History<T>],
  node: NodeId,
  ancestor: NodeId,
  at: Moment,
  steps: Int,
) -> Bool {
  decreases max(steps, 0)

  if node == ancestor { return true }
  parent = parent_of(histories, node, at) else return false
  steps > 0 and reaches(histories, parent, ancestor, at, steps - 1)
}

// Whether every node leads to a root. A way there has no node twice, which limits its length.
pub spec fn is_forest<T: Owned>(histories: [History<T>], at: Moment) -> Bool {
  opaque
  every node: NodeId { reaches_root(histories, node, at, histories.size - 1) }
}

// Whether two sets of histories have the same samples in force, for every node but one.
pub spec fn differ_only_in<T: Owned>(
  a: [History<T>],
  b: [History<T>],
  child: NodeId,
  at: Moment,
) -> Bool {
  every node: NodeId {
    node == child or identical(sample_of(a, node, at), sample_of(b, node, at))
  }
}
