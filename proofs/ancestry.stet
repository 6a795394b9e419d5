// Lemmas about following parent links.
part of ancestry

pub proof fn under_by_parent<T: Owned>(
  histories: [History<T>],
  node: NodeId,
  ancestor: NodeId,
  at: Moment,
) {
  claim is_under(histories, node, ancestor, at)
    == (node == ancestor
      or (parent_of(histories, node, at) is some(up) and is_under(histories, up, ancestor, at)))

  if node == ancestor {
    under_within(histories, node, ancestor, at, Steps { count: 0 })
  } else if parent_of(histories, node, at) is some(up) {
    prove every steps: Steps {
      if reaches(histories, up, ancestor, at, steps.count) {
        is_under(histories, node, ancestor, at)
      }
    } by {
      under_within(histories, node, ancestor, at, Steps { count: max(steps.count, 0) + 1 })
    }

    prove every steps: Steps {
      if reaches(histories, node, ancestor, at, steps.count) {
        is_under(histories, up, ancestor, at)
      }
    } by {
      under_within(histories, up, ancestor, at, Steps { count: steps.count - 1 })
    }
  }
}

proof fn under_within<T: Owned>(
  histories: [History<T>],
  node: NodeId,
  ancestor: NodeId,
  at: Moment,
  steps: Steps,
) {
  claim if reaches(histories, node, ancestor, at, steps.count) {
    is_under(histories, node, ancestor, at)
  }
}

// Changing one node's links makes no cycle, as long as no new parent was under that node.
pub proof fn stays_forest<T: Owned>(
  before: [History<T>],
  after: [History<T>],
  child: NodeId,
  horizon: Moment,
) {
  require has_known_parents(after)
  require every at: Moment {
    at < horizon or (is_forest(before, at) and is_safe_change(before, after, child, at))
  }

  claim every at: Moment { at < horizon or is_forest(after, at) } by {
    if at >= horizon { stays_forest_at(before, after, child, at) }
  }
}

pub spec fn is_safe_change<T: Owned>(
  before: [History<T>],
  after: [History<T>],
  child: NodeId,
  at: Moment,
) -> Bool {
  differ_only_in(before, after, child, at)
    and if parent_of(after, child, at) is some(parent) {
      parent_of(before, child, at) == parent or not is_under(before, parent, child, at)
    } else {
      true
    }
}

proof fn stays_forest_at<T: Owned>(
  before: [History<T>],
  after: [History<T>],
  child: NodeId,
  at: Moment,
) {
  require is_forest(before, at), is_safe_change(before, after, child, at), has_known_parents(after)
  claim is_forest(after, at)

  height = max(before.size - 1, 0)
  if parent_of(after, child, at) is some(parent) and parent_of(before, child, at) != parent {
    avoids_child(before, after, child, parent, at, height)
  }

  // At worst, a node climbs the old height to `child`, one link to the new parent, and the old
  // height again. Any such limit shows that it reaches a root, and then its way can be counted.
  prove every node: NodeId { reaches_root(after, node, at, after.size - 1) } by {
    may_pass_child(before, after, child, node, at, height, 1 + height)
    if node < after.size { lineage_fits(after, [], node, at, height + 1 + height) }
  }
}

pub proof fn same_forest<T: Owned>(before: [History<T>], after: [History<T>], horizon: Moment) {
  require before.size <= after.size
  require every at: Moment {
    at < horizon or (is_forest(before, at) and have_same_parents(before, after, at))
  }

  claim every at: Moment { at < horizon or is_forest(after, at) } by {
    if at >= horizon {
      prove every node: NodeId { reaches_root(after, node, at, after.size - 1) } by {
        reaches_root_in_both(before, after, node, at, before.size - 1, after.size - 1)
      }
    }
  }
}

pub spec fn have_same_parents<T: Owned>(a: [History<T>], b: [History<T>], at: Moment) -> Bool {
  every node: NodeId { parent_of(a, node, at) == parent_of(b, node, at) }
}

proof fn reaches_root_in_both<T: Owned>(
  before: [History<T>],
  after: [History<T>],
  node: NodeId,
  at: Moment,
  steps: Int,
  more: Int,
) {
  require have_same_parents(before, after, at), reaches_root(before, node, at, steps), steps <= more
  decreases max(steps, 0)
  claim reaches_root(after, node, at, more)

  if parent_of(before, node, at) is some(up) {
    reaches_root_in_both(before, after, up, at, steps - 1, more - 1)
  }
}

proof fn avoids_child<T: Owned>(
  before: [History<T>],
  after: [History<T>],
  child: NodeId,
  node: NodeId,
  at: Moment,
  steps: Int,
) {
  require differ_only_in(before, after, child, at)
  require reaches_root(before, node, at, steps), not is_under(before, node, child, at)
  decreases max(steps, 0)
  claim reaches_root(after, node, at, steps)

  under_by_parent(before, node, child, at)
  if parent_of(before, node, at) is some(up) {
    avoids_child(before, after, child, up, at, steps - 1)
  }
}

proof fn may_pass_child<T: Owned>(
  before: [History<T>],
  after: [History<T>],
  child: NodeId,
  node: NodeId,
  at: Moment,
  steps: Int,
  rest: Int,
) {
  require differ_only_in(before, after, child, at), steps >= 0, rest >= 0
  require reaches_root(before, node, at, steps), reaches_root(after, child, at, rest)
  decreases steps
  claim reaches_root(after, node, at, steps + rest)

  if node == child {
    reaches_root_in_both(after, after, child, at, rest, steps + rest)
  } else if parent_of(before, node, at) is some(up) {
    may_pass_child(before, after, child, up, at, steps - 1, rest)
  }
}

pub proof fn under_in_both<T: Owned>(
  before: [History<T>],
  after: [History<T>],
  node: NodeId,
  ancestor: NodeId,
  at: Moment,
  steps: Int,
) {
  require have_same_parents(before, after, at), reaches_root(before, node, at, steps)
  decreases max(steps, 0)
  claim is_under(before, node, ancestor, at) == is_under(after, node, ancestor, at)

  if parent_of(before, node, at) is some(up) {
    under_in_both(before, after, up, ancestor, at, steps - 1)
  }
}

pub proof fn not_under_a_leaf<T: Owned>(
  histories: [History<T>],
  node: NodeId,
  leaf: NodeId,
  at: Moment,
  steps: Int,
) {
  require every other: NodeId { parent_of(histories, other, at) != leaf }
  require node != leaf, reaches_root(histories, node, at, steps)
  decreases max(steps, 0)
  claim not is_under(histories, node, leaf, at)

  if parent_of(histories, node, at) is some(up) {
    not_under_a_leaf(histories, up, leaf, at, steps - 1)
  }
}

// In a forest, a node's parent is never under that node.
pub proof fn not_under_itself<T: Owned>(histories: [History<T>], node: NodeId, at: Moment) {
  require is_forest(histories, at)
  claim if parent_of(histories, node, at) is some(up) { not is_under(histories, up, node, at) }

  if parent_of(histories, node, at) is some(up) and is_under(histories, up, node, at) {
    cycle_has_no_root(histories, node, node, at, histories.size - 1)
  }
}

// From a node whose parent leads back to the cycle, no number of steps reaches a root.
proof fn cycle_has_no_root<T: Owned>(
  histories: [History<T>],
  start: NodeId,
  node: NodeId,
  at: Moment,
  steps: Int,
) {
  require parent_of(histories, start, at) is some(up) and is_under(histories, up, start, at)
  require node == start or is_under(histories, node, start, at)
  decreases max(steps, 0)
  claim not reaches_root(histories, node, at, steps)

  if steps > 0 and parent_of(histories, node, at) is some(up) {
    cycle_has_no_root(histories, start, up, at, steps - 1)
  }
}

pub proof fn is_rooted<T: Owned>(histories: [History<T>], node: NodeId, at: Moment) {
  require is_forest(histories, at)
  claim reaches_root(histories, node, at, histories.size - 1)
}

// A lineage has no node twice, so it has fewer links than there are nodes. This extends a chain of
// nodes upward until it's a lineage, whose nodes can then be counted.
proof fn lineage_fits<T: Owned>(
  histories: [History<T>],
  below: [NodeId],
  node: NodeId,
  at: Moment,
  steps: Int,
) {
  require has_known_parents(histories), reaches_root(histories, node, at, steps)
  require every member in below + [node] { member < histories.size }
  require every i in 0..below.size {
    parent_of(histories, below[i], at) == (below + [node])[i + 1]
  }

  decreases max(steps, 0)
  claim below.size < histories.size
  claim reaches_root(histories, node, at, histories.size - 1 - below.size)

  nodes = below + [node]
  if parent_of(histories, node, at) is some(up) {
    lineage_fits(histories, nodes, up, at, steps - 1)
  } else {
    // A node that came twice would be at two distances from the root.
    prove every j in 0..nodes.size {
      every i in 0..j { nodes[i] != nodes[j] }
    } by {
      if nodes[i] == nodes[j] { lineages_merge(histories, nodes, nodes, i, j, at) }
    }

    pigeonhole_in_range(nodes, member => member, 0, histories.size)
  }
}

// These two stand in for `lineage` and `count_shared` in a proof that doesn't run them.
pub spec fn lineage_within<T: Owned>(
  histories: [History<T>],
  node: NodeId,
  at: Moment,
  steps: Int,
) -> [NodeId] {
  decreases max(steps, 0)
  claim result.size > 0 and result[0] == node
  claim if reaches_root(histories, node, at, steps) { is_lineage(histories, result, at) }

  if steps > 0 and parent_of(histories, node, at) is some(up) {
    [node] + lineage_within(histories, up, at, steps - 1)
  } else {
    [node]
  }
}

pub spec fn shared_count(a: [NodeId], b: [NodeId]) -> Int {
  decreases a.size
  claim is_shared_count(a, b, result)

  if a.is_empty() or a.last() != b.last() { return 0 }
  1 + shared_count(a[..a.size - 1], b[..b.size - 1])
}

// The path between two nodes has the links of just those nodes that their lineages don't share.
pub proof fn path_is_unshared<T: Owned>(
  histories: [History<T>],
  a: [NodeId],
  b: [NodeId],
  shared: Int,
  at: Moment,
) {
  require is_lineage(histories, a, at), is_lineage(histories, b, at), is_shared_count(a, b, shared)
  claim are_connected(histories, a[0], b[0], at) == (shared > 0)
  claim if shared > 0 {
    every child: NodeId {
      is_on_path(histories, child, a[0], b[0], at)
        == (a[..a.size - shared].has(child) or b[..b.size - shared].has(child))
    }
  }

  prove every node: NodeId { is_under(histories, a[0], node, at) == a.has(node) } by {
    lineage_has_ancestors(histories, a, node, at)
  }

  prove every node: NodeId { is_under(histories, b[0], node, at) == b.has(node) } by {
    // The same goes for the other lineage.
    lineage_has_ancestors(histories, b, node, at)
  }

  prove every i in 0..a.size {
    every j in 0..b.size {
      if a[i] == b[j] { i >= a.size - shared and j >= b.size - shared }
    }
  } by {
    if a[i] == b[j] { lineages_merge(histories, a, b, i, j, at) }
  }

  if shared > 0 { prove a.has(a[a.size - 1]) and b.has(a[a.size - 1]) }
}

pub proof fn lineage_has_ancestors<T: Owned>(
  histories: [History<T>],
  nodes: [NodeId],
  ancestor: NodeId,
  at: Moment,
) {
  require is_lineage(histories, nodes, at)
  decreases nodes.size
  claim is_under(histories, nodes[0], ancestor, at) == nodes.has(ancestor)

  under_by_parent(histories, nodes[0], ancestor, at)
  if nodes.size > 1 { lineage_has_ancestors(histories, nodes[1..], ancestor, at) }
}

// Once two lineages meet, they stay together.
proof fn lineages_merge<T: Owned>(
  histories: [History<T>],
  a: [NodeId],
  b: [NodeId],
  i: Int,
  j: Int,
  at: Moment,
) {
  require is_lineage(histories, a, at), is_lineage(histories, b, at)
  require 0 <= i < a.size, 0 <= j < b.size, a[i] == b[j]
  decreases a.size - i
  claim a.size - i == b.size - j
  claim every k in i..a.size { a[k] == b[k - i + j] }

  if i + 1 < a.size and j + 1 < b.size { lineages_merge(histories, a, b, i + 1, j + 1, at) }
}

// A set that has a node, and each member's parent, has all that the node is under.
pub proof fn has_all_ancestors<T: Owned>(
  histories: [History<T>],
  node: NodeId,
  at: Moment,
  is_member: fn(NodeId) -> Bool,
) {
  require is_member(node)
  require every member: NodeId {
    if is_member(member) and parent_of(histories, member, at) is some(up) { is_member(up) }
  }

  claim every other: NodeId {
    if is_under(histories, node, other, at) { is_member(other) }
  }

  prove every other: NodeId {
    every steps: Steps {
      if reaches(histories, node, other, at, steps.count) { is_member(other) }
    }
  } by {
    has_ancestor(histories, node, other, at, is_member, steps.count)
  }
}

proof fn has_ancestor<T: Owned>(
  histories: [History<T>],
  node: NodeId,
  ancestor: NodeId,
  at: Moment,
  is_member: fn(NodeId) -> Bool,
  steps: Int,
) {
  require is_member(node)
  require every member: NodeId {
    if is_member(member) and parent_of(histories, member, at) is some(up) { is_member(up) }
  }

  decreases max(steps, 0)
  claim if reaches(histories, node, ancestor, at, steps) { is_member(ancestor) }

  if steps > 0 and parent_of(histories, node, at) is some(up) {
    has_ancestor(histories, up, ancestor, at, is_member, steps - 1)
  }
}
