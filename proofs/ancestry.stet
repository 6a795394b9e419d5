// Lemmas about following parent links.
part of ancestry

pub proof fn under_by_parent<T: Owned>(
  histories: [History<T>],
  node: NodeId,
  ancestor: NodeId,
  at: Moment,
) {
  claim is_under(histories, node, ancestor, at)
    == (node == ancestor
      or (parent_of(histories, node, at) is some(up) and is_under(histories, up, ancestor, at)))

  if node == ancestor {
    under_within(histories, node, ancestor, at, Steps { count: 0 })
  } else if parent_of(histories, node, at) is some(up) {
    prove every steps: Steps {
      if reaches(histories, up, ancestor, at, steps.count) {
        is_under(histories, node, ancestor, at)
      }
    } by {
      under_within(histories, node, ancestor, at, Steps { count: max(steps.count, 0) + 1 })
    }

    prove every steps: Steps {
      if reaches(histories, node, ancestor, at, steps.count) {
        is_under(histories, up, ancestor, at)
      }
    } by {
      under_within(histories, up, ancestor, at, Steps { count: steps.count - 1 })
    }
  }
}

proof fn under_within<T: Owned>(
  histories: [History<T>],
  node: NodeId,
  ancestor: NodeId,
  at: Moment,
  steps: Steps,
) {
  claim if reaches(histories, node, ancestor, at, steps.count) {
    is_under(histories, node, ancestor, at)
  }
}

// Changing one node's links makes no cycle, as long as no new parent was under that node.
pub proof fn stays_forest<T: Owned>(
  before: [History<T>],
  after: [History<T>],
  child: NodeId,
  horizon: Moment,
) {
  require has_known_parents(after)
  require every at: Moment {
    at < horizon or (is_forest(before, at) and is_safe_change(before, after, child, at))
  }

  claim every at: Moment { at < horizon or is_forest(after, at) } by {
    if at >= horizon { stays_forest_at(before, after, child, at) }
  }
}

pub spec fn is_safe_change<T: Owned>(
  before: [History<T>],
  after: [History<T>],
  child: NodeId,
  at: Moment,
) -> Bool {
  differ_only_in(before, after, child, at)
    and if parent_of(after, child, at) is some(parent) {
      parent_of(before, child, at) == parent or not is_under(before, parent, child, at)
    } else {
      true
    }
}

proof fn stays_forest_at<T: Owned>(
  before: [History<T>],
  after: [History<T>],
  child: NodeId,
  at: Moment,
) {
  require is_forest(before, at), is_safe_change(before, after, child, at), has_known_parents(after)
  claim is_forest(after, at)

  height = max(before.size - 1, 0)
  if parent_of(after, child, at) is some(parent) and parent_of(before, child, at) != parent {
    avoids_child(before, after, child, parent, at, height)
  }

  // At worst, a node climbs the old height to `child`, one link to the new parent, and the old
  // height again. Any such limit shows that it reaches a root, and then its way can be counted.
  prove every node: NodeId { reaches_root(after, node, at, after.size - 1) } by {
    may_pass_child(before, after, child, node, at, height, 1 + height)
    if node < after.size { lineage_fits(after, [], node, at, height + 1 + height) }
  }
}

pub proof fn same_forest<T: Owned>(before: [History<T>], after: [History<T>], horizon: Moment) {
  require before.size <= after.size
  require every at: Moment {
    at < horizon or (is_forest(before, at) and have_same_parents(before, after, at))
  }

  claim every at: Moment { at < horizon or is_forest(after, at) } by {
    if at >= horizon {
      prove every node: NodeId { reaches_root(after, node, at, after.size - 1) } by {
        reaches_root_in_both(before, after, node, at, before.size - 1, after.size - 1)
      }
    }
  }
}

pub spec fn have_same_parents<T: Owned>(a: [History<T>], b: [History<T>], at: Moment) -> Bool {
  every node: NodeId { parent_of(a, node, at) == parent_of(b, node, at) }
}

proof fn reaches_root_in_both<T: Owned>(
  before: [History<T>],
  after: [History<T>],
  node: NodeId,
  at: Moment,
  steps: Int,
  more: Int,
) {
  require have_same_parents(before, after, at), reaches_root(before, node, at, steps), steps <= more
  decreases max(steps, 0)
  claim reaches_root(after, node, at, more)

  if parent_of(before, node, at) is some(up) {
    reaches_root_in_both(before, after, up, at, steps - 1, more - 1)
  }
}

proof fn avoids_child<T: Owned>(
  before: [History<T>],
  after: [History<T>],
  child: NodeId,
  node: NodeId,
  at: Moment,
  steps: Int,
) {
  require differ_only_in(before, after, child, at)
  require reaches_root(before, node, at, steps), not is_under(before, node, child, at)
  decreases max(steps, 0)
  claim reaches_root(after, node, at, steps)

  under_by_parent(before, node, child, at)
  if parent_of(before, node, at) is some(up) {
    avoids_child(before, after, child, up, at, steps - 1)
  }
}

proof fn may_pass_child<T: Owned>(
  before: [History<T>],
  after: [History<T>],
  child: NodeId,
  node: NodeId,
  at: Moment,
  steps: Int,
  rest: Int,
) {
  require differ_only_in(before, after, child, at), steps >= 0, rest >= 0
  require reaches_root(before, node, at, steps), reaches_root(after, child, at, rest)
  decreases steps
  claim reaches_root(after, node, at, steps + rest)

  if node == child {
    reaches_root_in_both(after, after, child, at, rest, steps + rest)
  } else if parent_of(before, node, at) is some(up) {
    may_pass_child(before, after, child, up, at, steps - 1, rest)
  }
}

pub proof fn under_in_both<T: Owned>(
  before: [History<T>],
  after: [History<T>],
  node: NodeId,
  ancestor: NodeId,
  at: Moment,
  steps: Int,
) {
  require have_same_parents(before, after, at), reaches_root(before, node, at, steps)
  decreases max(steps, 0)
  claim is_under(before, node, ancestor, at) == is_under(after, node, ancestor, at)

  if parent_of(before, node, at) is some(up) {
    under_in_both(before, after, up, ancestor, at, steps - 1)
  }
}

pub proof fn not_under_a_leaf<T: Owned>(
  histories: [History<T>],
  node: NodeId,
  leaf: NodeId,
  at: Moment,
  steps: Int,
) {
  require every other: NodeId { parent_of(histories, other, at) != leaf }
  require node != leaf, reaches_root(histories, node, at, steps)
  decreases max(steps, 0)
  claim not is_under(histories, node, leaf, at)

  if parent_of(histories, node, at) is some(up) {
    not_under_a_leaf(histories, up, leaf, at, steps - 1)
  }
}

// In a forest, a node's parent is never under that node.
pub proof fn not_under_itself<T: Owned>(histories: [History<T>], node: NodeId, at: Moment) {
  require is_forest(histories, at)
  claim if parent_of(histories, node, at) is some(up) { not is_under(histories, up, node, at) }

  if parent_of(histories, node, at) is some(up) and is_under(histories, up, node, at) {
    cycle_has_no_root(histories, node, node, at, histories.size - 1)
  }
}

// From a node whose parent leads back to the cycle, no number of steps reaches a root.
proof fn cycle_has_no_root<T: Owned>(
  histories: [History<T>],
  start: NodeId,
  node: NodeId,
  at: Moment,
  steps: Int,
) {
  require parent_of(histories, start, at) is some(up) and is_under(histories, up, start, at)
  require node == start or is_under(histories, node, start, at)
  decreases max(steps, 0)
  claim not reaches_root(histories, node, at, steps)

  if steps > 0 and parent_of(histories, node, at) is some(up) {
    cycle_has_no_root(histories, start, up, at, steps - 1)
  }
}

pub proof fn is_rooted<T: Owned>(histories: [History<T>], node: NodeId, at: Moment) {
  require is_forest(histories, at)
  claim reaches_root(histories, node, at, histories.size - 1)
}

// A lineage has no node twice, so it has fewer links than there are nodes. This extends a chain of
// nodes upward until it's a lineage, whose nodes can then be counted.
proof fn lineage_fits<T: Owned>(
  histories: [History<T>],
  below: [NodeId],
  node: NodeId,
  at: Moment,
  steps: Int,
) {
  require has_known_parents(histories), reaches_root(histories, node, at, steps)
  require every member in below + [node] { member < histories.size }
  require every i in 0..below.size {
    parent_of(histories, below[i], at) == (below + [node])[i + 1]
  }

  decreases max(steps, 0)
  claim below.size < histories.size
  claim reaches_root(histories, node, at, histories.size - 1 - below.size)

  nodes = below + [node]
  if parent_of(histories, node, at) is some(up) {
    lineage_fits(histories, nodes, up, at, steps - 1)
  } else {
    // A node that came twice would be at two distances from the root.
    prove every j in 0..nodes.size {
      every i in 0..j { nodes[i] != nodes[j] }
    } by {
      if nodes[i] == nodes[j] { lineages_merge(histories, nodes, nodes, i, j, at) }
    }

    pigeonhole_in_range(nodes, member => member, 0, histories.size)
  }
}

// These two stand in for `lineage` and `count_shared` in a proof that doesn't run them.
pub spec fn lineage_within<T: Owned>(
  histories: [History<T>],
  node: NodeId,
  at: Moment,
  steps: Int,
) -> [NodeId] {
  decreases max(steps, 0)
  claim result.size > 0 and result[0] == node
  claim if reaches_root(histories, node, at, steps) { is_lineage(histories, result, at) }

  if steps > 0 and parent_of(histories, node, at) is some(up) {
    [node] + lineage_within(histories, up, at, steps - 1)
  } else {
    [node]
  }
}

pub spec fn shared_count(a: [NodeId], b: [NodeId]) -> Int {
  decreases a.size
  claim is_shared_count(a, b, result)

  if a.is_empty() or a.last() != b.last() { return 0 }
  1 + shared_count(a[..a.size - 1], b[..b.size - 1])
}

// The path between two nodes has the links of just those nodes that their lineages don't share.
pub proof fn path_is_unshared<T: Owned>(
  histories: [History<T>],
  a: [NodeId],
  b: [NodeId],
  shared: Int,
  at: Moment,
) {
  require is_lineage(histories, a, at), is_lineage(histories, b, at), is_shared_count(a, b, shared)
  claim are_connected(histories, a[0], b[0], at) == (shared > 0)
  claim if shared > 0 {
    every child: NodeId {
      is_on_path(histories, child, a[0], b[0], at)
        == (a[..a.size - shared].has(child) or b[..b.size - shared].has(child))
    }
  }

  prove every node: NodeId { is_under(histories, a[0], node, at) == a.has(node) } by {
    lineage_has_ancestors(histories, a, node, at)
  }

  prove every node: NodeId { is_under(histories, b[0], node, at) == b.has(node) } by {
    // The same goes for the other lineage.
    lineage_has_ancestors(histories, b, node, at)
  }

  prove every i in 0..a.size {
    every j in 0..b.size {
      if a[i] == b[j] { i >= a.size - shared and j >= b.size - shared }
    }
  } by {
    if a[i] == b[j] { lineages_merge(histories, a, b, i, j, at) }
  }

  if shared > 0 { prove a.has(a[a.size - 1]) and b.has(a[a.size - 1]) }
}

pub proof fn lineage_has_ancestors<T: Owned>(
  histories: [History<T>],
  nodes: [NodeId],
  ancestor: NodeId,
  at: Moment,
) {
  require is_lineage(histories, nodes, at)
  decreases nodes.size
  claim is_under(histories, nodes[0], ancestor, at) == nodes.has(ancestor)

  under_by_parent(histories, nodes[0], ancestor, at)
  if nodes.size > 1 { lineage_has_ancestors(histories, nodes[1..], ancestor, at) }
}

// Once two lineages meet, they stay together.
proof fn lineages_merge<T: Owned>(
  histories: [History<T>],
  a: [NodeId],
  b: [NodeId],
  i: Int,
  j: Int,
  at: Moment,
) {
  require is_lineage(histories, a, at), is_lineage(histories, b, at)
  require 0 <= i < a.size, 0 <= j < b.size, a[i] == b[j]
  decreases a.size - i
  claim a.size - i == b.size - j
  claim every k in i..a.size { a[k] == b[k - i + j] }

  if i + 1 < a.size and j + 1 < b.size { lineages_merge(histories, a, b, i + 1, j + 1, at) }
}

proof fn would_be_under_within<T: Owned>(
  histories: [History<T>],
  node: NodeId,
  at: Moment,
  steps: Steps,
) {
  claim if expected_ancestor(histories, node, at, steps.count) is some(ancestor) {
    would_be_under(histories, node, ancestor, at)
  }
}

proof fn would_be_under_itself<T: Owned>(histories: [History<T>], node: NodeId, at: Moment) {
  claim would_be_under(histories, node, node, at)
}

proof fn would_be_under_parent<T: Owned>(
  histories: [History<T>],
  node: NodeId,
  ancestor: NodeId,
  at: Moment,
) {
  require would_be_under(histories, node, ancestor, at)
  claim if expected_parent(histories, ancestor, at) is some(up) {
    would_be_under(histories, node, up, at)
  }

  if expected_parent(histories, ancestor, at) is some(up) {
    prove every steps: Steps {
      if expected_ancestor(histories, node, at, steps.count) == ancestor {
        would_be_under(histories, node, up, at)
      }
    } by {
      would_be_under_within(histories, node, at, Steps { count: max(steps.count, 0) + 1 })
    }
  }
}

// What a node would be under depends only on each node's parent, and its missing link.
pub proof fn expected_in_both<T: Owned>(
  one: [History<T>],
  other: [History<T>],
  node: NodeId,
  at: Moment,
) {
  require every child: NodeId {
    parent_of(one, child, at) == parent_of(other, child, at)
      and missing_link(one, child, at) == missing_link(other, child, at)
  }

  claim every top: NodeId {
    would_be_under(one, node, top, at) == would_be_under(other, node, top, at)
  }
}

// A set that has a node, and each member's expected parent, has all that the node would be under.
proof fn has_all_expected<T: Owned>(
  histories: [History<T>],
  node: NodeId,
  at: Moment,
  is_member: fn(NodeId) -> Bool,
) {
  require is_member(node)
  require every member: NodeId {
    if is_member(member) and expected_parent(histories, member, at) is some(up) { is_member(up) }
  }

  claim every other: NodeId {
    if would_be_under(histories, node, other, at) { is_member(other) }
  }

  prove every steps: Steps {
    if expected_ancestor(histories, node, at, steps.count) is some(other) { is_member(other) }
  } by {
    has_expected_ancestor(histories, node, at, is_member, steps.count)
  }
}

proof fn has_expected_ancestor<T: Owned>(
  histories: [History<T>],
  node: NodeId,
  at: Moment,
  is_member: fn(NodeId) -> Bool,
  steps: Int,
) {
  require is_member(node)
  require every member: NodeId {
    if is_member(member) and expected_parent(histories, member, at) is some(up) { is_member(up) }
  }

  decreases max(steps, 0)
  claim if expected_ancestor(histories, node, at, steps) is some(other) { is_member(other) }

  if steps > 0 {
    has_expected_ancestor(histories, node, at, is_member, steps - 1)
  }
}

// To be under one node of a lineage is to be under its root.
proof fn would_be_under_root<T: Owned>(
  histories: [History<T>],
  node: NodeId,
  nodes: [NodeId],
  index: Int,
  at: Moment,
) {
  require is_lineage(histories, nodes, at), 0 <= index < nodes.size
  require would_be_under(histories, node, nodes[index], at)
  decreases nodes.size - index
  claim would_be_under(histories, node, nodes[nodes.size - 1], at)

  if index + 1 < nodes.size {
    would_be_under_parent(histories, node, nodes[index], at)
    would_be_under_root(histories, node, nodes, index + 1, at)
  }
}

// If a lineage's root has no missing link, then it would have no more nodes than it has.
proof fn lineage_is_complete<T: Owned>(histories: [History<T>], nodes: [NodeId], at: Moment) {
  require is_lineage(histories, nodes, at),
    missing_link(histories, nodes[nodes.size - 1], at) is none
  claim every other: NodeId {
    if would_be_under(histories, nodes[0], other, at) { nodes.has(other) }
  }

  has_all_expected(histories, nodes[0], at, other => nodes.has(other))
}

// If two separate trees would connect, then the path leaves one of them by its root's missing link.
proof fn a_root_has_a_missing_link<T: Owned>(
  histories: [History<T>],
  near: [NodeId],
  far: [NodeId],
  at: Moment,
) {
  require is_lineage(histories, near, at), is_lineage(histories, far, at)
  require not are_connected(histories, near[0], far[0], at)
  require would_connect(histories, near[0], far[0], at)
  claim missing_between(histories, near[0], far[0], near[near.size - 1], far[far.size - 1], at)
    is not none

  near_root = near[near.size - 1]
  if would_be_under(histories, far[0], near_root, at) {
    if missing_link(histories, far[far.size - 1], at) is none {
      lineage_is_complete(histories, far, at)
      lineage_has_ancestors(histories, near, near_root, at)  // A node is under its own root.

      // Then both nodes are under the near root, so they're connected after all.
      lineage_has_ancestors(histories, far, near_root, at)
    }

    // The same goes for the near side, if it would come to the far root.
    if missing_link(histories, near_root, at) is none {
      lineage_is_complete(histories, near, at)
      lineage_has_ancestors(histories, far, far[far.size - 1], at)
      lineage_has_ancestors(histories, near, far[far.size - 1], at)
    }
  } else if missing_link(histories, near_root, at) is none {
    lineage_is_complete(histories, near, at)
    prove every i in 0..near.size { not would_be_under(histories, far[0], near[i], at) } by {
      if would_be_under(histories, far[0], near[i], at) {
        would_be_under_root(histories, far[0], near, i, at)
      }
    }
  }
}

// A set that has a node, and each member's parent, has all that the node is under.
proof fn has_all_ancestors<T: Owned>(
  histories: [History<T>],
  node: NodeId,
  at: Moment,
  is_member: fn(NodeId) -> Bool,
) {
  require is_member(node)
  require every member: NodeId {
    if is_member(member) and parent_of(histories, member, at) is some(up) { is_member(up) }
  }

  claim every other: NodeId {
    if is_under(histories, node, other, at) { is_member(other) }
  }

  prove every other: NodeId {
    every steps: Steps {
      if reaches(histories, node, other, at, steps.count) { is_member(other) }
    }
  } by {
    has_ancestor(histories, node, other, at, is_member, steps.count)
  }
}

proof fn has_ancestor<T: Owned>(
  histories: [History<T>],
  node: NodeId,
  ancestor: NodeId,
  at: Moment,
  is_member: fn(NodeId) -> Bool,
  steps: Int,
) {
  require is_member(node)
  require every member: NodeId {
    if is_member(member) and parent_of(histories, member, at) is some(up) { is_member(up) }
  }

  decreases max(steps, 0)
  claim if reaches(histories, node, ancestor, at, steps) { is_member(ancestor) }

  if steps > 0 and parent_of(histories, node, at) is some(up) {
    has_ancestor(histories, up, ancestor, at, is_member, steps - 1)
  }
}

// A lineage stays as it is until its root gets a link.
proof fn keeps_lineage<T: Owned>(
  histories: [History<T>],
  nodes: [NodeId],
  at: Moment,
  later: Moment,
) {
  require is_lineage(histories, nodes, at), only_missing_links_start(histories, at, later)
  require parent_of(histories, nodes[nodes.size - 1], later) is none
  claim is_lineage(histories, nodes, later)
  claim every top: NodeId {
    is_under(histories, nodes[0], top, later) == is_under(histories, nodes[0], top, at)
  } by {
    lineage_has_ancestors(histories, nodes, top, at)
    lineage_has_ancestors(histories, nodes, top, later)  // It's the same list at both moments.
  }
}

// Another node can only join such a lineage if it was expected to come under that root.
proof fn joins_as_expected<T: Owned>(
  histories: [History<T>],
  nodes: [NodeId],
  other: NodeId,
  at: Moment,
  later: Moment,
) {
  require is_lineage(histories, nodes, at), is_lineage(histories, nodes, later)
  require only_missing_links_start(histories, at, later)
  require are_connected(histories, nodes[0], other, later)
  claim would_be_under(histories, other, nodes[nodes.size - 1], at)

  would_be_under_itself(histories, other, at)
  prove every member: NodeId {
    if would_be_under(histories, other, member, at)
        and parent_of(histories, member, later) is some(up) {
      would_be_under(histories, other, up, at)
    }
  } by {
    if would_be_under(histories, other, member, at) {
      would_be_under_parent(histories, other, member, at)
    }
  }

  has_all_ancestors(histories, other, later, top => would_be_under(histories, other, top, at))
  prove every top: NodeId {
    if is_under(histories, nodes[0], top, later) and is_under(histories, other, top, later) {
      would_be_under(histories, other, nodes[nodes.size - 1], at)
    }
  } by {
    lineage_has_ancestors(histories, nodes, top, later)
    if would_be_under(histories, other, top, at) and nodes.find(top) is some(index) {
      would_be_under_root(histories, other, nodes, index, at)
    }
  }
}

// Two separate trees don't connect before the start of the link that's said to be missing.
pub proof fn apart_while_missing<T: Owned>(
  histories: [History<T>],
  near: [NodeId],
  far: [NodeId],
  at: Moment,
) {
  require is_lineage(histories, near, at), is_lineage(histories, far, at)
  require not are_connected(histories, near[0], far[0], at)

  spec (near_root, far_root) = (near[near.size - 1], far[far.size - 1])
  claim if missing_between(histories, near[0], far[0], near_root, far_root, at) is some(missing) {
    stay_apart(histories, near[0], far[0], at, missing.since)
  }

  if missing_between(histories, near[0], far[0], near_root, far_root, at) is some(missing) {
    prove every later: Moment {
      if at <= later < missing.since and only_missing_links_start(histories, at, later) {
        not are_connected(histories, near[0], far[0], later)
      }
    } by {
      if only_missing_links_start(histories, at, later)
          and are_connected(histories, near[0], far[0], later) {
        if parent_of(histories, near_root, later) is none {
          keeps_lineage(histories, near, at, later)              // The near side is as it was.
          joins_as_expected(histories, near, far[0], at, later)  // The far side came to it.
        }

        if parent_of(histories, far_root, later) is none {
          // The same goes the other way around.
          keeps_lineage(histories, far, at, later)
          joins_as_expected(histories, far, near[0], at, later)
        }
      }
    }
  }
}
