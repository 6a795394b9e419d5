// Lemmas about links that haven't started.
part of missing_links

proof fn would_be_under_within<T: Owned>(
  histories: [History<T>],
  node: NodeId,
  at: Moment,
  steps: Steps,
) {
  claim if expected_ancestor(histories, node, at, steps.count) is some(ancestor) {
    would_be_under(histories, node, ancestor, at)
  }
}

proof fn would_be_under_itself<T: Owned>(histories: [History<T>], node: NodeId, at: Moment) {
  claim would_be_under(histories, node, node, at)
}

proof fn would_be_under_parent<T: Owned>(
  histories: [History<T>],
  node: NodeId,
  ancestor: NodeId,
  at: Moment,
) {
  require would_be_under(histories, node, ancestor, at)
  claim if expected_parent(histories, ancestor, at) is some(up) {
    would_be_under(histories, node, up, at)
  }

  if expected_parent(histories, ancestor, at) is some(up) {
    prove every steps: Steps {
      if expected_ancestor(histories, node, at, steps.count) == ancestor {
        would_be_under(histories, node, up, at)
      }
    } by {
      would_be_under_within(histories, node, at, Steps { count: max(steps.count, 0) + 1 })
    }
  }
}

// What a node would be under depends only on each node's parent, and its missing link.
pub proof fn expected_in_both<T: Owned>(
  one: [History<T>],
  other: [History<T>],
  node: NodeId,
  at: Moment,
) {
  require every child: NodeId {
    parent_of(one, child, at) == parent_of(other, child, at)
      and missing_link(one, child, at) == missing_link(other, child, at)
  }

  claim every top: NodeId {
    would_be_under(one, node, top, at) == would_be_under(other, node, top, at)
  }
}

// A set that has a node, and each member's expected parent, has all that the node would be under.
proof fn has_all_expected<T: Owned>(
  histories: [History<T>],
  node: NodeId,
  at: Moment,
  is_member: fn(NodeId) -> Bool,
) {
  require is_member(node)
  require every member: NodeId {
    if is_member(member) and expected_parent(histories, member, at) is some(up) { is_member(up) }
  }

  claim every other: NodeId {
    if would_be_under(histories, node, other, at) { is_member(other) }
  }

  prove every steps: Steps {
    if expected_ancestor(histories, node, at, steps.count) is some(other) { is_member(other) }
  } by {
    has_expected_ancestor(histories, node, at, is_member, steps.count)
  }
}

proof fn has_expected_ancestor<T: Owned>(
  histories: [History<T>],
  node: NodeId,
  at: Moment,
  is_member: fn(NodeId) -> Bool,
  steps: Int,
) {
  require is_member(node)
  require every member: NodeId {
    if is_member(member) and expected_parent(histories, member, at) is some(up) { is_member(up) }
  }

  decreases max(steps, 0)
  claim if expected_ancestor(histories, node, at, steps) is some(other) { is_member(other) }

  if steps > 0 {
    has_expected_ancestor(histories, node, at, is_member, steps - 1)
  }
}

// To be under one node of a lineage is to be under its root.
proof fn would_be_under_root<T: Owned>(
  histories: [History<T>],
  node: NodeId,
  nodes: [NodeId],
  index: Int,
  at: Moment,
) {
  require is_lineage(histories, nodes, at), 0 <= index < nodes.size
  require would_be_under(histories, node, nodes[index], at)
  decreases nodes.size - index
  claim would_be_under(histories, node, nodes[nodes.size - 1], at)

  if index + 1 < nodes.size {
    would_be_under_parent(histories, node, nodes[index], at)
    would_be_under_root(histories, node, nodes, index + 1, at)
  }
}

// If a lineage's root has no missing link, then it would have no more nodes than it has.
proof fn lineage_is_complete<T: Owned>(histories: [History<T>], nodes: [NodeId], at: Moment) {
  require is_lineage(histories, nodes, at),
    missing_link(histories, nodes[nodes.size - 1], at) is none
  claim every other: NodeId {
    if would_be_under(histories, nodes[0], other, at) { nodes.has(other) }
  }

  has_all_expected(histories, nodes[0], at, other => nodes.has(other))
}

// If two separate trees would connect, then the path leaves one of them by its root's missing link.
proof fn a_root_has_a_missing_link<T: Owned>(
  histories: [History<T>],
  near: [NodeId],
  far: [NodeId],
  at: Moment,
) {
  require is_lineage(histories, near, at), is_lineage(histories, far, at)
  require not are_connected(histories, near[0], far[0], at)
  require would_connect(histories, near[0], far[0], at)
  claim missing_between(histories, near[0], far[0], near[near.size - 1], far[far.size - 1], at)
    is not none

  near_root = near[near.size - 1]
  if would_be_under(histories, far[0], near_root, at) {
    if missing_link(histories, far[far.size - 1], at) is none {
      lineage_is_complete(histories, far, at)
      lineage_has_ancestors(histories, near, near_root, at)  // A node is under its own root.

      // Then both nodes are under the near root, so they're connected after all.
      lineage_has_ancestors(histories, far, near_root, at)
    }

    // The same goes for the near side, if it would come to the far root.
    if missing_link(histories, near_root, at) is none {
      lineage_is_complete(histories, near, at)
      lineage_has_ancestors(histories, far, far[far.size - 1], at)
      lineage_has_ancestors(histories, near, far[far.size - 1], at)
    }
  } else if missing_link(histories, near_root, at) is none {
    lineage_is_complete(histories, near, at)
    prove every i in 0..near.size { not would_be_under(histories, far[0], near[i], at) } by {
      if would_be_under(histories, far[0], near[i], at) {
        would_be_under_root(histories, far[0], near, i, at)
      }
    }
  }
}

// A lineage stays as it is until its root gets a link.
proof fn keeps_lineage<T: Owned>(
  histories: [History<T>],
  nodes: [NodeId],
  at: Moment,
  later: Moment,
) {
  require is_lineage(histories, nodes, at), only_missing_links_start(histories, at, later)
  require parent_of(histories, nodes[nodes.size - 1], later) is none
  claim is_lineage(histories, nodes, later)
  claim every top: NodeId {
    is_under(histories, nodes[0], top, later) == is_under(histories, nodes[0], top, at)
  } by {
    lineage_has_ancestors(histories, nodes, top, at)
    lineage_has_ancestors(histories, nodes, top, later)  // It's the same list at both moments.
  }
}

// Another node can only join such a lineage if it was expected to come under that root.
proof fn joins_as_expected<T: Owned>(
  histories: [History<T>],
  nodes: [NodeId],
  other: NodeId,
  at: Moment,
  later: Moment,
) {
  require is_lineage(histories, nodes, at), is_lineage(histories, nodes, later)
  require only_missing_links_start(histories, at, later)
  require are_connected(histories, nodes[0], other, later)
  claim would_be_under(histories, other, nodes[nodes.size - 1], at)

  would_be_under_itself(histories, other, at)
  prove every member: NodeId {
    if would_be_under(histories, other, member, at)
        and parent_of(histories, member, later) is some(up) {
      would_be_under(histories, other, up, at)
    }
  } by {
    if would_be_under(histories, other, member, at) {
      would_be_under_parent(histories, other, member, at)
    }
  }

  has_all_ancestors(histories, other, later, top => would_be_under(histories, other, top, at))
  prove every top: NodeId {
    if is_under(histories, nodes[0], top, later) and is_under(histories, other, top, later) {
      would_be_under(histories, other, nodes[nodes.size - 1], at)
    }
  } by {
    lineage_has_ancestors(histories, nodes, top, later)
    if would_be_under(histories, other, top, at) and nodes.find(top) is some(index) {
      would_be_under_root(histories, other, nodes, index, at)
    }
  }
}

// Two separate trees don't connect before the start of the link that's said to be missing.
pub proof fn apart_while_missing<T: Owned>(
  histories: [History<T>],
  near: [NodeId],
  far: [NodeId],
  at: Moment,
) {
  require is_lineage(histories, near, at), is_lineage(histories, far, at)
  require not are_connected(histories, near[0], far[0], at)

  spec (near_root, far_root) = (near[near.size - 1], far[far.size - 1])
  claim if missing_between(histories, near[0], far[0], near_root, far_root, at) is some(missing) {
    stay_apart(histories, near[0], far[0], at, missing.since)
  }

  if missing_between(histories, near[0], far[0], near_root, far_root, at) is some(missing) {
    prove every later: Moment {
      if at <= later < missing.since and only_missing_links_start(histories, at, later) {
        not are_connected(histories, near[0], far[0], later)
      }
    } by {
      if only_missing_links_start(histories, at, later)
          and are_connected(histories, near[0], far[0], later) {
        if parent_of(histories, near_root, later) is none {
          keeps_lineage(histories, near, at, later)              // The near side is as it was.
          joins_as_expected(histories, near, far[0], at, later)  // The far side came to it.
        }

        if parent_of(histories, far_root, later) is none {
          // The same goes the other way around.
          keeps_lineage(histories, far, at, later)
          joins_as_expected(histories, far, near[0], at, later)
        }
      }
    }
  }
}
