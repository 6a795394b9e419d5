// Finds the link that two nodes lack, if they'd be connected once its data had started.

part proofs/missing_links

import ./ancestry {
  Steps, are_connected, has_all_ancestors, has_known_parents, is_lineage, is_under,
  lineage_has_ancestors, parent_of,
}
import ./history { History, NodeId }

// A link whose data only starts at a later moment.
pub data MissingLink { child: NodeId, parent: NodeId, since: Moment }

// Given the lineages of two nodes that aren't connected at a moment, returns a link that's missing
// between them. That's one on the path that would connect them if every node already had its first
// parent.
pub fn find_missing_link<T: Owned>(
  histories: [History<T>],
  near: [NodeId],
  far: [NodeId],
  at: Moment,
) -> MissingLink? {
  proved require is_lineage(histories, near, at) and is_lineage(histories, far, at)
  proved require every node in near + far { node < histories.size }
  proved require has_known_parents(histories) and not are_connected(histories, near[0], far[0], at)
  claim (result is not none) == would_connect(histories, near[0], far[0], at)
  claim if result is not none {
    result
      == missing_between(histories, near[0], far[0], near[near.size - 1], far[far.size - 1], at)
  }

  above_near = expected_lineage(histories, near[0], at)
  above_far = expected_lineage(histories, far[0], at)
  if not above_near.has_any(above_far) { return none }

  // Only a root's link can be missing. The path leaves by the near root, unless the far side comes
  // to it. If each side comes to the other, then the path leaves by the link that starts first.
  (near_root, far_root) = (near[near.size - 1], far[far.size - 1])
  is_near_first = histories[near_root].start_after(at) is some(near_start)
    and histories[far_root].start_after(at) is some(far_start)
    and near_start <= far_start
  leaves_by_near = not above_far.has(near_root) or (above_near.has(far_root) and is_near_first)
  child = if leaves_by_near { near_root } else { far_root }
  proof a_root_has_a_missing_link(histories, near, far, at)
  prove missing_link(histories, child, at) is not none
  since = histories[child].start_after(at) else panic("a root on the path has a missing link")
  parent = histories[child].parent_at(since) else panic("a root on the path has a missing link")
  MissingLink { child, parent, since }
}

// Returns a node's lineage in order, as if every node already had its first parent. Links from
// different times can form a cycle, so this stops at a node that it has seen.
fn expected_lineage<T: Owned>(histories: [History<T>], node: NodeId, at: Moment) -> Set<NodeId> {
  proved require node < histories.size and has_known_parents(histories)
  claim every other: NodeId {
    result.has(other) == would_be_under(histories, node, other, at)
  }

  var nodes = Set<NodeId>(), current = node
  proof would_be_under_itself(histories, node, at)
  for count in 0..histories.size {
    invariant nodes.size == count and every seen in nodes { seen < histories.size }
    invariant current < histories.size and (current == node or nodes.has(node))
    invariant would_be_under(histories, node, current, at)
    invariant every seen: NodeId {
      if nodes.has(seen) { would_be_under(histories, node, seen, at) }
    }

    invariant every seen: NodeId {
      if nodes.has(seen) and expected_parent(histories, seen, at) is some(up) {
        up == current or nodes.has(up)
      }
    }

    if not nodes.add(current) { break }
    links = histories[current]
    proof would_be_under_parent(histories, node, current, at)
    current = links.parent_at(links.start_after(at) else at) else break
  }

  // If the loop ran to its end, then it has seen every node.
  proof pigeonhole_in_range(nodes.keys(), seen => seen, 0, histories.size)
  proof has_all_expected(histories, node, at, other => nodes.has(other))
  nodes
}

// The claims about missing links are written in terms of these definitions.

// A node's link that's still missing. The node has no entry yet, and its first one will be this
// link.
pub spec fn missing_link<T: Owned>(
  histories: [History<T>],
  node: NodeId,
  at: Moment,
) -> MissingLink? {
  if node >= histories.size { return none }
  since = try histories[node].future_start(at)
  MissingLink { child: node, parent: try parent_of(histories, node, since), since }
}

// A node's parent, or else the one that its missing link will give it.
spec fn expected_parent<T: Owned>(histories: [History<T>], node: NodeId, at: Moment) -> NodeId? {
  parent_of(histories, node, at) else missing_link(histories, node, at)?.parent
}

spec fn expected_ancestor<T: Owned>(
  histories: [History<T>],
  node: NodeId,
  at: Moment,
  steps: Int,
) -> NodeId? {
  decreases max(steps, 0)

  if steps <= 0 { return node }
  expected_parent(histories, try expected_ancestor(histories, node, at, steps - 1), at)
}

// Whether `ancestor` would be `node` or above it, if every missing link had already started.
pub spec fn would_be_under<T: Owned>(
  histories: [History<T>],
  node: NodeId,
  ancestor: NodeId,
  at: Moment,
) -> Bool {
  opaque
  any steps: Steps {
    expected_ancestor(histories, node, at, steps.count) == ancestor
  }
}

pub spec fn would_connect<T: Owned>(
  histories: [History<T>],
  a: NodeId,
  b: NodeId,
  at: Moment,
) -> Bool {
  any top: NodeId {
    would_be_under(histories, a, top, at) and would_be_under(histories, b, top, at)
  }
}

// The first link that's missing on the way between two trees, from `a` to `b`. That's the one above
// `a_root`, unless `b` would be under that root, which puts it off the path. If each node would be
// under the other's root, then there are two ways, and it's the link that starts first.
pub spec fn missing_between<T: Owned>(
  histories: [History<T>],
  a: NodeId,
  b: NodeId,
  a_root: NodeId,
  b_root: NodeId,
  at: Moment,
) -> MissingLink? {
  (above_a, above_b) = (missing_link(histories, a_root, at), missing_link(histories, b_root, at))
  if not would_be_under(histories, b, a_root, at) { return above_a }
  if not would_be_under(histories, a, b_root, at) { return above_b }
  if (try above_a).since <= (try above_b).since { above_a } else { above_b }
}

// Whether two nodes aren't connected before `until`, unless a link is moved after `at`.
pub spec fn stay_apart<T: Owned>(
  histories: [History<T>],
  a: NodeId,
  b: NodeId,
  at: Moment,
  until: Moment,
) -> Bool {
  opaque
  every later: Moment {
    if at <= later < until and only_missing_links_start(histories, at, later) {
      not are_connected(histories, a, b, later)
    }
  }
}

// Whether each node has the same parent at both moments, or else its missing link has started.
spec fn only_missing_links_start<T: Owned>(
  histories: [History<T>],
  at: Moment,
  later: Moment,
) -> Bool {
  every node: NodeId {
    parent_of(histories, node, later) == parent_of(histories, node, at)
      or (missing_link(histories, node, at) is some(missing)
        and missing.since <= later
        and parent_of(histories, node, later) == missing.parent)
  }
}
