// Follows parent links as they stood at some moment. Each function takes every node's history,
// listed by NodeId. A stale link still says who the parent is.
import ./history { History, NodeId }
import ./span { Span, tick }

// Returns a node, its parent, and so on up to its root.
pub fn lineage<T: Owned>(histories: [History<T>], node: NodeId, at: Moment) -> List<NodeId> {
  var nodes: List<NodeId> = [node]
  while histories[nodes[nodes.size - 1]].parent_at(at) is some(parent) { nodes.push(parent) }
  nodes
}

// Counts the nodes that two lineages have in common, which are at their ends.
pub fn count_shared(a: [NodeId], b: [NodeId]) -> Int {
  var shared = 0
  while shared < min(a.size, b.size) and a[a.size - 1 - shared] == b[b.size - 1 - shared] {
    shared += 1
  }

  shared
}

// A link whose data only starts at a later moment.
pub data LateLink { child: NodeId, parent: NodeId, since: Moment }

// Given two nodes that aren't connected at a moment, returns a link that they're waiting for.
// That's one on the path that would connect them if every node already had its first parent.
pub fn late_link<T: Owned>(histories: [History<T>], a: NodeId, b: NodeId, at: Moment) -> LateLink? {
  near = expected_lineage(histories, a, at)
  far = expected_lineage(histories, b, at)
  meeting = try near.keys().first_where(node => far.has(node))
  first_late_link(histories, near, meeting, at) else first_late_link(histories, far, meeting, at)
}

// Returns a node's lineage in order, as if every node already had its first parent. Links from
// different times can form a cycle, so this stops at a node that it has seen.
fn expected_lineage<T: Owned>(histories: [History<T>], node: NodeId, at: Moment) -> Set<NodeId> {
  var nodes = Set<NodeId>(), current = node
  while not nodes.has(current) {
    nodes.add(current)
    links = histories[current]
    current = links.parent_at(links.start_after(at) else at) else break
  }

  nodes
}

fn first_late_link<T: Owned>(
  histories: [History<T>],
  nodes: Set<NodeId>,
  meeting: NodeId,
  at: Moment,
) -> LateLink? {
  for child in nodes {
    if child == meeting { break }
    links = histories[child]
    if links.start_after(at) is some(since) and links.parent_at(since) is some(parent) {
      return LateLink { child, parent, since }
    }
  }

  none
}

// Returns the first moment of `during` at which `ancestor` is `node` or is above it.
pub fn first_under<T: Owned>(
  histories: [History<T>],
  node: NodeId,
  ancestor: NodeId,
  during: Span,
) -> Moment? {
  var at = during.first
  loop {
    // One climb speaks for every moment until one of its links may change.
    var current = node, same_until = during.last
    loop {
      if current == ancestor { return at }
      same_until = min(same_until, histories[current].same_parent_until(at))
      current = histories[current].parent_at(at) else break
    }

    if same_until >= during.last { return none }
    at = same_until + tick
  }
}
