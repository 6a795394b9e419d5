// Follows parent links as they stood at some moment. Each function takes every node's history,
// listed by NodeId. A stale link still says who the parent is.
import ./history { History, NodeId }
import ./span { Span, tick }

// Returns a node, its parent, and so on up to its root.
pub fn lineage<T: Owned>(histories: [History<T>], node: NodeId, at: Moment) -> List<NodeId> {
  var nodes: List<NodeId> = [node]
  while histories[nodes[nodes.size - 1]].parent_at(at) is some(parent) { nodes.push(parent) }
  nodes
}

// Counts the nodes that two lineages have in common, which are at their ends.
pub fn count_shared(a: [NodeId], b: [NodeId]) -> Int {
  var shared = 0
  while shared < min(a.size, b.size) and a[a.size - 1 - shared] == b[b.size - 1 - shared] {
    shared += 1
  }

  shared
}

// Returns the first moment of `during` at which `ancestor` is `node` or is above it.
pub fn first_under<T: Owned>(
  histories: [History<T>],
  node: NodeId,
  ancestor: NodeId,
  during: Span,
) -> Moment? {
  var at = during.first
  loop {
    // One climb speaks for every moment until one of its links may change.
    var current = node, same_until = during.last
    loop {
      if current == ancestor { return at }
      same_until = min(same_until, histories[current].run_end(at))
      current = histories[current].parent_at(at) else break
    }

    if same_until >= during.last { return none }
    at = same_until + tick
  }
}
