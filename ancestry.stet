// Follows parent links as they stood at some moment. Each function takes every node's history,
// listed by NodeId. A stale link still says who the parent is.
import ./history { History, NodeId }
import ./span { Span, tick }

// Returns the first moment of `during` at which `ancestor` is `node` or is above it.
pub fn first_under<T: Owned>(
  histories: [History<T>],
  node: NodeId,
  ancestor: NodeId,
  during: Span,
) -> Moment? {
  var at = during.first
  loop {
    // One climb speaks for every moment until one of its links may change.
    var current = node, same_until = during.last
    loop {
      if current == ancestor { return at }
      same_until = min(same_until, histories[current].run_end(at))
      current = histories[current].parent_at(at) else break
    }

    if same_until >= during.last { return none }
    at = same_until + tick
  }
}
