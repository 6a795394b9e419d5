// Relates any two nodes in a tree of timestamped, invertible offsets.
//
// Record where each node is in its parent's frame as time passes, and then look up where any node
// was in any other's frame at some moment.

pub module

import ./ancestry
import ./history { Entry, History, NodeId, Sample }
import ./span

// Converts positions from one frame to another. The order of composition may matter.
pub trait Transform: Owned + Copy {
  // The transform that changes nothing.
  identity() -> Self

  // The transform that applies `inner` first, and then this one.
  compose(self, inner: Self) -> Self

  // The transform that undoes this one.
  inverse(self) -> Self
}

// The first and last moments that there are.
pub const earliest: Moment = span.earliest
pub const latest: Moment = span.latest

// How old a sample may be before it's stale.
pub type MaxAge = Duration where it >= 0s

pub const never_stale: MaxAge = latest - earliest

pub data Link { child: Text, parent: Text }

Link is Shown {
  fn text(self) -> Text { "the link from {@child} to its parent {@parent}" }
}

// A link was refused because its child would have been its own ancestor, first at this moment.
pub data Cycle { link: Link, at: Moment }

Cycle is Shown {
  fn text(self) -> Text { "{@link} would make a cycle at {@at}" }
}

// Named nodes, each of which has at most one parent at any moment. There may be several roots.
pub type Tree<T: Transform> {
  ids: Map<Text, NodeId>,
  names: List<Text>,
  histories: List<History<T>>,
}

pub fn Tree.new() -> Tree<T> { Tree { ids: Map(), names: [], histories: [] } }

// Records that `child` was under `parent` at a moment, and adds either node if it's new. `offset`
// converts from the child's frame to the parent's. The sample holds until the child's next one, but
// is stale once it's older than `max_age`. It replaces any that the child has for the same moment.
pub fn Tree.record(edit self, child: Str, parent: Str, take offset: T, at: Moment, max_age: MaxAge)
    fails Cycle {
  if @first_cycle(child, parent, at) is some(moment) {
    fail Cycle { link: Link { child, parent }, at: moment }
  }

  sample = Sample { parent: @add_node(parent), offset, fresh_until: at + max_age }
  child_id = @add_node(child)
  @histories[child_id].put(Entry { at, sample })
}

// Records a link that never goes stale, such as a bolted joint.
pub fn Tree.fix(edit self, child: Str, parent: Str, take offset: T, since: Moment = earliest)
    fails Cycle {
  @record(child, parent, offset, since, never_stale)
}

// Returns a node's parent at a moment, even if that link was stale. Returns none if it had no
// parent then, or there's no such node.
pub fn Tree.parent(self, node: Str, at: Moment) -> Str? {
  id = try @ids.get(node)
  @names[try @histories[id].parent_at(at)]
}

// Returns the first moment at which a link that's recorded at `at` would be part of a cycle.
fn Tree.first_cycle(self, child: Str, parent: Str, at: Moment) -> Moment? {
  if child == parent { return at }

  // A new node has no other links.
  child_id = try @ids.get(child)
  parent_id = try @ids.get(parent)

  // Most samples keep the parent, so the tree has the same shape as before at every moment.
  if @histories[child_id].parent_at(at) == parent_id { return none }
  ancestry.first_under(@histories, parent_id, child_id, @histories[child_id].term_from(at))
}

fn Tree.add_node(edit self, name: Str) -> NodeId {
  if @ids.get(name) is some(id) { return id }
  id = @names.size
  @ids[name] = id
  @names.push(name)
  @histories.push(History.new())
  id
}
