// Relates any two nodes in a tree of timestamped, invertible offsets.
//
// Record where each node is in its parent's frame as time passes, and then look up where any node
// was in any other's frame at some moment.

pub module

part terms, theorems
part proofs/frametree, proofs/additive, proofs/settled

import ./ancestry { Steps }
import ./children { Children, lists_children, relist }
import ./history { History, NodeId, Progress, Sample, Target }
import ./span { tick }

// Converts positions from one frame to another. The order of composition may matter.
pub trait Transform: Owned + Copy {
  // The transform that changes nothing.
  identity() -> Self

  // The transform that applies `inner` first, and then this one.
  compose(self, inner: Self) -> Self

  // The transform that undoes this one.
  inverse(self) -> Self

  // What blends this type's smooth samples. This names a type because a default method would clash
  // with a user's own of that name, and the prover would then give up on `must not panic`.
  type Blend: Blender<Self> = Hold
}

pub trait Blender<T: Owned + Copy> {
  // The offset `elapsed` after the `earlier` sample, when the `later` one comes `interval` after
  // it. It's only called with `0s < elapsed < interval`.
  blend(earlier: T, later: T, elapsed: Duration, interval: Duration) -> T
}

// The blend of a type that supplies none.
pub data Hold {}

pub Hold is Blender {
  fn blend(earlier: T, _later: T, _elapsed: Duration, _interval: Duration) -> T { earlier }
}

// The first and last moments that there are.
pub const earliest: Moment = span.earliest
pub const latest: Moment = span.latest

// The moments from `first` to `last`, including both.
pub type Span = span.Span

// How old a sample may be before it's stale.
pub type MaxAge = Duration where it >= 0s

pub const never_stale: MaxAge = latest - earliest

pub data Link { child: Text, parent: Text }

Link is Shown {
  fn text(self) -> Text { "the link from {@child} to its parent {@parent}" }
}

// A link was refused because its child would have been its own ancestor, first at this moment.
pub data Cycle { link: Link, at: Moment }

Cycle is Shown {
  fn text(self) -> Text { "{@link} would make a cycle at {@at}" }
}

// A link's newest entry is a smooth sample from `newest`, which is before the moment that was asked
// for. Its next sample may change its offset at that moment.
pub data Waiting { link: Link, newest: Moment }

Waiting is Shown {
  fn text(self) -> Text { "{@link} is waiting for a sample after {@newest}" }
}

// A withdrawal was refused because the node has no entry at exactly this moment.
pub data NoEntry { node: Text, at: Moment }

NoEntry is Shown {
  fn text(self) -> Text { "{@node} has no entry at {@at}" }
}

pub type LookupError =
  // No link has ever mentioned this name.
  | unknown(Text)
  // A link on the path had no data yet. The moment is that of its first sample.
  | missing(Link, Moment)
  // A link on the path had gone stale. The moment is the last at which it was fresh.
  | stale(Link, Moment)
  // The nodes were in separate trees, which had these roots.
  | disconnected(Text, Text)
  // The tree has been told to forget all that came before this moment.
  | forgotten(Moment)

LookupError is Shown {
  fn text(self) -> Text {
    match self {
      :unknown(name) => "there's no node called {name}"
      :missing(link, first) => "{link} has no data before {first}"
      :stale(link, last) => "{link} is stale after {last}"
      :disconnected(a, b) => "the nodes are in separate trees, whose roots are {a} and {b}"
      :forgotten(horizon) => "the data from before {horizon} has been forgotten"
    }
  }
}

// How one node was placed relative to another.
pub data Relation<T: Transform> {
  // Converts from the first node's frame to the second's, at the moment that was asked for.
  transform: T,

  // The longest span around that moment in which the same path connects the nodes and has fresh
  // data. The transform may change within it.
  span: Span,

  // The waiting link on the path whose newest sample is oldest. If there's none, the transform can
  // only be changed by a withdrawal, or by a late entry: one that isn't after both the moment and
  // its node's newest.
  waiting: Waiting? = none,
}

// Named nodes, each of which has at most one parent at any moment. There may be several roots.
pub type Tree<T: Transform> {
  ids: Map<Text, NodeId>,
  names: List<Text>,
  histories: List<History<T>>,

  // The histories' links the other way around, so that a search for a cycle can go down too.
  children: List<Children>,

  // Entries from before this moment may have been dropped, so nothing is looked up there.
  horizon: Moment,

  // No node is ever more than this many links from its root.
  height: ProofOnly<Steps>,
}
  // There's no cycle at any moment that can be looked up.
  claim every at: Moment {
    at < @horizon or ancestry.is_forest(@histories, at, @height.count)
  }
  claim @names.size == @histories.size
  claim every name, id in @ids { id < @names.size and @names[id] == name }
  claim every id, name in @names { @ids.get(name) == id }
  claim ancestry.has_known_parents(@histories)
  claim lists_children(@histories, @children)

pub fn Tree.new() -> Tree<T> {
  claim result.names.is_empty() and result.horizon == earliest

  Tree {
    ids: Map(),
    names: [],
    histories: [],
    children: [],
    horizon: earliest,
    height: proof_only(Steps { count: 0 }),
  }
}

// Records that `child` was under `parent` at a moment, and adds either node if it's new. `offset`
// converts from the child's frame to the parent's. The sample holds until the child's next one, but
// is stale once it's older than `max_age`. It replaces any that the child has for the same moment.
//
// A smooth sample is blended with the child's next entry, if that's a smooth sample under the same
// parent, and is no more than `max_age` later.
pub fn Tree.record(
  edit self,
  child: Str,
  parent: Str,
  take offset: T,
  at: Moment,
  max_age: MaxAge,
  is_smooth: Bool = false,
) fails Cycle {
  claim if fails { identical(self, old self) }
  claim fails == (old self).makes_cycle(child, parent, at)
  claim if fails Cycle(cycle) { (old self).is_first_cycle(cycle, child, parent, at) }

  claim if succeeds {
    @adds_names_to(old self, child, parent) and @horizon == old @horizon
  }

  // The sample is in force until the child's next entry, and nothing else changes.
  claim if succeeds {
    @ids.get(child) is some(child_id)
      and @ids.get(parent) is some(parent_id)
      and @is_after_put(old self, child_id, at, Sample {
        parent: parent_id,
        offset: old offset,
        fresh_until: at + max_age,
        is_smooth,
      })
  }

  if @first_cycle(child, parent, at) is some(moment) {
    fail Cycle { link: Link { child, parent }, at: moment }
  }

  parent_id = @add_node(parent)
  child_id = @add_node(child)
  prove every moment: Moment { @is_safe_parent(child_id, parent_id, at, moment) } by {
    stays_safe(old self, self, child, parent, at, moment)
  }

  @put(child_id, at, Sample { parent: parent_id, offset, fresh_until: at + max_age, is_smooth })
}

// Records a link that never goes stale, such as a bolted joint.
pub fn Tree.fix(edit self, child: Str, parent: Str, take offset: T, since: Moment = earliest)
    fails Cycle {
  claim if fails { identical(self, old self) }
  claim fails == (old self).makes_cycle(child, parent, since)
  claim if fails Cycle(cycle) { (old self).is_first_cycle(cycle, child, parent, since) }
  claim if succeeds {
    @adds_names_to(old self, child, parent) and @horizon == old @horizon
  }

  // The link is fresh for as long as it's in force.
  claim if succeeds {
    @ids.get(child) is some(child_id)
      and @ids.get(parent) is some(parent_id)
      and @is_after_put(old self, child_id, since, Sample {
        parent: parent_id,
        offset: old offset,
        fresh_until: latest,
        is_smooth: false,
      })
  }

  @record(child, parent, offset, since, never_stale)
}

// Puts `child` under `parent` from a moment on, with the offset that keeps it where it was then.
// This needs fresh data on the path between the two, and no link there but the child's own may be
// waiting, since its next sample would make the child jump. The new link is a held sample. If it
// takes the place of a smooth one, the stretch before it still blends toward that.
pub fn Tree.reparent(edit self, child: Str, parent: Str, at: Moment, max_age: MaxAge = never_stale)
    fails LookupError | Cycle | Waiting {
  claim if fails { identical(self, old self) }
  claim @has_names_of(old self) and @horizon == old @horizon

  // It's only refused if the two can't be related, or else if the link would make a cycle, or else
  // if a link between them is waiting.
  spec can_relate = at >= old @horizon and (old self).has_fresh_path(child, parent, at)
  spec can_link = can_relate and not (old self).makes_cycle(child, parent, at)
  claim succeeds == (can_link and not (old self).could_jump(child, parent, at))
  claim if fails LookupError(error) {
    not can_relate and (old self).is_reason(error, child, parent, at)
  }

  claim if fails Cycle(cycle) {
    can_relate and (old self).is_first_cycle(cycle, child, parent, at)
  }

  claim if fails Waiting(waiting) {
    can_link and (old self).is_longest_other_wait(waiting, child, parent, at)
  }

  claim if succeeds { @is_reparented(old self, child, parent, at, max_age) }

  // Every node has the same root.
  claim every node: NodeId {
    if succeeds { @root(node, at) == (old self).root(node, at) }
  } by {
    keeps_root(old self, self, @ids[child], node, at, @height.count)
  }

  // No node has moved relative to its root.
  claim every node: NodeId {
    if succeeds and is_exact<T>() { identical(@place(node, at), (old self).place(node, at)) }
  } by {
    ancestry.is_rooted(@histories, node, at, @height.count)
    keeps_other_links(old self, self, @ids[child], at, at)
    keeps_place(old self, self, @ids[child], node, at, @height.count)
  }

  // At the moment of one of the child's entries, it changes no earlier transform.
  claim every moment: Moment {
    if succeeds and (old self).has_entry(@ids[child], at) and @horizon <= moment < at {
      @has_answers_of(old self, moment)
    }
  } by {
    if @horizon <= moment < at {
      handover_keeps_answers(old self, self, @ids[child], at, moment)
    }
  }

  relation = @lookup(child, parent, at)
  if @first_cycle(child, parent, at) is some(moment) {
    fail Cycle { link: Link { child, parent }, at: moment }
  }

  if relation.waiting is not none and @other_waiting(child, parent, at) is some(waiting) {
    fail waiting
  }

  id = @ids[child]
  @put(id, at, Sample {
    parent: @ids[parent],
    offset: relation.transform,
    fresh_until: at + max_age,
    is_smooth: false,
    replaced: @histories[id].target_at(at).map(target => Box.of(target)),
  })
}

// Makes a node a root from a moment until its next sample. Its descendants stay under it.
pub fn Tree.detach(edit self, node: Str, at: Moment) fails LookupError {
  claim fails == not (old @ids).has(node)
  claim if fails { identical(self, old self) }
  claim if fails LookupError(error) { error is :unknown(name) and name == node }
  claim @has_names_of(old self) and @horizon == old @horizon
  claim if (old @ids).get(node) is some(id) { @is_after_put(old self, id, at, none) }

  @put(@id_of(node), at, none)
}

// Removes a node's entry at exactly a moment, whether it's a sample or a `detach`. The entry before
// it then lasts until the one after it, so this is refused if that link would close a cycle.
pub fn Tree.withdraw(edit self, node: Str, at: Moment) fails LookupError | NoEntry | Cycle {
  claim if fails { identical(self, old self) }
  claim @has_names_of(old self) and @horizon == old @horizon

  // It's refused just for these reasons, in this order.
  spec is_forgotten = old @horizon != earliest and at <= old @horizon
  spec is_there = (old @ids).get(node) is some(id) and (old self).has_entry(id, at)
  spec can_remove = not is_forgotten and is_there
  claim succeeds == (can_remove and not (old self).uncovers_cycle(node, at))
  claim if fails LookupError(error) {
    if is_forgotten {
      error == :forgotten(old @horizon)
    } else {
      not (old @ids).has(node) and error is :unknown(name) and name == node
    }
  }

  claim if fails NoEntry(absent) {
    not is_forgotten
      and (old @ids).has(node)
      and not is_there
      and absent.node == node
      and absent.at == at
  }

  claim if fails Cycle(cycle) {
    can_remove
      and (old self).parent_before(node, at) is some(parent)
      and (old self).is_first_cycle(cycle, node, parent, at)
  }

  // The entry before lasts until the one after, and nothing else changes.
  claim if succeeds { @is_after_removal(old self, @ids[node], at) }

  // Every entry that's left has the sample that it had.
  claim every other: NodeId {
    every moment: Moment {
      if @has_entry(other, moment) {
        identical(@sample(other, moment), (old self).sample(other, moment))
      }
    }
  }

  // At the horizon itself, the entry that would take over may have been dropped.
  if @horizon > earliest and at <= @horizon { fail LookupError.forgotten(@horizon) }
  id = @id_of(node)
  if not @histories[id].has_entry_at(at) { fail NoEntry { node, at } }
  if @histories[id].parent_before(at) is some(parent)
      and @first_cycle(node, @names[parent], at) is some(moment) {
    fail Cycle { link: @link(id, parent), at: moment }
  }

  @remove(id, at)
}

// Frees the samples that only matter before a moment, and makes lookups before it fail. Call this
// now and then if data keeps arriving.
pub fn Tree.forget_before(edit self, at: Moment) {
  claim @horizon == max(old @horizon, at) and identical(@ids, old @ids)
  claim every moment: Moment { moment < @horizon or @has_samples_of(old self, moment) }

  // No transform that can still be looked up changes, and no link starts or stops waiting.
  claim every moment: Moment { moment < @horizon or @has_answers_of(old self, moment) } by {
    if moment >= @horizon { forgetting_keeps_answers(old self, self, moment) }
  }

  // It drops just the entries that a later one has replaced by then.
  claim every links in @histories { links.is_trimmed(@horizon) }
  claim @histories.size == old @histories.size and every node in 0..@histories.size {
    @histories[node].keeps_entries_of((old @histories)[node], @horizon)
  }

  @horizon = max(@horizon, at)
  for node, edit links in @histories {
    if not links.has_waste(@horizon) { continue }
    relist(edit @children, node, links.forget_before(@horizon))
  }

  prove every moment: Moment {
    moment < @horizon or ancestry.is_forest(@histories, moment, @height.count)
  } by {
    if moment >= @horizon {
      ancestry.same_forest(old @histories, @histories, moment, @height.count)
    }
  }
}

// Returns where `node` was in the frame of `relative_to` at a moment. Only the links between the
// two and their nearest common ancestor need fresh data.
pub fn Tree.lookup(self, node: Str, relative_to: Str, at: Moment) -> Relation<T> fails LookupError {
  claim succeeds == (at >= @horizon and @has_fresh_path(node, relative_to, at))
  claim if fails :stale(link, last) {
    any child: NodeId {
      @is_on_path(child, node, relative_to, at) and @went_stale(child, link, last, at)
    }
  }

  // A failure gives the right reason, and names the right link or nodes.
  claim if fails LookupError(error) { @is_reason(error, node, relative_to, at) }

  // A caller who waits until a missing link starts passes over no answer.
  claim if fails :missing(_, first) { @stay_apart(@ids[node], @ids[relative_to], at, first) }

  // For any type of transform, the result is the path's offsets combined in order.
  claim if succeeds {
    identical(some(result.transform), @combined(node, relative_to, at))
  }

  // Going to `relative_to` and then on to the root is the same as going straight there.
  claim if succeeds {
    @ids.get(node) is some(from)
      and @ids.get(relative_to) is some(to)
      and @root(from, at) == @root(to, at)
      and (not is_exact<T>()
        or identical(composed(@place(to, at), result.transform), @place(from, at)))
  }

  // The span has just the moments around `at` when every link on the path is there and is fresh.
  claim if succeeds { result.span.has(at) and result.span.first >= @horizon }
  claim if succeeds {
    every child: NodeId {
      if @is_on_path(child, node, relative_to, at) { @lasts_through(child, at, result.span) }
    }
  }

  claim if succeeds and result.span.first > @horizon {
    any child: NodeId {
      @is_on_path(child, node, relative_to, at)
        and not @holds_at(child, at, result.span.first - tick)
    }
  }

  claim if succeeds and result.span.last < latest {
    any child: NodeId {
      @is_on_path(child, node, relative_to, at)
        and not @holds_at(child, at, result.span.last + tick)
    }
  }

  // The answer is waiting just when a link on its path is, and names the right one.
  claim if succeeds {
    (result.waiting is none) == every child: NodeId {
      if @is_on_path(child, node, relative_to, at) { @wait_start(child, at) is none }
    }
  }

  claim if succeeds {
    @is_longest_wait(result.waiting, @path(node, relative_to, at), at)
  }

  if at < @horizon { fail :forgotten(@horizon) }
  proof ancestry.is_shallow(@histories, at, @height.count)
  near = ancestry.lineage(@histories, @id_of(node), at)
  far = ancestry.lineage(@histories, @id_of(relative_to), at)
  shared = ancestry.count_shared(near, far)
  proof ancestry.path_is_unshared(@histories, near, far, shared, at)
  if shared == 0 { fail @why_apart(near, far, at) }

  proof sides_are_unshared(self, near, far, shared, at)
  spec path = near[..near.size - shared] + far[..far.size - shared]
  prove every child in path { @is_on_path(child, node, relative_to, at) }
  proof if is_exact<T>() { crossing_is_exact(self, near, far, shared, at) }
  @cross(near[..near.size - shared], far[..far.size - shared], at)
}

// Returns a node's parent at a moment, even if that link was stale. Returns none if it had no
// parent then, if there's no such node, or if the moment has been forgotten.
pub fn Tree.parent(self, node: Str, at: Moment) -> Str? {
  claim (result is not none)
    == (at >= @horizon and @ids.get(node) is some(id) and @sample(id, at) is not none)
  claim if result is some(name) and @ids.get(node) is some(id) and @sample(id, at) is some(sample) {
    name == @names[sample.parent]
  }

  if at < @horizon { return none }
  id = try @ids.get(node)
  @names[try @histories[id].parent_at(at)]
}

// Goes up the links of some nodes, and then down those of others. Both are listed from the bottom.
fn Tree.cross(self, near: [NodeId], far: [NodeId], at: Moment) -> Relation<T> fails LookupError {
  proved require every node in near + far { @sample(node, at) is not none }
  proved require at >= @horizon
  claim succeeds == every node in near + far { @holds_at(node, at, at) }
  claim if fails :stale(link, last) {
    any node in near + far { @went_stale(node, link, last, at) }
  }

  claim if fails LookupError(error) { @is_first_stale(error, near + far, at) }
  claim if succeeds { @is_common_span(near + far, at, result.span) }
  claim if succeeds { identical(some(result.transform), @crossed(near, far, at)) }
  claim if succeeds { @is_longest_wait(result.waiting, near + far, at) }

  proof stale_on_either_side(self, near, far, at)
  up = @climb(near, at)
  down = @climb(far, at)
  Relation {
    transform: down.transform.inverse().compose(up.transform),
    span: up.span.overlap(down.span),
    waiting: longer_wait(up.waiting, down.waiting),
  }
}

// Relates the first of some nodes to the parent of the last. Each is the child of the next.
fn Tree.climb(self, nodes: [NodeId], at: Moment) -> Relation<T> fails LookupError {
  proved require every node in nodes { @sample(node, at) is not none }
  proved require at >= @horizon
  claim succeeds == every node in nodes { @holds_at(node, at, at) }
  claim if fails :stale(link, last) {
    any node in nodes { @went_stale(node, link, last, at) }
  }

  claim if fails LookupError(error) { @is_first_stale(error, nodes, at) }
  claim if succeeds { @is_common_span(nodes, at, result.span) }
  claim if succeeds { identical(some(result.transform), @climbed(nodes, at)) }
  claim if succeeds { @is_longest_wait(result.waiting, nodes, at) }

  var transform = T.identity(), common = Span { first: @horizon, last: latest }, has_smooth = false
  for index, node in nodes {
    invariant @is_common_span(nodes[..index], at, common)
    invariant identical(some(transform), @climbed(nodes[..index], at))
    invariant has_smooth or every below in nodes[..index] { @wait_start(below, at) is none }

    links = @histories[node]
    sample = links.sample_at(at) else panic("a node that has a parent has a sample")
    if at > sample.fresh_until { fail :stale(@link(node, sample.parent), sample.fresh_until) }
    transform = if sample.is_smooth and links.progress_at(at) is some(progress) {
      T.Blend.blend(sample.offset, progress.later, progress.elapsed, progress.interval)
        .compose(transform)
    } else {
      sample.offset.compose(transform)
    }

    common = common.overlap(links.span_at(at))
    if sample.is_smooth { has_smooth = true }
  }

  // A held sample never waits, so a path that has no others is spared a second pass.
  waiting = if has_smooth { @longest_wait(nodes, at) } else { none }
  Relation { transform, span: common, waiting }
}

// Returns the link that has waited longest between two nodes, leaving out the child's own.
fn Tree.other_waiting(self, child: Str, parent: Str, at: Moment) -> Waiting? {
  proved require at >= @horizon and @has_fresh_path(child, parent, at)
  proved require not @closes_cycle(child, parent, at, at)
  claim (result is not none) == @could_jump(child, parent, at)
  claim @is_longest_other_wait(result, child, parent, at)

  proof ancestry.is_shallow(@histories, at, @height.count)
  near = ancestry.lineage(@histories, @ids[child], at)
  far = ancestry.lineage(@histories, @ids[parent], at)
  shared = ancestry.count_shared(near, far)
  proof ancestry.path_is_unshared(@histories, near, far, shared, at)
  proof path_starts_at_child(self, child, parent, near, far, shared, at)
  (near_side, far_side) = (near[1..near.size - shared], far[..far.size - shared])
  (up, down) = (@longest_wait(near_side, at), @longest_wait(far_side, at))
  proof waits_on_either_side(self, near_side, far_side, up, down, at)
  longer_wait(up, down)
}

// Returns whichever link has waited longer, or in a tie the one on the near side of the path.
fn longer_wait(take near: Waiting?, take far: Waiting?) -> Waiting? {
  if near is some(up) and far is some(down) and down.newest < up.newest {
    far
  } else {
    near else far
  }
}

// Returns the first of some nodes' links to have waited longest.
fn Tree.longest_wait(self, nodes: [NodeId], at: Moment) -> Waiting? {
  proved require every node in nodes { @sample(node, at) is not none }
  claim @is_longest_wait(result, nodes, at)

  var longest: (NodeId, Moment)? = none
  for index, node in nodes {
    invariant if longest is some((child, newest)) {
      @has_waited_longest(child, newest, nodes[..index], at)
    } else {
      every below in nodes[..index] { @wait_start(below, at) is none }
    }

    since = @histories[node].waiting_since(at) else continue
    if since < (longest?.1 else at) { longest = (node, since) }
  }

  (child, newest) = try longest
  parent = @histories[child].parent_at(at) else panic("a link that's waiting has a parent")
  Waiting { link: @link(child, parent), newest }
}

// Says why two lineages don't meet.
fn Tree.why_apart(self, near: [NodeId], far: [NodeId], at: Moment) -> LookupError {
  proved require at >= @horizon
  proved require ancestry.is_lineage(@histories, near, at)
    and ancestry.is_lineage(@histories, far, at)
  proved require every node in near + far { node < @histories.size }
  proved require not ancestry.are_connected(@histories, near[0], far[0], at)
  claim @is_why_apart(result, near[0], far[0], at)
  claim if result is :missing(_, first) { @stay_apart(near[0], far[0], at, first) }

  // The last node of each lineage is its root.
  proof {
    lineage_ends_at_root(self, near, at)
    lineage_ends_at_root(self, far, at)
  }

  if ancestry.late_link(@histories, near, far, at) is some(late) {
    proof ancestry.wait_is_needed(@histories, near, far, at)
    return :missing(@link(late.child, late.parent), late.since)
  }

  :disconnected(@names[near[near.size - 1]], @names[far[far.size - 1]])
}

fn Tree.id_of(self, name: Str) -> NodeId fails LookupError {
  @ids.get(name) else fail :unknown(name)
}

fn Tree.link(self, child: NodeId, parent: NodeId) -> Link {
  proved require child < @names.size and parent < @names.size

  Link { child: @names[child], parent: @names[parent] }
}

// Returns the first moment at which a link that's recorded at `at` would be part of a cycle.
fn Tree.first_cycle(self, child: Str, parent: Str, at: Moment) -> Moment? {
  claim if result is some(moment) { @closes_cycle(child, parent, at, moment) }
  claim every moment: Moment {
    if @closes_cycle(child, parent, at, moment) { result is some(first) and first <= moment }
  } by {
    if moment >= @horizon and @ids.get(child) is some(child_id) {
      ancestry.not_under_itself(@histories, child_id, moment, @height.count)
    }
  }

  claim if result is none { child != parent }
  claim if result is none
      and @ids.get(child) is some(child_id)
      and @ids.get(parent) is some(parent_id) {
    every moment: Moment { @is_safe_parent(child_id, parent_id, at, moment) }
  }

  if child == parent { return at }

  // A new node has no other links.
  child_id = try @ids.get(child)
  parent_id = try @ids.get(parent)

  // Most samples keep the parent, so the tree has the same shape as before at every moment.
  if @histories[child_id].parent_at(at) == parent_id { return none }
  term = @histories[child_id].term_from(at)
  if term.last < @horizon { return none }
  prove every moment: Moment {
    moment < @horizon or ancestry.reaches_root(@histories, parent_id, moment, @histories.size - 1)
  } by {
    if moment >= @horizon { ancestry.is_shallow(@histories, moment, @height.count) }
  }

  during = Span { ..term, first: max(at, @horizon) }
  ancestry.first_under(@histories, @children, parent_id, child_id, during)
}

// Adds an entry to a node's history.
fn Tree.put(edit self, child: NodeId, at: Moment, take sample: Sample<T>?) {
  proved require child < @histories.size
  proved require if sample is some(link) {
    at <= link.fresh_until and link.parent < @histories.size
  }

  proved require if sample is some(link) {
    every moment: Moment { @is_safe_parent(child, link.parent, at, moment) }
  }

  claim @is_after_put(old self, child, at, old sample)
  claim identical(@ids, old @ids) and @horizon == old @horizon

  relist(edit @children, child, @histories[child].put(at, sample))
  @height = proof_only(Steps { count: 2 * @height.count + 1 })

  prove every moment: Moment {
    moment < @horizon or ancestry.is_forest(@histories, moment, @height.count)
  } by {
    if moment >= @horizon {
      ancestry.stays_forest(old @histories, @histories, child, moment, (old @height).count)
    }
  }
}

// Removes an entry from a node's history.
fn Tree.remove(edit self, child: NodeId, at: Moment) {
  proved require @has_entry(child, at)
  proved require if @sample_before(child, at) is some(link) {
    every moment: Moment { @is_safe_parent(child, link.parent, at, moment) }
  }

  claim @is_after_removal(old self, child, at)
  claim identical(@ids, old @ids) and @horizon == old @horizon

  relist(edit @children, child, @histories[child].remove(at))
  @height = proof_only(Steps { count: 2 * @height.count + 1 })

  prove every moment: Moment {
    moment < @horizon or ancestry.is_forest(@histories, moment, @height.count)
  } by {
    if moment >= @horizon {
      ancestry.stays_forest(old @histories, @histories, child, moment, (old @height).count)
    }
  }
}

fn Tree.add_node(edit self, name: Str) -> NodeId {
  claim @ids.get(name) == result and @keeps_names_of(old self) and @horizon == old @horizon
  claim every other: Text { other == name or @ids.get(other) == (old @ids).get(other) }
  claim (old @ids).has(name) or result >= old @histories.size
  claim every node: NodeId {
    every at: Moment { @has_entry(node, at) == (old self).has_entry(node, at) }
  }

  claim every moment: Moment { @has_samples_of(old self, moment) }
  claim every node: NodeId {
    every at: Moment {
      every moment: Moment {
        @would_reach(node, at, moment) == (old self).would_reach(node, at, moment)
      }
    }
  }

  if @ids.get(name) is some(id) { return id }
  id = @names.size
  @ids[name] = id
  @names.push(name)
  @histories.push(History.new())
  @children.push(Children.new())
  prove every moment: Moment {
    moment < @horizon or ancestry.is_forest(@histories, moment, @height.count)
  } by {
    if moment >= @horizon {
      // A node that has no entries changes no link.
      ancestry.same_forest(old @histories, @histories, moment, @height.count)
    }
  }

  id
}
