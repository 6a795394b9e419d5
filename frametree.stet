// Relates any two nodes in a tree of timestamped, invertible offsets.
//
// Record where each node is in its parent's frame as time passes, and then look up where any node
// was in any other's frame at some moment.

pub module

part paths, upkeep, terms, theorems
part proofs/frametree, proofs/additive, proofs/settled

import ./ancestry
import ./children { Children, lists_children, relist }
import ./cycles
import ./history { History, NodeId, Progress, Sample, Target }
import ./missing_links
import ./span { tick }

// Converts positions from one frame to another. The order of composition may matter.
pub trait Transform: Owned + Copy {
  // The transform that changes nothing.
  identity() -> Self

  // The transform that applies `inner` first, and then this one.
  compose(self, inner: Self) -> Self

  // The transform that undoes this one.
  inverse(self) -> Self

  // What blends this type's smooth samples. This names a type because a default method could clash
  // with a user's own of that name.
  type Blend: Blender<Self> = Hold
}

pub trait Blender<T: Owned + Copy> {
  // The offset `elapsed` after the `earlier` sample, when the `later` one comes `interval` after
  // it. It's only called with `0s < elapsed < interval`.
  blend(earlier: T, later: T, elapsed: Duration, interval: Duration) -> T
}

// The blend of a type that supplies none.
pub data Hold {}

pub Hold is Blender {
  fn blend(earlier: T, _later: T, _elapsed: Duration, _interval: Duration) -> T { earlier }
}

// The first and last moments that there are.
pub const earliest: Moment = span.earliest
pub const latest: Moment = span.latest

// The moments from `first` to `last`, including both.
pub type Span = span.Span

// How old a sample may be before it's stale.
pub type MaxAge = Duration where it >= 0s

pub const never_stale: MaxAge = latest - earliest

pub data Link { child: Text, parent: Text }

Link is Shown {
  fn text(self) -> Text { "the link from {@child} to its parent {@parent}" }
}

// A link was refused because its child would have been its own ancestor, first at this moment.
pub data Cycle { link: Link, at: Moment }

Cycle is Shown {
  fn text(self) -> Text { "{@link} would make a cycle at {@at}" }
}

// A link's newest entry is a smooth sample from `newest`, which is before the moment that was asked
// for. Its next sample may change its offset at that moment.
pub data Waiting { link: Link, newest: Moment }

Waiting is Shown {
  fn text(self) -> Text { "{@link} is waiting for a sample after {@newest}" }
}

// A withdrawal was refused because the node has no entry at exactly this moment.
pub data NoEntry { node: Text, at: Moment }

NoEntry is Shown {
  fn text(self) -> Text { "{@node} has no entry at {@at}" }
}

pub type LookupError =
  // No link has ever mentioned this name.
  | unknown(Text)
  // A link on the path had no data yet. The moment is that of its first sample.
  | missing(Link, Moment)
  // A link on the path had gone stale. The moment is the last at which it was fresh.
  | stale(Link, Moment)
  // The nodes were in separate trees, which had these roots.
  | disconnected(Text, Text)
  // The tree has been told to forget all that came before this moment.
  | forgotten(Moment)

LookupError is Shown {
  fn text(self) -> Text {
    match self {
      :unknown(name) => "there's no node called {name}"
      :missing(link, first) => "{link} has no data before {first}"
      :stale(link, last) => "{link} is stale after {last}"
      :disconnected(a, b) => "the nodes are in separate trees, whose roots are {a} and {b}"
      :forgotten(horizon) => "the data from before {horizon} has been forgotten"
    }
  }
}

// How one node was placed relative to another.
pub data Relation<T: Transform> {
  // Converts from the first node's frame to the second's, at the moment that was asked for.
  transform: T,

  // The longest span around that moment in which the same path connects the nodes and has fresh
  // data. The transform may change within it.
  span: Span,

  // The waiting link on the path whose newest sample is oldest. If there's none, the transform can
  // only be changed by a withdrawal, or by a late entry: one that isn't after both the moment and
  // its node's newest.
  waiting: Waiting? = none,
}

// Named nodes, each of which has at most one parent at any moment. There may be several roots.
pub type Tree<T: Transform> {
  ids: Map<Text, NodeId>,
  names: List<Text>,
  histories: List<History<T>>,

  // The histories' links the other way around, so that a search for a cycle can go down too.
  children: List<Children>,

  // Entries from before this moment may have been dropped, so nothing is looked up there.
  horizon: Moment,
}
  // There's no cycle at any moment that can be looked up.
  claim every at: Moment { at < @horizon or ancestry.is_forest(@histories, at) }
  claim @names.size == @histories.size
  claim every name, id in @ids { id < @names.size and @names[id] == name }
  claim every id, name in @names { @ids.get(name) == id }
  claim ancestry.has_known_parents(@histories)
  claim lists_children(@histories, @children)

pub fn Tree.new() -> Tree<T> {
  claim result.names.is_empty() and result.horizon == earliest

  Tree { ids: Map(), names: [], histories: [], children: [], horizon: earliest }
}

// Records that `child` was under `parent` at a moment, and adds either node if it's new. `offset`
// converts from the child's frame to the parent's. The sample holds until the child's next one, but
// is stale once it's older than `max_age`. It replaces any that the child has for the same moment.
//
// A smooth sample is blended with the child's next entry, if that's a smooth sample under the same
// parent, and is no more than `max_age` later.
pub fn Tree.record(
  edit self,
  child: Str,
  parent: Str,
  take offset: T,
  at: Moment,
  max_age: MaxAge,
  is_smooth: Bool = false,
) fails Cycle {
  claim if fails { identical(self, old self) }
  claim fails == (old self).makes_cycle(child, parent, at)
  claim if fails Cycle(cycle) { (old self).is_first_cycle(cycle, child, parent, at) }

  claim if succeeds {
    @adds_names_to(old self, child, parent) and @horizon == old @horizon
  }

  // The sample is in force until the child's next entry, and nothing else changes.
  claim if succeeds {
    @ids.get(child) is some(child_id)
      and @ids.get(parent) is some(parent_id)
      and @is_after_put(old self, child_id, at, Sample {
        parent: parent_id,
        offset: old offset,
        fresh_until: at + max_age,
        is_smooth,
      })
  }

  if @first_cycle(child, parent, at) is some(moment) {
    fail Cycle { link: Link { child, parent }, at: moment }
  }

  parent_id = @add_node(parent)
  child_id = @add_node(child)
  prove every moment: Moment { @is_safe_parent(child_id, parent_id, at, moment) } by {
    stays_safe(old self, self, child, parent, at, moment)
  }

  @put(child_id, at, Sample { parent: parent_id, offset, fresh_until: at + max_age, is_smooth })
}

// Records a link that never goes stale, such as a bolted joint.
pub fn Tree.fix(edit self, child: Str, parent: Str, take offset: T, since: Moment = earliest)
    fails Cycle {
  claim if fails { identical(self, old self) }
  claim fails == (old self).makes_cycle(child, parent, since)
  claim if fails Cycle(cycle) { (old self).is_first_cycle(cycle, child, parent, since) }
  claim if succeeds {
    @adds_names_to(old self, child, parent) and @horizon == old @horizon
  }

  // The link is fresh for as long as it's in force.
  claim if succeeds {
    @ids.get(child) is some(child_id)
      and @ids.get(parent) is some(parent_id)
      and @is_after_put(old self, child_id, since, Sample {
        parent: parent_id,
        offset: old offset,
        fresh_until: latest,
        is_smooth: false,
      })
  }

  @record(child, parent, offset, since, never_stale)
}

// Puts `child` under `parent` from a moment on, with the offset that keeps it where it was then.
// This needs fresh data on the path between the two, and no link there but the child's own may be
// waiting, since its next sample would make the child jump. The new link is a held sample. If it
// takes the place of a smooth one, the stretch before it still blends toward that.
pub fn Tree.reparent(edit self, child: Str, parent: Str, at: Moment, max_age: MaxAge = never_stale)
    fails LookupError | Cycle | Waiting {
  claim if fails { identical(self, old self) }
  claim @has_names_of(old self) and @horizon == old @horizon

  // It's only refused if the two can't be related, or else if the link would make a cycle, or else
  // if a link between them is waiting.
  spec can_relate = at >= old @horizon and (old self).has_fresh_path(child, parent, at)
  spec can_link = can_relate and not (old self).makes_cycle(child, parent, at)
  claim succeeds == (can_link and not (old self).could_jump(child, parent, at))
  claim if fails LookupError(error) {
    not can_relate and (old self).is_reason(error, child, parent, at)
  }

  claim if fails Cycle(cycle) {
    can_relate and (old self).is_first_cycle(cycle, child, parent, at)
  }

  claim if fails Waiting(waiting) {
    can_link and (old self).is_longest_other_wait(waiting, child, parent, at)
  }

  claim if succeeds { @is_reparented(old self, child, parent, at, max_age) }

  // Every node has the same root.
  claim every node: NodeId {
    if succeeds { @root(node, at) == (old self).root(node, at) }
  } by {
    ancestry.is_rooted(@histories, node, at)
    keeps_root(old self, self, @ids[child], node, at, @height())
  }

  // No node has moved relative to its root.
  claim every node: NodeId {
    if succeeds and is_exact<T>() { identical(@place(node, at), (old self).place(node, at)) }
  } by {
    ancestry.is_rooted(@histories, node, at)
    keeps_other_links(old self, self, @ids[child], at, at)
    keeps_place(old self, self, @ids[child], node, at, @height())
  }

  // At the moment of one of the child's entries, it changes no earlier transform.
  claim every moment: Moment {
    if succeeds and (old self).has_entry(@ids[child], at) and @horizon <= moment < at {
      @has_answers_of(old self, moment)
    }
  } by {
    if @horizon <= moment < at {
      replacing_keeps_answers(old self, self, @ids[child], at, moment)
    }
  }

  relation = @lookup(child, parent, at)
  if @first_cycle(child, parent, at) is some(moment) {
    fail Cycle { link: Link { child, parent }, at: moment }
  }

  if relation.waiting is not none and @other_waiting(child, parent, at) is some(waiting) {
    fail waiting
  }

  id = @ids[child]
  @put(id, at, Sample {
    parent: @ids[parent],
    offset: relation.transform,
    fresh_until: at + max_age,
    is_smooth: false,
    replaced: @histories[id].target_at(at).map(target => Box.of(target)),
  })
}

// Makes a node a root from a moment until its next sample. Its descendants stay under it.
pub fn Tree.detach(edit self, node: Str, at: Moment) fails LookupError {
  claim fails == not (old @ids).has(node)
  claim if fails { identical(self, old self) }
  claim if fails LookupError(error) { error is :unknown(name) and name == node }
  claim @has_names_of(old self) and @horizon == old @horizon
  claim if (old @ids).get(node) is some(id) { @is_after_put(old self, id, at, none) }

  @put(@id_of(node), at, none)
}

// Removes a node's entry at exactly a moment, whether it's a sample or a `detach`. The entry before
// it then lasts until the one after it, so this is refused if that link would close a cycle.
pub fn Tree.withdraw(edit self, node: Str, at: Moment) fails LookupError | NoEntry | Cycle {
  claim if fails { identical(self, old self) }
  claim @has_names_of(old self) and @horizon == old @horizon

  // It's refused just for these reasons, in this order.
  spec is_forgotten = old @horizon != earliest and at <= old @horizon
  spec is_there = (old @ids).get(node) is some(id) and (old self).has_entry(id, at)
  spec can_remove = not is_forgotten and is_there
  claim succeeds == (can_remove and not (old self).uncovers_cycle(node, at))
  claim if fails LookupError(error) {
    if is_forgotten {
      error == :forgotten(old @horizon)
    } else {
      not (old @ids).has(node) and error is :unknown(name) and name == node
    }
  }

  claim if fails NoEntry(absent) {
    not is_forgotten
      and (old @ids).has(node)
      and not is_there
      and absent.node == node
      and absent.at == at
  }

  claim if fails Cycle(cycle) {
    can_remove
      and (old self).parent_before(node, at) is some(parent)
      and (old self).is_first_cycle(cycle, node, parent, at)
  }

  // The entry before lasts until the one after, and nothing else changes.
  claim if succeeds { @is_after_removal(old self, @ids[node], at) }

  // Every entry that's left has the sample that it had.
  claim every other: NodeId {
    every moment: Moment {
      if @has_entry(other, moment) {
        identical(@sample(other, moment), (old self).sample(other, moment))
      }
    }
  }

  // At the horizon itself, the entry that would take over may have been dropped.
  if @horizon > earliest and at <= @horizon { fail LookupError.forgotten(@horizon) }
  id = @id_of(node)
  if not @histories[id].has_entry_at(at) { fail NoEntry { node, at } }
  if @histories[id].parent_before(at) is some(parent)
      and @first_cycle(node, @names[parent], at) is some(moment) {
    fail Cycle { link: @link(id, parent), at: moment }
  }

  @remove(id, at)
}

// Frees the samples that only matter before a moment, and makes lookups before it fail. Call this
// now and then if data keeps arriving.
pub fn Tree.forget_before(edit self, at: Moment) {
  claim @horizon == max(old @horizon, at) and identical(@ids, old @ids)
  claim every moment: Moment { moment < @horizon or @has_samples_of(old self, moment) }

  // No transform that can still be looked up changes, and no link starts or stops waiting.
  claim every moment: Moment { moment < @horizon or @has_answers_of(old self, moment) } by {
    if moment >= @horizon { forgetting_keeps_answers(old self, self, moment) }
  }

  // It drops just the entries that a later one has replaced by then.
  claim every links in @histories { links.is_trimmed(@horizon) }
  claim @histories.size == old @histories.size and every node in 0..@histories.size {
    @histories[node].keeps_entries_of((old @histories)[node], @horizon)
  }

  @horizon = max(@horizon, at)
  for node, edit links in @histories {
    if not links.has_waste(@horizon) { continue }
    relist(edit @children, node, links.forget_before(@horizon))
  }

  proof ancestry.same_forest(old @histories, @histories, @horizon)
}

// Returns where `node` was in the frame of `relative_to` at a moment. Only the links between the
// two and their nearest common ancestor need fresh data.
pub fn Tree.lookup(self, node: Str, relative_to: Str, at: Moment) -> Relation<T> fails LookupError {
  claim succeeds == (at >= @horizon and @has_fresh_path(node, relative_to, at))

  // A failure gives the right reason, and names the right link or nodes.
  claim if fails LookupError(error) { @is_reason(error, node, relative_to, at) }

  // A caller who skips ahead to the start of a missing link passes over no answer.
  claim if fails :missing(_, first) { @stay_apart(@ids[node], @ids[relative_to], at, first) }

  // For any type of transform, the result is the path's offsets combined in order.
  claim if succeeds {
    identical(some(result.transform), @combined(node, relative_to, at))
  }

  // Going to `relative_to` and then on to the root is the same as going straight there.
  claim if succeeds {
    @ids.get(node) is some(from)
      and @ids.get(relative_to) is some(to)
      and @root(from, at) == @root(to, at)
      and (not is_exact<T>()
        or identical(composed(@place(to, at), result.transform), @place(from, at)))
  }

  // The span has just the moments around `at` when every link on the path is there and is fresh.
  claim if succeeds { result.span.has(at) and result.span.first >= @horizon }
  claim if succeeds {
    every child: NodeId {
      if @is_on_path(child, node, relative_to, at) { @lasts_through(child, at, result.span) }
    }
  }

  claim if succeeds and result.span.first > @horizon {
    any child: NodeId {
      @is_on_path(child, node, relative_to, at)
        and not @holds_at(child, at, result.span.first - tick)
    }
  }

  claim if succeeds and result.span.last < latest {
    any child: NodeId {
      @is_on_path(child, node, relative_to, at)
        and not @holds_at(child, at, result.span.last + tick)
    }
  }

  // The answer is waiting just when a link on its path is, and names the right one.
  claim if succeeds {
    (result.waiting is none) == every child: NodeId {
      if @is_on_path(child, node, relative_to, at) { @wait_start(child, at) is none }
    }
  }

  claim if succeeds {
    @is_longest_wait(result.waiting, @path(node, relative_to, at), at)
  }

  if at < @horizon { fail :forgotten(@horizon) }
  fork = @fork(@id_of(node), @id_of(relative_to), at)
  if fork.shared == 0 { fail @why_apart(fork.near, fork.far, at) }

  spec path = fork.near_side() + fork.far_side()
  prove every child in path { @is_on_path(child, node, relative_to, at) }
  proof if is_exact<T>() {
    crossing_is_exact(self, fork.near, fork.far, fork.shared, at)
  }

  @cross(fork.near_side(), fork.far_side(), at)
}

// Returns a node's parent at a moment, even if that link was stale. Returns none if it had no
// parent then, if there's no such node, or if the moment has been forgotten.
pub fn Tree.parent(self, node: Str, at: Moment) -> Str? {
  claim (result is not none)
    == (at >= @horizon and @ids.get(node) is some(id) and @sample(id, at) is not none)
  claim if result is some(name) and @ids.get(node) is some(id) and @sample(id, at) is some(sample) {
    name == @names[sample.parent]
  }

  if at < @horizon { return none }
  id = try @ids.get(node)
  @names[try @histories[id].parent_at(at)]
}

fn Tree.id_of(self, name: Str) -> NodeId fails LookupError {
  @ids.get(name) else fail :unknown(name)
}

fn Tree.link(self, child: NodeId, parent: NodeId) -> Link {
  proved require child < @names.size and parent < @names.size

  Link { child: @names[child], parent: @names[parent] }
}
