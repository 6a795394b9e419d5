// The definitions that a tree's claims are written in. None of this is compiled.
part of frametree

// Whether a type of transform obeys the laws of a group, with no rounding or overflow.
pub spec fn is_exact<T: Transform>() -> Bool {
  opaque
  every a: T {
    every b: T {
      every c: T { obey_laws(a, b, c) }
    }
  }
}

spec fn obey_laws<T: Transform>(a: T, b: T, c: T) -> Bool {
  can_compose(a, b)
    and can_invert(a)
    and identical(composed(T.identity(), a), a)
    and identical(composed(a, T.identity()), a)
    and identical(composed(inverted(a), a), T.identity())
    and identical(composed(a, inverted(a)), T.identity())
    and identical(composed(composed(a, b), c), composed(a, composed(b, c)))
}

// Whether `measure` gives each transform a number that composing adds and inverting negates. Those
// only have to hold of the calls that return, so an integer that can overflow qualifies.
pub spec fn is_additive<T: Transform>(measure: fn(T) -> Int) -> Bool {
  opaque
  every a: T {
    every b: T { add_up(a, b, measure) }
  }
}

spec fn add_up<T: Transform>(a: T, b: T, measure: fn(T) -> Int) -> Bool {
  measure(T.identity()) == 0
    and (not can_invert(a) or measure(inverted(a)) == -measure(a))
    and (not can_compose(a, b) or measure(composed(a, b)) == measure(a) + measure(b))
}

spec fn can_compose<T: Transform>(outer: T, inner: T) -> Bool { outer.compose(inner) returns _ }

spec fn can_invert<T: Transform>(transform: T) -> Bool { transform.inverse() returns _ }

spec fn can_blend<T: Transform>(earlier: T, progress: Progress<T>) -> Bool {
  T.Blend.blend(earlier, progress.later, progress.elapsed, progress.interval) returns _
}

// A user's transform may panic, as when it overflows, but a term needs a value for every input. No
// claim is about a call that panics, so it doesn't matter what these three give in that case.
spec fn composed<T: Transform>(outer: T, inner: T) -> T {
  opaque
  if can_compose(outer, inner) { outer.compose(inner) } else { outer }
}

spec fn inverted<T: Transform>(transform: T) -> T {
  opaque
  if can_invert(transform) { transform.inverse() } else { transform }
}

spec fn blended<T: Transform>(earlier: T, progress: Progress<T>) -> T {
  opaque
  if not can_blend(earlier, progress) { return earlier }
  T.Blend.blend(earlier, progress.later, progress.elapsed, progress.interval)
}

// A node's position relative to its parent.
spec fn Tree.offset(self, node: NodeId, at: Moment) -> T {
  opaque
  sample = @sample(node, at) else return T.identity()
  if @progress(node, at) is some(progress) {
    blended(sample.offset, progress)
  } else {
    sample.offset
  }
}

// No node is more than this many links from its root.
spec fn Tree.height(self) -> Int { @histories.size - 1 }

// A node's position relative to its root.
spec fn Tree.place(self, node: NodeId, at: Moment) -> T { @place_within(node, at, @height()) }

spec fn Tree.place_within(self, node: NodeId, at: Moment, steps: Int) -> T {
  decreases max(steps, 0)

  if steps > 0 and @sample(node, at) is some(sample) {
    composed(@place_within(sample.parent, at, steps - 1), @offset(node, at))
  } else {
    T.identity()
  }
}

spec fn Tree.root(self, node: NodeId, at: Moment) -> NodeId { @root_within(node, at, @height()) }

spec fn Tree.root_within(self, node: NodeId, at: Moment, steps: Int) -> NodeId {
  decreases max(steps, 0)

  if steps > 0 and @sample(node, at) is some(sample) {
    @root_within(sample.parent, at, steps - 1)
  } else {
    node
  }
}

// One node's side of the path to another. That's the node, its parent and so on, up to but not
// including the first that `other` is under.
spec fn Tree.side(self, node: NodeId, other: NodeId, at: Moment) -> [NodeId] {
  @side_within(node, other, at, @height())
}

spec fn Tree.side_within(self, node: NodeId, other: NodeId, at: Moment, steps: Int) -> [NodeId] {
  decreases max(steps, 0)

  if steps <= 0 or ancestry.is_under(@histories, other, node, at) { return [] }
  sample = @sample(node, at) else return []
  [node] + @side_within(sample.parent, other, at, steps - 1)
}

// The children of the links between two nodes, on the way up from `a`, and then on that from `b`.
spec fn Tree.path(self, a: Str, b: Str, at: Moment) -> [NodeId] {
  from = @ids.get(a) else return []
  to = @ids.get(b) else return []
  @side(from, to, at) + @side(to, from, at)
}

// Whether these are two lineages, which end with exactly this many of the same nodes.
spec fn Tree.is_fork(self, near: [NodeId], far: [NodeId], shared: Int, at: Moment) -> Bool {
  ancestry.is_lineage(@histories, near, at)
    and ancestry.is_lineage(@histories, far, at)
    and ancestry.is_shared_count(near, far, shared)
}

// Whether two lineages share nodes just if there's a path between their first ones, and the parts
// that they don't share are then its two sides.
spec fn Tree.is_path_unshared(
  self,
  near: [NodeId],
  far: [NodeId],
  shared: Int,
  at: Moment,
) -> Bool {
  if not @is_fork(near, far, shared, at) { return false }
  (a, b) = (near[0], far[0])
  if not ancestry.are_connected(@histories, a, b, at) { return shared == 0 }
  (near_side, far_side) = (near[..near.size - shared], far[..far.size - shared])
  shared > 0
    and @root(a, at) == @root(b, at)
    and @side(a, b, at) == near_side
    and @side(b, a, at) == far_side
    and every child: NodeId {
      ancestry.is_on_path(@histories, child, a, b, at)
        == (near_side.has(child) or far_side.has(child))
    }
}

// The offsets on the path from `a` to `b`, combined in order. It's none if composing or inverting
// would panic along the way.
spec fn Tree.combined(self, a: Str, b: Str, at: Moment) -> T? {
  (from, to) = (try @ids.get(a), try @ids.get(b))
  @crossed(@side(from, to, at), @side(to, from, at), at)
}

// Goes up the links of `near`, and then undoes going up those of `far`.
spec fn Tree.crossed(self, near: [NodeId], far: [NodeId], at: Moment) -> T? {
  (up, down) = (try @climbed(near, at), try @climbed(far, at))
  if can_invert(down) and can_compose(inverted(down), up) {
    composed(inverted(down), up)
  } else {
    none
  }
}

// Applies each node's offset in turn.
spec fn Tree.climbed(self, nodes: [NodeId], at: Moment) -> T? {
  last = nodes.last() else return T.identity()
  (outer, inner) = (@offset(last, at), try @climbed(nodes[..nodes.size - 1], at))
  if can_compose(outer, inner) { composed(outer, inner) } else { none }
}

spec fn Tree.sample(self, node: NodeId, at: Moment) -> Sample<T>? {
  ancestry.sample_of(@histories, node, at)
}

spec fn Tree.sample_before(self, node: NodeId, at: Moment) -> Sample<T>? {
  if node < @histories.size { @histories[node].in_force_before(at) } else { none }
}

spec fn Tree.target(self, node: NodeId, at: Moment) -> Target<T>? {
  if node < @histories.size { @histories[node].target(at) } else { none }
}

spec fn Tree.progress(self, node: NodeId, at: Moment) -> Progress<T>? {
  if node < @histories.size { @histories[node].progress(at) } else { none }
}

spec fn Tree.wait_start(self, node: NodeId, at: Moment) -> Moment? {
  if node < @histories.size { @histories[node].wait_start(at) } else { none }
}

// Whether an entry that's put at `at` would be the node's last one at or before `moment`.
spec fn Tree.would_reach(self, node: NodeId, at: Moment, moment: Moment) -> Bool {
  if node < @histories.size { @histories[node].would_reach(at, moment) } else { at <= moment }
}

// Whether this tree is `before` with one more entry.
spec fn Tree.is_after_put(
  self,
  before: Tree<T>,
  child: NodeId,
  at: Moment,
  sample: Sample<T>?,
) -> Bool {
  @adds_entry_to(before, child, at) and every node: NodeId {
    every moment: Moment {
      identical(
        @sample(node, moment),
        if node == child and before.would_reach(child, at, moment) {
          sample
        } else {
          before.sample(node, moment)
        },
      )
    }
  }
}

// An entry counts even if it changes no sample, since it ends an earlier one that's recorded later.
spec fn Tree.adds_entry_to(self, before: Tree<T>, child: NodeId, at: Moment) -> Bool {
  every node: NodeId {
    every moment: Moment {
      @has_entry(node, moment)
        == ((node == child and moment == at) or before.has_entry(node, moment))
    }
  }
}

// Whether this tree is `before` with one entry fewer.
spec fn Tree.is_after_removal(self, before: Tree<T>, child: NodeId, at: Moment) -> Bool {
  every node: NodeId {
    every moment: Moment {
      @has_entry(node, moment)
          == (before.has_entry(node, moment) and (node != child or moment != at))
        and identical(
          @sample(node, moment),
          if node == child and before.would_reach(child, at, moment) {
            before.sample_before(child, at)
          } else {
            before.sample(node, moment)
          },
        )
    }
  }
}

spec fn Tree.has_entry(self, node: NodeId, at: Moment) -> Bool {
  node < @histories.size and @histories[node].has_entry(at)
}

// Whether this tree is `before` after some call added an entry for `node`.
pub spec fn Tree.has_one_more_entry(self, before: Tree<T>, node: Str, at: Moment) -> Bool {
  @keeps_names_of(before)
    and @horizon == before.horizon
    and @ids.get(node) is some(id)
    and @is_after_put(before, id, at, @sample(id, at))
}

pub spec fn Tree.has_only_entries_before(self, node: Str, at: Moment) -> Bool {
  id = @ids.get(node) else return true
  every time: Moment { time < at or not @has_entry(id, time) }
}

// Whether a sample would add no name, and replace no entry.
pub spec fn Tree.has_room_for(self, child: Str, parent: Str, at: Moment) -> Bool {
  @ids.has(parent) and @ids.get(child) is some(id) and not @has_entry(id, at)
}

// Whether this tree is `before` with a new link, whose offset is that of the path between its
// nodes.
pub spec fn Tree.is_reparented(
  self,
  before: Tree<T>,
  child: Str,
  parent: Str,
  at: Moment,
  max_age: MaxAge,
) -> Bool {
  @has_names_of(before)
    and @horizon == before.horizon
    and before.has_fresh_path(child, parent, at)
    and @ids.get(child) is some(id)
    and @sample(id, at) is some(sample)
    and @ids.get(parent) == sample.parent
    and identical(some(sample.offset), before.combined(child, parent, at))
    and sample.fresh_until == at + max_age
    and not sample.is_smooth
    and identical(sample.replaced?.value, before.target(id, at))
    and @is_after_put(before, id, at, sample)
}

// Whether two trees have the same names, horizon and entries, however they came by them.
pub spec fn Tree.has_entries_of(self, other: Tree<T>) -> Bool {
  @has_names_of(other) and @horizon == other.horizon and every node: NodeId {
    every at: Moment {
      @has_entry(node, at) == other.has_entry(node, at)
        and (not @has_entry(node, at) or identical(@sample(node, at), other.sample(node, at)))
    }
  }
}

spec fn Tree.has_samples_of(self, before: Tree<T>, at: Moment) -> Bool {
  every node: NodeId { identical(@sample(node, at), before.sample(node, at)) }
}

spec fn Tree.has_answers_of(self, before: Tree<T>, at: Moment) -> Bool {
  opaque
  (every node: NodeId { @wait_start(node, at) == before.wait_start(node, at) }) and every a: Text {
    every b: Text {
      if before.has_fresh_path(a, b, at) {
        @has_fresh_path(a, b, at) and identical(@combined(a, b, at), before.combined(a, b, at))
      }
    }
  }
}

spec fn Tree.keeps_names_of(self, before: Tree<T>) -> Bool {
  every name, id in before.ids { @ids.get(name) == id }
}

// Whether this tree has just the names that `before` has, and each means the same node.
spec fn Tree.has_names_of(self, before: Tree<T>) -> Bool {
  every name: Text { @ids.get(name) == before.ids.get(name) }
}

// The same, but for two more names, if they're new.
spec fn Tree.adds_names_to(self, before: Tree<T>, a: Str, b: Str) -> Bool {
  @keeps_names_of(before) and every name: Text {
    @ids.has(name) == (before.ids.has(name) or name == a or name == b)
  }
}

// Whether a link that's recorded at `at` would be part of a cycle at `moment`.
spec fn Tree.closes_cycle(self, child: Str, parent: Str, at: Moment, moment: Moment) -> Bool {
  if child == parent { return moment == at }
  @ids.get(child) is some(child_id)
    and @ids.get(parent) is some(parent_id)
    and moment >= @horizon
    and @would_reach(child_id, at, moment)
    and ancestry.is_under(@histories, parent_id, child_id, moment)
}

spec fn Tree.makes_cycle(self, child: Str, parent: Str, at: Moment) -> Bool {
  any moment: Moment { @closes_cycle(child, parent, at, moment) }
}

spec fn Tree.parent_before(self, node: Str, at: Moment) -> Text? {
  @names.get(try @sample_before(try @ids.get(node), at)?.parent)
}

// Whether the link before a node's entry would be part of a cycle, if it took that entry's place.
spec fn Tree.uncovers_cycle(self, node: Str, at: Moment) -> Bool {
  @parent_before(node, at) is some(parent) and @makes_cycle(node, parent, at)
}

// Whether a refusal names a link, and the first moment at which that would be part of a cycle.
spec fn Tree.is_first_cycle(self, cycle: Cycle, child: Str, parent: Str, at: Moment) -> Bool {
  cycle.link.child == child
    and cycle.link.parent == parent
    and @closes_cycle(child, parent, at, cycle.at)
    and every moment: Moment {
      moment >= cycle.at or not @closes_cycle(child, parent, at, moment)
    }
}

// Whether a link that's recorded at `at` is sure to make no cycle at `moment`.
spec fn Tree.is_safe_parent(
  self,
  child: NodeId,
  parent: NodeId,
  at: Moment,
  moment: Moment,
) -> Bool {
  moment < @horizon
    or not @would_reach(child, at, moment)
    or @sample(child, moment)?.parent == parent
    or not ancestry.is_under(@histories, parent, child, moment)
}

spec fn Tree.is_on_path(self, child: NodeId, a: Str, b: Str, at: Moment) -> Bool {
  @ids.get(a) is some(a_id)
    and @ids.get(b) is some(b_id)
    and ancestry.is_on_path(@histories, child, a_id, b_id, at)
}

spec fn Tree.has_fresh_path(self, a: Str, b: Str, at: Moment) -> Bool {
  @ids.get(a) is some(a_id)
    and @ids.get(b) is some(b_id)
    and ancestry.are_connected(@histories, a_id, b_id, at)
    and every child: NodeId {
      if @is_on_path(child, a, b, at) { @holds_at(child, at, at) }
    }
}

// Whether the link that a node has at `at` is there at `moment` too, and is fresh then.
spec fn Tree.holds_at(self, child: NodeId, at: Moment, moment: Moment) -> Bool {
  @sample(child, moment) is some(sample)
    and moment <= sample.fresh_until
    and @sample(child, at)?.parent == sample.parent
}

spec fn Tree.lasts_through(self, child: NodeId, at: Moment, during: Span) -> Bool {
  every moment: Moment {
    if during.has(moment) { @holds_at(child, at, moment) }
  }
}

// Whether `link` names a node's link at `at`, which was only fresh until `last`.
spec fn Tree.went_stale(self, child: NodeId, link: Link, last: Moment, at: Moment) -> Bool {
  @sample(child, at) is some(sample)
    and sample.fresh_until == last
    and last < at
    and @is_named(link, child, sample.parent)
}

spec fn Tree.is_named(self, link: Link, child: NodeId, parent: NodeId) -> Bool {
  @names.get(child) == link.child and @names.get(parent) == link.parent
}

// Whether a failure is the one that a lookup from `a` to `b` should give, with the right details.
spec fn Tree.is_reason(self, error: LookupError, a: Str, b: Str, at: Moment) -> Bool {
  if at < @horizon { return error == :forgotten(@horizon) }
  from = @ids.get(a) else return error is :unknown(name) and name == a
  to = @ids.get(b) else return error is :unknown(name) and name == b
  if ancestry.are_connected(@histories, from, to, at) {
    @is_first_stale(error, @side(from, to, at) + @side(to, from, at), at)
  } else {
    @is_why_apart(error, from, to, at)
  }
}

// Whether a failure names the first of some nodes' links that's stale.
spec fn Tree.is_first_stale(self, error: LookupError, nodes: [NodeId], at: Moment) -> Bool {
  opaque
  error is :stale(link, last) and any i in 0..nodes.size {
    @went_stale(nodes[i], link, last, at) and every j in 0..i { @holds_at(nodes[j], at, at) }
  }
}

// Whether `named` is the first of some nodes' links to have waited longest, or none if none waits.
spec fn Tree.is_longest_wait(self, named: Waiting?, nodes: [NodeId], at: Moment) -> Bool {
  waiting = named else return every node in nodes { @wait_start(node, at) is none }
  @ids.get(waiting.link.child) is some(child)
    and @sample(child, at) is some(sample)
    and @is_named(waiting.link, child, sample.parent)
    and @has_waited_longest(child, waiting.newest, nodes, at)
}

spec fn Tree.has_waited_longest(
  self,
  child: NodeId,
  newest: Moment,
  nodes: [NodeId],
  at: Moment,
) -> Bool {
  @wait_start(child, at) == newest and any i in 0..nodes.size {
    nodes[i] == child and every j in 0..nodes.size {
      if @wait_start(nodes[j], at) is some(since) { newest < since or (newest == since and i <= j) }
    }
  }
}

// The same, for the links between two nodes other than the first, which is the child's own.
spec fn Tree.is_longest_other_wait(
  self,
  named: Waiting?,
  child: Str,
  parent: Str,
  at: Moment,
) -> Bool {
  path = @path(child, parent, at)
  path.size > 0 and @ids.get(child) == path[0] and @is_longest_wait(named, path[1..], at)
}

// Whether any link between two nodes is waiting, other than the child's own.
spec fn Tree.could_jump(self, child: Str, parent: Str, at: Moment) -> Bool {
  any node: NodeId {
    @is_on_path(node, child, parent, at)
      and @ids.get(child) != node
      and @wait_start(node, at) is not none
  }
}

// Whether a failure says why two nodes aren't connected.
spec fn Tree.is_why_apart(self, error: LookupError, a: NodeId, b: NodeId, at: Moment) -> Bool {
  (a_root, b_root) = (@root(a, at), @root(b, at))
  if missing_links.would_connect(@histories, a, b, at) {
    error is :missing(link, first)
      and missing_links.missing_between(@histories, a, b, a_root, b_root, at) is some(missing)
      and @is_named(link, missing.child, missing.parent)
      and first == missing.since
  } else {
    error is :disconnected(a_name, b_name)
      and @names.get(a_root) == a_name
      and @names.get(b_root) == b_name
  }
}

spec fn Tree.stay_apart(self, a: NodeId, b: NodeId, at: Moment, until: Moment) -> Bool {
  missing_links.stay_apart(@histories, a, b, at, until)
}

// Whether a span is the longest around `at` that the links of some nodes all last through.
spec fn Tree.is_common_span(self, nodes: [NodeId], at: Moment, common: Span) -> Bool {
  common.has(at)
    and common.first >= @horizon
    and (every node in nodes { @lasts_through(node, at, common) })
    and (common.first == @horizon
      or any node in nodes { not @holds_at(node, at, common.first - tick) })
    and (common.last == latest or any node in nodes { not @holds_at(node, at, common.last + tick) })
}
