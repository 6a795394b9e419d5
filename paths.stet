// Walks the path between two nodes, for a lookup or a reparenting.
part of frametree

// The lineages of two nodes, which end with `shared` of the same nodes. If there are any, the nodes
// below those make up the two sides of the path.
data Fork { near: List<NodeId>, far: List<NodeId>, shared: Int }
  where 0 <= shared <= min(near.size, far.size)

fn Fork.near_side(self) -> [NodeId] { @near[..@near.size - @shared] }

fn Fork.far_side(self) -> [NodeId] { @far[..@far.size - @shared] }

fn Tree.fork(self, a: NodeId, b: NodeId, at: Moment) -> Fork {
  proved require at >= @horizon and a < @histories.size and b < @histories.size
  claim @is_path_unshared(result.near, result.far, result.shared, at)
  claim result.near[0] == a and result.far[0] == b
  claim every node in result.near + result.far { node < @histories.size }

  (near, far) = (ancestry.lineage(@histories, a, at), ancestry.lineage(@histories, b, at))
  shared = ancestry.count_shared(near, far)
  proof fork_has_path(self, near, far, shared, at)
  Fork { near, far, shared }
}

// Goes up the links of some nodes, and then down those of others. Both are listed from the bottom.
fn Tree.cross(self, near: [NodeId], far: [NodeId], at: Moment) -> Relation<T> fails LookupError {
  proved require every node in near + far { @sample(node, at) is not none }
  proved require at >= @horizon
  claim succeeds == every node in near + far { @holds_at(node, at, at) }
  claim if fails LookupError(error) { @is_first_stale(error, near + far, at) }
  claim if succeeds { @is_common_span(near + far, at, result.span) }
  claim if succeeds { identical(some(result.transform), @crossed(near, far, at)) }
  claim if succeeds { @is_longest_wait(result.waiting, near + far, at) }

  up = @climb(near, at)
  down = @climb(far, at)
  Relation {
    transform: down.transform.inverse().compose(up.transform),
    span: up.span.overlap(down.span),
    waiting: longer_wait(up.waiting, down.waiting),
  }
}

// Relates the first of some nodes to the parent of the last. Each is the child of the next.
fn Tree.climb(self, nodes: [NodeId], at: Moment) -> Relation<T> fails LookupError {
  proved require every node in nodes { @sample(node, at) is not none }
  proved require at >= @horizon
  claim succeeds == every node in nodes { @holds_at(node, at, at) }
  claim if fails LookupError(error) { @is_first_stale(error, nodes, at) }
  claim if succeeds { @is_common_span(nodes, at, result.span) }
  claim if succeeds { identical(some(result.transform), @climbed(nodes, at)) }
  claim if succeeds { @is_longest_wait(result.waiting, nodes, at) }

  var transform = T.identity(), common = Span { first: @horizon, last: latest }, has_smooth = false
  for index, node in nodes {
    invariant @is_common_span(nodes[..index], at, common)
    invariant identical(some(transform), @climbed(nodes[..index], at))
    invariant has_smooth or every below in nodes[..index] { @wait_start(below, at) is none }

    links = @histories[node]
    sample = links.sample_at(at) else panic("a node that has a parent has a sample")
    if at > sample.fresh_until { fail :stale(@link(node, sample.parent), sample.fresh_until) }
    transform = if sample.is_smooth and links.progress_at(at) is some(progress) {
      T.Blend.blend(sample.offset, progress.later, progress.elapsed, progress.interval)
        .compose(transform)
    } else {
      sample.offset.compose(transform)
    }

    common = common.overlap(links.span_at(at))
    if sample.is_smooth { has_smooth = true }
  }

  // A held sample never waits, so a path that has no others is spared a second pass.
  waiting = if has_smooth { @longest_wait(nodes, at) } else { none }
  Relation { transform, span: common, waiting }
}

// Returns the link that has waited longest between two nodes, leaving out the child's own.
fn Tree.other_waiting(self, child: Str, parent: Str, at: Moment) -> Waiting? {
  proved require at >= @horizon and @has_fresh_path(child, parent, at)
  proved require not @closes_cycle(child, parent, at, at)
  claim (result is not none) == @could_jump(child, parent, at)
  claim @is_longest_other_wait(result, child, parent, at)

  fork = @fork(@ids[child], @ids[parent], at)
  proof path_starts_at_child(self, child, parent, fork.near, fork.far, fork.shared, at)
  (near_side, far_side) = (fork.near_side()[1..], fork.far_side())
  (up, down) = (@longest_wait(near_side, at), @longest_wait(far_side, at))
  proof waits_on_either_side(self, near_side, far_side, up, down, at)
  longer_wait(up, down)
}

// Returns whichever link has waited longer, or in a tie the one on the near side of the path.
fn longer_wait(take near: Waiting?, take far: Waiting?) -> Waiting? {
  if near is some(up) and far is some(down) and down.newest < up.newest {
    far
  } else {
    near else far
  }
}

// Returns the first of some nodes' links to have waited longest.
fn Tree.longest_wait(self, nodes: [NodeId], at: Moment) -> Waiting? {
  proved require every node in nodes { @sample(node, at) is not none }
  claim @is_longest_wait(result, nodes, at)

  var longest: (NodeId, Moment)? = none
  for index, node in nodes {
    invariant if longest is some((child, newest)) {
      @has_waited_longest(child, newest, nodes[..index], at)
    } else {
      every below in nodes[..index] { @wait_start(below, at) is none }
    }

    since = @histories[node].waiting_since(at) else continue
    if since < (longest?.1 else at) { longest = (node, since) }
  }

  (child, newest) = try longest
  parent = @histories[child].parent_at(at) else panic("a link that's waiting has a parent")
  Waiting { link: @link(child, parent), newest }
}

// Says why two lineages don't meet.
fn Tree.why_apart(self, near: [NodeId], far: [NodeId], at: Moment) -> LookupError {
  proved require at >= @horizon
  proved require ancestry.is_lineage(@histories, near, at)
    and ancestry.is_lineage(@histories, far, at)
  proved require every node in near + far { node < @histories.size }
  proved require not ancestry.are_connected(@histories, near[0], far[0], at)
  claim @is_why_apart(result, near[0], far[0], at)
  claim if result is :missing(_, first) { @stay_apart(near[0], far[0], at, first) }

  // The last node of each lineage is its root.
  proof {
    lineage_ends_at_root(self, near, at)
    lineage_ends_at_root(self, far, at)
  }

  if missing_links.find_missing_link(@histories, near, far, at) is some(missing) {
    proof missing_links.apart_while_missing(@histories, near, far, at)
    return :missing(@link(missing.child, missing.parent), missing.since)
  }

  :disconnected(@names[near[near.size - 1]], @names[far[far.size - 1]])
}
