// Lemmas about offsets that add up.
part of frametree

// The sum of the offsets from a node up to its root, which never overflows.
spec fn Tree.total(self, node: NodeId, at: Moment, measure: fn(T) -> Int) -> Int {
  @total_within(node, at, measure, @height())
}

spec fn Tree.total_within(
  self,
  node: NodeId,
  at: Moment,
  measure: fn(T) -> Int,
  steps: Int,
) -> Int {
  decreases max(steps, 0)

  if steps > 0 and @sample(node, at) is some(sample) {
    @total_within(sample.parent, at, measure, steps - 1) + measure(@offset(node, at))
  } else {
    0
  }
}

proof fn sums_hold<T: Transform>(a: T, b: T, measure: fn(T) -> Int) {
  require is_additive(measure)
  claim add_up(a, b, measure)
}

proof fn total_by_parent<T: Transform>(
  tree: Tree<T>,
  node: NodeId,
  at: Moment,
  measure: fn(T) -> Int,
) {
  require at >= tree.horizon
  claim tree.total(node, at, measure)
    == if tree.sample(node, at) is some(sample) {
      tree.total(sample.parent, at, measure) + measure(tree.offset(node, at))
    } else {
      0
    }

  if tree.sample(node, at) is some(sample) {
    total_needs_no_more_steps(tree, sample.parent, at, measure, tree.height() - 1)
  }
}

proof fn total_needs_no_more_steps<T: Transform>(
  tree: Tree<T>,
  node: NodeId,
  at: Moment,
  measure: fn(T) -> Int,
  steps: Int,
) {
  require ancestry.reaches_root(tree.histories, node, at, steps)
  decreases max(steps, 0)
  claim tree.total_within(node, at, measure, steps + 1)
    == tree.total_within(node, at, measure, steps)

  if tree.sample(node, at) is some(sample) {
    total_needs_no_more_steps(tree, sample.parent, at, measure, steps - 1)
  }
}

proof fn climb_adds_up<T: Transform>(
  tree: Tree<T>,
  nodes: [NodeId],
  size: Int,
  at: Moment,
  measure: fn(T) -> Int,
) {
  require is_additive(measure), at >= tree.horizon
  require ancestry.is_lineage(tree.histories, nodes, at), 0 <= size < nodes.size
  decreases size
  claim if tree.climbed(nodes[..size], at) is some(up) {
    measure(up) == tree.total(nodes[0], at, measure) - tree.total(nodes[size], at, measure)
  }

  if size > 0 {
    climb_adds_up(tree, nodes, size - 1, at, measure)
    total_by_parent(tree, nodes[size - 1], at, measure)
    if tree.climbed(nodes[..size - 1], at) is some(below) {
      sums_hold(tree.offset(nodes[size - 1], at), below, measure)
    }
  }
}

// The offsets on a path come to the difference between its two nodes' totals.
proof fn path_adds_up<T: Transform>(
  tree: Tree<T>,
  a: NodeId,
  b: NodeId,
  at: Moment,
  measure: fn(T) -> Int,
) {
  require is_additive(measure), at >= tree.horizon, ancestry.are_connected(tree.histories, a, b, at)
  claim if tree.crossed(tree.side(a, b, at), tree.side(b, a, at), at) is some(across) {
    measure(across) == tree.total(a, at, measure) - tree.total(b, at, measure)
  }

  (near, far, shared) = tree.lineages(a, b, at)
  climb_adds_up(tree, near, near.size - shared, at, measure)
  climb_adds_up(tree, far, far.size - shared, at, measure)
  if tree.climbed(tree.side(a, b, at), at) is some(up)
      and tree.climbed(tree.side(b, a, at), at) is some(down) {
    sums_hold(down, down, measure)
    sums_hold(inverted(down), up, measure)
  }
}

proof fn lookup_adds_up<T: Transform>(
  tree: Tree<T>,
  a: Str,
  b: Str,
  at: Moment,
  measure: fn(T) -> Int,
) {
  require is_additive(measure)
  claim if tree.lookup(a, b, at) returns found {
    at >= tree.horizon
      and tree.ids.get(a) is some(from)
      and tree.ids.get(b) is some(to)
      and measure(found.transform) == tree.total(from, at, measure) - tree.total(to, at, measure)
  }

  if at >= tree.horizon and tree.has_fresh_path(a, b, at) {
    path_adds_up(tree, tree.ids[a], tree.ids[b], at, measure)
  }
}

proof fn keeps_totals<T: Transform>(
  before: Tree<T>,
  after: Tree<T>,
  child: Str,
  parent: Str,
  at: Moment,
  max_age: MaxAge,
  measure: fn(T) -> Int,
) {
  require is_additive(measure), at >= before.horizon
  require after.is_reparented(before, child, parent, at, max_age)
  claim every node: NodeId {
    after.total(node, at, measure) == before.total(node, at, measure)
  }

  path_adds_up(before, before.ids[child], before.ids[parent], at, measure)
  keeps_other_links(before, after, before.ids[child], at, at)
  prove every node: NodeId {
    after.total(node, at, measure) == before.total(node, at, measure)
  } by {
    ancestry.is_rooted(after.histories, node, at)
    keeps_total(before, after, before.ids[child], node, at, measure, after.height())
  }
}

// If the one link that changed agrees with its two nodes' totals, then no total has changed.
proof fn keeps_total<T: Transform>(
  before: Tree<T>,
  after: Tree<T>,
  child: NodeId,
  node: NodeId,
  at: Moment,
  measure: fn(T) -> Int,
  steps: Int,
) {
  require at >= before.horizon, at >= after.horizon
  require ancestry.differ_only_in(before.histories, after.histories, child, at)
  require after.has_other_offsets_of(before, child, at)
  require after.sample(child, at) is some(link)
    and not link.is_smooth
    and before.total(link.parent, at, measure) + measure(link.offset)
      == before.total(child, at, measure)
  require ancestry.reaches_root(after.histories, node, at, steps)
  decreases max(steps, 0)
  claim after.total(node, at, measure) == before.total(node, at, measure)

  total_by_parent(before, node, at, measure)
  total_by_parent(after, node, at, measure)  // In both trees, a total follows from the parent's.
  if after.sample(node, at) is some(sample) {
    keeps_total(before, after, child, sample.parent, at, measure, steps - 1)
  }
}
