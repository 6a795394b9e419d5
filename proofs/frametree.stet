// Lemmas about a tree.
part of frametree

// A link that was safe is still safe once its two nodes have been added.
proof fn stays_safe<T: Transform>(
  before: Tree<T>,
  after: Tree<T>,
  child: Str,
  parent: Str,
  at: Moment,
  moment: Moment,
) {
  require child != parent, after.horizon == before.horizon
  require after.keeps_names_of(before), after.has_samples_of(before, moment)
  require after.ids.has(child), after.ids.has(parent)
  require after.would_reach(after.ids[child], at, moment)
    == before.would_reach(after.ids[child], at, moment)
  require before.ids.has(child) or after.ids[child] >= before.histories.size
  require before.ids.has(parent) or after.ids[parent] >= before.histories.size
  require if before.ids.has(child) and before.ids.has(parent) {
    before.is_safe_parent(before.ids[child], before.ids[parent], at, moment)
  }

  claim after.is_safe_parent(after.ids[child], after.ids[parent], at, moment)

  if moment >= before.horizon {
    (child_id, parent_id) = (after.ids[child], after.ids[parent])
    height = before.height()
    ancestry.under_in_both(before.histories, after.histories, parent_id, child_id, moment, height)
    if not before.ids.has(child) {
      ancestry.not_under_a_leaf(before.histories, parent_id, child_id, moment, height)
    }
  }
}

proof fn laws_hold<T: Transform>(a: T, b: T, c: T) {
  require is_exact<T>()
  claim obey_laws(a, b, c)
}

// From a common ancestor at `top`, going down one side and back cancels out.
proof fn goes_across<T: Transform>(top: T, up: T, down: T) {
  require is_exact<T>()
  claim identical(composed(top, T.identity()), top)
  claim identical(composed(composed(top, down), composed(inverted(down), up)), composed(top, up))

  laws_hold(top, down, composed(inverted(down), up))
  laws_hold(down, inverted(down), up)
  laws_hold(up, up, up)
}

// With exact transforms, climbing part of a lineage and then on to the root is going straight
// there.
proof fn climb_is_exact<T: Transform>(tree: Tree<T>, nodes: [NodeId], size: Int, at: Moment) {
  require is_exact<T>(), at >= tree.horizon
  require ancestry.is_lineage(tree.histories, nodes, at), 0 <= size < nodes.size
  decreases size
  claim tree.climbed(nodes[..size], at) is some(up)
    and identical(composed(tree.place(nodes[size], at), up), tree.place(nodes[0], at))

  if size == 0 {
    laws_hold(tree.place(nodes[0], at), T.identity(), T.identity())
  } else {
    climb_is_exact(tree, nodes, size - 1, at)
    place_by_parent(tree, nodes[size - 1], at)
    prove nodes[..size][..size - 1] == nodes[..size - 1]
    if tree.climbed(nodes[..size - 1], at) is some(below) {
      offset = tree.offset(nodes[size - 1], at)
      laws_hold(tree.place(nodes[size], at), offset, below)
      laws_hold(offset, below, below)
    }
  }
}

// With exact transforms, the path's offsets agree with both nodes' positions relative to their
// root.
proof fn crossing_is_exact<T: Transform>(
  tree: Tree<T>,
  near: [NodeId],
  far: [NodeId],
  shared: Int,
  at: Moment,
) {
  require is_exact<T>(), at >= tree.horizon, tree.is_fork(near, far, shared, at), shared > 0
  claim if tree.crossed(near[..near.size - shared], far[..far.size - shared], at) is some(across) {
    identical(composed(tree.place(far[0], at), across), tree.place(near[0], at))
  }

  climb_is_exact(tree, near, near.size - shared, at)
  climb_is_exact(tree, far, far.size - shared, at)  // Both climbs end at the same ancestor.
  if tree.climbed(near[..near.size - shared], at) is some(up)
      and tree.climbed(far[..far.size - shared], at) is some(down) {
    goes_across(tree.place(near[near.size - shared], at), up, down)
  }
}

// If `there` and `back` lead between two places, then one undoes the other.
proof fn cancels<T: Transform>(start: T, end: T, there: T, back: T) {
  require is_exact<T>()
  require identical(composed(end, there), start), identical(composed(start, back), end)
  claim identical(composed(back, there), T.identity())
  claim identical(back.compose(there), T.identity())

  // Both steps together leave `start` as it is.
  laws_hold(start, back, there)

  // Its inverse cancels it on both sides.
  laws_hold(inverted(start), start, composed(back, there))

  // The identity that's left changes nothing.
  laws_hold(composed(back, there), start, start)
}

proof fn place_by_parent<T: Transform>(tree: Tree<T>, node: NodeId, at: Moment) {
  require at >= tree.horizon
  claim if tree.sample(node, at) is some(sample) {
    tree.root(node, at) == tree.root(sample.parent, at)
      and identical(
        tree.place(node, at),
        composed(tree.place(sample.parent, at), tree.offset(node, at)),
      )
  } else {
    tree.root(node, at) == node and identical(tree.place(node, at), T.identity())
  }

  height = tree.height()
  if tree.sample(node, at) is some(sample) {
    needs_no_more_steps(tree, sample.parent, at, height - 1)
  }
}

proof fn lineage_ends_at_root<T: Transform>(tree: Tree<T>, nodes: [NodeId], at: Moment) {
  require at >= tree.horizon, ancestry.is_lineage(tree.histories, nodes, at)
  decreases nodes.size
  claim tree.root(nodes[0], at) == nodes[nodes.size - 1]

  place_by_parent(tree, nodes[0], at)
  if nodes.size > 1 { lineage_ends_at_root(tree, nodes[1..], at) }
}

proof fn fork_has_path<T: Transform>(
  tree: Tree<T>,
  near: [NodeId],
  far: [NodeId],
  shared: Int,
  at: Moment,
) {
  require at >= tree.horizon, tree.is_fork(near, far, shared, at)
  claim tree.is_path_unshared(near, far, shared, at)

  ancestry.path_is_unshared(tree.histories, near, far, shared, at)
  if shared > 0 { sides_are_unshared(tree, near, far, shared, at) }
}

// Stands in for `Tree.fork` in a proof that doesn't run it.
spec fn Tree.lineages(self, a: NodeId, b: NodeId, at: Moment) -> ([NodeId], [NodeId], Int) {
  opaque

  claim result.0.first() == a and result.1.first() == b
  claim if at >= @horizon { @is_path_unshared(result.0, result.1, result.2, at) } by {
    ancestry.is_rooted(@histories, a, at)
    ancestry.is_rooted(@histories, b, at)
    fork_has_path(self, result.0, result.1, result.2, at)
  }

  near = ancestry.lineage_within(@histories, a, at, @height())
  far = ancestry.lineage_within(@histories, b, at, @height())
  (near, far, ancestry.shared_count(near, far))
}

// Each side of a path is the part of its node's lineage that the other's doesn't share.
proof fn sides_are_unshared<T: Transform>(
  tree: Tree<T>,
  near: [NodeId],
  far: [NodeId],
  shared: Int,
  at: Moment,
) {
  require at >= tree.horizon, tree.is_fork(near, far, shared, at), shared > 0
  claim tree.root(near[0], at) == tree.root(far[0], at)
  claim tree.side(near[0], far[0], at) == near[..near.size - shared]
  claim tree.side(far[0], near[0], at) == far[..far.size - shared]

  lineage_ends_at_root(tree, near, at)
  lineage_ends_at_root(tree, far, at)  // The two lineages end with the same node.
  (histories, height) = (tree.histories, tree.height())
  ancestry.path_is_unshared(histories, near, far, shared, at)
  ancestry.is_rooted(histories, near[0], at)  // The tree is a forest at this moment.
  ancestry.is_rooted(histories, far[0], at)   // Neither side is cut short by the height.
  prove every i in 0..near.size - shared {
    not ancestry.is_under(histories, far[0], near[i], at)
  } by {
    ancestry.lineage_has_ancestors(histories, near, near[i], at)
  }

  prove every i in 0..far.size - shared {
    not ancestry.is_under(histories, near[0], far[i], at)
  } by {
    ancestry.lineage_has_ancestors(histories, far, far[i], at)
  }

  ancestry.lineage_has_ancestors(histories, far, near[near.size - shared], at)
  ancestry.lineage_has_ancestors(histories, near, far[far.size - shared], at)
  side_is_prefix(tree, near, far[0], near.size - shared, at, height)
  side_is_prefix(tree, far, near[0], far.size - shared, at, height)
}

proof fn path_is_symmetric<T: Transform>(tree: Tree<T>, a: Str, b: Str, at: Moment) {
  claim tree.has_fresh_path(a, b, at) == tree.has_fresh_path(b, a, at)
}

proof fn side_is_prefix<T: Transform>(
  tree: Tree<T>,
  nodes: [NodeId],
  other: NodeId,
  size: Int,
  at: Moment,
  steps: Int,
) {
  require ancestry.is_lineage(tree.histories, nodes, at), 0 <= size < nodes.size
  require ancestry.reaches_root(tree.histories, nodes[0], at, steps)
  require every i in 0..size { not ancestry.is_under(tree.histories, other, nodes[i], at) }
  require ancestry.is_under(tree.histories, other, nodes[size], at)
  decreases size
  claim tree.side_within(nodes[0], other, at, steps) == nodes[..size]

  if size > 0 {
    side_is_prefix(tree, nodes[1..], other, size - 1, at, steps - 1)
  }
}

proof fn needs_no_more_steps<T: Transform>(tree: Tree<T>, node: NodeId, at: Moment, steps: Int) {
  require ancestry.reaches_root(tree.histories, node, at, steps)
  decreases max(steps, 0)
  claim tree.root_within(node, at, steps + 1) == tree.root_within(node, at, steps)
  claim identical(tree.place_within(node, at, steps + 1), tree.place_within(node, at, steps))

  if tree.sample(node, at) is some(sample) {
    needs_no_more_steps(tree, sample.parent, at, steps - 1)
  }
}

spec fn Tree.has_other_offsets_of(self, before: Tree<T>, child: NodeId, at: Moment) -> Bool {
  every node: NodeId {
    node == child or identical(@offset(node, at), before.offset(node, at))
  }
}

// Whether a node's link has the same offset in both trees, and the same start of waiting, if any.
spec fn Tree.agrees_on_link(self, other: Tree<T>, node: NodeId, at: Moment) -> Bool {
  identical(@offset(node, at), other.offset(node, at))
    and @wait_start(node, at) == other.wait_start(node, at)
}

// An entry changes no link but its own node's.
proof fn keeps_other_links<T: Transform>(
  before: Tree<T>,
  after: Tree<T>,
  child: NodeId,
  since: Moment,
  at: Moment,
) {
  require after.is_after_put(before, child, since, after.sample(child, since))
  claim after.has_other_offsets_of(before, child, at)

  prove every node: NodeId {
    node == child or identical(after.offset(node, at), before.offset(node, at))
  } by {
    if node != child { follows_from_entries(before, after, node, at) }
  }
}

// How a link blends and waits depends only on its child's entries.
proof fn follows_from_entries<T: Transform>(a: Tree<T>, b: Tree<T>, node: NodeId, at: Moment) {
  require every moment: Moment { a.has_entry(node, moment) == b.has_entry(node, moment) }
  require every moment: Moment { identical(a.sample(node, moment), b.sample(node, moment)) }
  claim a.agrees_on_link(b, node, at)

  if node < a.histories.size and node < b.histories.size {
    prove a.histories[node].entry_until(at) == b.histories[node].entry_until(at)
    prove a.histories[node].entry_after(at) == b.histories[node].entry_after(at)
  }
}

// The longest wait on a path is the longer of those on its two sides.
proof fn waits_on_either_side<T: Transform>(
  tree: Tree<T>,
  near: [NodeId],
  far: [NodeId],
  up: Waiting?,
  down: Waiting?,
  at: Moment,
) {
  require tree.is_longest_wait(up, near, at), tree.is_longest_wait(down, far, at)
  claim tree.is_longest_wait(longer_wait(up, down), near + far, at)
}

// The path to a node that isn't under `child` starts with the child's own link, and has it once.
proof fn path_starts_at_child<T: Transform>(
  tree: Tree<T>,
  child: Str,
  parent: Str,
  near: [NodeId],
  far: [NodeId],
  shared: Int,
  at: Moment,
) {
  require at >= tree.horizon, tree.is_fork(near, far, shared, at), shared > 0
  require tree.ids.get(child) == near[0], tree.ids.get(parent) == far[0]
  require not ancestry.is_under(tree.histories, far[0], near[0], at)
  claim shared < near.size

  spec others = near[1..max(1, near.size - shared)] + far[..far.size - shared]
  claim tree.path(child, parent, at) == [near[0]] + others
  claim tree.could_jump(child, parent, at)
    == any node in others { tree.wait_start(node, at) is not none }

  fork_has_path(tree, near, far, shared, at)
  ancestry.lineage_has_ancestors(tree.histories, far, near[0], at)
  prove shared < near.size

  // The child isn't among its own ancestors.
  ancestry.not_under_itself(tree.histories, near[0], at)
  ancestry.lineage_has_ancestors(tree.histories, near[1..], near[0], at)
  prove every node: NodeId {
    others.has(node) == (tree.is_on_path(node, child, parent, at) and node != near[0])
  }
}

// If the one link that changed stays within its tree, then no node has changed trees.
proof fn keeps_root<T: Transform>(
  before: Tree<T>,
  after: Tree<T>,
  child: NodeId,
  node: NodeId,
  at: Moment,
  steps: Int,
) {
  require at >= before.horizon, at >= after.horizon
  require ancestry.differ_only_in(before.histories, after.histories, child, at)
  require after.sample(child, at) is some(link)
    and before.root(link.parent, at) == before.root(child, at)
  require ancestry.reaches_root(after.histories, node, at, steps)
  decreases max(steps, 0)
  claim after.root(node, at) == before.root(node, at)

  place_by_parent(before, node, at)
  place_by_parent(after, node, at)
  if after.sample(node, at) is some(sample) {
    keeps_root(before, after, child, sample.parent, at, steps - 1)
  }
}

// If the one link that changed agrees with where its two nodes were, then no node has moved.
proof fn keeps_place<T: Transform>(
  before: Tree<T>,
  after: Tree<T>,
  child: NodeId,
  node: NodeId,
  at: Moment,
  steps: Int,
) {
  require at >= before.horizon, at >= after.horizon
  require ancestry.differ_only_in(before.histories, after.histories, child, at)
  require after.has_other_offsets_of(before, child, at)
  require after.sample(child, at) is some(link)
    and not link.is_smooth
    and identical(composed(before.place(link.parent, at), link.offset), before.place(child, at))
  require ancestry.reaches_root(after.histories, node, at, steps)
  decreases max(steps, 0)
  claim identical(after.place(node, at), before.place(node, at))

  place_by_parent(before, node, at)
  place_by_parent(after, node, at)
  if after.sample(node, at) is some(sample) {
    keeps_place(before, after, child, sample.parent, at, steps - 1)
  }
}
