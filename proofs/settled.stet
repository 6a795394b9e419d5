// Lemmas about answers that don't change.
part of frametree

// An entry that's later than a moment and its node's newest only changes a link that was waiting.
proof fn keeps_settled_links<T: Transform>(
  before: Tree<T>,
  after: Tree<T>,
  child: NodeId,
  since: Moment,
  at: Moment,
) {
  require after.is_after_put(before, child, since, after.sample(child, since)), at < since
  require every time: Moment { time < since or not before.has_entry(child, time) }
  claim after.has_samples_of(before, at)
  claim every node: NodeId {
    if before.wait_start(node, at) is none {
      identical(after.offset(node, at), before.offset(node, at))
        and after.wait_start(node, at) is none
    }
  } by {
    if node != child {
      follows_from_entries(before, after, node, at)
    } else if before.sample(node, at) is not none {
      (was, now) = (before.histories[node], after.histories[node])
      prove now.entry_until(at) == was.entry_until(at)
      prove now.entry_after(at) == (was.entry_after(at) else since)
    }
  }
}

proof fn forgetting_keeps_answers<T: Transform>(before: Tree<T>, after: Tree<T>, at: Moment) {
  require before.horizon <= after.horizon <= at, identical(after.ids, before.ids)
  require every moment: Moment {
    moment < after.horizon or after.has_samples_of(before, moment)
  }

  require after.histories.size == before.histories.size
  require every node in 0..after.histories.size {
    after.histories[node].keeps_entries_of(before.histories[node], after.horizon)
  }

  claim after.has_answers_of(before, at)

  prove every node: NodeId {
    identical(after.offset(node, at), before.offset(node, at))
      and after.wait_start(node, at) == before.wait_start(node, at)
  } by {
    if node < after.histories.size {
      history.keeps_neighbors(before.histories[node], after.histories[node], after.horizon, at)
    }
  }

  prove every a: Text {
    every b: Text {
      if before.has_fresh_path(a, b, at) {
        after.has_fresh_path(a, b, at)
          and identical(after.combined(a, b, at), before.combined(a, b, at))
      }
    }
  } by {
    if before.has_fresh_path(a, b, at) { same_path(before, after, a, b, at) }
  }
}

// Two trees with the same samples in force have the same path, and only its offsets matter.
proof fn same_path<T: Transform>(before: Tree<T>, after: Tree<T>, a: Str, b: Str, at: Moment) {
  require at >= before.horizon, at >= after.horizon, before.has_fresh_path(a, b, at)
  require after.keeps_names_of(before), after.has_samples_of(before, at)
  claim after.has_fresh_path(a, b, at)
  claim every node: NodeId {
    after.is_on_path(node, a, b, at) == before.is_on_path(node, a, b, at)
  }

  claim if every node: NodeId {
    not before.is_on_path(node, a, b, at)
      or identical(after.offset(node, at), before.offset(node, at))
  } {
    identical(after.combined(a, b, at), before.combined(a, b, at))
  }

  (histories, height) = (before.histories, before.height.count)
  ancestry.is_rooted(histories, before.ids[a], at, height)
  ancestry.is_rooted(histories, before.ids[b], at, height)
  near = ancestry.lineage_within(histories, before.ids[a], at, height)
  far = ancestry.lineage_within(histories, before.ids[b], at, height)
  shared = ancestry.shared_count(near, far)

  // These are the nodes' lineages in both trees.
  ancestry.path_is_unshared(histories, near, far, shared, at)
  ancestry.path_is_unshared(after.histories, near, far, shared, at)
  sides_are_unshared(before, near, far, shared, at)
  sides_are_unshared(after, near, far, shared, at)
  same_climb(before, after, near[..near.size - shared], at)
  same_climb(before, after, far[..far.size - shared], at)
}

proof fn same_climb<T: Transform>(before: Tree<T>, after: Tree<T>, nodes: [NodeId], at: Moment) {
  decreases nodes.size
  claim if every node in nodes { identical(after.offset(node, at), before.offset(node, at)) } {
    identical(after.climbed(nodes, at), before.climbed(nodes, at))
  }

  if nodes.size > 0 { same_climb(before, after, nodes[..nodes.size - 1], at) }
}
