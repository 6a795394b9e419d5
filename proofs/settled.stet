// Lemmas about answers that don't change.
part of frametree

// An entry that's later than a moment and its node's newest only changes a link that was waiting.
proof fn keeps_settled_links<T: Transform>(
  before: Tree<T>,
  after: Tree<T>,
  child: NodeId,
  since: Moment,
  at: Moment,
) {
  require after.is_after_put(before, child, since, after.sample(child, since)), at < since
  require every time: Moment { time < since or not before.has_entry(child, time) }
  claim after.has_samples_of(before, at)
  claim every node: NodeId {
    if before.wait_start(node, at) is none { after.agrees_on_link(before, node, at) }
  } by {
    if node != child {
      follows_from_entries(before, after, node, at)
    } else if before.sample(node, at) is not none {
      (was, now) = (before.histories[node], after.histories[node])
      prove now.entry_until(at) == was.entry_until(at)
      prove now.entry_after(at) == (was.entry_after(at) else since)
    }
  }
}

// An entry that takes another's place, and keeps its target, changes no earlier answer.
proof fn replacing_keeps_answers<T: Transform>(
  before: Tree<T>,
  after: Tree<T>,
  child: NodeId,
  since: Moment,
  at: Moment,
) {
  require after.is_after_put(before, child, since, after.sample(child, since))
  require identical(after.ids, before.ids), after.horizon == before.horizon <= at < since
  require identical(after.target(child, since), before.target(child, since))
  claim if before.has_entry(child, since) { after.has_answers_of(before, at) }

  if before.has_entry(child, since) {
    prove every node: NodeId { after.agrees_on_link(before, node, at) } by {
      if node != child {
        follows_from_entries(before, after, node, at)
      } else {
        (was, now) = (before.histories[node], after.histories[node])

        // The entry that's in force is at the same time in both trees.
        prove now.entry_until(at) == was.entry_until(at)

        // The next entry is at the same time too, and has the same target.
        prove now.entry_after(at) == was.entry_after(at)
      }
    }

    same_answers(before, after, at)
  }
}

proof fn forgetting_keeps_answers<T: Transform>(before: Tree<T>, after: Tree<T>, at: Moment) {
  require before.horizon <= after.horizon <= at, identical(after.ids, before.ids)
  require every moment: Moment {
    moment < after.horizon or after.has_samples_of(before, moment)
  }

  require after.histories.size == before.histories.size
  require every node in 0..after.histories.size {
    after.histories[node].keeps_entries_of(before.histories[node], after.horizon)
  }

  claim after.has_answers_of(before, at)

  prove every node: NodeId { after.agrees_on_link(before, node, at) } by {
    if node < after.histories.size {
      history.keeps_neighbors(before.histories[node], after.histories[node], after.horizon, at)
    }
  }

  same_answers(before, after, at)
}

// Two trees whose links agree at a moment give the same answers then.
proof fn same_answers<T: Transform>(before: Tree<T>, after: Tree<T>, at: Moment) {
  require before.horizon <= after.horizon <= at, identical(after.ids, before.ids)
  require after.has_samples_of(before, at)
  require every node: NodeId { after.agrees_on_link(before, node, at) }

  claim after.has_answers_of(before, at)

  prove every a: Text {
    every b: Text {
      if before.has_fresh_path(a, b, at) {
        after.has_fresh_path(a, b, at)
          and identical(after.combined(a, b, at), before.combined(a, b, at))
      }
    }
  } by {
    if before.has_fresh_path(a, b, at) { same_path(before, after, a, b, at) }
  }
}

// Two trees with the same samples in force have the same path, and only its offsets matter.
proof fn same_path<T: Transform>(before: Tree<T>, after: Tree<T>, a: Str, b: Str, at: Moment) {
  require at >= before.horizon, at >= after.horizon, before.has_fresh_path(a, b, at)
  require after.keeps_names_of(before), after.has_samples_of(before, at)
  claim after.has_fresh_path(a, b, at)
  claim every node: NodeId {
    after.is_on_path(node, a, b, at) == before.is_on_path(node, a, b, at)
  }

  claim if every node: NodeId {
    not before.is_on_path(node, a, b, at)
      or identical(after.offset(node, at), before.offset(node, at))
  } {
    identical(after.combined(a, b, at), before.combined(a, b, at))
  }

  (near, far, shared) = before.lineages(before.ids[a], before.ids[b], at)
  fork_has_path(after, near, far, shared, at)  // These are the nodes' lineages in both trees.
  same_climb(before, after, near[..near.size - shared], at)
  same_climb(before, after, far[..far.size - shared], at)
}

proof fn same_climb<T: Transform>(before: Tree<T>, after: Tree<T>, nodes: [NodeId], at: Moment) {
  decreases nodes.size
  claim if every node in nodes { identical(after.offset(node, at), before.offset(node, at)) } {
    identical(after.climbed(nodes, at), before.climbed(nodes, at))
  }

  if nodes.size > 0 { same_climb(before, after, nodes[..nodes.size - 1], at) }
}

// Two trees with the same entries have the same links at every moment.
proof fn same_links<T: Transform>(one: Tree<T>, other: Tree<T>, at: Moment) {
  require other.has_entries_of(one)
  claim one.names == other.names
  claim every moment: Moment { other.has_samples_of(one, moment) }
  claim every node: NodeId { one.agrees_on_link(other, node, at) } by {
    follows_from_entries(one, other, node, at)
  }

  prove every node: NodeId {
    every moment: Moment {
      identical(one.sample(node, moment), other.sample(node, moment))
    }
  } by {
    same_sample(one, other, node, moment)
  }
}

proof fn same_sample<T: Transform>(one: Tree<T>, other: Tree<T>, node: NodeId, at: Moment) {
  require other.has_entries_of(one)
  claim identical(one.sample(node, at), other.sample(node, at))

  if node < one.histories.size and node < other.histories.size {
    prove one.histories[node].entry_until(at) == other.histories[node].entry_until(at)
  }
}

// Two nodes have the same ancestors in both trees, and so the same path if they have one.
proof fn same_shape<T: Transform>(one: Tree<T>, other: Tree<T>, a: NodeId, b: NodeId, at: Moment) {
  require at >= one.horizon, at >= other.horizon, other.has_samples_of(one, at)
  claim one.root(a, at) == other.root(a, at) and one.root(b, at) == other.root(b, at)
  claim every node: NodeId {
    ancestry.is_on_path(one.histories, node, a, b, at)
      == ancestry.is_on_path(other.histories, node, a, b, at)
  }

  spec are_connected = ancestry.are_connected(one.histories, a, b, at)
  claim ancestry.are_connected(other.histories, a, b, at) == are_connected
  claim if are_connected {
    one.side(a, b, at) == other.side(a, b, at) and one.side(b, a, at) == other.side(b, a, at)
  }

  (near, far, shared) = one.lineages(a, b, at)
  fork_has_path(other, near, far, shared, at)  // These are the nodes' lineages in both trees.
  prove every node: NodeId {
    ancestry.is_under(one.histories, a, node, at) == ancestry.is_under(other.histories, a, node, at)
      and ancestry.is_under(one.histories, b, node, at)
        == ancestry.is_under(other.histories, b, node, at)
  } by {
    ancestry.under_in_both(one.histories, other.histories, a, node, at, one.height())
    ancestry.under_in_both(one.histories, other.histories, b, node, at, one.height())
  }

  lineage_ends_at_root(one, near, at)
  lineage_ends_at_root(one, far, at)
  lineage_ends_at_root(other, near, at)
  lineage_ends_at_root(other, far, at)
}

// Only one link on a path is the first to have waited longest.
proof fn same_wait<T: Transform>(
  one: Tree<T>,
  other: Tree<T>,
  first: Waiting?,
  second: Waiting?,
  path: [NodeId],
  at: Moment,
) {
  require other.has_names_of(one), one.names == other.names, other.has_samples_of(one, at)
  require every node: NodeId { one.wait_start(node, at) == other.wait_start(node, at) }
  require one.is_longest_wait(first, path, at), other.is_longest_wait(second, path, at)
  claim first == second
}

// Only one is the first that's stale.
proof fn same_stale_link<T: Transform>(
  one: Tree<T>,
  other: Tree<T>,
  first: LookupError,
  second: LookupError,
  path: [NodeId],
  at: Moment,
) {
  require one.names == other.names, other.has_samples_of(one, at)
  claim if one.is_first_stale(first, path, at) and other.is_first_stale(second, path, at) {
    first == second
  }
}

proof fn same_reason_apart<T: Transform>(
  one: Tree<T>,
  other: Tree<T>,
  first: LookupError,
  second: LookupError,
  a: NodeId,
  b: NodeId,
  at: Moment,
) {
  require other.has_entries_of(one), one.names == other.names
  require every moment: Moment { other.has_samples_of(one, moment) }
  require one.root(a, at) == other.root(a, at), one.root(b, at) == other.root(b, at)
  claim if one.is_why_apart(first, a, b, at) and other.is_why_apart(second, a, b, at) {
    first == second
  }

  prove every node in 0..one.histories.size {
    one.histories[node].future_start(at) == other.histories[node].future_start(at)
  } by {
    history.same_start(one.histories[node], other.histories[node], at)
  }

  missing_links.expected_in_both(one.histories, other.histories, a, at)
  missing_links.expected_in_both(one.histories, other.histories, b, at)
}
