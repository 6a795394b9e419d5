// Follows parent links as they stood at some moment. Each function takes every node's history,
// listed by NodeId. A stale link still says who the parent is.

part proofs/ancestry

import ./children { Children, has_link, lists_children }
import ./history { History, NodeId, Sample }
import ./span { Span, tick }

// Returns a node, its parent, and so on up to its root.
pub fn lineage<T: Owned>(histories: [History<T>], node: NodeId, at: Moment) -> List<NodeId> {
  proved require node < histories.size and has_known_parents(histories)
  proved require is_forest(histories, at)
  claim is_lineage(histories, result, at) and result[0] == node
  claim every member in result { member < histories.size }

  // A lineage has no node twice, so this always gets to the root.
  var nodes: List<NodeId> = [node]
  for steps in 0..histories.size {
    // The loop never runs out of steps.
    invariant steps < histories.size
    invariant reaches_root(histories, nodes[nodes.size - 1], at, histories.size - 1 - steps)

    parent = histories[nodes[nodes.size - 1]].parent_at(at) else break
    nodes.push(parent)
  }

  nodes
}

// Counts the nodes that two lineages have in common, which are at their ends.
pub fn count_shared(a: [NodeId], b: [NodeId]) -> Int {
  claim is_shared_count(a, b, result)

  var shared = 0
  while shared < min(a.size, b.size) and a[a.size - 1 - shared] == b[b.size - 1 - shared] {
    shared += 1
  }

  shared
}

// A search that climbs fewer links than this takes less time than trying to cut it short.
const short_search = 32

// Searching down takes several times as long for each link as climbing does. It's given this many
// times fewer links, so that a search that's of no use adds little.
const cost_of_descending = 8

// Returns the first moment of `during` at which `ancestor` is `node` or is above it.
pub fn first_under<T: Owned>(
  histories: [History<T>],
  children: [Children],
  node: NodeId,
  ancestor: NodeId,
  during: Span,
) -> Moment? {
  proved require node < histories.size and ancestor < histories.size
  proved require has_known_parents(histories) and lists_children(histories, children)
  proved require during.first <= during.last
  proved require every moment: Moment { moment < during.first or is_forest(histories, moment) }
  claim if result is some(at) { during.has(at) and is_under(histories, node, ancestor, at) }
  claim every moment: Moment {
    if during.has(moment) and is_under(histories, node, ancestor, moment) {
      result is some(first) and first <= moment
    }
  }

  var at = during.first, links_climbed = 0, next_try = short_search
  loop {
    // The search stays within the span.
    invariant during.has(at)

    // Every moment before `at` has been ruled out.
    invariant every moment: Moment {
      if during.first <= moment < at { not is_under(histories, node, ancestor, moment) }
    }

    decreases (during.last - at).micros()

    // One climb speaks for every moment until one of its links may change.
    var current = node, same_until = during.last
    for steps in 0..histories.size {
      invariant steps < histories.size
      invariant reaches_root(histories, current, at, histories.size - 1 - steps)
      invariant current < histories.size and at <= same_until <= during.last
      invariant every moment: Moment {
        if at <= moment <= same_until {
          is_under(histories, node, ancestor, moment)
            == is_under(histories, current, ancestor, moment)
        }
      }

      prove every moment: Moment {
        is_under(histories, current, ancestor, moment)
          == (current == ancestor
            or (parent_of(histories, current, moment) is some(up)
              and is_under(histories, up, ancestor, moment)))
      } by {
        under_by_parent(histories, current, ancestor, moment)
      }

      if current == ancestor { return at }
      same_until = min(same_until, histories[current].same_parent_until(at))
      current = histories[current].parent_at(at) else break
      links_climbed = links_climbed.saturating_add(1)

      // The climb may be a long one, or the first of many among nodes that never lead to
      // `ancestor`. Finding that out can take long too, so it's tried each time that the work of
      // climbing has doubled. Searching up can't beat the first climb.
      if links_climbed >= next_try {
        if rules_out(histories, children, node, ancestor, :down, links_climbed / cost_of_descending)
            or (at > during.first
              and rules_out(histories, children, node, ancestor, :up, links_climbed)) {
          return none
        }

        next_try = links_climbed.saturating_mul(2)
      }
    }

    if same_until >= during.last { return none }
    if same_until < at {
      panic("a climb speaks for its own moment, so the search moves on")
    }

    at = same_until + tick
  }
}

// A search goes up from a node to its parents, or down from an ancestor to its children.
type Way = up | down

// Whether `ancestor` is out of reach of `node` by the links of all moments together. It's false too
// if that would take following more than `max_links`.
fn rules_out<T: Owned>(
  histories: [History<T>],
  children: [Children],
  node: NodeId,
  ancestor: NodeId,
  way: Way,
  max_links: Int,
) -> Bool {
  proved require node < histories.size and ancestor < histories.size
  proved require has_known_parents(histories) and lists_children(histories, children)
  claim every at: Moment {
    if result { not is_under(histories, node, ancestor, at) }
  }

  (start, goal) = if way is :up { (node, ancestor) } else { (ancestor, node) }
  var reached = Set.of([start]), links_left = max_links
  for index in 0..=histories.size {
    invariant index <= reached.size and reached.has(start)
    invariant every member: NodeId {
      if reached.has(member) { member < histories.size }
    }

    invariant every i in 0..index {
      every other: NodeId {
        if leads_to(histories, reached.key_at(i), other, way) { reached.has(other) }
      }
    }

    if index == reached.size {
      // Whichever way the search went, no link leads up out of the side that `node` is on.
      prove every at: Moment {
        reached.has(goal) or not is_under(histories, node, ancestor, at)
      } by {
        if not reached.has(goal) {
          has_all_ancestors(histories, node, at, other => reached.has(other) == (way is :up))
        }
      }

      return not reached.has(goal)
    }

    member = reached.key_at(index)
    (above, below) = (histories[member].parents, children[member])
    links = if way is :up { above.size() } else { below.size() }
    if links > links_left { break }
    links_left -= links
    if way is :up { above.add_keys_to(edit reached) } else { below.add_to(edit reached) }
  }

  false
}

// The claims here and in frametree.stet are written in terms of these definitions.

// A number of links, with no upper limit.
pub spec data Steps { count: Int }

pub spec fn sample_of<T: Owned>(histories: [History<T>], node: NodeId, at: Moment) -> Sample<T>? {
  if node < histories.size { histories[node].in_force(at) } else { none }
}

pub spec fn parent_of<T: Owned>(histories: [History<T>], node: NodeId, at: Moment) -> NodeId? {
  sample_of(histories, node, at)?.parent
}

// Whether every parent has a history of its own.
pub spec fn has_known_parents<T: Owned>(histories: [History<T>]) -> Bool {
  every links in histories {
    every parent: NodeId {
      if links.parents.has(parent) { parent < histories.size }
    }
  }
}

spec fn leads_to<T: Owned>(histories: [History<T>], from: NodeId, to: NodeId, way: Way) -> Bool {
  if way is :up { has_link(histories, from, to) } else { has_link(histories, to, from) }
}

// Whether each of some nodes is the child of the next, and the last is a root.
pub spec fn is_lineage<T: Owned>(histories: [History<T>], nodes: [NodeId], at: Moment) -> Bool {
  nodes.size > 0
    and parent_of(histories, nodes[nodes.size - 1], at) is none
    and every i in 0..nodes.size - 1 { parent_of(histories, nodes[i], at) == nodes[i + 1] }
}

// Whether two lists end with exactly this many of the same nodes.
pub spec fn is_shared_count(a: [NodeId], b: [NodeId], count: Int) -> Bool {
  0 <= count <= min(a.size, b.size)
    and (every i in a.size - count..a.size { a[i] == b[i - a.size + b.size] })
    and (count == min(a.size, b.size) or a[a.size - 1 - count] != b[b.size - 1 - count])
}

// Whether the path between `a` and `b` has the link from `child` to its parent. It does if just one
// of them is under that child.
pub spec fn is_on_path<T: Owned>(
  histories: [History<T>],
  child: NodeId,
  a: NodeId,
  b: NodeId,
  at: Moment,
) -> Bool {
  is_under(histories, a, child, at) != is_under(histories, b, child, at)
}

pub spec fn are_connected<T: Owned>(
  histories: [History<T>],
  a: NodeId,
  b: NodeId,
  at: Moment,
) -> Bool {
  any top: NodeId {
    is_under(histories, a, top, at) and is_under(histories, b, top, at)
  }
}

// Whether following at most `steps` links leads to a root, which it never does from a cycle.
pub spec fn reaches_root<T: Owned>(
  histories: [History<T>],
  node: NodeId,
  at: Moment,
  steps: Int,
) -> Bool {
  decreases max(steps, 0)

  parent = parent_of(histories, node, at) else return true
  steps > 0 and reaches_root(histories, parent, at, steps - 1)
}

// Whether `ancestor` is `node` or is above it.
pub spec fn is_under<T: Owned>(
  histories: [History<T>],
  node: NodeId,
  ancestor: NodeId,
  at: Moment,
) -> Bool {
  opaque
  any steps: Steps { reaches(histories, node, ancestor, at, steps.count) }
}

spec fn reaches<T: Owned>(
  histories: [History<T>],
  node: NodeId,
  ancestor: NodeId,
  at: Moment,
  steps: Int,
) -> Bool {
  decreases max(steps, 0)

  if node == ancestor { return true }
  parent = parent_of(histories, node, at) else return false
  steps > 0 and reaches(histories, parent, ancestor, at, steps - 1)
}

// Whether every node leads to a root. A way there has no node twice, which limits its length.
pub spec fn is_forest<T: Owned>(histories: [History<T>], at: Moment) -> Bool {
  opaque
  every node: NodeId { reaches_root(histories, node, at, histories.size - 1) }
}

// Whether two sets of histories have the same samples in force, for every node but one.
pub spec fn differ_only_in<T: Owned>(
  a: [History<T>],
  b: [History<T>],
  child: NodeId,
  at: Moment,
) -> Bool {
  every node: NodeId {
    node == child or identical(sample_of(a, node, at), sample_of(b, node, at))
  }
}
