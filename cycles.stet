// Searches for a moment at which one node is under another, as it mustn't be to become its parent.

import ./ancestry {
  has_all_ancestors, has_known_parents, is_forest, is_under, parent_of, reaches_root,
  under_by_parent,
}
import ./children { Children, has_link, lists_children }
import ./history { History, NodeId }
import ./span { Span, tick }

// Returns the first moment of `during` at which `ancestor` is `node` or is above it.
pub fn first_under<T: Owned>(
  histories: [History<T>],
  children: [Children],
  node: NodeId,
  ancestor: NodeId,
  during: Span,
) -> Moment? {
  proved require node < histories.size and ancestor < histories.size
  proved require has_known_parents(histories) and lists_children(histories, children)
  proved require during.first <= during.last
  proved require every moment: Moment { moment < during.first or is_forest(histories, moment) }
  claim if result is some(at) { during.has(at) and is_under(histories, node, ancestor, at) }
  claim every moment: Moment {
    if during.has(moment) and is_under(histories, node, ancestor, moment) {
      result is some(first) and first <= moment
    }
  }

  var at = during.first, effort = Effort {}
  loop {
    // The search stays within the span.
    invariant during.has(at)

    // Every moment before `at` has been ruled out.
    invariant every moment: Moment {
      if during.first <= moment < at { not is_under(histories, node, ancestor, moment) }
    }

    decreases (during.last - at).micros()

    // One climb speaks for every moment until one of its links may change.
    var current = node, same_until = during.last
    for steps in 0..histories.size {
      invariant steps < histories.size
      invariant reaches_root(histories, current, at, histories.size - 1 - steps)
      invariant current < histories.size and at <= same_until <= during.last
      invariant every moment: Moment {
        if at <= moment <= same_until {
          is_under(histories, node, ancestor, moment)
            == is_under(histories, current, ancestor, moment)
        }
      }

      prove every moment: Moment {
        is_under(histories, current, ancestor, moment)
          == (current == ancestor
            or (parent_of(histories, current, moment) is some(up)
              and is_under(histories, up, ancestor, moment)))
      } by {
        under_by_parent(histories, current, ancestor, moment)
      }

      if current == ancestor { return at }
      same_until = min(same_until, histories[current].same_parent_until(at))
      current = histories[current].parent_at(at) else break
      if effort.count_link() {
        (links, is_first_climb) = (effort.links_climbed, at == during.first)
        if shortcuts_rule_out(histories, children, node, ancestor, links, is_first_climb) {
          return none
        }
      }
    }

    if same_until >= during.last { return none }
    if same_until < at {
      panic("a climb speaks for its own moment, so the search moves on")
    }

    at = same_until + tick
  }
}

// A search that climbs fewer links than this takes less time than trying to cut it short.
const short_search = 32

// How far a search has climbed, which decides when it tries its shortcuts.
type Effort { links_climbed: Int = 0, next_try: Int = short_search }

// Counts one more link, and returns whether to try the shortcuts now. They can take long too, so
// they're only tried each time that the work of climbing has doubled.
fn Effort.count_link(edit self) -> Bool {
  @links_climbed = @links_climbed.saturating_add(1)
  if @links_climbed < @next_try { return false }
  @next_try = @links_climbed.saturating_mul(2)
  true
}

// Searching down takes several times as long for each link as climbing does. It's given this many
// times fewer links, so that a search that's of no use adds little.
const cost_of_descending = 8

// Tries to show that `node` is never under `ancestor`, for about as much work as the climbing so
// far. Searching down can cut one long climb short. Searching up can only save later climbs among
// the same nodes, so it can't beat the first.
fn shortcuts_rule_out<T: Owned>(
  histories: [History<T>],
  children: [Children],
  node: NodeId,
  ancestor: NodeId,
  links_climbed: Int,
  is_first_climb: Bool,
) -> Bool {
  proved require node < histories.size and ancestor < histories.size
  proved require has_known_parents(histories) and lists_children(histories, children)
  claim every at: Moment {
    if result { not is_under(histories, node, ancestor, at) }
  }

  rules_out(histories, children, node, ancestor, :down, links_climbed / cost_of_descending)
    or (not is_first_climb and rules_out(histories, children, node, ancestor, :up, links_climbed))
}

// A search goes up from a node to its parents, or down from an ancestor to its children.
type Way = up | down

// Whether `ancestor` is out of reach of `node` by the links of all moments together. It's false too
// if that would take following more than `max_links`.
fn rules_out<T: Owned>(
  histories: [History<T>],
  children: [Children],
  node: NodeId,
  ancestor: NodeId,
  way: Way,
  max_links: Int,
) -> Bool {
  proved require node < histories.size and ancestor < histories.size
  proved require has_known_parents(histories) and lists_children(histories, children)
  claim every at: Moment {
    if result { not is_under(histories, node, ancestor, at) }
  }

  (start, goal) = if way is :up { (node, ancestor) } else { (ancestor, node) }
  var reached = Set.of([start]), links_left = max_links
  for index in 0..=histories.size {
    invariant index <= reached.size and reached.has(start)
    invariant every member: NodeId {
      if reached.has(member) { member < histories.size }
    }

    invariant every i in 0..index {
      every other: NodeId {
        if leads_to(histories, reached.key_at(i), other, way) { reached.has(other) }
      }
    }

    if index == reached.size {
      // Whichever way the search went, no link leads up out of the side that `node` is on.
      prove every at: Moment {
        reached.has(goal) or not is_under(histories, node, ancestor, at)
      } by {
        if not reached.has(goal) {
          has_all_ancestors(histories, node, at, other => reached.has(other) == (way is :up))
        }
      }

      return not reached.has(goal)
    }

    member = reached.key_at(index)
    (above, below) = (histories[member].parents, children[member])
    links = if way is :up { above.size() } else { below.size() }
    if links > links_left { break }
    links_left -= links
    if way is :up { above.add_keys_to(edit reached) } else { below.add_to(edit reached) }
  }

  false
}

spec fn leads_to<T: Owned>(histories: [History<T>], from: NodeId, to: NodeId, way: Way) -> Bool {
  if way is :up { has_link(histories, from, to) } else { has_link(histories, to, from) }
}

test "the shortcuts are tried after a short search, and then each time that it has doubled" {
  var effort = Effort {}, tries = List<Int>()
  for links in 1..=300 {
    if effort.count_link() { tries.push(links) }
  }

  expect tries == [32, 64, 128, 256]
}
