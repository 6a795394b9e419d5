// What's proved about several calls together. A user's own proofs can cite these.
part of frametree

// With exact transforms, going from one node to another and back is the identity.
pub proof fn there_and_back<T: Transform>(tree: Tree<T>, a: Str, b: Str, at: Moment) {
  require is_exact<T>()
  claim if tree.lookup(b, a, at) fails _ { not (tree.lookup(a, b, at) returns _) }
  claim if tree.lookup(a, b, at) returns there and tree.lookup(b, a, at) returns back {
    identical(back.transform.compose(there.transform), T.identity())
  }

  path_is_symmetric(tree, a, b, at)
  if tree.lookup(a, b, at) returns there and tree.lookup(b, a, at) returns back {
    cancels(
      tree.place(tree.ids[a], at),
      tree.place(tree.ids[b], at),
      there.transform,
      back.transform,
    )
  }
}

// With offsets that add up, such as integers, going from one node to another and back comes to
// zero.
pub proof fn there_and_back_adds_to_zero<T: Transform>(
  tree: Tree<T>,
  a: Str,
  b: Str,
  at: Moment,
  measure: fn(T) -> Int,
) {
  require is_additive(measure)
  claim if tree.lookup(a, b, at) returns there and tree.lookup(b, a, at) returns back {
    measure(there.transform) + measure(back.transform) == 0
  }

  lookup_adds_up(tree, a, b, at, measure)
  lookup_adds_up(tree, b, a, at, measure)
}

// With offsets that add up, reparenting moves no node `a` relative to any other, such as its root.
pub proof fn reparenting_keeps_sums<T: Transform>(
  before: Tree<T>,
  after: Tree<T>,
  child: Str,
  parent: Str,
  at: Moment,
  max_age: MaxAge,
  a: Str,
  b: Str,
  measure: fn(T) -> Int,
) {
  require is_additive(measure), after.is_reparented(before, child, parent, at, max_age)
  claim if before.lookup(a, b, at) returns was and after.lookup(a, b, at) returns now {
    measure(now.transform) == measure(was.transform)
  }

  if before.lookup(a, b, at) returns _ and after.lookup(a, b, at) returns _ {
    lookup_adds_up(before, a, b, at, measure)
    lookup_adds_up(after, a, b, at, measure)
    keeps_totals(before, after, child, parent, at, max_age, measure)
  }
}

// An answer that isn't waiting keeps its transform when an entry arrives that's later than both its
// moment and that node's newest. It still isn't waiting then, so this holds for any number of them.
pub proof fn settled_answer_stays<T: Transform>(
  before: Tree<T>,
  after: Tree<T>,
  node: Str,
  since: Moment,
  a: Str,
  b: Str,
  at: Moment,
) {
  require after.has_one_more_entry(before, node, since)
  require at < since, before.has_only_entries_before(node, since)
  claim if after.lookup(a, b, at) fails _ { not (before.lookup(a, b, at) returns _) }
  claim if before.lookup(a, b, at) returns was
      and was.waiting is none
      and after.lookup(a, b, at) returns now {
    identical(now.transform, was.transform) and now.waiting is none
  }

  if at >= before.horizon and before.has_fresh_path(a, b, at) {
    // A name that's new doesn't take over another's entries.
    id = after.ids[node]
    if id < before.names.size { prove after.ids.get(before.names[id]) == id }
    keeps_settled_links(before, after, id, since, at)
    same_path(before, after, a, b, at)
  }
}

// A lookup depends only on the entries that are there, so one that was withdrawn leaves no trace.
pub proof fn same_entries_same_answer<T: Transform>(
  one: Tree<T>,
  other: Tree<T>,
  a: Str,
  b: Str,
  at: Moment,
) {
  require other.has_entries_of(one)
  claim if one.lookup(a, b, at) fails _ { not (other.lookup(a, b, at) returns _) }
  claim if other.lookup(a, b, at) fails _ { not (one.lookup(a, b, at) returns _) }
  claim if one.lookup(a, b, at) returns first and other.lookup(a, b, at) returns second {
    identical(first.transform, second.transform)
      and first.span == second.span
      and first.waiting == second.waiting
  }

  claim if one.lookup(a, b, at) fails first and other.lookup(a, b, at) fails second {
    first == second
  }

  same_links(one, other, at)
  if at >= one.horizon and one.ids.get(a) is some(from) and one.ids.get(b) is some(to) {
    same_shape(one, other, from, to, at)
    if one.has_fresh_path(a, b, at) { same_path(one, other, a, b, at) }
    if one.lookup(a, b, at) returns first and other.lookup(a, b, at) returns second {
      same_wait(one, other, first.waiting, second.waiting, one.path(a, b, at), at)
    }

    if one.lookup(a, b, at) fails first and other.lookup(a, b, at) fails second {
      same_stale_link(one, other, first, second, one.path(a, b, at), at)
      same_reason_apart(one, other, first, second, from, to, at)
    }
  }
}
