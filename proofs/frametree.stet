// Lemmas about a tree.
part of frametree

// A link that was safe is still safe once its two nodes have been added.
proof fn stays_safe<T: Transform>(
  before: Tree<T>,
  after: Tree<T>,
  child: Str,
  parent: Str,
  at: Moment,
  moment: Moment,
) {
  require child != parent, after.horizon == before.horizon
  require after.keeps_names_of(before), after.has_samples_of(before, moment)
  require after.ids.has(child), after.ids.has(parent)
  require after.would_reach(after.ids[child], at, moment)
    == before.would_reach(after.ids[child], at, moment)
  require before.ids.has(child) or after.ids[child] >= before.histories.size
  require before.ids.has(parent) or after.ids[parent] >= before.histories.size
  require if before.ids.has(child) and before.ids.has(parent) {
    before.is_safe_parent(before.ids[child], before.ids[parent], at, moment)
  }

  claim after.is_safe_parent(after.ids[child], after.ids[parent], at, moment)

  if moment >= before.horizon {
    (child_id, parent_id) = (after.ids[child], after.ids[parent])
    height = before.height.count
    ancestry.is_rooted(before.histories, parent_id, moment, height)
    ancestry.under_in_both(before.histories, after.histories, parent_id, child_id, moment, height)
    ancestry.under_by_parent(before.histories, parent_id, child_id, moment)
    if not before.ids.has(child) {
      ancestry.not_under_a_leaf(before.histories, parent_id, child_id, moment, height)
    }
  }
}
