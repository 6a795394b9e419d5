// Adds nodes, and adds and removes entries, in ways that keep a tree's claims true.
part of frametree

// Returns the first moment at which a link that's recorded at `at` would be part of a cycle.
fn Tree.first_cycle(self, child: Str, parent: Str, at: Moment) -> Moment? {
  claim if result is some(moment) { @closes_cycle(child, parent, at, moment) }
  claim every moment: Moment {
    if @closes_cycle(child, parent, at, moment) { result is some(first) and first <= moment }
  } by {
    if moment >= @horizon and @ids.get(child) is some(child_id) {
      ancestry.not_under_itself(@histories, child_id, moment)
    }
  }

  claim if result is none { child != parent }
  claim if result is none
      and @ids.get(child) is some(child_id)
      and @ids.get(parent) is some(parent_id) {
    every moment: Moment { @is_safe_parent(child_id, parent_id, at, moment) }
  }

  if child == parent { return at }

  // A new node has no other links.
  child_id = try @ids.get(child)
  parent_id = try @ids.get(parent)

  // Most samples keep the parent, so the tree has the same shape as before at every moment.
  if @histories[child_id].parent_at(at) == parent_id { return none }
  term = @histories[child_id].term_from(at)
  if term.last < @horizon { return none }
  during = Span { ..term, first: max(at, @horizon) }
  cycles.first_under(@histories, @children, parent_id, child_id, during)
}

// Adds an entry to a node's history.
fn Tree.put(edit self, child: NodeId, at: Moment, take sample: Sample<T>?) {
  proved require child < @histories.size
  proved require if sample is some(link) {
    at <= link.fresh_until and link.parent < @histories.size
  }

  proved require if sample is some(link) {
    every moment: Moment { @is_safe_parent(child, link.parent, at, moment) }
  }

  claim @is_after_put(old self, child, at, old sample)
  claim identical(@ids, old @ids) and @horizon == old @horizon

  relist(edit @children, child, @histories[child].put(at, sample))
  proof ancestry.stays_forest(old @histories, @histories, child, @horizon)
}

// Removes an entry from a node's history.
fn Tree.remove(edit self, child: NodeId, at: Moment) {
  proved require @has_entry(child, at)
  proved require if @sample_before(child, at) is some(link) {
    every moment: Moment { @is_safe_parent(child, link.parent, at, moment) }
  }

  claim @is_after_removal(old self, child, at)
  claim identical(@ids, old @ids) and @horizon == old @horizon

  relist(edit @children, child, @histories[child].remove(at))
  proof ancestry.stays_forest(old @histories, @histories, child, @horizon)
}

fn Tree.add_node(edit self, name: Str) -> NodeId {
  claim @ids.get(name) == result and @keeps_names_of(old self) and @horizon == old @horizon
  claim every other: Text { other == name or @ids.get(other) == (old @ids).get(other) }
  claim (old @ids).has(name) or result >= old @histories.size
  claim every node: NodeId {
    every at: Moment { @has_entry(node, at) == (old self).has_entry(node, at) }
  }

  claim every moment: Moment { @has_samples_of(old self, moment) }
  claim every node: NodeId {
    every at: Moment {
      every moment: Moment {
        @would_reach(node, at, moment) == (old self).would_reach(node, at, moment)
      }
    }
  }

  if @ids.get(name) is some(id) { return id }
  id = @names.size
  @ids[name] = id
  @names.push(name)
  @histories.push(History.new())
  @children.push(Children.new())

  // A node that has no entries changes no link.
  proof ancestry.same_forest(old @histories, @histories, @horizon)
  id
}
