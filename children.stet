// The histories' links the other way around, so that a search can go down from a node.

import ./history { History, NodeId, ParentChange }
import ./room { Room }

// The nodes that have a sample under some node, at any moment.
pub type Children { ids: Set<NodeId>, room: Room }

pub fn Children.new() -> Children {
  claim every id: NodeId { not result.has(id) }

  Children { ids: Set(), room: Room.new(0) }
}

pub fn Children.size(self) -> Size { @ids.size }

// Puts any children that a set lacks at its end.
pub fn Children.add_to(self, edit set: Set<NodeId>) {
  claim every id: NodeId { set.has(id) == ((old set).has(id) or @has(id)) }
  claim old set.size <= set.size
  claim every i in 0..old set.size { set.key_at(i) == (old set).key_at(i) }

  for id in @ids { set.add(id) }
}

fn Children.add(edit self, child: NodeId) {
  claim every id: NodeId { @has(id) == (id == child or (old self).has(id)) }

  @ids.add(child)
  @room.grow_to(@ids.size)
}

fn Children.remove(edit self, child: NodeId) {
  claim every id: NodeId { @has(id) == (id != child and (old self).has(id)) }

  @ids.swap_remove(child)

  // Room for one child is kept, or a child that comes and goes would allocate each time.
  if @room.is_too_large_for(max(@ids.size, 1)) {
    @ids.shrink_to_fit()
    @room = Room.new(@ids.size)
  }
}

// Lists `child` under the parent that its history has gained, and not under those that it has lost.
pub fn relist(edit children: List<Children>, child: NodeId, change: ParentChange) {
  proved require if change.gained is some(parent) { parent < children.size }
  proved require every parent in change.lost { parent < children.size }
  claim is_relisted(children, old children, child, change.gained, change.lost)

  if change.gained is some(parent) { children[parent].add(child) }
  for parent in change.lost { children[parent].remove(child) }
}

// The claims about children are written in terms of these definitions.

pub spec fn Children.has(self, id: NodeId) -> Bool { @ids.has(id) }

// Whether one node has a sample under another, at any moment.
pub spec fn has_link<T: Owned>(histories: [History<T>], child: NodeId, parent: NodeId) -> Bool {
  child < histories.size and histories[child].parents.has(parent)
}

// Whether each node's children are just the nodes that have a sample under it.
pub spec fn lists_children<T: Owned>(histories: [History<T>], children: [Children]) -> Bool {
  children.size == histories.size and every parent in 0..children.size {
    every child: NodeId {
      children[parent].has(child) == has_link(histories, child, parent)
    }
  }
}

spec fn is_relisted(
  after: [Children],
  before: [Children],
  child: NodeId,
  gained: NodeId?,
  lost: [NodeId],
) -> Bool {
  after.size == before.size and every parent in 0..after.size {
    every node: NodeId {
      after[parent].has(node)
        == if node == child {
          (before[parent].has(node) or gained == parent) and not lost.has(parent)
        } else {
          before[parent].has(node)
        }
    }
  }
}

test "children that have gone give back their room" {
  var children = List.filled(1, Children.new())
  for child in 0..100 { relist(edit children, child, ParentChange { gained: 0 }) }
  for child in 1..100 { relist(edit children, child, ParentChange { lost: [0] }) }
  expect children[0].ids.keys() == [0] and not children[0].room.is_too_large_for(1)
}
