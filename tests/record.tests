import frametree { Cycle, Link, Tree }
import ./helpers { Pose, time }

test "a node has the parent that was last recorded before the moment" {
  var tree = Tree<Pose>.new()
  tree.record("cup", "hand", Pose {}, time(20), 1s)
  tree.record("cup", "table", Pose {}, time(10), 1s)
  expect tree.parent("cup", time(9)) is none
  expect tree.parent("cup", time(19)) == "table"
  expect tree.parent("cup", time(20)) == "hand"
  expect tree.parent(each("hand", "saucer"), time(20)) is none
}

test "a node can't be its own parent" {
  var tree = Tree<Pose>.new()
  link = Link { child: "a", parent: "a" }
  expect tree.fix("a", "a", Pose {}, time(3)) fails Cycle { link, at: time(3) }
}

test "a node can't go under its descendant, even through a stale link" {
  var tree = Tree<Pose>.new()
  tree.record("b", "a", Pose {}, time(0), 1s)
  tree.fix("c", "b", Pose {})
  expect tree.fix("a", "c", Pose {}, time(50)) fails Cycle { .. }
  expect tree.parent("a", time(50)) is none
}

test "a late link is refused if it would close a cycle at a later moment" {
  var tree = Tree<Pose>.new()
  tree.fix("b", "world", Pose {})
  tree.fix("b", "a", Pose {}, time(20))
  tree.fix("b", "world", Pose {}, time(30))
  link = Link { child: "a", parent: "b" }
  expect tree.fix("a", "b", Pose {}, time(10)) fails Cycle { link, at: time(20) }
}

test "two nodes can each be the other's parent at different times" {
  var tree = Tree<Pose>.new()
  tree.fix("b", "a", Pose {}, time(20))
  tree.fix("a", "world", Pose {}, time(20))
  tree.fix("a", "b", Pose {}, time(10))
  expect tree.parent("a", time(20) - 1us) == "b" and tree.parent("b", time(20)) == "a"
}

test "a cycle's message names the link" {
  cycle = Cycle { link: Link { child: "a", parent: "b" }, at: time(1) }
  expect "{cycle}"
    == "the link from a to its parent b would make a cycle at 1970-01-01T00:00:01.000Z"
}
