import frametree { Cycle, Link, MaxAge, Span, Tree, earliest, latest, never_stale }
import ./helpers { Pose, Shift, meters, time }

test "a node has the parent that was last recorded before the moment" {
  var tree = Tree<Pose>.new()
  tree.record("cup", "hand", Pose {}, time(20), 1s)
  tree.record("cup", "table", Pose {}, time(10), 1s)
  expect tree.parent("cup", time(9)) is none
  expect tree.parent("cup", time(19)) == "table"
  expect tree.parent("cup", time(20)) == "hand"
  expect tree.parent(each("hand", "saucer"), time(20)) is none
}

test "a link that's fixed from the first moment of all doesn't override a later entry" {
  var tree = Tree<Shift>.new()
  tree.fix("camera", "robot", Shift { meters: 1 }, time(0))
  tree.fix("camera", "robot", Shift { meters: 2 })
  (seconds, expected) = each((-1, 2), (5, 1))
  found = tree.lookup("camera", "robot", time(seconds))
  expect found.transform.meters == expected
  expect found.span == Span { first: earliest, last: latest }
}

test "names are compared exactly, and one may be empty" {
  var tree = Tree<Shift>.new()
  tree.fix("cart", "", Shift { meters: 1 })
  tree.fix("Cart", "", Shift { meters: 5 })
  expect meters(tree, "Cart", "cart", time(0)) == 4
  expect tree.lookup("cart ", "cart", time(0)) fails :unknown("cart ")
}

test "a node can't be its own parent" {
  var tree = Tree<Pose>.new()
  link = Link { child: "a", parent: "a" }
  expect tree.fix("a", "a", Pose {}, time(3)) fails Cycle { link, at: time(3) }
}

test "a node can't go under its descendant, even through a stale link" {
  var tree = Tree<Pose>.new()
  tree.record("b", "a", Pose {}, time(0), 1s)
  tree.fix("c", "b", Pose {})
  expect tree.fix("a", "c", Pose {}, time(50)) fails Cycle { .. }
  expect tree.parent("a", time(50)) is none
}

test "a late link is refused if it would close a cycle at a later moment" {
  var tree = Tree<Pose>.new()
  tree.fix("b", "world", Pose {})
  tree.fix("b", "a", Pose {}, time(20))
  tree.fix("b", "world", Pose {}, time(30))
  link = Link { child: "a", parent: "b" }
  expect tree.fix("a", "b", Pose {}, time(10)) fails Cycle { link, at: time(20) }
}

test "a cycle is found at the end of a long series of moves" {
  var tree = Tree<Pose>.new()
  tree.fix("saucer", "cup", Pose {})
  tree.fix("robot", "room", Pose {})
  for seconds in 0..1000 {
    tree.fix("tray", if seconds % 2 == 0 { "table" } else { "robot" }, Pose {}, time(seconds))
  }

  tree.fix("robot", "saucer", Pose {}, time(999))
  link = Link { child: "cup", parent: "tray" }
  expect tree.fix("cup", "tray", Pose {}, time(0)) fails Cycle { link, at: time(999) }
  tree.detach("cup", time(999))
  tree.fix("cup", "tray", Pose {}, time(0))
  expect tree.parent("cup", time(998)) == "tray"
}

test "two nodes can each be the other's parent at different times" {
  var tree = Tree<Pose>.new()
  tree.fix("b", "a", Pose {}, time(20))
  tree.fix("a", "world", Pose {}, time(20))
  tree.fix("a", "b", Pose {}, time(10))
  expect tree.parent("a", time(20) - 1us) == "b" and tree.parent("b", time(20)) == "a"
}

test "to swap two nodes at one moment, the old child has to move first" {
  var tree = Tree<Pose>.new()
  tree.fix("a", "b", Pose {})
  link = Link { child: "b", parent: "a" }
  expect tree.fix("b", "a", Pose {}, time(10)) fails Cycle { link, at: time(10) }
  tree.fix("a", "world", Pose {}, time(10))
  tree.fix("b", "a", Pose {}, time(10))
  expect tree.parent("b", time(10)) == "a"
}

test "a sample is refused for a later cycle until the entry that ends it has been recorded" {
  step = Shift { meters: 1 }
  var tree = Tree<Shift>.new()
  for (parent, seconds) in [("b", 0), ("table", 1), ("b", 4)] {
    tree.record("a", parent, step, time(seconds), 500ms)
  }

  tree.record("b", "table", step, time(0), 500ms)
  link = Link { child: "b", parent: "a" }
  expect tree.record("b", "a", step, time(2), 500ms) fails Cycle { link, at: time(4) }
  tree.record("b", "table", step, time(3), 500ms)
  tree.record("b", "a", step, time(2), 500ms)
  found = tree.lookup("b", "a", time(2))
  expect found.transform == step and found.span == Span { first: time(2), last: time(2) + 500ms }
}

test "a cycle's message names the link" {
  cycle = Cycle { link: Link { child: "a", parent: "b" }, at: time(1) }
  expect "{cycle}"
    == "the link from a to its parent b would make a cycle at 1970-01-01T00:00:01.000Z"
}

test "links work at both ends of time" {
  var tree = Tree<Pose>.new()
  tree.record("a", "b", Pose { x: 1 }, earliest, 0s)
  tree.record("a", "c", Pose { x: 2 }, latest, each(0s, never_stale))
  expect tree.lookup("a", "b", earliest).span == Span { first: earliest, last: earliest }
  expect tree.lookup("a", "c", latest).span == Span { first: latest, last: latest }
  link = Link { child: "c", parent: "a" }
  expect tree.fix("c", "a", Pose {}) fails Cycle { link, at: latest }
  tree.forget_before(latest)
  expect tree.lookup("a", "c", latest).transform == Pose { x: 2 }
}

test "a greatest age can't be negative" {
  expect MaxAge.of(0s - 1us) is none and MaxAge.of(0s) == 0s
}
