import frametree { Cycle, Link, MaxAge, Span, Tree, earliest, latest, never_stale }
import ./helpers { Pose, meters, time }
import ./shift { Shift }

test "a node has the parent that was last recorded before the moment" {
  var tree = Tree<Pose>.new()
  tree.record("cup", "hand", Pose {}, time(20), 1s)
  tree.record("cup", "table", Pose {}, time(10), 1s)
  expect tree.parent("cup", time(9)) is none
  expect tree.parent("cup", time(19)) == "table"
  expect tree.parent("cup", time(20)) == "hand"
  expect tree.parent(each("hand", "saucer"), time(20)) is none
}

test "a link that's fixed from the first moment of all doesn't override a later entry" {
  var tree = Tree<Shift>.new()
  tree.fix("camera", "robot", Shift { meters: 1 }, time(0))
  tree.fix("camera", "robot", Shift { meters: 2 })
  (seconds, expected) = each((-1, 2), (5, 1))
  found = tree.lookup("camera", "robot", time(seconds))
  expect found.transform.meters == expected
  expect found.span == Span { first: earliest, last: latest }
}

test "names are compared exactly, and one may be empty" {
  var tree = Tree<Shift>.new()
  tree.fix("cart", "", Shift { meters: 1 })
  tree.fix("Cart", "", Shift { meters: 5 })
  expect meters(tree, "Cart", "cart", time(0)) == 4
  expect tree.lookup("cart ", "cart", time(0)) fails :unknown("cart ")
}

test "links work at both ends of time" {
  var tree = Tree<Pose>.new()
  tree.record("a", "b", Pose { x: 1 }, earliest, 0s)
  tree.record("a", "c", Pose { x: 2 }, latest, each(0s, never_stale))
  expect tree.lookup("a", "b", earliest).span == Span { first: earliest, last: earliest }
  expect tree.lookup("a", "c", latest).span == Span { first: latest, last: latest }
  link = Link { child: "c", parent: "a" }
  expect tree.fix("c", "a", Pose {}) fails Cycle { link, at: latest }
  tree.forget_before(latest)
  expect tree.lookup("a", "c", latest).transform == Pose { x: 2 }
}

test "a greatest age can't be negative" {
  expect MaxAge.of(0s - 1us) is none and MaxAge.of(0s) == 0s
}
