import frametree { Cycle, Link, Span }
import ./helpers { Pose, during, harbor, meters, smooth, time, workshop }

test "a reparented node stays in place, and then moves with its new parent" {
  var tree = workshop()
  tree.fix("spoon", "cup", Pose { y: 1 })
  tree.reparent("cup", "hand", time(15))
  expect tree.parent("cup", time(15)) == "hand"
  expect tree.lookup("cup", "room", time(15)).transform == Pose { x: 11, y: 5 }
  expect tree.lookup("spoon", "room", time(15)).transform == Pose { x: 11, y: 6 }
  expect tree.lookup("cup", "room", time(20)).transform == Pose { x: 12, y: -4, turns: 3 }
}

test "reparenting leaves the past alone" {
  var tree = workshop()
  tree.reparent("cup", "hand", time(15))
  expect tree.parent("cup", time(15) - 1us) == "table"
  expect tree.lookup("cup", "room", time(0)).transform == Pose { x: 11, y: 5 }
}

test "a node can be reparented at the moment of its own sample" {
  var tree = workshop()
  tree.reparent("base", "table", time(20))
  expect tree.lookup("base", "room", time(20)).transform == Pose { x: 7, y: 5 }
  expect tree.lookup("base", "table", time(20)).transform == Pose { x: -3 }
}

test "the new link can be given a greatest age" {
  var tree = workshop()
  tree.reparent("cup", "hand", time(15), 2s)
  expect tree.lookup("cup", "hand", time(16)).span == Span { first: time(15), last: time(17) }
}

test "the new link goes stale by its own age, even in place of a smooth sample" {
  var tree = harbor()
  tree.reparent("cart", "ferry", time(10), 1s)
  expect meters(tree, "cart", "track", time(9)) == 72
  found = tree.lookup("cart", "track", time(11))
  expect found.transform.meters == 80 and found.span == during(10, 11)
  link = Link { child: "cart", parent: "ferry" }
  expect tree.lookup("cart", "track", time(12)) fails :stale(link, time(11))
}

test "a sample that arrives after a reparenting carries the node along" {
  var tree = workshop()
  tree.reparent("cup", "base", time(25))
  tree.record("base", "room", Pose { x: 8, y: 5 }, time(25), 10s)
  expect tree.lookup("cup", "room", time(25)).transform == Pose { x: 12, y: 5 }
}

test "a stray sample far in the future keeps a reparenting from waiting, so the node can jump" {
  var tree = harbor()
  smooth(edit tree, "cart", "track", 0, 1_000_000)
  tree.reparent("crate", "cart", time(12))
  found = tree.lookup("crate", "track", time(12))
  expect found.transform.meters == 50 and found.waiting is none
  smooth(edit tree, "cart", "track", 90, 15)
  expect meters(tree, "crate", "track", time(12)) == 54
}

test "reparenting is refused without fresh data" {
  var tree = workshop()
  link = Link { child: "base", parent: "room" }
  expect tree.reparent("cup", "hand", time(31)) fails :stale(link, time(30))
  expect tree.parent("cup", time(31)) == "table"
}

test "a node can't be reparented to itself or a descendant" {
  var tree = workshop()
  expect tree.reparent("base", each("base", "hand"), time(15)) fails Cycle { .. }
  expect tree.parent("base", time(15)) == "room"
}

test "a detached node is the root of its own tree until its next sample" {
  var tree = workshop()
  tree.detach("base", time(15))
  expect tree.lookup("hand", "room", time(14)).span.last == time(15) - 1us
  expect tree.lookup("hand", "room", time(15)) fails :disconnected("base", "room")
  expect tree.lookup("hand", "base", time(15)).transform == Pose { x: 3 }
  expect tree.lookup("hand", "room", time(20)).span.first == time(20)
}

test "a link can be turned around once it's detached" {
  var tree = workshop()
  tree.detach("cup", time(15))
  tree.fix("table", "cup", Pose { x: -1 }, time(15))
  expect tree.lookup("cup", "table", each(time(14), time(15))).transform == Pose { x: 1 }
}

test "an unknown node can't be detached" {
  var tree = workshop()
  expect tree.detach("saucer", time(15)) fails :unknown("saucer")
}
