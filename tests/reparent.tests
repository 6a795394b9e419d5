import frametree { Cycle, Link, Span, Tree, Waiting }
import ./helpers { Pose, during, harbor, meters, railway, smooth, time, waiting_for, workshop }
import ./shift { Shift }

test "a reparented node stays in place, and then moves with its new parent" {
  var tree = workshop()
  tree.fix("spoon", "cup", Pose { y: 1 })
  tree.reparent("cup", "hand", time(15))
  expect tree.parent("cup", time(15)) == "hand"
  expect tree.lookup("cup", "room", time(15)).transform == Pose { x: 11, y: 5 }
  expect tree.lookup("spoon", "room", time(15)).transform == Pose { x: 11, y: 6 }
  expect tree.lookup("cup", "room", time(20)).transform == Pose { x: 12, y: -4, turns: 3 }
}

test "reparenting leaves the past alone" {
  var tree = workshop()
  tree.reparent("cup", "hand", time(15))
  expect tree.parent("cup", time(15) - 1us) == "table"
  expect tree.lookup("cup", "room", time(0)).transform == Pose { x: 11, y: 5 }
}

test "a node can be reparented at the moment of its own sample" {
  var tree = workshop()
  tree.reparent("base", "table", time(20))
  expect tree.lookup("base", "room", time(20)).transform == Pose { x: 7, y: 5 }
  expect tree.lookup("base", "table", time(20)).transform == Pose { x: -3 }
}

test "the new link can be given a greatest age" {
  var tree = workshop()
  tree.reparent("cup", "hand", time(15), 2s)
  expect tree.lookup("cup", "hand", time(16)).span == Span { first: time(15), last: time(17) }
}

test "a sample that arrives after a reparenting carries the node along" {
  var tree = workshop()
  tree.reparent("cup", "base", time(25))
  tree.record("base", "room", Pose { x: 8, y: 5 }, time(25), 10s)
  expect tree.lookup("cup", "room", time(25)).transform == Pose { x: 12, y: 5 }
}

test "reparenting is refused without fresh data" {
  var tree = workshop()
  link = Link { child: "base", parent: "room" }
  expect tree.reparent("cup", "hand", time(31)) fails :stale(link, time(30))
  expect tree.parent("cup", time(31)) == "table"
}

test "a node can't be reparented to itself or a descendant" {
  var tree = workshop()
  expect tree.reparent("base", each("base", "hand"), time(15)) fails Cycle { .. }
  expect tree.parent("base", time(15)) == "room"
}

// Reparenting among links that blend.

// The crate is loaded onto the cart at 4 s.
fn loaded_harbor() -> Tree<Shift> {
  var tree = harbor()
  tree.fix("quay", "track", Shift { meters: 200 })
  tree.reparent("crate", "cart", time(4))
  tree
}

test "reparenting keeps a node in place under a parent that's blending" {
  var tree = railway()
  tree.fix("crate", "track", Shift { meters: 50 })
  tree.reparent("crate", "cart", time(4))
  expect meters(tree, "crate", "cart", time(4)) == 18
  expect meters(tree, "crate", "track", time(4)) == 50
  expect meters(tree, "crate", "track", time(10)) == 98
}

test "reparenting keeps a node at its blended position, and its sample is held" {
  var tree = railway()
  smooth(edit tree, "cup", "track", 20, 0)
  smooth(edit tree, "cup", "track", 30, 10)
  tree.reparent("cup", each("cart", "track"), time(4))
  expect meters(tree, "cup", "track", time(4)) == 24
  expect meters(tree, "cup", "track", time(2)) == 20
  expect tree.parent("cup", time(10)) == "track" and meters(tree, "cup", "track", time(10)) == 30
}

test "a reparenting between two samples makes the stretch before it held" {
  var tree = loaded_harbor()
  tree.reparent("cart", "ferry", time(6))
  expect meters(tree, "cart", "track", time(5)) == 0
  expect meters(tree, "cart", "track", time(6)) == 48
}

// Reparenting among links that are waiting.

test "reparenting is refused until a waiting link has its next sample" {
  var tree = railway()
  tree.fix("crate", "track", Shift { meters: 50 })
  expect tree.reparent("crate", "cart", time(12)) fails Waiting(waiting_for("cart", "track", 10))
  expect tree.parent("crate", time(12)) == "track"
  smooth(edit tree, "cart", "track", 90, 15)
  tree.reparent("crate", "cart", time(12))
  expect meters(tree, "crate", "track", time(12)) == 50
  expect meters(tree, "crate", "track", time(15)) == 56
}

test "the child's own waiting link doesn't stop a reparenting" {
  var tree = railway()
  smooth(edit tree, "cup", "track", 20, 0)
  tree.reparent("cup", "cart", time(4))
  found = tree.lookup("cup", "track", time(4))
  expect found.transform.meters == 20 and found.waiting is none
}

test "the child's own link doesn't hide another, though it has waited longer" {
  var tree = railway()
  smooth(edit tree, "cup", "track", 20, each(5, 10))
  expect tree.lookup("cup", "cart", time(12)).waiting?.link.child == "cup"
  expect tree.reparent("cup", "cart", time(12)) fails Waiting(waiting_for("cart", "track", 10))
}

test "a link above the old parent stops a reparenting, and wins a tie" {
  var tree = railway()
  tree.fix("crate", "cart", Shift { meters: 1 })
  smooth(edit tree, "wagon", "track", 20, 10)
  expect tree.reparent("crate", each("track", "wagon"), time(12)) fails Waiting(
    waiting_for("cart", "track", 10)
  )
}

test "a waiting link that carries both nodes doesn't stop a reparenting" {
  var tree = railway()
  tree.fix("crate", "cart", Shift { meters: 1 })
  tree.fix("shelf", "cart", Shift { meters: 3 })
  tree.reparent("crate", "shelf", time(12))
  expect meters(tree, "crate", "shelf", time(12)) == -2
}

test "a cycle is reported before a waiting link" {
  var tree = railway()
  smooth(edit tree, "arm", "cart", 0, 2)
  smooth(edit tree, "arm", "cart", 10, 12)
  link = Link { child: "cart", parent: "arm" }
  expect tree.reparent("cart", "arm", time(14)) fails Cycle { link, at: time(14) }
}

test "so are a cycle at a later moment, and a stale link" {
  var tree = railway()
  tree.fix("crate", "track", Shift { meters: 50 })
  tree.fix("shelf", "cart", Shift { meters: 3 })
  tree.fix("shelf", "crate", Shift { meters: 3 }, time(30))
  link = Link { child: "crate", parent: "shelf" }
  expect tree.reparent("crate", "shelf", time(12)) fails Cycle { link, at: time(30) }

  tree.record("box", "track", Shift { meters: 5 }, time(0), 1s)
  stale = Link { child: "box", parent: "track" }
  expect tree.reparent("box", "cart", time(12)) fails :stale(stale, time(1))
}

test "a stray sample far in the future keeps a reparenting from waiting, so the node can jump" {
  var tree = harbor()
  smooth(edit tree, "cart", "track", 0, 1_000_000)
  tree.reparent("crate", "cart", time(12))
  found = tree.lookup("crate", "track", time(12))
  expect found.transform.meters == 50 and found.waiting is none
  smooth(edit tree, "cart", "track", 90, 15)
  expect meters(tree, "crate", "track", time(12)) == 54
}

// Reparenting a node at the moment of one of its own smooth samples.

fn cart_on_ferry() -> Tree<Shift> {
  var tree = loaded_harbor()
  tree.reparent("cart", "ferry", time(10))
  tree
}

test "the stretch before a reparenting still blends toward the sample that it replaced" {
  tree = cart_on_ferry()
  found = tree.lookup("cart", "track", time(9))
  expect found.transform.meters == 72 and found.waiting is none
  expect found.span == Span { first: time(0), last: time(10) - 1us }
  expect meters(tree, "cart", "ferry", time(10)) == -20
  for (seconds, expected) in [(4, 50), (9, 90), (12, 98)] {
    expect meters(tree, "crate", "track", time(seconds)) == expected
  }
}

test "that lasts through earlier samples, withdrawals, another reparenting and forgetting" {
  var tree = cart_on_ferry()
  smooth(edit tree, "cart", "track", 20, 5)
  expect meters(tree, "cart", "track", time(9)) == 68
  tree.withdraw("cart", time(5))
  expect meters(tree, "cart", "track", time(9)) == 72
  tree.reparent("cart", "quay", time(10))
  tree.forget_before(time(8))
  expect meters(tree, "cart", "quay", time(10)) == -120
  expect meters(tree, "cart", "track", time(9)) == 72
}

test "it blends by the usual rules, and not from a sample under the new parent" {
  var tree = cart_on_ferry()
  smooth(edit tree, "cart", "ferry", 20, 5)
  expect meters(tree, "cart", "ferry", time(9)) == 20
  tree.record("cart", "track", Shift { meters: 20 }, time(5), 5s - 1us, is_smooth: true)
  expect meters(tree, "cart", "track", time(9)) == 20
  tree.record("cart", "track", Shift { meters: 20 }, time(5), 10s)
  expect meters(tree, "cart", "track", time(9)) == 20
}

test "the reparenting itself is held, even under the same parent" {
  var tree = loaded_harbor()
  tree.reparent("cart", "track", time(10))
  expect tree.lookup("cart", "track", time(12)).waiting is none
  smooth(edit tree, "cart", "track", 90, 15)
  expect meters(tree, "cart", "track", time(9)) == 72
  expect meters(tree, "cart", "track", time(12)) == 80
}

test "withdrawing the reparenting leaves nothing at its moment" {
  var tree = cart_on_ferry()
  tree.withdraw("cart", time(10))
  found = tree.lookup("cart", "track", time(9))
  expect found.transform.meters == 0 and found.waiting == waiting_for("cart", "track", 0)
}

type Held = sample | fixed | detach

test "a held sample, a fixed link or a detach replaces the reparenting wholly" {
  var tree = cart_on_ferry()
  match each(Held.all) {
    :sample => tree.record("cart", "track", Shift { meters: 80 }, time(10), 10s)
    :fixed => tree.fix("cart", "track", Shift { meters: 80 }, time(10))
    :detach => tree.detach("cart", time(10))
  }

  found = tree.lookup("cart", "track", time(9))
  expect found.transform.meters == 0 and found.waiting is none
}

test "a smooth sample replaces the reparenting wholly too" {
  var tree = cart_on_ferry()
  smooth(edit tree, "cart", "track", 90, 10)
  expect meters(tree, "cart", "track", time(9)) == 81
}

test "the new link goes stale by its own age, even in place of a smooth sample" {
  var tree = harbor()
  tree.reparent("cart", "ferry", time(10), 1s)
  expect meters(tree, "cart", "track", time(9)) == 72
  found = tree.lookup("cart", "track", time(11))
  expect found.transform.meters == 80 and found.span == during(10, 11)
  link = Link { child: "cart", parent: "ferry" }
  expect tree.lookup("cart", "track", time(12)) fails :stale(link, time(11))
}
