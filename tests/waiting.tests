import frametree { Cycle, Link, Waiting }
import ./helpers { Shift, meters, railway, smooth, time, waiting_for }

test "a link starts waiting just after its newest sample" {
  tree = railway()
  expect tree.lookup("cart", "track", time(10)).waiting is none
  expect tree.lookup("cart", "track", time(10) + 1us).waiting == waiting_for("cart", "track", 10)
}

test "a link isn't waiting once its child has any newer entry, even one that it can't blend with" {
  var tree = railway()
  match each(0..3) {
    0 => tree.record("cart", "track", Shift { meters: 90 }, time(15), 10s)
    1 => tree.detach("cart", time(15))
    else => smooth(edit tree, "cart", "track", 90, 100)
  }

  found = tree.lookup("cart", "track", time(12))
  expect found.transform.meters == 80 and found.waiting is none
}

test "an answer names the link on its path whose newest sample is oldest" {
  var tree = railway()
  smooth(edit tree, "arm", "cart", 0, 2)
  smooth(edit tree, "arm", "cart", 10, 12)
  on_track = tree.lookup("arm", "track", time(14))
  expect on_track.transform.meters == 90 and on_track.waiting == waiting_for("cart", "track", 10)

  // The cart's own link is above the common ancestor.
  on_cart = tree.lookup("arm", "cart", time(11))
  expect on_cart.transform.meters == 9 and on_cart.waiting is none
}

test "the oldest is named from either side of the path" {
  var tree = railway()
  smooth(edit tree, "wagon", "track", 20, 9)
  (a, b) = each(("cart", "wagon"), ("wagon", "cart"))
  expect tree.lookup(a, b, time(12)).waiting == waiting_for("wagon", "track", 9)
  expect tree.lookup(a, b, time(9)).waiting is none
}

test "a tie between the two sides goes to the first node's" {
  var tree = railway()
  smooth(edit tree, "wagon", "track", 20, 10)
  cart = tree.lookup("cart", "wagon", time(12))
  expect cart.transform.meters == 60 and cart.waiting == waiting_for("cart", "track", 10)
  wagon = tree.lookup("wagon", "cart", time(12))
  expect wagon.transform.meters == -60 and wagon.waiting == waiting_for("wagon", "track", 10)
}

test "a tie on one side goes to the lower link" {
  var tree = railway()
  smooth(edit tree, "arm", "cart", 0, 10)
  (a, b) = each(("arm", "track"), ("track", "arm"))
  expect tree.lookup(a, b, time(12)).waiting == waiting_for("arm", "cart", 10)
}

test "a waiting link has a message" {
  expect "{waiting_for("a", "b", 1)}"
    == "the link from a to its parent b is waiting for a sample after 1970-01-01T00:00:01.000Z"
}

test "reparenting is refused until a waiting link has its next sample" {
  var tree = railway()
  tree.fix("crate", "track", Shift { meters: 50 })
  expect tree.reparent("crate", "cart", time(12)) fails Waiting(waiting_for("cart", "track", 10))
  expect tree.parent("crate", time(12)) == "track"
  smooth(edit tree, "cart", "track", 90, 15)
  tree.reparent("crate", "cart", time(12))
  expect meters(tree, "crate", "track", time(12)) == 50
  expect meters(tree, "crate", "track", time(15)) == 56
}

test "the child's own waiting link doesn't stop a reparenting" {
  var tree = railway()
  smooth(edit tree, "cup", "track", 20, 0)
  tree.reparent("cup", "cart", time(4))
  found = tree.lookup("cup", "track", time(4))
  expect found.transform.meters == 20 and found.waiting is none
}

test "the child's own link doesn't hide another, though it has waited longer" {
  var tree = railway()
  smooth(edit tree, "cup", "track", 20, each(5, 10))
  expect tree.lookup("cup", "cart", time(12)).waiting?.link.child == "cup"
  expect tree.reparent("cup", "cart", time(12)) fails Waiting(waiting_for("cart", "track", 10))
}

test "a link above the old parent stops a reparenting, and wins a tie" {
  var tree = railway()
  tree.fix("crate", "cart", Shift { meters: 1 })
  smooth(edit tree, "wagon", "track", 20, 10)
  expect tree.reparent("crate", each("track", "wagon"), time(12)) fails Waiting(
    waiting_for("cart", "track", 10)
  )
}

test "a waiting link that carries both nodes doesn't stop a reparenting" {
  var tree = railway()
  tree.fix("crate", "cart", Shift { meters: 1 })
  tree.fix("shelf", "cart", Shift { meters: 3 })
  tree.reparent("crate", "shelf", time(12))
  expect meters(tree, "crate", "shelf", time(12)) == -2
}

test "a cycle is reported before a waiting link" {
  var tree = railway()
  smooth(edit tree, "arm", "cart", 0, 2)
  smooth(edit tree, "arm", "cart", 10, 12)
  link = Link { child: "cart", parent: "arm" }
  expect tree.reparent("cart", "arm", time(14)) fails Cycle { link, at: time(14) }
}

test "so are a cycle at a later moment, and a stale link" {
  var tree = railway()
  tree.fix("crate", "track", Shift { meters: 50 })
  tree.fix("shelf", "cart", Shift { meters: 3 })
  tree.fix("shelf", "crate", Shift { meters: 3 }, time(30))
  link = Link { child: "crate", parent: "shelf" }
  expect tree.reparent("crate", "shelf", time(12)) fails Cycle { link, at: time(30) }

  tree.record("box", "track", Shift { meters: 5 }, time(0), 1s)
  stale = Link { child: "box", parent: "track" }
  expect tree.reparent("box", "cart", time(12)) fails :stale(stale, time(1))
}
