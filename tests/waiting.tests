import ./helpers { meters, railway, smooth, time, waiting_for }
import ./shift { Shift }

test "a link starts waiting just after its newest sample" {
  tree = railway()
  expect tree.lookup("cart", "track", time(10)).waiting is none
  expect tree.lookup("cart", "track", time(10) + 1us).waiting == waiting_for("cart", "track", 10)
}

test "a link isn't waiting once its child has any newer entry, even one that it can't blend with" {
  var tree = railway()
  match each(0..3) {
    0 => tree.record("cart", "track", Shift { meters: 90 }, time(15), 10s)
    1 => tree.detach("cart", time(15))
    else => smooth(edit tree, "cart", "track", 90, 100)
  }

  found = tree.lookup("cart", "track", time(12))
  expect found.transform.meters == 80 and found.waiting is none
}

test "an answer names the link on its path whose newest sample is oldest" {
  var tree = railway()
  smooth(edit tree, "arm", "cart", 0, 2)
  smooth(edit tree, "arm", "cart", 10, 12)
  on_track = tree.lookup("arm", "track", time(14))
  expect on_track.transform.meters == 90 and on_track.waiting == waiting_for("cart", "track", 10)

  // The cart's own link is above the common ancestor.
  on_cart = tree.lookup("arm", "cart", time(11))
  expect on_cart.transform.meters == 9 and on_cart.waiting is none
}

test "the oldest is named from either side of the path" {
  var tree = railway()
  smooth(edit tree, "wagon", "track", 20, 9)
  (a, b) = each(("cart", "wagon"), ("wagon", "cart"))
  expect tree.lookup(a, b, time(12)).waiting == waiting_for("wagon", "track", 9)
  expect tree.lookup(a, b, time(9)).waiting is none
}

test "a tie between the two sides goes to the first node's" {
  var tree = railway()
  smooth(edit tree, "wagon", "track", 20, 10)
  cart = tree.lookup("cart", "wagon", time(12))
  expect cart.transform.meters == 60 and cart.waiting == waiting_for("cart", "track", 10)
  wagon = tree.lookup("wagon", "cart", time(12))
  expect wagon.transform.meters == -60 and wagon.waiting == waiting_for("wagon", "track", 10)
}

test "a tie on one side goes to the lower link" {
  var tree = railway()
  smooth(edit tree, "arm", "cart", 0, 10)
  (a, b) = each(("arm", "track"), ("track", "arm"))
  expect tree.lookup(a, b, time(12)).waiting == waiting_for("arm", "cart", 10)
}

test "a waiting link has a message" {
  expect "{waiting_for("a", "b", 1)}"
    == "the link from a to its parent b is waiting for a sample after 1970-01-01T00:00:01.000Z"
}
