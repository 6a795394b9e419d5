// Reparenting a node at the moment of one of its own smooth samples.
import frametree { Span, Tree }
import ./helpers { Shift, meters, railway, smooth, time, waiting_for }

// The crate is loaded onto the cart at 4 s.
fn harbor() -> Tree<Shift> {
  var tree = railway()
  for (name, meters) in [("ferry", 100), ("quay", 200), ("crate", 50)] {
    tree.fix(name, "track", Shift { meters })
  }

  tree.reparent("crate", "cart", time(4))
  tree
}

fn after_handover() -> Tree<Shift> {
  var tree = harbor()
  tree.reparent("cart", "ferry", time(10))
  tree
}

test "the stretch before a reparenting still blends toward the sample that it replaced" {
  tree = after_handover()
  found = tree.lookup("cart", "track", time(9))
  expect found.transform.meters == 72 and found.waiting is none
  expect found.span == Span { first: time(0), last: time(10) - 1us }
  expect meters(tree, "cart", "ferry", time(10)) == -20
  for (seconds, expected) in [(4, 50), (9, 90), (12, 98)] {
    expect meters(tree, "crate", "track", time(seconds)) == expected
  }
}

test "that lasts through earlier samples, withdrawals, another reparenting and forgetting" {
  var tree = after_handover()
  smooth(edit tree, "cart", "track", 20, 5)
  expect meters(tree, "cart", "track", time(9)) == 68
  tree.withdraw("cart", time(5))
  expect meters(tree, "cart", "track", time(9)) == 72
  tree.reparent("cart", "quay", time(10))
  tree.forget_before(time(8))
  expect meters(tree, "cart", "quay", time(10)) == -120
  expect meters(tree, "cart", "track", time(9)) == 72
}

test "it blends by the usual rules, and not from a sample under the new parent" {
  var tree = after_handover()
  smooth(edit tree, "cart", "ferry", 20, 5)
  expect meters(tree, "cart", "ferry", time(9)) == 20
  tree.record("cart", "track", Shift { meters: 20 }, time(5), 5s - 1us, is_smooth: true)
  expect meters(tree, "cart", "track", time(9)) == 20
  tree.record("cart", "track", Shift { meters: 20 }, time(5), 10s)
  expect meters(tree, "cart", "track", time(9)) == 20
}

test "the reparenting itself is held, even under the same parent" {
  var tree = harbor()
  tree.reparent("cart", "track", time(10))
  expect tree.lookup("cart", "track", time(12)).waiting is none
  smooth(edit tree, "cart", "track", 90, 15)
  expect meters(tree, "cart", "track", time(9)) == 72
  expect meters(tree, "cart", "track", time(12)) == 80
}

test "withdrawing the reparenting leaves nothing at its moment" {
  var tree = after_handover()
  tree.withdraw("cart", time(10))
  found = tree.lookup("cart", "track", time(9))
  expect found.transform.meters == 0 and found.waiting == waiting_for("cart", "track", 0)
}

type Held = sample | fixed | detach

test "a held sample, a fixed link or a detach replaces the reparenting wholly" {
  var tree = after_handover()
  match each(Held.all) {
    :sample => tree.record("cart", "track", Shift { meters: 80 }, time(10), 10s)
    :fixed => tree.fix("cart", "track", Shift { meters: 80 }, time(10))
    :detach => tree.detach("cart", time(10))
  }

  found = tree.lookup("cart", "track", time(9))
  expect found.transform.meters == 0 and found.waiting is none
}

test "a smooth sample replaces the reparenting wholly too" {
  var tree = after_handover()
  smooth(edit tree, "cart", "track", 90, 10)
  expect meters(tree, "cart", "track", time(9)) == 81
}

test "a reparenting between two samples makes the stretch before it held" {
  var tree = harbor()
  tree.reparent("cart", "ferry", time(6))
  expect meters(tree, "cart", "track", time(5)) == 0
  expect meters(tree, "cart", "track", time(6)) == 48
}
