import frametree { Cycle, Link, NoEntry, Span, Tree, earliest, latest }
import ./helpers { cart_link, during, harbor, meters, railway, smooth, time, waiting_for }
import ./shift { Shift }

// The cart has a wild reading of 500 m at 5 s, between 0 m at 0 s and 80 m at 10 s.
fn wild_railway() -> Tree<Shift> {
  var tree = railway()
  smooth(edit tree, "cart", "track", 500, 5)
  tree
}

test "a withdrawn sample's neighbors blend with each other" {
  var tree = wild_railway()
  expect meters(tree, "cart", "track", time(4)) == 400
  tree.withdraw("cart", time(5))
  for (seconds, expected) in [(4, 32), (5, 40)] {
    found = tree.lookup("cart", "track", time(seconds))
    expect found.transform.meters == expected
    expect found.waiting is none and found.span == during(0, 20)
  }
}

test "without its newest sample, a link waits and goes stale from the one before" {
  var tree = wild_railway()
  tree.withdraw("cart", time(10))
  found = tree.lookup("cart", "track", time(7))
  expect found.transform.meters == 500 and found.span == during(0, 15)
  expect found.waiting == waiting_for("cart", "track", 5)
  expect tree.lookup("cart", "track", time(16)) fails :stale(cart_link, time(15))
}

test "a link is missing without its first sample, and a node with none left is a root" {
  var tree = wild_railway()
  tree.withdraw("cart", time(0))
  expect tree.lookup("cart", "track", time(2)) fails :missing(cart_link, time(5))
  for seconds in each([5, 10], [10, 5]) { tree.withdraw("cart", time(seconds)) }
  expect tree.lookup("cart", "track", time(7)) fails :disconnected("cart", "track")
}

test "a withdrawal can leave a stale gap, which splits the span" {
  var tree = wild_railway()
  for (place, seconds) in [(1, 0), (2, 2), (3, 4)] {
    tree.record("lamp", "track", Shift { meters: place }, time(seconds), 2s)
  }

  expect tree.lookup("lamp", "track", time(2)).span == during(0, 6)
  tree.withdraw("lamp", time(2))
  early = tree.lookup("lamp", "track", time(2))
  expect early.transform.meters == 1 and early.span == during(0, 2)
  link = Link { child: "lamp", parent: "track" }
  expect tree.lookup("lamp", "track", time(3)) fails :stale(link, time(2))
  late = tree.lookup("lamp", "track", time(4))
  expect late.transform.meters == 3 and late.span == during(4, 6)
}

test "a reparenting isn't revised, but it can be withdrawn, and so can a fixed link" {
  var tree = wild_railway()
  tree.fix("crate", "track", Shift { meters: 50 })
  tree.reparent("crate", "cart", time(5))
  tree.withdraw("cart", time(5))
  expect meters(tree, "crate", "cart", time(5)) == -450
  expect meters(tree, "crate", "track", time(5)) == -410

  tree.withdraw("crate", time(5))
  expect tree.parent("crate", time(10)) == "track"
  expect meters(tree, "crate", "track", time(10)) == 50

  tree.withdraw("crate", earliest)
  expect tree.lookup("crate", "track", time(10)) fails :disconnected("crate", "track")
}

test "the samples on either side of a withdrawn reparenting blend again" {
  var tree = harbor()
  tree.reparent("cart", "ferry", time(6))
  expect meters(tree, "cart", "track", time(5)) == 0
  tree.withdraw("cart", time(6))
  found = tree.lookup("cart", "track", time(5))
  expect found.transform.meters == 40 and found.waiting is none and found.span == during(0, 20)
}

test "a detach can be withdrawn, and a sample that was replaced doesn't come back" {
  var tree = wild_railway()
  tree.detach("cart", time(12))
  tree.withdraw("cart", time(12))
  found = tree.lookup("cart", "track", time(13))
  expect found.transform.meters == 80 and found.waiting == waiting_for("cart", "track", 10)

  smooth(edit tree, "cart", "track", 45, 5)
  tree.withdraw("cart", time(5))
  expect meters(tree, "cart", "track", time(5)) == 40
  expect tree.withdraw("cart", time(5)) fails NoEntry { node: "cart", at: time(5) }
}

test "a withdrawal needs a known node with an entry at that moment" {
  var tree = wild_railway()
  expect tree.withdraw("cart", time(4)) fails NoEntry { node: "cart", at: time(4) }
  expect tree.withdraw("track", time(0)) fails NoEntry { node: "track", at: time(0) }
  expect tree.withdraw("ghost", time(5)) fails :unknown("ghost")
  expect meters(tree, "cart", "track", time(4)) == 400
}

test "the failure for no entry has a message" {
  expect "{NoEntry { node: "cart", at: time(4) }}"
    == "cart has no entry at 1970-01-01T00:00:04.000Z"
}

test "nothing can be withdrawn at or before the moment that was given to forget_before" {
  var tree = wild_railway()
  tree.forget_before(time(5))
  expect tree.withdraw("cart", time(each(0, 4, 5))) fails :forgotten(time(5))
  expect tree.withdraw("ghost", time(5)) fails :forgotten(time(5))
  tree.withdraw("cart", time(10))
  expect meters(tree, "cart", "track", time(7)) == 500
}

test "a withdrawal just after what's forgotten falls back on the entry that was kept" {
  var tree = wild_railway()
  tree.forget_before(each(time(4), time(5) - 1us))
  tree.withdraw("cart", time(5))
  expect meters(tree, "cart", "track", time(5)) == 40
}

test "what's left after forgetting still blends across a withdrawn sample" {
  var tree = wild_railway()
  tree.forget_before(time(4))
  tree.withdraw("cart", time(5))
  expect meters(tree, "cart", "track", time(4)) == 32
}

test "forgetting what came before the first moment of all stops no withdrawal" {
  var tree = Tree<Shift>.new()
  for child in ["crate", "box"] { tree.fix(child, "track", Shift { meters: 50 }) }
  tree.forget_before(earliest)
  tree.withdraw("crate", earliest)
  expect tree.parent("crate", earliest) is none
  tree.forget_before(earliest + 1us)
  expect tree.withdraw("box", earliest) fails :forgotten(earliest + 1us)
}

test "an entry at the last moment of all can be withdrawn" {
  var tree = Tree<Shift>.new()
  tree.fix("crate", "track", Shift { meters: 50 })
  tree.detach("crate", latest)
  tree.withdraw("crate", latest)
  expect tree.lookup("crate", "track", latest).span == Span { first: earliest, last: latest }
}

// A cup leaves a tray at 5 s, and the tray is put on a saucer on the cup at 8 s.
fn upturned_tray(is_detached: Bool) -> Tree<Shift> {
  var tree = Tree<Shift>.new()
  tree.record("cup", "tray", Shift { meters: 1 }, time(0), 1s)
  tree.fix("saucer", "cup", Shift { meters: 2 })
  if is_detached { tree.detach("cup", time(5)) } else { smooth(edit tree, "cup", "table", 3, 5) }
  tree.fix("tray", "saucer", Shift { meters: 4 }, time(8))
  tree
}

test "a withdrawal is refused if the link before would close a cycle, even once it's stale" {
  var tree = upturned_tray(is_detached: each(false, true))
  link = Link { child: "cup", parent: "tray" }
  expect tree.withdraw("cup", time(5)) fails Cycle { link, at: time(8) }
  expect meters(tree, "tray", "cup", time(8)) == 6

  tree.withdraw("tray", time(8))
  tree.withdraw("cup", time(5))
  expect tree.parent("cup", time(8)) == "tray"
}

test "a link that ends before it would close a cycle doesn't stop a withdrawal" {
  var tree = upturned_tray(is_detached: each(false, true))
  tree.detach("cup", time(8))
  tree.withdraw("cup", time(5))
  expect tree.parent("cup", time(8) - 1us) == "tray"
}
