import frametree { Link, LookupError, Span, Tree, earliest, latest }
import ./helpers { Pose, time, workshop }

test "a lookup works up the tree, down it and across it" {
  tree = workshop()
  expect tree.lookup("hand", "room", time(15)).transform == Pose { x: 2, y: 3, turns: 1 }
  expect tree.lookup("room", "hand", time(15)).transform == Pose { x: -3, y: 2, turns: 3 }
  expect tree.lookup("cup", "hand", time(15)).transform == Pose { x: 2, y: -9, turns: 3 }
}

test "a sample holds until the next one" {
  tree = workshop()
  expect tree.lookup("hand", "room", time(20) - 1us).transform == Pose { x: 2, y: 3, turns: 1 }
  expect tree.lookup("hand", "room", time(20)).transform == Pose { x: 10, y: 5 }
}

test "a node is related to itself at all times, even without data" {
  relation = workshop().lookup("hand", "hand", each(earliest, time(15), latest))
  expect relation.transform == Pose {} and relation.span == Span { first: earliest, last: latest }
}

test "the span is where every link on the path has data" {
  tree = workshop()
  expect tree.lookup("cup", "hand", time(15)).span == Span { first: time(12), last: time(30) }
  expect tree.lookup("cup", "room", time(15)).span == Span { first: earliest, last: latest }
}

test "the span stops where the path changes" {
  var tree = workshop()
  tree.fix("cup", "hand", Pose {}, time(25))
  expect tree.lookup("cup", "room", time(15)).span == Span { first: earliest, last: time(25) - 1us }
  expect tree.lookup("cup", "room", time(25)).span == Span { first: time(25), last: time(30) }
}

test "a link is fresh at exactly its greatest age, and is named once it's stale" {
  tree = workshop()
  link = Link { child: "base", parent: "room" }
  expect tree.lookup("hand", "cup", time(30)).span.last == time(30)
  expect tree.lookup("hand", "cup", time(30) + 1us) fails :stale(link, time(30))
  expect tree.lookup("cup", "hand", time(30) + 1us) fails :stale(link, time(30))
}

test "a stale link above the common ancestor doesn't matter" {
  relation = workshop().lookup("hand", "camera", time(40))
  expect relation.transform == Pose { x: -3, y: 1, turns: 2 }
  expect relation.span == Span { first: time(12), last: time(42) }
}

test "an unknown node is named" {
  tree = workshop()
  expect tree.lookup("saucer", each("room", "saucer"), time(15)) fails :unknown("saucer")
  expect tree.lookup("room", "saucer", time(15)) fails :unknown("saucer")
}

test "a refused link adds no node" {
  var tree = Tree<Pose>.new()
  expect tree.fix("a", "a", Pose {}) fails _
  expect tree.lookup("a", "a", time(0)) fails :unknown("a")
}

test "nodes in separate trees are reported with their roots" {
  var tree = workshop()
  tree.fix("moon", "earth", Pose {})
  expect tree.lookup("hand", "moon", time(15)) fails :disconnected("room", "earth")
}

test "each failure has a message" {
  link = Link { child: "a", parent: "b" }
  expect "{LookupError.unknown("a")}" == "there's no node called a"
  expect "{LookupError.stale(link, time(1))}"
    == "the link from a to its parent b is stale after 1970-01-01T00:00:01.000Z"
  expect "{LookupError.disconnected("a", "b")}"
    == "the nodes are in separate trees, whose roots are a and b"
}
