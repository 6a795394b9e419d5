import frametree { Link, LookupError, Span, Transform, Tree, earliest, latest }
import ./helpers { Pose, time, workshop }

test "a lookup works up the tree, down it and across it" {
  tree = workshop()
  expect tree.lookup("hand", "room", time(15)).transform == Pose { x: 2, y: 3, turns: 1 }
  expect tree.lookup("room", "hand", time(15)).transform == Pose { x: -3, y: 2, turns: 3 }
  expect tree.lookup("cup", "hand", time(15)).transform == Pose { x: 2, y: -9, turns: 3 }
}

test "a sample holds until the next one" {
  tree = workshop()
  expect tree.lookup("hand", "room", time(20) - 1us).transform == Pose { x: 2, y: 3, turns: 1 }
  expect tree.lookup("hand", "room", time(20)).transform == Pose { x: 10, y: 5 }
}

test "a node is related to itself at all times, even without data" {
  relation = workshop().lookup("hand", "hand", each(earliest, time(15), latest))
  expect relation.transform == Pose {} and relation.span == Span { first: earliest, last: latest }
}

test "the span is where every link on the path has data" {
  tree = workshop()
  expect tree.lookup("cup", "hand", time(15)).span == Span { first: time(12), last: time(30) }
  expect tree.lookup("cup", "room", time(15)).span == Span { first: earliest, last: latest }
}

test "the span stops where the path changes" {
  var tree = workshop()
  tree.fix("cup", "hand", Pose {}, time(25))
  expect tree.lookup("cup", "room", time(15)).span == Span { first: earliest, last: time(25) - 1us }
  expect tree.lookup("cup", "room", time(25)).span == Span { first: time(25), last: time(30) }
}

test "a link is fresh at exactly its greatest age, and is named once it's stale" {
  tree = workshop()
  link = Link { child: "base", parent: "room" }
  expect tree.lookup("hand", "cup", time(30)).span.last == time(30)
  expect tree.lookup("hand", "cup", time(30) + 1us) fails :stale(link, time(30))
  expect tree.lookup("cup", "hand", time(30) + 1us) fails :stale(link, time(30))
}

test "a stale link above the common ancestor doesn't matter" {
  relation = workshop().lookup("hand", "camera", time(40))
  expect relation.transform == Pose { x: -3, y: 1, turns: 2 }
  expect relation.span == Span { first: time(12), last: time(42) }
}

test "a link that has no data yet is named" {
  tree = workshop()
  link = Link { child: "hand", parent: "base" }
  expect tree.lookup("hand", "cup", time(12) - 1us) fails :missing(link, time(12))
  expect tree.lookup("cup", "hand", time(12) - 1us) fails :missing(link, time(12))
  expect tree.lookup("hand", "cup", time(0)) fails :missing(link, time(12))
}

test "a link that has no data yet isn't blamed if it's off the path" {
  var tree = workshop()
  tree.fix("room", "building", Pose {}, time(100))
  tree.fix("moon", "earth", Pose {})
  link = Link { child: "base", parent: "room" }
  expect tree.lookup("cup", "camera", time(5)) fails :missing(link, time(10))
  expect tree.lookup("camera", "moon", time(5)) fails :disconnected("base", "earth")
}

test "the search for a missing link ends when links from different times form a cycle" {
  var tree = workshop()
  tree.fix("b", "a", Pose {}, time(0))
  tree.fix("b", "room", Pose {}, time(5))
  tree.fix("a", "b", Pose {}, time(10))
  expect tree.lookup("b", "room", time(1)) fails :disconnected("a", "room")
}

test "of several links that have no data yet, the first one up from the first node is named" {
  var tree = workshop()
  tree.fix("fly", "cup", Pose {}, time(40))
  expect tree.lookup("fly", "hand", time(0)) fails :missing(
    Link { child: "fly", parent: "cup" },
    time(40),
  )
  expect tree.lookup("hand", "fly", time(0)) fails :missing(
    Link { child: "hand", parent: "base" },
    time(12),
  )
}

test "a missing link is named before a stale one" {
  var tree = workshop()
  tree.fix("fly", "cup", Pose {}, time(40))
  link = Link { child: "fly", parent: "cup" }
  expect tree.lookup("camera", "fly", time(35)) fails :missing(link, time(40))
}

test "if two trees' missing links into each other start together, the first node's is named" {
  var tree = Tree<Pose>.new()
  tree.fix("leaf", "b", Pose {})
  tree.detach("leaf", time(5))
  tree.fix("a", "leaf", Pose {}, time(10))
  tree.fix("b", "a", Pose {}, time(10))
  (above_a, above_b) = (Link { child: "a", parent: "leaf" }, Link { child: "b", parent: "a" })
  expect tree.lookup("a", "b", time(0)) fails :missing(above_a, time(10))
  expect tree.lookup("b", "a", time(0)) fails :missing(above_b, time(10))
}

test "turning a link around later doesn't change which link is missing before it starts" {
  var tree = Tree<Pose>.new()
  tree.fix("robot", "map", Pose {}, time(10))
  tree.detach("robot", time(1000))
  tree.fix("map", "robot", Pose {}, time(1000))
  link = Link { child: "robot", parent: "map" }
  expect tree.lookup("robot", "map", time(10)).span.first == time(10)
  expect tree.lookup("robot", "map", time(0)) fails :missing(link, time(10))
  expect tree.lookup("map", "robot", time(0)) fails :missing(link, time(10))
}

test "a node that's first known to be detached has no missing link" {
  var tree = workshop()
  tree.detach("base", time(5))
  expect tree.lookup("camera", "cup", each(time(0), time(5))) fails :disconnected("base", "room")
}

test "an unknown node is named" {
  tree = workshop()
  expect tree.lookup("saucer", each("room", "saucer"), time(15)) fails :unknown("saucer")
  expect tree.lookup("room", "saucer", time(15)) fails :unknown("saucer")
}

test "a refused link adds no node" {
  var tree = Tree<Pose>.new()
  expect tree.fix("a", "a", Pose {}) fails _
  expect tree.lookup("a", "a", time(0)) fails :unknown("a")
}

test "nodes in separate trees are reported with their roots" {
  var tree = workshop()
  tree.fix("moon", "earth", Pose {})
  expect tree.lookup("hand", "moon", time(15)) fails :disconnected("room", "earth")
}

test "each failure has a message" {
  link = Link { child: "a", parent: "b" }
  expect "{LookupError.unknown("a")}" == "there's no node called a"
  expect "{LookupError.missing(link, time(1))}"
    == "the link from a to its parent b has no data before 1970-01-01T00:00:01.000Z"
  expect "{LookupError.stale(link, time(1))}"
    == "the link from a to its parent b is stale after 1970-01-01T00:00:01.000Z"
  expect "{LookupError.forgotten(time(1))}"
    == "the data from before 1970-01-01T00:00:01.000Z has been forgotten"
  expect "{LookupError.disconnected("a", "b")}"
    == "the nodes are in separate trees, whose roots are a and b"
}

// Writes down how it was made, so that a test can see the order and the grouping.
data Formula { text: Text }

Formula is Transform {
  fn identity() -> Formula { Formula { text: "1" } }
  fn compose(self, inner: Formula) -> Formula { Formula { text: "({@text} {inner.text})" } }
  fn inverse(self) -> Formula { Formula { text: "~{@text}" } }
}

test "only the path's offsets are combined, from each node upward" {
  var tree = Tree<Formula>.new()
  for (child, parent) in [("a", "b"), ("b", "top"), ("c", "d"), ("d", "top"), ("top", "root")] {
    tree.fix(child, parent, Formula { text: child })
  }

  expect tree.lookup("a", "c", time(0)).transform.text == "(~(d (c 1)) (b (a 1)))"
  tree.reparent("a", "d", time(0))
  expect tree.lookup("a", "d", time(0)).transform.text == "(~1 ((~(d 1) (b (a 1))) 1))"
}
