import frametree { Cycle, Link, Span, Tree }
import ./helpers { Pose, railway, smooth, time }
import ./shift { Shift }

test "a node can't be its own parent" {
  var tree = Tree<Pose>.new()
  link = Link { child: "a", parent: "a" }
  expect tree.fix("a", "a", Pose {}, time(3)) fails Cycle { link, at: time(3) }
}

test "a node can't go under its descendant, even through a stale link" {
  var tree = Tree<Pose>.new()
  tree.record("b", "a", Pose {}, time(0), 1s)
  tree.fix("c", "b", Pose {})
  expect tree.fix("a", "c", Pose {}, time(50)) fails Cycle { .. }
  expect tree.parent("a", time(50)) is none
}

test "a late link is refused if it would close a cycle at a later moment" {
  var tree = Tree<Pose>.new()
  tree.fix("b", "world", Pose {})
  tree.fix("b", "a", Pose {}, time(20))
  tree.fix("b", "world", Pose {}, time(30))
  link = Link { child: "a", parent: "b" }
  expect tree.fix("a", "b", Pose {}, time(10)) fails Cycle { link, at: time(20) }
}

test "a cycle is found at the end of a long series of moves" {
  var tree = Tree<Pose>.new()
  tree.fix("saucer", "cup", Pose {})
  tree.fix("robot", "room", Pose {})
  for seconds in 0..1000 {
    tree.fix("tray", if seconds % 2 == 0 { "table" } else { "robot" }, Pose {}, time(seconds))
  }

  tree.fix("robot", "saucer", Pose {}, time(999))
  link = Link { child: "cup", parent: "tray" }
  expect tree.fix("cup", "tray", Pose {}, time(0)) fails Cycle { link, at: time(999) }
  tree.detach("cup", time(999))
  tree.fix("cup", "tray", Pose {}, time(0))
  expect tree.parent("cup", time(998)) == "tray"
}

test "two nodes can each be the other's parent at different times" {
  var tree = Tree<Pose>.new()
  tree.fix("b", "a", Pose {}, time(20))
  tree.fix("a", "world", Pose {}, time(20))
  tree.fix("a", "b", Pose {}, time(10))
  expect tree.parent("a", time(20) - 1us) == "b" and tree.parent("b", time(20)) == "a"
}

test "to swap two nodes at one moment, the old child has to move first" {
  var tree = Tree<Pose>.new()
  tree.fix("a", "b", Pose {})
  link = Link { child: "b", parent: "a" }
  expect tree.fix("b", "a", Pose {}, time(10)) fails Cycle { link, at: time(10) }
  tree.fix("a", "world", Pose {}, time(10))
  tree.fix("b", "a", Pose {}, time(10))
  expect tree.parent("b", time(10)) == "a"
}

test "a sample is refused for a later cycle until the entry that ends it has been recorded" {
  step = Shift { meters: 1 }
  var tree = Tree<Shift>.new()
  for (parent, seconds) in [("b", 0), ("table", 1), ("b", 4)] {
    tree.record("a", parent, step, time(seconds), 500ms)
  }

  tree.record("b", "table", step, time(0), 500ms)
  link = Link { child: "b", parent: "a" }
  expect tree.record("b", "a", step, time(2), 500ms) fails Cycle { link, at: time(4) }
  tree.record("b", "table", step, time(3), 500ms)
  tree.record("b", "a", step, time(2), 500ms)
  found = tree.lookup("b", "a", time(2))
  expect found.transform == step and found.span == Span { first: time(2), last: time(2) + 500ms }
}

test "a cycle's message names the link" {
  cycle = Cycle { link: Link { child: "a", parent: "b" }, at: time(1) }
  expect "{cycle}"
    == "the link from a to its parent b would make a cycle at 1970-01-01T00:00:01.000Z"
}

test "a smooth sample is refused for a cycle" {
  var tree = railway()
  link = Link { child: "track", parent: "cart" }
  expect smooth(edit tree, "track", "cart", 0, 4) fails Cycle { link, at: time(4) }
}

// The search for a cycle only takes its shortcuts once it has climbed a long way, which it never
// does in the model's small trees. So here each link leads to the far end of a long arm.

type Node = Int where 0 <= it <= 4
type Time = Int where 1 <= it <= 5

// A parent of none is a detach.
type Step = link(Node, Node?, Time) | withdraw(Node, Time) | forget(Time)

const arm_size = 70

// Each node's entries by time, and nothing of the arms.
type Model { entries: Map<(Int, Int), Node?> = Map(), horizon: Int = 0 }

fn Model.parent(self, node: Node, at: Int) -> Node? {
  for since in reverse 1..=at {
    if @entries.has((node, since)) { return @entries[(node, since)] }
  }

  none
}

// Returns the first time at which a node is its own ancestor.
fn Model.first_cycle(self, node: Node) -> Int? {
  for at in @horizon..=5 {
    var above = node
    for _ in 0..5 {
      above = @parent(above, at) else break
      if above == node { return at }
    }
  }

  none
}

fn hand(node: Node) -> Text { "{node}/{arm_size}" }

fn change(edit tree: Tree<Shift>, step: Step) {
  match step {
    :link(node, some(parent), at) => tree.fix("{node}/0", hand(parent), Shift.identity(), time(at))
    :link(node, none, at) => tree.detach("{node}/0", time(at))
    :withdraw(node, at) => tree.withdraw("{node}/0", time(at))
    :forget(at) => tree.forget_before(time(at))
  }
}

test "in a deep tree, a change is refused just if it would close a cycle" (steps: List<Step>) {
  var tree = Tree<Shift>.new(), model = Model {}
  for node in 0..=4 {
    for joint in 0..arm_size {
      tree.fix("{node}/{joint + 1}", "{node}/{joint}", Shift.identity())
    }
  }

  for step in steps {
    var next = copy model, child: Node = 0
    match step {
      :link(node, parent, at) => {
        next.entries[(node, at)] = parent
        child = node
      }
      :withdraw(node, at) => {
        if at <= model.horizon or next.entries.swap_remove((node, at)) is none { continue }
        child = node
      }
      :forget(at) => next.horizon = max(next.horizon, at)
    }

    if next.first_cycle(child) is some(first) and next.parent(child, first) is some(parent) {
      link = Link { child: "{child}/0", parent: hand(parent) }
      expect change(edit tree, step) fails Cycle { link, at: time(first) }
    } else {
      change(edit tree, step)
      model = next
    }
  }
}
