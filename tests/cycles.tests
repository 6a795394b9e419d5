// The search for a cycle only takes its shortcuts once it has climbed a long way, which it never
// does in the model's small trees. So here each link leads to the far end of a long arm.
import frametree { Cycle, Link, Tree, earliest }
import ./helpers { Shift, time }

type Node = Int where 0 <= it <= 4
type Time = Int where 1 <= it <= 5

// A parent of none is a detach.
type Step = link(Node, Node?, Time) | withdraw(Node, Time) | forget(Time)

const arm_size = 70

// Each node's entries by time, and nothing of the arms.
type Model { entries: Map<(Int, Int), Node?> = Map(), horizon: Int = 0 }

fn Model.parent(self, node: Node, at: Int) -> Node? {
  for since in reverse 1..=at {
    if @entries.has((node, since)) { return @entries[(node, since)] }
  }

  none
}

// Returns the first time at which a node is its own ancestor.
fn Model.first_cycle(self, node: Node) -> Int? {
  for at in @horizon..=5 {
    var above = node
    for _ in 0..5 {
      above = @parent(above, at) else break
      if above == node { return at }
    }
  }

  none
}

fn hand(node: Node) -> Text { "{node}/{arm_size}" }

fn change(edit tree: Tree<Shift>, step: Step) {
  match step {
    :link(node, some(parent), at) => tree.fix("{node}/0", hand(parent), Shift.identity(), time(at))
    :link(node, none, at) => tree.detach("{node}/0", time(at))
    :withdraw(node, at) => tree.withdraw("{node}/0", time(at))
    :forget(at) => tree.forget_before(time(at))
  }
}

test "in a deep tree, a change is refused just if it would close a cycle" (steps: List<Step>) {
  var tree = Tree<Shift>.new(), model = Model {}
  for node in 0..=4 {
    for joint in 0..arm_size {
      tree.fix("{node}/{joint + 1}", "{node}/{joint}", Shift.identity())
    }
  }

  for step in steps {
    var next = copy model, child: Node = 0
    match step {
      :link(node, parent, at) => {
        next.entries[(node, at)] = parent
        child = node
      }
      :withdraw(node, at) => {
        if at <= model.horizon or next.entries.swap_remove((node, at)) is none { continue }
        child = node
      }
      :forget(at) => next.horizon = max(next.horizon, at)
    }

    if next.first_cycle(child) is some(first) and next.parent(child, first) is some(parent) {
      link = Link { child: "{child}/0", parent: hand(parent) }
      expect change(edit tree, step) fails Cycle { link, at: time(first) }
    } else {
      change(edit tree, step)
      model = next
    }
  }
}
