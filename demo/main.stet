// A robot drives up to a table, picks up a cup and carries it away. Then its odometry goes quiet.
import frametree { Transform, Tree }

// A place on the floor, in meters, and a heading in radians.
data Pose { x: F64 = 0.0, y: F64 = 0.0, heading: F64 = 0.0 }

Pose is Transform {
  fn identity() -> Pose { Pose {} }

  fn compose(self, inner: Pose) -> Pose {
    (sin, cos) = (@heading.sin(), @heading.cos())
    Pose {
      x: @x + cos * inner.x - sin * inner.y,
      y: @y + sin * inner.x + cos * inner.y,
      heading: @heading + inner.heading,
    }
  }

  fn inverse(self) -> Pose {
    (sin, cos) = (@heading.sin(), @heading.cos())
    Pose { x: -cos * @x - sin * @y, y: sin * @x - cos * @y, heading: -@heading }
  }
}

fn report(tree: Tree<Pose>, node: Str, frame: Str, seconds: Int) {
  label = "{seconds}s: {node} in {frame}"
  relation = tree.lookup(node, frame, Moment.from_seconds(seconds)) catch error {
    Console.print("{label}: {error}")
    return
  }

  place = "({relation.transform.x.to_fixed(1)}, {relation.transform.y.to_fixed(1)})"
  until = relation.span.last
  lasting = if until == frametree.latest { "for good" } else { "until {until - Moment.epoch()}" }
  Console.print("{label} is at {place}, and the path has data {lasting}")
}

fn main() {
  var tree = Tree<Pose>.new()
  tree.fix("table", "room", Pose { x: 4.0, y: 1.0 })
  tree.fix("cup", "table", Pose { x: -0.5 })
  tree.fix("gripper", "robot", Pose { x: 0.5 })

  // The robot reports where it is once a second, starting at 1s.
  north = 90.0.to_radians()
  drive = [
    Pose { x: 1.0, y: 1.0 },
    Pose { x: 3.0, y: 1.0 },
    Pose { x: 3.0, y: 1.0, heading: north },
    Pose { x: 3.0, y: 4.0, heading: north },
  ]

  for index, pose in drive {
    tree.record("robot", "room", pose, Moment.from_seconds(index + 1), max_age: 1500ms)
  }

  tree.reparent("cup", "gripper", Moment.from_seconds(2))

  report(tree, "cup", "gripper", 0)
  for seconds in [1, 2, 3, 4, 6] { report(tree, "cup", "room", seconds) }
  report(tree, "cup", "robot", 6)
}
