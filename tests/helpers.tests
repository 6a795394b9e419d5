import frametree { Transform, Tree }

// A pose on a grid, which turns left by some quarter turns and then moves. It's exact, and its
// order of composition matters.
pub data Pose { x: Int = 0, y: Int = 0, turns: Int = 0 }

pub Pose is Transform {
  fn identity() -> Pose { Pose {} }

  fn compose(self, inner: Pose) -> Pose {
    (x, y) = turned(inner.x, inner.y, @turns)
    Pose { x: @x + x, y: @y + y, turns: (@turns + inner.turns) % 4 }
  }

  fn inverse(self) -> Pose {
    turns = (4 - @turns) % 4
    (x, y) = turned(-@x, -@y, turns)
    Pose { x, y, turns }
  }
}

fn turned(x: Int, y: Int, turns: Int) -> (Int, Int) {
  match turns {
    0 => (x, y)
    1 => (-y, x)
    2 => (-x, -y)
    else => (y, -x)
  }
}

pub fn time(seconds: Int) -> Moment { Moment.from_seconds(seconds) }

// A robot that faces north at first, with a camera on a mast, and a cup on a table. The robot's
// base and arm are sampled, and the rest are fixed.
pub fn workshop() -> Tree<Pose> {
  var tree = Tree<Pose>.new()
  tree.fix("table", "room", Pose { x: 10, y: 5 })
  tree.fix("cup", "table", Pose { x: 1 })
  tree.record("base", "room", Pose { x: 2, turns: 1 }, time(10), 10s)
  tree.record("base", "room", Pose { x: 7, y: 5 }, time(20), 10s)
  tree.record("hand", "base", Pose { x: 3 }, time(12), 30s)
  tree.fix("camera", "base", Pose { y: 1, turns: 2 })
  tree
}
