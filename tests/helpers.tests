import frametree { Blender, Link, Span, Transform, Tree, Waiting }
import ./shift { Shift }

// A pose on a grid, which turns left by some quarter turns and then moves. It's exact, and its
// order of composition matters.
pub data Pose { x: Int = 0, y: Int = 0, turns: Int = 0 }

pub Pose is Transform {
  Blend = Nonsense

  fn identity() -> Pose { Pose {} }

  fn compose(self, inner: Pose) -> Pose {
    (x, y) = turned(inner.x, inner.y, @turns)
    Pose { x: @x + x, y: @y + y, turns: (@turns + inner.turns) % 4 }
  }

  fn inverse(self) -> Pose {
    turns = (4 - @turns) % 4
    (x, y) = turned(-@x, -@y, turns)
    Pose { x, y, turns }
  }
}

// This is nonsense on purpose. The laws have to hold whatever a blend returns, and a wrong
// argument shows in the result.
pub data Nonsense {}

pub Nonsense is Blender<Pose> {
  fn blend(earlier: Pose, later: Pose, elapsed: Duration, interval: Duration) -> Pose {
    earlier.compose(Pose { x: elapsed.micros(), y: interval.micros(), turns: 1 }).compose(later)
  }
}

fn turned(x: Int, y: Int, turns: Int) -> (Int, Int) {
  match turns {
    0 => (x, y)
    1 => (-y, x)
    2 => (-x, -y)
    else => (y, -x)
  }
}

pub fn time(seconds: Int) -> Moment { Moment.from_seconds(seconds) }

pub fn during(first: Int, last: Int) -> Span { Span { first: time(first), last: time(last) } }

// A robot that faces north at first, with a camera on a mast, and a cup on a table. The robot's
// base and arm are sampled, and the rest are fixed.
pub fn workshop() -> Tree<Pose> {
  var tree = Tree<Pose>.new()
  tree.fix("table", "room", Pose { x: 10, y: 5 })
  tree.fix("cup", "table", Pose { x: 1 })
  tree.record("base", "room", Pose { x: 2, turns: 1 }, time(10), 10s)
  tree.record("base", "room", Pose { x: 7, y: 5 }, time(20), 10s)
  tree.record("hand", "base", Pose { x: 3 }, time(12), 30s)
  tree.fix("camera", "base", Pose { y: 1, turns: 2 })
  tree
}

pub fn smooth(edit tree: Tree<Shift>, child: Str, parent: Str, meters: Int, seconds: Int) {
  tree.record(child, parent, Shift { meters }, time(seconds), 10s, is_smooth: true)
}

// A cart that goes smoothly from 0 m at 0 s to 80 m at 10 s.
pub fn railway() -> Tree<Shift> {
  var tree = Tree<Shift>.new()
  smooth(edit tree, "cart", "track", 0, 0)
  smooth(edit tree, "cart", "track", 80, 10)
  tree
}

pub const cart_link = Link { child: "cart", parent: "track" }

// The same cart, with a ferry at 100 m and a crate at 50 m, which are both fixed on the track.
pub fn harbor() -> Tree<Shift> {
  var tree = railway()
  tree.fix("ferry", "track", Shift { meters: 100 })
  tree.fix("crate", "track", Shift { meters: 50 })
  tree
}

pub fn meters(tree: Tree<Shift>, node: Str, relative_to: Str, at: Moment) -> Int {
  tree.lookup(node, relative_to, at).transform.meters
}

pub fn waiting_for(child: Str, parent: Str, seconds: Int) -> Waiting {
  Waiting { link: Link { child, parent }, newest: time(seconds) }
}
