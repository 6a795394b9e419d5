// A robot turns on the spot at one radian a second, and reports its heading ten times a second. Its
// camera takes pictures in between, and needs to know which way each one faced.
import frametree { Blender, Transform, Tree }
import math { tau }

data Turn { radians: F64 }

Turn is Transform {
  Blend = ShorterWay

  fn identity() -> Turn { Turn { radians: 0.0 } }
  fn compose(self, inner: Turn) -> Turn { Turn { radians: @radians + inner.radians } }
  fn inverse(self) -> Turn { Turn { radians: -@radians } }
}

// Headings wrap around, so a plain average of two would sometimes face backward.
data ShorterWay {}

ShorterWay is Blender<Turn> {
  fn blend(earlier: Turn, later: Turn, elapsed: Duration, interval: Duration) -> Turn {
    change = later.radians - earlier.radians
    shorter = change - tau * (change / tau).round()
    fraction = elapsed.float_seconds() / interval.float_seconds()
    Turn { radians: earlier.radians + shorter * fraction }
  }
}

fn report_heading(edit tree: Tree<Turn>, ms: Int, radians: F64) {
  tree.record("robot", "room", Turn { radians }, Moment.from_ms(ms), 250ms, is_smooth: true)
}

// Prints the headings of the pictures whose answers are settled, and keeps the rest for later.
fn place_pictures(tree: Tree<Turn>, edit pictures: List<Moment>) {
  var unsettled = List<Moment>()
  for taken in pictures {
    answer = tree.lookup("camera", "room", taken)
    label = "{taken - Moment.epoch()}: {answer.transform.radians.to_fixed(2)} rad"
    if answer.waiting is some(waiting) {
      Console.print("{label} so far, but {waiting}")
      unsettled.push(taken)
    } else {
      Console.print(label)
    }
  }

  pictures = unsettled
}

fn main() {
  var tree = Tree<Turn>.new()
  tree.fix("camera", "robot", Turn { radians: 0.0 })
  report_heading(edit tree, 0, 3.0)
  report_heading(edit tree, 100, 3.1)

  var pictures: List<Moment> = [Moment.from_ms(50), Moment.from_ms(130)]
  place_pictures(tree, edit pictures)

  // The heading wraps around here.
  report_heading(edit tree, 200, 3.2 - tau)
  place_pictures(tree, edit pictures)
}
