// The transform that most tests use, here and in test/scale.stet.
import frametree { Blender, Transform }

// Whole meters along a line.
pub data Shift { meters: Int }

pub Shift is Transform {
  Blend = Linear

  fn identity() -> Shift { Shift { meters: 0 } }
  fn compose(self, inner: Shift) -> Shift { Shift { meters: @meters + inner.meters } }
  fn inverse(self) -> Shift { Shift { meters: -@meters } }
}

// This rounds down.
pub data Linear {}

pub Linear is Blender<Shift> {
  fn blend(earlier: Shift, later: Shift, elapsed: Duration, interval: Duration) -> Shift {
    moved = ((later.meters - earlier.meters) * elapsed.micros()).floor_div(interval.micros())
    Shift { meters: earlier.meters + moved }
  }
}
