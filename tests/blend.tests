import frametree { Blender, Span, Transform, Tree, earliest, latest, never_stale }
import ./helpers { cart_link, meters, railway, smooth, time, waiting_for }
import ./shift { Shift }

test "a link blends between smooth samples, whichever came first, and holds after the last" {
  var tree = Tree<Shift>.new()
  for seconds in each([0, 10], [10, 0]) { smooth(edit tree, "cart", "track", 8 * seconds, seconds) }
  for (seconds, expected) in [(0, 0), (4, 32), (10, 80), (12, 80)] {
    found = tree.lookup("cart", "track", time(seconds))
    expect found.transform.meters == expected
    expect found.span == Span { first: time(0), last: time(20) }
    expect found.waiting == if seconds == 12 { waiting_for("cart", "track", 10) } else { none }
  }

  expect tree.lookup("cart", "track", time(21)) fails :stale(cart_link, time(20))
  expect tree.lookup("cart", "track", time(-1)) fails :missing(cart_link, time(0))
}

test "a new sample is blended with the one before it, which forgetting keeps" {
  var tree = railway()
  smooth(edit tree, "cart", "track", 90, 15)
  expect meters(tree, "cart", "track", time(12)) == 84
  expect tree.lookup("cart", "track", time(12)).waiting is none
  expect meters(tree, "cart", "track", time(4)) == 32
  tree.forget_before(time(12))
  expect meters(tree, "cart", "track", time(12)) == 84
}

type Change = first_held | second_held | second_under_siding | detached | first_too_old

test "a link holds unless its neighbors are smooth, under one parent and close enough" {
  var tree = railway()
  match each(Change.all) {
    :first_held => tree.record("cart", "track", Shift { meters: 0 }, time(0), 10s)
    :second_held => tree.record("cart", "track", Shift { meters: 80 }, time(10), 10s)
    :second_under_siding => {
      tree.fix("siding", "track", Shift { meters: 0 })
      smooth(edit tree, "cart", "siding", 80, 10)
    }
    :detached => tree.detach("cart", time(6))
    :first_too_old => {
      tree.record("cart", "track", Shift { meters: 0 }, time(0), 9s, is_smooth: true)
      expect tree.lookup("cart", "track", time(9) + 500ms) fails :stale(cart_link, time(9))
    }
  }

  found = tree.lookup("cart", "track", time(4))
  expect found.transform.meters == 0 and found.waiting is none
}

test "samples a microsecond too far apart don't blend, though the span is unbroken" {
  var tree = railway()
  tree.record("cart", "track", Shift { meters: 0 }, time(0), 10s - 1us, is_smooth: true)
  found = tree.lookup("cart", "track", time(4))
  expect found.transform.meters == 0 and found.span == Span { first: time(0), last: time(20) }
}

test "a fixed link is held, from either side" {
  var tree = railway()
  tree.fix("cart", "track", Shift { meters: 40 }, time(5))
  expect meters(tree, "cart", "track", time(4)) == 0
  expect meters(tree, "cart", "track", time(9)) == 40
}

test "each link blends and rounds on its own, from child to parent" {
  var tree = railway()
  smooth(edit tree, "arm", "cart", 0, 2)
  smooth(edit tree, "arm", "cart", 10, 12)
  expect meters(tree, "arm", "track", time(5)) == 43
  expect meters(tree, "arm", "track", time(2) + 700ms) == 21
  expect meters(tree, "track", "arm", time(2) + 700ms) == -21
}

// Shows the durations that its blend was given.
data Timing { elapsed: Duration = 0s, interval: Duration = 0s }

Timing is Transform {
  Blend = Stopwatch

  fn identity() -> Timing { Timing {} }
  fn inverse(self) -> Timing { self }

  fn compose(self, inner: Timing) -> Timing {
    Timing { elapsed: @elapsed + inner.elapsed, interval: @interval + inner.interval }
  }
}

data Stopwatch {}

Stopwatch is Blender<Timing> {
  fn blend(_earlier: Timing, _later: Timing, elapsed: Duration, interval: Duration) -> Timing {
    Timing { elapsed, interval }
  }
}

test "a blend is given exact durations, even across all of time" {
  var tree = Tree<Timing>.new()
  for at in [earliest, latest] {
    tree.record("a", "b", Timing {}, at, never_stale, is_smooth: true)
  }

  expect tree.lookup("a", "b", each(earliest, latest)).transform == Timing {}
  expect tree.lookup("a", "b", latest - 1us).transform
    == Timing { elapsed: never_stale - 1us, interval: never_stale }
}

// Supplies no blend, but has a method of that name for its own use.
data Delay { ticks: Int }

fn Delay.blend(self, other: Delay) -> Delay { Delay { ticks: (@ticks + other.ticks) / 2 } }

Delay is Transform {
  fn identity() -> Delay { Delay { ticks: 0 } }
  fn compose(self, inner: Delay) -> Delay { Delay { ticks: @ticks + inner.ticks } }
  fn inverse(self) -> Delay { Delay { ticks: -@ticks } }
}

test "a type that supplies no blend holds the earlier offset" {
  (first, second) = (Delay { ticks: 2 }, Delay { ticks: 8 })
  var tree = Tree<Delay>.new()
  tree.record("clip", "film", first, time(0), 10s, is_smooth: true)
  tree.record("clip", "film", second, time(10), 10s, is_smooth: true)
  expect tree.lookup("clip", "film", time(5)).transform == first
  expect tree.lookup("clip", "film", time(11)).waiting == waiting_for("clip", "film", 10)
  expect first.blend(second).ticks == 5
}
