// Checks that forgetting gives memory back, by the peak of the whole process.
import frametree { Transform, Tree }
import unix
import ./checks { WrongAnswer, check }

// This is as large as a position and a quaternion.
data Pose { parts: [F64; 7] = [0.0; 7] }

Pose is Transform {
  fn identity() -> Pose { Pose {} }
  fn inverse(self) -> Pose { Pose { parts: [-@parts[0]; 7] } }
  fn compose(self, inner: Pose) -> Pose { Pose { parts: [@parts[0] + inner.parts[0]; 7] } }
}

const one_meter = Pose { parts: [1.0; 7] }

fn peak_bytes() -> Int {
  :ok(_, _, peak) = Process.resource_usage() else fail WrongAnswer { check: "reading the peak" }
  peak
}

// How a round's entries differ, since each way fills other parts of a tree.
type Filling = steady | gaps | reparentings | two_parents | many_parents | many_children

// How they go. Withdrawn entries are gone before the tree is told to forget.
type Emptying = forgotten_at_once | forgotten_gradually | withdrawn

fn link_for(filling: Filling, round: Int, step: Int) -> (Text, Text) {
  match filling {
    :steady | :gaps | :reparentings => ("part {round}", "belt")
    :two_parents => ("part {round}", "station {step % 2}")
    :many_parents => ("part {round}", "station {step}")
    :many_children => ("part {step}", "station {round}")
  }
}

// Adds a million entries in rounds, and leaves at most one for each of two thousand names.
fn fill_and_empty(filling: Filling, emptying: Emptying) {
  size = 1000
  var tree = Tree<Pose>.new()
  for round in 0..size {
    start = Moment.from_seconds(2 * round)
    for step in 0..size {
      (child, parent) = link_for(filling, round, step)
      at = start + step * 1ms
      tree.record(child, parent, one_meter, at, if filling is :gaps { 0s } else { 1s }, true)
      if filling is :reparentings { tree.reparent(child, parent, at) }
    }

    match emptying {
      :forgotten_at_once => {}
      :forgotten_gradually => for step in 0..size by 100 { tree.forget_before(start + step * 1ms) }
      :withdrawn => for step in reverse 0..size {
        tree.withdraw(link_for(filling, round, step).0, start + step * 1ms)
      }
    }

    tree.forget_before(start + 1s)
  }
}

// Each part has its own name, and is sampled for 10 s.
fn belt(parts: Int) {
  var tree = Tree<Pose>.new(), now = Moment.epoch()
  for part in 0..parts {
    name = "part {part}"
    for step in 0..10_000 {
      tree.record(name, "belt", one_meter, now, 1ms)
      if step % 1000 == 0 { tree.forget_before(now - 10s) }
      now += 1ms
    }

    tree.detach(name, now)
    check("a belt, in under 50 MB", peak_bytes() < 50_000_000)
  }

  last = tree.lookup("part {parts - 1}", "belt", now - 1ms)
  check("the last part", last.transform.parts[0] == 1.0)
  _ = tree.lookup("part 0", "belt", now - 1ms) catch :disconnected(_, _) { return }
  fail WrongAnswer { check: "the first part" }
}

fn main() {
  // Keeping even 8 bytes for each entry that has gone would go over this limit.
  limit = peak_bytes() + 8_000_000
  for filling in Filling.all {
    for emptying in Emptying.all {
      fill_and_empty(filling, emptying)
      check("{filling}, {emptying}, in {peak_bytes()} bytes", peak_bytes() < limit)
    }
  }

  belt(1000)
}
