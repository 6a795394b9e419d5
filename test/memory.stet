// Checks that forgetting gives memory back, by the peak of the whole process.
import frametree { Transform, Tree }
import unix

// This is as large as a position and a quaternion.
data Pose { parts: [F64; 7] = [0.0; 7] }

Pose is Transform {
  fn identity() -> Pose { Pose {} }
  fn inverse(self) -> Pose { Pose { parts: [-@parts[0]; 7] } }
  fn compose(self, inner: Pose) -> Pose { Pose { parts: [@parts[0] + inner.parts[0]; 7] } }
}

const one_meter = Pose { parts: [1.0; 7] }

data WrongAnswer { check: Text }

fn check(name: Str, is_right: Bool) {
  if not is_right { fail WrongAnswer { check: name } }
}

fn check_memory(name: Str) {
  :ok(_, _, peak) = Process.resource_usage() else fail WrongAnswer { check: "reading the peak" }
  check("{name}, in under 50 MB", peak < 50_000_000)
}

// Each part has its own name, and is sampled for 10 s.
fn belt(parts: Int) {
  var tree = Tree<Pose>.new(), now = Moment.epoch()
  for part in 0..parts {
    name = "part {part}"
    for step in 0..10_000 {
      tree.record(name, "belt", one_meter, now, 1ms)
      if step % 1000 == 0 { tree.forget_before(now - 10s) }
      now += 1ms
    }

    tree.detach(name, now)
    check_memory("a belt")
  }

  last = tree.lookup("part {parts - 1}", "belt", now - 1ms)
  check("the last part", last.transform.parts[0] == 1.0)
  _ = tree.lookup("part 0", "belt", now - 1ms) catch :disconnected(_, _) { return }
  fail WrongAnswer { check: "the first part" }
}

fn main() { belt(1000) }
