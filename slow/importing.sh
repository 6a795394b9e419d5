#!/bin/sh
# Proves a claim and makes a release in a new program that has added the package. That proves the
# package again without proofs/found/, so run this after changing a claim or a loop. Start it from
# the project's top.
set -eu
. test/new_program.sh

# Nothing is reported as able to run forever.
if grep 'not terminate' "$work/added"; then exit 1; fi

# The package's claims can be proved and used for the second example's own type, which blends and
# can overflow.
readme_block stet 2 >src/main.stet
cat >>src/main.stet <<'STET'

pub fn load(edit tree: Tree<Shift>, at: Moment) {
  claim if succeeds
      and (old tree).lookup("crate", "track", at) returns was
      and tree.lookup("crate", "track", at) returns now {
    now.transform == was.transform
  }

  spec before = tree
  tree.reparent("crate", "cart", at, 1s)
  proof frametree.reparenting_keeps_sums(
    before, tree, "crate", "cart", at, 1s, "crate", "track", shift => shift.meters,
  )
}
STET
stet prove --thorough

# A release checks the package again for each type of transform and each call that a program uses.
# So this one makes every call, with transforms of several kinds.
cat >src/main.stet <<'STET'
import local/frametree { Blender, Transform, Tree }

// This has floats, and a blend.
data Place { x: F64 }

Place is Transform {
  Blend = Linear

  fn identity() -> Place { Place { x: 0.0 } }
  fn compose(self, inner: Place) -> Place { Place { x: @x + inner.x } }
  fn inverse(self) -> Place { Place { x: -@x } }
}

data Linear {}

Linear is Blender<Place> {
  fn blend(earlier: Place, later: Place, elapsed: Duration, interval: Duration) -> Place {
    share = elapsed.float_seconds() / interval.float_seconds()
    Place { x: earlier.x + (later.x - earlier.x) * share }
  }
}

// This owns memory.
data Route { turns: List<Int> }

Route is Transform {
  fn identity() -> Route { Route { turns: [] } }
  fn compose(self, inner: Route) -> Route { Route { turns: @turns + inner.turns } }
  fn inverse(self) -> Route { Route { turns: @turns.reversed().map(turn => -turn) } }
}

// This is a variant, and may panic.
type Scale = same | times(Int)

Scale is Transform {
  fn identity() -> Scale { :same }

  fn compose(self, inner: Scale) -> Scale {
    :times(outer) = self else return inner
    if inner is :times(factor) { :times(outer * factor) } else { self }
  }

  fn inverse(self) -> Scale {
    if self is :times(factor) and factor.abs() != 1 { panic("this scale has no inverse") }
    self
  }
}

fn after_every_call<T: Transform>(offset: T) -> T {
  start = Moment.epoch()
  var tree = Tree<T>.new()
  tree.fix("ferry", "track", T.identity())
  tree.record("cart", "track", T.identity(), start, max_age: 10s, is_smooth: true)
  tree.record("cart", "track", offset, start + 10s, max_age: 10s, is_smooth: true)
  tree.reparent("cart", "ferry", start + 10s)
  tree.detach("cart", start + 11s)
  tree.withdraw("cart", start + 11s)
  tree.forget_before(start + 5s)
  tree.lookup("cart", tree.parent("cart", start + 12s) else "nowhere", start + 12s).transform
}

fn main() {
  Console.print("{after_every_call(Place { x: 1.5 }).x}")
  Console.print("{after_every_call(Route { turns: [1, 2] }).turns.size}")
  Console.print("{after_every_call(Scale.times(3)) == :times(3)}")
}
STET
printf '%s\n' 1.5 2 true | release_and_expect
