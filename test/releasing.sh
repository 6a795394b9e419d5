#!/bin/sh
# Adds the package to a new program and releases that, as a user would.
set -eu

package=$PWD
work=$(mktemp -d)
trap 'rm -rf "$work"' EXIT
stet new "$work/app" tool empty >/dev/null
cd "$work/app"

quietly() {
  "$@" >"$work/log" 2>&1 || { cat "$work/log"; exit 1; }
}

quietly stet add "$package" local/frametree

# Releases src/main.stet, and compares what it prints with standard input.
release_prints() {
  cat >"$work/expected"
  quietly stet release
  out/main >"$work/printed"
  diff "$work/expected" "$work/printed"
}

readme_block() {
  awk -v kind="$1" -v wanted="$2" '
    /^```/ { inside = $0 == "```" kind && ++seen == wanted; next }
    inside' "$package/README.md"
}

for example in $(seq "$(grep -c '^```stet' "$package/README.md")"); do
  readme_block stet "$example" >src/main.stet
  readme_block text "$example" | release_prints
done

# A release checks the package again for each type of transform and each call that a program uses.
# So this one makes every call, with transforms of several kinds.
cat >src/main.stet <<'STET'
import local/frametree { Blender, Transform, Tree }

// This has floats, and a blend.
data Place { x: F64 }

Place is Transform {
  Blend = Linear

  fn identity() -> Place { Place { x: 0.0 } }
  fn compose(self, inner: Place) -> Place { Place { x: @x + inner.x } }
  fn inverse(self) -> Place { Place { x: -@x } }
}

data Linear {}

Linear is Blender<Place> {
  fn blend(earlier: Place, later: Place, elapsed: Duration, interval: Duration) -> Place {
    share = elapsed.float_seconds() / interval.float_seconds()
    Place { x: earlier.x + (later.x - earlier.x) * share }
  }
}

// This owns memory.
data Route { turns: List<Int> }

Route is Transform {
  fn identity() -> Route { Route { turns: [] } }
  fn compose(self, inner: Route) -> Route { Route { turns: @turns + inner.turns } }
  fn inverse(self) -> Route { Route { turns: @turns.reversed().map(turn => -turn) } }
}

// This is a variant, and may panic.
type Scale = same | times(Int)

Scale is Transform {
  fn identity() -> Scale { :same }

  fn compose(self, inner: Scale) -> Scale {
    :times(outer) = self else return inner
    if inner is :times(factor) { :times(outer * factor) } else { self }
  }

  fn inverse(self) -> Scale {
    if self is :times(factor) and factor.abs() != 1 { panic("this scale has no inverse") }
    self
  }
}

fn after_every_call<T: Transform>(offset: T) -> T {
  start = Moment.epoch()
  var tree = Tree<T>.new()
  tree.fix("ferry", "track", T.identity())
  tree.record("cart", "track", T.identity(), start, max_age: 10s, is_smooth: true)
  tree.record("cart", "track", offset, start + 10s, max_age: 10s, is_smooth: true)
  tree.reparent("cart", "ferry", start + 10s)
  tree.detach("cart", start + 11s)
  tree.withdraw("cart", start + 11s)
  tree.forget_before(start + 5s)
  tree.lookup("cart", tree.parent("cart", start + 12s) else "nowhere", start + 12s).transform
}

fn main() {
  Console.print("{after_every_call(Place { x: 1.5 }).x}")
  Console.print("{after_every_call(Route { turns: [1, 2] }).turns.size}")
  Console.print("{after_every_call(Scale.times(3)) == :times(3)}")
}
STET
printf '%s\n' 1.5 2 true | release_prints
