#!/bin/sh
# Proves a claim in a new program that has added the package. That proves the package again without
# proofs/found/, so run this after changing a claim or a loop. Start it from the project's top.
set -eu

package=$PWD
work=$(mktemp -d)
trap 'rm -rf "$work"' EXIT
stet new "$work/app" tool empty >/dev/null
cd "$work/app"

# Nothing is reported as able to run forever.
stet add "$package" local/frametree >"$work/added" 2>&1 || { cat "$work/added"; exit 1; }
if grep 'not terminate' "$work/added"; then exit 1; fi

# The package's claims can be proved and used for the second example's own type, which blends and
# can overflow.
awk '/^```/ { inside = $0 == "```stet" && ++seen == 2; next } inside' "$package/README.md" \
  >src/main.stet
cat >>src/main.stet <<'STET'

pub fn load(edit tree: Tree<Shift>, at: Moment) {
  claim if succeeds
      and (old tree).lookup("crate", "track", at) returns was
      and tree.lookup("crate", "track", at) returns now {
    now.transform == was.transform
  }

  spec before = tree
  tree.reparent("crate", "cart", at, 1s)
  proof frametree.reparenting_keeps_sums(
    before, tree, "crate", "cart", at, 1s, "crate", "track", shift => shift.meters,
  )
}
STET
stet prove --thorough
