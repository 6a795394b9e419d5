#!/bin/sh
# Adds the package to a new program, as a user would. That proves the package again without
# proofs/found/, so run this after changing a claim or a loop. Start it from the project's top.
set -eu

package=$PWD
work=$(mktemp -d)
trap 'rm -rf "$work"' EXIT
stet new "$work/app" tool empty >/dev/null
cd "$work/app"

# Nothing is reported as able to panic or to run forever.
stet add "$package" local/frametree >"$work/added" 2>&1 || { cat "$work/added"; exit 1; }
if grep -E 'panic|unproved|not terminate' "$work/added"; then exit 1; fi

# Each of the README's examples prints what the README says.
readme_block() {
  awk -v kind="$1" -v wanted="$2" '
    /^```/ { inside = $0 == "```" kind && ++seen == wanted; next }
    inside' "$package/README.md"
}

for example in 1 2 3; do
  readme_block stet $example >src/main.stet
  readme_block text $example >"$work/expected"
  stet run src/main.stet | diff "$work/expected" -
done

# The package's claims can be proved and used for the second example's own type, which blends and
# can overflow.
readme_block stet 2 >src/main.stet
cat >>src/main.stet <<'STET'

pub fn load(edit tree: Tree<Shift>, at: Moment) {
  claim if succeeds
      and (old tree).lookup("crate", "track", at) returns was
      and tree.lookup("crate", "track", at) returns now {
    now.transform == was.transform
  }

  spec before = tree
  tree.reparent("crate", "cart", at, 1s)
  proof frametree.reparenting_keeps_sums(
    before, tree, "crate", "cart", at, 1s, "crate", "track", shift => shift.meters,
  )
}
STET
stet prove --thorough
