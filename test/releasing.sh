#!/bin/sh
# Adds the package to a new program and releases that, as a user would.
set -eu

package=$PWD
work=$(mktemp -d)
trap 'rm -rf "$work"' EXIT
stet new "$work/app" tool empty >/dev/null
cd "$work/app"

quietly() {
  "$@" >"$work/log" 2>&1 || { cat "$work/log"; exit 1; }
}

quietly stet add "$package" local/frametree

readme_block() {
  awk -v kind="$1" -v wanted="$2" '
    /^```/ { inside = $0 == "```" kind && ++seen == wanted; next }
    inside' "$package/README.md"
}

for example in $(seq "$(grep -c '^```stet' "$package/README.md")"); do
  readme_block stet "$example" >src/main.stet
  readme_block text "$example" >"$work/expected"
  quietly stet release
  out/main >"$work/printed"
  diff "$work/expected" "$work/printed"
done
