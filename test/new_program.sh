# Makes a new program that has added the package, as a user would, and goes to its folder. A script
# sources this from the project's top. It has no #! line, so `stet test` doesn't run it by itself.

package=$PWD
work=$(mktemp -d)
trap 'rm -rf "$work"' EXIT

# Runs a command, and only shows what it printed if it fails. That's kept in $work/log.
quietly() {
  "$@" >"$work/log" 2>&1 || { cat "$work/log"; exit 1; }
}

# Prints one of README.md's blocks of a kind, counting from 1, as in `readme_block stet 2`.
readme_block() {
  awk -v kind="$1" -v wanted="$2" '
    /^```/ { inside = $0 == "```" kind && ++seen == wanted; next }
    inside' "$package/README.md"
}

# Releases the program, and checks that it prints just what's on standard input.
release_and_expect() {
  cat >"$work/expected"
  quietly stet release
  out/main >"$work/printed"
  diff "$work/expected" "$work/printed"
}

quietly stet new "$work/app" tool empty
cd "$work/app"
quietly stet add "$package" local/frametree
cp "$work/log" "$work/added"
