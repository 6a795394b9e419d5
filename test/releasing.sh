#!/bin/sh
# Releases each of README.md's examples in a new program, and checks what it prints.
set -eu
. test/new_program.sh

for example in $(seq "$(grep -c '^```stet' "$package/README.md")"); do
  readme_block stet "$example" >src/main.stet
  readme_block text "$example" | release_and_expect
done
