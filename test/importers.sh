#!/bin/sh
# Adds this package to a new project as README.md says, and releases a program there. The programs in
# this folder can't show that this works, since Stet checks a project's own code differently.
set -eu

package=$PWD
scratch=$(mktemp -d)
trap 'rm -rf "$scratch"' EXIT

# Releases and runs the program on standard input, in a project with the name that's given.
release() (
  stet new "$scratch/$1" tool empty </dev/null >/dev/null
  cd "$scratch/$1"
  cat >src/main.stet
  stet add "$package" local/leash >&2
  # A user's machine has none of our proofs in its cache.
  stet release --fresh >&2
  out/main
)

# Prints one of README.md's fenced blocks, counting from 1.
block() {
  awk -v wanted="$1" '/^```/ { fences++; next } fences == 2 * wanted - 1' README.md
}

block 1 | release readme >"$scratch/printed"
test "$(grep -c ' -> [0-5]: .* signs ' "$scratch/printed")" -eq 6

block 2 | release own_limits >"$scratch/printed"
block 3 | cmp - "$scratch/printed"

sed 's|^import leash|import local/leash|' test/importers/parcels.stet | release parcels >"$scratch/printed"
test "$(cat "$scratch/printed")" = "100 parcels delivered"
