#!/bin/sh
# Adds this package to a new project as README.md says, and releases a program there. The programs in
# this folder can't show that this works, since Stet checks a project's own code differently.
set -eu

. test/importers/release.sh

# Prints one of README.md's fenced blocks, counting from 1.
block() {
  awk -v wanted="$1" '/^```/ { fences++; next } fences == 2 * wanted - 1' README.md
}

block 1 | release readme >"$scratch/printed"
block 2 | cmp - "$scratch/printed"

block 3 | release own_limits >"$scratch/printed"
block 4 | cmp - "$scratch/printed"

block 5 | release pop_by_key >"$scratch/printed"
block 6 | cmp - "$scratch/printed"
