#!/bin/sh
# A program that pops by a key that may be missing must not compile.
set -eu

mkdir -p tmp
cat >tmp/missing_key.stet <<'PROGRAM'
import leash { Limits, Shuffler }

fn main() {
  var shuffler = Shuffler<Int>.new(Limits { earlier: 1000, later: 4000 }, 7)
  keys = Map.of_pairs(List.filled_by(10, id => (id, "connection {id}")))
  for number in 0..1000 { _ = shuffler.push(number, keys[number % 10]) }
  while shuffler.pop(key: keys.get(10)) is not none {}
  Console.print("{shuffler.held()} items are still held")
}
PROGRAM

printed=$(stet run tmp/missing_key.stet 2>&1) || true
case $printed in
  *'type-mismatch: '*'but `keys.get(10)` is'*) ;;
  *) echo "popping by a failed lookup wasn't refused: $printed" >&2; exit 1 ;;
esac
