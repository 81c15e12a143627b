#!/bin/sh
# A program that pops by an optional key must not compile, since the key may be missing. The ways of
# writing one that do compile are in test/missing_key.tests.
set -eu

# Closes a connection by the key that's given, and prints how many items are left, or the errors.
close_by() {
  cat >tmp/missing_key.stet <<PROGRAM
import leash { Limits, Shuffler }

fn main() {
  var shuffler = Shuffler<Int>.new(Limits { earlier: 1000, later: 4000 }, 7)
  keys = Map.of_pairs(List.filled_by(10, id => (id, "connection {id}")))
  for number in 0..1000 { _ = shuffler.push(number, keys[number % 10]) }
  while shuffler.pop(key: $1) is not none {}
  Console.print("{shuffler.held()} items are still held")
}
PROGRAM
  stet run tmp/missing_key.stet 2>&1 || true
}

status=0

expect() {
  printed=$(close_by "$1")
  case $printed in
    *"$2"*) ;;
    *) echo "popping by $1 gave: $printed" >&2; status=1 ;;
  esac
}

mkdir -p tmp
expect 'keys[9]' '900 items are still held'
for key in \
  'keys.get(10)' \
  'keys.values().first_where(key => key == "other")' \
  'keys.get(10).map(key => key + "!")' \
  '"other".strip_prefix("key ")' \
  'Map<Int, Text?>.of_pairs([(10, none)]).get(10)'
do
  expect "$key" 'type-mismatch: Expected `Text?'
done

exit $status
