// The proofs count the entries of the collections that they know of. This limits the real bytes, so
// it would also notice a new field that grows, or a table that keeps the room of what's removed.
import leash { Limits, Meter, Shuffler }
import random
import tasks

const count = 6_000_000
const limits = Limits { earlier: 1000, later: 4000 }

// Keeping even one byte for each item would go over this.
const memory_limit = 1 << 20

// Returns how many items came out. Some have no key, some have one that's in use all along, and
// some have one that's soon never used again.
fn run_stream() -> Int {
  var shuffler = Shuffler<Text, Text>.new(limits, 1), meter = Meter()
  for number in 0..count {
    key: Text? = match number % 4 {
      0 => none
      1 => "regular {number % 100}"
      else => "visitor {number / 8}"
    }

    if shuffler.push("item {number}", key) is some(released) { meter.record(released.from) }
  }

  while shuffler.pop() is some(released) { meter.record(released.from) }
  meter.items
}

// The same, for items with limits of their own. With the largest `later`, many leave long before
// their deadlines, which have to be forgotten with them.
fn run_with_own_limits(later: Int) -> Int {
  var shuffler = Shuffler<Int, Int>.new(Limits { ..limits, later }, 1), rng = random.new(2), out = 0
  for number in 0..count {
    key = if number % 2 == 0 { some(number / 8) } else { none }
    own_later = rng.below(if number % 3 == 0 { later } else { limits.later })
    if shuffler.push(number, key, rng.below(limits.earlier), own_later) is not none { out += 1 }
  }

  while shuffler.pop() is not none { out += 1 }
  out
}

// The same, for connections that are each closed by key. Half of them have limits that force other
// items out first, and the keys that are asked for in between are never pushed.
fn run_with_closes() -> Int {
  var shuffler = Shuffler<Int, Int>.new(limits, 1), out = 0
  for number in 0..count {
    key = if number % 2 == 0 { some(number / 8) } else { none }
    earlier = if number % 16 == 0 { some(500) } else { none }
    if shuffler.push(number, key, earlier) is not none { out += 1 }
    if shuffler.pop(key: -1 - number) is not none { panic("an unknown key released an item") }
    if number % 8 == 7 {
      while shuffler.pop(key: number / 8) is not none { out += 1 }
    }
  }

  while shuffler.pop() is not none { out += 1 }
  out
}

fn expect_all_out<E: Copy>(run: concurrent fn() -> Int fails E) {
  released = tasks.isolated(limits: tasks.Limits { memory: memory_limit }, () => run())
  if released != count { panic("{released} items came out, of {count}") }
}

fn main() {
  expect_all_out(() => run_stream())
  for later in [limits.later, Int.max_value()] { expect_all_out(() => run_with_own_limits(later)) }
  expect_all_out(() => run_with_closes())
}
