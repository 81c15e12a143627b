// Checks that a shuffler fits in the bytes that README.md gives for each held item.
import leash { Limits, Places, Shuffler }
import random
import tasks

const readme: [u8] = embed "../README.md"

// The number in front of some words in README.md.
fn figure_before(words: Str) -> Int {
  number = readme.cut_bytes(words).0.trim().cut_last(' ').1 else panic("README.md has no words")
  number.replace(",", "").to_int() else panic("README.md has no figure before \"{words}\"")
}

// Between them, these fill each of the schedule's collections, and `phased` fills them in turn.
type Pattern =
  | plain
  | urgent
  | pinned
  | held_back
  | drawn_evenly
  | batches
  | urgent_at_last
  | phased

// An item's own `earlier` and `later`.
fn own_limits(pattern: Pattern, from: Int, size: Int, edit rng: random.Rng) -> (Places?, Places?) {
  match pattern {
    :plain => (none, none)
    :urgent => (none, 0)
    :pinned => (0, 0)
    :held_back => (0, none)
    :drawn_evenly => (rng.below(size), rng.below(4 * size))
    :batches => (none, size - 1 - from % size)
    :urgent_at_last => (none, if from < 3 * size { none } else { 0 })
    :phased => match from / (2 * size) % 3 {
      0 => (size - 1, none)
      1 => (0, none)
      else => (0, 0)
    }
  }
}

type Keys = no_keys | one_key | a_key_each

fn run_stream(size: Int, count: Int, pattern: Pattern, keys: Keys) {
  var shuffler = Shuffler<Int, Int>.new(Limits { earlier: size, later: 4 * size }, 7)
  var rng = random.new(2)
  for from in 0..count {
    key: Int? = match keys {
      :no_keys => none
      :one_key => 0
      :a_key_each => from
    }

    (earlier, later) = own_limits(pattern, from, size, edit rng)
    _ = shuffler.push(from, key, earlier, later)
  }
}

fn expect_to_fit(size: Int, count: Int, pattern: Pattern, keys: Keys) {
  schedule = if pattern == :plain { 0 } else { figure_before("bytes for each held item") }
  limits = tasks.Limits { memory: size * (schedule + figure_before("for an Int")) }
  tasks.isolated(limits: limits, () => run_stream(size, count, pattern, keys)) catch _ {
    Console.print("a buffer of {size}, with {pattern.name} items and {keys.name}")
    panic("that stream didn't fit")
  }
}

fn main() {
  // The collections double as they grow, so a size at or just above a power of 2 is the worst.
  for size in [1000, 1024, 4100, 6200, 16_384] {
    for pattern in Pattern.all {
      for keys in Keys.all { expect_to_fit(size, 12 * size, pattern, keys) }
    }
  }

  expect_to_fit(530_000, 3_000_000, :urgent, :no_keys)
}
