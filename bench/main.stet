// Times the shuffler on a long stream, with and without keys, a meter and items' own limits.
import leash { Limits, Meter, Shuffler }
import random

const count = 5_000_000

// Returns the nanoseconds that each item took.
fn time_stream(limits: Limits, key_count: Int?, is_metered: Bool) -> Int {
  var shuffler = Shuffler<Int, Int>.new(limits, 1), meter = Meter()
  start = Clock.monotonic()
  for number in 0..count {
    released = shuffler.push(number, key_count.map(keys => number % keys)) else continue
    if is_metered { meter.record(released.from) }
  }

  while shuffler.pop() is some(released) {
    if is_metered { meter.record(released.from) }
  }

  (Clock.monotonic() - start).micros() * 1000 / count
}

// The same, when one item in `period` has limits that are drawn evenly up to the stream's.
fn time_own_limits(limits: Limits, period: Int) -> Int {
  var shuffler = Shuffler<Int>.new(limits, 1), rng = random.new(2)
  start = Clock.monotonic()
  for number in 0..count {
    _ = if number % period == 0 {
      shuffler.push(
        number,
        earlier: rng.between(0, limits.earlier),
        later: rng.between(0, limits.later),
      )
    } else {
      shuffler.push(number)
    }
  }

  while shuffler.pop() is not none {}
  (Clock.monotonic() - start).micros() * 1000 / count
}

fn main() {
  for earlier in [10, 1000, 100_000, 1_000_000] {
    limits = Limits { earlier, later: 4 * earlier }
    plain = time_stream(limits, key_count: none, is_metered: false)
    keyed = time_stream(limits, key_count: earlier / 2, is_metered: false)
    metered = time_stream(limits, key_count: none, is_metered: true)
    Console.print(
      "earlier {earlier}: {plain} ns an item, {keyed} with keys, {metered} with a meter"
    )

    (few, all) = (time_own_limits(limits, period: 100), time_own_limits(limits, period: 1))
    Console.print("  with own limits: {few} on one item in 100, {all} on every item")
  }
}
