// The proofs count the entries of the collections that they know of. This limits the real bytes, so
// it would also notice a new field that grows, or a table that keeps the room of what's removed.
import leash { Limits, Meter, Shuffler }
import tasks

const count = 6_000_000
const limits = Limits { earlier: 1000, later: 4000 }

// Keeping even one byte for each item would go over this.
const memory_limit = 1 << 20

// Returns how many items came out. Some have no key, some have one that's in use all along, and
// some have one that's soon never used again.
fn run_stream() -> Int {
  var shuffler = Shuffler<Text, Text>.new(limits, 1), meter = Meter()
  for number in 0..count {
    key: Text? = match number % 4 {
      0 => none
      1 => "regular {number % 100}"
      else => "visitor {number / 8}"
    }

    if shuffler.push("item {number}", key) is some(released) { meter.record(released.from) }
  }

  while shuffler.pop() is some(released) { meter.record(released.from) }
  meter.items
}

fn main() {
  released = tasks.isolated(limits: tasks.Limits { memory: memory_limit }, () => run_stream())
  if released != count { panic("{released} items came out, of {count}") }
}
