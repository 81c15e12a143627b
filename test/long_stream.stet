// Runs a long stream through a long leash, and checks the rules on all that comes out.
import leash { Limits, Meter, Shuffler }
import ./helpers/audit { Audit, Promise }

const count = 1_000_000
const limits = Limits { earlier: 100_000, later: 200_000 }

// Each five items in a row share a key, which is never used again.
const items_per_key = 5

fn main() {
  var shuffler = Shuffler<Int, Int>.new(limits, 1), audit = Audit(), meter = Meter()
  for number in 0..count {
    key = number / items_per_key
    audit.add(Promise { key, limits })
    released = shuffler.push(number, key) else continue
    audit.check(released)
    meter.record(released.from)
  }

  while shuffler.pop() is some(released) {
    audit.check(released)
    meter.record(released.from)
  }

  audit.check_all_out()
  if meter.neighbors_kept() > 0.01 { panic("the stream was hardly mixed") }
}
