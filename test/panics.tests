// The numbers that are checked at run time, and cause a panic if they're out of range.
import leash { Limits, Meter, Shuffler }
import sim
import tasks

fn is_refused<E: Copy>(run: concurrent fn() fails E) -> Bool {
  tasks.isolated(() => run()) catch _ { return true }
  false
}

fn are_limits_refused(earlier: Int, later: Int) -> Bool {
  is_refused(() => { _ = Shuffler<Int>.new(Limits { earlier, later }, 1) })
}

test "a negative limit of the stream's is refused" {
  sim.allow_panics(2)
  expect are_limits_refused(-1, 5) and are_limits_refused(5, -1) and not are_limits_refused(0, 0)
}

fn are_own_limits_refused(earlier: Int, later: Int) -> Bool {
  is_refused(() => {
    var shuffler = Shuffler<Int>.new(Limits { earlier: 3, later: 9 }, 1)
    _ = shuffler.push(0, earlier: earlier, later: later)
  })
}

test "a negative limit of an item's own is refused" {
  sim.allow_panics(2)
  expect are_own_limits_refused(-1, 0) and are_own_limits_refused(0, -1)
  expect not are_own_limits_refused(0, 0)
}

fn is_place_refused(from: Int) -> Bool {
  is_refused(() => {
    var meter = Meter()
    meter.record(from)
  })
}

test "a meter refuses a place that's negative or above 2^56" {
  sim.allow_panics(2)
  expect is_place_refused(-1) and is_place_refused((1 << 56) + 1) and not is_place_refused(1 << 56)
}
