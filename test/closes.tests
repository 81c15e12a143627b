// Checks that closes are as short as they can be, in buffers too large to try every order.
import leash { Limits, Shuffler }
import random

// A held item, with the first and last places that it may take.
data Waiting { from: Int, key: Int?, first: Int, last: Int }

fn is_ahead(older: Waiting, younger: Waiting) -> Bool {
  older.key is not none and older.key == younger.key and older.from < younger.from
}

// Whether the items can fill the places from `start`, with all of a key's out before `end`. If any
// order does that, so does always taking the most urgent item that may go.
fn can_close_before(end: Int, key: Int, start: Int, held: [Waiting]) -> Bool {
  var rest = List<Waiting>()
  for item in reverse held {
    var last = if item.key == key { min(item.last, end - 1) } else { item.last }
    for other in rest {
      if is_ahead(item, other) { last = min(last, other.last - 1) }
    }

    rest.push(Waiting { ..item, last })
  }

  for place in start..start + held.size {
    free = rest.filter(item => item.first <= place and not rest.any(other => is_ahead(other, item)))
    next = free.min_by(item => item.last) else return false
    if next.last < place { return false }
    rest.retain(item => item.from != next.from)
  }

  true
}

test "a close releases no more of the others' items than the limits require" {
  limits = Limits { earlier: 40, later: each(20, 160) }
  tight_one_in = each(2, 10)
  var rng = random.new(each(0..3)), shuffler = Shuffler<Int, Int>.new(limits, 1)
  var held = List<Waiting>(), others = 0
  for from in 0..2000 {
    key = if rng.below(2) == 0 { some(rng.below(12)) } else { none }
    earlier = if rng.below(tight_one_in) == 0 { rng.below(limits.earlier) } else { limits.earlier }
    later = if rng.below(tight_one_in) == 0 { rng.below(limits.later) } else { limits.later }
    held.push(Waiting { from, key, first: from - earlier, last: from + later })
    if shuffler.push(from, key, earlier, later) is some(released) {
      held.retain(item => item.from != released.from)
    }

    if rng.below(20) != 0 { continue }
    closing = rng.below(12)
    before = copy held
    start = from + 1 - held.size
    while shuffler.pop(closing) is some(released) {
      held.retain(item => item.from != released.from)
    }

    count = before.size - held.size
    expect held.all(item => item.key != closing)
    expect can_close_before(start + count, closing, start, before)
    expect count == 0 or not can_close_before(start + count - 1, closing, start, before)
    others += count - before.count(item => item.key == closing)
  }

  // Many of the closes did have to let others out.
  expect others > 50
}
