import random
import ./leash { Limits, Shuffler }

test "memory depends on how far places stray, and not on how many there have been" {
  block = each(1, 10, 300, 1000)
  var seen = Seen(), rng = random.new(1)
  for start in 0..6000 by block {
    var places = List<Size>.filled_by(block, i => start + i)
    rng.shuffle(edit places)
    for place in places {
      seen.add(place)
      expect seen.ahead.size < block and seen.runs.sum(run => run.size) < 2 * block
      expect seen.runs.size <= 10
    }
  }

  expect seen.has(5999) and not seen.has(6000)
}

test "memory depends on `later` when the places come from a shuffler" {
  limits = Limits { earlier: each(3, 2000), later: each(0, 3, 2000) }
  key_count = each(none, some(50))
  var shuffler = Shuffler<Int, Int>.new(limits, 1), seen = Seen()
  for number in 0..20_000 {
    released = shuffler.push(number, key_count.map(keys => number % keys)) else continue
    seen.add(released.from)
    expect seen.ahead.size <= limits.later
    expect seen.runs.sum(run => run.size) <= 2 * limits.later
  }
}
