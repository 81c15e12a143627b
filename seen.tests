import random

test "memory depends on how far places stray, and not on how many there have been" {
  block = each(1, 10, 300)
  var seen = Seen(), rng = random.new(1)
  for start in 0..6000 by block {
    var places = List<Size>.filled_by(block, i => start + i)
    rng.shuffle(edit places)
    for place in places {
      seen.add(place)
      expect seen.ahead.size < block and seen.runs.sum(run => run.size) < 2 * block
      expect seen.runs.size <= 10
    }
  }

  expect seen.has(5999) and not seen.has(6000)
}
