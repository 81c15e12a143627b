import ./leash { Limits, Shuffler }

fn measured(order: [Size]) -> Meter {
  var meter = Meter()
  for from in order { meter.record(from) }
  meter
}

test "an untouched stream keeps all of its order" {
  meter = measured(List.filled_by(each(0, 1, 2, 9), i => i))
  expect meter.pairs_in_order() == 1.0 and meter.neighbors_kept() == 1.0
  expect meter.mean_distance() == 0.0 and meter.unmoved == meter.items
}

test "a reversed stream keeps none" {
  meter = measured([4, 3, 2, 1, 0])
  expect meter.pairs_in_order() == 0.0 and meter.neighbors_kept() == 0.0
  expect meter.mean_distance() == 2.4 and meter.unmoved == 1
}

test "one late item is swapped with each that it fell behind" {
  meter = measured([1, 2, 3, 4, 0])
  expect meter.swapped_pairs == 4 and meter.farthest_earlier == 1 and meter.farthest_later == 4
  expect meter.pairs_in_order() == 0.6 and meter.neighbors_kept() == 0.75
  expect meter.mean_distance() == 1.6
}

test "a place can't be recorded twice" {
  var meter = measured([0, 2])
  from = each(0, 2)
  expect meter.record(from) fails Repeated { from }
  expect meter.items == 2
  expect "{Repeated { from }}" == "the item from place {from} has already been recorded"
}

test "a place far in the future costs nothing" {
  meter = measured([1 << 56, 0])
  expect meter.farthest_earlier == 1 << 56 and meter.swapped_pairs == 1
}

// Works each figure out from its definition, with the whole order to hand.
fn expect_plain_count(order: [Size]) {
  meter = measured(order)
  places = List.filled_by(order.size, to => to)
  expect meter.items == order.size
  expect meter.unmoved == places.count(to => order[to] == to)
  expect meter.still_adjacent == places.count(to => to > 0 and order[to] == order[to - 1] + 1)
  expect meter.swapped_pairs == places.sum(to => order[..to].count(other => other > order[to]))
  expect meter.total_distance == places.sum(to => (order[to] - to).abs())
  expect meter.farthest_earlier == max(0, places.map(to => order[to] - to).max() else 0)
  expect meter.farthest_later == max(0, places.map(to => to - order[to]).max() else 0)
  if order.size < 2 { return }

  pairs = places.sum()
  kept_pairs = places.sum(to => order[..to].count(other => other < order[to]))
  expect (meter.pairs_in_order() - F64(kept_pairs) / F64(pairs)).abs() < 1e-12
  expect meter.neighbors_kept() == F64(meter.still_adjacent) / F64(places.count(to => to > 0))
  expect meter.mean_distance() == F64(meter.total_distance) / F64(order.size)
}

test "the shares are right for the shortest streams" {
  expect measured([5]).mean_distance() == 5.0
  meter = measured([1, 0])
  expect meter.pairs_in_order() == 0.0 and meter.neighbors_kept() == 0.0
}

// No test has time to record this many, so it sets the counts.
test "the shares are right when there are more pairs than an Int can count" {
  items = 1 << 40
  meter = Meter {
    items,
    still_adjacent: items / 8,
    swapped_pairs: i128(items) * (items - 1) / 8,
    total_distance: i128(items) * (1 << 30),
  }

  expect meter.pairs_in_order() == 0.75 and meter.mean_distance() == F64(1 << 30)
  expect (meter.neighbors_kept() - 0.125).abs() < 1e-12
}

type Nearby = Int where 0 <= it < 12

test "the figures agree with a plain count, even with items still missing" (places: List<Nearby>) {
  var order = List<Size>()
  for from in places { _ = order.push_unique(from) }
  expect_plain_count(order)
}

test "a shuffler's output is measured exactly" {
  limits = Limits { earlier: each(3, 400), later: each(5, 900) }
  var shuffler = Shuffler<Int>.new(limits, 1), meter = Meter(), order = List<Size>()
  for number in 0..2000 {
    released = shuffler.push(number) else continue
    meter.record(released.from)
    order.push(released.from)
  }

  expect_plain_count(order)
}
