import ./leash { Limits, Shuffler }

fn measured(order: [Size]) -> Meter {
  var meter = Meter()
  for from in order { meter.record(from) }
  meter
}

test "an untouched stream keeps all of its order" {
  meter = measured(List.filled_by(each(0, 1, 2, 9), i => i))
  expect meter.pairs_in_order() == 1.0 and meter.neighbors_kept() == 1.0
  expect meter.mean_distance() == 0.0 and meter.unmoved == meter.items
}

test "a reversed stream keeps none" {
  meter = measured([4, 3, 2, 1, 0])
  expect meter.pairs_in_order() == 0.0 and meter.neighbors_kept() == 0.0
  expect meter.mean_distance() == 2.4 and meter.unmoved == 1
}

test "one late item is swapped with each that it fell behind" {
  meter = measured([1, 2, 3, 4, 0])
  expect meter.swapped_pairs == 4 and meter.farthest_earlier == 1 and meter.farthest_later == 4
  expect meter.pairs_in_order() == 0.6 and meter.neighbors_kept() == 0.75
  expect meter.mean_distance() == 1.6
}

test "a place can't be recorded twice" {
  var meter = measured([0, 2])
  from = each(0, 2)
  expect meter.record(from) fails Repeated { from }
  expect meter.items == 2
  expect "{Repeated { from }}" == "the item from place {from} has already been recorded"
}

test "a place far in the future costs nothing" {
  meter = measured([1 << 56, 0])
  expect meter.farthest_earlier == 1 << 56 and meter.swapped_pairs == 1
}

// Works each figure out from its definition, with the whole order to hand.
fn expect_plain_count(order: [Size]) {
  meter = measured(order)
  places = List.filled_by(order.size, to => to)
  expect meter.items == order.size
  expect meter.unmoved == places.count(to => order[to] == to)
  expect meter.still_adjacent == places.count(to => to > 0 and order[to] == order[to - 1] + 1)
  expect meter.swapped_pairs == places.sum(to => order[..to].count(other => other > order[to]))
  expect meter.total_distance == places.sum(to => (order[to] - to).abs())
  expect meter.farthest_earlier == max(0, places.map(to => order[to] - to).max() else 0)
  expect meter.farthest_later == max(0, places.map(to => to - order[to]).max() else 0)
}

type Nearby = Int where 0 <= it < 12

test "the figures agree with a plain count, even with items still missing" (places: List<Nearby>) {
  var order = List<Size>()
  for from in places { _ = order.push_unique(from) }
  expect_plain_count(order)
}

test "a shuffler's output is measured exactly" {
  limits = Limits { earlier: each(3, 400), later: each(5, 900) }
  var shuffler = Shuffler<Int>.new(limits, 1), meter = Meter(), order = List<Size>()
  for number in 0..2000 {
    released = shuffler.push(number) else continue
    meter.record(released.from)
    order.push(released.from)
  }

  expect_plain_count(order)
}
