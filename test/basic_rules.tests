// Every item comes out once, within the stream's limits and in its key's order.
import leash { Limits, Released, Shuffler }
import random
import ./helpers/calls { Call, Color, Small, make_call }
import ./helpers/letters { out }
import ./helpers/orders { is_allowed, no_keys, shuffled }

test "the rules hold however pushes and pops are mixed" (
  earlier: Small,
  later: Small,
  seed: Int,
  calls: List<Call>,
) {
  limits = Limits { earlier, later }
  var shuffler = Shuffler<Text, Color>.new(limits, seed)
  var keys = List<Color?>(), output = List<Released<Text>>()
  for call in calls {
    item = "item {keys.size}"
    if call is :push(own) { keys.push(own.key) }

    // This leaves out items' own limits, so that the whole stream runs without a schedule.
    returned = if call is :push(own) {
      shuffler.push(item, own.key)
    } else {
      make_call(edit shuffler, call, item)
    }

    if returned is some(released) { output.push(released) }
    expect shuffler.held() == keys.size - output.size and shuffler.held() <= earlier
  }

  while shuffler.pop() is some(released) { output.push(released) }
  expect is_allowed(output.map(released => released.from), keys, limits)
  for to, released in output {
    expect released.to == to and released.item == "item {released.from}"
  }
}

test "the rules hold on a long stream" {
  limits = Limits { earlier: each(1, 7, 100), later: each(1, 7, 100) }
  var rng = random.new(1)
  keys = List.filled_by(2000, _ => Color.from_name(["red", "green", "blue", ""][rng.below(4)]))
  expect is_allowed(shuffled(keys, limits, 1), keys, limits)
  expect is_allowed(shuffled(no_keys(2000), limits, 1), no_keys(2000), limits)
}

test "nothing moves if either limit is 0" (other: Small, seed: Int) {
  expect shuffled(no_keys(9), Limits { earlier: 0, later: other }, seed).is_sorted()
  expect shuffled(no_keys(9), Limits { earlier: other, later: 0 }, seed).is_sorted()
}

test "each push releases its own item if `earlier` is 0" (seed: Int) {
  var shuffler = Shuffler<Text>.new(Limits { earlier: 0, later: 5 }, seed)
  expect shuffler.push("a", key: "k") == out("a", from: 0, to: 0) and shuffler.held() == 0
  expect shuffler.pop(key: "k") is none
  expect shuffler.push("b", later: 0) == out("b", from: 1, to: 1)
}

test "nothing moves if every item has the same key" (earlier: Small, later: Small, seed: Int) {
  keys = List.filled(20, some(Color.red))
  expect shuffled(keys, Limits { earlier, later }, seed) == List.filled_by(20, i => i)
}

test "the largest limits neither overflow nor reserve memory" {
  limits = Limits { earlier: each(3, Int.max_value()), later: each(3, Int.max_value()) }
  order = shuffled(no_keys(50), limits, 1)
  expect is_allowed(order, no_keys(50), limits) and not order.is_sorted()
}
