// Which items a pop by key releases, and a close, which is popping by a key until nothing is
// returned.
import leash { Limits, Meter, Shuffler }
import random
import ./helpers/calls { Call, Color, Pushed, Small }
import ./helpers/every_order { expect_exact_draws }
import ./helpers/letters { close, out, pop_all, roomy }
import ./helpers/soonest_first { Waiting, can_close_before }

test "a key's items come out oldest first, and the rest are still mixed evenly" {
  var rests = Map<Text, Int>()
  for seed in 0..2000 {
    var shuffler = Shuffler<Text>.new(roomy, seed)
    expect shuffler.push("a", key: "k") is none and shuffler.push("b") is none
    expect shuffler.push("c", key: "k") is none and shuffler.push("d", key: "j") is none
    expect shuffler.pop(key: "k") == out("a", from: 0, to: 0)
    expect shuffler.pop(key: "k") == out("c", from: 2, to: 1)
    expect shuffler.pop(key: "k") is none and shuffler.held() == 2
    rests.increment(pop_all(edit shuffler))
  }

  // Each count should be 1000, with a standard deviation of 22.
  expect rests.keys().sorted() == ["bd", "db"]
  expect rests.all((_, count) => 920 <= count <= 1080)
}

test "a meter sees how far a pop by key moved its item" (seed: Int) {
  var shuffler = Shuffler<Text>.new(roomy, seed), meter = Meter()
  expect shuffler.push("a") is none and shuffler.push("b", key: "j") is none
  expect shuffler.push("c", key: "k") is none
  released = shuffler.pop(key: "k") else panic("c is held")
  expect released == out("c", from: 2, to: 0)
  meter.record(released.from)
  expect meter.farthest_earlier == 2
}

test "the buffer refills after a pop by key, and the key can be used again at once" (seed: Int) {
  var shuffler = Shuffler<Text>.new(Limits { earlier: 2, later: 20 }, seed)
  expect shuffler.push("a", key: "k") is none and shuffler.push("b") is none
  expect shuffler.pop(key: "k") == out("a", from: 0, to: 0)
  expect shuffler.pop(key: "k") is none
  expect shuffler.push("c", key: "k") is none
  expect shuffler.pop(key: "k") == out("c", from: 2, to: 1)
  expect shuffler.pop() == out("b", from: 1, to: 2)
}

test "items with limits of their own can be popped by key" {
  var rests = Set<Text>()
  for seed in 0..200 {
    var shuffler = Shuffler<Text>.new(roomy, seed)
    expect shuffler.push("a", later: 9) is none
    expect shuffler.push("b", key: "k", earlier: 4, later: 9) is none
    expect shuffler.push("c", key: "k") is none and shuffler.push("d") is none
    expect shuffler.pop(key: "k") == out("b", from: 1, to: 0)
    expect shuffler.pop(key: "k") == out("c", from: 2, to: 1)
    rests.add(pop_all(edit shuffler))
  }

  expect rests == Set.of(["ad", "da"])
}

// In the next few, the key's oldest item would break a limit by going next.

test "an item that's due by the stream's limit goes ahead of the key's" (seed: Int) {
  var shuffler = Shuffler<Text>.new(Limits { earlier: 5, later: 1 }, seed)
  expect shuffler.push("a") is none
  expect shuffler.push("b", key: "k") is none and shuffler.push("c", key: "k") is none

  // The close ends with its key's last item, whether or not another is held.
  spare = each(0, 1)
  if spare == 1 { expect shuffler.push("d") is none }
  expect close(edit shuffler, "k") == "bac" and shuffler.held() == spare
}

test "items that have no place to spare go ahead of the key's, before any is due" (seed: Int) {
  var shuffler = Shuffler<Text>.new(roomy, seed)
  expect shuffler.push("a", later: 1) is none and shuffler.push("b", key: "j", later: 0) is none
  expect shuffler.push("c") is none and shuffler.push("d", key: "k") is none
  expect close(edit shuffler, "k") == "abd" and shuffler.held() == 1
}

test "others fill the places that are too early for the key's item" (seed: Int) {
  var shuffler = Shuffler<Text>.new(roomy, seed)
  expect shuffler.push("a") is none and shuffler.push("b") is none
  expect shuffler.push("c", later: 0) is none
  expect shuffler.push("d", key: "k", earlier: 1) is none

  // If c weren't used as a filler, it would need d's first place.
  expect close(edit shuffler, "k") is "cad" | "cbd" and shuffler.held() == 1
}

test "a pressed item fills one of those places, so the close takes no more" (seed: Int) {
  var shuffler = Shuffler<Text>.new(roomy, seed)
  expect shuffler.push("a") is none and shuffler.push("b", later: 1) is none
  expect shuffler.push("c") is none and shuffler.push("d", key: "k", earlier: 1) is none
  expect close(edit shuffler, "k") is "abd" | "bad" | "bcd" | "cbd"
}

test "pressed items fill those places first, in order of deadline" {
  var orders = Set<Text>()
  for seed in 0..200 {
    var shuffler = Shuffler<Text>.new(roomy, seed)
    expect shuffler.push("a", later: 3) is none and shuffler.push("b", later: 1) is none
    expect shuffler.push("c") is none and shuffler.push("d") is none
    expect shuffler.push("e", key: "k", earlier: 0) is none
    var order = ""
    while shuffler.pop(key: "k") is some(released) {
      expect released.item != "e" or released == out("e", from: 4, to: 4)
      order.add(released.item)
    }

    orders.add(order)
  }

  expect orders == Set.of(["bacde", "badce"])
}

test "the items that fill those places are drawn evenly" {
  var orders = Map<Text, Int>()
  for seed in 0..6000 {
    var shuffler = Shuffler<Text>.new(roomy, seed)
    for item in ["a", "b", "c"] { expect shuffler.push(item) is none }
    expect shuffler.push("d", key: "k", earlier: 1) is none
    first = shuffler.pop(key: "k") else panic("d is held")
    second = shuffler.pop(key: "k") else panic("d is held")
    expect shuffler.pop(key: "k") == out("d", from: 3, to: 2) and shuffler.pop(key: "k") is none
    orders.increment(first.item + second.item)
  }

  // Each count should be 1000, with a standard deviation of 29.
  expect orders.keys().sorted() == ["ab", "ac", "ba", "bc", "ca", "cb"]
  expect orders.all((_, count) => 900 <= count <= 1100)
}

// Pushes the numbers up to `last`, which has a key and can't go until 989 held items have. Then it
// closes that key, and returns the percentage of the steps among those items that go downward.
fn percent_downward(last: Int, seed: Int) -> F64 {
  var shuffler = Shuffler<Int>.new(Limits { earlier: 1000, later: 4000 }, seed), order = List<Int>()
  for number in 0..last { _ = shuffler.push(number) }
  _ = shuffler.push(last, key: "k", earlier: 10)
  while shuffler.pop(key: "k") is some(released) {
    expect released.item != last or released.to == last - 10
    order.push(released.item)
  }

  expect order.pop() == last and order.size == 989
  100.0 * F64(List.filled_by(988, at => order[at + 1] < order[at]).count(is_down => is_down))
    / 988.0
}

test "a close that lets out most of the buffer shuffles it" {
  expect 45.0 <= percent_downward(last: 999, seed: each(1..=20)) <= 55.0
}

test "a close in mid-stream shuffles what it lets out too" {
  expect 40.0 <= percent_downward(last: 20_000, seed: 7) <= 55.0
}

// The rest compare pops by key with the two slow models.

test "a pop by key gives the key's oldest item if it could go, and else wastes no place" (
  earlier: Small,
  later: Small,
  seed: Int,
  calls: List<Call>,
) {
  expect_exact_draws(Limits { earlier, later }, calls, seed)
}

test "pops by key stay exact on a longer stream, with the buffer mostly full" {
  limits = Limits { earlier: each(2, 6), later: each(1, 3, 8, Int.max_value()) }
  first_tight = each(0, 40, 400)
  var rng = random.new(first_tight)
  calls = List<Call>.filled_by(400, at => {
    key = Color.from_name(["red", "red", "green", "blue", ""][rng.below(5)])
    if rng.below(3) == 0 { return :pop(key) }
    if at < first_tight { return :push(Pushed { key, earlier: none, later: none }) }
    :push(Pushed { key, earlier: Small.of(rng.below(12)), later: Small.of(rng.below(12)) })
  })

  expect_exact_draws(limits, calls, 1)
}

test "a close releases no more of the others' items than the limits require" {
  limits = Limits { earlier: 40, later: each(20, 160) }
  tight_one_in = each(2, 10)
  var rng = random.new(each(0..3)), shuffler = Shuffler<Int, Int>.new(limits, 1)
  var held = List<Waiting>(), others = 0
  for from in 0..2000 {
    key = if rng.below(2) == 0 { some(rng.below(12)) } else { none }
    earlier = if rng.below(tight_one_in) == 0 { rng.below(limits.earlier) } else { limits.earlier }
    later = if rng.below(tight_one_in) == 0 { rng.below(limits.later) } else { limits.later }
    held.push(Waiting { from, key, first: from - earlier, last: from + later })
    if shuffler.push(from, key, earlier, later) is some(released) {
      held.retain(item => item.from != released.from)
    }

    if rng.below(20) != 0 { continue }
    closing = rng.below(12)
    before = copy held
    start = from + 1 - held.size
    while shuffler.pop(closing) is some(released) {
      held.retain(item => item.from != released.from)
    }

    count = before.size - held.size
    expect held.all(item => item.key != closing)
    expect can_close_before(start + count, closing, start, before)
    expect count == 0 or not can_close_before(start + count - 1, closing, start, before)
    others += count - before.count(item => item.key == closing)
  }

  // Many of the closes did have to let others out.
  expect others > 50
}
