// Pops by key, as a user of the package sees them.
import leash { Limits, Meter, Shuffler }
import ./helpers/letters { close, out, pop_all, roomy }

test "a key's items come out oldest first, and the rest are still mixed evenly" {
  var rests = Map<Text, Int>()
  for seed in 0..2000 {
    var shuffler = Shuffler<Text>.new(roomy, seed)
    expect shuffler.push("a", key: "k") is none and shuffler.push("b") is none
    expect shuffler.push("c", key: "k") is none and shuffler.push("d", key: "j") is none
    expect shuffler.pop(key: "k") == out("a", from: 0, to: 0)
    expect shuffler.pop(key: "k") == out("c", from: 2, to: 1)
    expect shuffler.pop(key: "k") is none and shuffler.held() == 2
    rests.increment(pop_all(edit shuffler))
  }

  // Each count should be 1000, with a standard deviation of 22.
  expect rests.keys().sorted() == ["bd", "db"]
  expect rests.all((_, count) => 920 <= count <= 1080)
}

test "a meter sees how far a pop by key moved its item" (seed: Int) {
  var shuffler = Shuffler<Text>.new(roomy, seed), meter = Meter()
  expect shuffler.push("a") is none and shuffler.push("b", key: "j") is none
  expect shuffler.push("c", key: "k") is none
  released = shuffler.pop(key: "k") else panic("c is held")
  expect released == out("c", from: 2, to: 0)
  meter.record(released.from)
  expect meter.farthest_earlier == 2
}

test "the buffer refills after a pop by key, and the key can be used again at once" (seed: Int) {
  var shuffler = Shuffler<Text>.new(Limits { earlier: 2, later: 20 }, seed)
  expect shuffler.push("a", key: "k") is none and shuffler.push("b") is none
  expect shuffler.pop(key: "k") == out("a", from: 0, to: 0)
  expect shuffler.pop(key: "k") is none
  expect shuffler.push("c", key: "k") is none
  expect shuffler.pop(key: "k") == out("c", from: 2, to: 1)
  expect shuffler.pop() == out("b", from: 1, to: 2)
}

test "items with limits of their own can be popped by key" {
  var rests = Set<Text>()
  for seed in 0..200 {
    var shuffler = Shuffler<Text>.new(roomy, seed)
    expect shuffler.push("a", later: 9) is none
    expect shuffler.push("b", key: "k", earlier: 4, later: 9) is none
    expect shuffler.push("c", key: "k") is none and shuffler.push("d") is none
    expect shuffler.pop(key: "k") == out("b", from: 1, to: 0)
    expect shuffler.pop(key: "k") == out("c", from: 2, to: 1)
    rests.add(pop_all(edit shuffler))
  }

  expect rests == Set.of(["ad", "da"])
}

data Connection { key: Text, old_key: Text? = none }

// test/missing_key.sh has the ways of writing one that don't compile.
test "a key that turns out to be missing releases nothing, however it's written" (seed: Int) {
  var shuffler = Shuffler<Text>.new(roomy, seed)
  expect shuffler.push("a", key: "k", later: each(20, 3)) is none and shuffler.push("b") is none
  connections = Map.of_pairs([(1, Connection { key: "k" })])
  keys = Map<Int, Text>.of_pairs([(1, "k")])
  returned = match each(0..4) {
    0 => shuffler.pop(key: connections.get(2)?.key)
    1 => shuffler.pop(key: connections.get(1)?.old_key)
    2 => shuffler.pop(key: keys.get(2) else none)
    else => shuffler.pop(key: if keys.has(2) { keys[2] } else { none })
  }

  expect returned is none and shuffler.held() == 2
  expect shuffler.pop(key: connections.get(1)?.key) == out("a", from: 0, to: 0)
}

test "a real key may be a literal, a Str, a Text or wrapped in some" {
  var shuffler = Shuffler<Text>.new(roomy, 7)
  expect shuffler.push("a") is none and shuffler.push("b", key: "k") is none
  borrowed: Str = "k"
  owned: Text = "k"
  returned = match each(0..4) {
    0 => shuffler.pop("k")
    1 => shuffler.pop(borrowed)
    2 => shuffler.pop(owned)
    else => shuffler.pop(some(owned))
  }

  expect returned == out("b", from: 1, to: 0)
}

test "none can be a real key, if the type of the keys is optional" {
  var shuffler = Shuffler<Text, Int?>.new(roomy, 7)
  expect shuffler.push("a") is none and shuffler.push("b", key: some(none)) is none
  expect shuffler.push("c", key: 3) is none
  expect shuffler.pop(key: none) is none and shuffler.pop(key: some(none)) is none
  expect shuffler.pop(key: some(some(some(none)))) == out("b", from: 1, to: 0)
  expect shuffler.pop(key: 3) == out("c", from: 2, to: 1)
}

// In the rest, the key's oldest item would break a limit by going next.

test "an item that's due by the stream's limit goes ahead of the key's" (seed: Int) {
  var shuffler = Shuffler<Text>.new(Limits { earlier: 5, later: 1 }, seed)
  expect shuffler.push("a") is none
  expect shuffler.push("b", key: "k") is none and shuffler.push("c", key: "k") is none

  // The close ends with its key's last item, whether or not another is held.
  spare = each(0, 1)
  if spare == 1 { expect shuffler.push("d") is none }
  expect close(edit shuffler, "k") == "bac" and shuffler.held() == spare
}

test "items that have no place to spare go ahead of the key's, before any is due" (seed: Int) {
  var shuffler = Shuffler<Text>.new(roomy, seed)
  expect shuffler.push("a", later: 1) is none and shuffler.push("b", key: "j", later: 0) is none
  expect shuffler.push("c") is none and shuffler.push("d", key: "k") is none
  expect close(edit shuffler, "k") == "abd" and shuffler.held() == 1
}

test "others fill the places that are too early for the key's item" (seed: Int) {
  var shuffler = Shuffler<Text>.new(roomy, seed)
  expect shuffler.push("a") is none and shuffler.push("b") is none
  expect shuffler.push("c", later: 0) is none
  expect shuffler.push("d", key: "k", earlier: 1) is none

  // If c weren't used as a filler, it would need d's first place.
  expect close(edit shuffler, "k") is "cad" | "cbd" and shuffler.held() == 1
}

test "a pressed item fills one of those places, so the close takes no more" (seed: Int) {
  var shuffler = Shuffler<Text>.new(roomy, seed)
  expect shuffler.push("a") is none and shuffler.push("b", later: 1) is none
  expect shuffler.push("c") is none and shuffler.push("d", key: "k", earlier: 1) is none
  expect close(edit shuffler, "k") is "abd" | "bad" | "bcd" | "cbd"
}

test "the items that fill those places are drawn evenly" {
  var orders = Map<Text, Int>()
  for seed in 0..6000 {
    var shuffler = Shuffler<Text>.new(roomy, seed)
    for item in ["a", "b", "c"] { expect shuffler.push(item) is none }
    expect shuffler.push("d", key: "k", earlier: 1) is none
    first = shuffler.pop(key: "k") else panic("d is held")
    second = shuffler.pop(key: "k") else panic("d is held")
    expect shuffler.pop(key: "k") == out("d", from: 3, to: 2) and shuffler.pop(key: "k") is none
    orders.increment(first.item + second.item)
  }

  // Each count should be 1000, with a standard deviation of 29.
  expect orders.keys().sorted() == ["ab", "ac", "ba", "bc", "ca", "cb"]
  expect orders.all((_, count) => 900 <= count <= 1100)
}

// Pushes the numbers up to `last`, which has a key and can't go until 989 held items have. Then it
// closes that key, and returns the percentage of the steps among those items that go downward.
fn percent_downward(last: Int, seed: Int) -> F64 {
  var shuffler = Shuffler<Int>.new(Limits { earlier: 1000, later: 4000 }, seed), order = List<Int>()
  for number in 0..last { _ = shuffler.push(number) }
  _ = shuffler.push(last, key: "k", earlier: 10)
  while shuffler.pop(key: "k") is some(released) {
    expect released.item != last or released.to == last - 10
    order.push(released.item)
  }

  expect order.pop() == last and order.size == 989
  100.0 * F64(List.filled_by(988, at => order[at + 1] < order[at]).count(is_down => is_down))
    / 988.0
}

test "a close that lets out most of the buffer shuffles it" {
  expect 45.0 <= percent_downward(last: 999, seed: each(1..=20)) <= 55.0
}

test "a close in mid-stream shuffles what it lets out too" {
  expect 40.0 <= percent_downward(last: 20_000, seed: 7) <= 55.0
}
