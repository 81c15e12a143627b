// A key that's missing never makes a plain pop, and a real one works however it's written.
import leash { Shuffler }
import ./helpers/letters { out, roomy }

data Connection { key: Text, old_key: Text? = none }

// test/missing_key.sh has the ways of writing one that don't compile.
test "a key that turns out to be missing releases nothing, however it's written" (seed: Int) {
  var shuffler = Shuffler<Text>.new(roomy, seed)
  expect shuffler.push("a", key: "k", later: each(20, 3)) is none and shuffler.push("b") is none
  connections = Map.of_pairs([(1, Connection { key: "k" })])
  keys = Map<Int, Text>.of_pairs([(1, "k")])
  returned = match each(0..4) {
    0 => shuffler.pop(key: connections.get(2)?.key)
    1 => shuffler.pop(key: connections.get(1)?.old_key)
    2 => shuffler.pop(key: keys.get(2) else none)
    else => shuffler.pop(key: if keys.has(2) { keys[2] } else { none })
  }

  expect returned is none and shuffler.held() == 2
  expect shuffler.pop(key: connections.get(1)?.key) == out("a", from: 0, to: 0)
}

test "the empty text is a real key, and a bare none isn't one" (seed: Int) {
  var shuffler = Shuffler<Text>.new(roomy, seed)
  expect shuffler.push("a") is none and shuffler.push("b", key: "") is none
  expect shuffler.pop(key: none) is none and shuffler.held() == 2
  expect shuffler.pop(key: "") == out("b", from: 1, to: 0)
  expect shuffler.pop(key: "") is none and shuffler.held() == 1
}

test "a real key may be a literal, a Str, a Text or wrapped in some" {
  var shuffler = Shuffler<Text>.new(roomy, 7)
  expect shuffler.push("a") is none and shuffler.push("b", key: "k") is none
  borrowed: Str = "k"
  owned: Text = "k"
  returned = match each(0..4) {
    0 => shuffler.pop("k")
    1 => shuffler.pop(borrowed)
    2 => shuffler.pop(owned)
    else => shuffler.pop(some(owned))
  }

  expect returned == out("b", from: 1, to: 0)
}

test "none can be a real key, if the type of the keys is optional" {
  var shuffler = Shuffler<Text, Int?>.new(roomy, 7)
  expect shuffler.push("a") is none and shuffler.push("b", key: some(none)) is none
  expect shuffler.push("c", key: 3) is none
  expect shuffler.pop(key: none) is none and shuffler.pop(key: some(none)) is none
  expect shuffler.pop(key: some(some(some(none)))) == out("b", from: 1, to: 0)
  expect shuffler.pop(key: 3) == out("c", from: 2, to: 1)
}
