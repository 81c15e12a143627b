test "an item is ready once the older ones with its key have left" {
  var buffer = Buffer<Text, Text>.new()
  buffer.add("ann's first", "ann")
  buffer.add("nobody's", none)
  buffer.add("ann's second", "ann")
  buffer.add("ann's third", "ann")
  expect buffer.ready == Set.of([0, 1])
  expect buffer.remove(0) == "ann's first"
  expect buffer.ready == Set.of([1, 2])
}

test "a key is forgotten when its last item leaves" {
  var buffer = Buffer<Int, Int>.new()
  for number in 0..1000 {
    buffer.add(number, number / 3)
    if number > 0 { _ = buffer.remove(number - 1) }
    expect buffer.ends.keys() == [number / 3]
  }
}

test "a key's oldest item is found as the ones ahead of it leave" {
  var buffer = Buffer<Text, Text>.new()
  buffer.add("nobody's", none)
  expect buffer.oldest_with("ann") is none
  for _ in 0..3 { buffer.add("ann's", "ann") }
  for position in 1..=3 {
    expect buffer.oldest_with("ann") == position and buffer.oldest_with("bo") is none
    _ = buffer.remove(position)
  }

  expect buffer.oldest_with("ann") is none
  buffer.add("ann's again", "ann")
  expect buffer.oldest_with("ann") == 4
}
