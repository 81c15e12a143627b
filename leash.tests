type Small = Int where 0 <= it <= 6
type Color = red | green | blue
type Step = push(Color?) | pop

// Shuffles the numbers from 0, with one for each key.
fn shuffled(keys: [Color?], limits: Limits, seed: Int) -> List<Int> {
  var shuffler = Shuffler<Int, Color>.new(limits, seed), output = List<Int>()
  for number, key in keys {
    if shuffler.push(number, key) is some(released) { output.push(released.item) }
  }

  while shuffler.pop() is some(released) { output.push(released.item) }
  output
}

fn no_keys(count: Size) -> List<Color?> { List.filled_by(count, _ => none) }

// The rules, in the words of SPEC.md.
fn is_allowed(order: [Int], keys: [Color?], limits: Limits) -> Bool {
  if order.sorted() != List.filled_by(keys.size, i => i) { return false }
  for to, from in order {
    if from - to > limits.earlier or to - from > limits.later { return false }
  }

  Color.all.all(color => order.filter(from => keys[from] == color).is_sorted())
}

test "the rules hold however pushes and pops are mixed" (
  earlier: Small,
  later: Small,
  seed: Int,
  steps: List<Step>,
) {
  limits = Limits { earlier, later }
  var shuffler = Shuffler<Text, Color>.new(limits, seed)
  var keys = List<Color?>(), output = List<Released<Text>>()
  for step in steps {
    returned = match step {
      :push(key) => {
        keys.push(key)
        shuffler.push("item {keys.size - 1}", key)
      }
      :pop => shuffler.pop()
    }

    if returned is some(released) { output.push(released) }
    expect shuffler.held() == keys.size - output.size and shuffler.held() <= earlier
  }

  while shuffler.pop() is some(released) { output.push(released) }
  expect is_allowed(output.map(released => released.from), keys, limits)
  for to, released in output {
    expect released.to == to and released.item == "item {released.from}"
  }
}

test "the rules hold on a long stream" {
  limits = Limits { earlier: each(1, 7, 100), later: each(1, 7, 100) }
  var rng = random.new(1)
  keys = List.filled_by(2000, _ => Color.from_name(["red", "green", "blue", ""][rng.below(4)]))
  expect is_allowed(shuffled(keys, limits, 1), keys, limits)
  expect is_allowed(shuffled(no_keys(2000), limits, 1), no_keys(2000), limits)
}

test "nothing moves if either limit is 0" (other: Small, seed: Int) {
  expect shuffled(no_keys(9), Limits { earlier: 0, later: other }, seed).is_sorted()
  expect shuffled(no_keys(9), Limits { earlier: other, later: 0 }, seed).is_sorted()
}

test "nothing moves if every item has the same key" (earlier: Small, later: Small, seed: Int) {
  keys = List.filled(20, some(Color.red))
  expect shuffled(keys, Limits { earlier, later }, seed) == List.filled_by(20, i => i)
}

test "the largest limits neither overflow nor reserve memory" {
  limits = Limits { earlier: each(3, Int.max_value()), later: each(3, Int.max_value()) }
  order = shuffled(no_keys(50), limits, 1)
  expect is_allowed(order, no_keys(50), limits) and not order.is_sorted()
}

test "the seed decides the order" {
  limits = Limits { earlier: 5, later: 5 }
  expect shuffled(no_keys(50), limits, 1) == shuffled(no_keys(50), limits, 1)
  expect shuffled(no_keys(50), limits, 1) != shuffled(no_keys(50), limits, 2)
}
