type Small = Int where 0 <= it <= 6
type Step = push | pop

// Shuffles the numbers below `count`.
fn shuffled(count: Size, limits: Limits, seed: Int) -> List<Int> {
  var shuffler = Shuffler<Int>.new(limits, seed), output = List<Int>()
  for number in 0..count {
    if shuffler.push(number) is some(released) { output.push(released.item) }
  }

  while shuffler.pop() is some(released) { output.push(released.item) }
  output
}

// The rules, in the words of SPEC.md.
fn is_allowed(order: [Int], count: Size, limits: Limits) -> Bool {
  if order.sorted() != List.filled_by(count, i => i) { return false }
  for to, from in order {
    if from - to > limits.earlier or to - from > limits.later { return false }
  }

  true
}

test "the rules hold however pushes and pops are mixed" (
  earlier: Small,
  later: Small,
  seed: Int,
  steps: List<Step>,
) {
  limits = Limits { earlier, later }
  var shuffler = Shuffler<Text>.new(limits, seed), output = List<Released<Text>>(), count = 0
  for step in steps {
    returned = match step {
      :push => {
        count += 1
        shuffler.push("item {count - 1}")
      }
      :pop => shuffler.pop()
    }

    if returned is some(released) { output.push(released) }
    expect shuffler.held() == count - output.size and shuffler.held() <= earlier
  }

  while shuffler.pop() is some(released) { output.push(released) }
  expect is_allowed(output.map(released => released.from), count, limits)
  for to, released in output {
    expect released.to == to and released.item == "item {released.from}"
  }
}

test "the rules hold on a long stream" {
  limits = Limits { earlier: each(1, 7, 100), later: each(1, 7, 100) }
  expect is_allowed(shuffled(2000, limits, 1), 2000, limits)
}

test "nothing moves if either limit is 0" (other: Small, seed: Int) {
  expect shuffled(9, Limits { earlier: 0, later: other }, seed).is_sorted()
  expect shuffled(9, Limits { earlier: other, later: 0 }, seed).is_sorted()
}

test "the largest limits neither overflow nor reserve memory" {
  limits = Limits { earlier: each(3, Int.max_value()), later: each(3, Int.max_value()) }
  order = shuffled(50, limits, 1)
  expect is_allowed(order, 50, limits) and not order.is_sorted()
}

test "the seed decides the order" {
  limits = Limits { earlier: 5, later: 5 }
  expect shuffled(50, limits, 1) == shuffled(50, limits, 1)
  expect shuffled(50, limits, 1) != shuffled(50, limits, 2)
}
