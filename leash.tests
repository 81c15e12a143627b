type Small = Int where 0 <= it <= 6
type Color = red | green | blue
data Pushed { key: Color?, earlier: Small?, later: Small? }

// A pop without a color is a plain one.
type Call = push(Pushed) | pop(Color?)
type PlainCall = Call where it is not :pop(some(_))

// Makes the call. If it's a push, that's of the item given.
fn make_call<Item: Owned>(
  edit shuffler: Shuffler<Item, Color>,
  call: Call,
  take item: Item,
) -> Released<Item>? {
  match call {
    :push(own) => shuffler.push(item, own.key, own.earlier, own.later)
    :pop(some(color)) => shuffler.pop(color)
    :pop(none) => shuffler.pop()
  }
}

// Shuffles the numbers from 0, with one for each key.
fn shuffled(keys: [Color?], limits: Limits, seed: Int) -> List<Int> {
  var shuffler = Shuffler<Int, Color>.new(limits, seed), output = List<Int>()
  for number, key in keys {
    if shuffler.push(number, key) is some(released) { output.push(released.item) }
  }

  while shuffler.pop() is some(released) { output.push(released.item) }
  output
}

fn no_keys(count: Size) -> List<Color?> { List.filled_by(count, _ => none) }

// The rules, in the words of SPEC.md.
fn is_allowed(order: [Int], keys: [Color?], limits: Limits) -> Bool {
  if order.sorted() != List.filled_by(keys.size, i => i) { return false }
  for to, from in order {
    if from - to > limits.earlier or to - from > limits.later { return false }
  }

  Color.all.all(color => order.filter(from => keys[from] == color).is_sorted())
}

test "the rules hold however pushes and pops are mixed" (
  earlier: Small,
  later: Small,
  seed: Int,
  calls: List<Call>,
) {
  limits = Limits { earlier, later }
  var shuffler = Shuffler<Text, Color>.new(limits, seed)
  var keys = List<Color?>(), output = List<Released<Text>>()
  for call in calls {
    item = "item {keys.size}"
    if call is :push(own) { keys.push(own.key) }

    // This leaves out items' own limits, so that the whole stream runs without a schedule.
    returned = if call is :push(own) {
      shuffler.push(item, own.key)
    } else {
      make_call(edit shuffler, call, item)
    }

    if returned is some(released) { output.push(released) }
    expect shuffler.held() == keys.size - output.size and shuffler.held() <= earlier
  }

  while shuffler.pop() is some(released) { output.push(released) }
  expect is_allowed(output.map(released => released.from), keys, limits)
  for to, released in output {
    expect released.to == to and released.item == "item {released.from}"
  }
}

test "the rules hold on a long stream" {
  limits = Limits { earlier: each(1, 7, 100), later: each(1, 7, 100) }
  var rng = random.new(1)
  keys = List.filled_by(2000, _ => Color.from_name(["red", "green", "blue", ""][rng.below(4)]))
  expect is_allowed(shuffled(keys, limits, 1), keys, limits)
  expect is_allowed(shuffled(no_keys(2000), limits, 1), no_keys(2000), limits)
}

test "nothing moves if either limit is 0" (other: Small, seed: Int) {
  expect shuffled(no_keys(9), Limits { earlier: 0, later: other }, seed).is_sorted()
  expect shuffled(no_keys(9), Limits { earlier: other, later: 0 }, seed).is_sorted()
}

test "nothing moves if every item has the same key" (earlier: Small, later: Small, seed: Int) {
  keys = List.filled(20, some(Color.red))
  expect shuffled(keys, Limits { earlier, later }, seed) == List.filled_by(20, i => i)
}

test "the largest limits neither overflow nor reserve memory" {
  limits = Limits { earlier: each(3, Int.max_value()), later: each(3, Int.max_value()) }
  order = shuffled(no_keys(50), limits, 1)
  expect is_allowed(order, no_keys(50), limits) and not order.is_sorted()
}

test "the seed decides the order" {
  limits = Limits { earlier: 5, later: 5 }
  expect shuffled(no_keys(50), limits, 1) == shuffled(no_keys(50), limits, 1)
  expect shuffled(no_keys(50), limits, 1) != shuffled(no_keys(50), limits, 2)
}

test "each burst is shuffled afresh, when the buffer is emptied between them" {
  limits = Limits { earlier: each(2, 9), later: each(1, 9) }
  keys: List<Color?> = each(no_keys(4), [:red, none, :red, none])
  var shuffler = Shuffler<Int, Color>.new(limits, 1), orders = Set<List<Int>>()
  for _ in 0..1000 {
    var order = List<Int>()
    for number, key in keys {
      if shuffler.push(number, key) is some(released) { order.push(released.item) }
    }

    while shuffler.pop() is some(released) { order.push(released.item) }
    orders.add(order)
  }

  expect orders == Set.of(permutations(keys.size).filter(order => is_allowed(order, keys, limits)))
}

// Every order of the numbers below `count`.
fn permutations(count: Size) -> List<List<Int>> {
  var orders: List<List<Int>> = [[]]
  for number in 0..count {
    orders = orders.flat_map(order => List.filled_by(number + 1, at => {
      var longer = copy order
      longer.insert(at, number)
      longer
    }))
  }

  orders
}

// A look-ahead that was too bold would give an order that isn't allowed, and one that was too timid
// would miss some that are.
test "the orders that come out are exactly those that the rules allow" {
  limits = Limits { earlier: each(0..=4), later: each(0..=4) }
  keys: List<Color?> =
    each(no_keys(5), [:red, none, :red, none, :red], [:red, :green, :green, :red, :blue])

  allowed = permutations(keys.size).filter(order => is_allowed(order, keys, limits))
  expect Set.of(List.filled_by(2000, seed => shuffled(keys, limits, seed))) == Set.of(allowed)
}

test "each eligible item is as likely as the others to be picked" {
  keys: List<Color?> = [:red, :red, none, :green, :red, none]
  var firsts = Map<Int, Int>()
  for seed in 0..4000 {
    firsts.increment(shuffled(keys, Limits { earlier: 5, later: 5 }, seed)[0])
  }

  // Each count should be 1000, with a standard deviation of 27.
  expect firsts.keys().sorted() == [0, 2, 3, 5]
  expect firsts.all((_, count) => 900 <= count <= 1100)
}

test "picks stay even in a large buffer, all along a stream" {
  earlier = each(40, 300)
  var shuffler = Shuffler<Int>.new(Limits { earlier, later: Int.max_value() }, 1)
  var waiting = List<Int>(), wins_by_age = List.filled(earlier + 1, 0)
  for number in 0..earlier + 200 * (earlier + 1) {
    waiting.push(number)
    released = shuffler.push(number) else continue
    rank = waiting.partition_point(other => other < released.item)
    expect waiting.remove(rank) == released.item
    wins_by_age[rank] += 1
  }

  // Each count should be 200, with a standard deviation of 14.
  expect wins_by_age.all(wins => 140 <= wins <= 260)
}

test "a pop from a large buffer may pick the front of any key's queue" {
  key_count = 50
  var wins = Map<Int, Int>()
  for seed in 0..40 * key_count {
    var shuffler = Shuffler<Int, Int>.new(Limits { earlier: 100, later: 100 }, seed)
    for number in 0..100 { expect shuffler.push(number, number % key_count) is none }
    released = shuffler.pop() else panic("the buffer is full")
    wins.increment(released.item)
  }

  // Each count should be 40, with a standard deviation of 6.
  expect wins.keys().sorted() == List.filled_by(key_count, i => i)
  expect wins.all((_, count) => 16 <= count <= 64)
}

// A held item, for the slow model below.
data Waiting { from: Int, item: Pushed }

// Whether a held item could take a place, with some order of the others taking the places after it.
// It tries every order, and knows nothing of deadlines or of hurrying.
fn could_go(next: Waiting, to: Int, held: [Waiting], limits: Limits) -> Bool {
  (earlier, later) = (next.from - to, to - next.from)
  if earlier > limits.earlier or later > limits.later { return false }
  if next.item.earlier is some(limit) and earlier > limit { return false }
  if next.item.later is some(limit) and later > limit { return false }

  rest = without(next.from, held)
  if next.item.key is some(key)
      and rest.any(other => other.item.key == key and other.from < next.from) {
    return false
  }

  rest.is_empty() or rest.any(other => could_go(other, to + 1, rest, limits))
}

fn without(gone: Int, held: [Waiting]) -> List<Waiting> { held.filter(other => other.from != gone) }

// The fewest releases that get all of a key's items out, in any order that the limits allow.
fn fewest_to_close(key: Color, to: Int, held: [Waiting], limits: Limits) -> Int {
  if held.all(other => other.item.key != key) { return 0 }
  nexts = held.filter(next => could_go(next, to, held, limits))
  rests = nexts.map(next => fewest_to_close(key, to + 1, without(next.from, held), limits))
  1 + (rests.min() else panic("some item can always go"))
}

// Whether an item's last allowed place, or that of a younger one with its key, is no later than the
// place where the newest item went in.
fn is_pressed(next: Waiting, newest: Int, held: [Waiting], limits: Limits) -> Bool {
  held.any(other => {
    is_behind = next.item.key is some(key) and other.item.key == key and other.from > next.from
    allowed = min(other.item.later else limits.later, limits.later)
    (other.from == next.from or is_behind) and allowed <= newest - other.from
  })
}

// The random number that the shuffler would use next.
fn next_number(shuffler: Shuffler<Int, Color>) -> Int { rules.roll(shuffler.rng, 1 << 60).0 }

// Makes each call with many generators, and compares what can come out with the model.
fn expect_exact_draws(limits: Limits, calls: [Call], seed: Int) {
  var shuffler = Shuffler<Int, Color>.new(limits, seed), held = List<Waiting>(), from = 0, to = 0
  for call in calls + List.filled_by(limits.earlier, _ => Call.pop(none)) {
    if call is :push(item) { held.push(Waiting { from, item }) }

    var picks = Set<Int>()

    // Between them, these generators start with every roll of a die that has up to seven sides.
    for other_seed in 0..60 {
      var trial = Shuffler { ..shuffler, rng: random.new(other_seed) }
      if make_call(edit trial, call, from) is some(released) { picks.add(released.item) }
    }

    number_before = next_number(shuffler)
    returned = make_call(edit shuffler, call, from)
    expect (returned is not none) == match call {
      :push(_) => held.size > limits.earlier
      :pop(key) => held.any(other => key is none or other.item.key == key)
    }

    if call is :push(_) { from += 1 }
    released = returned else continue
    eligible = Set.of(held.filter(next => could_go(next, to, held, limits)).map(next => next.from))
    if call is :pop(some(key)) {
      oldest = held.first_where(other => other.item.key == key) else panic("the key is held")
      pressed =
        held.filter(next => eligible.has(next.from) and is_pressed(next, from - 1, held, limits))
      if eligible.has(oldest.from) {
        expect picks == Set.of([oldest.from]) and next_number(shuffler) == number_before
      } else if pressed.is_empty() {
        expect picks == eligible
      } else {
        expect picks.size == 1 and pressed.any(next => picks.has(next.from))
      }

      fewest = fewest_to_close(key, to, held, limits)
      for pick in picks {
        expect fewest_to_close(key, to + 1, without(pick, held), limits) < fewest
      }
    } else {
      expect picks == eligible
    }

    expect picks.has(released.item) and released.from == released.item and released.to == to
    held = without(released.from, held)
    to += 1
  }

  expect held.is_empty()
}

test "with items' own limits, each draw is among exactly those that could go" (
  earlier: Small,
  later: Small,
  seed: Int,
  calls: List<PlainCall>,
) {
  expect_exact_draws(Limits { earlier, later }, calls, seed)
}

test "the draws stay exact on a longer stream, whenever the first tight limit comes" {
  limits = Limits { earlier: each(2, 6), later: each(3, 8, Int.max_value()) }
  first_tight = each(0, 3, 40)
  var rng = random.new(first_tight)
  calls = List<Call>.filled_by(200, at => {
    if rng.below(8) == 0 { return :pop(none) }
    key = Color.from_name(["red", "red", "green", "", ""][rng.below(5)])
    if at < first_tight { return :push(Pushed { key, earlier: none, later: none }) }
    :push(Pushed { key, earlier: Small.of(rng.below(12)), later: Small.of(rng.below(12)) })
  })

  expect_exact_draws(limits, calls, 1)
}

test "a pop by key gives the key's oldest item if it could go, and else wastes no place" (
  earlier: Small,
  later: Small,
  seed: Int,
  calls: List<Call>,
) {
  expect_exact_draws(Limits { earlier, later }, calls, seed)
}

test "pops by key stay exact on a longer stream, with the buffer mostly full" {
  limits = Limits { earlier: each(2, 6), later: each(1, 3, 8, Int.max_value()) }
  first_tight = each(0, 40, 400)
  var rng = random.new(first_tight)
  calls = List<Call>.filled_by(400, at => {
    key = Color.from_name(["red", "red", "green", "blue", ""][rng.below(5)])
    if rng.below(3) == 0 { return :pop(key) }
    if at < first_tight { return :push(Pushed { key, earlier: none, later: none }) }
    :push(Pushed { key, earlier: Small.of(rng.below(12)), later: Small.of(rng.below(12)) })
  })

  expect_exact_draws(limits, calls, 1)
}

test "picks are even among a large group that has no place to spare" {
  var wins = Map<Int, Int>()
  for seed in 0..1000 {
    // The first 50 are all due by place 49, and each odd one is behind the one before it.
    var shuffler = Shuffler<Int, Int>.new(Limits { earlier: 60, later: 100 }, seed)
    for number in 0..60 {
      expect shuffler.push(number, number / 2, later: Places.of(49 - number)) is none
    }

    released = shuffler.pop() else panic("the buffer is full")
    wins.increment(released.item)
  }

  // Each count should be 40, with a standard deviation of 6.
  expect wins.keys().sorted() == List.filled_by(25, i => 2 * i)
  expect wins.all((_, count) => 16 <= count <= 64)
}
