// A draw is among exactly the items that could go, and is even.
import leash { Limits, Places, Shuffler }
import random
import ./helpers/calls { Call, Color, PlainCall, Pushed, Small }
import ./helpers/every_order { expect_exact_draws }
import ./helpers/orders { is_allowed, no_keys, permutations, shuffled }

// A look-ahead that was too bold would give an order that isn't allowed, and one that was too timid
// would miss some that are.
test "the orders that come out are exactly those that the rules allow" {
  limits = Limits { earlier: each(0..=4), later: each(0..=4) }
  keys: List<Color?> =
    each(no_keys(5), [:red, none, :red, none, :red], [:red, :green, :green, :red, :blue])

  allowed = permutations(keys.size).filter(order => is_allowed(order, keys, limits))
  expect Set.of(List.filled_by(2000, seed => shuffled(keys, limits, seed))) == Set.of(allowed)
}

test "each burst is shuffled afresh, when the buffer is emptied between them" {
  limits = Limits { earlier: each(2, 9), later: each(1, 9) }
  keys: List<Color?> = each(no_keys(4), [:red, none, :red, none])
  var shuffler = Shuffler<Int, Color>.new(limits, 1), orders = Set<List<Int>>()
  for _ in 0..1000 {
    var order = List<Int>()
    for number, key in keys {
      if shuffler.push(number, key) is some(released) { order.push(released.item) }
    }

    while shuffler.pop() is some(released) { order.push(released.item) }
    orders.add(order)
  }

  expect orders == Set.of(permutations(keys.size).filter(order => is_allowed(order, keys, limits)))
}

test "each eligible item is as likely as the others to be picked" {
  keys: List<Color?> = [:red, :red, none, :green, :red, none]
  var firsts = Map<Int, Int>()
  for seed in 0..4000 {
    firsts.increment(shuffled(keys, Limits { earlier: 5, later: 5 }, seed)[0])
  }

  // Each count should be 1000, with a standard deviation of 27.
  expect firsts.keys().sorted() == [0, 2, 3, 5]
  expect firsts.all((_, count) => 900 <= count <= 1100)
}

test "picks stay even in a large buffer, all along a stream" {
  earlier = each(40, 300)
  var shuffler = Shuffler<Int>.new(Limits { earlier, later: Int.max_value() }, 1)
  var waiting = List<Int>(), wins_by_age = List.filled(earlier + 1, 0)
  for number in 0..earlier + 200 * (earlier + 1) {
    waiting.push(number)
    released = shuffler.push(number) else continue
    rank = waiting.partition_point(other => other < released.item)
    expect waiting.remove(rank) == released.item
    wins_by_age[rank] += 1
  }

  // Each count should be 200, with a standard deviation of 14.
  expect wins_by_age.all(wins => 140 <= wins <= 260)
}

test "a pop from a large buffer may pick the front of any key's queue" {
  key_count = 50
  var wins = Map<Int, Int>()
  for seed in 0..40 * key_count {
    var shuffler = Shuffler<Int, Int>.new(Limits { earlier: 100, later: 100 }, seed)
    for number in 0..100 { expect shuffler.push(number, number % key_count) is none }
    released = shuffler.pop() else panic("the buffer is full")
    wins.increment(released.item)
  }

  // Each count should be 40, with a standard deviation of 6.
  expect wins.keys().sorted() == List.filled_by(key_count, i => i)
  expect wins.all((_, count) => 16 <= count <= 64)
}

test "picks are even among a large group that has no place to spare" {
  var wins = Map<Int, Int>()
  for seed in 0..1000 {
    // The first 50 are all due by place 49, and each odd one is behind the one before it.
    var shuffler = Shuffler<Int, Int>.new(Limits { earlier: 60, later: 100 }, seed)
    for number in 0..60 {
      expect shuffler.push(number, number / 2, later: Places.of(49 - number)) is none
    }

    released = shuffler.pop() else panic("the buffer is full")
    wins.increment(released.item)
  }

  // Each count should be 40, with a standard deviation of 6.
  expect wins.keys().sorted() == List.filled_by(25, i => 2 * i)
  expect wins.all((_, count) => 16 <= count <= 64)
}

test "with items' own limits, each draw is among exactly those that could go" (
  earlier: Small,
  later: Small,
  seed: Int,
  calls: List<PlainCall>,
) {
  expect_exact_draws(Limits { earlier, later }, calls, seed)
}

test "the draws stay exact on a longer stream, whenever the first tight limit comes" {
  limits = Limits { earlier: each(2, 6), later: each(3, 8, Int.max_value()) }
  first_tight = each(0, 3, 40)
  var rng = random.new(first_tight)
  calls = List<Call>.filled_by(200, at => {
    if rng.below(8) == 0 { return :pop(none) }
    key = Color.from_name(["red", "red", "green", "", ""][rng.below(5)])
    if at < first_tight { return :push(Pushed { key, earlier: none, later: none }) }
    :push(Pushed { key, earlier: Small.of(rng.below(12)), later: Small.of(rng.below(12)) })
  })

  expect_exact_draws(limits, calls, 1)
}
