// Pops by key from a large buffer, in several patterns. It checks what comes out, and that each
// pattern takes under five seconds.
import leash { Limits, Places, Shuffler }
import ./helpers/timing { timed }

const count = 200_000
const limits = Limits { earlier: count, later: 800_000 }
const time_limit = 5s

// Fills a buffer with the numbers from 0, each with its remainder by `key_count` as its key.
fn filled(key_count: Int, later: Places? = none) -> Shuffler<Int, Int> {
  var shuffler = Shuffler<Int, Int>.new(limits, 1)
  for number in 0..count { _ = shuffler.push(number, number % key_count, later: later) }
  shuffler
}

fn close(edit shuffler: Shuffler<Int, Int>, key: Int) -> List<Int> {
  var order = List<Int>()
  while shuffler.pop(key) is some(released) { order.push(released.item) }
  order
}

// Closes every key, from the last to the first.
fn close_all(key_count: Int, later: Places? = none) {
  var shuffler = filled(key_count, later)
  for key in reverse 0..key_count {
    if close(edit shuffler, key) != List.filled_by(count / key_count, i => key + i * key_count) {
      panic("key {key} gave the wrong items")
    }
  }

  if shuffler.held() != 0 { panic("an item was left behind") }
}

// Every other item has to come out before the key's own.
fn close_behind_the_rest(later: Places?) {
  var shuffler = Shuffler<Int, Int>.new(limits, 1)
  for number in 0..count - 1 { _ = shuffler.push(number, later: later) }
  _ = shuffler.push(count - 1, key: 0, earlier: 0)
  order = close(edit shuffler, 0)
  if order.last() != count - 1 { panic("the key's item came out too early") }
  if order.sorted() != List.filled_by(count, i => i) { panic("an item was lost") }
  if later is some(limit) {
    for to, from in order {
      if to - from > limit { panic("item {from} came out too late") }
    }
  }
}

fn main() {
  timed("two items to a key", time_limit, () => close_all(key_count: 100_000))
  timed("two long queues", time_limit, () => close_all(key_count: 2))
  timed(
    "with limits of their own",
    time_limit,
    () => close_all(key_count: 100_000, later: count - 1),
  )
  timed("behind items that can wait", time_limit, () => close_behind_the_rest(later: none))
  timed("behind urgent items", time_limit, () => close_behind_the_rest(later: 10))
}
