// A slow model of which item may come out next. It tries every order, so it only suits a small
// buffer.
import leash { Limits, Shuffler, next_number, reseeded }
import ./calls { Call, Color, Pushed, make_call }

// A held item.
data Waiting { from: Int, item: Pushed }

// Whether a held item could take a place, with some order of the others taking the places after it.
// It tries every order, and knows nothing of deadlines or of hurrying.
fn could_go(next: Waiting, to: Int, held: [Waiting], limits: Limits) -> Bool {
  (earlier, later) = (next.from - to, to - next.from)
  if earlier > limits.earlier or later > limits.later { return false }
  if next.item.earlier is some(limit) and earlier > limit { return false }
  if next.item.later is some(limit) and later > limit { return false }

  rest = without(next.from, held)
  if next.item.key is some(key)
      and rest.any(other => other.item.key == key and other.from < next.from) {
    return false
  }

  rest.is_empty() or rest.any(other => could_go(other, to + 1, rest, limits))
}

fn without(gone: Int, held: [Waiting]) -> List<Waiting> { held.filter(other => other.from != gone) }

// The fewest releases that get all of a key's items out, in any order that the limits allow.
fn fewest_to_close(key: Color, to: Int, held: [Waiting], limits: Limits) -> Int {
  if held.all(other => other.item.key != key) { return 0 }
  nexts = held.filter(next => could_go(next, to, held, limits))
  rests = nexts.map(next => fewest_to_close(key, to + 1, without(next.from, held), limits))
  1 + (rests.min() else panic("some item can always go"))
}

// Whether an item's last allowed place, or that of a younger one with its key, is no later than the
// place where the newest item went in.
fn is_pressed(next: Waiting, newest: Int, held: [Waiting], limits: Limits) -> Bool {
  held.any(other => {
    is_behind = next.item.key is some(key) and other.item.key == key and other.from > next.from
    allowed = min(other.item.later else limits.later, limits.later)
    (other.from == next.from or is_behind) and allowed <= newest - other.from
  })
}

// Makes each call with many generators, and compares what can come out with the model.
pub fn expect_exact_draws(limits: Limits, calls: [Call], seed: Int) {
  var shuffler = Shuffler<Int, Color>.new(limits, seed), held = List<Waiting>(), from = 0, to = 0
  for call in calls + List.filled_by(limits.earlier, _ => Call.pop(none)) {
    if call is :push(item) { held.push(Waiting { from, item }) }

    var picks = Set<Int>()

    // Between them, these generators start with every roll of a die that has up to seven sides.
    for other_seed in 0..60 {
      var trial = reseeded(shuffler, other_seed)
      if make_call(edit trial, call, from) is some(released) { picks.add(released.item) }
    }

    number_before = next_number(shuffler)
    returned = make_call(edit shuffler, call, from)
    expect (returned is not none) == match call {
      :push(_) => held.size > limits.earlier
      :pop(key) => held.any(other => key is none or other.item.key == key)
    }

    if call is :push(_) { from += 1 }
    released = returned else continue
    eligible = Set.of(held.filter(next => could_go(next, to, held, limits)).map(next => next.from))
    if call is :pop(some(key)) {
      oldest = held.first_where(other => other.item.key == key) else panic("the key is held")
      pressed =
        held.filter(next => eligible.has(next.from) and is_pressed(next, from - 1, held, limits))
      if eligible.has(oldest.from) {
        expect picks == Set.of([oldest.from]) and next_number(shuffler) == number_before
      } else if pressed.is_empty() {
        expect picks == eligible
      } else {
        expect picks.size == 1 and pressed.any(next => picks.has(next.from))
      }

      fewest = fewest_to_close(key, to, held, limits)
      for pick in picks {
        expect fewest_to_close(key, to + 1, without(pick, held), limits) < fewest
      }
    } else {
      expect picks == eligible
    }

    expect picks.has(released.item) and released.from == released.item and released.to == to
    held = without(released.from, held)
    to += 1
  }

  expect held.is_empty()
}
