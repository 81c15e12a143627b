// The rules of a shuffle, for claims. None of this is compiled.
//
// They're about a stream's history. `terms` has what each pushed item was promised, and `order` has
// the position of each item that has come out. The others are held.
//
// The whole package uses these words for a held item. Each implies those above it.
// - It's at the *front* of its queue if all of the older items with its key have come out.
// - *Ready* is the buffer's word for that. The buffer knows nothing of limits.
// - It's *open* if it's ready, and the next place isn't too early for it.
// - It's *eligible* if it's open, and taking that place leaves the others room to meet their
//   deadlines. A draw is among exactly these.
//
// These are about deadlines.
// - An item is *pressed* if it, or a younger one with its key, has to be out by the place where the
//   newest item went in. The schedule keeps these in its lineup.
// - Some pressed items are *critical* if they need every place from the next one to the last of
//   their deadlines. Then only the open ones in the smallest such group are eligible.
// - *Urgent* only means that an item was pushed with a small `later`.

import random

// The limits that apply to an item. Two items are in the same queue exactly when they share a key.
pub data Terms { earlier: Int, later: Int, queue: Int } where earlier >= 0 and later >= 0

// Whether an item could come out next without a rule being broken, then or later.
internal spec fn is_eligible(from: Int, terms: [Terms], order: [Int]) -> Bool {
  opaque

  is_held(from, terms, order)
    and is_on_time(from, order.size, terms)
    and is_front(from, terms, order)
    and has_room(terms, order + [from])
}

internal spec fn is_held(from: Int, terms: [Terms], order: [Int]) -> Bool {
  0 <= from < terms.size and not order.has(from)
}

internal spec fn is_on_time(from: Int, to: Int, terms: [Terms]) -> Bool {
  0 <= from < terms.size and from - terms[from].earlier <= to <= from + terms[from].later
}

// Whether all of the older items in this one's queue have come out.
internal spec fn is_front(from: Int, terms: [Terms], order: [Int]) -> Bool {
  every older in 0..from {
    if share_queue(older, from, terms) { order.has(older) }
  }
}

internal spec fn share_queue(a: Int, b: Int, terms: [Terms]) -> Bool {
  0 <= a < terms.size and 0 <= b < terms.size and terms[a].queue == terms[b].queue
}

// Whether there are places enough for the held items that are due by each place. The first that
// it looks at has already been filled, so none may be due by then.
internal spec fn has_room(terms: [Terms], order: [Int]) -> Bool {
  every place in order.size - 1..terms.size {
    count_due_by(place, terms, order) <= place + 1 - order.size
  }
}

internal spec fn count_due_by(place: Int, terms: [Terms], order: [Int]) -> Int {
  range_list(0, place + 1).count(from => not order.has(from) and is_due_by(from, place, terms))
}

// Whether an item has to be out by a place, for its own sake or that of one behind it.
internal spec fn is_due_by(from: Int, place: Int, terms: [Terms]) -> Bool {
  any other in max(from, 0)..terms.size {
    share_queue(from, other, terms) and other + terms[other].later <= place
  }
}

// Whether an item has to be out by the place where the newest one went in. Only such an item can
// take a place from one that's held, since the rest could all wait until last.
internal spec fn is_pressed(from: Int, terms: [Terms]) -> Bool {
  is_due_by(from, terms.size - 1, terms)
}

internal spec fn is_pressed_eligible(terms: [Terms], order: [Int]) -> Bool {
  any from in 0..terms.size { is_pressed(from, terms) and is_eligible(from, terms, order) }
}

// No rule has been broken so far.
internal spec fn is_lawful(terms: [Terms], order: [Int]) -> Bool {
  order.size <= terms.size
    and (every to, from in order {
      is_on_time(from, to, terms) and is_front(from, terms, order[..to])
    })
    and every second in 0..order.size {
      every first in 0..second { order[first] != order[second] }
    }
}

// No rule has been broken, and none will have to be.
internal spec fn is_sound(terms: [Terms], order: [Int]) -> Bool {
  opaque

  is_lawful(terms, order) and has_room(terms, order)
}

// Whether the entrants are all of the eligible items, once each.
internal spec fn are_the_eligible(entrants: [Int], terms: [Terms], order: [Int]) -> Bool {
  entrants.all_distinct(from => from)
    and every from: Int { is_eligible(from, terms, order) == entrants.has(from) }
}

// Whether the generator's next number chose the winner among the entrants.
internal spec fn is_drawn_from(
  entrants: [Int],
  winner: Int,
  before: random.Rng,
  after: random.Rng,
) -> Bool {
  1 <= entrants.size <= Size.largest()
    and entrants.get(roll(before, entrants.size).0) == winner
    and after == roll(before, entrants.size).1
}

// The number that a generator would give, and its state afterward.
internal fn roll(rng: random.Rng, sides: Int) -> (Int, random.Rng) {
  require sides >= 1

  var next = copy rng
  number = next.below(sides)
  (number, next)
}

// No limits are too tight for a new item, since it can wait for its own place.
internal proof fn push_is_sound(terms: [Terms], order: [Int], next: Terms) {
  require is_sound(terms, order)

  claim is_sound(terms + [next], order)

  longer = terms + [next]
  prove every place in order.size - 1..terms.size {
    count_due_by(place, longer, order) == count_due_by(place, terms, order)
  }

  count_held(order, longer.size)
}

internal proof fn release_is_sound(from: Int, terms: [Terms], order: [Int]) {
  require is_sound(terms, order), is_eligible(from, terms, order)

  claim is_sound(terms, order + [from])

  count_held(order + [from], terms.size)
}

proof fn count_held(order: [Int], size: Int) {
  require size >= 0, every from in order { 0 <= from < size }
  require every second in 0..order.size {
    every first in 0..second { order[first] != order[second] }
  }

  decreases order.size

  claim range_list(0, size).count(from => not order.has(from)) == size - order.size

  if order.last() is some(last) {
    sooner = order[..order.size - 1]
    count_held(sooner, size)
    count_differs_at(
      range_list(0, size),
      last,
      from => not order.has(from),
      from => not sooner.has(from),
    )
  }
}

internal proof fn count_after_release(from: Int, place: Int, terms: [Terms], order: [Int]) {
  require is_held(from, terms, order)

  claim count_due_by(place, terms, order + [from])
    == count_due_by(place, terms, order) - Int(is_due_by(from, place, terms))

  longer = order + [from]
  if from <= place {
    count_differs_at(
      range_list(0, place + 1),
      from,
      other => not longer.has(other) and is_due_by(other, place, terms),
      other => not order.has(other) and is_due_by(other, place, terms),
    )
  }
}

// Whether an item is among those that are due by each place that has none to spare.
internal spec fn leaves_room(from: Int, terms: [Terms], order: [Int]) -> Bool {
  every place in order.size..terms.size {
    is_due_by(from, place, terms) or count_due_by(place, terms, order) <= place - order.size
  }
}

// What it takes to be eligible, in a form that's closer to the code.
internal proof fn eligible_when(from: Int, terms: [Terms], order: [Int]) {
  require is_sound(terms, order), is_held(from, terms, order)

  claim order.size <= from + terms[from].later
  claim is_eligible(from, terms, order)
    == (from - terms[from].earlier <= order.size
      and is_front(from, terms, order)
      and leaves_room(from, terms, order))

  count_after_release(from, order.size - 1, terms, order)
}

internal proof fn none_is_late(terms: [Terms], order: [Int]) {
  require is_sound(terms, order)

  claim every from in 0..terms.size {
    if not order.has(from) {
      not is_due_by(from, order.size - 1, terms) and order.size <= from + terms[from].later
    }
  } by {
    count_after_release(from, order.size - 1, terms, order)
  }
}

internal proof fn queues_leave_in_order(terms: [Terms], order: [Int]) {
  require is_sound(terms, order)

  claim every from in order { is_front(from, terms, order) }
}

// The stream can't come to a halt.
internal proof fn something_is_eligible(terms: [Terms], order: [Int]) {
  require is_sound(terms, order), order.size < terms.size

  claim any from in 0..terms.size { is_eligible(from, terms, order) }

  oldest_critical_is_eligible(order.size, terms, order)
}

// Goes on to the first place that has none to spare, or else to the end. Then the oldest of the
// items that are due by it, or of them all, went in no later than the next place, and so can take
// it.
proof fn oldest_critical_is_eligible(place: Int, terms: [Terms], order: [Int]) {
  require is_sound(terms, order), order.size <= place <= terms.size, order.size < terms.size
  require every sooner in order.size..place {
    count_due_by(sooner, terms, order) <= sooner - order.size
  }

  decreases terms.size - place

  claim any from in 0..terms.size { is_eligible(from, terms, order) }

  if place == terms.size {
    count_held(order, terms.size)
    oldest = first_of(terms.size, from => not order.has(from))
    eligible_when(oldest, terms, order)
  } else if count_due_by(place, terms, order) <= place - order.size {
    oldest_critical_is_eligible(place + 1, terms, order)
  } else {
    oldest = first_of(place + 1, from => not order.has(from) and is_due_by(from, place, terms))
    eligible_when(oldest, terms, order)
  }
}

// The first number below `end` that passes the test, or `end` if none does.
spec fn first_of(end: Int, passes: fn(Int) -> Bool) -> Int {
  decreases end

  claim 0 <= result <= max(end, 0) and (result >= end or passes(result))
  claim every number in 0..result { not passes(number) }
  claim range_list(0, end).count(passes) <= max(end, 0) - result

  if end <= 0 { return 0 }
  found = first_of(end - 1, passes)
  if found < end - 1 or passes(end - 1) { found } else { end }
}

// When every item has the same limits, any that's at the front of its queue is eligible, unless
// another is due now.
internal proof fn eligible_with_one_limit(earlier: Int, later: Int, terms: [Terms], order: [Int]) {
  require is_sound(terms, order), terms.size - order.size <= earlier + 1
  require every each in terms { each.earlier == earlier and each.later == later }

  claim every from: Int {
    is_eligible(from, terms, order)
      == (is_held(from, terms, order)
        and is_front(from, terms, order)
        and (from == order.size - later or not is_held(order.size - later, terms, order)))
  } by {
    none_is_late(terms, order)
    if is_eligible(from, terms, order) {
      release_is_sound(from, terms, order)
      none_is_late(terms, order + [from])
    } else if from == order.size - later or not is_held(order.size - later, terms, order) {
      room_with_one_limit(later, terms, order + [from])
    }
  }
}

// When every item has the same `later`, no two are due by the same place. So there's room for them
// all unless one is already late.
proof fn room_with_one_limit(later: Int, terms: [Terms], order: [Int]) {
  require every each in terms { each.later == later }
  require every from in 0..terms.size { order.has(from) or order.size <= from + later }

  claim has_room(terms, order)

  prove every place in order.size - 1..terms.size {
    count_due_by(place, terms, order) <= place + 1 - order.size
  } by {
    count_between(
      place + 1,
      order.size - later,
      place + 1 - later,
      from => not order.has(from) and is_due_by(from, place, terms),
    )
  }
}

proof fn count_between(end: Int, low: Int, high: Int, passes: fn(Int) -> Bool) {
  require every number in 0..end {
    if passes(number) { low <= number < high }
  }

  decreases end

  claim range_list(0, end).count(passes) <= max(0, min(end, high) - low)

  if end > 0 { count_between(end - 1, low, high, passes) }
}

// Goes on with eligible items for as long as there are any.
internal spec fn finished(terms: [Terms], order: [Int]) -> [Int] {
  decreases terms.size - order.size

  if order.size >= terms.size { return order }
  from =
    range_list(0, terms.size).find_where(each => is_eligible(each, terms, order)) else return order
  finished(terms, order + [from])
}

internal proof fn sound_can_finish(terms: [Terms], order: [Int]) {
  require is_sound(terms, order)
  decreases terms.size - order.size

  spec whole = finished(terms, order)

  claim order.is_prefix_of(whole) and whole.size == terms.size and is_lawful(terms, whole)

  if order.size < terms.size {
    something_is_eligible(terms, order)
    if range_list(0, terms.size).find_where(each => is_eligible(each, terms, order)) is some(from) {
      // Each eligible item leaves a history that can be finished too.
      release_is_sound(from, terms, order)
      sound_can_finish(terms, order + [from])
    }
  }
}

internal proof fn lawful_is_eligible(terms: [Terms], whole: [Int], to: Int) {
  require whole.size == terms.size, is_lawful(terms, whole), 0 <= to < whole.size

  claim is_eligible(whole[to], terms, whole[..to])

  lawful_has_room(terms, whole, to + 1)
}

// Works back from the end, when nothing is held.
proof fn lawful_has_room(terms: [Terms], whole: [Int], to: Int) {
  require whole.size == terms.size, is_lawful(terms, whole), 0 <= to <= whole.size
  decreases whole.size - to

  claim has_room(terms, whole[..to])

  order = whole[..to]
  if to == whole.size {
    count_held(whole, terms.size)
  } else {
    from = whole[to]
    lawful_has_room(terms, whole, to + 1)
    prove order + [from] == whole[..to + 1] and is_held(from, terms, order)
    prove every place in to - 1..terms.size {
      count_due_by(place, terms, order + [from])
        == count_due_by(place, terms, order) - Int(is_due_by(from, place, terms))
    }

    // Those that are still held after this one aren't due by its place.
    prove every other in 0..terms.size {
      (order + [from]).has(other) or not is_due_by(other, to, terms)
    } by {
      if not (order + [from]).has(other) { count_after_release(other, to, terms, order + [from]) }
    }

    prove every other in from..terms.size {
      if share_queue(from, other, terms) {
        share_queue(other, other, terms) and other + terms[other].later >= to
      }
    }
  }
}
