// Shuffles an endless stream in bounded memory, while limiting how far any item moves and
// keeping the items that share a key in their original order.

pub module

import hint
import random
import ./buffer { Buffer }
import ./meter
import ./places { out_of_places }
import ./schedule { Schedule, Window }

// Measures how much of the original order survives. Give `record` each released item's `from`.
pub type Meter = meter.Meter
pub type Repeated = meter.Repeated

pub type Places = Int where it >= 0

// How many places an item may move each way. If either is 0 then nothing moves, since one item can
// only gain a place that another loses. To mix well, make `earlier` a quarter to a half of `later`,
// or the same if that's under 10. If it's far above `later`, most items wait until their deadlines
// and leave in order.
pub data Limits { earlier: Places, later: Places }

// An item, with its places in the input and in the output. Both count from 0.
pub data Released<Item> { item: Item, from: Size, to: Size }

// K is the type of the keys. It can be left out if they're Text, or if there are none.
pub type Shuffler<Item: Owned, K: Key + Copy + Owned = Text> {
  pub readonly limits: Limits,
  buffer: Buffer<Item, K>,
  // There's none until an item has a limit that's tighter than the stream's. Until then, looking
  // ahead is far simpler, and callers rely on the order that it gives for each seed.
  schedule: Schedule?,
  rng: random.Rng,
}
  // Memory is bounded.
  claim @buffer.held.size <= @limits.earlier
  // Nothing has come out beyond its limits, and nothing that's held is too late to meet them.
  claim kept_to(@buffer, @limits)

// The same seed, limits and calls always give the same order.
pub fn Shuffler.new(limits: Limits, seed: i128) -> Shuffler<Item, K> {
  claim result.limits == limits and result.pushed().size == 0 and result.order().size == 0
  claim result.generator() == random.new(seed)

  Shuffler { limits, buffer: Buffer(), schedule: none, rng: random.new(seed) }
}

// The number of items that have been pushed and haven't come out.
pub fn Shuffler.held(self) -> Size {
  claim result == @pushed().size - @order().size and result <= @limits.earlier

  @buffer.held.size
}

// Takes the stream's next item. The first `limits.earlier` items fill the buffer, and after that
// each push releases one. Items that are given the same key come out in the order that they went
// in. `earlier` and `later` are the item's own limits, and the stream's apply as well.
pub fn Shuffler.push(
  edit self,
  take item: Item,
  take key: K? = none,
  earlier: Places? = none,
  later: Places? = none,
) -> Released<Item>? {
  claim @limits == old @limits
    and identical(@pushed(), (old self).pushed() + [Arrival { item: old item, key: old key }])
  claim (result is none) == ((old self).held() < @limits.earlier)
  claim @has_released(result, (old self).order())
  claim if result is some(released) { @drew_fairly(released.from, old self) }
  claim if result is none { @generator() == (old self).generator() }
  claim never panics except [out_of_places]
  claim terminates

  own = Limits { earlier: tighter(earlier, @limits.earlier), later: tighter(later, @limits.later) }
  if @schedule is none and own != @limits { @schedule = schedule_for(@buffer, @limits) }
  if edit @schedule is some(schedule) {
    schedule.add(@buffer.arrived, window_at(@buffer.arrived, own), @buffer.newest_with(key))
  }

  @buffer.add(item, key)
  if @buffer.held.size <= @limits.earlier { return none }
  release(edit @buffer, edit @schedule, @limits, edit @rng)
}

// Releases an item without taking one, or returns none if the buffer is empty. Call it until then
// when the stream ends. It's also safe in mid-stream, though there's less to choose from.
pub fn Shuffler.pop(edit self) -> Released<Item>? {
  claim @limits == old @limits and identical(@pushed(), (old self).pushed())
  claim (result is none) == ((old self).held() == 0)
  claim @has_released(result, (old self).order())
  claim if result is some(released) { @drew_fairly(released.from, old self) }
  claim if result is none { @generator() == (old self).generator() }
  claim never panics
  claim terminates

  if @buffer.held.is_empty() { return none }
  release(edit @buffer, edit @schedule, @limits, edit @rng)
}

fn tighter(own: Places?, stream: Places) -> Places { min(own else stream, stream) }

fn window_at(position: Int, limits: Limits) -> Window {
  Window { first: position - limits.earlier, last: i128(position) + limits.later }
}

// Schedules the items that are already held, which all have the stream's limits.
fn schedule_for<Item: Owned, K: Key + Copy + Owned>(
  buffer: Buffer<Item, K>,
  limits: Limits,
) -> Schedule {
  hint.no_inline()
  var schedule = Schedule(now: buffer.departed()), ahead = Map<Int, Int>()
  for position in buffer.held.keys().sorted() {
    schedule.add(position, window_at(position, limits), ahead.get(position))
    if buffer.held[position].follower is some(follower) { ahead[follower] = position }
  }

  schedule
}

// Without a schedule, no pick can be too early, because the buffer only has items that may take the
// next place.
fn release<Item: Owned, K: Key + Copy + Owned>(
  edit buffer: Buffer<Item, K>,
  edit schedule: Schedule?,
  limits: Limits,
  edit rng: random.Rng,
) -> Released<Item> {
  proved require 1 <= buffer.held.size <= limits.earlier + 1 and kept_to(buffer, limits)

  claim kept_to(buffer, limits) and identical(buffer.arrivals, old buffer.arrivals)
  claim buffer.departures == old buffer.departures + [result.from]
  claim result.to == old buffer.departures.size
    and identical(result.item, buffer.arrivals[result.from].item)

  claim is_fair_draw(
    result.from,
    (old buffer.ready).keys(),
    buffer.arrivals,
    old buffer.departures,
    limits,
    old rng,
    rng,
  )

  proof buffer.something_is_ready(buffer.held.key_at(0))
  prove every position: Int {
    if is_eligible(position, buffer.arrivals, buffer.departures, limits) {
      buffer.ready.keys().has(position)
    }
  } by {
    eligible_is_ready(buffer, limits, position)
  }

  to = buffer.departed()
  from = if edit schedule is some(scheduled) {
    picked = scheduled.pick(edit rng)
    scheduled.remove(picked, buffer.held[picked].follower)
    picked
  } else {
    due_item(buffer, limits) else buffer.ready.key_at(rng.below(buffer.ready.size))
  }

  Released { item: buffer.remove(from), from, to }
}

// Looks ahead, and returns the position of the item that has to go next, if there is one.
//
// Every item has the same allowance, so the deadlines are all different and in order of arrival. If
// the oldest item can wait one more place, the second oldest can wait two, and so on. Then any pick
// leaves time for the rest. If it can't wait, any other pick would make it late. Keys change none
// of this, since they never stand in the way of the oldest item.
fn due_item<Item: Owned, K: Key + Copy + Owned>(buffer: Buffer<Item, K>, limits: Limits) -> Int? {
  proved require kept_to(buffer, limits)

  // An item is returned exactly when waiting would make it late, and no key holds it back.
  claim every from, _ in buffer.held {
    (result == from) == (buffer.departures.size + 1 - from > limits.later)
  }

  claim if result is some(from) { buffer.ready.has(from) }

  position = buffer.departed() - limits.later
  if buffer.held.has(position) { position } else { none }
}

// The claims are written in these terms, which are never compiled.

pub type Arrival<Item, K> = buffer.Arrival<Item, K>

// Every item that has been pushed, with its key, in order.
pub spec fn Shuffler.pushed(self) -> [Arrival<Item, K>] { @buffer.arrivals }

// For each item that has come out, its place in the input.
pub spec fn Shuffler.order(self) -> [Int] { @buffer.departures }

// The state of the random numbers. It starts from the seed, and only a draw changes it.
pub spec fn Shuffler.generator(self) -> random.Rng { @rng }

// Whether the output has grown by just what a call returned, with the right item and places.
pub spec fn Shuffler.has_released(self, returned: Released<Item>?, before: [Int]) -> Bool {
  released = returned else return @order() == before
  @order() == before + [released.from]
    and released.to == before.size
    and 0 <= released.from < @pushed().size
    and identical(released.item, @pushed()[released.from].item)
}

// Whether the item that a call released was drawn fairly. `before` is the shuffler before the call.
// The entrants are lined up without looking at the generator, so their order can't rig the draw.
pub spec fn Shuffler.drew_fairly(self, from: Int, before: Shuffler<Item, K>) -> Bool {
  newcomer = before.pushed().size
  entrants = before.buffer.ready.keys()
    + if is_eligible(newcomer, @pushed(), before.order(), @limits) { [newcomer] } else { [] }

  is_fair_draw(from, entrants, @pushed(), before.order(), @limits, before.rng, @rng)
}

// Either the winner was the only eligible item and the generator was left alone, or else the
// entrants were all of the eligible ones, once each, and the generator's next number chose.
spec fn is_fair_draw<Item, K: Equal>(
  winner: Int,
  entrants: [Int],
  pushed: [Arrival<Item, K>],
  order: [Int],
  limits: Limits,
  rng_before: random.Rng,
  rng_after: random.Rng,
) -> Bool {
  if rng_after == rng_before
      and every from: Int { is_eligible(from, pushed, order, limits) == (from == winner) } {
    return true
  }

  1 <= entrants.size <= Size.largest()
    and entrants.all_distinct(from => from)
    and (every from: Int {
      is_eligible(from, pushed, order, limits) == entrants.has(from)
    })
    and entrants.get(roll(rng_before, entrants.size).0) == winner
    and rng_after == roll(rng_before, entrants.size).1
}

// Whether an item could come out next without a rule being broken, then or later.
spec fn is_eligible<Item, K: Equal>(
  from: Int,
  pushed: [Arrival<Item, K>],
  order: [Int],
  limits: Limits,
) -> Bool {
  0 <= from < pushed.size
    and not order.has(from)
    and from - order.size <= limits.earlier
    and every other in 0..pushed.size {
      if other != from and not order.has(other) {
        order.size + 1 - other <= limits.later
          and (other > from or pushed[from].key is none or pushed[other].key != pushed[from].key)
      }
    }
}

proof fn eligible_is_ready<Item: Owned, K: Key + Copy + Owned>(
  buffer: Buffer<Item, K>,
  limits: Limits,
  from: Int,
) {
  require is_eligible(from, buffer.arrivals, buffer.departures, limits)

  claim buffer.ready.keys().has(from)
}

// The number that a generator would give, and its state afterward.
fn roll(rng: random.Rng, sides: Int) -> (Int, random.Rng) {
  require sides >= 1

  var next = copy rng
  number = next.below(sides)
  (number, next)
}

spec fn kept_to<Item: Owned, K: Key + Copy + Owned>(
  buffer: Buffer<Item, K>,
  limits: Limits,
) -> Bool {
  (every to, from in buffer.departures { from - limits.earlier <= to <= from + limits.later })
    and every from, _ in buffer.held { buffer.departures.size <= from + limits.later }
}
