// Shuffles an endless stream in bounded memory, while limiting how far any item moves and
// keeping the items that share a key in their original order.

pub module

import random
import ./buffer { Buffer, share_key }
import ./meter
import ./places { out_of_places }
import ./rules { are_the_eligible, is_drawn_from, is_eligible, is_sound }
import ./schedule { Schedule, Window }

// Measures how much of the original order survives. Give `record` each released item's `from`.
pub type Meter = meter.Meter
pub type Repeated = meter.Repeated

pub type Places = Int where it >= 0

// How many places an item may move each way. If either is 0 then nothing moves, since one item can
// only gain a place that another loses. To mix well, make `earlier` a quarter to a half of `later`,
// or the same if that's under 10. If it's far above `later`, most items wait until their deadlines
// and leave in order.
pub data Limits { earlier: Places, later: Places }

// An item, with its places in the input and in the output. Both count from 0.
pub data Released<Item> { item: Item, from: Size, to: Size }

// What `pop` takes as its key. Pass a K, and Stet wraps it.
//
// The layers keep a key that's missing apart from one that's left out, which is `some(some(none))`.
// Stet never wraps an optional, so it refuses a `K?`, and the `K??` from a table of optional keys.
// A chain or a branch that comes to none gives the outermost none, which matches no item.
pub type PopKey<K> = K???

// K is the type of the keys. It can be left out if they're Text, or if there are none.
pub type Shuffler<Item: Owned, K: Key + Copy + Owned = Text> {
  pub readonly limits: Limits,
  buffer: Buffer<Item, K>,
  // There's none until an item has a limit that's tighter than the stream's. Until then, looking
  // ahead is far simpler, and callers rely on the order that it gives for each seed.
  schedule: Schedule?,
  rng: random.Rng,

  // What each item was promised, and the items in the last scheduled draw, for proofs. They take no
  // memory.
  promised: ProofOnly<List<Terms>>,
  entrants: ProofOnly<List<Int>>,
}
  // Memory is bounded.
  claim @buffer.held.size <= @limits.earlier
  // Nothing has come out beyond its limits, and nothing that's held is too late to meet them.
  claim kept_to(@buffer, @limits)
  claim every to, from in @buffer.departures { rules.is_on_time(from, to, @promised) }
  claim is_sound(@promised, @buffer.departures) and queues_are_keys(@promised, @buffer.arrivals)
  claim is_up_to_date(@schedule, @limits, @promised, @buffer.departures)

// The same seed, limits and calls always give the same order.
pub fn Shuffler.new(limits: Limits, seed: i128) -> Shuffler<Item, K> {
  claim result.limits == limits and result.pushed().size == 0 and result.order().size == 0
  claim result.terms().size == 0
  claim result.generator() == random.new(seed)

  Shuffler {
    limits,
    buffer: Buffer(),
    schedule: none,
    rng: random.new(seed),
    promised: proof_only([]),
    entrants: proof_only([]),
  }
}

// The number of items that have been pushed and haven't come out.
pub fn Shuffler.held(self) -> Size {
  claim result == @pushed().size - @order().size and result <= @limits.earlier

  @buffer.held.size
}

// Takes the stream's next item. The first `limits.earlier` items fill the buffer, and after that
// each push releases one. Items that are given the same key come out in the order that they went
// in. `earlier` and `later` are the item's own limits, and the stream's apply as well.
pub fn Shuffler.push(
  edit self,
  take item: Item,
  take key: K? = none,
  earlier: Places? = none,
  later: Places? = none,
) -> Released<Item>? {
  claim @limits == old @limits
    and identical(@pushed(), (old self).pushed() + [Arrival { item: old item, key: old key }])
  claim @terms().last() is some(own)
    and @terms() == (old self).terms() + [own]
    and own.earlier == min(earlier else @limits.earlier, @limits.earlier)
    and own.later == min(later else @limits.later, @limits.later)
  claim (result is none) == ((old self).held() < @limits.earlier)
  claim @has_released(result, (old self).order())
  claim if result is some(released) { @drew_fairly(released.from, old self) }

  // With a schedule, the entrants come from a call that's never shown the generator.
  claim if result is not none and @schedule is not none and @terms().last() is some(own) {
    @entrants
      == scheduled_next(
        old @schedule,
        old @buffer,
        @limits,
        Limits { earlier: own.earlier, later: own.later },
        old key,
        old @promised,
        proof_only(own),
      ).entrants()
  }

  claim if result is none { @generator() == (old self).generator() }
  claim never panics except [out_of_places]
  claim terminates

  own = Limits { earlier: tighter(earlier, @limits.earlier), later: tighter(later, @limits.later) }
  spec terms = Terms {
    earlier: own.earlier,
    later: own.later,
    queue: queue_for(key, @buffer.arrivals, @promised),
  }

  proof rules.push_is_sound(@promised, @buffer.departures, terms)
  if @schedule is not none or own != @limits {
    @schedule =
      scheduled_next(@schedule.take(), @buffer, @limits, own, key, @promised, proof_only(terms))
  }

  @promised = proof_only(@promised + [terms])
  @buffer.add(item, key)
  if @buffer.held.size <= @limits.earlier { return none }

  proof ready_is_front(@buffer, @promised)
  @entrants = proof_only(entrants_of(@buffer, @schedule))
  release(edit @buffer, edit @schedule, @limits, wanted: none, edit @rng, @promised)
}

// Releases an item without taking one, or returns none if the buffer is empty. Call it until then
// when the stream ends. It's also safe in mid-stream, though there's less to choose from.
//
// Given a key, it releases the oldest held item with that key, or returns none if there isn't one.
// Limits still hold. If that item can't take the next place without breaking one, its own or
// another's, an item that doesn't have the key is released instead: one that could come to be in
// the way, or else one that's drawn at random. So call it until it returns none, and pass on all
// that it gives you. A key of none releases nothing.
pub fn Shuffler.pop(edit self, key: PopKey<K> = some(some(none))) -> Released<Item>? {
  spec is_plain = key is some(some(none))

  claim @limits == old @limits
    and identical(@pushed(), (old self).pushed())
    and @terms() == (old self).terms()
  claim (result is not none) == match key {
    some(some(some(chosen))) => (old self).holds_key(chosen)
    else => is_plain and (old self).held() > 0
  }

  claim @has_released(result, (old self).order())
  claim if is_plain and result is some(released) { @drew_fairly(released.from, old self) }
  claim if key is some(some(some(chosen))) and result is some(released) {
    (old self).gives_for_key(chosen, released.from)
  }

  // The key's own item takes no draw. Another is drawn as in a plain pop, unless a pressed one can
  // go.
  claim if key is some(some(some(chosen))) and result is some(released) {
    if (old self).holds(released.from, chosen) {
      @generator() == (old self).generator()
    } else if rules.is_pressed_eligible(@terms(), (old self).order()) {
      rules.is_pressed(released.from, @terms()) and @generator() == (old self).generator()
    } else {
      @drew_fairly(released.from, old self)
    }
  }

  claim if result is none { @generator() == (old self).generator() }
  claim if result is none { identical(self, old self) }
  claim never panics
  claim terminates

  if @buffer.held.is_empty() { return none }
  some(some(given)) = key else return none
  wanted = if given is some(chosen) { some(try @buffer.oldest_with(chosen)) } else { none }
  release(edit @buffer, edit @schedule, @limits, wanted, edit @rng, @promised)
}

fn tighter(own: Places?, stream: Places) -> Places { min(own else stream, stream) }

fn window_at(position: Size, limits: Limits) -> Window {
  Window { first: position - limits.earlier, last: i128(position) + limits.later }
}

// Schedules the item that's about to be added to the buffer, and starts a schedule if there's none.
fn scheduled_next<Item: Owned, K: Key + Copy + Owned>(
  take schedule: Schedule?,
  buffer: Buffer<Item, K>,
  limits: Limits,
  own: Limits,
  key: K?,
  terms: ProofOnly<List<Terms>>,
  next: ProofOnly<Terms>,
) -> Schedule {
  proved require queues_are_keys(terms, buffer.arrivals) and buffer.held.size <= limits.earlier
  proved require is_up_to_date(schedule, limits, terms, buffer.departures)
  proved require next.earlier == own.earlier <= limits.earlier
    and next.later == own.later <= limits.later
  proved require next.queue == queue_for(key, buffer.arrivals, terms)

  claim is_up_to_date(result, limits, terms + [next], buffer.departures)
  claim never panics
  claim terminates

  var scheduled = schedule else schedule_for(buffer, limits, terms)
  proof scheduled.size_is_bounded(buffer.held.keys())
  scheduled.add(
    buffer.arrived,
    window_at(buffer.arrived, own),
    buffer.newest_with(key),
    proof_only(next.queue),
  )
  scheduled
}

// Schedules the items that are already held, which all have the stream's limits.
fn schedule_for<Item: Owned, K: Key + Copy + Owned>(
  buffer: Buffer<Item, K>,
  limits: Limits,
  terms: ProofOnly<List<Terms>>,
) -> Schedule {
  proved require queues_are_keys(terms, buffer.arrivals) and all_have(limits, terms)

  claim result.copies(terms, buffer.departures, terms.size)
    and result.width() <= 4 * buffer.held.size + 1
  claim never panics
  claim terminates

  var schedule = Schedule(now: buffer.departed()), ahead = Map<Int, Int>()
  positions = buffer.held.keys().sorted()
  prove every second in 0..positions.size {
    every first in 0..second { positions[first] < positions[second] }
  }

  prove every position: Int { positions.has(position) == buffer.held.has(position) }
  for at, position in positions {
    invariant schedule.copies(terms, buffer.departures, positions.get(at) else terms.size)
    invariant schedule.size() == at and schedule.width() <= 4 * at + 1
    invariant every follower, older in ahead { buffer.held.get(older)?.follower == follower }
    invariant every older, entry in buffer.held {
      if older < (positions.get(at) else terms.size) and entry.follower is some(follower) {
        ahead.has(follower)
      }
    }

    proof link_is_back(schedule, buffer, terms, position, ahead.get(position))
    schedule.add(
      position,
      window_at(position, limits),
      ahead.get(position),
      proof_only(terms[position].queue),
    )
    if buffer.held[position].follower is some(follower) { ahead[follower] = position }
  }

  schedule
}

// Releases the wanted item if the limits allow, and another if they don't. If none is wanted, it
// draws one.
//
// This and the buffer's `add` and `remove` are inline so that a stream with no schedule doesn't pay
// for the code that uses one.
inline fn release<Item: Owned, K: Key + Copy + Owned>(
  edit buffer: Buffer<Item, K>,
  edit schedule: Schedule?,
  limits: Limits,
  wanted: Int?,
  edit rng: random.Rng,
  terms: ProofOnly<List<Terms>>,
) -> Released<Item> {
  proved require 1 <= buffer.held.size <= limits.earlier + 1
    and queues_are_keys(terms, buffer.arrivals)
  proved require is_sound(terms, buffer.departures)
    and is_up_to_date(schedule, limits, terms, buffer.departures)
  proved require wanted is not some(position) or buffer.ready.has(position)

  claim is_sound(terms, buffer.departures)
    and is_up_to_date(schedule, limits, terms, buffer.departures)
  claim kept_to(buffer, limits) and identical(buffer.arrivals, old buffer.arrivals)
  claim every to, from in buffer.departures { rules.is_on_time(from, to, terms) }
  claim (schedule is none) == (old schedule is none)
  claim buffer.departures == old buffer.departures + [result.from]
  claim result.to == old buffer.departures.size
    and identical(result.item, buffer.arrivals[result.from].item)

  claim is_right_pick(
    result.from,
    wanted,
    entrants_of(old buffer, old schedule),
    terms,
    old buffer.departures,
    old rng,
    rng,
  )

  to = buffer.departed()
  from = if edit schedule is some(scheduled) {
    scheduled_pick(buffer, edit scheduled, wanted, edit rng, terms)
  } else {
    plain_pick(buffer, limits, wanted, edit rng, terms)
  }

  proof ready_is_front(buffer, terms)

  // The pick was eligible, so all that's still held can keep its limits.
  proof rules.release_is_sound(from, terms, buffer.departures)
  item = buffer.remove(from)
  proof sound_is_kept_to(buffer, limits, terms)
  Released { item, from, to }
}

// Picks the next item, and takes it off the schedule.
fn scheduled_pick<Item: Owned, K: Key + Copy + Owned>(
  buffer: Buffer<Item, K>,
  edit schedule: Schedule,
  wanted: Int?,
  edit rng: random.Rng,
  terms: ProofOnly<List<Terms>>,
) -> Int {
  proved require buffer.held.size >= 1 and queues_are_keys(terms, buffer.arrivals)
  proved require is_sound(terms, buffer.departures) and schedule.mirrors(terms, buffer.departures)

  claim is_eligible(result, terms, buffer.departures)
  claim is_right_pick(
    result,
    wanted,
    (old schedule).entrants(),
    terms,
    buffer.departures,
    old rng,
    rng,
  )
  claim schedule.mirrors(terms, buffer.departures + [result])
    and schedule.width() == (old schedule).width()
  claim never panics
  claim terminates

  proof rules.something_is_eligible(terms, buffer.departures)
  proof schedule.entrants_are_eligible(terms, buffer.departures)
  proof schedule.pressed_are_lined_up(terms, buffer.departures)
  from = if wanted is some(position) {
    schedule.pick_toward(position, edit rng)
  } else {
    schedule.pick(edit rng)
  }

  prove schedule.entrants().has(from) and buffer.held.has(from)
  proof link_is_forward(schedule, buffer, terms, from)
  schedule.remove(from, buffer.held[from].follower)
  from
}

// Picks the next item when all have the stream's limits. No pick can be too early, because the
// buffer only has items that may take the next place.
fn plain_pick<Item: Owned, K: Key + Copy + Owned>(
  buffer: Buffer<Item, K>,
  limits: Limits,
  wanted: Int?,
  edit rng: random.Rng,
  terms: ProofOnly<List<Terms>>,
) -> Int {
  proved require 1 <= buffer.held.size <= limits.earlier + 1
    and queues_are_keys(terms, buffer.arrivals)
  proved require is_sound(terms, buffer.departures) and all_have(limits, terms)
  proved require wanted is not some(position) or buffer.ready.has(position)

  claim is_eligible(result, terms, buffer.departures)
  claim is_right_pick(result, wanted, buffer.ready.keys(), terms, buffer.departures, old rng, rng)
  claim never panics
  claim terminates

  proof sound_is_kept_to(buffer, limits, terms)
  proof ready_is_front(buffer, terms)
  proof rules.something_is_eligible(terms, buffer.departures)
  proof rules.eligible_with_one_limit(limits.earlier, limits.later, terms, buffer.departures)
  if due_item(buffer, limits) is some(due) {
    prove every from: Int { is_eligible(from, terms, buffer.departures) == (from == due) }
    return due
  }

  prove every from: Int {
    is_eligible(from, terms, buffer.departures) == buffer.ready.has(from)
  }

  prove are_the_eligible(buffer.ready.keys(), terms, buffer.departures)
  wanted else buffer.ready.key_at(rng.below(buffer.ready.size))
}

// Looks ahead, and returns the position of the item that has to go next, if there is one.
//
// Every item has the same allowance, so the deadlines are all different and in order of arrival. If
// the oldest item can wait one more place, the second oldest can wait two, and so on. Then any pick
// leaves time for the rest. If it can't wait, any other pick would make it late. Keys change none
// of this, since they never stand in the way of the oldest item.
fn due_item<Item: Owned, K: Key + Copy + Owned>(buffer: Buffer<Item, K>, limits: Limits) -> Int? {
  proved require kept_to(buffer, limits)

  // An item is returned exactly when waiting would make it late, and no key holds it back.
  claim every from, _ in buffer.held {
    (result == from) == (buffer.departures.size + 1 - from > limits.later)
  }

  claim if result is some(from) { buffer.ready.has(from) }

  position = buffer.departed() - limits.later
  if buffer.held.has(position) { position } else { none }
}

// The claims are written in these terms, which are never compiled.

pub type Arrival<Item, K> = buffer.Arrival<Item, K>

pub type Terms = rules.Terms

// Every item that has been pushed, with its key, in order.
pub spec fn Shuffler.pushed(self) -> [Arrival<Item, K>] { @buffer.arrivals }

// For each of those, the limits that apply to it.
pub spec fn Shuffler.terms(self) -> [Terms] { @promised }

// For each item that has come out, its place in the input.
pub spec fn Shuffler.order(self) -> [Int] { @buffer.departures }

// The state of the random numbers. It starts from the seed, and only a draw changes it.
pub spec fn Shuffler.generator(self) -> random.Rng { @rng }

// How many entries the shuffler stores to keep track of items' own limits.
pub spec fn Shuffler.schedule_footprint(self) -> Int { @schedule?.footprint() else 0 }

pub proof fn Shuffler.schedule_is_bounded(self) {
  claim @schedule_footprint() <= 17 * (@limits.earlier + 1)

  if @schedule is some(schedule) {
    schedule.size_is_bounded(@buffer.held.keys())
    schedule.footprint_is_bounded()
  }
}

// Whether the output has grown by just what a call returned, with the right item and places.
pub spec fn Shuffler.has_released(self, returned: Released<Item>?, before: [Int]) -> Bool {
  released = returned else return @order() == before
  @order() == before + [released.from]
    and released.to == before.size
    and 0 <= released.from < @pushed().size
    and identical(released.item, @pushed()[released.from].item)
}

// Whether the item that a call released was drawn fairly. `before` is the shuffler before the call.
// The entrants are lined up without looking at the generator, so their order can't rig the draw.
pub spec fn Shuffler.drew_fairly(self, from: Int, before: Shuffler<Item, K>) -> Bool {
  newcomer = before.pushed().size
  entrants = if @pushed().size == newcomer {
    entrants_of(before.buffer, before.schedule)
  } else if @schedule is not none {
    @entrants
  } else {
    before.buffer.ready.keys()
      + if rules.is_front(newcomer, @terms(), before.order()) { [newcomer] } else { [] }
  }

  is_fair_draw(from, entrants, @terms(), before.order(), before.rng, @rng)
}

// Whether the item from this place has the key, and hasn't come out.
pub spec fn Shuffler.holds(self, from: Int, key: K) -> Bool {
  0 <= from < @pushed().size and @pushed()[from].key == key and not @order().has(from)
}

pub spec fn Shuffler.holds_key(self, key: K) -> Bool {
  any from in 0..@pushed().size { @holds(from, key) }
}

// Whether a pop by key may release this item. If the key's oldest is eligible then it has to be
// that one, and otherwise it has to be one that doesn't have the key.
pub spec fn Shuffler.gives_for_key(self, key: K, from: Int) -> Bool {
  every oldest in 0..@pushed().size {
    if @holds(oldest, key) and every older in 0..oldest { not @holds(older, key) } {
      if is_eligible(oldest, @terms(), @order()) { from == oldest } else { not @holds(from, key) }
    }
  }
}

spec fn entrants_of<Item: Owned, K: Key + Copy + Owned>(
  buffer: Buffer<Item, K>,
  schedule: Schedule?,
) -> [Int] {
  if schedule is some(scheduled) { scheduled.entrants() } else { buffer.ready.keys() }
}

// A wanted item wins exactly when it's eligible, with no draw. Failing that, so does a pressed one.
// Otherwise, or if none is wanted, the draw is fair.
spec fn is_right_pick(
  winner: Int,
  wanted: Int?,
  entrants: [Int],
  terms: [Terms],
  order: [Int],
  rng_before: random.Rng,
  rng_after: random.Rng,
) -> Bool {
  if wanted is some(position) {
    if is_eligible(position, terms, order) { return winner == position and rng_after == rng_before }
    if winner == position { return false }
    if rules.is_pressed_eligible(terms, order) {
      return rules.is_pressed(winner, terms) and rng_after == rng_before
    }
  }

  is_fair_draw(winner, entrants, terms, order, rng_before, rng_after)
}

// Either the winner was the only eligible item and the generator was left alone, or else the
// entrants were all of the eligible ones, once each, and the generator's next number chose.
spec fn is_fair_draw(
  winner: Int,
  entrants: [Int],
  terms: [Terms],
  order: [Int],
  rng_before: random.Rng,
  rng_after: random.Rng,
) -> Bool {
  if rng_after == rng_before
      and every from: Int { is_eligible(from, terms, order) == (from == winner) } {
    return true
  }

  are_the_eligible(entrants, terms, order)
    and is_drawn_from(entrants, winner, rng_before, rng_after)
}

spec fn all_have(limits: Limits, terms: [Terms]) -> Bool {
  every own in terms { own.earlier == limits.earlier and own.later == limits.later }
}

// Whether there's a schedule if any item needs one, and it's true to the history and no larger than
// the limits allow.
spec fn is_up_to_date(schedule: Schedule?, limits: Limits, terms: [Terms], order: [Int]) -> Bool {
  scheduled = schedule else return all_have(limits, terms)
  scheduled.mirrors(terms, order)
    and scheduled.width() <= 4 * (limits.earlier + 1)
    and every own in terms { own.earlier <= limits.earlier and own.later <= limits.later }
}

spec fn queues_are_keys<Item, K: Equal>(terms: [Terms], pushed: [Arrival<Item, K>]) -> Bool {
  terms.size == pushed.size
    and (every from, own in terms { own.queue <= from })
    and every a in 0..terms.size {
      every b in 0..terms.size {
        (terms[a].queue == terms[b].queue) == (a == b or share_key(pushed, a, b))
      }
    }
}

// A queue is named after the position of its first item.
spec fn queue_for<Item, K: Equal>(key: K?, pushed: [Arrival<Item, K>], terms: [Terms]) -> Int {
  if key is not none
      and pushed.find_where(arrival => arrival.key == key) is some(at)
      and terms.get(at) is some(own) {
    return own.queue
  }

  pushed.size
}

spec fn kept_to<Item: Owned, K: Key + Copy + Owned>(
  buffer: Buffer<Item, K>,
  limits: Limits,
) -> Bool {
  (every to, from in buffer.departures { from - limits.earlier <= to <= from + limits.later })
    and every from, _ in buffer.held { buffer.departures.size <= from + limits.later }
}

proof fn ready_is_front<Item: Owned, K: Key + Copy + Owned>(
  buffer: Buffer<Item, K>,
  terms: [Terms],
) {
  require queues_are_keys(terms, buffer.arrivals)

  claim every from: Int {
    buffer.held.has(from) == rules.is_held(from, terms, buffer.departures)
  }

  claim every from: Int {
    buffer.ready.has(from)
      == (buffer.held.has(from) and rules.is_front(from, terms, buffer.departures))
  }
}

proof fn sound_is_kept_to<Item: Owned, K: Key + Copy + Owned>(
  buffer: Buffer<Item, K>,
  limits: Limits,
  terms: [Terms],
) {
  require is_sound(terms, buffer.departures), terms.size == buffer.arrived
  require every own in terms { own.earlier <= limits.earlier and own.later <= limits.later }

  claim kept_to(buffer, limits)
  claim every to, from in buffer.departures { rules.is_on_time(from, to, terms) }

  rules.none_is_late(terms, buffer.departures)
  prove every from, _ in buffer.held {
    rules.is_held(from, terms, buffer.departures) and terms[from].later <= limits.later
  }
}

// The item that a held one follows is the newest in its queue, of those that are before it.
proof fn link_is_back<Item: Owned, K: Key + Copy + Owned>(
  schedule: Schedule,
  buffer: Buffer<Item, K>,
  terms: [Terms],
  position: Int,
  ahead: Int?,
) {
  require queues_are_keys(terms, buffer.arrivals), buffer.held.has(position)
  require schedule.copies(terms, buffer.departures, position)
  require ahead is not some(older) or buffer.held.get(older)?.follower == position
  require every _, entry in buffer.held { entry.follower != position or ahead is not none }

  claim schedule.is_back_of(terms[position].queue, ahead)

  prove every older in 0..position {
    if buffer.held.has(older) and share_key(buffer.arrivals, older, position) {
      ahead is some(at) and older <= at
    }
  } by {
    buffer.something_is_ahead(older, position)
  }
}

// The item that follows a held one is the next in its queue.
proof fn link_is_forward<Item: Owned, K: Key + Copy + Owned>(
  schedule: Schedule,
  buffer: Buffer<Item, K>,
  terms: [Terms],
  position: Int,
) {
  require queues_are_keys(terms, buffer.arrivals), buffer.held.has(position)
  require schedule.mirrors(terms, buffer.departures)

  claim schedule.is_followed_by(position, buffer.held[position].follower)

  prove every other: Int { schedule.has(other) == buffer.held.has(other) }
}
