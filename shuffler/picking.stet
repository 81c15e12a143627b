// Picks the next item and releases it. There's one way to pick with a schedule, and a far simpler
// one without. Both are proved to make the same kind of pick, `is_right_pick`.

part of leash

// Releases the wanted item if the limits allow, and another if they don't. If none is wanted, it
// draws one.
//
// This and the buffer's `add` and `remove` are inline so that a stream with no schedule doesn't pay
// for the code that uses one.
inline fn release<Item: Owned, K: Key + Copy + Owned>(
  edit buffer: Buffer<Item, K>,
  edit schedule: Schedule?,
  limits: Limits,
  wanted: Int?,
  edit rng: random.Rng,
  terms: ProofOnly<List<Terms>>,
) -> Released<Item> {
  proved require 1 <= buffer.held.size <= limits.earlier + 1
    and queues_are_keys(terms, buffer.arrivals)
  proved require is_sound(terms, buffer.departures)
    and is_up_to_date(schedule, limits, terms, buffer.departures)
  proved require wanted is not some(position) or buffer.ready.has(position)

  claim is_sound(terms, buffer.departures)
    and is_up_to_date(schedule, limits, terms, buffer.departures)
  claim kept_to(buffer, limits) and identical(buffer.arrivals, old buffer.arrivals)
  claim every to, from in buffer.departures { rules.is_on_time(from, to, terms) }
  claim (schedule is none) == (old schedule is none)
  claim buffer.departures == old buffer.departures + [result.from]
  claim result.to == old buffer.departures.size
    and identical(result.item, buffer.arrivals[result.from].item)

  claim is_right_pick(
    result.from,
    wanted,
    entrants_of(old buffer.ready.keys(), old schedule),
    terms,
    old buffer.departures,
    old rng,
    rng,
  )

  to = buffer.departed()
  from = if edit schedule is some(scheduled) {
    scheduled_pick(buffer, edit scheduled, wanted, edit rng, terms)
  } else {
    plain_pick(buffer, limits, wanted, edit rng, terms)
  }

  proof ready_is_front(buffer, terms)

  // The pick was eligible, so all that's still held can keep its limits.
  proof rules.release_is_sound(from, terms, buffer.departures)
  item = buffer.remove(from)
  proof sound_is_kept_to(buffer, limits, terms)
  Released { item, from, to }
}

// Picks the next item, and takes it off the schedule.
fn scheduled_pick<Item: Owned, K: Key + Copy + Owned>(
  buffer: Buffer<Item, K>,
  edit schedule: Schedule,
  wanted: Int?,
  edit rng: random.Rng,
  terms: ProofOnly<List<Terms>>,
) -> Int {
  proved require buffer.held.size >= 1 and queues_are_keys(terms, buffer.arrivals)
  proved require is_sound(terms, buffer.departures) and schedule.mirrors(terms, buffer.departures)

  claim is_eligible(result, terms, buffer.departures)
  claim is_right_pick(
    result,
    wanted,
    (old schedule).entrants(),
    terms,
    buffer.departures,
    old rng,
    rng,
  )
  claim schedule.mirrors(terms, buffer.departures + [result])
    and schedule.width() == (old schedule).width()
  claim never panics
  claim terminates

  proof rules.something_is_eligible(terms, buffer.departures)
  proof schedule.entrants_are_eligible(terms, buffer.departures)
  proof schedule.most_pressed_is_right(terms, buffer.departures)
  from = if wanted is some(position) {
    schedule.pick_toward(position, edit rng)
  } else {
    schedule.pick(edit rng)
  }

  prove schedule.entrants().has(from) and buffer.held.has(from)
  proof link_is_forward(schedule, buffer, terms, from)
  schedule.remove(from, buffer.held[from].follower)
  from
}

// Picks the next item when all have the stream's limits. No pick can be too early, because the
// buffer only has items that may take the next place.
fn plain_pick<Item: Owned, K: Key + Copy + Owned>(
  buffer: Buffer<Item, K>,
  limits: Limits,
  wanted: Int?,
  edit rng: random.Rng,
  terms: ProofOnly<List<Terms>>,
) -> Int {
  proved require 1 <= buffer.held.size <= limits.earlier + 1
    and queues_are_keys(terms, buffer.arrivals)
  proved require is_sound(terms, buffer.departures) and all_have(limits, terms)
  proved require wanted is not some(position) or buffer.ready.has(position)

  claim is_eligible(result, terms, buffer.departures)
  claim is_right_pick(result, wanted, buffer.ready.keys(), terms, buffer.departures, old rng, rng)
  claim never panics
  claim terminates

  proof sound_is_kept_to(buffer, limits, terms)
  proof ready_is_front(buffer, terms)
  proof rules.something_is_eligible(terms, buffer.departures)
  proof rules.eligible_with_one_limit(limits.earlier, limits.later, terms, buffer.departures)
  if due_item(buffer, limits) is some(due) {
    prove every from: Int { is_eligible(from, terms, buffer.departures) == (from == due) }
    return due
  }

  prove every from: Int {
    is_eligible(from, terms, buffer.departures) == buffer.ready.has(from)
  }

  prove are_the_eligible(buffer.ready.keys(), terms, buffer.departures)
  wanted else buffer.ready.key_at(rng.below(buffer.ready.size))
}

// Looks ahead, and returns the position of the item that has to go next, if there is one.
//
// Every item has the same allowance, so the deadlines are all different and in order of arrival. If
// the oldest item can wait one more place, the second oldest can wait two, and so on. Then any pick
// leaves time for the rest. If it can't wait, any other pick would make it late. Keys change none
// of this, since they never stand in the way of the oldest item.
fn due_item<Item: Owned, K: Key + Copy + Owned>(buffer: Buffer<Item, K>, limits: Limits) -> Int? {
  proved require kept_to(buffer, limits)

  // An item is returned exactly when waiting would make it late, and no key holds it back.
  claim every from, _ in buffer.held {
    (result == from) == (buffer.departures.size + 1 - from > limits.later)
  }

  claim if result is some(from) { buffer.ready.has(from) }

  position = buffer.departed() - limits.later
  if buffer.held.has(position) { position } else { none }
}

// The claims are written in these terms, which are never compiled.

// The items in a draw. With no schedule, they're all of those that are ready.
spec fn entrants_of(ready: [Int], schedule: Schedule?) -> [Int] {
  if schedule is some(scheduled) { scheduled.entrants() } else { ready }
}

// The items in a call's draw, in the order that the random number picks from. They come from what
// was held before the call and any item that it pushed. The generator plays no part, so their order
// can't rig the draw.
spec fn Shuffler.entrants_since(self, before: Shuffler<Item, K>) -> [Int] {
  var ready = before.buffer.ready.keys(), schedule = before.schedule
  newcomer = before.pushed().size
  if @pushed().get(newcomer) is some(arrival) and @terms().get(newcomer) is some(terms) {
    own = tightened(before.limits, terms.earlier, terms.later)
    if needs_schedule(schedule, before.limits, own) {
      schedule =
        add_to_schedule(schedule, before.buffer, before.limits, own, arrival.key, before.promised)
    }

    if rules.is_front(newcomer, @terms(), before.order()) { ready += [newcomer] }
  }

  entrants_of(ready, schedule)
}

// A wanted item wins exactly when it's eligible, with no draw. Failing that, so does a pressed one.
// Otherwise, or if none is wanted, the draw is fair.
spec fn is_right_pick(
  winner: Int,
  wanted: Int?,
  entrants: [Int],
  terms: [Terms],
  order: [Int],
  rng_before: random.Rng,
  rng_after: random.Rng,
) -> Bool {
  if wanted is some(position) {
    if is_eligible(position, terms, order) { return winner == position and rng_after == rng_before }
    if winner == position { return false }
    if rules.is_pressed_eligible(terms, order) {
      return rules.is_pressed(winner, terms) and rng_after == rng_before
    }
  }

  is_fair_draw(winner, entrants, terms, order, rng_before, rng_after)
}

// Either the winner was the only eligible item and the generator was left alone, or else the
// entrants were all of the eligible ones, once each, and the generator's next number chose.
spec fn is_fair_draw(
  winner: Int,
  entrants: [Int],
  terms: [Terms],
  order: [Int],
  rng_before: random.Rng,
  rng_after: random.Rng,
) -> Bool {
  if rng_after == rng_before
      and every from: Int { is_eligible(from, terms, order) == (from == winner) } {
    return true
  }

  are_the_eligible(entrants, terms, order)
    and is_drawn_from(entrants, winner, rng_before, rng_after)
}
