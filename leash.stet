// Shuffles an endless stream in bounded memory, while limiting how far any item moves and
// keeping the items that share a key in their original order.

pub module

import random
import ./buffer { Buffer, share_key }
import ./lineup { slots_per_item }
import ./meter
import ./places { out_of_places }
import ./pop_key { case_of, left_out }
import ./rules { are_the_eligible, is_drawn_from, is_eligible, is_sound }
import ./schedule { Schedule, Window }

part shuffler/adding, shuffler/picking, shuffler/lemmas

// Measures how much of the original order survives. Give `record` each released item's `from`.
pub type Meter = meter.Meter
pub type Repeated = meter.Repeated

pub type Places = Int where it >= 0

// How many places an item may move each way. If either is 0 then nothing moves, since one item can
// only gain a place that another loses. To mix well, make `earlier` a quarter to a half of `later`,
// or the same if that's under 10. If it's far above `later`, most items wait until their deadlines
// and leave in order.
pub data Limits { earlier: Places, later: Places }

// An item, with its places in the input and in the output. Both count from 0.
pub data Released<Item> { item: Item, from: Size, to: Size }

// What `pop` takes as its key. Pass a K, or leave it out. An optional key has to be unwrapped
// first.
pub type PopKey<K> = pop_key.PopKey<K>

// K is the type of the keys. It can be left out if they're Text, or if there are none.
pub type Shuffler<Item: Owned, K: Key + Copy + Owned = Text> {
  pub readonly limits: Limits,
  buffer: Buffer<Item, K>,
  // There's none until an item has a limit that's tighter than the stream's. Until then, looking
  // ahead is far simpler, and callers rely on the order that it gives for each seed.
  schedule: Schedule?,
  rng: random.Rng,

  // What each item was promised, for proofs. It takes no memory.
  promised: ProofOnly<List<Terms>>,
}
  // Memory is bounded.
  claim @buffer.held.size <= @limits.earlier
  // Nothing has come out beyond the stream's limits, and nothing that's held is too late to meet
  // them. This follows from the claims below, but only by the private lemma `sound_is_kept_to`. It
  // stays so that callers' proofs can use it, as proved.stet's bound on a meter does.
  claim kept_to(@buffer, @limits)
  claim every to, from in @buffer.departures { rules.is_on_time(from, to, @promised) }
  claim is_sound(@promised, @buffer.departures) and queues_are_keys(@promised, @buffer.arrivals)
  claim is_up_to_date(@schedule, @limits, @promised, @buffer.departures)

// The same seed, limits and calls always give the same order.
pub fn Shuffler.new(limits: Limits, seed: i128) -> Shuffler<Item, K> {
  claim result.limits == limits and result.pushed().size == 0 and result.order().size == 0
  claim result.terms().size == 0
  claim result.generator() == random.new(seed)

  Shuffler {
    limits,
    buffer: Buffer(),
    schedule: none,
    rng: random.new(seed),
    promised: proof_only([]),
  }
}

// The number of items that have been pushed and haven't come out.
pub fn Shuffler.held(self) -> Size {
  claim result == @pushed().size - @order().size and result <= @limits.earlier

  @buffer.held.size
}

// Takes the stream's next item. The first `limits.earlier` items fill the buffer, and after that
// each push releases one. Items that are given the same key come out in the order that they went
// in. `earlier` and `later` are the item's own limits, and the stream's apply as well.
pub fn Shuffler.push(
  edit self,
  take item: Item,
  take key: K? = none,
  earlier: Places? = none,
  later: Places? = none,
) -> Released<Item>? {
  claim @limits == old @limits
    and identical(@pushed(), (old self).pushed() + [Arrival { item: old item, key: old key }])
  claim @terms().last() is some(own)
    and @terms() == (old self).terms() + [own]
    and own.earlier == min(earlier else @limits.earlier, @limits.earlier)
    and own.later == min(later else @limits.later, @limits.later)
  claim (result is none) == ((old self).held() < @limits.earlier)
  claim @has_released(result, (old self).order())
  claim if result is some(released) { @drew_fairly(released.from, old self) }
  claim if result is none { @generator() == (old self).generator() }
  claim never panics except [out_of_places]
  claim terminates

  own = tightened(@limits, earlier, later)
  spec terms = terms_for(own, key, @buffer.arrivals, @promised)

  proof rules.push_is_sound(@promised, @buffer.departures, terms)
  if needs_schedule(@schedule, @limits, own) {
    @schedule = add_to_schedule(@schedule.take(), @buffer, @limits, own, key, @promised)
  }

  @promised = proof_only(@promised + [terms])
  @buffer.add(item, key)
  if @buffer.held.size <= @limits.earlier { return none }

  proof ready_is_front(@buffer, @promised)
  release(edit @buffer, edit @schedule, @limits, wanted: none, edit @rng, @promised)
}

// Releases an item without taking one, or returns none if the buffer is empty. Call it until then
// when the stream ends. It's also safe in mid-stream, though there's less to choose from.
//
// Given a key, it releases the oldest held item with that key, or returns none if there isn't one.
// Limits still hold. If that item can't take the next place without breaking one, its own or
// another's, an item that doesn't have the key is released instead: one that could come to be in
// the way, or else one that's drawn at random. So call it until it returns none, and pass on all
// that it gives you. A key of none releases nothing.
pub fn Shuffler.pop(edit self, key: PopKey<K> = left_out()) -> Released<Item>? {
  claim @limits == old @limits
    and identical(@pushed(), (old self).pushed())
    and @terms() == (old self).terms()
  claim (result is not none) == match case_of(key) {
    :left_out => (old self).held() > 0
    :missing => false
    :given(chosen) => (old self).holds_key(chosen)
  }

  claim @has_released(result, (old self).order())
  claim if case_of(key) is :left_out and result is some(released) {
    @drew_fairly(released.from, old self)
  }

  claim if case_of(key) is :given(chosen) and result is some(released) {
    (old self).gives_for_key(chosen, released.from)
  }

  // The key's own item takes no draw. Another is drawn as in a plain pop, unless a pressed one can
  // go.
  claim if case_of(key) is :given(chosen) and result is some(released) {
    if (old self).holds(released.from, chosen) {
      @generator() == (old self).generator()
    } else if rules.is_pressed_eligible(@terms(), (old self).order()) {
      rules.is_pressed(released.from, @terms()) and @generator() == (old self).generator()
    } else {
      @drew_fairly(released.from, old self)
    }
  }

  claim if result is none { @generator() == (old self).generator() }
  claim if result is none { identical(self, old self) }
  claim never panics
  claim terminates

  if @buffer.held.is_empty() { return none }
  wanted = match case_of(key) {
    :left_out => none
    :missing => return none
    :given(chosen) => some(try @buffer.oldest_with(chosen))
  }

  release(edit @buffer, edit @schedule, @limits, wanted, edit @rng, @promised)
}

// The claims are written in these terms, which are never compiled.

pub type Arrival<Item, K> = buffer.Arrival<Item, K>

pub type Terms = rules.Terms

// Every item that has been pushed, with its key, in order.
pub spec fn Shuffler.pushed(self) -> [Arrival<Item, K>] { @buffer.arrivals }

// For each of those, the limits that apply to it.
pub spec fn Shuffler.terms(self) -> [Terms] { @promised }

// For each item that has come out, its place in the input.
pub spec fn Shuffler.order(self) -> [Int] { @buffer.departures }

// The state of the random numbers. It starts from the seed, and only a draw changes it.
pub spec fn Shuffler.generator(self) -> random.Rng { @rng }

// How many entries the shuffler stores to keep track of items' own limits.
pub spec fn Shuffler.schedule_footprint(self) -> Int { @schedule?.footprint() else 0 }

pub proof fn Shuffler.schedule_is_bounded(self) {
  claim @schedule_footprint() <= 17 * (@limits.earlier + 1)

  if @schedule is some(schedule) {
    schedule.size_is_bounded(@buffer.held.keys())
    schedule.footprint_is_bounded()

    // That's five entries for each item and three for each of its four slots, which makes 17.
    prove schedule.footprint() <= (5 + 3 * slots_per_item) * (@limits.earlier + 1)
  }
}

// Whether the output has grown by just what a call returned, with the right item and places.
pub spec fn Shuffler.has_released(self, returned: Released<Item>?, before: [Int]) -> Bool {
  released = returned else return @order() == before
  @order() == before + [released.from]
    and released.to == before.size
    and 0 <= released.from < @pushed().size
    and identical(released.item, @pushed()[released.from].item)
}

// Whether the item that a call released was drawn fairly. `before` is the shuffler before the call.
pub spec fn Shuffler.drew_fairly(self, from: Int, before: Shuffler<Item, K>) -> Bool {
  is_fair_draw(from, @entrants_since(before), @terms(), before.order(), before.rng, @rng)
}

// Whether the item from this place has the key, and hasn't come out.
pub spec fn Shuffler.holds(self, from: Int, key: K) -> Bool {
  0 <= from < @pushed().size and @pushed()[from].key == key and not @order().has(from)
}

pub spec fn Shuffler.holds_key(self, key: K) -> Bool {
  any from in 0..@pushed().size { @holds(from, key) }
}

// Whether a pop by key may release this item. If the key's oldest is eligible then it has to be
// that one, and otherwise it has to be one that doesn't have the key.
pub spec fn Shuffler.gives_for_key(self, key: K, from: Int) -> Bool {
  every oldest in 0..@pushed().size {
    if @holds(oldest, key) and every older in 0..oldest { not @holds(older, key) } {
      if is_eligible(oldest, @terms(), @order()) { from == oldest } else { not @holds(from, key) }
    }
  }
}
