// Measures how much of a stream's original order survives, without storing the stream.

import ./places { one_more, out_of_places }
import ./seen { Seen }

// The meter was shown the same place twice.
pub data Repeated { from: Size }

Repeated is Shown {
  fn text(self) -> Text { "the item from place {@from} has already been recorded" }
}

pub type Meter {
  // The number of items that have been recorded.
  pub readonly items: Size = 0,
  // Those that came out in the place where they went in.
  pub readonly unmoved: Size = 0,
  // Those that came out straight after the item that they went in straight after.
  pub readonly still_adjacent: Size = 0,
  // The pairs of items that came out in the opposite order. This and total_distance grow much
  // faster than the stream, and could outgrow an Int.
  pub readonly swapped_pairs: i128 = 0,
  // The places that each item moved, either way, added up.
  pub readonly total_distance: i128 = 0,
  // The most places that any item moved, each way.
  pub readonly farthest_earlier: Size = 0,
  pub readonly farthest_later: Size = 0,

  previous: Size? = none,
  seen: Seen = Seen(),
}
  // Each count is true of the whole order that has been recorded.
  claim @items == @seen.added.size and @previous == @seen.added.last()
  claim @unmoved == unmoved_in(@seen.added)
  claim @still_adjacent == adjacent_in(@seen.added)
  claim @swapped_pairs == swapped_in(@seen.added)
  claim @total_distance == distance_in(@seen.added)
  claim every to, from in @seen.added {
    from - to <= @farthest_earlier and to - from <= @farthest_later
  }
  claim @farthest_earlier == 0 or any to, from in @seen.added { from - to == @farthest_earlier }
  claim @farthest_later == 0 or any to, from in @seen.added { to - from == @farthest_later }
  // A run only grows while a place is missing, and that item is late by all that overtook it.
  claim @seen.longest_run() <= max(@farthest_later, @seen.beyond_gap())
  // So an i128 has room for the totals.
  claim 0 <= @swapped_pairs <= @items * Size.largest()
    and 0 <= @total_distance <= @items * Size.largest()

pub fn Meter.new() -> Meter {
  claim result.recorded().size == 0

  Meter {}
}

// Records the next item to come out, by its place in the input. Record every item from the start of
// the stream, because the meter remembers all that overtook a missing one until that turns up.
pub fn Meter.record(edit self, from: Size) fails Repeated {
  claim fails == (old self).recorded().has(from)
  claim if fails { identical(self, old self) }
  claim if succeeds { @recorded() == (old self).recorded() + [from] }
  claim never panics except [out_of_places]
  claim terminates

  if @seen.has(from) { fail Repeated { from } }

  to = @items
  @items = one_more(@items)
  if from == to { @unmoved += 1 }
  if @previous is some(before) and before + 1 == from { @still_adjacent += 1 }
  @previous = from
  @total_distance += (to - from).abs()
  @farthest_earlier = max(@farthest_earlier, from - to)
  @farthest_later = max(@farthest_later, to - from)
  @swapped_pairs += @seen.count_above(from)
  @seen.add(from)
}

// The share of all pairs of items that are still in order: 1 if nothing moved, about 0.5 after a
// full shuffle, and 0 if the stream was reversed. Only nearby pairs can swap under a leash, so this
// nears 1 as a stream gets long.
pub fn Meter.pairs_in_order(self) -> F64 {
  if @items < 2 { return 1.0 }
  1.0 - F64(@swapped_pairs) / (F64(@items) * F64(@items - 1) / 2.0)
}

// The share of neighbors that are still side by side and in order: 1 if nothing moved, and near 0
// if the stream is well mixed, however long it is.
pub fn Meter.neighbors_kept(self) -> F64 {
  if @items < 2 { return 1.0 }
  F64(@still_adjacent) / F64(@items - 1)
}

// The number of places that the average item moved.
pub fn Meter.mean_distance(self) -> F64 {
  if @items == 0 { return 0.0 }
  F64(@total_distance) / F64(@items)
}

// The claims are written in these terms, which are never compiled. An order has each item's place
// in the input, at the index of its place in the output.

pub spec fn Meter.recorded(self) -> [Int] { @seen.added }

// How many numbers and lists the meter stores, besides its figures.
pub spec fn Meter.footprint(self) -> Int { @seen.footprint() }

// If no item has come out more than `later` places late, and none that's missing is past that
// deadline, then `later` limits the meter's memory.
pub proof fn Meter.memory_is_bounded(self, later: Int) {
  require @farthest_later <= later, every from in 0..@items - later { @recorded().has(from) }

  claim @footprint() <= 3 * later + 2

  prove not @recorded().has(@seen.first_missing)

  @seen.footprint_is_bounded()
}

spec fn unmoved_in(order: [Int]) -> Int {
  range_list(0, order.size).count(to => order.get(to) == to)
}

spec fn adjacent_in(order: [Int]) -> Int {
  range_list(0, order.size)
    .count(to => order.get(to - 1) is some(before) and order.get(to) == before + 1)
}

spec fn swapped_in(order: [Int]) -> Int {
  from = order.last() else return 0
  sooner = order[..order.size - 1]
  swapped_in(sooner) + sooner.count(other => other > from)
}

spec fn distance_in(order: [Int]) -> Int {
  range_list(0, order.size).sum(to => ((order.get(to) else 0) - to).abs())
}
