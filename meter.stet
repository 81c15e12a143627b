// Measures how much of a stream's original order survives, without storing the stream.

import ./seen { Seen }

// The meter was shown the same place twice.
pub data Repeated { from: Size }

Repeated is Shown {
  fn text(self) -> Text { "the item from place {@from} has already been recorded" }
}

pub type Meter {
  // The number of items that have been recorded.
  pub readonly items: Size = 0,
  // Those that came out in the place where they went in.
  pub readonly unmoved: Size = 0,
  // Those that came out straight after the item that they went in straight after.
  pub readonly still_adjacent: Size = 0,
  // The pairs of items that came out in the opposite order. This and total_distance grow much
  // faster than the stream, and could outgrow an Int.
  pub readonly swapped_pairs: i128 = 0,
  // The places that each item moved, either way, added up.
  pub readonly total_distance: i128 = 0,
  // The most places that any item moved, each way.
  pub readonly farthest_earlier: Size = 0,
  pub readonly farthest_later: Size = 0,

  previous: Size? = none,
  seen: Seen = Seen(),
}

pub fn Meter.new() -> Meter { Meter {} }

// Records the next item to come out, by its place in the input. Record every item from the start of
// the stream, because the meter remembers all that overtook a missing one until that turns up.
pub fn Meter.record(edit self, from: Size) fails Repeated {
  claim if fails { identical(self, old self) }

  if @seen.has(from) { fail Repeated { from } }

  to = @items
  @items += 1
  if from == to { @unmoved += 1 }
  if @previous is some(before) and before + 1 == from { @still_adjacent += 1 }
  @previous = from
  @total_distance += (to - from).abs()
  @farthest_earlier = max(@farthest_earlier, from - to)
  @farthest_later = max(@farthest_later, to - from)
  @swapped_pairs += @seen.count_above(from)
  @seen.add(from)
}

// The share of all pairs of items that are still in order: 1 if nothing moved, about 0.5 after a
// full shuffle, and 0 if the stream was reversed. Only nearby pairs can swap under a leash, so this
// nears 1 as a stream gets long.
pub fn Meter.pairs_in_order(self) -> F64 {
  if @items < 2 { return 1.0 }
  1.0 - F64(@swapped_pairs) / (F64(@items) * F64(@items - 1) / 2.0)
}

// The share of neighbors that are still side by side and in order: 1 if nothing moved, and near 0
// if the stream is well mixed, however long it is.
pub fn Meter.neighbors_kept(self) -> F64 {
  if @items < 2 { return 1.0 }
  F64(@still_adjacent) / F64(@items - 1)
}

// The number of places that the average item moved.
pub fn Meter.mean_distance(self) -> F64 {
  if @items == 0 { return 0.0 }
  F64(@total_distance) / F64(@items)
}
