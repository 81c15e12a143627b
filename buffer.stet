// Holds the items that have arrived and haven't left, and keeps track of which may leave without
// passing an older item of the same key. It knows nothing of limits or chance.
//
// An item is known by its position, which is the number of items that arrived before it.

import ./places { one_more }

pub data Arrival<Item, K> { item: Item, key: K? }

// The held items of each key form a queue, in which each has the position of the one behind it.
pub data Held<Item: Owned, K: Key + Copy + Owned> { item: Item, key: K?, follower: Int? }

// The positions of the front and the back of a key's queue.
data Ends { oldest: Int, newest: Int }

pub type Buffer<Item: Owned, K: Key + Copy + Owned> {
  pub readonly arrived: Size,
  pub readonly held: Map<Int, Held<Item, K>>,
  // The items that have no key, and the front of each key's queue.
  pub readonly ready: Set<Int>,
  // A key is forgotten when its last item leaves.
  ends: Map<K, Ends>,

  // The whole history, for proofs. It takes no memory.
  pub readonly arrivals: ProofOnly<List<Arrival<Item, K>>>,
  pub readonly departures: ProofOnly<List<Int>>,
}
  claim @arrivals.size == @arrived and @departures.size + @held.size == @arrived
  claim every position, entry in @held {
    0 <= position < @arrived
      and identical(entry.item, @arrivals[position].item)
      and entry.key == @arrivals[position].key
  }
  // Each item has either left or is still held, and none has left twice.
  claim every position in @departures { 0 <= position < @arrived and not @held.has(position) }
  claim every position in 0..@arrived { @held.has(position) or @departures.has(position) }
  claim every second in 0..@departures.size {
    every first in 0..second { @departures[first] != @departures[second] }
  }
  // No item has left ahead of an older one with its key.
  claim every gone in @departures {
    every position, _ in @held {
      if share_key(@arrivals, gone, position) { gone < position }
    }
  }
  claim every second in 0..@departures.size {
    every first in 0..second {
      if share_key(@arrivals, @departures[first], @departures[second]) {
        @departures[first] < @departures[second]
      }
    }
  }
  // An item is ready exactly when no older one with its key is held.
  claim every position in @ready { @held.has(position) }
  claim every position in @ready {
    every other, _ in @held {
      if share_key(@arrivals, position, other) { position <= other }
    }
  }
  claim every position, _ in @held {
    @ready.has(position)
      or any other, _ in @held { other < position and share_key(@arrivals, position, other) }
  }
  // The links are right.
  claim every position, entry in @held {
    if entry.follower is some(follower) {
      position < follower and @held.has(follower) and share_key(@arrivals, position, follower)
    }
  }
  claim every position, entry in @held {
    every other, _ in @held {
      if position < other and share_key(@arrivals, position, other) {
        entry.follower is some(follower) and follower <= other
      }
    }
  }
  claim every key, queue in @ends {
    @held.get(queue.newest) is some(entry) and entry.key == key and entry.follower is none
  }
  claim every key, queue in @ends {
    @held.get(queue.oldest) is some(entry) and entry.key == key and @ready.has(queue.oldest)
  }
  claim every _, entry in @held {
    if entry.key is some(key) { @ends.has(key) }
  }

internal fn Buffer.new() -> Buffer<Item, K> {
  Buffer {
    arrived: 0,
    held: Map(),
    ready: Set(),
    ends: Map(),
    arrivals: proof_only([]),
    departures: proof_only([]),
  }
}

internal fn Buffer.departed(self) -> Int { @arrived - @held.size }

// The position of the held item that a new one with this key would queue behind.
internal fn Buffer.newest_with(self, key: K?) -> Int? {
  claim if result is some(newest) {
    key is not none and @held.has(newest) and @arrivals[newest].key == key
  }

  claim every position, _ in @held {
    if key is not none and @arrivals[position].key == key {
      result is some(newest) and position <= newest
    }
  }

  @ends.get(try key)?.newest
}

// The position of the held item that's at the front of this key's queue.
internal fn Buffer.oldest_with(self, key: K) -> Int? {
  claim if result is some(oldest) { @ready.has(oldest) and @arrivals[oldest].key == key }
  claim every position, _ in @held {
    if @arrivals[position].key == key { result is some(oldest) and oldest <= position }
  }

  @ends.get(key)?.oldest
}

internal inline fn Buffer.add(edit self, take item: Item, take key: K?) {
  claim identical(@arrivals, old @arrivals + [Arrival { item: old item, key: old key }])
  claim @departures == old @departures
  claim every position: Int {
    @held.has(position) == (position == old @arrived or (old @held).has(position))
  }

  claim @ready.keys()
    == (old @ready).keys() + if @ready.has(old @arrived) { [old @arrived] } else { [] }

  @arrivals = proof_only(@arrivals + [Arrival { item, key }])
  if key is some(shared) {
    edit queue = @ends.get_or_insert(shared, Ends { oldest: @arrived, newest: @arrived })
    ahead = replace(edit queue.newest, @arrived)
    if ahead == @arrived { @ready.add(@arrived) } else { @held[ahead].follower = @arrived }
  } else {
    @ready.add(@arrived)
  }

  @held[@arrived] = Held { item, key, follower: none }
  @arrived = one_more(@arrived)
}

internal inline fn Buffer.remove(edit self, position: Int) -> Item {
  proved require @ready.has(position)

  claim identical(@arrivals, old @arrivals)
  claim @departures == old @departures + [position] and identical(result, @arrivals[position].item)
  claim every other: Int {
    @held.has(other) == (other != position and (old @held).has(other))
  }

  Held { item, key, follower } = @held.swap_remove(position) else panic("a ready item is held")
  @ready.swap_remove(position)
  if follower is some(next) {
    @ready.add(next)
    if key is some(shared) { @ends[shared].oldest = next }
  } else if key is some(finished) {
    @ends.swap_remove(finished)
  }

  @departures = proof_only(@departures + [position])
  item
}

internal spec fn share_key<Item, K: Equal>(arrivals: [Arrival<Item, K>], a: Int, b: Int) -> Bool {
  0 <= a < arrivals.size
    and 0 <= b < arrivals.size
    and arrivals[a].key is not none
    and arrivals[a].key == arrivals[b].key
}

// Following the links from an older item of its key leads to an item.
internal proof fn Buffer.something_is_ahead(self, older: Int, position: Int) {
  require @held.has(older),
    @held.has(position),
    older < position,
    share_key(@arrivals, older, position)
  decreases position - older

  claim any ahead, entry in @held { older <= ahead and entry.follower == position }

  if @held[older].follower is some(next) and next < position { @something_is_ahead(next, position) }
}
