// Ties the buffer, the schedule and the history in rules.stet to each other. None of this is
// compiled.

part of leash

spec fn all_have(limits: Limits, terms: [Terms]) -> Bool {
  every own in terms { own.earlier == limits.earlier and own.later == limits.later }
}

// Whether there's a schedule if any item needs one, and it's true to the history and no larger than
// the limits allow.
spec fn is_up_to_date(schedule: Schedule?, limits: Limits, terms: [Terms], order: [Int]) -> Bool {
  scheduled = schedule else return all_have(limits, terms)
  scheduled.mirrors(terms, order)
    and scheduled.width() <= slots_per_item * (limits.earlier + 1)
    and every own in terms { own.earlier <= limits.earlier and own.later <= limits.later }
}

spec fn queues_are_keys<Item, K: Equal>(terms: [Terms], pushed: [Arrival<Item, K>]) -> Bool {
  terms.size == pushed.size
    and (every from, own in terms { own.queue <= from })
    and every a in 0..terms.size {
      every b in 0..terms.size {
        (terms[a].queue == terms[b].queue) == (a == b or share_key(pushed, a, b))
      }
    }
}

// What a new item is promised.
spec fn terms_for<Item, K: Equal>(
  own: Limits,
  key: K?,
  pushed: [Arrival<Item, K>],
  terms: [Terms],
) -> Terms {
  Terms { earlier: own.earlier, later: own.later, queue: queue_for(key, pushed, terms) }
}

// A queue is named after the position of its first item.
spec fn queue_for<Item, K: Equal>(key: K?, pushed: [Arrival<Item, K>], terms: [Terms]) -> Int {
  if key is not none
      and pushed.find_where(arrival => arrival.key == key) is some(at)
      and terms.get(at) is some(own) {
    return own.queue
  }

  pushed.size
}

spec fn kept_to<Item: Owned, K: Key + Copy + Owned>(
  buffer: Buffer<Item, K>,
  limits: Limits,
) -> Bool {
  (every to, from in buffer.departures { from - limits.earlier <= to <= from + limits.later })
    and every from, _ in buffer.held { buffer.departures.size <= from + limits.later }
}

proof fn ready_is_front<Item: Owned, K: Key + Copy + Owned>(
  buffer: Buffer<Item, K>,
  terms: [Terms],
) {
  require queues_are_keys(terms, buffer.arrivals)

  claim every from: Int {
    buffer.held.has(from) == rules.is_held(from, terms, buffer.departures)
  }

  claim every from: Int {
    buffer.ready.has(from)
      == (buffer.held.has(from) and rules.is_front(from, terms, buffer.departures))
  }
}

proof fn sound_is_kept_to<Item: Owned, K: Key + Copy + Owned>(
  buffer: Buffer<Item, K>,
  limits: Limits,
  terms: [Terms],
) {
  require is_sound(terms, buffer.departures), terms.size == buffer.arrived
  require every own in terms { own.earlier <= limits.earlier and own.later <= limits.later }

  claim kept_to(buffer, limits)
  claim every to, from in buffer.departures { rules.is_on_time(from, to, terms) }

  rules.none_is_late(terms, buffer.departures)
  prove every from, _ in buffer.held {
    rules.is_held(from, terms, buffer.departures) and terms[from].later <= limits.later
  }
}

// The item that a held one follows is the newest in its queue, of those that are before it.
proof fn link_is_back<Item: Owned, K: Key + Copy + Owned>(
  schedule: Schedule,
  buffer: Buffer<Item, K>,
  terms: [Terms],
  position: Int,
  ahead: Int?,
) {
  require queues_are_keys(terms, buffer.arrivals), buffer.held.has(position)
  require schedule.copies(terms, buffer.departures, position)
  require ahead is not some(older) or buffer.held.get(older)?.follower == position
  require every _, entry in buffer.held { entry.follower != position or ahead is not none }

  claim schedule.is_back_of(terms[position].queue, ahead)

  prove every older in 0..position {
    if buffer.held.has(older) and share_key(buffer.arrivals, older, position) {
      ahead is some(at) and older <= at
    }
  } by {
    buffer.something_is_ahead(older, position)
  }
}

// The item that follows a held one is the next in its queue.
proof fn link_is_forward<Item: Owned, K: Key + Copy + Owned>(
  schedule: Schedule,
  buffer: Buffer<Item, K>,
  terms: [Terms],
  position: Int,
) {
  require queues_are_keys(terms, buffer.arrivals), buffer.held.has(position)
  require schedule.mirrors(terms, buffer.departures)

  claim schedule.is_followed_by(position, buffer.held[position].follower)

  prove every other: Int { schedule.has(other) == buffer.held.has(other) }
}
