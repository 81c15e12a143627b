// Works out a pushed item's limits and schedules it. The first item with a limit that's tighter
// than the stream's starts the schedule.

part of leash

// The limits that apply to an item, which are the tighter of its own and the stream's.
fn tightened(limits: Limits, earlier: Places?, later: Places?) -> Limits {
  Limits {
    earlier: min(earlier else limits.earlier, limits.earlier),
    later: min(later else limits.later, limits.later),
  }
}

fn needs_schedule(schedule: Schedule?, limits: Limits, own: Limits) -> Bool {
  schedule is not none or own != limits
}

fn window_at(position: Size, limits: Limits) -> Window {
  Window { first: position - limits.earlier, last: i128(position) + limits.later }
}

// Adds the item that's about to join the buffer to the schedule, and starts one if there's none.
//
// It takes the schedule and gives it back, since editing it in place slows a stream that has none.
fn add_to_schedule<Item: Owned, K: Key + Copy + Owned>(
  take schedule: Schedule?,
  buffer: Buffer<Item, K>,
  limits: Limits,
  own: Limits,
  key: K?,
  terms: ProofOnly<List<Terms>>,
) -> Schedule {
  spec next = terms_for(own, key, buffer.arrivals, terms)

  proved require queues_are_keys(terms, buffer.arrivals) and buffer.held.size <= limits.earlier
  proved require is_up_to_date(schedule, limits, terms, buffer.departures)
  proved require own.earlier <= limits.earlier and own.later <= limits.later

  claim is_up_to_date(result, limits, terms + [next], buffer.departures)
  claim never panics
  claim terminates

  var scheduled = schedule else schedule_for(buffer, limits, terms)
  proof scheduled.size_is_bounded(buffer.held.keys())
  scheduled.add(
    buffer.arrived,
    window_at(buffer.arrived, own),
    buffer.newest_with(key),
    proof_only(next.queue),
  )
  scheduled
}

// Schedules the items that are already held, which all have the stream's limits.
fn schedule_for<Item: Owned, K: Key + Copy + Owned>(
  buffer: Buffer<Item, K>,
  limits: Limits,
  terms: ProofOnly<List<Terms>>,
) -> Schedule {
  proved require queues_are_keys(terms, buffer.arrivals) and all_have(limits, terms)

  claim result.copies(terms, buffer.departures, terms.size)
    and result.width() <= slots_per_item * buffer.held.size + 1
  claim never panics
  claim terminates

  var schedule = Schedule(now: buffer.departed()), ahead = Map<Int, Int>()
  positions = buffer.held.keys().sorted()
  prove every second in 0..positions.size {
    every first in 0..second { positions[first] < positions[second] }
  }

  prove every position: Int { positions.has(position) == buffer.held.has(position) }
  for at, position in positions {
    invariant schedule.copies(terms, buffer.departures, positions.get(at) else terms.size)
    invariant schedule.size() == at and schedule.width() <= slots_per_item * at + 1
    invariant every follower, older in ahead { buffer.held.get(older)?.follower == follower }
    invariant every older, entry in buffer.held {
      if older < (positions.get(at) else terms.size) and entry.follower is some(follower) {
        ahead.has(follower)
      }
    }

    proof link_is_back(schedule, buffer, terms, position, ahead.get(position))
    schedule.add(
      position,
      window_at(position, limits),
      ahead.get(position),
      proof_only(terms[position].queue),
    )
    if buffer.held[position].follower is some(follower) { ahead[follower] = position }
  }

  schedule
}
