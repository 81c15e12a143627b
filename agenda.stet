// The items that are waiting for some place to be reached, soonest first.

import sorted { SortedMap }

pub data Appointment { place: i128, position: Int }

pub type Agenda { entries: SortedMap<(i128, Int), ()> }
  claim @entries.is_valid()

internal fn Agenda.new() -> Agenda {
  claim every place: i128, position: Int { not result.has(place, position) }

  Agenda { entries: SortedMap.new() }
}

internal fn Agenda.add(edit self, place: i128, position: Int) {
  // A SortedMap panics when it's full.
  require @entries.size < 1 << 48

  claim @has(place, position) and @is_same_but_for(place, position, old self)
  claim never panics
  claim terminates

  _ = @entries.put((place, position), ())
}

internal fn Agenda.remove(edit self, place: i128, position: Int) {
  claim not @has(place, position) and @is_same_but_for(place, position, old self)
  claim never panics
  claim terminates

  _ = @entries.remove((place, position))
}

// Removes the soonest appointment, unless it's beyond the place that has been reached.
internal fn Agenda.take_next(edit self, reached: Int) -> Appointment? {
  claim if result is some(next) {
    next.place <= reached
      and (old self).has(next.place, next.position)
      and not @has(next.place, next.position)
      and @is_same_but_for(next.place, next.position, old self)
      and @size() < (old self).size()
      and @is_clear_before(next.place)
  } else {
    identical(self, old self) and @is_clear_before(reached + 1)
  }

  claim never panics
  claim terminates

  (place, position) = try @entries.first()?.key
  if place > reached { return none }
  _ = @entries.remove((place, position))
  Appointment { place, position }
}

// The claims are written in these terms, which are never compiled.

internal spec fn Agenda.has(self, place: i128, position: Int) -> Bool {
  opaque

  @entries.has((place, position))
}

internal spec fn Agenda.size(self) -> Int { @entries.size }

internal spec fn Agenda.is_clear_before(self, end: Int) -> Bool {
  every place: i128, position: Int {
    if @has(place, position) { place >= end }
  }
}

internal spec fn Agenda.is_same_but_for(self, place: i128, position: Int, before: Agenda) -> Bool {
  every other_place: i128, other: Int {
    other_place == place and other == position
      or @has(other_place, other) == before.has(other_place, other)
  }
}

// If each appointment is for a different one of some items, there are no more than there are items.
internal proof fn Agenda.size_is_bounded(self, positions: [Int]) {
  require every place: i128, position: Int {
    if @has(place, position) { positions.has(position) }
  }

  require every place: i128, other: i128, position: Int {
    if @has(place, position) and @has(other, position) { place == other }
  }

  claim @size() <= positions.size

  prove every entry in @entries.entries() { @has(entry.key.0, entry.key.1) }

  pigeonhole(@entries.entries(), entry => entry.key.1, positions)
}
