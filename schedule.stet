// Works out which items may take the next place, when each has limits of its own.
//
// An item is open if it isn't too early for it, and no older one with its key is held. The held
// items can all keep their limits so long as no more are due by any place than there are places up
// to it. If some need every one of those places, the pick has to be an open one of theirs.
// Otherwise it can be any open item.
//
// No item is due before its own position. So an item that's pushed can't add to those that are due
// by an earlier place, and a deadline can't narrow the pick until the input has reached it. Only
// then is an item lined up, along with the older ones of its key. That way each is lined up once,
// in order of deadline, however often it's hurried.
//
// The calls aren't inlined, since that slows down the streams that have no schedule.

import hint
import random
import sorted { SortedMap }
import ./lineup { Lineup }

// The first and last places that an item may take. A large limit puts `last` beyond an Int.
pub data Window { first: Int, last: i128 }

// `ahead` is the item that this one queued behind, which may have left since.
data Entry { window: Window, ahead: Int? }

pub type Schedule {
  // The next place in the output.
  now: Size,
  entries: Map<Int, Entry>,
  open: Set<Int>,
  // The items that are only waiting for their first place, by that place and their position.
  openings: SortedMap<(Int, Int), ()>,
  // The items whose last place the input hasn't reached, by that place and their position.
  deadlines: SortedMap<(i128, Int), ()>,
  lineup: Lineup,
}

internal fn Schedule.new(now: Size) -> Schedule {
  Schedule {
    now,
    entries: Map(),
    open: Set(),
    openings: SortedMap.new(),
    deadlines: SortedMap.new(),
    lineup: Lineup(),
  }
}

// Takes the items in order of position. `ahead` is the newest held item with the same key.
internal fn Schedule.add(edit self, position: Size, window: Window, ahead: Int?) {
  hint.no_inline()
  @entries[position] = Entry { window, ahead }
  if ahead is none { @reach_front(position) }

  _ = @deadlines.put((window.last, position), ())
  while @deadlines.first()?.key is some((last, due)) and last <= position {
    _ = @deadlines.remove((last, due))
    @line_up(due, Size(last))
  }
}

// Lines up an item and the older ones of its key, apart from those with an earlier deadline.
fn Schedule.line_up(edit self, due: Int, deadline: Size) {
  var next: Int? = due
  while next is some(position)
      and @entries.get(position) is some(entry)
      and not @lineup.has(position) {
    @lineup.append(position, deadline, @open.has(position))
    next = entry.ahead
  }
}

// Draws evenly among the items that may take the next place.
internal fn Schedule.pick(self, edit rng: random.Rng) -> Int {
  hint.no_inline()
  urgent = @lineup.urgent_count(@now) else return @open.key_at(rng.below(@open.size))
  @lineup.open_item(rng.below(urgent))
}

// Gives the next place to an open item. `follower` is the oldest other held item with its key.
internal fn Schedule.remove(edit self, position: Int, follower: Int?) {
  hint.no_inline()
  entry = @entries.swap_remove(position) else panic("an open item is held")
  @open.swap_remove(position)
  _ = @deadlines.remove((entry.window.last, position))
  @lineup.remove(position)
  if follower is some(next) { @reach_front(next) }

  @now += 1
  while @openings.first()?.key is some((first, waiting)) and first <= @now {
    _ = @openings.remove((first, waiting))
    @make_open(waiting)
  }
}

// No older item with this one's key is held.
fn Schedule.reach_front(edit self, position: Int) {
  first = @entries[position].window.first
  if first <= @now { @make_open(position) } else { _ = @openings.put((first, position), ()) }
}

fn Schedule.make_open(edit self, position: Int) {
  @open.add(position)
  @lineup.open(position)
}
