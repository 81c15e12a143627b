// Works out which items may take the next place, when each has limits of its own.
//
// The top of rules.stet defines open, pressed and critical. The held items can all keep their
// limits so long as no more are due by any place than there are places up to it. If some need every
// one of those places, they're critical, and the pick has to be an open one of theirs. Otherwise it
// can be any open item.
//
// No item is due before its own position. So an item that's pushed can't add to those that are due
// by an earlier place, and a deadline can't narrow the pick until the input has reached it. Only
// then is an item pressed, along with the older ones of its key. The lineup has exactly the pressed
// items. Each joins it once, in order of deadline, however often it's hurried.

import random
import ./agenda { Agenda }
import ./lineup { Lineup, slots_per_item }
import ./rules { Terms }

// The first and last places that an item may take. A large limit puts `last` beyond an Int.
pub data Window { first: Int, last: i128 }

// `ahead` is the item that this one queued behind, which may have left since.
data Entry { window: Window, ahead: Int? }

pub type Schedule {
  // The next place in the output.
  now: Size,
  entries: Map<Int, Entry>,
  open: Set<Int>,
  // The items that are only waiting for their first place.
  openings: Agenda,
  // The items whose last place the input hasn't reached.
  deadlines: Agenda,
  // The pressed items, in order of deadline.
  lineup: Lineup,

  // The newest position so far, and each item's queue, for proofs. They take no memory.
  newest: ProofOnly<Int>,
  queues: ProofOnly<SpecMap<Int, Int>>,
}

internal fn Schedule.new(now: Size) -> Schedule {
  claim result.is_valid() and result.next_place() == now and result.newest_position() == -1
  claim result.size() == 0 and result.width() <= 1

  Schedule {
    now,
    entries: Map(),
    open: Set(),
    openings: Agenda(),
    deadlines: Agenda(),
    lineup: Lineup(),
    newest: proof_only(-1),
    queues: proof_only(SpecMap<Int, Int>()),
  }
}

// Takes the items in order of position. `ahead` is the newest held item with the same key.
internal fn Schedule.add(
  edit self,
  position: Size,
  window: Window,
  ahead: Int?,
  queue: ProofOnly<Int>,
) {
  proved require @is_valid() and @newest < position and window.first <= position <= window.last
  proved require @is_back_of(queue, ahead)

  claim @is_valid() and @now == old @now and @newest == position
  claim @holds(position, window, queue) and @is_same_but_for(position, old self)
  claim @size() == (old self).size() + 1
    and @width() <= max((old self).width(), slots_per_item * @size())
  claim never panics
  claim terminates

  proof @agendas_are_bounded()
  @entries[position] = Entry { window, ahead }
  @queues = proof_only(@queues.with_entry(position, queue))
  @newest = proof_only(position)
  @deadlines.add(window.last, position)
  proof @entered(old self, position, queue)
  if ahead is none { @reach_front(position) }
  @press_through(position)
}

// Presses the items whose last place the input has now reached.
fn Schedule.press_through(edit self, position: Size) {
  proved require @is_consistent(none)
    and @openings.is_clear_before(@now + 1)
    and @newest == position
  proved require @deadlines_follow_lineup()

  claim identical(self, Schedule { ..old self, deadlines: @deadlines, lineup: @lineup })
  claim @is_valid() and @width() <= max((old self).width(), slots_per_item * @size())
  claim never panics
  claim terminates

  while @deadlines.take_next(reached: position) is some(due) {
    invariant @is_consistent(none) and @deadlines_follow_lineup()
    invariant @width() <= max((old self).width(), slots_per_item * @size())
    decreases @deadlines.size()

    @press(due.position, Size(due.place))
  }
}

// Adds an item and the older ones of its key to the lineup, apart from those that are already
// pressed.
fn Schedule.press(edit self, due: Int, deadline: Size) {
  proved require @is_linked()
    and @lineup_agrees()
    and @is_hurried()
    and @lineup.is_all_due_by(deadline)
  proved require @entries.get(due) is some(entry) and entry.window.last == deadline

  claim identical(self, Schedule { ..old self, lineup: @lineup })
  claim @lineup_agrees() and @is_hurried() and @lineup.is_all_due_by(deadline) and @lineup.has(due)
  claim every other: Int {
    if (old self).lineup.has(other) {
      @lineup.deadline_of(other) == (old self).lineup.deadline_of(other)
    }
  }

  claim @width() <= max((old self).width(), slots_per_item * @size())
  claim never panics
  claim terminates

  var next: Int? = due
  while next is some(position)
      and @entries.get(position) is some(entry)
      and not @lineup.has(position) {
    invariant @lineup_agrees() and @width() <= max((old self).width(), slots_per_item * @size())
    invariant next is not some(at)
      or 0 <= at <= due and (not @entries.has(at) or @share_queue(at, due))

    // The items that it has passed are pressed, and nothing else has changed.
    invariant every other: Int {
      @lineup.deadline_of(other)
        == if (old self).lineup.has(other) {
          (old self).lineup.deadline_of(other)
        } else if @share_queue(other, due) and (next else -1) < other <= due {
          some(Int(deadline))
        } else {
          none
        }
    }

    invariant next is not some(at)
      or @entries.has(at)
      or every other in 0..at { not @share_queue(other, due) }
    decreases (next else -1) + 1

    @lineup.append(position, deadline, @open.has(position))
    proof @lineup.size_is_bounded(@entries.keys())
    next = entry.ahead
  }
}

// Draws evenly among the items that may take the next place.
internal fn Schedule.pick(self, edit rng: random.Rng) -> Int {
  proved require @entrants().size > 0

  claim rules.is_drawn_from(@entrants(), result, old rng, rng)
  claim never panics
  claim terminates

  critical = @lineup.critical_count(@now) else return @open.key_at(rng.below(@open.size))
  @lineup.open_item(rng.below(critical))
}

// Picks the wanted item if it may take the next place. Otherwise it picks the most pressed of the
// open items, which is the one most likely to be in the way, then or later. If there's none, it
// draws one.
internal fn Schedule.pick_toward(self, wanted: Int, edit rng: random.Rng) -> Int {
  proved require @is_valid() and @entrants().size > 0

  claim @entrants().has(result) and (result == wanted) == @entrants().has(wanted)
  claim if result == wanted {
    rng == old rng
  } else if @most_pressed() is some(pressed) {
    result == pressed and rng == old rng
  } else {
    rules.is_drawn_from(@entrants(), result, old rng, rng)
  }

  claim never panics
  claim terminates

  if @open.has(wanted) {
    critical = @lineup.critical_count(@now) else return wanted
    if @lineup.is_among_first(wanted, critical) { return wanted }
  }

  // If no open item is pressed, none is in the way more than another. The pick then has to be an
  // even draw, so that a close shuffles what it lets out.
  @lineup.most_pressed() else @pick(edit rng)
}

// Gives the next place to an open item. `follower` is the oldest other held item with its key.
internal fn Schedule.remove(edit self, position: Int, follower: Int?) {
  proved require @is_valid() and @is_open(position) and @now < Size.largest()
  proved require @is_followed_by(position, follower)

  claim @is_valid() and @now == old @now + 1 and @newest == old @newest
  claim not @has(position) and @is_same_but_for(position, old self)
  claim @size() == (old self).size() - 1 and @width() == (old self).width()
  claim never panics
  claim terminates

  proof @agendas_are_bounded()
  entry = @entries.swap_remove(position) else panic("an open item is held")
  @open.swap_remove(position)
  @deadlines.remove(entry.window.last, position)
  @lineup.remove(position)
  proof @left(old self, position, follower)
  if follower is some(next) { @reach_front(next) }
  @advance()
}

// Moves on to the next place, and opens the items that were waiting for it.
fn Schedule.advance(edit self) {
  proved require @is_consistent(none)
    and @deadlines.is_clear_before(@newest + 1)
    and @now < Size.largest()

  claim identical(self, Schedule {
    ..old self,
    now: @now,
    open: @open,
    openings: @openings,
    lineup: @lineup,
  })

  claim @is_valid() and @now == old @now + 1 and @width() == (old self).width()
  claim never panics
  claim terminates

  @now += 1
  while @openings.take_next(reached: @now) is some(waiting) {
    invariant @is_consistent(none) and @width() == (old self).width()
    decreases @openings.size()

    @make_open(waiting.position)
  }
}

// No older item with this one's key is held.
fn Schedule.reach_front(edit self, position: Int) {
  proved require @is_consistent(position) and @entries.has(position) and @is_front(position)
  proved require @openings.is_clear_before(@now + 1) and @openings.size() <= @entries.size + 1

  claim identical(self, Schedule { ..old self, open: @open, openings: @openings, lineup: @lineup })
  claim @is_consistent(none) and @openings.is_clear_before(@now + 1)
  claim @lineup.has_same_deadlines(old @lineup) and @width() == (old self).width()
  claim never panics
  claim terminates

  first = @entries[position].window.first
  if first <= @now { @make_open(position) } else { @openings.add(first, position) }
}

fn Schedule.make_open(edit self, position: Int) {
  proved require @is_consistent(position) and @is_front(position)
  proved require @entries.get(position) is some(entry) and entry.window.first <= @now

  claim identical(self, Schedule { ..old self, open: @open, lineup: @lineup })
  claim @is_consistent(none)
    and @lineup.has_same_deadlines(old @lineup)
    and @width() == (old self).width()

  @open.add(position)
  @lineup.open(position)
}

// The claims are written in these terms, which are never compiled.

internal spec fn Schedule.next_place(self) -> Int { @now }

internal spec fn Schedule.newest_position(self) -> Int { @newest }

internal spec fn Schedule.size(self) -> Int { @entries.size }

internal spec fn Schedule.width(self) -> Int { @lineup.width() }

// How many entries all of its collections have.
internal spec fn Schedule.footprint(self) -> Int {
  @entries.size + @open.size + @openings.size() + @deadlines.size() + @lineup.footprint()
}

internal spec fn Schedule.has(self, position: Int) -> Bool { @entries.has(position) }

internal spec fn Schedule.is_open(self, position: Int) -> Bool { @open.has(position) }

internal spec fn Schedule.holds(self, position: Int, window: Window, queue: Int) -> Bool {
  @entries.get(position)?.window == window and @queues.get(position) == queue
}

internal spec fn Schedule.is_same_but_for(self, position: Int, before: Schedule) -> Bool {
  every other: Int {
    other == position
      or @entries.get(other) == before.entries.get(other)
        and @queues.get(other) == before.queues.get(other)
  }
}

// The items in the draw, in the order that the generator's number picks from.
internal spec fn Schedule.entrants(self) -> [Int] {
  critical = @lineup.critical_count(@now) else return @open.keys()
  @lineup.open_items()[..critical]
}

internal spec fn Schedule.most_pressed(self) -> Int? { @lineup.open_items().first() }

spec fn Schedule.share_queue(self, a: Int, b: Int) -> Bool {
  @entries.has(a) and @entries.has(b) and @queues.get(a) == @queues.get(b)
}

spec fn Schedule.is_front(self, position: Int) -> Bool {
  every other, _ in @entries {
    if @share_queue(other, position) { position <= other }
  }
}

internal spec fn Schedule.is_back_of(self, queue: Int, back: Int?) -> Bool {
  (back is not some(at) or @entries.has(at) and @queues.get(at) == queue)
    and every other, _ in @entries {
      if @queues.get(other) == queue { back is some(at) and other <= at }
    }
}

internal spec fn Schedule.is_followed_by(self, position: Int, follower: Int?) -> Bool {
  (follower is not some(next) or position < next and @share_queue(position, next))
    and every other, _ in @entries {
      if position < other and @share_queue(position, other) {
        follower is some(next) and next <= other
      }
    }
}

// Whether the schedule has just the held items of a history that are before `end`, on their terms.
internal spec fn Schedule.copies(self, terms: [Terms], order: [Int], end: Int) -> Bool {
  @is_valid()
    and @now == order.size
    and @newest < end
    and (every position: Int {
      @entries.has(position) == (position < end and rules.is_held(position, terms, order))
    })
    and every position, entry in @entries {
      terms.get(position) is some(own)
        and entry.window.first == position - own.earlier
        and entry.window.last == position + own.later
        and @queues.get(position) == own.queue
    }
}

internal spec fn Schedule.mirrors(self, terms: [Terms], order: [Int]) -> Bool {
  @copies(terms, order, terms.size) and @newest == terms.size - 1
}

// This isn't a claim on the type, since the private methods are called partway through a change.
internal spec fn Schedule.is_valid(self) -> Bool {
  opaque

  @is_consistent(none)
    and @openings.is_clear_before(@now + 1)
    and @deadlines.is_clear_before(@newest + 1)
}

// `arriving` has just reached the front of its queue, and is neither open nor waiting yet.
spec fn Schedule.is_consistent(self, arriving: Int?) -> Bool {
  @is_linked()
    and @tracks_open(arriving)
    and @tracks_deadlines()
    and @is_hurried()
    and @lineup.is_all_due_by(@newest)
}

spec fn Schedule.deadlines_follow_lineup(self) -> Bool {
  every place: i128, position: Int {
    if @deadlines.has(place, position) { @lineup.is_all_due_by(place) }
  }
}

spec fn Schedule.is_linked(self) -> Bool {
  (every position, entry in @entries {
    0 <= position <= @newest
      and entry.window.first <= position <= entry.window.last
      and (entry.ahead is not some(ahead)
        or 0 <= ahead < position and (not @entries.has(ahead) or @share_queue(ahead, position)))
  })
    and every position, entry in @entries {
      every older, _ in @entries {
        if older < position and @share_queue(older, position) {
          entry.ahead is some(ahead) and older <= ahead and @entries.has(ahead)
        }
      }
    }
}

// The front of each queue is either open or waiting for its first place.
spec fn Schedule.tracks_open(self, arriving: Int?) -> Bool {
  (every position in @open {
    @entries.get(position) is some(entry)
      and @is_front(position)
      and entry.window.first <= @now
      and not @openings.has(entry.window.first, position)
  })
    and (every place: i128, position: Int {
      if @openings.has(place, position) {
        @entries.get(position) is some(entry)
          and @is_front(position)
          and entry.window.first == place
      }
    })
    and (every position, entry in @entries {
      (@open.has(position) or @openings.has(entry.window.first, position))
        == (@is_front(position) and position != arriving)
    })
    and @lineup_agrees()
}

spec fn Schedule.lineup_agrees(self) -> Bool {
  every position: Int {
    if @lineup.has(position) {
      @entries.has(position) and @lineup.is_open(position) == @open.has(position)
    }
  }
}

// Each item is either waiting for the input to reach its last place, or pressed in time for it.
spec fn Schedule.tracks_deadlines(self) -> Bool {
  (every place: i128, position: Int {
    if @deadlines.has(place, position) { @entries.get(position)?.window.last == place }
  })
    and every position, entry in @entries {
      @deadlines.has(entry.window.last, position) or @lineup.is_due_by(position, entry.window.last)
    }
}

// An item that's pressed hurries the older ones in its queue, and none is hurried for nothing.
spec fn Schedule.is_hurried(self) -> Bool {
  (every position, _ in @entries {
    every older, _ in @entries {
      if older < position
          and @share_queue(older, position)
          and @lineup.deadline_of(position) is some(deadline) {
        @lineup.is_due_by(older, deadline)
      }
    }
  })
    and every position, _ in @entries {
      if @lineup.deadline_of(position) is some(deadline) {
        any other, entry in @entries {
          position <= other and @share_queue(position, other) and entry.window.last == deadline
        }
      }
    }
}

// The state partway through `add`.
proof fn Schedule.entered(self, before: Schedule, position: Int, queue: Int) {
  require before.is_valid(), before.newest < position, @newest == position, position >= 0
  require @now == before.now,
    identical(@open, before.open),
    identical(@openings, before.openings),
    identical(@lineup, before.lineup)
  require @is_same_but_for(position, before), @queues.get(position) == queue, @entries.has(position)
  require @entries[position].window.first <= position <= @entries[position].window.last
  require before.is_back_of(queue, @entries[position].ahead)
  require @deadlines.has(@entries[position].window.last, position)
  require @deadlines.is_same_but_for(@entries[position].window.last, position, before.deadlines)

  claim if @entries[position].ahead is none {
    @is_consistent(position) and @is_front(position)
  } else {
    @is_consistent(none)
  }

  claim @deadlines_follow_lineup() and @openings.is_clear_before(@now + 1)

  prove before.is_consistent(none) and not before.entries.has(position)
  prove @is_linked()
  prove @is_front(position) == (@entries[position].ahead is none)
  prove every other, _ in before.entries { @is_front(other) == before.is_front(other) }
  prove @tracks_deadlines()
  prove @is_hurried()
}

// The state partway through `remove`.
proof fn Schedule.left(self, before: Schedule, position: Int, follower: Int?) {
  require before.is_valid(), before.is_open(position), before.is_followed_by(position, follower)
  require @now == before.now, @newest == before.newest, identical(@openings, before.openings)
  require @is_same_but_for(position, before), not @entries.has(position)
  require every other: Int {
    @open.has(other) == (other != position and before.open.has(other))
  }

  require before.entries.get(position) is some(entry)
    and not @deadlines.has(entry.window.last, position)
    and @deadlines.is_same_but_for(entry.window.last, position, before.deadlines)
  require not @lineup.has(position), @lineup.is_same_but_for(position, before.lineup)

  claim @is_consistent(follower)
    and (follower is not some(next) or @entries.has(next) and @is_front(next))
  claim @openings.is_clear_before(@now + 1) and @deadlines.is_clear_before(@newest + 1)

  prove before.is_consistent(none) and before.is_front(position)
  prove @is_linked()
  prove @is_hurried()
  prove every other, _ in @entries {
    @is_front(other) == (other == follower or before.is_front(other))
  }

  prove follower is not some(next) or not before.is_front(next)
  prove @tracks_deadlines()
  prove @tracks_open(follower)
}

internal proof fn Schedule.size_is_bounded(self, positions: [Int]) {
  require every position: Int {
    if @has(position) { positions.has(position) }
  }

  claim @size() <= positions.size

  pigeonhole(@entries.keys(), position => position, positions)
}

// An item has at most five entries: in `entries`, in `open`, in each agenda and in the lineup's
// index.
// A slot has at most three: itself, and two nodes of the tree.
internal proof fn Schedule.footprint_is_bounded(self) {
  require @is_valid()

  claim @footprint() <= 5 * @size() + 3 * @width()

  @agendas_are_bounded()
  @lineup.size_is_bounded(@entries.keys())
  pigeonhole(@open.keys(), position => position, @entries.keys())
}

proof fn Schedule.agendas_are_bounded(self) {
  require @is_valid()

  claim @openings.size() <= @entries.size and @deadlines.size() <= @entries.size

  @openings.size_is_bounded(@entries.keys())
  @deadlines.size_is_bounded(@entries.keys())
}

// The draw is among exactly the eligible items, once each.
internal proof fn Schedule.entrants_are_eligible(self, terms: [Terms], order: [Int]) {
  require @mirrors(terms, order), rules.is_sound(terms, order)

  claim rules.are_the_eligible(@entrants(), terms, order)
  claim every position in @entrants() { @is_open(position) }

  @agrees_with_rules(terms, order)
  @counts_agree_with_rules(terms, order)
  if @lineup.critical_count(@now) is some(critical) {
    prove every place: Int {
      if @lineup.is_critical_until(place, critical, @now) {
        every position: Int {
          @entrants().has(position)
            == (@is_open(position) and rules.leaves_room(position, terms, order))
        }
      }
    } by {
      @critical_leave_room(place, critical, terms, order)
    }
  }

  prove every position: Int {
    if rules.is_held(position, terms, order) {
      rules.is_eligible(position, terms, order) == @entrants().has(position)
    }
  } by {
    rules.eligible_when(position, terms, order)
  }
}

// The lineup's first open item is pressed, and if it has none then no pressed item is eligible.
internal proof fn Schedule.most_pressed_is_right(self, terms: [Terms], order: [Int]) {
  require @mirrors(terms, order), rules.is_sound(terms, order)

  claim if @most_pressed() is some(position) {
    rules.is_pressed(position, terms)
  } else {
    not rules.is_pressed_eligible(terms, order)
  }

  @agrees_with_rules(terms, order)
  prove @lineup_agrees() and @lineup.is_all_due_by(@newest)
}

proof fn Schedule.critical_leave_room(
  self,
  place: Int,
  critical: Int,
  terms: [Terms],
  order: [Int],
) {
  require @mirrors(terms, order),
    rules.is_sound(terms, order),
    @lineup.is_critical_until(place, critical, @now)

  claim every position: Int {
    @lineup.open_items()[..critical].has(position)
      == (@is_open(position) and rules.leaves_room(position, terms, order))
  }

  @agrees_with_rules(terms, order)
  @counts_agree_with_rules(terms, order)
  rules.none_is_late(terms, order)
  prove @lineup_agrees() and @lineup.is_all_due_by(@newest)
  prove order.size <= place < terms.size
  prove rules.has_room(terms, order)
  prove @lineup.has_room(@now, place, 0)
  prove every sooner in order.size..place { @lineup.has_room(@now, sooner, 1) }
  prove every position: Int {
    rules.leaves_room(position, terms, order) == rules.is_due_by(position, place, terms)
  }
}

proof fn Schedule.agrees_with_rules(self, terms: [Terms], order: [Int]) {
  require @mirrors(terms, order), rules.is_sound(terms, order)

  claim every position: Int {
    @is_open(position)
      == (rules.is_held(position, terms, order)
        and position - terms[position].earlier <= order.size
        and rules.is_front(position, terms, order))
  }

  claim every position: Int, place: Int {
    if place < terms.size {
      @lineup.is_due_by(position, place)
        == (rules.is_held(position, terms, order) and rules.is_due_by(position, place, terms))
    }
  }

  rules.queues_leave_in_order(terms, order)
  prove every position, _ in @entries {
    @is_front(position) == rules.is_front(position, terms, order)
  }

  prove @tracks_open(none) and @openings.is_clear_before(@now + 1)
  prove @is_hurried() and @tracks_deadlines() and @deadlines.is_clear_before(@newest + 1)
  prove every position, entry in @entries {
    entry.window.last >= terms.size or @lineup.is_due_by(position, entry.window.last)
  }

  prove every position, _ in @entries {
    every other in position..terms.size {
      if rules.share_queue(position, other, terms) and other + terms[other].later < terms.size {
        @lineup.is_due_by(position, other + terms[other].later)
      }
    }
  } by {
    prove @entries.has(other) and @share_queue(position, other)
  }
}

proof fn Schedule.counts_agree_with_rules(self, terms: [Terms], order: [Int]) {
  require @mirrors(terms, order), rules.is_sound(terms, order)

  claim every place in 0..terms.size {
    @lineup.count_due_by(place) == rules.count_due_by(place, terms, order)
  } by {
    @agrees_with_rules(terms, order)
    count_same(
      range_list(0, place + 1),
      position => @lineup.is_due_by(position, place),
      position => not order.has(position) and rules.is_due_by(position, place, terms),
    )
  }
}
