// Keeps the pressed items in order of deadline, and sees when the first few are critical, since
// they need all of the next places. An item is known by its position, and is open if nothing but
// other items' deadlines can keep it back.

import ./tree { Summary, Tree, vacant }

// The most slots that the tree has for each item, just after it's rebuilt. Leaving half of it free
// doubles the number, and rounding up to a power of 2 may double that.
internal const slots_per_item = 4

type Status = closed | open | gone
data Slot { position: Int, deadline: Size, status: Status }

pub type Lineup {
  // An item that leaves keeps its slot until the tree is full.
  slots: List<Slot>,
  slot_of: Map<Int, Size>,
  tree: Tree,
}
  claim @slots.size <= @tree.width and @slot_of.size == @slots.count(slot => slot.status != :gone)
  claim every at, slot in @slots { sums_up(@tree.slot(at), slot) }
  claim every at in @slots.size..@tree.width { @tree.slot(at) == vacant }
  claim every position, at in @slot_of {
    at < @slots.size and @slots[at].position == position and @slots[at].status != :gone
  }
  claim every at, slot in @slots {
    0 <= slot.position <= slot.deadline
      and (slot.status == :gone or @slot_of.get(slot.position) == at)
  }
  // The items are in order of deadline.
  claim every second, later in @slots {
    every first in 0..second {
      if @slots[first].status != :gone and later.status != :gone {
        @slots[first].deadline <= later.deadline
      }
    }
  }

internal fn Lineup.new(room: Size = 1) -> Lineup {
  claim room <= result.width() <= max(1, 2 * room)
  claim every position: Int { not result.has(position) }

  Lineup { slots: [], slot_of: Map(), tree: Tree(room) }
}

internal fn Lineup.has(self, position: Int) -> Bool { @slot_of.has(position) }

// The deadline can't be before that of any item that was appended earlier.
internal fn Lineup.append(edit self, position: Int, deadline: Size, is_open: Bool) {
  proved require 0 <= position <= deadline and not @has(position) and @is_all_due_by(deadline)

  claim @deadline_of(position) == deadline and @is_open(position) == is_open
  claim @is_same_but_for(position, old self)
  claim @width() <= max((old self).width(), slots_per_item * @size())
  claim never panics
  claim terminates

  if @slots.size == @tree.width { self = @compacted() }
  @fill_next(Slot { position, deadline, status: if is_open { :open } else { :closed } })
}

// Leaves half of the tree free, so that as many appends will pay for doing this again.
fn Lineup.compacted(self) -> Lineup {
  claim every position: Int {
    result.deadline_of(position) == @deadline_of(position)
      and result.is_open(position) == @is_open(position)
  }

  claim result.size() == @size()
    and result.slots.size < result.width() <= slots_per_item * @size() + 2

  var fresh = Lineup(2 * @slot_of.size + 1)
  for at, slot in @slots {
    invariant 2 * @size() < fresh.width() <= slots_per_item * @size() + 2
    invariant fresh.slots.size == fresh.size()
      and fresh.size() == @slots[..at].count(each => each.status != :gone)
    invariant every position: Int {
      if @slot_of.get(position) is some(was) and was < at {
        fresh.deadline_of(position) == @deadline_of(position)
          and fresh.is_open(position) == @is_open(position)
      } else {
        not fresh.has(position)
      }
    }

    if slot.status != :gone { fresh.fill_next(slot) }
  }

  fresh
}

fn Lineup.fill_next(edit self, slot: Slot) {
  proved require @slots.size < @tree.width
    and not @has(slot.position)
    and @is_all_due_by(slot.deadline)
  proved require slot.status != :gone and 0 <= slot.position <= slot.deadline

  claim @deadline_of(slot.position) == slot.deadline
    and @is_open(slot.position) == (slot.status == :open)
  claim @is_same_but_for(slot.position, old self) and @width() == (old self).width()
  claim @slots.size == old @slots.size + 1 and @size() == (old self).size() + 1

  @tree.set(@slots.size, summary_of(slot))
  @slot_of[slot.position] = @slots.size
  @slots.push(slot)
}

// This and `remove` do nothing if the item isn't in the lineup.
internal fn Lineup.open(edit self, position: Int) {
  claim @deadline_of(position) == (old self).deadline_of(position)
    and @is_open(position) == @has(position)
  claim @is_same_but_for(position, old self) and @width() == (old self).width()
  claim never panics
  claim terminates

  at = @slot_of.get(position) else return
  @slots[at].status = :open
  @tree.set(at, summary_of(@slots[at]))
}

internal fn Lineup.remove(edit self, position: Int) {
  claim not @has(position)
    and @is_same_but_for(position, old self)
    and @width() == (old self).width()
  claim never panics
  claim terminates

  at = @slot_of.swap_remove(position) else return
  @slots[at].status = :gone
  @tree.set(at, vacant)
}

// Finds the critical items, which are the fewest that have to take every place from `now` to the
// last of their deadlines, and returns how many of those are open. Returns none if every item can
// wait.
internal fn Lineup.critical_count(self, now: Size) -> Size? {
  claim @is_right_count(result, now)
  claim never panics
  claim terminates

  found = @tree.shortest_prefix(summary => summary.start_by <= now)
  proof @total_is_right(found?.last else @tree.width, now)
  prefix = found else {
    prove @can_all_wait(now) by { @have_time(@slots.size, now) }
    return none
  }

  proof @first_without_time(prefix.last, now)
  prefix.summary.open
}

// The position of the open item that has `rank` open ones in front of it.
internal fn Lineup.open_item(self, rank: Size) -> Int {
  proved require rank < @open_items().size

  claim result == @open_items()[rank]
  claim never panics
  claim terminates

  at = @open_slot(rank) else panic("that many are open")
  @slots[at].position
}

// The position of the open item with the soonest deadline.
internal fn Lineup.most_pressed(self) -> Int? {
  claim result == @open_items().first()
  claim never panics
  claim terminates

  @slots[try @open_slot(0)].position
}

// Whether an open item is one of the first `count`.
internal fn Lineup.is_among_first(self, position: Int, count: Size) -> Bool {
  proved require count <= @open_items().size and (@is_open(position) or not @has(position))

  claim result == @open_items()[..count].has(position)
  claim never panics
  claim terminates

  at = @slot_of.get(position) else return false
  next = @open_slot(count) else return true
  at < next
}

// The slot of the open item that has `rank` open ones in front of it, if there are that many.
fn Lineup.open_slot(self, rank: Size) -> Size? {
  claim (result is none) == (rank >= @open_items().size)
  claim if result is some(at) {
    at < @slots.size
      and @slots[at].position == @open_items()[rank]
      and @open_before(at) == @open_items()[..rank]
  }

  claim never panics
  claim terminates

  proof @total_is_right(@tree.width, 0)
  prefix = try @tree.shortest_prefix(summary => summary.open > rank)
  proof @total_is_right(prefix.last, 0)
  proof @open_before_grows(prefix.last + 1, @slots.size)
  prefix.last
}

fn summary_of(slot: Slot) -> Summary {
  if slot.status == :gone { return vacant }
  Summary { items: 1, open: Int(slot.status == :open), start_by: slot.deadline }
}

// The claims are written in these terms, which are never compiled.

internal spec fn Lineup.deadline_of(self, position: Int) -> Int? {
  at = try @slot_of.get(position)
  slot = try @slots.get(at)
  slot.deadline
}

internal spec fn Lineup.is_open(self, position: Int) -> Bool {
  @slot_of.get(position) is some(at) and @slots.get(at) is some(slot) and slot.status == :open
}

internal spec fn Lineup.size(self) -> Int { @slot_of.size }

internal spec fn Lineup.footprint(self) -> Int { @slots.size + @slot_of.size + @tree.footprint() }

// How many slots there's room for.
internal spec fn Lineup.width(self) -> Int { @tree.width }

internal spec fn Lineup.is_same_but_for(self, position: Int, before: Lineup) -> Bool {
  every other: Int {
    other == position
      or @has(other) == before.has(other)
        and @deadline_of(other) == before.deadline_of(other)
        and @is_open(other) == before.is_open(other)
  }
}

internal spec fn Lineup.has_same_deadlines(self, before: Lineup) -> Bool {
  every position: Int { @deadline_of(position) == before.deadline_of(position) }
}

internal spec fn Lineup.is_due_by(self, position: Int, place: Int) -> Bool {
  @deadline_of(position) is some(deadline) and deadline <= place
}

internal spec fn Lineup.is_all_due_by(self, place: Int) -> Bool {
  every position: Int {
    if @has(position) { @is_due_by(position, place) }
  }
}

internal spec fn Lineup.count_due_by(self, place: Int) -> Int {
  range_list(0, place + 1).count(position => @is_due_by(position, place))
}

// Whether the places from `now` to this one are enough for the items that are due by then, with
// `spare` left over.
internal spec fn Lineup.has_room(self, now: Int, place: Int, spare: Int) -> Bool {
  @count_due_by(place) + spare <= place + 1 - now
}

internal spec fn Lineup.can_all_wait(self, now: Int) -> Bool {
  every place: Int {
    if place >= now { @has_room(now, place, 1) }
  }
}

// The open items, in order.
internal spec fn Lineup.open_items(self) -> [Int] { @open_before(@slots.size) }

// Whether `critical_count` is right. If the items can all meet their deadlines then `place` is the
// first that has none to spare, and the count is of the open items that are due by then.
internal spec fn Lineup.is_right_count(self, count: Size?, now: Int) -> Bool {
  critical = count else return @can_all_wait(now)
  critical <= @open_items().size and any place: Int { @is_critical_until(place, critical, now) }
}

internal spec fn Lineup.is_critical_until(self, place: Int, critical: Int, now: Int) -> Bool {
  0 <= critical <= @open_items().size
    and (any position: Int { @deadline_of(position) == place })
    and not @has_room(now, place, 1)
    and (every sooner in now..place { @has_room(now, sooner, 1) })
    and if @has_room(now, place, 0) {
      every position: Int {
        @open_items()[..critical].has(position)
          == (@is_open(position) and @is_due_by(position, place))
      }
    }
}

spec fn sums_up(summary: Summary, slot: Slot) -> Bool {
  if slot.status == :gone { return summary == vacant }
  summary.items == 1
    and summary.open == Int(slot.status == :open)
    and summary.start_by == slot.deadline
}

// The open items in the first `end` slots.
spec fn Lineup.open_before(self, end: Int) -> [Int] {
  decreases end

  claim result.all_distinct(position => position)
  claim every position: Int {
    result.has(position) == (@is_open(position) and @slot_of.get(position) is some(at) and at < end)
  }

  claim every position in result { 0 <= position <= Size.largest() }

  if end <= 0 { return [] }
  if @slots.get(end - 1) is some(slot) and slot.status == :open {
    @open_before(end - 1) + [slot.position]
  } else {
    @open_before(end - 1)
  }
}

// How many items in the first `end` slots are due by a place.
spec fn Lineup.due_before(self, end: Int, place: Int) -> Int {
  decreases end

  claim 0 <= result <= @items_before(end)

  if end <= 0 { return 0 }
  @due_before(end - 1, place)
    + Int(@slots.get(end - 1) is some(slot) and slot.status != :gone and slot.deadline <= place)
}

spec fn Lineup.items_before(self, end: Int) -> Int {
  decreases end

  claim 0 <= result <= max(0, min(end, @slots.size))

  if end <= 0 { return 0 }
  @items_before(end - 1) + Int(@slots.get(end - 1) is some(slot) and slot.status != :gone)
}

// Whether the items in the first `end` slots would be in time if they left in order, from the place
// after `now`.
spec fn Lineup.can_wait_before(self, end: Int, now: Int) -> Bool {
  every at in 0..min(end, @slots.size) {
    @slots[at].status == :gone or now + @items_before(at) < @slots[at].deadline
  }
}

proof fn Lineup.total_is_right(self, end: Int, now: Size) {
  require 0 <= end <= @tree.width
  decreases end

  claim @tree.total(end).items == @items_before(end)
    and @tree.total(end).open == @open_before(end).size
  claim (@tree.total(end).start_by > now) == @can_wait_before(end, now)
  claim if end >= @slots.size { @open_before(end) == @open_items() }

  if end > 0 { @total_is_right(end - 1, now) }
}

proof fn Lineup.open_before_grows(self, end: Int, further: Int) {
  require 0 <= end <= further
  decreases further

  claim @open_before(end).is_prefix_of(@open_before(further))

  if end < further { @open_before_grows(end, further - 1) }
}

// Counting by slot is the same as counting by position.
proof fn Lineup.counts_agree(self, end: Int, place: Int) {
  require 0 <= end <= @slots.size
  decreases end

  claim @due_before(end, place) == range_list(0, place + 1)
    .count(position => @is_due_by(position, place) and (@slot_of.get(position) else 0) < end)

  if end > 0 {
    @counts_agree(end - 1, place)
    slot = @slots[end - 1]
    if slot.status != :gone and slot.deadline <= place {
      count_differs_at(
        range_list(0, place + 1),
        slot.position,
        position => @is_due_by(position, place) and (@slot_of.get(position) else 0) < end,
        position => @is_due_by(position, place) and (@slot_of.get(position) else 0) < end - 1,
      )
    }
  }
}

proof fn Lineup.counted_by_slot(self, place: Int) {
  claim @count_due_by(place) == @due_before(@slots.size, place)

  @counts_agree(@slots.size, place)
}

// If the first `safe` slots can wait, and the rest aren't due by a place, then it has room to
// spare.
proof fn Lineup.have_time_until(self, safe: Int, end: Int, now: Int, place: Int) {
  require 0 <= end <= @slots.size, now <= place, @can_wait_before(safe, now)
  require every at in safe..@slots.size {
    at < 0 or @slots[at].status == :gone or @slots[at].deadline > place
  }

  decreases end

  claim @due_before(end, place) <= place - now

  if end > 0 { @have_time_until(safe, end - 1, now, place) }
}

proof fn Lineup.have_time(self, safe: Int, now: Int) {
  require safe >= @slots.size, @can_wait_before(safe, now)

  claim @can_all_wait(now)

  prove every place: Int {
    if place >= now { @has_room(now, place, 1) }
  } by {
    @counted_by_slot(place)
    @have_time_until(safe, @slots.size, now, place)
  }
}

proof fn Lineup.due_around(self, last: Int, end: Int) {
  require 0 <= last < @slots.size, @slots[last].status != :gone, 0 <= end <= @slots.size
  decreases end

  claim @due_before(end, @slots[last].deadline) >= @items_before(min(end, last + 1))
  claim every at in last + 1..end {
    if @slots[at].status != :gone and @slots[at].deadline <= @slots[last].deadline {
      @due_before(end, @slots[last].deadline) > @items_before(last + 1)
    }
  }

  if end > 0 { @due_around(last, end - 1) }
}

proof fn Lineup.first_without_time(self, last: Int, now: Size) {
  require last >= 0, @can_wait_before(last, now), not @can_wait_before(last + 1, now)

  claim last < @slots.size
    and @is_critical_until(@slots[last].deadline, @open_before(last + 1).size, now)

  place = @slots[last].deadline
  @counted_by_slot(place)
  @due_around(last, @slots.size)
  @open_before_grows(last + 1, @slots.size)
  prove every sooner in now..place { @has_room(now, sooner, 1) } by {
    @have_time_until(last, @slots.size, now, sooner)
  }
}

internal proof fn Lineup.size_is_bounded(self, positions: [Int]) {
  require every position: Int {
    if @has(position) { positions.has(position) }
  }

  claim @size() <= positions.size

  pigeonhole(@slot_of.keys(), position => position, positions)
}
