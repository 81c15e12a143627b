// Keeps items in order of deadline, and sees when the first few need all of the next places. An
// item is known by its position, and is open if nothing but other items' deadlines can keep it
// back.

import ./tree { Summary, Tree, vacant }

type Status = closed | open | gone
data Slot { position: Int, deadline: Size, status: Status }

pub type Lineup {
  // An item that leaves keeps its slot until the tree is full.
  slots: List<Slot>,
  slot_of: Map<Int, Size>,
  tree: Tree,
}

internal fn Lineup.new(room: Size = 1) -> Lineup {
  Lineup { slots: [], slot_of: Map(), tree: Tree(room) }
}

internal fn Lineup.has(self, position: Int) -> Bool { @slot_of.has(position) }

// The deadline can't be before that of any item that was appended earlier.
internal fn Lineup.append(edit self, position: Int, deadline: Size, is_open: Bool) {
  if @slots.size == @tree.width { self = @compacted() }
  @fill_next(Slot { position, deadline, status: if is_open { :open } else { :closed } })
}

// Leaves half of the tree free, so that as many appends will pay for doing this again.
fn Lineup.compacted(self) -> Lineup {
  var fresh = Lineup(2 * @slot_of.size + 1)
  for slot in @slots {
    if slot.status != :gone { fresh.fill_next(slot) }
  }

  fresh
}

fn Lineup.fill_next(edit self, slot: Slot) {
  @tree.set(@slots.size, summary_of(slot))
  @slot_of[slot.position] = @slots.size
  @slots.push(slot)
}

// This and `remove` do nothing if the item isn't lined up.
internal fn Lineup.open(edit self, position: Int) {
  at = @slot_of.get(position) else return
  @slots[at].status = :open
  @tree.set(at, summary_of(@slots[at]))
}

internal fn Lineup.remove(edit self, position: Int) {
  at = @slot_of.swap_remove(position) else return
  @slots[at].status = :gone
  @tree.set(at, vacant)
}

// Finds the fewest items at the front that have to take every place from `now` to the last of their
// deadlines, and returns how many of those are open. Returns none if every item can wait.
internal fn Lineup.urgent_count(self, now: Size) -> Size? {
  @tree.shortest_prefix(summary => summary.start_by <= now)?.summary.open
}

// The position of the open item that has `rank` open ones in front of it.
internal fn Lineup.open_item(self, rank: Size) -> Int {
  prefix = @tree.shortest_prefix(summary => summary.open > rank) else panic("that many are open")
  @slots[prefix.last].position
}

fn summary_of(slot: Slot) -> Summary {
  if slot.status == :gone { return vacant }
  Summary { items: 1, open: Int(slot.status == :open), start_by: slot.deadline }
}
