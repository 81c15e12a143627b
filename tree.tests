type Room = Int where 1 <= it <= 20
type Small = Int where 0 <= it < 20
data Item { deadline: Small, is_open: Bool }

// Walks along the row, and returns the first prefix that passes.
fn walk(row: [Item?], passes: fn(Summary) -> Bool) -> Prefix? {
  var summary = vacant
  for last, slot in row {
    item = slot else continue
    summary.start_by = min(summary.start_by, item.deadline - summary.items)
    summary.items += 1
    if item.is_open { summary.open += 1 }
    if passes(summary) { return Prefix { last, summary } }
  }

  none
}

test "a search finds what a walk along the row does" (room: Room, edits: List<(Small, Item?)>) {
  var tree = Tree(room), row = List<Item?>.filled(room, none)
  expect room <= tree.width < 2 * room
  for (at, slot) in edits {
    row[at % room] = slot
    tree.set(
      at % room,
      slot.map(item => Summary { items: 1, open: Int(item.is_open), start_by: item.deadline })
        else vacant,
    )

    expect tree.shortest_prefix(sum => sum.open > at / 4) == walk(row, sum => sum.open > at / 4)
    expect tree.shortest_prefix(sum => sum.start_by <= at) == walk(row, sum => sum.start_by <= at)
  }
}
