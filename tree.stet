// A segment tree over a row of slots, which each hold one item or none. It sums up any prefix of
// the row, and finds the shortest one that passes a test, in logarithmic time.

// What there is to know of some slots in a row.
pub data Summary {
  items: Size,
  // The items that may be drawn.
  open: Size,
  // The last place at which the items could start to leave, in order, and all meet their deadlines.
  start_by: Int,
}

internal const vacant = Summary { items: 0, open: 0, start_by: Int.max_value() }

// The slots from the first to `last`, inclusive.
pub data Prefix { last: Size, summary: Summary }

// Node 1 is the root, node n sums up nodes 2n and 2n + 1, and the slots start at node `width`.
pub type Tree { pub readonly width: Size, nodes: List<Summary> }

// Makes a tree with at least this many slots, which are all vacant.
internal fn Tree.new(room: Size) -> Tree {
  var width = 1
  while width < room { width *= 2 }
  Tree { width, nodes: List.filled(2 * width, vacant) }
}

internal fn Tree.set(edit self, slot: Size, summary: Summary) {
  var node = @width + slot
  @nodes[node] = summary
  while node > 1 {
    node /= 2
    @nodes[node] = join(@nodes[2 * node], @nodes[2 * node + 1])
  }
}

// If a prefix passes the test then every longer one has to, and the empty one mustn't.
internal fn Tree.shortest_prefix(self, passes: pure fn(Summary) -> Bool) -> Prefix? {
  if not passes(@nodes[1]) { return none }

  var node = 1, before = vacant
  while node < @width {
    node *= 2
    with_left = join(before, @nodes[node])
    if not passes(with_left) {
      before = with_left
      node += 1
    }
  }

  Prefix { last: node - @width, summary: join(before, @nodes[node]) }
}

fn join(left: Summary, right: Summary) -> Summary {
  Summary {
    items: left.items + right.items,
    open: left.open + right.open,
    start_by: min(left.start_by, right.start_by - left.items),
  }
}
