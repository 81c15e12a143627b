// A segment tree over a row of slots, which each hold one item or none. It sums up any prefix of
// the row, and finds the shortest one that passes a test, in logarithmic time.

// What there is to know of some slots in a row.
pub data Summary {
  items: Size,
  // The items that may be drawn.
  open: Size,
  // The last place at which the items could start to leave, in order, and all meet their deadlines.
  start_by: Int,
}

internal const vacant = Summary { items: 0, open: 0, start_by: Int.max_value() }

// The slots from the first to `last`, inclusive.
pub data Prefix { last: Size, summary: Summary }

// Node 1 is the root, node n sums up nodes 2n and 2n + 1, and the slots start at node `width`.
pub type Tree { pub readonly width: Size, nodes: List<Summary> }
  claim doubles_to(1, @width) and @nodes.size == 2 * @width
  claim every node in 1..@width { sums_up_children(@nodes, node) }
  claim every node in 1..@nodes.size { is_in_range(@nodes[node], node, @width) }

// Makes a tree with at least this many slots, which are all vacant.
internal fn Tree.new(room: Size) -> Tree {
  claim room <= result.width <= max(1, 2 * room)
  claim every slot in 0..result.width { result.slot(slot) == vacant }

  var width = 1
  while width < room {
    decreases room - width

    proof doubles_once_more(1, width)
    width *= 2
  }

  nodes = List.filled(2 * width, vacant)
  Tree { width, nodes }
}

internal fn Tree.set(edit self, slot: Size, summary: Summary) {
  proved require slot < @width and summary.open <= summary.items <= 1 and summary.start_by >= 0

  claim @width == old @width
  claim every other in 0..@width {
    @slot(other) == if other == slot { summary } else { (old self).slot(other) }
  }

  claim never panics
  claim terminates

  var node = @width + slot
  @nodes[node] = summary
  while node > 1 {
    invariant every other in 1..@width { other == node / 2 or sums_up_children(@nodes, other) }

    node /= 2
    @nodes[node] = join(@nodes[2 * node], @nodes[2 * node + 1])
  }
}

// If a prefix passes the test then every longer one has to, and the empty one mustn't.
internal fn Tree.shortest_prefix(self, passes: pure fn(Summary) -> Bool) -> Prefix? {
  proved require not passes(vacant)

  claim if result is some(found) {
    found.last < @width and exact(found.summary) == @total(found.last + 1) and passes(found.summary)
  }

  // The prefix that's one shorter fails the test. If none was found, the whole row does.
  claim any summary: Summary {
    exact(summary) == @total(result?.last else @width) and not passes(summary)
  }

  claim never panics
  claim terminates

  var node = 1, before = vacant, through = @nodes[1]
  proof @levels_agree(1)
  if not passes(through) { return none }

  // The first node in the same row as `node`.
  spec var level = 1
  while node < @width {
    invariant 1 <= level <= node < 2 * level and doubles_to(level, @width)
    invariant exact(before) == fold(@nodes, level, node) and not passes(before)
    invariant exact(through) == fold(@nodes, level, node + 1) and passes(through)
    invariant through.items <= 2 * @width and before.open <= before.items
    decreases @width - level

    proof @children_agree(level, node)
    proof @children_agree(level, node + 1)
    node *= 2
    spec level *= 2
    with_left = join(before, @nodes[node])
    if passes(with_left) {
      through = with_left
    } else {
      before = with_left
      node += 1
    }
  }

  Prefix { last: node - @width, summary: through }
}

fn join(left: Summary, right: Summary) -> Summary {
  proved require left.items + right.items <= Size.largest()
  proved require left.open <= left.items and right.open <= right.items
  proved require right.start_by >= -right.items

  claim exact(result) == joined(exact(left), right)

  Summary {
    items: left.items + right.items,
    open: left.open + right.open,
    start_by: min(left.start_by, right.start_by - left.items),
  }
}

// The claims are written in these terms, which are never compiled.

// A Summary whose numbers can't overflow.
pub spec data Total { items: Int, open: Int, start_by: Int }

internal spec fn Tree.slot(self, slot: Int) -> Summary { @nodes.get(@width + slot) else vacant }

internal spec fn Tree.footprint(self) -> Int { @nodes.size }

// Sums up the first `count` slots, one at a time.
internal spec fn Tree.total(self, count: Int) -> Total { fold(@nodes, @width, @width + count) }

internal spec fn exact(summary: Summary) -> Total {
  Total { items: summary.items, open: summary.open, start_by: summary.start_by }
}

spec fn joined(left: Total, right: Summary) -> Total {
  Total {
    items: left.items + right.items,
    open: left.open + right.open,
    start_by: min(left.start_by, right.start_by - left.items),
  }
}

spec fn fold(nodes: [Summary], from: Int, to: Int) -> Total {
  decreases to - from

  claim result.items >= 0 and result.open >= 0

  if to <= from { return exact(vacant) }
  joined(fold(nodes, from, to - 1), nodes.get(to - 1) else vacant)
}

spec fn sums_up_children(nodes: [Summary], node: Int) -> Bool {
  0 <= node
    and 2 * node + 1 < nodes.size
    and exact(nodes[node]) == joined(exact(nodes[2 * node]), nodes[2 * node + 1])
}

// The deeper a node is, the fewer items it can have. So no sum overflows.
spec fn is_in_range(summary: Summary, node: Int, width: Int) -> Bool {
  summary.items * node <= 2 * width
    and summary.open <= summary.items
    and summary.start_by >= -summary.items
}

spec fn doubles_to(level: Int, width: Int) -> Bool {
  decreases width - level

  claim if result { 1 <= level <= width }

  1 <= level <= width and (level == width or doubles_to(2 * level, width))
}

proof fn doubles_once_more(level: Int, width: Int) {
  require doubles_to(level, width)
  decreases width - level

  claim doubles_to(level, 2 * width)

  if level < width { doubles_once_more(2 * level, width) }
}

// Some nodes in a row sum up to the same as their children do.
proof fn Tree.children_agree(self, from: Int, to: Int) {
  require 1 <= from <= to <= @width
  decreases to - from

  claim fold(@nodes, from, to) == fold(@nodes, 2 * from, 2 * to)

  if from < to { @children_agree(from, to - 1) }
}

// Each whole row of nodes sums up to the same as the slots do.
proof fn Tree.levels_agree(self, level: Int) {
  require doubles_to(level, @width)
  decreases @width - level

  claim fold(@nodes, level, 2 * level) == @total(@width)

  if level < @width {
    @children_agree(level, 2 * level)
    @levels_agree(2 * level)
  }
}
