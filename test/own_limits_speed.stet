// Runs a million items with limits of their own through a large buffer, in several patterns. It
// checks the rules on all that comes out, and that each stream takes under ten seconds.
import leash { Limits, Released, Shuffler }
import random

const count = 1_000_000
const limits = Limits { earlier: 10_000, later: 40_000 }

// All but the first would be slow if a push or a pick visited each item that it affects.
type Pattern = drawn_evenly | batches | batches_with_one_key | batches_held_back | pinned

data Item { key: Int?, own: Limits }

fn item_at(from: Int, pattern: Pattern, edit rng: random.Rng) -> Item {
  // Each batch fills the buffer, and has to be out by the place of its last item.
  in_batch = from % limits.earlier
  by_batch_end = limits.earlier - 1 - in_batch
  match pattern {
    :drawn_evenly => Item {
      key: if rng.below(2) == 0 { rng.below(1000) } else { none },
      own: Limits { earlier: rng.between(0, limits.earlier), later: rng.between(0, limits.later) },
    }
    :batches => Item { key: none, own: Limits { ..limits, later: by_batch_end } }
    :batches_with_one_key => Item { key: 0, own: Limits { ..limits, later: by_batch_end } }
    :batches_held_back => Item {
      key: none,
      own: Limits { earlier: in_batch / 2, later: by_batch_end },
    }
    :pinned => Item { key: none, own: Limits { earlier: 0, later: 0 } }
  }
}

data Audit { items: List<Item>, has_left: List<Bool>, last_of_key: Map<Int, Int>, to: Int }

fn Audit.check(edit self, released: Released<Int>) {
  from = released.item
  Item { key, own } = @items[from]
  if released.from != from or released.to != @to { panic("item {from} is labeled wrongly") }
  if @has_left[from] { panic("item {from} came out twice") }
  if from - @to > own.earlier or @to - from > own.later { panic("item {from} moved too far") }
  if key is some(shared) and @last_of_key.put(shared, from) is some(last) and last > from {
    panic("item {last} jumped its queue")
  }

  @has_left[from] = true
  @to += 1
}

fn run_stream(pattern: Pattern) {
  var shuffler = Shuffler<Int, Int>.new(limits, 1), rng = random.new(2)
  var audit = Audit { items: [], has_left: List.filled(count, false), last_of_key: Map(), to: 0 }
  for from in 0..count {
    item = item_at(from, pattern, edit rng)
    audit.items.push(item)
    released = shuffler.push(from, item.key, item.own.earlier, item.own.later) else continue
    audit.check(released)
  }

  while shuffler.pop() is some(released) { audit.check(released) }
  if audit.has_left.has(false) { panic("an item was lost") }
}

fn main() {
  for pattern in Pattern.all {
    start = Clock.monotonic()
    run_stream(pattern)
    took = Clock.monotonic() - start
    Console.print("{pattern.name}: {took.ms()} ms")
    if took >= 10s { panic("that was too slow") }
  }
}
