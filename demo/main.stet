// Shows what different leashes do to a stream, and then mixes up a shop's events without putting
// any one order's events out of sequence.
import leash { Limits, Meter, Shuffler }

const seed = 7
const alphabet = "abcdefghijklmnopqrstuvwxyz"

data Event { order: Text, step: Text }

fn percent(share: F64) -> Text { "{(100.0 * share).to_fixed(0)}%" }

fn show_alphabet(limits: Limits) {
  var shuffler = Shuffler<Char>.new(limits, seed), meter = Meter(), line = ""
  for letter in alphabet.chars {
    released = shuffler.push(letter) else continue
    line.push_char(released.item)
    meter.record(released.from)
  }

  // The stream has ended, so let the rest out.
  while shuffler.pop() is some(released) {
    line.push_char(released.item)
    meter.record(released.from)
  }

  leash_size = "{limits.earlier}/{limits.later}".pad_end(13)
  pairs = percent(meter.pairs_in_order()).pad_start(14)
  neighbors = percent(meter.neighbors_kept()).pad_start(14)
  distance = meter.mean_distance().to_fixed(1).pad_start(13)
  Console.print("{leash_size}  {line}  {pairs}  {neighbors}  {distance}")
}

fn show_event(released: leash.Released<Event>) {
  Console.print("{released.from} -> {released.to}  {released.item.order} {released.item.step}")
}

fn show_shop() {
  var shuffler = Shuffler<Event>.new(Limits { earlier: 4, later: 6 }, seed)
  for order in ["tea", "jam", "figs"] {
    for step in ["ordered", "paid", "shipped"] {
      if shuffler.push(Event { order, step }, key: order) is some(released) { show_event(released) }
    }
  }

  while shuffler.pop() is some(released) { show_event(released) }
}

fn main() {
  Console.print(
    "earlier/later  {"output".pad_end(26)}  pairs in order  neighbors kept  mean distance"
  )
  for (earlier, later) in [(0, 0), (1, 1), (2, 8), (5, 20), (25, 25)] {
    show_alphabet(Limits { earlier, later })
  }

  Console.print("\nWith each order's name as its key:")
  show_shop()
}
