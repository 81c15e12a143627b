// Shows what different leashes do to a stream, mixes up a shop's events without putting any one
// order's events out of sequence, and then gives a few items shorter leashes of their own.
import leash { Limits, Meter, Places, Shuffler }

const seed = 7
const alphabet = "abcdefghijklmnopqrstuvwxyz"

data Event { order: Text, step: Text }

fn percent(share: F64) -> Text { "{(100.0 * share).to_fixed(0)}%" }

fn show_alphabet(limits: Limits) {
  var shuffler = Shuffler<Char>.new(limits, seed), meter = Meter(), line = ""
  for letter in alphabet.chars {
    released = shuffler.push(letter) else continue
    line.push_char(released.item)
    meter.record(released.from)
  }

  // The stream has ended, so let the rest out.
  while shuffler.pop() is some(released) {
    line.push_char(released.item)
    meter.record(released.from)
  }

  leash_size = "{limits.earlier}/{limits.later}".pad_end(13)
  pairs = percent(meter.pairs_in_order()).pad_start(14)
  neighbors = percent(meter.neighbors_kept()).pad_start(14)
  distance = meter.mean_distance().to_fixed(1).pad_start(13)
  Console.print("{leash_size}  {line}  {pairs}  {neighbors}  {distance}")
}

fn show_event(released: leash.Released<Event>) {
  Console.print("{released.from} -> {released.to}  {released.item.order} {released.item.step}")
}

fn show_shop() {
  var shuffler = Shuffler<Event>.new(Limits { earlier: 4, later: 6 }, seed)
  for order in ["tea", "jam", "figs"] {
    for step in ["ordered", "paid", "shipped"] {
      if shuffler.push(Event { order, step }, key: order) is some(released) { show_event(released) }
    }
  }

  while shuffler.pop() is some(released) { show_event(released) }
}

// Shuffles the alphabet on a long leash, with shorter ones for the vowels, which it shows in
// capitals.
fn show_vowels(label: Str, earlier: Places?, later: Places?) {
  var shuffler = Shuffler<Char>.new(Limits { earlier: 12, later: 25 }, seed), line = ""
  for letter in alphabet.chars {
    returned = if letter is 'a' | 'e' | 'i' | 'o' | 'u' {
      shuffler.push(letter.upper_ascii(), earlier: earlier, later: later)
    } else {
      shuffler.push(letter)
    }

    if returned is some(released) { line.push_char(released.item) }
  }

  while shuffler.pop() is some(released) { line.push_char(released.item) }
  Console.print("{label.pad_end(13)}  {line}")
}

fn main() {
  Console.print(
    "earlier/later  {"output".pad_end(26)}  pairs in order  neighbors kept  mean distance"
  )
  for (earlier, later) in [(0, 0), (1, 1), (2, 8), (5, 20), (25, 25)] {
    show_alphabet(Limits { earlier, later })
  }

  Console.print("\nWith each order's name as its key:")
  show_shop()

  Console.print("\nAt 12/25, with limits of their own for the vowels:")
  show_vowels("none", earlier: none, later: none)
  show_vowels("later 1", earlier: none, later: 1)
  show_vowels("earlier 0", earlier: 0, later: none)
  show_vowels("0/0", earlier: 0, later: 0)
}
