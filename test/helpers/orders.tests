// The order that a whole stream comes out in, and the orders that the rules allow.
import leash { Limits, Shuffler }
import ./calls { Color }

// Shuffles the numbers from 0, with one for each key.
pub fn shuffled(keys: [Color?], limits: Limits, seed: Int) -> List<Int> {
  var shuffler = Shuffler<Int, Color>.new(limits, seed), output = List<Int>()
  for number, key in keys {
    if shuffler.push(number, key) is some(released) { output.push(released.item) }
  }

  while shuffler.pop() is some(released) { output.push(released.item) }
  output
}

pub fn no_keys(count: Size) -> List<Color?> { List.filled_by(count, _ => none) }

// The rules, in the words of SPEC.md.
pub fn is_allowed(order: [Int], keys: [Color?], limits: Limits) -> Bool {
  if order.sorted() != List.filled_by(keys.size, i => i) { return false }
  for to, from in order {
    if from - to > limits.earlier or to - from > limits.later { return false }
  }

  Color.all.all(color => order.filter(from => keys[from] == color).is_sorted())
}

// Every order of the numbers below `count`.
pub fn permutations(count: Size) -> List<List<Int>> {
  var orders: List<List<Int>> = [[]]
  for number in 0..count {
    orders = orders.flat_map(order => List.filled_by(number + 1, at => {
      var longer = copy order
      longer.insert(at, number)
      longer
    }))
  }

  orders
}
