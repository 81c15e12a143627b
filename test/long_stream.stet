// Runs a long stream through a long leash, and checks the rules on all that comes out.
import leash { Limits, Meter, Released, Shuffler }

const count = 1_000_000
const limits = Limits { earlier: 100_000, later: 200_000 }

// Each five items in a row share a key, which is never used again.
const items_per_key = 5

data Audit { has_left: List<Bool>, meter: Meter }

fn Audit.check(edit self, released: Released<Int>) {
  from = released.item
  to = @meter.items
  if released.from != from or released.to != to { panic("item {from} is labeled wrongly") }
  if @has_left[from] { panic("item {from} came out twice") }
  if from - to > limits.earlier or to - from > limits.later { panic("item {from} moved too far") }
  if from % items_per_key > 0 and not @has_left[from - 1] { panic("item {from} jumped its queue") }
  @has_left[from] = true
  @meter.record(released.from)
}

fn main() {
  var shuffler = Shuffler<Int, Int>.new(limits, 1)
  var audit = Audit { has_left: List.filled(count, false), meter: Meter() }
  for number in 0..count {
    if shuffler.push(number, number / items_per_key) is some(released) { audit.check(released) }
  }

  while shuffler.pop() is some(released) { audit.check(released) }
  if audit.has_left.has(false) { panic("an item was lost") }
  if audit.meter.neighbors_kept() > 0.01 { panic("the stream was hardly mixed") }
}
