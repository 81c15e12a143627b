// Checks the rules on all that comes out of a large stream, and panics if one is broken. Each item
// has to be the number of its place in the input.
import leash { Limits, Released }

// An item's key, and the limits that apply to it.
pub data Promise { key: Int?, limits: Limits }

pub type Audit {
  promises: List<Promise> = [],
  has_left: List<Bool> = [],
  last_of_key: Map<Int, Int> = Map(),
  to: Int = 0,
}

pub fn Audit.new() -> Audit { Audit {} }

// Call this before each push.
pub fn Audit.add(edit self, promise: Promise) {
  @promises.push(promise)
  @has_left.push(false)
}

pub fn Audit.check(edit self, released: Released<Int>) {
  from = released.item
  Promise { key, limits } = @promises[from]
  if released.from != from or released.to != @to { panic("item {from} is labeled wrongly") }
  if @has_left[from] { panic("item {from} came out twice") }
  if from - @to > limits.earlier or @to - from > limits.later { panic("item {from} moved too far") }
  if key is some(shared) and @last_of_key.put(shared, from) is some(last) and last > from {
    panic("item {last} jumped its queue")
  }

  @has_left[from] = true
  @to += 1
}

pub fn Audit.check_all_out(self) {
  if @has_left.has(false) { panic("an item was lost") }
}
