// A slow model of how short a close can be, for buffers that are too large to try every order.

// A held item, with the first and last places that it may take.
pub data Waiting { from: Int, key: Int?, first: Int, last: Int }

fn is_ahead(older: Waiting, younger: Waiting) -> Bool {
  older.key is not none and older.key == younger.key and older.from < younger.from
}

// Whether the items can fill the places from `start`, with all of a key's out before `end`. If any
// order does that, so does always taking the item that is due first, of those that may go.
pub fn can_close_before(end: Int, key: Int, start: Int, held: [Waiting]) -> Bool {
  var rest = List<Waiting>()
  for item in reverse held {
    var last = if item.key == key { min(item.last, end - 1) } else { item.last }
    for other in rest {
      if is_ahead(item, other) { last = min(last, other.last - 1) }
    }

    rest.push(Waiting { ..item, last })
  }

  for place in start..start + held.size {
    free = rest.filter(item => item.first <= place and not rest.any(other => is_ahead(other, item)))
    next = free.min_by(item => item.last) else return false
    if next.last < place { return false }
    rest.retain(item => item.from != next.from)
  }

  true
}
