// Tells a pop's key that's missing from one that's left out. Only this file knows how that's done.
//
// A plain `K?` would have one none for both, so a lookup that found nothing would make a plain pop.
// Stet wraps a K in as many `some`s as it needs, but it never wraps an optional. So with three
// layers it refuses a `K?`, and the `K??` from a table of optional keys. A chain or a branch that
// comes to none gives the outermost none, and only the default gives the innermost.

pub type PopKey<K> = K???

pub type KeyCase<K> = left_out | missing | given(read K)

internal fn left_out<K>() -> PopKey<K> { some(some(none)) }

internal inline fn case_of<K>(key: PopKey<K>) -> KeyCase<K> {
  // Both `pop` and its claims rely on this function, so it has claims of its own.
  claim (result is :left_out) == (key is some(some(none)))
  claim (result is :given(_)) == (key is some(some(some(_))))
  claim if result is :given(found) and key is some(some(some(passed))) { identical(found, passed) }

  match key {
    some(some(some(chosen))) => :given(chosen)
    some(some(none)) => :left_out
    some(none) | none => :missing
  }
}
