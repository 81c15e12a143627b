// Counts the items of a stream. A place is a Size, so even an endless stream runs out of them,
// after more than 20 years at 100 million items a second.

internal fn one_more(count: Size) -> Size { Size.of(count + 1) else out_of_places(count) }

// Claims that a call never panics make an exception of this function. Its callers have to prove
// that the count is really full, so that the exception can't hide anything else.
internal fn out_of_places(count: Size) -> never {
  proved require count == Size.largest()

  panic("the stream has had {count} items, and no more can be counted")
}
