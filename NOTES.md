# Notes

## Open questions
- **Can one item have limits of its own?** SPEC.md has the engineer set "how many places an item may
  move earlier or later". We read that as two numbers for the whole stream. With those, no two items
  have the same deadline, and looking ahead comes down to asking whether the oldest item is due.
  Limits for each item would need a real scheduler, and a larger buffer.
- **Which measure of surviving order is meant?** SPEC.md names none. We give the usual one, the share
  of pairs that are still in order. That tends to 100% on a long stream, however well it's mixed, so
  we also give measures that don't depend on the stream's length.
- **Should a large `earlier` with a small `later` mix better than it does?** SPEC.md asks for "a random
  eligible one", which we read as an even pick. With those limits, that sends a few items far ahead and
  leaves the rest in order. At 1,000/100, it keeps 68% of neighbors together. In a model, favoring
  older items or holding only `later` / 2 of them keeps 1%. Either would change the order that a seed
  gives, and make long jumps ahead rare or impossible. We keep the even pick, and README.md warns
  against such limits.
- **Should a meter give up on a place that it's never shown?** It doesn't know the limits, so it
  remembers every later place in case the missing one turns up. One skipped `record` takes it past
  1 MiB within 20,000 items. A meter that was given `later` could fail at once instead. We keep it
  able to measure any reordering, and README.md says to record every item.

## Rules that must always hold
1. Every item that I put in comes out exactly once.
2. No item comes out more places earlier or later than I allowed.
3. Items that share a key come out in the order that they went in.
4. A random pick never forces another item to miss its limit, and no item is kept out of the draw
   without need.
5. Memory depends on my limits, and not on how long the stream is or how many keys it has had. For a
   meter, that's so long as I show it every item.
6. The measure of surviving order tells the truth about the order that it was shown.
7. A program that imports the package can be released.

## Other rules
- A push into a full buffer may release the very item that was pushed.
- After pops in mid-stream, pushes return none until the buffer is full again.
- Limits count places in the stream, and not time. A held item waits until there's a push or a pop.
- Only a seed's low 64 bits count.
- A key may be used again at any time. An item has at most one.
- A meter with fewer than two items says that all of the order survives, and with none, that the mean
  distance is 0.
- In mid-stream, a meter's figures leave out the items that are still held.
- A `record` that fails changes nothing.
