# Notes

## Open questions
- **Does anyone pop by a key whose own type is optional,** as in `Shuffler<Item, Int?>`? The ticket
  has pops with a real key work as they're written, but Stet can't tell such a key from a missing one,
  so rule 11 wins. `pop(key: 3)` still works. `pop(key: some(key))` doesn't compile if `key` is an
  `Int?`, and `pop(key: some(none))` releases nothing. Both need two more `some`s.

## Rules that must always hold
1. Every item that I put in comes out exactly once, for any mix of pushes, plain pops and pops by
   key. None is turned away because its limits are tight.
2. No item comes out more places earlier or later than I allowed, by its own limits or the stream's.
   A pop by key never breaks a limit either.
3. Items that share a key come out in the order that they went in.
4. A random pick never forces another item to miss its limit, and no item is kept out of the draw
   without need. The draw is even among the rest.
5. Memory depends on the stream's limits, and not on how long it is, how many keys it has had or what
   limits its items have. For a meter, that's so long as I show it every item.
6. The measure of surviving order tells the truth about the order that it was shown.
7. A program that imports the package can be released.
8. If no item has a limit tighter than the stream's, and I never pop by key, a seed gives the order
   that it always has.
9. A pop by key returns nothing only when no item with that key is held, and then changes nothing.
10. A pop by key releases the oldest held item with that key, whenever rule 2 allows. A pop that releases
    that item, or nothing, uses no random number.
11. A pop that's given a key which may be missing never turns into a plain pop. Either it doesn't
    compile, or it returns nothing and changes nothing when the key is missing.
12. Closing a connection releases no more of the others' items than the limits require, and none if the
    connection has nothing held.
13. When the key's oldest item can't go next, and no pressed item can, the item is drawn by the seed,
    evenly among all that may go next. A held item is *pressed* if its last allowed place, or that of a
    younger held item with its key, is no later than the place where the newest item went in.
14. A stream whose pops by key never release another item gives the order that it always has, for each
    seed.

## Other rules
- A push into a full buffer may release the very item that was pushed.
- After pops of either kind in mid-stream, pushes return none until the buffer is full again.
- The look-ahead takes it that the stream may end now, so it never counts on an item that's yet to be
  pushed to fill a place.
- An item's own limits never change which calls release an item, even if it's due.
- The pick stays even with a large `earlier` and a small `later`, though that mixes poorly.
- Limits count places in the stream, and not time. A held item waits until there's a push or a pop.
- Only a seed's low 64 bits count.
- A key may be used again at any time. An item has at most one.
- A meter isn't told the limits, so it never gives up on a place that it hasn't been shown.
- A meter with fewer than two items says that all of the order survives, and with none, that the mean
  distance is 0.
- In mid-stream, a meter's figures leave out the items that are still held.
- A `record` that fails changes nothing.
