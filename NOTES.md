# Notes

## Open questions
- **May a pop by key break a limit?** The ticket has it put the key's oldest item in the next place.
  That can be too early for the item's own `earlier`, or take a place that another item needs. At 2/1,
  push a, then b and c with key k. If that last push releases b, then a has to go next, and not c. The
  ticket doesn't lift rule 2, and rule 9 forbids returning nothing. So in just those cases, **a pop by
  key releases another item,** which may have any other key or none. Calling until it returns nothing
  still gets all of the key's items out. If you'd rather break the limits, rule 2 has to change, and so
  does the bound on a meter's memory.

## Rules that must always hold
1. Every item that I put in comes out exactly once, for any mix of pushes, plain pops and pops by
   key. None is turned away because its limits are tight.
2. No item comes out more places earlier or later than I allowed, by its own limits or the stream's.
3. Items that share a key come out in the order that they went in.
4. A random pick never forces another item to miss its limit, and no item is kept out of the draw
   without need. The draw is even among the rest.
5. Memory depends on the stream's limits, and not on how long it is, how many keys it has had or what
   limits its items have. For a meter, that's so long as I show it every item.
6. The measure of surviving order tells the truth about the order that it was shown.
7. A program that imports the package can be released.
8. If no item has a limit tighter than the stream's, and I never pop by key, a seed gives the order
   that it always has.
9. A pop by key returns nothing only when no item with that key is held, and then changes nothing.
10. A pop by key releases the oldest held item with that key, whenever rule 2 allows. The seed plays no
    part in it.

## Other rules
- A push into a full buffer may release the very item that was pushed.
- After pops of either kind in mid-stream, pushes return none until the buffer is full again.
- The look-ahead takes it that the stream may end now, so it never counts on an item that's yet to be
  pushed to fill a place.
- An item's own limits never change which calls release an item, even if it's due.
- The pick stays even with a large `earlier` and a small `later`, though that mixes poorly.
- Limits count places in the stream, and not time. A held item waits until there's a push or a pop.
- Only a seed's low 64 bits count.
- A key may be used again at any time. An item has at most one.
- A meter isn't told the limits, so it never gives up on a place that it hasn't been shown.
- A meter with fewer than two items says that all of the order survives, and with none, that the mean
  distance is 0.
- In mid-stream, a meter's figures leave out the items that are still held.
- A `record` that fails changes nothing.
