# Notes

## Rules that must always hold
1. Every item that I put in comes out exactly once, for any mix of pushes, plain pops and pops by
   key. None is turned away because its limits are tight.
2. No item comes out more places earlier or later than I allowed, by its own limits or the stream's.
   A pop by key never breaks a limit either.
3. Items that share a key come out in the order that they went in.
4. A random pick never forces another item to miss its limit, and no item is kept out of the draw
   without need. The draw is even among the rest.
5. Memory depends on the stream's limits, and not on how long it is, how many keys it has had or what
   limits its items have. For a meter, that's so long as I show it every item.
6. The measure of surviving order tells the truth about the order that it was shown.
7. A program that imports the package can be released.
8. A seed gives the order that it always has, for any stream in which no pop by key releases an item
   without that key. Limits of an item's own that are no tighter than the stream's don't change it.
9. A pop by key returns nothing exactly when no item with that key is held. Then it changes nothing and
   uses no random number, so closing a connection that has nothing held costs the others nothing.
10. A pop by key releases the oldest held item with that key, whenever rule 2 allows. Failing that, it
    releases a *pressed* item, if one can go. Only when neither can does it use a random number, to draw
    as in rule 4. A held item is pressed if its last allowed place, or that of a younger held item with
    its key, is no later than the place where the newest item went in.
11. Closing a connection releases no more of the others' items than the limits require.
12. A pop that's given a key which may be missing never turns into a plain pop. Either it doesn't
    compile, or it returns nothing and changes nothing when the key is missing. So a key whose own type
    is optional needs extra `some`s.

## Other rules
- A push into a full buffer may release the very item that was pushed.
- The look-ahead takes it that the stream may end now, so it never counts on an item that's yet to be
  pushed to fill a place.
- Only a seed's low 64 bits count.
- A meter with fewer than two items says that all of the order survives, and with none, that the mean
  distance is 0.
- In mid-stream, a meter's figures leave out the items that are still held.
