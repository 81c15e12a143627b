# Reviews

## 2027-01-08, at 14dec95
**No bug found.**

What I tried:
- 6,000 random streams against an independent model, with keys, items' own limits, both kinds of pop,
  and stream limits from 0 to the largest Int. Every release was allowed, and every figure of the meter
  was right. Each of 19,000 closes released the fewest other items that it could, in buffers far larger
  than the six that the project's test covers.
- Speed: closing 500,000 keys in a buffer of a million, keys that are multiples of large powers of 2,
  long text keys, a trickle after a burst, and a meter shown reversed, strided and gappy orders of two
  million. None took over 3 seconds.
- Releasing programs that import the package, with optional, list, variant, empty and accented keys,
  NaN and `()` items, a copied shuffler, and claims of their own. All worked, except under
  `must not panic` (4, below).

For the owner to decide:
1. **A pop by key can give another connection's item,** where the ticket says that it releases the key's
   oldest. This is the open question in NOTES.md. At 5/1, push a, then b and c with key k. Pops by k give
   b, a and c. It also happens with the limits that README.md advises, so a caller who takes each item to
   be the closing connection's would pass most tests and then misdeliver. With 100 connections, a million
   items and a close after every 1,000 pushes:

   | Limits | Closes that gave others' items, of 1,000 | Most in one close |
   |-|-:|-:|
   | 1,000/4,000 | 5 | 1 |
   | 1,000/2,000 | 78 | 2 |
   | 1,000/4,000, with `later: 10` on every hundredth item | 316 | 11 |
   | 1,000/4,000, with `earlier: 10` on every item | 1,000 | 988 |

2. **Those other items aren't shuffled.** At 1,000/4,000, push 0 to 998 without keys, and 999 with key k
   and `earlier: 10`. Closing k gives 0, 998, 997 and so on down to 11, and then 999. That keeps every
   limit, and the ticket says that the seed plays no part. But nearly the whole buffer comes out
   backward, and the ticket's aim was not to spoil the mix.
3. **A meter that misses one item gives wrong figures and grows, without warning,** as README.md says.
   Shown places 1 to 5,000,000 in order, it says that every item moved, and the program takes 200 MB.
4. **Code under `must not panic` can't call `pop`,** though `pop` is proved never to panic. A release of
   `var s = Shuffler<Text>.new(limits, 1)` and then `s.pop()` is refused, with "`pop` may panic". It was
   so before pops by key too. README.md named only `push` and `record`, and I'm adding `pop` there.

## 2027-01-08, at 8a95413
**No bug found.** This one looked where the review above didn't.

What I tried:
- Older versions. 20,000 random streams with keys and plain pops give the same orders and figures as at
  b1903dd, 8600de0 and 4bdc1e0. With items' own limits they match 4bdc1e0, the last before pops by key.
  The benchmark is about as fast as then, and a caller that passes `Shuffler.pop` as a function still works.
- Other targets. 3,000 streams with both kinds of pop, and limits and keys near 2^31, 2^53 and 2^63, give
  the same output in native, development, JavaScript and Wasm builds.
- Related seeds: consecutive, negative, multiples of 2^32, and clock readings. Over 600,000 of each, the
  120 orders of five items were even, with and without limits of their own.
- Other callers: 200 tasks that share one shuffler and each close their key, items with a cleanup (each
  ran once, and none early), a package that wraps this one for JavaScript and Python, and an importer
  that proves proved.stet's rules for a whole stream, for Int items and record keys. All were released.
- Single pushes into a buffer of a million, in seven patterns of limits. The slowest took 0.75 seconds.
- How well the other items mix when keys are busy or close often (1 and 2, below).

For the owner to decide:
1. **If most items leave by closes, the rest aren't shuffled at all.** At 1,000/4,000, with seed 7, repeat
   this 100,000 times: push nine items with a new key, push one with no key, and close the key. The buffer
   never fills, so nothing is ever drawn. All 99,555 keyless items that come out are exactly 4,000 places
   late and in their original order, and 99,555 of the closes hand one over. With four items to a key
   the buffer does fill, but 98.5% of the keyless ones still follow their neighbor among those, against
   0.5% with no closes. The ticket's rules and the limits force this. But its aim was not to spoil the mix
   for the rest, and README.md doesn't warn of it.
2. **One busy key nearly stops the other items from mixing, and `mean_distance` hides it.** At 1,000/4,000,
   with seed 7, push a million items, and give every fourth the same key. Among themselves, the keyless
   items move 3 places on average, against 549 if no item has a key. Yet the meter's mean distance
   doubles, from 732 to 1,492, and it says that only 8% of neighbors are kept. Those figures are true, and
   the draw is even, as rule 4 asks. README.md says only that keys restrict the mixing, and to use the meter.
3. **Closing by a key that's none empties the whole buffer.** If `names.get(id)` finds nothing, then
   popping by `key: names.get(id)` until it returns none lets out all 1,000 items of ten other
   connections. It compiles, and README.md does say that `pop(key: none)` is a plain pop. An unknown key
   releases nothing, so a caller may expect that here too.
4. **The schedule can take more than README.md's "about 200 to 500 bytes" for each held item.** At
   530,000/2,120,000, with `later: 0` on every item, the program peaked at 812 bytes for each, against 104
   with plain items. So the schedule took about 700. It's still bounded by `earlier`.
