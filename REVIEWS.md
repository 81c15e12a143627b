# Reviews

## 2027-01-08, at 14dec95
**No bug found.**

What I tried:
- 6,000 random streams against an independent model, with keys, items' own limits, both kinds of pop,
  and stream limits from 0 to the largest Int. Every release was allowed, and every figure of the meter
  was right. Each of 19,000 closes released the fewest other items that it could, in buffers far larger
  than the six that the project's test covers.
- Speed: closing 500,000 keys in a buffer of a million, keys that are multiples of large powers of 2,
  long text keys, a trickle after a burst, and a meter shown reversed, strided and gappy orders of two
  million. None took over 3 seconds.
- Releasing programs that import the package, with optional, list, variant, empty and accented keys,
  NaN and `()` items, a copied shuffler, and claims of their own. All worked, except under
  `must not panic` (4, below).

For the owner to decide:
1. **A pop by key can give another connection's item,** where the ticket says that it releases the key's
   oldest. This is the open question in NOTES.md. At 5/1, push a, then b and c with key k. Pops by k give
   b, a and c. It also happens with the limits that README.md advises, so a caller who takes each item to
   be the closing connection's would pass most tests and then misdeliver. With 100 connections, a million
   items and a close after every 1,000 pushes:

   | Limits | Closes that gave others' items, of 1,000 | Most in one close |
   |-|-:|-:|
   | 1,000/4,000 | 5 | 1 |
   | 1,000/2,000 | 78 | 2 |
   | 1,000/4,000, with `later: 10` on every hundredth item | 316 | 11 |
   | 1,000/4,000, with `earlier: 10` on every item | 1,000 | 988 |

2. **Those other items aren't shuffled.** At 1,000/4,000, push 0 to 998 without keys, and 999 with key k
   and `earlier: 10`. Closing k gives 0, 998, 997 and so on down to 11, and then 999. That keeps every
   limit, and the ticket says that the seed plays no part. But nearly the whole buffer comes out
   backward, and the ticket's aim was not to spoil the mix.
3. **A meter that misses one item gives wrong figures and grows, without warning,** as README.md says.
   Shown places 1 to 5,000,000 in order, it says that every item moved, and the program takes 200 MB.
4. **Code under `must not panic` can't call `pop`,** though `pop` is proved never to panic. A release of
   `var s = Shuffler<Text>.new(limits, 1)` and then `s.pop()` is refused, with "`pop` may panic". It was
   so before pops by key too. README.md named only `push` and `record`, and I'm adding `pop` there.
