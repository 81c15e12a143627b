# leash
This Stet package mixes up a stream that's too long to hold in memory, without letting any item arrive
absurdly early or late. You say how many places an item may move each way, for the whole stream or for
that item. You can also give items keys, and those that share a key stay in their original order.
Every item comes out exactly once, and a meter tells you how much of the original order survived.

It's proved that every item comes out once, within its limits and in its key's order. How well a stream
mixes, and how fast, is only tested or measured. "What's proved" and "What's only tested" have the
details.

## Getting started
Make a project and add the package to it, where DIR is this folder:

    stet new mixer tool empty
    cd mixer
    stet add DIR local/leash

Save this program as src/main.stet, and run it with `stet run`. It shuffles three users' actions, and
prints the place that each came from and the place that it went to.

```stet
import local/leash { Limits, Meter, Released, Shuffler }

fn deliver(released: Released<Text>, edit meter: Meter) {
  Console.print("{released.from} -> {released.to}: {released.item}")
  meter.record(released.from)
}

fn main() {
  var shuffler = Shuffler<Text>.new(Limits { earlier: 2, later: 8 }, seed: 7), meter = Meter()
  for user in ["ann", "bo", "cy"] {
    for action in ["signs in", "signs out"] {
      // The key keeps each user's actions in sequence. Leave it out for an item that's free to move.
      released = shuffler.push("{user} {action}", key: user) else continue
      deliver(released, edit meter)
    }
  }

  // If the stream ends, let out what's still held.
  while shuffler.pop() is some(released) { deliver(released, edit meter) }
  Console.print("{meter.swapped_pairs} pairs were swapped")
}
```
```output
2 -> 0: bo signs in
0 -> 1: ann signs in
4 -> 2: cy signs in
5 -> 3: cy signs out
1 -> 4: ann signs out
3 -> 5: bo signs out
6 pairs were swapped
```

The users' actions are mixed together, but each user still signs in before signing out.

## The calls
### The shuffler
A shuffler keeps some items in a buffer, and once that's full, each push releases one. Its `Limits` say
how many places an item may come out `earlier` or `later` than it went in. This page writes them as
earlier/later, as in 1,000/4,000. "If the stream mixes poorly" says how to choose them.

| Call | What it does |
|-|-|
| `Shuffler<Item, K>.new(limits, seed)` | Makes a shuffler. `K` is the type of the keys, and is `Text` if you leave it out. |
| `push(item, key, earlier, later)` | Takes the next item, with a key and limits of its own if you give them. Pushes return none until the buffer holds the stream's `earlier` items, and then each one releases an item. |
| `pop()` | Releases an item without taking one, or returns none if nothing is held. Use it when the stream ends, or when it goes quiet and you don't want to wait. You can push again afterward. |
| `pop(key)` | Releases the oldest held item with that key, or another item if that one would break a limit. It returns none if no held item has the key. See "Popping by key". |
| `held()` | Says how many items are in the buffer. |

A `Released` has the `item`, the place that it came `from` and the place that it went `to`. Places
count from 0. The same seed, limits and calls give the same order. That order can be predicted, so
don't rely on it to hide anything.

Before each release, the shuffler looks ahead. Unless you pop by key, it picks evenly among exactly
those items that could come out next, with every held item still able to keep its limits and its
key's order.

### An item's own limits
To keep a few items close while the rest drift, give them their own `earlier`, `later` or both. An item
with a small `later` is called *urgent*.

```stet
import local/leash { Limits, Shuffler }

fn main() {
  var shuffler = Shuffler<Text>.new(Limits { earlier: 4, later: 12 }, seed: 7), order = List<Text>()
  for item in ["a", "b", "beat", "c", "d", "MARK", "e", "f", "beat", "g", "h"] {
    returned = match item {
      "beat" => shuffler.push(item, later: 1)  // At most one place late.
      "MARK" => shuffler.push(item, earlier: 0, later: 0)  // Exactly where it went in.
      else => shuffler.push(item)
    }

    if returned is some(released) { order.push(released.item) }
  }

  while shuffler.pop() is some(released) { order.push(released.item) }
  Console.print(order.join(" "))
}
```
```output
c b e beat beat MARK a h d g f
```

- A limit that you leave out is the stream's, and so is one that's larger than the stream's.
- An item with 0 for both comes out in the place where it went in. Others may pass it either way.
- No item is turned away, and you can pop or end the stream after any push.
- An urgent item hurries the older items of its key, and one that can't go yet holds back the younger.
- Items are released on the same calls as ever. **Limits count places, and not time,** so a heartbeat
  with `later: 0` can still wait for as many pushes as the buffer holds. Pop if that's too long.
- Limits of an item's own take more time and memory, as "Speed and memory" says.

### Popping by key
To get one key's items out now, as when a connection closes, pop by that key until it returns none. This
page calls that a *close*.

```stet
import local/leash { Limits, Meter, Shuffler }

fn close(connection: Text, edit shuffler: Shuffler<Text>, edit meter: Meter) {
  // Pass on every item, since one may be from another connection.
  while shuffler.pop(key: connection) is some(released) {
    Console.print("{released.from} -> {released.to}: {released.item}")
    meter.record(released.from)
  }

  Console.print("closed {connection}, with {shuffler.held()} still held")
}

fn main() {
  var shuffler = Shuffler<Text>.new(Limits { earlier: 8, later: 20 }, seed: 7), meter = Meter()

  // The buffer has room for all six, so these pushes release nothing.
  _ = shuffler.push("cy says hi", key: "cy")
  _ = shuffler.push("ann says hi", key: "ann")
  _ = shuffler.push("beat", later: 1)  // It has to be out by place 3.
  _ = shuffler.push("bo says hi", key: "bo")
  _ = shuffler.push("ann says bye", key: "ann")
  _ = shuffler.push("bo says bye", key: "bo")
  close("ann", edit shuffler, edit meter)
  close("bo", edit shuffler, edit meter)
}
```
```output
1 -> 0: ann says hi
4 -> 1: ann says bye
closed ann, with 4 still held
3 -> 2: bo says hi
2 -> 3: beat
5 -> 4: bo says bye
closed bo, with 1 still held
```

- **Limits still hold, so you may be given an item that doesn't have the key,** like the beat above. That
  happens only when the key's oldest item can't take the next place, because it's too early for that
  item or because others need the place. The loop releases as few others as the limits allow. That can
  be much of the buffer, if the key's item has a small `earlier` or many items are at their deadlines.
- Of those others, *pressed* items go first, in order of deadline. An item is pressed if it, or a younger
  one with its key, has to be out by the place where the newest item went in. When no pressed item can go,
  the seed draws among the rest, as in a plain pop. A pop by key uses a random number only then.
- If no held item has the key, it returns none and changes nothing. An item without a key never matches.
- **A key that's missing never makes a plain pop.** An optional, as in `pop(key: keys.get(id))`, doesn't
  compile, so unwrap it first with `if keys.get(id) is some(key)`. A key that comes to none in the call, as
  `connections.get(id)?.key` may, releases nothing, and so does `pop(key: none)`.
- Pass the key as it is, and don't wrap it in `some`. "If your keys are optional" has the one exception.
- As after any pop, pushes release nothing until the buffer is full again. The key may be used again at
  once.

### The meter
Pass each released item's `from` to `record`, starting with the first, and read the figures at any
time. It can measure any other reordering too. It fails with `Repeated` if it's given a place twice.

**Record every item, even one that you then drop.** A meter can't tell a skipped place from a late one.
After a skip, its memory grows with every item, and its distances are off.

| Figure | What it says |
|-|-|
| `pairs_in_order()` | The share of all pairs that are still in order. It's about 0.5 after a full shuffle, and nears 1 when the stream is much longer than the leash. |
| `neighbors_kept()` | The share of neighbors that are still side by side and in order. It suits a stream of any length. |
| `mean_distance()` | How many places the average item moved. It can be large while items hardly mix, as under "Busy keys". |
| `farthest_earlier`, `farthest_later` | The longest move each way. |
| `items`, `unmoved`, `still_adjacent`, `swapped_pairs`, `total_distance` | Exact counts. |

### What causes a panic
A negative limit, the stream's or an item's, causes a panic, as does a recorded place that's negative
or above 2^56. So does pushing or recording more than 2^56 items, which would take over 20 years at
100 million a second. For that reason, code under `must not panic` can't call `push` or `record`. It
can't call `pop` either, since Stet refuses that even though `pop` is proved not to panic.
`must only panic explicitly` allows all three.

## Demo
To see what different limits do, run `stet build demo/main.stet -o tmp/demo && tmp/demo` in this
folder. It begins with the alphabet on five leashes:

    earlier/later  output                      pairs in order  neighbors kept  mean distance
    0/0            abcdefghijklmnopqrstuvwxyz            100%            100%            0.0
    1/1            bacedgfihkjlmnoqpsrutwvxzy             97%             12%            0.8
    2/8            caefghdibjknopmqlrsuvtywxz             93%             36%            1.7
    5/20           ebhijkalcmdfrsnpgtoxvuwyzq             82%             20%            3.8
    25/25          sguwvzbthciknlfyqexardjomp             45%              0%            9.5

It ends with shorter leashes for a few items, which it shows in capitals:

    At 12/25, with limits of their own for the vowels:
    none           jdkpqlAbfthmyrUgcEvswnxOzI
    later 1        jAkpqEnbfIhmylUOcrtswdxgzv
    earlier 0      jdkpqEAbftglyrIwcnvshmxzUO
    0/0            AdkpEqmbItglyrOwcnvsUjxzhf

## If the stream mixes poorly
Three things can leave a stream nearly in its original order: limits in the wrong proportion, a key
that has many of the items, and closes that take most of them. The meter shows the first, but it can
hide the other two, so read on if you use keys.

### Choosing limits
It takes both limits to mix a stream. Set `later` to the longest delay that you can accept, and
`earlier`, which is also the size of the buffer, to between a quarter and a half of that. If `later` is
under 10, make the two equal instead. If either is 0, nothing can move.

**Don't set `earlier` above `later`,** since that keeps more neighbors together, and not fewer. A few
items jump far ahead, and the rest wait until their deadlines and leave in their original order.
Here are 200,000 items without keys:

| `earlier` | `later` | Neighbors kept | Left at their deadline | Mean distance |
|-:|-:|-:|-:|-:|
| 25 | 100 | 2% | 1% | 19 |
| 50 | 100 | 1% | 6% | 35 |
| 100 | 100 | 5% | 21% | 62 |
| 1,000 | 100 | 68% | 82% | 166 |
| 1,000 | 10 | 96% | 98% | 20 |
| 1,000 | 4,000 | 0% | 1% | 730 |
| 1 | 4 | 35% | 3% | 1 |
| 4 | 4 | 13% | 24% | 3 |

Small limits mix less, even in the right proportion.

A few urgent items do little harm. At 1,000/4,000, giving every hundredth item `later: 10` leaves the
mean distance above 700, with under 1% of neighbors kept.

### Busy keys
**A key with `earlier` / (`earlier` + `later`) of the items stops the others from mixing.** That's one
item in five at 1,000/4,000, and one in three at 1,000/2,000. Half that share halves the mixing. Only a
key's oldest item is in the draw, so the rest of its items wait until their deadlines and fill the buffer,
and the others pass through with few to swap with. Several busy keys add up.

**The meter's mean distance hides this,** and even rises, since the key's items all come out late and the
others all come out early. Here are a million items, with seed 7:

| Items with the key | Limits | Mean distance among the keyless | The meter's mean distance |
|-|-:|-:|-:|
| 1 in 1,000 | 1,000/4,000 | 730 | 732 |
| 1 in 20 | 1,000/4,000 | 551 | 821 |
| 1 in 10 | 1,000/4,000 | 369 | 964 |
| 1 in 6 | 1,000/4,000 | 124 | 1,333 |
| 1 in 5 | 1,000/4,000 | 4 | 1,590 |
| 1 in 5, spread over 10 keys | 1,000/4,000 | 34 | 1,509 |
| 1 in 5, spread over 1,000 keys | 1,000/4,000 | 585 | 732 |
| 1 in 5 | 2,000/4,000 | 589 | 1,811 |
| 1 in 5, each with `later: 10` | 1,000/4,000 | 584 | 586 |

To see it in your own stream, number the keyless items from 0 as you push them, and record those numbers
in a second meter as they come out. The table's last three rows show what you can do about it:
- Split the key into many, if its items don't all need one order. A few aren't enough.
- Raise `earlier` or lower `later`, until the key's share is well under `earlier` / (`earlier` + `later`).
  Keep `earlier` no larger than `later`.
- Give the key's items a small `later` of their own, so that they don't pile up. That has the costs under
  "Speed and memory".

### Frequent closes
**If most items leave by closes, the rest aren't shuffled.** It happens when the rest are no more than
`earlier` / (`earlier` + `later`) of the stream, which is one item in five at 1,000/4,000. Below that, closes
keep the buffer from filling, so no push makes a draw. Each of the rest waits until its deadline, and a
close lets it out, `later` places late and in its original order. The mean distance hides this too.

Here, with seed 7, each of 100,000 connections has its items pushed, then one keyless item is pushed, and
then the connection is closed. The figures are among the keyless items alone:

| Keyless items | Limits | Mean distance | Neighbors kept |
|-|-:|-:|-:|
| 1 in 2 | 1,000/4,000 | 676 | 1% |
| 1 in 4 | 1,000/4,000 | 332 | 39% |
| 1 in 5 | 1,000/4,000 | 8 | 98% |
| 1 in 10 | 1,000/4,000 | 0 | 100% |
| 1 in 10 | 200/4,000 | 124 | 3% |
| 1 in 10 | 1,000/20,000 | 633 | 3% |
| 1 in 10, popping down to 200 | 1,000/4,000 | 127 | 3% |

The last three rows are what you can do about it. Multiply `later` by the share of the items that don't
leave by closes, and halve that, which gives 200 for one in ten at 1,000/4,000. Then either:
- Lower `earlier` to that number, or raise `later` until the number reaches `earlier`. Both make it easier
  for a busy key to stop the mixing.
- Or keep your limits, and after each close, make plain pops while `held()` is above that number.

## Speed and memory
Until an item has a tighter limit of its own, a push or a pop takes a few hash lookups, whatever the
stream's limits. In bench/main.stet, that's under 100 ns an item with a buffer of 1,000, and about 700
ns with one of 1,000,000. A meter makes it three to seven times as long, and its memory is at most in
proportion to `later`.

A pop by key doesn't search the buffer, and takes about as long as a plain pop. Pushing 200,000 items
and then closing their 100,000 keys takes about 50 ms, or 150 ms if the items have limits of their
own.

**What an item's own limits cost.** Nothing changes until an item has a limit that's tighter than the
stream's, and until then a seed gives the same order as it would with plain items. From that push on,
the shuffler schedules every item, for as long as it lives:
- An item takes 4 to 7 times as long if few have limits, and 6 to 13 times if all do. The work grows with
  the logarithm of the buffer's size. A million items at 10,000/40,000, each with random limits and half
  with keys, take about 2 seconds.
- Those are averages. That first push visits every held item, and now and then a later one does too.
- At its peak, the schedule takes up to 1,050 bytes for each held item, and the buffer up to 300 for an Int
  with an Int key. **So allow 1,350 bytes × the stream's `earlier`,** and more for larger items and keys.
  Those are the worst that were measured, rounded up, in buffers of 1,000 to a million with many patterns
  of limits and keys. The worst comes when most items have a small `later`, and `earlier` is at or just
  above a power of 2. At 530,000/2,120,000, with `later: 0` on every item, the schedule takes about 700.

## What's proved
Stet's prover has shown that these rules hold for any limits, seed and keys, any limits on single items,
and any mix of pushes, plain pops and pops by key. Their claims are in proved.stet.
- Every item comes out exactly once, if you pop until nothing is left.
- It comes out within the stream's limits, and within its own.
- Items that share a key come out in the order that they went in.
- A meter that's given each released item, from the first, never fails, and stores at most
  3 × `later` + 2 entries between calls.
- Popping by a key until it returns none comes to an end, and by then all of that key's items are out.

These are proved of each push and pop, in leash.stet:
- Only an eligible item is released. An item is eligible if it can take the next place, and the other
  held items can then follow in some order, with every limit and every key's order kept.
- When a push or a plain pop has several eligible items, each is in the draw once, and the next random
  number picks among them.
- A pop by key releases the oldest held item with that key, if that item is eligible. Otherwise it
  releases an item that doesn't have the key: a pressed one if any is eligible, and else one that's drawn
  as in a plain pop. Only that draw uses a random number.
- A pop by key returns none exactly when no held item has that key, and a pop by a key of none always
  does. A pop that returns none changes nothing.
- A push takes its item whatever its limits, and releases one exactly when the buffer was full.
- The random numbers come from the seed, and nothing but a draw uses one.
- Between calls, the shuffler holds at most `earlier` items, and remembers no keys but theirs. Its
  schedule stores at most 17 × (`earlier` + 1) entries, where `earlier` is the stream's.
- A plain pop releases an item whenever one is held, so neither keys nor tight limits can stall the
  stream.
- The call ends, and doesn't panic before the stream has had 2^56 items.

These are proved of a meter, whatever order it's shown, in meter.stet:
- The five exact counts and the two longest moves are true of that order.
- `record` fails exactly when the place is a repeat, and then changes nothing. It ends, and doesn't
  panic before it has had 2^56 items.

**Where the proofs stop.** They assume that memory doesn't run out, and that Stet's collections and its
`random` and `sorted` packages keep their claims. They don't say that the random numbers are even.
The bounds on memory count entries in the collections that are there today, and not bytes.

The shuffler's rules for a whole stream are proved for items and keys of Text, and those for each call
also for Int and a few other types. To have a rule proved for your own types, state it as a claim on
your function that calls the shuffler, as test/importers/parcels.stet does. Your release proves only
those of this package's claims that yours need.

## What's only tested
Tests check these for some inputs, and no proof covers them:
- Picks are even when nothing is due, in buffers of up to 300, and among items that have no place
  to spare, in groups of up to 50.
- Every allowed order can come out, for streams of five items, and for repeated bursts of four.
- A seed repeats its order, and limits that are no tighter than the stream's don't change it.
- Closing a key releases the fewest other items that it can, whatever is drawn in buffers of up to six,
  and for random streams in buffers of 40.
- The pressed items that a close lets out go in order of deadline, in one small stream.
- The others that a close lets out are drawn evenly from three, and are shuffled in a buffer of 1,000.
- A pop by an optional key doesn't compile, in five ways of writing one.
- A negative limit causes a panic, as does a recorded place that's out of range.
- A buffer of 200,000 is filled and then emptied by key in under five seconds, in five patterns.
- `pairs_in_order`, `neighbors_kept` and `mean_distance` agree with a plain count.
- Six million short texts go through a shuffler and a meter in 1 MiB, with limits of 1,000 and 4,000.
  So do six million Ints with limits of their own, with or without pops by key, and with no meter.
- The shuffler allocates no more than the bytes that are given for each held item, in 24 patterns of limits
  and keys at five sizes of buffer, and in one at 530,000. The process's real peak was measured by hand.
- A million items with limits of their own take under ten seconds at 10,000/40,000, in five patterns.
- The table and the advice under "Choosing limits" are true, for one seed. So are the figures for an
  urgent item in every hundred, and the tables under "Busy keys" and "Frequent closes". The shares that
  halve or stop the mixing, and the remedies for closes, hold at three other limits.
- The three examples above, and a program with types and claims of its own, can each be released from a
  new project that adds this package. The examples print what's shown.

The other speeds and sizes above were measured by hand, and nothing checks them.

## If your keys are optional
You can skip this unless the key's own type is optional, as in `Shuffler<Item, Int?>`, or you wonder
why a compiler message shows `pop`'s key as `K???`. Those layers are how `pop` tells a missing key
from one that's left out. Don't wrap a key yourself, since `some(some(none))` stands for one that's
left out, and makes a plain pop. Only if `K` is itself optional, write `some(some(some(key)))`.
