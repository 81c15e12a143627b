// This file is only here for its proofs, which put SPEC.md's rules in terms of what a caller sees.

// This covers the whole package. In leash.stet, it would stop importers from releasing, since their
// builds check the generic code again without the claims that rule its guards out.
must only panic explicitly

import ./leash { Limits, Meter, Places, PopKey, Released, Shuffler, Terms }
import ./places { out_of_places }
import ./rules

// An item, with any key and any limits of its own.
pub data Pushed { item: Text, key: Text?, earlier: Places?, later: Places? }

// A pop's key may be left out, missing or given.
pub type Call = push(Pushed) | pop(PopKey<Text>)

inline fn make_call(edit shuffler: Shuffler<Text>, call: Call) -> Released<Text>? {
  match call {
    :push(next) => shuffler.push(next.item, next.key, next.earlier, next.later)
    :pop(key) => shuffler.pop(key)
  }
}

// The items that the calls push, in order.
spec fn stream_of(calls: [Call]) -> [Pushed] {
  last = calls.last() else return []
  stream_of(calls[..calls.size - 1]) + if last is :push(next) { [next] } else { [] }
}

// Makes any calls on a shuffler, pops until nothing is left, and returns all that comes out.
pub fn run(calls: [Call], limits: Limits, seed: i128) -> List<Released<Text>> {
  spec stream = stream_of(calls)

  // Every item comes out exactly once, and nothing else does.
  claim result.size == stream.size
  claim every out in result {
    0 <= out.from < stream.size and out.item == stream[out.from].item
  }

  claim every from in 0..stream.size {
    any out in result { out.from == from }
  }

  claim every second in 0..result.size {
    every first in 0..second { result[first].from != result[second].from }
  }

  // It comes out within its allowed distance of where it went in.
  claim every to, out in result {
    out.to == to and out.from - to <= limits.earlier and to - out.from <= limits.later
  }

  // It also comes out within its own limits.
  claim every to, out in result {
    (stream[out.from].earlier is not some(earlier) or out.from - to <= earlier)
      and (stream[out.from].later is not some(later) or to - out.from <= later)
  }

  // Items that share a key keep their order.
  claim every second in 0..result.size {
    every first in 0..second {
      if stream[result[first].from].key is some(key) and stream[result[second].from].key == key {
        result[first].from < result[second].from
      }
    }
  }

  claim never panics except [out_of_places]
  claim terminates

  var shuffler = Shuffler<Text, Text>.new(limits, seed), output = List<Released<Text>>()
  for at, call in calls {
    invariant shuffler.limits == limits and is_in_step(shuffler, stream_of(calls[..at]), output)

    if make_call(edit shuffler, call) is some(released) { output.push(released) }
  }

  while shuffler.pop() is some(released) {
    invariant shuffler.limits == limits and is_in_step(shuffler, stream, output)
    decreases shuffler.held()

    output.push(released)
  }

  output
}

// Whether the shuffler's history is what the caller has put in and taken out.
spec fn is_in_step(shuffler: Shuffler<Text>, input: [Pushed], output: [Released<Text>]) -> Bool {
  shuffler.pushed().size == input.size
    and shuffler.terms().size == input.size
    and shuffler.order().size == output.size
    and (every from, given in input {
      shuffler.pushed()[from].item == given.item
        and shuffler.pushed()[from].key == given.key
        and (given.earlier is not some(earlier) or shuffler.terms()[from].earlier <= earlier)
        and (given.later is not some(later) or shuffler.terms()[from].later <= later)
    })
    and every to, out in output {
      out.from == shuffler.order()[to]
        and out.to == to
        and 0 <= out.from < input.size
        and out.item == input[out.from].item
    }
}

// Makes any calls on a shuffler, and shows a meter all that comes out. The calls may stop anywhere,
// so the claims are true at every moment of a stream.
pub fn measure(calls: [Call], limits: Limits, seed: i128) -> Meter {
  claim succeeds
  claim if succeeds { result.footprint() <= 3 * limits.later + 2 }

  var shuffler = Shuffler<Text, Text>.new(limits, seed), meter = Meter()
  for call in calls {
    invariant shuffler.limits == limits and meter.recorded() == shuffler.order()

    if make_call(edit shuffler, call) is some(released) { meter.record(released.from) }
  }

  proof meter.memory_is_bounded(limits.later)
  meter
}

// Pops by a key until nothing is returned, as a caller does when a connection closes.
pub fn close(edit shuffler: Shuffler<Text>, key: Text) {
  // Every item that was ever pushed with the key has come out.
  claim identical(shuffler.pushed(), (old shuffler).pushed())
  claim every from, arrival in shuffler.pushed() {
    if arrival.key == key { shuffler.order().has(from) }
  }

  // If only the key's own items came out, no random number was used.
  claim if has_released_only(shuffler, key, since: (old shuffler).order().size) {
    shuffler.generator() == (old shuffler).generator()
  }

  claim never panics
  claim terminates

  while shuffler.pop(key) is not none {
    decreases shuffler.held()
  }
}

spec fn has_released_only(shuffler: Shuffler<Text>, key: Text, since: Int) -> Bool {
  every to, from in shuffler.order() { to < since or shuffler.pushed().get(from)?.key == key }
}

// Pops by the key that a lookup found, if it found one.
pub fn pop_by_lookup(edit shuffler: Shuffler<Text>, found: Text?) -> Released<Text>? {
  // A connection that has nothing held costs the others nothing.
  claim if found is not some(key) or not (old shuffler).holds_key(key) {
    result is none and identical(shuffler, old shuffler)
  }

  shuffler.pop(key: if found is some(key) { key } else { none })
}

// The draws are proved to be among the eligible items, which rules.stet finds by counting
// deadlines. These two show that the counting is right, since an item is eligible exactly when
// some order of all the items so far has it next, and keeps every limit and every key's order.

pub proof fn no_item_is_kept_out_without_need(terms: [Terms], whole: [Int], to: Int) {
  require whole.size == terms.size, rules.is_lawful(terms, whole), 0 <= to < whole.size

  claim rules.is_eligible(whole[to], terms, whole[..to])

  rules.lawful_is_eligible(terms, whole, to)
}

pub proof fn no_pick_forces_a_miss(terms: [Terms], order: [Int], from: Int) {
  require rules.is_sound(terms, order), rules.is_eligible(from, terms, order)

  spec whole = rules.finished(terms, order + [from])

  claim (order + [from]).is_prefix_of(whole)
    and whole.size == terms.size
    and rules.is_lawful(terms, whole)

  rules.release_is_sound(from, terms, order)
  rules.sound_can_finish(terms, order + [from])
}
