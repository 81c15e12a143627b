// This file is only here for its proofs, which put SPEC.md's rules in terms of what a caller sees.

// This covers the whole package. In leash.stet, it would stop importers from releasing, since their
// builds check the generic code again without the claims that rule its guards out.
must only panic explicitly

import ./leash { Limits, Meter, Released, Shuffler }
import ./places { out_of_places }

// An item to push, and how many times to pop before pushing it.
pub data Step { item: Text, key: Text?, pops_before: Size }

// Runs any stream through a shuffler, with pops at any points, and returns all that comes out.
pub fn run(stream: [Step], limits: Limits, seed: i128) -> List<Released<Text>> {
  // Every item comes out exactly once, and nothing else does.
  claim result.size == stream.size
  claim every out in result {
    0 <= out.from < stream.size and out.item == stream[out.from].item
  }

  claim every from in 0..stream.size {
    any out in result { out.from == from }
  }

  claim every second in 0..result.size {
    every first in 0..second { result[first].from != result[second].from }
  }

  // It comes out within its allowed distance of where it went in.
  claim every to, out in result {
    out.to == to and out.from - to <= limits.earlier and to - out.from <= limits.later
  }

  // Items that share a key keep their order.
  claim every second in 0..result.size {
    every first in 0..second {
      if stream[result[first].from].key is some(key) and stream[result[second].from].key == key {
        result[first].from < result[second].from
      }
    }
  }

  claim never panics except [out_of_places]
  claim terminates

  var shuffler = Shuffler<Text, Text>.new(limits, seed), output = List<Released<Text>>()
  for at, step in stream {
    invariant shuffler.limits == limits and is_in_step(shuffler, stream[..at], output)

    for _ in 0..step.pops_before {
      invariant shuffler.limits == limits and is_in_step(shuffler, stream[..at], output)

      if shuffler.pop() is some(released) { output.push(released) }
    }

    if shuffler.push(step.item, step.key) is some(released) { output.push(released) }
  }

  while shuffler.pop() is some(released) {
    invariant shuffler.limits == limits and is_in_step(shuffler, stream, output)
    decreases shuffler.held()

    output.push(released)
  }

  output
}

// Whether the shuffler's history is what the caller has put in and taken out.
spec fn is_in_step(shuffler: Shuffler<Text>, input: [Step], output: [Released<Text>]) -> Bool {
  shuffler.pushed().size == input.size
    and shuffler.order().size == output.size
    and (every from, step in input {
      shuffler.pushed()[from].item == step.item and shuffler.pushed()[from].key == step.key
    })
    and every to, out in output {
      out.from == shuffler.order()[to]
        and out.to == to
        and 0 <= out.from < input.size
        and out.item == input[out.from].item
    }
}

pub type Call = push(Text, Text?) | pop

// Makes any calls on a shuffler, and shows a meter all that comes out. The calls may stop anywhere,
// so the claims are true at every moment of a stream.
pub fn measure(calls: [Call], limits: Limits, seed: i128) -> Meter {
  claim succeeds
  claim if succeeds { result.footprint() <= 3 * limits.later + 2 }

  var shuffler = Shuffler<Text, Text>.new(limits, seed), meter = Meter()
  for call in calls {
    invariant shuffler.limits == limits and meter.recorded() == shuffler.order()

    returned = match call {
      :push(item, key) => shuffler.push(item, key)
      :pop => shuffler.pop()
    }

    if returned is some(released) { meter.record(released.from) }
  }

  proof meter.memory_is_bounded(limits.later)
  meter
}
