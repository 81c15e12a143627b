// Runs a million items with limits of their own through a large buffer, in several patterns. It
// checks the rules on all that comes out, and that each stream takes under ten seconds.
import leash { Limits, Shuffler }
import random
import ./helpers/audit { Audit, Promise }
import ./helpers/timing { timed }

const count = 1_000_000
const limits = Limits { earlier: 10_000, later: 40_000 }

// All but the first would be slow if a push or a pick visited each item that it affects.
type Pattern = drawn_evenly | batches | batches_with_one_key | batches_held_back | pinned

fn promise_at(from: Int, pattern: Pattern, edit rng: random.Rng) -> Promise {
  // Each batch fills the buffer, and has to be out by the place of its last item.
  in_batch = from % limits.earlier
  by_batch_end = limits.earlier - 1 - in_batch
  match pattern {
    :drawn_evenly => Promise {
      key: if rng.below(2) == 0 { rng.below(1000) } else { none },
      limits: Limits {
        earlier: rng.between(0, limits.earlier),
        later: rng.between(0, limits.later),
      },
    }
    :batches => Promise { key: none, limits: Limits { ..limits, later: by_batch_end } }
    :batches_with_one_key => Promise { key: 0, limits: Limits { ..limits, later: by_batch_end } }
    :batches_held_back => Promise {
      key: none,
      limits: Limits { earlier: in_batch / 2, later: by_batch_end },
    }
    :pinned => Promise { key: none, limits: Limits { earlier: 0, later: 0 } }
  }
}

fn run_stream(pattern: Pattern) {
  var shuffler = Shuffler<Int, Int>.new(limits, 1), rng = random.new(2), audit = Audit()
  for from in 0..count {
    own = promise_at(from, pattern, edit rng)
    audit.add(own)
    released = shuffler.push(from, own.key, own.limits.earlier, own.limits.later) else continue
    audit.check(released)
  }

  while shuffler.pop() is some(released) { audit.check(released) }
  audit.check_all_out()
}

fn main() {
  for pattern in Pattern.all { timed(pattern.name, 10s, () => run_stream(pattern)) }
}
