// The set of places that a meter has seen. It can count those above any place that it hasn't, and
// its memory only depends on how many have been seen beyond the first gap.
//
// A SortedSet could do this, but its count walks the whole range, which is too slow on a long
// leash.

pub type Seen {
  // Every place before first_missing has been seen, and so has each one in `ahead`.
  first_missing: Size = 0,
  ahead: Set<Size> = Set(),
  // The places in `ahead` again, as sorted runs. Each run is over twice as long as the next, so
  // there are few to search. A place that has left `ahead` stays here until its run is merged.
  runs: List<List<Size>> = [],

  // Every place that was added, in order, for proofs. It takes no memory.
  pub readonly added: ProofOnly<List<Int>> = proof_only([]),
}
  claim @added.size == @first_missing + @ahead.size and @added.size <= Size.largest()
  claim every place: Int {
    @added.has(place) == (0 <= place < @first_missing or @ahead.has(place))
  }
  claim every place in @ahead { place > @first_missing }
  claim every run in @runs { run.is_sorted() }
  // From the first gap on, the runs have the same places as were added.
  claim every low: Int {
    if low >= @first_missing {
      @runs.sum(run => run.count(place => place >= low)) == @added.count(place => place >= low)
    }
  }

pub fn Seen.new() -> Seen {
  claim result.added.size == 0

  Seen {}
}

pub fn Seen.has(self, place: Size) -> Bool {
  claim result == @added.has(place)

  place < @first_missing or @ahead.has(place)
}

pub fn Seen.count_above(self, place: Size) -> Size {
  proved require not @has(place)

  claim result == @added.count(other => other > place)
  claim never panics

  prove every run in @runs {
    run.size - run.partition_point(other => other < place) == run.count(other => other >= place)
  } by {
    count_from_partition(run, place)
  }

  prove @added.count(other => other >= place) == @added.count(other => other > place)
  count = @runs.sum(run => i128(run.size - run.partition_point(other => other < place)))
  prove count == @runs.sum(run => run.count(other => other >= place)) by {
    sum_same(
      @runs,
      run => run.size - run.partition_point(other => other < place),
      run => run.count(other => other >= place),
    )
  }

  prove @runs.sum(run => run.count(other => other >= place))
    == @added.count(other => other >= place)
  Size.of(count) else panic("no place is in the runs twice")
}

pub fn Seen.add(edit self, place: Size) {
  proved require not @has(place) and @added.size < Size.largest()

  claim @added == old @added + [place]
  claim never panics

  @added = proof_only(@added + [place])
  @ahead.add(place)
  while @ahead.swap_remove(@first_missing) {
    invariant @added.size == @first_missing + @ahead.size and @first_missing >= old @first_missing
    invariant every other: Int {
      @added.has(other) == (0 <= other < @first_missing or @ahead.has(other))
    }

    invariant every other in @ahead { other >= @first_missing }
    decreases @ahead.size

    @first_missing += 1
  }

  var run: List<Size> = [place]
  while @runs.last() is some(last) and last.size <= 2 * run.size {
    invariant every each in @runs { each.is_sorted() }
    invariant every low: Int {
      if low >= @first_missing {
        @runs.sum(each => each.count(other => other >= low)) + run.count(other => other >= low)
          == @added.count(other => other >= low)
      }
    }

    decreases @runs.size

    run.append(@runs.remove(@runs.size - 1))
  }

  run.retain(other => other >= @first_missing)
  run.sort()
  @runs.push(run)
}

proof fn count_from_partition(run: [Size], low: Size) {
  require run.is_sorted()

  claim run.size - run.partition_point(other => other < low) == run.count(other => other >= low)

  at = run.partition_point(other => other < low)
  prove run[..at].count(other => other >= low) == 0
  prove run[at..].count(other => other >= low) == run.size - at
}
