// The set of places that a meter has seen. It can count those above any place that it hasn't, and
// its memory only depends on how many have been seen beyond the first gap.
//
// A SortedSet could do this, but its count walks the whole range, which is too slow on a long
// leash.

pub type Seen {
  // Every place before first_missing has been seen, and so has each one in `ahead`.
  pub readonly first_missing: Size = 0,
  ahead: Set<Size> = Set(),
  // The places in `ahead` again, as sorted runs. Each run is over twice as long as the next, so
  // there are few to search. A place that has left `ahead` stays here until its run is merged.
  runs: List<List<Size>> = [],

  // Every place that was added, in order, for proofs. It takes no memory.
  pub readonly added: ProofOnly<List<Int>> = proof_only([]),
}
  claim @added.size == @first_missing + @ahead.size and @added.size <= Size.largest()
  claim every place: Int {
    @added.has(place) == (0 <= place < @first_missing or @ahead.has(place))
  }
  claim every place in @ahead { place > @first_missing }
  claim every run in @runs { run.is_sorted() }
  claim are_halving(@runs)
  // From the first gap on, the runs have the same places as were added.
  claim every low: Int {
    if low >= @first_missing {
      @runs.sum(run => run.count(place => place >= low)) == @added.count(place => place >= low)
    }
  }
  // So does `ahead`, which is why a new run can't be longer than it.
  claim every low: Int {
    if low >= @first_missing {
      @ahead.keys().count(place => place >= low) == @added.count(place => place >= low)
    }
  }

internal fn Seen.new() -> Seen {
  claim result.added.size == 0 and result.longest_run() == 0

  Seen {}
}

internal fn Seen.has(self, place: Size) -> Bool {
  claim result == @added.has(place)

  place < @first_missing or @ahead.has(place)
}

internal fn Seen.count_above(self, place: Size) -> Size {
  proved require not @has(place)

  claim result == @added.count(other => other > place)
  claim never panics

  proof @searches_add_up(place)
  count = @runs.sum(run => i128(run.size - run.partition_point(other => other < place)))
  prove count == @added.count(other => other > place) and 0 <= count <= @added.size
  Size.of(count) else panic("no place is in the runs twice")
}

internal fn Seen.add(edit self, place: Size) {
  proved require not @has(place) and @added.size < Size.largest()

  claim @added == old @added + [place]
  claim place == old @first_missing or @first_missing == old @first_missing
  claim @longest_run() <= max((old self).longest_run(), @beyond_gap())
  claim never panics

  @added = proof_only(@added + [place])
  @ahead.add(place)
  while @ahead.swap_remove(@first_missing) {
    invariant @added.size == @first_missing + @ahead.size and @first_missing >= old @first_missing
    invariant place == old @first_missing
      or @first_missing == old @first_missing and not @ahead.has(@first_missing)
    invariant every other: Int {
      @added.has(other) == (0 <= other < @first_missing or @ahead.has(other))
    }

    invariant every other in @ahead { other >= @first_missing }
    invariant every low: Int {
      if low >= @first_missing {
        @ahead.keys().count(other => other >= low) == @added.count(other => other >= low)
      }
    }

    decreases @ahead.size

    @first_missing += 1
  }

  var run: List<Size> = [place]
  while @runs.last() is some(last) and last.size <= 2 * run.size {
    invariant every each in @runs { each.is_sorted() }
    invariant are_halving(@runs) and (@runs.size == 0 or @runs[0].size <= (old self).longest_run())
    invariant every low: Int {
      if low >= @first_missing {
        @runs.sum(each => each.count(other => other >= low)) + run.count(other => other >= low)
          == @added.count(other => other >= low)
      }
    }

    decreases @runs.size

    run.append(@runs.remove(@runs.size - 1))
  }

  run.retain(other => other >= @first_missing)
  prove run.size <= @ahead.size by {
    prove @ahead.keys().count(other => other >= @first_missing) == @ahead.size
    prove @runs.sum(each => each.count(other => other >= @first_missing)) >= 0
  }

  run.sort()
  @runs.push(run)
}

// How many numbers and lists are stored.
internal spec fn Seen.footprint(self) -> Int { @ahead.size + @runs.sum(run => run.size + 1) }

// How many places have been seen beyond the first gap.
internal spec fn Seen.beyond_gap(self) -> Int { @added.size - @first_missing }

internal spec fn Seen.longest_run(self) -> Int {
  if @runs.size == 0 { 0 } else { @runs[0].size }
}

spec fn are_halving(runs: [List<Size>]) -> Bool {
  every at in 1..runs.size { runs[at - 1].size > 2 * runs[at].size }
}

internal proof fn Seen.footprint_is_bounded(self) {
  claim @footprint() <= @beyond_gap() + 2 * @longest_run() + 2

  if @runs.size > 0 { halving_runs_add_up(@runs) }
}

proof fn halving_runs_add_up(runs: [List<Size>]) {
  require runs.size > 0, are_halving(runs)
  decreases runs.size

  claim runs.sum(run => run.size + 1) <= 2 * (runs[0].size + 1)

  if runs.size > 1 { halving_runs_add_up(runs[1..]) }
}

proof fn Seen.searches_add_up(self, place: Size) {
  require not @has(place)

  claim @runs.sum(run => run.size - run.partition_point(other => other < place))
    == @added.count(other => other > place)

  // This has to come first. After the other steps, an importer's search doesn't find its proof.
  prove @runs.sum(run => run.count(other => other >= place))
    == @added.count(other => other >= place)

  prove every run in @runs {
    run.size - run.partition_point(other => other < place) == run.count(other => other >= place)
  } by {
    count_from_partition(run, place)
  }

  prove @added.count(other => other >= place) == @added.count(other => other > place)

  sum_same(
    @runs,
    run => run.size - run.partition_point(other => other < place),
    run => run.count(other => other >= place),
  )
}

proof fn count_from_partition(run: [Size], low: Size) {
  require run.is_sorted()

  claim run.size - run.partition_point(other => other < low) == run.count(other => other >= low)

  at = run.partition_point(other => other < low)
  prove run[..at].count(other => other >= low) == 0
}
