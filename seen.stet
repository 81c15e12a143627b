// The set of places that a meter has seen. It can count those above any place that it hasn't, and
// its memory only depends on how many have been seen beyond the first gap.
//
// A SortedSet could do this, but its count walks the whole range, which is too slow on a long
// leash.

pub type Seen {
  // Every place before first_missing has been seen, and so has each one in `ahead`.
  first_missing: Size = 0,
  ahead: Set<Size> = Set(),
  // The places in `ahead` again, as sorted runs. Each run is over twice as long as the next, so
  // there are few to search. A place that has left `ahead` stays here until its run is merged.
  runs: List<List<Size>> = [],
}

pub fn Seen.new() -> Seen { Seen {} }

pub fn Seen.has(self, place: Size) -> Bool { place < @first_missing or @ahead.has(place) }

pub fn Seen.count_above(self, place: Size) -> Size {
  proved require not @has(place)

  count = @runs.sum(run => i128(run.size - run.partition_point(other => other < place)))
  Size.of(count) else panic("no place is in the runs twice")
}

pub fn Seen.add(edit self, place: Size) {
  proved require not @has(place)

  @ahead.add(place)
  while @ahead.swap_remove(@first_missing) {
    decreases @ahead.size

    @first_missing += 1
  }

  var run: List<Size> = [place]
  while @runs.last() is some(last) and last.size <= 2 * run.size {
    decreases @runs.size

    run.append(@runs.remove(@runs.size - 1))
  }

  run.retain(other => other >= @first_missing)
  run.sort()
  @runs.push(run)
}
