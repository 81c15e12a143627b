const loose = Window { first: -9, last: 99 }

// Only proofs need an item's queue.
fn Schedule.push(edit self, position: Size, window: Window, ahead: Int?) {
  @add(position, window, ahead, queue: proof_only(0))
}

// The items that many draws give, with or without one that's wanted.
fn Schedule.picks(self, wanted: Int? = none) -> List<Int> {
  var rng = random.new(1), seen = Set<Int>()
  for _ in 0..200 {
    seen.add(
      if wanted is some(position) { @pick_toward(position, edit rng) } else { @pick(edit rng) }
    )
  }

  seen.keys().sorted()
}

test "an item stays out of the draw until its first place, and holds back its key" {
  var schedule = Schedule(now: 0)
  schedule.push(0, loose, ahead: none)
  schedule.push(1, Window { ..loose, first: 1 }, ahead: none)
  schedule.push(2, loose, ahead: 1)
  expect schedule.picks() == [0]
  schedule.remove(0, follower: none)
  expect schedule.picks() == [1]
  schedule.remove(1, follower: 2)
  expect schedule.picks() == [2]
}

test "an urgent item hurries the older ones of its key" {
  var schedule = Schedule(now: 0)
  schedule.push(0, loose, ahead: none)
  schedule.push(1, loose, ahead: none)
  schedule.push(2, Window { ..loose, last: 2 }, ahead: 0)
  schedule.push(3, loose, ahead: none)
  expect schedule.picks() == [0, 1, 3]
  schedule.remove(3, follower: none)
  expect schedule.picks() == [0]
  schedule.remove(0, follower: 2)
  expect schedule.picks() == [2]
}

test "nothing is kept of an item that has left, however far off its deadline was" {
  var schedule = Schedule(now: 0)
  for position in 0..100 {
    schedule.push(position, Window { first: position, last: 1 << 63 }, ahead: none)
  }

  for position in 0..100 { schedule.remove(position, follower: none) }
  expect schedule.entries.is_empty() and schedule.open.is_empty()
  claim schedule.openings.size() == 0 and schedule.deadlines.size() == 0
}

test "a wanted item is picked unless others need the place" {
  var schedule = Schedule(now: 0)
  schedule.push(0, Window { ..loose, last: 2 }, ahead: none)
  schedule.push(1, loose, ahead: none)
  schedule.push(2, Window { ..loose, last: 2 }, ahead: none)
  schedule.push(3, loose, ahead: none)
  expect schedule.picks(wanted: 3) == [3]
  schedule.remove(3, follower: none)
  expect schedule.picks(wanted: 1) == [0] and schedule.picks(wanted: 2) == [2]
}

test "while it's too early for a wanted item, a pressed one is picked, or else any" {
  var schedule = Schedule(now: 0)
  schedule.push(0, loose, ahead: none)
  schedule.push(1, Window { ..loose, last: 2 }, ahead: none)
  schedule.push(2, Window { ..loose, first: 2 }, ahead: none)
  schedule.push(3, loose, ahead: none)
  expect schedule.picks(wanted: 2) == [1]
  schedule.remove(1, follower: none)
  expect schedule.picks(wanted: 2) == [0, 3]
  schedule.remove(0, follower: none)
  expect schedule.picks(wanted: 2) == [2]
}
