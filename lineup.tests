test "items that share a deadline are critical before any is due" {
  var lineup = Lineup()
  for position in 0..3 { lineup.append(position, deadline: 9, is_open: position != 1) }
  lineup.append(3, deadline: 11, is_open: true)
  expect lineup.critical_count(now: 6) is none
  expect lineup.critical_count(now: 7) == 2
  expect [0, 1, 2].map(rank => lineup.open_item(rank)) == [0, 2, 3]

  lineup.open(1)
  expect lineup.critical_count(now: 7) == 3 and lineup.open_item(1) == 1

  lineup.remove(0)
  expect lineup.critical_count(now: 7) is none and not lineup.has(0)
  expect lineup.critical_count(now: 8) == 2 and lineup.open_item(0) == 1
}

test "the first critical group is the one that counts" {
  var lineup = Lineup()
  for position, deadline in [4, 4, 5, 6] { lineup.append(position, deadline, is_open: true) }
  expect lineup.critical_count(now: 3) == 2
}

test "the slots of items that have left are used again" {
  size = each(1, 7, 8, 100)
  var lineup = Lineup()
  for position in 0..2000 {
    lineup.append(position, deadline: position, is_open: true)

    // The first item stays all along.
    if position > size { lineup.remove(position - size) }
    expect lineup.tree.width <= 4 * (size + 2)
    expect lineup.open_item(0) == 0 and lineup.open_item(min(position, size)) == position
  }
}

test "the first few open items are told from the rest" {
  var lineup = Lineup()
  expect lineup.most_pressed() is none
  for position in 0..4 { lineup.append(position, deadline: 9, is_open: position != 0) }
  expect lineup.most_pressed() == 1
  count = each(0..=3)
  for position in 1..=4 {
    expect lineup.is_among_first(position, count) == (position <= count)
  }
}
