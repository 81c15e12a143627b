test "appointments come up soonest first, and not before their place is reached" {
  var agenda = Agenda()
  for (place, position) in [(7, 0), (5, 2), (5, 1), (6, 3)] { agenda.add(place, position) }
  agenda.remove(6, 3)
  expect agenda.take_next(reached: 4) is none
  expect agenda.take_next(reached: 6) == Appointment { place: 5, position: 1 }
  expect agenda.take_next(reached: 6) == Appointment { place: 5, position: 2 }
  expect agenda.take_next(reached: 6) is none
  expect agenda.take_next(reached: 7) == Appointment { place: 7, position: 0 }
}
