import ./switchboard { place_of }

test "a pause is noticed once a connection is later than its activity allows" {
  due = Clock.monotonic()
  (activity, late) = each((Activity.taking_input(due), due), (Activity.sleeping(due), due + 2ms))
  places = [place_of("ann", "bob"), place_of("bob", "ann")]
  place = places[each(0, 1)]
  var watch = PauseWatch()
  watch.note_activity(place, activity)
  expect not watch.has_held_up_session(places, late - 1us)
  expect watch.has_held_up_session(places, late)
  expect not watch.has_held_up_session([place_of("ann", "cy"), place_of("cy", "ann")], late)

  watch.forget(place)
  expect not watch.has_held_up_session(places, late)
}

test "while both connections are writing, only a check that's 100 ms late shows a pause" {
  due = Clock.monotonic()
  places = [place_of("ann", "bob"), place_of("bob", "ann")]
  var watch = PauseWatch()
  for place in places {
    watch.note_activity(place, :sleeping(due))
    watch.note_activity(place, :writing)
  }

  watch.note_next_check(due)
  (now, is_late) = each((due + 100ms - 1us, false), (due + 100ms, true))
  expect watch.has_held_up_check(now) == is_late
  expect watch.has_held_up_session(places, now) == is_late
}
