// Notices that the relay has been paused, as when its process is stopped or its machine is frozen.
//
// Nothing announces a pause, so each task says here what it's about to do, which gives it a time
// by which it will have run again. Whichever task runs first after a pause finds that such a time
// has passed. A pause that ends before any of them goes unnoticed.
must only panic explicitly

import ./switchboard { Place }

// How late a connection's timer, and the regular check's coarser sleep, can be without a pause.
const max_oversleep = 2ms
const max_check_delay = 100ms

// What a connection is about to do. `due` is the time of its next cell.
pub type Activity = writing | taking_input(due: MonotonicTime) | sleeping(due: MonotonicTime)

fn Activity.is_late(self, now: MonotonicTime) -> Bool {
  match self {
    :writing => false                 // Its caller may hold it up, so only the check can tell.
    :taking_input(due) => now >= due  // It stops for the cell ahead of time.
    :sleeping(due) => now >= due + max_oversleep
  }
}

pub shared port Pauses = PauseWatch {
  note_activity,
  forget,
  note_next_check,
  has_held_up_check,
  has_held_up_session,
}

pub type PauseWatch { activities: Map<Place, Activity> = Map(), next_check: MonotonicTime? = none }

pub fn PauseWatch.new() -> PauseWatch { PauseWatch {} }

pub fn PauseWatch.note_activity(edit self, place: Place, activity: Activity) {
  @activities.get_or_insert(place, activity) = activity
}

pub fn PauseWatch.forget(edit self, place: Place) { @activities.swap_remove(place) }

pub fn PauseWatch.note_next_check(edit self, due: MonotonicTime) { @next_check = due }

pub fn PauseWatch.has_held_up_check(self, now: MonotonicTime) -> Bool {
  @next_check is some(due) and now >= due + max_check_delay
}

// Whether the check is late, or the connection at either of a session's places.
pub fn PauseWatch.has_held_up_session(self, places: [Place], now: MonotonicTime) -> Bool {
  @has_held_up_check(now)
    or places.any(place => @activities.get(place) is some(activity) and activity.is_late(now))
}
