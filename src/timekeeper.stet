// Keeps every session up with the real time, and with what happens to the relay as a whole.
import tasks
import server/listener
import ./input { Input }
import ./pauses { Pauses }
import ./session { peer_of }
import ./switchboard { Board, Place }

const check_interval = 100ms

// Keeps each session up to date even while all its connections are waiting to write. Otherwise
// callers that stop reading could leave cells overdue, which would pass for a stall of the relay.
pub fn keep_time() {
  claim never uses Board.stop except [handle_shutdown_or_pause]
  claim before Input.pass_on(_, now) { last Clock.monotonic() returned time and now == time }

  loop {
    Pauses.note_next_check(Clock.monotonic() + check_interval)
    if tasks.sleep(check_interval) is not :woke { return }
    now = Clock.monotonic()
    for place in Input.places() { handle_shutdown_or_pause(place, now) }

    // If the relay itself was held up, the callers have had no chance to take their cells.
    Board.keep_time(now, checks_progress: not Pauses.has_held_up_check(now))
  }
}

// Stops the session if the relay is shutting down, and takes its callers' frames if the relay has
// been paused. This has to come before its cells are cut up to `now`, with no wait between. Read
// the clock first, so that a later pause can't have held any of those up.
pub fn handle_shutdown_or_pause(place: Place, now: MonotonicTime) {
  claim before Board.stop(stopped) { stopped == place and listener.is_stopping() returned true }

  if not Board.is_paired(place) { return }
  if listener.is_stopping() { Board.stop(place) }
  if Board.has_idle_time() { take_frames_after_pause(place, now) }
}

// If the relay has been paused, takes frames that came meanwhile from both of a session's callers,
// so that its overdue checkpoints don't find it idle.
fn take_frames_after_pause(place: Place, now: MonotonicTime) {
  claim before Input.pass_on(_, time) { time == now }

  both = [place, Place { ..place, side: peer_of(place.side) }]
  if not Pauses.has_held_up_session(both, now) { return }
  for sender in both {
    if Input.is_open(sender) and Board.may_send(sender) and Input.read_front(sender) is :whole(_) {
      Input.pass_on(sender, now)
    }
  }
}
