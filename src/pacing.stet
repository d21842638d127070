// Fits a caller's input into the time between its cells, so that no cell is late for it.
import net
import tasks
import server/listener
import ./inlet { Inlets }
import ./pauses { Pauses }
import ./switchboard { Board, Place }
import ./timekeeper { session_time }

// No step of input begins this soon before a cell, so that even the longest can't delay it.
const quiet_time = 3ms

// Takes a step of input, if there is any before the quiet time. A fast pace is all quiet time, so
// it has just one step after each cell.
pub fn listen(socket: net.ConnId, place: Place, due: MonotonicTime) {
  Pauses.note_activity(place, :taking_input(due))
  quiet_from = due - quiet_time
  if not Inlets.has_frame(place) {
    is_fast = Clock.monotonic() >= quiet_from
    wait_for_input(socket, place, quiet_from)
    if not is_fast and Clock.monotonic() >= quiet_from { return sit_out_quiet_time(place, due) }
    if Inlets.read(place) is :closed { fail listener.EndReason.closed }
  }

  if Inlets.has_frame(place) { accept_frames(place) }
  sit_out_quiet_time(place, due)
}

fn wait_for_input(socket: net.ConnId, place: Place, deadline: MonotonicTime) {
  now = Clock.monotonic()
  patience = Inlets.patience(place, now)
  if patience <= 0s and Net.peek(socket) is :quiet { fail listener.EndReason.idle }
  _ = tasks.limit_waits(min(deadline - now, patience), () => Net.wait_for_any([socket], []))
}

// Lets the peer take a step too, and then waits for the cell if there's no time for another.
fn sit_out_quiet_time(place: Place, due: MonotonicTime) {
  give_way()
  if Clock.monotonic() < due - quiet_time { return }

  // A pause that has only just ended may have left a frame unread. Nothing is waiting in a session
  // that's about to idle, so there is time for this.
  if Board.is_about_to_idle(place) and Inlets.read_frame(place) { accept_frames(place) }
  sleep_until(place, due)
}

// Other waits can run a millisecond over, but a Timer's are precise.
pub fn sleep_until(place: Place, due: MonotonicTime) {
  Pauses.note_activity(place, :sleeping(due))
  if Timer.sleep(due - Clock.monotonic()) is not :woke { fail listener.EndReason.aborted }
}

// Lets other connections send the cells that are due, before this one spends time on its input.
pub fn give_way() { _ = tasks.sleep(0s) }

fn accept_frames(place: Place) {
  // They're stamped with the real time.
  claim before Inlets.pass_on(_, now) { last Clock.monotonic() returned time and now == time }

  Inlets.pass_on(place, session_time(place))
}

// Passes on what arrived before the connection broke, in the same steps as any other input.
pub fn accept_last_frames(place: Place) {
  give_way()
  while Board.may_send(place) and (Inlets.has_frame(place) or Inlets.read(place) is :more) {
    accept_frames(place)
    due = Board.next_due(place)
    Pauses.note_activity(place, :taking_input(due))
    sit_out_quiet_time(place, due) catch _ { return }
    give_way()
  }
}
