// Fits a caller's input into the time between its cells, so that no cell is late for it. Input is
// handled in short steps, and a margin before each cell is kept clear of them.
import net
import tasks
import server/listener
import ./input { Input }
import ./pauses { Pauses }
import ./switchboard { Board, Place }
import ./timekeeper { handle_shutdown_or_pause }

// Even the longest step fits in this.
const cell_margin = 3ms

fn time_until_margin(due: MonotonicTime) -> Duration { due - cell_margin - Clock.monotonic() }

// Takes a step of input if there is any, and returns when it's time for another or for the cell.
pub fn listen(socket: net.ConnId, place: Place, due: MonotonicTime) {
  Pauses.note_activity(place, :taking_input(due))
  take_step(socket, place, due)
  wait_for_next_turn(place, due)
}

// Input that's at hand is always taken, and only a wait for more is cut off by the margin. So a
// pace that's no longer than the margin still has one step after each cell.
fn take_step(socket: net.ConnId, place: Place, due: MonotonicTime) {
  if Input.front(place) is :partial {
    patience = patience_with(socket, place)
    spare = time_until_margin(due)
    if spare > 0s {
      _ = tasks.limit_waits(min(spare, patience), () => Net.wait_for_any([socket], []))
      if time_until_margin(due) <= 0s { return }
    }

    if Input.read(place) is :closed { fail listener.EndReason.closed }
  }

  if Input.front(place) is not :partial { accept_frames(place) }
}

// Returns how much longer the caller may be silent, and fails if it has been silent for too long.
fn patience_with(socket: net.ConnId, place: Place) -> Duration {
  patience = Input.patience(place, Clock.monotonic())
  if patience <= 0s and Net.peek(socket) is :quiet { fail listener.EndReason.idle }
  patience
}

// Lets the peer take a step too, and then waits for the cell if there's no time for another.
fn wait_for_next_turn(place: Place, due: MonotonicTime) {
  give_way()
  if time_until_margin(due) > 0s { return }
  take_frames_before_idle(place)
  sleep_until(place, due)
}

// A pause that has only just ended may have left a frame unread. Nothing is waiting in a session
// that's about to idle, so this step fits even though the margin has begun.
fn take_frames_before_idle(place: Place) {
  if Board.is_about_to_idle(place) and Input.read_front(place) is :whole(_) { accept_frames(place) }
}

// Other waits can run a millisecond over, but a Timer's are precise.
pub fn sleep_until(place: Place, due: MonotonicTime) {
  Pauses.note_activity(place, :sleeping(due))
  if Timer.sleep(due - Clock.monotonic()) is not :woke { fail listener.EndReason.aborted }
}

// Lets other connections send the cells that are due, before this one spends time on its input.
pub fn give_way() { _ = tasks.sleep(0s) }

fn accept_frames(place: Place) {
  // They're stamped with the real time.
  claim before Input.pass_on(_, now) { last Clock.monotonic() returned time and now == time }

  now = Clock.monotonic()
  handle_shutdown_or_pause(place, now)
  Input.pass_on(place, now)
}

// Passes on what arrived before the connection broke, in the same steps as any other input.
pub fn accept_last_frames(place: Place) {
  give_way()
  while Board.may_send(place)
      and (Input.front(place) is not :partial or Input.read(place) is :more) {
    accept_frames(place)
    due = Board.next_due(place)
    Pauses.note_activity(place, :taking_input(due))
    wait_for_next_turn(place, due) catch _ { return }
    give_way()
  }
}
