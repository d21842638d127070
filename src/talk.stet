// Handles one caller's connection, and keeps time for those that are waiting to write.
import net
import tasks
import server/auth_throttle
import server/config
import server/listener
import /share/cell { Cell, Payload }
import ./inlet { Inlets, Intake }
import ./refusal { Refusal }
import ./session { Session }
import ./switchboard { Board, Place, paired, place_of }
import ./terms { Terms }

const max_greeting_size = 1024
const peer_timeout = 60s

// No step of input begins this soon before a cell, so that even the longest can't delay it.
const quiet_time = 3ms

// A connection that wakes this much later than its cell was due has been paused.
const max_oversleep = 2ms

const check_interval = 100ms

pub fn options(terms: Terms) -> listener.Options {
  listener.Options {
    shutdown_timeout: terms.slowest() + 4s,  // A session's report has to wait for its cell.
    files_per_connection: 0,
    memory_per_connection: 20 << 20,  // A full backlog of empty messages was measured at 16 MB.
    limits: tasks.Limits { cpu: :per_slice(10s), memory: 64 << 20 },
  }
}

// Keeps each session up to date even while all its connections are waiting to write. Otherwise
// callers that stop reading could leave cells overdue, which would pass for a stall of the relay.
pub fn keep_time() {
  claim never uses Board.stop except [prepare]
  claim before Inlets.make_up_for_pause(_, now) {
    last Clock.monotonic() returned time and now == time
  }

  loop {
    back_by = Clock.monotonic() + check_interval * 2
    Inlets.expect_check(back_by)
    if tasks.sleep(check_interval) is not :woke { return }
    now = Clock.monotonic()
    for place in Inlets.places() { prepare(place, now) }

    // If the relay itself was held up, the callers have had no chance to take their cells.
    Board.keep_time(now, checks_progress: now < back_by)
  }
}

// Tells a session of a shutdown or a pause. This has to come before its cells are cut up to `now`,
// with no wait between. The clock is read first, so a later pause can't have held any of those up.
fn prepare(place: Place, now: MonotonicTime) {
  claim before Board.stop(stopped) { stopped == place and listener.is_stopping() returned true }

  if not Board.is_paired(place) { return }
  if listener.is_stopping() { Board.stop(place) }
  Inlets.make_up_for_pause(place, now)
}

// Returns the real time, with the session prepared for it.
fn session_time(place: Place) -> MonotonicTime {
  claim before Inlets.make_up_for_pause(_, now) {
    last Clock.monotonic() returned time and now == time
  }

  now = Clock.monotonic()
  prepare(place, now)
  now
}

// However the connection ends, its Seat is dropped, and that gives up its place.
unique type Seat { place: Place } cleanup leave(place)

fn join(place: Place) {
  // A pair's balance goes by the real time.
  claim before Board.join(_, now) { last Clock.monotonic() returned time and now == time }

  if Board.join(place, Clock.monotonic()) is some(refusal) { fail refusal }
}

fn leave(place: Place) {
  claim before Board.leave(_, now) { last Clock.monotonic() returned time and now == time }

  now = session_time(place)
  Inlets.close(place)
  report = Board.leave(place, now) else return
  Log.line("report for {place.pair.first}, with {place.pair.second}: {report}")
}

pub fn handle_connection(edit connection: listener.Connection, tokens: config.Tokens) {
  // Every write to a caller is one cell, and only the code that writes one may count it.
  claim before listener.Connection.send(_, bytes) { bytes.size == 1024 }
  claim never uses Net.write except [listener.Connection.send, listener.Connection.flush]
  claim never uses Board.mark_written except [send_payloads]

  // A connection asks only for the place of the caller that signed in, and uses only one it got.
  claim before Board.join(place, _) {
    last sign_in returned names and place == place_of(names.0, names.1)
  }

  claim before Inlets.open(place, socket, _) {
    Board.join(place, _) returned none and socket == (old connection).socket
  }

  claim before Board.collect(place, _) { Board.join(place, _) returned none }
  claim before Board.mark_written(place) { Board.join(place, _) returned none }

  // A caller's frames reach its session only from its own inlet.
  claim never uses Board.accept except [Intake.pass_on]
  claim never uses Board.refuse_large_message except [Intake.pass_on]

  // Nothing that a caller does can pass for a shutdown, which would end a session between
  // checkpoints.
  claim never uses Board.stop except [prepare]

  // Nor can it cause a check, which could count against its peer.
  claim never uses Session.check_progress

  seat = meet_peer(edit connection, tokens) catch Refusal(refusal) {
    return send_cell(edit connection, refusal.cell())
  }

  // Once the cells have begun, send_goodbye mustn't add one that's off the schedule.
  relay(edit connection, seat.place) catch _ {
    accept_last_frames(seat.place)
    fail listener.EndReason.aborted
  }
}

fn meet_peer(edit connection: listener.Connection, tokens: config.Tokens) -> Seat {
  (name, peer) = sign_in(edit connection, tokens)
  connection.evict_when_full = :never
  place = place_of(name, peer)
  join(place)
  seat = Seat { place }
  Inlets.open(place, connection.socket, connection.buffered())
  connection.skip(connection.buffered_size())

  deadline = Clock.monotonic() + peer_timeout
  while not Board.is_paired(place) {
    // A shutdown doesn't end this wait, so it's kept short.
    is_there = tasks.cancel_on_wake(paired, () => {
      tasks.limit_waits(500ms, () => read_ahead(connection.socket, place))
    })

    if Board.is_paired(place) { break }
    if not is_there { fail listener.EndReason.closed }
    if listener.is_draining() { fail Refusal.try_later }
    if Clock.monotonic() >= deadline { fail Refusal.peer_absent }
  }

  seat
}

// Waits for more from a caller that has no peer yet, and returns false if it has hung up. TCP holds
// a close back behind unread input, so this reads as much as a backlog.
fn read_ahead(socket: net.ConnId, place: Place) -> Bool {
  if Inlets.is_full(place) { return Net.wait_for_close(socket) is not :closed }
  _ = Net.wait_for_any([socket], [])
  Inlets.read(place) is not :closed
}

// Reads the line "call PEER TOKEN", and returns the names of the caller and its peer.
fn sign_in(edit connection: listener.Connection, tokens: config.Tokens) -> (Text, Text) {
  claim if succeeds {
    last auth_throttle.verify_token_text(_, _, known) returned :valid(owner)
      and identical(known, tokens)
      and result.0 == owner
      and result.1 != owner
  }

  connection.mark_idle()
  line = connection.read_line(max_greeting_size)
  greeting = line.utf8() else fail Refusal.bad_greeting
  ["call", peer, token] = greeting.words().list() else fail Refusal.bad_greeting
  name = match auth_throttle.verify_token_text(connection.socket, token, tokens) {
    :valid(owner) => owner
    :invalid => fail Refusal.bad_token
    :try_later => fail Refusal.try_later
  }

  if peer == name or not tokens.has(peer) { fail Refusal.unknown_peer }
  (name, peer)
}

// Sends each cell as it comes due, and reads the caller's frames in between.
fn relay(edit connection: listener.Connection, place: Place) {
  // Cells are asked for by the real time, and only those that were given are sent.
  claim before Board.collect(_, now) { last Clock.monotonic() returned time and now == time }
  claim before send_payloads(_, _, sent) { last Board.collect returned due and sent == due.0 }
  claim before send_cell(_, sent) {
    sent.kind is :stream
      or (last Board.collect returned due and due.1 is :report(report) and sent == report.cell())
  }

  loop {
    (payloads, next) = Board.collect(place, session_time(place))
    Inlets.expect_connection(place, none)
    has_sent = not payloads.is_empty()
    send_payloads(edit connection, place, payloads)
    if has_sent { give_way() }

    match next {
      :listen_until(due) => listen(connection.socket, place, due)
      :sleep_until(due) => sleep_until(place, due)
      :report(report) => {
        send_cell(edit connection, report.cell())
        return give_way()  // The listener is about to read and discard whatever input is left.
      }
      :hang_up => fail listener.EndReason.aborted
    }
  }
}

// Takes a step of input, if there is any before the quiet time. A fast pace is all quiet time, so
// it has just one step after each cell.
fn listen(socket: net.ConnId, place: Place, due: MonotonicTime) {
  Inlets.expect_connection(place, due)
  quiet_from = due - quiet_time
  if not Inlets.has_frame(place) {
    is_fast = Clock.monotonic() >= quiet_from
    wait_for_input(socket, place, quiet_from)
    if not is_fast and Clock.monotonic() >= quiet_from { return sit_out_quiet_time(place, due) }
    if Inlets.read(place) is :closed { fail listener.EndReason.closed }
  }

  if Inlets.has_frame(place) { accept_frames(place) }
  sit_out_quiet_time(place, due)
}

fn wait_for_input(socket: net.ConnId, place: Place, deadline: MonotonicTime) {
  now = Clock.monotonic()
  patience = Inlets.patience(place, now)
  if patience <= 0s and Net.peek(socket) is :quiet { fail listener.EndReason.idle }
  _ = tasks.limit_waits(min(deadline - now, patience), () => Net.wait_for_any([socket], []))
}

// Lets the peer take a step too, and then waits for the cell if there's no time for another.
fn sit_out_quiet_time(place: Place, due: MonotonicTime) {
  give_way()
  if Clock.monotonic() < due - quiet_time { return }

  // A pause that has only just ended may have left a frame unread. Nothing is waiting in a session
  // that's about to idle, so there is time for this.
  if Board.is_about_to_idle(place) and Inlets.read_frame(place) { accept_frames(place) }
  sleep_until(place, due)
}

// Other waits can run a millisecond over, but a Timer's are precise.
fn sleep_until(place: Place, due: MonotonicTime) {
  Inlets.expect_connection(place, due + max_oversleep)
  if Timer.sleep(due - Clock.monotonic()) is not :woke { fail listener.EndReason.aborted }
}

// Lets other connections send the cells that are due, before this one spends time on its input.
fn give_way() { _ = tasks.sleep(0s) }

fn accept_frames(place: Place) {
  // They're stamped with the real time. `session_time` claims that of any that it takes itself.
  claim before Inlets.pass_on(_, now) {
    last Clock.monotonic() returned time and now == time
  } except [Inlets.make_up_for_pause]

  Inlets.pass_on(place, session_time(place))
}

// Passes on what arrived before the connection broke, in the same steps as any other input.
fn accept_last_frames(place: Place) {
  give_way()
  while Board.may_send(place) and (Inlets.has_frame(place) or Inlets.read(place) is :more) {
    accept_frames(place)
    due = Board.next_due(place)
    Inlets.expect_connection(place, due)
    sit_out_quiet_time(place, due) catch _ { return }
    give_way()
  }
}

fn send_payloads(edit connection: listener.Connection, place: Place, take payloads: List<Payload>) {
  // Each goes out once, in order.
  claim before send_cell(_, sent) {
    sent.kind is :stream and (old payloads).get(send_cell.calls.size) == sent.payload
  }

  claim if succeeds { send_cell.calls.size == old payloads.size }

  // A cell counts as written only once its write has succeeded.
  claim before Board.mark_written(_) {
    last send_cell returned _ and send_cell.calls.size == Board.mark_written.calls.size + 1
  }

  claim before send_cell(_, _) { Board.mark_written.calls.size == send_cell.calls.size }
  claim if succeeds { Board.mark_written.calls.size == old payloads.size }

  for payload in take payloads {
    send_cell(edit connection, Cell { kind: :stream, payload })
    Board.mark_written(place)
  }
}

fn send_cell(edit connection: listener.Connection, cell: Cell) {
  claim before listener.Connection.send(_, bytes) { bytes == cell.encode() }
  claim if succeeds {
    listener.Connection.send.calls.size == 1 and listener.Connection.flush called
  }

  connection.send(cell.encode())
  connection.flush()  // Otherwise the cell's time would depend on whether input is waiting.
}

// The listener calls this whenever a connection ends, unless handle_connection returned normally.
pub fn send_goodbye(socket: net.Conn, reason: listener.EndReason) {
  claim before Net.write(_, bytes) { bytes.size == 1024 }

  refusal: Refusal = match reason {
    :full | :draining => :try_later
    :too_long => :bad_greeting
    :idle | :stopped(_) | :closed | :aborted => return
  }

  _ = Net.write(socket, refusal.cell().encode())
}
