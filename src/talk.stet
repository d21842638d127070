// Handles one caller's connection, and keeps time for those that are waiting to write.
import net
import tasks
import server/auth_throttle
import server/config
import server/listener
import /share/cell { Cell, Payload }
import /share/frame { stream_of }
import ./inlet { Inlet }
import ./refusal { Refusal }
import ./session { Session }
import ./switchboard { Board, Place, paired, place_of }
import ./terms { Terms }

const max_greeting_size = 1024
const peer_timeout = 60s

// No step of input begins this soon before a cell, so that even the longest can't delay it.
const quiet_time = 3ms

const check_interval = 100ms

pub fn options(terms: Terms) -> listener.Options {
  listener.Options {
    shutdown_timeout: terms.slowest() + 4s,  // A session's report has to wait for its cell.
    files_per_connection: 0,
    memory_per_connection: 20 << 20,  // A full backlog of empty messages was measured at 16 MB.
    limits: tasks.Limits { cpu: :per_slice(10s), memory: 64 << 20 },
  }
}

// Keeps each session up to date even while all its connections are waiting to write. Otherwise
// callers that stop reading could leave cells overdue, which would pass for a stall of the relay.
pub fn keep_time() {
  loop {
    started = Clock.monotonic()
    if tasks.sleep(check_interval) is not :woke { return }
    now = Clock.monotonic()

    // If the relay itself was held up, the callers have had no chance to take their cells.
    Board.keep_time(now, checks_progress: now - started < check_interval * 2)
  }
}

// However the connection ends, its Seat is dropped, and that gives up its place.
unique type Seat { place: Place } cleanup leave(place)

fn join(place: Place) {
  // A pair's balance goes by the real time.
  claim before Board.join(_, now) { last Clock.monotonic() returned time and now == time }

  if Board.join(place, Clock.monotonic()) is some(refusal) { fail refusal }
}

fn leave(place: Place) {
  claim before Board.leave(_, now) { last Clock.monotonic() returned time and now == time }

  report = Board.leave(place, Clock.monotonic()) else return
  Log.line("report for {place.pair.first}, with {place.pair.second}: {report}")
}

pub fn handle_connection(edit connection: listener.Connection, tokens: config.Tokens) {
  // Every write to a caller is one cell, and only the code that writes one may count it.
  claim before listener.Connection.send(_, bytes) { bytes.size == 1024 }
  claim never uses Net.write except [listener.Connection.send, listener.Connection.flush]
  claim never uses Board.mark_written except [send_payloads]

  // A connection asks only for the place of the caller that signed in, and uses only one it got.
  claim before Board.join(place, _) {
    last sign_in returned names and place == place_of(names.0, names.1)
  }

  claim before Board.accept(place, _, _) { Board.join(place, _) returned none }
  claim before Board.collect(place, _) { Board.join(place, _) returned none }
  claim before Board.mark_written(place) { Board.join(place, _) returned none }
  claim before Board.refuse_large_message(place, _) { Board.join(place, _) returned none }
  claim before Board.stop(place) { Board.join(place, _) returned none }

  // Nothing that a caller does can pass for a shutdown, which would end a session between
  // checkpoints.
  claim before Board.stop(_) { listener.is_draining() returned true }

  // Nor can it cause a check, which could count against its peer.
  claim never uses Session.check_progress

  (seat, greeted) = meet_peer(edit connection, tokens) catch Refusal(refusal) {
    return send_cell(edit connection, refusal.cell())
  }

  // Once the cells have begun, send_goodbye mustn't add one that's off the schedule.
  var inlet = greeted
  relay(edit connection, edit inlet, seat.place) catch _ {
    accept_last_frames(edit inlet, seat.place)
    fail listener.EndReason.aborted
  }
}

fn meet_peer(edit connection: listener.Connection, tokens: config.Tokens) -> (Seat, Inlet) {
  (name, peer) = sign_in(edit connection, tokens)
  connection.evict_when_full = :never
  place = place_of(name, peer)
  join(place)
  seat = Seat { place }
  var inlet = Inlet(connection.socket, connection.buffered())
  connection.skip(inlet.bytes.size)

  deadline = Clock.monotonic() + peer_timeout
  while not Board.is_paired(place) {
    // A shutdown doesn't end this wait, so it's kept short.
    is_there =
      tasks.cancel_on_wake(paired, () => tasks.limit_waits(500ms, () => inlet.read_ahead()))
    if Board.is_paired(place) { break }
    if not is_there { fail listener.EndReason.closed }
    if listener.is_draining() { fail Refusal.try_later }
    if Clock.monotonic() >= deadline { fail Refusal.peer_absent }
  }

  (seat, inlet)
}

// Reads the line "call PEER TOKEN", and returns the names of the caller and its peer.
fn sign_in(edit connection: listener.Connection, tokens: config.Tokens) -> (Text, Text) {
  claim if succeeds {
    last auth_throttle.verify_token_text(_, _, known) returned :valid(owner)
      and identical(known, tokens)
      and result.0 == owner
      and result.1 != owner
  }

  connection.mark_idle()
  line = connection.read_line(max_greeting_size)
  greeting = line.utf8() else fail Refusal.bad_greeting
  ["call", peer, token] = greeting.words().list() else fail Refusal.bad_greeting
  name = match auth_throttle.verify_token_text(connection.socket, token, tokens) {
    :valid(owner) => owner
    :invalid => fail Refusal.bad_token
    :try_later => fail Refusal.try_later
  }

  if peer == name or not tokens.has(peer) { fail Refusal.unknown_peer }
  (name, peer)
}

// Sends each cell as it comes due, and reads the caller's frames in between.
fn relay(edit connection: listener.Connection, edit inlet: Inlet, place: Place) {
  // Cells are asked for by the real time, and only those that were given are sent.
  claim before Board.collect(_, now) { last Clock.monotonic() returned time and now == time }
  claim before send_payloads(_, _, sent) { last Board.collect returned due and sent == due.0 }
  claim before send_cell(_, sent) {
    sent.kind is :stream
      or (last Board.collect returned due and due.1 is :report(report) and sent == report.cell())
  }

  loop {
    if listener.is_draining() { Board.stop(place) }
    (payloads, next) = Board.collect(place, Clock.monotonic())
    has_sent = not payloads.is_empty()
    send_payloads(edit connection, place, payloads)
    if has_sent { give_way() }

    match next {
      :listen_until(due) => listen(edit inlet, place, due)
      :sleep_until(due) => sleep_until(due)
      :report(report) => {
        send_cell(edit connection, report.cell())
        return give_way()  // The listener is about to read and discard whatever input is left.
      }
      :hang_up => fail listener.EndReason.aborted
    }
  }
}

// Takes a step of input, if there is any before the quiet time. A fast pace is all quiet time, so
// it has just one step after each cell.
fn listen(edit inlet: Inlet, place: Place, due: MonotonicTime) {
  quiet_from = due - quiet_time
  if not inlet.has_frame() {
    is_fast = Clock.monotonic() >= quiet_from
    inlet.wait(quiet_from)
    if not is_fast and Clock.monotonic() >= quiet_from { return sleep_until(due) }
    if inlet.read() is :closed { fail listener.EndReason.closed }
  }

  if inlet.has_frame() { accept_frames(edit inlet, place) }
  sit_out_quiet_time(due)
}

// Lets the peer take a step too, and then waits for the cell if there's no time for another.
fn sit_out_quiet_time(due: MonotonicTime) {
  give_way()
  if Clock.monotonic() >= due - quiet_time { sleep_until(due) }
}

// Other waits can run a millisecond over, but a Timer's are precise.
fn sleep_until(due: MonotonicTime) {
  if Timer.sleep(due - Clock.monotonic()) is not :woke { fail listener.EndReason.aborted }
}

// Lets other connections send the cells that are due, before this one spends time on its input.
fn give_way() { _ = tasks.sleep(0s) }

// Passes on whole frames that have been read, and leaves the rest in the inlet.
fn accept_frames(edit inlet: Inlet, place: Place) {
  // What's passed on is exactly what was taken from the input, stamped with the real time.
  claim Board.accept.calls.size == 1
  claim old inlet.bytes == stream_of(Board.accept.calls[0].args.frames) + inlet.bytes
  claim before Board.accept(_, _, now) { last Clock.monotonic() returned time and now == time }

  // A caller is refused exactly when the size that follows them is over the limit.
  claim (Board.refuse_large_message called)
    == (inlet.bytes.be32(0) is some(header) and 1 << 20 < header < 0xffff_ffff)

  frames = inlet.take_frames()
  arrived = Clock.monotonic()
  Board.accept(place, frames, arrived)
  if inlet.is_too_large() { Board.refuse_large_message(place, arrived) }
}

// Passes on what arrived before the connection broke, in the same steps as any other input.
fn accept_last_frames(edit inlet: Inlet, place: Place) {
  give_way()
  while Board.may_send(place) and (inlet.has_frame() or inlet.read() is :more) {
    accept_frames(edit inlet, place)
    sit_out_quiet_time(Board.next_due(place)) catch _ { return }
    give_way()
  }
}

fn send_payloads(edit connection: listener.Connection, place: Place, take payloads: List<Payload>) {
  // Each goes out once, in order.
  claim before send_cell(_, sent) {
    sent.kind is :stream and (old payloads).get(send_cell.calls.size) == sent.payload
  }

  claim if succeeds { send_cell.calls.size == old payloads.size }

  // A cell counts as written only once its write has succeeded.
  claim before Board.mark_written(_) {
    last send_cell returned _ and send_cell.calls.size == Board.mark_written.calls.size + 1
  }

  claim before send_cell(_, _) { Board.mark_written.calls.size == send_cell.calls.size }
  claim if succeeds { Board.mark_written.calls.size == old payloads.size }

  for payload in take payloads {
    send_cell(edit connection, Cell { kind: :stream, payload })
    Board.mark_written(place)
  }
}

fn send_cell(edit connection: listener.Connection, cell: Cell) {
  claim before listener.Connection.send(_, bytes) { bytes == cell.encode() }
  claim if succeeds {
    listener.Connection.send.calls.size == 1 and listener.Connection.flush called
  }

  connection.send(cell.encode())
  connection.flush()  // Otherwise the cell's time would depend on whether input is waiting.
}

// The listener calls this whenever a connection ends, unless handle_connection returned normally.
pub fn send_goodbye(socket: net.Conn, reason: listener.EndReason) {
  claim before Net.write(_, bytes) { bytes.size == 1024 }

  refusal: Refusal = match reason {
    :full | :draining => :try_later
    :too_long => :bad_greeting
    :idle | :stopped(_) | :closed | :aborted => return
  }

  _ = Net.write(socket, refusal.cell().encode())
}
