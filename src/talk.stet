// Handles one caller's connection, from its greeting to its report.
import net
import tasks
import server/config
import server/listener
import ./input { BufferTable, Input }
import ./output { send_cell, send_payloads }
import ./pacing { accept_last_frames, give_way, listen, sleep_until }
import ./pauses { Pauses }
import ./refusal { Refusal }
import ./seating { meet_peer }
import ./session { Session }
import ./switchboard { Board, Place, place_of }
import ./terms { Terms }
import ./timekeeper { handle_shutdown_or_pause }

pub fn options(terms: Terms) -> listener.Options {
  listener.Options {
    shutdown_timeout: terms.slowest() + 4s,  // A session's report has to wait for its cell.
    files_per_connection: 0,

    // A full backlog of empty messages was measured at 16 MB. The listener gives connections only
    // half of the memory limit, so the relay takes one caller for each 40 MB of that.
    memory_per_connection: 20 << 20,
    limits: tasks.Limits { cpu: :per_slice(10s), memory: 64 << 20 },
  }
}

pub fn handle_connection(edit connection: listener.Connection, tokens: config.Tokens) {
  // Every write to a caller is one cell, and only the code that writes one may count it.
  claim before listener.Connection.send(_, bytes) { bytes.size == 1024 }
  claim never uses Net.write except [listener.Connection.send, listener.Connection.flush]
  claim never uses Board.mark_written except [send_payloads]

  // A connection asks only for the place of the caller that signed in, and uses only one it got.
  claim before Board.join(place, _) {
    last seating.sign_in returned names and place == place_of(names.0, names.1)
  }

  claim before Input.open(place, socket, _) {
    Board.join(place, _) returned none and socket == (old connection).socket
  }

  claim before Board.collect(place, _) { Board.join(place, _) returned none }
  claim before Board.mark_written(place) { Board.join(place, _) returned none }

  // A caller's frames reach its session only from its own buffer.
  claim never uses Board.accept except [BufferTable.pass_on]
  claim never uses Board.refuse_large_message except [BufferTable.pass_on]

  // Nothing that a caller does can pass for a shutdown, which would end a session between
  // checkpoints.
  claim never uses Board.stop except [handle_shutdown_or_pause]

  // Nor can it cause a check, which could count against its peer.
  claim never uses Session.check_progress

  seat = meet_peer(edit connection, tokens) catch Refusal(refusal) {
    return send_cell(edit connection, refusal.cell())
  }

  // Once the cells have begun, send_goodbye mustn't add one that's off the schedule.
  relay(edit connection, seat.place) catch _ {
    accept_last_frames(seat.place)
    fail listener.EndReason.aborted
  }
}

// Sends each cell as it comes due, and reads the caller's frames in between.
fn relay(edit connection: listener.Connection, place: Place) {
  // Cells are asked for by the real time, and only those that were given are sent.
  claim before Board.collect(_, now) { last Clock.monotonic() returned time and now == time }
  claim before send_payloads(_, _, sent) { last Board.collect returned due and sent == due.0 }
  claim before send_cell(_, sent) {
    sent.kind is :stream
      or (last Board.collect returned due and due.1 is :report(report) and sent == report.cell())
  }

  // Frames are stamped with the real time too.
  claim before Input.pass_on(_, now) { last Clock.monotonic() returned time and now == time }

  loop {
    now = Clock.monotonic()
    handle_shutdown_or_pause(place, now)
    (payloads, next) = Board.collect(place, now)
    Pauses.note_activity(place, :writing)
    has_sent = not payloads.is_empty()
    send_payloads(edit connection, place, payloads)
    if has_sent { give_way() }

    match next {
      :listen_until(due) => listen(connection.socket, place, due)
      :sleep_until(due) => sleep_until(place, due)
      :report(report) => {
        send_cell(edit connection, report.cell())
        return give_way()  // The listener is about to read and discard whatever input is left.
      }
      :hang_up => fail listener.EndReason.aborted
    }
  }
}
