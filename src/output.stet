// Writes cells to a caller. Nothing else writes to one.
import net
import server/listener
import /share/cell { Cell, Payload }
import ./refusal { Refusal }
import ./switchboard { Board, Place }

pub fn send_payloads(
  edit connection: listener.Connection,
  place: Place,
  take payloads: List<Payload>,
) {
  // Each goes out once, in order.
  claim before send_cell(_, sent) {
    sent.kind is :stream and (old payloads).get(send_cell.calls.size) == sent.payload
  }

  claim if succeeds { send_cell.calls.size == old payloads.size }

  // A cell counts as written only once its write has succeeded.
  claim before Board.mark_written(_) {
    last send_cell returned _ and send_cell.calls.size == Board.mark_written.calls.size + 1
  }

  claim before send_cell(_, _) { Board.mark_written.calls.size == send_cell.calls.size }
  claim if succeeds { Board.mark_written.calls.size == old payloads.size }

  for payload in take payloads {
    send_cell(edit connection, Cell { kind: :stream, payload })
    Board.mark_written(place)
  }
}

pub fn send_cell(edit connection: listener.Connection, cell: Cell) {
  claim before listener.Connection.send(_, bytes) { bytes == cell.encode() }
  claim if succeeds {
    listener.Connection.send.calls.size == 1 and listener.Connection.flush called
  }

  connection.send(cell.encode())
  connection.flush()  // Otherwise the cell's time would depend on whether input is waiting.
}

// The listener calls this whenever a connection ends, unless handle_connection returned normally.
pub fn send_goodbye(socket: net.Conn, reason: listener.EndReason) {
  claim before Net.write(_, bytes) { bytes.size == 1024 }

  refusal: Refusal = match reason {
    :full | :draining => :try_later
    :too_long => :bad_greeting
    :idle | :stopped(_) | :closed | :aborted => return
  }

  _ = Net.write(socket, refusal.cell().encode())
}
