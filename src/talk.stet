// Handles one caller's connection.
import net
import tasks
import server/auth_throttle
import server/config
import server/listener
import /share/cell { Cell }
import ./refusal { Refusal }

const max_greeting_size = 1024

pub const options: listener.Options = listener.Options {
  shutdown_timeout: 4s,
  files_per_connection: 0,
  limits: tasks.Limits { cpu: :per_slice(10s), memory: 1 << 20 },
}

pub fn handle_connection(edit connection: listener.Connection, tokens: config.Tokens) {
  _ = sign_in(edit connection, tokens) catch Refusal(refusal) {
    return send_cell(edit connection, refusal.cell())
  }

  send_cell(edit connection, Refusal.peer_absent.cell())
}

// Reads the line "call PEER TOKEN", and returns the names of the caller and its peer.
fn sign_in(edit connection: listener.Connection, tokens: config.Tokens) -> (Text, Text) {
  connection.mark_idle()
  line = connection.read_line(max_greeting_size)
  greeting = line.utf8() else fail Refusal.bad_greeting
  ["call", peer, token] = greeting.words().list() else fail Refusal.bad_greeting
  name = match auth_throttle.verify_token_text(connection.socket, token, tokens) {
    :valid(owner) => owner
    :invalid => fail Refusal.bad_token
    :try_later => fail Refusal.try_later
  }

  if peer == name or not tokens.has(peer) { fail Refusal.unknown_peer }
  (name, peer)
}

fn send_cell(edit connection: listener.Connection, cell: Cell) {
  connection.send(cell.encode())
  connection.flush()  // Otherwise the cell's time would depend on whether input is waiting.
}

// The listener calls this whenever a connection ends, unless handle_connection returned normally.
pub fn send_goodbye(socket: net.Conn, reason: listener.EndReason) {
  refusal: Refusal = match reason {
    :full | :draining => :try_later
    :too_long => :bad_greeting
    :idle | :stopped(_) | :closed | :aborted => return
  }

  _ = Net.write(socket, refusal.cell().encode())
}
