// A caller for the relay, for trying it out and for shell pipelines.

import cli
import io
import json { Json }
import net
import settings
import streams
import tasks
import unicode
import server/listener
import /share/cell
import /share/frame { Frame, Message }

// A working relay waits at most a minute for the peer, and another for the first cell.
const max_silence = 3m

// Sends each line of input to PEER as a message, and prints each of PEER's messages on a line. The
// session's report goes to standard error. TOKEN is this caller's token.
data Options { peer: Text, relay: settings.Peer }

Options is cli.Cli { peer as "PEER" }

type CallError =
  | no_token
  | not_one_word(Text)
  | line_too_long
  | refused(Text)
  | not_a_cell
  | cut_short

CallError is Shown {
  fn text(self) -> LogLine {
    match self {
      :no_token => "TOKEN isn't set"
      :not_one_word(name) => "{name} has to be one word, with no white space inside it"
      :line_too_long => "a line is too long for a message"
      :refused(reason) => "the relay refused the call: {reason}"
      :not_a_cell => "the relay sent something that isn't a cell"
      :cut_short => "the session ended early, so messages may be missing"
    }
  }
}

data Outcome is Json { ending: Text }

// The exit code is 0 if both callers finished, 2 for a bad option, and otherwise 1.
fn main() {
  Options { peer, relay } = cli.read<Options>("call")
  token = settings.secret("TOKEN") else fail CallError.no_token
  line = greeting(peer, token)
  socket = net.connect(relay.host, relay.port)
  socket.add(line)
  (report, _) = tasks.all(
    () => {
      last = print_messages(socket)
      tasks.cancel_siblings()
      last
    },
    () => send_lines(socket),
  )

  io.print_error(report.utf8_lossy())
  if json.decode<Outcome>(report).ending != "finished" { fail CallError.cut_short }
}

// The relay takes whatever follows the first line feed for frames, so neither part may have one.
fn greeting(peer: Str, token: settings.Secret) -> Text {
  [name] = peer.words().list() else fail CallError.not_one_word("PEER")
  [secret] = unicode.words(token.expose()) else fail CallError.not_one_word("TOKEN")
  "call {name} {secret}\n"
}

fn send_lines(socket: net.Conn) {
  var lines = streams.LineReader.new_fail_fast(frame.max_message_size + 1)
  loop {
    has_line = lines.next(() => io.read_stdin_chunk()) catch e {
      if tasks.is_canceled() { return }  // The session is over.
      if e is streams.LineTooLong(_) { fail CallError.line_too_long }
      fail e
    }

    if not has_line { return send(socket, :end) }
    (body, _) = lines.line_with_ending().cut('\n')  // A carriage return is part of the message.
    send(socket, :message(Message.of(copy body) else fail CallError.line_too_long))
  }
}

// The relay may hold a sender back for as long as its pace requires. If the connection breaks,
// print_messages finds out why.
fn send(socket: net.Conn, next: Frame) {
  _ = tasks.idle_write_timeout(forever, () => Net.write(socket, next.encode()))
}

// Removes the filler, prints the messages that are left, and returns the report.
fn print_messages(socket: net.Conn) -> List<u8> {
  var connection = listener.wrap_outgoing(socket.id(), max_silence), stream = List<u8>()
  loop {
    bytes = connection.read_exact(cell.size) catch _ { fail CallError.cut_short }
    next = cell.decode(bytes) else fail CallError.not_a_cell
    match next.kind {
      :stream => stream.extend(next.payload)
      :report => return next.payload
      :refusal => fail CallError.refused(next.payload.utf8_lossy())
    }

    while frame.first(stream) is some(found) {
      stream.remove_range(0, found.encoded_size())
      if found is :message(body) { io.write_stdout(concat([body, "\n"])) }
    }
  }
}
