// Runs the built relay on real sockets, at its fastest pace, with the largest messages, many pairs,
// callers that hang up, a pause, a budget and quiet sessions. It speaks the protocol as README.md
// describes it, and shares no code with the relay.
import exec
import json
import net
import random
import settings
import tasks
import unix

const pairs = 50
const end: [u8] = [255, 255, 255, 255]

fn message(size: u32, seed: Int) -> List<u8> {
  var bytes = List<u8>()
  bytes.put_be32(size)
  bytes + List.filled_by(size, i => u8((i + seed) % 251))
}

// The first pair sends the largest messages one way, and a full backlog of empty ones the other.
fn stream_of(caller: Int) -> List<u8> {
  match caller {
    0 => concat([message(1 << 20, 0), message(1 << 20, 1), message(1 << 20, 2), end])
    1 => concat([message(0, 0).repeat(300_000), end])
    else => concat([message(u32(caller * 997), caller), message(1, caller), end])
  }
}

fn token_of(caller: Int) -> Text { "token-{caller}-0123456789abcdef" }

fn greet(port: net.Port, caller: Int) -> net.Conn {
  socket = net.connect("127.0.0.1", port)
  socket.add("call c{caller ^ 1} {token_of(caller)}\n")
  socket
}

// A caller's cells, with the payloads of each kind joined.
data Heard { cells: Int = 0, stream: List<u8> = [], report: List<u8> = [], refusal: List<u8> = [] }

// Reads until the relay closes the connection.
fn hear(socket: net.Conn) -> Heard {
  var bytes = List<u8>()
  while socket.next() is some(more) { bytes.extend(more) }
  if bytes.size % 1024 != 0 { panic("the cells aren't all the same size") }

  var heard = Heard { cells: bytes.size / 1024 }
  for cell in bytes.chunks(1024) {
    payload = cell[3..][..Int(cell.be16(1) else panic("a cell has a header"))]
    match cell[0] {
      'S' => heard.stream.extend(payload)
      'R' => heard.report.extend(payload)
      'X' => heard.refusal.extend(payload)
      else => panic("a cell is of no known kind")
    }
  }

  heard
}

fn Heard.figure(self, name: Str) -> Int { json.parse(@report).at(name).int() }

fn Heard.tally(self, direction: Str, name: Str) -> Int {
  json.parse(@report).at(direction).at(name).int()
}

// Has a whole session, in which the caller reads while it sends. Its report has to give this
// ending, and count the cells that came.
fn converse(port: net.Port, caller: Int, sent: [u8], ending: Str, delay: Duration = 0s) -> Heard {
  socket = greet(port, caller)
  (heard, _) = tasks.all(
    () => hear(socket),
    () => {
      _ = tasks.sleep(delay)
      socket.add(sent)
    },
  )
  if json.parse(heard.report).at("ending").text() != ending {
    panic("the session didn't end as {ending}")
  }

  if heard.tally("received", "cells") != heard.cells { panic("cells were miscounted") }
  heard
}

fn call(port: net.Port, caller: Int) {
  sent = stream_of(caller)
  started = Clock.monotonic()
  heard = converse(port, caller, sent, ending: "finished")
  elapsed = Clock.monotonic() - started
  if heard.stream != stream_of(caller ^ 1) { panic("the messages changed on the way") }
  if elapsed.ms() < heard.figure("duration_ms") { panic("the cells came early") }
}

type LastBytes = nothing | part_of_a_message | too_large | finish

// However and whenever a caller hangs up, its peer gets each whole frame that it sent. A scene
// can't test this, since its network drops unread input at a reset, and Linux keeps it.
fn hang_up(port: net.Port, caller: Int) {
  var rng = random.new(u64(caller))
  count = 1 + rng.below(4)
  sizes: [u32] = [0, 10, 1017, 5000]
  messages = List.filled_by(count, i => message(sizes[rng.below(4)], i)).join([])
  (sent, expected) = match LastBytes.all[rng.below(4)] {
    :nothing => (messages, messages)
    :part_of_a_message => (messages + message(10, 0)[..7], messages)
    :too_large => (messages + [1, 0, 0, 0], messages)
    :finish => (messages + end, messages + end)
  }

  peer = greet(port, caller + 1)
  socket = greet(port, caller)
  split = rng.below(sent.size)
  for piece in [sent[..split], sent[split..]] {
    _ = socket.next()
    _ = tasks.sleep(500us * rng.below(10))
    socket.add(piece)
  }

  if rng.below(2) == 0 { net.reset(socket) } else { Net.close(socket) }
  heard = hear(peer)
  if heard.stream != expected { panic("a caller's last frames were lost") }
  if heard.tally("received", "messages") != count {
    panic("a caller's last messages were miscounted")
  }
}

// A caller hangs up while it waits, with up to a byte short of 1 MiB sent. The system holds its
// close back behind whatever the relay hasn't read.
fn give_up_waiting(port: net.Port, pair: Int) {
  first = greet(port, 2 * pair)
  first.add(message(1 << 20, 0)[..(1 << 20) - 1 - pair * 20_000])
  Net.close(first)
  _ = tasks.sleep(1s)

  sockets = [greet(port, 2 * pair), greet(port, 2 * pair + 1)]
  for socket in sockets { socket.add(end) }
  for socket in sockets {
    if hear(socket).stream != end { panic("a caller kept its place after it left") }
  }
}

// One caller is still sending when the relay goes on, and input that's unread mustn't cost it its
// report.
fn sit_out_pause(port: net.Port, caller: Int) {
  sent = if caller == 0 { message(1 << 20, 0).repeat(20) } else { [] }
  _ = converse(port, caller, sent, ending: "relay_stalled")
}

// Nobody finishes, so a budget of 4 pays for the start, one choice and checkpoints 1 and 3. One
// caller is still being held back when it runs out.
fn spend_budget(port: net.Port, caller: Int) {
  sent = if caller == 0 { message(1 << 20, 0).repeat(4) } else { [] }
  heard = converse(port, caller, sent, ending: "budget_spent")
  figures = ["duration_ms", "pace_choices", "revealed_bits", "pair_revealed_bits", "budget_left"]
  if figures.map(name => heard.figure(name)) != [1400, 1, 4, 4, 0] {
    panic("the budget was miscounted")
  }
}

fn call_with_no_budget(port: net.Port, caller: Int) {
  loop {
    refusal = hear(greet(port, caller)).refusal
    if refusal == "budget spent" { return }
    if refusal != "busy" { panic("a pair with no bits wasn't refused") }
    _ = tasks.sleep(50ms)  // The relay has yet to see both callers hang up.
  }
}

// Nobody finishes, and the largest messages take longer to carry than the idle time.
fn fall_quiet(port: net.Port, caller: Int) {
  whole = stream_of(caller)
  heard = converse(port, caller, whole[..whole.size - end.size], ending: "idle")
  if heard.stream + end != stream_of(caller ^ 1) { panic("a quiet session lost a message") }
  if heard.figure("duration_ms") % 500 != 0 { panic("it ended between checkpoints") }
  if heard.tally("sent", "undelivered") != 0 { panic("a message was undelivered") }
}

fn said_in_pause(caller: Int) -> List<u8> {
  match caller % 3 {
    0 => message(u32(caller * 5000), caller)  // The largest take two reads.
    1 => end
    else => []
  }
}

// The idle time runs out during the pause, after the caller has spoken.
fn speak_in_pause(port: net.Port, caller: Int) {
  heard = converse(port, caller, said_in_pause(caller), ending: "idle", delay: 2s)
  if heard.stream != said_in_pause(caller ^ 1) { panic("a frame that came in a pause was lost") }
}

fn pause(relay: exec.Child) {
  for (delay, signal) in [(1s, unix.SignalKind.stop), (5s, unix.SignalKind.cont)] {
    _ = tasks.sleep(delay)
    if Exec.signal(relay, signal, false) is not :done { panic("the relay couldn't be signaled") }
  }
}

fn with_relay<E>(flags: Str, scenario: fn(net.Port, exec.Child) fails E) {
  program = Env.get("PROGRAM") else panic("PROGRAM isn't set")
  port = settings.port("PORT") else panic("PORT isn't set")
  words: List<Text> = "--listen 127.0.0.1:{port} {flags}".words().map(word => copy word)
  tokens = List.filled_by(2 * pairs, i => "c{i}:{token_of(i)}").join(",")
  start = exec.Start {
    output: :pipe,
    error: :inherit,
    env: [exec.Variable { name: "TOKENS", value: tokens }],
  }

  :started(server) =
    exec.start(exec.any_program(program, words), start) else panic("the relay didn't start")
  if Exec.stream(server, :output)?.next() is none { panic("the relay didn't start") }

  tasks.limit_waits(50s, () => scenario(port, server))
  if exec.stop(server, :term, 10s) is not :exited(0) { panic("the relay didn't stop cleanly") }
}

fn main() {
  flags = "--pace 1ms --pace 10ms --pace 50ms --interval 500ms --allowance 1000"
  with_relay(flags, (port, _) => tasks.each_index(2 * pairs, caller => call(port, caller)))
  for pace in [2ms, 5ms] {
    with_relay("--pace {pace} --interval {pace * 10}", (port, _) => {
      for pair in 0..pairs { hang_up(port, 2 * pair) }
    })
  }

  with_relay("--pace 5ms --interval 200ms", (port, _) => {
    tasks.each_index(pairs, pair => give_up_waiting(port, pair))
  })

  with_relay("--pace 1ms --interval 1s --allowance 0", (port, relay) => {
    _ = tasks.all(
      () => tasks.each_index(4, caller => sit_out_pause(port, caller)),
      () => pause(relay),
    )
  })

  with_relay("--pace 5ms --interval 200ms --idle 3s", (port, relay) => {
    _ = tasks.all(
      () => tasks.each_index(20, caller => speak_in_pause(port, caller)),
      () => pause(relay),
    )
  })

  with_relay("--pace 5ms --pace 20ms --interval 200ms --budget 4 --refill 24h", (port, _) => {
    tasks.each_index(2 * pairs, caller => spend_budget(port, caller))
    for caller in 0..2 * pairs { call_with_no_budget(port, caller) }
  })

  with_relay("{flags} --idle 2s", (port, _) => {
    tasks.each_index(2 * pairs, caller => fall_quiet(port, caller))
  })
}
