// What the scenes share. A scene runs the real main on a simulated network and clock.
import json
import net
import sim
import tasks
import server/scenarios { close, main_host, wait, write_bytes, write_bytes_until }
import /share/cell { Cell }
import /share/frame { Frame }
import /src/main as relay
import /src/report { Ending, Report }

// Starting the relay

pub const tokens = "TOKENS=ann:ann-0123456789abcdef,bob:bob-0123456789abcdef,cy:cy-0123456789abcdef"

pub const short_interval = "--pace 5ms --pace 20ms --interval 200ms"

// The menu is out of order and has a repeat, which main has to sort out.
pub const two_choices = "--pace 100ms --pace 20ms --pace 100ms --interval 1s --allowance 2"

pub fn fixed_pace(pace: Duration) -> Text { "--pace {pace} --interval 1s --allowance 0" }

// With loose timing, the simulator may resume any task a little late.
pub type Timing = exact | loose

pub fn with_relay(
  options: Str = "",
  timing: Timing = :exact,
  other_programs: concurrent fn(Str) -> u8 = scenarios.no_other_programs,
  scene: fn(),
) {
  if timing is :exact { sim.set_max_delay(0ms) }
  settings = "--listen 0.0.0.0:8090 {options} {tokens}"
  scenarios.run(
    relay.main,
    settings: settings.words().list(),
    other_programs: other_programs,
    scene,
  )
}

// What callers send

pub fn greeting(name: Str, peer: Str) -> List<u8> {
  "call {peer} {name}-0123456789abcdef\n".into_bytes()
}

pub fn message(body: [u8]) -> List<u8> { Frame.message(body).encode() }

pub const end = Frame.end.encode()

// What a caller may send at an awkward moment. A scene's network holds 64 KB.
pub type Utterance = nothing | part | too_large | finishing | whole(size: u16) | long

pub fn Utterance.bytes(self) -> List<u8> {
  match self {
    :nothing => []
    :part => message("x".repeat(60_000))[..50_000]
    :too_large => [1, 0, 0, 0]
    :finishing => end
    :whole(size) => message("x".repeat(size % 5000))
    :long => message("x".repeat(60_000))
  }
}

// What callers get

fn cells_in(bytes: [u8]) -> List<Cell> {
  bytes.chunks(1024).map(chunk => cell.decode(chunk) else panic("that isn't a cell"))
}

pub fn without_filler(cells: [Cell]) -> List<u8> {
  cells.filter(each => each.kind is :stream).flat_map(each => each.payload)
}

pub fn report_in(cells: [Cell]) -> Report {
  last = cells.last() else panic("no cell came")
  expect last.kind is :report
  json.decode<Report>(last.payload)
}

// Ann's report, which has to mirror her peer's.
pub fn agreed_report(heard: [List<Cell>; 2]) -> Report {
  report = report_in(heard[0])
  expect report_in(heard[1]) == Report { ..report, sent: report.received, received: report.sent }
  report
}

// Its ending, and its duration_ms, pace_choices and revealed_bits. With a budget, those are
// followed by pair_revealed_bits and budget_left.
pub fn outcome_of(heard: [List<Cell>; 2]) -> (Ending, List<Int>) {
  report = agreed_report(heard)
  figures: List<Int?> = [
    report.duration_ms,
    Int(report.pace_choices),
    report.revealed_bits,
    report.pair_revealed_bits,
    report.budget_left,
  ]
  (report.ending, figures.filter_map(figure => figure))
}

// A scene's named connections

// Sends bytes on the named connection, and doesn't wait. It drops any cells that have arrived.
pub fn say(connection: Str, bytes: [u8]) {
  _ = write_bytes_until(connection, bytes, 1ms, _ => true)
}

// Sends bytes on the named connection, and returns the cells that arrive until it's closed.
pub fn finish(connection: Str, bytes: [u8]) -> List<Cell> {
  reply = write_bytes_until(connection, bytes, 10m, _ => false)
  expect reply.is_closed()
  cells_in(reply.bytes())
}

// Sends a line on a new connection, and returns the reason that it's refused.
pub fn refusal_of(line: [u8]) -> Text {
  reply = write_bytes("refused", line, 2m)
  expect reply.is_closed()
  close("refused")
  refusal = cell.decode(reply.bytes()) else panic("the reply isn't one cell")
  expect refusal.kind is :refusal
  refusal.payload.utf8_lossy()
}

// Sockets of a test's own

// Calls on a socket of its own, since a scene's named connections gather up what arrives within
// 100 ms.
pub fn connect(name: Str, peer: Str, frames: [u8] = []) -> net.Conn {
  socket = net.connect("127.0.0.1", 8090)
  socket.add(greeting(name, peer) + frames)
  socket
}

pub fn connect_pair(peer: Str = "bob") -> List<net.Conn> {
  [connect("ann", peer), connect(peer, "ann")]
}

// Reads until the connection is closed or reset.
pub fn drain(socket: net.Conn) {
  var bytes = List<u8>()
  while Net.read(socket, edit bytes, 1024) is :ok(_) { bytes.clear() }
}

// Reads until the connection is closed or reset, and returns the cells.
pub fn read_cells(socket: net.Conn) -> List<Cell> {
  var bytes = List<u8>()
  while Net.read(socket, edit bytes, 1 << 16) is :ok(_) {}
  cells_in(bytes)
}

// Reads the cells of both callers until their connections end, while `meanwhile` acts.
pub fn read_both(sockets: [net.Conn], meanwhile: concurrent fn()) -> [List<Cell>; 2] {
  (ann, bob, _) = tasks.all(() => read_cells(sockets[0]), () => read_cells(sockets[1]), meanwhile)
  [ann, bob]
}

// Sessions that follow a script

// What ann (0) or bob (1) sends, and when, from the start of the session.
pub data Cue { at: Duration, side: Int, bytes: List<u8> }

// Ann's peer finishes at once, and she sends the bytes at this time.
pub fn ann_sends(at: Duration, bytes: [u8]) -> List<Cue> {
  [Cue { at: 0s, side: 1, bytes: end }, Cue { at, side: 0, bytes }]
}

// Reads both callers' cells while they follow the cues, and then has both hang up.
pub fn follow(sockets: [net.Conn], cues: [Cue]) -> [List<Cell>; 2] {
  started = Clock.now()
  heard = read_both(
    sockets,
    () => for cue in cues {
      wait(started + cue.at - Clock.now())
      sockets[cue.side].add(cue.bytes)
    },
  )

  for socket in sockets { Net.close(socket) }
  wait(10ms)
  heard
}

// Has a session that follows the cues, while the relay is paused between these times.
pub fn follow_through_pause(from: Duration, to: Duration, cues: [Cue]) -> [List<Cell>; 2] {
  sockets = connect_pair()
  (heard, _) = tasks.all(
    () => follow(sockets, cues),
    () => {
      wait(from)
      main_host().pause(to - from)
    },
  )
  heard
}

// Watching a link

// What reached a caller. An observer of its link sees only the times.
pub data Watched { times: List<Moment> = [], cells: List<Cell> = [] }

// The simulator rounds a wait up to whole milliseconds, and may deliver a write 1.01 ms late.
pub const simulated_jitter = 1ms + 1010us

// Whether the cells kept to a schedule with these gaps. Errors mustn't add up from cell to cell.
pub fn Watched.has_gaps(self, gaps: [Duration]) -> Bool {
  if @times.size != gaps.size + 1 { return false }
  var due = @times[0], earliest = 0s, latest = 0s
  for i, gap in gaps {
    due += gap
    earliest = min(earliest, @times[i + 1] - due)
    latest = max(latest, @times[i + 1] - due)
  }

  latest - earliest <= simulated_jitter
}

pub fn watch(socket: net.Conn) -> Watched {
  var watched = Watched {}
  while socket.next() is some(arrived) {
    watched.times.push(Clock.now())
    watched.cells.push(cell.decode(arrived) else panic("that isn't one whole cell"))
  }

  watched
}

// Calls as bob, sends the frames, and watches the link until the session ends.
pub fn watch_bob(frames: [u8]) -> Watched { watch(connect("bob", "ann", frames)) }

// What the relay did

// The cells that the system took from the relay. A reset may keep a caller from reading them all.
pub fn cells_written() -> List<Cell> {
  Net.write.calls
    .filter(call => call.result is :sent)
    .filter_map(call => cell.decode(call.args.bytes))
}

// The ending and duration_ms in the log's one report.
pub fn logged_outcome(lines: [Text]) -> (Text, Int) {
  [line] = lines.filter(each => each.contains("report for")) else panic("there isn't one report")
  figures =
    Map.of(line.words().list(), word => (copy word.cut('=').0, copy word.cut('=').1 else ""))
  ending = figures.get("ending") else panic("the report has no ending")
  (ending, figures.get("duration_ms")?.to_int() else panic("the report has no duration"))
}
