// These tests run the real main on a simulated network and clock.
import json
import tasks
import server/scenarios { checkpoint, close, wait, write_bytes, write_bytes_until }
import /share/cell { Cell }
import /share/frame { Frame }
import ./refusal { Refusal }
import ./report { Report }

with scenarios

const tokens = "TOKENS=ann:ann-0123456789abcdef,bob:bob-0123456789abcdef,cy:cy-0123456789abcdef"

fn with_server(scenario: fn()) {
  scenarios.run(main, settings: ["--listen", "127.0.0.1:8090", tokens], scenario)
}

fn greeting(name: Str, peer: Str) -> Text { "call {peer} {name}-0123456789abcdef\n" }

// Sends a line on a new connection, and returns the reason that it's refused.
fn refusal_of(line: Str) -> Text {
  reply = write_bytes("refused", line, 2m)
  expect reply.is_closed()
  close("refused")
  refusal = cell.decode(reply.bytes()) else panic("the reply isn't one cell")
  expect refusal.kind is :refusal
  refusal.payload.utf8_lossy()
}

test "a caller needs a token, and has to name another caller" {
  with_server(() => {
    expect refusal_of("hello\n") == "bad greeting"
    expect refusal_of("call bob {"x".repeat(2000)}\n") == "bad greeting"
    expect refusal_of(greeting("eve", "bob")) == "bad token"
    expect refusal_of(greeting("eve", "nobody")) == "bad token"
    expect refusal_of(greeting("ann", "nobody")) == "unknown peer"
    expect refusal_of(greeting("ann", "ann")) == "unknown peer"
    expect refusal_of(greeting("ann", "bob")) == "peer absent"
  })
}

fn message(body: [u8]) -> List<u8> { Frame.message(body).encode() }

const end = Frame.end.encode()

// Sends bytes on the named connection, and returns the cells that arrive until it's closed.
fn finish(connection: Str, bytes: [u8]) -> List<Cell> {
  reply = write_bytes_until(connection, bytes, 10m, _ => false)
  expect reply.is_closed()
  reply.bytes().chunks(1024).map(chunk => cell.decode(chunk) else panic("that isn't a cell"))
}

// Sends bytes on the named connection, and doesn't wait for a cell.
fn say(connection: Str, bytes: [u8]) { expect write_bytes(connection, bytes, 1ms).bytes() == "" }

fn without_filler(cells: [Cell]) -> List<u8> {
  cells.filter(each => each.kind is :stream).flat_map(each => each.payload)
}

fn report_in(cells: [Cell]) -> Report {
  last = cells.last() else panic("no cell came")
  expect last.kind is :report
  json.decode<Report>(last.payload)
}

test "paired callers get each other's messages, and then a report" {
  with_server(() => {
    since = checkpoint()
    from_ann = message("hello") + message("") + message("x".repeat(3000)) + end
    from_bob = message([0, 0, 255]) + end
    (ann, bob) = tasks.all(
      () => finish("ann", concat([greeting("ann", "bob"), from_ann])),
      () => finish("bob", concat([greeting("bob", "ann"), from_bob])),
    )
    expect without_filler(ann) == from_bob and without_filler(bob) == from_ann
    expect ann.size == 50 and bob.size == 50

    report = report_in(bob)
    expect report.ending is :finished and report.duration_ms == 10_000 and report.pace_choices == 0
    expect report.received.messages == 3 and report.received.wasted_bytes == 50 * 1024 - 3005
    expect report.sent == report_in(ann).received
    wait(5s)
    expect since.was_logged("report for")
  })
}

test "a caller is paired only with the one that it named, and only if that one names it" {
  with_server(() => {
    say("ann", concat([greeting("ann", "bob"), message("for bob")]))
    say("bob", greeting("bob", "cy"))
    expect refusal_of(greeting("cy", "ann")) == "peer absent"
    expect finish("ann", []) == [Refusal.peer_absent.cell()]
    expect finish("bob", []) == [Refusal.peer_absent.cell()]
  })
}

test "a pair has one session at a time, and can have another afterward" {
  with_server(() => {
    for _ in 0..2 {
      say("ann", concat([greeting("ann", "bob"), end]))
      expect refusal_of(greeting("ann", "bob")) == "busy"
      say("bob", concat([greeting("bob", "ann"), end]))
      expect refusal_of(greeting("bob", "ann")) == "busy"
      for name in ["ann", "bob"] {
        expect report_in(finish(name, [])).ending is :finished
        close(name)
      }
    }
  })
}

test "a caller that gives up waiting frees its place, and its messages are forgotten" {
  with_server(() => {
    say("ann", concat([greeting("ann", "bob"), message("stale")]))
    close("ann")
    wait(10ms)
    say("ann", concat([greeting("ann", "bob"), end]))
    expect without_filler(finish("bob", concat([greeting("bob", "ann"), end]))) == end
  })
}

test "callers that all arrive at once each hear from their own peer" {
  calls = [
    ("ann", "bob"),
    ("bob", "ann"),
    ("ann", "cy"),
    ("cy", "ann"),
    ("bob", "cy"),
    ("cy", "bob"),
  ]
  with_server(() => {
    heard = simulate(only: [], () => tasks.map(calls, ((name, peer)) => {
      bytes = concat([greeting(name, peer), message("{name} to {peer}"), end])
      without_filler(finish("{name}-{peer}", bytes))
    }))

    expect heard == calls.map(((name, peer)) => message("{peer} to {name}") + end)
  })
}
