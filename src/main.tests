// These tests run the real main on a simulated network and clock.
import server/scenarios { write_bytes }
import /share/cell { Cell }

with scenarios

const tokens = "TOKENS=ann:ann-0123456789abcdef,bob:bob-0123456789abcdef,cy:cy-0123456789abcdef"

fn with_server(scenario: fn()) {
  scenarios.run(main, settings: ["--listen", "127.0.0.1:8090", tokens], scenario)
}

fn greeting(name: Str, peer: Str) -> Text { "call {peer} {name}-0123456789abcdef\n" }

// Sends a line on a new connection, and returns the reason that it's refused.
fn refusal_of(line: Str) -> Text {
  reply = write_bytes("refused", line, 2m)
  expect reply.is_closed()
  refusal = cell.decode(reply.bytes()) else panic("the reply isn't one cell")
  expect refusal.kind is :refusal
  refusal.payload.utf8_lossy()
}

test "a caller needs a token, and has to name another caller" {
  with_server(() => {
    expect refusal_of("hello\n") == "bad greeting"
    expect refusal_of("call bob {"x".repeat(2000)}\n") == "bad greeting"
    expect refusal_of(greeting("eve", "bob")) == "bad token"
    expect refusal_of(greeting("eve", "nobody")) == "bad token"
    expect refusal_of(greeting("ann", "nobody")) == "unknown peer"
    expect refusal_of(greeting("ann", "ann")) == "unknown peer"
    expect refusal_of(greeting("ann", "bob")) == "peer absent"
  })
}
