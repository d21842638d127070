// These tests run the real caller against the real relay, on a simulated network and clock.
import shlex
import tasks
import server/scenarios { CommandResult, host, main_host, run_command, start_command, wait }
import /src/scenes/helpers { Timing, short_interval, with_relay }

with scenarios

// Starts the relay, with `call` installed beside it.
fn with_call(options: Str = "", timing: Timing = :loose, scene: fn()) {
  with_relay(options, timing, other_programs: _ => main(), scene)
}

fn arguments(name: Str, peer: Str) -> Text {
  "TOKEN={name}-0123456789abcdef --relay 127.0.0.1:8090 {peer}"
}

fn call(name: Str, peer: Str, input: Str) -> CommandResult {
  run_command(arguments(name, peer), input, program: "call")
}

test "each caller prints the other's lines, and then its report" {
  with_call(() => {
    lines = "one\n\n{"x".repeat(5000)}\nlast\n"
    (ann, bob) = tasks.all(() => call("ann", "bob", lines), () => call("bob", "ann", "hi\n"))
    expect ann.stdout == "hi\n" and bob.stdout == lines
    expect ann.exit_code == 0 and bob.exit_code == 0
    expect bob.stderr.contains(`"ending":"finished"`)
  })
}

test "a line keeps every byte but its line feed" {
  with_call(() => {
    lines = "\u{feff}one\r\n\r\n two\t\0\r\r\nlast\r"
    (_, bob) = tasks.all(() => call("ann", "bob", lines), () => call("bob", "ann", ""))
    expect bob.stdout == lines + "\n" and bob.exit_code == 0
  })
}

test "a line that's too long is refused without waiting for its end" {
  ending = each("x", "\n")
  with_call(() => {
    ann = start_command(arguments("ann", "bob"), program: "call")
    ann.type_text("x".repeat((1 << 20) + 1) + ending)
    expect ann.wait_for_exit(1s) == 1 and ann.stderr().contains("too long")
  })
}

test "a line may be as long as the largest message" {
  set_time_limit(120s)
  with_call(() => {
    line = "x".repeat(1 << 20) + "\n"
    (_, bob) = tasks.all(() => call("ann", "bob", line), () => call("bob", "ann", ""))
    expect bob.stdout == line
  })
}

test "a message that holds a line feed is printed as two lines" {
  with_call(short_interval, () => {
    sent =
      concat(["call bob {anns_token}\n", Frame.message("one\ntwo").encode(), Frame.end.encode()])
    (ann, bob) = tasks.all(
      () => scenarios.write_bytes_until("ann", sent, 10m, _ => false),
      () => call("bob", "ann", ""),
    )
    expect bob.stdout == "one\ntwo\n" and bob.exit_code == 0
    report = cell.decode(ann.bytes().last_items(1024)) else panic("that isn't a cell")
    expect json.parse(report.payload).at("sent").at("messages").int() == 1
  })
}

test "a caller needs TOKEN and --relay" {
  with_call(() => {
    unset = run_command("--relay 127.0.0.1:8090 bob", program: "call")
    expect unset.exit_code == 1 and unset.stderr.contains("TOKEN isn't set")
    expect run_command("TOKEN={anns_token} bob", program: "call").exit_code == 2
  })
}

test "a refusal is explained" {
  with_call(() => {
    refused = call("eve", "bob", "hi\n")
    expect refused.exit_code == 1 and refused.stderr.contains("bad token")
  })
}

test "a caller whose peer dies fails, without waiting for more input" {
  with_call(() => {
    ann = start_command(arguments("ann", "bob"), program: "call")
    bob = start_command(arguments("bob", "ann"), program: "call")
    ann.type_text("last words\n")
    wait(1s)
    ann.signal(:kill)
    expect bob.wait_for_exit(10s) == 1
    expect bob.stdout_bytes() == "last words\n"
    expect bob.stderr().contains(`"ending":"caller_left"`)
  })
}

test "a caller prints the report of a relay that stalled, and fails" {
  with_call("--pace 5ms", () => {
    callers = [("ann", "bob"), ("bob", "ann")].map(((name, peer)) => {
      line = "TOKEN={name}-0123456789abcdef --relay {main_host().address()}:8090 {peer}"
      host(name).start_command(line, program: "call")
    })

    wait(1s)
    main_host().pause(22s)
    for caller in callers {
      expect caller.wait_for_exit(30s) == 1 and caller.stderr().contains(`"ending":"relay_stalled"`)
    }
  })
}

test "a caller fails if the budget runs out, and is then refused" {
  with_call("--budget 1", () => {
    lines = "one\n{"x".repeat(100_000)}\n"
    (ann, bob) = tasks.all(() => call("ann", "bob", lines), () => call("bob", "ann", ""))
    expect bob.stdout == "one\n"
    for caller in [ann, bob] {
      expect caller.exit_code == 1 and caller.stderr.contains(`"ending":"budget_spent"`)
    }

    wait(1s)
    refused = call("bob", "ann", "")
    expect refused.exit_code == 1 and refused.stderr.contains("budget spent")
  })
}

test "a caller whose session goes quiet prints the report and fails, with its input still open" {
  with_call("{short_interval} --idle 600ms", () => {
    ann = start_command(arguments("ann", "bob"), program: "call")
    wait(1s)
    bob = start_command(arguments("bob", "ann"), program: "call")
    for caller in [ann, bob] {
      expect caller.wait_for_exit(1s) == 1
      expect caller.stderr().contains(`"ending":"idle","duration_ms":600,"pace_choices":2,`)
    }
  })
}

test "empty lines keep a caller's session open, and its peer prints them" {
  with_call("--idle 10s", () => {
    ann = start_command(arguments("ann", "bob"), program: "call")
    bob = start_command(arguments("bob", "ann"), program: "call")
    for _ in 0..6 {
      wait(5s)
      ann.type_text("\n")
    }

    expect bob.wait_for_exit(30s) == 1 and bob.stdout_bytes() == "\n".repeat(6)
    expect bob.stderr().contains(`"ending":"idle","duration_ms":50000,`)
  })
}

const three_lines = "one\n{"x".repeat(3000)}\nthree\n"

fn send_three_lines() -> (CommandResult, CommandResult) {
  tasks.all(() => call("ann", "bob", three_lines), () => call("bob", "ann", ""))
}

// Silence is left out, since a caller whose requests stall looks like one with nothing to say.
test "whatever fails, a caller prints whole messages in order, and succeeds only with them all" {
  with_call(() => {
    (_, bob) = simulate(except: [:silence], send_three_lines)
    expect three_lines.starts_with(bob.stdout) and (bob.stdout == "" or bob.stdout.ends_with("\n"))
    if bob.exit_code == 0 { expect bob.stdout == three_lines }
  })
}

test "a caller gives up on a relay that has gone silent" {
  with_call(() => {
    (ann, bob) = simulate(replay: "stalled(port_8090_reply, 1)", send_three_lines)
    expect [ann.exit_code, bob.exit_code].sorted() == [0, 1]
  })
}

// Tokens

// The pair has just one bit, so a session that's started by mistake leaves none for another.
const one_bit = "--pace 5ms --interval 200ms --budget 1 --refill 1h"

const anns_token = "ann-0123456789abcdef"

fn call_as_ann(token: Str, peer: Str) -> CommandResult {
  line = "TOKEN={shlex.quote(token)} --relay 127.0.0.1:8090 {shlex.quote(peer)}"
  run_command(line, "meet at noon\n", program: "call")
}

// Bob waits while ann acts, and has to end up with the pair's first session.
fn expect_one_exchange(act: concurrent fn() -> CommandResult) {
  (bob, ann) = tasks.all(() => call("bob", "ann", "agreed\n"), act)
  expect ann.stdout == "agreed\n" and bob.stdout == "meet at noon\n"
  expect ann.exit_code == 0 and bob.exit_code == 0
  expect ann.stderr.contains(`"pair_revealed_bits":1,`)
}

test "a token may end in a line ending" {
  ending = each("\n", "\r\n")
  with_call(one_bit, () => expect_one_exchange(() => call_as_ann(anns_token + ending, "bob")))
}

test "a token with a second line starts no session" {
  with_call(one_bit, () => expect_one_exchange(() => {
    expect call_as_ann(anns_token + "\nmore", "bob").exit_code == 1
    call_as_ann(anns_token, "bob")
  }))
}

table Gap | text: Str {
  nothing | ""
  space   | " "
  tab     | "\t"
  line    | "\n"
  crlf    | "\r\n"
  page    | "\x0c"
}

// A word with white space around it, and perhaps another after that.
data Padded { before: Gap, after: Gap, has_more: Bool }

fn Padded.around(self, word: Str, more: Str) -> Text {
  "{@before.text}{word}{@after.text}{if @has_more { more } else { "" }}"
}

test "whatever PEER and TOKEN hold, a call delivers or costs nothing" (
  peer: Padded,
  token: Padded,
) {
  set_time_limit(120s)
  with_call(one_bit, () => expect_one_exchange(() => {
    first = call_as_ann(token.around(anns_token, "more"), peer.around("bob", anns_token + "\n"))
    if not peer.has_more and not token.has_more { return first }
    expect first.exit_code == 1
    call_as_ann(anns_token, "bob")
  }))
}

// Waiting for a peer

fn numbered_lines(count: Int) -> Text { List.filled_by(count, i => "{i.zero_pad(99)}\n").join("") }

test "a caller that waits with more than a backlog loses nothing, and the wait isn't delay" {
  set_time_limit(120s)

  // With loose timing, bob would take 2 ms to print each line.
  with_call("--pace 1ms --interval 200ms", timing: :exact, () => {
    lines = numbered_lines(30_000)
    (ann, bob) = tasks.all(
      () => call("ann", "bob", lines),
      () => {
        wait(3s)
        call("bob", "ann", "")
      },
    )
    expect bob.stdout == lines and ann.exit_code == 0
    expect json.parse(ann.stderr).at("sent").at("max_delay_ms").int() < 2000
  })
}
