// Greetings, refusals, and the wait for a peer.
import net
import tasks
import server/scenarios { close, wait }
import /src/refusal { Refusal }
import ./helpers {
  Cue, ann_sends, cells_written, connect, end, finish, follow, greeting, message, outcome_of,
  read_cells, refusal_of, report_in, say, short_interval, with_relay, without_filler,
}

with scenarios

test "a caller needs a token, and has to name another caller" {
  with_relay(timing: :loose, () => {
    expect refusal_of("hello\n") == "bad greeting"
    expect refusal_of("call bob {"x".repeat(2000)}\n") == "bad greeting"
    expect refusal_of(concat(["call bob ", [255], "\n"])) == "bad greeting"
    expect refusal_of(greeting("eve", "bob")) == "bad token"
    expect refusal_of(greeting("eve", "nobody")) == "bad token"
    expect refusal_of(greeting("ann", "nobody")) == "unknown peer"
    expect refusal_of(greeting("ann", "ann")) == "unknown peer"
    expect refusal_of(greeting("ann", "bob")) == "peer absent"
  })
}

fn padded_greeting(size: Int) -> Text { "call bob ann-0123456789abcdef".pad_end(size) + "\n" }

test "a greeting may have any white space around its words, and up to 1,024 bytes" {
  line = each(copy " call\t bob   ann-0123456789abcdef \r\n", padded_greeting(1024))
  with_relay(short_interval, () => {
    expect refusal_of(padded_greeting(1025)) == "bad greeting"
    ann = net.connect("127.0.0.1", 8090)
    ann.add(concat([line, message("hi"), end]))
    heard = follow([ann, connect("bob", "ann")], [Cue { at: 0s, side: 1, bytes: end }])
    expect without_filler(heard[1]) == message("hi") + end
    expect outcome_of(heard) == (:finished, [200, 0, 1])
  })
}

test "a caller is paired only with the one that it named, and only if that one names it" {
  with_relay(timing: :loose, () => {
    say("ann", greeting("ann", "bob") + message("for bob"))
    say("bob", greeting("bob", "cy"))
    expect refusal_of(greeting("cy", "ann")) == "peer absent"
    expect finish("ann", []) == [Refusal.peer_absent.cell()]
    expect finish("bob", []) == [Refusal.peer_absent.cell()]
  })
}

test "a pair has one session at a time, and can have another afterward" {
  with_relay(timing: :loose, () => {
    for _ in 0..2 {
      say("ann", greeting("ann", "bob") + end)
      expect refusal_of(greeting("ann", "bob")) == "busy"
      say("bob", greeting("bob", "ann") + end)
      expect refusal_of(greeting("bob", "ann")) == "busy"
      for name in ["ann", "bob"] {
        expect report_in(finish(name, [])).ending is :finished
        close(name)
      }
    }
  })
}

test "callers that all arrive at once each hear from their own peer" {
  calls = [
    ("ann", "bob"),
    ("bob", "ann"),
    ("ann", "cy"),
    ("cy", "ann"),
    ("bob", "cy"),
    ("cy", "bob"),
  ]
  with_relay("--interval 2s", timing: :loose, () => {
    heard = simulate(only: [], () => tasks.map(calls, ((name, peer)) => {
      bytes = greeting(name, peer) + message("{name} to {peer}") + end
      without_filler(finish("{name}-{peer}", bytes))
    }))

    expect heard == calls.map(((name, peer)) => message("{peer} to {name}") + end)
  })
}

test "of two callers that race for one place, one gets the session and the other is refused" {
  with_relay("--interval 2s", timing: :loose, () => {
    say("bob", greeting("bob", "ann") + end)
    heard = simulate(only: [], () => tasks.map_index(2, i => {
      finish("ann-{i}", greeting("ann", "bob") + message("from {i}") + end)
    }))

    loser = heard.find([Refusal.busy.cell()]) else panic("neither was refused")
    expect without_filler(finish("bob", [])) == message("from {1 - loser}") + end
  })
}

// Waiting for a peer

test "a caller waits a minute for its peer" {
  is_late = each(false, true)
  with_relay(timing: :loose, () => {
    say("ann", greeting("ann", "bob") + end)
    wait(if is_late { 61s } else { 59s })
    say("bob", greeting("bob", "ann") + end)
    cells = finish("ann", [])
    if is_late {
      expect cells == [Refusal.peer_absent.cell()]
    } else {
      expect report_in(cells).ending is :finished
    }
  })
}

test "a caller's wait for its peer doesn't count as silence in the middle of a message" {
  with_relay(short_interval, () => {
    ann = connect("ann", "bob")
    ann.add(message("hello")[..6])
    wait(59s)
    heard = follow([ann, connect("bob", "ann")], ann_sends(59s, message("hello")[6..] + end))
    expect without_filler(heard[1]) == message("hello") + end
  })
}

test "a caller that begins too large a message while it waits still has its session" {
  with_relay(short_interval, () => {
    ann = connect("ann", "bob")
    ann.add(message("hi") + [0, 16, 0, 1])
    wait(1s)
    expect cells_written().is_empty()
    bytes = message("ok") + end
    heard = follow([ann, connect("bob", "ann")], [Cue { at: 0s, side: 1, bytes }])
    expect without_filler(heard[0]) == bytes and without_filler(heard[1]) == message("hi")
    expect outcome_of(heard) == (:message_too_large, [200, 0, 1])
    report = report_in(heard[0])
    for tally in [report.sent, report.received] {
      expect tally.messages == 1 and tally.undelivered == 0
    }
  })
}

test "a caller that gives up waiting frees its place, and its messages are forgotten" {
  with_relay(timing: :loose, () => {
    say("ann", greeting("ann", "bob") + message("stale"))
    close("ann")
    wait(10ms)
    say("ann", greeting("ann", "bob") + end)
    expect without_filler(finish("bob", greeting("bob", "ann") + end)) == end
  })
}

data LastWords { size: u16, short_by: u16, halvings: u8, pause: u8, is_half_close: Bool }

test "with anything under 1 MiB sent, a caller that gives up waiting has left" (words: LastWords) {
  set_time_limit(120s)
  each_frame = message("x".repeat(words.size))
  total = ((1 << 20) - 1 - Int(words.short_by)) >> (words.halvings % 6)
  stream = copy each_frame.repeat(total / each_frame.size + 1)[..total]
  with_relay("{short_interval} --budget 8 --refill 1h", () => {
    ann = connect("ann", "bob")
    wait(10ms * words.pause)
    expect tasks.limit_waits(1s, () => Net.write(ann, stream)) is :sent
    if words.is_half_close { Net.shutdown(ann) } else { Net.close(ann) }
    wait(1s)

    bob = connect("bob", "ann")
    bob.add(end)
    wait(1s)
    expect cells_written().is_empty()
    heard = follow([connect("ann", "bob"), bob], [Cue { at: 0s, side: 0, bytes: end }])
    expect without_filler(heard[1]) == end and outcome_of(heard) == (:finished, [200, 0, 1, 1, 7])
  })
}

test "a caller that closes its sending side before it's paired has left, even if it has finished" {
  with_relay(short_interval, () => {
    ann = connect("ann", "bob")
    ann.add(message("hi") + end)
    Net.shutdown(ann)
    expect read_cells(ann).is_empty()
    wait(1s)
    bob = connect("bob", "ann")
    bob.add(end)
    wait(1s)
    expect cells_written().is_empty()

    bytes = message("new") + end
    heard = follow([connect("ann", "bob"), bob], [Cue { at: 0s, side: 0, bytes }])
    expect without_filler(heard[1]) == bytes and outcome_of(heard) == (:finished, [200, 0, 1])
  })
}
