// Sessions that go quiet. Those in which the relay is paused are in pauses.tests.
import tasks
import server/scenarios { checkpoint, wait }
import /share/cell { Cell }
import /src/report { Ending }
import ./helpers {
  Cue, agreed_report, connect, connect_pair, end, follow, message, outcome_of, read_both,
  read_cells, report_in, short_interval, with_relay, without_filler,
}

with scenarios

test "a session in which nothing is said ends as idle, and the pair can have another" {
  with_relay("{short_interval} --idle 600ms", () => {
    for _ in 0..2 {
      since = checkpoint()
      ann = connect("ann", "bob")
      wait(1s)
      heard = follow([ann, connect("bob", "ann")], [])
      expect outcome_of(heard) == (:idle, [600, 2, 4])
      for cells in heard {
        expect cells[..cells.size - 1] == List.filled(29, Cell { kind: :stream, payload: [] })
      }

      expect since.was_logged("ending=idle") and since.was_logged("{report_in(heard[0])}")
    }
  })
}

test "a message from either caller restarts the quiet time, even an empty one" {
  with_relay("{short_interval} --idle 600ms", () => {
    heard = follow(connect_pair(), [
      Cue { at: 390ms, side: 0, bytes: message("hi") },
      Cue { at: 790ms, side: 1, bytes: message("ok") },
      Cue { at: 1190ms, side: 0, bytes: message("") },
    ])
    expect outcome_of(heard) == (:idle, [1800, 8, 12])
    expect without_filler(heard[0]) == message("ok")
    expect without_filler(heard[1]) == message("hi") + message("")
  })
}

test "a session isn't quiet until a long message has all been carried" {
  with_relay("{short_interval} --allowance 0 --idle 200ms", () => {
    bytes = message("x".repeat(30_000))
    heard = follow(connect_pair(), [Cue { at: 0s, side: 0, bytes }])
    expect outcome_of(heard) == (:idle, [800, 0, 3]) and without_filler(heard[1]) == bytes
    expect report_in(heard[0]).sent.messages == 1 and report_in(heard[0]).sent.undelivered == 0
  })
}

test "finishing restarts the quiet time, and part of a message doesn't" {
  with_relay("{short_interval} --idle 600ms", () => {
    heard = follow(connect_pair(), [
      Cue { at: 190ms, side: 1, bytes: end },
      Cue { at: 500ms, side: 0, bytes: message("x".repeat(100))[..14] },
    ])
    expect outcome_of(heard) == (:idle, [800, 3, 6])
    expect report_in(heard[0]).sent.messages == 0 and report_in(heard[0]).sent.undelivered == 0
  })
}

test "callers that both finish aren't idle, and with no --idle they may take their time" {
  (options, at, duration) = each(
    ("--idle 1ms", 190ms, 400),
    ("--idle 200ms", 190ms, 400),
    ("--idle 24h", 2900ms, 3000),
    ("", 2900ms, 3000),
  )
  with_relay("{short_interval} {options}", () => {
    heard = follow(connect_pair(), List.filled_by(2, side => Cue { at, side, bytes: end }))
    report = agreed_report(heard)
    expect report.ending is :finished and report.duration_ms == duration
  })
}

test "a caller that hangs up on a quiet session has left" {
  with_relay("{short_interval} --idle 600ms", () => {
    sockets = connect_pair()
    [ann, _] = read_both(sockets, () => {
      wait(500ms)
      Net.close(sockets[1])
    })

    expect report_in(ann).ending is :caller_left and report_in(ann).duration_ms == 600
  })
}

test "a session that is idle needs no bit to end, and one that isn't yet needs one to go on" {
  (idle, ending) = each((600ms, Ending.idle), (800ms, Ending.budget_spent))
  with_relay("{short_interval} --budget 2 --refill 1h --idle {idle}", () => {
    expect outcome_of(follow(connect_pair(), [])) == (ending, [600, 0, 2, 2, 0])
  })
}

test "between checkpoints, the time of the last message doesn't show in when a session ends" {
  at = each(105ms, 150ms, 210ms, 290ms)
  with_relay("{short_interval} --idle 500ms", () => {
    heard = follow(connect_pair(), [Cue { at, side: 0, bytes: message("hi") }])
    expect outcome_of(heard) == (:idle, [800, 3, 6])
  })
}

test "an empty message now and then keeps a quiet session open" {
  with_relay("{short_interval} --idle 600ms", () => {
    cues = List.filled_by(20, i => Cue { at: 300ms * (i + 1), side: 0, bytes: message("") })
    heard = follow(connect_pair(), [Cue { at: 0s, side: 1, bytes: end }] + cues)
    expect outcome_of(heard) == (:idle, [6800, 8, 14])
    expect without_filler(heard[1]) == message("").repeat(20)
  })
}

test "a caller that's behind keeps a session open only while a message waits for it" {
  // Bob's link is full after 64 cells, at 1.28 s, and he reads nothing until 5.1 s.
  (bytes, duration) = each((message("vital"), 5200), (List<u8>(), 2000))
  with_relay("{short_interval} --idle 2s", () => {
    sockets = connect_pair()
    (ann, bob) = tasks.all(
      () => read_cells(sockets[0]),
      () => {
        wait(1900ms)
        sockets[0].add(bytes)
        wait(3200ms)
        read_cells(sockets[1])
      },
    )
    expect agreed_report([ann, bob]).ending is :idle and report_in(ann).duration_ms == duration
    expect without_filler(bob) == bytes and report_in(ann).sent.undelivered == 0
  })
}
