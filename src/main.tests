// These tests run the real main on a simulated network and clock.
import net
import tasks
import server/scenarios { checkpoint, close, run_command, send_sigterm, wait }
import /share/cell { Cell }
import ./refusal { Refusal }
import ./report { Ending }
import ./scenes/helpers {
  Cue, Utterance, agreed_report, ann_sends, connect, connect_pair, drain, end, finish, follow,
  follow_through_pause, greeting, logged_outcome, message, outcome_of, read_both, read_cells,
  refusal_of, report_in, say, short_interval, tokens, two_choices, watch_bob, with_relay,
  without_filler,
}

with scenarios

test "terms that make no sense are refused at the start" {
  flags = each(
    "--pace 0ms",
    "--pace 2m --interval 1h",
    "--interval 1999ms",
    "--allowance -1",
    "--budget 0",
    "--budget 1000001",
    "--budget 5 --refill 0s",
    "--budget 5 --refill 999us",
    "--budget 5 --refill 25h",
    "--refill 1m",
    "--idle 0s",
    "--idle 999us",
    "--idle 25h",
    List.filled_by(9, i => "--pace {i + 1}ms").join(" "),
  )
  scenarios.run(main, autostart: false, () => {
    expect run_command("{tokens} --listen 127.0.0.1:8090 {flags}").exit_code == 2
  })
}

test "by default, the paces are 200, 50, 20 and 5 ms, and there are eight choices" {
  // Fifty cells leave before the first checkpoint, and what's left picks the pace.
  (size, cells) = each((60_000, 50), (150_000, 200), (400_000, 500), (600_000, 2000))
  with_relay(timing: :loose, () => {
    from_ann = greeting("ann", "bob") + message("x".repeat(size)) + end
    (_, bob) = tasks.all(() => finish("ann", from_ann), () => watch_bob(end))
    report = report_in(bob.cells)
    expect bob.cells.size == 50 + cells and report.duration_ms == 20_000
    expect report.pace_choices == 1 and report.allowance == 8 and report.revealed_bits == 2 + 2
  })
}

test "a shutdown puts the report in the next cell, and turns away a caller that's waiting" {
  with_relay(two_choices, () => {
    since = checkpoint()
    say("cy", greeting("cy", "ann"))
    say("ann", greeting("ann", "bob") + message("hi") + message("x".repeat(9000)))
    (bob, _) = tasks.all(
      () => watch_bob([]),
      () => {
        wait(450ms)
        send_sigterm()
      },
    )

    expect bob.has_gaps(List.filled(4, 100ms))
    report = report_in(bob.cells)
    expect report.ending is :shutdown
    expect report.received.messages == 1 and report.received.undelivered == 1
    expect report_in(finish("ann", [])).sent == report.received
    expect finish("cy", []) == [Refusal.try_later.cell()]
    expect since.exit_codes() == [0] and since.was_logged("ending=shutdown")
  })
}

test "a shutdown waits for the next cell, however slow the pace" {
  with_relay("--pace 1m --interval 10m", () => {
    say("ann", greeting("ann", "bob"))
    (bob, _) = tasks.all(
      () => watch_bob([]),
      () => {
        wait(95s)  // The scene kills a program that's still running 30 seconds after this.
        send_sigterm()
      },
    )
    expect bob.has_gaps([1m]) and report_in(bob.cells).ending is :shutdown
  })
}

test "a pair's sessions share one balance until it's spent, and another pair has its own" {
  with_relay("{short_interval} --budget 20 --refill 1h", () => {
    since = checkpoint()
    for i, figures in [[1000, 4, 7, 7, 13], [1000, 4, 7, 14, 6], [1000, 2, 5, 19, 1]] {
      (name, peer) = if i == 1 { ("bob", "ann") } else { ("ann", "bob") }
      first = connect(name, peer)
      wait(10ms)
      second = connect(peer, name)
      heard = follow(if i == 1 { [second, first] } else { [first, second] }, ann_sends(900ms, end))
      expect outcome_of(heard) == (:finished, figures) and since.was_logged("{report_in(heard[0])}")
    }

    (last, refusal) = tasks.all(
      () => follow(connect_pair(), ann_sends(0s, message("x".repeat(20_000)) + end)),
      () => {
        wait(50ms)
        refusal_of(greeting("ann", "bob"))
      },
    )
    expect refusal == "busy" and outcome_of(last) == (:budget_spent, [200, 0, 1, 20, 0])
    for cells in last {
      expect cells.size == 10 and cells.count(each => each.kind is :stream) == 9
    }

    expect report_in(last[0]).sent.undelivered == 1 and since.was_logged("{report_in(last[0])}")

    for (name, peer) in [("ann", "bob"), ("bob", "ann")] {
      asked = Clock.now()
      expect read_cells(connect(name, peer)) == [Cell { kind: :refusal, payload: "budget spent" }]
      expect Clock.now() - asked < 10ms
    }

    expect refusal_of("call bob ann-wrong\n") == "bad token"
    expect outcome_of(follow(connect_pair("cy"), ann_sends(900ms, end)))
      == (:finished, [1000, 4, 7, 7, 13])
  })
}

test "waiting costs nothing, and one bit is enough for a short session" {
  with_relay("{short_interval} --budget 1 --refill 1h", () => {
    say("ann", greeting("ann", "bob"))
    wait(1s)
    close("ann")
    wait(10ms)
    heard = follow(connect_pair(), ann_sends(0s, message("hi") + end))
    expect without_filler(heard[1]) == message("hi") + end
    expect outcome_of(heard) == (:finished, [200, 0, 1, 1, 0])
  })
}

test "bits come back during a session, and a checkpoint goes by when its cell was due" {
  with_relay("{short_interval} --budget 4 --refill 1s", () => {
    stream = message("x".repeat(30_000)) + end
    heard = follow(connect_pair(), ann_sends(3910ms, stream))
    expect outcome_of(heard) == (:finished, [4200, 2, 7, 7, 1])
    expect heard[1].size == 240 and report_in(heard[1]).received.cells == 240

    wait(10s)
    again = follow_through_pause(500ms, 1500ms, ann_sends(3910ms, stream))
    expect outcome_of(again) == (:finished, [4200, 2, 7, 14, 1])
    expect again[1].size == 240 and report_in(again[1]).received.cells == 240
  })
}

test "with four paces, a choice costs two bits" {
  (bytes, ending, duration) =
    each((end, Ending.finished, 2000), (List<u8>(), Ending.budget_spent, 3000))
  with_relay("{short_interval} --pace 10ms --pace 15ms --budget 6 --refill 1h", () => {
    expect outcome_of(follow(connect_pair(), ann_sends(1900ms, bytes)))
      == (ending, [duration, 1, 6, 6, 0])
  })
}

test "a large budget doesn't stretch the allowance" {
  with_relay("{short_interval} --allowance 2 --budget 100 --refill 1h", () => {
    heard = follow(connect_pair(), ann_sends(910ms, message("x".repeat(30_000)) + end))
    expect outcome_of(heard) == (:finished, [1600, 2, 6, 6, 94]) and heard[1].size == 1600 / 20
  })
}

test "a session that both callers abandon is paid for" {
  with_relay("{short_interval} --budget 20 --refill 1h", () => {
    since = checkpoint()
    sockets = connect_pair()
    wait(500ms)
    for socket in sockets { Net.close(socket) }
    wait(100ms)
    expect since.log_lines().any(line => {
      line.contains("ending=caller_left")
        and line.contains(" revealed_bits=4 pair_revealed_bits=4 budget_left=16 ")
    })

    expect outcome_of(follow(connect_pair(), ann_sends(900ms, end)))
      == (:finished, [1000, 4, 7, 11, 9])
  })
}

test "by default a bit comes back each minute, and being refused doesn't put it off" {
  with_relay("{short_interval} --budget 1", () => {
    expect outcome_of(follow(connect_pair(), ann_sends(0s, end))) == (:finished, [200, 0, 1, 1, 0])
    wait(59s)
    expect read_cells(connect("ann", "bob")) == [Refusal.budget_spent.cell()]
    wait(1s)
    expect outcome_of(follow(connect_pair(), ann_sends(0s, end))) == (:finished, [200, 0, 1, 2, 0])
  })
}

test "of the callers that race for a pair's last bit, only two get a session" {
  with_relay("{short_interval} --budget 1 --refill 24h", () => {
    heard = simulate(only: [], () => tasks.map_index(6, i => {
      (name, peer) = if i % 2 == 0 { ("ann", "bob") } else { ("bob", "ann") }
      wait(200ms * (i / 4))
      finish("caller-{i}", greeting(name, peer) + end)
    }))

    served = heard.filter(
      cells => cells != [Refusal.busy.cell()] and cells != [Refusal.budget_spent.cell()]
    )
    expect served.size == 2 and served.all(cells => report_in(cells).pair_revealed_bits == 1)
  })
}

test "a session in which nothing is said ends as idle, and the pair can have another" {
  with_relay("{short_interval} --idle 600ms", () => {
    for _ in 0..2 {
      since = checkpoint()
      ann = connect("ann", "bob")
      wait(1s)
      heard = follow([ann, connect("bob", "ann")], [])
      expect outcome_of(heard) == (:idle, [600, 2, 4])
      for cells in heard {
        expect cells[..cells.size - 1] == List.filled(29, Cell { kind: :stream, payload: [] })
      }

      expect since.was_logged("ending=idle") and since.was_logged("{report_in(heard[0])}")
    }
  })
}

test "a message from either caller restarts the quiet time, even an empty one" {
  with_relay("{short_interval} --idle 600ms", () => {
    heard = follow(connect_pair(), [
      Cue { at: 390ms, side: 0, bytes: message("hi") },
      Cue { at: 790ms, side: 1, bytes: message("ok") },
      Cue { at: 1190ms, side: 0, bytes: message("") },
    ])
    expect outcome_of(heard) == (:idle, [1800, 8, 12])
    expect without_filler(heard[0]) == message("ok")
    expect without_filler(heard[1]) == message("hi") + message("")
  })
}

test "a session isn't quiet until a long message has all been carried" {
  with_relay("{short_interval} --allowance 0 --idle 200ms", () => {
    bytes = message("x".repeat(30_000))
    heard = follow(connect_pair(), [Cue { at: 0s, side: 0, bytes }])
    expect outcome_of(heard) == (:idle, [800, 0, 3]) and without_filler(heard[1]) == bytes
    expect report_in(heard[0]).sent.messages == 1 and report_in(heard[0]).sent.undelivered == 0
  })
}

test "finishing restarts the quiet time, and part of a message doesn't" {
  with_relay("{short_interval} --idle 600ms", () => {
    heard = follow(connect_pair(), [
      Cue { at: 190ms, side: 1, bytes: end },
      Cue { at: 500ms, side: 0, bytes: message("x".repeat(100))[..14] },
    ])
    expect outcome_of(heard) == (:idle, [800, 3, 6])
    expect report_in(heard[0]).sent.messages == 0 and report_in(heard[0]).sent.undelivered == 0
  })
}

test "callers that both finish aren't idle, and with no --idle they may take their time" {
  (options, at, duration) = each(
    ("--idle 1ms", 190ms, 400),
    ("--idle 200ms", 190ms, 400),
    ("--idle 24h", 2900ms, 3000),
    ("", 2900ms, 3000),
  )
  with_relay("{short_interval} {options}", () => {
    heard = follow(connect_pair(), List.filled_by(2, side => Cue { at, side, bytes: end }))
    report = agreed_report(heard)
    expect report.ending is :finished and report.duration_ms == duration
  })
}

test "a caller that hangs up on a quiet session has left" {
  with_relay("{short_interval} --idle 600ms", () => {
    sockets = connect_pair()
    [ann, _] = read_both(sockets, () => {
      wait(500ms)
      Net.close(sockets[1])
    })

    expect report_in(ann).ending is :caller_left and report_in(ann).duration_ms == 600
  })
}

test "a session that is idle needs no bit to end, and one that isn't yet needs one to go on" {
  (idle, ending) = each((600ms, Ending.idle), (800ms, Ending.budget_spent))
  with_relay("{short_interval} --budget 2 --refill 1h --idle {idle}", () => {
    expect outcome_of(follow(connect_pair(), [])) == (ending, [600, 0, 2, 2, 0])
  })
}

test "between checkpoints, the time of the last message doesn't show in when a session ends" {
  at = each(105ms, 150ms, 210ms, 290ms)
  with_relay("{short_interval} --idle 500ms", () => {
    heard = follow(connect_pair(), [Cue { at, side: 0, bytes: message("hi") }])
    expect outcome_of(heard) == (:idle, [800, 3, 6])
  })
}

test "an empty message now and then keeps a quiet session open" {
  with_relay("{short_interval} --idle 600ms", () => {
    cues = List.filled_by(20, i => Cue { at: 300ms * (i + 1), side: 0, bytes: message("") })
    heard = follow(connect_pair(), [Cue { at: 0s, side: 1, bytes: end }] + cues)
    expect outcome_of(heard) == (:idle, [6800, 8, 14])
    expect without_filler(heard[1]) == message("").repeat(20)
  })
}

test "a caller that's behind keeps a session open only while a message waits for it" {
  // Bob's link is full after 64 cells, at 1.28 s, and he reads nothing until 5.1 s.
  (bytes, duration) = each((message("vital"), 5200), (List<u8>(), 2000))
  with_relay("{short_interval} --idle 2s", () => {
    sockets = connect_pair()
    (ann, bob) = tasks.all(
      () => read_cells(sockets[0]),
      () => {
        wait(1900ms)
        sockets[0].add(bytes)
        wait(3200ms)
        read_cells(sockets[1])
      },
    )
    expect agreed_report([ann, bob]).ending is :idle and report_in(ann).duration_ms == duration
    expect without_filler(bob) == bytes and report_in(ann).sent.undelivered == 0
  })
}

test "a shutdown ends a session in which neither caller is reading" {
  (options, reads_again) = each(("", false), ("--interval 200ms --idle 4s", true))
  with_relay("--pace 5ms {options}", () => {
    since = checkpoint()
    sockets = connect_pair()
    wait(3s)
    _ = tasks.all(
      () => send_sigterm(),
      () => if reads_again {
        wait(2s)
        for cells in read_both(sockets, () => {}) {
          expect report_in(cells).ending is :shutdown
          expect (report_in(cells).duration_ms - 3000).abs() <= 150
        }
      },
    )
    (ending, duration) = logged_outcome(since.log_lines())
    expect ending == "shutdown" and (duration - 3000).abs() <= 150
  })
}

type Reaction = stays | hangs_up | sends(Utterance)

// A caller that isn't reading has a full link by the time of the signal.
data Bystander { is_reading: Bool, reaction: Reaction, delay: u8 }

fn Bystander.act(self, socket: net.Conn, signal_at: Duration) {
  _ = tasks.all(
    () => if @is_reading { drain(socket) },
    () => {
      wait(signal_at + 1ms * (1 + @delay % 120))
      match @reaction {
        :stays => {}
        :hangs_up => Net.close(socket)
        :sends(said) => { _ = Net.write(socket, said.bytes()) }
      }
    },
  )
}

test "whatever the callers do, a session's next cell after a shutdown is its report" (
  callers: [Bystander; 2],
  early: u8,
) {
  set_time_limit(120s)
  signal_at = 1995ms - 1ms * early  // The session would be idle at 2 s.
  with_relay("{short_interval} --idle 2s", () => {
    since = checkpoint()
    sockets = connect_pair()
    _ = tasks.all(
      () => tasks.each_index(2, side => callers[side].act(sockets[side], signal_at)),
      () => {
        wait(signal_at)
        send_sigterm()
      },
    )

    // With nobody reading, cells are cut only at each check.
    (ending, duration) = logged_outcome(since.log_lines())
    expect ending == "shutdown" and -100 <= duration - signal_at.ms() <= 20
  })
}

test "a pace that's repeated doesn't count toward the menu's eight" {
  paces = [1, 2, 3, 4, 5, 6, 7, 20, 20].map(ms => "--pace {ms}ms").join(" ")
  with_relay("--interval 200ms {paces}", () => {
    expect outcome_of(follow(connect_pair(), ann_sends(300ms, end))) == (:finished, [400, 1, 5])
  })
}
