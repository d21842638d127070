// Pauses of the relay itself.
import tasks
import server/scenarios { checkpoint, main_host, wait }
import /src/report { Ending }
import ./helpers {
  Cue, Utterance, agreed_report, cells_written, connect_pair, drain, end, fixed_pace,
  follow_through_pause, message, outcome_of, read_both, read_cells, report_in, short_interval,
  with_relay, without_filler,
}

with scenarios

// Pauses a relay with a 1 ms pace between cells 700 and 701, until this many are overdue.
fn pause_after_cell_700(overdue: Int) {
  wait(680ms)
  while cells_written().size < 2 * 700 { wait(1ms) }
  main_host().pause(1ms * (overdue - 1))  // The loop ends just as cell 701 comes due.
}

test "a long pause of the relay ends the session, and both callers are told why" {
  overdue = each(5000, 4097)
  with_relay(fixed_pace(1ms), () => {
    since = checkpoint()
    sockets = connect_pair()
    sockets[1].add(end)
    heard = read_both(sockets, () => {
      pause_after_cell_700(overdue)
      wait(1s)
      sockets[0].add(message("hi"))
    })

    for cells in heard {
      report = report_in(cells)
      expect cells.size == 4797 and report.ending is :relay_stalled
      expect report.duration_ms == 4797 and report.revealed_bits == 3
      expect report.sent.cells == 4797 and report.received.cells == 4797
    }

    wait(5s)
    expect since.was_logged("{report_in(heard[0])}")
  })
}

test "a session goes on after a pause that leaves just 4,096 cells overdue" {
  with_relay(fixed_pace(1ms), () => {
    sockets = connect_pair()
    sockets[1].add(end)
    heard = read_both(sockets, () => {
      pause_after_cell_700(overdue: 4096)
      wait(4199ms)
      sockets[0].add(end)
    })

    for cells in heard {
      expect report_in(cells).ending is :finished and report_in(cells).duration_ms == 5000
    }
  })
}

test "a session that was ready to end keeps its ending through a pause" {
  with_relay(fixed_pace(1ms), () => {
    sockets = connect_pair()
    for socket in sockets { socket.add(message("hi") + end) }
    heard = read_both(sockets, () => pause_after_cell_700(overdue: 5000))
    for cells in heard {
      expect report_in(cells).ending is :finished and report_in(cells).duration_ms == 1000
    }
  })
}

test "a caller that wasn't reading before a pause is still dropped, and its peer is not" {
  // Bob is dropped at about cell 4,160, and the next checkpoint is at 5,000.
  (start, ending, cells) = each((700ms, Ending.relay_stalled, 4797), (2s, Ending.caller_left, 5000))
  with_relay(fixed_pace(1ms), () => {
    sockets = connect_pair()
    sockets[1].add(end)
    (ann, bob) = tasks.all(
      () => read_cells(sockets[0]),
      () => {
        wait(start)
        main_host().pause(5s)
        wait(6s)
        read_cells(sockets[1])
      },
    )
    expect report_in(ann).ending == ending and (ann.size - cells).abs() <= 3
    expect bob.all(each => each.kind is :stream)
  })
}

test "a pause that ends the session isn't taken for silence in the middle of a message" {
  start = 100ms + 1ms * each(0..5)
  with_relay(fixed_pace(5ms), () => {
    sockets = connect_pair()
    sockets[0].add(message("hello")[..6])
    heard = read_both(sockets, () => {
      wait(start)
      main_host().pause(2m)
    })

    for cells in heard { expect report_in(cells).ending is :relay_stalled }
  })
}

// A later pause comes while the cells that the last one delayed are still being written.
const pauses_in_cells: List<List<Int>> = [
  [4080],
  [4110],
  [15_000],
  [3000, 4110],
  [2500, 2500, 2500],
]

test "however the relay pauses, a caller that keeps reading gets every cell and a true report" {
  set_time_limit(120s)
  pace = each(1ms, 5ms)
  pauses = pauses_in_cells[each(0..pauses_in_cells.size)]

  // Ann sends this much before the relay pauses, and the rest while it's paused.
  (stream, split) =
    each((message("hi"), 0), (message("hi"), 5), (message("x".repeat(300_000)), 200_000))
  with_relay(fixed_pace(pace), () => {
    since = checkpoint()
    sockets = connect_pair()
    sockets[0].add(stream[..split])
    sockets[1].add(end)
    heard = read_both(sockets, () => {
      wait(101ms)
      tasks.all(
        () => for cells in pauses {
          main_host().pause(pace * cells)
          wait(pace * cells + 10ms)
        },
        () => {
          wait(1s)
          _ = tasks.idle_write_timeout(forever, () => Net.write(sockets[0], stream[split..] + end))
        },
      )
    })

    is_long = pauses.any(cells => cells > 4096)
    for cells in heard {
      report = report_in(cells)
      expect report.ending == if is_long { Ending.relay_stalled } else { :finished }
      expect report.received.cells == cells.size and report.duration_ms == (pace * cells.size).ms()
    }

    carried = without_filler(heard[1])
    expect (stream + end).starts_with(carried) and (is_long or carried == stream + end)
    wait(10s)
    expect since.was_logged("{report_in(heard[0])}")
  })
}

test "a caller that never reads is dropped, even if the relay is late for every check" {
  set_time_limit(120s)
  with_relay(fixed_pace(1ms), () => {
    sockets = connect_pair()
    sockets[1].add(end)
    (ann, _) = tasks.all(
      () => read_cells(sockets[0]),
      () => for _ in 0..65 {
        wait(40ms)
        main_host().pause(250ms)
        wait(250ms)
      },
    )

    // Bob's link holds 64 cells.
    report = report_in(ann)
    expect report.ending is :caller_left and report.duration_ms == 17_000 and ann.size == 17_000
    expect report.sent.cells == 64 + 16_384
  })
}

// Pauses in a session that has an idle time

test "a pause of the relay counts as quiet time, unless it holds up a message" {
  // Ann's message comes just before the pause, or during it and so in the first cell after it.
  (at, duration) = each((105ms, 1200), (300ms, 1800))
  with_relay("{short_interval} --idle 600ms", () => {
    heard = follow_through_pause(110ms, 1110ms, [Cue { at, side: 0, bytes: message("hi") }])
    expect agreed_report(heard).ending is :idle and report_in(heard[0]).duration_ms == duration
    expect without_filler(heard[1]) == message("hi")
    expect report_in(heard[0]).sent.messages == 1
  })
}

test "a pause of the relay doesn't end a talking session as idle" {
  with_relay("{short_interval} --idle 600ms", () => {
    cues = List.filled_by(10, i => Cue { at: 250ms + 300ms * i, side: 0, bytes: message("hello") })
    heard = follow_through_pause(1s, 2s, cues)
    expect without_filler(heard[1]) == message("hello").repeat(10)
    report = report_in(heard[0])
    expect report.ending is :idle and report.duration_ms == 3600 and report.sent.messages == 10
  })
}

test "a session is idle on time if nothing whole arrives during a pause" {
  bytes = each(List<u8>(), copy message("x".repeat(100))[..14], [1, 0, 0, 0])
  with_relay("{short_interval} --idle 600ms", () => {
    heard = follow_through_pause(100ms, 1100ms, [Cue { at: 300ms, side: 0, bytes }])
    expect outcome_of(heard) == (:idle, [600, 2, 4])
  })
}

test "a message that arrives during a long pause leaves the session stalled, and not idle" {
  (bytes, ending) = each((message("hello"), Ending.relay_stalled), (List<u8>(), Ending.idle))
  with_relay("--pace 1ms --interval 200ms --idle 1s", () => {
    heard = follow_through_pause(100ms, 5s, [Cue { at: 500ms, side: 0, bytes }])
    report = agreed_report(heard)
    expect report.ending == ending and (report.duration_ms == 1000) == (ending is :idle)
  })
}

// The pause ends around the checkpoint at 600 ms, where the idle time runs out, or long after it.
data Pause { start: u16, end: u8, is_long: Bool }

test "whenever the relay pauses, every whole frame that reaches it meanwhile is carried" (
  pause: Pause,
  said: [Utterance; 2],
) {
  set_time_limit(120s)
  from = 590ms - 1ms * (pause.start % 580)
  to = if pause.is_long { 610ms + 10ms * pause.end } else { 596ms + 500us * (pause.end % 20) }
  cues = List.filled_by(2, side => Cue { at: from + 1ms, side, bytes: said[side].bytes() })
  with_relay("{short_interval} --idle 600ms", () => {
    heard = follow_through_pause(from, to, cues)
    is_whole = said.map(each => each is :finishing | :whole(_) | :long)
    for side in 0..2 {
      if is_whole[side] and said[1 - side] is not :too_large {
        expect without_filler(heard[1 - side]) == said[side].bytes()
      }
    }

    if not is_whole.has(true) and not said.has(:too_large) {
      expect outcome_of(heard) == (:idle, [600, 2, 4])
    }
  })
}

test "a frame that comes in a pause is carried even if its sender is behind on its cells" {
  // A link is full after 64 cells, at 1.28 s, and the idle time runs out at 2 s.
  (is_paused, bob_is_behind) = (each(true, false), each(false, true))
  with_relay("{short_interval} --idle 2s", () => {
    sockets = connect_pair()
    (_, bob, _) = tasks.all(
      () => {
        wait(3500ms)
        read_cells(sockets[0])
      },
      () => {
        if bob_is_behind { wait(3500ms) }
        read_cells(sockets[1])
      },
      () => {
        wait(1550ms)
        if is_paused { main_host().pause(1s) }
        wait(100ms)
        sockets[0].add(message("hi"))
      },
    )
    expect without_filler(bob) == if is_paused { message("hi") } else { [] }
    expect report_in(bob).ending is :idle
    expect report_in(bob).duration_ms == if is_paused { 4600 } else { 2000 }
  })
}

test "a frame that comes in a pause is carried even if its sender hangs up in that pause" {
  with_relay("{short_interval} --idle 600ms", () => {
    sockets = connect_pair()
    [_, bob] = read_both(sockets, () => {
      wait(110ms)
      main_host().pause(1s)
      wait(100ms)
      sockets[0].add(message("bye"))
      Net.close(sockets[0])
    })

    expect without_filler(bob) == message("bye") and report_in(bob).ending is :caller_left
  })
}

test "a frame that comes in a pause is carried even if its sender was being held back" {
  set_time_limit(120s)
  with_relay("--pace 1ms --interval 200ms --idle 600ms", () => {
    sockets = connect_pair()
    stream = message("x".repeat(1_000_000)).repeat(2)
    (_, bob) = tasks.all(
      () => {
        tasks.cancel_when(() => sockets[0].add(stream), () => drain(sockets[0]))
        wait(20ms)
        main_host().pause(3s)
        sockets[0].add(message("last"))

        // She's slow to take the overdue cells, and the next checkpoint doesn't wait for her.
        wait(3500ms)
        drain(sockets[0])
      },
      () => read_cells(sockets[1]),
    )
    expect without_filler(bob)[stream.size..] == message("last")
  })
}
