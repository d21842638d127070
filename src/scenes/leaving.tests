// Callers that hang up, fall silent or stop reading.
import tasks
import server/scenarios { checkpoint, close, send_sigterm, wait }
import /src/report { Ending }
import ./helpers {
  cells_written, connect, connect_pair, drain, end, finish, fixed_pace, greeting, logged_outcome,
  message, read_both, read_cells, report_in, say, short_interval, two_choices, watch_bob,
  with_relay, without_filler,
}

with scenarios

test "a caller may close its sending side once it has finished, but not before" {
  has_finished = each(false, true)
  with_relay(two_choices, () => {
    stream = message("hi") + if has_finished { end } else { [] }
    (bob, ann) = tasks.all(
      () => watch_bob(end),
      () => {
        socket = connect("ann", "bob")
        wait(250ms)
        socket.add(stream)
        Net.shutdown(socket)
        read_cells(socket)
      },
    )

    // A caller that's dropped gets no goodbye, which would be off the schedule.
    expect ann.size == if has_finished { 10 } else { 2 }
    expect bob.has_gaps(List.filled(9, 100ms)) and without_filler(bob.cells) == stream
    expect report_in(bob.cells).ending == if has_finished { Ending.finished } else { :caller_left }
  })
}

test "a session that both callers abandon is still reported, and frees the pair" {
  with_relay(two_choices, () => {
    since = checkpoint()
    say("ann", greeting("ann", "bob"))
    say("bob", greeting("bob", "ann"))
    for name in ["ann", "bob"] { close(name) }
    wait(200ms)
    expect since.log_lines().count(line => line.contains("ending=caller_left")) == 1
    say("ann", greeting("ann", "bob") + end)
    expect report_in(watch_bob(end).cells).ending is :finished
  })
}

test "when both callers are at fault, the ending is that of the one whose name sorts first" {
  (sender, ending) = each((0, Ending.message_too_large), (1, Ending.caller_left))
  with_relay(short_interval, () => {
    since = checkpoint()
    sockets = connect_pair()
    sockets[sender].add([0, 16, 0, 1])
    heard = read_both(sockets, () => {
      wait(50ms)
      Net.close(sockets[1 - sender])
    })

    report = report_in(heard[sender])
    expect report.ending == ending and report.duration_ms == 200
    wait(5s)
    expect logged_outcome(since.log_lines()) == (ending.name, 200)
  })
}

test "a caller may be silent for long, but not in the middle of a message" {
  is_midway = each(false, true)
  with_relay(timing: :loose, () => {
    (_, bob) = tasks.all(
      () => {
        socket = connect("ann", "bob", message("hello")[..if is_midway { 6 } else { 9 }])
        tasks.all(
          () => drain(socket),
          () => {
            wait(3m)
            _ = Net.write(socket, end)
          },
        )
      },
      () => watch_bob(end),
    )
    report = report_in(bob.cells)
    if is_midway {
      expect without_filler(bob.cells) == "" and report.ending is :caller_left
      expect report.duration_ms <= 70_000
    } else {
      expect without_filler(bob.cells) == message("hello") + end and report.ending is :finished
    }
  })
}

// Callers that stop reading

test "a caller that pauses gets its cells in order, and is dropped only if it's 4,096 behind" {
  set_time_limit(120s)
  (pause, is_dropped) = each((4s, false), (5s, true))
  with_relay("--pace 1ms --interval 6s", timing: :loose, () => {
    stream = message(List.filled_by(200_000, i => u8(i % 251))) + end
    (ann, bob) = tasks.all(
      () => finish("ann", greeting("ann", "bob") + stream),
      () => {
        socket = connect("bob", "ann", end)
        wait(pause)
        read_cells(socket)
      },
    )
    expect without_filler(bob) == stream and ann.size == 6000
    expect bob.size == report_in(ann).sent.cells
    expect bob.any(each => each.kind is :report) == not is_dropped
    expect report_in(ann).ending == if is_dropped { Ending.caller_left } else { :finished }
  })
}

test "a caller that stops reading doesn't disturb its peer's cells, and is dropped in the end" {
  with_relay(two_choices, () => {
    say("ann", greeting("ann", "bob"))
    bob = watch_bob(end)
    expect bob.has_gaps(List.filled(bob.cells.size - 1, 100ms))
    report = report_in(bob.cells)
    expect report.ending is :caller_left
    expect report.duration_ms > 60_000 and report.duration_ms % 1000 == 0
  })
}

test "a message that was never written to a stalled caller is reported as undelivered" {
  with_relay(two_choices, () => {
    say("ann", greeting("ann", "bob") + end)
    socket = connect("bob", "ann")
    (bob, _) = tasks.all(
      () => read_cells(socket),
      () => {
        wait(10s)  // By now ann's link is full.
        socket.add(message("vital") + end)
      },
    )
    report = report_in(bob)
    expect report.ending is :caller_left
    expect report.sent.messages == 0 and report.sent.undelivered == 1
  })
}

type StallEnd = reads_again | reads_a_little | times_out | shutdown

test "however a caller's stall ends, the messages reported are the ones that were written to it" {
  set_time_limit(120s)
  stall_end = each(StallEnd.all)
  start = each(1s, 6s, 6350ms, 8s)  // Ann's link is full after 64 cells, at 6.4 s.
  size = each(0, 1017, 1500)
  stream = message("x".repeat(size)).repeat(6) + end
  with_relay(two_choices, () => {
    since = checkpoint()
    ann = connect("ann", "bob", end)
    bob = connect("bob", "ann")
    (_, told) = tasks.all(
      () => {
        wait(start)
        bob.add(stream)
        wait(12s - start)
        var bytes = List<u8>()
        if stall_end is :reads_a_little { _ = Net.read(ann, edit bytes, 3 * 1024) }
        if stall_end is :shutdown { send_sigterm() }
        if stall_end is not :reads_again { wait(3m) }
        drain(ann)
      },
      () => report_in(read_cells(bob)),
    )

    written = copy without_filler(cells_written())[end.size..]  // Ann's end went first.
    count = min(written.size / (4 + size), 6)
    expect stream.starts_with(written) and (told.ending is :finished) == (written == stream)
    expect told.sent.messages == count and told.sent.undelivered == 6 - count
    expect told.sent.message_bytes == count * size
    expect since.was_logged("received(cells={told.sent.cells} messages={count} ")
  })
}

test "callers that both stop reading can't pass for a stall of the relay" {
  // Their links hold 64 cells, and the relay is writing one more.
  (silence, is_dropped) = each((4150ms, false), (4170ms, true), (10s, true))
  with_relay(fixed_pace(1ms), () => {
    since = checkpoint()
    sockets = connect_pair()
    sockets[1].add(end)
    wait(silence)
    heard = read_both(sockets, () => { _ = Net.write(sockets[0], end) })
    for cells in heard {
      expect cells.any(each => each.kind is :report) == not is_dropped
    }

    wait(5s)
    expect since.was_logged(if is_dropped { "ending=caller_left" } else { "ending=finished" })
  })
}
