// What is carried, and what the report says of it.
import tasks
import server/scenarios { checkpoint, main_host, send_sigterm, wait }
import /src/report { Ending }
import ./helpers {
  Cue, connect, connect_pair, drain, end, finish, fixed_pace, follow, greeting, message, outcome_of,
  read_both, read_cells, report_in, say, short_interval, simulated_jitter, two_choices, watch_bob,
  with_relay, without_filler,
}

with scenarios

test "paired callers get each other's messages, and then a report" {
  with_relay(timing: :loose, () => {
    since = checkpoint()
    from_ann = message("hello") + message("") + message("x".repeat(3000)) + end
    from_bob = message([0, 0, 255]) + end
    (ann, bob) = tasks.all(
      () => finish("ann", greeting("ann", "bob") + from_ann),
      () => finish("bob", greeting("bob", "ann") + from_bob),
    )
    expect without_filler(ann) == from_bob and without_filler(bob) == from_ann
    expect ann.size == 50 and bob.size == 50

    report = report_in(bob)
    expect report.ending is :finished and report.duration_ms == 10_000 and report.pace_choices == 0
    expect report.received.messages == 3 and report.received.wasted_bytes == 50 * 1024 - 3005
    expect report.sent == report_in(ann).received
    for name in ["pair_revealed_bits", "budget_left"] {
      expect not bob[49].payload.contains(name) and not since.was_logged(name)
    }

    wait(5s)
    expect since.was_logged("report for ann, with bob: ending=finished duration_ms=10000")
    expect since.was_logged("sent(cells=50 messages=3 message_bytes=3005 wasted_bytes=48195")
    for secret in ["hello", "0123456789abcdef"] { expect not since.was_logged(secret) }
  })
}

test "messages that cross the limits of a step of input all arrive, in order" {
  sizes = [1, 65_536, 65_537] + List.filled(1025, 0) + [1]
  stream = sizes.flat_map(size => message("x".repeat(size))) + end
  with_relay(short_interval, () => {
    ann = connect("ann", "bob")
    ann.add(stream)
    heard = follow([ann, connect("bob", "ann")], [Cue { at: 0s, side: 1, bytes: end }])
    expect without_filler(heard[1]) == stream and outcome_of(heard) == (:finished, [1000, 4, 7])
    tally = report_in(heard[1]).received
    expect tally.cells == 140 and tally.messages == 1029 and tally.message_bytes == 131_075
  })
}

test "a steady sender fills every cell, at any pace and with messages of any size" {
  set_time_limit(120s)
  (pace, size) = (each(1ms, 3ms, 5ms), each(0, 100, 5000))
  with_relay(fixed_pace(pace), () => {
    sockets = connect_pair()
    sockets[1].add(end)
    stream = message("x".repeat(size)).repeat(150_000 / (4 + size)) + end
    [_, bob] = read_both(sockets, () => { _ = Net.write(sockets[0], stream) })
    sizes = bob.filter(each => each.kind is :stream).map(each => each.payload.size)
    first = sizes.find_where(used => used > 0) else panic("nothing was carried")
    expect first <= 2 and sizes[first..][..stream.size / 1021].all(used => used == 1021)
    expect without_filler(bob) == stream
  })
}

test "the reported delay is the one that the callers saw" {
  with_relay(two_choices, () => {
    (bob, sent) = tasks.all(
      () => watch_bob(end),
      () => {
        socket = connect("ann", "bob")
        var times = List<Moment>()
        for _ in 0..3 {
          wait(230ms)
          times.push(Clock.now())
          socket.add(message("hi"))
        }

        socket.add(end)
        drain(socket)
        times
      },
    )

    // They're sent 70, 40 and 10 ms before a cell, and the network is slow in both directions.
    delays = List.filled_by(3, i => bob.times[[2, 4, 6][i]] - sent[i])
    for i in [2, 4, 6] { expect bob.cells[i].payload.starts_with(message("hi")) }
    tally = report_in(bob.cells).received
    expect (delays[0] - tally.max_delay_ms * 1ms).abs() <= 2 * simulated_jitter
    expect (delays[0] + delays[1] + delays[2] - tally.total_delay_ms * 1ms).abs()
      <= 6 * simulated_jitter
  })
}

test "nothing is carried after a caller has finished, or has begun too large a message" {
  too_large: List<u8> = [0, 16, 0, 1]
  (last, ending) = each((end, Ending.finished), (too_large, Ending.message_too_large))
  with_relay(two_choices, () => {
    say("ann", greeting("ann", "bob") + message("hi") + last + message("no") + too_large)
    (bob, ann) = tasks.all(
      () => watch_bob(end),
      () => {
        wait(300ms)
        finish("ann", message("nor this"))
      },
    )
    expect without_filler(bob.cells) == message("hi") + if ending is :finished { end } else { [] }
    report = report_in(bob.cells)
    expect report.ending == ending and report_in(ann).ending == ending
    expect report.received.messages == 1 and report.received.undelivered == 0
  })
}

// Full backlogs

test "a sender that fills its backlog loses nothing" {
  set_time_limit(120s)
  with_relay(two_choices, () => {
    stream = concat([message("a".repeat(1 << 20)), message("b".repeat(300_000)), message("c"), end])
    (_, bob) = tasks.all(() => drain(connect("ann", "bob", stream)), () => watch_bob(end))
    expect without_filler(bob.cells) == stream
    expect bob.has_gaps(List.filled(9, 100ms) + List.filled(bob.cells.size - 10, 20ms))
  })
}

test "the relay stops reading from a sender whose backlog is full" {
  with_relay(two_choices, () => {
    (bob, _, _) = tasks.all(
      () => watch_bob([]),
      () => drain(connect("ann", "bob", message("x".repeat(1020)).repeat(4000))),
      () => {
        wait(450ms)
        send_sigterm()
      },
    )

    // Each frame has 1 KB. One read, of up to 64 KB, may take the backlog past its limit.
    expect 1020 <= report_in(bob.cells).received.undelivered <= 1024 + 65
  })
}

test "a sender that's held back for minutes in the middle of a message isn't taken for silent" {
  set_time_limit(120s)
  with_relay("--allowance 0", timing: :loose, () => {
    largest = message("x".repeat(1 << 20))
    stream = concat([largest[..], message("y".repeat(900_000)), largest, end])
    (_, bob) = tasks.all(
      () => {
        socket = connect("ann", "bob")
        tasks.all(
          () => tasks.idle_write_timeout(forever, () => socket.add(stream)),
          () => drain(socket),
        )
      },
      () => watch_bob(end),
    )
    expect report_in(bob.cells).ending is :finished and report_in(bob.cells).pace_choices == 0
    expect without_filler(bob.cells) == stream
  })
}

test "the report says how long a large transfer was held back" {
  set_time_limit(120s)
  (count, least, most) = each((4000, 2500, 3100), (500, 0, 0))
  with_relay(fixed_pace(1ms), () => {
    since = checkpoint()
    sockets = connect_pair()
    sockets[1].add(end)
    stream = message("x".repeat(1000)).repeat(count) + end
    [ann, bob] = read_both(sockets, () => { _ = Net.write(sockets[0], stream) })
    expect report_in(ann).ending is :finished

    held = report_in(ann).sent.held_back_ms
    expect least <= held <= most and held == report_in(bob).received.held_back_ms
    expect report_in(ann).received.held_back_ms == 0 and report_in(bob).sent.held_back_ms == 0
    wait(5s)
    expect since.was_logged("held_back_ms={held} undelivered=0) received(")
  })
}

type HoldEnd = sender_leaves | shutdown | stall

test "a hold stops when its sender leaves, or the session ends" {
  set_time_limit(120s)
  hold_end = each(HoldEnd.all)
  with_relay(fixed_pace(1ms), () => {
    sockets = connect_pair()
    sockets[1].add(end)

    // The second message takes the backlog to nearly 2 MB, or up to 932 cells over the limit.
    stream = message("x".repeat(1_000_000)).repeat(2)
    (bob, _, _) = tasks.all(
      () => read_cells(sockets[1]),
      () => drain(sockets[0]),
      () => {
        sockets[0].add(stream)
        wait(300ms)
        match hold_end {
          :sender_leaves => Net.close(sockets[0])
          :shutdown => send_sigterm()
          :stall => main_host().pause(5s)
        }
      },
    )

    // The cells that follow a pause bring the backlog under its limit when they were due to.
    (least, most) = if hold_end is :stall { (900, 932) } else { (298, 301) }
    expect least <= report_in(bob).received.held_back_ms <= most
  })
}
