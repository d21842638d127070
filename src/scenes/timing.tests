// When cells leave, and what can move them.
import tasks
import server/scenarios { close, wait }
import /share/cell
import /src/report { Ending }
import ./helpers {
  connect, connect_pair, end, greeting, message, report_in, say, two_choices, watch, watch_bob,
  with_relay, without_filler,
}

with scenarios

// Calls as ann, writes the pieces a little apart, and stays connected for a while longer.
fn act_as_ann(pieces: [List<u8>], stay: Duration) {
  socket = connect("ann", "bob")
  for piece in pieces {
    wait(47ms)
    socket.add(piece)
  }

  wait(stay)
}

test "between checkpoints, nothing that the peer does shows in the timing" {
  dripped = (message("dripped") + end).map(byte => List.filled(1, byte))
  acts: List<(List<List<u8>>, Duration, Ending)> = [
    ([end], 2s, :finished),
    ([message("x".repeat(5000)), end], 2s, :finished),
    (dripped, 2s, :finished),
    ([[1, 0, 0, 0]], 2s, :message_too_large),
    ([message("cut short")[..6]], 300ms, :caller_left),
    ([end], 300ms, :caller_left),
    ([], 300ms, :caller_left),
  ]
  (pieces, stay, ending) = acts[each(0..acts.size)]
  with_relay(two_choices, () => {
    (bob, _) = tasks.all(() => watch_bob(end), () => act_as_ann(pieces, stay))
    expect bob.has_gaps(List.filled(9, 100ms))
    expect report_in(bob.cells).ending == ending
  })
}

test "between checkpoints, nothing that a caller sends shows in the timing of its own cells" {
  dripped = (message("dripped") + end).map(byte => List.filled(1, byte))
  acts: List<List<List<u8>>> = [
    dripped,
    [message("x".repeat(5000)), [], [], [], end + "left unread"],
    [[], [], [], [], [1, 0, 0, 0, 7]],
  ]
  pieces = acts[each(0..acts.size)]
  with_relay(two_choices, () => {
    say("ann", greeting("ann", "bob") + end)
    socket = connect("bob", "ann")
    (bob, _) = tasks.all(
      () => watch(socket),
      () => for piece in pieces {
        wait(47ms)
        socket.add(piece)
      },
    )
    expect bob.has_gaps(List.filled(9, 100ms))
  })
}

test "another pair's backlog, choices and ending don't show in the timing or the report" {
  with_relay(two_choices, () => {
    say("ann", greeting("ann", "bob") + end)
    (bob, _) = tasks.all(
      () => watch_bob(message("x".repeat(18_000)) + end),
      () => {
        wait(30ms)
        say("ann-cy", greeting("ann", "cy") + message("y".repeat(40_000)))
        say("cy", greeting("cy", "ann"))
        wait(1300ms)
        for name in ["ann-cy", "cy"] { close(name) }
      },
    )
    expect bob.has_gaps(List.filled(19, 100ms)) and without_filler(bob.cells) == end
    report = report_in(bob.cells)
    expect report.ending is :finished and report.received.messages == 0
    expect report.sent.messages == 1 and report.sent.message_bytes == 18_000
  })
}

// How many cells the relay had written at each read that got some input. Work takes no time in a
// scene, so only this order shows whether input would hold up a cell. The callers mustn't read.
fn cells_before_each_read() -> List<Int> {
  waited = Net.read.calls.filter(call => call.result is :ok(_)).filter_map(call => call.end_index)
  polled = Net.read_some.calls
    .filter(call => call.result is :ok(count) and count > 0)
    .map(call => call.start_index)
  cells = Net.write.calls.filter(call => cell.decode(call.args.bytes) is not none)
  (waited + polled).map(index => cells.count(call => call.start_index < index))
}

test "a caller's input isn't handled while its peer's cell is due" {
  with_relay(two_choices, () => {
    sockets = connect_pair()
    wait(299ms)
    for socket in sockets { socket.add(message("hi")) }
    wait(50ms)
    expect cells_before_each_read().sorted() == [0, 0, 6, 6]
  })
}

data Send { pause: u8, is_bob: Bool, size: u8 }

test "whenever callers send, both of a beat's cells go before any input" (sends: [Send; 12]) {
  with_relay("--pace {each(3ms, 5ms)}", () => {
    sockets = connect_pair()
    for send in sends {
      wait(40us * send.pause)
      sockets[if send.is_bob { 1 } else { 0 }].add(message("x".repeat(send.size)))
    }

    wait(20ms)
    counts = cells_before_each_read()
    expect counts.size >= 2 and counts.all(cells => cells % 2 == 0)
  })
}

test "a backlog changes the pace at a checkpoint, but not once the allowance is spent" {
  with_relay(two_choices, () => {
    burst = message("x".repeat(30_000))
    say("ann", greeting("ann", "bob") + burst)
    (bob, _) = tasks.all(
      () => watch_bob(end),
      () => {
        wait(2550ms)
        say("ann", burst + end)
      },
    )

    // The first burst gets a fast second. The next one takes 30 cells at the slow pace, from 2.6 s.
    expect bob.has_gaps(List.filled(9, 100ms) + List.filled(50, 20ms) + List.filled(40, 100ms))
    expect without_filler(bob.cells) == burst + burst + end
    report = report_in(bob.cells)
    expect report.pace_choices == 2 and report.allowance == 2 and report.duration_ms == 6000
    expect report.revealed_bits == 2 + 3
    expect report.received.cells == 100 and report.received.wasted_bytes == 102_400 - 60_000
  })
}
