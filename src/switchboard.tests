const small: Terms = Terms { menu: [10ms, 100ms], interval: 1s, allowance: 2 }

test "a frame can't ride in a cell that was due before it came, even if that's still to be sent" {
  ann = place_of("ann", "bob")
  bob = place_of("bob", "ann")
  start = Clock.monotonic()
  var board = Switchboard(small)
  expect board.join(ann, start) and board.join(bob, start)

  board.accept(ann, [:message("hi")], start + 300ms)
  expect board.collect(bob, start + 400ms).0 == ["", "", "", "\0\0\0\x02hi"]
  board.stop(bob)
  :report(report) = board.collect(bob, start + 500ms).1 else panic("the session didn't end")
  expect report.received.total_delay_ms == 100 and report.received.max_delay_ms == 100
}
