test "a message is delayed until the cell that holds its last byte" {
  var meter = Meter()
  meter.count_frame(:message("hi"), 30ms)

  // One byte of this misses the first cell.
  meter.count_frame(:message("x".repeat(1012).bytes), 90ms)
  meter.count_frame(:end, 95ms)
  meter.count_cell(1021, 100ms)
  meter.mark_written()
  expect meter.tally(held_back: 0s) == Tally {
    cells: 1,
    messages: 1,
    message_bytes: 2,
    wasted_bytes: 1022,
    total_delay_ms: 70,
    max_delay_ms: 70,
    held_back_ms: 0,
    undelivered: 1,
  }

  meter.count_cell(5, 200ms)
  meter.mark_written()
  meter.count_cell(0, 300ms)
  meter.mark_written()
  expect meter.tally(held_back: 0s) == Tally {
    cells: 3,
    messages: 2,
    message_bytes: 1014,
    wasted_bytes: 2058,
    total_delay_ms: 180,
    max_delay_ms: 110,
    held_back_ms: 0,
    undelivered: 0,
  }
}

test "delays under a millisecond add up" {
  var meter = Meter()
  for _ in 0..10 { meter.count_frame(:message(""), 500us) }
  meter.count_cell(40, 1ms)
  meter.mark_written()
  expect meter.tally(held_back: 0s).total_delay_ms == 5
}

// A backlog that's always full of empty messages adds up to as much in 51 days.
test "a total delay that's too long for a Duration is still exact" {
  var meter = Meter()
  for _ in 0..40_000 { meter.count_frame(:message(""), 0s) }
  year = 24h * 365
  meter.count_cell(160_000, year)
  meter.mark_written()
  expect meter.tally(held_back: 0s).total_delay_ms == 40_000 * year.ms()
}
