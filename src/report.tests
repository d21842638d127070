test "a report of the longest numbers fits in a cell, and reads back" {
  count = Size.max_items()
  tally = Tally {
    cells: count,
    messages: count,
    message_bytes: count,
    wasted_bytes: Int.min_value(),
    total_delay_ms: Int.min_value(),
    max_delay_ms: Int.min_value(),
    undelivered: count,
  }

  report = Report {
    ending: each(Ending.all),
    duration_ms: Int.min_value(),
    pace_choices: count,
    allowance: Int.min_value(),
    revealed_bits: Int.min_value(),
    sent: tally,
    received: tally,
  }

  expect json.decode<Report>(report.cell().payload) == report
}
