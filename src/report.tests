test "a report of the longest numbers fits in a cell, and reads back" {
  count = Size.max_items()
  tally = Tally {
    cells: count,
    messages: count,
    message_bytes: count,
    wasted_bytes: Int.min_value(),
    total_delay_ms: Int.min_value(),
    max_delay_ms: Int.min_value(),
    held_back_ms: Int.min_value(),
    undelivered: count,
  }

  report = Report {
    ending: each(Ending.all),
    duration_ms: Int.min_value(),
    pace_choices: count,
    allowance: Int.min_value(),
    revealed_bits: Int.min_value(),
    pair_revealed_bits: Int.min_value(),
    budget_left: Int.min_value(),
    sent: tally,
    received: tally,
  }

  expect json.decode<Report>(report.cell().payload) == report
}

test "the log has the same figures as the cell" {
  sent = Tally {
    cells: 5,
    messages: 6,
    message_bytes: 7,
    wasted_bytes: 8,
    total_delay_ms: 9,
    max_delay_ms: 10,
    held_back_ms: 13,
    undelivered: 11,
  }

  report = Report {
    ending: :shutdown,
    duration_ms: 1,
    pace_choices: 2,
    allowance: 3,
    revealed_bits: 4,
    sent,
    received: Tally { ..sent, cells: 12 },
  }

  rest = "messages=6 message_bytes=7 wasted_bytes=8 total_delay_ms=9 max_delay_ms=10"
    + " held_back_ms=13 undelivered=11"
  expect "{report}"
    == "ending=shutdown duration_ms=1 pace_choices=2 allowance=3 revealed_bits=4"
      + " sent(cells=5 {rest}) received(cells=12 {rest})"

  // With a budget, there are two more.
  expect json.encode(report).contains(`"revealed_bits":4,"sent"`)
  budgeted = Report { ..report, pair_revealed_bits: 14, budget_left: 0 }
  expect "{budgeted}".contains(" revealed_bits=4 pair_revealed_bits=14 budget_left=0 sent(")
  expect json.encode(budgeted)
    .contains(`"revealed_bits":4,"pair_revealed_bits":14,"budget_left":0,"sent"`)
}
