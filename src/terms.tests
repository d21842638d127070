const terms: Terms = Terms { menu: [5ms, 20ms, 200ms], interval: 10s, allowance: 8 }

// Ten seconds hold 50 cells at 200 ms and 500 at 20 ms, and each has room for 1,021 bytes.
expect terms.choose_pace(0) == 200ms
expect terms.choose_pace(51_050) == 200ms
expect terms.choose_pace(51_051) == 20ms
expect terms.choose_pace(510_500) == 20ms
expect terms.choose_pace(510_501) == 5ms
expect terms.choose_pace(1 << 40) == 5ms

test "a sender that is being held back gets the fastest pace, however long the interval" {
  patient = Terms { ..terms, interval: 1h }
  expect patient.choose_pace(max_backlog - 1) == 200ms
  expect patient.choose_pace(max_backlog) == 5ms
}

test "a larger backlog never gets a slower pace" (backlog: u16, more: u16) {
  expect terms.choose_pace(Int(backlog) * 16 + more) <= terms.choose_pace(Int(backlog) * 16)
}
