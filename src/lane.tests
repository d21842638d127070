test "small pieces share a cell, a large one spans several, and then there's only filler" {
  var lane = Lane()
  lane.push(:message("ab"))
  lane.push(:message("c".repeat(1280).bytes))
  expect lane.cut() == "\0\0\0\x02ab\0\0\x05\0{"c".repeat(1011)}"
  lane.push(:message("d"))
  expect lane.cut() == "{"c".repeat(269)}\0\0\0\x01d"
  expect lane.cut().is_empty()
}

test "a lane that never empties doesn't keep what it has carried" {
  var lane = Lane()
  lane.push(:message("x".repeat(4996).bytes))
  for _ in 0..1000 {
    lane.push(:message(lane.cut()[4..]))
    expect lane.bytes.size <= 10_000
  }
}
