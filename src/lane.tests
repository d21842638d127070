test "small pieces share a cell, a large one spans several, and then there's only filler" {
  var lane = Lane()
  lane.push("ab")
  lane.push("c".repeat(1500))
  expect lane.cut() == "ab{"c".repeat(1019)}"
  lane.push("d")
  expect lane.cut() == "{"c".repeat(481)}d"
  expect lane.cut().is_empty()
}

test "a lane that never empties doesn't keep what it has carried" {
  var lane = Lane()
  lane.push("x".repeat(5000))
  for _ in 0..1000 {
    lane.push(lane.cut())
    expect lane.bytes.size <= 10_000
  }
}
