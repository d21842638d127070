data Round { pushes: u16, removals: u16 }

test "items leave in the order that they came, across blocks" (rounds: [Round; 4]) {
  var queue = BlockQueue<Int>(), pushed = 0, removed = 0
  for round in rounds {
    for _ in 0..round.pushes % 3000 {
      queue.push(pushed)
      pushed += 1
    }

    count = min(Int(round.removals % 3000), pushed - removed)
    queue.remove_first(count)
    removed += count
    expect queue.count() == pushed - removed
    expect queue.first() == if removed < pushed { removed } else { none }
  }
}

test "a queue that never empties doesn't keep what was removed" {
  var queue = BlockQueue<Int>()
  queue.push(0)
  for i in 0..10_000 {
    queue.push(i)
    queue.remove_first(1)
    expect queue.blocks.size <= 2
  }
}
