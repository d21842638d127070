import ./account { Budget }

const small: Terms = Terms { menu: [10ms, 30ms, 100ms], interval: 1s, allowance: 2 }

// Passes the next checkpoint, and returns the times of the cells up to it, in milliseconds.
fn Schedule.run_interval(edit self, backlog: Size) -> List<Int> {
  var times = List<Int>()
  loop {
    times.push(@due.ms())
    is_last = @is_at_checkpoint()
    @advance(backlog)
    if is_last { return times }
  }
}

fn evenly(start: Int, gap: Int, count: Int) -> List<Int> {
  List.filled_by(count, i => start + gap * (i + 1))
}

test "the pace follows the backlog at each checkpoint, until the allowance is spent" {
  var schedule = Schedule(small)
  expect schedule.run_interval(100_000) == evenly(0, 100, 10)
  expect schedule.run_interval(20_000) == evenly(1000, 10, 100)
  expect schedule.run_interval(0) == evenly(2000, 30, 34)
  expect schedule.run_interval(100_000) == evenly(3020, 30, 34)
  expect schedule.run_interval(0) == evenly(4040, 30, 34)
  expect schedule.choices == 2
}

test "keeping the pace spends a choice" {
  var schedule = Schedule(small)
  for backlog in [0, 0, 100_000] { _ = schedule.run_interval(backlog) }
  expect schedule.choices == 2 and schedule.pace == 100ms
}

test "with no allowance, only the ending reveals anything" {
  var schedule = Schedule(Terms { ..small, allowance: 0 })
  for _ in 0..6 { _ = schedule.run_interval(100_000) }
  expect schedule.pace == 100ms
  expect schedule.revealed_bits() == 3
}

// Terms with a menu of this size, whose paces have room for different numbers of cells.
fn terms_with(paces: Int, allowance: Int) -> Terms {
  menu = List.filled_by(paces, i => Pace(1s / (9 + paces - i)))
  Terms { menu, interval: 1s, allowance }
}

test "a choice is charged the bits that it takes to number the menu" {
  paces = each(1..=8)
  var schedule = Schedule(terms_with(paces, allowance: 3))
  for _ in 0..4 { _ = schedule.run_interval(0) }
  expect schedule.revealed_bits() == 3 * [0, 1, 2, 2, 3, 3, 3, 3][paces - 1] + 3
}

fn tab_of(bits: Int, refill: Duration) -> Tab {
  Tab { account: Account(Budget { bits, refill }), started: Clock.monotonic() }
}

test "a session pays to start, and to go on past checkpoints 1, 3, 7 and 15" {
  var schedule = Schedule(Terms { ..small, allowance: 0 }, tab_of(5, refill: 1h))
  for checkpoint in 1..=30 {
    expect schedule.balance() == 4 - [1, 3, 7, 15].count(toll => toll < checkpoint)
    _ = schedule.run_interval(0)
  }

  while schedule.can_go_on() { schedule.advance(0) }
  expect schedule.due == 31s
}

test "a choice has to leave a bit, even if it's free" {
  (paces, bits, choices) = each((1, 2, 0), (1, 3, 1), (2, 3, 0), (2, 4, 1), (5, 5, 0), (5, 6, 1))
  var schedule = Schedule(terms_with(paces, allowance: 3), tab_of(bits, refill: 1h))
  _ = schedule.run_interval(1 << 20)
  expect schedule.choices == choices
    and schedule.balance() == if choices == 1 { 1 } else { bits - 2 }
  expect schedule.pace == schedule.terms.menu[if choices == 1 { 0 } else { paces - 1 }]
}

// Records what an observer would see, and the bits reported, for every way that a session can go
// on for up to `intervals` more.
fn explore(schedule: Schedule, seen: [Int], intervals: Int, edit bits: Map<List<Int>, Int>) {
  if intervals == 0 { return }
  for pace in schedule.terms.menu {
    var next = copy schedule, times = copy seen
    while not next.is_at_checkpoint() {
      times.push(next.due.ms())
      next.advance(0)
    }

    times.push(next.due.ms())
    bits[times] = schedule.revealed_bits()
    if not next.can_go_on() { return }
    next.advance(1s / pace * 1021)  // This backlog picks that pace.
    if next.choices == schedule.choices and pace != next.pace { continue }
    explore(next, times, intervals - 1, edit bits)
  }
}

test "sessions that report at most n bits have at most 2^n timelines among them" {
  paces = each(1..=8)
  allowance = each(0..=4)
  intervals = if paces <= 3 { 5 } else { 4 }
  var bits = Map<List<Int>, Int>()
  explore(Schedule(terms_with(paces, allowance)), [], intervals, edit bits)
  expect bits.size == List.filled_by(intervals, i => paces.pow(min(i, allowance))).sum()
  for n in 0..=16 { expect bits.count((_, reported) => reported <= n) <= 1 << n }
}

// Here the picks also decide which later checkpoints can afford a choice, since they move them.
test "with a budget, sessions that report at most n bits have at most 2^n timelines among them" {
  menu: List<Pace> = [10ms, 43ms, 71ms, 99ms]
  terms = Terms { menu: menu[..each(2..=4)], interval: 1s, allowance: 5 }
  var bits = Map<List<Int>, Int>()
  explore(Schedule(terms, tab_of(each(1..=6), refill: each(1030ms, 2100ms, 1h))), [], 8, edit bits)
  for n in 0..=16 { expect bits.count((_, reported) => reported <= n) <= 1 << n }
}
