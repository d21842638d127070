import random
import ./model { Model, Purse }
import ./report { Ending }
import ./terms { IdleTime, Pace }

const small: Terms = Terms { menu: [10ms, 100ms], interval: 1s, allowance: 2 }

test "a frame can't ride in a cell that was due before it came, even if that's still to be sent" {
  ann = place_of("ann", "bob")
  bob = place_of("bob", "ann")
  start = Clock.monotonic()
  var board = Switchboard(small)
  expect board.join(ann, start) is none and board.join(bob, start) is none

  board.accept(ann, [:message("hi")], start + 300ms)
  expect board.collect(bob, start + 400ms).0 == ["", "", "", "\0\0\0\x02hi"]
  for _ in 0..4 { board.mark_written(bob) }
  board.stop(bob)
  :report(report) = board.collect(bob, start + 500ms).1 else panic("the session didn't end")
  expect report.received.total_delay_ms == 100 and report.received.max_delay_ms == 100
}

test "a pause drops no caller that had kept up, whichever connection or check comes first" {
  places = [place_of("ann", "bob"), place_of("bob", "ann")]
  start = Clock.monotonic()
  var board = Switchboard(Terms { ..small, allowance: 0 })
  for place in places { expect board.join(place, start) is none }

  // The pause begins when ann has had the first cell, and a check has just found bob's waiting.
  _ = board.collect(places[0], start + 100ms)
  board.keep_time(start + 100ms, checks_progress: true)
  overdue = each(4096, 4097)
  var now = start + 100ms * (1 + overdue)
  if each(false, true) { board.keep_time(now, checks_progress: false) }
  if each(false, true) { board.accept(places[each(0, 1)], [:message("hi")], now) }

  var cells = [1, 0]
  for side in each([0, 1], [1, 0]) {
    cells[side] += board.collect(places[side], now).0.size
    now += 200ms
  }

  for side, place in places {
    (payloads, next) = board.collect(place, now)
    expect cells[side] + payloads.size == if overdue == 4096 { 4101 } else { 4097 }
    expect (next is :report(report) and report.ending is :relay_stalled) == (overdue == 4097)
  }
}

// Two pairs, which both have ann in them.
table Seat   | pair: Size | side: Side | caller: Str | peer: Str {
  ann_to_bob | 0          | 0          | "ann"       | "bob"
  bob_to_ann | 0          | 1          | "bob"       | "ann"
  ann_to_cy  | 1          | 0          | "ann"       | "cy"
  cy_to_ann  | 1          | 1          | "cy"        | "ann"
}

fn Seat.place(self) -> Place { place_of(@caller, @peer) }

// What a connection asks of the switchboard. One that has no place can only join.
type Act =
  | join
  | send(size: Size, times: Size)
  | finish
  | send_too_much
  | stop
  | collect
  | break_off
  | leave

data ModelCall { model: Model, started: MonotonicTime }

// The switchboard, beside a model of each pair's session.
type World {
  board: Switchboard,
  now: MonotonicTime,
  seated: Set<Seat> = Set(),
  calls: [ModelCall?; 2] = [none, none],
  purses: [Purse?; 2],
  reports: List<Report> = [],
}

fn World.has_peer(self, seat: Seat) -> Bool {
  @seated.any(other => other.pair == seat.pair and other != seat)
}

fn World.join(edit self, seat: Seat) {
  is_free = not @seated.has(seat) and @calls[seat.pair] is none
  if edit @purses[seat.pair] is some(purse) { purse.refill_until(@now) }
  is_spent = @purses[seat.pair]?.left == 0
  refusal: Refusal? = if not is_free { :busy } else if is_spent { :budget_spent } else { none }
  expect @board.join(seat.place(), @now) == refusal
  if refusal is not none { return }
  @seated.add(seat)
  if @has_peer(seat) {
    @calls[seat.pair] = ModelCall {
      model: Model(@board.terms, @now, @purses[seat.pair]),
      started: @now,
    }
  }
}

fn World.leave(edit self, seat: Seat) {
  @seated.swap_remove(seat)
  if edit @calls[seat.pair] is some(call) {
    call.model.run_until(@now - call.started)
    call.model.leave(seat.side)
  }

  over = if @has_peer(seat) { none } else { @calls[seat.pair].take() }
  report = @board.leave(seat.place(), @now)
  expect report == over.map(call => call.model.report(0))
  if over is some(call) { @purses[seat.pair] = call.model.purse }
  if report is some(logged) { @reports.push(logged) }
}

fn World.act(edit self, seat: Seat, act: Act) {
  if act is :join or not @seated.has(seat) { return @join(seat) }
  if act is :leave { return @leave(seat) }
  place = seat.place()
  expect @board.is_paired(place) == (@calls[seat.pair] is not none)
  edit call = @calls[seat.pair] else return
  edit model = call.model
  elapsed = @now - call.started
  speaks = act is :finish or (act is :send(_, times) and times > 0)
  if act is not :stop {
    model.run_until(elapsed, speaks and model.is_listening_to(seat.side))
  }

  match act {
    :send(size, times) => {
      bodies = List.filled_by(times, i => List.filled(size, u8.wrap(elapsed.micros() + i)))
      @board.accept(place, bodies.map(body => Frame.message(body)), @now)
      for body in bodies { model.send(seat.side, body, elapsed) }
    }
    :finish => {
      @board.accept(place, [:end, :message("ignored")], @now)
      model.finish(seat.side)
    }
    :send_too_much => {
      @board.refuse_large_message(place, @now)
      model.send_too_much(seat.side)
    }
    :stop => {
      @board.stop(place)
      model.is_stopping = true
    }
    :collect => {
      (payloads, next) = @board.collect(place, @now)
      expect payloads.map(payload => copy payload[..]) == model.take_payloads(seat.side)
      for payload in payloads {
        @board.mark_written(place)
        model.write(seat.side, payload)
      }

      due = call.started + model.due
      expect next
        == if model.ending is not none and payloads.is_empty() {
          Next.report(model.report(seat.side))
        } else if model.is_listening_to(seat.side) and not model.is_held_back(seat.side) {
          :listen_until(due)
        } else {
          :sleep_until(due)
        }
    }
    :break_off => {
      (payloads, _) = @board.collect(place, @now)
      for payload in payloads[..payloads.size / 2] {
        @board.mark_written(place)
        model.write(seat.side, payload)
      }

      @leave(seat)
    }
    :join | :leave => {}
  }
}

// Talk is far likelier than trouble, or few sessions would last until a choice.
fn draw_act(edit rng: random.Rng) -> Act {
  match rng.below(60) {
    0 => :stop
    1 | 2 => :send_too_much
    3 | 4 => :leave
    5 => :break_off
    6 | 7 => :join
    8..=13 => :finish
    14..=23 => :send(size: [0, 1, 1013, 1017, 1018][rng.below(5)], times: rng.below(4))
    24..=26 => :send(size: (1 << 20) - rng.below(10), times: 1)
    27..=39 => :send(size: rng.below(50_000), times: 1)
    else => :collect
  }
}

// Takes random steps in both, and returns the reports of the sessions that there were.
fn play(seed: u64, budget: Budget? = none, idle: IdleTime? = none) -> List<Report> {
  var rng = random.new(seed)
  menu: List<Pace> = [10ms, 20ms, 30ms, 45ms, 70ms, 100ms]
  terms = Terms { menu: menu[rng.below(6)..], interval: 1s, allowance: rng.below(4), idle }
  purse = budget.map(it => Purse(it))
  var world = World {
    board: Switchboard(terms, budget),
    now: Clock.monotonic(),
    purses: [purse, purse],
  }

  for _ in 0..80 {
    world.act(Seat.all[rng.below(4)], draw_act(edit rng))
    world.now += [0s, 333us, 10ms, 100ms, 600ms][rng.below(5)]
    if rng.below(100) == 0 { world.now += terms.slowest() * (4080 + rng.below(40)) }
  }

  for act in [Act.finish] + List.filled(7, Act.collect) + [Act.leave] {
    for seat in Seat.all {
      if world.seated.has(seat) { world.act(seat, act) }
    }

    world.now += 10s
  }

  expect world.board.calls.is_empty() and world.board.waiting.is_empty()
  world.reports
}

test "whatever its callers do, the switchboard agrees with a plain model" (seed: u64) {
  set_time_limit(120s)
  _ = play(seed)
}

fn budget_for(seed: u64) -> Budget {
  Budget { bits: 1 + Int(seed % 11), refill: [1ms, 500ms, 1s, 2500ms, 1h][Int(seed % 5)] }
}

test "the switchboard agrees with the model when pairs have a budget" (seed: u64) {
  set_time_limit(120s)
  _ = play(seed, budget_for(seed))
}

test "drawn steps reach every ending, with messages carried, lost and held, and the allowance spent" {
  reports = List.filled_by(100, seed => play(u64(seed))).flat_map(each => each)
  for ending in Ending.all.filter(ending => ending is not (:budget_spent | :idle)) {
    ended = reports.filter(report => report.ending == ending and report.sent.messages > 0)
    expect ended.any(report => report.pace_choices == report.allowance and report.allowance > 1)
    expect ended.any(report => report.sent.undelivered > 0) == (ending is not :finished)
  }

  expect reports.count(report => report.sent.held_back_ms > 0) >= 10
}

test "with a budget, drawn steps reach every ending in a pair's later sessions" {
  set_time_limit(120s)
  reports =
    List.filled_by(150, seed => play(u64(seed), budget_for(u64(seed)))).flat_map(each => each)
  later = reports.filter(report => report.pair_revealed_bits != report.revealed_bits)
  for ending in Ending.all {
    expect later.any(report => report.ending == ending) == (ending is not :idle)
  }

  spent = reports.filter(report => report.ending is :budget_spent)
  expect spent.any(report => report.sent.messages > 0 and report.sent.undelivered > 0)
  expect spent.any(report => 0 < report.pace_choices < report.allowance)
}

// Every other seed has a budget too.
fn play_with_idle(seed: u64) -> List<Report> {
  times: List<IdleTime> = [1ms, 300ms, 900ms, 1s, 1s + 1us, 2s, 3500ms]
  play(seed, if seed % 2 == 0 { none } else { budget_for(seed) }, times[Int(seed % 7)])
}

test "the switchboard agrees with the model when quiet time is limited" (seed: u64) {
  set_time_limit(120s)
  _ = play_with_idle(seed)
}

test "with an idle time, drawn steps reach every ending, and an idle one loses no message" {
  set_time_limit(120s)
  reports = List.filled_by(150, seed => play_with_idle(u64(seed))).flat_map(each => each)
  for ending in Ending.all { expect reports.any(report => report.ending == ending) }

  idle = reports.filter(report => report.ending is :idle)
  expect idle.any(report => report.sent.messages > 0)
    and idle.any(report => report.budget_left == 0)
  expect idle.all(report => report.sent.undelivered == 0 and report.received.undelivered == 0)
}
