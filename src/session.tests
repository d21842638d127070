import random
import /share/frame
import ./account { Account, Budget }
import ./caller { max_outbox_size }

const small: Terms = Terms { menu: [10ms, 100ms], interval: 1s, allowance: 2 }

// Collects a caller's cells, and writes them at once.
fn Session.deliver(edit self, side: Side) -> List<Payload> {
  payloads = @collect(side)
  for _ in payloads { @mark_written(side) }
  payloads
}

fn Session.deliver_until(edit self, now: Duration) {
  while @ending is none and @schedule.due <= now {
    @run_until(@schedule.due)
    for side in 0..2 { _ = @deliver(side) }
  }
}

test "a session that is over waits for a checkpoint to end" {
  var session = Session(small)
  session.accept(0, :message("hi"), 10ms)
  session.accept(0, :end, 10ms)
  session.accept(1, :end, 20ms)
  session.deliver_until(999ms)
  expect session.ending is none
  session.deliver_until(1h)
  expect session.ending == :finished and session.report(0).duration_ms == 1000
}

test "what a caller sent before it left still arrives, and what it missed is reported" {
  var session = Session(small)
  session.accept(0, :message(List.filled(15_000, 7)), 0s)
  session.disconnect(0, 0s)
  session.accept(1, :message("too late"), 0s)
  session.deliver_until(1h)
  report = session.report(1)
  expect report.ending is :caller_left and report.duration_ms == 2000
  expect report.received.messages == 1
  expect report.sent.messages == 0 and report.sent.undelivered == 1
}

test "messages for a caller that has left are counted, and don't pile up" {
  var session = Session(small)
  session.disconnect(1, 0s)
  for _ in 0..9 {
    for _ in 0..200 { session.accept(0, :message(""), session.schedule.due - 1ms) }
    session.run_until(session.schedule.due)
    expect session.callers[1].meter.pending.count() == 0 and session.callers[1].lane.backlog() == 0
  }

  expect session.report(0).sent.undelivered == 1800 and session.report(0).sent.messages == 0
}

test "a caller that takes no cells is dropped, and its peer misses none" {
  var session = Session(small), count = 0
  while session.ending is none {
    session.run_until(session.schedule.due)
    count += session.deliver(1).size
    session.check_progress()
  }

  expect session.ending == :caller_left
  expect session.report(0).received.cells == max_outbox_size
  expect count == 4099  // The report is the 4,100th cell, at the next checkpoint.
}

test "with no checks, a caller is dropped at the beat after 16,384 cells are waiting for it" {
  // Its connection has collected this many of them, and can't write any.
  collected = each(0, 1, 16_000, 16_384)
  var session = Session(small)
  for beat in 1..=16_384 {
    session.run_until(session.schedule.due)
    _ = session.deliver(1)
    if beat == collected { _ = session.collect(0) }
  }

  expect session.callers[0].is_connected
  catches_up = each(false, true) and collected > 0
  if catches_up { session.mark_written(0) }
  session.run_until(session.schedule.due)
  expect session.callers[0].is_connected == catches_up and session.callers[1].is_connected
}

test "the pace is chosen by the larger backlog, and not by the two together" {
  // Ten slow cells leave before the checkpoint, and the next ten have room for 10,210 bytes.
  (sizes, pace) = each(([20_416, 20_416], 100ms), ([20_417, 0], 10ms), ([0, 20_417], 10ms))
  var session = Session(small)
  for side in 0..2 {
    session.accept(side, :message(List.filled(sizes[side], 7)), 0s)
  }

  session.run_until(1s)
  expect session.schedule.choices == 1 and session.schedule.pace == pace
}

test "a sender that is held back until a checkpoint gets the fastest pace" {
  // The slow pace has room for 1.2 MB in an interval, so only the limit can pick the fast one.
  var session = Session(Terms { ..small, interval: 2m })
  sender = each(0, 1)
  session.run_until(2m - 1ms)
  session.accept(sender, :message(List.filled(max_backlog - 4, 7)), 2m - 1ms)
  expect session.callers[peer_of(sender)].has_full_backlog()
  session.run_until(2m)
  expect session.schedule.pace == 10ms
}

fn session_with(bits: Int, refill: Duration, terms: Terms = small) -> Session {
  Session(terms, Tab { account: Account(Budget { bits, refill }), started: Clock.monotonic() })
}

test "with no bit to go on, a session ends, unless it would have ended there anyway" {
  ending = each(Ending.budget_spent, :finished, :caller_left, :message_too_large, :shutdown)
  var session = session_with(1, refill: 1h)
  session.accept(1, :end, 0s)
  if ending is :finished { session.accept(0, :end, 0s) }
  session.deliver_until(999ms)
  match ending {
    :caller_left => session.disconnect(0, 999ms)
    :message_too_large => session.refuse_large_message(0, 999ms)
    :shutdown => session.stop()
    else => {}
  }

  session.deliver_until(1h)
  report = session.report(1)
  expect report.ending == ending and report.duration_ms == 1000
  expect report.revealed_bits == 1 and report.pair_revealed_bits == 1 and report.budget_left == 0
}

test "a checkpoint can spend a bit that comes back at its own time, and none that comes later" {
  (refill, duration) = each((1s, 7000), (1s + 1us, 1000))
  var session = session_with(1, refill)
  session.run_until(6999ms)  // The relay is late, and a bit has come back either way.
  session.stop()
  session.run_until(1h)
  expect session.report(0).duration_ms == duration
}

test "a stall gives way to a spent budget, and otherwise pays nothing at its checkpoint" {
  (bits, ending) = each((1, Ending.budget_spent), (9, Ending.relay_stalled))
  var session = session_with(bits, 1h, Terms { ..small, interval: 100ms * 4097 })
  session.run_until(1h)
  report = session.report(0)
  expect report.ending == ending
    and report.duration_ms == 409_700
    and report.budget_left == bits - 1
}

test "a sender that is held back keeps its pace if the pair can't afford a choice" {
  var session = session_with(3, refill: 1h)
  session.accept_all(0, List.filled(2, Frame.message(List.filled(1 << 20, 7))), 0s)
  session.deliver_until(1h)
  report = session.report(0)
  expect report.ending is :budget_spent and report.pace_choices == 0 and report.sent.cells == 70
  expect report.sent.held_back_ms == 7000 and report.sent.undelivered == 2
}

test "the long session in README.md never runs out, and chooses as often as it says" {
  terms = Terms { menu: [5ms, 20ms, 50ms, 200ms], interval: 10s, allowance: 1_000_000 }
  var session = session_with(32, refill: 1m, terms)
  session.deliver_until(140s)
  expect session.schedule.choices == 14
  session.deliver_until(160s)
  expect session.schedule.choices == 14
  session.deliver_until(160s + 2h)
  expect session.ending is none and 55 <= session.schedule.choices - 14 <= 60
}

test "a quiet session ends at the first checkpoint by which it has been quiet for long enough" {
  (idle, duration) = each((1ms, 1000), (1s, 1000), (1s + 1us, 2000), (2500ms, 3000))
  var session = Session(Terms { ..small, idle })
  session.deliver_until(1h)
  expect session.ending == :idle and session.report(0).duration_ms == duration
}

test "quiet time counts from when the last cell with any part of a frame was due" {
  // One cell is due at 300 ms, and a second at 400.
  (last, due) = each(
    (Frame.end, 300ms),
    (Frame.message(""), 300ms),
    (Frame.message(List.filled(1018, 7)), 400ms),
  )
  (extra, duration) = each((0s, 1000), (1us, 2000))
  var session = Session(Terms { ..small, idle: 1s - due + extra })
  session.deliver_until(250ms)
  session.accept(each(0, 1), last, 250ms)
  session.deliver_until(1h)
  expect session.ending == :idle and session.report(0).duration_ms == duration
}

test "a message that arrives just before the checkpoint keeps the session open" {
  var session = Session(Terms { ..small, idle: 1ms })
  session.deliver_until(999ms)
  session.accept(each(0, 1), :message(""), 999ms)
  session.deliver_until(1h)
  expect session.ending == :idle and session.report(0).duration_ms == 2000
}

test "a session isn't idle while a message waits to be written, though filler may wait" {
  reader = each(0, 1)
  var session = Session(Terms { ..small, idle: 2s })
  session.accept(peer_of(reader), :message("hi"), 0s)
  session.run_until(4500ms)
  _ = session.collect(reader)
  session.run_until(9500ms)
  expect session.ending is none

  // The quiet time still counts from when that cell was due.
  session.mark_written(reader)
  session.run_until(1h)
  report = session.report(reader)
  expect report.ending is :idle and report.duration_ms == 10_000 and report.received.messages == 1
}

test "idle comes before a spent budget, and after any other ending on its cell" {
  ending = each(Ending.idle, :finished, :caller_left, :message_too_large, :shutdown)
  side = each(0, 1)
  var session = session_with(each(1, 9), 1h, Terms { ..small, idle: 500ms })
  if ending is :finished {
    for sender in 0..2 { session.accept(sender, :end, 0s) }
  }

  session.deliver_until(999ms)
  match ending {
    :caller_left => session.disconnect(side, 999ms)
    :message_too_large => session.refuse_large_message(side, 999ms)
    :shutdown => session.stop()
    else => {}
  }

  session.deliver_until(1h)
  report = session.report(peer_of(side))
  expect report.ending == ending and report.duration_ms == 1000 and report.pair_revealed_bits == 1
}

test "a stall gives way to idle on its own cell, and doesn't wait for a later checkpoint" {
  (cells, ending) = each((4097, Ending.idle), (4098, Ending.relay_stalled))
  var session = Session(Terms { ..small, interval: 100ms * cells, idle: 1s })
  session.run_until(1h)
  expect session.ending == ending and session.report(0).duration_ms == 409_700
}

test "the longest quiet time runs out too, and with no limit a session goes on" {
  terms = Terms { menu: [1m], interval: 1h, allowance: 0 }
  var limited = Session(Terms { ..terms, idle: 24h }), unlimited = Session(terms)
  limited.deliver_until(100h)
  unlimited.deliver_until(100h)
  expect limited.ending == :idle and limited.schedule.due == 24h and unlimited.ending is none
}

type Step = send(side: Side, size: u16, byte: u8) | pass(ms: u8)

// A message, with the time that it was sent or that its last cell was due.
data Timed { body: List<u8>, at: Duration }

// What one caller did and saw, worked out from the cells alone.
data Diary {
  sent: List<Timed> = [],
  received: List<Timed> = [],
  unread: List<u8> = [],
  cells: Int = 0,
}

fn Session.watch_until(edit self, now: Duration, edit diaries: [Diary; 2]) {
  while @ending is none and @schedule.due <= now {
    due = @schedule.due
    @run_until(due)
    for side in 0..2 {
      edit diary = diaries[side]
      diary.cells += 1
      for payload in @deliver(side) { diary.unread.extend(payload) }
      while frame.first(diary.unread) is some(:message(body)) {
        diary.unread.remove_range(0, 4 + body.size)
        diary.received.push(Timed { body, at: due })
      }
    }
  }
}

test "the messages and the report match what the callers saw" (steps: List<Step>) {
  var session = Session(small), diaries = [Diary {}, Diary {}], now = 0s
  for step in steps {
    match step {
      :send(side, size, byte) => {
        body = List.filled(size, byte)
        session.accept(side, :message(body), now)
        diaries[side].sent.push(Timed { body, at: now })
      }
      :pass(ms) => {
        now += 7ms * ms
        session.watch_until(now, edit diaries)
      }
    }
  }

  for side in 0..2 { session.accept(side, :end, now) }
  session.watch_until(24h, edit diaries)

  for side in 0..2 {
    sent = diaries[1 - side].sent
    Diary { received, unread, cells, .. } = diaries[side]
    expect received.map(message => message.body) == sent.map(message => message.body)
    expect unread == [255, 255, 255, 255]

    delays = List.filled_by(sent.size, i => (received[i].at - sent[i].at).ms())
    report = session.report(side)
    expect report.ending is :finished and report.received == session.report(1 - side).sent
    expect report.received.cells == cells
    expect report.received.messages == sent.size and report.received.undelivered == 0
    expect report.received.wasted_bytes == cells * 1024 - sent.sum(message => message.body.size)
    expect report.received.total_delay_ms == delays.sum()
    expect report.received.max_delay_ms == (delays.max() else 0)
  }
}

const steady: Terms = Terms { menu: [5ms], interval: 1s, allowance: 0 }

test "a hold runs from the frames that reach the limit to the cell that brings them under it" {
  (last, held) = each((List<Frame>(), 54), (List.filled(1, Frame.end), 0))
  var session = Session(steady)
  session.deliver_until(5ms)
  messages = [10_202, 1 << 20].map(size => Frame.message(List.filled(size, 7)))
  session.accept_all(0, messages + last, 6ms)
  session.deliver_until(100ms)
  for side in 0..2 { session.accept(side, :end, 100ms) }
  session.deliver_until(1h)
  expect session.ending == :finished and session.report(0).sent.held_back_ms == held
}

test "holds under a millisecond add up" {
  var session = Session(steady)
  for _ in 0..10 {
    room = max_backlog - session.callers[1].lane.backlog()
    session.accept(0, :message(List.filled(room - 4, 7)), session.schedule.due - 390us)
    session.deliver_until(session.schedule.due)
  }

  expect session.report(0).sent.held_back_ms == 3
}

// Each millisecond, this asks whether a caller that has more to say would have to wait.
test "held_back_ms is all the time that a sender had to wait, and no other time" (seed: u64) {
  set_time_limit(120s)
  var rng = random.new(seed), session = Session(small), waited = [0, 0], now = 0s
  while session.ending is none {
    side = rng.below(2)
    if rng.below(20) == 0 and session.may_send(side) {
      room = max_backlog - session.callers[1 - side].lane.backlog()
      size = (room - 4 + [-1, 0, 1021, 1022, rng.below(9000)][rng.below(5)]).clamp(0, 1 << 20)
      session.accept(side, :message(List.filled(size, 7)), now)
    }

    if rng.below(2000) == 0 { session.accept(side, :end, now) }
    if rng.below(2000) == 0 { session.disconnect(side, now) }
    if rng.below(4000) == 0 { session.refuse_large_message(side, now) }
    if now == 2s + 1ms * Int(seed % 1000) { session.stop() }

    for sender in 0..2 {
      has_more = session.is_listening_to(sender) and session.callers[sender].is_connected
      if has_more and not session.may_send(sender) { waited[sender] += 1 }
    }

    now += 1ms
    session.deliver_until(now)
  }

  for side in 0..2 {
    expect session.report(side).sent.held_back_ms == waited[side]
    expect session.report(side).received.held_back_ms == waited[1 - side]
  }
}
