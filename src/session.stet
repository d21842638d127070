// The rules of one session between two callers. Nothing here waits or reads a clock, and times
// count from the start of the session.
import /share/cell { Payload }
import /share/frame { Frame, stream_of }
import ./caller { Caller }
import ./holds { Holds }
import ./meter { Arrival }
import ./report { Ending, Report }
import ./schedule { Schedule, Tab }
import ./terms { Terms, max_backlog }

// A relay that finds more of a session's cells overdue than this has stalled.
const max_overdue_cells = 4096

pub type Side = Int where 0 <= it <= 1

pub fn peer_of(side: Side) -> Side { 1 - side }

// How far a caller has got with what it has to send.
pub type Speech = open | finished | too_large

pub type Session {
  pub readonly schedule: Schedule,
  pub readonly callers: [Caller; 2] = [Caller(), Caller()],
  pub readonly speech: [Speech; 2] = [:open, :open],
  pub readonly holds: [Holds; 2] = [Holds(), Holds()],  // by sender
  pub readonly quiet_since: Duration = 0s,  // when the last cell with more than filler was due
  pub readonly is_stopping: Bool = false,
  pub readonly ending: Ending? = none,
}
  // A session never says that it finished while anything is unsaid or hasn't been written.
  claim if @ending == :finished {
    every side in 0..2 {
      @speech[side] is :finished
        and @callers[side].lane.backlog() == 0
        and @callers[side].meter.written.stream_bytes == @callers[side].lane.accepted.size
    }
  }

  // A caller has finished only if the last thing that it sent says so.
  claim every side in 0..2 {
    if @speech[side] is :finished {
      @callers[1 - side].lane.accepted.ends_with([255, 255, 255, 255])
    }
  }

  // Only a shutdown or a stall of the relay can end a session between checkpoints. Only those and a
  // spent budget can cut short what a caller is owed.
  claim if @ending == :shutdown { @is_stopping }
  claim if @ending is not none and @ending != :shutdown and @ending != :relay_stalled {
    @schedule.due - @schedule.last_checkpoint >= @schedule.terms.interval and every side in 0..2 {
      if @callers[side].is_connected
          and @speech[side] is not :too_large
          and @ending != :budget_spent {
        @callers[side].lane.backlog() == 0
          and @callers[side].meter.written.stream_bytes == @callers[side].lane.accepted.size
      }
    }
  }

  claim if @ending == :budget_spent { @schedule.is_at_toll() and @schedule.balance() == 0 }
  claim if @ending == :caller_left { not @callers[0].is_connected or not @callers[1].is_connected }
  claim if @ending == :message_too_large { @speech[0] is :too_large or @speech[1] is :too_large }

  // A session is idle only once all has been written, and it has been quiet for its whole limit.
  claim if @ending == :idle {
    @has_been_quiet_too_long() and every side in 0..2 {
      @callers[side].meter.written.stream_bytes == @callers[side].lane.accepted.size
    }
  }

  // No message has had a cell since the quiet time began.
  claim 0s <= @quiet_since <= @schedule.due
  claim every side in 0..2 { @callers[side].meter.all_were_cut_by(@quiet_since) }

  // Only a cell restarts the quiet time.
  claim every method except [run_until, cut_cells] { @quiet_since == old @quiet_since }

  // A message only waits for a cell that was still to come when it arrived.
  claim every side in 0..2 { @callers[side].meter.all_arrived_before(@schedule.due) }

  // A connected caller has been counted one cell for each beat, and one for the report.
  claim every side in 0..2 {
    if @callers[side].is_connected {
      @callers[side].meter.cells == @schedule.past.size + if @ending is none { 0 } else { 1 }
    }
  }

  // However late the relay runs, no more than 16,384 cells wait for a caller, besides the report.
  claim every side in 0..2 {
    @callers[side].meter.unwritten.size <= 16_384 + if @ending is none { 0 } else { 1 }
  }

  // A hold is running exactly while its sender has 1 MiB waiting, and could otherwise send more.
  claim every side in 0..2 {
    (@holds[side].since is not none)
      == (@callers[1 - side].lane.backlog() >= 1 << 20
        and @speech[side] is :open
        and @callers[side].is_connected
        and @ending is none)
  }

  // The methods that can start or stop one each say when.
  claim every method except [
    accept,
    accept_all,
    refuse_large_message,
    disconnect,
    run_until,
    cut_cells,
    end_with,
  ] { @holds == old @holds }

  claim every method { @follows(old self) }

  // Only a check counts against a caller.
  claim every method except [check_progress] {
    every side in 0..2 {
      @callers[side].missed_checks <= old @callers[side].missed_checks
    }
  }

// Whether this is the earlier session, some time later. Its terms and its past cells are the same,
// its pace has changed only by counted choices, and if it had ended, it has no more cells.
pub spec fn Session.follows(self, earlier: Session) -> Bool {
  @schedule.follows(earlier.schedule)
    and (earlier.ending is none
      or (@ending == earlier.ending and identical(@schedule, earlier.schedule)))
}

pub spec fn Session.holds_changed_only_at(self, now: Duration, before: Session) -> Bool {
  every side in 0..2 { @holds[side].changed_only_at(now, before.holds[side]) }
}

// Whether nothing but filler is waiting to be written to a caller that's still there.
spec fn Session.is_quiet(self) -> Bool {
  every caller in @callers {
    if caller.is_connected {
      caller.meter.written.stream_bytes == caller.lane.accepted.size
    }
  }
}

spec fn Session.has_been_quiet_too_long(self) -> Bool {
  @is_quiet() and @schedule.terms.idle is some(limit) and @schedule.due - @quiet_since >= limit
}

pub fn Session.new(terms: Terms, tab: Tab? = none) -> Session {
  proved require if tab is some(given) { given.balance(0s) >= 1 }
  claim identical(result.schedule, Schedule(terms, tab))
  claim result.schedule.terms == terms and result.schedule.past.is_empty()
  claim every holds in result.holds { holds.total == 0s }
  claim result.quiet_since == 0s

  Session { schedule: Schedule(terms, tab) }
}

pub fn Session.is_listening_to(self, sender: Side) -> Bool {
  @ending is none and @speech[sender] is :open
}

pub fn Session.may_send(self, sender: Side) -> Bool {
  @is_listening_to(sender) and not @callers[peer_of(sender)].has_full_backlog()
}

// Whether a sender that's still there has to wait for cells to make room.
fn is_held_back(sender: Side, callers: [Caller; 2]) -> Bool {
  callers[sender].is_connected and callers[peer_of(sender)].has_full_backlog()
}

pub fn Session.accept(edit self, sender: Side, frame: Frame, now: Duration) {
  // The cells that were due before the frame arrived have to be cut first.
  proved require @ending is not none or now < @schedule.due

  // A frame joins the end of the peer's lane, and goes nowhere else.
  claim if (old self).is_listening_to(sender) {
    @callers[1 - sender].lane.accepted == old @callers[1 - sender].lane.accepted + frame.encode()
  }

  claim identical(@callers[sender], old @callers[sender])
  claim if not (old self).is_listening_to(sender) { identical(self, old self) }

  // Each message is noted once for the report, with its size and the time.
  claim @callers[1 - sender].meter.arrivals
    == old @callers[1 - sender].meter.arrivals + match frame {
      :message(body) if (old self).is_listening_to(sender) => [
        Arrival { end: @callers[1 - sender].meter.accepted_bytes, size: body.size, arrived: now },
      ]
      else => []
    }

  // It neither moves a cell nor causes one.
  claim identical(@schedule, old @schedule) and @ending == old @ending
  claim @callers[1 - sender].outbox == old @callers[1 - sender].outbox

  // A hold that it starts or stops is timed by its arrival.
  claim @holds_changed_only_at(now, old self)

  if not @is_listening_to(sender) { return }
  peer = peer_of(sender)
  @callers[peer].enqueue(frame, now)
  if frame is :end {
    @speech[sender] = :finished
    @holds[sender].stop(now)
  } else if is_held_back(sender, @callers) {
    @holds[sender].start(now)
  }
}

// The frames up to and including the first that says that their sender has finished.
spec fn through_end(frames: [Frame]) -> [Frame] {
  if frames.find_where(frame => frame is :end) is some(at) { frames[..at + 1] } else { frames }
}

// Whether the sender's frames have joined its peer's lane in order, with each message noted once
// for the report, and no cell has been moved, changed or caused.
pub spec fn Session.has_taken(
  self,
  before: Session,
  sender: Side,
  frames: [Frame],
  now: Duration,
) -> Bool {
  heard = if before.is_listening_to(sender) { through_end(frames) } else { [] }
  peer = @callers[1 - sender]
  was = before.callers[1 - sender]
  peer.lane.accepted == was.lane.accepted + stream_of(heard)
    and peer.meter.arrivals.size
      == was.meter.arrivals.size + heard.count(frame => frame is :message(_))
    and (every i, message in peer.meter.arrivals {
      if i < was.meter.arrivals.size {
        message == was.meter.arrivals[i]
      } else {
        message.arrived == now
      }
    })
    and peer.outbox == was.outbox
    and peer.is_connected == was.is_connected
    and @holds_changed_only_at(now, before)
    and identical(@callers[sender], before.callers[sender])
    and identical(@schedule, before.schedule)
    and @ending == before.ending
}

pub fn Session.accept_all(edit self, sender: Side, frames: [Frame], now: Duration) {
  proved require @ending is not none or now < @schedule.due
  claim @has_taken(old self, sender, frames, now)

  for at, frame in frames {
    // The claim holds of the frames so far, and the session listens until one of them is the end.
    invariant @has_taken(old self, sender, frames[..at], now)
    invariant @is_listening_to(sender)
      == ((old self).is_listening_to(sender) and not frames[..at].any(each => each is :end))

    prove if @is_listening_to(sender) {
      through_end(frames[..at]) == frames[..at]
        and through_end(frames[..at + 1]) == frames[..at] + [frame]
    }

    prove if frames[..at].any(each => each is :end) {
      through_end(frames[..at + 1]) == through_end(frames[..at])
    }

    @accept(sender, frame, now)
  }
}

pub fn Session.refuse_large_message(edit self, sender: Side, now: Duration) {
  proved require @ending is not none or now < @schedule.due
  claim identical(self, Session { ..old self, speech: @speech, holds: @holds })
  claim not @is_listening_to(sender) and @holds_changed_only_at(now, old self)

  if @is_listening_to(sender) { @speech[sender] = :too_large }
  @holds[sender].stop(now)
}

pub fn Session.disconnect(edit self, side: Side, now: Duration) {
  proved require @ending is not none or now < @schedule.due

  // Until a checkpoint, the peer's cells go on as if nothing had happened.
  claim identical(@schedule, old @schedule) and @ending == old @ending
  claim identical(@callers[1 - side], old @callers[1 - side]) and not @callers[side].is_connected
  claim identical(@callers[side].meter, old @callers[side].meter)
  claim @holds_changed_only_at(now, old self)

  @callers[side].disconnect()
  @holds[side].stop(now)
}

// Makes the next cell the last.
pub fn Session.stop(edit self) {
  claim identical(self, Session { ..old self, is_stopping: true })

  @is_stopping = true
}

pub fn Session.collect(edit self, side: Side) -> List<Payload> {
  claim result == old @callers[side].outbox and identical(@schedule, old @schedule)
  claim identical(@callers[side].lane, old @callers[side].lane)

  @callers[side].collect()
}

// Whether one more of the caller's cells counts as written, and none has been moved or changed.
pub spec fn Session.has_written_cell(self, before: Session, side: Side) -> Bool {
  caller = @callers[side]
  was = before.callers[side]
  [caller.meter.written] + caller.meter.unwritten.items() == was.meter.unwritten.items()
    and identical(caller.lane, was.lane)
    and caller.outbox == was.outbox
    and caller.is_connected == was.is_connected
    and identical(@callers[1 - side], before.callers[1 - side])
    and identical(@schedule, before.schedule)
    and @ending == before.ending
}

pub fn Session.mark_written(edit self, side: Side) { @callers[side].mark_written() }

// Whether a check has counted against just the callers that had cells waiting, and has left their
// cells and the schedule alone.
pub spec fn Session.has_checked(self, before: Session) -> Bool {
  identical(self, Session { ..before, callers: @callers }) and every side in 0..2 {
    was = before.callers[side]
    caller = @callers[side]
    caller.missed_checks == was.missed_checks + (if was.outbox.is_empty() { 0 } else { 1 })
      and identical(caller.lane, was.lane)
      and identical(caller.meter, was.meter)
      and caller.outbox == was.outbox
      and caller.is_connected == was.is_connected
  }
}

// Notes which callers have cells waiting.
pub fn Session.check_progress(edit self) {
  claim @has_checked(old self)

  @callers[0].check_progress()
  @callers[1].check_progress()
}

// Cuts every cell that's due by `now`. If it finds too many overdue, it takes the relay to have
// stalled, so it has to be called regularly even while no connection is ready for a cell.
// With `may_idle` false, none of those cells ends the session as idle.
pub fn Session.run_until(edit self, now: Duration, may_idle: Bool = true) {
  claim @ending is not none or @schedule.due > now
  claim if old @schedule.due > now { identical(self, old self) }

  // No cell is early, and each connected caller gets one for every beat of the schedule.
  claim every i in old @schedule.past.size..@schedule.past.size { @schedule.past[i].due <= now }
  claim if @ending != old @ending { @schedule.due <= now }
  claim every side in 0..2 {
    if @callers[side].is_connected {
      @callers[side].outbox.size - old @callers[side].outbox.size
        == @schedule.past.size - old @schedule.past.size
    }
  }

  // The relay has stalled only if it cut 4,096 cells here, and the next was overdue too. It cuts no
  // more than that while there's a caller to get them.
  spec limit = (old @schedule).past.size + 4096
  claim if @ending == :relay_stalled and old @ending is none { @schedule.past.size == limit }
  claim if @callers[0].is_connected or @callers[1].is_connected { @schedule.past.size <= limit }

  // Those cells wait to be collected. A caller is dropped only for leaving 4,096 of them when it
  // was lagging already, or for having 16,384 unwritten, so one pause alone drops nobody.
  claim every side in 0..2 { @callers[side].collected == old @callers[side].collected }
  claim every side in 0..2 {
    @callers[side].is_connected == old @callers[side].is_connected
      or (not @callers[side].is_connected
        and ((@callers[side].outbox.size >= 4096 and old @callers[side].missed_checks >= 2)
          or @callers[side].meter.unwritten.size == 16_384))
  }

  // The pace changes only by a counted choice at a checkpoint, while the allowance lasts.
  claim if @schedule.choices == old @schedule.choices { @schedule.pace == old @schedule.pace }
  claim if old @schedule.choices == @schedule.terms.allowance {
    @schedule.pace == old @schedule.pace
  }

  // Before the next checkpoint, whatever is waiting, there's no choice, and no end but a shutdown
  // or a stall.
  claim if now - old @schedule.last_checkpoint < @schedule.terms.interval {
    @schedule.choices == old @schedule.choices
      and (@ending == old @ending or old @is_stopping or @ending == :relay_stalled)
  }

  // A session that stays quiet does end, within an interval and a pace of when its limit runs out.
  // If a write was late, that counts from the last checkpoint that it held up.
  spec terms = old @schedule.terms
  spec stays_quiet = (old self).is_quiet() and may_idle
  claim if stays_quiet and terms.idle is some(idle) and @ending is none {
    now - max(old @quiet_since + idle, old @schedule.last_checkpoint)
      < terms.interval + terms.slowest()
  }

  claim if not may_idle and old @ending is none { @ending != :idle }

  // After a shutdown, the next cell is the last.
  claim @is_stopping == old @is_stopping
  claim if @is_stopping { identical(@schedule, old @schedule) }
  claim if @is_stopping and @ending != old @ending { @ending == :shutdown }

  // The relay adds nothing of its own to what the callers sent.
  claim @speech == old @speech
  claim every side in 0..2 {
    @callers[side].lane.accepted == old @callers[side].lane.accepted
  }

  // Every beat does as `ending_now` says, so what that claims is true at each of them.
  claim before Session.ending_now(_, idles, _) { idles == may_idle }
  claim before Session.cut_cells(_) { last Session.ending_now returned none }
  claim before Session.end_with(_, ending) {
    last Session.ending_now returned found and found == ending
  }

  // What `cut_cells` and `end_with` claim of a choice, a delay and a hold is true at each too.
  claim never uses Holds.start
  claim never uses Holds.stop except [Session.cut_cells, Session.end_with]
  claim never uses Schedule.advance except [Session.cut_cells]
  claim never uses Caller.cut_cell except [Session.cut_cells]

  var count: Size = 0
  while @ending is none and @schedule.due <= now {
    // Each turn of the loop adds a beat, except for one that ends the session.
    invariant @schedule.past.size
      == old @schedule.past.size + count - if @ending is none or count == 0 { 0 } else { 1 }

    invariant if now - old @schedule.last_checkpoint < @schedule.terms.interval {
      @schedule.last_checkpoint == old @schedule.last_checkpoint
        and @schedule.choices == old @schedule.choices
        and (@ending == old @ending or old @is_stopping or @ending == :relay_stalled)
    }

    // A quiet session stays so, and passes no checkpoint beyond its limit. If a caller has left,
    // its lane may still be draining, but then the next checkpoint ends the session anyway.
    invariant if stays_quiet and terms.idle is some(idle) and @ending is none {
      @is_quiet()
        and (@quiet_since == old @quiet_since
          or not @callers[0].is_connected
          or not @callers[1].is_connected)
        and (@schedule.last_checkpoint == old @schedule.last_checkpoint
          or @schedule.last_checkpoint - old @quiet_since < idle)
    }

    has_stalled = count == max_overdue_cells and @has_caller()
    if @ending_now(may_idle, has_stalled) is some(ending) {
      @end_with(ending)
    } else {
      @cut_cells()
    }

    count += 1
  }
}

fn Session.has_caller(self) -> Bool { @callers[0].is_connected or @callers[1].is_connected }

// Whether each connected caller has been counted the cell that was due, and any hold that stopped
// ran to that time, however late the cell was cut. The relay has added nothing of its own to what
// the callers sent.
spec fn Session.has_counted_beat(self, before: Session) -> Bool {
  @holds_changed_only_at(before.schedule.due, before) and every side in 0..2 {
    caller = @callers[side]
    was = before.callers[side]
    caller.lane.accepted == was.lane.accepted
      and if caller.is_connected {
        caller.meter.has_counted_cell(was.meter, before.schedule.due)
      }
  }
}

// Gives both callers the cell that's due, and moves on to the next.
fn Session.cut_cells(edit self) {
  proved require @ending is none and @ending_now(may_idle: false, has_stalled: false) is none
  claim @ending is none and @has_counted_beat(old self)
  claim @schedule.due == old @schedule.due + @schedule.pace
  claim every side in 0..2 {
    if @callers[side].is_connected {
      @callers[side].outbox.size == old @callers[side].outbox.size + 1
    }
  }

  // Quiet time starts again exactly when a cell takes something from a backlog.
  claim if every side in 0..2 {
    @callers[side].lane.carried.size == old @callers[side].lane.carried.size
  } {
    @quiet_since == old @quiet_since
  } else {
    @quiet_since == old @schedule.due
  }

  // A choice goes by the larger backlog, since both directions have a cell at every beat. If a
  // sender was being held back, it's the fastest pace.
  spec had_full_backlog = any side in 0..2 { old @callers[side].lane.backlog() >= 1 << 20 }
  claim if @schedule.choices != old @schedule.choices and had_full_backlog {
    @schedule.pace == @schedule.terms.menu[0]
  }

  claim if @schedule.choices != old @schedule.choices and not had_full_backlog {
    every side in 0..2 {
      if @callers[side].lane.backlog() >= @callers[1 - side].lane.backlog() {
        @schedule.pace == @schedule.terms.choose_pace(@callers[side].lane.backlog())
      }
    }
  }

  due = @schedule.due
  backlog_before = larger_backlog(@callers)
  if backlog_before > 0 { @quiet_since = due }
  for side in 0..2 { @callers[side].cut_cell(due) }
  for sender in 0..2 {
    if not is_held_back(sender, @callers) { @holds[sender].stop(due) }
  }

  @schedule.advance(backlog_to_clear(backlog_before, larger_backlog(@callers)))
}

fn larger_backlog(callers: [Caller; 2]) -> Size {
  max(callers[0].lane.backlog(), callers[1].lane.backlog())
}

// What a choice goes by, given the backlog before and after its cell. A full one still counts as
// full, since the cell may take it just under its limit while the sender is holding much more.
fn backlog_to_clear(before: Size, after: Size) -> Size {
  if before >= max_backlog { max_backlog } else { after }
}

// Ends the session, whose report is then the cell that's due.
fn Session.end_with(edit self, ending: Ending) {
  proved require @ending is none
    and @ending_now(may_idle: ending is :idle, has_stalled: ending is :relay_stalled) == ending
  claim @ending == ending and @has_counted_beat(old self)
  claim identical(@schedule, old @schedule) and @quiet_since == old @quiet_since
  claim every side in 0..2 { identical(@callers[side].lane, old @callers[side].lane) }

  for side in 0..2 {
    @callers[side].count_report_cell(@schedule.due)
    @holds[side].stop(@schedule.due)
  }

  @ending = ending
}

// The ending that the next cell brings, if any. A shutdown wins over everything. At a checkpoint,
// next comes having nothing more to carry, for which side 0's fault is given before side 1's. After
// that come being idle and a spent budget. A stall, at any cell, gives way to all of those.
fn Session.ending_now(self, may_idle: Bool, has_stalled: Bool) -> Ending? {
  // Only a shutdown or a stall can end a session between checkpoints.
  claim if result is not none and not has_stalled {
    @is_stopping or @schedule.due - @schedule.last_checkpoint >= @schedule.terms.interval
  }

  // Going on with no bit to pay for it ends the session, unless it would end here anyway.
  claim (result == :budget_spent)
    == (@schedule.is_at_toll()
      and @schedule.balance() == 0
      and not @is_stopping
      and (@is_owed_more(0) or @is_owed_more(1))
      and not (may_idle and @has_been_quiet_too_long()))

  // A checkpoint ends a session that has been quiet for too long. That's as idle, unless the relay
  // is stopping, a caller is at fault or both have finished.
  spec is_timed_out = @schedule.is_at_checkpoint() and @has_been_quiet_too_long() and may_idle
  claim if is_timed_out {
    result is some(ending) and ending is not (:budget_spent | :relay_stalled)
  }

  claim (result == :idle)
    == (is_timed_out
      and not @is_stopping
      and (every side in 0..2 {
        @callers[side].is_connected and @speech[side] is not :too_large
      })
      and any side in 0..2 { @speech[side] is :open })

  // A session does end at the first checkpoint by which all has been said and carried.
  claim if @schedule.is_at_checkpoint() and @has_nothing_left() {
    result is not none and result != :budget_spent
  }

  if @is_stopping { return :shutdown }
  if @schedule.is_at_checkpoint() {
    if not @is_owed_more(0) and not @is_owed_more(1) {
      return @fault(0) else @fault(1) else :finished
    }

    if may_idle and @is_idle() { return :idle }
    if not @schedule.can_go_on() { return :budget_spent }
  }

  if has_stalled { :relay_stalled } else { none }
}

// A stall ends the session, and gives way to any other reason to end it at that cell.
pub proof fn stall_comes_last(session: Session, may_idle: Bool) {
  spec otherwise = session.ending_now(may_idle, has_stalled: false)
  claim otherwise != :relay_stalled
  claim session.ending_now(may_idle, has_stalled: true) == (otherwise else :relay_stalled)
}

// The ending of a session that both callers left before any cell could end it.
fn Session.ending_if_abandoned(self) -> Ending {
  if @is_stopping { :shutdown } else { :caller_left }
}

spec fn Session.has_nothing_left(self) -> Bool {
  every side in 0..2 {
    (@speech[side] is not :open or not @callers[side].is_connected)
      and (@callers[side].meter.written.stream_bytes == @callers[side].lane.accepted.size
        or not @callers[side].is_connected)
  }
}

pub fn Session.is_about_to_idle(self) -> Bool {
  @ending is none and @ending_now(may_idle: true, has_stalled: false) == :idle
}

// Whether all has been written, and the session has been quiet for too long when its next cell is
// due.
fn Session.is_idle(self) -> Bool {
  limit = @schedule.terms.idle else return false
  @callers[0].meter.has_written_all()
    and @callers[1].meter.has_written_all()
    and @schedule.due - @quiet_since >= limit
}

fn Session.fault(self, side: Side) -> Ending? {
  if @speech[side] is :too_large { return :message_too_large }
  if @callers[side].is_connected { none } else { :caller_left }
}

// Whether this caller has kept to the protocol, and there is or may be more for it.
fn Session.is_owed_more(self, side: Side) -> Bool {
  peer = peer_of(side)
  may_send_more = @speech[peer] is :open and @callers[peer].is_connected
  @fault(side) is none and (may_send_more or not @callers[side].meter.has_written_all())
}

// A session that hasn't ended only needs a report once both callers have left it.
pub fn Session.report(self, side: Side) -> Report {
  claim result.pace_choices == @schedule.choices and result.pace_choices <= result.allowance
  claim result.allowance == @schedule.terms.allowance and result.duration_ms == @schedule.due.ms()
  claim result.revealed_bits == @schedule.revealed_bits()
  claim if @schedule.tab is some(tab) {
    result.pair_revealed_bits == tab.account.paid
      and tab.account.paid == @schedule.paid_before + result.revealed_bits
      and result.budget_left is some(left)
      and left == tab.account.balance(tab.started + @schedule.due)
      and 0 <= left <= tab.account.budget.bits
  } else {
    result.pair_revealed_bits is none and result.budget_left is none
  }

  claim if @ending is not none { result.ending == @ending }
  claim if @ending is none and not @is_stopping { result.ending is :caller_left }

  // The harm: once it has been told to stop, a session doesn't blame a caller for ending.
  claim if @is_stopping and @ending is none { result.ending is :shutdown }
  claim @callers[side].meter.is_told_by(result.received)
  claim @callers[1 - side].meter.is_told_by(result.sent)
  claim result.sent.held_back_ms == @holds[side].total.ms()
  claim result.received.held_back_ms == @holds[1 - side].total.ms()

  // The harm: a caller is never told that all went well, or all was quiet, when a message was lost.
  claim if result.ending is :finished | :idle {
    result.sent.undelivered == 0 and result.received.undelivered == 0
  }

  // Nor are callers cut off as idle while they're talking: every message had its last cell the
  // whole of the limit before the report's.
  claim if result.ending is :idle {
    @schedule.terms.idle is some(limit)
      and @callers[side].meter.delays.size == @callers[side].meter.arrivals.size
      and @callers[side].meter.all_were_cut_by(@schedule.due - limit)
  }

  Report {
    ending: @ending else @ending_if_abandoned(),
    duration_ms: @schedule.due.ms(),
    pace_choices: @schedule.choices,
    allowance: @schedule.terms.allowance,
    revealed_bits: @schedule.revealed_bits(),
    pair_revealed_bits: @schedule.tab.map(tab => Int(tab.account.paid)),
    budget_left: @schedule.balance(),
    sent: @callers[peer_of(side)].meter.tally(@holds[side].total),
    received: @callers[side].meter.tally(@holds[peer_of(side)].total),
  }
}
