// Pairs callers, and holds their sessions and accounts. All connections share it.
//
// It's edited in place. A shared_state would copy a session's backlog for every cell, and so make a
// cell later the more there was to hide. The price is that a panic here would end the process.
must only panic explicitly

import tasks
import /share/cell { Payload }
import /share/frame { Frame }
import ./account { Account, Budget }
import ./caller { without_filler }
import ./refusal { Refusal }
import ./report { Report }
import ./schedule { Tab }
import ./session { Session, Side, peer_of }
import ./terms { Terms }

pub const paired = tasks.Notify.new()

pub shared port Board = Switchboard {
  has_idle_time,
  join,
  is_paired,
  may_send,
  next_due,
  is_about_to_idle,
  accept,
  refuse_large_message,
  stop,
  collect,
  mark_written,
  keep_time,
  leave,
}

// Two callers' names, in order.
pub data Pair { first: Text, second: Text }
pub data Place { pair: Pair, side: Side }

pub fn place_of(name: Str, peer: Str) -> Place {
  if name < peer {
    Place { pair: Pair { first: name, second: peer }, side: 0 }
  } else {
    Place { pair: Pair { first: peer, second: name }, side: 1 }
  }
}

// Two callers get the two ends of a session exactly when each has named the other.
pub proof fn pairing_is_mutual(name: Str, peer: Str, other: Str, others_peer: Str) {
  require name != peer and other != others_peer

  claim (place_of(name, peer).pair == place_of(other, others_peer).pair
      and place_of(name, peer).side != place_of(other, others_peer).side)
    == (name == others_peer and other == peer)
}

// `has_left` is the side whose connection has ended, while the other's goes on.
type Call { session: Session, started: MonotonicTime, has_left: Side? = none }
  claim if @has_left is some(side) { not @session.callers[side].is_connected }

// For claims: the session once every cell that's due by `now` has been cut.
fn Call.session_at(self, now: MonotonicTime, may_idle: Bool = true) -> Session {
  var session = copy @session
  session.run_until(now - @started, may_idle)
  session
}

// For claims: the same, once that side has left at `now`.
fn Call.session_without(self, side: Side, now: MonotonicTime) -> Session {
  var session = @session_at(now)
  session.disconnect(side, now - @started)
  session
}

pub type Switchboard {
  terms: Terms,
  budget: Budget?,
  waiting: Map<Pair, Side> = Map(),
  calls: Map<Pair, Call> = Map(),
  accounts: Map<Pair, Account> = Map(),  // as each pair's last session left it
}
  claim every pair, call in @calls {
    not @waiting.has(pair) and call.session.schedule.terms == @terms
  }

  // With a budget, every session pays, by its own clock, from what its pair's last session left.
  claim every _, account in @accounts { account.budget == @budget }
  claim every pair, call in @calls {
    if call.session.schedule.tab is some(tab) {
      tab.started == call.started
        and tab.account.budget == @budget
        and if @accounts.get(pair) is some(earlier) {
          tab.account.follows(earlier) and call.session.schedule.paid_before == earlier.paid
        } else {
          call.session.schedule.paid_before == 0
        }
    } else {
      @budget is none
    }
  }

  // Only the end of a session changes what it left.
  claim every method except [call_at] { @budget == old @budget }
  claim every method except [call_at, leave] { identical(@accounts, old @accounts) }

  // Nothing restarts a session's clock, or takes back its past.
  claim every method except [call_at] {
    every pair, call in @calls {
      if (old @calls).get(pair) is some(earlier) {
        call.started == earlier.started and call.session.follows(earlier.session)
      }
    }
  }

// Whether every other pair's session, account and place in waiting is just as it was.
spec fn Switchboard.differs_only_at(self, pair: Pair, before: Switchboard) -> Bool {
  @terms == before.terms and every other: Pair {
    other == pair
      or (identical(@calls.get(other), before.calls.get(other))
        and identical(@accounts.get(other), before.accounts.get(other))
        and @waiting.get(other) == before.waiting.get(other))
  }
}

pub fn Switchboard.new(terms: Terms, budget: Budget? = none) -> Switchboard {
  Switchboard { terms, budget }
}

pub fn Switchboard.has_idle_time(self) -> Bool { @terms.idle is not none }

// What the pair's next session will start from, or none if there's no budget.
fn Switchboard.account_of(self, pair: Pair) -> Account? {
  budget = try @budget
  if @accounts.get(pair) is some(account) { account } else { Account(budget) }
}

// Gives the caller its place, or returns why not.
pub fn Switchboard.join(edit self, place: Place, now: MonotonicTime) -> Refusal? {
  spec account = (old self).account_of(place.pair)
  spec is_spent = account is some(it) and it.balance(now) <= 0

  // A session starts only when both places are filled, and never replaces another.
  claim if not (old @calls).has(place.pair) and not is_spent {
    @calls.has(place.pair) == ((old @waiting).get(place.pair) == peer_of(place.side))
  }

  claim if result is not none { identical(self, old self) }
  claim @differs_only_at(place.pair, old self)

  // A free place is given unless the pair has no bits, and a new session has nothing left over from
  // another but the account.
  claim if (old @calls).has(place.pair) or (old @waiting).get(place.pair) == place.side {
    result == :busy
  } else if is_spent {
    result == :budget_spent
  } else {
    result is none
  }

  claim if result is none and not @calls.has(place.pair) { @waiting.get(place.pair) == place.side }
  claim if result is none and @calls.get(place.pair) is some(call) {
    session = Session(@terms, account.map(it => Tab { account: it, started: now }))
    identical(call, Call { session, started: now, has_left: none })
  }

  if @calls.has(place.pair) or @waiting.get(place.pair) == place.side { return :busy }
  tab = @account_of(place.pair).map(it => Tab { account: it, started: now })
  if tab is some(it) and it.balance(0s) <= 0 { return :budget_spent }
  if @waiting.swap_remove(place.pair) is none {
    @waiting[place.pair] = place.side
  } else {
    @calls[place.pair] = Call { session: Session(@terms, tab), started: now }
    paired.wake_all()
  }

  none
}

pub fn Switchboard.is_paired(self, place: Place) -> Bool { @calls.has(place.pair) }

fn Switchboard.call_at(self, place: Place) -> edit Call {
  @calls.get(place.pair) else panic("a call lasts until both of its callers have left")
}

pub fn Switchboard.may_send(self, place: Place) -> Bool {
  @call_at(place).session.may_send(place.side)
}

pub fn Switchboard.next_due(self, place: Place) -> MonotonicTime {
  call = @call_at(place)
  call.started + call.session.schedule.due
}

pub fn Switchboard.is_about_to_idle(self, place: Place) -> Bool {
  @call_at(place).session.is_about_to_idle()
}

pub fn Switchboard.accept(edit self, place: Place, frames: [Frame], now: MonotonicTime) {
  spec before = (old @calls)[place.pair]
  spec is_heard = before.session.is_listening_to(place.side) and not frames.is_empty()

  // The frames reach this caller's peer and nobody else, in cells that are still to come.
  claim @calls[place.pair].session.has_taken(
    before.session_at(now, may_idle: not is_heard),
    place.side,
    frames,
    now - before.started,
  )
  claim @differs_only_at(place.pair, old self)

  // The harm: however late the relay comes to a caller's frames, the session isn't idle over them.
  claim if is_heard { @calls[place.pair].session.ending != :idle }

  edit call = @call_at(place)
  elapsed = now - call.started
  has_spoken = call.session.is_listening_to(place.side) and not frames.is_empty()

  // A frame can't ride in a cell that was due before it was taken. But it may have come at any time
  // in a pause, so none of those cells can find the session idle.
  call.session.run_until(elapsed, may_idle: not has_spoken)
  call.session.accept_all(place.side, frames, elapsed)
}

pub fn Switchboard.refuse_large_message(edit self, place: Place, now: MonotonicTime) {
  spec before = (old @calls)[place.pair]

  claim @differs_only_at(place.pair, old self)
  claim not @calls[place.pair].session.is_listening_to(place.side)
  claim @calls[place.pair].session.speech[1 - place.side] == before.session.speech[1 - place.side]
  claim @calls[place.pair].session.holds_changed_only_at(
    now - before.started,
    before.session_at(now),
  )

  edit call = @call_at(place)
  elapsed = now - call.started
  call.session.run_until(elapsed)
  call.session.refuse_large_message(place.side, elapsed)
}

pub fn Switchboard.stop(edit self, place: Place) {
  claim @differs_only_at(place.pair, old self) and @calls[place.pair].session.is_stopping

  @call_at(place).session.stop()
}

// What a connection does once it has sent its cells.
pub type Next = listen_until(MonotonicTime) | sleep_until(MonotonicTime) | report(Report) | hang_up

// Returns the payloads of the caller's cells that have come due.
pub fn Switchboard.collect(edit self, place: Place, now: MonotonicTime) -> (List<Payload>, Next) {
  spec before = (old @calls)[place.pair].session_at(now)
  spec caller = before.callers[place.side]

  // The caller gets its own cells, each just once, and nobody else's.
  claim result.0 == caller.outbox
    and @calls[place.pair].session.callers[place.side].outbox.is_empty()
  claim @calls[place.pair].session.callers[place.side].collected
    == caller.collected + without_filler(result.0)
  claim @calls[place.pair].session.callers[place.side].missed_checks == 0
  claim identical(@calls[place.pair].session.callers[place.side].lane, caller.lane)
  claim identical(
    @calls[place.pair].session.callers[1 - place.side],
    before.callers[1 - place.side],
  )
  claim identical(@calls[place.pair].session.schedule, before.schedule)
  claim @differs_only_at(place.pair, old self)

  // It's told to come back just when its next cell is due, or else given its own report. That
  // waits until there's no cell left to write, since it counts what was written.
  spec next_due = (old @calls)[place.pair].started + before.schedule.due
  spec may_send = before.ending is none
    and before.speech[place.side] is :open
    and before.callers[1 - place.side].lane.backlog() < 1 << 20
  spec is_over = before.ending is not none and result.0.is_empty()
  claim (result.1 is :hang_up) == not caller.is_connected
  claim match result.1 {
    :listen_until(due) => due == next_due and may_send
    :sleep_until(due) => not is_over and due == next_due and not may_send
    :report(report) => is_over and report == before.report(place.side)
    :hang_up => true
  }

  edit call = @call_at(place)
  call.session.run_until(now - call.started)
  payloads = call.session.collect(place.side)
  next = call.next_for(place.side, has_cells: not payloads.is_empty())
  (payloads, next)
}

fn Call.next_for(self, side: Side, has_cells: Bool) -> Next {
  if not @session.callers[side].is_connected { return :hang_up }
  if @session.ending is not none and not has_cells { return :report(@session.report(side)) }
  due = @started + @session.schedule.due
  if @session.may_send(side) { :listen_until(due) } else { :sleep_until(due) }
}

// Notes that one more of the cells that the caller collected has been written to its connection.
pub fn Switchboard.mark_written(edit self, place: Place) {
  claim @calls[place.pair].session.has_written_cell((old @calls)[place.pair].session, place.side)
  claim @differs_only_at(place.pair, old self)

  @call_at(place).session.mark_written(place.side)
}

// Cuts every session's cells that are due, and may then note which callers have some waiting.
pub fn Switchboard.keep_time(edit self, now: MonotonicTime, checks_progress: Bool) {
  claim @waiting == old @waiting
  claim every pair, before in old @calls {
    @calls.get(pair) is some(call) and call.has_kept_time(before, now, checks_progress)
  }

  for _, edit call in @calls { call.keep_time(now, checks_progress) }
}

spec fn Call.has_kept_time(self, before: Call, now: MonotonicTime, checks_progress: Bool) -> Bool {
  @started == before.started
    and @has_left == before.has_left
    and @session.follows(before.session)
    and if checks_progress {
      @session.has_checked(before.session_at(now))
    } else {
      identical(@session, before.session_at(now))
    }
}

fn Call.keep_time(edit self, now: MonotonicTime, checks_progress: Bool) {
  claim @has_kept_time(old self, now, checks_progress)

  @session.run_until(now - @started)
  if checks_progress { @session.check_progress() }
}

// Gives up a place. The second caller to leave a session gets its report, as side 0 saw it.
pub fn Switchboard.leave(edit self, place: Place, now: MonotonicTime) -> Report? {
  claim @differs_only_at(place.pair, old self) and not @waiting.has(place.pair)
  claim if not (old @calls).has(place.pair) { result is none and not @calls.has(place.pair) }

  // A session stays, with the peer's cells untouched, until the peer has left too.
  claim if (old @calls).get(place.pair) is some(before) {
    if before.has_left == 1 - place.side {
      result == before.session_without(place.side, now).report(0) and not @calls.has(place.pair)
    } else {
      result is none
        and @calls.get(place.pair) is some(after)
        and after.has_left == place.side
        and identical(after.session, before.session_without(place.side, now))
    }
  }

  // The pair then keeps its account, with just the bits that were reported added to its sum.
  claim if result is none { identical(@accounts, old @accounts) }
  claim if result is some(report) and (old self).account_of(place.pair) is some(earlier) {
    @accounts.get(place.pair) is some(account)
      and (old @calls)[place.pair].session_at(now).schedule.tab is some(tab)
      and identical(account, tab.account)
      and account.follows(earlier)
      and account.paid == earlier.paid + report.revealed_bits
      and report.pair_revealed_bits == account.paid
  }

  if @waiting.swap_remove(place.pair) is not none { return none }
  edit call = try @calls.get(place.pair)
  elapsed = now - call.started
  call.session.run_until(elapsed)
  call.session.disconnect(place.side, elapsed)
  if call.has_left != peer_of(place.side) {
    call.has_left = place.side
    return none
  }

  report = call.session.report(0)
  if call.session.schedule.tab is some(tab) { @accounts[place.pair] = tab.account }
  @calls.swap_remove(place.pair)
  report
}
