// Pairs callers, and holds their sessions. All connections share it.
//
// It's edited in place. A shared_state would copy a session's backlog for every cell, and so make a
// cell later the more there was to hide. The price is that a panic here would end the process.
must only panic explicitly

import tasks
import /share/cell { Payload }
import /share/frame { Frame }
import ./report { Report }
import ./session { Session, Side, peer_of }
import ./terms { Terms }

pub const paired = tasks.Notify.new()

pub shared port Board = Switchboard {
  join,
  is_paired,
  accept,
  refuse_large_message,
  stop,
  collect,
  leave,
}

// Two callers' names, in order.
pub data Pair { first: Text, second: Text }
pub data Place { pair: Pair, side: Side }

pub fn place_of(name: Str, peer: Str) -> Place {
  if name < peer {
    Place { pair: Pair { first: name, second: peer }, side: 0 }
  } else {
    Place { pair: Pair { first: peer, second: name }, side: 1 }
  }
}

// Two callers get the two ends of a session exactly when each has named the other.
pub proof fn pairing_is_mutual(name: Str, peer: Str, other: Str, others_peer: Str) {
  require name != peer and other != others_peer

  claim (place_of(name, peer).pair == place_of(other, others_peer).pair
      and place_of(name, peer).side != place_of(other, others_peer).side)
    == (name == others_peer and other == peer)
}

// `has_left` is the side whose connection has ended, while the other's goes on.
type Call { session: Session, started: MonotonicTime, has_left: Side? = none }

pub type Switchboard {
  terms: Terms,
  waiting: Map<Pair, Side> = Map(),
  calls: Map<Pair, Call> = Map(),
}

pub fn Switchboard.new(terms: Terms) -> Switchboard { Switchboard { terms } }

// Returns false if the place is taken, or the pair's last session is still going.
pub fn Switchboard.join(edit self, place: Place, now: MonotonicTime) -> Bool {
  // A session starts only when both places are filled, and never replaces another.
  claim if not (old @calls).has(place.pair) {
    @calls.has(place.pair) == ((old @waiting).get(place.pair) == peer_of(place.side))
  }

  claim if (old @calls).has(place.pair) { not result and identical(self, old self) }

  if @calls.has(place.pair) or @waiting.get(place.pair) == place.side { return false }
  if @waiting.swap_remove(place.pair) is none {
    @waiting[place.pair] = place.side
  } else {
    @calls[place.pair] = Call { session: Session(@terms), started: now }
    paired.wake_all()
  }

  true
}

pub fn Switchboard.is_paired(self, place: Place) -> Bool { @calls.has(place.pair) }

fn Switchboard.call_at(self, place: Place) -> edit Call {
  @calls.get(place.pair) else panic("a call lasts until both of its callers have left")
}

pub fn Switchboard.accept(edit self, place: Place, frames: [Frame], now: MonotonicTime) {
  edit call = @call_at(place)
  elapsed = now - call.started
  call.session.run_until(elapsed)  // A frame can't ride in a cell that was due before it arrived.
  for frame in frames { call.session.accept(place.side, frame, elapsed) }
}

pub fn Switchboard.refuse_large_message(edit self, place: Place) {
  @call_at(place).session.refuse_large_message(place.side)
}

pub fn Switchboard.stop(edit self, place: Place) { @call_at(place).session.stop() }

// What a connection does once it has sent its cells.
pub type Next = listen_until(MonotonicTime) | sleep_until(MonotonicTime) | report(Report) | hang_up

// Returns the payloads of the caller's cells that have come due.
pub fn Switchboard.collect(edit self, place: Place, now: MonotonicTime) -> (List<Payload>, Next) {
  edit call = @call_at(place)
  call.session.run_until(now - call.started)
  payloads = call.session.collect(place.side)
  (payloads, call.next_for(place.side))
}

fn Call.next_for(self, side: Side) -> Next {
  if not @session.callers[side].is_connected { return :hang_up }
  if @session.ending is not none { return :report(@session.report(side)) }
  due = @started + @session.schedule.due
  if @session.is_listening_to(side) and @session.has_room(side) {
    :listen_until(due)
  } else {
    :sleep_until(due)
  }
}

// Gives up a place. The second caller to leave a session gets its report, as side 0 saw it.
pub fn Switchboard.leave(edit self, place: Place) -> Report? {
  if @waiting.swap_remove(place.pair) is not none { return none }
  edit call = try @calls.get(place.pair)
  call.session.disconnect(place.side)
  if call.has_left != peer_of(place.side) {
    call.has_left = place.side
    return none
  }

  report = call.session.report(0)
  @calls.swap_remove(place.pair)
  report
}
