// Signs a caller in, gives it its place, and waits for its peer.
import net
import tasks
import server/auth_throttle
import server/config
import server/listener
import ./input { Input }
import ./pauses { Pauses }
import ./refusal { Refusal }
import ./switchboard { Board, Place, paired, place_of }
import ./timekeeper { handle_shutdown_or_pause }

const max_greeting_size = 1024
const peer_timeout = 60s

// However the connection ends, its Seat is dropped, and that gives up its place.
pub unique type Seat { pub readonly place: Place } cleanup leave(place)

pub fn meet_peer(edit connection: listener.Connection, tokens: config.Tokens) -> Seat {
  (name, peer) = sign_in(edit connection, tokens)
  connection.evict_when_full = :never
  place = place_of(name, peer)
  join(place)
  seat = Seat { place }
  Input.open(place, connection.socket, connection.buffered())
  connection.skip(connection.buffered_size())

  deadline = Clock.monotonic() + peer_timeout
  while not Board.is_paired(place) {
    // A shutdown doesn't end this wait, so it's kept short.
    is_there = tasks.cancel_on_wake(paired, () => {
      tasks.limit_waits(500ms, () => read_ahead(connection.socket, place))
    })

    if Board.is_paired(place) { break }
    if not is_there { fail listener.EndReason.closed }
    if listener.is_draining() { fail Refusal.try_later }
    if Clock.monotonic() >= deadline { fail Refusal.peer_absent }
  }

  seat
}

// Reads the line "call PEER TOKEN", and returns the names of the caller and its peer.
fn sign_in(edit connection: listener.Connection, tokens: config.Tokens) -> (Text, Text) {
  claim if succeeds {
    last auth_throttle.verify_token_text(_, _, known) returned :valid(owner)
      and identical(known, tokens)
      and result.0 == owner
      and result.1 != owner
  }

  connection.mark_idle()
  line = connection.read_line(max_greeting_size)
  greeting = line.utf8() else fail Refusal.bad_greeting
  ["call", peer, token] = greeting.words().list() else fail Refusal.bad_greeting
  name = match auth_throttle.verify_token_text(connection.socket, token, tokens) {
    :valid(owner) => owner
    :invalid => fail Refusal.bad_token
    :try_later => fail Refusal.try_later
  }

  if peer == name or not tokens.has(peer) { fail Refusal.unknown_peer }
  (name, peer)
}

fn join(place: Place) {
  // A pair's balance goes by the real time.
  claim before Board.join(_, now) { last Clock.monotonic() returned time and now == time }

  if Board.join(place, Clock.monotonic()) is some(refusal) { fail refusal }
}

fn leave(place: Place) {
  claim before Board.leave(_, now) { last Clock.monotonic() returned time and now == time }
  claim before Input.pass_on(_, now) { last Clock.monotonic() returned time and now == time }

  now = Clock.monotonic()
  handle_shutdown_or_pause(place, now)
  Input.close(place)
  Pauses.forget(place)
  report = Board.leave(place, now) else return
  Log.line("report for {place.pair.first}, with {place.pair.second}: {report}")
}

// Waits for more from a caller that has no peer yet, and returns false if it has hung up. TCP holds
// a close back behind unread input, so this reads as much as a backlog.
fn read_ahead(socket: net.ConnId, place: Place) -> Bool {
  if not Input.may_read_ahead(place) { return Net.wait_for_close(socket) is not :closed }
  _ = Net.wait_for_any([socket], [])
  Input.read(place) is not :closed
}
