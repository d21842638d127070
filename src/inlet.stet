// What has been read from each caller, and not yet passed on. The listener's own buffer won't do.
// It reads too little from a caller that's waiting, and only its own task can fill it, whereas
// whichever task runs first after a pause of the relay has to read from both callers.
must only panic explicitly

import net
import /share/frame { Frame, Front, stream_of }
import ./switchboard { Board, Place }
import ./terms { max_backlog }

// Input is handled in steps of one read and this many frames, so that a step is always short. Even
// empty ones fill four cells.
const max_read_size = 64 << 10
const max_frames = 1024

// How long a caller may be silent in the middle of a message.
const max_silence = 60s

type Inlet {
  socket: net.ConnId,
  bytes: List<u8>,
  silent_since: MonotonicTime? = none,  // when the relay began to wait for more of a message
}

fn Inlet.front(self) -> Front { frame.front_of(@bytes) }

pub type Reading = more | nothing | closed

fn Inlet.read(edit self) -> Reading {
  claim @bytes.starts_with(old @bytes)
  claim before Net.read_some(from, _, _) { from == old @socket }

  :ok(count) = Net.read_some(@socket, edit @bytes, max_read_size) else return :closed
  if count == 0 { return :nothing }
  @silent_since = none
  :more
}

// Removes the whole frames that the bytes begin with, or as many as one step may handle.
fn Inlet.take_frames(edit self) -> List<Frame> {
  claim old @bytes == stream_of(result) + @bytes and result.size <= 1024

  var frames = List<Frame>(), taken: Size = 0

  // One that was gathered over many reads is too large to copy between two cells.
  if @front() is :whole(size) and size > max_read_size {
    frames.push(frame.take_first(edit @bytes, size))
  }

  while frames.size < max_frames {
    :whole(size) = frame.front_of(@bytes[taken..]) else break
    frames.push(frame.decode(@bytes[taken..], size))
    taken += size
  }

  @bytes.remove_range(0, taken)
  frames
}

pub shared port Inlets = Intake {
  open,
  close,
  is_open,
  places,
  may_read_ahead,
  front,
  patience,
  read,
  read_front,
  pass_on,
}

pub type Intake { inlets: Map<Place, Inlet> = Map() }
  // A place is only ever read from the socket that it was opened with.
  claim every method except [at, open] {
    every place, inlet in @inlets {
      (old @inlets).get(place) is some(earlier) and inlet.socket == earlier.socket
    }
  }

pub fn Intake.new() -> Intake { Intake {} }

// `bytes` are what came after the greeting.
pub fn Intake.open(edit self, place: Place, socket: net.ConnId, bytes: [u8]) {
  claim @inlets[place].socket == socket and @inlets[place].bytes == bytes
  claim every other: Place {
    other == place or identical(@inlets.get(other), (old @inlets).get(other))
  }

  @inlets[place] = Inlet { socket, bytes }
}

pub fn Intake.close(edit self, place: Place) { @inlets.swap_remove(place) }

pub fn Intake.is_open(self, place: Place) -> Bool { @inlets.has(place) }

pub fn Intake.places(self) -> List<Place> { @inlets.keys() }

fn Intake.at(self, place: Place) -> edit Inlet {
  @inlets.get(place) else panic("a caller has an inlet for as long as it has its place")
}

// Whether there's room for more from a caller that has no peer yet.
pub fn Intake.may_read_ahead(self, place: Place) -> Bool { @at(place).bytes.size < max_backlog }

pub fn Intake.front(self, place: Place) -> Front { @at(place).front() }

// How much longer the caller may be silent, now that the relay is about to wait for it.
pub fn Intake.patience(edit self, place: Place, now: MonotonicTime) -> Duration {
  edit inlet = @at(place)
  if inlet.bytes.is_empty() { return forever }
  since = inlet.silent_since else now
  inlet.silent_since = since
  since + max_silence - now
}

// Reads some of what has arrived.
pub fn Intake.read(edit self, place: Place) -> Reading { @at(place).read() }

// Reads until the input begins with more than part of a frame, or nothing more has arrived.
pub fn Intake.read_front(edit self, place: Place) -> Front {
  edit inlet = @at(place)
  while inlet.front() is :partial and inlet.read() is :more {}
  inlet.front()
}

// Passes on whole frames that have been read, and keeps the rest.
pub fn Intake.pass_on(edit self, place: Place, now: MonotonicTime) {
  // What's passed on is exactly what was taken from this caller's own input.
  claim Board.accept.calls.size == 1
  claim (old @inlets)[place].bytes
    == stream_of(Board.accept.calls[0].args.frames) + @inlets[place].bytes
  claim before Board.accept(sender, _, time) { sender == place and time == now }

  // A caller is refused exactly when the size that follows them is over the limit.
  claim (Board.refuse_large_message called)
    == (@inlets[place].bytes.be32(0) is some(header) and 1 << 20 < header < 0xffff_ffff)
  claim before Board.refuse_large_message(sender, _) { sender == place }

  edit inlet = @at(place)
  Board.accept(place, inlet.take_frames(), now)
  if inlet.front() is :too_large { Board.refuse_large_message(place, now) }
}
