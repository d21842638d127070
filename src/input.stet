// What has been read from each caller, and not yet passed on. The listener's own buffer won't do.
// It reads too little from a caller that's waiting, and only its own task can fill it, whereas
// whichever task runs first after a pause of the relay has to read from both callers.
must only panic explicitly

import net
import /share/frame { Frame, Front, stream_of }
import ./switchboard { Board, Place }
import ./terms { max_backlog }

// Input is handled in steps of one read and this many frames, so that a step is always short. Even
// empty ones fill four cells.
const max_read_size = 64 << 10
const max_frames = 1024

// How long a caller may be silent in the middle of a message.
const max_silence = 60s

// One caller's input.
type Buffer {
  socket: net.ConnId,
  bytes: List<u8>,
  silent_since: MonotonicTime? = none,  // when the relay began to wait for more of a message
}

fn Buffer.front(self) -> Front { frame.front_of(@bytes) }

pub type Reading = more | nothing | closed

fn Buffer.read(edit self) -> Reading {
  claim @bytes.starts_with(old @bytes)
  claim before Net.read_some(from, _, _) { from == old @socket }

  :ok(count) = Net.read_some(@socket, edit @bytes, max_read_size) else return :closed
  if count == 0 { return :nothing }
  @silent_since = none
  :more
}

// Removes the whole frames that the bytes begin with, or as many as one step may handle.
fn Buffer.take_frames(edit self) -> List<Frame> {
  claim old @bytes == stream_of(result) + @bytes and result.size <= 1024

  var frames = List<Frame>(), taken: Size = 0

  // One that was gathered over many reads is too large to copy between two cells.
  if @front() is :whole(size) and size > max_read_size {
    frames.push(frame.take_first(edit @bytes, size))
  }

  while frames.size < max_frames {
    :whole(size) = frame.front_of(@bytes[taken..]) else break
    frames.push(frame.decode(@bytes[taken..], size))
    taken += size
  }

  @bytes.remove_range(0, taken)
  frames
}

pub shared port Input = BufferTable {
  open,
  close,
  is_open,
  places,
  may_read_ahead,
  front,
  patience,
  read,
  read_front,
  pass_on,
}

// Every caller's buffer, by its place. All connections share it, as `Input`.
pub type BufferTable { buffers: Map<Place, Buffer> = Map() }
  // A place is only ever read from the socket that it was opened with.
  claim every method except [at, open] {
    every place, buffer in @buffers {
      (old @buffers).get(place) is some(earlier) and buffer.socket == earlier.socket
    }
  }

pub fn BufferTable.new() -> BufferTable { BufferTable {} }

// `bytes` are what came after the greeting.
pub fn BufferTable.open(edit self, place: Place, socket: net.ConnId, bytes: [u8]) {
  claim @buffers[place].socket == socket and @buffers[place].bytes == bytes
  claim every other: Place {
    other == place or identical(@buffers.get(other), (old @buffers).get(other))
  }

  @buffers[place] = Buffer { socket, bytes }
}

pub fn BufferTable.close(edit self, place: Place) { @buffers.swap_remove(place) }

pub fn BufferTable.is_open(self, place: Place) -> Bool { @buffers.has(place) }

pub fn BufferTable.places(self) -> List<Place> { @buffers.keys() }

fn BufferTable.at(self, place: Place) -> edit Buffer {
  @buffers.get(place) else panic("a caller has a buffer for as long as it has its place")
}

// Whether there's room for more from a caller that has no peer yet.
pub fn BufferTable.may_read_ahead(self, place: Place) -> Bool {
  @at(place).bytes.size < max_backlog
}

pub fn BufferTable.front(self, place: Place) -> Front { @at(place).front() }

// How much longer the caller may be silent, now that the relay is about to wait for it.
pub fn BufferTable.patience(edit self, place: Place, now: MonotonicTime) -> Duration {
  edit buffer = @at(place)
  if buffer.bytes.is_empty() { return forever }
  since = buffer.silent_since else now
  buffer.silent_since = since
  since + max_silence - now
}

// Reads some of what has arrived.
pub fn BufferTable.read(edit self, place: Place) -> Reading { @at(place).read() }

// Reads until the input begins with more than part of a frame, or nothing more has arrived.
pub fn BufferTable.read_front(edit self, place: Place) -> Front {
  edit buffer = @at(place)
  while buffer.front() is :partial and buffer.read() is :more {}
  buffer.front()
}

// Passes on whole frames that have been read, and keeps the rest.
pub fn BufferTable.pass_on(edit self, place: Place, now: MonotonicTime) {
  // What's passed on is exactly what was taken from this caller's own input.
  claim Board.accept.calls.size == 1
  claim (old @buffers)[place].bytes
    == stream_of(Board.accept.calls[0].args.frames) + @buffers[place].bytes
  claim before Board.accept(sender, _, time) { sender == place and time == now }

  // A caller is refused exactly when the size that follows them is over the limit.
  claim (Board.refuse_large_message called)
    == (@buffers[place].bytes.be32(0) is some(header) and 1 << 20 < header < 0xffff_ffff)
  claim before Board.refuse_large_message(sender, _) { sender == place }

  edit buffer = @at(place)
  Board.accept(place, buffer.take_frames(), now)
  if buffer.front() is :too_large { Board.refuse_large_message(place, now) }
}
