// What has been read from one caller, and not yet passed on. The listener's own buffer won't do,
// since it reads too little from a caller that's waiting.
import net
import tasks
import server/listener { EndReason }
import /share/frame { Frame, stream_of }
import ./terms { max_backlog }

// Input is handled in steps of one read and this many frames, so that a step is always short. Even
// empty ones fill four cells.
const max_read_size = 64 << 10
const max_frames = 1024

// How long a caller may be silent in the middle of a message.
const max_silence = 60s

pub type Inlet {
  socket: net.ConnId,
  pub readonly bytes: List<u8>,
  silent_since: MonotonicTime? = none,  // when the relay began to wait for more of a message
}

pub fn Inlet.new(socket: net.ConnId, bytes: [u8]) -> Inlet {
  claim result.bytes == bytes

  Inlet { socket, bytes }
}

// Whether the bytes begin with a whole frame, or with a size that's over the limit.
pub fn Inlet.has_frame(self) -> Bool {
  (frame.first_size(@bytes) is not none) catch frame.TooLarge(_) { true }
}

// Waits for more from a caller that has no peer yet, and returns false if it has hung up. TCP holds
// a close back behind unread input, so this reads as much as a backlog.
pub fn Inlet.read_ahead(edit self) -> Bool {
  claim @bytes.starts_with(old @bytes)

  if @bytes.size >= max_backlog { return Net.wait_for_close(@socket) is not :closed }
  Net.read(@socket, edit @bytes, max_read_size) is not (:closed | :malformed)
}

// Waits until there may be something to read, or until the deadline.
pub fn Inlet.wait(edit self, deadline: MonotonicTime) {
  claim @bytes == old @bytes

  now = Clock.monotonic()
  if not @bytes.is_empty() and @silent_since is none { @silent_since = now }
  patience = if @silent_since is some(since) { since + max_silence - now } else { forever }
  if patience <= 0s and Net.peek(@socket) is :quiet { fail EndReason.idle }
  _ = tasks.limit_waits(min(deadline - now, patience), () => Net.wait_for_any([@socket], []))
}

pub type Reading = more | nothing | closed

// Reads some of what has arrived, and never waits.
pub fn Inlet.read(edit self) -> Reading {
  claim @bytes.starts_with(old @bytes)

  :ok(count) = Net.read_some(@socket, edit @bytes, max_read_size) else return :closed
  if count == 0 { return :nothing }
  @silent_since = none
  :more
}

// Whether the bytes begin with a size that's over the limit.
pub fn Inlet.is_too_large(self) -> Bool {
  claim result == (@bytes.be32(0) is some(header) and 1 << 20 < header < 0xffff_ffff)

  _ = frame.first_size(@bytes) catch frame.TooLarge(_) { return true }
  false
}

// Removes the whole frames that the bytes begin with, or as many as one step may handle.
pub fn Inlet.take_frames(edit self) -> List<Frame> {
  claim old @bytes == stream_of(result) + @bytes and result.size <= 1024

  var frames = List<Frame>(), size: Size = 0

  // One that was gathered over many reads is too large to copy between two cells.
  if @bytes.be32(0) is some(header) and header > max_read_size {
    if (frame.take_first(edit @bytes) catch frame.TooLarge(_) { none }) is some(first) {
      frames.push(first)
    }
  }

  while frames.size < max_frames {
    invariant size <= @bytes.size and old @bytes == stream_of(frames) + @bytes[size..]

    found = (frame.first(@bytes[size..]) catch frame.TooLarge(_) { none }) else break
    size += found.encoded_size()
    frames.push(found)
  }

  @bytes.remove_range(0, size)
  frames
}
