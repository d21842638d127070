// What a caller writes to the relay, and what its peer finds once the filler is removed. A message
// is its size (4 bytes, big-endian) and then its bytes. In place of a size, `end_mark` says that
// the caller has no more to send.

pub const max_message_size = 1 << 20
const header_size = 4
const end_mark: u32 = 0xffff_ffff

pub type Message = List<u8> where it.size <= max_message_size
pub type Frame = message(Message) | end

pub data TooLarge {}

pub fn Frame.encoded_size(self) -> Size {
  match self {
    :message(body) => header_size + body.size
    :end => header_size
  }
}

// The bytes that a caller writes for these frames.
pub spec fn stream_of(frames: [Frame]) -> [u8] {
  last = frames.last() else return []
  stream_of(frames[..frames.size - 1]) + bytes_of(last)
}

pub spec fn bytes_of(frame: Frame) -> [u8] {
  match frame {
    :message(body) => big_endian_bytes(body.size, 4) + body
    :end => [255, 255, 255, 255]
  }
}

pub fn Frame.encode(self) -> List<u8> {
  claim result.size == @encoded_size() and result == bytes_of(self)

  var bytes = List<u8>()
  @append_to(edit bytes)
  bytes
}

pub fn Frame.append_to(self, edit bytes: List<u8>) {
  claim bytes.size == old bytes.size + @encoded_size() and bytes == old bytes + bytes_of(self)

  match self {
    :message(body) => {
      bytes.put_be32(u32(body.size))
      bytes.extend(body)
    }
    :end => bytes.put_be32(end_mark)
  }
}

// What some bytes begin with: none or part of a frame, a whole one of this encoded size, or a
// message's size that's over the limit.
pub type Front = partial | whole(Size) | too_large

pub fn front_of(bytes: [u8]) -> Front {
  claim (result is :too_large) == (bytes.be32(0) is some(size) and 1 << 20 < size < 0xffff_ffff)

  header = bytes.be32(0) else return :partial
  if header == end_mark { return :whole(header_size) }
  if header > max_message_size { return :too_large }
  size = header_size + Int(header)
  if size <= bytes.size { :whole(size) } else { :partial }
}

// Returns the whole frame that the bytes begin with.
pub fn decode(bytes: [u8], size: Size) -> Frame {
  proved require front_of(bytes) == :whole(size)
  claim bytes.starts_with(result.encode())

  if bytes.be32(0) == end_mark { :end } else { :message(bytes[header_size..size]) }
}

// Removes that frame from the bytes. A message takes their list with it, and only what follows it
// is copied, which is far quicker for a large one.
pub fn take_first(edit bytes: List<u8>, size: Size) -> Frame {
  proved require front_of(bytes) == :whole(size)
  claim old bytes == bytes_of(result) + bytes

  rest = bytes.split_off(size)
  var taken = replace(edit bytes, rest)
  if taken.be32(0) == end_mark { return :end }
  taken.remove_range(0, header_size)
  :message(taken)
}

// Returns the frame that the bytes begin with, or none if it hasn't all arrived.
pub fn first(bytes: [u8]) -> Frame? {
  claim if succeeds and result is some(found) { bytes.starts_with(found.encode()) }
  claim fails == (bytes.be32(0) is some(size) and 1 << 20 < size < 0xffff_ffff)

  match front_of(bytes) {
    :partial => none
    :whole(size) => decode(bytes, size)
    :too_large => fail TooLarge {}
  }
}

// A frame reads back as itself, whatever follows it.
pub fn reads_back(frame: Frame, rest: [u8]) -> Bool {
  claim succeeds and result

  first(frame.encode() + rest) == frame
}

// A frame that has been cut short is never taken for a whole one.
pub fn waits_for_the_rest(frame: Frame, arrived: Size) -> Bool {
  require arrived < frame.encoded_size()
  claim succeeds and result

  first(frame.encode()[..arrived]) is none
}
