// The cell, which is the only thing that the relay ever sends:
//
//     kind (1 byte) | payload size (2 bytes, big-endian) | payload | zeros, up to `size` bytes

pub const size = 1024
const header_size = 3
pub const capacity = size - header_size

pub table Kind | code: u8 {
  stream       | 'S'  // The next bytes that the peer sent. With none, the cell is pure filler.
  report       | 'R'  // The session's report, in its last cell.
  refusal      | 'X'  // Why there will be no session.
}

pub type Payload = List<u8> where it.size <= capacity

pub data Cell { kind: Kind, payload: Payload }

pub fn Cell.encode(self) -> List<u8> {
  claim result.size == size
  claim decode(result) == self
  claim every byte in result[3 + @payload.size..] { byte == 0 }

  var bytes: List<u8> = [@kind.code]
  bytes.put_be16(u16(@payload.size))
  bytes.extend(@payload)
  bytes.grow_to(size, 0)
  bytes
}

// Removes the padding, or returns none if the bytes aren't a cell.
pub fn decode(bytes: [u8]) -> Cell? {
  if bytes.size != size { return none }
  kind = try Kind.all.first_where(each => each.code == bytes[0])
  used = Int(try bytes.be16(1))
  if used > capacity { return none }
  Cell { kind, payload: bytes[header_size..header_size + used] }
}
