// The bytes that are on their way from one caller to the other.
import /share/cell { Payload }
import /share/frame { Frame, bytes_of }

pub type Lane {
  bytes: List<u8> = [],
  start: Size = 0,  // The bytes before this have left in cells.
  pub readonly accepted: ProofOnly<List<u8>> = proof_only([]),
  pub readonly carried: ProofOnly<List<u8>> = proof_only([]),
} where start <= bytes.size
  // No byte is ever lost, repeated, changed or moved.
  claim @accepted == @carried + @bytes[@start..]

pub fn Lane.new() -> Lane {
  claim result.accepted.is_empty() and result.carried.is_empty()

  Lane {}
}

pub fn Lane.backlog(self) -> Size {
  claim result == @accepted.size - @carried.size

  @bytes.size - @start
}

pub fn Lane.push(edit self, frame: Frame) {
  claim @accepted == old @accepted + bytes_of(frame) and @carried == old @carried

  // Space is reclaimed here and not in `cut`, which would make some cells slower than others.
  if @start >= @backlog() {
    @bytes.remove_range(0, @start)
    @start = 0
  }

  frame.append_to(edit @bytes)
  @accepted = proof_only(@accepted + bytes_of(frame))
}

// Takes as much of the backlog as fits in a cell.
pub fn Lane.cut(edit self) -> Payload {
  claim @carried == old @carried + result and @accepted == old @accepted
  claim result.size == min((old self).backlog(), cell.capacity)

  payload = copy @bytes[@start..].first_items(cell.capacity)
  @start += payload.size
  @carried = proof_only(@carried + payload)
  payload
}
