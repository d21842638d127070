// Measures what the disguise costs in one direction. Times count from the start of the session.
import /share/cell
import /share/frame { Frame }

pub data Tally {
  cells: Size,
  messages: Size,  // the messages whose last byte left in one of those cells
  message_bytes: Size,
  wasted_bytes: Int,    // every other byte of those cells: filler, headers and the report
  total_delay_ms: Int,  // from each message's arrival to the due time of its last cell
  max_delay_ms: Int,
  undelivered: Size,  // the messages that were accepted and didn't leave
}

// A message that hasn't all left. `end` is its last byte's position in the stream, counting from 1.
pub data Pending { end: Size, size: Size, arrived: Duration }

pub type Meter {
  pub readonly pending: Deque<Pending> = Deque(),
  written_off: Size = 0,  // the messages that can never leave
  accepted_bytes: Size = 0,
  carried_bytes: Size = 0,
  cells: Size = 0,
  cell_bytes: Size = 0,
  messages: Size = 0,
  message_bytes: Size = 0,
  total_delay_micros: i128 = 0,  // A Duration would stop growing at its limit.
  max_delay: Duration = 0s,
}
  claim @cell_bytes == @cells * cell.size

pub fn Meter.new() -> Meter { Meter {} }

pub fn Meter.count_frame(edit self, frame: Frame, now: Duration) {
  @accepted_bytes += frame.encoded_size()
  if frame is :message(body) {
    @pending.push_back(Pending { end: @accepted_bytes, size: body.size, arrived: now })
  }
}

// Counts a cell that holds the next `stream_bytes` of the frames.
pub fn Meter.count_cell(edit self, stream_bytes: Size, due: Duration) {
  @cells += 1
  @cell_bytes += cell.size
  @carried_bytes += stream_bytes
  while @pending.first() is some(message) and message.end <= @carried_bytes {
    delay = due - message.arrived
    @messages += 1
    @message_bytes += message.size
    @total_delay_micros += delay.micros()
    @max_delay = max(@max_delay, delay)
    @pending.pop_front()
  }
}

// Keeps only a count of the pending messages, once no cell will carry them.
pub fn Meter.write_off(edit self) {
  @written_off += @pending.size
  @pending.clear()
}

pub fn Meter.tally(self) -> Tally {
  claim result.message_bytes + result.wasted_bytes == result.cells * cell.size

  Tally {
    cells: @cells,
    messages: @messages,
    message_bytes: @message_bytes,
    wasted_bytes: @cell_bytes - @message_bytes,
    total_delay_ms: Int(@total_delay_micros / 1000),
    max_delay_ms: @max_delay.ms(),
    undelivered: @pending.size + @written_off,
  }
}
