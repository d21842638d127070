// Measures what the disguise costs in one direction. Times count from the start of the session.
import /share/cell
import /share/frame { Frame }

pub data Tally {
  cells: Size,
  messages: Size,  // the messages whose last byte left in one of those cells
  message_bytes: Size,
  wasted_bytes: Int,    // every other byte of those cells: filler, headers and the report
  total_delay_ms: Int,  // from each message's arrival to the due time of its last cell
  max_delay_ms: Int,
  undelivered: Size,  // the messages that were accepted and didn't leave
}

// A message that was accepted. `end` is its last byte's position in the stream, counting from 1.
pub data Arrival { end: Size, size: Size, arrived: Duration }

pub type Meter {
  pub readonly pending: Deque<Arrival> = Deque(),  // the messages that haven't all left
  pub readonly written_off: Size = 0,              // the messages that can never leave
  pub readonly accepted_bytes: Size = 0,
  pub readonly carried_bytes: Size = 0,
  pub readonly cells: Size = 0,
  cell_bytes: Size = 0,
  messages: Size = 0,
  message_bytes: Size = 0,
  total_delay_micros: i128 = 0,  // A Duration would stop growing at its limit.
  max_delay: Duration = 0s,
  pub readonly arrivals: ProofOnly<List<Arrival>> = proof_only([]),  // every message, in order
  pub readonly delays: ProofOnly<List<Duration>> = proof_only([]),   // of those that have left
}
  claim @cell_bytes == @cells * cell.size

  // Each message is carried, written off or pending, and just one of those.
  claim @messages == @delays.size and @messages + @written_off <= @arrivals.size
  claim @pending.items() == @arrivals[@messages + @written_off..]

  // It's carried exactly when its last byte has left.
  claim @carried_bytes <= @accepted_bytes
  claim every i, message in @arrivals {
    message.end <= @accepted_bytes and (i < @messages) == (message.end <= @carried_bytes)
  }

  claim every i, message in @arrivals {
    every earlier in @arrivals[..i] { earlier.end < message.end }
  }

  claim @message_bytes == @arrivals[..@messages].sum(message => message.size)
  claim @total_delay_micros == @delays.sum(delay => delay.micros())
  claim every delay in @delays { 0s < delay <= @max_delay }
  claim if @delays.is_empty() { @max_delay == 0s } else { @delays.has(@max_delay) }

pub fn Meter.new() -> Meter {
  claim result.arrivals.is_empty() and result.accepted_bytes == 0
  claim result.cells == 0 and result.written_off == 0

  Meter {}
}

pub spec fn Meter.all_arrived_before(self, time: Duration) -> Bool {
  every message in @arrivals { message.arrived < time }
}

pub fn Meter.count_frame(edit self, frame: Frame, now: Duration) {
  claim @accepted_bytes == old @accepted_bytes + frame.encoded_size()
  claim @arrivals
    == old @arrivals + match frame {
      :message(body) => [Arrival { end: @accepted_bytes, size: body.size, arrived: now }]
      :end => []
    }

  @accepted_bytes += frame.encoded_size()
  if frame is :message(body) {
    message = Arrival { end: @accepted_bytes, size: body.size, arrived: now }
    @pending.push_back(message)
    @arrivals = proof_only(@arrivals + [message])
  }
}

// Whether there's one more cell than before, and each message that ended in it was delayed until
// it was due.
pub spec fn Meter.has_counted_cell(self, before: Meter, due: Duration) -> Bool {
  @cells == before.cells + 1
    and @arrivals == before.arrivals
    and before.delays.is_prefix_of(@delays)
    and every i in before.delays.size..@delays.size { @delays[i] == due - @arrivals[i].arrived }
}

// Counts a cell that holds the next `stream_bytes` of the frames.
pub fn Meter.count_cell(edit self, stream_bytes: Size, due: Duration) {
  proved require @written_off == 0 and @carried_bytes + stream_bytes <= @accepted_bytes
  proved require @all_arrived_before(due)
  claim @has_counted_cell(old self, due) and @carried_bytes == old @carried_bytes + stream_bytes

  @cells += 1
  @cell_bytes += cell.size
  @carried_bytes += stream_bytes
  while @pending.first() is some(message) and message.end <= @carried_bytes {
    delay = due - message.arrived
    @messages += 1
    @message_bytes += message.size
    @total_delay_micros += delay.micros()
    @max_delay = max(@max_delay, delay)
    @delays = proof_only(@delays + [delay])
    @pending.pop_front()
  }
}

// Keeps only a count of the pending messages, once no cell will carry them.
pub fn Meter.write_off(edit self) {
  claim @pending.is_empty()

  @written_off += @pending.size
  @pending.clear()
}

// Whether the tally counts each message once: as carried if its last byte has left, and otherwise
// as undelivered.
pub spec fn Meter.is_told_by(self, tally: Tally) -> Bool {
  tally.cells == @cells
    and tally.messages + tally.undelivered == @arrivals.size
    and (every i, message in @arrivals { (i < tally.messages) == (message.end <= @carried_bytes) })
    and tally.message_bytes == @arrivals[..tally.messages].sum(message => message.size)
    and tally.wasted_bytes == tally.cells * 1024 - tally.message_bytes
    and tally.messages == @delays.size
    and tally.total_delay_ms == @delays.sum(delay => delay.micros()) / 1000
    and (every delay in @delays { 0s < delay and delay.ms() <= tally.max_delay_ms })
    and (tally.max_delay_ms == 0 or any delay in @delays { delay.ms() == tally.max_delay_ms })
}

pub fn Meter.tally(self) -> Tally {
  claim result.message_bytes + result.wasted_bytes == result.cells * cell.size
  claim @is_told_by(result)

  Tally {
    cells: @cells,
    messages: @messages,
    message_bytes: @message_bytes,
    wasted_bytes: @cell_bytes - @message_bytes,
    total_delay_ms: Int(@total_delay_micros / 1000),
    max_delay_ms: @max_delay.ms(),
    undelivered: @pending.size + @written_off,
  }
}
