// Measures what the disguise costs in one direction. Times count from the start of the session.
import /share/cell
import /share/frame { Frame }
import ./block_queue { BlockQueue }

pub data Tally {
  cells: Size,
  messages: Size,  // the messages whose last byte was written in one of those cells
  message_bytes: Size,
  wasted_bytes: Int,    // every other byte of those cells: filler, headers and the report
  total_delay_ms: Int,  // from each message's arrival to the due time of its last cell
  max_delay_ms: Int,
  held_back_ms: Int,  // how long the sender had a full backlog, and hadn't finished
  undelivered: Size,  // the messages that were accepted and weren't all written
}

// A message that was accepted. `end` is its last byte's position in the stream, counting from 1.
pub data Arrival { end: Size, size: Size, arrived: Duration }

// What the cells up to some point hold: their payloads, and the messages that end in those.
pub data Totals {
  stream_bytes: Size = 0,
  messages: Size = 0,
  message_bytes: Size = 0,
  total_delay_micros: i128 = 0,  // A Duration would stop growing at its limit.
  max_delay: Duration = 0s,
}

// Whether the totals have each message exactly when they have its last byte.
spec fn Totals.are_true_of(self, arrivals: [Arrival], delays: [Duration]) -> Bool {
  @add_up(arrivals, delays)
    and every i, message in arrivals { (i < @messages) == (message.end <= @stream_bytes) }
}

spec fn Totals.add_up(self, arrivals: [Arrival], delays: [Duration]) -> Bool {
  @messages <= delays.size <= arrivals.size
    and @message_bytes == arrivals[..@messages].sum(message => message.size)
    and @total_delay_micros == delays[..@messages].sum(delay => delay.micros())
    and (every delay in delays[..@messages] { 0s < delay <= @max_delay })
    and if @messages == 0 { @max_delay == 0s } else { delays[..@messages].has(@max_delay) }
}

pub type Meter {
  // the messages that haven't all been cut
  pub readonly pending: BlockQueue<Arrival> = BlockQueue(),
  pub readonly written_off: Size = 0,  // the messages that never will be
  pub readonly accepted_bytes: Size = 0,
  pub readonly cells: Size = 0,
  cell_bytes: Size = 0,
  pub readonly cut: Totals = Totals {},  // up to the last cell that was cut
  pub readonly written: Totals = Totals {},  // up to the last one that was written to the caller
  pub readonly unwritten: Deque<Totals> = Deque(),  // up to each one since that
  pub readonly arrivals: ProofOnly<List<Arrival>> = proof_only([]),  // every message, in order
  pub readonly delays: ProofOnly<List<Duration>> = proof_only([]),  // of those that were cut
}
  claim @cell_bytes == @cells * cell.size

  // Each message is cut, written off or pending, and just one of those.
  claim @cut.messages == @delays.size and @cut.messages + @written_off <= @arrivals.size
  claim @pending.items == @arrivals[@cut.messages + @written_off..]

  claim every i, message in @arrivals {
    message.end <= @accepted_bytes and every earlier in @arrivals[..i] { earlier.end < message.end }
  }

  claim @written.stream_bytes <= @cut.stream_bytes <= @accepted_bytes
  claim @cut.are_true_of(@arrivals, @delays) and @written.are_true_of(@arrivals, @delays)
  claim every totals in @unwritten.items() {
    totals.stream_bytes <= @cut.stream_bytes and totals.are_true_of(@arrivals, @delays)
  }

  // What's written catches up with what's cut, and never goes back.
  claim (@unwritten.items().last() else @written) == @cut
  claim every i, totals in @unwritten.items() {
    @written.stream_bytes <= totals.stream_bytes
      and every earlier in @unwritten.items()[..i] { earlier.stream_bytes <= totals.stream_bytes }
  }

pub fn Meter.new() -> Meter {
  claim result.arrivals.is_empty() and result.accepted_bytes == 0
  claim result.cells == 0 and result.written_off == 0

  Meter {}
}

pub spec fn Meter.all_arrived_before(self, time: Duration) -> Bool {
  every message in @arrivals { message.arrived < time }
}

// Whether each message that has been cut had its last cell due by then.
pub spec fn Meter.all_were_cut_by(self, time: Duration) -> Bool {
  every i, delay in @delays { delay <= time - @arrivals[i].arrived }
}

pub fn Meter.count_frame(edit self, frame: Frame, now: Duration) {
  claim @accepted_bytes == old @accepted_bytes + frame.encoded_size()
  claim @arrivals
    == old @arrivals + match frame {
      :message(body) => [Arrival { end: @accepted_bytes, size: body.size, arrived: now }]
      :end => []
    }

  @accepted_bytes += frame.encoded_size()
  if frame is :message(body) {
    message = Arrival { end: @accepted_bytes, size: body.size, arrived: now }
    @pending.push(message)
    @arrivals = proof_only(@arrivals + [message])
  }
}

// Whether there's one more cell than before, and each message that ended in it was delayed until
// it was due.
pub spec fn Meter.has_counted_cell(self, before: Meter, due: Duration) -> Bool {
  @cells == before.cells + 1
    and @arrivals == before.arrivals
    and before.delays.is_prefix_of(@delays)
    and every i in before.delays.size..@delays.size { @delays[i] == due - @arrivals[i].arrived }
}

// Counts a cell that holds the next `stream_bytes` of the frames.
pub fn Meter.count_cell(edit self, stream_bytes: Size, due: Duration) {
  proved require @written_off == 0 and @cut.stream_bytes + stream_bytes <= @accepted_bytes
  proved require @all_arrived_before(due)
  claim @has_counted_cell(old self, due)
  claim @cut.stream_bytes == old @cut.stream_bytes + stream_bytes
  claim @written == old @written and @unwritten.items() == (old @unwritten).items() + [@cut]

  @cells += 1
  @cell_bytes += cell.size
  @cut.stream_bytes += stream_bytes
  while @pending.first() is some(message) and message.end <= @cut.stream_bytes {
    invariant @cut.messages == @delays.size and @cut.add_up(@arrivals, @delays)
    invariant every message in @arrivals[..@cut.messages] { message.end <= @cut.stream_bytes }
    invariant @pending.items == @arrivals[@cut.messages..]

    delay = due - message.arrived
    @cut.messages += 1
    @cut.message_bytes += message.size
    @cut.total_delay_micros += delay.micros()
    @cut.max_delay = max(@cut.max_delay, delay)
    @delays = proof_only(@delays + [delay])
    @pending.remove_first(1)
  }

  @unwritten.push_back(@cut)
}

// Notes that the next of the cells that were counted has been written to the caller.
pub fn Meter.mark_written(edit self) {
  claim [@written] + @unwritten.items() == (old @unwritten).items()

  @written = @unwritten.pop_front() else panic("a cell is cut before it's written")
}

pub fn Meter.has_written_all(self) -> Bool { @written.stream_bytes == @accepted_bytes }

// Keeps only a count of the pending messages, once no cell will carry them.
pub fn Meter.write_off(edit self) {
  claim @pending.items.is_empty()

  @written_off += @pending.count()
  @pending.remove_first(@pending.count())
}

// Whether the tally counts each message once: as carried if its last byte has been written, and
// otherwise as undelivered.
pub spec fn Meter.is_told_by(self, tally: Tally) -> Bool {
  tally.cells == @cells
    and tally.messages + tally.undelivered == @arrivals.size
    and (every i, message in @arrivals {
      (i < tally.messages) == (message.end <= @written.stream_bytes)
    })
    and tally.message_bytes == @arrivals[..tally.messages].sum(message => message.size)
    and tally.wasted_bytes == tally.cells * 1024 - tally.message_bytes
    and tally.messages <= @delays.size
    and tally.total_delay_ms == @delays[..tally.messages].sum(delay => delay.micros()) / 1000
    and (every delay in @delays[..tally.messages] {
      0s < delay and delay.ms() <= tally.max_delay_ms
    })
    and (tally.max_delay_ms == 0
      or any delay in @delays[..tally.messages] { delay.ms() == tally.max_delay_ms })
}

pub fn Meter.tally(self, held_back: Duration) -> Tally {
  claim @is_told_by(result) and result.held_back_ms == held_back.ms()

  Tally {
    cells: @cells,
    messages: @written.messages,
    message_bytes: @written.message_bytes,
    wasted_bytes: @cell_bytes - @written.message_bytes,
    total_delay_ms: Int(@written.total_delay_micros / 1000),
    max_delay_ms: @written.max_delay.ms(),
    held_back_ms: held_back.ms(),
    undelivered: @cut.messages - @written.messages + @pending.count() + @written_off,
  }
}
