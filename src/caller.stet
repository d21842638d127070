// One end of a session, with all that is on its way to it.
import /share/cell { Payload }
import /share/frame { Frame }
import ./lane { Lane }
import ./meter { Meter }
import ./terms { max_backlog }

// A caller that's lagging is disconnected once it's further behind than this many cells.
pub const max_outbox_size = 4096

// Any caller is disconnected once this many cells are waiting for it, whether or not its connection
// has collected them. A relay that keeps running late may never find it to be lagging.
const max_unwritten_cells = 16_384

pub type Caller {
  pub readonly lane: Lane = Lane(),
  pub readonly meter: Meter = Meter(),
  pub readonly outbox: List<Payload> = [],  // cells that have come due, for its connection to send
  pub readonly is_connected: Bool = true,
  pub readonly missed_checks: Size = 0,  // the checks since it last collected that found cells
  pub readonly collected: ProofOnly<List<u8>> = proof_only([]),
}
  // Without their filler, a connected caller's cells are exactly what has left its lane.
  claim if @is_connected { @lane.carried == @collected + without_filler(@outbox) }
  claim @outbox.size <= 16_384 and @outbox.size <= @meter.unwritten.size

  // One that was dropped got the start of that. Either way, the meter counts just what it got.
  claim (@collected + without_filler(@outbox)).is_prefix_of(@lane.carried)
  claim @meter.cut.stream_bytes == @collected.size + without_filler(@outbox).size
  claim @meter.accepted_bytes == @lane.accepted.size
  claim if @is_connected { @meter.written_off == 0 }

pub spec fn without_filler(payloads: [Payload]) -> [u8] {
  last = payloads.last() else return []
  without_filler(payloads[..payloads.size - 1]) + last
}

pub fn Caller.new() -> Caller { Caller {} }

// Whether so much is waiting for this caller that the relay takes no more from its peer.
pub fn Caller.has_full_backlog(self) -> Bool { @lane.backlog() >= max_backlog }

// Whether it has left cells waiting from one check to another. Their number alone can't tell, since
// a relay that's late cuts thousands at once.
pub fn Caller.is_lagging(self) -> Bool { @missed_checks >= 2 }

pub fn Caller.check_progress(edit self) {
  if not @outbox.is_empty() { @missed_checks += 1 }
}

pub fn Caller.enqueue(edit self, frame: Frame, now: Duration) {
  claim @lane.accepted == old @lane.accepted + frame.encode()
  claim @outbox == old @outbox and @is_connected == old @is_connected

  @lane.push(frame)
  @meter.count_frame(frame, now)
}

// Cuts the cell that's due, which is filler if nothing is waiting.
pub fn Caller.cut_cell(edit self, due: Duration) {
  proved require @meter.all_arrived_before(due)
  claim @is_connected
    == (old @is_connected
      and (old @outbox.size < 4096 or @missed_checks < 2)
      and old @meter.unwritten.size < 16_384)
  claim @meter.unwritten.size == old @meter.unwritten.size + if @is_connected { 1 } else { 0 }
  claim @missed_checks == old @missed_checks
  claim if @is_connected { @outbox.size == old @outbox.size + 1 }
  claim @lane.accepted == old @lane.accepted
  claim @lane.backlog() == max(old @lane.backlog() - cell.capacity, 0)
  claim @meter.has_counted_cell(old @meter, due) or not @is_connected
  claim if not @is_connected { @meter.pending.items.is_empty() }

  if @is_lagging() and @outbox.size >= max_outbox_size { @is_connected = false }
  if @meter.unwritten.size >= max_unwritten_cells { @is_connected = false }

  // The lane drains even with nobody there. If it backed up, the peer's link would show that early.
  payload = @lane.cut()
  if not @is_connected { return @meter.write_off() }
  @meter.count_cell(payload.size, due)
  @outbox.push(payload)
}

pub fn Caller.count_report_cell(edit self, due: Duration) {
  proved require @meter.all_arrived_before(due)

  if @is_connected { @meter.count_cell(0, due) }
}

pub fn Caller.collect(edit self) -> List<Payload> {
  claim result == old @outbox and @outbox.is_empty() and @missed_checks == 0
  claim @collected == old @collected + without_filler(result)

  @collected = proof_only(@collected + without_filler(@outbox))
  @missed_checks = 0
  replace(edit @outbox, [])
}

pub fn Caller.mark_written(edit self) {
  if @meter.unwritten.size == @outbox.size { panic("a cell is collected before it's written") }
  @meter.mark_written()
}

pub fn Caller.disconnect(edit self) { @is_connected = false }
