import json { Json }
import /share/cell { Cell, Payload }
import ./meter { Tally }

pub type Ending =
  | finished           // Both callers finished, and everything that they sent has been written.
  | caller_left        // A caller's connection closed, or it stopped reading.
  | message_too_large  // A caller began a message that's over the limit.
  | shutdown           // The relay is stopping.
  | relay_stalled      // The relay itself fell too far behind the schedule.
  | budget_spent       // Going on would have cost a bit, and the pair had none.
  | idle               // Nothing but filler was carried for as long as the terms allow.

// One caller's account of a session.
pub data Report {
  ending: Ending,
  duration_ms: Int,
  pace_choices: Size,
  allowance: Int,
  revealed_bits: Int,
  pair_revealed_bits: Int? = none,  // over all the pair's sessions, if there's a budget
  budget_left: Int? = none,
  sent: Tally,      // from this caller to its peer
  received: Tally,  // from the peer to this caller
}

pub Report is Json

pub fn Report.cell(self) -> Cell {
  payload = Payload.of(json.encode(self).into_bytes()) else panic("a report fits in a cell")
  Cell { kind: :report, payload }
}

// The same figures, for the operator's log.
pub Report is Shown {
  fn text(self) -> LogLine {
    var line: LogLine = "ending={@ending.name} duration_ms={@duration_ms}"
    line.add(" pace_choices={@pace_choices} allowance={@allowance} revealed_bits={@revealed_bits}")
    if @pair_revealed_bits is some(bits) { line.add(" pair_revealed_bits={bits}") }
    if @budget_left is some(bits) { line.add(" budget_left={bits}") }
    line.add(" sent({describe(@sent)}) received({describe(@received)})")
    line
  }
}

fn describe(tally: Tally) -> LogLine {
  var line: LogLine = "cells={tally.cells} messages={tally.messages}"
  line.add(" message_bytes={tally.message_bytes} wasted_bytes={tally.wasted_bytes}")
  line.add(" total_delay_ms={tally.total_delay_ms} max_delay_ms={tally.max_delay_ms}")
  line.add(" held_back_ms={tally.held_back_ms} undelivered={tally.undelivered}")
  line
}
