import json { Json }
import /share/cell { Cell, Payload }
import ./meter { Tally }

pub type Ending =
  | finished           // Both callers finished, and everything that they sent has left in cells.
  | caller_left        // A caller's connection closed, or it stopped reading.
  | message_too_large  // A caller began a message that's over the limit.
  | shutdown           // The relay is stopping.

// One caller's account of a session.
pub data Report {
  ending: Ending,
  duration_ms: Int,
  pace_choices: Size,
  allowance: Int,
  revealed_bits: Int,
  sent: Tally,      // from this caller to its peer
  received: Tally,  // from the peer to this caller
}

pub Report is Json

pub fn Report.cell(self) -> Cell {
  payload = Payload.of(json.encode(self).into_bytes()) else panic("a report fits in a cell")
  Cell { kind: :report, payload }
}
