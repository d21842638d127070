import /share/cell { Cell }

// Why a caller gets no session.
pub table Refusal | reason: Str {
  bad_greeting    | "bad greeting"
  bad_token       | "bad token"
  unknown_peer    | "unknown peer"
  busy            | "busy"
  budget_spent    | "budget spent"
  peer_absent     | "peer absent"
  try_later       | "try later"
}

pub fn Refusal.cell(self) -> Cell { Cell { kind: :refusal, payload: @reason.bytes } }
