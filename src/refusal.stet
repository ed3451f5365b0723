// Why a request was refused. The client gets "ERR", the reason's name and the detail.

pub type Reason =
  | unknown     // There's no such command.
  | syntax      // An argument is missing, malformed or out of range.
  | denied      // The caller isn't signed in, or may not do that.
  | missing     // There's no such journal, library, record or offer.
  | outside     // The journal's pattern has no such volume or issue.
  | twice       // A statement names an issue twice.
  | drops       // A statement leaves out an issue that's held, or it or an offer splits a piece.
  | withdrawn   // A statement or an offer has an issue that the library withdrew.
  | lost        // A statement has an issue that the library lost.
  | held        // A pattern changes a volume that holdings or pending offers depend on.
  | unagreed    // The consortium hasn't set the journal's number of copies.
  | unreviewed  // The session has no review of its current proposals.
  | stale       // What was proposed, reviewed or offered can no longer go as it stands.
  | state       // An offer can't be given that answer in the state that it's in.
  | needed      // A library declines a piece that has an issue with fewer copies than agreed.
  | busy        // The server is overloaded, or shutting down.
  | limit       // It would pass one of the server's limits.

pub data Refusal { reason: Reason, detail: Text }

pub fn Refusal.new(reason: Reason, detail: Str) -> Refusal { Refusal { reason, detail } }
