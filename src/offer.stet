// A withdrawn piece on its way to a partner's shelf.
//
// An offer keeps its issues in three forms, because the journal's pattern is fixed only while the
// offer is pending, and a declined one can be reopened after that.
// - Positions, in `piece` and `lacking`, are what the checks and the proofs work on. Under a new
//   pattern they may be other issues, or none.
// - The `line` is what staff reviewed, and OFFERS can list it whatever the pattern has become.
//   REOPEN reads it again to find the new positions.
// - `Contents`, which DECLINE saves, tell REOPEN whether those are still the same issues. The line
//   can't, since `[v3]` reads as well once v3 has a fifth issue. Nor can the old positions, since
//   they move when an earlier volume changes.
import ./names { JournalName, Name }
import ./pattern { Issue, Pattern }
import ./refusal { Refusal }
import ./shelf { Piece }
import ./statement

// A piece that would fill a partner's gaps, which are the issues in `lacking`.
pub data Fill {
  giver: Name,
  journal: JournalName,
  piece: Piece,
  partner: Name,
  lacking: List<Issue>,
  line: Text,  // as it was reviewed
}

// Returns the fill that the line names under this pattern, if any.
fn Fill.reread(self, pattern: Pattern) -> Fill? {
  [_, _, piece, _, lacking] = @line.words().list()[..] else panic("a fill's line has five words")
  offered = statement.expand(pattern, piece) catch _ { return none }
  gaps = statement.expand(pattern, lacking) catch _ { return none }

  // A loose volume's only issue may have become several.
  [whole] = offered.pieces() else return none
  Fill { ..self, piece: whole, lacking: gaps.issues() }
}

// A fill's issues by labels such as "v3:7", which mean the same under any pattern.
pub data Contents {
  is_bound: Bool,
  issues: List<Text>,
  combined: List<(Text, Text)>,  // the first and last of each combined issue
  lacking: List<Text>,
}

pub fn Fill.contents(self, pattern: Pattern) -> Contents {
  Contents {
    is_bound: @piece.is_bound,
    issues: @piece.issues().map(issue => pattern.label(issue)),
    combined: @piece.runs
      .filter(run => run.is_combined)
      .map(run => (pattern.label(run.first), pattern.label(run.last))),
    lacking: @lacking.map(issue => pattern.label(issue)),
  }
}

pub type OfferNumber = Int where it >= 1

pub type Status = open | accepted | received | declined

// A fill that has been committed.
pub data Offer {
  fill: Fill,
  status: Status,
  declined_as: Contents? = none,  // Offers that were declined before REOPEN existed have none.
}

pub fn Offer.is_pending(self) -> Bool { @status is :open | :accepted }

pub type Answer = accept | receive | decline | reopen

// Returns none if an offer can't be given that answer any more, or yet.
table next_status(answer: Answer, status: Status) -> Status? {
  :accept  | :open              => :accepted
  :receive | :accepted          => :received
  :decline | :open or :accepted => :declined
  :reopen  | :declined          => :open
  _        | _                  => none
}

pub fn Offer.advance(edit self, answer: Answer) {
  @status = next_status(answer, @status) else fail Refusal(:state, "the offer is {@status.name}")
}

// Finds a declined offer's issues in today's pattern, which may have moved them. With no record of
// its contents, they have to be where they were.
pub fn Offer.relocate(edit self, pattern: Pattern) {
  changed = Refusal(:stale, "the pattern has changed the offer's issues")
  fill = @fill.reread(pattern) else fail changed
  is_same = if @declined_as is some(contents) {
    fill.contents(pattern) == contents
  } else {
    fill == @fill
  }

  if not is_same { fail changed }
  @fill = fill
  @declined_as = none
}
