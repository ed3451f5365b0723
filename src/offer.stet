// A withdrawn piece on its way to a partner's shelf.
import ./names { Name }
import ./pattern { Issue, Pattern }
import ./refusal { Refusal }
import ./shelf { Piece }
import ./statement

// A piece that would fill a partner's gaps, which are the issues in `lacking`.
pub data Fill {
  giver: Name,
  journal: Name,
  piece: Piece,
  partner: Name,
  lacking: List<Issue>,
  line: Text,  // as it was reviewed, since the pattern may change once the offer is settled
}

// Returns the fill that the line names under this pattern, if any.
pub fn Fill.reread(self, pattern: Pattern) -> Fill? {
  [_, _, piece, _, lacking] = @line.words().list()[..] else panic("a fill's line has five words")
  offered = statement.expand(pattern, piece) catch _ { return none }
  gaps = statement.expand(pattern, lacking) catch _ { return none }

  // A loose volume's only issue may have become several.
  [whole] = offered.pieces() else return none
  Fill { ..self, piece: whole, lacking: gaps.issues() }
}

pub type OfferNumber = Int where it >= 1

pub type Status = open | accepted | received | declined

// A fill that has been committed.
pub data Offer { fill: Fill, status: Status }

pub fn Offer.is_pending(self) -> Bool { @status is :open | :accepted }

pub type Answer = accept | receive | decline | reopen

// Returns none if an offer can't be given that answer any more, or yet.
table next_status(answer: Answer, status: Status) -> Status? {
  :accept  | :open              => :accepted
  :receive | :accepted          => :received
  :decline | :open or :accepted => :declined
  :reopen  | :declined          => :open
  _        | _                  => none
}

pub fn Offer.answer(edit self, answer: Answer) {
  @status = next_status(answer, @status) else fail Refusal(:state, "the offer is {@status.name}")
}
