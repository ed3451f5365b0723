// A withdrawn piece on its way to a partner's shelf.
import ./names { Name }
import ./pattern { Issue }
import ./shelf { Piece }

// A piece that would fill a partner's gaps, which are the issues in `lacking`.
pub data Fill {
  giver: Name,
  journal: Name,
  piece: Piece,
  partner: Name,
  lacking: List<Issue>,
  line: Text,  // as it was reviewed, since the pattern may change once the offer is settled
}

pub type OfferNumber = Int where it >= 1

pub type Status = open | accepted | received | declined

// A fill that has been committed.
pub data Offer { fill: Fill, status: Status }
