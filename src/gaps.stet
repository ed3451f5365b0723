// The gaps in the libraries' runs of one journal, and which of them a withdrawn piece would fill.
//
// A gap is an issue that a library lacks, between the first and the last that it keeps. What it
// chose to withdraw isn't a gap, and nor is what a pending offer has promised it. What it lost can
// be.
import ./names { Name }
import ./pattern { Issue }
import ./shelf { Shelf }

// One library's run, as it will be once a session has committed. Each list has an item for each
// issue.
pub type Partner {
  name: Name,
  lacks: List<Bool>,
  has_withdrawn: List<Bool>,
  next_in_piece: List<Issue>,  // A piece's issues form a ring. An issue that isn't held is its own.
}

pub spec fn Partner.is_lacking(self, issue: Issue) -> Bool { @lacks.get(issue) == true }

pub fn Partner.new(name: Name, kept: Shelf, withdrawn: [Issue], promised: [Issue]) -> Partner {
  claim every issue in promised { not result.is_lacking(issue) }

  var lacks = List.filled(kept.places.size, false)
  kept_issues = kept.issues()
  if kept_issues.first() is some(first) and kept_issues.last() is some(last) {
    for issue in first..last { lacks[issue] = not kept.holds(issue) }
  }

  for issue in withdrawn + promised { lacks[issue] = false }
  var has_withdrawn = List.filled(lacks.size, false)
  for issue in withdrawn { has_withdrawn[issue] = true }

  // The swap puts an issue in the ring of its piece's first issue.
  var next_in_piece = List.filled_by(lacks.size, at => Issue(at))
  for issue, place in kept.places {
    if place is some(held) { next_in_piece.swap(issue, held.piece) }
  }

  Partner { name, lacks, has_withdrawn, next_in_piece }
}

pub fn Partner.has_gap(self, issue: Issue) -> Bool { @lacks[issue] }

// A piece fits if it has nothing that the partner withdrew, and takes in the whole of each piece
// that it overlaps. Its issues have to be in order.
pub fn Partner.fits(self, issues: [Issue]) -> Bool {
  issues.all(issue => {
    next = @next_in_piece[issue]
    not @has_withdrawn[issue]
      and (next == issue or issues.get(issues.partition_point(other => other < next)) == next)
  })
}

// These gaps then count as filled, so that a second copy is offered to someone else.
pub fn Partner.promise(edit self, issues: [Issue]) {
  claim every issue: Issue {
    @is_lacking(issue) == ((old self).is_lacking(issue) and not issues.has(issue))
  }

  for issue in issues { @lacks[issue] = false }
}

pub type Gaps { partners: List<Partner> = [] }

pub data Taker { partner: Name, lacking: List<Issue> }

pub fn Gaps.new() -> Gaps { Gaps {} }

pub fn Gaps.add_partner(edit self, take partner: Partner) { @partners.push(partner) }

// Of the partners that a piece fits, offers it to the one that lacks most of its issues, or the
// first of several that tie.
pub fn Gaps.offer(edit self, issues: [Issue]) -> Taker? {
  var best: Int? = none, most = 0
  for position, partner in @partners {
    count = issues.count(issue => partner.has_gap(issue))
    if count > most and partner.fits(issues) { (best, most) = (position, count) }
  }

  edit partner = @partners[try best]
  lacking = issues.filter(issue => partner.has_gap(issue))
  partner.promise(lacking)
  Taker { partner: partner.name, lacking }
}
