// The gaps in the libraries' runs of one journal, and which of them a withdrawn piece would fill.
//
// A gap is an issue that a library lacks, between the first and the last that it keeps. What it
// chose to withdraw isn't a gap, but what it lost can be.
import ./holding { Holding }
import ./names { Name }
import ./pattern { Issue, Pattern }
import ./shelf { Shelf }

data Partner { name: Name, lacks: List<Bool> }  // for each issue

pub type Gaps { partners: List<Partner> = [] }

pub data Taker { partner: Name, lacking: List<Issue> }

pub fn Gaps.new() -> Gaps { Gaps {} }

// `kept` is what will be left of the holding once the session has committed.
pub fn Gaps.add_partner(edit self, name: Name, pattern: Pattern, holding: Holding, kept: Shelf) {
  kept_issues = kept.issues()
  first = kept_issues.first() else return
  last = kept_issues.last() else return

  held = holding.shelf(pattern)
  var lacks = List.filled_by(pattern.issue_count(), at => first < at < last and not held.holds(at))
  for issue in holding.withdrawn_issues(pattern) { lacks[issue] = false }
  @partners.push(Partner { name, lacks })
}

// Offers a piece to the partner that lacks most of its issues, or the first of several that tie.
// Those gaps then count as filled, so that a second copy is offered to someone else.
pub fn Gaps.offer(edit self, issues: [Issue]) -> Taker? {
  best = try @partners.find_min_by(partner => -issues.count(issue => partner.lacks[issue]))
  edit partner = @partners[best]
  filled = issues.filter(issue => partner.lacks[issue])
  if filled.is_empty() { return none }

  for issue in filled { partner.lacks[issue] = false }
  Taker { partner: partner.name, lacking: filled }
}
