// The gaps in the libraries' runs of one journal, and which of them a withdrawn piece would fill.
//
// A gap is an issue that a library lacks, between the first and the last that it keeps. What it
// chose to withdraw isn't a gap, and nor is what a pending offer has promised it. What it lost can
// be.
import ./names { Name }
import ./pattern { Issue }
import ./shelf { Shelf }

// One library's run, as it will be once a session has committed.
pub type Partner { name: Name, lacks: List<Bool> }  // for each issue

pub fn Partner.new(name: Name, kept: Shelf, withdrawn: [Issue], promised: [Issue]) -> Partner {
  var lacks = List.filled(kept.places.size, false)
  kept_issues = kept.issues()
  if kept_issues.first() is some(first) and kept_issues.last() is some(last) {
    for issue in first..last { lacks[issue] = not kept.holds(issue) }
  }

  for issue in withdrawn + promised { lacks[issue] = false }
  Partner { name, lacks }
}

pub fn Partner.has_gap(self, issue: Issue) -> Bool { @lacks[issue] }

// These gaps then count as filled, so that a second copy is offered to someone else.
pub fn Partner.promise(edit self, issues: [Issue]) {
  for issue in issues { @lacks[issue] = false }
}

pub type Gaps { partners: List<Partner> = [] }

pub data Taker { partner: Name, lacking: List<Issue> }

pub fn Gaps.new() -> Gaps { Gaps {} }

pub fn Gaps.add_partner(edit self, take partner: Partner) { @partners.push(partner) }

// Offers a piece to the partner that lacks most of its issues, or the first of several that tie.
pub fn Gaps.offer(edit self, issues: [Issue]) -> Taker? {
  best = try @partners.find_min_by(partner => -issues.count(issue => partner.has_gap(issue)))
  edit partner = @partners[best]
  lacking = issues.filter(issue => partner.has_gap(issue))
  if lacking.is_empty() { return none }

  partner.promise(lacking)
  Taker { partner: partner.name, lacking }
}
