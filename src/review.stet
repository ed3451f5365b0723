// Sorts the pieces that a session proposes into what can go, what must stay and what would fill a
// partner's gap. It changes nothing.
import ./gaps { Gaps, Taker }
import ./names { JournalName, Members, Name }
import ./notation
import ./offer { Fill }
import ./pattern { Issue, Pattern }
import ./refusal { Refusal }
import ./shelf { Piece }
import ./state { Plan, State }
import ./statement
import ./stock { Stock }

// `issues` is a statement of what the library would like to withdraw, which is read by `pattern`.
pub data Proposal { library: Name, journal: JournalName, pattern: Pattern, issues: Text }

pub spec fn Proposal.names(self, journal: JournalName, library: Name, issue: Issue) -> Bool {
  @journal == journal and @library == library and notation.names(@pattern, @issues, issue)
}

// Returns the issues, unless today's pattern numbers them another way.
fn Proposal.issues_in(self, pattern: Pattern) -> Set<Issue> {
  claim if succeeds {
    every issue: Issue { result.has(issue) == @names(@journal, @library, issue) }
  }

  claim if succeeds {
    every issue in result { pattern.containing(issue) == @pattern.containing(issue) }
  }

  issues = statement.expand(@pattern, @issues).issues()
  if issues.max() is some(last) {
    if not pattern.agrees_through(@pattern, last) {
      fail Refusal(:stale, "{@library} {@journal} has been corrected")
    }

    proof pattern.same_volumes_through(@pattern, last)
  }

  Set.of(issues)
}

// A commit withdraws both what can go and what would fill a gap.
pub type Verdict = go | stay | fill

// One line of a page. `piece` is an entry of a statement.
pub data Line { library: Name, journal: JournalName, piece: Text, note: Text? = none }

pub fn Line.text(self) -> Text {
  subject = "{@library} {@journal} {@piece}"
  if @note is some(note) { "{subject} {note}" } else { subject }
}

spec fn Line.names(self, plan: Plan, library: Name, issue: Issue) -> Bool {
  @library == library
    and @journal == plan.journal
    and notation.place_in_entry(plan.pattern, @piece, issue) is not none
}

// Whether the plan takes every issue that the line names.
spec fn Line.is_planned_in(self, plan: Plan) -> Bool {
  @journal == plan.journal and every issue: Issue {
    if @names(plan, @library, issue) { plan.takes(@journal, @library, issue) }
  }
}

// Whether every issue that the plan takes is named by one of the lines.
spec fn is_listed(plan: Plan, lines: [Line]) -> Bool {
  every library: Name {
    every issue: Issue {
      if plan.takes(plan.journal, library, issue) {
        any line in lines { line.names(plan, library, issue) }
      }
    }
  }
}

spec fn are_listed(fills: [Fill], lines: [Line]) -> Bool {
  fills.size == lines.size and every i, fill in fills { fill.line == lines[i].text() }
}

spec fn is_given_up_in(fill: Fill, plan: Plan) -> Bool {
  every issue: Issue {
    if fill.piece.has(issue) { plan.takes(fill.journal, fill.giver, issue) }
  }
}

// `plans` and `fills` are what a commit carries out, and the lines are what a librarian reads.
pub type Review {
  pub readonly plans: List<Plan> = [],
  pub readonly fills: List<Fill> = [],
  go_lines: List<Line> = [],
  stay_lines: List<Line> = [],
  fill_lines: List<Line> = [],
}
  // Librarians discard from the go and fill pages, which name just what a commit would withdraw.
  claim every line in @go_lines + @fill_lines {
    any plan in @plans { line.is_planned_in(plan) }
  }
  claim every plan in @plans { is_listed(plan, @go_lines + @fill_lines) }
  // The offers that a commit would save have the fill page's lines, and pieces that it would
  // withdraw.
  claim are_listed(@fills, @fill_lines)
  claim every fill in @fills {
    any plan in @plans { is_given_up_in(fill, plan) }
  }

// Whether every issue that the plan takes was proposed for that library, under the same volume and
// number.
pub spec fn is_proposed(plan: Plan, proposals: [Proposal]) -> Bool {
  every library: Name {
    every issue: Issue {
      if plan.takes(plan.journal, library, issue) {
        any proposal in proposals {
          proposal.names(plan.journal, library, issue)
            and proposal.pattern.containing(issue) == plan.pattern.containing(issue)
        }
      }
    }
  }
}

// If two libraries propose the same spare copy, the earlier proposal gets it.
pub fn Review.new(state: State, members: Members, proposals: [Proposal]) -> Review {
  claim if succeeds {
    every plan in result.plans { is_proposed(plan, proposals) }
  }

  var review = Review {}
  for journal, group in proposals.group_by(proposal => proposal.journal) {
    invariant every plan in review.plans { is_proposed(plan, proposals) }

    review.append(review_journal(state, members, journal, group))
  }

  review
}

fn Review.append(edit self, take more: Review) {
  claim identical(@plans, old @plans + (old more).plans)

  Review { plans, fills, go_lines, stay_lines, fill_lines } = take more
  @plans.append(plans)
  @fills.append(fills)
  @go_lines.append(go_lines)
  @stay_lines.append(stay_lines)
  @fill_lines.append(fill_lines)
}

// Returns a line for each piece that got this verdict.
pub fn Review.lines_for(self, verdict: Verdict) -> [Line] {
  match verdict {
    :go => @go_lines[..]
    :stay => @stay_lines[..]
    :fill => @fill_lines[..]
  }
}

// A piece that can be withdrawn.
data Spare { library: Name, piece: Piece }

spec fn has_issue(spares: [Spare], library: Name, issue: Issue) -> Bool {
  any spare in spares { spare.library == library and spare.piece.has(issue) }
}

spec fn are_planned(spares: [Spare], plan: Plan) -> Bool {
  every library: Name {
    every issue: Issue {
      plan.takes(plan.journal, library, issue) == has_issue(spares, library, issue)
    }
  }
}

fn review_journal(
  state: State,
  members: Members,
  journal: JournalName,
  proposals: [Proposal],
) -> Review {
  proved require every proposal in proposals { proposal.journal == journal }

  claim if succeeds {
    every plan in result.plans { is_proposed(plan, proposals) }
  }

  pattern = state.journal(journal).pattern
  var stock = state.stock(members, journal), plan = Plan { journal, pattern, going: Map() }
  var spares = List<Spare>(), stay_lines = List<Line>()
  for proposal in proposals {
    invariant plan.journal == journal and are_planned(spares, plan) and is_proposed(plan, proposals)

    library = proposal.library
    if not stock.shelves.has(library) { continue }  // Its record has since been erased.
    proposed = proposal.issues_in(pattern)
    (going, pieces) = set_aside(edit stock, library, proposed)
    for piece in stock.shelves[library].pieces() {
      if piece.issues().any(issue => proposed.has(issue)) {
        note = why_it_stays(pattern, stock, piece, proposed)
        name = statement.write_piece(pattern, piece)
        stay_lines.push(Line { library, journal, piece: name, note })
      }
    }

    plan.going.get_or_insert(library, Set()).add_all(going)
    spares.append(pieces)
  }

  var gaps = Gaps()
  for library, kept in stock.shelves {
    going = plan.going.get(library)?.keys() else []
    gaps.add_partner(state.partner(journal, library, kept, going))
  }

  offer_spares(plan, spares, stay_lines, edit gaps)
}

// Withdraws what can be spared, so that later proposals don't count on those copies. Returns the
// issues and their pieces.
fn set_aside(edit stock: Stock, library: Name, proposed: Set<Issue>) -> (Set<Issue>, List<Spare>) {
  require stock.shelves.has(library)

  claim Stock.withdraw never failed
  claim every issue in result.0 { proposed.has(issue) }
  claim every other: Name {
    every issue: Issue {
      has_issue(result.1, other, issue) == (other == library and result.0.has(issue))
    }
  }

  going = stock.spare_issues(library, proposed)
  pieces = stock.shelves[library].pieces().filter(piece => going.has(piece.runs[0].first))
  stock.withdraw(library, going) catch _ { panic("spare issues can be withdrawn") }
  (going, pieces.map(piece => Spare { library, piece }))
}

// Completes a journal's review. Each spare fills a partner's gap if it can, or else just goes.
fn offer_spares(
  take plan: Plan,
  spares: [Spare],
  take stay_lines: List<Line>,
  edit gaps: Gaps,
) -> Review {
  proved require are_planned(spares, plan)

  claim identical(result.plans, [old plan])

  var go_lines = List<Line>(), fill_lines = List<Line>(), fills = List<Fill>()
  for done, spare in spares {
    invariant every library: Name {
      every issue: Issue {
        if has_issue(spares[..done], library, issue) {
          any line in go_lines + fill_lines { line.names(plan, library, issue) }
        }
      }
    }

    piece = statement.write_piece(plan.pattern, spare.piece)
    line = Line { library: spare.library, journal: plan.journal, piece }
    if gaps.offer(spare.piece.issues()) is some(Taker { partner, lacking }) {
      noted = Line { ..line, note: "{partner} {statement.write_issues(plan.pattern, lacking)}" }
      fills.push(Fill {
        giver: spare.library,
        journal: plan.journal,
        piece: spare.piece,
        partner,
        lacking,
        line: noted.text(),
      })

      fill_lines.push(noted)
    } else {
      go_lines.push(line)
    }
  }

  Review { plans: [plan], fills, go_lines, stay_lines, fill_lines }
}

fn why_it_stays(pattern: Pattern, stock: Stock, piece: Piece, proposed: Set<Issue>) -> Text {
  needed = piece.issues().filter(issue => not stock.has_spare(issue))
  if not needed.is_empty() { return "needed {statement.write_issues(pattern, needed)}" }

  unproposed = piece.issues().filter(issue => not proposed.has(issue))
  "unproposed {statement.write_issues(pattern, unproposed)}"
}
