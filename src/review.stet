// Sorts the pieces that a session proposes into what can go and what must stay. It changes nothing.
import ./names { Name }
import ./pattern { Issue, Pattern }
import ./shelf { Piece }
import ./state { Plan, State }
import ./statement
import ./stock { Stock }

// `issues` is a statement of what the library would like to withdraw.
pub data Proposal { library: Name, journal: Name, issues: Text }

pub type Verdict = go | stay

pub type Review { pub readonly plans: List<Plan> = [], lines: Map<Verdict, List<Text>> = Map() }

// If two libraries propose the same spare copy, the earlier proposal gets it.
pub fn Review.new(state: State, proposals: [Proposal]) -> Review {
  var review = Review {}
  for journal, group in proposals.group_by(proposal => proposal.journal) {
    review.add_journal(state, journal, group)
  }

  review
}

// Returns a line for each piece that got this verdict.
pub fn Review.lines_for(self, verdict: Verdict) -> [Text] {
  if @lines.get(verdict) is some(lines) { lines[..] } else { [] }
}

fn Review.add_journal(edit self, state: State, journal: Name, proposals: [Proposal]) {
  pattern = state.journal(journal).pattern
  var stock = state.stock(journal), plan = Plan { journal, pattern, going: Map() }
  for proposal in proposals {
    library = proposal.library
    if not stock.shelves.has(library) { continue }  // Its record has since been struck off.
    proposed = Set.of(statement.expand(pattern, proposal.issues).issues())
    going = stock.spare_issues(library, proposed)
    for piece in stock.shelves[library].pieces() {
      issues = piece.issues()
      if not issues.any(issue => proposed.has(issue)) { continue }
      line = "{library} {journal} {statement.write_piece(pattern, piece)}"
      if going.has(issues[0]) {
        @add_line(:go, line)
      } else {
        @add_line(:stay, "{line} {why_it_stays(pattern, stock, piece, proposed)}")
      }
    }

    // Later proposals mustn't count on these copies.
    stock.withdraw(library, going) catch _ { panic("spare issues can be withdrawn") }
    plan.going[library] = going
  }

  @plans.push(plan)
}

fn Review.add_line(edit self, verdict: Verdict, take line: Text) {
  @lines.get_or_insert(verdict, []).push(line)
}

fn why_it_stays(pattern: Pattern, stock: Stock, piece: Piece, proposed: Set<Issue>) -> Text {
  needed = piece.issues().filter(issue => not stock.has_spare(issue))
  if not needed.is_empty() { return "needed {statement.write_issues(pattern, needed)}" }

  unproposed = piece.issues().filter(issue => not proposed.has(issue))
  "unproposed {statement.write_issues(pattern, unproposed)}"
}
