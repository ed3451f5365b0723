// Sorts the pieces that a session proposes into what can go, what must stay and what would fill a
// partner's gap. It changes nothing.
import ./gaps { Gaps }
import ./names { Name }
import ./pattern { Issue, Pattern }
import ./refusal { Refusal }
import ./shelf { Piece }
import ./state { Plan, State }
import ./statement
import ./stock { Stock }

// `issues` is a statement of what the library would like to withdraw, which is read by `pattern`.
pub data Proposal { library: Name, journal: Name, pattern: Pattern, issues: Text }

// Returns the issues, unless today's pattern numbers them another way.
fn Proposal.issues_in(self, pattern: Pattern) -> Set<Issue> {
  issues = statement.expand(@pattern, @issues).issues()
  if issues.max() is some(last) and not pattern.agrees_through(@pattern, last) {
    fail Refusal(:stale, "{@library} {@journal} has been corrected")
  }

  Set.of(issues)
}

// A commit withdraws both what can go and what would fill a gap.
pub type Verdict = go | stay | fill

pub type Review { pub readonly plans: List<Plan> = [], lines: Map<Verdict, List<Text>> = Map() }

// If two libraries propose the same spare copy, the earlier proposal gets it.
pub fn Review.new(state: State, proposals: [Proposal]) -> Review {
  var review = Review {}
  for journal, group in proposals.group_by(proposal => proposal.journal) {
    review.add_journal(state, journal, group)
  }

  review
}

// Returns a line for each piece that got this verdict.
pub fn Review.lines_for(self, verdict: Verdict) -> [Text] {
  if @lines.get(verdict) is some(lines) { lines[..] } else { [] }
}

// A piece that can be withdrawn.
data Spare { library: Name, piece: Piece }

fn Review.add_journal(edit self, state: State, journal: Name, proposals: [Proposal]) {
  pattern = state.journal(journal).pattern
  var stock = state.stock(journal), plan = Plan { journal, pattern, going: Map() }
  var spares = List<Spare>()
  for proposal in proposals {
    library = proposal.library
    if not stock.shelves.has(library) { continue }  // Its record has since been struck off.
    proposed = proposal.issues_in(pattern)
    going = stock.spare_issues(library, proposed)
    for piece in stock.shelves[library].pieces() {
      issues = piece.issues()
      if going.has(issues[0]) {
        spares.push(Spare { library, piece })
      } else if issues.any(issue => proposed.has(issue)) {
        why = why_it_stays(pattern, stock, piece, proposed)
        @add_line(:stay, "{library} {journal} {statement.write_piece(pattern, piece)} {why}")
      }
    }

    // Later proposals mustn't count on these copies.
    stock.withdraw(library, going) catch _ { panic("spare issues can be withdrawn") }
    plan.going[library] = going
  }

  var gaps = Gaps()
  for library, holding in state.holdings_of(journal) {
    gaps.add_partner(library, pattern, holding, kept: stock.shelves[library])
  }

  for spare in spares { @add_spare(journal, pattern, spare, edit gaps) }
  @plans.push(plan)
}

fn Review.add_spare(edit self, journal: Name, pattern: Pattern, spare: Spare, edit gaps: Gaps) {
  line = "{spare.library} {journal} {statement.write_piece(pattern, spare.piece)}"
  offer = gaps.offer(spare.piece.issues()) else return @add_line(:go, line)
  @add_line(:fill, "{line} {offer.partner} {statement.write_issues(pattern, offer.issues)}")
}

fn Review.add_line(edit self, verdict: Verdict, take line: Text) {
  @lines.get_or_insert(verdict, []).push(line)
}

fn why_it_stays(pattern: Pattern, stock: Stock, piece: Piece, proposed: Set<Issue>) -> Text {
  needed = piece.issues().filter(issue => not stock.has_spare(issue))
  if not needed.is_empty() { return "needed {statement.write_issues(pattern, needed)}" }

  unproposed = piece.issues().filter(issue => not proposed.has(issue))
  "unproposed {statement.write_issues(pattern, unproposed)}"
}
