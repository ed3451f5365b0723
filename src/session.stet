// One connection's proposals, and their latest review. A session reserves nothing, and isn't saved.
import cores
import ./access
import ./names { JournalName, Members, Name }
import ./notation
import ./pattern { Issue }
import ./refusal { Refusal }
import ./review { is_proposed, Proposal, Review }
import ./state { offers_are_no_copies, State, withdrawals_add_up }
import ./statement

// These bound the time and memory that a review or a commit takes.
const max_proposals = 1_000
const max_session_issues = 200_000  // Each proposal counts as its journal's whole pattern.

pub type Session { proposals: List<Proposal> = [], review: Review? = none }
  // A commit can only take what's proposed.
  claim if @review is some(review) {
    every plan in review.plans { is_proposed(plan, @proposals) }
  }

pub fn Session.new() -> Session { Session {} }

// Whether this member may act for every library in the session.
pub spec fn Session.is_for(self, caller: Name) -> Bool {
  every proposal in @proposals { access.acts_for(caller, proposal.library) }
}

// Replaces any earlier proposal for this library and journal. `selection` is a statement or "all".
// Returns the number of its issues that the library holds. One that isn't a member holds none.
pub fn Session.propose(
  edit self,
  state: State,
  members: Members,
  journal: JournalName,
  library: Name,
  selection: Str,
) -> Size {
  // It proposes nothing but what was selected and is held.
  claim every proposal in @proposals {
    (old @proposals).has(proposal)
      or (proposal.library == library
        and proposal.journal == journal
        and is_selected(proposal, state, selection))
  }

  _ = state.agreed_copies(journal)
  pattern = state.journal(journal).pattern
  var issues = state.holding(journal, library).shelf(pattern).issues()
  if not members.has(library) { issues.clear() }
  if selection != "all" {
    selected = statement.expand(pattern, selection)
    issues.retain(issue => selected.holds(issue))
  }

  var proposals = @proposals.filter(other => other.library != library or other.journal != journal)
  if not issues.is_empty() {
    text = statement.record_issues(pattern, issues)
    proposals.push(Proposal { library, journal, pattern, issues: text })
    check_size(state, proposals)
  }

  self = Session { proposals }
  issues.size
}

spec fn is_selected(proposal: Proposal, state: State, selection: Str) -> Bool {
  every issue: Issue {
    if proposal.names(proposal.journal, proposal.library, issue) {
      state.holds(proposal.journal, proposal.library, issue)
        and state.volume_of(proposal.journal, issue) == proposal.pattern.containing(issue)
        and (selection == "all" or notation.names(proposal.pattern, selection, issue))
    }
  }
}

// Patterns can grow, so each step of a session checks this again.
fn check_size(state: State, proposals: [Proposal]) {
  claim if succeeds {
    every proposal in proposals { state.has_journal(proposal.journal) }
  }

  if proposals.size > max_proposals {
    fail Refusal(:limit, "a session has at most {max_proposals} proposals")
  }

  var issues = 0
  for proposal in proposals {
    issues += state.journal(proposal.journal).pattern.issue_count()
  }

  if issues > max_session_issues {
    fail Refusal(:limit, "a session's journals have at most {max_session_issues} issues")
  }
}

pub fn Session.review_against(edit self, state: State, members: Members) {
  @review = none
  check_size(state, @proposals)

  // The largest review takes seconds, and other connections have to be served meanwhile.
  @review = cores.compute(() => Review(state, members, @proposals))
    else fail Refusal(:busy, "try again later")
}

pub fn Session.latest_review(self) -> read Review {
  @review else fail Refusal(:unreviewed, "send REVIEW first")
}

// Withdraws all that the review said could go, saves its fills as offers, and returns a line with
// each library's statement. If this fails, discard the State.
pub fn Session.commit(self, edit state: State, members: Members) -> List<Text> {
  claim if succeeds { state.is_withdrawn_from(old state, members) }

  // Just what the review planned goes.
  claim if succeeds {
    @review is some(review) and state.has_given_up_just(old state, review.plans)
  }

  // Just the review's fills become offers, and each is of a piece that its giver has just given up.
  claim if succeeds {
    @review is some(review)
      and state.has_offered_just(old state, review.fills)
      and every fill in review.fills {
        every issue: Issue {
          if fill.piece.has(issue) {
            state.has_given_up(old state, fill.journal, fill.giver, issue)
          }
        }
      }
  }

  // Each was exactly one piece on its giver's shelf.
  claim if succeeds {
    @review is some(review) and every fill in review.fills { (old state).has_on_shelf(fill) }
  }

  claim if succeeds and (old state).promises_each_gap_once() { state.promises_each_gap_once() }

  // A holding that has no proposal, and so gets no line, is left alone.
  claim if succeeds {
    every journal: JournalName {
      every library: Name {
        state.keeps_holding(old state, journal, library) or any proposal in @proposals {
          proposal.journal == journal and proposal.library == library
        }
      }
    }
  }

  // Each line names just what its library still holds.
  claim if succeeds {
    result.size == @proposals.size and every i, proposal in @proposals {
      result[i].bytes.strip_prefix("{proposal.library} {proposal.journal} ") is some(statement)
        and state.is_stated_by(proposal.journal, proposal.library, statement)
    }
  }

  plans = @latest_review().plans
  check_size(state, @proposals)
  at_start = copy state
  for done, plan in plans {
    invariant state.is_withdrawn_from(old state, members)
      and state.has_given_up_just(old state, plans[..done])

    spec before = state
    state.withdraw(members, plan)
    proof withdrawals_add_up(old state, before, state, members)
  }

  spec withdrawn = state
  state.make_offers(members, @latest_review().fills)
  proof offers_are_no_copies(old state, withdrawn, state, members)

  // This has to follow the withdrawals, which refuse issues that have gone or been renumbered.
  at_start.check_not_rebound(@latest_review().fills)
  @proposals.map(proposal => {
    holding = state.holding(proposal.journal, proposal.library)
    "{proposal.library} {proposal.journal} {holding.statement}"
  })
}
