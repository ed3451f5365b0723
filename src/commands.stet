// Carries out a request that has been allowed. A refused change is discarded whole.
import server/rules
import ./listing { PageNumber }
import ./names { Name }
import ./protocol { Request }
import ./review { Verdict }
import ./session { Session }
import ./state { database, State }
import ./statement

// Returns the reply.
pub fn run(edit session: Session, request: Request) -> Text {
  match request {
    :pattern(journal, pattern) => {
      database.change(rules.no_caller(), (state, _) => state.set_pattern(journal, pattern))
      "OK {pattern.issue_count()}"
    }
    :keep(journal, copies) => {
      database.change(rules.no_caller(), (state, _) => state.agree(journal, copies))
      "OK"
    }
    :hold(library, journal, text) =>
      "OK " + database.change(rules.no_caller(), (state, _) => state.load(library, journal, text))
    :correct(library, journal, text) => "OK " + database.change(rules.no_caller(), (state, tx) => {
      tx.log_after_commit("corrected {library}'s holdings of {journal}")
      state.correct(library, journal, text)
    })
    :journal(name) => describe_journal(database.state(), name)
    :statement(library, journal) => {
      state = database.state()
      _ = state.journal(journal)
      "OK {state.holding(library, journal).statement}"
    }
    :expand(library, journal, page) => list_pieces(database.state(), library, journal, page)
    :propose(library, journal, selection) =>
      "OK {session.propose(database.state(), library, journal, selection)}"
    :review => {
      session.review_against(database.state())
      review = session.latest_review()
      "OK "
        + Verdict.all.map(verdict => "{verdict.name} {review.lines_for(verdict).size}").join(" ")
    }
    :page(verdict, page) =>
      listing.page(session.latest_review().lines_for(verdict), page, line => line.text())
    :commit => {
      // The recheck and the withdrawal are one change, so no other commit can come between them.
      statements = database.change(rules.no_caller(), (state, _) => session.commit(edit state))
      session = Session()
      listing.whole(statements)
    }
    :abort => {
      session = Session()
      "OK"
    }
  }
}

fn describe_journal(state: State, name: Name) -> Text {
  journal = state.journal(name)
  agreed = if journal.agreed is some(copies) { "{copies}" } else { "none" }
  var reply = "OK {journal.pattern.write()} {agreed}"
  for library, holding in state.holdings_of(name) {
    if holding.statement != "none" { reply.add(" {library}") }
  }

  reply
}

// Each line has a piece, and then each of its issues.
fn list_pieces(state: State, library: Name, journal: Name, page: PageNumber) -> Text {
  pattern = state.journal(journal).pattern
  listing.page(state.holding(library, journal).shelf(pattern).pieces(), page, piece => {
    labels = piece.issues().map(issue => pattern.label(issue))
    "{statement.write_piece(pattern, piece)} {labels.join(" ")}"
  })
}
