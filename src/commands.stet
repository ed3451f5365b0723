// Carries out a request that has been allowed. A refused change is discarded whole.
part commands_terms

import server/rules
import server/saved_state
import ./access
import ./holding { Record }
import ./listing { PageNumber }
import ./names { JournalName, Members, Name }
import ./offer { OfferNumber, Status }
import ./pattern { Issue }
import ./protocol { Change, Request }
import ./review { Verdict }
import ./session { Session }
import ./state { database, is_fair_change, State }
import ./statement

// Returns the reply.
pub fn run(edit session: Session, members: Members, caller: Name, request: Request) -> Text {
  proved require access.is_allowed(caller, request) and session.is_for(caller)

  claim session.is_for(caller)

  match request {
    :change(change) => {
      reply = save(session, members, caller, change)
      if change is :commit { session = Session() }
      reply
    }
    :journal(name) => describe_journal(database.state(), name)
    :statement(journal, library, record) => {
      state = database.state()
      _ = state.journal(journal)
      holding = state.holding(journal, library)
      if record is some(asked) { "OK {holding.record(asked)}" } else { "OK {holding.statement}" }
    }
    :expand(journal, library, page) => list_pieces(database.state(), journal, library, page)
    :propose(journal, library, selection) =>
      "OK {session.propose(database.state(), members, journal, library, selection)}"
    :review => {
      session.review_against(database.state(), members)
      review = session.latest_review()
      "OK "
        + Verdict.all.map(verdict => "{verdict.name} {review.lines_for(verdict).size}").join(" ")
    }
    :page(verdict, page) =>
      listing.page(session.latest_review().lines_for(verdict), page, line => line.text())
    :abort => {
      session = Session()
      "OK"
    }
    :offers(library, status, page) => list_offers(database.state(), library, status, page)
  }
}

// Changes take turns, so no other commit can come between a commit's recheck and its withdrawal.
fn save(session: Session, members: Members, caller: Name, change: Change) -> Text {
  proved require access.is_allowed(caller, :change(change)) and session.is_for(caller)

  // What's applied is the request that was checked, with today's members.
  claim before apply(_, _, used, counted, author, applied) {
    identical(used, session)
      and identical(counted, members)
      and author == caller
      and identical(applied, change)
  }

  database.change(
    rules.no_caller(),
    (state, tx) => apply(edit state, edit tx, session, members, caller, change),
  )
}

fn apply(
  edit state: State,
  edit tx: saved_state.Tx,
  session: Session,
  members: Members,
  caller: Name,
  change: Change,
) -> Text {
  // `save` requires this condition.
  claim if succeeds and access.is_allowed(caller, :change(change)) and session.is_for(caller) {
    access.may_change(caller, old state, state)
  }

  claim if succeeds { is_fair_change(old state, state) }  // The store requires this.
  claim if succeeds { leaves_agreed_copies(change, members, old state, state) }
  claim if succeeds { declines_only_spares(caller, members, old state, state) }
  claim if succeeds { counts_no_offer_as_copy(change, old state, state) }
  claim if succeeds { records_all_that_goes(old state, state) }
  claim if succeeds { forgets_only_as_asked(change, old state, state) }
  claim if succeeds { brings_back_only_as_asked(change, old state, state) }
  claim if change is :answer(_, :reopen) { state.differs_only_in_offers(old state) }

  match change {
    :pattern(journal, pattern) => {
      access.check_may_set_pattern(state, caller, journal, pattern)
      state.set_pattern(journal, pattern)
      "OK {pattern.issue_count()}"
    }
    :keep(journal, copies) => {
      state.agree(journal, copies)
      "OK"
    }
    :hold(journal, library, text) => "OK {state.load(journal, library, text)}"
    :correct(journal, library, text, restoring) => {
      tx.log_after_commit("corrected {library}'s holdings of {journal}")
      "OK {state.correct(journal, library, text, restoring)}"
    }
    :forget(journal, library, record) => {
      tx.log_after_commit("forgot what {library} {record.verb} of {journal}")
      state.forget(journal, library, record)
      "OK"
    }
    :commit => listing.whole(session.commit(edit state, members))
    :answer(number, answer) => {
      rewritten = state.answer(members, caller, number, answer)
      if rewritten is some(text) { "OK {text}" } else { "OK" }
    }
  }
}

fn describe_journal(state: State, name: JournalName) -> Text {
  journal = state.journal(name)
  agreed = if journal.agreed is some(copies) { "{copies}" } else { "none" }
  var reply = "OK {journal.pattern.write()} {agreed}"
  for library, holding in state.holdings_of(name) {
    if not holding.holds_nothing() { reply.add(" {library}") }
  }

  reply
}

// Each line has a piece, and then each of its issues.
fn list_pieces(state: State, journal: JournalName, library: Name, page: PageNumber) -> Text {
  pattern = state.journal(journal).pattern
  listing.page(state.holding(journal, library).shelf(pattern).pieces(), page, piece => {
    labels = piece.issues().map(issue => pattern.label(issue))
    "{statement.write_piece(pattern, piece)} {labels.join(" ")}"
  })
}

fn list_offers(state: State, library: Name, status: Status, page: PageNumber) -> Text {
  listing.page_among(state.count_offers(library, status), page, (skipped, limit) => {
    state.offers_of(library, status, skipped, limit)
      .map(((number, offer)) => "{number} {offer.fill.line}")
  })
}
