// The rules that every saved change has to follow.
part of state

pub State is saved_state.Stored {
  fn rules(before: State, after: State, edit tx: saved_state.Tx) {
    // This is proved of every change, including any that's added later. Only tests skip it.
    if not tx.skips_proof {
      proved require is_fair_change(before, after)
      proved require is_fair_to_offers(before, after)
      proved require if before.promises_each_gap_once() { after.promises_each_gap_once() }
      proved require every number: OfferNumber { after.counts_piece_once(before, number) }
    }

    // The rest runs after every change, and nothing is saved if a rule is broken. It reads the
    // statements that are about to be saved, so it doesn't depend on the code that made them.
    keeps_meanings = after.journals.all_changes(before.journals, (name, was, now) => {
      was is not some(journal) or keeps_volumes_in_use(before, name, journal.pattern, now?.pattern)
    })

    tx.guard_rule(
      "a pattern changes only after what's held, withdrawn, lost or on offer",
      keeps_meanings,
    )
    if not keeps_meanings { return }  // The statements may no longer be readable.

    keeps_offers =
      after.offers.all_changes(before.offers, (_, was, now) => is_one_step(after, was, now))
    tx.guard_rule("an offer starts open, and only its status changes, by an answer", keeps_offers)

    // CORRECT and FORGET record what has already happened, or mend a mistake, so they're let off.
    overridden = overridden_by(before, after)
    received = received_by(before, after)
    is_safe = after.holdings.all_changes(before.holdings, ((journal, library), _, _) => {
      arrived = received.get((journal, library)) else Set()
      overridden == (journal, library) or changes_fairly(before, after, journal, library, arrived)
    })

    tx.guard_rule("only whole spare pieces go, and nothing withdrawn or lost comes back", is_safe)
  }
}

pub spec fn is_fair_change(before: State, after: State) -> Bool {
  every journal: JournalName {
    every library: Name {
      is_overridden =
        after.overrides != before.overrides and after.last_overridden == (journal, library)
      if before.has_journal(journal) and not is_overridden {
        (after.keeps_rules(before, journal, library)
            or is_receiver(before, after, journal, library))
          and after.keeps_numbering(before, journal, library)
      }
    }
  }
}

// `is_fair_to_offers` says what becomes of such a library's holding.
spec fn is_receiver(before: State, after: State, journal: JournalName, library: Name) -> Bool {
  any number: OfferNumber {
    after.received_since(before, number) is some(fill)
      and fill.journal == journal
      and fill.partner == library
  }
}

spec fn is_fair_to_offers(before: State, after: State) -> Bool {
  every number: OfferNumber {
    after.moves_offer_one_step(before, number)
      and after.keeps_fill(before, number)
      and after.keeps_offer_numbering(before, number)
      and if after.received_since(before, number) is some(fill) { after.has_shelved(before, fill) }
  }
}

// New data has no offers, and nor has any from before there were offers.
pub proof fn starts_with_each_gap_once(state: State) {
  require every number: OfferNumber { state.offer_at(number) is none }

  claim state.promises_each_gap_once()
}

// Returns the key of the holding that this change's CORRECT or FORGET named, if any.
fn overridden_by(before: State, after: State) -> (JournalName, Name)? {
  if after.overrides != before.overrides { after.last_overridden } else { none }
}

fn is_one_step(after: State, was: Offer?, now: Offer?) -> Bool {
  later = now else return false
  earlier = was else return later.status is :open
  match (earlier.status, later.status) {
    (:open, :accepted | :declined) | (:accepted, :received | :declined) =>
      later.fill == earlier.fill
    (:declined, :open) => {
      contents = earlier.declined_as else return later.fill == earlier.fill
      pattern = after.pattern_of(later.fill.journal) else return false
      later.fill == Fill { ..earlier.fill, piece: later.fill.piece, lacking: later.fill.lacking }
        and later.fill.contents(pattern) == contents
    }
    else => false
  }
}

// Returns the issues of the offers that this change received, by the key of the partner's holding.
fn received_by(before: State, after: State) -> Map<(JournalName, Name), Set<Issue>> {
  var received = Map<(JournalName, Name), Set<Issue>>()
  _ = after.offers.all_changes(before.offers, (_, _, now) => {
    if now is some(Offer { fill, status: :received, declined_as: _ }) {
      received.get_or_insert((fill.journal, fill.partner), Set()).extend(fill.piece.issues())
    }

    true
  })

  received
}

fn keeps_volumes_in_use(before: State, name: JournalName, was: Pattern, now: Pattern?) -> Bool {
  volumes = now?.volumes else return false
  for position, volume in was.volumes {
    if volumes.get(position) == volume { continue }
    if before.last_offered(name) is some(last) and last >= volume.first { return false }
    return before.holdings_of(name).all((_, holding) => {
      holding.last_issue(was) is not some(last) or last < volume.first
    })
  }

  true
}

fn changes_fairly(
  before: State,
  after: State,
  name: JournalName,
  library: Name,
  received: Set<Issue>,
) -> Bool {
  journal = after.journal(name) catch _ { return false }
  pattern = journal.pattern
  (was, now) = (before.holding(name, library), after.holding(name, library))
  (had, has) = (was.shelf(pattern), now.shelf(pattern))
  gone = had.issues().filter(issue => not has.holds(issue))
  withdrawn = now.issues_in(pattern, :withdrawn)
  lost = now.issues_in(pattern, :lost)
  if not keeps_pieces_whole(had, has)
      or withdrawn != (was.issues_in(pattern, :withdrawn) + gone).sorted()
      or lost != was.issues_in(pattern, :lost).filter(issue => not received.has(issue))
      or (withdrawn + lost).any(issue => has.holds(issue)) {
    return false
  }

  if gone.is_empty() { return true }
  agreed_before = before.journals.get(name)?.agreed else return false
  agreed = max(agreed_before, journal.agreed else return false)
  shelves = after.holdings_of(name).map((_, holding) => holding.shelf(pattern))
  gone.all(issue => shelves.count(shelf => shelf.holds(issue)) >= agreed)
}

// Returns whether each piece has either gone, or is still all in one piece.
fn keeps_pieces_whole(had: Shelf, has: Shelf) -> Bool {
  had.pieces().all(piece => {
    issues = piece.issues()
    issues.all(issue => has.piece_of(issue) == has.piece_of(issues[0]))
  })
}
