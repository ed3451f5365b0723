// The four answers to an offer. Each makes all of its checks before it changes the State, in the
// order that their refusals win. The reason that a check gives is beside it.
part of state

// Returns the partner's rewritten statement, if it has received the piece.
pub fn State.answer(
  edit self,
  members: Members,
  caller: Name,
  number: OfferNumber,
  answer: Answer,
) -> Text? {
  claim if succeeds { is_fair_change(old self, self) }
  claim if succeeds and (old self).promises_each_gap_once() { @promises_each_gap_once() }
  claim if succeeds {
    every other: OfferNumber { @counts_piece_once(old self, other) }
  }

  match answer {
    :accept => @accept(members, caller, number)
    :receive => return @receive(members, caller, number)
    :decline => @decline(members, caller, number)
    :reopen => @reopen(members, caller, number)
  }

  none
}

fn State.accept(edit self, members: Members, caller: Name, number: OfferNumber) {
  var offer = @offer(number)                           // missing
  access.check_acts_for(caller, offer.fill.partner)    // denied
  offer.advance(:accept)                               // state
  access.check_is_member(members, offer.fill.partner)  // missing
  @check_fit(offer.fill)                               // drops, withdrawn
  @check_given_up(offer.fill)                          // stale

  @offers.put(number, offer)
}

// Returns the partner's rewritten statement.
fn State.receive(edit self, members: Members, caller: Name, number: OfferNumber) -> Text {
  var offer = @offer(number)                                // missing
  access.check_acts_for(caller, offer.fill.partner)         // denied
  offer.advance(:receive)                                   // state
  access.check_is_member(members, offer.fill.partner)       // missing
  @check_fit(offer.fill)                                    // drops, withdrawn
  @check_has_place(offer.fill.journal, offer.fill.partner)  // limit
  @check_given_up(offer.fill)                               // stale

  // No offer is to its own giver, since what a library withdraws is no gap of its own. The proof
  // needs to know that, or shelving the piece could undo the last check.
  if offer.fill.partner == offer.fill.giver { panic("an offer is between two libraries") }
  rewritten = @shelve(offer.fill)
  @offers.put(number, offer)
  rewritten
}

// Either side may decline, even if the partner has left.
fn State.decline(edit self, members: Members, caller: Name, number: OfferNumber) {
  var offer = @offer(number)  // missing
  if caller != offer.fill.giver {
    access.check_acts_for(caller, offer.fill.partner)  // denied
  }

  offer.advance(:decline)  // state

  // The consortium has to be able to decline a piece that's lost, or can't be received.
  if caller != access.consortium {
    @check_not_needed(members, offer.fill)  // needed
  }

  offer.declined_as = offer.fill.contents(@journal(offer.fill.journal).pattern)
  @offers.put(number, offer)
}

fn State.reopen(edit self, members: Members, caller: Name, number: OfferNumber) {
  var offer = @offer(number)                            // missing
  access.check_acts_for(caller, offer.fill.giver)       // denied
  offer.advance(:reopen)                                // state
  access.check_is_member(members, offer.fill.partner)   // missing
  offer.relocate(@journal(offer.fill.journal).pattern)  // stale
  @check_not_promised(offer.fill)                       // stale
  @check_given_up(offer.fill)                           // stale

  @offers.put(number, offer)
}

// Puts the piece on its partner's shelf, and returns the rewritten statement.
fn State.shelve(edit self, fill: Fill) -> Text {
  proved require @has_room_for(fill)

  claim if succeeds {
    @has_shelved(old self, fill) and @is_stated_by(fill.journal, fill.partner, result)
  }

  var holding = @holding(fill.journal, fill.partner)
  holding.receive(@journal(fill.journal).pattern, fill.piece)
  @put_holding(fill.journal, fill.partner, holding)
  holding.statement
}

// ## The checks

fn State.check_fit(self, fill: Fill) {
  claim succeeds == @has_room_for(fill)

  @holding(fill.journal, fill.partner).check_fit(@journal(fill.journal).pattern, fill.piece)
}

// A correction may have put the piece back in its giver's statement, where it already counts.
fn State.check_given_up(self, fill: Fill) {
  pattern = @journal(fill.journal).pattern
  shelf = @holding(fill.journal, fill.giver).shelf(pattern)
  if fill.piece.issues().first_where(issue => shelf.holds(issue)) is some(issue) {
    label = pattern.label(issue)
    fail Refusal(:stale, "{fill.giver} {fill.journal} {label} is in the giver's statement")
  }
}

// The piece could be spared at its commit, but the copies that it counted on may since have gone.
fn State.check_not_needed(self, members: Members, fill: Fill) {
  claim if succeeds {
    every issue: Issue {
      if fill.piece.has(issue) { @has_agreed_copies(members, fill.journal, issue) }
    }
  }

  stock = @stock(members, fill.journal)
  prove every issue: Issue {
    @copies(members, fill.journal, issue) == stock.holder_count(issue)
  } by {
    counts_agree(self, members, fill.journal, stock, issue)
  }

  if fill.piece.issues().first_where(issue => stock.copies(issue) < stock.agreed) is some(issue) {
    label = @journal(fill.journal).pattern.label(issue)
    fail Refusal(:needed, "{label} has fewer copies than agreed")
  }
}

// A declined offer's gaps may since have been offered another piece.
fn State.check_not_promised(self, fill: Fill) {
  lacking = Set.of(fill.lacking)
  promised = @promised(fill.journal, fill.partner)
  if promised.first_where(issue => lacking.has(issue)) is some(issue) {
    label = @journal(fill.journal).pattern.label(issue)
    fail Refusal(:stale, "{fill.partner} {fill.journal} {label} has another offer")
  }
}
