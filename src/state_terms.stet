// The words that claims use for what's saved. They read the stored statements by notation.stet, and
// not through the code.
part of state

pub spec fn State.has_journal(self, journal: JournalName) -> Bool {
  @journals.row(journal) is not none
}

pub spec fn State.place_of(self, journal: JournalName, library: Name, issue: Issue) -> Place? {
  pattern = try @journals.row(journal)?.pattern
  (try @holdings.row((journal, library))).place_of(pattern, issue)
}

pub spec fn State.holds(self, journal: JournalName, library: Name, issue: Issue) -> Bool {
  @place_of(journal, library, issue) is not none
}

pub spec fn State.has_withdrawn(self, journal: JournalName, library: Name, issue: Issue) -> Bool {
  @journals.row(journal)?.pattern is some(pattern)
    and @holdings.row((journal, library)) is some(holding)
    and holding.has_withdrawn(pattern, issue)
}

pub spec fn State.has_lost(self, journal: JournalName, library: Name, issue: Issue) -> Bool {
  @journals.row(journal)?.pattern is some(pattern)
    and @holdings.row((journal, library)) is some(holding)
    and holding.has_lost(pattern, issue)
}

pub spec fn State.has_on_record(
  self,
  journal: JournalName,
  library: Name,
  record: Record,
  issue: Issue,
) -> Bool {
  match record {
    :withdrawn => @has_withdrawn(journal, library, issue)
    :lost => @has_lost(journal, library, issue)
  }
}

pub spec fn State.are_together(
  self,
  journal: JournalName,
  library: Name,
  issue: Issue,
  other: Issue,
) -> Bool {
  @place_of(journal, library, issue) is some(place)
    and @place_of(journal, library, other)?.piece == some(place.piece)
}

// Whether this statement names just what the library holds, in the same pieces.
pub spec fn State.is_stated_by(self, journal: JournalName, library: Name, statement: [u8]) -> Bool {
  @journals.row(journal)?.pattern is some(pattern) and every issue: Issue {
    notation.place_in(pattern, statement, issue) == @place_of(journal, library, issue)
  }
}

pub spec fn State.is_named_by(self, journal: JournalName, statement: [u8], issue: Issue) -> Bool {
  @journals.row(journal)?.pattern is some(pattern) and notation.names(pattern, statement, issue)
}

// Which issue of which volume this is.
pub spec fn State.volume_of(self, journal: JournalName, issue: Issue) -> Volume? {
  (try @journals.row(journal)?.pattern).containing(issue)
}

// The number of members whose statements name this issue.
pub spec fn State.copies(self, members: Members, journal: JournalName, issue: Issue) -> Int {
  opaque
  members.keys().count(library => @holds(journal, library, issue))
}

pub spec fn State.agreed(self, journal: JournalName) -> Copies? {
  (try @journals.row(journal)).agreed
}

pub spec fn State.has_agreed_copies(
  self,
  members: Members,
  journal: JournalName,
  issue: Issue,
) -> Bool {
  @agreed(journal) is some(agreed) and @copies(members, journal, issue) >= agreed
}

// Whether the library holds, has withdrawn and has lost the same issues as in `was`.
pub spec fn State.keeps_holding(self, was: State, journal: JournalName, library: Name) -> Bool {
  every issue: Issue {
    @place_of(journal, library, issue) == was.place_of(journal, library, issue)
      and @has_withdrawn(journal, library, issue) == was.has_withdrawn(journal, library, issue)
      and @has_lost(journal, library, issue) == was.has_lost(journal, library, issue)
  }
}

// Whether each issue that the library held, withdrew or lost is the same issue of the same volume.
pub spec fn State.keeps_numbering(self, was: State, journal: JournalName, library: Name) -> Bool {
  every issue: Issue {
    if was.holds(journal, library, issue)
        or was.has_withdrawn(journal, library, issue)
        or was.has_lost(journal, library, issue) {
      @volume_of(journal, issue) == was.volume_of(journal, issue)
    }
  }
}

// Whether the pattern still has each volume that it had, with the same issues at the same
// positions.
pub spec fn State.has_every_volume_of(self, was: State, journal: JournalName) -> Bool {
  earlier = was.journals.row(journal)?.pattern else return true
  @journals.row(journal)?.pattern is some(pattern)
    and every volume in earlier.volumes { pattern.volumes.has(volume) }
}

// Whether nothing but this one holding differs from `was`.
pub spec fn State.differs_only_at(self, was: State, journal: JournalName, library: Name) -> Bool {
  identical(@journals, was.journals) and every key: (JournalName, Name) {
    key == (journal, library) or identical(@holdings.row(key), was.holdings.row(key))
  }
}

// Whether there has been no CORRECT or FORGET.
pub spec fn State.has_no_override_since(self, was: State) -> Bool { @overrides == was.overrides }

// ## The rules for one holding, between an earlier State and this one

pub spec fn State.keeps_rules(self, was: State, journal: JournalName, library: Name) -> Bool {
  @keeps_copies_on_record(was, journal, library)
    and @keeps_pieces_whole(was, journal, library)
    and @remembers_withdrawals(was, journal, library)
    and @remembers_losses(was, journal, library)
}

// Whatever the library has given up still has the agreed number of copies among these members.
pub spec fn State.keeps_agreed_copies(
  self,
  was: State,
  members: Members,
  journal: JournalName,
  library: Name,
) -> Bool {
  every issue: Issue {
    if @has_given_up(was, journal, library, issue) { @has_agreed_copies(members, journal, issue) }
  }
}

// The same, among any libraries. This is for the store, which doesn't know who the members are.
pub spec fn State.keeps_copies_on_record(
  self,
  was: State,
  journal: JournalName,
  library: Name,
) -> Bool {
  every issue: Issue {
    if @has_given_up(was, journal, library, issue) {
      any libraries: Members { @has_agreed_copies(libraries, journal, issue) }
    }
  }
}

// Issues that were in one piece still are, or else have both gone.
pub spec fn State.keeps_pieces_whole(
  self,
  was: State,
  journal: JournalName,
  library: Name,
) -> Bool {
  every issue: Issue {
    every other: Issue {
      if was.are_together(journal, library, issue, other) and @holds(journal, library, issue) {
        @are_together(journal, library, issue, other)
      }
    }
  }
}

// Just what goes is added to the record of withdrawals, and nothing in that record comes back.
pub spec fn State.remembers_withdrawals(
  self,
  was: State,
  journal: JournalName,
  library: Name,
) -> Bool {
  every issue: Issue {
    (had, has) = (was.holds(journal, library, issue), @holds(journal, library, issue))
    was_withdrawn = was.has_withdrawn(journal, library, issue)
    @has_withdrawn(journal, library, issue) == (was_withdrawn or (had and not has))
      and not (was_withdrawn and has and not had)
  }
}

// The record of losses is the same, and nothing in it comes back.
pub spec fn State.remembers_losses(self, was: State, journal: JournalName, library: Name) -> Bool {
  every issue: Issue {
    (had, has) = (was.holds(journal, library, issue), @holds(journal, library, issue))
    was_lost = was.has_lost(journal, library, issue)
    @has_lost(journal, library, issue) == was_lost and not (was_lost and has and not had)
  }
}

// Whatever was in this record still is, unless it's now known to be on the shelf. Even a correction
// keeps to this.
pub spec fn State.forgets_nothing_in(
  self,
  was: State,
  journal: JournalName,
  library: Name,
  record: Record,
) -> Bool {
  every issue: Issue {
    if was.has_on_record(journal, library, record, issue) {
      @has_on_record(journal, library, record, issue) or @holds(journal, library, issue)
    }
  }
}

// Whatever has left the library's statement is on record, as withdrawn or as lost.
pub spec fn State.records_what_goes(self, was: State, journal: JournalName, library: Name) -> Bool {
  every issue: Issue {
    if @has_given_up(was, journal, library, issue) {
      @has_withdrawn(journal, library, issue) or @has_lost(journal, library, issue)
    }
  }
}

// Whether the library has gained an issue that it had withdrawn or lost in `was`.
pub spec fn State.has_brought_back(
  self,
  was: State,
  journal: JournalName,
  library: Name,
  issue: Issue,
) -> Bool {
  (was.has_withdrawn(journal, library, issue) or was.has_lost(journal, library, issue))
    and not was.holds(journal, library, issue)
    and @holds(journal, library, issue)
}

// ## Withdrawals

pub spec fn Plan.takes(self, journal: JournalName, library: Name, issue: Issue) -> Bool {
  @journal == journal and @going.get(library) is some(going) and going.has(issue)
}

// Whether `was` could have become this State by withdrawals alone, all within the rules.
pub spec fn State.is_withdrawn_from(self, was: State, members: Members) -> Bool {
  identical(@journals, was.journals)
    and @has_no_override_since(was)
    and every journal: JournalName {
      (every library: Name {
        @keeps_rules(was, journal, library) and @keeps_agreed_copies(was, members, journal, library)
      })
        and (every library: Name {
          every issue: Issue {
            not @holds(journal, library, issue)
              or @place_of(journal, library, issue) == was.place_of(journal, library, issue)
          }
        })
        and every issue: Issue {
          if was.has_agreed_copies(members, journal, issue) {
            @has_agreed_copies(members, journal, issue)
          }
        }
    }
}

// Whether the library held this issue in `was`, and no longer does.
pub spec fn State.has_given_up(
  self,
  was: State,
  journal: JournalName,
  library: Name,
  issue: Issue,
) -> Bool {
  was.holds(journal, library, issue) and not @holds(journal, library, issue)
}

// Whether just the plans' issues have gone, and are numbered as they were when it was planned.
pub spec fn State.has_given_up_just(self, was: State, plans: [Plan]) -> Bool {
  every journal: JournalName {
    every library: Name {
      every issue: Issue {
        @has_given_up(was, journal, library, issue)
            == plans.any(plan => plan.takes(journal, library, issue))
          and every plan in plans {
            if plan.takes(journal, library, issue) {
              @volume_of(journal, issue) == plan.pattern.containing(issue)
            }
          }
      }
    }
  }
}

// Whether the Stock has the journal's agreed number, and just the members' shelves.
pub spec fn State.is_expanded_in(
  self,
  members: Members,
  journal: JournalName,
  stock: Stock,
) -> Bool {
  @agreed(journal) == stock.agreed and every library: Name {
    if members.has(library) {
      every issue: Issue {
        stock.shelves.get(library)?.place_of(issue) == @place_of(journal, library, issue)
      }
    } else {
      not stock.shelves.has(library)
    }
  }
}

// ## Offers

pub spec fn State.offer_at(self, number: OfferNumber) -> Offer? { @offers.row(number) }

pub spec fn State.differs_only_in_offers(self, was: State) -> Bool {
  identical(self, State { ..was, offers: @offers })
}

// Returns the offer's fill, if it's open or accepted.
spec fn State.pending_fill(self, number: OfferNumber) -> Fill? {
  offer = try @offers.row(number)
  if offer.status is :open | :accepted { offer.fill } else { none }
}

// Whether this offer is pending, and names the issue as lacking for the library.
spec fn State.promises(
  self,
  number: OfferNumber,
  journal: JournalName,
  library: Name,
  issue: Issue,
) -> Bool {
  @pending_fill(number) is some(fill)
    and fill.journal == journal
    and fill.partner == library
    and fill.lacking.has(issue)
}

pub spec fn State.promises_each_gap_once(self) -> Bool {
  every number: OfferNumber {
    every other: OfferNumber {
      every issue: Issue {
        if @pending_fill(number) is some(fill)
            and fill.lacking.has(issue)
            and @promises(other, fill.journal, fill.partner, issue) {
          other == number
        }
      }
    }
  }
}

// Whether the only change to the offers is that these fills follow the earlier ones, as open
// offers.
pub spec fn State.has_offered_just(self, was: State, fills: [Fill]) -> Bool {
  every number: OfferNumber {
    if fills.get(number - was.offers.size() - 1) is some(fill) {
      was.offers.row(number) is none
        and @offers.row(number) is some(offer)
        and offer.status is :open
        and identical(offer.fill, fill)
    } else {
      identical(@offers.row(number), was.offers.row(number))
    }
  }
}

// Whether the fill is exactly one of its giver's pieces, bound and combined the same way.
pub spec fn State.has_on_shelf(self, fill: Fill) -> Bool {
  (journal, giver, piece) = (fill.journal, fill.giver, fill.piece)
  piece.runs.first() is some(start)
    and @place_of(journal, giver, start.first)?.is_bound == piece.is_bound
    and every issue: Issue {
      piece.has(issue) == @are_together(journal, giver, start.first, issue)
        and every run in piece.runs { run.combines_as(issue, @place_of(journal, giver, issue)) }
    }
}

// Whether the fill's piece fits its partner.
spec fn State.has_room_for(self, fill: Fill) -> Bool {
  holding = @holdings.row((fill.journal, fill.partner)) else Holding()
  @journals.row(fill.journal)?.pattern is some(pattern)
    and holding.has_room_for(pattern, fill.piece)
}

// An offer starts open, and stays received once it is, so it's received at most once.
pub spec fn State.moves_offer_one_step(self, was: State, number: OfferNumber) -> Bool {
  now = @offers.row(number) else return was.offers.row(number) is none
  earlier = was.offers.row(number) else return now.status is :open
  now.status == earlier.status or match earlier.status {
    :open => now.status is :accepted | :declined
    :accepted => now.status is :received | :declined
    :declined => now.status is :open
    :received => false
  }
}

// An offer keeps its fill. When it's reopened, the same contents may be at other positions.
pub spec fn State.keeps_fill(self, was: State, number: OfferNumber) -> Bool {
  earlier = was.offers.row(number) else return true
  now = @offers.row(number) else return false
  match (earlier.status, now.status, earlier.declined_as) {
    (:declined, :declined, _) => identical(now, earlier)
    (:declined, :open, some(contents)) => identical(now.fill, Fill {
      ..earlier.fill,
      piece: now.fill.piece,
      lacking: now.fill.lacking,
    }) and @has_contents(now.fill, contents)
    (_, :declined, _) => identical(now.fill, earlier.fill)
      and now.declined_as is some(contents)
      and was.has_contents(earlier.fill, contents)
    else => identical(now.fill, earlier.fill)
  }
}

spec fn State.has_contents(self, fill: Fill, contents: Contents) -> Bool {
  @journals.row(fill.journal)?.pattern is some(pattern) and fill.contents(pattern) == contents
}

// An offer is made, reopened, accepted or received only if that leaves no issue of its piece in the
// giver's statement. Otherwise one piece could end up as a copy at both libraries.
pub spec fn State.counts_piece_once(self, was: State, number: OfferNumber) -> Bool {
  now = @offers.row(number) else return true
  if now.status is :declined or was.offers.row(number)?.status == now.status { return true }
  every issue: Issue {
    if now.fill.piece.has(issue) { not @holds(now.fill.journal, now.fill.giver, issue) }
  }
}

// If the offer has become declined since `was`, whether each issue of its piece has the agreed
// number of copies among these members.
pub spec fn State.can_spare_if_declined(
  self,
  was: State,
  members: Members,
  number: OfferNumber,
) -> Bool {
  now = @offers.row(number) else return true
  if now.status is not :declined or was.offers.row(number)?.status == :declined { return true }
  every issue: Issue {
    if now.fill.piece.has(issue) { @has_agreed_copies(members, now.fill.journal, issue) }
  }
}

// Returns the offer's fill, if it has become received since `was`.
pub spec fn State.received_since(self, was: State, number: OfferNumber) -> Fill? {
  offer = try @offers.row(number)
  if offer.status is :received and was.offers.row(number)?.status != :received {
    offer.fill
  } else {
    none
  }
}

// Whether the only change to any holding is that the partner has shelved this piece as it was, and
// no longer counts its issues as lost.
pub spec fn State.has_shelved(self, was: State, fill: Fill) -> Bool {
  (journal, library, piece) = (fill.journal, fill.partner, fill.piece)
  @differs_only_at(was, journal, library)
    and @keeps_pieces_whole(was, journal, library)
    and every issue: Issue {
      @has_withdrawn(journal, library, issue) == was.has_withdrawn(journal, library, issue)
        and if piece.has(issue) {
          @holds(journal, library, issue)
            and @place_of(journal, library, issue) == piece.place_of(issue)
            and not @has_withdrawn(journal, library, issue)
            and not @has_lost(journal, library, issue)
        } else {
          @place_of(journal, library, issue) == was.place_of(journal, library, issue)
            and @has_lost(journal, library, issue) == was.has_lost(journal, library, issue)
        }
    }
}

// Whether each issue of a piece that was on offer is the same issue of the same volume.
pub spec fn State.keeps_offer_numbering(self, was: State, number: OfferNumber) -> Bool {
  fill = was.pending_fill(number) else return true
  every issue: Issue {
    if was.has_journal(fill.journal) and fill.piece.has(issue) {
      @volume_of(fill.journal, issue) == was.volume_of(fill.journal, issue)
    }
  }
}

// Whether each pending offer of the journal has no issue after this one.
spec fn State.offers_end_by(self, journal: JournalName, last: Issue?) -> Bool {
  every number: OfferNumber {
    every issue: Issue {
      if @pending_fill(number) is some(fill) and fill.journal == journal and fill.piece.has(issue) {
        last is some(end) and issue <= end
      }
    }
  }
}
