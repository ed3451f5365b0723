// What `apply` claims of each change that succeeds. Unlike the store's rules in state_rules.stet,
// these know the request, its caller and today's members.
part of commands

// Whatever a library withdraws still has the agreed number of copies among today's members.
spec fn leaves_agreed_copies(
  change: Change,
  members: Members,
  before: State,
  after: State,
) -> Bool {
  change is :correct(_, _, _, _) or every journal: JournalName {
    every library: Name { after.keeps_agreed_copies(before, members, journal, library) }
  }
}

// A declined piece is discarded too, so only the consortium can decline one that's needed.
spec fn declines_only_spares(caller: Name, members: Members, before: State, after: State) -> Bool {
  caller == access.consortium
    or every number: OfferNumber { after.can_spare_if_declined(before, members, number) }
}

// An offer is no copy until it's received.
spec fn counts_no_offer_as_copy(change: Change, before: State, after: State) -> Bool {
  if change is not :commit | :answer(_, :accept | :decline) { return true }
  every journal: JournalName {
    every library: Name {
      every issue: Issue {
        if after.holds(journal, library, issue) { before.holds(journal, library, issue) }
      }
    }
  }
}

// If a copy went without a record, an old statement could pass it off as a spare.
spec fn records_all_that_goes(before: State, after: State) -> Bool {
  every journal: JournalName {
    every library: Name { after.records_what_goes(before, journal, library) }
  }
}

// For the same reason, a record is erased only by the FORGET that names it.
spec fn forgets_only_as_asked(change: Change, before: State, after: State) -> Bool {
  every journal: JournalName {
    every library: Name {
      every record: Record {
        change == :forget(journal, library, record)
          or after.forgets_nothing_in(before, journal, library, record)
      }
    }
  }
}

// Nothing that's on record comes back as a copy, unless the request asks for just that.
spec fn brings_back_only_as_asked(change: Change, before: State, after: State) -> Bool {
  every journal: JournalName {
    every library: Name {
      every issue: Issue {
        if after.has_brought_back(before, journal, library, issue) {
          asks_back(change, before, journal, library, issue)
        }
      }
    }
  }
}

spec fn asks_back(
  change: Change,
  state: State,
  journal: JournalName,
  library: Name,
  issue: Issue,
) -> Bool {
  match change {
    :correct(title, holder, _, restoring) =>
      holder == library and title == journal and state.is_named_by(journal, restoring, issue)
    :answer(number, :receive) => state.offer_at(number)?.fill is some(fill)
      and fill.partner == library
      and fill.journal == journal
      and fill.piece.has(issue)
    else => false
  }
}
