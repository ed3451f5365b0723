// Why counting the shelves of a Stock counts the saved statements, and why withdrawals can follow
// one another.
part of state

spec fn State.holders(self, members: Members, journal: JournalName, issue: Issue) -> List<Name> {
  opaque

  claim result.size == @copies(members, journal, issue)
  claim result.all_distinct(library => library)
  claim every library: Name {
    result.has(library) == (members.has(library) and @holds(journal, library, issue))
  }

  members.keys().filter(library => @holds(journal, library, issue))
}

proof fn same_size(a: [Name], b: [Name]) {
  require a.all_distinct(name => name), b.all_distinct(name => name)
  require every name: Name { a.has(name) == b.has(name) }

  claim a.size == b.size

  pigeonhole(a, name => name, b)
  pigeonhole(b, name => name, a)
}

proof fn counts_agree(
  state: State,
  members: Members,
  journal: JournalName,
  stock: Stock,
  issue: Issue,
) {
  require state.is_expanded_in(members, journal, stock)

  claim state.copies(members, journal, issue) == stock.holder_count(issue)

  holders = stock.shelves.entry_list()
    .filter(entry => entry.value.place_of(issue) is not none)
    .map(entry => entry.key)

  // Both lists have just the libraries whose shelves hold the issue.
  prove every library in holders {
    members.has(library) and state.holds(journal, library, issue)
  }

  prove every library: Name {
    if stock.shelves.get(library)?.place_of(issue) is not none { holders.has(library) }
  }

  same_size(state.holders(members, journal, issue), holders)
}

proof fn same_holders(was: State, now: State, members: Members, journal: JournalName) {
  claim every issue: Issue {
    if every library: Name {
      now.holds(journal, library, issue) == was.holds(journal, library, issue)
    } {
      now.copies(members, journal, issue) == was.copies(members, journal, issue)
    }
  }
}

pub proof fn withdrawals_add_up(first: State, second: State, third: State, members: Members) {
  require second.is_withdrawn_from(first, members), third.is_withdrawn_from(second, members)

  claim third.is_withdrawn_from(first, members)
}

pub proof fn offers_are_no_copies(first: State, second: State, third: State, members: Members) {
  require second.is_withdrawn_from(first, members), third.differs_only_in_offers(second)

  claim third.is_withdrawn_from(first, members)

  prove every journal: JournalName {
    every issue: Issue {
      third.copies(members, journal, issue) == second.copies(members, journal, issue)
    }
  } by {
    same_holders(second, third, members, journal)
  }
}
