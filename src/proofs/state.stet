// Why counting the shelves of a Stock counts the saved statements, and why withdrawals can follow
// one another.
part of state

spec fn State.holders(self, journal: Name, issue: Issue) -> List<Name> {
  opaque

  claim result.size == @copies(journal, issue)
  claim result.all_distinct(library => library)
  claim every library: Name { result.has(library) == @holds(journal, library, issue) }

  @holdings.entries()
    .filter(row => row.0.0 == journal and @holds(journal, row.0.1, issue))
    .map(row => row.0.1)
}

proof fn same_size(a: [Name], b: [Name]) {
  require a.all_distinct(name => name), b.all_distinct(name => name)
  require every name: Name { a.has(name) == b.has(name) }

  claim a.size == b.size

  pigeonhole(a, name => name, b)
  pigeonhole(b, name => name, a)
}

proof fn counts_agree(state: State, journal: Name, stock: Stock, issue: Issue) {
  require state.is_expanded_in(journal, stock)

  claim state.copies(journal, issue) == stock.holder_count(issue)

  holders = stock.shelves.entry_list()
    .filter(entry => entry.value.place_of(issue) is not none)
    .map(entry => entry.key)

  // Both lists have just the libraries whose shelves hold the issue.
  prove every library in holders { state.holds(journal, library, issue) }
  prove every library: Name {
    if stock.shelves.get(library)?.place_of(issue) is not none { holders.has(library) }
  }

  same_size(state.holders(journal, issue), holders)
}

proof fn same_holders(was: State, now: State, journal: Name) {
  claim every issue: Issue {
    if every library: Name {
      now.holds(journal, library, issue) == was.holds(journal, library, issue)
    } {
      now.copies(journal, issue) == was.copies(journal, issue)
    }
  } by {
    same_size(was.holders(journal, issue), now.holders(journal, issue))
  }
}

pub proof fn withdrawals_add_up(first: State, second: State, third: State) {
  require second.is_withdrawn_from(first), third.is_withdrawn_from(second)

  claim third.is_withdrawn_from(first)
}
