// The stored data, and the changes that can be made to it.
part state_answers, state_offers, state_rules, state_terms, proofs/state

import server/saved_state
import server/store
import ./access
import ./gaps { Partner }
import ./holding { Holding, Record }
import ./names { JournalName, Members, Name }
import ./notation
import ./offer { Answer, Contents, Fill, Offer, OfferNumber, Status }
import ./pattern { Issue, Pattern, Volume }
import ./refusal { Refusal }
import ./shelf { Piece, Place, Shelf }
import ./statement
import ./stock { Copies, max_libraries, Obstacle, Stock }

// Nothing can be withdrawn until a number of copies is agreed.
pub data Journal { pattern: Pattern, agreed: Copies? }

pub type State {
  journals: store.Table<JournalName, Journal> = store.Table(),
  holdings: store.Table<(JournalName, Name), Holding> = store.Table(),
  // CORRECT and FORGET are overrides, which the store's rules let off for the one holding that they
  // name. These two tell the rules whether a change was one, and which holding that was.
  overrides: Int = 0,
  last_overridden: (JournalName, Name)? = none,
  offers: store.Table<OfferNumber, Offer, store.InMemory, OfferIndexes> = store.Table(),
}

pub State is store.Tables {
  overrides as "corrections", last_overridden as "last_corrected"
}

pub const database = saved_state.Database<State>.new()

pub fn State.new() -> State { State {} }

// ## Journals

pub fn State.journal(self, name: JournalName) -> Journal {
  @journals.get(name) else fail Refusal(:missing, "there's no journal {name}")
}

pub fn State.pattern_of(self, name: JournalName) -> Pattern? { @journals.get(name)?.pattern }

// A saved statement or a pending offer has to go on meaning the same issues, so only later volumes
// may change.
pub fn State.set_pattern(edit self, name: JournalName, pattern: Pattern) {
  // Every statement names the same issues of the same volumes as it did.
  claim if (old @journals).row(name) is not none {
    every library: Name { @keeps_holding(old self, name, library) }
  }

  claim every library: Name { @keeps_numbering(old self, name, library) }
  claim every number: OfferNumber { @keeps_offer_numbering(old self, number) }
  claim if succeeds { @journals.row(name)?.pattern == pattern }

  journal =
    @journals.get(name) else return @journals.insert(name, Journal { pattern, agreed: none })
  last = @last_issue(name, journal.pattern)
  if last is some(issue) and not pattern.agrees_through(journal.pattern, issue) {
    volume = journal.pattern.volume_of(issue)
    fail Refusal(:held, "holdings depend on the pattern through v{volume.number}")
  }

  @journals.put(name, Journal { ..journal, pattern })
  prove every library: Name { @keeps_holding(old self, name, library) } by {
    if @holdings.row((name, library)) is some(holding) {
      notation.keeps_meaning(journal.pattern, pattern, holding.statement, last)
      notation.keeps_meaning(journal.pattern, pattern, holding.withdrawn, last)
      notation.keeps_meaning(journal.pattern, pattern, holding.lost, last)
    }
  }

  prove every issue: Issue {
    if last is some(end) and issue <= end {
      pattern.containing(issue) == journal.pattern.containing(issue)
    }
  } by {
    if last is some(end) { journal.pattern.same_volumes_through(pattern, end) }
  }
}

// Returns the latest issue that any library holds, withdrew or lost, or is being offered.
fn State.last_issue(self, journal: JournalName, pattern: Pattern) -> Issue? {
  claim every library: Name {
    if @holdings.row((journal, library)) is some(holding) { holding.ends_by(pattern, result) }
  }

  claim @offers_end_by(journal, result)

  var last = @last_offered(journal)
  for _, holding in @holdings_of(journal) {
    if holding.last_issue(pattern) is some(issue) { last = max(issue, last else issue) }
  }

  last
}

pub fn State.agree(edit self, name: JournalName, copies: Copies) {
  @journals.put(name, Journal { ..@journal(name), agreed: copies })
}

pub fn State.agreed_copies(self, name: JournalName) -> Copies {
  @journal(name).agreed else fail Refusal(:unagreed, "no number of copies is agreed for {name}")
}

// ## Holdings

pub fn State.holding(self, journal: JournalName, library: Name) -> Holding {
  claim if @journals.row(journal)?.pattern is some(pattern) {
    every issue: Issue {
      result.place_of(pattern, issue) == @place_of(journal, library, issue)
        and result.has_withdrawn(pattern, issue) == @has_withdrawn(journal, library, issue)
        and result.has_lost(pattern, issue) == @has_lost(journal, library, issue)
    }
  }

  @holdings.get((journal, library)) else Holding()
}

// Returns each library's holding, in the order of their names.
pub fn State.holdings_of(self, journal: JournalName) -> Map<Name, Holding> {
  claim every library: Name {
    identical(result.get(library), @holdings.row((journal, library)))
  }

  var holdings = Map<Name, Holding>()
  for row in @holdings.all().under(journal) {
    invariant every library: Name {
      is_done = _rest.rows_left().get((journal, library)) is none
      identical(
        holdings.get(library),
        if is_done { @holdings.row((journal, library)) } else { none },
      )
    }

    holdings[row.key().1] = row.value()
  }

  holdings
}

// Returns the rewritten statement.
pub fn State.load(edit self, journal: JournalName, library: Name, text: Str) -> Text {
  claim @differs_only_at(old self, journal, library) and @has_no_override_since(old self)
  claim if succeeds {
    @is_stated_by(journal, library, text) and @is_stated_by(journal, library, result)
  }

  claim @keeps_rules(old self, journal, library)

  // Nothing is dropped.
  claim every issue: Issue {
    if (old self).holds(journal, library, issue) { @holds(journal, library, issue) }
  }

  pattern = @journal(journal).pattern
  var holding = @holding(journal, library)
  holding.load(pattern, statement.expand(pattern, text))
  @put_holding(journal, library, holding)
  holding.statement
}

// Returns the rewritten statement.
pub fn State.correct(
  edit self,
  journal: JournalName,
  library: Name,
  text: Str,
  restoring: Str,
) -> Text {
  claim @differs_only_at(old self, journal, library)
    and @records_what_goes(old self, journal, library)
  claim every record: Record { @forgets_nothing_in(old self, journal, library, record) }
  claim if succeeds {
    @is_stated_by(journal, library, text) and @is_stated_by(journal, library, result)
  }

  claim every issue: Issue {
    if @has_brought_back(old self, journal, library, issue) {
      @is_named_by(journal, restoring, issue)
    }
  }

  pattern = @journal(journal).pattern
  var holding = @holding(journal, library)
  holding.correct(pattern, statement.expand(pattern, text), statement.expand(pattern, restoring))
  @put_override(journal, library, holding)
  holding.statement
}

// Erases a record. Its issues then no longer fix the pattern or keep the library's place in the
// journal, and the library can load them again.
pub fn State.forget(edit self, journal: JournalName, library: Name, record: Record) {
  claim @differs_only_at(old self, journal, library)
  claim every issue: Issue {
    @place_of(journal, library, issue) == (old self).place_of(journal, library, issue)
  }

  claim every other: Record {
    every issue: Issue {
      other == record
        or @has_on_record(journal, library, other, issue)
          == (old self).has_on_record(journal, library, other, issue)
    }
  }

  _ = @journal(journal)
  var holding = @holding(journal, library)
  if holding.has_nothing_in(record) {
    fail Refusal(:missing, "{library} has {record.name} nothing of {journal}")
  }

  holding.forget(record)
  @put_override(journal, library, holding)
}

// Saves what a CORRECT or a FORGET has made of a holding.
fn State.put_override(edit self, journal: JournalName, library: Name, holding: Holding) {
  @overrides += 1
  @last_overridden = (journal, library)
  @put_holding(journal, library, holding)
}

fn State.put_holding(edit self, journal: JournalName, library: Name, holding: Holding) {
  claim @differs_only_at(old self, journal, library)
  claim if succeeds and @journals.row(journal)?.pattern is some(pattern) {
    every issue: Issue {
      @place_of(journal, library, issue) == holding.place_of(pattern, issue)
        and @has_withdrawn(journal, library, issue) == holding.has_withdrawn(pattern, issue)
        and @has_lost(journal, library, issue) == holding.has_lost(pattern, issue)
    }
  }

  claim if fails { identical(self, old self) }

  if holding == Holding() { return @holdings.remove((journal, library)) }
  @check_has_place(journal, library)
  @holdings.put((journal, library), holding)
}

fn State.check_has_place(self, journal: JournalName, library: Name) {
  if not @holdings.has((journal, library)) and @holdings.count_under(journal) >= max_libraries {
    fail Refusal(:limit, "a journal has at most {max_libraries} libraries")
  }
}

// ## Withdrawals

// What each library is to withdraw of one journal. The issues are positions in `pattern`.
pub data Plan { journal: JournalName, pattern: Pattern, going: Map<Name, Set<Issue>> }

// A library that has left keeps its record, but its copies don't count.
pub fn State.stock(self, members: Members, journal: JournalName) -> Stock {
  claim if succeeds { @is_expanded_in(members, journal, result) }

  pattern = @journal(journal).pattern
  var shelves = Map<Name, Shelf>()
  for library, holding in @holdings_of(journal) {
    if members.has(library) { shelves[library] = holding.shelf(pattern) }
  }

  Stock(@agreed_copies(journal), shelves)
}

// Checks the plan against today's members, holdings and agreed copies, and carries it out. If this
// fails, discard the State, since some of the plan's libraries may have been changed.
pub fn State.withdraw(edit self, members: Members, plan: Plan) {
  claim if succeeds { @is_withdrawn_from(old self, members) }
  claim if succeeds { @has_given_up_just(old self, [plan]) }

  pattern = @journal(plan.journal).pattern
  var stock = @stock(members, plan.journal)
  for library, going in plan.going {
    invariant @is_withdrawn_from(old self, members)
      and @is_expanded_in(members, plan.journal, stock)
    invariant every journal: JournalName {
      every other: Name {
        every issue: Issue {
          @has_given_up(old self, journal, other, issue)
            == (plan.takes(journal, other, issue) and not _rest.has(other))
        }
      }
    }

    invariant every other, issues in plan.going {
      _rest.has(other)
        or every issue in issues { pattern.containing(issue) == plan.pattern.containing(issue) }
    }

    last = going.keys().max() else continue

    // `is_struck_off` changes only the wording. The Stock would refuse that library too, but would
    // name one issue as no longer held, when it's known that a correction took them all.
    if not stock.shelves.has(library)
        or @holding(plan.journal, library).is_struck_off()
        or not pattern.agrees_through(plan.pattern, last) {
      fail Refusal(:stale, "{library} {plan.journal} has been corrected")
    }

    proof pattern.same_volumes_through(plan.pattern, last)
    spec before = self
    @withdraw_from(edit stock, members, plan.journal, library, going)
    proof withdrawals_add_up(old self, before, self, members)
  }
}

// Takes the issues from both the Stock and the saved statement.
fn State.withdraw_from(
  edit self,
  edit stock: Stock,
  members: Members,
  journal: JournalName,
  library: Name,
  going: Set<Issue>,
) {
  proved require @is_expanded_in(members, journal, stock) and stock.shelves.has(library)

  claim if succeeds {
    @is_withdrawn_from(old self, members) and @is_expanded_in(members, journal, stock)
  }

  claim @differs_only_at(old self, journal, library)
  claim if succeeds {
    every issue: Issue {
      @has_given_up(old self, journal, library, issue) == going.has(issue)
    }
  }

  pattern = @journal(journal).pattern
  stock.withdraw(library, going) catch obstacle {
    fail Refusal(:stale, "{library} {journal} {explain(pattern, obstacle)}")
  }

  var holding = @holding(journal, library)
  holding.record_withdrawal(pattern, going, stock.shelves[library])
  @put_holding(journal, library, holding)
  prove @is_expanded_in(members, journal, stock)

  // The Stock counts the saved copies, before and after, so its claims are true of them too.
  prove every issue: Issue {
    @copies(members, journal, issue) == stock.holder_count(issue)
      and (old self).copies(members, journal, issue) == (old stock).holder_count(issue)
  } by {
    counts_agree(old self, members, journal, old stock, issue)  // before
    counts_agree(self, members, journal, stock, issue)          // after
  }

  prove every other: JournalName {
    every issue: Issue {
      if other != journal {
        @copies(members, other, issue) == (old self).copies(members, other, issue)
      }
    }
  }
}

fn explain(pattern: Pattern, obstacle: Obstacle) -> Text {
  match obstacle {
    :not_held(issue) => "{pattern.label(issue)} is no longer held"
    :needed(issue) => "{pattern.label(issue)} is now needed"
    :split(issue) => "{pattern.label(issue)} is now bound with what would go"
  }
}
