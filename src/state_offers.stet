// The offers that commits have made. None is ever removed, so they're only found through indexes.
part of state

data OfferIndexes {
  party: store.Index<(Name, Text)>,           // by giver or partner, and status
  pending: store.Index<(JournalName, Name)>,  // by journal and partner
}

OfferIndexes is store.Indexes<OfferNumber, Offer> {
  fn add_keys(edit self, _number: OfferNumber, offer: Offer) {
    @party.add((offer.fill.giver, offer.status.name))
    @party.add((offer.fill.partner, offer.status.name))
    if offer.is_pending() { @pending.add((offer.fill.journal, offer.fill.partner)) }
  }
}

pub fn State.offer(self, number: OfferNumber) -> Offer {
  @offers.get(number) else fail Refusal(:missing, "there's no offer {number}")
}

// Counts the offers from or to the library.
pub fn State.count_offers(self, library: Name, status: Status) -> Size {
  @offers.count_by(it => it.party, (library, status.name))
}

// Returns some of those offers, in order. An index counts without walking, so bisecting finds a
// late page as quickly as an early one.
pub fn State.offers_of(
  self,
  library: Name,
  status: Status,
  skipped: Int,
  limit: Int,
) -> List<(OfferNumber, Offer)> {
  key = (library, status.name)
  var low = 1, high = @offers.size()
  while low < high {
    middle = (low + high) / 2
    if @offers.all_with_key(it => it.party, key).through(middle).count() <= skipped {
      low = middle + 1
    } else {
      high = middle
    }
  }

  @offers.all_with_key(it => it.party, key).from(low).limit(limit).to_list()
}

// Returns the latest issue in the piece of any pending offer.
fn State.last_offered(self, journal: JournalName) -> Issue? {
  claim @offers_end_by(journal, result)

  var last: Issue? = none
  numbers = @offers.all_by(it => it.pending).under(journal).keys()
  prove every number: OfferNumber {
    if @pending_fill(number)?.journal == journal { numbers.has(number) }
  }

  for done, number in numbers {
    invariant every earlier in numbers[..done] {
      every issue: Issue {
        if @pending_fill(earlier) is some(fill) and fill.piece.has(issue) {
          last is some(end) and issue <= end
        }
      }
    }

    offer = @offers.get(number) else panic("an index has only saved offers")
    if offer.fill.piece.issues().max() is some(issue) { last = max(issue, last else issue) }
  }

  last
}

// Returns the issues that pending offers name as lacking for this library.
fn State.promised(self, journal: JournalName, library: Name) -> List<Issue> {
  claim every number: OfferNumber {
    every issue: Issue {
      if @promises(number, journal, library, issue) { result.has(issue) }
    }
  }

  var issues = List<Issue>()
  for row in @offers.all_with_key(it => it.pending, (journal, library)) {
    issues.append(row.value().fill.lacking)
  }

  issues
}

// `kept` is what will be left of the library's shelf, once it has withdrawn what's `going`.
pub fn State.partner(
  self,
  journal: JournalName,
  library: Name,
  kept: Shelf,
  going: [Issue],
) -> Partner {
  withdrawn = @holding(journal, library).issues_in(@journal(journal).pattern, :withdrawn)
  Partner(library, kept, withdrawn + going, @promised(journal, library))
}

// Fails unless each fill is still one piece on its giver's shelf, bound and combined as reviewed.
pub fn State.check_not_rebound(self, fills: [Fill]) {
  claim if succeeds {
    every fill in fills { @has_on_shelf(fill) }
  }

  var offered = Map<(JournalName, Name), List<Piece>>()
  for done, fill in fills {
    invariant every earlier in fills[..done] {
      offered.get((earlier.journal, earlier.giver)) is some(pieces) and pieces.has(earlier.piece)
    }

    offered.get_or_insert((fill.journal, fill.giver), []).push(fill.piece)
  }

  for (journal, giver), pieces in offered {
    invariant every fill in fills { _rest.has((fill.journal, fill.giver)) or @has_on_shelf(fill) }

    pattern = @journal(journal).pattern
    if @holding(journal, giver).shelf(pattern).first_missing(pieces) is some(piece) {
      name = statement.write_piece(pattern, piece)
      fail Refusal(:stale, "{giver} {journal} {name} has been rebound")
    }
  }
}

// Rechecks a commit's fills once its withdrawals have been made, and saves each as an offer. If
// this fails, discard the State.
pub fn State.make_offers(edit self, members: Members, fills: [Fill]) {
  claim if succeeds { @has_offered_just(old self, fills) }
  claim if succeeds and (old self).promises_each_gap_once() { @promises_each_gap_once() }

  var partners = Map<(JournalName, Name), Partner>()
  for done, fill in fills {
    invariant @has_offered_just(old self, fills[..done])
      and @offers.size() == (old @offers).size() + done
    invariant if (old self).promises_each_gap_once() { @promises_each_gap_once() }
    invariant every key, partner in partners {
      every number: OfferNumber {
        every issue: Issue {
          if @promises(number, key.0, key.1, issue) { not partner.is_lacking(issue) }
        }
      }
    }

    (journal, library) = (fill.journal, fill.partner)

    // A journal's fills come together, so only its partners have to be in memory.
    if done > 0 and fills[done - 1].journal != journal { partners.clear() }
    if not partners.has((journal, library)) {
      if not members.has(library) { fail Refusal(:stale, "{library} has left") }
      shelf = @holding(journal, library).shelf(@journal(journal).pattern)
      partners[(journal, library)] = @partner(journal, library, shelf, going: [])
    }

    edit partner = partners[(journal, library)]
    if fill.lacking.first_where(issue => not partner.has_gap(issue)) is some(issue) {
      label = @journal(journal).pattern.label(issue)
      fail Refusal(:stale, "{library} {journal} {label} is no longer a gap")
    }

    if not partner.fits(fill.piece.issues()) {
      piece = statement.write_piece(@journal(journal).pattern, fill.piece)
      fail Refusal(:stale, "{fill.giver} {journal} {piece} no longer fits {library}")
    }

    partner.promise(fill.lacking)
    @offers.insert(@offers.size() + 1, Offer { fill, status: :open })
  }
}
