// The offers that commits have made. None is ever removed, so they're only found through indexes.
part of state

data OfferIndexes {
  party: store.Index<(Name, Text)>,    // by giver or partner, and status
  pending: store.Index<(Name, Name)>,  // by journal and partner
}

OfferIndexes is store.Indexes<OfferNumber, Offer> {
  fn add_keys(edit self, _number: OfferNumber, offer: Offer) {
    @party.add((offer.fill.giver, offer.status.name))
    @party.add((offer.fill.partner, offer.status.name))
    if offer.is_pending() { @pending.add((offer.fill.journal, offer.fill.partner)) }
  }
}

pub fn State.offer(self, number: OfferNumber) -> Offer {
  @offers.get(number) else fail Refusal(:missing, "there's no offer {number}")
}

// Returns the numbers of the offers from or to the library, in order.
pub fn State.offer_numbers(self, library: Name, status: Status) -> List<OfferNumber> {
  @offers.all_with_key(it => it.party, (library, status.name)).keys()
}

// Returns the latest issue in the piece of any pending offer.
fn State.last_offered(self, journal: Name) -> Issue? {
  var last: Issue? = none
  for row in @offers.all_by(it => it.pending).under(journal) {
    if row.value().fill.piece.issues().max() is some(issue) { last = max(issue, last else issue) }
  }

  last
}

pub fn State.make_offers(edit self, fills: [Fill]) {
  for fill in fills {
    @offers.insert(@offers.size() + 1, Offer { fill, status: :open })
  }
}

// An offer to a library that has left can only be declined.
pub fn State.answer(edit self, members: Members, number: OfferNumber, answer: Answer) {
  var offer = @offer(number)
  offer.answer(answer)
  if answer != :decline and not members.has(offer.fill.partner) {
    fail Refusal(:missing, "there's no library {offer.fill.partner}")
  }

  @offers.put(number, offer)
}
