// A plain model of one journal, which commands.tests compares with the server. It's written from
// the spec and calls none of the server's code. A library is 0, 1 or 2, and an issue is its
// position.
import ./holding { Record }
import ./offer { Answer, Status }

// A piece of two issues that isn't bound is a combined issue.
pub data ModelPiece { library: Int, issues: List<Int>, is_bound: Bool }

pub data ModelProposal { library: Int, issues: List<Int> }
pub data ModelOffer { piece: ModelPiece, partner: Int, lacking: List<Int>, status: Status = :open }

pub data ModelSession {
  proposals: List<ModelProposal> = [],
  going: List<ModelPiece> = [],
  fills: List<ModelOffer> = [],
}

pub data Model {
  pieces: List<ModelPiece> = [],
  withdrawn: List<List<Int>> = [[], [], []],  // for each library
  lost: List<List<Int>> = [[], [], []],
  is_member: List<Bool> = [true, true, true],
  agreed: Int = 1,
  offers: List<ModelOffer> = [],
  sessions: List<ModelSession> = [ModelSession {}, ModelSession {}],
}

// What the model expects in reply to a change.
pub type Reply =
  | ok
  | refused(reason: Text)
  | statement(library: Int, pieces: List<ModelPiece>)
  | statements(count: Int, pieces: List<ModelPiece>)

// What it expects of a PROPOSE and the REVIEW after it. `going` includes the fills.
pub data Verdicts {
  proposed: Int,
  going: List<ModelPiece>,
  staying: List<ModelPiece>,
  fills: List<ModelOffer>,
}

pub fn Model.pieces_of(self, library: Int) -> List<ModelPiece> {
  @pieces.filter(piece => piece.library == library)
}

// Returns the pieces that count as copies.
fn Model.counted(self) -> List<ModelPiece> { @pieces.filter(piece => @is_member[piece.library]) }

fn issues_of(pieces: [ModelPiece], library: Int) -> List<Int> {
  pieces.filter(piece => piece.library == library).flat_map(piece => piece.issues).sorted()
}

pub fn in_order(pieces: [ModelPiece]) -> List<ModelPiece> {
  pieces.sorted_by(piece => (piece.library, piece.issues[0]))
}

pub fn Model.agree(edit self, copies: Int) -> Reply {
  @agreed = copies
  :ok
}

pub fn Model.leave_or_return(edit self, library: Int) {
  @is_member[library] = not @is_member[library]
}

// ## Statements and records

pub fn Model.hold(edit self, library: Int, held: [ModelPiece]) -> Reply {
  is_kept = @pieces_of(library)
    .all(piece => held.any(now => piece.issues.all(issue => now.issues.has(issue))))
  if not is_kept { return :refused("drops") }
  if @refusal_to_bring_back(library, issues_of(held, library)) is some(refusal) { return refusal }

  @replace_pieces(library, held)
}

pub fn Model.correct(
  edit self,
  library: Int,
  held: [ModelPiece],
  restoring: [ModelPiece],
) -> Reply {
  found = issues_of(held, library)
  checked = found.filter(issue => not issues_of(restoring, library).has(issue))
  if @refusal_to_bring_back(library, checked) is some(refusal) { return refusal }

  @lost[library].extend(issues_of(@pieces, library))
  @lost[library].retain(issue => not found.has(issue))
  @withdrawn[library].retain(issue => not found.has(issue))
  @replace_pieces(library, held)
}

fn Model.refusal_to_bring_back(self, library: Int, issues: [Int]) -> Reply? {
  if issues.any(issue => @withdrawn[library].has(issue)) { return :refused("withdrawn") }
  if issues.any(issue => @lost[library].has(issue)) { return :refused("lost") }
  none
}

fn Model.replace_pieces(edit self, library: Int, held: [ModelPiece]) -> Reply {
  @pieces = in_order(@pieces.filter(piece => piece.library != library) + held)
  :statement(library, @pieces_of(library))
}

pub fn Model.forget(edit self, library: Int, record: Record) -> Reply {
  edit issues = if record is :lost { @lost[library] } else { @withdrawn[library] }
  if issues.is_empty() { return :refused("missing") }

  issues.clear()
  :ok
}

// ## Sessions

pub fn Model.propose_and_review(
  edit self,
  number: Int,
  library: Int,
  first: Int,
  last: Int,
) -> Verdicts {
  issues = issues_of(@counted(), library).filter(issue => first <= issue <= last)
  proposals = @sessions[number].proposals.filter(proposal => proposal.library != library)
    + [ModelProposal { library, issues }]
  (going, staying) = sort_pieces(@counted(), proposals, @agreed)
  fills = find_fills(@outlook_after(going), going)
  @sessions[number] = ModelSession { proposals, going, fills }
  Verdicts { proposed: issues.size, going: in_order(going), staying: in_order(staying), fills }
}

// Returns the pieces that can go, and those that must stay.
fn sort_pieces(
  pieces: [ModelPiece],
  proposals: [ModelProposal],
  agreed: Int,
) -> (List<ModelPiece>, List<ModelPiece>) {
  var left = copy pieces, going = List<ModelPiece>(), staying = List<ModelPiece>()
  for proposal in proposals {
    for piece in pieces.filter(piece => piece.library == proposal.library) {
      proposed = piece.issues.count(issue => proposal.issues.has(issue))
      if proposed == piece.issues.size and withdraw_if_spare(edit left, piece, agreed) {
        going.push(piece)
      } else if proposed > 0 {
        staying.push(piece)
      }
    }
  }

  (going, staying)
}

// Removes the piece if it's there, and if enough copies would be left.
fn withdraw_if_spare(edit pieces: List<ModelPiece>, piece: ModelPiece, agreed: Int) -> Bool {
  rest = pieces.filter(other => other != piece)
  is_spare = piece.issues.all(issue => rest.count(other => other.issues.has(issue)) >= agreed)
  if not pieces.has(piece) or not is_spare { return false }
  pieces = rest
  true
}

pub fn Model.commit(edit self, number: Int) -> Reply {
  session = @sessions[number]
  if session.proposals.is_empty() { return :refused("unreviewed") }

  // What just goes may have been bound or split since, but has to be whole pieces.
  going = @counted().filter(piece => issues_of(session.going, piece.library).has(piece.issues[0]))
  is_as_reviewed =
    [0, 1, 2].all(library => issues_of(going, library) == issues_of(session.going, library))
  if not is_as_reviewed or not @can_spare(going) or not @can_offer(session.fills, going) {
    return :refused("stale")
  }

  for piece in going { @withdrawn[piece.library].extend(piece.issues) }
  @pieces.retain(piece => not going.has(piece))
  @offers.extend(session.fills)
  @sessions[number] = ModelSession {}
  proposers = session.proposals.filter(each => not each.issues.is_empty()).map(each => each.library)
  :statements(proposers.size, @pieces.filter(piece => proposers.has(piece.library)))
}

fn Model.can_spare(self, going: [ModelPiece]) -> Bool {
  var left = @counted()
  for piece in going {
    if not withdraw_if_spare(edit left, piece, @agreed) { return false }
  }

  true
}

fn Model.can_offer(self, fills: [ModelOffer], going: [ModelPiece]) -> Bool {
  outlook = @outlook_after(going)
  fills.all(
    fill => @counted().has(fill.piece)
      and outlook.fits(fill.partner, fill.piece.issues)
      and fill.lacking.all(issue => outlook.is_gap(fill.partner, issue))
  )
}

// ## Fills

// The members' pieces and each library's withdrawals once a session has committed, and the offers.
data Outlook { pieces: List<ModelPiece>, withdrawn: List<List<Int>>, offers: List<ModelOffer> }

fn Model.outlook_after(self, going: [ModelPiece]) -> Outlook {
  Outlook {
    pieces: @counted().filter(piece => not going.has(piece)),
    withdrawn: List.filled_by(3, library => @withdrawn[library] + issues_of(going, library)),
    offers: @offers,
  }
}

fn find_fills(take outlook: Outlook, going: [ModelPiece]) -> List<ModelOffer> {
  var fills = List<ModelOffer>()
  for piece in going {
    var best: ModelOffer? = none
    for partner in 0..3 {
      lacking = piece.issues.filter(issue => outlook.is_gap(partner, issue))
      if outlook.fits(partner, piece.issues) and lacking.size > (best?.lacking.size else 0) {
        best = ModelOffer { piece, partner, lacking }
      }
    }

    fill = best else continue
    fills.push(fill)
    outlook.offers.push(fill)
  }

  fills
}

fn Outlook.is_gap(self, library: Int, issue: Int) -> Bool {
  kept = issues_of(@pieces, library)
  kept.any(other => other < issue)
    and kept.any(other => other > issue)
    and not kept.has(issue)
    and not @withdrawn[library].has(issue)
    and not is_promised(@offers, library, issue)
}

fn is_promised(offers: [ModelOffer], library: Int, issue: Int) -> Bool {
  offers.any(
    offer => offer.status is :open | :accepted
      and offer.partner == library
      and offer.lacking.has(issue)
  )
}

fn Outlook.fits(self, library: Int, issues: [Int]) -> Bool {
  not issues.any(issue => @withdrawn[library].has(issue))
    and not would_split(@pieces, library, issues)
}

fn would_split(pieces: [ModelPiece], library: Int, issues: [Int]) -> Bool {
  pieces.any(
    piece => piece.library == library
      and 0 < piece.issues.count(issue => issues.has(issue)) < piece.issues.size
  )
}

// ## Answers

// `caller` is a library, or none for the consortium.
pub fn Model.answer(edit self, caller: Int?, at: Int, answer: Answer) -> Reply {
  if at >= @offers.size { return :refused("missing") }
  match answer {
    :accept => @accept(caller, at)
    :receive => @receive(caller, at)
    :decline => @decline(caller, at)
    :reopen => @reopen(caller, at)
  }
}

fn Model.accept(edit self, caller: Int?, at: Int) -> Reply {
  if @refusal_to_take(caller, @offers[at], due: :open) is some(refusal) { return refusal }

  @offers[at].status = :accepted
  :ok
}

fn Model.receive(edit self, caller: Int?, at: Int) -> Reply {
  if @refusal_to_take(caller, @offers[at], due: :accepted) is some(refusal) { return refusal }

  @offers[at].status = :received
  arriving = ModelPiece { ..@offers[at].piece, library: @offers[at].partner }
  @lost[arriving.library].retain(issue => not arriving.issues.has(issue))
  others = @pieces_of(arriving.library).filter(piece => not arriving.issues.has(piece.issues[0]))
  @replace_pieces(arriving.library, others + [arriving])
}

// ACCEPT and RECEIVE differ only in the status that they're due in.
fn Model.refusal_to_take(self, caller: Int?, offer: ModelOffer, due: Status) -> Reply? {
  (partner, issues) = (offer.partner, offer.piece.issues)
  if not is_one_of(caller, [partner]) { return :refused("denied") }
  if offer.status != due { return :refused("state") }
  if not @is_member[partner] { return :refused("missing") }
  if would_split(@pieces, partner, issues) { return :refused("drops") }
  if issues.any(issue => @withdrawn[partner].has(issue)) { return :refused("withdrawn") }
  if @is_with_giver(offer) { return :refused("stale") }
  none
}

fn Model.decline(edit self, caller: Int?, at: Int) -> Reply {
  offer = @offers[at]
  if not is_one_of(caller, [offer.partner, offer.piece.library]) { return :refused("denied") }
  if offer.status is :received | :declined { return :refused("state") }
  is_needed =
    offer.piece.issues.any(issue => @counted().count(piece => piece.issues.has(issue)) < @agreed)
  if caller is not none and is_needed { return :refused("needed") }

  @offers[at].status = :declined
  :ok
}

fn Model.reopen(edit self, caller: Int?, at: Int) -> Reply {
  offer = @offers[at]
  if not is_one_of(caller, [offer.piece.library]) { return :refused("denied") }
  if offer.status is not :declined { return :refused("state") }
  if not @is_member[offer.partner] { return :refused("missing") }
  has_rival = offer.lacking.any(issue => is_promised(@offers, offer.partner, issue))
  if has_rival or @is_with_giver(offer) { return :refused("stale") }

  @offers[at].status = :open
  :ok
}

// The consortium may act for any library.
fn is_one_of(caller: Int?, allowed: [Int]) -> Bool {
  caller is not some(library) or allowed.has(library)
}

fn Model.is_with_giver(self, offer: ModelOffer) -> Bool {
  offer.piece.issues.any(issue => issues_of(@pieces, offer.piece.library).has(issue))
}
