// Compares sessions with a plain model, which is written from the spec and calls none of the code.
import ./holding { Record }
import ./offer { Answer }
import ./pattern { Pattern }
import ./plain_reader

const libraries: List<Name> = ["ash", "birch", "cedar"]

type Library = Int where 0 <= it < 3
type SessionNumber = Int where 0 <= it < 2
type Position = Int where 0 <= it < 6  // in three volumes of two issues
type Agreed = Int where 1 <= it <= 2

// How a library has one volume.
type Form = loose | bound | combined | first_only | second_only | absent

type Step =
  | propose(SessionNumber, Library, Position, Position)
  | commit(SessionNumber)
  | agree(Agreed)
  | hold(Library, [Form; 3])
  | correct(Library, [Form; 3], restoring: [Form; 3])
  | forget(Library)
  | forget_lost(Library)
  | leave_or_return(Library)
  | answer(Position, Answer)  // to one of the offers so far, from the consortium
  | answer_as(Library, Position, Answer)

// A piece of two issues that isn't bound is a combined issue.
data ModelPiece { library: Int, issues: List<Int>, is_bound: Bool }

data ModelProposal { library: Int, issues: List<Int> }
data ModelOffer { piece: ModelPiece, partner: Int, lacking: List<Int>, status: Status = :open }

data ModelSession {
  proposals: List<ModelProposal> = [],
  going: List<ModelPiece> = [],
  fills: List<ModelOffer> = [],
}

// The members' pieces and each library's withdrawals once a session has committed, and the offers.
data Outlook { pieces: List<ModelPiece>, withdrawn: List<List<Int>>, offers: List<ModelOffer> }

data Model {
  pieces: List<ModelPiece> = [],
  withdrawn: List<List<Int>> = [[], [], []],  // for each library
  lost: List<List<Int>> = [[], [], []],
  is_member: List<Bool> = [true, true, true],
  agreed: Int = 1,
  offers: List<ModelOffer> = [],
  sessions: List<ModelSession> = [ModelSession {}, ModelSession {}],
}

// What the model expects in reply to a change.
type Reply =
  | ok
  | refused(reason: Text)
  | statement(library: Int, pieces: List<ModelPiece>)
  | statements(count: Int, pieces: List<ModelPiece>)

// What it expects of a PROPOSE and the REVIEW after it. `going` includes the fills.
data Verdicts {
  proposed: Int,
  going: List<ModelPiece>,
  staying: List<ModelPiece>,
  fills: List<ModelOffer>,
}

fn Model.pieces_of(self, library: Int) -> List<ModelPiece> {
  @pieces.filter(piece => piece.library == library)
}

// Returns the pieces that count as copies.
fn Model.counted(self) -> List<ModelPiece> { @pieces.filter(piece => @is_member[piece.library]) }

fn Model.agree(edit self, copies: Int) -> Reply {
  @agreed = copies
  :ok
}

fn Model.leave_or_return(edit self, library: Int) { @is_member[library] = not @is_member[library] }

fn Model.hold(edit self, library: Int, held: [ModelPiece]) -> Reply {
  is_kept = @pieces_of(library)
    .all(piece => held.any(now => piece.issues.all(issue => now.issues.has(issue))))
  if not is_kept { return :refused("drops") }
  if @refusal_to_bring_back(library, issues_of(held, library)) is some(refusal) { return refusal }

  @replace_pieces(library, held)
}

fn Model.correct(edit self, library: Int, held: [ModelPiece], restoring: [ModelPiece]) -> Reply {
  found = issues_of(held, library)
  checked = found.filter(issue => not issues_of(restoring, library).has(issue))
  if @refusal_to_bring_back(library, checked) is some(refusal) { return refusal }

  @lost[library].extend(issues_of(@pieces, library))
  @lost[library].retain(issue => not found.has(issue))
  @withdrawn[library].retain(issue => not found.has(issue))
  @replace_pieces(library, held)
}

fn Model.refusal_to_bring_back(self, library: Int, issues: [Int]) -> Reply? {
  if issues.any(issue => @withdrawn[library].has(issue)) { return :refused("withdrawn") }
  if issues.any(issue => @lost[library].has(issue)) { return :refused("lost") }
  none
}

fn Model.replace_pieces(edit self, library: Int, held: [ModelPiece]) -> Reply {
  @pieces = in_order(@pieces.filter(piece => piece.library != library) + held)
  :statement(library, @pieces_of(library))
}

fn Model.forget(edit self, library: Int, record: Record) -> Reply {
  edit issues = if record is :lost { @lost[library] } else { @withdrawn[library] }
  if issues.is_empty() { return :refused("missing") }

  issues.clear()
  :ok
}

fn Model.propose_and_review(
  edit self,
  number: Int,
  library: Int,
  first: Int,
  last: Int,
) -> Verdicts {
  issues = issues_of(@counted(), library).filter(issue => first <= issue <= last)
  proposals = @sessions[number].proposals.filter(proposal => proposal.library != library)
    + [ModelProposal { library, issues }]
  (going, staying) = model_review(@counted(), proposals, @agreed)
  fills = model_fills(@outlook_after(going), going)
  @sessions[number] = ModelSession { proposals, going, fills }
  Verdicts { proposed: issues.size, going: in_order(going), staying: in_order(staying), fills }
}

fn Model.commit(edit self, number: Int) -> Reply {
  session = @sessions[number]
  if session.proposals.is_empty() { return :refused("unreviewed") }

  // What just goes may have been bound or split since, but has to be whole pieces.
  going = @counted().filter(piece => issues_of(session.going, piece.library).has(piece.issues[0]))
  is_as_reviewed =
    [0, 1, 2].all(library => issues_of(going, library) == issues_of(session.going, library))
  if not is_as_reviewed or not @can_spare(going) or not @can_offer(session.fills, going) {
    return :refused("stale")
  }

  for piece in going { @withdrawn[piece.library].extend(piece.issues) }
  @pieces.retain(piece => not going.has(piece))
  @offers.extend(session.fills)
  @sessions[number] = ModelSession {}
  proposers = session.proposals.filter(each => not each.issues.is_empty()).map(each => each.library)
  :statements(proposers.size, @pieces.filter(piece => proposers.has(piece.library)))
}

fn Model.can_spare(self, going: [ModelPiece]) -> Bool {
  var left = @counted()
  for piece in going {
    if not model_withdraw(edit left, piece, @agreed) { return false }
  }

  true
}

fn Model.can_offer(self, fills: [ModelOffer], going: [ModelPiece]) -> Bool {
  outlook = @outlook_after(going)
  fills.all(
    fill => @counted().has(fill.piece)
      and outlook.fits(fill.partner, fill.piece.issues)
      and fill.lacking.all(issue => outlook.is_gap(fill.partner, issue))
  )
}

// `caller` is a library, or none for the consortium.
fn Model.answer(edit self, caller: Int?, at: Int, answer: Answer) -> Reply {
  if at >= @offers.size { return :refused("missing") }
  match answer {
    :accept => @accept(caller, at)
    :receive => @receive(caller, at)
    :decline => @decline(caller, at)
    :reopen => @reopen(caller, at)
  }
}

fn Model.accept(edit self, caller: Int?, at: Int) -> Reply {
  if @refusal_to_take(caller, @offers[at], due: :open) is some(refusal) { return refusal }

  @offers[at].status = :accepted
  :ok
}

fn Model.receive(edit self, caller: Int?, at: Int) -> Reply {
  if @refusal_to_take(caller, @offers[at], due: :accepted) is some(refusal) { return refusal }

  @offers[at].status = :received
  arriving = ModelPiece { ..@offers[at].piece, library: @offers[at].partner }
  @lost[arriving.library].retain(issue => not arriving.issues.has(issue))
  others = @pieces_of(arriving.library).filter(piece => not arriving.issues.has(piece.issues[0]))
  @replace_pieces(arriving.library, others + [arriving])
}

// ACCEPT and RECEIVE differ only in the status that they're due in.
fn Model.refusal_to_take(self, caller: Int?, offer: ModelOffer, due: Status) -> Reply? {
  (partner, issues) = (offer.partner, offer.piece.issues)
  if not is_one_of(caller, [partner]) { return :refused("denied") }
  if offer.status != due { return :refused("state") }
  if not @is_member[partner] { return :refused("missing") }
  if would_split(@pieces, partner, issues) { return :refused("drops") }
  if issues.any(issue => @withdrawn[partner].has(issue)) { return :refused("withdrawn") }
  if @is_with_giver(offer) { return :refused("stale") }
  none
}

fn Model.decline(edit self, caller: Int?, at: Int) -> Reply {
  offer = @offers[at]
  if not is_one_of(caller, [offer.partner, offer.piece.library]) { return :refused("denied") }
  if offer.status is :received | :declined { return :refused("state") }
  is_needed =
    offer.piece.issues.any(issue => @counted().count(piece => piece.issues.has(issue)) < @agreed)
  if caller is not none and is_needed { return :refused("needed") }

  @offers[at].status = :declined
  :ok
}

fn Model.reopen(edit self, caller: Int?, at: Int) -> Reply {
  offer = @offers[at]
  if not is_one_of(caller, [offer.piece.library]) { return :refused("denied") }
  if offer.status is not :declined { return :refused("state") }
  if not @is_member[offer.partner] { return :refused("missing") }
  has_rival = offer.lacking.any(issue => is_promised(@offers, offer.partner, issue))
  if has_rival or @is_with_giver(offer) { return :refused("stale") }

  @offers[at].status = :open
  :ok
}

// The consortium may act for any library.
fn is_one_of(caller: Int?, allowed: [Int]) -> Bool {
  caller is not some(library) or allowed.has(library)
}

fn Model.is_with_giver(self, offer: ModelOffer) -> Bool {
  offer.piece.issues.any(issue => issues_of(@pieces, offer.piece.library).has(issue))
}

fn is_promised(offers: [ModelOffer], library: Int, issue: Int) -> Bool {
  offers.any(
    offer => offer.status is :open | :accepted
      and offer.partner == library
      and offer.lacking.has(issue)
  )
}

fn model_label(issue: Int) -> Text { "v{issue / 2 + 1}:{issue % 2 + 1}" }

// Returns a volume's entries in a statement, and its pieces.
fn model_volume(volume: Int, form: Form) -> (List<Text>, List<List<Int>>) {
  (first, second) = (2 * volume, 2 * volume + 1)
  match form {
    :loose => (["v{volume + 1}"], [[first], [second]])
    :bound => (["[v{volume + 1}]"], [[first, second]])
    :combined => (["v{volume + 1}:1/2"], [[first, second]])
    :first_only => ([model_label(first)], [[first]])
    :second_only => ([model_label(second)], [[second]])
    :absent => ([], [])
  }
}

// Returns a library's statement, and its pieces.
fn model_holding(library: Int, forms: [Form]) -> (Text, List<ModelPiece>) {
  var entries = List<Text>(), pieces = List<ModelPiece>()
  for volume, form in forms {
    (written, held) = model_volume(volume, form)
    entries.extend(written)
    for issues in held {
      pieces.push(ModelPiece { library, issues, is_bound: form is :bound })
    }
  }

  (if entries.is_empty() { "none" } else { entries.join(",") }, pieces)
}

fn issues_of(pieces: [ModelPiece], library: Int) -> List<Int> {
  pieces.filter(piece => piece.library == library).flat_map(piece => piece.issues).sorted()
}

// Removes the piece if it's there, and if enough copies would be left.
fn model_withdraw(edit pieces: List<ModelPiece>, piece: ModelPiece, agreed: Int) -> Bool {
  rest = pieces.filter(other => other != piece)
  is_spare = piece.issues.all(issue => rest.count(other => other.issues.has(issue)) >= agreed)
  if not pieces.has(piece) or not is_spare { return false }
  pieces = rest
  true
}

// Returns the pieces that can go, and those that must stay.
fn model_review(
  pieces: [ModelPiece],
  proposals: [ModelProposal],
  agreed: Int,
) -> (List<ModelPiece>, List<ModelPiece>) {
  var left = copy pieces, going = List<ModelPiece>(), staying = List<ModelPiece>()
  for proposal in proposals {
    for piece in pieces.filter(piece => piece.library == proposal.library) {
      proposed = piece.issues.count(issue => proposal.issues.has(issue))
      if proposed == piece.issues.size and model_withdraw(edit left, piece, agreed) {
        going.push(piece)
      } else if proposed > 0 {
        staying.push(piece)
      }
    }
  }

  (going, staying)
}

fn Model.outlook_after(self, going: [ModelPiece]) -> Outlook {
  Outlook {
    pieces: @counted().filter(piece => not going.has(piece)),
    withdrawn: List.filled_by(3, library => @withdrawn[library] + issues_of(going, library)),
    offers: @offers,
  }
}

fn Outlook.is_gap(self, library: Int, issue: Int) -> Bool {
  kept = issues_of(@pieces, library)
  kept.any(other => other < issue)
    and kept.any(other => other > issue)
    and not kept.has(issue)
    and not @withdrawn[library].has(issue)
    and not is_promised(@offers, library, issue)
}

fn Outlook.fits(self, library: Int, issues: [Int]) -> Bool {
  not issues.any(issue => @withdrawn[library].has(issue))
    and not would_split(@pieces, library, issues)
}

fn would_split(pieces: [ModelPiece], library: Int, issues: [Int]) -> Bool {
  pieces.any(
    piece => piece.library == library
      and 0 < piece.issues.count(issue => issues.has(issue)) < piece.issues.size
  )
}

fn model_fills(take outlook: Outlook, going: [ModelPiece]) -> List<ModelOffer> {
  var fills = List<ModelOffer>()
  for piece in going {
    var best: ModelOffer? = none
    for partner in 0..3 {
      lacking = piece.issues.filter(issue => outlook.is_gap(partner, issue))
      if outlook.fits(partner, piece.issues) and lacking.size > (best?.lacking.size else 0) {
        best = ModelOffer { piece, partner, lacking }
      }
    }

    fill = best else continue
    fills.push(fill)
    outlook.offers.push(fill)
  }

  fills
}

// Reads a line of "giver mind piece partner lacking", without the server's help.
fn named_fill(line: Str, status: Status) -> ModelOffer {
  [_, _, _, partner, lacking] = line.words().list()[..] else panic("the line is malformed")
  [piece] = named_pieces([line]) else panic("the line doesn't name one piece")
  gaps = named_pieces(["{partner} mind {lacking}"])
  ModelOffer { piece, partner: gaps[0].library, lacking: gaps.flat_map(gap => gap.issues), status }
}

// Returns the offers from or to a library as a client sees them, with their numbers.
fn listed_offers(state: State, library: Name, status: Status) -> List<(Int?, ModelOffer)> {
  list_offers(state, library, status, 1).lines()[1..].map(line => {
    (number, fill) = line.cut(' ')
    (number.to_int(), named_fill(fill else "", status))
  })
}

// Returns a library's pieces as a client sees them.
fn listed_pieces(state: State, library: Name) -> List<Text> {
  list_pieces(state, library, "mind", 1).lines()[1..].map(line => "{line.cut(' ').1 else ""}")
}

// Reads the pieces from lines that begin "library mind statement", without the server's help.
fn named_pieces(lines: [Text]) -> List<ModelPiece> {
  var pieces = List<ModelPiece>()
  for line in lines {
    [name, "mind", text, ..] = line.words().list()[..] else panic("the line is malformed")
    library = libraries.find_where(each => each == name) else panic("there's no such library")
    labels = plain_reader.published([(1, 2), (2, 2), (3, 2)])
    var groups = Map<(Int, Bool), List<Int>>()
    for issue, place in plain_reader.places(labels, text) else panic("the statement is malformed") {
      if place is some(held) {
        groups.get_or_insert((held.piece, held.is_bound), []).push(issue)
      }
    }

    for (_, is_bound), issues in groups { pieces.push(ModelPiece { library, issues, is_bound }) }
  }

  in_order(pieces)
}

fn in_order(pieces: [ModelPiece]) -> List<ModelPiece> {
  pieces.sorted_by(piece => (piece.library, piece.issues[0]))
}

// The code under test, without its connections or its store.
data Server { state: State, members: Members, sessions: List<Session> }

fn Server.new() -> Server {
  var state = State.new()
  state.set_pattern("mind", Pattern.read("v1-3x2"))
  state.agree("mind", 1)
  Server { state, members: Set.of(libraries), sessions: [Session(), Session()] }
}

// Makes a change as the store would, and checks that its rules allow it. Returns the reply, or
// "ERR" and the reason.
fn Server.attempt(
  edit self,
  change: Change,
  caller: Name = "consortium",
  session: SessionNumber = 0,
) -> Text {
  var draft = copy @state, tx = saved_state.fake_tx("", Moment.epoch())
  reply = apply(edit draft, edit tx, @sessions[session], @members, caller, change) catch refusal {
    return "ERR {refusal.reason.name}"
  }

  saved_state.run_rules(@state, draft, edit tx)
  expect tx.broken_rule is none
  @state = draft
  if change is :commit { @sessions[session] = Session() }
  reply
}

fn Server.propose_and_review(edit self, number: Int, library: Name, selection: Str) -> Verdicts {
  edit session = @sessions[number]
  proposed = session.propose(@state, @members, library, "mind", selection)
  session.review_against(@state, @members)
  review = session.latest_review()
  Verdicts {
    proposed,
    going: named_pieces((review.lines_for(:go) + review.lines_for(:fill)).map(line => line.text())),
    staying: named_pieces(review.lines_for(:stay).map(line => line.text())),
    fills: review.lines_for(:fill).map(line => named_fill(line.text(), :open)),
  }
}

test "two sessions that overlap agree with the model" (forms: [[Form; 3]; 3], steps: List<Step>) {
  compare_with_model(forms, steps)
}

// Generated steps seldom get as far as the tests below.

// Cedar has v2 bound, so ash can spare its own. Birch has v1 and v3, so what it lacks of v2 is a
// gap.
fn gap_in_v2(birch: Form, ash: Form = :bound) -> [[Form; 3]; 3] {
  [[:absent, ash, :absent], [:loose, birch, :loose], [:absent, :bound, :absent]]
}

const ash_withdraws_v2: List<Step> = [:propose(0, 0, 2, 3), :commit(0)]
const birch_withdraws_v2_1: List<Step> = [:propose(0, 1, 2, 2), :commit(0)]

test "the model agrees when a partner withdraws part of a piece that it has accepted" {
  compare_with_model(
    gap_in_v2(birch: :first_only),
    ash_withdraws_v2
      + [Step.answer(0, :accept)]
      + birch_withdraws_v2_1
      + [Step.answer(0, :receive)],
  )
}

test "the model agrees when a partner withdraws part of a piece before accepting it" {
  compare_with_model(
    gap_in_v2(birch: :first_only),
    ash_withdraws_v2 + birch_withdraws_v2_1 + [Step.answer(0, :accept)],
  )
}

test "the model agrees however a giver's volume changes between its review and its commit" {
  (reviewed, now) = (each(Form.all), each(Form.all))
  compare_with_model(gap_in_v2(birch: each(Form.all), ash: reviewed), [
    :propose(0, 0, 2, 3),
    :correct(0, [:absent, now, :absent], [:absent; 3]),
    :commit(0),
  ])
}

test "the model agrees on any correction of a volume that's partly withdrawn and partly lost" {
  compare_with_model(
    [[:absent, :loose, :absent], [:absent, :loose, :absent], [:absent; 3]],
    [
      :propose(0, 0, 3, 3),
      :commit(0),
      :correct(0, [:absent; 3], [:absent; 3]),
      :correct(0, [:absent, each(Form.all), :absent], [:loose, each(Form.all), :absent]),
    ],
  )
}

test "the model agrees on any answers to two offers for one volume" (
  second: Form,
  partner: Form,
  answers: List<(Position, Answer)>,
) {
  compare_with_model(
    gap_in_v2(birch: partner),
    ash_withdraws_v2
      + [Step.answer(0, :decline), Step.correct(0, [:absent, second, :absent], [:loose; 3])]
      + ash_withdraws_v2
      + answers.map(((position, answer)) => Step.answer(position, answer)),
  )
}

test "the model agrees on each answer, whatever its giver and partner have by then" {
  earlier: List<Answer> = each([], [:accept], [:decline])
  changes: List<Step> = each([], birch_withdraws_v2_1, [:leave_or_return(0)], [:leave_or_return(1)])
  given_back = each(
    [Form.loose, :absent, :loose],
    [:absent, :bound, :absent],
    [:absent, :second_only, :absent],
  )
  compare_with_model(
    gap_in_v2(birch: :first_only),
    ash_withdraws_v2
      + earlier.map(answer => Step.answer(0, answer))
      + [Step.correct(0, given_back, [:loose; 3])]
      + changes
      + [Step.answer(0, each(Answer.all))],
  )
}

test "the model agrees on a library's decline, whatever has become of the other copies" {
  change: Step = each(
    :correct(each(0, 2), [:absent, each(Form.all), :absent], [:loose; 3]),
    :agree(2),
    :leave_or_return(2),
    :answer(0, :accept),
  )
  compare_with_model(
    gap_in_v2(birch: each(:absent, :first_only)),
    ash_withdraws_v2
      + [change, Step.answer_as(each(0, 1, 2), 0, :decline), Step.answer_as(1, 0, :decline)],
  )
}

test "the model agrees on who may give each answer" {
  earlier: List<Answer> = each([], [:accept], [:decline])
  compare_with_model(
    gap_in_v2(birch: :absent),
    ash_withdraws_v2
      + earlier.map(answer => Step.answer(0, answer))
      + [Step.answer_as(each(0, 1, 2), 0, each(Answer.all))],
  )
}

fn compare_with_model(forms: [[Form; 3]; 3], steps: [Step]) {
  var server = Server(), model = Model {}
  for library in 0..3 {
    take_step(edit server, edit model, :hold(library, forms[library]))
  }

  for step in steps {
    take_step(edit server, edit model, step)
    for library in 0..3 { expect_same_records(server.state, model, library) }
  }
}

// Takes the step in both, and compares their replies.
fn take_step(edit server: Server, edit model: Model, step: Step) {
  match step {
    :agree(copies) => expect_reply(server.attempt(:keep("mind", copies)), model.agree(copies))
    :hold(library, volumes) => {
      (text, held) = model_holding(library, volumes)
      reply = server.attempt(:hold(libraries[library], "mind", text))
      expect_reply(reply, model.hold(library, held))
    }
    :correct(library, volumes, restoring) => {
      (text, held) = model_holding(library, volumes)
      (named, excused) = model_holding(library, restoring)
      reply = server.attempt(:correct(libraries[library], "mind", text, named))
      expect_reply(reply, model.correct(library, held, excused))
    }
    :forget(library) => {
      reply = server.attempt(:forget(libraries[library], "mind"))
      expect_reply(reply, model.forget(library, :withdrawn))
    }
    :forget_lost(library) => {
      reply = server.attempt(:forget_lost(libraries[library], "mind"))
      expect_reply(reply, model.forget(library, :lost))
    }
    :leave_or_return(library) => {
      // This takes a restart, which ends the sessions. They go on here, to try the recheck too.
      name = libraries[library]
      if not server.members.swap_remove(name) { server.members.add(name) }
      model.leave_or_return(library)
    }
    :propose(number, library, a, b) => {
      (first, last) = (min(a, b), max(a, b))
      selection = "{model_label(first)}-{model_label(last)}"
      expect server.propose_and_review(number, libraries[library], selection)
        == model.propose_and_review(number, library, first, last)
    }
    :commit(number) => expect_reply(server.attempt(:commit, session: number), model.commit(number))
    :answer(position, answer) => answer_offer(edit server, edit model, none, position, answer)
    :answer_as(library, position, answer) =>
      answer_offer(edit server, edit model, library, position, answer)
  }
}

// `caller` is a library, or none for the consortium.
fn answer_offer(
  edit server: Server,
  edit model: Model,
  caller: Int?,
  position: Int,
  answer: Answer,
) {
  at = position % max(model.offers.size, 1)
  name: Name = if caller is some(library) { libraries[library] } else { "consortium" }
  expect_reply(server.attempt(:answer(at + 1, answer), name), model.answer(caller, at, answer))
}

fn expect_reply(reply: Str, expected: Reply) {
  match expected {
    :ok => expect reply == "OK"
    :refused(reason) => expect reply == "ERR {reason}"
    :statement(library, pieces) =>
      expect named_pieces([reply.replace("OK", "{libraries[library]} mind")]) == pieces
    :statements(count, pieces) => {
      expect reply.lines()[0] == "LIST {count}"
      expect named_pieces(reply.lines()[1..].map(line => "{line}")) == pieces
    }
  }
}

// Compares all that a client can read of one library.
fn expect_same_records(state: State, model: Model, library: Int) {
  name = libraries[library]
  expect listed_pieces(state, name)
    == model.pieces_of(library).map(piece => piece.issues.map(model_label).join(" "))

  for (record, issues) in [(Record.withdrawn, model.withdrawn), (Record.lost, model.lost)] {
    text = state.holding(name, "mind").statement_of(record)
    expect named_pieces(["{name} mind {text}"])
      == issues[library].sorted()
        .map(issue => ModelPiece { library, issues: [issue], is_bound: false })
  }

  numbered = List.filled_by(model.offers.size, at => (some(at + 1), model.offers[at]))
  own = numbered.filter(((_, offer)) => [offer.piece.library, offer.partner].has(library))
  for status in Status.all {
    expect listed_offers(state, name, status) == own.filter(((_, offer)) => offer.status == status)
  }
}
