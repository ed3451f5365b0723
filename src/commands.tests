// Compares sessions with a plain model, which is written from the spec and calls none of the code.
import ./holding { Record }
import ./offer { Answer }
import ./pattern { Pattern }
import ./plain_reader

const libraries: List<Name> = ["ash", "birch", "cedar"]

type Library = Int where 0 <= it < 3
type SessionNumber = Int where 0 <= it < 2
type Position = Int where 0 <= it < 6  // in three volumes of two issues
type Agreed = Int where 1 <= it <= 2

// How a library has one volume.
type Form = loose | bound | combined | first_only | second_only | absent

type Step =
  | propose(SessionNumber, Library, Position, Position)
  | commit(SessionNumber)
  | agree(Agreed)
  | hold(Library, [Form; 3])
  | correct(Library, [Form; 3], restoring: [Form; 3])
  | forget(Library)
  | forget_lost(Library)
  | leave_or_return(Library)
  | answer(Position, Answer)  // to one of the offers so far, from the consortium
  | decline_as(Library, Position)

// A piece of two issues that isn't bound is a combined issue.
data ModelPiece { library: Int, issues: List<Int>, is_bound: Bool }

data ModelProposal { library: Int, issues: List<Int> }
data ModelOffer { piece: ModelPiece, partner: Int, lacking: List<Int>, status: Status = :open }

data ModelSession {
  proposals: List<ModelProposal> = [],
  going: List<ModelPiece> = [],
  fills: List<ModelOffer> = [],
}

// The members' pieces and each library's withdrawals once a session has committed, and the offers.
data Outlook { pieces: List<ModelPiece>, withdrawn: List<List<Int>>, offers: List<ModelOffer> }

fn model_label(issue: Int) -> Text { "v{issue / 2 + 1}:{issue % 2 + 1}" }

// Returns a volume's entries in a statement, and its pieces.
fn model_volume(volume: Int, form: Form) -> (List<Text>, List<List<Int>>) {
  (first, second) = (2 * volume, 2 * volume + 1)
  match form {
    :loose => (["v{volume + 1}"], [[first], [second]])
    :bound => (["[v{volume + 1}]"], [[first, second]])
    :combined => (["v{volume + 1}:1/2"], [[first, second]])
    :first_only => ([model_label(first)], [[first]])
    :second_only => ([model_label(second)], [[second]])
    :absent => ([], [])
  }
}

// Returns a library's statement, and its pieces.
fn model_holding(library: Int, forms: [Form]) -> (Text, List<ModelPiece>) {
  var entries = List<Text>(), pieces = List<ModelPiece>()
  for volume, form in forms {
    (written, held) = model_volume(volume, form)
    entries.extend(written)
    for issues in held {
      pieces.push(ModelPiece { library, issues, is_bound: form is :bound })
    }
  }

  (if entries.is_empty() { "none" } else { entries.join(",") }, pieces)
}

fn issues_of(pieces: [ModelPiece], library: Int) -> List<Int> {
  pieces.filter(piece => piece.library == library).flat_map(piece => piece.issues).sorted()
}

// Removes the piece if it's there, and if enough copies would be left.
fn model_withdraw(edit pieces: List<ModelPiece>, piece: ModelPiece, agreed: Int) -> Bool {
  rest = pieces.filter(other => other != piece)
  is_spare = piece.issues.all(issue => rest.count(other => other.issues.has(issue)) >= agreed)
  if not pieces.has(piece) or not is_spare { return false }
  pieces = rest
  true
}

// Returns the pieces that can go, and those that must stay.
fn model_review(
  pieces: [ModelPiece],
  proposals: [ModelProposal],
  agreed: Int,
) -> (List<ModelPiece>, List<ModelPiece>) {
  var left = copy pieces, going = List<ModelPiece>(), staying = List<ModelPiece>()
  for proposal in proposals {
    for piece in pieces.filter(piece => piece.library == proposal.library) {
      proposed = piece.issues.count(issue => proposal.issues.has(issue))
      if proposed == piece.issues.size and model_withdraw(edit left, piece, agreed) {
        going.push(piece)
      } else if proposed > 0 {
        staying.push(piece)
      }
    }
  }

  (going, staying)
}

fn outlook_after(
  going: [ModelPiece],
  pieces: [ModelPiece],
  withdrawn: [List<Int>],
  offers: [ModelOffer],
) -> Outlook {
  Outlook {
    pieces: pieces.filter(piece => not going.has(piece)),
    withdrawn: List.filled_by(3, library => withdrawn[library] + issues_of(going, library)),
    offers,
  }
}

fn Outlook.is_gap(self, library: Int, issue: Int) -> Bool {
  kept = issues_of(@pieces, library)
  is_promised = @offers.any(
    offer => offer.status is :open | :accepted
      and offer.partner == library
      and offer.lacking.has(issue)
  )
  kept.any(other => other < issue)
    and kept.any(other => other > issue)
    and not kept.has(issue)
    and not @withdrawn[library].has(issue)
    and not is_promised
}

fn Outlook.fits(self, library: Int, issues: [Int]) -> Bool {
  not issues.any(issue => @withdrawn[library].has(issue))
    and not would_split(@pieces, library, issues)
}

fn would_split(pieces: [ModelPiece], library: Int, issues: [Int]) -> Bool {
  pieces.any(
    piece => piece.library == library
      and 0 < piece.issues.count(issue => issues.has(issue)) < piece.issues.size
  )
}

fn model_fills(take outlook: Outlook, going: [ModelPiece]) -> List<ModelOffer> {
  var fills = List<ModelOffer>()
  for piece in going {
    var best: ModelOffer? = none
    for partner in 0..3 {
      lacking = piece.issues.filter(issue => outlook.is_gap(partner, issue))
      if outlook.fits(partner, piece.issues) and lacking.size > (best?.lacking.size else 0) {
        best = ModelOffer { piece, partner, lacking }
      }
    }

    fill = best else continue
    fills.push(fill)
    outlook.offers.push(fill)
  }

  fills
}

// Reads a line of "giver mind piece partner lacking", without the server's help.
fn named_fill(line: Str, status: Status) -> ModelOffer {
  [_, _, _, partner, lacking] = line.words().list()[..] else panic("the line is malformed")
  [piece] = named_pieces([line]) else panic("the line doesn't name one piece")
  gaps = named_pieces(["{partner} mind {lacking}"])
  ModelOffer { piece, partner: gaps[0].library, lacking: gaps.flat_map(gap => gap.issues), status }
}

// Returns the offers from or to a library as a client sees them, with their numbers.
fn listed_offers(state: State, library: Name, status: Status) -> List<(Int?, ModelOffer)> {
  list_offers(state, library, status, 1).lines()[1..].map(line => {
    (number, fill) = line.cut(' ')
    (number.to_int(), named_fill(fill else "", status))
  })
}

// Returns a library's pieces as a client sees them.
fn listed_pieces(state: State, library: Name) -> List<Text> {
  list_pieces(state, library, "mind", 1).lines()[1..].map(line => "{line.cut(' ').1 else ""}")
}

// Reads the pieces from lines that begin "library mind statement", without the server's help.
fn named_pieces(lines: [Text]) -> List<ModelPiece> {
  var pieces = List<ModelPiece>()
  for line in lines {
    [name, "mind", text, ..] = line.words().list()[..] else panic("the line is malformed")
    library = libraries.find_where(each => each == name) else panic("there's no such library")
    labels = plain_reader.published([(1, 2), (2, 2), (3, 2)])
    var groups = Map<(Int, Bool), List<Int>>()
    for issue, place in plain_reader.places(labels, text) else panic("the statement is malformed") {
      if place is some(held) {
        groups.get_or_insert((held.piece, held.is_bound), []).push(issue)
      }
    }

    for (_, is_bound), issues in groups { pieces.push(ModelPiece { library, issues, is_bound }) }
  }

  in_order(pieces)
}

fn in_order(pieces: [ModelPiece]) -> List<ModelPiece> {
  pieces.sorted_by(piece => (piece.library, piece.issues[0]))
}

// Makes a change as the store would, and checks that its rules allow it. Returns the reply, or
// "ERR" and the reason.
fn attempt(
  edit state: State,
  session: Session,
  members: Members,
  change: Change,
  caller: Name = "consortium",
) -> Text {
  var draft = copy state, tx = saved_state.fake_tx("", Moment.epoch())
  reply = apply(edit draft, edit tx, session, members, caller, change) catch refusal {
    return "ERR {refusal.reason.name}"
  }

  saved_state.run_rules(state, draft, edit tx)
  expect tx.broken_rule is none
  state = draft
  reply
}

test "two sessions that overlap agree with the model" (forms: [[Form; 3]; 3], steps: List<Step>) {
  compare_with_model(forms, steps)
}

// Generated steps seldom get as far as the tests below.

// Cedar has v2 bound, so ash can spare its own. Birch has v1 and v3, so what it lacks of v2 is a
// gap.
fn gap_in_v2(birch: Form, ash: Form = :bound) -> [[Form; 3]; 3] {
  [[:absent, ash, :absent], [:loose, birch, :loose], [:absent, :bound, :absent]]
}

const ash_withdraws_v2: List<Step> = [:propose(0, 0, 2, 3), :commit(0)]
const birch_withdraws_v2_1: List<Step> = [:propose(0, 1, 2, 2), :commit(0)]

test "the model agrees when a partner withdraws part of a piece that it has accepted" {
  compare_with_model(
    gap_in_v2(birch: :first_only),
    ash_withdraws_v2
      + [Step.answer(0, :accept)]
      + birch_withdraws_v2_1
      + [Step.answer(0, :receive)],
  )
}

test "the model agrees when a partner withdraws part of a piece before accepting it" {
  compare_with_model(
    gap_in_v2(birch: :first_only),
    ash_withdraws_v2 + birch_withdraws_v2_1 + [Step.answer(0, :accept)],
  )
}

test "the model agrees however a giver's volume changes between its review and its commit" {
  (reviewed, now) = (each(Form.all), each(Form.all))
  compare_with_model(gap_in_v2(birch: each(Form.all), ash: reviewed), [
    :propose(0, 0, 2, 3),
    :correct(0, [:absent, now, :absent], [:absent; 3]),
    :commit(0),
  ])
}

test "the model agrees on any correction of a volume that's partly withdrawn and partly lost" {
  compare_with_model(
    [[:absent, :loose, :absent], [:absent, :loose, :absent], [:absent; 3]],
    [
      :propose(0, 0, 3, 3),
      :commit(0),
      :correct(0, [:absent; 3], [:absent; 3]),
      :correct(0, [:absent, each(Form.all), :absent], [:loose, each(Form.all), :absent]),
    ],
  )
}

test "the model agrees on any answers to two offers for one volume" (
  second: Form,
  partner: Form,
  answers: List<(Position, Answer)>,
) {
  compare_with_model(
    gap_in_v2(birch: partner),
    ash_withdraws_v2
      + [Step.answer(0, :decline), Step.correct(0, [:absent, second, :absent], [:loose; 3])]
      + ash_withdraws_v2
      + answers.map(((position, answer)) => Step.answer(position, answer)),
  )
}

test "the model agrees on each answer, whatever its giver and partner have by then" {
  earlier: List<Answer> = each([], [:accept], [:decline])
  changes: List<Step> = each([], birch_withdraws_v2_1, [:leave_or_return(0)], [:leave_or_return(1)])
  given_back = each(
    [Form.loose, :absent, :loose],
    [:absent, :bound, :absent],
    [:absent, :second_only, :absent],
  )
  compare_with_model(
    gap_in_v2(birch: :first_only),
    ash_withdraws_v2
      + earlier.map(answer => Step.answer(0, answer))
      + [Step.correct(0, given_back, [:loose; 3])]
      + changes
      + [Step.answer(0, each(Answer.all))],
  )
}

test "the model agrees on a library's decline, whatever has become of the other copies" {
  change: Step = each(
    :correct(each(0, 2), [:absent, each(Form.all), :absent], [:loose; 3]),
    :agree(2),
    :leave_or_return(2),
    :answer(0, :accept),
  )
  compare_with_model(
    gap_in_v2(birch: each(:absent, :first_only)),
    ash_withdraws_v2 + [change, Step.decline_as(each(0, 1, 2), 0), Step.decline_as(1, 0)],
  )
}

fn compare_with_model(forms: [[Form; 3]; 3], steps: [Step]) {
  var state = State.new(), pieces = List<ModelPiece>(), agreed = 1, members = Set.of(libraries)
  var withdrawn = List.filled(3, List<Int>()), lost = List.filled(3, List<Int>())
  state.set_pattern("mind", Pattern.read("v1-3x2"))
  state.agree("mind", 1)
  for library, name in libraries {
    (text, held) = model_holding(library, forms[library])
    _ = state.load(name, "mind", text)
    pieces.append(held)
  }

  var sessions = [Session(), Session()], models = [ModelSession {}, ModelSession {}]
  var offers = List<ModelOffer>()
  for step in steps {
    counted = pieces.filter(piece => members.has(libraries[piece.library]))
    match step {
      :agree(copies) => {
        expect attempt(edit state, Session(), members, :keep("mind", copies)) == "OK"
        agreed = copies
      }
      :hold(library, volumes) => {
        (text, held) = model_holding(library, volumes)
        reply = attempt(edit state, Session(), members, :hold(libraries[library], "mind", text))
        is_kept = pieces
          .filter(piece => piece.library == library)
          .all(piece => held.any(now => piece.issues.all(issue => now.issues.has(issue))))
        if not is_kept {
          expect reply == "ERR drops"
        } else if issues_of(held, library).any(issue => withdrawn[library].has(issue)) {
          expect reply == "ERR withdrawn"
        } else if issues_of(held, library).any(issue => lost[library].has(issue)) {
          expect reply == "ERR lost"
        } else {
          expect named_pieces([reply.replace("OK", "{libraries[library]} mind")]) == held
          pieces = pieces.filter(piece => piece.library != library) + held
        }
      }
      :correct(library, volumes, restoring) => {
        (text, held) = model_holding(library, volumes)
        (named, excused) = model_holding(library, restoring)
        change = Change.correct(libraries[library], "mind", text, named)
        reply = attempt(edit state, Session(), members, change)
        checked =
          issues_of(held, library).filter(issue => not issues_of(excused, library).has(issue))
        if checked.any(issue => withdrawn[library].has(issue)) {
          expect reply == "ERR withdrawn"
        } else if checked.any(issue => lost[library].has(issue)) {
          expect reply == "ERR lost"
        } else {
          expect named_pieces([reply.replace("OK", "{libraries[library]} mind")]) == held
          lost[library].extend(issues_of(pieces, library))
          pieces = pieces.filter(piece => piece.library != library) + held
          withdrawn[library].retain(issue => not issues_of(held, library).has(issue))
          lost[library].retain(issue => not issues_of(held, library).has(issue))
        }
      }
      :forget(library) => {
        reply = attempt(edit state, Session(), members, :forget(libraries[library], "mind"))
        expect reply == if withdrawn[library].is_empty() { "ERR missing" } else { "OK" }
        withdrawn[library].clear()
      }
      :forget_lost(library) => {
        reply = attempt(edit state, Session(), members, :forget_lost(libraries[library], "mind"))
        expect reply == if lost[library].is_empty() { "ERR missing" } else { "OK" }
        lost[library].clear()
      }
      :leave_or_return(library) => {
        // This takes a restart, which ends the sessions. They go on here, to try the recheck too.
        if not members.swap_remove(libraries[library]) { members.add(libraries[library]) }
      }
      :propose(number, library, a, b) => {
        (first, last) = (min(a, b), max(a, b))
        edit model = models[number]
        issues = issues_of(counted, library).filter(issue => first <= issue <= last)
        model.proposals.retain(proposal => proposal.library != library)
        model.proposals.push(ModelProposal { library, issues })
        (going, staying) = model_review(counted, model.proposals, agreed)
        model.going = going
        model.fills = model_fills(outlook_after(going, counted, withdrawn, offers), going)

        selection = "{model_label(first)}-{model_label(last)}"
        expect sessions[number].propose(state, members, libraries[library], "mind", selection)
          == issues.size
        sessions[number].review_against(state, members)
        review = sessions[number].latest_review()
        lines = (review.lines_for(:go) + review.lines_for(:fill)).map(line => line.text())
        expect named_pieces(lines) == in_order(model.going)
        expect named_pieces(review.lines_for(:stay).map(line => line.text())) == in_order(staying)
        expect review.lines_for(:fill).map(line => named_fill(line.text(), :open)) == model.fills
      }
      :commit(number) => {
        // What just goes may have been bound or split since, but has to be whole pieces.
        model = models[number]
        going =
          counted.filter(piece => { issues_of(model.going, piece.library).has(piece.issues[0]) })

        var left = copy counted, is_safe = true
        for library in 0..3 {
          if issues_of(going, library) != issues_of(model.going, library) { is_safe = false }
        }

        for piece in going {
          if not model_withdraw(edit left, piece, agreed) { is_safe = false }
        }

        outlook = outlook_after(going, counted, withdrawn, offers)
        for fill in model.fills {
          if not counted.has(fill.piece) { is_safe = false }
          if not outlook.fits(fill.partner, fill.piece.issues) { is_safe = false }
          if not fill.lacking.all(issue => outlook.is_gap(fill.partner, issue)) { is_safe = false }
        }

        left.extend(pieces.filter(piece => not counted.has(piece)))
        reply = attempt(edit state, sessions[number], members, :commit)
        if model.proposals.is_empty() {
          expect reply == "ERR unreviewed"
        } else if is_safe {
          proposers =
            model.proposals.filter(each => not each.issues.is_empty()).map(each => each.library)
          expect reply.lines()[0] == "LIST {proposers.size}"
          expect named_pieces(reply.lines()[1..].map(line => "{line}"))
            == in_order(left.filter(piece => proposers.has(piece.library)))
          for piece in going { withdrawn[piece.library].extend(piece.issues) }
          pieces = left
          offers.extend(model.fills)
          sessions[number] = Session()
          models[number] = ModelSession {}
        } else {
          expect reply == "ERR stale"
        }
      }
      :decline_as(library, position) => {
        at = position % max(offers.size, 1)
        change = Change.answer(at + 1, :decline)
        reply = attempt(edit state, Session(), members, change, libraries[library])
        edit offer = offers.get(at) else {
          expect reply == "ERR missing"
          continue
        }

        is_needed =
          offer.piece.issues.any(issue => counted.count(piece => piece.issues.has(issue)) < agreed)
        if library != offer.partner and library != offer.piece.library {
          expect reply == "ERR denied"
        } else if offer.status is :received | :declined {
          expect reply == "ERR state"
        } else if is_needed {
          expect reply == "ERR needed"
        } else {
          expect reply == "OK"
          offer.status = :declined
        }
      }
      :answer(position, answer) => {
        at = position % max(offers.size, 1)
        reply = attempt(edit state, Session(), members, :answer(at + 1, answer))
        pending = offers.filter(offer => offer.status is :open | :accepted)
        edit offer = offers.get(at) else {
          expect reply == "ERR missing"
          continue
        }

        (is_due, next) = match answer {
          :accept => (offer.status is :open, Status.accepted)
          :receive => (offer.status is :accepted, Status.received)
          :decline => (offer.status is :open | :accepted, Status.declined)
          :reopen => (offer.status is :declined, Status.open)
        }

        (library, issues) = (offer.partner, offer.piece.issues)
        has_rival = pending.any(
          other => other.partner == library and other.lacking.any(issue => offer.lacking.has(issue))
        )
        is_with_giver = issues.any(issue => issues_of(pieces, offer.piece.library).has(issue))
        needs_fit = answer is :accept | :receive
        if not is_due {
          expect reply == "ERR state"
        } else if answer is not :decline and not members.has(libraries[library]) {
          expect reply == "ERR missing"
        } else if answer is :reopen and has_rival {
          expect reply == "ERR stale"
        } else if needs_fit and would_split(pieces, library, issues) {
          expect reply == "ERR drops"
        } else if needs_fit and issues.any(issue => withdrawn[library].has(issue)) {
          expect reply == "ERR withdrawn"
        } else if answer is not :decline and is_with_giver {
          expect reply == "ERR stale"
        } else if answer is not :receive {
          expect reply == "OK"
          offer.status = next
        } else {
          pieces.retain(piece => piece.library != library or not issues.has(piece.issues[0]))
          pieces = in_order(pieces + [ModelPiece { ..offer.piece, library }])
          expect named_pieces([reply.replace("OK", "{libraries[library]} mind")])
            == pieces.filter(piece => piece.library == library)
          lost[library].retain(issue => not issues.has(issue))
          offer.status = next
        }
      }
    }

    for library, name in libraries {
      held = pieces.filter(piece => piece.library == library)
      expect listed_pieces(state, name)
        == held.map(piece => piece.issues.map(model_label).join(" "))
      for (record, issues) in [
        (Record.withdrawn, withdrawn[library]),
        (Record.lost, lost[library]),
      ] {
        text = state.holding(name, "mind").statement_of(record)
        expect named_pieces(["{name} mind {text}"])
          == issues.sorted().map(issue => ModelPiece { library, issues: [issue], is_bound: false })
      }

      for status in Status.all {
        expect listed_offers(state, name, status)
          == List
            .filled_by(offers.size, at => (some(at + 1), offers[at]))
            .filter(
              ((_, offer)) => offer.status == status
                and [offer.piece.library, offer.partner].has(library)
            )
      }
    }
  }
}
