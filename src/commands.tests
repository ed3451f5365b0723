// Takes the same steps in the server's commands and in plain_model.tests, and compares the results.
import ./offer { Answer }
import ./pattern { Pattern }
import ./plain_model { in_order, Model, ModelOffer, ModelPiece, Reply, Verdicts }
import ./plain_reader

const libraries: List<Name> = ["ash", "birch", "cedar"]

type Library = Int where 0 <= it < 3
type SessionNumber = Int where 0 <= it < 2
type Position = Int where 0 <= it < 6  // in three volumes of two issues
type Agreed = Int where 1 <= it <= 2

// How a library has one volume.
type Form = loose | bound | combined | first_only | second_only | absent

type Step =
  | propose(SessionNumber, Library, Position, Position)
  | commit(SessionNumber)
  | agree(Agreed)
  | hold(Library, [Form; 3])
  | correct(Library, [Form; 3], restoring: [Form; 3])
  | forget(Library, Record)
  | leave_or_return(Library)
  | answer(Position, Answer)  // to one of the offers so far, from the consortium
  | answer_as(Library, Position, Answer)

test "two sessions that overlap agree with the model" (forms: [[Form; 3]; 3], steps: List<Step>) {
  compare_with_model(forms, steps)
}

// Generated steps seldom get as far as the tests below.

// Cedar has v2, so ash can spare its own. Birch has v1 and v3, so what it lacks of v2 is a gap.
fn gap_in_v2(birch: Form, ash: Form = :bound) -> [[Form; 3]; 3] {
  [[:absent, ash, :absent], [:loose, birch, :loose], [:absent, :bound, :absent]]
}

const ash_withdraws_v2: List<Step> = [:propose(0, 0, 2, 3), :commit(0)]
const birch_withdraws_v2_1: List<Step> = [:propose(0, 1, 2, 2), :commit(0)]

test "the model agrees when a partner withdraws part of a piece that it has accepted" {
  compare_with_model(
    gap_in_v2(birch: :first_only),
    ash_withdraws_v2
      + [Step.answer(0, :accept)]
      + birch_withdraws_v2_1
      + [Step.answer(0, :receive)],
  )
}

test "the model agrees when a partner withdraws part of a piece before accepting it" {
  compare_with_model(
    gap_in_v2(birch: :first_only),
    ash_withdraws_v2 + birch_withdraws_v2_1 + [Step.answer(0, :accept)],
  )
}

test "the model agrees however a giver's volume changes between its review and its commit" {
  (reviewed, now) = (each(Form.all), each(Form.all))
  compare_with_model(gap_in_v2(birch: each(Form.all), ash: reviewed), [
    :propose(0, 0, 2, 3),
    :correct(0, [:absent, now, :absent], [:absent; 3]),
    :commit(0),
  ])
}

test "the model agrees on any correction of a volume that's partly withdrawn and partly lost" {
  compare_with_model(
    [[:absent, :loose, :absent], [:absent, :loose, :absent], [:absent; 3]],
    [
      :propose(0, 0, 3, 3),
      :commit(0),
      :correct(0, [:absent; 3], [:absent; 3]),
      :correct(0, [:absent, each(Form.all), :absent], [:loose, each(Form.all), :absent]),
    ],
  )
}

test "the model agrees on any answers to two offers for one volume" (
  second: Form,
  partner: Form,
  answers: List<(Position, Answer)>,
) {
  compare_with_model(
    gap_in_v2(birch: partner),
    ash_withdraws_v2
      + [Step.answer(0, :decline), Step.correct(0, [:absent, second, :absent], [:loose; 3])]
      + ash_withdraws_v2
      + answers.map(((position, answer)) => Step.answer(position, answer)),
  )
}

test "the model agrees on each answer, whatever its giver and partner have by then" {
  earlier: List<Answer> = each([], [:accept], [:decline])
  changes: List<Step> = each([], birch_withdraws_v2_1, [:leave_or_return(0)], [:leave_or_return(1)])
  given_back = each(
    [Form.loose, :absent, :loose],
    [:absent, :bound, :absent],
    [:absent, :second_only, :absent],
  )
  compare_with_model(
    gap_in_v2(birch: :first_only),
    ash_withdraws_v2
      + earlier.map(answer => Step.answer(0, answer))
      + [Step.correct(0, given_back, [:loose; 3])]
      + changes
      + [Step.answer(0, each(Answer.all))],
  )
}

test "the model agrees on a library's decline, whatever has become of the other copies" {
  change: Step = each(
    :correct(each(0, 2), [:absent, each(Form.all), :absent], [:loose; 3]),
    :agree(2),
    :leave_or_return(2),
    :answer(0, :accept),
  )
  compare_with_model(
    gap_in_v2(birch: each(:absent, :first_only)),
    ash_withdraws_v2
      + [change, Step.answer_as(each(0, 1, 2), 0, :decline), Step.answer_as(1, 0, :decline)],
  )
}

test "the model agrees on who may give each answer" {
  earlier: List<Answer> = each([], [:accept], [:decline])
  compare_with_model(
    gap_in_v2(birch: :absent),
    ash_withdraws_v2
      + earlier.map(answer => Step.answer(0, answer))
      + [Step.answer_as(each(0, 1, 2), 0, each(Answer.all))],
  )
}

// ## Comparing

fn compare_with_model(forms: [[Form; 3]; 3], steps: [Step]) {
  var server = Server(), model = Model {}
  for library in 0..3 {
    take_step(edit server, edit model, :hold(library, forms[library]))
  }

  for step in steps {
    take_step(edit server, edit model, step)
    for library in 0..3 { expect_same_records(server.state, model, library) }
  }
}

// Takes the step in both, and compares their replies.
fn take_step(edit server: Server, edit model: Model, step: Step) {
  match step {
    :agree(copies) => expect_reply(server.attempt(:keep("mind", copies)), model.agree(copies))
    :hold(library, volumes) => {
      (text, held) = write_holding(library, volumes)
      reply = server.attempt(:hold("mind", libraries[library], text))
      expect_reply(reply, model.hold(library, held))
    }
    :correct(library, volumes, restoring) => {
      (text, held) = write_holding(library, volumes)
      (named, excused) = write_holding(library, restoring)
      reply = server.attempt(:correct("mind", libraries[library], text, named))
      expect_reply(reply, model.correct(library, held, excused))
    }
    :forget(library, record) => {
      reply = server.attempt(:forget("mind", libraries[library], record))
      expect_reply(reply, model.forget(library, record))
    }
    :leave_or_return(library) => {
      // This takes a restart, which ends the sessions. They go on here, to try the recheck too.
      name = libraries[library]
      if not server.members.swap_remove(name) { server.members.add(name) }
      model.leave_or_return(library)
    }
    :propose(number, library, a, b) => {
      (first, last) = (min(a, b), max(a, b))
      selection = "{label_of(first)}-{label_of(last)}"
      expect server.propose_and_review(number, libraries[library], selection)
        == model.propose_and_review(number, library, first, last)
    }
    :commit(number) => expect_reply(server.attempt(:commit, session: number), model.commit(number))
    :answer(position, answer) => answer_offer(edit server, edit model, none, position, answer)
    :answer_as(library, position, answer) =>
      answer_offer(edit server, edit model, library, position, answer)
  }
}

// `caller` is a library, or none for the consortium.
fn answer_offer(
  edit server: Server,
  edit model: Model,
  caller: Int?,
  position: Int,
  answer: Answer,
) {
  at = position % max(model.offers.size, 1)
  name: Name = if caller is some(library) { libraries[library] } else { "consortium" }
  expect_reply(server.attempt(:answer(at + 1, answer), name), model.answer(caller, at, answer))
}

fn expect_reply(reply: Str, expected: Reply) {
  match expected {
    :ok => expect reply == "OK"
    :refused(reason) => expect reply == "ERR {reason}"
    :statement(library, pieces) =>
      expect named_pieces([reply.replace("OK", "{libraries[library]} mind")]) == pieces
    :statements(count, pieces) => {
      expect reply.lines()[0] == "LIST {count}"
      expect named_pieces(reply.lines()[1..].map(line => "{line}")) == pieces
    }
  }
}

// Compares all that a client can read of one library.
fn expect_same_records(state: State, model: Model, library: Int) {
  name = libraries[library]
  expect listed_pieces(state, name)
    == model.pieces_of(library).map(piece => piece.issues.map(label_of).join(" "))

  for (record, issues) in [(Record.withdrawn, model.withdrawn), (Record.lost, model.lost)] {
    text = state.holding("mind", name).record(record)
    expect named_pieces(["{name} mind {text}"])
      == issues[library].sorted()
        .map(issue => ModelPiece { library, issues: [issue], is_bound: false })
  }

  numbered = List.filled_by(model.offers.size, at => (some(at + 1), model.offers[at]))
  own = numbered.filter(((_, offer)) => [offer.piece.library, offer.partner].has(library))
  for status in Status.all {
    expect listed_offers(state, name, status) == own.filter(((_, offer)) => offer.status == status)
  }
}

// ## Sending requests

// The code under test, without its connections or its store.
data Server { state: State, members: Members, sessions: List<Session> }

fn Server.new() -> Server {
  var state = State.new()
  state.set_pattern("mind", Pattern.read("v1-3x2"))
  state.agree("mind", 1)
  Server { state, members: Set.of(libraries), sessions: [Session(), Session()] }
}

// Makes a change as the store would, and checks that its rules allow it. Returns the reply, or
// "ERR" and the reason.
fn Server.attempt(
  edit self,
  change: Change,
  caller: Name = "consortium",
  session: SessionNumber = 0,
) -> Text {
  var draft = copy @state, tx = saved_state.fake_tx("", Moment.epoch())
  reply = apply(edit draft, edit tx, @sessions[session], @members, caller, change) catch refusal {
    return "ERR {refusal.reason.name}"
  }

  saved_state.run_rules(@state, draft, edit tx)
  expect tx.broken_rule is none
  @state = draft
  if change is :commit { @sessions[session] = Session() }
  reply
}

fn Server.propose_and_review(edit self, number: Int, library: Name, selection: Str) -> Verdicts {
  edit session = @sessions[number]
  proposed = session.propose(@state, @members, "mind", library, selection)
  session.review_against(@state, @members)
  review = session.latest_review()
  Verdicts {
    proposed,
    going: named_pieces((review.lines_for(:go) + review.lines_for(:fill)).map(line => line.text())),
    staying: named_pieces(review.lines_for(:stay).map(line => line.text())),
    fills: review.lines_for(:fill).map(line => named_fill(line.text(), :open)),
  }
}

fn label_of(issue: Int) -> Text { "v{issue / 2 + 1}:{issue % 2 + 1}" }

// Returns a library's statement, and its pieces.
fn write_holding(library: Int, forms: [Form]) -> (Text, List<ModelPiece>) {
  var entries = List<Text>(), pieces = List<ModelPiece>()
  for volume, form in forms {
    (written, held) = write_volume(volume, form)
    entries.extend(written)
    for issues in held {
      pieces.push(ModelPiece { library, issues, is_bound: form is :bound })
    }
  }

  (if entries.is_empty() { "none" } else { entries.join(",") }, pieces)
}

// Returns a volume's entries in a statement, and its pieces.
fn write_volume(volume: Int, form: Form) -> (List<Text>, List<List<Int>>) {
  (first, second) = (2 * volume, 2 * volume + 1)
  match form {
    :loose => (["v{volume + 1}"], [[first], [second]])
    :bound => (["[v{volume + 1}]"], [[first, second]])
    :combined => (["v{volume + 1}:1/2"], [[first, second]])
    :first_only => ([label_of(first)], [[first]])
    :second_only => ([label_of(second)], [[second]])
    :absent => ([], [])
  }
}

// ## Reading replies

// Reads the pieces from lines that begin "library mind statement", without the server's help.
fn named_pieces(lines: [Text]) -> List<ModelPiece> {
  var pieces = List<ModelPiece>()
  for line in lines {
    [name, "mind", text, ..] = line.words().list()[..] else panic("the line is malformed")
    library = libraries.find_where(each => each == name) else panic("there's no such library")
    labels = plain_reader.published([(1, 2), (2, 2), (3, 2)])
    var groups = Map<(Int, Bool), List<Int>>()
    for issue, place in plain_reader.places(labels, text) else panic("the statement is malformed") {
      if place is some(held) {
        groups.get_or_insert((held.piece, held.is_bound), []).push(issue)
      }
    }

    for (_, is_bound), issues in groups { pieces.push(ModelPiece { library, issues, is_bound }) }
  }

  in_order(pieces)
}

// Reads a line of "giver mind piece partner lacking", without the server's help.
fn named_fill(line: Str, status: Status) -> ModelOffer {
  [_, _, _, partner, lacking] = line.words().list()[..] else panic("the line is malformed")
  [piece] = named_pieces([line]) else panic("the line doesn't name one piece")
  gaps = named_pieces(["{partner} mind {lacking}"])
  ModelOffer { piece, partner: gaps[0].library, lacking: gaps.flat_map(gap => gap.issues), status }
}

// Returns a library's pieces as a client sees them.
fn listed_pieces(state: State, library: Name) -> List<Text> {
  list_pieces(state, "mind", library, 1).lines()[1..].map(line => "{line.cut(' ').1 else ""}")
}

// Returns the offers from or to a library as a client sees them, with their numbers.
fn listed_offers(state: State, library: Name, status: Status) -> List<(Int?, ModelOffer)> {
  list_offers(state, library, status, 1).lines()[1..].map(line => {
    (number, fill) = line.cut(' ')
    (number.to_int(), named_fill(fill else "", status))
  })
}
