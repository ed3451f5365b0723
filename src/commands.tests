// Compares sessions with a plain model, which is written from the spec and calls none of the code.
import ./pattern { Pattern }
import ./refusal { Refusal }

const libraries: List<Name> = ["ash", "birch", "cedar"]

type Library = Int where 0 <= it < 3
type SessionNumber = Int where 0 <= it < 2
type Position = Int where 0 <= it < 6  // in three volumes of two issues
type Agreed = Int where 1 <= it <= 2

// How a library has one volume.
type Form = loose | bound | combined | first_only | second_only | absent

type Step =
  | propose(SessionNumber, Library, Position, Position)
  | commit(SessionNumber)
  | agree(Agreed)

data ModelPiece { library: Int, issues: List<Int> }
data ModelProposal { library: Int, issues: List<Int> }
data ModelSession { proposals: List<ModelProposal> = [], going: List<ModelPiece> = [] }

fn model_label(issue: Int) -> Text { "v{issue / 2 + 1}:{issue % 2 + 1}" }

// Returns a volume's entries in a statement, and its pieces.
fn model_volume(volume: Int, form: Form) -> (List<Text>, List<List<Int>>) {
  (first, second) = (2 * volume, 2 * volume + 1)
  match form {
    :loose => (["v{volume + 1}"], [[first], [second]])
    :bound => (["[v{volume + 1}]"], [[first, second]])
    :combined => (["v{volume + 1}:1/2"], [[first, second]])
    :first_only => ([model_label(first)], [[first]])
    :second_only => ([model_label(second)], [[second]])
    :absent => ([], [])
  }
}

// Removes the piece if it's there, and if enough copies would be left.
fn model_withdraw(edit pieces: List<ModelPiece>, piece: ModelPiece, agreed: Int) -> Bool {
  rest = pieces.filter(other => other != piece)
  is_spare = piece.issues.all(issue => rest.count(other => other.issues.has(issue)) >= agreed)
  if not pieces.has(piece) or not is_spare { return false }
  pieces = rest
  true
}

// Returns the pieces that can go, and the number that must stay.
fn model_review(
  pieces: [ModelPiece],
  proposals: [ModelProposal],
  agreed: Int,
) -> (List<ModelPiece>, Int) {
  var left = copy pieces, going = List<ModelPiece>(), staying = 0
  for proposal in proposals {
    for piece in pieces.filter(piece => piece.library == proposal.library) {
      proposed = piece.issues.count(issue => proposal.issues.has(issue))
      if proposed == piece.issues.size and model_withdraw(edit left, piece, agreed) {
        going.push(piece)
      } else if proposed > 0 {
        staying += 1
      }
    }
  }

  (going, staying)
}

// Returns a library's pieces as a client sees them.
fn listed_pieces(state: State, library: Name) -> List<Text> {
  list_pieces(state, library, "mind", 1).lines()[1..].map(line => "{line.cut(' ').1 else ""}")
}

test "two sessions that overlap agree with the model" (forms: [[Form; 3]; 3], steps: List<Step>) {
  var state = State.new(), pieces = List<ModelPiece>(), agreed = 1
  state.set_pattern("mind", Pattern.read("v1-3x2"))
  state.agree("mind", 1)
  for library, name in libraries {
    var entries = List<Text>()
    for volume, form in forms[library] {
      (written, held) = model_volume(volume, form)
      entries.extend(written)
      for issues in held { pieces.push(ModelPiece { library, issues }) }
    }

    if not entries.is_empty() { _ = state.load(name, "mind", entries.join(",")) }
  }

  var sessions = [Session(), Session()], models = [ModelSession {}, ModelSession {}]
  for step in steps {
    match step {
      :agree(copies) => {
        state.agree("mind", copies)
        agreed = copies
      }
      :propose(number, library, a, b) => {
        (first, last) = (min(a, b), max(a, b))
        edit model = models[number]
        issues = pieces
          .filter(piece => piece.library == library)
          .flat_map(piece => piece.issues)
          .filter(issue => first <= issue <= last)
        model.proposals.retain(proposal => proposal.library != library)
        model.proposals.push(ModelProposal { library, issues })
        (going, staying) = model_review(pieces, model.proposals, agreed)
        model.going = going

        selection = "{model_label(first)}-{model_label(last)}"
        expect sessions[number].propose(state, libraries[library], "mind", selection) == issues.size
        sessions[number].review_against(state)
        review = sessions[number].latest_review()
        expect review.lines_for(:go).size + review.lines_for(:fill).size == model.going.size
        expect review.lines_for(:stay).size == staying
      }
      :commit(number) => {
        var left = copy pieces, is_safe = true, draft = copy state
        for piece in models[number].going {
          if not model_withdraw(edit left, piece, agreed) { is_safe = false }
        }

        if models[number].proposals.is_empty() {
          expect sessions[number].commit(edit draft) fails Refusal { reason: :unreviewed, .. }
        } else if is_safe {
          _ = sessions[number].commit(edit draft)
          state = draft
          pieces = left
          sessions[number] = Session()
          models[number] = ModelSession {}
        } else {
          expect sessions[number].commit(edit draft) fails Refusal { reason: :stale, .. }
        }
      }
    }

    for library, name in libraries {
      held = pieces.filter(piece => piece.library == library)
      expect listed_pieces(state, name)
        == held.map(piece => piece.issues.map(model_label).join(" "))
    }
  }
}
