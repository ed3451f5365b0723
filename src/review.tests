// These aren't in order, since a tie goes by name and not by TOKENS.
const everyone: Members = Set.of(["fir", "elm", "cedar", "birch", "ash"])

// One copy of a quarterly is agreed, and elm has it all.
fn consortium(holdings: [(Str, Str)]) -> State {
  var state = State.new()
  state.set_pattern("mind", Pattern.read("v1-5x4"))
  state.agree("mind", 1)
  _ = state.load("mind", "elm", "v1-5")
  for (library, held) in holdings { _ = state.load("mind", library, held) }
  state
}

fn review_of(state: State, proposals: [(Str, Str)]) -> Review {
  pattern = state.journal("mind").pattern
  Review(state, everyone, proposals.map(((library, issues)) => Proposal {
    library,
    journal: "mind",
    pattern,
    issues,
  }))
}

fn offers(state: State, proposals: [(Str, Str)]) -> Text {
  review_of(state, proposals).lines_for(:fill).map(line => line.text()).join("; ")
}

test "what's before or after a partner's run isn't a gap" {
  state = consortium([("ash", "[v1]-[v5]"), ("birch", "v2,v3:2,v4")])
  expect offers(state, [("ash", "v1-5")]) == "ash mind [v3] birch v3:1,v3:3-4"
}

test "a piece goes to the partner that lacks most of it, and a second copy to the next" {
  state =
    consortium([("ash", "[v2]"), ("birch", "[v2]"), ("cedar", "v1-v2:3,v3"), ("fir", "v1,v3")])
  expect offers(state, [("ash", "v2"), ("birch", "v2")])
    == "ash mind [v2] fir v2; birch mind [v2] cedar v2:4"
}

test "of partners that tie, the first by name gets the offer" {
  state = consortium([("ash", "[v2]"), ("fir", "v1,v3"), ("cedar", "v1,v3")])
  expect offers(state, [("ash", "v2")]) == "ash mind [v2] cedar v2"
}

test "a partner isn't offered what it's withdrawing, or has withdrawn" {
  var state = consortium([("ash", "[v2]"), ("birch", "v1-3")])
  expect offers(state, [("birch", "v2"), ("ash", "v2")]) == ""
  state.withdraw(everyone, review_of(state, [("birch", "v2")]).plans[0])
  expect offers(state, [("ash", "v2")]) == ""
}

test "a gap ends when the partner withdraws all that's on one side of it" {
  state = consortium([("ash", "[v2]"), ("birch", "v1,v3")])
  expect offers(state, [("ash", "v2"), ("birch", "v1")]) == ""
}

test "a piece isn't offered to a partner that withdrew any of it, or is about to" {
  var state = consortium([("ash", "[v2]"), ("birch", "v1,v2:1,v3")])
  expect offers(state, [("ash", "v2")]) == "ash mind [v2] birch v2:2-4"
  expect offers(state, [("ash", "v2"), ("birch", "v2:1")]) == ""
  state.withdraw(everyone, review_of(state, [("birch", "v2:1")]).plans[0])
  expect offers(state, [("ash", "v2")]) == ""
}

type Group = Int where 0 <= it < 4

// Binds the issues of v2 and v3 that are in this group.
fn binding(groups: [Group], group: Group) -> Text? {
  labels = List
    .filled_by(groups.size, at => (groups[at], "v{at / 4 + 2}:{at % 4 + 1}"))
    .filter(pair => pair.0 == group)
    .map(pair => pair.1)
  if labels.is_empty() { none } else { "[{labels.join("+")}]" }
}

// Birch lacks the issues in group 0 of `held`, and ash's piece is group 0 of `given`.
test "a piece is offered just if it splits no binding, however they interleave" (
  held: [Group; 8],
  given: [Group; 8],
) {
  piece = binding(given, 0) else return
  bindings = [1, 2, 3].filter_map(group => binding(held, group))
  state = consortium([("ash", piece), ("birch", (bindings + ["v1", "v4"]).join(","))])

  positions = List.filled_by(8, at => at)
  inside = positions.filter(at => given[at] == 0).map(at => held[at])
  splits = positions.any(at => given[at] != 0 and held[at] != 0 and inside.has(held[at]))
  expect offers(state, [("ash", "v2-3")]).is_empty() == (splits or not inside.has(0))
}
