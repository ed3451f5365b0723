import ./pattern { Pattern }

const just_ash: Members = Set.of(["ash"])

fn journal_named(number: Int) -> JournalName { JournalName("{number}") }

// Ash has the first issue of each of these journals.
fn journals(count: Int, pattern: Str) -> State {
  var state = State.new()
  for number in 0..count {
    state.set_pattern(journal_named(number), Pattern.read(pattern))
    state.agree(journal_named(number), 1)
    _ = state.load(journal_named(number), "ash", "v1:1")
  }

  state
}

test "a session that's full refuses another proposal, and keeps the ones that it has" {
  (room, pattern) = each((1_000, "v1x4"), (4, "v1-100x500"))
  state = journals(room + 1, pattern)
  var session = Session()
  for number in 0..room {
    _ = session.propose(state, just_ash, journal_named(number), "ash", "all")
  }

  expect session.propose(state, just_ash, journal_named(room), "ash", "all") fails Refusal {
    reason: :limit,
    ..,
  }

  session.review_against(state, just_ash)
  expect session.latest_review().lines_for(:stay).size == room
}

test "a session can't outgrow its limit through longer patterns" {
  var state = journals(5, "v1x500"), session = Session()
  for number in 0..5 {
    _ = session.propose(state, just_ash, journal_named(number), "ash", "all")
  }

  for number in 0..5 {
    state.set_pattern(journal_named(number), Pattern.read("v1-100x500"))
  }

  expect session.review_against(state, just_ash) fails Refusal { reason: :limit, .. }
}
