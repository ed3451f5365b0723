test "a journal has room for 200 libraries, who can go on loading when it's full" {
  var state = State {}
  state.set_pattern("mind", Pattern.read("v1-2x4"))
  for number in 0..200 { _ = state.load("library-{number}", "mind", "v1") }
  expect state.load("one-more", "mind", "v1") fails Refusal { reason: :limit, .. }
  expect state.load("library-0", "mind", "v1-2") == "v1-2"
}

test "journals whose names begin alike don't share holdings" {
  var state = State {}
  for journal in ["mind", "mind-2"] { state.set_pattern(journal, Pattern.read("v1-2x4")) }
  _ = state.load("ash", "mind-2", "v1")
  expect state.holdings_of("mind").is_empty()
}

// Returns whether the rules allow this edit, when two copies are agreed and v1 has three.
fn is_allowed(make_edit: fn(edit State) fails Refusal) -> Bool {
  var before = State {}
  before.set_pattern("mind", Pattern.read("v1-2x4"))
  before.agree("mind", 2)
  for library in ["ash", "birch"] { _ = before.load(library, "mind", "[v1]-[v2]") }
  _ = before.load("cedar", "mind", "v1")

  var after = copy before, tx = saved_state.fake_tx("", Moment.epoch())
  make_edit(edit after)
  saved_state.run_rules(before, after, edit tx)
  tx.broken_rule is none
}

// Saves a statement with none of the commands' checks.
fn overwrite(edit state: State, library: Name, text: Str) {
  pattern = state.journal("mind").pattern
  var holding = Holding()
  holding.load(pattern, statement.expand(pattern, text))
  state.put_holding(library, "mind", holding)
}

test "the store refuses a change that leaves too few copies" {
  expect is_allowed(state => overwrite(edit state, "ash", "[v2]"))
  expect not is_allowed(state => overwrite(edit state, "ash", "[v1]"))
  expect not is_allowed(state => overwrite(edit state, "ash", "none"))
  expect not is_allowed(state => {
    for library in ["ash", "birch"] { overwrite(edit state, library, "[v2]") }
  })
}

test "the store refuses a change that takes part of a binding" {
  expect is_allowed(state => overwrite(edit state, "cedar", "v1:1-3"))
  expect not is_allowed(state => overwrite(edit state, "ash", "[v1:1-3],[v2]"))
}

test "a correction can record a loss that leaves too few copies" {
  expect is_allowed(state => { _ = state.correct("ash", "mind", "none") })
}
