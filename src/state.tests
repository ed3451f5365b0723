test "a journal has room for 200 libraries, who can go on loading when it's full" {
  var state = State {}
  state.set_pattern("mind", Pattern.read("v1-2x4"))
  for number in 0..200 { _ = state.load("library-{number}", "mind", "v1") }
  expect state.load("one-more", "mind", "v1") fails Refusal { reason: :limit, .. }
  expect state.load("library-0", "mind", "v1-2") == "v1-2"
}

test "journals whose names begin alike don't share holdings" {
  var state = State {}
  for journal in ["mind", "mind-2"] { state.set_pattern(journal, Pattern.read("v1-2x4")) }
  _ = state.load("ash", "mind-2", "v1")
  expect state.holdings_of("mind").is_empty()
}
