test "a journal has room for 200 libraries, who can go on loading when it's full" {
  var state = State {}
  state.set_pattern("mind", Pattern.read("v1-2x4"))
  for number in 0..200 { _ = state.load("mind", "library-{number}", "v1") }
  expect state.load("mind", "one-more", "v1") fails Refusal { reason: :limit, .. }
  expect state.load("mind", "library-0", "v1-2") == "v1-2"
}

test "a library that holds nothing keeps its place until its withdrawals are forgotten" {
  var state = State {}
  state.set_pattern("mind", Pattern.read("v1-2x4"))
  for number in 0..199 { _ = state.load("mind", "library-{number}", "v1") }
  overwrite(edit state, "fir", "none", withdrawn: "v1")
  expect state.load("mind", "one-more", "v1") fails Refusal { reason: :limit, .. }
  state.forget("mind", "fir", :withdrawn)
  expect state.load("mind", "one-more", "v1") == "v1"
}

test "a library that holds nothing keeps its place until its losses are forgotten" {
  var state = State {}
  state.set_pattern("mind", Pattern.read("v1-2x4"))
  for number in 0..200 { _ = state.load("mind", "library-{number}", "v1") }
  _ = state.correct("mind", "library-0", "none", restoring: "none")
  expect state.load("mind", "one-more", "v1") fails Refusal { reason: :limit, .. }
  state.forget("mind", "library-0", :lost)
  expect state.load("mind", "one-more", "v1") == "v1"
}

test "journals whose names begin alike don't share holdings" {
  var state = State {}
  journals: List<JournalName> = ["mind", "mind-2"]
  for journal in journals { state.set_pattern(journal, Pattern.read("v1-2x4")) }
  _ = state.load("mind-2", "ash", "v1")
  expect state.holdings_of("mind").is_empty()
}

// Returns whether the rules allow this edit, when two copies are agreed and v1 has three. Fir has
// withdrawn v3, gum has lost v2, and nobody holds v4.
fn is_allowed(make_edit: fn(edit State) fails Refusal) -> Bool {
  is_allowed_after(_ => {}, make_edit)
}

// The same, once an earlier change has been made.
fn is_allowed_after(
  prepare: fn(edit State) fails Refusal,
  make_edit: fn(edit State) fails Refusal,
) -> Bool {
  var before = State {}
  before.set_pattern("mind", Pattern.read("v1-4x4"))
  before.agree("mind", 2)
  for library in ["ash", "birch"] { _ = before.load("mind", library, "[v1]-[v2]") }
  for found in ["v2", "none"] { _ = before.correct("mind", "gum", found, restoring: "none") }
  _ = before.correct("mind", "cedar", "v1", restoring: "none")
  overwrite(edit before, "fir", "none", withdrawn: "v3")
  prepare(edit before)

  var after = copy before, tx = saved_state.fake_tx("", Moment.epoch())
  make_edit(edit after)
  saved_state.run_rules(before, after, edit tx)
  tx.broken_rule is none
}

// Saves a holding with none of the commands' checks.
fn overwrite(edit state: State, library: Name, text: Str, withdrawn: Str) {
  pattern = state.journal("mind").pattern
  gone = Set.of(statement.expand(pattern, withdrawn).issues())
  var holding = Holding()
  holding.record_withdrawal(pattern, gone, left: statement.expand(pattern, text))
  state.put_holding("mind", library, holding)
}

test "the store refuses a change that leaves too few copies" {
  expect is_allowed(state => overwrite(edit state, "ash", "[v2]", withdrawn: "v1"))
  expect not is_allowed(state => overwrite(edit state, "ash", "[v1]", withdrawn: "v2"))
  expect not is_allowed(state => overwrite(edit state, "ash", "none", withdrawn: "v1-2"))
  expect not is_allowed(state => {
    for library in ["ash", "birch"] { overwrite(edit state, library, "[v2]", withdrawn: "v1") }
  })
}

test "a change can't make a copy spare by lowering the agreed number itself" {
  expect is_allowed(state => state.agree("mind", 1))
  expect not is_allowed(state => {
    state.agree("mind", 1)
    overwrite(edit state, "ash", "[v1]", withdrawn: "v2")
  })
}

test "the store lets nothing go while no number of copies is agreed" {
  expect not is_allowed(state => {
    state.journals.put("mind", Journal { ..state.journal("mind"), agreed: none })
    overwrite(edit state, "ash", "[v2]", withdrawn: "v1")
  })
}

test "the store refuses a change that takes part of a binding, or splits one" {
  expect is_allowed(state => overwrite(edit state, "cedar", "v1:1-3", withdrawn: "v1:4"))
  expect not is_allowed(state => overwrite(edit state, "ash", "[v1:1-3],[v2]", withdrawn: "v1:4"))
  expect is_allowed(state => overwrite(edit state, "ash", "[v1-2]", withdrawn: "none"))
  expect not is_allowed(state => overwrite(edit state, "ash", "v1,[v2]", withdrawn: "none"))
}

test "the store refuses a change that brings back a withdrawn issue, or misrecords one" {
  expect is_allowed(state => overwrite(edit state, "fir", "v4", withdrawn: "v3"))
  (library, held, withdrawn) = each(
    ("fir", "v3:1", "v3"),
    ("fir", "v3:1", "v3:2-4"),
    ("fir", "none", "none"),
    ("fir", "none", "v3-4"),
    ("ash", "[v2]", "none"),
  )
  expect not is_allowed(state => overwrite(edit state, library, held, withdrawn))
}

test "the store refuses a change that brings back a lost issue, or forgets one" {
  expect not is_allowed(state => overwrite(edit state, "gum", "none", withdrawn: "none"))
  (held, is_fair) = each(("v1", true), ("v2:1", false))
  expect is_fair == is_allowed(state => {
    pattern = state.journal("mind").pattern
    var holding = state.holding("mind", "gum")
    holding.record_withdrawal(pattern, Set(), left: statement.expand(pattern, held))
    state.put_holding("mind", "gum", holding)
  })
}

fn overwrite_pattern(edit state: State, text: Str) {
  state.journals.put("mind", Journal { pattern: Pattern.read(text), agreed: 2 })
}

test "the store refuses a pattern that changes what's held or was withdrawn" {
  for text in ["v1-9x4", "v1-3x4", "v1-3x4,v5x6"] {
    expect is_allowed(state => overwrite_pattern(edit state, text))
  }

  for text in ["v1-2x4", "v1-2x4,v3-4x6", "v1-2x4,v4x4", "v2-5x4", "v1x2,v2x6,v3-4x4"] {
    expect not is_allowed(state => overwrite_pattern(edit state, text))
  }

  expect not is_allowed(state => state.journals.remove("mind"))
}

// Saves offer 1, of a piece from fir to gum, with none of the commands' checks.
fn overwrite_offer(edit state: State, text: Str, status: Status) {
  piece = statement.expand(state.journal("mind").pattern, text).pieces()[0]
  fill = Fill {
    giver: "fir",
    journal: "mind",
    piece,
    partner: "gum",
    lacking: piece.issues(),
    line: text,
  }

  state.offers.put(1, Offer { fill, status })
}

test "the store lets an offer start open, and take one answer at a time" {
  (was, now) = (each(Status.all), each(Status.all))
  expect is_allowed(state => overwrite_offer(edit state, "[v4]", now)) == (now is :open)

  steps = [
    "open accepted", "open declined", "accepted received", "accepted declined", "declined open",
  ]
  expect (was == now or steps.has("{was.name} {now.name}")) == is_allowed_after(
    state => overwrite_offer(edit state, "[v4]", was),
    state => overwrite_offer(edit state, "[v4]", now),
  )
}

test "the store refuses a change that removes an offer, or changes its piece" {
  expect not is_allowed_after(
    state => overwrite_offer(edit state, "[v4]", :declined),
    state => state.offers.remove(1),
  )
  expect not is_allowed_after(
    state => overwrite_offer(edit state, "[v4]", :open),
    state => overwrite_offer(edit state, "[v3]", :accepted),
  )
}

test "the store refuses a change that reopens an offer as another piece" {
  (piece, has_contents) = (each("[v4]", "[v3]", "v4:1/4", "[v4:1/4]"), each(true, false))
  expect (piece == "[v4]") == is_allowed_after(
    state => {
      overwrite_offer(edit state, "[v4]", if has_contents { :open } else { :declined })
      if has_contents { _ = state.answer(Set(), "consortium", 1, :decline) }
    },
    state => {
      overwrite_offer(edit state, piece, :open)
      state.offers.put(1, Offer {
        fill: Fill { ..state.offer(1).fill, line: "[v4]" },
        status: :open,
      })
    },
  )
}

test "an offer that was declined with no record of its contents is reopened unless its issues moved" {
  var state = State {}
  state.set_pattern("mind", Pattern.read("v1-4x4"))
  overwrite_offer(edit state, "[v2]", :declined)
  fill = Fill { ..state.offer(1).fill, line: "fir mind [v2] gum v2" }
  state.offers.put(1, Offer { fill, status: :declined })

  members: Members = Set.of(["gum"])
  for pattern in ["v1x4", "v1x4,v2x5", "v1x5,v2x4"] {
    state.set_pattern("mind", Pattern.read(pattern))
    expect state.answer(members, "consortium", 1, :reopen) fails Refusal { reason: :stale, .. }
  }

  state.set_pattern("mind", Pattern.read("v1-2x4,v3x6"))
  _ = state.answer(members, "consortium", 1, :reopen)
  expect state.offer(1) == Offer { fill, status: :open }
}

test "a full journal refuses a piece before its giver's statement does" {
  var state = State {}
  state.set_pattern("mind", Pattern.read("v1-4x4"))
  for number in 0..199 { _ = state.load("mind", "library-{number}", "v1") }
  _ = state.load("mind", "fir", "[v2]")
  overwrite_offer(edit state, "[v2]", :accepted)
  expect state.answer(Set.of(["gum"]), "consortium", 1, :receive) fails Refusal {
    reason: :limit,
    ..,
  }
}

test "the store lets a lost issue come back only in the piece that's received" {
  (shelved, status, is_fair) = each(
    ("[v2:1-2]", Status.received, true),
    ("[v2:1-2]", Status.accepted, false),
    ("[v2]", Status.received, false),
  )
  expect is_fair == is_allowed_after(
    state => overwrite_offer(edit state, "[v2:1-2]", :accepted),
    state => {
      overwrite_offer(edit state, shelved, status)
      _ = state.shelve(state.offer(1).fill)
      overwrite_offer(edit state, "[v2:1-2]", status)
    },
  )
}

test "the store refuses a pattern that changes the piece of a pending offer" {
  status = each(Status.all)
  for (text, is_later) in [("v1-3x4,v4x6", false), ("v1-4x4,v5x6", true)] {
    expect (is_later or status is :received | :declined) == is_allowed_after(
      state => overwrite_offer(edit state, "[v4]", status),
      state => overwrite_pattern(edit state, text),
    )
  }
}

test "a correction can record a loss that leaves too few copies, or a withdrawal that wasn't" {
  expect is_allowed(state => { _ = state.correct("mind", "ash", "none", restoring: "none") })
  expect is_allowed(state => { _ = state.correct("mind", "fir", "v3", restoring: "v3") })
}

test "a correction excuses nothing but the holding that it corrects" {
  expect not is_allowed(state => {
    _ = state.correct("mind", "cedar", "v1", restoring: "none")
    overwrite(edit state, "ash", "[v1]", withdrawn: "v2")
  })

  expect not is_allowed(state => {
    _ = state.correct("mind", "cedar", "v1", restoring: "none")
    overwrite_pattern(edit state, "v2-5x4")
  })

  // Cedar's was the latest correction, but that was an earlier change.
  expect not is_allowed(state => overwrite(edit state, "cedar", "none", withdrawn: "none"))
}
