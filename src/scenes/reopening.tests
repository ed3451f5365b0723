// REOPEN.
import server/scenarios { power_loss }
import ./helpers {
  ask_as_office, clear, erase_holding, expect_all_or_nothing, first_offer, offers, Probe, restart,
  restore_to_ash, review, send, send_at_once, still_held, with_mind, with_offer,
}

with scenarios

// Starts with `first_offer` declined, and cedar and dale each holding v2.
fn with_declined_offer(scenario: fn()) {
  with_mind(ash: "[v2]", birch: "v1,v3", cedar: "[v2]", dale: "[v2]", () => {
    clear("ash")
    expect send("birch", "DECLINE 1") == "OK"
    scenario()
  })
}

test "the giver reopens a declined offer, which survives a restart and changes no holding" {
  with_offer(() => {
    expect send("birch", "DECLINE 1") == "OK"
    for library in ["birch", "cedar"] {
      expect send(library, "REOPEN 1") == "ERR denied {library} can't act for ash"
    }

    for library in ["ash", "cedar"] {
      expect send(library, "REOPEN") == "ERR syntax usage: REOPEN number"
      expect send(library, "REOPEN 0") == "ERR syntax offers are numbered from 1"
      expect send(library, "REOPEN 2") == "ERR missing there's no offer 2"
    }

    expect send("ash", "REOPEN 1") == "OK"
    power_loss()
    restart()
    expect offers("birch", "open") == first_offer and offers("ash", "declined") == "LIST 0"
    expect send("ash", "STATEMENT ash mind") == "OK none"
    expect send("ash", "STATEMENT birch mind") == "OK v1,v3"
    expect send("ash", "HOLD ash mind [v2]") == "ERR withdrawn v2:1 was withdrawn"
  })
}

test "only a declined offer is reopened, and it has to be accepted again" {
  with_offer(() => {
    expect send("ash", "REOPEN 1") == "ERR state the offer is open"
    expect send("birch", "REOPEN 1") == "ERR denied birch can't act for ash"
    expect send("birch", "ACCEPT 1") == "OK"
    expect send("ash", "REOPEN 1") == "ERR state the offer is accepted"
    expect send("ash", "DECLINE 1") == "OK" and send("ash", "REOPEN 1") == "OK"
    expect send("birch", "RECEIVE 1") == "ERR state the offer is open"
    expect send("birch", "ACCEPT 1") == "OK"
    expect send("birch", "RECEIVE 1") == "OK v1,[v2],v3"
    expect send("consortium", "REOPEN 1") == "ERR state the offer is received"
  })
}

test "an offer can be reopened once its giver has left, but not while its partner is away" {
  with_offer(() => {
    expect send("birch", "DECLINE 1") == "OK"
    restart(without: "birch")
    expect send("ash", "REOPEN 1") == "ERR missing there's no library birch"
    restart(without: "ash")
    expect send("consortium", "REOPEN 1") == "OK"
    restart(without: "birch")
    expect send("ash", "REOPEN 1") == "ERR state the offer is open"
  })
}

test "an offer isn't reopened while its giver has the piece, even if the giver has left" {
  with_offer(() => {
    expect send("birch", "DECLINE 1") == "OK"
    restore_to_ash("[v2]")
    expect send("birch", "REOPEN 1") == "ERR denied birch can't act for ash"
    expect send("ash", "REOPEN 1") == still_held("v2:1")
    restart(without: "ash")
    expect send("consortium", "REOPEN 1") == still_held("v2:1")
    expect offers("birch", "declined") == first_offer
    expect send("consortium", "CORRECT ash mind none") == "OK none"
    expect send("consortium", "REOPEN 1") == "OK"
  })
}

test "whatever fails, an offer is reopened or still declined, and a confirmed REOPEN is kept" {
  with_declined_offer(() => {
    expect_all_or_nothing("ash", "REOPEN 1", [
      Probe { request: "OFFERS birch declined 1", before: first_offer, after: "LIST 0" },
      Probe { request: "OFFERS birch open 1", before: "LIST 0", after: first_offer },
    ])
  })
}

// ## Gaps

test "a reopened offer has its gap again, until it's declined again" {
  with_declined_offer(() => {
    expect send("ash", "REOPEN 1") == "OK"
    expect send("birch", "DECLINE 1") == "OK" and send("ash", "REOPEN 1") == "OK"
    expect review("cedar", "all") == "OK go 1 stay 0 fill 0"
    expect send("birch", "DECLINE 1") == "OK"
    expect send("cedar", "REVIEW") == "OK go 0 stay 0 fill 1"
  })
}

test "an offer is reopened even if its gap has closed" {
  with_declined_offer(() => {
    change = each("HOLD birch mind v1-3", "HOLD birch mind [v1-3]", "CORRECT birch mind none")
    _ = ask_as_office(change)
    expect send("ash", "REOPEN 1") == "OK" and offers("birch", "open") == first_offer
  })
}

test "an offer isn't reopened while another is pending for any of its gaps" {
  with_declined_offer(() => {
    expect send("consortium", "CORRECT cedar mind v2:3") == "OK v2:3"
    clear("cedar")
    expect send("ash", "REOPEN 1") == "ERR stale birch mind v2:3 has another offer"
    expect send("birch", "ACCEPT 2") == "OK"
    expect send("ash", "REOPEN 1") == "ERR stale birch mind v2:3 has another offer"
    expect offers("birch", "declined") == first_offer

    expect send("birch", each("DECLINE 2", "RECEIVE 2")).starts_with("OK")
    expect send("ash", "REOPEN 1") == "OK"
  })
}

test "an offer is reopened beside one that overlaps it, but is for other gaps" {
  with_mind(ash: "[v2:1-2]", birch: "v1,v2:2,v2:4-v3:4", cedar: "[v2:2-3]", dale: "v2", () => {
    for giver in ["ash", "cedar"] { clear(giver) }
    expect send("birch", "DECLINE 1") == "OK" and send("ash", "REOPEN 1") == "OK"
    expect offers("birch", "open")
      == "LIST 2\n1 ash mind [v2:1-2] birch v2:1\n2 cedar mind [v2:2-3] birch v2:3"
  })
}

test "of a REOPEN and a commit that arrive at once for one gap, just one goes ahead" {
  with_declined_offer(() => {
    expect review("cedar", "all") == "OK go 0 stay 0 fill 1"
    replies = send_at_once([("ash", "REOPEN 1"), ("cedar", "COMMIT")])

    if replies[0] == "OK" {
      expect replies[1] == "ERR stale birch mind v2:1 is no longer a gap"
      expect offers("birch", "open") == first_offer
    } else {
      expect replies == ["ERR stale birch mind v2:1 has another offer", "LIST 1\ncedar mind none"]
      expect offers("birch", "open") == "LIST 1\n2 cedar mind [v2] birch v2"
    }
  })
}

// ## After a pattern is mended

// Ash's piece is offered to birch and declined, and then the journal gets this pattern.
fn decline_and_mend(pattern: Str) {
  clear("ash")
  expect send("birch", "DECLINE 1") == "OK"
  for library in ["birch", "cedar"] { erase_holding(library) }
  expect send("consortium", "FORGET ash mind") == "OK"
  _ = ask_as_office("PATTERN mind {pattern}")
}

const pattern_changed = "ERR stale the pattern has changed the offer's issues"

test "an offer isn't reopened while its line names other issues than its piece has" {
  (piece, pattern) = each(
    ("[v2]", "v7x2"),
    ("[v2]", "v1x4,v3-5x4"),
    ("[v2]", "v1x4,v2-5x6"),
    ("[v2]", "v1x4,v2x3"),
    ("v2:4", "v1x4,v2x3,v3x4"),
    ("v2:4/v3:1", "v1x4,v2x5,v3x4"),
    ("[v2-3]", "v1x4,v2x3,v3x5"),  // This has the same positions.
  )
  with_mind(ash: piece, birch: "v1,v5", cedar: piece, () => {
    decline_and_mend(pattern)
    expect send("ash", "REOPEN 1") == pattern_changed
    expect send("consortium", "PATTERN mind v1-5x4") == "OK 20"
    expect send("ash", "REOPEN 1") == "OK"
  })
}

test "an offer is reopened under any pattern that leaves it the same issues, and then fixes that" {
  (piece, pattern) = each(
    ("[v2]", "v1-2x4,v3-5x6"),
    ("[v3]", "v1x2,v2x6,v3x4"),
    ("v2:1/2", "v1x4,v2x6"),
    ("[v2]", "v1x5,v2-5x4"),
    ("[v2]", "v2x4"),
    ("[v2:1/2+v4]", "v1-2x4,v3x5,v4x4"),
  )
  with_mind(ash: piece, birch: "v1,v5", cedar: piece, () => {
    decline_and_mend(pattern)
    listed = offers("birch", "declined")
    expect send("ash", "REOPEN 1") == "OK" and offers("birch", "open") == listed
    expect send("consortium", "PATTERN mind v1-5x9").starts_with("ERR held")
    expect send("birch", "ACCEPT 1") == "OK" and send("birch", "RECEIVE 1") == "OK {piece}"
  })
}

test "an offer of an annual's volume isn't reopened once that volume has two issues" {
  with_mind(() => {
    for line in [
      "PATTERN mind v1-3x1",
      "HOLD ash mind v2",
      "HOLD birch mind v1,v3",
      "HOLD cedar mind v2",
    ] {
      _ = ask_as_office(line)
    }

    decline_and_mend("v1x1,v2x2")
    expect send("ash", "REOPEN 1") == pattern_changed
  })
}

test "an offer whose issues a pattern has moved competes for the same gaps as before" {
  with_mind(ash: "[v2]", birch: "v1,v3", cedar: "[v2]", () => {
    decline_and_mend("v1x9,v2-5x4")
    (held, reply) = each(
      ("v1,v3", "ERR stale birch mind v2:1 has another offer"),
      ("v1:1,v2-3", "OK"),  // These gaps are where v2 used to be.
    )
    for line in ["HOLD birch mind {held}", "HOLD cedar mind v1-2", "HOLD dale mind v1-2"] {
      _ = ask_as_office(line)
    }

    clear("cedar")
    restart()
    expect send("ash", "REOPEN 1") == reply
  })
}

test "the giver's statement is checked where a mended pattern has put the piece" {
  with_mind(ash: "[v2]", birch: "v1,v3", cedar: "[v2]", () => {
    decline_and_mend("v1x9,v2-5x4")
    (held, reply) = each(("v2:3", still_held("v2:3")), ("v1", "OK"))  // v1 is where v2 used to be.
    expect send("ash", "HOLD ash mind {held}") == "OK {held}"
    expect send("ash", "REOPEN 1") == reply
  })
}
