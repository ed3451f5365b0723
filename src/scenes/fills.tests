// Finding a partner for a piece, and saving that as an offer.
import server/scenarios { power_loss }
import ./helpers {
  ask_as_office, clear, expect_all_or_nothing, first_offer, offers, Probe, restart, review, send,
  send_at_once, with_mind,
}

with scenarios

// ## Making offers

test "a spare piece that would fill a gap is offered, withdrawn, and loaded by the partner" {
  with_mind(ash: "[v1]-[v4]", birch: "v1:1-v2:3,v3", cedar: "v1,v3", () => {
    expect review("ash", "all") == "OK go 2 stay 2 fill 0"  // Only ash has all of v2.

    expect send("birch", "HOLD birch mind v1-4") == "OK v1-4"
    expect send("ash", "REVIEW") == "OK go 3 stay 0 fill 1"
    expect send("ash", "PAGE fill 1") == "LIST 1\nash mind [v2] cedar v2"
    expect send("ash", "COMMIT") == "LIST 1\nash mind none"
    expect send("cedar", "HOLD cedar mind v1,[v2],v3") == "OK v1,[v2],v3"
  })
}

test "a commit saves its fill as an offer, which any member can list by giver or partner" {
  with_mind(ash: "[v2]", birch: "v1,v3", cedar: "[v2]", () => {
    expect review("ash", "all") == "OK go 0 stay 0 fill 1"
    expect offers("ash", "open") == "LIST 0"
    expect send("ash", "COMMIT") == "LIST 1\nash mind none"
    power_loss()
    restart()
    for library in ["ash", "birch"] {
      expect send("dale", "OFFERS {library} open 1") == first_offer
    }

    for library in ["cedar", "nobody"] { expect offers(library, "open") == "LIST 0" }
    expect offers("ash", "accepted") == "LIST 0"
    expect send("ash", "OFFERS ash open 2") == "LIST 0"
    expect send("ash", "OFFERS ash open 0") == "ERR syntax pages are numbered from 1"
    expect offers("ash", "pending")
      == "ERR syntax usage: OFFERS library open|accepted|received|declined page"
  })
}

test "offers are numbered across journals and restarts in the fill list's order, and are paged" {
  with_mind(ash: "[v2],[v4]", birch: "v1,v3,v5", cedar: "[v2],[v4]", () => {
    for line in [
      "PATTERN isis v1x102",
      "KEEP isis 1",
      "HOLD ash isis v1:1,v1:102",
      "HOLD birch isis v1:2-101",
      "HOLD cedar isis v1",
    ] {
      _ = ask_as_office(line)
    }

    expect send("consortium", "PROPOSE birch isis all") == "OK 100"
    expect send("consortium", "PROPOSE ash mind v4") == "OK 4"
    expect send("consortium", "REVIEW") == "OK go 0 stay 0 fill 101"
    expect send("consortium", "COMMIT").starts_with("LIST 2\n")
    restart()
    clear("ash")

    lines = List.filled_by(100, at => "{at + 1} birch isis v1:{at + 2} ash v1:{at + 2}")
    expect offers("ash", "open") == "LIST 100 more\n{lines.join("\n")}"
    expect send("ash", "OFFERS ash open 2")
      == "LIST 2\n101 ash mind [v4] birch v4\n102 ash mind [v2] birch v2"

    for number in [1, 101] { expect send("ash", "DECLINE {number}") == "OK" }
    expect offers("ash", "open") == "LIST 100\n{lines[1..].join("\n")}\n102 ash mind [v2] birch v2"
  })
}

test "a piece that was reviewed as go isn't offered, even if it would now fill a gap" {
  with_mind(ash: "[v2]", birch: "v1", cedar: "[v2]", () => {
    expect review("ash", "all") == "OK go 1 stay 0 fill 0"
    expect send("birch", "HOLD birch mind v1,v3") == "OK v1,v3"
    expect send("ash", "COMMIT") == "LIST 1\nash mind none"
    expect offers("ash", "open") == "LIST 0"
  })
}

test "whatever fails, a commit's offers are saved just when its withdrawals are" {
  with_mind(ash: "[v2],[v4]", birch: "v1,v3,v5", cedar: "[v2],[v4]", () => {
    expect review("ash", "all") == "OK go 0 stay 0 fill 2"
    both_offers = "LIST 2\n1 ash mind [v2] birch v2\n2 ash mind [v4] birch v4"
    expect_all_or_nothing("ash", "COMMIT", [
      Probe { request: "STATEMENT ash mind", before: "OK [v2],[v4]", after: "OK none" },
      Probe { request: "OFFERS birch open 1", before: "LIST 0", after: both_offers },
    ])
  })
}

// ## Gaps

test "a gap that has been offered a piece gets no other, until that offer is declined" {
  with_mind(ash: "[v2]", birch: "v1,v3", cedar: "[v2]", dale: "[v2]", () => {
    for library in ["ash", "cedar"] { expect review(library, "all") == "OK go 0 stay 0 fill 1" }
    expect send("ash", "COMMIT") == "LIST 1\nash mind none"
    if each(false, true) { expect send("birch", "ACCEPT 1") == "OK" }
    expect send("cedar", "COMMIT") == "ERR stale birch mind v2:1 is no longer a gap"
    expect send("cedar", "REVIEW") == "OK go 1 stay 0 fill 0"
    expect send("birch", "DECLINE 1") == "OK"
    expect send("cedar", "REVIEW") == "OK go 0 stay 0 fill 1"
    expect send("cedar", "COMMIT") == "LIST 1\ncedar mind none"
    expect offers("birch", "open") == "LIST 1\n2 cedar mind [v2] birch v2"
  })
}

test "when two libraries commit a fill for the same gap at once, only one withdraws" {
  with_mind(ash: "[v2]", birch: "v1,v3", cedar: "[v2]", dale: "[v2]", () => {
    givers = ["ash", "cedar"]
    for library in givers { expect review(library, "all") == "OK go 0 stay 0 fill 1" }
    replies = send_at_once([("ash", "COMMIT"), ("cedar", "COMMIT")])

    (first, second) = if replies[0].starts_with("LIST") { (0, 1) } else { (1, 0) }
    expect replies[first] == "LIST 1\n{givers[first]} mind none"
    expect replies[second] == "ERR stale birch mind v2:1 is no longer a gap"
    expect send("dale", "STATEMENT {givers[second]} mind") == "OK [v2]"
    expect offers("birch", "open") == "LIST 1\n1 {givers[first]} mind [v2] birch v2"
  })
}

test "a commit saves nothing if its last fill's gap has closed, and uses up no number" {
  with_mind(ash: "[v2],[v4]", birch: "v1,v3,v5", cedar: "[v2],[v4]", () => {
    expect review("ash", "all") == "OK go 0 stay 0 fill 2"
    (change, issue) =
      each(("HOLD birch mind v1,v3,v4:4,v5", "v4:4"), ("CORRECT birch mind v1,v3", "v4:1"))
    _ = ask_as_office(change)
    expect send("ash", "COMMIT") == "ERR stale birch mind {issue} is no longer a gap"
    expect send("ash", "STATEMENT ash mind") == "OK [v2],[v4]" and offers("ash", "open") == "LIST 0"

    expect review("ash", "v2") == "OK go 0 stay 0 fill 1"
    expect send("ash", "COMMIT") == "LIST 1\nash mind [v4]"
    expect offers("ash", "open") == first_offer
  })
}

// ## Fit

test "a piece goes to a partner that it fits, and its commit is stale once it doesn't" {
  with_mind(ash: "[v2]", cedar: "v1:1-v2:3,v3", dale: "[v2]", () => {
    expect send("birch", "HOLD birch mind [v1+v2:1],v3") == "OK [v1:1-v2:1],v3"
    expect review("ash", "all") == "OK go 0 stay 0 fill 1"
    expect send("ash", "PAGE fill 1") == "LIST 1\nash mind [v2] cedar v2:4"
    if each(true, false) {
      expect review("cedar", "v2:1") == "OK go 1 stay 0 fill 0"
      expect send("cedar", "COMMIT") == "LIST 1\ncedar mind v1,v2:2-3,v3"
    } else {
      expect send("cedar", "HOLD cedar mind v1,v2:1-2,[v2:3+v3]").starts_with("OK")
    }

    expect send("ash", "COMMIT") == "ERR stale ash mind [v2] no longer fits cedar"
    expect send("ash", "STATEMENT ash mind") == "OK [v2]" and offers("ash", "open") == "LIST 0"
    expect send("ash", "REVIEW") == "OK go 1 stay 0 fill 0"
  })
}

test "a piece fits a partner whose own pieces lie inside it" {
  with_mind(ash: "[v2]", birch: "v1,v2:1/2,[v2:3],v3", cedar: "[v2]", () => {
    clear("ash")
    expect offers("birch", "open") == "LIST 1\n1 ash mind [v2] birch v2:4"
  })
}

// ## Rebinding

test "a commit is stale if its fills have been bound together since the review" {
  with_mind(ash: "v2:1-2", birch: "v1,v2:2-v3:4", cedar: "v1:1-v2:1,v2:3-v3:4", () => {
    expect review("ash", "all") == "OK go 0 stay 0 fill 2"
    expect send("ash", "HOLD ash mind [v2:1-2]") == "OK [v2:1-2]"
    expect send("ash", "COMMIT") == "ERR stale ash mind v2:1 has been rebound"
    expect send("ash", "STATEMENT ash mind") == "OK [v2:1-2]" and offers("ash", "open") == "LIST 0"
    expect send("ash", "REVIEW") == "OK go 0 stay 0 fill 1"
    expect send("ash", "COMMIT") == "LIST 1\nash mind none"
    expect offers("ash", "open") == "LIST 1\n1 ash mind [v2:1-2] birch v2:1"
  })
}

test "a commit is stale if a fill is bound or combined in any other way than was reviewed" {
  forms = [
    "v2:1-3",
    "[v2:1],v2:2-3",
    "v2:1/2,v2:3",
    "[v2:1-2],v2:3",
    "[v2:1/2],v2:3",
    "[v2:1+v2:3],v2:2",
    "[v2:1/2+v2:3]",
    "[v2:1+v2:2/3]",
  ]
  (reviewed, now) = (each(forms), each(forms))
  with_mind(ash: reviewed, birch: "v1,v3", cedar: "[v2]", () => {
    expect review("ash", "all").starts_with("OK go 0 stay 0")
    expect send("consortium", "CORRECT ash mind {now}") == "OK {now}"
    reply = send("ash", "COMMIT")
    if now == reviewed {
      expect reply == "LIST 1\nash mind none"
    } else {
      expect reply.starts_with("ERR stale") and reply.ends_with("has been rebound")
      expect send("ash", "STATEMENT ash mind") == "OK {now}" and offers("ash", "open") == "LIST 0"
    }
  })
}

test "pieces that just go may be bound beside a fill, but not with it" {
  with_mind(ash: "[v2:1],v2:2-4", birch: "v1,v2:2-v3:4", cedar: "v2", () => {
    expect review("ash", "all") == "OK go 3 stay 0 fill 1"
    (held, reply) = each(
      ("[v2:1],[v2:2-4]", "LIST 1\nash mind none"),
      ("[v2]", "ERR stale ash mind [v2:1] has been rebound"),
    )
    expect send("ash", "HOLD ash mind {held}") == "OK {held}"
    expect send("ash", "COMMIT") == reply
  })
}
