// ACCEPT, RECEIVE and DECLINE. REOPEN is in reopening.tests.
import server/scenarios
import ./helpers {
  ask_as_office, clear, expect_all_or_nothing, first_offer, offers, Probe, restart, restore_to_ash,
  review, send, send_at_once, still_held, with_mind, with_offer,
}

with scenarios

// ## Any answer

test "the partner accepts an offer, and either side can decline it, before or after that" {
  with_offer(() => {
    if each(false, true) {
      expect send(each("birch", "consortium"), "ACCEPT 1") == "OK"
      expect offers("ash", "accepted") == first_offer and offers("birch", "open") == "LIST 0"
      expect send("birch", "ACCEPT 1") == "ERR state the offer is accepted"
    }

    expect send(each("ash", "birch", "consortium"), "DECLINE 1") == "OK"
    expect offers("birch", "declined") == first_offer and offers("ash", "accepted") == "LIST 0"
    for command in ["ACCEPT", "RECEIVE", "DECLINE"] {
      expect send("birch", "{command} 1") == "ERR state the offer is declined"
    }
  })
}

test "an answer is refused for its syntax, a missing offer, its sender or the state, in that order" {
  with_offer(() => {
    command = each("ACCEPT", "RECEIVE", "DECLINE")
    expect send("cedar", command) == "ERR syntax usage: {command} number"
    for number in ["0", "-1", "one", "99999999999999999999"] {
      expect send("cedar", "{command} {number}") == "ERR syntax offers are numbered from 1"
    }

    expect send("cedar", "{command} 2") == "ERR missing there's no offer 2"
    expect send("ash", "ACCEPT 1") == "ERR denied ash can't act for birch"
    expect send("cedar", "{command} 1") == "ERR denied cedar can't act for birch"
    expect send("birch", "DECLINE 1") == "OK"
    expect send("cedar", "{command} 1") == "ERR denied cedar can't act for birch"

    restart(without: "birch")
    expect send("consortium", "{command} 1") == "ERR state the offer is declined"
  })
}

test "an offer to a library that has left can be declined, but not accepted" {
  with_offer(() => {
    restart(without: "birch")
    expect send("consortium", "ACCEPT 1") == "ERR missing there's no library birch"
    expect offers("birch", "open") == first_offer
    expect send("ash", "DECLINE 1") == "OK"
  })
}

test "an offer isn't accepted or received while its giver has any issue of the piece" {
  with_offer(() => {
    restore_to_ash("[v2]")
    expect send("birch", "ACCEPT 1") == still_held("v2:1")
    expect send("consortium", "CORRECT ash mind none") == "OK none"
    expect send("birch", "ACCEPT 1") == "OK"
    restore_to_ash("v2:4")
    expect send("birch", "RECEIVE 1") == still_held("v2:4")
    expect offers("birch", "accepted") == first_offer
    expect send("birch", "STATEMENT birch mind") == "OK v1,v3"
    expect send("consortium", "CORRECT ash mind none") == "OK none"
    expect send("birch", "RECEIVE 1") == "OK v1,[v2],v3"

    restore_to_ash("[v2]")  // This is README.md's way to keep a second copy on record.
  })
}

test "of several answers that arrive at once, just one settles the offer" {
  with_offer(() => {
    expect send("birch", "ACCEPT 1") == "OK"
    replies =
      send_at_once([("birch", "RECEIVE 1"), ("consortium", "RECEIVE 1"), ("ash", "DECLINE 1")])

    (status, reply, held) = if replies[2] == "OK" {
      ("declined", "OK", "OK v1,v3")
    } else {
      ("received", "OK v1,[v2],v3", "OK v1,[v2],v3")
    }

    expect replies.filter(each => each != "ERR state the offer is {status}") == [reply]
    expect send("cedar", "STATEMENT birch mind") == held and offers("birch", status) == first_offer
  })
}

// ## ACCEPT

test "a piece that no longer fits isn't accepted, and its offer stays open" {
  with_mind(ash: "[v2]", birch: "v1:1-v2:1,v3", cedar: "[v2]", () => {
    clear("ash")
    if each(true, false) {
      expect review("birch", "v2:1") == "OK go 1 stay 0 fill 0"
      expect send("birch", "COMMIT") == "LIST 1\nbirch mind v1,v3"
      expect send("birch", "ACCEPT 1") == "ERR withdrawn v2:1 was withdrawn"
    } else {
      expect send("birch", "HOLD birch mind [v1+v2:1],v3") == "OK [v1:1-v2:1],v3"
      expect send("birch", "ACCEPT 1") == "ERR drops it splits [v1:1-v2:1]"
    }

    expect offers("birch", "open") == "LIST 1\n1 ash mind [v2] birch v2:2-4"

    // The other refusals come first.
    expect send("ash", "ACCEPT 1") == "ERR denied ash can't act for birch"
    restart(without: "birch")
    expect send("consortium", "ACCEPT 1") == "ERR missing there's no library birch"
    restart()
    expect send("ash", "DECLINE 1") == "OK"
    expect send("birch", "ACCEPT 1") == "ERR state the offer is declined"
    expect send("ash", "REOPEN 1") == "OK"  // This doesn't check fit.
  })
}

test "a partner can accept bindings that overlap, until it has received one" {
  with_mind(ash: "[v2:1-2]", birch: "v1,v2:2,v2:4-v3:4", cedar: "[v2:2-3]", dale: "v2", () => {
    for giver in ["ash", "cedar"] { clear(giver) }
    expect send("birch", "ACCEPT 1") == "OK"
    if each(true, false) {
      expect send("birch", "ACCEPT 2") == "OK"
    } else {
      expect send("birch", "RECEIVE 1") == "OK v1,[v2:1-2],v2:4-v3:4"
      expect send("birch", "ACCEPT 2") == "ERR drops it splits [v2:1-2]"
    }
  })
}

// ## RECEIVE

test "an offer is accepted and then received, once, and by its partner" {
  with_offer(() => {
    restart()
    expect offers("ash", "open") == first_offer and offers("birch", "open") == first_offer
    expect offers("cedar", "open") == "LIST 0"
    expect send("ash", "ACCEPT 1") == "ERR denied ash can't act for birch"
    expect send("cedar", "DECLINE 1") == "ERR denied cedar can't act for birch"
    expect send("birch", "ACCEPT 2") == "ERR missing there's no offer 2"
    expect send("birch", "RECEIVE 1") == "ERR state the offer is open"
    expect send("birch", "ACCEPT 1") == "OK"
    expect send("ash", "RECEIVE 1") == "ERR denied ash can't act for birch"
    expect send(each("birch", "consortium"), "RECEIVE 1") == "OK v1,[v2],v3"
    for command in ["ACCEPT", "RECEIVE", "DECLINE"] {
      expect send("birch", "{command} 1") == "ERR state the offer is received"
    }

    expect offers("ash", "received") == first_offer
  })
}

test "an offer is no copy until it's received" {
  with_offer(() => {
    expect send("birch", "ACCEPT 1") == "OK"
    expect send("birch", "STATEMENT birch mind") == "OK v1,v3"
    expect review("cedar", "all") == "OK go 0 stay 1 fill 0"
    expect send("birch", "RECEIVE 1") == "OK v1,[v2],v3"
    expect send("cedar", "REVIEW") == "OK go 1 stay 0 fill 0"
  })
}

test "a received piece replaces those inside it, and makes good a loss that HOLD can't" {
  with_mind(ash: "[v2]", birch: "v1-3", cedar: "[v2]", () => {
    _ = ask_as_office("CORRECT birch mind v1,[v2:1-2],v2:4,v3")
    clear("ash")
    expect offers("ash", "open") == "LIST 1\n1 ash mind [v2] birch v2:3"
    expect send("birch", "ACCEPT 1") == "OK"
    expect send("birch", "HOLD birch mind v1,[v2],v3") == "ERR lost v2:3 was lost"
    expect send("birch", "RECEIVE 1") == "OK v1,[v2],v3"
    expect send("consortium", "FORGET birch mind lost")
      == "ERR missing birch has lost nothing of mind"
    expect send("ash", "HOLD ash mind [v2]") == "ERR withdrawn v2:1 was withdrawn"
  })
}

test "a loose or combined issue arrives as it was, and other losses stay on record" {
  with_mind(ash: "v2:1/2,v2:3", birch: "v1-3", cedar: "[v2]", () => {
    _ = ask_as_office("CORRECT birch mind v1,v2:1,v3")
    clear("ash")
    for number in 1..=2 { expect send("birch", "ACCEPT {number}") == "OK" }
    expect send("birch", "RECEIVE 1") == "OK v1,v2:1/2,v3"
    expect send("birch", "RECEIVE 2") == "OK v1,v2:1/2,v2:3,v3"
    expect send("birch", "HOLD birch mind v1,v2:1/2,v2:3-v3") == "ERR lost v2:4 was lost"
  })
}

test "a piece that no longer fits isn't received, and its offer stays accepted" {
  with_mind(ash: "[v2]", birch: "v1:1-v2:2,v3", cedar: "[v2]", () => {
    clear("ash")
    expect send("birch", "ACCEPT 1") == "OK"
    expect review("birch", "v2:2") == "OK go 1 stay 0 fill 0"
    expect send("birch", "COMMIT") == "LIST 1\nbirch mind v1:1-v2:1,v3"
    expect send("birch", "HOLD birch mind v1,[v2:1+v3]") == "OK v1,[v2:1+v3]"
    expect send("birch", "RECEIVE 1") == "ERR drops it splits [v2:1+v3]"  // This comes first.
    expect send("birch", "STATEMENT birch mind") == "OK v1,[v2:1+v3]"
    expect offers("birch", "accepted") == "LIST 1\n1 ash mind [v2] birch v2:3-4"
  })
}

test "RECEIVE checks fit before the giver's statement, and when it's refused makes good no loss" {
  with_offer(() => {
    expect send("birch", "ACCEPT 1") == "OK"
    expect send("birch", "HOLD birch mind v1,[v2:1+v3]") == "OK v1,[v2:1+v3]"
    restore_to_ash("[v2]")
    expect send("birch", "RECEIVE 1") == "ERR drops it splits [v2:1+v3]"
    expect send("consortium", "CORRECT birch mind v1,v3") == "OK v1,v3"
    expect send("birch", "RECEIVE 1") == still_held("v2:1")
    expect send("birch", "STATEMENT birch mind lost") == "OK v2:1"
  })
}

test "a piece can be received once its giver has left, but not while its partner is away" {
  held = "[v2:1/2+v2:3-4],[v4]"
  with_mind(ash: held, birch: "v1,v3,v5", cedar: held, () => {
    clear("ash")
    expect send("birch", "ACCEPT 1") == "OK"
    restart(without: "birch")
    for request in ["RECEIVE 1", "ACCEPT 2"] {
      expect send("consortium", request) == "ERR missing there's no library birch"
    }

    expect send("consortium", "DECLINE 2") == "OK"
    restart(without: "ash")
    expect send("birch", "RECEIVE 1") == "OK v1,[v2:1/2+v2:3-4],v3,v5"
  })
}

test "whatever fails, a piece is on its partner's shelf just when its offer is received" {
  with_offer(() => {
    expect send("birch", "ACCEPT 1") == "OK"
    expect_all_or_nothing("birch", "RECEIVE 1", [
      Probe { request: "STATEMENT birch mind", before: "OK v1,v3", after: "OK v1,[v2],v3" },
      Probe { request: "OFFERS birch accepted 1", before: first_offer, after: "LIST 0" },
      Probe { request: "OFFERS birch received 1", before: "LIST 0", after: first_offer },
    ])
  })
}

// ## DECLINE

test "the giver can decline a piece that would split a binding, or that the partner withdrew from" {
  with_mind(ash: "[v2]", birch: "v1:1-v2:1,v3", cedar: "[v2]", () => {
    clear("ash")
    expect send("birch", "ACCEPT 1") == "OK"
    if each(true, false) {
      expect send("birch", "HOLD birch mind [v1+v2:1],v3") == "OK [v1:1-v2:1],v3"
      expect send("birch", "RECEIVE 1") == "ERR drops it splits [v1:1-v2:1]"
    } else {
      expect review("birch", "v2:1") == "OK go 1 stay 0 fill 0"
      expect send("birch", "COMMIT") == "LIST 1\nbirch mind v1,v3"
      expect send("birch", "RECEIVE 1") == "ERR withdrawn v2:1 was withdrawn"
    }

    expect offers("birch", "accepted") == "LIST 1\n1 ash mind [v2] birch v2:2-4"
    expect send("ash", "DECLINE 1") == "OK"
  })
}

test "neither library can decline a piece while any of its issues is short of copies" {
  with_offer(() => {
    expect send("consortium", "CORRECT cedar mind v2:1-2") == "OK v2:1-2"
    for library in ["birch", "ash"] {
      expect send(library, "DECLINE 1") == "ERR needed v2:3 has fewer copies than agreed"
    }

    expect send("dale", "DECLINE 1") == "ERR denied dale can't act for birch"
    expect send("birch", "ACCEPT 1") == "OK"
    expect send("birch", "DECLINE 1") == "ERR needed v2:3 has fewer copies than agreed"
    expect offers("birch", "accepted") == first_offer
    expect send("dale", "HOLD dale mind v2:3-4") == "OK v2:3-4"
    expect send("birch", "DECLINE 1") == "OK"
  })
}

test "a decline goes by today's agreed number and members, and the consortium's isn't checked" {
  with_offer(() => {
    expect send("consortium", "KEEP mind 2") == "OK"
    expect send("birch", "DECLINE 1") == "ERR needed v2:1 has fewer copies than agreed"
    expect send("consortium", "KEEP mind 1") == "OK"
    restart(without: "cedar")
    expect send("birch", "DECLINE 1") == "ERR needed v2:1 has fewer copies than agreed"
    expect send("consortium", "DECLINE 1") == "OK"
    expect send("birch", "DECLINE 1") == "ERR state the offer is declined"
  })
}

test "a decline counts the piece as a copy once it's back in its giver's statement" {
  with_offer(() => {
    expect send("consortium", "CORRECT cedar mind none") == "OK none"
    expect send("birch", "DECLINE 1") == "ERR needed v2:1 has fewer copies than agreed"
    restore_to_ash("[v2]")
    expect send("birch", "DECLINE 1") == "OK"
    expect review("ash", "all") == "OK go 0 stay 1 fill 0"
  })
}
