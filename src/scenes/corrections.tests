// CORRECT and FORGET, and the records of what a library withdrew or lost.
import server/scenarios
import ./helpers { clear, restart, review, send, send_at_once, with_mind, with_offer }

with scenarios

// ## CORRECT

// Starts with ash having withdrawn v1, so that birch has the last copy.
fn with_withdrawal(scenario: fn()) {
  with_mind(ash: "[v1]-[v5]", birch: "[v1]-[v5]", () => {
    expect review("ash", "v1") == "OK go 1 stay 0 fill 0"
    expect send("ash", "COMMIT") == "LIST 1\nash mind [v2]-[v5]"
    scenario()
  })
}

test "losses add up, and HOLD names the earliest unless it has another refusal" {
  with_mind(ash: "[v1]-[v3]", () => {
    expect send("consortium", "CORRECT ash mind [v1]-[v2]") == "OK [v1]-[v2]"
    expect send("consortium", "CORRECT ash mind [v1],v2:1-2") == "OK [v1],v2:1-2"
    expect send("consortium", "FORGET ash mind") == "ERR missing ash has withdrawn nothing of mind"
    expect send("consortium", "FORGET ash mind all")
      == "ERR syntax usage: FORGET library journal [lost]"
    for caller in ["ash", "consortium"] {
      expect send(caller, "HOLD ash mind v3,v2,[v1]") == "ERR lost v2:3 was lost"
    }

    expect send("ash", "HOLD ash mind [v1],v2:1-2,v3:4") == "ERR lost v3:4 was lost"
    expect send("ash", "HOLD ash mind v1-3") == "ERR drops it splits [v1]"
    expect send("birch", "HOLD birch mind v1-3") == "OK v1-3"
  })
}

test "a lost volume is a gap, and the consortium records the piece that fills it" {
  with_mind(ash: "v1-3", birch: "v1-3", cedar: "[v2]", () => {
    expect send("consortium", "CORRECT ash mind v1,v3") == "OK v1,v3"
    expect review("cedar", "all") == "OK go 0 stay 0 fill 1"
    expect send("cedar", "PAGE fill 1") == "LIST 1\ncedar mind [v2] ash v2"
    expect send("cedar", "COMMIT") == "LIST 1\ncedar mind none"
    expect send("ash", "HOLD ash mind v1,[v2],v3") == "ERR lost v2:1 was lost"
    expect send("consortium", "CORRECT ash mind v1,[v2],v3 restoring v2") == "OK v1,[v2],v3"
  })
}

test "a correction that's written from an old statement undoes no withdrawal or loss" {
  with_withdrawal(() => {
    expect send("consortium", "CORRECT ash mind [v1]-[v4]") == "ERR withdrawn v1:1 was withdrawn"
    expect send("ash", "STATEMENT ash mind") == "OK [v2]-[v5]"
    expect review("birch", "v1") == "OK go 0 stay 1 fill 0"
    expect send("consortium", "CORRECT ash mind [v2]-[v4]") == "OK [v2]-[v4]"
    expect send("consortium", "CORRECT ash mind [v2]-[v5]") == "ERR lost v5:1 was lost"
  })
}

test "a correction that arrives during a commit doesn't undo it" {
  with_mind(ash: "[v1]-[v5]", birch: "[v1]-[v5]", () => {
    expect review("ash", "v1") == "OK go 1 stay 0 fill 0"
    replies = send_at_once([("ash", "COMMIT"), ("consortium", "CORRECT ash mind [v1]-[v4]")])

    held = send("birch", "STATEMENT ash mind")
    expect (replies == ["LIST 1\nash mind [v2]-[v4]", "OK [v1]-[v4]"] and held == "OK [v2]-[v4]")
      or (replies == ["LIST 1\nash mind [v2]-[v5]", "ERR withdrawn v1:1 was withdrawn"]
        and held == "OK [v2]-[v5]")
  })
}

test "a correction that restores a lost issue takes it off the record of losses" {
  with_mind(ash: "v1-3", birch: "v1-3", () => {
    expect send("consortium", "CORRECT ash mind v1,v3") == "OK v1,v3"
    expect send("consortium", "CORRECT ash mind v1-3 restoring v2") == "OK v1-3"
    expect send("ash", "HOLD ash mind v1-4") == "OK v1-4"
    expect send("consortium", "FORGET ash mind lost") == "ERR missing ash has lost nothing of mind"
  })
}

test "a correction brings back just the issues that it names after restoring" {
  with_withdrawal(() => {
    expect send("consortium", "CORRECT ash mind [v2]-[v4]") == "OK [v2]-[v4]"
    for (issues, reply) in [
      ("v5", "ERR withdrawn v1:1 was withdrawn"),
      ("none", "ERR withdrawn v1:1 was withdrawn"),
      ("v1,v5:1", "ERR lost v5:2 was lost"),
      ("v9", "ERR outside the pattern has no v9"),
      ("all", "ERR syntax entry 1 is malformed"),
      ("v1-5,v1", "ERR twice v1:1 is named twice"),
    ] {
      expect send("consortium", "CORRECT ash mind [v1]-[v5] restoring {issues}") == reply
    }

    expect send("ash", "CORRECT ash mind [v1]-[v5] restoring v1-5")
      == "ERR denied only the consortium can do that"
    expect send("consortium", "CORRECT ash mind [v1]-[v4] restoring v1-5") == "OK [v1]-[v4]"
    expect send("ash", "STATEMENT ash mind withdrawn") == "OK none"
    expect send("ash", "STATEMENT ash mind lost") == "OK v5"
    expect send("ash", "HOLD ash mind [v1]-[v5]") == "ERR lost v5:1 was lost"
  })
}

test "a correction's other refusals come first, and restoring adds nothing by itself" {
  with_withdrawal(() => {
    for words in ["v1 restoring", "v1 v1", "v1 keeping v1", "v1 restoring v1 v2"] {
      expect send("consortium", "CORRECT ash mind {words}")
        == "ERR syntax usage: CORRECT library journal statement [restoring issues]"
    }

    expect send("consortium", "CORRECT ash mind v1,v9") == "ERR outside the pattern has no v9"
    expect send("consortium", "CORRECT ash mind [v2]-[v5] restoring [v1]") == "OK [v2]-[v5]"
    expect send("ash", "HOLD ash mind [v1]-[v5]") == "ERR withdrawn v1:1 was withdrawn"

    restart(without: "ash")
    expect send("consortium", "CORRECT ash mind v1") == "ERR missing there's no library ash"
    expect send("consortium", "CORRECT ash mind none restoring v1") == "OK none"
  })
}

test "a correction checks its library, its journal, its statement and then what it's restoring" {
  with_mind(ash: "v1", () => {
    for (words, reply) in [
      ("ash mind v9 restoring v1,v1", "ERR outside the pattern has no v9"),
      ("ash mind v1,v1 restoring v9", "ERR twice v1:1 is named twice"),
      ("nobody nature v1", "ERR missing there's no library nobody"),
      ("nobody nature none", "ERR missing there's no journal nature"),
      ("nobody mind none", "OK none"),
    ] {
      expect send("consortium", "CORRECT {words}") == reply
    }
  })
}

// ## Reading the records

test "any member can read what a library withdrew or lost, until it's forgotten" {
  with_mind(ash: "v1-5", dale: "[v1],[v3]", () => {
    clear("dale")
    expect send("consortium", "CORRECT ash mind v1:1-v5:2") == "OK v1:1-v5:2"
    restart()
    for (words, reply) in [
      ("dale mind withdrawn", "OK v1,v3"),
      ("ash mind lost", "OK v5:3-4"),
      ("dale mind lost", "OK none"),
      ("cedar mind withdrawn", "OK none"),
      ("nobody mind lost", "OK none"),
      ("dale mind gone", "ERR syntax usage: STATEMENT library journal [withdrawn|lost]"),
      ("dale mind held", "ERR syntax usage: STATEMENT library journal [withdrawn|lost]"),
      ("dale nature lost", "ERR missing there's no journal nature"),
    ] {
      expect send("birch", "STATEMENT {words}") == reply
    }

    expect send("consortium", "FORGET dale mind") == "OK"
    expect send("birch", "STATEMENT dale mind withdrawn") == "OK none"
  })
}

test "the withdrawn record has pieces that are on offer, and outlasts the library's token" {
  with_offer(() => {
    restart(without: "ash")
    expect send("birch", "STATEMENT ash mind withdrawn") == "OK v2"
  })
}

// ## FORGET

test "FORGET takes no record's name but lost, needs a journal, and leaves the other record alone" {
  with_mind(ash: "[v1]-[v3]", birch: "v1", () => {
    expect review("ash", "v1") == "OK go 1 stay 0 fill 0"
    expect send("ash", "COMMIT") == "LIST 1\nash mind [v2]-[v3]"
    expect send("consortium", "CORRECT ash mind [v2]") == "OK [v2]"
    for (words, reply) in [
      ("ash mind withdrawn", "ERR syntax usage: FORGET library journal [lost]"),
      ("ash mind held", "ERR syntax usage: FORGET library journal [lost]"),
      ("ash nature", "ERR missing there's no journal nature"),
      ("ash nature lost", "ERR missing there's no journal nature"),
      ("ash mind", "OK"),
    ] {
      expect send("consortium", "FORGET {words}") == reply
    }

    expect send("ash", "STATEMENT ash mind lost") == "OK v3"
  })
}

test "the consortium can forget one library's withdrawals, so that a wrong pattern can be mended" {
  with_mind(ash: "[v1]-[v2]", birch: "[v1]-[v2]", cedar: "[v1]-[v2]", () => {
    for library in ["ash", "birch"] {
      expect review(library, "v2") == "OK go 1 stay 0 fill 0"
      expect send(library, "COMMIT") == "LIST 1\n{library} mind [v1]"
    }

    expect send("consortium", "CORRECT cedar mind [v1]") == "OK [v1]"
    expect send("consortium", "FORGET cedar mind lost") == "OK"
    expect send("ash", "FORGET ash mind") == "ERR denied only the consortium can do that"
    expect send("consortium", "FORGET ahs mind") == "ERR missing ahs has withdrawn nothing of mind"
    for library in ["ash", "birch"] {
      expect send("consortium", "PATTERN mind v1x4,v2x6")
        == "ERR held holdings depend on the pattern through v2"
      expect send("consortium", "FORGET {library} mind") == "OK"
      expect send(library, "STATEMENT {library} mind") == "OK [v1]"
    }

    expect send("consortium", "PATTERN mind v1x4,v2x6") == "OK 10"
  })
}

test "a loss fixes the pattern until it's forgotten, which leaves the withdrawals on record" {
  with_mind(ash: "v1-3", birch: "v1", () => {
    expect review("ash", "v1") == "OK go 4 stay 0 fill 0"
    expect send("ash", "COMMIT") == "LIST 1\nash mind v2-3"
    expect send("consortium", "CORRECT ash mind v2") == "OK v2"
    expect send("ash", "HOLD ash mind v1-3") == "ERR withdrawn v1:1 was withdrawn"
    expect send("consortium", "PATTERN mind v1-2x4,v3-5x6")
      == "ERR held holdings depend on the pattern through v3"
    expect send("ash", "FORGET ash mind lost") == "ERR denied only the consortium can do that"
    expect send("consortium", "FORGET ash mind lost") == "OK"
    expect send("consortium", "PATTERN mind v1-2x4,v3-5x6") == "OK 26"
    expect send("ash", "HOLD ash mind v1-3") == "ERR withdrawn v1:1 was withdrawn"
    expect send("ash", "HOLD ash mind v2-3") == "OK v2-3"
  })
}
