// PATTERN and KEEP: who may send them, and what fixes a pattern.
import server/scenarios { power_loss }
import ./helpers {
  erase_holding, first_offer, offers, restart, review, send, send_at_once, with_mind, with_offer,
  with_server,
}

with scenarios

test "a journal's pattern and agreed copies survive a power failure" {
  with_server(() => {
    expect send("ash", "JOURNAL mind") == "ERR missing there's no journal mind"
    expect send("ash", "PATTERN mind v1-2x4") == "OK 8"
    expect send("ash", "JOURNAL mind") == "OK v1-2x4 none"
    expect send("consortium", "KEEP mind 2") == "OK"
    expect send("ash", "PATTERN mind v1-2x4,v3x4") == "OK 12"
    power_loss()
    restart()
    expect send("birch", "JOURNAL mind") == "OK v1-3x4 2"
  })
}

test "only the consortium sets the number of copies" {
  with_server(() => {
    expect send("ash", "PATTERN mind v1x4") == "OK 4"
    expect send("ash", "KEEP mind 1") == "ERR denied only the consortium can do that"
    expect send("ash", "JOURNAL mind") == "OK v1x4 none"
  })
}

// ## Who may change a pattern

const pattern_denied = "ERR denied a library can only add volumes after the last"

test "a library can't change the volume that another is about to load" {
  with_mind(() => {
    expect send("ash", "PATTERN mind v1-5x6") == pattern_denied
    expect send("birch", "HOLD birch mind [v1]") == "OK [v1]"
    expect send("birch", "EXPAND birch mind 1") == "LIST 1\n[v1] v1:1 v1:2 v1:3 v1:4"
  })
}

test "a library may add a journal, repeat a pattern or add volumes after the last, and no more" {
  with_mind(() => {
    for pattern in ["v1-5x6", "v1-4x4", "v1-4x4,v5x5", "v1-4x4,v6x4"] {
      expect send("ash", "PATTERN mind {pattern}") == pattern_denied
    }

    expect send("ash", "PATTERN mind v1-2x4,v3-5x4") == "OK 20"
    expect send("ash", "PATTERN mind v1-5x4,v7x6") == "OK 26"
    expect send("ash", "PATTERN nous v1x2") == "OK 2"
    expect send("ash", "PATTERN mind v1-6x4,v7x6") == pattern_denied
    expect send("consortium", "PATTERN mind v1-6x4,v7x6") == "OK 30"
  })
}

test "when two libraries add the same volume at once, one can't replace the other's" {
  with_mind(() => {
    replies = send_at_once([("ash", "PATTERN mind v1-6x4"), ("birch", "PATTERN mind v1-5x4,v6x6")])

    journal = send("cedar", "JOURNAL mind")
    expect (replies == ["OK 24", pattern_denied] and journal == "OK v1-6x4 1")
      or (replies == [pattern_denied, "OK 26"] and journal == "OK v1-5x4,v6x6 1")
  })
}

// ## What fixes a pattern

test "a pattern can change only after the last volume that's held" {
  with_mind(ash: "v1", birch: "v3:1", agreed: 2, volumes: 10, () => {
    for pattern in ["v1-2x4", "v1-2x4,v3-10x6", "v2-11x4", "v1x4,v2x3,v3-10x4"] {
      expect send("cedar", "PATTERN mind {pattern}") == pattern_denied
      expect send("consortium", "PATTERN mind {pattern}")
        == "ERR held holdings depend on the pattern through v3"
    }

    expect send("consortium", "PATTERN mind v1-3x4,v4-20x2") == "OK 46"
    expect send("cedar", "STATEMENT birch mind") == "OK v3:1"
  })
}

test "a pending offer fixes the pattern through its piece, even after FORGET" {
  with_offer(() => {
    if each(false, true) { expect send("birch", "ACCEPT 1") == "OK" }
    for library in ["birch", "cedar"] { erase_holding(library) }
    expect send("consortium", "FORGET ash mind") == "OK"
    expect send("consortium", "PATTERN mind v1x4,v2-5x6")
      == "ERR held holdings depend on the pattern through v2"
    expect send("consortium", "PATTERN mind v1-2x4,v3-5x6") == "OK 26"
    for pattern in ["v1-5x4", "v1x20"] {
      expect send("consortium", "PATTERN mind-2 {pattern}") == "OK 20"
    }

    expect send("consortium", "DECLINE 1") == "OK"
    expect send("consortium", "PATTERN mind v7x2") == "OK 2"
    expect offers("ash", "declined") == first_offer
  })
}

// ## A pattern that changes during a session

test "a pattern can grow between a proposal, its review and its commit" {
  with_mind(ash: "[v1]", birch: "v1", () => {
    expect send("ash", "PROPOSE ash mind v1") == "OK 4"
    expect send("consortium", "PATTERN mind v1x4,v2x6") == "OK 10"
    expect send("ash", "REVIEW") == "OK go 1 stay 0 fill 0"
    expect send("consortium", "PATTERN mind v1-20x4") == "OK 80"
    expect send("birch", "PATTERN mind v1-21x4") == "OK 84"
    expect send("ash", "COMMIT") == "LIST 1\nash mind none"
  })
}

test "a proposal doesn't grow to cover issues that a new pattern adds to its volumes" {
  with_mind(ash: "v1", () => {
    expect send("ash", "PROPOSE ash mind v1") == "OK 4"
    erase_holding("ash")
    expect send("consortium", "PATTERN mind v1x6") == "OK 6"
    for library in ["ash", "birch"] { expect send(library, "HOLD {library} mind v1") == "OK v1" }

    expect send("ash", "REVIEW") == "ERR stale ash mind has been corrected"
    expect review("ash", "v1") == "OK go 6 stay 0 fill 0"
  })
}

test "a review that's refused as stale drops the earlier one" {
  with_mind(ash: "[v2]", birch: "[v2]", () => {
    expect review("ash", "all") == "OK go 1 stay 0 fill 0"
    expect send("consortium", "CORRECT ash mind v1") == "OK v1"
    expect send("consortium", "FORGET ash mind lost") == "OK"
    erase_holding("birch")
    expect send("consortium", "PATTERN mind v1x4,v2-5x3") == "OK 16"
    expect send("ash", "REVIEW") == "ERR stale ash mind has been corrected"
    for request in ["PAGE go 1", "COMMIT"] {
      expect send("ash", request) == "ERR unreviewed send REVIEW first"
    }
  })
}

test "a review passes over the proposal of a library whose whole record has been erased" {
  with_mind(ash: "[v2]", () => {
    expect send("ash", "PROPOSE ash mind all") == "OK 4"
    erase_holding("ash")
    expect send("consortium", "PATTERN mind v1-5x3") == "OK 15"
    expect send("ash", "REVIEW") == "OK go 0 stay 0 fill 0"
    expect send("ash", "HOLD ash mind [v2]") == "OK [v2]"
    expect send("ash", "COMMIT") == "LIST 1\nash mind [v2]"
  })
}

test "a commit is refused if its issues have been renumbered" {
  with_mind(ash: "v1", birch: "v1", () => {
    expect review("ash", "v1") == "OK go 4 stay 0 fill 0"
    for library in ["ash", "birch"] { erase_holding(library) }
    expect send("consortium", "PATTERN mind v1-2x2") == "OK 4"
    for library in ["ash", "birch"] {
      expect send(library, "HOLD {library} mind v1-2") == "OK v1-2"
    }

    expect send("ash", "COMMIT") == "ERR stale ash mind has been corrected"
  })
}
