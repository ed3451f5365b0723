// A session, from PROPOSE to COMMIT. What a commit does with its fills is in fills.tests.
import server/scenarios { set_disk_fault }
import ./helpers {
  ask_as_office, clear, expect_all_or_nothing, Probe, review, send, send_at_once, with_mind,
  with_server,
}

with scenarios

// ## Proposing and reviewing

test "a library proposes only its own copies, and only once a number is agreed" {
  with_server(() => {
    expect send("ash", "PATTERN mind v1x4") == "OK 4"
    expect send("ash", "HOLD ash mind v1") == "OK v1"
    expect send("birch", "PROPOSE ash mind all") == "ERR denied birch can't act for ash"
    expect send("ash", "PROPOSE ash mind all")
      == "ERR unagreed no number of copies is agreed for mind"
  })
}

test "a review says what can go, and why the rest must stay" {
  (ash, birch, cedar) = ("[v1]-[v3],v4:1/2,v4:3-4", "v1-4", "v1:1-v2:2,v3:1-v4:3")
  with_mind(ash, birch, cedar, agreed: 2, volumes: 10, () => {
    expect send("ash", "PROPOSE ash mind v1-v3:2,v4-10") == "OK 14"
    expect send("ash", "PAGE go 1") == "ERR unreviewed send REVIEW first"
    expect send("ash", "REVIEW") == "OK go 3 stay 3 fill 0"
    expect send("ash", "PAGE go 1") == "LIST 3\nash mind [v1]\nash mind v4:1/2\nash mind v4:3"
    expect send("ash", "PAGE stay 1") == """
      LIST 3
      ash mind [v2] needed v2:3-4
      ash mind [v3] unproposed v3:3-4
      ash mind v4:4 needed v4:4
      """
    expect send("ash", "STATEMENT ash mind") == "OK [v1]-[v3],v4:1/2,v4:3-4"
  })
}

test "within a session, the earlier proposal gets the spare copy" {
  with_mind(ash: "[v1]", birch: "[v1]", cedar: "[v1]", agreed: 2, () => {
    for library in ["cedar", "ash"] {
      expect send("consortium", "PROPOSE {library} mind all") == "OK 4"
    }

    expect send("consortium", "REVIEW") == "OK go 1 stay 1 fill 0"
    expect send("consortium", "PAGE stay 1") == "LIST 1\nash mind [v1] needed v1"

    expect send("consortium", "PROPOSE cedar mind none") == "OK 0"
    expect send("consortium", "PAGE go 1") == "ERR unreviewed send REVIEW first"
    expect send("consortium", "REVIEW") == "OK go 1 stay 0 fill 0"
    expect send("consortium", "ABORT") == "OK"
    expect send("consortium", "REVIEW") == "OK go 0 stay 0 fill 0"
  })
}

test "a proposal that's sent again goes to the back" {
  with_mind(ash: "[v1]", birch: "[v1]", () => {
    for library in ["ash", "birch", "ash"] {
      expect send("consortium", "PROPOSE {library} mind all") == "OK 4"
    }

    expect send("consortium", "REVIEW") == "OK go 1 stay 1 fill 0"
    expect send("consortium", "PAGE go 1") == "LIST 1\nbirch mind [v1]"
    expect send("consortium", "COMMIT") == "LIST 2\nbirch mind none\nash mind [v1]"
    expect send("consortium", "JOURNAL mind") == "OK v1-5x4 1 ash"
  })
}

// ## Committing

test "a commit returns each library's rewritten statement, and ends the session" {
  with_mind(ash: "[v1]-[v5]", birch: "v2-3,v4:1/2", cedar: "v3:2", () => {
    expect send("consortium", "PROPOSE ash mind all") == "OK 20"
    expect send("consortium", "PROPOSE birch mind v3-4") == "OK 6"
    expect send("consortium", "COMMIT") == "ERR unreviewed send REVIEW first"
    expect send("consortium", "REVIEW") == "OK go 4 stay 6 fill 0"
    expect send("consortium", "COMMIT")
      == "LIST 2\nash mind [v1],[v4]-[v5]\nbirch mind v2:1-v3:1,v3:3-4"
    expect send("consortium", "COMMIT") == "ERR unreviewed send REVIEW first"
  })
}

test "a commit is refused whole if anything that it relied on has changed" {
  with_mind(ash: "v1-2", birch: "v1-2", () => {
    expect send("ash", "PATTERN isis v1x1") == "OK 1" and send("consortium", "KEEP isis 1") == "OK"
    for library in ["ash", "birch"] { expect send(library, "HOLD {library} isis v1") == "OK v1" }
    expect send("ash", "PROPOSE ash isis all") == "OK 1"
    expect review("ash", "v1") == "OK go 5 stay 0 fill 0"

    (change, why) = each(
      ("KEEP mind 2", "v1:1 is now needed"),
      ("CORRECT birch mind v1:1-3", "v1:4 is now needed"),
      ("CORRECT ash mind v1:2-4", "v1:1 is no longer held"),
      ("CORRECT ash mind none", "has been corrected"),
      ("HOLD ash mind [v1-2]", "v2:1 is now bound with what would go"),
    )
    _ = ask_as_office(change)
    expect send("ash", "COMMIT") == "ERR stale ash mind {why}"
    expect send("ash", "STATEMENT ash isis") == "OK v1"
  })
}

test "a commit doesn't blame a correction when another session has withdrawn all that was held" {
  with_mind(ash: "[v1]", birch: "[v1]", () => {
    expect send("consortium", "PROPOSE ash mind all") == "OK 4"
    expect send("consortium", "REVIEW") == "OK go 1 stay 0 fill 0"
    clear("ash")
    expect send("consortium", "COMMIT") == "ERR stale ash mind v1:1 is no longer held"
  })
}

test "what the review said must stay does, even if it could now be spared" {
  with_mind(ash: "[v1]-[v2]", birch: "v1", () => {
    expect review("ash", "all") == "OK go 1 stay 1 fill 0"
    expect send("cedar", "HOLD cedar mind v2") == "OK v2"
    expect send("ash", "COMMIT") == "LIST 1\nash mind [v2]"
  })
}

test "pieces that just go may be bound after the review" {
  with_mind(ash: "v2", birch: "v2", () => {
    expect review("ash", "all") == "OK go 4 stay 0 fill 0"
    expect send("ash", "HOLD ash mind [v2]") == "OK [v2]"
    expect send("ash", "COMMIT") == "LIST 1\nash mind none"
  })
}

// ## Races and faults

test "when three libraries commit at once, each counting on the others, only one withdraws" {
  with_mind(ash: "[v1]", birch: "[v1]", cedar: "[v1]", agreed: 2, () => {
    libraries = ["ash", "birch", "cedar"]
    for library in libraries { expect review(library, "all") == "OK go 1 stay 0 fill 0" }
    replies = send_at_once([("ash", "COMMIT"), ("birch", "COMMIT"), ("cedar", "COMMIT")])

    expect replies.count(reply => reply.starts_with("LIST")) == 1
    for position, library in libraries {
      held = send(library, "STATEMENT {library} mind")
      expect (replies[position], held) == ("LIST 1\n{library} mind none", "OK none")
        or (replies[position], held) == ("ERR stale {library} mind v1:1 is now needed", "OK [v1]")
    }
  })
}

test "libraries that commit at once both withdraw, if they don't count on each other" {
  with_mind(ash: "[v1]-[v2]", birch: "[v1]-[v2]", () => {
    expect review("ash", "v1") == "OK go 1 stay 0 fill 0"
      and review("birch", "v2") == "OK go 1 stay 0 fill 0"
    replies = send_at_once([("ash", "COMMIT"), ("birch", "COMMIT")])
    expect replies == ["LIST 1\nash mind [v2]", "LIST 1\nbirch mind [v1]"]
  })
}

test "a commit that can't be saved can be sent again" {
  with_mind(ash: "[v1]", birch: "[v1]", () => {
    expect review("ash", "all") == "OK go 1 stay 0 fill 0"
    set_disk_fault(:full)
    expect send("ash", "COMMIT") == "ERR unsaved nothing was changed"
    expect send("birch", "STATEMENT ash mind") == "OK [v1]"
    set_disk_fault(:ok)
    expect send("ash", "COMMIT") == "LIST 1\nash mind none"
  })
}

test "whatever fails, a commit happens whole or not at all, and a confirmed one is kept" {
  with_mind(ash: "[v1]-[v2]", birch: "[v1]-[v2]", cedar: "[v1]-[v2]", agreed: 2, () => {
    expect send("consortium", "PROPOSE ash mind v1") == "OK 4"
    expect send("consortium", "PROPOSE birch mind v2") == "OK 4"
    expect send("consortium", "REVIEW") == "OK go 2 stay 0 fill 0"
    expect_all_or_nothing("consortium", "COMMIT", [
      Probe { request: "STATEMENT ash mind", before: "OK [v1]-[v2]", after: "OK [v2]" },
      Probe { request: "STATEMENT birch mind", before: "OK [v1]-[v2]", after: "OK [v1]" },
    ])
  })
}
