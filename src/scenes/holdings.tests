// HOLD and EXPAND.
import server/scenarios
import ./helpers { restart, review, send, send_at_once, with_mind }

with scenarios

test "a library's statement may add and bind issues, but can't drop or split any" {
  with_mind(ash: "[v1],v2:1/2,v2:3", agreed: 2, volumes: 10, () => {
    expect send("ash", "HOLD ash mind [v1],v2:1/2") == "ERR drops it leaves out v2:3"
    expect send("ash", "HOLD ash mind none") == "ERR drops it leaves out v1:1"
    expect send("ash", "HOLD ash mind v1,v2:1/2,v2:3") == "ERR drops it splits [v1]"
    expect send("ash", "HOLD ash mind [v1],v2") == "ERR drops it splits v2:1/2"
    expect send("ash", "HOLD ash mind v4,v3,[v2:1/2+v2:3-4],[v1]") == "OK [v1],[v2:1/2+v2:3-4],v3-4"
    expect send("birch", "STATEMENT ash mind") == "OK [v1],[v2:1/2+v2:3-4],v3-4"
    expect send("birch", "JOURNAL mind") == "OK v1-10x4 2 ash"
  })
}

test "a library loads only its own statement, and only the consortium corrects one" {
  with_mind(ash: "v1-2", birch: "v1", agreed: 2, volumes: 10, () => {
    expect send("birch", "HOLD ash mind v1-3") == "ERR denied birch can't act for ash"
    expect send("ash", "CORRECT ash mind v1") == "ERR denied only the consortium can do that"
    expect send("consortium", "HOLD ash mind v1-3") == "OK v1-3"
    expect send("consortium", "CORRECT ash mind v2") == "OK v2"
    expect send("consortium", "CORRECT birch mind none") == "OK none"
    expect send("ash", "JOURNAL mind") == "OK v1-10x4 2 ash"
  })
}

test "only a member library can hold a copy" {
  with_mind(ash: "v1", agreed: 2, () => {
    name = each("ahs", "consortium")
    command = each("HOLD", "CORRECT")
    expect send("consortium", "{command} {name} mind v1") == "ERR missing there's no library {name}"
  })
}

test "a combined issue needs an issue number at both ends, wherever a statement is read" {
  with_mind(() => {
    requests = [
      "HOLD ash mind",
      "CORRECT ash mind",
      "CORRECT ash mind v1 restoring",
      "PROPOSE ash mind",
    ]
    for request in requests {
      for text in ["v1/3", "v1/v3", "v1:3/v2", "v1/v2:1", "[v1/2+v4]"] {
        expect send("consortium", "{request} {text}") == "ERR syntax entry 1 is malformed"
      }
    }

    expect send("ash", "HOLD ash mind v1:3,v2:1/2,v3:4/v4:1") == "OK v1:3,v2:1/2,v3:4/v4:1"
  })
}

test "a run is expanded into its pieces and their issues" {
  with_mind(ash: "[v1:1+v1:3-4],v2:1/2,v2:4-v3:1", agreed: 2, () => {
    expect send("birch", "EXPAND ash mind 1") == """
      LIST 4
      [v1:1+v1:3-4] v1:1 v1:3 v1:4
      v2:1/2 v2:1 v2:2
      v2:4 v2:4
      v3:1 v3:1
      """
    expect send("birch", "EXPAND ash mind 2") == "LIST 0"
    expect send("birch", "EXPAND ash mind 0") == "ERR syntax pages are numbered from 1"
  })
}

// ## Old statements

test "an old statement can't bring back a withdrawn copy, but a correction can" {
  with_mind(ash: "[v1]-[v2]", birch: "v1", () => {
    expect review("ash", "v1") == "OK go 1 stay 0 fill 0"
    expect send("ash", "COMMIT") == "LIST 1\nash mind [v2]"
    expect send("ash", "HOLD ash mind [v1]-[v3]") == "ERR withdrawn v1:1 was withdrawn"
    expect send("consortium", "CORRECT ash mind v1:1,[v2] restoring v1") == "OK v1:1,[v2]"
    expect send("ash", "HOLD ash mind v1:1,[v2]-[v3]") == "OK v1:1,[v2]-[v3]"
    expect send("ash", "HOLD ash mind v1,[v2]-[v3]") == "ERR withdrawn v1:2 was withdrawn"
  })
}

test "an old statement can't bring back a withdrawn copy once the rest has been lost" {
  with_mind(ash: "[v1]-[v2]", birch: "[v1]", () => {
    expect review("ash", "v1") == "OK go 1 stay 0 fill 0"
    expect send("ash", "COMMIT") == "LIST 1\nash mind [v2]"
    expect send("consortium", "CORRECT ash mind none") == "OK none"

    expect send("ash", "HOLD ash mind [v1]-[v2]") == "ERR withdrawn v1:1 was withdrawn"
    expect review("birch", "all") == "OK go 0 stay 1 fill 0"  // Birch has the last copy.
  })
}

test "an old statement can't bring back a lost volume, even after a restart" {
  with_mind(ash: "v1-3", birch: "v1-3", () => {
    expect send("consortium", "CORRECT ash mind v1,v3") == "OK v1,v3"
    restart()
    expect send("ash", "HOLD ash mind v1-3") == "ERR lost v2:1 was lost"
    expect review("birch", "v2") == "OK go 0 stay 4 fill 0"
  })
}

test "an old statement that's loaded during a commit doesn't undo it" {
  with_mind(ash: "[v1]-[v2]", birch: "v1", () => {
    expect review("ash", "v1") == "OK go 1 stay 0 fill 0"
    replies = send_at_once([("ash", "COMMIT"), ("consortium", "HOLD ash mind [v1]-[v3]")])

    held = send("birch", "STATEMENT ash mind")
    expect (replies == ["LIST 1\nash mind [v2]-[v3]", "OK [v1]-[v3]"] and held == "OK [v2]-[v3]")
      or (replies == ["LIST 1\nash mind [v2]", "ERR withdrawn v1:1 was withdrawn"]
        and held == "OK [v2]")
  })
}

test "an old statement that's loaded during a correction doesn't undo it" {
  with_mind(ash: "v1-3", birch: "v1-3", () => {
    _ = send_at_once([("consortium", "CORRECT ash mind v1,v3"), ("ash", "HOLD ash mind v1-3")])
    expect send("birch", "STATEMENT ash mind") == "OK v1,v3"
  })
}
