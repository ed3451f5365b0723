// Libraries that have left TOKENS. Each answer to an offer has its own case with that answer.
import server/scenarios
import ./helpers { erase_holding, restart, review, send, with_mind }

with scenarios

test "a library's copies count only while it has a token" {
  with_mind(ash: "[v1]", birch: "[v1]", () => {
    restart(without: "birch")
    expect review("ash", "all") == "OK go 0 stay 1 fill 0"
    expect send("ash", "PAGE stay 1") == "LIST 1\nash mind [v1] needed v1"
    expect send("ash", "STATEMENT birch mind") == "OK [v1]"
    expect send("consortium", "PROPOSE birch mind all") == "OK 0"

    restart()
    expect review("ash", "all") == "OK go 1 stay 0 fill 0"
  })
}

test "a library that has left gets no offers" {
  with_mind(ash: "[v2]", birch: "v1,v3", cedar: "[v2]", () => {
    expect review("ash", "all") == "OK go 0 stay 0 fill 1"
    restart(without: "birch")
    expect review("ash", "all") == "OK go 1 stay 0 fill 0"
  })
}

test "a commit's recheck doesn't count a library that has left" {
  with_mind(ash: "[v1]", birch: "[v1]", cedar: "[v1]", () => {
    restart(without: "birch")
    for library in ["ash", "cedar"] { expect review(library, "all") == "OK go 1 stay 0 fill 0" }
    expect send("ash", "COMMIT") == "LIST 1\nash mind none"
    expect send("cedar", "COMMIT") == "ERR stale cedar mind v1:1 is now needed"
  })
}

test "a library that has left is still shown, fixes the pattern and can be struck off" {
  with_mind(birch: "[v1]", () => {
    restart(without: "birch")
    expect send("ash", "JOURNAL mind") == "OK v1-5x4 1 birch"
    expect send("ash", "EXPAND birch mind 1") == "LIST 1\n[v1] v1:1 v1:2 v1:3 v1:4"
    expect send("consortium", "PATTERN mind v1-5x6")
      == "ERR held holdings depend on the pattern through v1"
    erase_holding("birch")
    expect send("consortium", "PATTERN mind v1-5x6") == "OK 30"
  })
}
