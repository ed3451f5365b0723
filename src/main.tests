// Scenes about connections and signing in. Each other subject has a file in scenes/.
import server/scenarios { wait, write_bytes }
import ./scenes/helpers { reconnect, review, send, token_of, with_mind, with_server }

with scenarios

test "a bad argument is refused, and the connection stays open" {
  with_server(() => {
    expect send("ash", "PATTERN mind") == "ERR syntax usage: PATTERN journal pattern"
    expect send("ash", "PATTERN Mind v1x4") == "ERR syntax a name has 1 to 64 of a-z, 0-9 and -"
    expect send("ash", "PATTERN mind v1x4,v2") == "ERR syntax entry 2 should be like v1-10x4"
    expect send("ash", "PATTERN mind v1x4\r") == "OK 4"
    expect send("consortium", "KEEP mind 0") == "ERR syntax the number of copies is from 1 to 200"
  })
}

test "a line that isn't a command closes the connection, and the lines after it aren't run" {
  with_server(() => {
    reply = write_bytes("ash", "HELLO\nPATTERN mind v1x4\n", 1s)
    expect reply.bytes() == "ERR unknown that isn't a command\n"
    expect reply.is_closed()
    expect send("birch", "JOURNAL mind") == "ERR missing there's no journal mind"
  })
}

test "a blank line or a second LOGIN isn't a command, and closes the connection" {
  with_server(() => {
    for line in ["", "LOGIN {token_of("consortium")}"] {
      reply = write_bytes("ash", "{line}\n", 1s)
      expect reply.bytes() == "ERR unknown that isn't a command\n" and reply.is_closed()
      reconnect("ash")
    }
  })
}

test "a stranger can do nothing" {
  with_server(() => {
    first_line = each("", "LOGIN not-the-token-of-anyone\n", "LOGIN\n", "LOGIN ash\n")
    reply = write_bytes("stranger", "{first_line}PATTERN mind v1x4\n", 10s)
    expect reply.bytes().starts_with("ERR denied") and reply.is_closed()
    expect send("birch", "JOURNAL mind") == "ERR missing there's no journal mind"
  })
}

test "a silent stranger is dropped, while a librarian has time to read a review" {
  with_mind(ash: "[v1]", birch: "[v1]", () => {
    expect review("ash", "all") == "OK go 1 stay 0 fill 0"
    expect not write_bytes("stranger", "", 1s).is_closed()
    wait(50m, jumps: 10)
    expect write_bytes("stranger", "", 1s).is_closed()
    expect send("ash", "COMMIT") == "LIST 1\nash mind none"
  })
}

test "a line that's too long closes the connection" {
  with_server(() => {
    reply = write_bytes("ash", "HOLD ash mind {"v1,".repeat(400_000)}v1\n", 10s)
    expect reply.bytes() == "ERR limit the line is too long\n"
  })
}
