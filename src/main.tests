// These tests run the real main on a simulated network, disk and clock.
import server/scenarios { power_loss, start, write_bytes }

with scenarios

fn with_server(scenario: fn()) {
  scenarios.run(main, settings: ["--listen", "127.0.0.1:8090"], scenario)
}

// Sends a request on the named connection, which stays open. Returns the reply, which is empty if
// there wasn't one.
fn send(connection: Str, request: Str) -> Text {
  write_bytes(connection, "{request}\n", 10s).bytes().utf8_lossy().trim_end()
}

test "a pattern that was loaded survives a power failure" {
  with_server(() => {
    expect send("before", "JOURNAL mind") == "ERR missing there's no journal mind"
    expect send("before", "PATTERN mind v1-2x4,v3x4") == "OK 12"
    power_loss()
    start([])
    expect send("after", "JOURNAL mind") == "OK v1-3x4"
  })
}

test "a bad argument is refused, and the connection stays open" {
  with_server(() => {
    expect send("ash", "PATTERN mind") == "ERR syntax usage: PATTERN journal pattern"
    expect send("ash", "PATTERN Mind v1x4") == "ERR syntax a name has 1 to 64 of a-z, 0-9 and -"
    expect send("ash", "PATTERN mind v1x4,v2") == "ERR syntax entry 2 should be like v1-10x4"
    expect send("ash", "PATTERN mind v1x4\r") == "OK 4"
  })
}

test "a line that isn't a command closes the connection, and the lines after it aren't run" {
  with_server(() => {
    reply = write_bytes("ash", "HELLO\nPATTERN mind v1x4\n", 1s)
    expect reply.bytes() == "ERR unknown that isn't a command\n"
    expect reply.is_closed()
    expect send("birch", "JOURNAL mind") == "ERR missing there's no journal mind"
  })
}
