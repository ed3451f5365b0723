// These tests run the real main on a simulated network, disk and clock.
import server/scenarios { close, power_loss, start, write_bytes }

with scenarios

const members: List<Text> = ["consortium", "ash", "birch", "cedar"]

// Starts the server, and signs each member in on a connection of that name.
fn with_server(scenario: fn()) {
  tokens = members.map(name => "{name}:{token_of(name)}").join(",")
  scenarios.run(main, settings: ["--listen", "127.0.0.1:8090", "TOKENS={tokens}"], () => {
    for name in members { sign_in(name) }
    scenario()
  })
}

fn token_of(name: Str) -> Text { "the-secret-token-of-{name}" }

fn sign_in(name: Str) { expect send(name, "LOGIN {token_of(name)}") == "OK {name}" }

fn reconnect(name: Str) {
  close(name)
  sign_in(name)
}

// Sends a request on the named connection, which stays open. Returns the reply, which is empty if
// there wasn't one.
fn send(connection: Str, request: Str) -> Text {
  write_bytes(connection, "{request}\n", 10s).bytes().utf8_lossy().trim_end()
}

test "a journal's pattern and agreed copies survive a power failure" {
  with_server(() => {
    expect send("ash", "JOURNAL mind") == "ERR missing there's no journal mind"
    expect send("ash", "PATTERN mind v1-2x4") == "OK 8"
    expect send("ash", "JOURNAL mind") == "OK v1-2x4 none"
    expect send("consortium", "KEEP mind 2") == "OK"
    expect send("ash", "PATTERN mind v1-2x4,v3x4") == "OK 12"
    power_loss()
    start([])
    reconnect("birch")
    expect send("birch", "JOURNAL mind") == "OK v1-3x4 2"
  })
}

test "a bad argument is refused, and the connection stays open" {
  with_server(() => {
    expect send("ash", "PATTERN mind") == "ERR syntax usage: PATTERN journal pattern"
    expect send("ash", "PATTERN Mind v1x4") == "ERR syntax a name has 1 to 64 of a-z, 0-9 and -"
    expect send("ash", "PATTERN mind v1x4,v2") == "ERR syntax entry 2 should be like v1-10x4"
    expect send("ash", "PATTERN mind v1x4\r") == "OK 4"
    expect send("consortium", "KEEP mind 0") == "ERR syntax the number of copies is from 1 to 200"
  })
}

test "a line that isn't a command closes the connection, and the lines after it aren't run" {
  with_server(() => {
    reply = write_bytes("ash", "HELLO\nPATTERN mind v1x4\n", 1s)
    expect reply.bytes() == "ERR unknown that isn't a command\n"
    expect reply.is_closed()
    expect send("birch", "JOURNAL mind") == "ERR missing there's no journal mind"
  })
}

test "a stranger can do nothing" {
  with_server(() => {
    first_line = each("", "LOGIN not-the-token-of-anyone\n", "LOGIN\n", "LOGIN ash\n")
    reply = write_bytes("stranger", "{first_line}PATTERN mind v1x4\n", 10s)
    expect reply.bytes().starts_with("ERR denied") and reply.is_closed()
    expect send("birch", "JOURNAL mind") == "ERR missing there's no journal mind"
  })
}

test "only the consortium sets the number of copies" {
  with_server(() => {
    expect send("ash", "PATTERN mind v1x4") == "OK 4"
    expect send("ash", "KEEP mind 1") == "ERR denied only the consortium can do that"
    expect send("ash", "JOURNAL mind") == "OK v1x4 none"
  })
}
