// What the scenes share. A scene runs the real main on a simulated network, disk and clock.
import tasks
import server/scenarios { close, start, write_bytes }
import ../main

// ## The server

pub const members: List<Text> = ["consortium", "ash", "birch", "cedar", "dale"]

// Starts the server, and signs each member in on a connection of that name.
pub fn with_server(scenario: fn()) {
  settings = ["--listen", "127.0.0.1:8090", tokens_setting(members)]
  scenarios.run(main.main, settings: settings, () => {
    for name in members { sign_in(name) }
    scenario()
  })
}

// The same, with a quarterly called mind and each library's statement of it.
pub fn with_mind(
  ash: Str = "none",
  birch: Str = "none",
  cedar: Str = "none",
  dale: Str = "none",
  agreed: Int = 1,
  volumes: Int = 5,
  scenario: fn(),
) {
  with_server(() => {
    expect send("ash", "PATTERN mind v1-{volumes}x4") == "OK {4 * volumes}"
    expect send("consortium", "KEEP mind {agreed}") == "OK"
    for (library, held) in [("ash", ash), ("birch", birch), ("cedar", cedar), ("dale", dale)] {
      expect send(library, "HOLD {library} mind {held}") == "OK {held}"
    }

    scenario()
  })
}

// Starts the server again with every member's token, or all but one, and signs those members in.
pub fn restart(without: Str? = none) {
  names = members.filter(name => name != without)
  start([tokens_setting(names)])
  for name in names { reconnect(name) }
}

fn tokens_setting(names: [Text]) -> Text {
  "TOKENS=" + names.map(name => "{name}:{token_of(name)}").join(",")
}

pub fn token_of(name: Str) -> Text { "the-secret-token-of-{name}" }

fn sign_in(name: Str) { expect send(name, "LOGIN {token_of(name)}") == "OK {name}" }

pub fn reconnect(name: Str) {
  close(name)
  sign_in(name)
}

// ## Sending requests

// Sends a request on the named connection, which stays open. Returns the reply, which is empty if
// there wasn't one.
pub fn send(connection: Str, request: Str) -> Text {
  write_bytes(connection, "{request}\n", 10s).bytes().utf8_lossy().trim_end()
}

// Sends a request of the consortium's that has to succeed, and returns what follows the OK.
pub fn ask_as_office(request: Str) -> Text {
  reply = send("consortium", request)
  expect reply.starts_with("OK")
  reply.trim_prefix("OK").trim()
}

// Sends each member's request at the same time, and returns the replies. The test is run many
// times, so that the server takes them in different orders.
pub fn send_at_once(requests: [(Str, Str)]) -> List<Text> {
  simulate(only: [], () => tasks.map(requests, ((name, request)) => send(name, request)))
}

// A request that only reads, and its replies before and after some change.
pub data Probe { request: Text, before: Text, after: Text }

// Sends a change, and expects all of it to be saved or none, as its reply says. The test is run
// again with a crash, a power loss or a disk fault at each write and sync in turn.
pub fn expect_all_or_nothing(name: Str, change: Str, probes: [Probe]) {
  reply = simulate(() => send(name, change))

  reconnect("consortium")
  found = probes.map(probe => send("consortium", probe.request))
  was_saved = found == probes.map(probe => probe.after)
  was_dropped = found == probes.map(probe => probe.before)
  expect was_saved or was_dropped
  if reply.starts_with("OK") or reply.starts_with("LIST") { expect was_saved }
  if reply.starts_with("ERR unsaved") { expect was_dropped }
}

// ## Common steps

// Proposes and reviews a library's own withdrawal, and returns the review's counts.
pub fn review(library: Str, selection: Str) -> Text {
  expect send(library, "PROPOSE {library} mind {selection}").starts_with("OK")
  send(library, "REVIEW")
}

// Withdraws all that the library can spare.
pub fn clear(library: Str) {
  expect review(library, "all").starts_with("OK")
  expect send(library, "COMMIT").starts_with("LIST 1\n")
}

// Strikes off all that the library holds, and leaves no loss on record to fix the pattern.
pub fn erase_holding(library: Str) {
  expect send("consortium", "CORRECT {library} mind none") == "OK none"
  expect send("consortium", "FORGET {library} mind lost") == "OK"
}

// ## Offers

// Returns the first page of a library's offers, as the consortium sees it.
pub fn offers(library: Str, status: Str) -> Text {
  send("consortium", "OFFERS {library} {status} 1")
}

pub const first_offer = "LIST 1\n1 ash mind [v2] birch v2"

// Starts with `first_offer` open, and cedar holding the last copy of v2.
pub fn with_offer(scenario: fn()) {
  with_mind(ash: "[v2]", birch: "v1,v3", cedar: "[v2]", () => {
    clear("ash")
    scenario()
  })
}

// Replaces ash's statement, which may then have the volume that it offered.
pub fn restore_to_ash(held: Str) {
  expect send("consortium", "CORRECT ash mind {held} restoring v2") == "OK {held}"
}

pub fn still_held(issue: Str) -> Text { "ERR stale ash mind {issue} is in the giver's statement" }
