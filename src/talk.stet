// Handles one connection. A write gets its reply only once it's on disk.
import error
import net
import tasks
import server/auth_throttle
import server/config
import server/listener
import ./access
import ./commands
import ./names { Members, Name }
import ./protocol
import ./refusal { Refusal }
import ./session { Session }

const max_login_size = 1_024
const max_line_size = 1 << 20  // The longest statement that the server can write is 600 KB.

pub const options: listener.Options = listener.Options {
  idle_timeout: 1h,  // A librarian may be reading a review.
  request_read_timeout: 1m,
  shutdown_timeout: 10s,
  memory_per_connection: 2 * max_line_size,  // Few sessions come near the limit below.
  limits: tasks.Limits { cpu: :per_slice(1m), memory: 1 << 30 },  // for the largest commit
}

pub fn handle_connection(edit connection: listener.Connection, tokens: config.Tokens) {
  caller = sign_in(edit connection, tokens) catch Refusal(refusal) {
    return connection.send("{refusal_reply(refusal)}\n")
  }

  connection.send("OK {caller}\n")
  members = access.members_in(tokens)
  var session = Session()
  loop {
    // Each proposal was checked as it came, so COMMIT needs no check of its own.
    invariant session.is_for(caller)

    connection.mark_idle()  // A shutdown doesn't wait for a connection that is between requests.
    line = connection.read_line(max_line_size)
    reply = respond(edit session, members, caller, line) catch e {
      match e {
        // The client may be speaking another protocol, so its later lines mustn't run as commands.
        Refusal(refusal) if refusal.reason is :unknown =>
          return connection.send("{refusal_reply(refusal)}\n")
        Refusal(refusal) => refusal_reply(refusal)
        error.Error(failure) => {
          Log.line("can't save a change: {failure}")
          if failure.had_no_effect() {
            "ERR unsaved nothing was changed"
          } else {
            "ERR unsure the change may have been saved"
          }
        }
      }
    }

    connection.send("{reply}\n")
  }
}

fn sign_in(edit connection: listener.Connection, tokens: config.Tokens) -> Name {
  // The listener would give a stranger the whole idle timeout.
  line = tasks.limit_waits(1m, () => connection.read_line(max_login_size))
  token = protocol.parse_login(line) else fail Refusal(:denied, "begin with LOGIN token")
  match auth_throttle.verify_token_text(connection.socket, token, tokens) {
    :valid(name) => Name.of(name) else panic("the names were checked at startup")
    :invalid => fail Refusal(:denied, "that token is wrong")
    :try_later => fail Refusal(:denied, "too many wrong tokens, so try again later")
  }
}

pub fn send_goodbye(socket: net.Conn, reason: listener.EndReason) {
  match reason {
    :full => _ = Net.write(socket, "ERR busy try again later\n")
    :too_long => _ = Net.write(socket, "ERR limit the line is too long\n")
    :draining | :idle | :stopped(_) | :closed | :aborted => {}
  }
}

fn refusal_reply(refusal: Refusal) -> Text { "ERR {refusal.reason.name} {refusal.detail}" }

fn respond(edit session: Session, members: Members, caller: Name, line: [u8]) -> Text {
  proved require session.is_for(caller)

  claim session.is_for(caller)

  request = protocol.parse(line)
  access.check_allowed(members, caller, request)
  commands.run(edit session, members, caller, request)
}
