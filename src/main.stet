// TOKENS=name:token,… lastcopy --listen HOST:PORT [--data DIR]
//
// A shared holdings server for libraries that withdraw journals. README.md has the protocol.
import cli
import net
import system
import tasks
import server/config
import server/listener
import server/saved_state
import ./access
import ./state { database }
import ./talk
import ./commands

// Every change goes through one function, and is made for whoever signed in on that connection.
claim never uses saved_state.Database.change except [commands.save]

claim before commands.save(_, _, caller, _) inside talk.handle_connection {
  talk.sign_in returned caller
}

data Options is cli.Cli {
  listen: net.Address,  // where clients connect
  data: cli.File?,      // the folder that keeps the holdings (data by default)
}

fn serve(address: net.Address, tokens: config.Tokens) {
  has_listened = listener.serve(
    address.host,
    address.port,
    talk.options,
    port => Console.line("listening on {address.line_with_port(port)}"),
    connection => talk.handle_connection(edit connection, tokens),
    talk.send_goodbye,
  )
  if not has_listened { tasks.quit(1) }
}

fn main() {
  system.private_file_modes()  // so that this machine's other users can't read what it saves
  options = cli.read<Options>("lastcopy")
  tokens = access.read_tokens()
  folder: Path = options.data?.path() else "data"

  // A commit's offers can pass the store's usual limit on one change. A session's limits bound
  // them.
  store_options = saved_state.Options { max_change_bytes: system.no_limit }
  with saved_state.Store = database.open_in(folder, store_options) {
    database.upkeep().run(() => serve(options.listen, tokens))
  }
}
