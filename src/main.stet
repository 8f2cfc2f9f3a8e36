// TOKENS=client:token,… credit --listen HOST:PORT
//
// Divides each sale among the campaigns that led to it. README.md describes the protocol.
// The data is kept in the folder that DATA names, or else in ./data.

import cli
import net
import system
import tasks
import server/config
import server/listener
import server/saved_state
import ./quotas
import ./state { database }
import ./sweeper
import ./talk

data Options is cli.Cli {
  listen: net.Address,                            // where analysts connect
  max_entries: Size = quotas.entries_per_client,  // how much one client's books may hold
}

fn serve(options: Options, tokens: config.Tokens) {
  address = options.listen
  has_listened = listener.serve(
    address.host,
    address.port,
    talk.options,
    port => Console.line("listening on {address.line_with_port(port)}"),
    connection => talk.handle_connection(edit connection, tokens, options.max_entries),
    talk.send_goodbye,
    background: sweeper.run,
  )
  if not has_listened { tasks.quit(1) }
}

// The exit code is 2 for a bad setting, 3 if the data is in use, 4 if it's damaged, and 1 for any
// other failure.
fn main() {
  system.private_file_modes()  // so that this machine's other users can't read what it saves
  options = cli.read<Options>("credit")
  tokens = config.tokens_from_env("TOKENS")
  with saved_state.Store = database.open() { database.upkeep().run(() => serve(options, tokens)) }
}
