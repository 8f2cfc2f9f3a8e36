// Handles one connection. A write gets its reply only once it's on disk.
import error
import net
import server/auth_throttle
import server/config
import server/listener
import server/rules
import ./protocol
import ./rejection { Rejection }
import ./replies
import ./state { database }

const max_line_size = 1_024

pub const options: listener.Options = listener.Options {
  idle_timeout: 10m,
  request_read_timeout: 30s,
  shutdown_timeout: 4s,
}

pub fn handle_connection(edit connection: listener.Connection, tokens: config.Tokens) {
  client = log_in(edit connection, tokens) else return connection.send(replies.rejected(:denied))
  loop {
    line = next_line(edit connection)
    reply = respond(client, line) catch e {
      match e {
        // The client may be speaking another protocol, so its later lines mustn't run as commands.
        Rejection(:unknown) => return connection.send(replies.rejected(:unknown))
        // After a second LOGIN, the lines that follow were meant for another client's books.
        Rejection(:denied) => return connection.send(replies.rejected(:denied))
        Rejection(reason) => replies.rejected(reason)
        error.Error(failure) => {
          Log.line("can't save a change: {failure}")
          return connection.send(replies.rejected(:down))
        }
      }
    }

    connection.send(reply)
  }
}

fn next_line(edit connection: listener.Connection) -> List<u8> {
  connection.mark_idle()  // A shutdown doesn't wait for a connection that is between requests.
  connection.read_line(max_line_size)
}

// Returns the name of the agency's client whose token is on the first line.
fn log_in(edit connection: listener.Connection, tokens: config.Tokens) -> Text? {
  line = next_line(edit connection)
  request = protocol.parse(line) catch _ { return none }
  :login(token) = request else return none
  :valid(client) =
    auth_throttle.verify_token_text(connection.socket, token, tokens) else return none
  connection.send(replies.logged_in(client))
  client
}

fn respond(client: Str, line: [u8]) -> Text {
  match protocol.parse(line) {
    :login(_) => fail Rejection.denied
    :open(name, settings) => database.change(rules.no_caller(), (state, _) => {
      id = state.open_book(client, name, settings)
      replies.opened(state.book(id))
    })
  }
}

// The listener calls this whenever a connection ends, unless handle_connection returned normally.
pub fn send_goodbye(socket: net.Conn, reason: listener.EndReason) {
  match reason {
    :full => _ = Net.write(socket, replies.rejected(:busy))
    :too_long => _ = Net.write(socket, replies.rejected(:too_long))
    :draining | :idle | :stopped(_) | :closed | :aborted => {}
  }
}
