// Handles one connection. A write gets its reply only once it's on disk.
import error
import net
import server/listener
import server/rules
import ./protocol
import ./rejection { Rejection }
import ./replies
import ./state { database }

const max_line_size = 1_024

pub const options: listener.Options = listener.Options {
  idle_timeout: 10m,
  request_read_timeout: 30s,
  shutdown_timeout: 4s,
}

pub fn handle_connection(edit connection: listener.Connection) {
  loop {
    connection.mark_idle()  // A shutdown doesn't wait for a connection that is between requests.
    line = connection.read_line(max_line_size)
    reply = respond(line) catch e {
      match e {
        // The client may be speaking another protocol, so its later lines mustn't run as commands.
        Rejection(:unknown) => return connection.send(replies.rejected(:unknown))
        Rejection(reason) => replies.rejected(reason)
        error.Error(failure) => {
          Log.line("can't save a change: {failure}")
          return connection.send(replies.rejected(:down))
        }
      }
    }

    connection.send(reply)
  }
}

fn respond(line: [u8]) -> Text {
  match protocol.parse(line) {
    :open(name, settings) => database.change(rules.no_caller(), (state, _) => {
      id = state.open_book(name, settings)
      replies.opened(state.book(id))
    })
  }
}

// The listener calls this whenever a connection ends, unless handle_connection returned normally.
pub fn send_goodbye(socket: net.Conn, reason: listener.EndReason) {
  match reason {
    :full => _ = Net.write(socket, replies.rejected(:busy))
    :too_long => _ = Net.write(socket, replies.rejected(:too_long))
    :draining | :idle | :stopped(_) | :closed | :aborted => {}
  }
}
