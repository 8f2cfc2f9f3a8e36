// Handles one connection. A write gets its reply only once it's on disk.
import error
import net
import server/auth_throttle
import server/config
import server/listener
import server/rules
import ./books { BookId }
import ./events
import ./protocol
import ./rejection { Rejection }
import ./replies
import ./state { database }

const max_line_size = 1_024

pub const options: listener.Options = listener.Options {
  idle_timeout: 10m,
  request_read_timeout: 30s,
  shutdown_timeout: 4s,
}

// A book's id comes only from opening it as this client, so a session can't reach another's.
type Session { client: Text, book: BookId? = none }

pub fn handle_connection(edit connection: listener.Connection, tokens: config.Tokens) {
  client = log_in(edit connection, tokens) else return connection.send(replies.rejected(:denied))
  var session = Session { client }
  loop {
    line = next_line(edit connection)
    reply = respond(edit session, line) catch e {
      match e {
        // The client may be speaking another protocol, so its later lines mustn't run as commands.
        Rejection(:unknown) => return connection.send(replies.rejected(:unknown))
        // After a second LOGIN, the lines that follow were meant for another client's books.
        Rejection(:denied) => return connection.send(replies.rejected(:denied))
        Rejection(reason) => replies.rejected(reason)
        error.Error(failure) => {
          Log.line("can't save a change: {failure}")
          return connection.send(replies.rejected(:down))
        }
      }
    }

    connection.send(reply)
  }
}

fn next_line(edit connection: listener.Connection) -> List<u8> {
  connection.mark_idle()  // A shutdown doesn't wait for a connection that is between requests.
  connection.read_line(max_line_size)
}

// Returns the name of the agency's client whose token is on the first line.
fn log_in(edit connection: listener.Connection, tokens: config.Tokens) -> Text? {
  line = next_line(edit connection)
  request = protocol.parse(line) catch _ { return none }
  :login(token) = request else return none
  :valid(client) =
    auth_throttle.verify_token_text(connection.socket, token, tokens) else return none
  connection.send(replies.logged_in(client))
  client
}

fn respond(edit session: Session, line: [u8]) -> Text {
  // Even an OPEN that's rejected leaves the last book, since the events after it aren't for that
  // one.
  if protocol.is_open(line) { session.book = none }

  match protocol.parse(line) {
    :login(_) => fail Rejection.denied
    :open(name, settings) => {
      (id, book) = database.change(rules.no_caller(), (state, _) => {
        opened = state.open_book(session.client, name, settings)
        (opened, state.book(opened))
      })

      session.book = id
      replies.opened(book)
    }
    :drop(name) => {
      database.change(rules.no_caller(), (state, tx) => {
        tx.allow_when_full()
        state.drop_book(session.client, name)
      })

      replies.ok
    }
    :event(event) => {
      id = session.book else fail Rejection.no_book
      database.change(rules.no_caller(), (state, tx) => events.apply(edit state, id, event, tx.now))
    }
    :flush => {
      id = session.book else fail Rejection.no_book
      saved = database.state()
      replies.flushed(saved.book(id), saved.campaign_totals(id))
    }
  }
}

// The listener calls this whenever a connection ends, unless handle_connection returned normally.
pub fn send_goodbye(socket: net.Conn, reason: listener.EndReason) {
  match reason {
    :full => _ = Net.write(socket, replies.rejected(:busy))
    :too_long => _ = Net.write(socket, replies.rejected(:too_long))
    :draining | :idle | :stopped(_) | :closed | :aborted => {}
  }
}
