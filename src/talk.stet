// Handles one connection. A write gets its reply only once it's on disk.
import error
import net
import server/auth_throttle
import server/config
import server/listener
import server/rules
import ./books { Book, BookId }
import ./events
import ./protocol { Event }
import ./rejection { Rejection }
import ./replies
import ./state { State, database }
import ./sweeper
import ./values { Period }

const max_line_size = 1_024
const max_batch_size = 500
const memory_per_total = 1_024  // About what each campaign takes, in bytes, while a flush is built.

pub const options: listener.Options = listener.Options {
  idle_timeout: 10m,
  request_read_timeout: 30s,
  shutdown_timeout: 4s,
}

// A book's id comes only from opening it as this client, so a session can't reach another's.
type Session { client: Text, max_entries: Size, book: BookId? = none }

pub fn handle_connection(
  edit connection: listener.Connection,
  tokens: config.Tokens,
  max_entries: Size,
) {
  client = log_in(edit connection, tokens) else return connection.send(replies.rejected(:denied))
  var session = Session { client, max_entries }
  loop {
    line = next_line(edit connection)
    if protocol.is_blank(line) { continue }
    respond(edit connection, edit session, line) catch e {
      reason: Rejection = match e {
        listener.EndReason(ending) => fail ending
        Rejection(rejection) => rejection
        error.Error(failure) => {
          Log.line("can't save a change: {failure}")
          :down
        }
      }

      connection.send(replies.rejected(reason))
      if closes_connection(reason) { return }
    }
  }
}

// The lines that follow one of these mustn't run. They may be in another protocol, or be meant for
// another client, or be purchases whose visits weren't saved.
fn closes_connection(reason: Rejection) -> Bool { reason is :unknown | :denied | :down | :full }

fn next_line(edit connection: listener.Connection) -> List<u8> {
  connection.mark_idle()  // A shutdown doesn't wait for a connection that is between requests.
  connection.read_line(max_line_size)
}

// Returns the name of the agency's client whose token is on the first line.
fn log_in(edit connection: listener.Connection, tokens: config.Tokens) -> Text? {
  line = next_line(edit connection)
  request = protocol.parse(line) catch _ { return none }
  :login(token) = request else return none
  :valid(client) =
    auth_throttle.verify_token_text(connection.socket, token, tokens) else return none
  connection.send(replies.logged_in(client))
  client
}

fn respond(edit connection: listener.Connection, edit session: Session, line: [u8]) {
  // Even a rejected OPEN closes the current book, since the events after it are for another.
  if protocol.is_open(line) { session.book = none }

  match protocol.parse(line) {
    :login(_) => fail Rejection.denied
    :open(name, settings) => {
      (id, book) = database.change(rules.no_caller(), (state, _) => {
        opened = state.open_book(session.client, name, settings)
        (opened, state.book(opened))
      })

      session.book = id
      connection.send(replies.opened(book))
    }
    :set(lateness) => {
      id = session.book else fail Rejection.no_book
      connection.send(replies.opened(save_lateness(id, lateness)))
    }
    :drop(name) => {
      database.change(rules.no_caller(), (state, tx) => {
        tx.allow_when_full()
        state.drop_book(session.client, name)
      })

      connection.send(replies.ok)
    }
    :event(event) => {
      id = session.book else fail Rejection.no_book
      batch = gather_batch(edit connection, event)
      save_batch(edit connection, id, batch, session.max_entries)
    }
    :flush => {
      id = session.book else fail Rejection.no_book
      connection.reserve_memory(database.state().campaign_count(id) * memory_per_total)
      saved = settled_state(id)
      connection.send(replies.flushed(saved.book(id), saved.campaign_totals(id)))
    }
    :order(order) => {
      id = session.book else fail Rejection.no_book
      connection.send(replies.looked_up(order, settled_state(id).balance(id, order)))
    }
  }
}

// One change both sweeps and sets, so that a busy stream can't keep making old rows in between.
fn save_lateness(id: BookId, lateness: Period) -> Book {
  loop {
    (is_set, book) = database.change(rules.no_caller(), (state, tx) => {
      tx.allow_when_full()
      sweeper.sweep_book(edit state, id)
      (state.set_lateness(id, lateness), state.book(id))
    })

    if is_set { return book }
  }
}

// No figures are shown while only some of a book's due sales have settled.
fn settled_state(id: BookId) -> Frozen<State> {
  loop {
    saved = database.state()
    if not saved.is_settling(id) { return saved }
    sweeper.sweep_once([id])
  }
}

// Adds the events that have already arrived after this one, so that they share a wait for the disk.
fn gather_batch(edit connection: listener.Connection, first: Event) -> List<Event> {
  var batch: List<Event> = [first]
  while batch.size < max_batch_size {
    input = connection.buffered()
    end = input.first_items(max_line_size).find('\n') else break
    if not protocol.is_blank(input[..end]) { batch.push(as_event(input[..end]) else break) }
    connection.skip(end + 1)
  }

  batch
}

// Any other line is left for `respond`.
fn as_event(line: [u8]) -> Event? {
  request = protocol.parse(line) catch _ { return none }
  :event(event) = request else return none
  event
}

fn save_batch(edit connection: listener.Connection, id: BookId, batch: [Event], max_entries: Size) {
  var done = 0
  while done < batch.size {
    (text, count, books_to_sweep) = database.change(rules.no_caller(), (state, tx) => {
      (answers, applied) = events.apply_batch(edit state, id, batch[done..], tx.now, max_entries)

      // This may fail with `full`. After the change, a refund might no longer need room.
      to_sweep = if applied == 0 { state.books_to_sweep_for_room(id, max_entries) } else { [] }
      (answers, applied, to_sweep)
    })

    if count == 0 {
      sweeper.sweep_once(books_to_sweep)
      continue
    }

    connection.send(text)
    done += count
  }
}

// The listener calls this whenever a connection ends, unless handle_connection returned normally.
pub fn send_goodbye(socket: net.Conn, reason: listener.EndReason) {
  match reason {
    :full => _ = Net.write(socket, replies.rejected(:busy))
    :too_long => _ = Net.write(socket, replies.rejected(:too_long))
    :draining | :idle | :stopped(_) | :closed | :aborted => {}
  }
}
