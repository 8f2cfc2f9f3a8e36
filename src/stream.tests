// The harness that other tests share: one book, with no server or disk around it.
import ./books { Book, BookId }
import ./events
import ./protocol
import ./quotas
import ./replies
import ./state { State }
import ./sweeper
import ./values { Period }

pub const now: Moment = Moment.from_seconds(1_580_428_800)  // This is @31T00.

pub data Stream {
  state: State,
  id: BookId,
  clock: Moment = now,
  max_entries: Size = quotas.entries_per_client,
}

pub fn Stream.new(settings: Str) -> Stream {
  :open(name, chosen) = protocol.parse("OPEN shop {settings}") else panic("that's an OPEN")
  var state = State.new()
  id = state.open_book("acme", name, chosen)
  Stream { state, id }
}

pub fn Stream.book(self) -> Book { @state.book(@id) }

// Returns an event's whole reply. As the server does, it settles sales and makes room first, but it
// removes just a row at a time.
pub fn Stream.reply(edit self, line: Str) -> Text {
  :event(event) = protocol.parse(line) else panic("that's an event")
  loop {
    (reply, count) = events.apply_batch(edit @state, @id, [event], @clock, @max_entries)
    if count == 1 { return reply }
    to_sweep = @state.books_to_sweep_for_room(@id, @max_entries) catch reason {
      return replies.rejected(reason)
    }

    for book in to_sweep { @state.remove_old_rows(book, 1) }
  }
}

// Returns the reply without its last newline. A time can be written as @ and the day and hour in
// January 2020, as in @02T09.
pub fn Stream.send(edit self, line: Str) -> Text {
  words = line.words().map(word => match word.strip_prefix("@") {
    some(hour) => "2020-01-{hour}:00:00Z"
    none => "{word}"
  })

  @reply(words.join(" ")).trim_end()
}

pub fn Stream.accept(edit self, lines: [Str]) {
  for line in lines { expect not @send(line).starts_with("ERR") }
}

pub fn Stream.set(edit self, lateness: Period) {
  while not @state.set_lateness(@id, lateness) { sweeper.sweep_book(edit @state, @id) }
}

// An event settles only so many sales, so call this after one that makes many due.
pub fn Stream.settle(edit self) { _ = @state.settle_due_sales(@id, quotas.entries_per_client) }

pub fn Stream.flush(self) -> Text {
  expect not @state.is_settling(@id)
  replies.flushed(@book(), @state.campaign_totals(@id)).trim_end()
}

pub fn Stream.look_up(self, order: Str) -> Text {
  balance = @state.balance(@id, order) catch reason { return "ERR {reason.name}" }
  replies.looked_up(order, balance)
}
