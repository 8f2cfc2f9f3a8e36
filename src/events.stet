// Applies a stream's events to the state. Nothing here waits, so its tests need no server.
import ./books { BookId }
import ./protocol { Event }
import ./replies
import ./state { State }

// A reply grows with the work that it took, so this bounds a change's time as well as its memory.
const batch_reply_bytes = 128 << 10

// Applies the first of the events, and more while the replies are small. Returns the replies, and
// how many events they answer.
pub fn apply_batch(edit state: State, id: BookId, batch: [Event], now: Moment) -> (Text, Size) {
  var text = ""
  for done, event in batch {
    if text.size >= batch_reply_bytes { return (text, done) }
    text.add(apply(edit state, id, event, now))
  }

  (text, batch.size)
}

// Returns the reply. An event that's rejected changes nothing.
fn apply(edit state: State, id: BookId, event: Event, now: Moment) -> Text {
  reply = record(edit state, id, event, now) catch reason { replies.rejected(reason) }

  // This removes rows faster than events can add them, however busy the server is.
  state.remove_old_rows(id, 2)
  reply
}

fn record(edit state: State, id: BookId, event: Event, now: Moment) -> Text {
  match event {
    :visit(visitor, visit) => {
      state.record_visit(id, visitor, visit, now)
      replies.ok
    }
    :tick(at) => {
      state.record_tick(id, at, now)
      replies.ok
    }
    :purchase(order, purchase) =>
      replies.sold(order, state.record_purchase(id, order, purchase, now))
    :refund(order, refund) =>
      replies.refunded(order, refund.name, state.record_refund(id, order, refund, now))
  }
}
