// Applies a stream's events to the state. Nothing here waits, so its tests need no server.
import ./books { BookId }
import ./protocol { Event }
import ./replies
import ./state { State }

// A sale's reply grows with its shares, so this bounds how many of them one change handles.
const batch_reply_bytes = 128 << 10

// Applies events from the start of the batch, and returns their replies and how many they were.
// It stops once the replies are large or the client is out of room, which is the only case in
// which it applies none.
pub fn apply_batch(
  edit state: State,
  id: BookId,
  batch: [Event],
  now: Moment,
  max_entries: Size,
) -> (Text, Size) {
  claim state.follows(old state, id)

  var text = ""
  for done, event in batch {
    if text.size >= batch_reply_bytes { return (text, done) }
    if always_needs_room(event) and state.is_out_of_room(id, max_entries) { return (text, done) }
    reply = apply(edit state, id, event, now, max_entries) catch reason {
      if reason is :full { return (text, done) }
      replies.rejected(reason)
    }

    text.add(reply)
  }

  (text, batch.size)
}

// Whether a refund needs room depends on its sale, and a tick is how room is made.
fn always_needs_room(event: Event) -> Bool {
  match event {
    :visit(_, _) | :purchase(_, _) => true
    :refund(_, _) | :tick(_) => false
  }
}

// Returns the reply. An event that's rejected changes nothing, so the others can still be saved.
fn apply(edit state: State, id: BookId, event: Event, now: Moment, max_entries: Size) -> Text {
  claim state.follows(old state, id)

  reply: Text = match event {
    :visit(visitor, visit) => {
      state.prepare_for_campaign(id, visit.campaign)
      state.record_visit(id, visitor, visit, now)
      replies.ok
    }
    :purchase(order, purchase) =>
      replies.sold(order, purchase.cents, state.record_purchase(id, order, purchase, now))
    :refund(order, refund) =>
      replies.refunded(order, refund, state.record_refund(id, order, refund, now, max_entries))
    :tick(at) => {
      state.record_tick(id, at, now)
      replies.ok
    }
  }

  state.settle_due_sales(id)

  // This removes rows faster than events can add them, however busy the server is.
  state.remove_old_rows(id, 2)
  reply
}
