// Applies a stream's events to the state. Nothing here waits, so its tests need no server.
import ./books { BookId }
import ./protocol { Event }
import ./replies
import ./state { State, settled_entries_per_change }

// A sale's reply grows with its shares, so this bounds how many of them one change handles.
const batch_reply_bytes = 128 << 10

// Applies events from the start of the batch, and returns their replies and how many they were.
// It stops once the replies are large, the client is out of room or too many sales are due. Only
// the last two can make it apply none.
pub fn apply_batch(
  edit state: State,
  id: BookId,
  batch: [Event],
  now: Moment,
  max_entries: Size,
) -> (Text, Size) {
  claim state.follows(old state, id)

  var text = "", allowance = state.settle_due_sales(id, settled_entries_per_change)
  for done, event in batch {
    invariant state.follows(old state, id)

    if text.size >= batch_reply_bytes or state.is_settling(id) { return (text, done) }
    if always_needs_room(event) and state.is_out_of_room(id, max_entries) { return (text, done) }
    reply = apply(edit state, id, event, now, max_entries) catch reason {
      if reason is :full { return (text, done) }
      text.add(replies.rejected(reason))

      // This refusal may have read every held sale, so other clients' changes get a turn.
      if reason is :many_campaigns | :many_clicks
          and event is :visit(_, visit)
          and state.needs_forecast(id, visit.campaign) {
        return (text, done + 1)
      }

      continue
    }

    text.add(reply)
    allowance = state.settle_due_sales(id, allowance)

    // This removes rows faster than events can add them, however busy the server is.
    state.remove_old_rows(id, 2)
  }

  (text, batch.size)
}

// Whether a refund needs room depends on its sale, and a tick is how room is made.
fn always_needs_room(event: Event) -> Bool {
  match event {
    :visit(_, _) | :purchase(_, _) => true
    :refund(_, _) | :tick(_) => false
  }
}

// Returns the reply. An event that's rejected changes nothing, so the others can still be saved.
fn apply(edit state: State, id: BookId, event: Event, now: Moment, max_entries: Size) -> Text {
  proved require state.is_settled(id)
  claim state.follows(old state, id)

  match event {
    :visit(visitor, visit) => {
      state.prepare_for_campaign(id, visit.campaign)
      state.record_visit(id, visitor, visit, now)
      replies.ok
    }
    :purchase(order, purchase) =>
      replies.sold(order, purchase.cents, state.record_purchase(id, order, purchase, now))
    :refund(order, refund) =>
      replies.refunded(order, refund, state.record_refund(id, order, refund, now, max_entries))
    :tick(at) => {
      state.record_tick(id, at, now)
      replies.ok
    }
  }
}
