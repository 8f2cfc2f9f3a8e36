// Applies a stream's events to the state. Nothing here waits, so its tests need no server.
import ./books { BookId }
import ./protocol { Event }
import ./replies
import ./state { State }

// Returns the reply. An event that's rejected changes nothing.
pub fn apply(edit state: State, id: BookId, event: Event) -> Text {
  record(edit state, id, event) catch reason { replies.rejected(reason) }
}

fn record(edit state: State, id: BookId, event: Event) -> Text {
  match event {
    :visit(visitor, visit) => {
      state.record_visit(id, visitor, visit)
      replies.ok
    }
    :purchase(order, purchase) => replies.sold(order, state.record_purchase(id, order, purchase))
    :refund(order, refund) =>
      replies.refunded(order, refund.name, state.record_refund(id, order, refund))
  }
}
