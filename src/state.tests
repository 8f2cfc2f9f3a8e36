// These tests break each rule in `State.rules` on purpose, which no event does.
import ./books { Lookback }

const id: BookId = BookId(1)

// Returns whether the rules allow this edit, in a book where search has earned the sale A-1.
fn is_allowed(make_edit: fn(edit State) fails Rejection) -> Bool {
  lookback = Lookback { window: 1h, repeat_gap: 0s, half_life: 1h }
  var before = State.new()
  _ = before.open_book("acme", "shop", Settings { lookback, retention: 1h, lateness: 0s })
  before.record_visit(id, Visitor(7), Visit { at: Moment.epoch(), campaign: "search" })
  sell(edit before, "A-1")

  var after = copy before, tx = saved_state.fake_tx("", Moment.epoch())
  make_edit(edit after)
  saved_state.run_rules(before, after, edit tx)
  tx.broken_rule is none
}

fn sell(edit state: State, order: Name) {
  purchase = Purchase { at: Moment.epoch(), visitor: Visitor(7), cents: 100 }
  _ = state.record_purchase(id, order, purchase)
}

test "a campaign's total can't change without a sale" {
  expect is_allowed(state => sell(edit state, "A-2"))

  credit = each(Credit { first: 1 }, Credit { last: 1 }, Credit { equal: 1 }, Credit { recency: 1 })
  gift = Share { campaign: "search", credit }
  expect not is_allowed(
    state => state.update_totals(id, [gift], (total, share) => total.plus(share))
  )
}
