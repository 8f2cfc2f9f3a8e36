// The terms that state.stet's claims use. They read the tables directly, and share no lookup with
// the code that they judge.
part of state

spec fn State.has_click(self, id: BookId, visitor: Visitor, visit: Visit) -> Bool {
  @clicks.row((id, visitor, visit.at, visit.campaign)) is not none
}

// The buyer clicked on the campaign, no later than the purchase and within the book's own window.
spec fn State.led_to(self, id: BookId, campaign: Name, purchase: Purchase) -> Bool {
  @books.row(id) is some(book) and any visit: Visit {
    visit.campaign == campaign
      and @has_click(id, purchase.visitor, visit)
      and 0s <= purchase.at - visit.at <= book.settings.lookback.window
  }
}

// The sale of this name, unless the book's time has passed its retention period and the lateness.
spec fn State.live_sale(self, id: BookId, order: Name) -> Sale? {
  book = try @books.row(id)
  sale = try @sales.row((id, order))
  if book.newest is some(newest)
      and newest - sale.purchase.at > book.settings.retention + book.settings.lateness {
    none
  } else {
    sale
  }
}

// ## Totals

// A campaign's total under one model, as a flush shows it.
spec fn State.earned(self, id: BookId, campaign: Name, model: Model) -> Int {
  if @totals.row((id, campaign)) is some(total) { total.credit.under(model) } else { 0 }
}

spec fn share_of(shares: [Share], campaign: Name, model: Model) -> Int {
  shares.sum(share => if share.campaign == campaign { share.credit.under(model) } else { 0 })
}

// Each of the book's campaigns has moved by its own share, up if `sign` is 1 and down if it's -1.
spec fn State.has_moved_totals(self, was: State, id: BookId, shares: [Share], sign: Int) -> Bool {
  every campaign: Name {
    every model: Model {
      @earned(id, campaign, model)
        == was.earned(id, campaign, model) + sign * share_of(shares, campaign, model)
    }
  }
}
