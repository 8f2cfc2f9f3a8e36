// The terms that the state's claims share. They read the tables directly, and use none of the
// state's own lookups, though they do call a book's rules about time. A term that serves just one
// event, or the forecast of idle campaigns, follows that code.
part of state

spec fn State.has_click(self, id: BookId, visitor: Visitor, visit: Visit) -> Bool {
  @clicks.row((id, visitor, visit.at, visit.campaign)) is not none
}

// One of the visitor's own clicks ends a gap that has this time in it, or at either end.
spec fn State.has_gap_at(self, id: BookId, book: Book, visitor: Visitor, at: Moment) -> Bool {
  book.has_thinned(at) and any key: ClickKey {
    key.0 == id
      and key.1 == visitor
      and @clicks.row(key)?.gap_start is some(start)
      and start <= at <= key.2
  }
}

spec fn State.may_have_gap_at(self, id: BookId, book: Book, visitor: Visitor, at: Moment) -> Bool {
  @has_gap_at(id, book, visitor, at) or book.may_have_unrecorded_gap(at)
}

spec fn visit_of(key: ClickKey) -> Visit { Visit { at: key.2, campaign: key.3 } }

spec fn is_among(key: ClickKey, id: BookId, visitor: Visitor, clicks: [Visit]) -> Bool {
  key.0 == id and key.1 == visitor and clicks.has(visit_of(key))
}

// What a click's row becomes when this visitor's trail is thinned.
spec fn State.thinned_row(
  self,
  key: ClickKey,
  id: BookId,
  visitor: Visitor,
  thinning: Thinning,
) -> Click? {
  if thinning.spare.is_empty() { return @clicks.row(key) }
  if is_among(key, id, visitor, thinning.spare) { return none }
  @row_with_gap(key, id, visitor, thinning)
}

spec fn State.row_with_gap(
  self,
  key: ClickKey,
  id: BookId,
  visitor: Visitor,
  thinning: Thinning,
) -> Click? {
  click = try @clicks.row(key)
  start = thinning.gap_starts.get(visit_of(key)) else return click
  if key.0 == id and key.1 == visitor { Click { gap_start: start } } else { click }
}

// Just the spare clicks have been removed, their gaps are recorded, and the client has their
// entries back.
spec fn State.has_dropped(
  self,
  was: State,
  id: BookId,
  client: Str,
  visitor: Visitor,
  thinning: Thinning,
) -> Bool {
  (every key: ClickKey {
    @clicks.row(key) == was.thinned_row(key, id, visitor, thinning)
  })
    and if thinning.spare.is_empty() {
      @entries_by_client.row(client) == was.entries_by_client.row(client)
    } else {
      @has_used_entries(was, client, -thinning.spare.size)
    }
}

// The book is as it was, but has noted its horizon if any click was dropped.
spec fn State.has_marked_thinning(self, was: State, id: BookId, spare: [Visit]) -> Bool {
  @books.row(id) == if spare.is_empty() { was.books.row(id) } else { was.books.row(id)?.thinned() }
}

// The buyer clicked on the campaign, no later than the purchase and within the book's window.
spec fn State.has_click_in_window(
  self,
  id: BookId,
  book: Book,
  purchase: Purchase,
  campaign: Name,
) -> Bool {
  any visit: Visit {
    visit.campaign == campaign
      and @has_click(id, purchase.visitor, visit)
      and 0s <= purchase.at - visit.at <= book.settings.lookback.window
  }
}

// The sale of this name, unless the book's time has passed its retention period and the lateness.
spec fn State.live_sale(self, id: BookId, order: Name) -> Sale? {
  book = try @books.row(id)
  sale = try @sales.row((id, order))
  if book.newest is some(newest)
      and newest - sale.purchase.at > book.settings.retention + book.settings.lateness {
    none
  } else {
    sale
  }
}

// The book's time is that of this event or of a later one before it, and the event isn't from the
// future. So nothing expires early.
spec fn State.has_reached(self, was: State, id: BookId, at: Moment, now: Moment) -> Bool {
  was.books.row(id) is some(book)
    and at - now <= min(5m, book.settings.lateness)
    and @books.row(id)?.newest == max(at, book.newest else at)
}

// The book's time is earlier than the purchase's time plus the wait.
spec fn State.is_waiting(self, id: BookId, purchase: Purchase) -> Bool {
  @books.row(id) is some(book)
    and if book.newest is some(newest) { newest - purchase.at < book.settings.wait }
}

// The sale is held, though its wait is over by this book's time.
spec fn State.is_due(self, key: SaleKey, book: Book) -> Bool {
  @held.row(key) is some(held)
    and book.newest is some(newest)
    and newest - held.purchase.at >= book.settings.wait
}

// `book` has the saved book's client, settings and time, though its figures may have moved.
spec fn State.is_up_to_date(self, id: BookId, book: Book) -> Bool {
  @books.row(id) is some(saved)
    and (saved.client, saved.settings, saved.newest) == (book.client, book.settings, book.newest)
}

// The book is as it was, apart from its record of what has been removed.
spec fn State.has_same_book(self, was: State, id: BookId) -> Bool {
  @books.row(id)?.without_marks() == was.books.row(id)?.without_marks()
}

// The client has used this many more entries of its quota, or fewer if it's negative.
spec fn State.has_used_entries(self, was: State, client: Str, count: Int) -> Bool {
  @entries_by_client.row(client) is some(used)
    and used == (was.entries_by_client.row(client) else 0) + count
}

// Every sale whose wait is over has settled.
pub spec fn State.is_settled(self, id: BookId) -> Bool {
  @books.row(id) is none or every order: Name {
    if @held.row((id, order)) is some(held) { @is_waiting(id, held.purchase) }
  }
}

// ## Totals

spec fn is_unclaimed(receipt: Receipt) -> Bool {
  receipt.split is some(split) and split.shares.is_empty()
}

// A campaign's total under one model, as a flush shows it.
spec fn State.earned(self, id: BookId, campaign: Name, model: Model) -> Int {
  if @totals.row((id, campaign)) is some(total) { total.credit.under(model) } else { 0 }
}

spec fn share_of(shares: [Share], campaign: Name, model: Model) -> Int {
  shares.sum(share => if share.campaign == campaign { share.credit.under(model) } else { 0 })
}

// Each of the book's campaigns has moved by its own share, up if `sign` is 1 and down if it's -1.
spec fn State.has_moved_totals(self, was: State, id: BookId, shares: [Share], sign: Int) -> Bool {
  every campaign: Name {
    every model: Model {
      @earned(id, campaign, model)
        == was.earned(id, campaign, model) + sign * share_of(shares, campaign, model)
    }
  }
}

// No figure that a flush shows has moved.
spec fn State.has_same_figures(self, was: State, id: BookId) -> Bool {
  @has_moved_totals(was, id, [], 1)
    and if was.books.row(id) is some(before) and @books.row(id) is some(after) {
      (after.sold, after.refunded, after.unclaimed, after.held)
        == (before.sold, before.refunded, before.unclaimed, before.held)
    }
}

// The book's figures have moved by these amounts.
spec fn State.has_moved_figures(
  self,
  was: State,
  id: BookId,
  refunded: Int,
  held: Int,
  unclaimed: Int,
) -> Bool {
  was.books.row(id) is some(before)
    and @books.row(id) is some(after)
    and after.sold == before.sold
    and after.refunded == before.refunded + refunded
    and after.held == before.held + held
    and after.unclaimed == before.unclaimed + unclaimed
}

// ## Forgetting campaigns

// The book has a click on the campaign whose window ends then, or a sale that lists it whose
// retention period does.
spec fn State.needs(self, id: BookId, settings: Settings, campaign: Name, end: Moment) -> Bool {
  (any key: ClickKey {
    key.0 == id
      and @clicks.row(key) is not none
      and key.3 == campaign
      and end == key.2 + settings.lookback.window
  })
    or any key: SaleKey {
      key.0 == id
        and @sales.row(key) is some(sale)
        and sale.original.shares.any(share => share.campaign == campaign)
        and end == sale.purchase.at + settings.retention
    }
}

spec fn reaches(ends: Map<Name, Moment>, campaign: Name, end: Moment) -> Bool {
  ends.get(campaign) is some(last) and end <= last
}

// The campaign has a total, and that isn't dated to go before `end`.
spec fn State.lists_until(self, id: BookId, campaign: Name, end: Moment) -> Bool {
  @totals.row((id, campaign)) is some(total) and end <= (total.needed_until else end)
}

// No campaign has been forgotten, or can be, while the book keeps a click on it or a sale that
// lists it.
spec fn State.lists_needed_campaigns(self, id: BookId) -> Bool {
  book = @books.row(id) else return true
  (every key: ClickKey {
    if key.0 == id and @clicks.row(key) is not none and book.keeps_visit(key.2) {
      @lists_until(id, key.3, key.2 + book.settings.lookback.window)
    }
  })
    and every order: Name {
      if @live_sale(id, order) is some(sale) {
        every share in sale.original.shares {
          @lists_until(id, share.campaign, sale.purchase.at + book.settings.retention)
        }
      }
    }
}

// Each of these shares' campaigns that has a date is now kept until `end`, and no other date has
// moved.
spec fn State.has_moved_dates(self, was: State, id: BookId, shares: [Share], end: Moment?) -> Bool {
  every campaign: Name {
    before = was.totals.row((id, campaign))?.needed_until
    after = @totals.row((id, campaign))?.needed_until
    if before is some(earlier)
        and end is some(later)
        and shares.any(share => share.campaign == campaign) {
      after == max(earlier, later)
    } else {
      after == before
    }
  }
}

// The sale's campaigns are kept for its retention period, and no total is added or removed.
spec fn State.has_dated_campaigns(self, was: State, id: BookId, sale: Sale) -> Bool {
  was.books.row(id) is some(book)
    and @has_moved_dates(was, id, sale.left.shares, sale.purchase.at + book.settings.retention)
    and every key: (BookId, Name) { @totals.row(key)?.book == was.totals.row(key)?.book }
}

// The campaign has no credit, and its date says that the book needs it no more.
spec fn State.is_dated_idle(self, id: BookId, book: Book, campaign: Name) -> Bool {
  @totals.row((id, campaign)) is some(total)
    and total.credit == Credit {}
    and total.needed_until is some(end)
    and book.is_late(end)
}

// The total is as it was, but dated to just before the book's horizon.
spec fn State.has_redated(self, was: State, key: (BookId, Name), book: Book) -> Bool {
  was.totals.row(key) is some(total)
    and book.horizon() is some(horizon)
    and @totals.row(key) == Total { ..total, needed_until: horizon - 1us }
}

// ## Removed rows

// None of the book's clicks or sales is waiting to be removed.
spec fn State.keeps_all_rows(self, id: BookId, book: Book) -> Bool {
  (every key: ClickKey {
    if key.0 == id and @clicks.row(key) is not none { book.keeps_visit(key.2) }
  })
    and every order: Name {
      if @sales.row((id, order)) is some(sale) { book.keeps_sale(sale.purchase.at) }
    }
}

// The book's record of what it has removed has only grown, and only by times that are late.
spec fn State.keeps_marks(self, was: State, id: BookId) -> Bool {
  if was.books.row(id) is some(before) and @books.row(id) is some(after) {
    after.extends_marks_of(before)
  }
}

// Each click that's gone is on that record, as forgotten or as dropped from a full trail.
spec fn State.marks_removed_clicks(self, was: State, id: BookId) -> Bool {
  every key: ClickKey {
    if key.0 == id
        and was.clicks.row(key) is not none
        and @clicks.row(key) is none
        and @books.row(id) is some(book) {
      book.has_forgotten(key.2 + book.settings.lookback.window) or book.has_thinned(key.2)
    }
  }
}

// The book has this purchase, or knows that it may have forgotten a sale whose retention period
// ends as late. So its order's name can't be counted again within that period.
spec fn State.knows(self, id: BookId, order: Name, purchase: Purchase) -> Bool {
  @sales.row((id, order))?.purchase == purchase
    or @held.row((id, order))?.purchase == purchase
    or if @books.row(id) is some(book) { book.has_forgotten(purchase.at + book.settings.retention) }
}

spec fn State.knows_sales(self, was: State, id: BookId) -> Bool {
  every order: Name {
    (if was.sales.row((id, order)) is some(sale) { @knows(id, order, sale.purchase) })
      and if was.held.row((id, order)) is some(held) { @knows(id, order, held.purchase) }
  }
}

// ## Keeping clients apart

// The client whose book this is, or was if it has been dropped.
pub spec fn State.owner(self, id: BookId) -> Text? {
  if @books.row(id) is some(book) { book.client } else { @dropped.row(id)?.client }
}

// Every other book's rows are as they were, and so is every other client's quota.
pub spec fn State.differs_only_in(self, was: State, id: BookId) -> Bool {
  (every other: BookId {
    other == id
      or (identical(@books.row(other), was.books.row(other))
        and identical(@dropped.row(other), was.dropped.row(other)))
  })
    and (every key: ClickKey {
      key.0 == id or identical(@clicks.row(key), was.clicks.row(key))
    })
    and (every key: SaleKey {
      key.0 == id or identical(@sales.row(key), was.sales.row(key))
    })
    and (every key: SaleKey { key.0 == id or identical(@held.row(key), was.held.row(key)) })
    and (every key: BuyerKey {
      key.0 == id or identical(@held_by_buyer.row(key), was.held_by_buyer.row(key))
    })
    and (every key: (BookId, Name) {
      key.0 == id or identical(@totals.row(key), was.totals.row(key))
    })
    and (every client: Text {
      was.owner(id) == client or @entries_by_client.row(client) == was.entries_by_client.row(client)
    })
}

// The book is still the same client's, with the same settings, and its time hasn't gone back.
pub spec fn State.keeps_book(self, was: State, id: BookId) -> Bool {
  (@owner(id) is none or @owner(id) == was.owner(id))
    and match (was.books.row(id), @books.row(id)) {
      (some(before), some(after)) => (after.client, after.name, after.settings)
          == (before.client, before.name, before.settings)
        and if before.newest is some(earlier) { after.newest is some(later) and later >= earlier }
      (none, none) => true
      else => false
    }
}

// ## Any series of events

// Each sale that can still be refunded is still there, with its original shares.
spec fn State.keeps_sales(self, was: State, id: BookId) -> Bool {
  every order: Name {
    if was.sales.row((id, order)) is some(sale)
        and @books.row(id) is some(book)
        and book.keeps_sale(sale.purchase.at) {
      @sales.row((id, order)) is some(kept)
        and kept.purchase == sale.purchase
        and kept.original == sale.original
    }
  }
}

// Each held sale is still held, or its wait is over and it has settled. It may since have been
// forgotten.
spec fn State.keeps_held_sales(self, was: State, id: BookId) -> Bool {
  every order: Name {
    if was.held.row((id, order)) is some(held)
        and @books.row(id) is some(book)
        and book.keeps_sale(held.purchase.at) {
      @held.row((id, order))?.purchase == held.purchase
        or (not @is_waiting(id, held.purchase)
          and @sales.row((id, order))?.purchase == held.purchase)
    }
  }
}

// No campaign has gained more than the book has sold and no longer holds, or lost more than it has
// refunded.
spec fn State.bounds_totals(self, was: State, id: BookId) -> Bool {
  if was.books.row(id) is some(before) and @books.row(id) is some(after) {
    every campaign: Name {
      every model: Model {
        before.refunded - after.refunded
          <= @earned(id, campaign, model) - was.earned(id, campaign, model)
          <= (after.sold - after.held) - (before.sold - before.held)
      }
    }
  }
}

// What's true of any event or sweep in a book, and of any series of them.
pub spec fn State.follows(self, was: State, id: BookId) -> Bool {
  @differs_only_in(was, id)
    and @keeps_book(was, id)
    and @keeps_sales(was, id)
    and @keeps_held_sales(was, id)
    and @keeps_marks(was, id)
    and @marks_removed_clicks(was, id)
    and @knows_sales(was, id)
    and @bounds_totals(was, id)
    and if was.lists_needed_campaigns(id) { @lists_needed_campaigns(id) }
}

proof fn share_is_within_amount(split: Split) {
  claim every campaign: Name {
    every model: Model { 0 <= share_of(split.shares, campaign, model) <= split.cents }
  }
}
