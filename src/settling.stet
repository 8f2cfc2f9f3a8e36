// Holds each sale until its book's time reaches the end of its wait, and then divides it.
part of state

// `book` has the purchase's time counted.
fn State.hold_sale(edit self, id: BookId, take book: Book, order: Name, purchase: Purchase) {
  held = HeldSale(purchase)
  shares = @as_settled(id, book, held).original.shares.size
  book.hold_sale(purchase.cents)
  book.count_held_shares(shares)

  @books.put(id, book)
  @remove_sale(book.client, (id, order))  // An old sale of this name may not have been removed yet.
  @held.insert((id, order), held)
  @held_by_buyer.insert(buyer_key((id, order), purchase), Listed {})
  @count_entries(book.client, held.entries() + shares)
}

// How many held sales have this new click in their windows, and no other on its campaign. They're
// counted without being read, so a lagging visit costs the same however many its visitor has.
fn State.shares_added_by(self, id: BookId, book: Book, visitor: Visitor, visit: Visit) -> Size {
  if book.settings.wait == 0s { return 0 }
  if @held_between(id, visitor, visit.at, book.window_end(visit.at)) == 0 { return 0 }
  (start, end) = sole_reach(visit, @trail(id, book, visitor), book)
  @held_between(id, visitor, start, end)
}

// The first and last times at which a purchase's window has this visit, and none of the trail's
// clicks on the same campaign. If there are no such times, the last is before the first.
fn sole_reach(visit: Visit, trail: [Visit], book: Book) -> (Moment, Moment) {
  var start = visit.at, end = book.window_end(visit.at)
  for click in trail {
    if click.campaign != visit.campaign { continue }
    if click.at <= visit.at {
      start = max(start, book.window_end(click.at) + 1us)
    } else {
      end = min(end, click.at - 1us)
    }
  }

  (start, end)
}

fn State.held_between(self, id: BookId, buyer: Visitor, start: Moment, end: Moment) -> Size {
  held = @held_by_buyer.all().under((id, buyer))
  held.from((id, buyer, start)).through((id, buyer, end)).count()
}

// ## Settling
// An event can make more sales due than one change should write. Until the rest have settled, their
// book takes no event, answers no request and removes no row, so no reply can tell.

pub const settled_entries_per_change = 1_000

// Settles due sales until they come to `limit` entries, and returns how much of that is left.
pub fn State.settle_due_sales(edit self, id: BookId, limit: Size) -> Size {
  claim @follows(old self, id)
  claim if (old self).is_settled(id) { identical(self, old self) }

  if @held.size() == 0 { return limit }
  book = @books.get(id) else return limit
  var entries = 0
  due = @due_sales(id, book, limit)
  for done, key in due {
    invariant @follows(old self, id) and @books.row(id)?.newest == book.newest
    invariant every other: SaleKey {
      @held.row(other) is none or @held.row(other) == (old @held).row(other)
    }

    invariant if done == 0 { entries == 0 and identical(self, old self) }

    sale = @settle_sale(id, key.1)
    @thin_overfull_trail(id, book, sale.purchase.visitor)
    entries += sale.entries()
    if entries >= limit { break }
  }

  if entries > 0 { @forget_if_overfull(id, book) }
  max(limit - entries, 0)
}

pub fn State.is_settling(self, id: BookId) -> Bool {
  claim result == not @is_settled(id)

  @held.size() > 0 and @books.get(id) is some(book) and @has_due_sales(id, book)
}

// Returns them all, or the earliest ones if there's a limit.
fn State.due_sales(self, id: BookId, book: Book, limit: Size? = none) -> List<SaleKey> {
  claim every key in result { key.0 == id and @is_due(key, book) }
  claim every order: Name {
    if @is_due((id, order), book) and limit != 0 { not result.is_empty() }
  }

  claim every order: Name {
    if @is_due((id, order), book) and limit is none { result.has((id, order)) }
  }

  end = book.due_through() else return []
  due = @held.all_by(it => it.time).under(id).through((id, end))
  keys = if limit is some(count) { due.limit(count).keys() } else { due.keys() }
  prove every key in keys { key.0 == id }
  prove every key in keys { @held.row(key) is some(held) and held.purchase.at <= end }
  prove every order: Name {
    if @held.row((id, order)) is some(held) and held.purchase.at <= end {
      if limit is some(count) { count == 0 or not keys.is_empty() } else { keys.has((id, order)) }
    }
  }

  keys
}

fn State.has_due_sales(self, id: BookId, book: Book) -> Bool {
  claim result == any order: Name { @is_due((id, order), book) }

  keys = @due_sales(id, book, limit: 1)
  not keys.is_empty()
}

fn State.has_due_sales_to(self, id: BookId, book: Book, buyer: Visitor) -> Bool {
  end = book.due_through() else return false
  @held_by_buyer.all().under((id, buyer)).through((id, buyer, end)).count() > 0
}

fn State.settle_sale(edit self, id: BookId, order: Name) -> Sale {
  proved require if @held.row((id, order)) is some(held) { not @is_waiting(id, held.purchase) }
  claim @follows(old self, id) and @books.row(id)?.newest == (old @books).row(id)?.newest

  // It needs no room.
  claim identical(@clicks, old @clicks) and identical(@entries_by_client, old @entries_by_client)

  // It happens once, since it takes a held sale and leaves a settled one.
  claim @held.row((id, order)) is none and @held.differs_only_at(old @held, (id, order))
  claim (old @sales).row((id, order)) is none and @sales.differs_only_at(old @sales, (id, order))
  claim @sales.row((id, order)) == result
  claim (old @books).row(id) is some(book)
    and (old @held).row((id, order)) is some(held)
    and result == (old self).as_settled(id, book, held)

  // What's left of it moves from the held total to its own campaigns, or to the unclaimed total.
  claim @has_moved_totals(old self, id, result.left.shares, 1)
  claim @has_dated_campaigns(old self, id, result)
  claim @has_moved_figures(
    old self,
    id,
    0,
    held: -result.left.cents,
    unclaimed: result.left.unclaimed(),
  )

  var book = @books.get(id) else panic("only a book's time settles a sale")
  held = @held_sale(id, order)
  sale = @as_settled(id, book, held)
  book.settle_sale(sale.left)
  book.count_held_shares(-sale.original.shares.size)

  @books.put(id, book)
  @held.remove((id, order))
  @held_by_buyer.remove(buyer_key((id, order), held.purchase))
  @sales.insert((id, order), sale)
  @update_totals(id, sale.left.shares, :add, book.retention_end(sale.purchase.at))
  proof share_is_within_amount(sale.left)
  sale
}

fn State.held_sale(self, id: BookId, order: Name) -> HeldSale {
  @held.get((id, order)) else panic("a due sale is held")
}

fn State.as_settled(self, id: BookId, book: Book, held: HeldSale) -> Sale {
  // It's divided among its own buyer's clicks, with the book's own settings.
  claim result.original == attribution.attribute(
    @clicks_since(id, held.purchase.visitor, held.purchase.at - book.settings.lookback.window),
    held.purchase.at,
    held.purchase.cents,
    book.settings.lookback,
  )

  claim splits.is_part_of(result.left, result.original)

  // No campaign earns without a click in the window.
  claim every share in result.original.shares {
    @has_click_in_window(id, book, held.purchase, share.campaign)
  }

  // After a leap in time its clicks may be old, but none is removed until it has settled.
  lookback = book.settings.lookback
  held.settle(
    @clicks_since(id, held.purchase.visitor, held.purchase.at - lookback.window),
    lookback,
  )
}
