// Records a purchase as a sale, and looks sales up.
part of state

pub fn State.record_purchase(
  edit self,
  id: BookId,
  order: Name,
  purchase: Purchase,
  now: Moment,
) -> Receipt {
  spec is_new = succeeds and not result.is_repeat
  claim if not is_new { identical(self, old self) }
  claim @follows(old self, id) and identical(@clicks, old @clicks)
  claim @sales.differs_only_at(old @sales, (id, order))

  // An order that's still kept is never counted again. The same purchase gets the same shares.
  claim match (old self).kept_order(id, order) {
    some((earlier, split)) => succeeds == (earlier == purchase)
      and if succeeds { result.is_repeat and result.split == split }
    none => succeeds == is_new and if (old self).must_accept_purchase(id, purchase, now) { is_new }
  }

  claim if is_new { (old self).may_accept_purchase(id, order, purchase) }
  claim if is_new { @has_reached(old self, id, purchase.at, now) }
  claim if is_new { @has_counted_purchase(old self, id, order, purchase, result) }
  claim if is_new {
    match result.split {
      some(split) => @has_saved_sale(old self, id, order, purchase, split)
      none => @has_held_sale(old self, id, order, purchase)
    }
  }

  // It's divided among the buyer's trail with the book's own settings. If it's held, the book just
  // counts the shares that it would have now.
  claim if is_new and (old @books).row(id) is some(was) and @books.row(id) is some(book) {
    (at, buyer, lookback) = (purchase.at, purchase.visitor, was.settings.lookback)
    if result.split is some(split) {
      split
        == attribution.attribute((old self).trail(id, book, buyer), at, purchase.cents, lookback)
    } else {
      clicks = (old self).clicks_since(id, buyer, at - lookback.window)
      book.held_shares - was.held_shares
        == attribution.attribute(clicks, at, purchase.cents, lookback).shares.size
    }
  }

  var book = @book(id)
  if @kept_sale(id, book, order) is some(earlier) {
    if earlier.purchase != purchase { fail Rejection.conflict }
    return Receipt { split: earlier.original, is_repeat: true }
  }

  if @held.get((id, order)) is some(earlier) {
    if earlier.purchase != purchase { fail Rejection.conflict }
    return Receipt { split: none, is_repeat: true }
  }

  // Part of a late purchase's trail may be gone, so it would be divided wrongly.
  if book.is_late(purchase.at) { fail Rejection.late }

  // A longer lateness doesn't bring that back, or a sale that this may be a repeat of.
  if book.has_forgotten(purchase.at) or @is_among_thinned(id, book, purchase.visitor, purchase.at) {
    fail Rejection.late
  }

  book.advance(purchase.at, now)
  if book.holds_sale(purchase.at) {
    @hold_sale(id, book, order, purchase)
    return Receipt { split: none, is_repeat: false }
  }

  sale = Sale(purchase, @trail(id, book, purchase.visitor), book.settings.lookback)
  book.add_sale(sale.original)

  @books.put(id, book)
  @remove_sale(book.client, (id, order))  // An old sale of this name may not have been removed yet.
  @sales.insert((id, order), sale)
  @count_entries(book.client, sale.entries())
  @update_totals(id, sale.original.shares, :add, book.retention_end(purchase.at))
  proof share_is_within_amount(sale.original)
  Receipt { split: sale.original, is_repeat: false }
}

pub fn State.balance(self, id: BookId, order: Name) -> Balance {
  claim match @live_sale(id, order) {
    some(sale) => succeeds
      and result == Balance { sold: sale.purchase.cents, net: sale.left.cents, left: sale.left }
    none => if @books.row(id) is not none and @held.row((id, order)) is some(held) {
      succeeds and result == Balance { sold: held.purchase.cents, net: held.net(), left: none }
    } else {
      fails
    }
  }

  if @kept_sale(id, @book(id), order) is some(sale) {
    return Balance { sold: sale.purchase.cents, net: sale.left.cents, left: sale.left }
  }

  held = @held.get((id, order)) else fail Rejection.no_sale
  Balance { sold: held.purchase.cents, net: held.net(), left: none }
}

// A sale that's waiting to be removed counts as gone, so no reply depends on when that happens.
fn State.kept_sale(self, id: BookId, book: Book, order: Name) -> Sale? {
  sale = try @sales.get((id, order))
  if book.keeps_sale(sale.purchase.at) { sale } else { none }
}

// ## Which purchases count

// The purchase that the book keeps under this name, and its original shares unless it's held.
spec fn State.kept_order(self, id: BookId, order: Name) -> (Purchase, Split?)? {
  if @books.row(id) is none { return none }
  if @live_sale(id, order) is some(sale) { return (sale.purchase, some(sale.original)) }
  held = try @held.row((id, order))
  (held.purchase, none)
}

// It's on time, after all that the book has forgotten, and in no gap in its visitor's trail. If its
// order's name has counted before, it's dated after that sale's retention period. The book knows of
// such a sale even once it has been removed (see `follows`).
spec fn State.may_accept_purchase(self, id: BookId, order: Name, purchase: Purchase) -> Bool {
  @books.row(id) is some(book)
    and not book.is_late(purchase.at)
    and not book.has_forgotten(purchase.at)
    and not @has_gap_at(id, book, purchase.visitor, purchase.at)
    and every first: Purchase {
      if @knows(id, order, first) { purchase.at > first.at + book.settings.retention }
    }
}

// Nothing is against a new order: not its time, a gap that an earlier build may have left, or the
// size of the book's total.
spec fn State.must_accept_purchase(self, id: BookId, purchase: Purchase, now: Moment) -> Bool {
  @books.row(id) is some(book)
    and purchase.at <= now
    and not book.is_late(purchase.at)
    and not book.has_forgotten(purchase.at)
    and not @may_have_gap_at(id, book, purchase.visitor, purchase.at)
    and book.sold + purchase.cents <= Int.max_value()
}

// ## What a new purchase does

// Its wait isn't over, so no campaign gains from it yet.
spec fn State.has_held_sale(self, was: State, id: BookId, order: Name, purchase: Purchase) -> Bool {
  @is_waiting(id, purchase)
    and @held.row((id, order)) == HeldSale(purchase)
    and @held.differs_only_at(was.held, (id, order))
    and @sales.row((id, order)) is none
    and identical(@totals, was.totals)
}

// Its wait is over, so it's saved with its shares, and each campaign's total goes up by its own. No
// campaign earns without a click in the window.
spec fn State.has_saved_sale(
  self,
  was: State,
  id: BookId,
  order: Name,
  purchase: Purchase,
  split: Split,
) -> Bool {
  not @is_waiting(id, purchase)
    and identical(@held, was.held)
    and @live_sale(id, order) is some(sale)
    and sale.purchase == purchase
    and sale.original == split
    and sale.refunds.is_empty()
    and @has_moved_totals(was, id, split.shares, 1)
    and was.books.row(id) is some(book)
    and @books.row(id)?.held_shares == book.held_shares
    and every share in split.shares { was.has_click_in_window(id, book, purchase, share.campaign) }
}

// The book's figures go up by the sale. It uses an entry for itself and for each share that it has,
// or would if it settled now. It frees those of an old sale of this name, which the book records as
// forgotten.
spec fn State.has_counted_purchase(
  self,
  was: State,
  id: BookId,
  order: Name,
  purchase: Purchase,
  receipt: Receipt,
) -> Bool {
  (some(before), some(after)) = (was.books.row(id), @books.row(id)) else return false
  shares = receipt.split?.shares.size else (after.held_shares - before.held_shares)
  (freed, forgotten_through) = match was.sales.row((id, order)) {
    some(replaced) => {
      end = before.retention_end(replaced.purchase.at)
      (replaced.entries(), some(max(end, before.forgotten_through else end)))
    }
    none => (0, before.forgotten_through)
  }

  after.sold == before.sold + purchase.cents
    and after.refunded == before.refunded
    and after.unclaimed
      == before.unclaimed + (if is_unclaimed(receipt) { purchase.cents } else { 0 })
    and after.held == before.held + (if receipt.split is none { purchase.cents } else { 0 })
    and @has_used_entries(was, before.client, 1 + shares - freed)
    and after.forgotten_through == forgotten_through
    and (after.is_crowded, after.gaps_before) == (before.is_crowded, before.gaps_before)
}
