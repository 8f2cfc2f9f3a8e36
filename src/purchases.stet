// Records a purchase as a sale, and looks sales up.
part of state

pub fn State.record_purchase(
  edit self,
  id: BookId,
  order: Name,
  purchase: Purchase,
  now: Moment,
) -> Receipt {
  claim if fails or result.is_repeat { identical(self, old self) }
  claim @follows(old self, id) and identical(@clicks, old @clicks)
  claim @sales.differs_only_at(old @sales, (id, order))

  // An order that's still kept is never counted again. If it's the same purchase, it gets the
  // shares that it got before.
  claim match (old self).live_sale(id, order) {
    some(earlier) => succeeds == (earlier.purchase == purchase)
      and if succeeds { result.is_repeat and result.split == earlier.original }
    none => match (old @held).row((id, order)) {
      some(earlier) => (if succeeds {
        earlier.purchase == purchase and result.is_repeat and result.split is none
      }) and if earlier.purchase == purchase and @books.row(id) is not none { succeeds }
      none => if succeeds { not result.is_repeat }
    }
  }

  // Nor is one that has been forgotten. It's late by then (see `Book.keeps_sale`), and if the
  // lateness is raised, the book still knows of it (see `follows`).
  spec is_new = succeeds and not result.is_repeat
  claim if is_new {
    (old @books).row(id) is some(book)
      and not book.is_late(purchase.at)
      and not book.has_forgotten(purchase.at)
      and not (old self).knows(id, order, purchase)
  }

  // An order's name counts for a second sale only if that's dated after the first one's retention
  // period.
  claim if is_new and (old @books).row(id) is some(book) {
    every first: Purchase {
      if (old self).knows(id, order, first) { purchase.at > first.at + book.settings.retention }
    }
  }

  // None is accepted in a gap in its visitor's trail.
  claim if is_new and (old @books).row(id) is some(book) {
    not (old self).has_gap_at(id, book, purchase.visitor, purchase.at)
  }

  // A new order is accepted if it's on time, after all that the book has forgotten and in no gap in
  // its own visitor's trail, and the book has room for its amount.
  claim if (old @books).row(id) is some(book) and (old self).live_sale(id, order) is none {
    if (old @held).row((id, order)) is none
        and purchase.at <= now
        and not book.is_late(purchase.at)
        and not book.has_forgotten(purchase.at)
        and not (old self).may_have_gap_at(id, book, purchase.visitor, purchase.at)
        and book.sold + purchase.cents <= Int.max_value() {
      succeeds
    }
  }

  // It's held just if its wait isn't over, and then no campaign gains from it yet.
  spec is_held = is_new and result.split is none
  claim if is_new { is_held == @is_waiting(id, purchase) }
  claim if is_held {
    @held.row((id, order)) == HeldSale(purchase)
      and @held.differs_only_at(old @held, (id, order))
      and @sales.row((id, order)) is none
      and identical(@totals, old @totals)
  } else {
    identical(@held, old @held)
  }

  // Otherwise it's divided among the buyer's trail with the book's own settings, and saved with
  // those shares.
  claim if is_new and not is_held {
    (old @books).row(id) is some(was)
      and @books.row(id) is some(book)
      and result.split == attribution.attribute(
        (old self).trail(id, book, purchase.visitor),
        purchase.at,
        purchase.cents,
        was.settings.lookback,
      )
  }

  claim if is_new and not is_held {
    @live_sale(id, order) is some(sale)
      and sale.purchase == purchase
      and sale.original == result.split
      and sale.refunds.is_empty()
  }

  // Each campaign's total goes up by its own share, and the book's by the sale.
  claim if is_new and result.split is some(split) {
    @has_moved_totals(old self, id, split.shares, 1)
  }

  claim if is_new { @has_reached(old self, id, purchase.at, now) }
  claim if is_new {
    (old @books).row(id) is some(was)
      and @books.row(id) is some(book)
      and book.sold == was.sold + purchase.cents
      and book.refunded == was.refunded
      and book.unclaimed == was.unclaimed + (if is_unclaimed(result) { purchase.cents } else { 0 })
      and book.held == was.held + (if is_held { purchase.cents } else { 0 })
  }

  // It uses an entry for itself and for each share that it has, or would if it settled now. It
  // frees those of an old sale of this name, which the book records as forgotten.
  claim if is_new and (old @books).row(id) is some(was) and @books.row(id) is some(book) {
    replaced = (old @sales).row((id, order))
    shares = result.split?.shares.size else (book.held_shares - was.held_shares)
    freed = if replaced is some(sale) { sale.entries() } else { 0 }
    @entries_by_client.row(was.client) is some(used)
      and used == ((old @entries_by_client).row(was.client) else 0) + 1 + shares - freed
      and (book.is_crowded, book.gaps_before) == (was.is_crowded, was.gaps_before)
      and book.forgotten_through
        == if replaced is some(sale) {
          end = was.retention_end(sale.purchase.at)
          some(max(end, was.forgotten_through else end))
        } else {
          was.forgotten_through
        }
      and book.held_shares - was.held_shares
        == if is_held {
          attribution.attribute(
            (old self).clicks_since(
              id,
              purchase.visitor,
              purchase.at - was.settings.lookback.window,
            ),
            purchase.at,
            purchase.cents,
            was.settings.lookback,
          ).shares.size
        } else {
          0
        }
  }

  // No campaign earns without a click in the window.
  claim if is_new and result.split is some(split) {
    every share in split.shares { (old self).led_to(id, share.campaign, purchase) }
  }

  var book = @book(id)
  if @kept_sale(id, book, order) is some(earlier) {
    if earlier.purchase != purchase { fail Rejection.conflict }
    return Receipt { split: earlier.original, is_repeat: true }
  }

  if @held.get((id, order)) is some(earlier) {
    if earlier.purchase != purchase { fail Rejection.conflict }
    return Receipt { split: none, is_repeat: true }
  }

  // Part of a late purchase's trail may be gone, so it would be divided wrongly.
  if book.is_late(purchase.at) { fail Rejection.late }

  // A longer lateness doesn't bring that back, or a sale that this may be a repeat of.
  if book.has_forgotten(purchase.at) or @is_among_thinned(id, book, purchase.visitor, purchase.at) {
    fail Rejection.late
  }

  book.advance(purchase.at, now)
  if book.holds_sale(purchase.at) {
    @hold_sale(id, book, order, purchase)
    return Receipt { split: none, is_repeat: false }
  }

  sale = Sale(purchase, @trail(id, book, purchase.visitor), book.settings.lookback)
  book.add_sale(sale.original)

  @books.put(id, book)
  @remove_sale(book.client, (id, order))  // An old sale of this name may not have been removed yet.
  @sales.insert((id, order), sale)
  @count_entries(book.client, sale.entries())
  @update_totals(id, sale.original.shares, :add, book.retention_end(purchase.at))
  proof share_is_within_amount(sale.original)
  Receipt { split: sale.original, is_repeat: false }
}

pub fn State.balance(self, id: BookId, order: Name) -> Balance {
  claim match @live_sale(id, order) {
    some(sale) => succeeds
      and result == Balance { sold: sale.purchase.cents, net: sale.left.cents, left: sale.left }
    none => if @books.row(id) is not none and @held.row((id, order)) is some(held) {
      succeeds and result == Balance { sold: held.purchase.cents, net: held.net(), left: none }
    } else {
      fails
    }
  }

  if @kept_sale(id, @book(id), order) is some(sale) {
    return Balance { sold: sale.purchase.cents, net: sale.left.cents, left: sale.left }
  }

  held = @held.get((id, order)) else fail Rejection.no_sale
  Balance { sold: held.purchase.cents, net: held.net(), left: none }
}

// A sale that's waiting to be removed counts as gone, so no reply depends on when that happens.
fn State.kept_sale(self, id: BookId, book: Book, order: Name) -> Sale? {
  sale = try @sales.get((id, order))
  if book.keeps_sale(sale.purchase.at) { sale } else { none }
}
