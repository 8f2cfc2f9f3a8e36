// Records a refund of a settled sale, or of one that's still held.
part of state

pub fn State.record_refund(
  edit self,
  id: BookId,
  order: Name,
  refund: Refund,
  now: Moment,
  max_entries: Size,
) -> Receipt {
  claim if fails or result.is_repeat { identical(self, old self) }
  claim @follows(old self, id) and identical(@clicks, old @clicks)
  claim @sales.differs_only_at(old @sales, (id, order))

  // No campaign is added or forgotten, and none is kept for longer unless the sale settles.
  claim every key: (BookId, Name) { @totals.row(key)?.book == (old @totals).row(key)?.book }
  claim if (old @sales).row((id, order)) is none and @sales.row((id, order)) is some(settled) {
    @has_dated_campaigns(old self, id, settled)
  } else {
    @has_moved_dates(old self, id, [], none)
  }

  // A held sale too accepts a refund of all that's left, and a partial one only if there's room.
  claim if (old @books).row(id) is some(book)
      and (old self).live_sale(id, order) is none
      and (old @held).row((id, order)) is some(held) {
    has_room = ((old @entries_by_client).row(book.client) else 0) < max_entries
    is_rest = refund.cents + held.refunds.sum(earlier => earlier.cents) == held.purchase.cents
    is_valid = held.refunds.all(earlier => earlier.name != refund.name)
      and 0s <= refund.at - held.purchase.at <= book.settings.retention
    (if succeeds and not result.is_repeat { is_valid and (has_room or is_rest) })
      and (if is_valid and is_rest and refund.at <= now { succeeds and not result.is_repeat })
  }

  // A refund needs a sale of this name in this book. If the sale has had it already, it's a repeat.
  // The claims from here on are about a settled sale, and `refund_held_sale` has the others.
  spec is_new = succeeds and not result.is_repeat and (old self).live_sale(id, order) is not none
  claim match (old self).live_sale(id, order) {
    some(sale) => if succeeds {
      result.is_repeat == sale.refunds.any(earlier => earlier.name == refund.name)
    }
    none => fails or (old @held).row((id, order)) is not none
  }

  claim if (old @books).row(id) is some(book) and (old self).live_sale(id, order) is some(sale) {
    is_in_time = 0s <= refund.at - sale.purchase.at <= book.settings.retention
    is_full = sale.refunds.is_empty() and refund.cents == sale.purchase.cents

    // It counts only within the book's own retention period. There a full refund is accepted, and
    // reverses exactly the original shares.
    (if is_new { is_in_time })
      and (if is_in_time and is_full and refund.at <= now {
        is_new and result.split == sale.original
      })
  }

  // A client that's out of room can make no new refund that leaves some of its sale. But a refund
  // of all that's left is accepted, and one that's sent again isn't told `full`.
  claim if (old @books).row(id) is some(book) and (old self).live_sale(id, order) is some(sale) {
    has_room = ((old @entries_by_client).row(book.client) else 0) < max_entries
    is_rest = refund.cents == sale.left.cents
    is_valid = sale.refunds.all(earlier => earlier.name != refund.name)
      and 0s <= refund.at - sale.purchase.at <= book.settings.retention
    (if is_new { has_room or is_rest })
      and (if is_valid and is_rest and refund.at <= now { is_new })
      and (if fails :full { is_valid and refund.cents < sale.left.cents and not has_room })
  }

  // It comes out of what that sale had left, in proportion, and the sale remembers it.
  claim if is_new {
    (old self).live_sale(id, order) is some(was)
      and @sales.row((id, order)) is some(sale)
      and result.split is some(split)
      and split.cents == refund.cents
      and splits.is_sum(was.left, split, sale.left)
      and (every model: Model { splits.is_in_proportion(split, was.left.shares, model) })
      and sale.refunds == was.refunds + [refund]
      and sale.purchase == was.purchase
      and sale.original == was.original
  }

  // Each campaign's total goes down by its own share, and the book's by the refund.
  claim if is_new {
    result.split is some(split) and @has_moved_totals(old self, id, split.shares, -1)
  }

  claim if is_new { @has_reached(old self, id, refund.at, now) }
  claim if is_new {
    (old @books).row(id) is some(was)
      and @books.row(id) is some(book)
      and book.sold == was.sold
      and book.refunded == was.refunded + refund.cents
      and book.unclaimed == was.unclaimed - (if is_unclaimed(result) { refund.cents } else { 0 })
      and book.held == was.held
  }

  var book = @book(id)
  var sale =
    @kept_sale(id, book, order) else return @refund_held_sale(id, order, refund, now, max_entries)
  receipt = sale.refund(refund, book.settings.retention)
  if receipt.is_repeat { return receipt }
  book.advance(refund.at, now)

  // This comes last, so that a refund that's wrong in another way is told why.
  if sale.left.cents > 0 and @is_out_of_room(id, max_entries) { fail Rejection.full }
  taken = receipt.split else panic("a settled sale's refund has shares")
  book.add_refund(taken)

  @books.put(id, book)
  @sales.put((id, order), sale)
  @count_entries(book.client, 1)
  @update_totals(id, taken.shares, :subtract)
  proof share_is_within_amount(taken)
  receipt
}

fn State.refund_held_sale(
  edit self,
  id: BookId,
  order: Name,
  refund: Refund,
  now: Moment,
  max_entries: Size,
) -> Receipt {
  claim if fails or result.is_repeat { identical(self, old self) }
  claim @follows(old self, id) and identical(@clicks, old @clicks)
  claim @sales.differs_only_at(old @sales, (id, order))
    and @held.differs_only_at(old @held, (id, order))

  // It's accepted on the same terms as a settled sale's.
  spec is_new = succeeds and not result.is_repeat
  claim if (old @books).row(id) is some(book) and (old @held).row((id, order)) is some(held) {
    has_room = ((old @entries_by_client).row(book.client) else 0) < max_entries
    rest = held.purchase.cents - held.refunds.sum(earlier => earlier.cents)
    is_unseen = held.refunds.all(earlier => earlier.name != refund.name)
    is_valid = is_unseen and 0s <= refund.at - held.purchase.at <= book.settings.retention
    (if succeeds { is_new == is_unseen })
      and (if is_new {
        is_valid and (refund.cents == rest or (refund.cents < rest and has_room))
      })
      and (if is_valid and refund.cents == rest and refund.at <= now { is_new })
      and (if fails :full { is_valid and refund.cents < rest and not has_room })
  } else {
    fails
  }

  claim if is_new { @has_reached(old self, id, refund.at, now) }

  // It doesn't end the wait, and comes out of the held total alone.
  claim if is_new and (old @held).row((id, order)) is some(was) and @is_waiting(id, was.purchase) {
    result.split is none
      and @held.row((id, order)) is some(held)
      and held.purchase == was.purchase
      and held.refunds == was.refunds + [refund]
      and identical(@totals, old @totals)
      and @has_moved_figures(old self, id, refund.cents, held: -refund.cents, unclaimed: 0)
  }

  // If its own time is past the wait, the sale settles. A full refund then gets the original
  // shares.
  claim if is_new
      and (old @held).row((id, order)) is some(was)
      and not @is_waiting(id, was.purchase) {
    @held.row((id, order)) is none
      and @sales.row((id, order)) is some(sale)
      and sale.refunds == was.refunds + [refund]
      and (if refund.cents == was.purchase.cents { result.split == sale.original })
      and @has_moved_totals(old self, id, sale.left.shares, 1)
      and @has_dated_campaigns(old self, id, sale)
      and @has_moved_figures(
        old self,
        id,
        refund.cents,
        held: -refund.cents - sale.left.cents,
        unclaimed: sale.left.unclaimed(),
      )
  }

  var book = @book(id)
  var held = @held.get((id, order)) else fail Rejection.no_sale
  receipt = held.refund(refund, book.settings.retention)
  if receipt.is_repeat { return receipt }
  book.advance(refund.at, now)
  if held.net() > 0 and @is_out_of_room(id, max_entries) { fail Rejection.full }
  book.add_held_refund(refund.cents)

  @books.put(id, book)
  @held.put((id, order), held)
  @count_entries(book.client, 1)
  if book.holds_sale(held.purchase.at) { return receipt }

  // The refund's own time has made the sale due.
  sale = @settle_sale(id, order)
  Receipt { split: sale.reversed_by(sale.refunds.size - 1), is_repeat: false }
}
