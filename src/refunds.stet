// Records a refund of a settled sale, or of one that's still held.
part of state

pub fn State.record_refund(
  edit self,
  id: BookId,
  order: Name,
  refund: Refund,
  now: Moment,
  max_entries: Size,
) -> Receipt {
  spec is_new = succeeds and not result.is_repeat
  claim if not is_new { identical(self, old self) }
  claim @follows(old self, id) and identical(@clicks, old @clicks)
  claim @sales.differs_only_at(old @sales, (id, order))
  claim @held.differs_only_at(old @held, (id, order))
  claim @keeps_campaigns(old self, id, order)

  // The terms are the same whether or not the sale is held. Only a partial refund needs room.
  spec kind = (old self).kind_of_refund(id, order, refund)
  spec lacks_room = kind is :partial and (old self).has_used_quota(id, max_entries)
  claim if succeeds { kind is not :invalid and result.is_repeat == (kind is :seen) }
  claim if kind is :rest and refund.at <= now { succeeds }
  claim if lacks_room { fails } else { never fails :full }

  claim if is_new { @has_reached(old self, id, refund.at, now) }
  claim if is_new { @has_counted_refund(old self, id, order) }
  claim if is_new {
    if (old self).live_sale(id, order) is none {
      @has_refunded_held(old self, id, order, refund, result)
    } else {
      @has_refunded_settled(old self, id, order, refund, result)
    }
  }

  var book = @book(id)
  var sale =
    @kept_sale(id, book, order) else return @refund_held_sale(id, order, refund, now, max_entries)
  receipt = sale.refund(refund, book.settings.retention)
  if receipt.is_repeat { return receipt }
  book.advance(refund.at, now)

  // This comes last, so that a refund that's wrong in another way is told why.
  if sale.left.cents > 0 and @is_out_of_room(id, max_entries) { fail Rejection.full }
  taken = receipt.split else panic("a settled sale's refund has shares")
  book.add_refund(taken)

  @books.put(id, book)
  @sales.put((id, order), sale)
  @count_entries(book.client, 1)
  @update_totals(id, taken.shares, :subtract)
  proof share_is_within_amount(taken)
  receipt
}

fn State.refund_held_sale(
  edit self,
  id: BookId,
  order: Name,
  refund: Refund,
  now: Moment,
  max_entries: Size,
) -> Receipt {
  spec is_new = succeeds and not result.is_repeat
  claim if not is_new { identical(self, old self) }
  claim @follows(old self, id) and identical(@clicks, old @clicks)
  claim @sales.differs_only_at(old @sales, (id, order))
    and @held.differs_only_at(old @held, (id, order))

  claim if is_new { @has_reached(old self, id, refund.at, now) }
  claim if is_new { @has_refunded_held(old self, id, order, refund, result) }

  var book = @book(id)
  var held = @held.get((id, order)) else fail Rejection.no_sale
  receipt = held.refund(refund, book.settings.retention)
  if receipt.is_repeat { return receipt }
  book.advance(refund.at, now)
  if held.net() > 0 and @is_out_of_room(id, max_entries) { fail Rejection.full }
  book.add_held_refund(refund.cents)

  @books.put(id, book)
  @held.put((id, order), held)
  @count_entries(book.client, 1)
  if book.holds_sale(held.purchase.at) { return receipt }

  // The refund's own time has made the sale due.
  sale = @settle_sale(id, order)
  Receipt { split: sale.reversed_by(sale.refunds.size - 1), is_repeat: false }
}

// ## Which refunds count

spec type RefundKind = invalid | seen | partial | rest

// A refund needs a sale of this name in this book. If the sale has had one of the same name, it has
// been seen. Otherwise it has to be in the retention period, and for no more than is left.
spec fn State.kind_of_refund(self, id: BookId, order: Name, refund: Refund) -> RefundKind {
  book = @books.row(id) else return :invalid
  (purchase, earlier) = match (@live_sale(id, order), @held.row((id, order))) {
    (some(sale), _) => (sale.purchase, sale.refunds)
    (none, some(held)) => (held.purchase, held.refunds)
    (none, none) => return :invalid
  }

  if earlier.any(other => other.name == refund.name) { return :seen }
  left = purchase.cents - earlier.sum(other => other.cents)
  is_in_time = 0s <= refund.at - purchase.at <= book.settings.retention
  if not is_in_time or refund.cents > left { return :invalid }
  if refund.cents == left { :rest } else { :partial }
}

spec fn State.has_used_quota(self, id: BookId, max_entries: Size) -> Bool {
  @books.row(id) is some(book) and (@entries_by_client.row(book.client) else 0) >= max_entries
}

// ## What a new refund does

// No campaign is added or forgotten, and none is kept for longer unless the sale settles.
spec fn State.keeps_campaigns(self, was: State, id: BookId, order: Name) -> Bool {
  (every key: (BookId, Name) { @totals.row(key)?.book == was.totals.row(key)?.book })
    and if was.sales.row((id, order)) is none and @sales.row((id, order)) is some(settled) {
      @has_dated_campaigns(was, id, settled)
    } else {
      @has_moved_dates(was, id, [], none)
    }
}

// It uses one entry. If it settles its sale, the book no longer counts that among the held ones.
spec fn State.has_counted_refund(self, was: State, id: BookId, order: Name) -> Bool {
  (some(before), some(after)) = (was.books.row(id), @books.row(id)) else return false
  @has_used_entries(was, before.client, 1)
    and (after.is_crowded, after.forgotten_through, after.gaps_before)
      == (before.is_crowded, before.forgotten_through, before.gaps_before)
    and if was.sales.row((id, order)) is none and @sales.row((id, order)) is some(settled) {
      listing = buyer_key((id, order), settled.purchase)
      after.held_shares == before.held_shares - settled.original.shares.size
        and @held_by_buyer.row(listing) is none
        and @held_by_buyer.differs_only_at(was.held_by_buyer, listing)
    } else {
      after.held_shares == before.held_shares and identical(@held_by_buyer, was.held_by_buyer)
    }
}

// It comes out of what the settled sale had left, in proportion, and the sale remembers it. A full
// refund reverses exactly the original shares. Each campaign's total goes down by its own share,
// and the book's by the refund.
spec fn State.has_refunded_settled(
  self,
  was: State,
  id: BookId,
  order: Name,
  refund: Refund,
  receipt: Receipt,
) -> Bool {
  was.sales.row((id, order)) is some(before)
    and @sales.row((id, order)) is some(after)
    and receipt.split is some(split)
    and split.cents == refund.cents
    and splits.is_sum(before.left, split, after.left)
    and (every model: Model { splits.is_in_proportion(split, before.left.shares, model) })
    and (if refund.cents == before.purchase.cents { split == before.original })
    and after.refunds == before.refunds + [refund]
    and after.purchase == before.purchase
    and after.original == before.original
    and identical(@held, was.held)
    and @has_moved_totals(was, id, split.shares, -1)
    and @has_moved_figures(
      was,
      id,
      refund.cents,
      held: 0,
      unclaimed: if is_unclaimed(receipt) { -refund.cents } else { 0 },
    )
}

// It comes out of the held total alone, unless its own time is past the wait. The sale then
// settles, and a full refund gets the original shares.
spec fn State.has_refunded_held(
  self,
  was: State,
  id: BookId,
  order: Name,
  refund: Refund,
  receipt: Receipt,
) -> Bool {
  before = was.held.row((id, order)) else return false
  if @is_waiting(id, before.purchase) {
    receipt.split is none
      and @held.row((id, order)) is some(after)
      and after.purchase == before.purchase
      and after.refunds == before.refunds + [refund]
      and identical(@sales, was.sales)
      and identical(@totals, was.totals)
      and @has_moved_figures(was, id, refund.cents, held: -refund.cents, unclaimed: 0)
  } else {
    @held.row((id, order)) is none
      and @sales.row((id, order)) is some(sale)
      and sale.refunds == before.refunds + [refund]
      and (if refund.cents == before.purchase.cents { receipt.split == sale.original })
      and @has_moved_totals(was, id, sale.left.shares, 1)
      and @has_dated_campaigns(was, id, sale)
      and @has_moved_figures(
        was,
        id,
        refund.cents,
        held: -refund.cents - sale.left.cents,
        unclaimed: sale.left.unclaimed(),
      )
  }
}
