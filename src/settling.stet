// Holds each sale until its book's time reaches the end of its wait, and then divides it.
part of state

// `book` has the purchase's time counted.
fn State.hold_sale(edit self, id: BookId, take book: Book, order: Name, purchase: Purchase) {
  held = HeldSale(purchase)
  shares = Set.of(@clicks_in_window(id, book, purchase).map(click => click.campaign)).size
  book.hold_sale(purchase.cents)
  book.count_held_shares(shares)

  @books.put(id, book)
  @remove_sale(book.client, (id, order))  // An old sale of this name may not have been removed yet.
  @held.insert((id, order), held)
  @held_by_buyer.insert(buyer_key((id, order), purchase), Listed {})
  @count_entries(book.client, held.entries() + shares)
}

// How many held sales have this new click in their windows, and no other on its campaign. They're
// counted without being read, so a lagging visit costs the same however many its visitor has.
fn State.shares_added_by(self, id: BookId, book: Book, visitor: Visitor, visit: Visit) -> Size {
  if book.settings.wait == 0s { return 0 }
  if @held_between(id, visitor, visit.at, book.window_end(visit.at)) == 0 { return 0 }
  (start, end) = sole_reach(visit, @trail(id, book, visitor), book)
  @held_between(id, visitor, start, end)
}

// The first and last times at which a purchase's window has this visit, and none of the trail's
// clicks on the same campaign. If there are no such times, the last is before the first.
fn sole_reach(visit: Visit, trail: [Visit], book: Book) -> (Moment, Moment) {
  var start = visit.at, end = book.window_end(visit.at)
  for click in trail {
    if click.campaign != visit.campaign { continue }
    if click.at <= visit.at {
      start = max(start, book.window_end(click.at) + 1us)
    } else {
      end = min(end, click.at - 1us)
    }
  }

  (start, end)
}

fn State.held_between(self, id: BookId, buyer: Visitor, start: Moment, end: Moment) -> Size {
  held = @held_by_buyer.all().under((id, buyer))
  held.from((id, buyer, start)).through((id, buyer, end)).count()
}

fn State.refund_held_sale(
  edit self,
  id: BookId,
  order: Name,
  refund: Refund,
  now: Moment,
  max_entries: Size,
) -> Receipt {
  var book = @book(id)
  var held = @held.get((id, order)) else fail Rejection.no_sale
  receipt = held.refund(refund, book.settings.retention)
  if receipt.is_repeat { return receipt }
  book.advance(refund.at, now)
  if held.net() > 0 and @is_out_of_room(id, max_entries) { fail Rejection.full }
  book.add_held_refund(refund.cents)

  @books.put(id, book)
  @held.put((id, order), held)
  @count_entries(book.client, 1)
  if book.holds_sale(held.purchase.at) { return receipt }

  // The refund's own time has made the sale due.
  sale = @settle_sale(id, order)
  Receipt { split: sale.reversed_by(sale.refunds.size - 1), is_repeat: false }
}

// ## Settling
// An event can make more sales due than one change should write. Until the rest have settled, their
// book takes no event, answers no request and removes no row, so no reply can tell.

pub const settled_entries_per_change = 1_000

// Settles due sales until they come to `limit` entries, and returns how much of that is left.
pub fn State.settle_due_sales(edit self, id: BookId, limit: Size) -> Size {
  if @held.size() == 0 { return limit }
  book = @books.get(id) else return limit
  var entries = 0
  for (_, order) in @due_sales(id, book, limit) {
    sale = @settle_sale(id, order)
    @thin_overfull_trail(id, book, sale.purchase.visitor)
    entries += sale.entries()
    if entries >= limit { break }
  }

  if entries > 0 { @forget_if_overfull(id, book) }
  max(limit - entries, 0)
}

pub fn State.has_held_sales(self, id: BookId) -> Bool { @held.count_under(id) > 0 }

pub fn State.is_settling(self, id: BookId) -> Bool {
  @held.size() > 0 and @books.get(id) is some(book) and @has_due_sales(id, book)
}

fn State.due_sales(self, id: BookId, book: Book, limit: Size) -> List<SaleKey> {
  end = book.due_through() else return []
  @held.all_by(it => it.time).under(id).through((id, end)).limit(limit).keys()
}

fn State.has_due_sales(self, id: BookId, book: Book) -> Bool {
  end = book.due_through() else return false
  @held.all_by(it => it.time).under(id).through((id, end)).count() > 0
}

fn State.has_due_sales_to(self, id: BookId, book: Book, buyer: Visitor) -> Bool {
  end = book.due_through() else return false
  @held_by_buyer.all().under((id, buyer)).through((id, buyer, end)).count() > 0
}

fn State.settle_sale(edit self, id: BookId, order: Name) -> Sale {
  var book = @books.get(id) else panic("only a book's time settles a sale")
  held = @held.get((id, order)) else panic("only a held sale settles")
  sale = @as_settled(id, book, held)
  book.settle_sale(sale.left)
  book.count_held_shares(-sale.original.shares.size)

  @books.put(id, book)
  @held.remove((id, order))
  @held_by_buyer.remove(buyer_key((id, order), held.purchase))
  @sales.insert((id, order), sale)
  @update_totals(id, sale.left.shares, :add, book.retention_end(sale.purchase.at))
  sale
}

fn State.as_settled(self, id: BookId, book: Book, held: HeldSale) -> Sale {
  held.settle(@clicks_in_window(id, book, held.purchase), book.settings.lookback)
}

// After a leap in time these may be old, but none is removed until the sale has settled.
fn State.clicks_in_window(self, id: BookId, book: Book, purchase: Purchase) -> List<Visit> {
  Purchase { at: end, visitor, .. } = purchase
  clicks =
    @clicks.all().under((id, visitor)).from((id, visitor, end - book.settings.lookback.window))
  clicks.through((id, visitor, end)).keys().map(((_, _, at, campaign)) => Visit { at, campaign })
}

// ## Making room for a visit
// The sales that a visit makes due come before the clicks that it drops and the campaigns that it
// forgets. So it may leave a trail or a book one over its quota, until they've settled.

// Whether a campaign will be idle once the due sales have settled. This settles none of them, since
// the visit is rejected if it's false.
fn State.will_have_idle_campaign(self, id: BookId, book: Book) -> Bool {
  var idle = Set.of(@idle_campaigns(id, book))
  var ruled_out = Set<Visitor>()  // These buyers have no click on an idle campaign.
  end = book.due_through() else return false
  for row in @held.all_by(it => it.time).under(id).through((id, end)) {
    if idle.is_empty() { return false }
    held = row.value()
    buyer = held.purchase.visitor
    if ruled_out.has(buyer) { continue }
    if @clicks.all().under((id, buyer)).keys().any(key => idle.has(key.3)) {
      for campaign in @campaigns_kept_by(id, book, held) { idle.swap_remove(campaign) }
    } else {
      ruled_out.add(buyer)
    }
  }

  not idle.is_empty()
}

// Once the sale has settled, these have credit from it, or the book keeps it and it lists them.
fn State.campaigns_kept_by(self, id: BookId, book: Book, held: HeldSale) -> List<Name> {
  is_kept = book.keeps_sale(held.purchase.at)
  shares = @as_settled(id, book, held).left.shares
  shares.filter(share => is_kept or share.credit != Credit {}).map(share => share.campaign)
}

fn State.thin_overfull_trail(edit self, id: BookId, book: Book, buyer: Visitor) {
  if @trail_size(id, book, buyer) > quotas.clicks_per_trail
      and not @has_due_sales_to(id, book, buyer) {
    @thin_trail(id, book.client, buyer, clicks_to_drop(@settled_trail(id, book, buyer), book))
  }
}

fn State.forget_if_overfull(edit self, id: BookId, book: Book) {
  if @campaign_count(id) > quotas.campaigns_per_book and not @has_due_sales(id, book) {
    @forget_campaigns(id, @idle_campaigns(id, book))
  }
}
