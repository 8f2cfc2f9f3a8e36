// Lists a book's campaigns, and forgets the idle ones when a new one needs room.
part of state

fn State.list_campaign(edit self, id: BookId, book: Book, visit: Visit) {
  key: (BookId, Name) = (id, visit.campaign)
  end = book.window_end(visit.at)
  found = @totals.get(key)
  if found is none {
    @totals.insert(key, Total { book: id, needed_until: if book.is_crowded { end } else { none } })
  } else if found?.needed_until is not none {
    _ = @totals.update(key, total => total.keep_until(end))
  }
}

fn State.has_room_for(self, id: BookId, campaign: Name) -> Bool {
  @totals.has((id, campaign)) or @campaign_count(id) < quotas.campaigns_per_book
}

pub fn State.campaign_count(self, id: BookId) -> Int { @totals.count_under(id) }

// ## Forgetting

// Fails if a visit's campaign can't be given room. Returns nothing if it needs none, or if sales
// have to settle first. The book is then one over its quota until `forget_if_overfull`.
fn State.campaigns_to_forget(self, id: BookId, book: Book, campaign: Name) -> List<Name> {
  if @has_room_for(id, campaign) { return [] }
  if not @will_have_idle_campaign(id, book) { fail Rejection.many_campaigns }
  if @has_due_sales(id, book) { [] } else { @idle_campaigns(id, book) }
}

fn State.forget_if_overfull(edit self, id: BookId, book: Book) {
  proved require @is_up_to_date(id, book)
  claim @follows(old self, id) and @has_same_figures(old self, id)
  claim identical(self, State { ..old self, totals: @totals })

  spec makes_room =
    (old @totals).count_in(:under(id)) > quotas.campaigns_per_book and (old self).is_settled(id)
  claim every campaign: Name {
    is_forgotten = makes_room and (old self).is_dated_idle(id, book, campaign)
    @totals.row((id, campaign))
      == if is_forgotten { none } else { (old @totals).row((id, campaign)) }
  }

  if @campaign_count(id) > quotas.campaigns_per_book and not @has_due_sales(id, book) {
    @forget_campaigns(id, @idle_campaigns(id, book))
  }
}

// These have no credit, and the book keeps no click on them and no sale that lists them.
fn State.idle_campaigns(self, id: BookId, book: Book) -> List<Name> {
  claim every campaign: Name { result.has(campaign) == @is_dated_idle(id, book, campaign) }

  horizon = book.horizon() else return []
  keys = @totals.all_by(it => it.without_credit).under(id).before((id, horizon)).keys()
  prove every key in keys { key.0 == id }
  prove every key in keys {
    @totals.row(key) is some(total) and total.credit == Credit {}
  }

  prove every key in keys { @is_dated_idle(id, book, key.1) }
  prove every campaign: Name {
    if @is_dated_idle(id, book, campaign) { keys.has((id, campaign)) }
  }

  keys.map(key => key.1)
}

fn State.forget_campaigns(edit self, id: BookId, campaigns: [Name]) {
  proved require @books.row(id) is some(book)
    and every campaign in campaigns { @is_dated_idle(id, book, campaign) }
  claim if (old self).lists_needed_campaigns(id) { @lists_needed_campaigns(id) }
  claim identical(self, State { ..old self, totals: @totals })
  claim every key: (BookId, Name) {
    @totals.row(key)
      == if key.0 == id and campaigns.has(key.1) { none } else { (old @totals).row(key) }
  }

  for campaign in campaigns { @totals.remove((id, campaign)) }
}

// ## Dating campaigns
// A campaign's total says until when the book needs it, so that finding the idle ones reads no
// click or sale.

// The first time that a book has no room for a campaign, this dates all of those that it has. Call
// it before a visit. It's kept even if the visit is rejected, so that a flood can't repeat the
// work.
pub fn State.prepare_for_campaign(edit self, id: BookId, campaign: Name) {
  claim @follows(old self, id) and @has_same_figures(old self, id)
  claim identical(self, State { ..old self, books: @books, totals: @totals })
  claim every key: (BookId, Name) { @totals.row(key)?.book == (old @totals).row(key)?.book }
  claim @books.row(id)?.newest == (old @books).row(id)?.newest

  if @has_room_for(id, campaign) { return }
  var book = @books.get(id) else return
  if book.is_crowded { return }
  horizon = book.horizon() else panic("a book with campaigns has had a visit")

  // Any late date will do for a campaign whose clicks and sales have all been swept.
  @date_campaigns(id, @campaign_ends(id, book), otherwise: horizon - 1us)
  book.mark_crowded()
  @books.put(id, book)
}

fn State.date_campaigns(edit self, id: BookId, ends: Map<Name, Moment>, otherwise: Moment) {
  claim identical(self, State { ..old self, totals: @totals })
  claim every key: (BookId, Name) {
    @totals.row(key)
      == if key.0 == id and (old @totals).row(key) is some(total) {
        some(Total { ..total, needed_until: ends.get(key.1) else otherwise })
      } else {
        (old @totals).row(key)
      }
  }

  keys = @totals.keys_in(:under(id))
  for done, key in keys {
    invariant every other: (BookId, Name) {
      @totals.row(other)
        == if keys[..done].has(other) and (old @totals).row(other) is some(was) {
          some(Total { ..was, needed_until: ends.get(other.1) else otherwise })
        } else {
          (old @totals).row(other)
        }
    }

    _ = @totals.update(key, total => { total.needed_until = ends.get(key.1) else otherwise })
  }
}

fn State.campaign_ends(self, id: BookId, book: Book) -> Map<Name, Moment> {
  claim every campaign, end in result { @needs(id, book.settings, campaign, end) }
  claim every key: ClickKey {
    if key.0 == id and @clicks.row(key) is not none {
      reaches(result, key.3, book.window_end(key.2))
    }
  }

  claim every key: SaleKey {
    if key.0 == id and @sales.row(key) is some(sale) {
      every share in sale.original.shares {
        reaches(result, share.campaign, book.retention_end(sale.purchase.at))
      }
    }
  }

  var ends = Map<Name, Moment>()
  for click in @clicks.all().under(id) {
    invariant every key: ClickKey {
      if key.0 == id and @clicks.row(key) is not none and _rest.rows_left().get(key) is none {
        reaches(ends, key.3, book.window_end(key.2))
      }
    }

    (_, _, at, campaign) = click.key()
    extend(edit ends, campaign, book.window_end(at))
  }

  spec of_clicks = ends
  for row in @sales.all().under(id) {
    invariant every campaign, end in of_clicks { reaches(ends, campaign, end) }
    invariant every key: SaleKey {
      if key.0 == id and @sales.row(key) is some(done) and _rest.rows_left().get(key) is none {
        every share in done.original.shares {
          reaches(ends, share.campaign, book.retention_end(done.purchase.at))
        }
      }
    }

    sale = row.value()
    spec earlier = ends
    for i, share in sale.original.shares {
      invariant every campaign, end in earlier { reaches(ends, campaign, end) }
      invariant every done in sale.original.shares[..i] {
        reaches(ends, done.campaign, book.retention_end(sale.purchase.at))
      }

      extend(edit ends, share.campaign, book.retention_end(sale.purchase.at))
    }
  }

  ends
}

fn extend(edit ends: Map<Name, Moment>, campaign: Name, end: Moment) {
  ends[campaign] = max(end, ends.get(campaign) else end)
}

// These campaigns' clicks and sales are gone, so their dates have to be late in this book too.
fn State.keep_idle(edit self, id: BookId, campaigns: [Name], book: Book) {
  proved require every campaign in campaigns {
    @totals.row((id, campaign)) is not none and book.newest is not none
  }

  claim identical(self, State { ..old self, totals: @totals })
  claim every key: (BookId, Name) {
    if key.0 == id and campaigns.has(key.1) {
      @has_redated(old self, key, book)
    } else {
      @totals.row(key) == (old @totals).row(key)
    }
  }

  horizon = book.horizon() else return
  for campaign in campaigns {
    _ = @totals.update((id, campaign), total => { total.needed_until = horizon - 1us })
  }
}

// ## Looking past the due sales
// The sales that a visit makes due come first, and may keep a campaign that's idle now.

// Whether a visit to this campaign may have to look through all of the book's held sales.
pub fn State.needs_forecast(self, id: BookId, campaign: Name) -> Bool {
  not @has_room_for(id, campaign) and @held.count_under(id) > 0
}

// Whether a campaign will be idle once the due sales have settled. This settles none of them, since
// the visit is rejected if it's false.
fn State.will_have_idle_campaign(self, id: BookId, book: Book) -> Bool {
  claim result == any campaign: Name {
    @is_dated_idle(id, book, campaign) and every order: Name {
      if @is_due((id, order), book) { not @would_keep(id, book, order, campaign) }
    }
  }

  idle = Set.of(@idle_campaigns(id, book))
  if idle.is_empty() { return false }
  due = @due_sales(id, book)

  // The second test would do alone. The first usually has the answer, and divides no sale.
  @has_unclicked(id, due, idle) or not @left_idle(id, book, due, idle).is_empty()
}

// Those of the campaigns that none of these held sales would keep. Dividing a sale reads a whole
// trail, so this skips one that differs from an earlier one only in name, or can keep none of them.
fn State.left_idle(
  self,
  id: BookId,
  book: Book,
  sales: [SaleKey],
  campaigns: Set<Name>,
) -> Set<Name> {
  claim every campaign: Name {
    result.has(campaign) == (campaigns.has(campaign) and @none_keeps(id, book, sales, campaign))
  }

  var idle = copy campaigns, divided = Set<HeldSale>(), times = ClickTimes()
  for done, (_, order) in sales {
    invariant every campaign: Name {
      idle.has(campaign)
        == (campaigns.has(campaign) and @none_keeps(id, book, sales[..done], campaign))
    }

    // The skips are safe, since `idle` only gets smaller.
    invariant @covers_clicks_on(id, idle, times)
    invariant every other: Name {
      if @held.row((id, other)) is some(alike) and divided.has(alike) {
        every campaign in idle { not @would_keep(id, book, other, campaign) }
      }
    }

    if idle.is_empty() { break }
    held = @held_sale(id, order)
    if not divided.has(held) and @may_credit_any(id, book, held.purchase, idle, edit times) {
      kept = @campaigns_kept_by(id, book, held)
      prove every other: Name {
        if @held.row((id, other)) == held {
          every campaign: Name { kept.has(campaign) == @would_keep(id, book, other, campaign) }
        }
      }

      remove_all(edit idle, kept)
      divided.add(held)
    }
  }

  idle
}

// When each buyer clicked on the campaigns that were idle when their trail was last read.
type ClickTimes = Map<Visitor, List<Moment>>

// Whether the purchase's window has a click on one of the idle campaigns. Those only get fewer, so
// the times from an earlier call are enough to rule that out.
fn State.may_credit_any(
  self,
  id: BookId,
  book: Book,
  purchase: Purchase,
  idle: Set<Name>,
  edit times: ClickTimes,
) -> Bool {
  proved require @covers_clicks_on(id, idle, times)
  claim @covers_clicks_on(id, idle, times)
  claim result or every campaign in idle { not @has_click_in_window(id, book, purchase, campaign) }

  (buyer, start) = (purchase.visitor, purchase.at - book.settings.lookback.window)
  if times.get(buyer) is some(known) and not known.any(at => start <= at <= purchase.at) {
    return false
  }

  times[buyer] = @times_of_clicks_on(id, buyer, idle)
  times[buyer].any(at => start <= at <= purchase.at)
}

// Whether one of the campaigns has no click from any of these held sales' buyers.
fn State.has_unclicked(self, id: BookId, sales: [SaleKey], campaigns: Set<Name>) -> Bool {
  claim if result {
    any campaign in campaigns {
      every sale in sales { not @has_buyer_clicked(id, sale.1, campaign) }
    }
  }

  var unclicked = copy campaigns, buyers = Set<Visitor>()
  for done, (_, order) in sales {
    invariant every campaign in unclicked {
      campaigns.has(campaign)
        and every sale in sales[..done] { not @has_buyer_clicked(id, sale.1, campaign) }
    }

    invariant every key: ClickKey {
      if key.0 == id and buyers.has(key.1) and @clicks.row(key) is not none {
        not unclicked.has(key.3)
      }
    }

    if unclicked.is_empty() { return false }
    buyer = @held_sale(id, order).purchase.visitor
    if buyers.add(buyer) {
      remove_all(edit unclicked, @clicks.all().under((id, buyer)).keys().map(key => key.3))
    }
  }

  not unclicked.is_empty()
}

fn State.times_of_clicks_on(
  self,
  id: BookId,
  visitor: Visitor,
  campaigns: Set<Name>,
) -> List<Moment> {
  claim every key: ClickKey {
    if key.0 == id and key.1 == visitor and @clicks.row(key) is not none and campaigns.has(key.3) {
      result.has(key.2)
    }
  }

  @clicks.all().under((id, visitor)).keys().filter(key => campaigns.has(key.3)).map(key => key.2)
}

fn remove_all(edit campaigns: Set<Name>, removed: [Name]) {
  claim every campaign: Name {
    campaigns.has(campaign) == ((old campaigns).has(campaign) and not removed.has(campaign))
  }

  for campaign in removed { campaigns.swap_remove(campaign) }
}

// Once the sale has settled, these have credit from it, or the book keeps it and it lists them.
fn State.campaigns_kept_by(self, id: BookId, book: Book, held: HeldSale) -> List<Name> {
  claim every campaign in result { @has_click_in_window(id, book, held.purchase, campaign) }

  is_kept = book.keeps_sale(held.purchase.at)
  shares = @as_settled(id, book, held).left.shares
  shares.filter(share => is_kept or share.credit != Credit {}).map(share => share.campaign)
}

// The held sale's window has a click on the campaign, and settling would keep it from being idle.
// This shares `campaigns_kept_by` with the code, so that function is checked only by its own claim
// and by tests.
spec fn State.would_keep(self, id: BookId, book: Book, order: Name, campaign: Name) -> Bool {
  opaque

  claim if result {
    @held.row((id, order)) is some(sale) and @has_click_in_window(id, book, sale.purchase, campaign)
  }

  @held.row((id, order)) is some(held)
    and @has_click_in_window(id, book, held.purchase, campaign)
    and if @campaigns_kept_by(id, book, held) returns kept { kept.has(campaign) }
}

spec fn State.none_keeps(self, id: BookId, book: Book, sales: [SaleKey], campaign: Name) -> Bool {
  every sale in sales { not @would_keep(id, book, sale.1, campaign) }
}

// Each buyer that has times has those of all their clicks on these campaigns.
spec fn State.covers_clicks_on(self, id: BookId, campaigns: Set<Name>, times: ClickTimes) -> Bool {
  every key: ClickKey {
    if key.0 == id
        and @clicks.row(key) is not none
        and campaigns.has(key.3)
        and times.get(key.1) is some(known) {
      known.has(key.2)
    }
  }
}

spec fn State.has_buyer_clicked(self, id: BookId, order: Name, campaign: Name) -> Bool {
  @held.row((id, order)) is some(held) and any visit: Visit {
    visit.campaign == campaign and @has_click(id, held.purchase.visitor, visit)
  }
}
