// The stored data, and the rules that every change to it has to follow.
part campaigns, entries, lateness, privacy, settling, specs, sweeping, thinning, totals

import server/saved_state
import server/store
import ./attribution { Visit }
import ./books { Book, BookId, Settings }
import ./quotas
import ./rejection { Rejection }
import ./sales { Balance, HeldSale, Purchase, Receipt, Refund, Sale }
import ./splits { Credit, Model, Share }
import ./values { Name, Period, Visitor }

data BookIndexes { name: store.Index<(Text, Text)> }

BookIndexes is store.Indexes<BookId, Book> {
  fn add_keys(edit self, _id: BookId, row: Book) { @name.add_unique((row.client, row.name)) }
}

// A click is its key, so one that's sent twice is kept once. A visitor's clicks sort by time, and
// then by campaign.
type ClickKey = (BookId, Visitor, Moment, Name)

// Dropping clicks from a full trail leaves a gap between two that stay. The later one has the time
// of the earlier, so the record is forgotten with it, and no visit that lands there can hide it.
data Click { gap_start: Moment? = none }

data ClickIndexes { time: store.Index<(BookId, Moment)> }

ClickIndexes is store.Indexes<ClickKey, Click> {
  fn add_keys(edit self, key: ClickKey, _click: Click) {
    (id, _, at, _) = key
    @time.add((id, at))
  }
}

type SaleKey = (BookId, Name)

data SaleIndexes { time: store.Index<(BookId, Moment)> }

SaleIndexes is store.Indexes<SaleKey, Sale> {
  fn add_keys(edit self, key: SaleKey, sale: Sale) { @time.add((key.0, sale.purchase.at)) }
}

data HeldIndexes { time: store.Index<(BookId, Moment)> }

HeldIndexes is store.Indexes<SaleKey, HeldSale> {
  fn add_keys(edit self, key: SaleKey, held: HeldSale) { @time.add((key.0, held.purchase.at)) }
}

// Each held sale is also listed under its buyer and its time. An index could do that, but then it
// couldn't be proved that counting them reads no other book.
type BuyerKey = (BookId, Visitor, Moment, Name)
data Listed {}

fn buyer_key(key: SaleKey, purchase: Purchase) -> BuyerKey {
  (key.0, purchase.visitor, purchase.at, key.1)
}

// What a campaign has earned. It has a total from its first visit until it's forgotten, even if it
// earns nothing.
data Total {
  book: BookId,
  credit: Credit = Credit {},

  // When the last of its clicks' windows and its sales' retention periods ends. Once that's late,
  // the book keeps none of them. It costs each visit a write, so it's none until the book is
  // crowded.
  needed_until: Moment? = none,
}

fn Total.keep_until(edit self, end: Moment) {
  if @needed_until is some(earlier) { @needed_until = max(earlier, end) }
}

data TotalIndexes { without_credit: store.Index<(BookId, Moment)> }

TotalIndexes is store.Indexes<(BookId, Name), Total> {
  fn add_keys(edit self, key: (BookId, Name), total: Total) {
    end = total.needed_until else return
    if total.credit == (Credit {}) { @without_credit.add((key.0, end)) }
  }
}

// A book that has been dropped, and whose clicks and sales haven't all been removed yet.
data Dropped { client: Text }

pub type State {
  books: store.Table<BookId, Book, store.InMemory, BookIndexes> = store.Table(),
  books_created: Int = 0,
  clicks: store.Table<ClickKey, Click, store.InMemory, ClickIndexes> = store.Table(),
  sales: store.Table<SaleKey, Sale, store.InMemory, SaleIndexes> = store.Table(),
  held: store.Table<SaleKey, HeldSale, store.InMemory, HeldIndexes> = store.Table(),
  held_by_buyer: store.Table<BuyerKey, Listed> = store.Table(),
  totals: store.Table<(BookId, Name), Total, store.InMemory, TotalIndexes> = store.Table(),
  dropped: store.Table<BookId, Dropped> = store.Table(),
  entries_by_client: store.Table<Text, Size> = store.Table(),
}

pub State is store.Tables

pub const database = saved_state.Database<State>.new()

pub fn State.new() -> State { State {} }

pub State is saved_state.Stored {
  // This runs after every change, and nothing is saved if a rule is broken.
  fn rules(before: State, after: State, edit tx: saved_state.Tx) {
    totals_add_up = Model.all.all(
      model => after.totals.totals_match(
        before.totals,
        key: total => total.book,
        amount: total => total.credit.under(model),
        totals: after.books,
        totals_before: before.books,
        total: book => book.net() - book.unclaimed - book.held,
      )
    )
    tx.guard_rule(
      "under each model, the campaigns' totals add up to the claimed sales",
      totals_add_up,
    )

    // The sum alone would let credit move from one campaign to another.
    totals_follow_sales = after.totals.all_changes(
      before.totals,
      ((id, _), old_total, new_total) => {
        (sold, refunded) = after.turnover(id) else return true
        (sold_before, refunded_before) = before.turnover(id) else (0, 0)
        change = (new_total?.credit else Credit {}).minus(old_total?.credit else Credit {})
        Model.all.all(
          model => refunded_before - refunded <= change.under(model) <= sold - sold_before
        )
      },
    )

    kept_totals_follow_sales = tx.keeps_rule(
      "a campaign's total rises only with sales, and falls only with refunds",
      totals_follow_sales,
    )
    proved require kept_totals_follow_sales

    none_overdrawn = after.totals.all_changes(before.totals, (_, _, new_total) => {
      total = new_total else return true
      Model.all.all(model => total.credit.under(model) >= 0)
    })

    tx.guard_rule("no campaign gives back more than it got", none_overdrawn)

    sales_are_kept = after.sales.all_changes(before.sales, ((id, _), old_sale, new_sale) => {
      sale = old_sale else return true
      if not after.must_keep_sale(before, id, sale.purchase.at) { return true }
      new_sale is some(kept) and kept.purchase == sale.purchase and kept.original == sale.original
    })

    kept_sales =
      tx.keeps_rule("a sale keeps its original shares while it can be refunded", sales_are_kept)
    proved require kept_sales

    held_sales_are_kept = after.held.all_changes(before.held, (key, old_held, new_held) => {
      purchase = old_held?.purchase else return true
      book = after.books.get(key.0) else return true
      if new_held?.purchase == purchase { return true }
      if not after.must_keep_sale(before, key.0, purchase.at) { return true }
      not book.holds_sale(purchase.at) and after.sales.get(key)?.purchase == purchase
    })

    kept_held_sales =
      tx.keeps_rule("a sale is held until its wait is over, and then settles", held_sales_are_kept)
    proved require kept_held_sales

    // A session holds only a book's id, so that id has to stay its client's.
    books_are_fixed = after.books.all_changes(before.books, (id, old_book, new_book) => {
      book = new_book else return true
      was = old_book else return before.books_created < Int(id) <= after.books_created
      (book.client, book.name, book.settings.fixed())
        == (was.client, was.name, was.settings.fixed())
    })

    kept_books_are_fixed = tx.keeps_rule(
      "a book has a new id, and keeps its client, name and fixed settings",
      books_are_fixed,
    )
    proved require kept_books_are_fixed

    kept_ids_spent =
      tx.keeps_rule("a dropped book's id stays used", after.books_created >= before.books_created)
    proved require kept_ids_spent
  }
}

// A book's sales, less what it still holds, and its refunds. Neither ever falls.
fn State.turnover(self, id: BookId) -> (Int, Int)? {
  @books.read(id, book => (book.sold - book.held, book.refunded))
}

// A change may sweep a book and then raise its lateness, so this goes by the lateness that it had.
fn State.must_keep_sale(self, before: State, id: BookId, at: Moment) -> Bool {
  book = @books.get(id) else return false
  newest = book.newest else return true
  settings = before.books.get(id)?.settings else book.settings
  at >= newest - settings.lateness - settings.retention
}

// ## Books

// Finds a client's book, or creates it if it's new and has settings.
pub fn State.open_book(edit self, client: Str, name: Name, settings: Settings?) -> BookId {
  // A client only ever gets a book of its own, and no book that was there is changed.
  claim if succeeds {
    @books.row(result) is some(book)
      and book.client == client
      and book.name == name
      and (settings is none or settings == book.settings)
      and @differs_only_in(old self, result)
  }

  claim if fails or (old @books).row(result) is not none { identical(self, old self) }

  if @books.find(it => it.name, (client, name)) is some((id, found)) {
    if settings is some(chosen) and chosen != found.settings { fail Rejection.conflict }
    return id
  }

  chosen = settings else fail Rejection.no_book
  if @books.all_by(it => it.name).under(client).count() >= quotas.books_per_client {
    fail Rejection.many_books
  }

  @books_created += 1
  id = BookId(@books_created)
  @books.insert(id, Book(client, name, chosen))
  id
}

pub fn State.book(self, id: BookId) -> Book { @books.get(id) else fail Rejection.no_book }

// No id is used twice, so a new book of the same name never sees this one's rows.
pub fn State.drop_book(edit self, client: Str, name: Name) {
  // It drops a book of this client's, and nothing else.
  claim if succeeds {
    any id: BookId {
      (old @books).row(id) is some(book)
        and book.client == client
        and book.name == name
        and @books.row(id) is none
        and @differs_only_in(old self, id)
    }
  }

  claim if fails { identical(self, old self) }

  (id, dropped) = @books.find(it => it.name, (client, name)) else fail Rejection.no_book
  @books.remove(id)
  _ = @totals.remove_range(:under(id))
  @dropped.insert(id, Dropped { client })
  if dropped.held_shares > 0 { @count_entries(client, -dropped.held_shares) }
}

// ## Events
// After each of these, `settle_due_sales` settles the sales that it has made due.

pub fn State.record_visit(edit self, id: BookId, visitor: Visitor, visit: Visit, now: Moment) {
  claim if fails { identical(self, old self) }
  claim @follows(old self, id) and @has_same_figures(old self, id)
  claim identical(@sales, old @sales) and identical(@held, old @held)
  claim identical(@held_by_buyer, old @held_by_buyer)
  claim @books.row(id)?.is_crowded == (old @books).row(id)?.is_crowded

  // The click is saved, and one that's sent again changes nothing.
  claim if succeeds and not (old self).has_click(id, visitor, visit) {
    @clicks.row((id, visitor, visit.at, visit.campaign)) == (Click {})
      and @has_reached(old self, id, visit.at, now)
  }

  claim if (old self).has_click(id, visitor, visit) { identical(self, old self) }

  // No other click is added, and no other visitor's is removed or changed.
  claim every key: ClickKey {
    key == (id, visitor, visit.at, visit.campaign)
      or @clicks.row(key) == (old @clicks).row(key)
      or (key.1 == visitor and (old @clicks).row(key) is not none)
  }

  // No click is dropped while an event that's dated beside it could still be on time.
  claim every key: ClickKey {
    if (old @clicks).row(key) is not none and @clicks.row(key) is none {
      @books.row(id) is some(book) and book.is_late(key.2)
    }
  }

  // The campaigns that are dated as idle are forgotten, but only to let a new one into a full book,
  // and not while a sale is due.
  spec makes_room = succeeds
    and not (old self).has_click(id, visitor, visit)
    and (old @totals).row((id, visit.campaign)) is none
    and (old @totals).count_in(:under(id)) >= quotas.campaigns_per_book
  claim every campaign: Name {
    is_forgotten = makes_room
      and @is_settled(id)
      and @books.row(id) is some(book)
      and (old self).is_dated_idle(id, book, campaign)
    campaign == visit.campaign
      or @totals.row((id, campaign))
        == if is_forgotten { none } else { (old @totals).row((id, campaign)) }
  }

  // Its own campaign is listed, and kept until the click's window ends.
  claim if succeeds
      and not (old self).has_click(id, visitor, visit)
      and (old @books).row(id) is some(was) {
    end = was.window_end(visit.at)
    @totals.row((id, visit.campaign)) == match (old @totals).row((id, visit.campaign)) {
      some(total) => Total { ..total, needed_until: total.needed_until.map(at => max(at, end)) }
      none => Total { book: id, needed_until: if was.is_crowded { end } else { none } }
    }
  }

  // It uses an entry for itself and for each share that it adds, and frees those of spare clicks.
  claim if succeeds
      and not (old self).has_click(id, visitor, visit)
      and (old @books).row(id) is some(was) {
    added = (old self).shares_added_by(id, was.advanced_to(visit.at), visitor, visit)
    thinning = (old self).thinning_for_visit(id, was.advanced_to(visit.at), visitor)
    @books.row(id) is some(book)
      and book.held_shares == was.held_shares + added
      and book.forgotten_through == was.forgotten_through
      and book.gaps_before
        == if thinning.spare.is_empty() {
          was.gaps_before
        } else {
          was.advanced_to(visit.at).thinned().gaps_before
        }
      and @entries_by_client.row(was.client) is some(used)
      and used
        == ((old @entries_by_client).row(was.client) else 0) + 1 + added - thinning.spare.size
      and every key: ClickKey {
        key == (id, visitor, visit.at, visit.campaign)
          or @clicks.row(key) == (old self).thinned_row(key, id, visitor, thinning)
      }
  }

  // A new click gets into a gap in its visitor's trail only if it's later than the lateness.
  claim if succeeds and not (old self).has_click(id, visitor, visit) {
    (old @books).row(id) is some(book)
      and (book.is_late(visit.at) or not (old self).has_gap_at(id, book, visitor, visit.at))
  }

  // A visit that could still earn is refused only for a quota, or if a longer lateness has put it
  // on time where its own visitor's clicks were dropped.
  claim if (old @books).row(id) is some(book) and visit.at <= now and book.keeps_visit(visit.at) {
    succeeds
      or fails :many_clicks
      or (fails :late
        and (old self).may_have_gap_at(id, book, visitor, visit.at)
        and not book.is_late(visit.at))
      or (fails :many_campaigns and (old @totals).count_in(:under(id)) >= quotas.campaigns_per_book)
  }

  var book = @book(id)
  book.advance(visit.at, now)
  if not book.keeps_visit(visit.at) { fail Rejection.late }

  key: ClickKey = (id, visitor, visit.at, visit.campaign)
  if @clicks.has(key) { return }
  if @is_among_thinned(id, book, visitor, visit.at) { fail Rejection.late }
  forgotten = @campaigns_to_forget(id, book, visit.campaign)
  thinning = @thinning_for_visit(id, book, visitor)
  new_shares = @shares_added_by(id, book, visitor, visit)

  book.count_held_shares(new_shares)
  @books.put(id, book)
  @thin_trail(id, book.client, visitor, thinning)
  prove if (old self).lists_needed_campaigns(id) { @lists_needed_campaigns(id) }
  prove every campaign in forgotten { @is_dated_idle(id, book, campaign) }
  @forget_campaigns(id, forgotten)
  @list_campaign(id, book, visit)
  prove if (old self).lists_needed_campaigns(id) { @lists_needed_campaigns(id) }
  prove @lists_until(id, visit.campaign, book.window_end(visit.at))
  @clicks.insert(key, Click {})
  @count_entries(book.client, 1 + new_shares)
}

pub fn State.record_purchase(
  edit self,
  id: BookId,
  order: Name,
  purchase: Purchase,
  now: Moment,
) -> Receipt {
  claim if fails or result.is_repeat { identical(self, old self) }
  claim @follows(old self, id) and identical(@clicks, old @clicks)
  claim @sales.differs_only_at(old @sales, (id, order))

  // An order that's still kept is never counted again. If it's the same purchase, it gets the
  // shares that it got before.
  claim match (old self).live_sale(id, order) {
    some(earlier) => succeeds == (earlier.purchase == purchase)
      and if succeeds { result.is_repeat and result.split == earlier.original }
    none => match (old @held).row((id, order)) {
      some(earlier) => (if succeeds {
        earlier.purchase == purchase and result.is_repeat and result.split is none
      }) and if earlier.purchase == purchase and @books.row(id) is not none { succeeds }
      none => if succeeds { not result.is_repeat }
    }
  }

  // Nor is one that has been forgotten. It's late by then (see `Book.keeps_sale`), and if the
  // lateness is raised, the book still knows of it (see `follows`).
  spec is_new = succeeds and not result.is_repeat
  claim if is_new {
    (old @books).row(id) is some(book)
      and not book.is_late(purchase.at)
      and not book.has_forgotten(purchase.at)
      and not (old self).knows(id, order, purchase)
  }

  // An order's name counts for a second sale only if that's dated after the first one's retention
  // period.
  claim if is_new and (old @books).row(id) is some(book) {
    every first: Purchase {
      if (old self).knows(id, order, first) { purchase.at > first.at + book.settings.retention }
    }
  }

  // None is accepted in a gap in its visitor's trail.
  claim if is_new and (old @books).row(id) is some(book) {
    not (old self).has_gap_at(id, book, purchase.visitor, purchase.at)
  }

  // A new order is accepted if it's on time, after all that the book has forgotten and in no gap in
  // its own visitor's trail, and the book has room for its amount.
  claim if (old @books).row(id) is some(book) and (old self).live_sale(id, order) is none {
    if (old @held).row((id, order)) is none
        and purchase.at <= now
        and not book.is_late(purchase.at)
        and not book.has_forgotten(purchase.at)
        and not (old self).may_have_gap_at(id, book, purchase.visitor, purchase.at)
        and book.sold + purchase.cents <= Int.max_value() {
      succeeds
    }
  }

  // It's held just if its wait isn't over, and then no campaign gains from it yet.
  spec is_held = is_new and result.split is none
  claim if is_new { is_held == @is_waiting(id, purchase) }
  claim if is_held {
    @held.row((id, order)) == HeldSale(purchase)
      and @held.differs_only_at(old @held, (id, order))
      and @sales.row((id, order)) is none
      and identical(@totals, old @totals)
  } else {
    identical(@held, old @held)
  }

  // Otherwise it's divided among the buyer's trail with the book's own settings, and saved with
  // those shares.
  claim if is_new and not is_held {
    (old @books).row(id) is some(was)
      and @books.row(id) is some(book)
      and result.split == attribution.attribute(
        (old self).trail(id, book, purchase.visitor),
        purchase.at,
        purchase.cents,
        was.settings.lookback,
      )
  }

  claim if is_new and not is_held {
    @live_sale(id, order) is some(sale)
      and sale.purchase == purchase
      and sale.original == result.split
      and sale.refunds.is_empty()
  }

  // Each campaign's total goes up by its own share, and the book's by the sale.
  claim if is_new and result.split is some(split) {
    @has_moved_totals(old self, id, split.shares, 1)
  }

  claim if is_new { @has_reached(old self, id, purchase.at, now) }
  claim if is_new {
    (old @books).row(id) is some(was)
      and @books.row(id) is some(book)
      and book.sold == was.sold + purchase.cents
      and book.refunded == was.refunded
      and book.unclaimed == was.unclaimed + (if is_unclaimed(result) { purchase.cents } else { 0 })
      and book.held == was.held + (if is_held { purchase.cents } else { 0 })
  }

  // It uses an entry for itself and for each share that it has, or would if it settled now. It
  // frees those of an old sale of this name, which the book records as forgotten.
  claim if is_new and (old @books).row(id) is some(was) and @books.row(id) is some(book) {
    replaced = (old @sales).row((id, order))
    shares = result.split?.shares.size else (book.held_shares - was.held_shares)
    freed = if replaced is some(sale) { sale.entries() } else { 0 }
    @entries_by_client.row(was.client) is some(used)
      and used == ((old @entries_by_client).row(was.client) else 0) + 1 + shares - freed
      and (book.is_crowded, book.gaps_before) == (was.is_crowded, was.gaps_before)
      and book.forgotten_through
        == if replaced is some(sale) {
          end = was.retention_end(sale.purchase.at)
          some(max(end, was.forgotten_through else end))
        } else {
          was.forgotten_through
        }
      and book.held_shares - was.held_shares
        == if is_held {
          attribution.attribute(
            (old self).clicks_since(
              id,
              purchase.visitor,
              purchase.at - was.settings.lookback.window,
            ),
            purchase.at,
            purchase.cents,
            was.settings.lookback,
          ).shares.size
        } else {
          0
        }
  }

  // No campaign earns without a click in the window.
  claim if is_new and result.split is some(split) {
    every share in split.shares { (old self).led_to(id, share.campaign, purchase) }
  }

  var book = @book(id)
  if @kept_sale(id, book, order) is some(earlier) {
    if earlier.purchase != purchase { fail Rejection.conflict }
    return Receipt { split: earlier.original, is_repeat: true }
  }

  if @held.get((id, order)) is some(earlier) {
    if earlier.purchase != purchase { fail Rejection.conflict }
    return Receipt { split: none, is_repeat: true }
  }

  // Part of a late purchase's trail may be gone, so it would be divided wrongly.
  if book.is_late(purchase.at) { fail Rejection.late }

  // A longer lateness doesn't bring that back, or a sale that this may be a repeat of.
  if book.has_forgotten(purchase.at) or @is_among_thinned(id, book, purchase.visitor, purchase.at) {
    fail Rejection.late
  }

  book.advance(purchase.at, now)
  if book.holds_sale(purchase.at) {
    @hold_sale(id, book, order, purchase)
    return Receipt { split: none, is_repeat: false }
  }

  sale = Sale(purchase, @trail(id, book, purchase.visitor), book.settings.lookback)
  book.add_sale(sale.original)

  @books.put(id, book)
  @remove_sale(book.client, (id, order))  // An old sale of this name may not have been removed yet.
  @sales.insert((id, order), sale)
  @count_entries(book.client, sale.entries())
  @update_totals(id, sale.original.shares, :add, book.retention_end(purchase.at))
  proof share_is_within_amount(sale.original)
  Receipt { split: sale.original, is_repeat: false }
}

pub fn State.record_refund(
  edit self,
  id: BookId,
  order: Name,
  refund: Refund,
  now: Moment,
  max_entries: Size,
) -> Receipt {
  claim if fails or result.is_repeat { identical(self, old self) }
  claim @follows(old self, id) and identical(@clicks, old @clicks)
  claim @sales.differs_only_at(old @sales, (id, order))

  // No campaign is added or forgotten, and none is kept for longer unless the sale settles.
  claim every key: (BookId, Name) { @totals.row(key)?.book == (old @totals).row(key)?.book }
  claim if (old @sales).row((id, order)) is none and @sales.row((id, order)) is some(settled) {
    @has_dated_campaigns(old self, id, settled)
  } else {
    @has_moved_dates(old self, id, [], none)
  }

  // A held sale too accepts a refund of all that's left, and a partial one only if there's room.
  claim if (old @books).row(id) is some(book)
      and (old self).live_sale(id, order) is none
      and (old @held).row((id, order)) is some(held) {
    has_room = ((old @entries_by_client).row(book.client) else 0) < max_entries
    is_rest = refund.cents + held.refunds.sum(earlier => earlier.cents) == held.purchase.cents
    is_valid = held.refunds.all(earlier => earlier.name != refund.name)
      and 0s <= refund.at - held.purchase.at <= book.settings.retention
    (if succeeds and not result.is_repeat { is_valid and (has_room or is_rest) })
      and (if is_valid and is_rest and refund.at <= now { succeeds and not result.is_repeat })
  }

  // A refund needs a sale of this name in this book. If the sale has had it already, it's a repeat.
  // The claims from here on are about a settled sale, and `refund_held_sale` has the others.
  spec is_new = succeeds and not result.is_repeat and (old self).live_sale(id, order) is not none
  claim match (old self).live_sale(id, order) {
    some(sale) => if succeeds {
      result.is_repeat == sale.refunds.any(earlier => earlier.name == refund.name)
    }
    none => fails or (old @held).row((id, order)) is not none
  }

  claim if (old @books).row(id) is some(book) and (old self).live_sale(id, order) is some(sale) {
    is_in_time = 0s <= refund.at - sale.purchase.at <= book.settings.retention
    is_full = sale.refunds.is_empty() and refund.cents == sale.purchase.cents

    // It counts only within the book's own retention period. There a full refund is accepted, and
    // reverses exactly the original shares.
    (if is_new { is_in_time })
      and (if is_in_time and is_full and refund.at <= now {
        is_new and result.split == sale.original
      })
  }

  // A client that's out of room can make no new refund that leaves some of its sale. But a refund
  // of all that's left is accepted, and one that's sent again isn't told `full`.
  claim if (old @books).row(id) is some(book) and (old self).live_sale(id, order) is some(sale) {
    has_room = ((old @entries_by_client).row(book.client) else 0) < max_entries
    is_rest = refund.cents == sale.left.cents
    is_valid = sale.refunds.all(earlier => earlier.name != refund.name)
      and 0s <= refund.at - sale.purchase.at <= book.settings.retention
    (if is_new { has_room or is_rest })
      and (if is_valid and is_rest and refund.at <= now { is_new })
      and (if fails :full { is_valid and refund.cents < sale.left.cents and not has_room })
  }

  // It comes out of what that sale had left, in proportion, and the sale remembers it.
  claim if is_new {
    (old self).live_sale(id, order) is some(was)
      and @sales.row((id, order)) is some(sale)
      and result.split is some(split)
      and split.cents == refund.cents
      and splits.is_sum(was.left, split, sale.left)
      and (every model: Model { splits.is_in_proportion(split, was.left.shares, model) })
      and sale.refunds == was.refunds + [refund]
      and sale.purchase == was.purchase
      and sale.original == was.original
  }

  // Each campaign's total goes down by its own share, and the book's by the refund.
  claim if is_new {
    result.split is some(split) and @has_moved_totals(old self, id, split.shares, -1)
  }

  claim if is_new { @has_reached(old self, id, refund.at, now) }
  claim if is_new {
    (old @books).row(id) is some(was)
      and @books.row(id) is some(book)
      and book.sold == was.sold
      and book.refunded == was.refunded + refund.cents
      and book.unclaimed == was.unclaimed - (if is_unclaimed(result) { refund.cents } else { 0 })
      and book.held == was.held
  }

  var book = @book(id)
  var sale =
    @kept_sale(id, book, order) else return @refund_held_sale(id, order, refund, now, max_entries)
  receipt = sale.refund(refund, book.settings.retention)
  if receipt.is_repeat { return receipt }
  book.advance(refund.at, now)

  // This comes last, so that a refund that's wrong in another way is told why.
  if sale.left.cents > 0 and @is_out_of_room(id, max_entries) { fail Rejection.full }
  taken = receipt.split else panic("a settled sale's refund has shares")
  book.add_refund(taken)

  @books.put(id, book)
  @sales.put((id, order), sale)
  @count_entries(book.client, 1)
  @update_totals(id, taken.shares, :subtract)
  proof share_is_within_amount(taken)
  receipt
}

// Time has passed with nothing to report.
pub fn State.record_tick(edit self, id: BookId, at: Moment, now: Moment) {
  claim if fails { identical(self, old self) }
  claim @follows(old self, id) and @has_same_figures(old self, id)
  claim identical(self, State { ..old self, books: @books })
  claim if succeeds { @has_reached(old self, id, at, now) }

  var book = @book(id)
  book.advance(at, now)
  @books.put(id, book)
}

pub fn State.balance(self, id: BookId, order: Name) -> Balance {
  claim match @live_sale(id, order) {
    some(sale) => succeeds
      and result == Balance { sold: sale.purchase.cents, net: sale.left.cents, left: sale.left }
    none => if @books.row(id) is not none and @held.row((id, order)) is some(held) {
      succeeds and result == Balance { sold: held.purchase.cents, net: held.net(), left: none }
    } else {
      fails
    }
  }

  if @kept_sale(id, @book(id), order) is some(sale) {
    return Balance { sold: sale.purchase.cents, net: sale.left.cents, left: sale.left }
  }

  held = @held.get((id, order)) else fail Rejection.no_sale
  Balance { sold: held.purchase.cents, net: held.net(), left: none }
}

// A sale that's waiting to be removed counts as gone, so no reply depends on when that happens.
fn State.kept_sale(self, id: BookId, book: Book, order: Name) -> Sale? {
  sale = try @sales.get((id, order))
  if book.keeps_sale(sale.purchase.at) { sale } else { none }
}

// A trail leaves out the clicks that are waiting to be removed.
fn State.trail(self, id: BookId, book: Book, visitor: Visitor) -> List<Visit> {
  @clicks_since(id, visitor, book.visits_start() else return [])
}

fn State.clicks_since(self, id: BookId, visitor: Visitor, start: Moment) -> List<Visit> {
  // That it misses none is only tested, as the prover can't follow `from` to a key's third part.
  claim every visit in result { @has_click(id, visitor, visit) }
  claim every i in 1..result.size { result[i - 1].at <= result[i].at }

  keys = @clicks.all().under((id, visitor)).from((id, visitor, start)).keys()
  keys.map(((_, _, at, campaign)) => Visit { at, campaign })
}
