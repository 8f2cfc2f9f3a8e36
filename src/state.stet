// The stored data, the rules that every change to it has to follow, and its books. Each other
// feature is in a part. After any event, `settle_due_sales` settles the sales that it has made due.
part visits, purchases, refunds, settling, totals
part campaigns, thinning, sweeping, entries, lateness
part specs, privacy

import server/saved_state
import server/store
import ./attribution { Visit }
import ./books { Book, BookId, Settings }
import ./quotas
import ./rejection { Rejection }
import ./sales { Balance, HeldSale, Purchase, Receipt, Refund, Sale }
import ./splits { Credit, Model, Share, Split }
import ./values { Name, Period, Visitor }

data BookIndexes { name: store.Index<(Text, Text)> }

BookIndexes is store.Indexes<BookId, Book> {
  fn add_keys(edit self, _id: BookId, row: Book) { @name.add_unique((row.client, row.name)) }
}

// A click is its key, so one that's sent twice is kept once. A visitor's clicks sort by time, and
// then by campaign.
type ClickKey = (BookId, Visitor, Moment, Name)

// Dropping clicks from a full trail leaves a gap between two that stay. The later one has the time
// of the earlier, so the record is forgotten with it, and no visit that lands there can hide it.
data Click { gap_start: Moment? = none }

data ClickIndexes { time: store.Index<(BookId, Moment)> }

ClickIndexes is store.Indexes<ClickKey, Click> {
  fn add_keys(edit self, key: ClickKey, _click: Click) {
    (id, _, at, _) = key
    @time.add((id, at))
  }
}

type SaleKey = (BookId, Name)

data SaleIndexes { time: store.Index<(BookId, Moment)> }

SaleIndexes is store.Indexes<SaleKey, Sale> {
  fn add_keys(edit self, key: SaleKey, sale: Sale) { @time.add((key.0, sale.purchase.at)) }
}

data HeldIndexes { time: store.Index<(BookId, Moment)> }

HeldIndexes is store.Indexes<SaleKey, HeldSale> {
  fn add_keys(edit self, key: SaleKey, held: HeldSale) { @time.add((key.0, held.purchase.at)) }
}

// Each held sale is also listed under its buyer and its time. An index could do that, but then it
// couldn't be proved that counting them reads no other book.
type BuyerKey = (BookId, Visitor, Moment, Name)
data Listed {}

fn buyer_key(key: SaleKey, purchase: Purchase) -> BuyerKey {
  (key.0, purchase.visitor, purchase.at, key.1)
}

// What a campaign has earned. It has a total from its first visit until it's forgotten, even if it
// earns nothing.
data Total {
  book: BookId,
  credit: Credit = Credit {},

  // When the last of its clicks' windows and its sales' retention periods ends. Once that's late,
  // the book keeps none of them. It costs each visit a write, so it's none until the book is
  // crowded.
  needed_until: Moment? = none,
}

fn Total.keep_until(edit self, end: Moment) {
  if @needed_until is some(earlier) { @needed_until = max(earlier, end) }
}

data TotalIndexes { without_credit: store.Index<(BookId, Moment)> }

TotalIndexes is store.Indexes<(BookId, Name), Total> {
  fn add_keys(edit self, key: (BookId, Name), total: Total) {
    end = total.needed_until else return
    if total.credit == (Credit {}) { @without_credit.add((key.0, end)) }
  }
}

// A book that has been dropped, and whose clicks and sales haven't all been removed yet.
data Dropped { client: Text }

pub type State {
  books: store.Table<BookId, Book, store.InMemory, BookIndexes> = store.Table(),
  books_created: Int = 0,
  clicks: store.Table<ClickKey, Click, store.InMemory, ClickIndexes> = store.Table(),
  sales: store.Table<SaleKey, Sale, store.InMemory, SaleIndexes> = store.Table(),
  held: store.Table<SaleKey, HeldSale, store.InMemory, HeldIndexes> = store.Table(),
  held_by_buyer: store.Table<BuyerKey, Listed> = store.Table(),
  totals: store.Table<(BookId, Name), Total, store.InMemory, TotalIndexes> = store.Table(),
  dropped: store.Table<BookId, Dropped> = store.Table(),
  entries_by_client: store.Table<Text, Size> = store.Table(),
}

pub State is store.Tables

pub const database = saved_state.Database<State>.new()

pub fn State.new() -> State { State {} }

pub State is saved_state.Stored {
  // This runs after every change, and nothing is saved if a rule is broken.
  fn rules(before: State, after: State, edit tx: saved_state.Tx) {
    totals_add_up = Model.all.all(
      model => after.totals.totals_match(
        before.totals,
        key: total => total.book,
        amount: total => total.credit.under(model),
        totals: after.books,
        totals_before: before.books,
        total: book => book.net() - book.unclaimed - book.held,
      )
    )
    tx.guard_rule(
      "under each model, the campaigns' totals add up to the claimed sales",
      totals_add_up,
    )

    // The sum alone would let credit move from one campaign to another.
    totals_follow_sales = after.totals.all_changes(
      before.totals,
      ((id, _), old_total, new_total) => {
        (sold, refunded) = after.turnover(id) else return true
        (sold_before, refunded_before) = before.turnover(id) else (0, 0)
        change = (new_total?.credit else Credit {}).minus(old_total?.credit else Credit {})
        Model.all.all(
          model => refunded_before - refunded <= change.under(model) <= sold - sold_before
        )
      },
    )

    kept_totals_follow_sales = tx.keeps_rule(
      "a campaign's total rises only with sales, and falls only with refunds",
      totals_follow_sales,
    )
    proved require kept_totals_follow_sales

    none_overdrawn = after.totals.all_changes(before.totals, (_, _, new_total) => {
      total = new_total else return true
      Model.all.all(model => total.credit.under(model) >= 0)
    })

    tx.guard_rule("no campaign gives back more than it got", none_overdrawn)

    sales_are_kept = after.sales.all_changes(before.sales, ((id, _), old_sale, new_sale) => {
      sale = old_sale else return true
      if not after.must_keep_sale(before, id, sale.purchase.at) { return true }
      new_sale is some(kept) and kept.purchase == sale.purchase and kept.original == sale.original
    })

    kept_sales =
      tx.keeps_rule("a sale keeps its original shares while it can be refunded", sales_are_kept)
    proved require kept_sales

    held_sales_are_kept = after.held.all_changes(before.held, (key, old_held, new_held) => {
      purchase = old_held?.purchase else return true
      book = after.books.get(key.0) else return true
      if new_held?.purchase == purchase { return true }
      if not after.must_keep_sale(before, key.0, purchase.at) { return true }
      not book.holds_sale(purchase.at) and after.sales.get(key)?.purchase == purchase
    })

    kept_held_sales =
      tx.keeps_rule("a sale is held until its wait is over, and then settles", held_sales_are_kept)
    proved require kept_held_sales

    // A session holds only a book's id, so that id has to stay its client's.
    books_are_fixed = after.books.all_changes(before.books, (id, old_book, new_book) => {
      book = new_book else return true
      was = old_book else return before.books_created < Int(id) <= after.books_created
      (book.client, book.name, book.settings.fixed())
        == (was.client, was.name, was.settings.fixed())
    })

    kept_books_are_fixed = tx.keeps_rule(
      "a book has a new id, and keeps its client, name and fixed settings",
      books_are_fixed,
    )
    proved require kept_books_are_fixed

    kept_ids_spent =
      tx.keeps_rule("a dropped book's id stays used", after.books_created >= before.books_created)
    proved require kept_ids_spent
  }
}

// A book's sales, less what it still holds, and its refunds. Neither ever falls.
fn State.turnover(self, id: BookId) -> (Int, Int)? {
  @books.read(id, book => (book.sold - book.held, book.refunded))
}

// A change may sweep a book and then raise its lateness, so this goes by the lateness that it had.
fn State.must_keep_sale(self, before: State, id: BookId, at: Moment) -> Bool {
  book = @books.get(id) else return false
  newest = book.newest else return true
  settings = before.books.get(id)?.settings else book.settings
  at >= newest - settings.lateness - settings.retention
}

// ## Books

// Finds a client's book, or creates it if it's new and has settings.
pub fn State.open_book(edit self, client: Str, name: Name, settings: Settings?) -> BookId {
  // A client only ever gets a book of its own, and no book that was there is changed.
  claim if succeeds {
    @books.row(result) is some(book)
      and book.client == client
      and book.name == name
      and (settings is none or settings == book.settings)
      and @differs_only_in(old self, result)
  }

  claim if fails or (old @books).row(result) is not none { identical(self, old self) }

  if @books.find(it => it.name, (client, name)) is some((id, found)) {
    if settings is some(chosen) and chosen != found.settings { fail Rejection.conflict }
    return id
  }

  chosen = settings else fail Rejection.no_book
  if @books.all_by(it => it.name).under(client).count() >= quotas.books_per_client {
    fail Rejection.many_books
  }

  @books_created += 1
  id = BookId(@books_created)
  @books.insert(id, Book(client, name, chosen))
  id
}

pub fn State.book(self, id: BookId) -> Book { @books.get(id) else fail Rejection.no_book }

// No id is used twice, so a new book of the same name never sees this one's rows.
pub fn State.drop_book(edit self, client: Str, name: Name) {
  // It drops a book of this client's, and nothing else.
  claim if succeeds {
    any id: BookId {
      (old @books).row(id) is some(book)
        and book.client == client
        and book.name == name
        and @books.row(id) is none
        and @differs_only_in(old self, id)
    }
  }

  claim if fails { identical(self, old self) }

  (id, dropped) = @books.find(it => it.name, (client, name)) else fail Rejection.no_book
  @books.remove(id)
  _ = @totals.remove_range(:under(id))
  @dropped.insert(id, Dropped { client })
  if dropped.held_shares > 0 { @count_entries(client, -dropped.held_shares) }
}

// Time has passed with nothing to report.
pub fn State.record_tick(edit self, id: BookId, at: Moment, now: Moment) {
  claim if fails { identical(self, old self) }
  claim @follows(old self, id) and @has_same_figures(old self, id)
  claim identical(self, State { ..old self, books: @books })
  claim if succeeds { @has_reached(old self, id, at, now) }

  var book = @book(id)
  book.advance(at, now)
  @books.put(id, book)
}
