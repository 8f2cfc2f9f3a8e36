// These tests look at the tables, and break each rule in `State.rules` on purpose.
import random
import ./books { Lookback }
import ./sweeper

const id: BookId = BookId(1)
const max_entries = quotas.entries_per_client

fn state_with_sale() -> State {
  lookback = Lookback { window: 1h, repeat_gap: 0s, half_life: 1h }
  var state = State.new()
  _ = state.open_book("acme", "shop", Settings { lookback, retention: 2h, lateness: 0s })
  visit_at(edit state, 0s)
  sell(edit state, "A-1")
  state
}

fn is_allowed(make_edit: fn(edit State) fails Rejection) -> Bool {
  is_allowed_from(state_with_sale(), make_edit)
}

fn is_allowed_from(before: State, make_edit: fn(edit State) fails Rejection) -> Bool {
  var after = copy before, tx = saved_state.fake_tx("", Moment.epoch())
  make_edit(edit after)
  saved_state.run_rules(before, after, edit tx)
  tx.broken_rule is none
}

fn visit_at(edit state: State, elapsed: Duration) {
  at = Moment.epoch() + elapsed
  state.record_visit(id, Visitor(7), Visit { at, campaign: "search" }, at)
}

fn sell(edit state: State, order: Name) {
  purchase = Purchase { at: Moment.epoch(), visitor: Visitor(7), cents: 100 }
  _ = state.record_purchase(id, order, purchase, purchase.at)
}

test "a campaign's total can't change without a sale" {
  expect is_allowed(state => sell(edit state, "A-2"))

  credit = each(Credit { first: 1 }, Credit { last: 1 }, Credit { equal: 1 }, Credit { recency: 1 })
  gift = Share { campaign: "search", credit }
  expect not is_allowed(state => state.update_totals(id, [gift], :add))
}

// Moves one cent between two campaigns, which leaves the sum as it was.
fn move_credit(edit state: State, from: Name, to: Name, credit: Credit) {
  state.update_totals(id, [Share { campaign: from, credit }], :subtract)
  state.update_totals(id, [Share { campaign: to, credit }], :add)
}

test "credit can't move between campaigns, even beside a sale or a refund" {
  credit = each(Credit { first: 1 }, Credit { last: 1 }, Credit { equal: 1 }, Credit { recency: 1 })
  at = Moment.epoch()
  (event, is_moved) = (each("none", "sale", "refund"), each(false, true))
  was_allowed = is_allowed(state => {
    click(edit state, id, 8, "email")
    if event == "sale" {
      _ = state.record_purchase(id, "A-2", Purchase { at, visitor: Visitor(8), cents: 5 }, at)
    } else if event == "refund" {
      _ = state.record_refund(id, "A-1", Refund { at, name: "R-1", cents: 5 }, at, max_entries)
    }

    if is_moved { move_credit(edit state, "search", "email", credit) }
  })

  expect was_allowed == not is_moved
}

test "a refund can't be taken from a campaign that earned nothing" {
  expect not is_allowed(state => {
    click(edit state, id, 8, "email")
    refund = Refund { at: Moment.epoch(), name: "R-1", cents: 5 }
    _ = state.record_refund(id, "A-1", refund, refund.at, max_entries)
    move_credit(edit state, "email", "search", Credit { equal: 5 })
  })
}

test "a book can't change hands or fixed settings, and an id isn't used twice" {
  var before = state_with_sale()
  settings = before.book(id).settings
  (empty, dropped) =
    (before.open_book("acme", "empty", settings), before.open_book("acme", "dropped", settings))
  before.drop_book("acme", "dropped")
  (key, book) = each(
    (empty, Book("bolt", "empty", settings)),
    (empty, Book("acme", "other", settings)),
    (empty, Book("acme", "empty", Settings { ..settings, retention: 1h })),
    (empty, Book("acme", "empty", Settings { ..settings, lateness: 1h, wait: 1h })),
    (dropped, Book("bolt", "dropped", settings)),
  )
  expect not is_allowed_from(before, state => state.books.put(key, book))
}

test "no change can leave an id to be given out again" {
  expect is_allowed(state => state.drop_book("acme", "shop"))
  expect not is_allowed(state => {
    state.drop_book("acme", "shop")
    state.books_created -= 1
  })

  book = Book("bolt", "shop", state_with_sale().book(id).settings)
  expect is_allowed(state => _ = state.open_book(book.client, book.name, book.settings))
  expect not is_allowed(state => state.books.put(BookId(2), book))
}

test "a sale can't be removed while it can be refunded" {
  elapsed = each(2h, 2h + 1us)
  was_allowed = is_allowed(state => {
    visit_at(edit state, elapsed)
    state.sales.remove((id, "A-1"))
    state.remove_old_rows(id, 10)
    expect state.set_lateness(id, each(0s, 1h))
  })

  expect was_allowed == (elapsed > 2h)
}

test "clicks and sales are removed once they're too old to matter" {
  var state = state_with_sale()
  for (elapsed, clicks, sales) in [(1h, 2, 1), (1h + 1us, 2, 1), (2h, 3, 1), (2h + 1us, 3, 0)] {
    visit_at(edit state, elapsed)
    for book in state.books_to_sweep() { state.remove_old_rows(book, 10) }

    expect (state.clicks.size(), state.sales.size()) == (clicks, sales)
    expect state.books_to_sweep().is_empty()
  }
}

test "a sale that's waiting to be removed counts as gone" {
  var state = state_with_sale()
  visit_at(edit state, 3h)
  now = Moment.epoch() + 3h
  refund = Refund { at: Moment.epoch(), name: "R-1", cents: 1 }
  expect state.record_refund(id, "A-1", refund, now, max_entries) fails :no_sale

  purchase = Purchase { at: now, visitor: Visitor(8), cents: 5 }
  expect state.record_purchase(id, "A-1", purchase, now).split?.unclaimed() == 5
}

test "a book records the end of the last click's window that it has removed" {
  var state = state_with_sale()
  visit_at(edit state, 10m)
  visit_at(edit state, 30m)
  visit_at(edit state, 90m)
  expect state.book(id).forgotten_through is none
  state.remove_old_rows(id, 10)
  expect state.book(id).forgotten_through == Moment.epoch() + 70m
}

test "a book records a removed sale's retention period, whether the sale is swept or replaced" {
  var state = state_with_sale()
  now = Moment.epoch() + 3h
  for elapsed in [100m, 80m] {
    refund = Refund { at: Moment.epoch() + elapsed, name: "R-{elapsed}", cents: 1 }
    _ = state.record_refund(id, "A-1", refund, now, max_entries)
  }

  state.record_tick(id, now, now)
  if each(false, true) {
    state.remove_old_rows(id, 10)
  } else {
    _ = state.record_purchase(id, "A-1", Purchase { at: now, visitor: Visitor(8), cents: 5 }, now)
  }

  expect state.book(id).forgotten_through == Moment.epoch() + 2h
}

// The last visit needs room in both its trail and its book, and makes every sale due.
test "sales that settle a few at a time, between sweeps, leave the same rows as all at once" {
  lookback = Lookback { window: 30h, repeat_gap: 30m, half_life: 1h }
  var state = State.new()
  _ = state.open_book("acme", "shop", Settings {
    lookback,
    retention: each(0s, 9h),
    lateness: 1h,
    wait: 1h,
  })

  for i in 0..9_998 { click(edit state, id, 10 + i, "junk-{i}") }

  at = Moment.epoch() + 30h
  for i in 0..1_000 {
    campaign: Name = if i == 100 { "email" } else { "search" }
    state.record_visit(id, Visitor(7), Visit { at: at - 1m * i, campaign }, at)
  }

  for i, buyer in [7, 10, 7, 11, 7] {
    purchase = Purchase { at: at - 7m * i, visitor: Visitor(u64(buyer)), cents: 1_000_000 }
    _ = state.record_purchase(id, "A-{i}", purchase, at)
  }

  state.prepare_for_campaign(id, "spring")
  state.record_visit(id, Visitor(7), Visit { at: at + 2h, campaign: "spring" }, at + 2h)
  var at_once = copy state
  _ = at_once.settle_due_sales(id, max_entries)
  at_once.remove_old_rows(id, max_entries)

  for _ in 0..5 {
    expect state.is_settling(id) and state.books_to_sweep() == [id]
    _ = state.settle_due_sales(id, 1)
    state.remove_old_rows(id, max_entries)
  }

  expect state.campaign_totals(id).map(total => total.campaign)
    == ["email", "junk-0", "junk-1", "search", "spring"]
  expect state.campaign_totals(id) == at_once.campaign_totals(id)
  expect state.sales.all().to_list() == at_once.sales.all().to_list()
  expect state.clicks.all().keys() == at_once.clicks.all().keys()
  expect state.book(id) == at_once.book(id) and state.book(id).gaps_before == at + 1h
  expect state.entries("acme") == state.rows_of("acme")
}

// ## Keeping clients apart

// Opens a book for each client. Their ids are in this order, so acme's rows have others on both
// sides, and so does its name.
fn state_with_neighbors(wait: Duration = 0s) -> (State, List<BookId>) {
  lookback = Lookback { window: 2h, repeat_gap: 0s, half_life: 1h }
  settings = Settings { lookback, retention: 3h, lateness: 1h, wait }
  var state = State.new()
  ids = ["acm", "acme", "acme-2"].map(client => state.open_book(client, "shop", settings))
  (state, ids)
}

fn click(edit state: State, book: BookId, visitor: Int, campaign: Name) {
  visit = Visit { at: Moment.epoch(), campaign }
  state.record_visit(book, Visitor(u64(visitor)), visit, visit.at)
}

test "each client has its whole quota of books, and no more" {
  var (state, ids) = state_with_neighbors()
  settings = state.book(id).settings
  for client in ["acm", "acme-2", "acme"] {
    for i in 1..100 { _ = state.open_book(client, "book-{i}", settings) }
    expect state.open_book(client, "more", settings) fails :many_books
  }

  // A book that's there can still be opened, and a refusal uses up no id.
  expect state.open_book("acme", "shop", settings) == ids[1]
  expect state.open_book("ac", "more", settings) == BookId(301)
}

test "each book has its whole quota of campaigns, and no more" {
  var (state, ids) = state_with_neighbors()
  for book in [ids[0], ids[2], ids[1]] {
    for i in 0..10_000 { click(edit state, book, i, "campaign-{i}") }
    expect click(edit state, book, 7, "more") fails :many_campaigns
  }
}

test "each book has its whole quota of a visitor's clicks, and no more" {
  var (state, ids) = state_with_neighbors()
  for book in [ids[0], ids[2], ids[1]] {
    for i in 0..1_000 { click(edit state, book, 7, "campaign-{i}") }
    expect click(edit state, book, 7, "more") fails :many_clicks
  }
}

fn State.find_or_open(edit self, client: Str, name: Name) -> BookId {
  @open_book(client, name, none) catch _ { @open_book(client, name, @book(id).settings) }
}

fn State.random_change(edit self, edit rng: random.Rng, client: Str, at: Moment) {
  name: Name = "book-{rng.below(2)}"
  book = @find_or_open(client, name)
  (visitor, order) = (Visitor(u64(rng.below(2))), "A-{rng.below(3)}")
  match rng.below(20) {
    0 => @drop_book(client, name)
    1..=3 => for swept in @books_to_sweep() { @remove_old_rows(swept, 1) }
    4..=7 =>
      _ = @record_refund(book, order, Refund { at, name: "R-{at}", cents: 1 }, at, max_entries)
    8..=11 => _ = @record_purchase(book, order, Purchase { at, visitor, cents: 100 }, at)
    12..=14 => {
      lagging = Visit { at: at - 10m * rng.below(18), campaign: "campaign-{rng.below(3)}" }
      @record_visit(book, visitor, lagging, at)
    }
    else => @record_visit(book, visitor, Visit { at, campaign: "campaign-{rng.below(3)}" }, at)
  }

  _ = @settle_due_sales(book, max_entries)
}

// Counts a client's clicks, sales, shares and refunds in the tables themselves. A held sale counts
// as it would if it settled now, unless its book has been dropped.
fn State.rows_of(self, client: Str) -> Int {
  books = @books.all().to_list().filter(((_, book)) => book.client == client).map(row => row.0)
    + @dropped.all().to_list().filter(((_, book)) => book.client == client).map(row => row.0)
  sales = @sales.all().to_list().filter(((key, _)) => books.has(key.0))
  held = @held.all().to_list().filter(((key, _)) => books.has(key.0))
  @clicks.all().keys().count(key => books.has(key.0))
    + held.sum(((key, sale)) => 1 + @shares_if_settled(key.0, sale) + sale.refunds.size)
    + sales.sum(((_, sale)) => 1 + sale.original.shares.size + sale.refunds.size)
}

fn State.shares_if_settled(self, of_book: BookId, held: HeldSale) -> Int {
  book = @books.get(of_book) else return 0
  trail = @trail(of_book, book, held.purchase.visitor)
  held.settle(trail, book.settings.lookback).original.shares.size
}

test "a client's quota is used by just the rows that it keeps" (seed: u64) {
  var (state, _) = state_with_neighbors(wait: each(0s, 1h))
  var rng = random.new(seed)
  for step in 0..150 {
    at = Moment.epoch() + 10m * step
    state.random_change(edit rng, ["acm", "acme"][rng.below(2)], at) catch _ {}
    for client in ["acm", "acme", "acme-2"] {
      expect state.entries(client) == state.rows_of(client)
    }
  }
}

// A change is a batch of events, so it may make a sale, refund it and forget it. A SET comes last.
test "the rules allow any batch of events" (seed: u64) {
  var (state, _) = state_with_neighbors(wait: each(0s, 1h))
  var rng = random.new(seed), at = Moment.epoch()
  for _ in 0..8 {
    before = copy state
    for _ in 0..rng.below(60) {
      at = at + 10m
      state.random_change(edit rng, ["acm", "acme"][rng.below(2)], at) catch _ {}
    }

    if rng.below(2) == 0 {
      book = state.find_or_open("acme", "book-0")
      sweeper.sweep_book(edit state, book)
      expect state.set_lateness(book, 1h * (1 + rng.below(5)))
    }

    var tx = saved_state.fake_tx("", at)
    saved_state.run_rules(before, state, edit tx)
    expect tx.broken_rule is none
  }
}
