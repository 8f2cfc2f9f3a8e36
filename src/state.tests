// These tests look at the tables, and break each rule in `State.rules` on purpose.
import random
import ./books { Lookback }
import ./sweeper

const id: BookId = BookId(1)
const max_entries = quotas.entries_per_client

fn state_with_sale() -> State {
  lookback = Lookback { window: 1h, repeat_gap: 0s, half_life: 1h }
  var state = State.new()
  _ = state.open_book("acme", "shop", Settings { lookback, retention: 2h, lateness: 0s })
  visit_at(edit state, 0s)
  sell(edit state, "A-1")
  state
}

fn is_allowed(make_edit: fn(edit State) fails Rejection) -> Bool {
  is_allowed_from(state_with_sale(), make_edit)
}

fn is_allowed_from(before: State, make_edit: fn(edit State) fails Rejection) -> Bool {
  var after = copy before, tx = saved_state.fake_tx("", Moment.epoch())
  make_edit(edit after)
  saved_state.run_rules(before, after, edit tx)
  tx.broken_rule is none
}

fn visit_at(edit state: State, elapsed: Duration) {
  at = Moment.epoch() + elapsed
  state.record_visit(id, Visitor(7), Visit { at, campaign: "search" }, at)
}

fn sell(edit state: State, order: Name) {
  purchase = Purchase { at: Moment.epoch(), visitor: Visitor(7), cents: 100 }
  _ = state.record_purchase(id, order, purchase, purchase.at)
}

test "a campaign's total can't change without a sale" {
  expect is_allowed(state => sell(edit state, "A-2"))

  credit = each(Credit { first: 1 }, Credit { last: 1 }, Credit { equal: 1 }, Credit { recency: 1 })
  gift = Share { campaign: "search", credit }
  expect not is_allowed(state => state.update_totals(id, [gift], :add))
}

// Moves one cent between two campaigns, which leaves the sum as it was.
fn move_credit(edit state: State, from: Name, to: Name, credit: Credit) {
  state.update_totals(id, [Share { campaign: from, credit }], :subtract)
  state.update_totals(id, [Share { campaign: to, credit }], :add)
}

test "credit can't move between campaigns, even beside a sale or a refund" {
  credit = each(Credit { first: 1 }, Credit { last: 1 }, Credit { equal: 1 }, Credit { recency: 1 })
  at = Moment.epoch()
  (event, is_moved) = (each("none", "sale", "refund"), each(false, true))
  was_allowed = is_allowed(state => {
    click(edit state, id, 8, "email")
    if event == "sale" {
      _ = state.record_purchase(id, "A-2", Purchase { at, visitor: Visitor(8), cents: 5 }, at)
    } else if event == "refund" {
      _ = state.record_refund(id, "A-1", Refund { at, name: "R-1", cents: 5 }, at, max_entries)
    }

    if is_moved { move_credit(edit state, "search", "email", credit) }
  })

  expect was_allowed == not is_moved
}

test "a refund can't be taken from a campaign that earned nothing" {
  expect not is_allowed(state => {
    click(edit state, id, 8, "email")
    refund = Refund { at: Moment.epoch(), name: "R-1", cents: 5 }
    _ = state.record_refund(id, "A-1", refund, refund.at, max_entries)
    move_credit(edit state, "email", "search", Credit { equal: 5 })
  })
}

test "a book can't change hands or fixed settings, and an id isn't used twice" {
  var before = state_with_sale()
  settings = before.book(id).settings
  (empty, dropped) =
    (before.open_book("acme", "empty", settings), before.open_book("acme", "dropped", settings))
  before.drop_book("acme", "dropped")
  (key, book) = each(
    (empty, Book("bolt", "empty", settings)),
    (empty, Book("acme", "other", settings)),
    (empty, Book("acme", "empty", Settings { ..settings, retention: 1h })),
    (empty, Book("acme", "empty", Settings { ..settings, lateness: 1h, wait: 1h })),
    (dropped, Book("bolt", "dropped", settings)),
  )
  expect not is_allowed_from(before, state => state.books.put(key, book))
}

test "no change can leave an id to be given out again" {
  expect is_allowed(state => state.drop_book("acme", "shop"))
  expect not is_allowed(state => {
    state.drop_book("acme", "shop")
    state.books_created -= 1
  })

  book = Book("bolt", "shop", state_with_sale().book(id).settings)
  expect is_allowed(state => _ = state.open_book(book.client, book.name, book.settings))
  expect not is_allowed(state => state.books.put(BookId(2), book))
}

test "a sale can't be removed while it can be refunded" {
  elapsed = each(2h, 2h + 1us)
  was_allowed = is_allowed(state => {
    visit_at(edit state, elapsed)
    state.sales.remove((id, "A-1"))
    state.remove_old_rows(id, 10)
    expect state.set_lateness(id, each(0s, 1h))
  })

  expect was_allowed == (elapsed > 2h)
}

test "clicks and sales are removed once they're too old to matter" {
  var state = state_with_sale()
  for (elapsed, clicks, sales) in [(1h, 2, 1), (1h + 1us, 2, 1), (2h, 3, 1), (2h + 1us, 3, 0)] {
    visit_at(edit state, elapsed)
    for book in state.books_to_sweep() { state.remove_old_rows(book, 10) }

    expect (state.clicks.size(), state.sales.size()) == (clicks, sales)
    expect state.books_to_sweep().is_empty()
  }
}

test "a sale that's waiting to be removed counts as gone" {
  var state = state_with_sale()
  visit_at(edit state, 3h)
  now = Moment.epoch() + 3h
  refund = Refund { at: Moment.epoch(), name: "R-1", cents: 1 }
  expect state.record_refund(id, "A-1", refund, now, max_entries) fails :no_sale

  purchase = Purchase { at: now, visitor: Visitor(8), cents: 5 }
  expect state.record_purchase(id, "A-1", purchase, now).split?.unclaimed() == 5
}

test "a book records the end of the last click's window that it has removed" {
  var state = state_with_sale()
  visit_at(edit state, 10m)
  visit_at(edit state, 30m)
  visit_at(edit state, 90m)
  expect state.book(id).forgotten_through is none
  state.remove_old_rows(id, 10)
  expect state.book(id).forgotten_through == Moment.epoch() + 70m
}

test "a book records a removed sale's retention period, whether the sale is swept or replaced" {
  var state = state_with_sale()
  now = Moment.epoch() + 3h
  for elapsed in [100m, 80m] {
    refund = Refund { at: Moment.epoch() + elapsed, name: "R-{elapsed}", cents: 1 }
    _ = state.record_refund(id, "A-1", refund, now, max_entries)
  }

  state.record_tick(id, now, now)
  if each(false, true) {
    state.remove_old_rows(id, 10)
  } else {
    _ = state.record_purchase(id, "A-1", Purchase { at: now, visitor: Visitor(8), cents: 5 }, now)
  }

  expect state.book(id).forgotten_through == Moment.epoch() + 2h
}

test "each client has its own quota of books" {
  var state = state_with_sale()
  settings = state.book(id).settings
  for i in 1..100 { _ = state.open_book("acme", "book-{i}", settings) }
  expect state.open_book("acme", "more", settings) fails :many_books
  expect state.open_book("acme", "shop", settings) == id
  expect state.open_book("acm", "more", settings) == BookId(101)
}

// The last visit needs room in both its trail and its book, and makes every sale due.
test "sales that settle a few at a time, between sweeps, leave the same rows as all at once" {
  lookback = Lookback { window: 30h, repeat_gap: 30m, half_life: 1h }
  var state = State.new()
  _ = state.open_book("acme", "shop", Settings {
    lookback,
    retention: each(0s, 9h),
    lateness: 1h,
    wait: 1h,
  })

  for i in 0..9_998 { click(edit state, id, 10 + i, "junk-{i}") }

  at = Moment.epoch() + 30h
  for i in 0..1_000 {
    campaign: Name = if i == 100 { "email" } else { "search" }
    state.record_visit(id, Visitor(7), Visit { at: at - 1m * i, campaign }, at)
  }

  for i, buyer in [7, 10, 7, 11, 7] {
    purchase = Purchase { at: at - 7m * i, visitor: Visitor(u64(buyer)), cents: 1_000_000 }
    _ = state.record_purchase(id, "A-{i}", purchase, at)
  }

  state.prepare_for_campaign(id, "spring")
  state.record_visit(id, Visitor(7), Visit { at: at + 2h, campaign: "spring" }, at + 2h)
  var at_once = copy state
  _ = at_once.settle_due_sales(id, max_entries)
  at_once.remove_old_rows(id, max_entries)

  for _ in 0..5 {
    expect state.is_settling(id) and state.books_to_sweep() == [id]
    _ = state.settle_due_sales(id, 1)
    state.remove_old_rows(id, max_entries)
  }

  expect state.campaign_totals(id).map(total => total.campaign)
    == ["email", "junk-0", "junk-1", "search", "spring"]
  expect state.campaign_totals(id) == at_once.campaign_totals(id)
  expect state.sales.all().to_list() == at_once.sales.all().to_list()
  expect state.clicks.all().keys() == at_once.clicks.all().keys()
  expect state.book(id) == at_once.book(id) and state.book(id).gaps_before == at + 1h
  expect state.entries("acme") == state.rows_of("acme")
}

// ## Thinning

// The visitor has lost a click between two that they had at these times.
data Loss { visitor: Visitor, start: Moment, end: Moment }

// A book whose dropped clicks are known from watching its table, and not from its own records.
type Watched {
  state: State,
  clicks: Set<ClickKey> = Set(),  // Every click that got OK.
  losses: List<Loss> = [],
  spoiled: Set<Visitor> = Set(),  // A late visit has fallen among these visitors' dropped clicks.
}

const present: Moment = Moment.epoch() + 1h

// Each visitor has so many clicks at `present` that a dozen earlier ones fill their trail.
fn Watched.new(lookback: Lookback) -> Watched {
  var state = State.new()
  _ = state.open_book("acme", "shop", Settings { lookback, retention: 2h, lateness: 0s })
  for i in 0..2 * (quotas.clicks_per_trail - 12) {
    visit = Visit { at: present, campaign: "filler-{i}" }
    state.record_visit(id, Visitor(u64(i % 2)), visit, present)
  }

  Watched { state }
}

fn Watched.set(edit self, lateness: Period) {
  while not @state.set_lateness(id, lateness) { sweeper.sweep_book(edit @state, id) }
}

fn Watched.is_among_dropped(self, visitor: Visitor, at: Moment) -> Bool {
  @losses.any(loss => loss.visitor == visitor and loss.start <= at <= loss.end)
}

fn Watched.visit(edit self, visitor: Visitor, visit: Visit) {
  key: ClickKey = (id, visitor, visit.at, visit.campaign)
  before = @state.clicks.all().under((id, visitor)).before((id, visitor, present)).keys()
  if before.has(key) { return }

  // The book doesn't remember the losses among clicks that it has since forgotten.
  book = @state.book(id)
  must_be_late = @is_among_dropped(visitor, visit.at)
    and not book.is_late(visit.at)
    and not book.has_forgotten(book.window_end(visit.at))
  may_be_late = not book.keeps_visit(visit.at)
    or (@is_among_dropped(visitor, visit.at) and not book.is_late(visit.at))
  @state.record_visit(id, visitor, visit, present) catch reason {
    expect (reason is :late and may_be_late) or (reason is :many_clicks and not must_be_late)
    return
  }

  expect not must_be_late
  @clicks.add(key)
  for i, click in before {
    if @state.clicks.has(click) { continue }
    start = before[..i].last_where(other => @state.clicks.has(other)) else panic("a run has ends")
    end = before[i..].first_where(other => @state.clicks.has(other)) else panic("a run has ends")
    @losses.push(Loss { visitor, start: start.2, end: end.2 })
  }

  if book.is_late(visit.at) and @is_among_dropped(visitor, visit.at) { @spoiled.add(visitor) }
}

fn Watched.click(edit self, visitor: Visitor, ago: Duration) {
  @visit(visitor, Visit { at: present - ago, campaign: "search" })
}

fn Watched.buy(edit self, visitor: Visitor, at: Moment) {
  book = @state.book(id)
  must_be_late = @is_among_dropped(visitor, at) or book.has_forgotten(at)
  purchase = Purchase { at, visitor, cents: 1_000_000 }
  receipt = @state.record_purchase(id, "{@state.sales.size()}", purchase, present) catch reason {
    expect reason is :late and must_be_late
    return
  }

  expect not must_be_late
  if @spoiled.has(visitor) { return }
  keys = @clicks.filter(key => key.1 == visitor).keys().sorted()
  trail = keys.map(((_, _, clicked_at, campaign)) => Visit { at: clicked_at, campaign })
  expect receipt.split == attribution.attribute(trail, at, purchase.cents, book.settings.lookback)
}

// Visits come on time under a long lateness, and are thinned under a short one, again and again.
// With the shorter window, clicks are forgotten too.
test "thinning makes late just the events among their visitor's dropped clicks, and changes no share" (
  seed: u64,
) {
  (unit, window, has_late_visits) = (each(1us, 1m), each(25, 60), each(false, true))
  var watched = Watched(Lookback { window: unit * window, repeat_gap: unit * 8, half_life: unit })
  var rng = random.new(seed)
  for _ in 0..12 {
    lateness = 1 + rng.below(40)
    watched.set(unit * lateness)
    for _ in 0..10 {
      at = present - unit * (1 + rng.below(if has_late_visits { 40 } else { lateness }))
      campaign: Name = ["email", "video"].get(rng.below(12)) else "search"
      watched.visit(Visitor(u64(rng.below(2))), Visit { at, campaign })
    }

    for ago in 1..=lateness {
      watched.buy(Visitor(u64(rng.below(2))), present - unit * ago)
    }
  }
}

// Late visits to email and search land in the first gap, so the second one starts inside it.
test "a gap stays on record when the click that ended it is dropped" {
  var watched = Watched(Lookback { window: 1h, repeat_gap: 8m, half_life: 1h })
  visitor = Visitor(0)
  for ago in 30..=38 { watched.click(visitor, 1m * ago) }
  for i in 0..4 {
    watched.visit(visitor, Visit { at: present, campaign: "banner-{i}" })
  }

  watched.visit(visitor, Visit { at: present - 33m, campaign: "email" })
  for ago in 26..=32 { watched.click(visitor, 1m * ago) }
  expect not watched.state.clicks.has((id, visitor, present - 30m, "search"))

  watched.set(1h)
  for ago in 25..=39 { watched.buy(visitor, present - 1m * ago) }
}

test "an earlier build's gaps still make events late, and later thinning adds none to them" {
  var watched = Watched(Lookback { window: each(34m, 1h), repeat_gap: 8m, half_life: 1h })
  (visitor, other) = (Visitor(0), Visitor(1))
  watched.set(10m)
  for ago in 28..=35 { watched.click(visitor, 1m * ago) }
  for ago in 0..5 { watched.click(visitor, 1s * ago) }
  for key in watched.state.clicks.all().keys() { watched.state.clicks.put(key, Click {}) }
  watched.state.books.put(id, books.saved_without_gaps(watched.state.book(id)))

  // With the shorter window, this forgets the click before the gap.
  watched.set(0s)
  for ago in 1..=7 { watched.click(visitor, 1m * ago + 1s) }
  for ago in [9m, 4m] { watched.click(other, ago) }

  watched.set(1h)
  expect watched.losses.any(loss => loss.start > present - 10m)
  watched.click(visitor, 30m)
  watched.click(other, 5m)
  for ago in 1..=40 {
    for buyer in [visitor, other] { watched.buy(buyer, present - 1m * ago) }
  }
}

// The clicks that stay are exactly `repeat_gap` apart, which is the widest that a gap can be.
test "an earlier build's widest gap makes events late" {
  march = Moment.from_seconds(1_772_323_200)  // This is 2026-03-01T00:00:00Z.
  (visitor, now) = (Visitor(7), march + 720h)
  lookback = Lookback { window: 720h, repeat_gap: 30m, half_life: 168h }
  var state = State.new()
  _ = state.open_book("acme", "shop", Settings { lookback, retention: 2_160h, lateness: 24h })
  for i in 0..=1_000 {
    state.record_visit(id, visitor, Visit { at: march + 5m * i, campaign: "search" }, now)
  }

  for key in state.clicks.all().keys() { state.clicks.put(key, Click {}) }
  state.books.put(id, books.saved_without_gaps(state.book(id)))
  expect state.clicks.all().keys()[..2].map(key => key.2) == [march, march + 30m]

  expect state.set_lateness(id, 168h)
  email = Visit { at: march + 12m, campaign: "email" }
  expect state.record_visit(id, visitor, email, now) fails :late
  purchase = Purchase { at: march + 26m, visitor, cents: 9_000 }
  expect state.record_purchase(id, "A-1", purchase, now) fails :late
}

// ## Keeping clients apart

// Opens a book for each client. Their ids are in this order, so acme's rows have others on both
// sides, and so does its name.
fn state_with_neighbors(wait: Duration = 0s) -> (State, List<BookId>) {
  lookback = Lookback { window: 2h, repeat_gap: 0s, half_life: 1h }
  settings = Settings { lookback, retention: 3h, lateness: 1h, wait }
  var state = State.new()
  ids = ["acm", "acme", "acme-2"].map(client => state.open_book(client, "shop", settings))
  (state, ids)
}

fn click(edit state: State, book: BookId, visitor: Int, campaign: Name) {
  visit = Visit { at: Moment.epoch(), campaign }
  state.record_visit(book, Visitor(u64(visitor)), visit, visit.at)
}

test "each client has its whole quota of books, and no more" {
  var (state, _) = state_with_neighbors()
  settings = state.book(id).settings
  for client in ["acm", "acme-2", "acme"] {
    for i in 1..100 { _ = state.open_book(client, "book-{i}", settings) }
    expect state.open_book(client, "more", settings) fails :many_books
  }
}

test "each book has its whole quota of campaigns, and no more" {
  var (state, ids) = state_with_neighbors()
  for book in [ids[0], ids[2], ids[1]] {
    for i in 0..10_000 { click(edit state, book, i, "campaign-{i}") }
    expect click(edit state, book, 7, "more") fails :many_campaigns
  }
}

test "each book has its whole quota of a visitor's clicks, and no more" {
  var (state, ids) = state_with_neighbors()
  for book in [ids[0], ids[2], ids[1]] {
    for i in 0..1_000 { click(edit state, book, 7, "campaign-{i}") }
    expect click(edit state, book, 7, "more") fails :many_clicks
  }
}

fn State.find_or_open(edit self, client: Str, name: Name) -> BookId {
  @open_book(client, name, none) catch _ { @open_book(client, name, @book(id).settings) }
}

fn State.random_change(edit self, edit rng: random.Rng, client: Str, at: Moment) {
  name: Name = "book-{rng.below(2)}"
  book = @find_or_open(client, name)
  (visitor, order) = (Visitor(u64(rng.below(2))), "A-{rng.below(3)}")
  match rng.below(20) {
    0 => @drop_book(client, name)
    1..=3 => for swept in @books_to_sweep() { @remove_old_rows(swept, 1) }
    4..=7 =>
      _ = @record_refund(book, order, Refund { at, name: "R-{at}", cents: 1 }, at, max_entries)
    8..=11 => _ = @record_purchase(book, order, Purchase { at, visitor, cents: 100 }, at)
    12..=14 => {
      lagging = Visit { at: at - 10m * rng.below(18), campaign: "campaign-{rng.below(3)}" }
      @record_visit(book, visitor, lagging, at)
    }
    else => @record_visit(book, visitor, Visit { at, campaign: "campaign-{rng.below(3)}" }, at)
  }

  _ = @settle_due_sales(book, max_entries)
}

// Counts a client's clicks, sales, shares and refunds in the tables themselves. A held sale counts
// as it would if it settled now, unless its book has been dropped.
fn State.rows_of(self, client: Str) -> Int {
  books = @books.all().to_list().filter(((_, book)) => book.client == client).map(row => row.0)
    + @dropped.all().to_list().filter(((_, book)) => book.client == client).map(row => row.0)
  sales = @sales.all().to_list().filter(((key, _)) => books.has(key.0))
  held = @held.all().to_list().filter(((key, _)) => books.has(key.0))
  @clicks.all().keys().count(key => books.has(key.0))
    + held.sum(((key, sale)) => 1 + @shares_if_settled(key.0, sale) + sale.refunds.size)
    + sales.sum(((_, sale)) => 1 + sale.original.shares.size + sale.refunds.size)
}

fn State.shares_if_settled(self, of_book: BookId, held: HeldSale) -> Int {
  book = @books.get(of_book) else return 0
  trail = @trail(of_book, book, held.purchase.visitor)
  held.settle(trail, book.settings.lookback).original.shares.size
}

test "a client's quota is used by just the rows that it keeps" (seed: u64) {
  var (state, _) = state_with_neighbors(wait: each(0s, 1h))
  var rng = random.new(seed)
  for step in 0..150 {
    at = Moment.epoch() + 10m * step
    state.random_change(edit rng, ["acm", "acme"][rng.below(2)], at) catch _ {}
    for client in ["acm", "acme", "acme-2"] {
      expect state.entries(client) == state.rows_of(client)
    }
  }
}

// A change is a batch of events, so it may make a sale, refund it and forget it. A SET comes last.
test "the rules allow any batch of events" (seed: u64) {
  var (state, _) = state_with_neighbors(wait: each(0s, 1h))
  var rng = random.new(seed), at = Moment.epoch()
  for _ in 0..8 {
    before = copy state
    for _ in 0..rng.below(60) {
      at = at + 10m
      state.random_change(edit rng, ["acm", "acme"][rng.below(2)], at) catch _ {}
    }

    if rng.below(2) == 0 {
      book = state.find_or_open("acme", "book-0")
      sweeper.sweep_book(edit state, book)
      expect state.set_lateness(book, 1h * (1 + rng.below(5)))
    }

    var tx = saved_state.fake_tx("", at)
    saved_state.run_rules(before, state, edit tx)
    expect tx.broken_rule is none
  }
}
