// Proves that what a client is told about a book depends on no other book. Each function asks the
// same of two states, and returns whether the answers match. An event also leaves the two in
// agreement, so it can't copy another book's data into this one. Nothing calls this code.
part of state

// The two states have the same rows for this book, and its client has used as much of its quota.
// They may differ in any other way.
spec fn State.agrees_on(self, other: State, id: BookId) -> Bool {
  identical(@books.row(id), other.books.row(id))
    and (every key: ClickKey {
      key.0 != id or identical(@clicks.row(key), other.clicks.row(key))
    })
    and (every key: SaleKey {
      key.0 != id or identical(@sales.row(key), other.sales.row(key))
    })
    and (every key: SaleKey {
      key.0 != id or identical(@held.row(key), other.held.row(key))
    })
    and (every key: BuyerKey {
      key.0 != id or identical(@held_by_buyer.row(key), other.held_by_buyer.row(key))
    })
    and (every key: (BookId, Name) {
      key.0 != id or identical(@totals.row(key), other.totals.row(key))
    })
    and if @books.row(id) is some(book) {
      @entries_by_client.row(book.client) == other.entries_by_client.row(book.client)
    }
}

type Outcome<T> = replied(T) | refused(Rejection)

fn outcome<T>(request: fn() -> T fails Rejection) -> Outcome<T> {
  :replied(request() catch reason { return :refused(reason) })
}

pub fn preparation_is_private(edit one: State, edit other: State, id: BookId, campaign: Name) {
  proved require one.agrees_on(other, id)
  claim one.agrees_on(other, id)

  campaign_counts_agree(one, other, id)
  if one.books.get(id) is some(book) { campaign_ends_agree(one, other, id, book) }
  one.prepare_for_campaign(id, campaign)
  other.prepare_for_campaign(id, campaign)
}

pub fn visit_is_private(
  edit one: State,
  edit other: State,
  id: BookId,
  visitor: Visitor,
  visit: Visit,
  now: Moment,
) -> Bool fails nothing {
  proved require one.agrees_on(other, id)
  claim result and one.agrees_on(other, id)

  campaign_counts_agree(one, other, id)
  visit_lookups_agree(one, other, id, visitor, visit, now)
  first = outcome(() => one.record_visit(id, visitor, visit, now))
  second = outcome(() => other.record_visit(id, visitor, visit, now))
  prove first == second
  prove one.books.row(id) == other.books.row(id)
  prove if one.books.row(id) is some(book) {
    one.entries_by_client.row(book.client) == other.entries_by_client.row(book.client)
  }

  prove every key: ClickKey {
    key.0 != id
      or key == (id, visitor, visit.at, visit.campaign)
      or one.clicks.row(key) == other.clicks.row(key)
  }

  prove one.clicks.row((id, visitor, visit.at, visit.campaign))
    == other.clicks.row((id, visitor, visit.at, visit.campaign))
  prove one.totals.row((id, visit.campaign)) == other.totals.row((id, visit.campaign))

  first == second
}

pub fn purchase_is_private(
  edit one: State,
  edit other: State,
  id: BookId,
  order: Name,
  purchase: Purchase,
  now: Moment,
) -> Bool fails nothing {
  proved require one.agrees_on(other, id)
  claim result and one.agrees_on(other, id)

  purchase_lookups_agree(one, other, id, purchase.visitor, purchase.at, now)
  windows_agree(one, other, id, purchase)
  first = outcome(() => one.record_purchase(id, order, purchase, now))
  second = outcome(() => other.record_purchase(id, order, purchase, now))
  prove first == second
  prove identical(one.sales.row((id, order)), other.sales.row((id, order)))
  prove identical(one.books.row(id), other.books.row(id))

  prove if one.books.row(id) is some(book) {
    one.entries_by_client.row(book.client) == other.entries_by_client.row(book.client)
  }

  prove every campaign: Name {
    every model: Model {
      one.earned(id, campaign, model) == other.earned(id, campaign, model)
    }
  }

  proof totals_agree(one, other, id)
  first == second
}

pub fn refund_is_private(
  edit one: State,
  edit other: State,
  id: BookId,
  order: Name,
  refund: Refund,
  now: Moment,
  max_entries: Size,
) -> Bool fails nothing {
  proved require one.agrees_on(other, id)
  claim result and one.agrees_on(other, id)

  if one.held.get((id, order)) is some(held) { windows_agree(one, other, id, held.purchase) }
  first = outcome(() => one.record_refund(id, order, refund, now, max_entries))
  second = outcome(() => other.record_refund(id, order, refund, now, max_entries))
  prove first == second
  prove one.books.row(id)?.newest == other.books.row(id)?.newest
  prove one.books.row(id)?.settings == other.books.row(id)?.settings
  prove identical(one.sales.row((id, order)), other.sales.row((id, order)))
  prove identical(one.held.row((id, order)), other.held.row((id, order)))
  prove identical(one.books.row(id), other.books.row(id))
  prove every key: BuyerKey {
    key.0 != id or one.held_by_buyer.row(key) == other.held_by_buyer.row(key)
  }

  prove if one.books.row(id) is some(book) {
    one.entries_by_client.row(book.client) == other.entries_by_client.row(book.client)
  }

  prove every campaign: Name {
    every model: Model {
      one.earned(id, campaign, model) == other.earned(id, campaign, model)
    }
  }

  proof totals_agree(one, other, id)
  first == second
}

pub fn tick_is_private(
  edit one: State,
  edit other: State,
  id: BookId,
  at: Moment,
  now: Moment,
) -> Bool fails nothing {
  proved require one.agrees_on(other, id)
  claim result and one.agrees_on(other, id)

  outcome(() => one.record_tick(id, at, now)) == outcome(() => other.record_tick(id, at, now))
}

pub fn set_is_private(edit one: State, edit other: State, id: BookId, lateness: Period) -> Bool
    fails nothing {
  proved require one.agrees_on(other, id)
  claim result and one.agrees_on(other, id)

  outcome(() => one.set_lateness(id, lateness)) == outcome(() => other.set_lateness(id, lateness))
}

// These three are the steps of `settle_due_sales`. That it takes the same ones is only tested.
pub fn settling_is_private(edit one: State, edit other: State, id: BookId, order: Name) -> Bool {
  proved require one.agrees_on(other, id)
  proved require if one.held.row((id, order)) is some(held) {
    not one.is_waiting(id, held.purchase)
  }

  claim result and one.agrees_on(other, id)

  windows_agree(one, other, id, one.held_sale(id, order).purchase)
  (first, second) = (one.settle_sale(id, order), other.settle_sale(id, order))
  prove first == second
  proof totals_agree(one, other, id)
  first == second
}

pub fn thinning_is_private(
  edit one: State,
  edit other: State,
  id: BookId,
  book: Book,
  buyer: Visitor,
) {
  proved require one.agrees_on(other, id) and one.is_up_to_date(id, book)
  claim one.agrees_on(other, id)

  trails_agree(one, other, id, book, buyer)
  late_clicks_agree(one, other, id, book, buyer)
  due_sales_agree(one, other, id, book, buyer)
  thinning = plan_thinning(one.late_clicks(id, book, buyer), book)
  other_thinning = plan_thinning(other.late_clicks(id, book, buyer), book)
  prove thinning == other_thinning
  one.thin_overfull_trail(id, book, buyer)
  other.thin_overfull_trail(id, book, buyer)
}

pub fn forgetting_is_private(edit one: State, edit other: State, id: BookId, book: Book) {
  proved require one.agrees_on(other, id) and one.is_up_to_date(id, book)
  claim one.agrees_on(other, id)

  campaign_counts_agree(one, other, id)
  one.forget_if_overfull(id, book)
  other.forget_if_overfull(id, book)
}

pub fn room_is_private(one: State, other: State, id: BookId, max_entries: Size) -> Bool {
  proved require one.agrees_on(other, id)
  claim result

  one.is_out_of_room(id, max_entries) == other.is_out_of_room(id, max_entries)
}

pub fn flush_is_private(one: State, other: State, id: BookId) -> Bool fails nothing {
  proved require one.agrees_on(other, id)
  claim result

  totals = one.campaign_totals(id)
  other_totals = other.campaign_totals(id)

  // Each list has all of the other's items, and both are sorted.
  prove every total in totals { other_totals.has(total) }
  prove every total in other_totals { totals.has(total) }
  proof same_members_sorted(totals, other_totals, (a, b) => a.campaign < b.campaign)
  totals == other_totals and outcome(() => one.book(id)) == outcome(() => other.book(id))
}

pub fn order_is_private(one: State, other: State, id: BookId, order: Name) -> Bool fails nothing {
  proved require one.agrees_on(other, id)
  claim result

  outcome(() => one.balance(id, order)) == outcome(() => other.balance(id, order))
}

// The two states have the same books for this client, and may differ in any other way.
spec fn State.has_same_books(self, other: State, client: Str) -> Bool {
  every id: BookId {
    if @books.row(id)?.client == client or other.books.row(id)?.client == client {
      identical(@books.row(id), other.books.row(id))
    }
  }
}

// A new book's id depends on how many there have been, so the reply mustn't show it. The quota of
// books is left to tests, as a proof doesn't know what a walk by an index counts.
pub fn open_is_private(
  edit one: State,
  edit other: State,
  client: Str,
  name: Name,
  settings: Settings?,
) -> Bool fails nothing {
  proved require one.has_same_books(other, client)
  claim result

  first = outcome(() => one.opened(client, name, settings))
  second = outcome(() => other.opened(client, name, settings))
  first == second or first is :refused(:many_books) or second is :refused(:many_books)
}

fn State.opened(edit self, client: Str, name: Name, settings: Settings?) -> Book {
  id = @open_book(client, name, settings)
  @book(id)
}

pub fn drop_is_private(edit one: State, edit other: State, client: Str, name: Name) -> Bool
    fails nothing {
  proved require one.has_same_books(other, client)
  claim result

  outcome(() => one.drop_book(client, name)) == outcome(() => other.drop_book(client, name))
}

// ## Lemmas
// Each `…_agree` shows that some lookups give the same answers in both states. One with no claim is
// a series of steps, which the prover reads where it's called. All but the last are ordinary
// functions, since a proof only knows about a walk that code has made.

fn campaign_counts_agree(one: State, other: State, id: BookId) {
  proved require one.agrees_on(other, id)
  claim one.campaign_count(id) == other.campaign_count(id)

  keys = one.totals.keys_in(:under(id))
  other_keys = other.totals.keys_in(:under(id))
  prove every key in keys { other_keys.has(key) }
  prove every key in other_keys { keys.has(key) }
  proof same_members_sorted(keys, other_keys, (a, b) => a < b)
}

fn campaign_ends_agree(one: State, other: State, id: BookId, book: Book) {
  proved require one.agrees_on(other, id)
  claim every campaign: Name {
    one.campaign_ends(id, book).get(campaign) == other.campaign_ends(id, book).get(campaign)
  }

  (ends, other_ends) = (one.campaign_ends(id, book), other.campaign_ends(id, book))
  prove every campaign, end in ends { other.needs(id, book.settings, campaign, end) }
  prove every campaign, end in other_ends { one.needs(id, book.settings, campaign, end) }
}

fn visit_lookups_agree(
  one: State,
  other: State,
  id: BookId,
  visitor: Visitor,
  visit: Visit,
  now: Moment,
) {
  proved require one.agrees_on(other, id)

  var book = one.book(id) catch _ { return }
  book.advance(visit.at, now) catch _ { return }
  gaps_agree(one, other, id, book, visitor, visit.at)
  idle_campaigns_agree(one, other, id, book)
  forecasts_agree(one, other, id, book)
  added_shares_agree(one, other, id, book, visitor, visit)
  thinnings_agree(one, other, id, book, visitor)
}

fn gaps_agree(one: State, other: State, id: BookId, book: Book, visitor: Visitor, at: Moment) {
  proved require one.agrees_on(other, id)
  claim one.is_among_thinned(id, book, visitor, at) == other.is_among_thinned(id, book, visitor, at)

  trails_agree(one, other, id, book, visitor)
  _ = (one.is_among_thinned(id, book, visitor, at), other.is_among_thinned(id, book, visitor, at))
}

fn thinnings_agree(one: State, other: State, id: BookId, book: Book, visitor: Visitor) {
  proved require one.agrees_on(other, id)

  trails_agree(one, other, id, book, visitor)
  late_clicks_agree(one, other, id, book, visitor)
  due_sales_agree(one, other, id, book, visitor)
  thinning = outcome(() => one.thinning_for_visit(id, book, visitor))
  other_thinning = outcome(() => other.thinning_for_visit(id, book, visitor))
  prove identical(thinning, other_thinning)
}

fn forecasts_agree(one: State, other: State, id: BookId, book: Book) {
  proved require one.agrees_on(other, id)
  claim one.will_have_idle_campaign(id, book) == other.will_have_idle_campaign(id, book)

  due = one.due_sales(id, book)
  for done, (_, order) in due {
    invariant every key in due[..done] {
      every campaign: Name {
        one.would_keep(id, book, key.1, campaign) == other.would_keep(id, book, key.1, campaign)
      }
    }

    kept_campaigns_agree(one, other, id, book, order)
  }

  _ = (one.will_have_idle_campaign(id, book), other.will_have_idle_campaign(id, book))
}

fn kept_campaigns_agree(one: State, other: State, id: BookId, book: Book, order: Name) {
  proved require one.agrees_on(other, id)
  claim every campaign: Name {
    one.would_keep(id, book, order, campaign) == other.would_keep(id, book, order, campaign)
  }

  held = one.held_sale(id, order)
  purchase = held.purchase
  clicks_agree(one, other, id, purchase.visitor, purchase.at - book.settings.lookback.window)
  (kept, other_kept) =
    (one.campaigns_kept_by(id, book, held), other.campaigns_kept_by(id, book, held))
  prove kept == other_kept
}

fn due_sales_agree(one: State, other: State, id: BookId, book: Book, buyer: Visitor) {
  proved require one.agrees_on(other, id)
  claim one.has_due_sales(id, book) == other.has_due_sales(id, book)
  claim one.has_due_sales_to(id, book, buyer) == other.has_due_sales_to(id, book, buyer)

  _ = (one.has_due_sales_to(id, book, buyer), other.has_due_sales_to(id, book, buyer))
  end = book.due_through() else return
  _walk = one.held_by_buyer.all().under((id, buyer)).through((id, buyer, end))
  _other_walk = other.held_by_buyer.all().under((id, buyer)).through((id, buyer, end))
  prove every key: BuyerKey { _walk.plan.rows.get(key) == _other_walk.plan.rows.get(key) }
  prove _walk.plan.rows == _other_walk.plan.rows
  prove _walk.plan.rows.size() == _other_walk.plan.rows.size()
}

fn added_shares_agree(
  one: State,
  other: State,
  id: BookId,
  book: Book,
  visitor: Visitor,
  visit: Visit,
) {
  proved require one.agrees_on(other, id)
  claim one.shares_added_by(id, book, visitor, visit)
    == other.shares_added_by(id, book, visitor, visit)

  held_counts_agree(one, other, id, visitor, visit.at, book.window_end(visit.at))
  trails_agree(one, other, id, book, visitor)
  (start, end) = sole_reach(visit, one.trail(id, book, visitor), book)
  held_counts_agree(one, other, id, visitor, start, end)
  _ = (
    one.shares_added_by(id, book, visitor, visit),
    other.shares_added_by(id, book, visitor, visit),
  )
}

fn held_counts_agree(
  one: State,
  other: State,
  id: BookId,
  buyer: Visitor,
  start: Moment,
  end: Moment,
) {
  proved require one.agrees_on(other, id)
  claim one.held_between(id, buyer, start, end) == other.held_between(id, buyer, start, end)

  _ = (one.held_between(id, buyer, start, end), other.held_between(id, buyer, start, end))
  _walk =
    one.held_by_buyer.all().under((id, buyer)).from((id, buyer, start)).through((id, buyer, end))
  _other_walk =
    other.held_by_buyer.all().under((id, buyer)).from((id, buyer, start)).through((id, buyer, end))
  prove every key: BuyerKey { _walk.plan.rows.get(key) == _other_walk.plan.rows.get(key) }
  prove _walk.plan.rows == _other_walk.plan.rows
  prove _walk.plan.rows.size() == _other_walk.plan.rows.size()
}

fn idle_campaigns_agree(one: State, other: State, id: BookId, book: Book) {
  proved require one.agrees_on(other, id)
  claim one.idle_campaigns(id, book).is_empty() == other.idle_campaigns(id, book).is_empty()
  claim every campaign: Name {
    one.idle_campaigns(id, book).has(campaign) == other.idle_campaigns(id, book).has(campaign)
  }

  (idle, other_idle) = (one.idle_campaigns(id, book), other.idle_campaigns(id, book))
  prove if idle.first() is some(campaign) { other_idle.has(campaign) }
  prove if other_idle.first() is some(campaign) { idle.has(campaign) }
}

fn purchase_lookups_agree(
  one: State,
  other: State,
  id: BookId,
  visitor: Visitor,
  at: Moment,
  now: Moment,
) {
  proved require one.agrees_on(other, id)

  var book = one.book(id) catch _ { return }
  gaps_agree(one, other, id, book, visitor, at)
  book.advance(at, now) catch _ { return }
  trails_agree(one, other, id, book, visitor)
}

fn trails_agree(one: State, other: State, id: BookId, book: Book, visitor: Visitor) {
  proved require one.agrees_on(other, id)
  claim one.trail(id, book, visitor) == other.trail(id, book, visitor)
  claim one.trail_size(id, book, visitor) == other.trail_size(id, book, visitor)

  _ = (one.trail(id, book, visitor), other.trail(id, book, visitor))
  _ = (one.trail_size(id, book, visitor), other.trail_size(id, book, visitor))
  start = book.visits_start() else return
  clicks_agree(one, other, id, visitor, start)
  _walk = one.clicks.all().under((id, visitor)).from((id, visitor, start))
  _other_walk = other.clicks.all().under((id, visitor)).from((id, visitor, start))
  prove every key: ClickKey { _walk.plan.rows.get(key) == _other_walk.plan.rows.get(key) }
  prove _walk.plan.rows == _other_walk.plan.rows
  prove _walk.plan.rows.size() == _other_walk.plan.rows.size()
}

fn windows_agree(one: State, other: State, id: BookId, purchase: Purchase) {
  proved require one.agrees_on(other, id)

  book = one.books.get(id) else return
  clicks_agree(one, other, id, purchase.visitor, purchase.at - book.settings.lookback.window)
}

fn clicks_agree(one: State, other: State, id: BookId, visitor: Visitor, start: Moment) {
  proved require one.agrees_on(other, id)
  claim one.clicks_since(id, visitor, start) == other.clicks_since(id, visitor, start)

  (clicks, other_clicks) =
    (one.clicks_since(id, visitor, start), other.clicks_since(id, visitor, start))
  walk = one.clicks.all().under((id, visitor)).from((id, visitor, start))
  other_walk = other.clicks.all().under((id, visitor)).from((id, visitor, start))
  prove every key: ClickKey { walk.plan.rows.get(key) == other_walk.plan.rows.get(key) }
  prove walk.plan.rows == other_walk.plan.rows

  (keys, other_keys) = (walk.keys(), other_walk.keys())
  prove clicks == keys.map(((_, _, at, campaign)) => Visit { at, campaign })
  prove other_clicks == other_keys.map(((_, _, at, campaign)) => Visit { at, campaign })
  prove every key in keys { other_keys.has(key) }
  prove every key in other_keys { keys.has(key) }
  proof same_members_sorted(keys, other_keys, (a, b) => a < b)
}

fn late_clicks_agree(one: State, other: State, id: BookId, book: Book, visitor: Visitor) {
  proved require one.agrees_on(other, id)
  claim one.late_clicks(id, book, visitor) == other.late_clicks(id, book, visitor)

  _ = (one.late_clicks(id, book, visitor), other.late_clicks(id, book, visitor))
  (some(start), some(horizon)) = (book.visits_start(), book.horizon()) else return
  walk = one.clicks.all().under((id, visitor)).from((id, visitor, start))
  other_walk = other.clicks.all().under((id, visitor)).from((id, visitor, start))
  rows = walk.before((id, visitor, horizon)).to_list()
  other_rows = other_walk.before((id, visitor, horizon)).to_list()
  prove every row in rows { other_rows.has(row) }
  prove every row in other_rows { rows.has(row) }
  proof same_members_sorted(rows, other_rows, (a, b) => a.0 < b.0)
}

proof fn totals_agree(one: State, other: State, id: BookId) {
  require every campaign: Name {
    one.totals.row((id, campaign))?.book == other.totals.row((id, campaign))?.book
      and one.totals.row((id, campaign))?.needed_until
        == other.totals.row((id, campaign))?.needed_until
      and every model: Model {
        one.earned(id, campaign, model) == other.earned(id, campaign, model)
      }
  }

  claim every campaign: Name {
    identical(one.totals.row((id, campaign)), other.totals.row((id, campaign)))
  }
}
