// Proves that what a client is told about a book depends on no other book. Each function asks the
// same of two states, and returns whether the answers match. An event also leaves the two in
// agreement, so it can't copy another book's data into this one. Nothing calls this code.
part of state

// The two states have the same rows for this book, and its client has used as much of its quota.
// They may differ in any other way.
spec fn State.agrees_on(self, other: State, id: BookId) -> Bool {
  identical(@books.row(id), other.books.row(id))
    and (every key: ClickKey {
      key.0 != id or identical(@clicks.row(key), other.clicks.row(key))
    })
    and (every key: SaleKey {
      key.0 != id or identical(@sales.row(key), other.sales.row(key))
    })
    and (every key: (BookId, Name) {
      key.0 != id or identical(@totals.row(key), other.totals.row(key))
    })
    and if @books.row(id) is some(book) {
      @entries_by_client.row(book.client) == other.entries_by_client.row(book.client)
    }
}

type Outcome<T> = replied(T) | refused(Rejection)

fn outcome<T>(request: fn() -> T fails Rejection) -> Outcome<T> {
  :replied(request() catch reason { return :refused(reason) })
}

pub fn preparation_is_private(edit one: State, edit other: State, id: BookId, campaign: Name) {
  proved require one.agrees_on(other, id)
  claim one.agrees_on(other, id)

  compare_campaign_counts(one, other, id)
  if one.books.get(id) is some(book) { campaign_ends_agree(one, other, id, book) }
  one.prepare_for_campaign(id, campaign)
  other.prepare_for_campaign(id, campaign)
}

pub fn visit_is_private(
  edit one: State,
  edit other: State,
  id: BookId,
  visitor: Visitor,
  visit: Visit,
  now: Moment,
) -> Bool fails nothing {
  proved require one.agrees_on(other, id)
  claim result and one.agrees_on(other, id)

  compare_campaign_counts(one, other, id)
  compare_trails(one, other, id, visitor, visit.at, now)
  compare_idle_campaigns(one, other, id, visit.at, now)
  first = outcome(() => one.record_visit(id, visitor, visit, now))
  second = outcome(() => other.record_visit(id, visitor, visit, now))
  prove first == second
  prove one.books.row(id) == other.books.row(id)
  prove one.totals.row((id, visit.campaign)) == other.totals.row((id, visit.campaign))
  prove every campaign: Name {
    campaign == visit.campaign or one.totals.row((id, campaign)) == other.totals.row((id, campaign))
  }

  first == second
}

pub fn purchase_is_private(
  edit one: State,
  edit other: State,
  id: BookId,
  order: Name,
  purchase: Purchase,
  now: Moment,
) -> Bool fails nothing {
  proved require one.agrees_on(other, id)
  claim result and one.agrees_on(other, id)

  compare_trails(one, other, id, purchase.visitor, purchase.at, now)
  first = outcome(() => one.record_purchase(id, order, purchase, now))
  second = outcome(() => other.record_purchase(id, order, purchase, now))
  prove first == second
  prove every campaign: Name {
    every model: Model {
      one.earned(id, campaign, model) == other.earned(id, campaign, model)
    }
  }

  proof totals_agree(one, other, id)
  first == second
}

pub fn refund_is_private(
  edit one: State,
  edit other: State,
  id: BookId,
  order: Name,
  refund: Refund,
  now: Moment,
  max_entries: Size,
) -> Bool fails nothing {
  proved require one.agrees_on(other, id)
  claim result and one.agrees_on(other, id)

  first = outcome(() => one.record_refund(id, order, refund, now, max_entries))
  second = outcome(() => other.record_refund(id, order, refund, now, max_entries))
  prove first == second
  prove every campaign: Name {
    every model: Model {
      one.earned(id, campaign, model) == other.earned(id, campaign, model)
    }
  }

  proof totals_agree(one, other, id)
  first == second
}

pub fn tick_is_private(
  edit one: State,
  edit other: State,
  id: BookId,
  at: Moment,
  now: Moment,
) -> Bool fails nothing {
  proved require one.agrees_on(other, id)
  claim result and one.agrees_on(other, id)

  outcome(() => one.record_tick(id, at, now)) == outcome(() => other.record_tick(id, at, now))
}

pub fn room_is_private(one: State, other: State, id: BookId, max_entries: Size) -> Bool {
  proved require one.agrees_on(other, id)
  claim result

  one.is_out_of_room(id, max_entries) == other.is_out_of_room(id, max_entries)
}

pub fn flush_is_private(one: State, other: State, id: BookId) -> Bool fails nothing {
  proved require one.agrees_on(other, id)
  claim result

  totals = one.campaign_totals(id)
  other_totals = other.campaign_totals(id)

  // Each list has all of the other's items, and both are sorted.
  prove every total in totals { other_totals.has(total) }
  prove every total in other_totals { totals.has(total) }
  proof same_members_sorted(totals, other_totals, (a, b) => a.campaign < b.campaign)
  totals == other_totals and outcome(() => one.book(id)) == outcome(() => other.book(id))
}

pub fn order_is_private(one: State, other: State, id: BookId, order: Name) -> Bool fails nothing {
  proved require one.agrees_on(other, id)
  claim result

  outcome(() => one.balance(id, order)) == outcome(() => other.balance(id, order))
}

// The two states have the same books for this client, and may differ in any other way.
spec fn State.has_same_books(self, other: State, client: Str) -> Bool {
  every id: BookId {
    if @books.row(id)?.client == client or other.books.row(id)?.client == client {
      identical(@books.row(id), other.books.row(id))
    }
  }
}

// A new book's id depends on how many there have been, so the reply mustn't show it. The quota of
// books is left to tests, as a proof doesn't know what a walk by an index counts.
pub fn open_is_private(
  edit one: State,
  edit other: State,
  client: Str,
  name: Name,
  settings: Settings?,
) -> Bool fails nothing {
  proved require one.has_same_books(other, client)
  claim result

  first = outcome(() => one.opened(client, name, settings))
  second = outcome(() => other.opened(client, name, settings))
  first == second or first is :refused(:many_books) or second is :refused(:many_books)
}

fn State.opened(edit self, client: Str, name: Name, settings: Settings?) -> Book {
  id = @open_book(client, name, settings)
  @book(id)
}

pub fn drop_is_private(edit one: State, edit other: State, client: Str, name: Name) -> Bool
    fails nothing {
  proved require one.has_same_books(other, client)
  claim result

  outcome(() => one.drop_book(client, name)) == outcome(() => other.drop_book(client, name))
}

// ## Lemmas
// These are ordinary functions, since a proof only knows about a walk that code has made.

fn compare_campaign_counts(one: State, other: State, id: BookId) {
  proved require one.agrees_on(other, id)
  claim one.campaign_count(id) == other.campaign_count(id)

  keys = one.totals.keys_in(:under(id))
  other_keys = other.totals.keys_in(:under(id))
  prove every key in keys { other_keys.has(key) }
  prove every key in other_keys { keys.has(key) }
  proof same_members_sorted(keys, other_keys, (a, b) => a < b)
}

fn campaign_ends_agree(one: State, other: State, id: BookId, book: Book) {
  proved require one.agrees_on(other, id)
  claim every campaign: Name {
    one.campaign_ends(id, book).get(campaign) == other.campaign_ends(id, book).get(campaign)
  }

  (ends, other_ends) = (one.campaign_ends(id, book), other.campaign_ends(id, book))
  prove every campaign, end in ends { other.needs(id, book.settings, campaign, end) }
  prove every campaign, end in other_ends { one.needs(id, book.settings, campaign, end) }
}

fn compare_idle_campaigns(one: State, other: State, id: BookId, at: Moment, now: Moment) {
  proved require one.agrees_on(other, id)

  var book = one.book(id) catch _ { return }
  book.advance(at, now) catch _ { return }
  idle_campaigns_agree(one, other, id, book)
}

fn idle_campaigns_agree(one: State, other: State, id: BookId, book: Book) {
  proved require one.agrees_on(other, id)
  claim one.idle_campaigns(id, book).is_empty() == other.idle_campaigns(id, book).is_empty()
  claim every campaign: Name {
    one.idle_campaigns(id, book).has(campaign) == other.idle_campaigns(id, book).has(campaign)
  }

  (idle, other_idle) = (one.idle_campaigns(id, book), other.idle_campaigns(id, book))
  prove if idle.first() is some(campaign) { other_idle.has(campaign) }
  prove if other_idle.first() is some(campaign) { idle.has(campaign) }
}

fn compare_trails(one: State, other: State, id: BookId, visitor: Visitor, at: Moment, now: Moment) {
  proved require one.agrees_on(other, id)

  var book = one.book(id) catch _ { return }
  book.advance(at, now) catch _ { return }
  trails_agree(one, other, id, book, visitor)
  settled_trails_agree(one, other, id, book, visitor)
}

fn trails_agree(one: State, other: State, id: BookId, book: Book, visitor: Visitor) {
  proved require one.agrees_on(other, id)
  claim one.trail(id, book, visitor) == other.trail(id, book, visitor)
  claim one.trail_size(id, book, visitor) == other.trail_size(id, book, visitor)

  _ = (one.trail(id, book, visitor), other.trail(id, book, visitor))
  _ = (one.trail_size(id, book, visitor), other.trail_size(id, book, visitor))
  start = book.visits_start() else return
  walk = one.clicks.all().under((id, visitor)).from((id, visitor, start))
  other_walk = other.clicks.all().under((id, visitor)).from((id, visitor, start))
  prove every key: ClickKey { walk.plan.rows.get(key) == other_walk.plan.rows.get(key) }
  prove walk.plan.rows == other_walk.plan.rows
  prove walk.plan.rows.size() == other_walk.plan.rows.size()

  (keys, other_keys) = (walk.keys(), other_walk.keys())
  prove every key in keys { other_keys.has(key) }
  prove every key in other_keys { keys.has(key) }
  proof same_members_sorted(keys, other_keys, (a, b) => a < b)
}

fn settled_trails_agree(one: State, other: State, id: BookId, book: Book, visitor: Visitor) {
  proved require one.agrees_on(other, id)
  claim one.settled_trail(id, book, visitor) == other.settled_trail(id, book, visitor)

  _ = (one.settled_trail(id, book, visitor), other.settled_trail(id, book, visitor))
  (some(start), some(horizon)) = (book.visits_start(), book.horizon()) else return
  walk = one.clicks.all().under((id, visitor)).from((id, visitor, start))
  other_walk = other.clicks.all().under((id, visitor)).from((id, visitor, start))
  keys = walk.before((id, visitor, horizon)).keys()
  other_keys = other_walk.before((id, visitor, horizon)).keys()
  prove every key in keys { other_keys.has(key) }
  prove every key in other_keys { keys.has(key) }
  proof same_members_sorted(keys, other_keys, (a, b) => a < b)
}

proof fn totals_agree(one: State, other: State, id: BookId) {
  require every campaign: Name {
    one.totals.row((id, campaign))?.book == other.totals.row((id, campaign))?.book
      and one.totals.row((id, campaign))?.needed_until
        == other.totals.row((id, campaign))?.needed_until
      and every model: Model {
        one.earned(id, campaign, model) == other.earned(id, campaign, model)
      }
  }

  claim every campaign: Name {
    identical(one.totals.row((id, campaign)), other.totals.row((id, campaign)))
  }
}
