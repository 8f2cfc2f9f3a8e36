// A book is one stream of a client's events, with the settings that its analyst chose.
import server/store
import ./rejection { Rejection }
import ./splits { Split }
import ./values { Cents, Name, Period }

pub type BookId = distinct Int

pub type HalfLife = Period where it > 0s

// How a purchase is divided among the visits before it.
pub data Lookback {
  window: Period,       // How far back from a purchase a visit can be, and still earn.
  repeat_gap: Period,   // Clicks on one campaign that are no further apart than this are one visit.
  half_life: HalfLife,  // Under the recency model, a visit's weight halves in this time.
}

// Thinning a run of clicks leaves no gap in it that's wider than this.
pub fn Lookback.widest_gap(self) -> Duration { min(@repeat_gap, @window) }

pub data Settings {
  lookback: Lookback,
  retention: Period,  // How long after a purchase it can be refunded.
  lateness: Period,   // How far an event can be behind the newest one, and still be sure to count.
  wait: Period = 0s,  // How long a sale is held, so that the clicks that led to it can arrive.
} where wait <= lateness

// The settings that never change, which are all but the lateness.
pub fn Settings.fixed(self) -> (Lookback, Period, Period) { (@lookback, @retention, @wait) }

pub type Book {
  pub readonly client: Text,
  pub readonly name: Name,
  pub readonly settings: Settings,
  pub readonly newest: Moment? = none,    // The latest time on any event that it has accepted.
  pub readonly sold: Int = 0,             // The value of every sale since the book was created.
  pub readonly refunded: Int = 0,         // The value of every refund.
  pub readonly unclaimed: Int = 0,        // The sales that no campaign earned, less their refunds.
  pub readonly is_crowded: Bool = false,  // Whether it has ever had no room for a new campaign.
  pub readonly held: Int = 0,             // The sales that haven't settled, less their refunds.
  pub readonly held_shares: Size = 0,     // How many shares those would have if they settled now.

  // A purchase that's dated up to this may need a click or a sale that has been removed.
  pub readonly forgotten_through: Moment? = none,

  // Every gap that's on record in a trail is earlier than this, so later events needn't look.
  pub readonly gaps_before: Moment? = none,

  // An earlier build may have dropped clicks before this, and kept no record of whose they were.
  pub readonly unrecorded_before: Moment? = none,
}

pub Book is store.Row {
  version = 2
  unrecorded_before as "thinned_before"

  // The first version kept no record of what it removed, so that may be all that it was allowed to.
  fn upgrade(take old: BookV1) -> Book {
    horizon = old.newest.map(newest => newest - old.settings.lateness)
    Book {
      client: old.client,
      name: old.name,
      settings: old.settings,
      newest: old.newest,
      sold: old.sold,
      refunded: old.refunded,
      unclaimed: old.unclaimed,
      is_crowded: old.is_crowded,
      held: old.held,
      held_shares: old.held_shares,
      forgotten_through: horizon.map(at => at - 1us),
      unrecorded_before: horizon,
    }
  }
}

data BookV1 {
  client: Text,
  name: Name,
  settings: Settings,
  newest: Moment? = none,
  sold: Int = 0,
  refunded: Int = 0,
  unclaimed: Int = 0,
  is_crowded: Bool = false,
  held: Int = 0,
  held_shares: Size = 0,
}

pub BookV1 is store.Row

pub fn Book.new(client: Str, name: Name, settings: Settings) -> Book {
  Book { client, name, settings }
}

pub fn Book.set_lateness(edit self, lateness: Period) {
  claim fails == (lateness < @settings.wait)
  claim @differs_only_in_lateness(old self)
  claim @settings.lateness == if fails { old @settings.lateness } else { lateness }

  if lateness < @settings.wait { fail Rejection.bad_setting }
  @settings = Settings { ..@settings, lateness }
}

pub spec fn Book.differs_only_in_lateness(self, was: Book) -> Bool {
  self == Book { ..was, settings: @settings }
    and @settings.lookback == was.settings.lookback
    and (@settings.retention, @settings.wait) == (was.settings.retention, was.settings.wait)
}

pub fn Book.mark_crowded(edit self) { @is_crowded = true }

pub fn Book.count_held_shares(edit self, change: Int) { @held_shares += change }

// ## Time
// A book goes by its events' times and not the server's, so that old logs can be replayed.

const max_clock_skew = 5m

// One event from the future would expire every trail and sale, so that's rejected.
pub fn Book.advance(edit self, at: Moment, now: Moment) {
  claim if at <= now { succeeds }
  claim if fails { self == old self }

  // The five minutes are written out, so that a change to `max_clock_skew` doesn't pass unnoticed.
  claim fails == (at - now > 5m or at - now > @settings.lateness)

  // Only its time changes, and that never goes back.
  claim if succeeds { self == (old self).advanced_to(at) }

  // No event, however it's dated, can make a purchase that happens now too late.
  claim if not (old self).is_late(now) { not @is_late(now) }

  if at - now > min(max_clock_skew, @settings.lateness) { fail Rejection.future }
  @newest = max(at, @newest else at)
}

pub spec fn Book.advanced_to(self, at: Moment) -> Book {
  Book { ..self, newest: max(at, @newest else at) }
}

// An event that's dated at the horizon or later finds all the visits and sales that it needs.
pub fn Book.horizon(self) -> Moment? { (try @newest) - @settings.lateness }

pub fn Book.visits_start(self) -> Moment? { (try @horizon()) - @settings.lookback.window }

pub fn Book.sales_start(self) -> Moment? { (try @horizon()) - @settings.retention }

pub fn Book.window_end(self, clicked_at: Moment) -> Moment {
  clicked_at + @settings.lookback.window
}

pub fn Book.retention_end(self, purchased_at: Moment) -> Moment {
  purchased_at + @settings.retention
}

pub fn Book.is_late(self, at: Moment) -> Bool {
  claim result == (@newest is some(newest) and newest - at > @settings.lateness)

  @horizon() is some(horizon) and at < horizon
}

pub fn Book.keeps_visit(self, at: Moment) -> Bool {
  // A visit isn't forgotten while a purchase that it could earn from can still be accepted.
  claim result or every purchased_at: Moment {
    @is_late(purchased_at) or purchased_at - at > @settings.lookback.window
  }

  // And it's kept no longer than that.
  claim result == not @is_late(at + @settings.lookback.window)

  at >= (@visits_start() else return true)
}

pub fn Book.keeps_sale(self, at: Moment) -> Bool {
  // A sale isn't forgotten while a refund in its retention period can still arrive on time.
  claim result or every refunded_at: Moment {
    @is_late(refunded_at) or refunded_at - at > @settings.retention
  }

  // A sale that's forgotten is too late to be sent and counted again.
  claim result or @is_late(at)

  // And it's kept no longer than its refunds need.
  claim result == not @is_late(at + @settings.retention)

  at >= (@sales_start() else return true)
}

pub fn Book.holds_sale(self, at: Moment) -> Bool {
  claim result == (@newest is none or (@newest is some(newest) and newest - at < @settings.wait))

  // So the book still has every click that a held sale needs.
  claim if result { not @is_late(at) }

  at > (@due_through() else return true)
}

// The time of the latest purchase whose wait is over.
pub fn Book.due_through(self) -> Moment? {
  claim every at: Moment {
    (result is some(last) and at <= last) == (@newest is some(time) and time - at >= @settings.wait)
  }

  newest = try @newest
  end = newest - @settings.wait  // This stops at the earliest Moment.
  if newest - end == @settings.wait { end } else { none }
}

// ## What has been removed
// Only what's late is ever removed, so this matters once a book's lateness has been raised.

pub fn Book.forget_through(edit self, at: Moment) {
  require @is_late(at)

  @forgotten_through = max(at, @forgotten_through else at)
}

pub fn Book.has_forgotten(self, at: Moment) -> Bool {
  @forgotten_through is some(end) and at <= end
}

pub fn Book.mark_thinned(edit self) {
  horizon = @horizon() else panic("a book with a full trail has had a visit")
  @gaps_before = max(horizon, @gaps_before else horizon)
}

pub fn Book.has_thinned(self, at: Moment) -> Bool { @gaps_before is some(end) and at < end }

pub fn Book.may_have_unrecorded_gap(self, at: Moment) -> Bool {
  @unrecorded_before is some(end) and at < end
}

pub spec fn Book.thinned(self) -> Book {
  horizon = @horizon() else return self
  Book { ..self, gaps_before: max(horizon, @gaps_before else horizon) }
}

// Each mark is where it was, or has moved forward over times that are late.
pub spec fn Book.extends_marks_of(self, was: Book) -> Bool {
  (@forgotten_through == was.forgotten_through
      or (@forgotten_through is some(end) and not was.has_forgotten(end) and @is_late(end)))
    and (@gaps_before == was.gaps_before
      or (@gaps_before is some(until)
        and not was.has_thinned(until)
        and @horizon() is some(horizon)
        and until <= horizon))
    and @unrecorded_before == was.unrecorded_before
}

pub spec fn Book.without_marks(self) -> Book {
  Book { ..self, forgotten_through: none, gaps_before: none }
}

// ## Totals

// This is for a sale that settles as it arrives.
pub fn Book.add_sale(edit self, split: Split) {
  @hold_sale(split.cents)
  @settle_sale(split)
}

// No other total can be more than `sold`, so this is the only one that's tested for room.
pub fn Book.hold_sale(edit self, cents: Cents) {
  @sold = @sold.checked_add(cents) else fail Rejection.total_too_large
  @held += cents
}

pub fn Book.settle_sale(edit self, left: Split) {
  @held -= left.cents
  @unclaimed += left.unclaimed()
}

pub fn Book.add_refund(edit self, split: Split) {
  @refunded += split.cents
  @unclaimed -= split.unclaimed()
}

pub fn Book.add_held_refund(edit self, cents: Cents) {
  @refunded += cents
  @held -= cents
}

pub fn Book.net(self) -> Int { @sold - @refunded }
