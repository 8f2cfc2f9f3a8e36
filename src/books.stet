// A book is one stream of a client's events, with the settings that its analyst chose.
import server/store
import ./rejection { Rejection }
import ./splits { Split }
import ./values { Name, Period }

pub type BookId = distinct Int

pub type HalfLife = Period where it > 0s

// How a purchase is divided among the visits before it.
pub data Lookback {
  window: Period,       // How far back from a purchase a visit can be, and still earn.
  repeat_gap: Period,   // Clicks on one campaign that are no further apart than this are one visit.
  half_life: HalfLife,  // Under the recency model, a visit's weight halves in this time.
}

pub data Settings {
  lookback: Lookback,
  retention: Period,  // How long after a purchase it can be refunded.
  lateness: Period,   // How far an event can be behind the newest one, and still be sure to count.
}

pub type Book {
  pub readonly client: Text,
  pub readonly name: Name,
  pub readonly settings: Settings,
  pub readonly sold: Int = 0,       // The value of every sale since the book was created.
  pub readonly refunded: Int = 0,   // The value of every refund.
  pub readonly unclaimed: Int = 0,  // The sales that no campaign earned, less their refunds.
}

pub Book is store.Row

pub fn Book.new(client: Str, name: Name, settings: Settings) -> Book {
  Book { client, name, settings }
}

// No other total can be more than `sold`, so this is the only one that's tested for room.
pub fn Book.add_sale(edit self, split: Split) {
  @sold = @sold.checked_add(split.cents) else fail Rejection.total_too_large
  @unclaimed += split.unclaimed()
}

pub fn Book.add_refund(edit self, split: Split) {
  @refunded += split.cents
  @unclaimed -= split.unclaimed()
}

pub fn Book.net(self) -> Int { @sold - @refunded }
