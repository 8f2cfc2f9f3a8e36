// The values that requests are made of. Each one's range is part of its type, so it's checked where
// it's read from a request or from the disk.

pub const max_cents = 1_000_000_000_000

pub type Cents = Int where 0 <= it <= max_cents

// The value of a purchase or a refund.
pub type Payment = Cents where it > 0

// An anonymous number, which ties a purchase to the visits before it.
pub type Visitor = distinct u64

// The name of a book, a campaign, an order or a refund.
pub type Name = Text where is_name(it)

// A length of time that an analyst can choose, up to ten years.
pub type Period = Duration where 0s <= it <= 87_600h

fn is_name(text: Str) -> Bool {
  1 <= text.size <= 128 and text.bytes.all(c => c is '!'..='~')
}
