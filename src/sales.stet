// A purchase, with the shares that it was divided into.
import server/store
import ./attribution { Visit }
import ./books { Lookback }
import ./splits { Split }
import ./values { Cents, Visitor }

pub data Purchase { at: Moment, visitor: Visitor, cents: Cents }

pub type Sale { pub readonly purchase: Purchase, pub readonly original: Split }
  claim @original.cents == @purchase.cents

pub Sale is store.Row

// The answer to an event. One that's sent again gets the same shares, and isn't counted again.
pub data Receipt { split: Split, is_repeat: Bool }

pub fn Sale.new(purchase: Purchase, trail: [Visit], lookback: Lookback) -> Sale {
  original = attribution.attribute(trail, purchase.at, purchase.cents, lookback)
  Sale { purchase, original }
}
