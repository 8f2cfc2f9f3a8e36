// A purchase, with the shares that it was divided into, and its refunds.
import server/store
import ./attribution { Visit }
import ./books { Lookback }
import ./quotas
import ./rejection { Rejection }
import ./splits { Split }
import ./values { Cents, Name, Payment, Period, Visitor }

pub data Purchase { at: Moment, visitor: Visitor, cents: Payment }

// The name tells a refund that's sent again from another of the same amount.
pub data Refund { at: Moment, name: Name, cents: Payment }

pub type Sale {
  pub readonly purchase: Purchase,
  pub readonly original: Split,
  pub readonly left: Split,  // What hasn't been refunded.
  pub readonly refunds: List<Refund> = [],
}
  claim @original.cents == @purchase.cents
  claim @left.cents == @purchase.cents - @refunds.sum(refund => refund.cents)
  claim if @refunds.is_empty() { @left == @original }

pub Sale is store.Row

// A sale that hasn't been divided yet, since clicks that led to it may still arrive.
pub type HeldSale { pub readonly purchase: Purchase, pub readonly refunds: List<Refund> = [] }
  claim @refunds.sum(refund => refund.cents) <= @purchase.cents

pub HeldSale is store.Row

// The answer to an event. One that's sent again gets the same shares, and isn't counted again.
// There's no split while the sale is held.
pub data Receipt { split: Split?, is_repeat: Bool }

// Where a sale stands after its refunds. `left` is none while it's held.
pub data Balance { sold: Payment, net: Cents, left: Split? }

pub fn Sale.new(purchase: Purchase, trail: [Visit], lookback: Lookback) -> Sale {
  original = attribution.attribute(trail, purchase.at, purchase.cents, lookback)
  Sale { purchase, original, left: original }
}

// How much of its client's quota the sale uses.
pub fn Sale.entries(self) -> Int { 1 + @original.shares.size + @refunds.size }

// Returns the shares that the refund reverses.
pub fn Sale.refund(edit self, refund: Refund, retention: Period) -> Receipt {
  spec is_new = (old @refunds).all(earlier => earlier.name != refund.name)
  spec is_in_time = 0s <= refund.at - (old @purchase).at <= retention
  spec is_allowed_part =
    refund.cents < old @left.cents and old @refunds.size < quotas.partial_refunds_per_sale
  claim if is_new {
    succeeds == (is_in_time and (refund.cents == old @left.cents or is_allowed_part))
  }

  claim if succeeds { result.is_repeat == not is_new }
  claim if fails or not is_new { self == old self }
  claim if is_new and succeeds { @refunds == old @refunds + [refund] }
  claim @purchase == old @purchase and @original == old @original

  // A refund takes its amount out of the shares that were left.
  claim if is_new and succeeds {
    result.split is some(taken)
      and taken.cents == refund.cents
      and splits.is_sum(old @left, taken, @left)
  }

  claim if is_new and succeeds {
    result.split is some(taken)
      and every model: splits.Model { splits.is_in_proportion(taken, old @left.shares, model) }
  }

  // A full refund reverses exactly the original shares.
  claim if is_new and succeeds and refund.cents == @purchase.cents { result.split == @original }

  if find_repeat(@refunds, refund) is some(index) {
    return Receipt { split: @reversed_by(index), is_repeat: true }
  }

  check_refund(refund, @purchase, @refunds, retention)
  split = @left.take_back(refund.cents)
  @refunds.push(refund)
  Receipt { split, is_repeat: false }
}

fn find_repeat(refunds: [Refund], refund: Refund) -> Size? {
  index = try refunds.find_where(earlier => earlier.name == refund.name)
  if refunds[index] != refund { fail Rejection.conflict }
  index
}

// The terms for a new refund, which are the same whether or not its sale is held.
fn check_refund(refund: Refund, purchase: Purchase, earlier: [Refund], retention: Period) {
  net = purchase.cents - earlier.sum(other => other.cents)
  if refund.at < purchase.at { fail Rejection.early }
  if refund.at - purchase.at > retention { fail Rejection.expired }
  if refund.cents > net { fail Rejection.over }
  if refund.cents < net and earlier.size >= quotas.partial_refunds_per_sale {
    fail Rejection.many_refunds
  }
}

// Once a sale's refunds add up to its value, no campaign has anything left of it under any model.
pub proof fn refunds_in_parts_leave_nothing(sale: Sale) {
  require sale.refunds.sum(refund => refund.cents) == sale.purchase.cents
  claim every share in sale.left.shares { share.credit == splits.Credit {} }
}

// An earlier refund's shares are seldom asked for, so they're worked out again instead of stored.
pub fn Sale.reversed_by(self, index: Size) -> Split {
  require index < @refunds.size
  claim result.cents == @refunds[index].cents
  claim if index == 0 and result.cents == @purchase.cents { result == @original }

  var left = copy @original
  for earlier in @refunds[..index] { _ = left.take_back(earlier.cents) }

  left.take_back(@refunds[index].cents)
}

// ## Held sales

pub fn HeldSale.new(purchase: Purchase) -> HeldSale { HeldSale { purchase } }

pub fn HeldSale.net(self) -> Cents { @purchase.cents - @refunds.sum(refund => refund.cents) }

// This leaves out the shares that it will have, which its book counts.
pub fn HeldSale.entries(self) -> Int { 1 + @refunds.size }

pub fn HeldSale.refund(edit self, refund: Refund, retention: Period) -> Receipt {
  spec is_new = (old @refunds).all(earlier => earlier.name != refund.name)
  spec is_in_time = 0s <= refund.at - (old @purchase).at <= retention
  spec is_allowed_part =
    refund.cents < (old self).net() and old @refunds.size < quotas.partial_refunds_per_sale
  claim if is_new {
    succeeds == (is_in_time and (refund.cents == (old self).net() or is_allowed_part))
  }

  claim if succeeds { result.is_repeat == not is_new and result.split is none }
  claim if fails or not is_new { self == old self }
  claim if is_new and succeeds { @refunds == old @refunds + [refund] }
  claim @purchase == old @purchase

  if find_repeat(@refunds, refund) is not none { return Receipt { split: none, is_repeat: true } }
  check_refund(refund, @purchase, @refunds, retention)
  @refunds.push(refund)
  Receipt { split: none, is_repeat: false }
}

// Divides the sale, and takes its refunds out of the shares in the order that they were accepted.
pub fn HeldSale.settle(self, trail: [Visit], lookback: Lookback) -> Sale {
  claim result.purchase == @purchase and result.refunds == @refunds
  claim result.original == attribution.attribute(trail, @purchase.at, @purchase.cents, lookback)
  claim splits.is_part_of(result.left, result.original)

  original = attribution.attribute(trail, @purchase.at, @purchase.cents, lookback)
  var left = copy original
  for refund in @refunds { _ = left.take_back(refund.cents) }

  Sale { purchase: @purchase, original, left, refunds: @refunds }
}
