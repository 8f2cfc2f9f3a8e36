// An amount of money, divided among campaigns under each model. Only this module can make a Split,
// so every one of them adds up.
import decimal
import server/store
import ./values { Cents, Name }

pub type Model = first | last | equal | recency

// One figure for each model.
pub data Credit { first: Int = 0, last: Int = 0, equal: Int = 0, recency: Int = 0 }

pub fn Credit.under(self, model: Model) -> Int {
  match model {
    :first => @first
    :last => @last
    :equal => @equal
    :recency => @recency
  }
}

pub fn Credit.plus(self, other: Credit) -> Credit {
  Credit {
    first: @first + other.first,
    last: @last + other.last,
    equal: @equal + other.equal,
    recency: @recency + other.recency,
  }
}

pub fn Credit.minus(self, other: Credit) -> Credit {
  Credit {
    first: @first - other.first,
    last: @last - other.last,
    equal: @equal - other.equal,
    recency: @recency - other.recency,
  }
}

pub data Share { campaign: Name, credit: Credit }

// If there are no shares, the whole amount is unclaimed.
pub type Split { pub readonly cents: Cents, pub readonly shares: List<Share> }
  // Under each model, the shares add up to the amount.
  claim @shares.is_empty()
    or every model in Model.all { @shares.sum(share => share.credit.under(model)) == @cents }
  // No campaign pays for another's share.
  claim every share in @shares {
    every model in Model.all { share.credit.under(model) >= 0 }
  }

pub Split is store.Row

pub fn Split.unclaimed(self) -> Cents {
  if @shares.is_empty() { @cents } else { 0 }
}

// The weights can divide an amount if none is negative, and each model has one that isn't zero.
pub spec fn can_divide(weights: [Share]) -> Bool {
  every model: Model {
    weights.all(weight => weight.credit.under(model) >= 0)
      and weights.sum(weight => weight.credit.under(model)) > 0
  }
}

// Each share is less than a cent away from its exact part of the amount.
pub spec fn is_in_proportion(split: Split, weights: [Share], model: Model) -> Bool {
  whole = weights.sum(weight => weight.credit.under(model))
  split.shares.size == weights.size and every i in 0..weights.size {
    is_near(split.shares[i].credit.under(model), split.cents, weights[i].credit.under(model), whole)
  }
}

pub spec fn is_near(share: Int, cents: Int, weight: Int, whole: Int) -> Bool {
  (share - 1) * whole < cents * weight < (share + 1) * whole
}

// Under each model, divides the amount in proportion to the weights.
pub fn divide(cents: Cents, weights: [Share]) -> Split {
  proved require weights.is_empty() or can_divide(weights)
  claim result.cents == cents and result.shares.size == weights.size
  claim every i in 0..weights.size { result.shares[i].campaign == weights[i].campaign }
  claim every model: Model { is_in_proportion(result, weights, model) }

  if weights.is_empty() { return Split { cents, shares: [] } }
  first = apportion(cents, weights, :first)
  last = apportion(cents, weights, :last)
  equal = apportion(cents, weights, :equal)
  recency = apportion(cents, weights, :recency)
  shares = List.filled_by(weights.size, i => Share {
    campaign: weights[i].campaign,
    credit: Credit { first: first[i], last: last[i], equal: equal[i], recency: recency[i] },
  })

  proof column_total(shares, :first, first)
  proof column_total(shares, :last, last)
  proof column_total(shares, :equal, equal)
  proof column_total(shares, :recency, recency)
  Split { cents, shares }
}

// The cents that rounding leaves over go to the largest remainders, and in a tie to the earlier.
fn apportion(cents: Cents, weights: [Share], model: Model) -> List<Int> {
  spec whole = weights.sum(weight => weight.credit.under(model))
  claim result.size == weights.size and result.sum() == cents
  claim every i in 0..weights.size {
    result[i] >= 0 and is_near(result[i], cents, weights[i].credit.under(model), whole)
  }

  decimal.split_by_weights(cents, weights.map(weight => weight.credit.under(model)))
    else panic("the weights can divide an amount")
}

// The two parts add up to the whole, for each campaign and under each model.
pub spec fn is_sum(whole: Split, one: Split, other: Split) -> Bool {
  whole.cents == one.cents + other.cents
    and whole.shares.size == one.shares.size
    and whole.shares.size == other.shares.size
    and every i, share in whole.shares {
      share.campaign == one.shares[i].campaign
        and share.campaign == other.shares[i].campaign
        and every model: Model {
          share.credit.under(model)
            == one.shares[i].credit.under(model) + other.shares[i].credit.under(model)
        }
    }
}

// The part lists the same campaigns as the whole, and gives none of them more.
pub spec fn is_part_of(part: Split, whole: Split) -> Bool {
  part.shares.size == whole.shares.size and every i, share in part.shares {
    share.campaign == whole.shares[i].campaign and every model: Model {
      share.credit.under(model) <= whole.shares[i].credit.under(model)
    }
  }
}

// Takes part of the amount away, in proportion to the shares, and returns what was taken.
pub fn Split.take_back(edit self, cents: Cents) -> Split {
  require 0 < cents <= @cents
  claim result.cents == cents and is_sum(old self, result, self)
  claim if cents == old @cents { result == old self }
  claim every model: Model { is_in_proportion(result, old @shares, model) }

  taken = divide(cents, @shares)
  shares = List.filled_by(@shares.size, i => Share {
    campaign: @shares[i].campaign,
    credit: @shares[i].credit.minus(taken.shares[i].credit),
  })

  prove every model: Model {
    total(shares, model) == total(@shares, model) - total(taken.shares, model)
  }

  prove every i in 0..@shares.size {
    every model: Model {
      taken.shares[i].credit.under(model) <= @shares[i].credit.under(model)
    }
  }

  self = Split { cents: @cents - cents, shares }
  taken
}

// ## Proofs

pub spec fn total(shares: [Share], model: Model) -> Int {
  shares.sum(share => share.credit.under(model))
}

proof fn column_total(shares: [Share], model: Model, column: [Int]) {
  require shares.size == column.size
  require every i in 0..shares.size { shares[i].credit.under(model) == column[i] }
  claim total(shares, model) == column.sum()

  if not shares.is_empty() { column_total(shares[1..], model, column[1..]) }
}
