fn share(campaign: Name, first: Int, last: Int, equal: Int, recency: Int) -> Share {
  Share { campaign, credit: Credit { first, last, equal, recency } }
}

fn three_ways(cents: Cents) -> Split {
  divide(cents, [share("a", 1, 0, 1, 1), share("b", 0, 0, 1, 2), share("c", 0, 1, 1, 4)])
}

test "leftover cents go to the largest remainder, and then to the earliest" {
  expect three_ways(100).shares
    == [share("a", 100, 0, 34, 14), share("b", 0, 0, 33, 29), share("c", 0, 100, 33, 57)]
  expect three_ways(100).unclaimed() == 0
}

expect divide(100, []).unclaimed() == 100

test "taking back a cent at a time empties every share, and overdraws none" {
  var left = three_ways(each(1..=12))
  while left.cents > 0 {
    _ = left.take_back(1)
    expect left.shares.all(kept => Model.all.all(model => kept.credit.under(model) >= 0))
  }

  expect left.shares.all(kept => kept.credit == Credit {})
}

test "taking back the largest amount returns the same shares" {
  var left = three_ways(values.max_cents)
  expect left.take_back(values.max_cents) == three_ways(values.max_cents)
}
