// The four models, which decide how much of a purchase each campaign earned.
import ./books { HalfLife, Lookback }
import ./splits { Credit, Model, Share, Split }
import ./values { Cents, Name }

pub data Visit { at: Moment, campaign: Name }

// Both ends of the window are inside it.
spec fn can_earn(visit: Visit, purchased_at: Moment, window: Duration) -> Bool {
  visit.at <= purchased_at and purchased_at - visit.at <= window
}

spec fn rewards_ends(share: Share, visits: [Visit], reward: Int) -> Bool {
  visits.size > 0
    and share.credit.first == (if share.campaign == visits[0].campaign { reward } else { 0 })
    and share.credit.last
      == (if share.campaign == visits[visits.size - 1].campaign { reward } else { 0 })
}

// The clicks that count as visits: those that the next click doesn't repeat.
spec fn unrepeated(clicks: [Visit], repeat_gap: Duration) -> [Visit] {
  range_list(0, clicks.size).filter(i => not is_repeated(clicks, i, repeat_gap)).map(i => clicks[i])
}

spec fn is_repeated(clicks: [Visit], i: Int, repeat_gap: Duration) -> Bool {
  clicks.get(i) is some(click)
    and clicks.get(i + 1) is some(next)
    and next.campaign == click.campaign
    and next.at - click.at <= repeat_gap
}

spec fn visits_to(campaign: Str, visits: [Visit]) -> Int {
  visits.count(visit => visit.campaign == campaign)
}

// The weight under recency of a campaign's visits, or of all of them if no campaign is given.
spec fn recency_of(campaign: Name?, visits: [Visit], newest: Moment, half_life: HalfLife) -> Int {
  visits.sum(visit => {
    if campaign is none or campaign == visit.campaign {
      recency_weight(newest - visit.at, half_life)
    } else {
      0
    }
  })
}

// Divides a purchase among the campaigns in its visitor's trail, which has the oldest visit first.
pub fn attribute(trail: [Visit], purchased_at: Moment, cents: Cents, lookback: Lookback) -> Split {
  claim result.cents == cents

  // A campaign has a share only if it has a visit in the window, and then it always has one.
  claim every share in result.shares {
    any visit in trail {
      visit.campaign == share.campaign and can_earn(visit, purchased_at, lookback.window)
    }
  }

  claim every visit in trail {
    if can_earn(visit, purchased_at, lookback.window) {
      any share in result.shares { share.campaign == visit.campaign }
    }
  }

  // The first and the last visit in the window each get the whole sale, under their own models.
  spec earning = trail.filter(visit => can_earn(visit, purchased_at, lookback.window))
  claim every share in result.shares { rewards_ends(share, earning, cents) }

  // Under equal shares, each visit gets the same to within a cent, and a repeated click gets
  // nothing.
  spec counted = unrepeated(earning, lookback.repeat_gap)
  claim every share in result.shares {
    splits.is_near(share.credit.equal, cents, visits_to(share.campaign, counted), counted.size)
  }

  // Under recency, each visit's part goes by its weight, to within a cent.
  claim if earning.last() is some(newest) {
    every share in result.shares {
      splits.is_near(
        share.credit.recency,
        cents,
        recency_of(share.campaign, counted, newest.at, lookback.half_life),
        recency_of(none, counted, newest.at, lookback.half_life),
      )
    }
  }

  clicks = trail.filter(visit => purchased_at - lookback.window <= visit.at <= purchased_at)
  visits = collapse(clicks, lookback.repeat_gap)
  weights = weigh(visits, lookback.half_life)
  split = splits.divide(cents, weights)

  prove clicks == earning
  prove visits == counted

  // These two make it quick to prove that no campaign is left out.
  prove every click in clicks { weights.any(weight => weight.campaign == click.campaign) }
  prove every weight in weights { split.shares.any(share => share.campaign == weight.campaign) }

  prove splits.is_in_proportion(split, weights, :first)
  prove splits.is_in_proportion(split, weights, :last)
  prove splits.is_in_proportion(split, weights, :equal)

  split
}

// A visit after the purchase or outside the window changes no share, even its own campaign's.
pub proof fn other_visits_earn_nothing(
  earlier: [Visit],
  visit: Visit,
  later: [Visit],
  purchased_at: Moment,
  cents: Cents,
  lookback: Lookback,
) {
  require not can_earn(visit, purchased_at, lookback.window)
  require earlier.size + later.size < 1 << 48  // No list is longer than this.
  claim attribute(earlier + [visit] + later, purchased_at, cents, lookback)
    == attribute(earlier + later, purchased_at, cents, lookback)
}

// A run of clicks on one campaign, each within `repeat_gap` of the one before, becomes its last
// click.
fn collapse(clicks: [Visit], repeat_gap: Duration) -> List<Visit> {
  claim result == unrepeated(clicks, repeat_gap)
  claim every visit in result { clicks.has(visit) }
  claim every click in clicks { result.any(visit => visit.campaign == click.campaign) }
  claim result.first()?.campaign == clicks.first()?.campaign and result.last() == clicks.last()

  var visits = List<Visit>()
  for done, click in clicks {
    invariant if done == 0 {
      visits.is_empty()
    } else {
      visits
        == range_list(0, done - 1)
            .filter(i => not is_repeated(clicks, i, repeat_gap))
            .map(i => clicks[i])
          + [clicks[done - 1]]
    }

    if visits.last() is some(last)
        and last.campaign == click.campaign
        and click.at - last.at <= repeat_gap {
      visits[visits.size - 1] = click
    } else {
      visits.push(click)
    }
  }

  visits
}

// Returns clicks from the middle of runs. Without them, each run still has both of its ends, and no
// gap that would break it in two or that a window could fit inside.
pub fn spare_clicks(trail: [Visit], lookback: Lookback) -> List<Visit> {
  claim every click in result { trail.has(click) }

  widest = lookback.widest_gap()
  var spare = List<Visit>(), last_kept = 0
  for i in 1..trail.size {
    kept = trail[last_kept]
    next = trail.get(i + 1) else break
    is_one_campaign = kept.campaign == trail[i].campaign and kept.campaign == next.campaign
    if is_one_campaign and next.at - kept.at <= widest {
      spare.push(trail[i])
    } else {
      last_kept = i
    }
  }

  spare
}

// Returns each campaign's weight under each model, in the order of their first visits.
fn weigh(visits: [Visit], half_life: HalfLife) -> List<Share> {
  claim result.is_empty() or splits.can_divide(result)
  claim every weight in result { visits.any(visit => visit.campaign == weight.campaign) }
  claim every visit in visits { result.any(weight => weight.campaign == visit.campaign) }
  claim every weight in result { rewards_ends(weight, visits, 1) }
  claim result.is_empty()
    or (splits.total(result, :first) == 1 and splits.total(result, :last) == 1)
  claim every weight in result { weight.credit.equal == visits_to(weight.campaign, visits) }
  claim splits.total(result, :equal) == visits.size
  claim if visits.last() is some(last) {
    splits.total(result, :recency) == recency_of(none, visits, last.at, half_life)
      and every weight in result {
        weight.credit.recency == recency_of(weight.campaign, visits, last.at, half_life)
      }
  }

  newest = visits.last() else return []
  var weights = Map<Name, Credit>()
  for i, visit in visits {
    invariant weights.values().sum(credit => credit.first) == min(i, 1)
    invariant weights.values().sum(credit => credit.last) == if i == visits.size { 1 } else { 0 }
    invariant weights.values().sum(credit => credit.equal) == i
    invariant weights.values().sum(credit => credit.recency) >= i
    invariant weights.values().sum(credit => credit.recency)
      == recency_of(none, visits[..i], newest.at, half_life)
    invariant every campaign, credit in weights {
      credit.recency == recency_of(campaign, visits[..i], newest.at, half_life)
    }

    invariant every campaign, credit in weights {
      credit.first == (if campaign == visits[0].campaign { 1 } else { 0 })
        and credit.last == (if i == visits.size and campaign == newest.campaign { 1 } else { 0 })
        and credit.equal == visits_to(campaign, visits[..i])
        and credit.recency >= 0
    }

    invariant every done in visits[..i] { weights.has(done.campaign) }

    weight = Credit {
      first: if i == 0 { 1 } else { 0 },
      last: if i == visits.size - 1 { 1 } else { 0 },
      equal: 1,
      recency: recency_weight(newest.at - visit.at, half_life),
    }

    weights[visit.campaign] = weight.plus(weights.get(visit.campaign) else Credit {})
  }

  shares = weights.map((campaign, credit) => Share { campaign, credit })

  // These steps make the proof of `can_divide` quick.
  prove splits.total(shares, :first) == 1 and splits.total(shares, :last) == 1
  prove splits.total(shares, :equal) > 0 and splits.total(shares, :recency) > 0
  prove every share in shares {
    every model: Model { share.credit.under(model) >= 0 }
  }

  shares
}

// A thousand times the largest sale, so that rounding a weight costs a small fraction of a cent.
const full_weight = 1 << 50

// The age is counted from the newest visit, and not from the purchase. That gives the same
// proportions, and keeps them precise when every visit is many half-lives old.
fn recency_weight(age: Duration, half_life: HalfLife) -> Int {
  claim 1 <= result <= full_weight

  // A float holds microseconds exactly. Fractions of a second would round, and could break a tie.
  half_lives = F64(age.micros()) / F64(half_life.micros())
  (F64(full_weight) * (-half_lives).exp2()).to_int_clamped(1, full_weight)
}
