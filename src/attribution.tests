import ./values { Period }

const lookback: Lookback = Lookback { window: 100m, repeat_gap: 5m, half_life: 10m }

fn minute(number: Int) -> Moment { Moment.epoch() + 1m * number }

// Divides 700 cents that were spent at minute 200. Each share is "campaign first last equal
// recency".
fn shares(trail: [(Int, Name)], chosen: Lookback = lookback) -> List<Text> {
  visits = trail.map(((number, campaign)) => Visit { at: minute(number), campaign })
  attribute(visits, minute(200), 700, chosen).shares.map(share => {
    credit = share.credit
    "{share.campaign} {credit.first} {credit.last} {credit.equal} {credit.recency}"
  })
}

test "each model divides the sale in its own way" {
  expect shares([(170, "a"), (180, "b"), (190, "c")])
    == ["a 700 0 234 100", "b 0 0 233 200", "c 0 700 233 400"]
}

test "the window includes both of its ends, and nothing beyond them" {
  expect shares([]).is_empty()
  expect shares([(99, "early"), (201, "late")]).is_empty()
  expect shares([(99, "early"), (100, "a"), (200, "b"), (201, "late")])
    == ["a 700 0 350 1", "b 0 700 350 699"]
}

test "a run of clicks is one visit, at the time of its last click" {
  expect shares([(170, "a"), (175, "a"), (180, "a"), (190, "b")])
    == ["a 700 0 350 233", "b 0 700 350 467"]
}

test "a click after a longer pause, or after another campaign, is a new visit" {
  expect shares([(170, "a"), (180, "a"), (190, "b")]) == ["a 700 0 467 300", "b 0 700 233 400"]
  expect shares([(188, "a"), (189, "b"), (190, "a")]) == ["a 700 700 467 467", "b 0 0 233 233"]
}

test "a repeat after the purchase doesn't take the visit out of the window" {
  expect shares([(199, "a"), (201, "a")]) == ["a 700 700 700 700"]
}

test "recency works when visits are very many half-lives old" {
  expect shares([(100, "a"), (101, "b")], Lookback { ..lookback, half_life: 30s })
    == ["a 700 0 350 140", "b 0 700 350 560"]
  expect shares([(100, "a"), (101, "b")], Lookback { ..lookback, half_life: 1us })
    == ["a 700 0 350 0", "b 0 700 350 700"]
}

// The part of the largest sale that the older of two visits gets, under the default half-life.
fn older_share(age: Duration) -> Int {
  chosen = Lookback { window: 720h, repeat_gap: 30m, half_life: 168h }
  trail = [Visit { at: minute(0) - age, campaign: "a" }, Visit { at: minute(0), campaign: "b" }]
  attribute(trail, minute(1), values.max_cents, chosen).shares[0].credit.recency
}

// These were worked out apart from this program, to 50 digits.
test older_share {
  1s   => 499_999_713_481
  1h   => 498_968_532_445
  24h  => 475_264_951_183
  84h  => 414_213_562_373
  240h => 270_870_549_771
  696h => 53_574_971_545
}

// The weights are 1, 2 and 32, so "b" and "c" have the same remainder, and "b" was visited first.
test "a tie for a leftover cent goes to the earlier campaign, however short the half-life" {
  half_life = each(1us, 100ms, 1h)
  ages: List<(Int, Name)> = [(5, "a"), (4, "b"), (0, "c")]
  trail = ages.map(((age, campaign)) => Visit { at: minute(0) - half_life * age, campaign })
  split = attribute(trail, minute(0), 7, Lookback { window: 5h, repeat_gap: 0s, half_life })
  expect split.shares.map(share => share.credit.recency) == [0, 1, 6]
}

type Fraction = Int where 1 <= it <= 12

// Squaring the weight at half of a half-life gives a half, and so on. That needs no `exp2`.
test "a weight falls smoothly between whole half-lives" (step: Period, steps: Fraction) {
  half_life = HalfLife.of(step * steps) else return
  for taken in 0..=steps * 3 {
    weight = F64(recency_weight(step * taken, half_life)) / F64(full_weight)
    expect (weight.powi(steps) * F64(1 << taken) - 1.0).abs() < 1e-12
  }
}

type Minutes = Int where 0 <= it <= 7

test "a later purchase gets the same shares without the spare clicks" (
  steps: List<(Minutes, Bool)>,
  window: Minutes,
  delay: Minutes,
) {
  chosen = Lookback { ..lookback, window: 3m * window }
  var trail = List<Visit>(), at = Moment.epoch()
  for (pause, is_email) in steps {
    at = at + 1m * pause + 1s
    trail.push(Visit { at, campaign: if is_email { "email" } else { "search" } })
  }

  spare = spare_clicks(trail, chosen)
  thinned = trail.filter(visit => not spare.has(visit))
  purchased_at = at + 1m * delay
  expect attribute(thinned, purchased_at, 10_000, chosen)
    == attribute(trail, purchased_at, 10_000, chosen)
}
