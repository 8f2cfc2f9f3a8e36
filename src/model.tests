// Compares the books with a slow model, which never removes anything and shares no code with them.
// Times are whole units and the half-life is one unit, so the model needs no floats. When the unit
// is a microsecond, the least slack in any setting shows.
import random
import ./events
import ./protocol
import ./replies
import ./state { State }

type Length = Int where 0 <= it <= 6

data Click { at: Int, visitor: Int, campaign: Text }

// There's a column for each model, with a figure for each campaign.
data Shares { cents: Int, campaigns: List<Text>, columns: List<List<Int>> }

data Refund { at: Int, name: Int, shares: Shares }
data Sale { at: Int, visitor: Int, order: Int, shares: Shares, refunds: List<Refund> = [] }

data Model {
  unit: Duration,
  window: Length,
  gap: Length,
  retention: Length,
  lateness: Length,
  newest: Int = 0,
  clicks: List<Click> = [],
  sales: List<Sale> = [],
}

fn largest_remainder(cents: Int, weights: [Int]) -> List<Int> {
  whole = weights.sum()
  var parts = weights.map(weight => cents * weight / whole)
  neediest = List.filled_by(weights.size, i => i).sorted_by(i => -(cents * weights[i] % whole))
  for i in neediest.first_items(cents - parts.sum()) { parts[i] += 1 }

  parts
}

fn Shares.of(self, campaign: Str, column: Int) -> Int {
  row = @campaigns.find_where(name => name == campaign) else return 0
  @columns[column][row]
}

fn Sale.left_for(self, campaign: Str, column: Int) -> Int {
  @shares.of(campaign, column) - @refunds.sum(refund => refund.shares.of(campaign, column))
}

fn Sale.refunded(self) -> Int { @refunds.sum(refund => refund.shares.cents) }

fn Shares.lines(self) -> Text {
  var text = ""
  for row, campaign in @campaigns {
    text.add("CAMPAIGN {campaign} first={@columns[0][row]} last={@columns[1][row]} ")
    text.add("equal={@columns[2][row]} recency={@columns[3][row]}\n")
  }

  "{text}UNCLAIMED {@cents - @columns[0].sum()}\n"
}

fn Model.visit(edit self, click: Click) -> Text {
  if @newest - click.at > @lateness + @window { return "ERR late" }
  @newest = max(@newest, click.at)
  @clicks.push(click)
  "OK\n"
}

fn Model.divide(self, at: Int, visitor: Int, cents: Int) -> Shares {
  clicks = @clicks
    .filter(click => click.visitor == visitor and 0 <= at - click.at <= @window)
    .sorted_by(click => (click.at, click.campaign[..]))
  var visits = List<Click>(), campaigns = List<Text>()
  for i, click in clicks {
    campaigns.push_unique(click.campaign)
    is_repeated = clicks.get(i + 1) is some(next)
      and next.campaign == click.campaign
      and next.at - click.at <= @gap
    if not is_repeated { visits.push(click) }
  }

  weights = [
    campaigns.map(name => if name == visits[0].campaign { 1 } else { 0 }),
    campaigns.map(name => if name == visits[visits.size - 1].campaign { 1 } else { 0 }),
    campaigns.map(name => visits.sum(visit => if visit.campaign == name { 1 } else { 0 })),
    campaigns.map(name => {
      visits.filter(visit => visit.campaign == name).sum(visit => 64 >> (at - visit.at))
    }),
  ]
  Shares { cents, campaigns, columns: weights.map(column => largest_remainder(cents, column)) }
}

fn Model.find_sale(self, order: Int) -> Int? {
  @sales.find_where(sale => sale.order == order and @newest - sale.at <= @lateness + @retention)
}

fn Model.purchase(edit self, at: Int, visitor: Int, order: Int, cents: Int) -> Text {
  if @find_sale(order) is some(index) {
    sale = @sales[index]
    if (sale.at, sale.visitor, sale.shares.cents) != (at, visitor, cents) { return "ERR conflict" }

    return "{sale.shares.lines()}OK sale {order} {cents} repeat\n"
  }

  if @newest - at > @lateness { return "ERR late" }
  @newest = max(@newest, at)
  shares = @divide(at, visitor, cents)
  @sales.push(Sale { at, visitor, order, shares })
  "{shares.lines()}OK sale {order} {cents}\n"
}

fn Model.refund(edit self, at: Int, order: Int, name: Int, cents: Int) -> Text {
  index = @find_sale(order) else return "ERR no_sale"
  sale = @sales[index]
  if sale.refunds.first_where(refund => refund.name == name) is some(earlier) {
    if (earlier.at, earlier.shares.cents) != (at, cents) { return "ERR conflict" }
    return "{earlier.shares.lines()}OK refund {order} {name} {cents} repeat\n"
  }

  if at < sale.at { return "ERR early" }
  if at > sale.at + @retention { return "ERR expired" }
  if sale.refunded() + cents > sale.shares.cents { return "ERR over" }
  @newest = max(@newest, at)
  campaigns = sale.shares.campaigns
  columns = List.filled_by(4, column => {
    largest_remainder(cents, campaigns.map(campaign => sale.left_for(campaign, column)))
  })

  shares = Shares { cents, campaigns, columns }
  @sales[index].refunds.push(Refund { at, name, shares })
  "{shares.lines()}OK refund {order} {name} {cents}\n"
}

fn Model.tick(edit self, at: Int) -> Text {
  @newest = max(@newest, at)
  "OK\n"
}

fn Model.flush(self) -> Text {
  campaigns = Set.of(@clicks.map(click => copy click.campaign)).keys().sorted()
  columns = List.filled_by(4, column => {
    campaigns.map(campaign => @sales.sum(sale => sale.left_for(campaign, column)))
  })

  sold = @sales.sum(sale => sale.shares.cents)
  refunded = @sales.sum(sale => sale.refunded())
  totals = Shares { cents: sold - refunded, campaigns, columns }
  "{totals.lines()}OK sold={sold} refunded={refunded} net={totals.cents}\n"
}

// Makes up an event at about this time. Returns its line, and the model's reply.
fn Model.random_event(edit self, edit rng: random.Rng, about: Int) -> (Text, Text) {
  at = about - rng.below(4)
  visitor = rng.below(2)
  order = about - rng.below(5)
  cents = [1, 7, 33, 100][rng.below(4)]
  if rng.below(20) == 0 { return ("TICK {@timestamp(at)}", @tick(at)) }
  match rng.below(4) {
    0 => (
      "PURCHASE {@timestamp(at)} {visitor} {order} {cents}",
      @purchase(at, visitor, order, cents),
    )
    1 => {
      name = rng.below(3)
      ("REFUND {@timestamp(at)} {order} {name} {cents}", @refund(at, order, name, cents))
    }
    else => {
      campaign = "campaign-{rng.below(3)}"
      ("VISIT {@timestamp(at)} {visitor} {campaign}", @visit(Click { at, visitor, campaign }))
    }
  }
}

fn Model.timestamp(self, at: Int) -> Moment { Moment.epoch() + @unit * at }

test "a long stream that's out of order gets the model's replies" (
  seed: u64,
  window: Length,
  gap: Length,
  retention: Length,
  lateness: Length,
) {
  unit = each(1h, 1us)
  var rng = random.new(seed), real = State.new()
  var model = Model { unit, window, gap, retention, lateness }
  lookback = "window={unit * window} repeat_gap={unit * gap} half_life={unit}"
  :open(name, settings) = protocol.parse(
    "OPEN shop {lookback} retention={unit * retention} lateness={unit * lateness}"
  ) else panic("that's an OPEN")
  id = real.open_book("acme", name, settings)

  var confirmed = List<protocol.Event>()
  for step in 0..200 {
    (line, expected) = model.random_event(edit rng, 10 + step / 8)
    :event(event) = protocol.parse(line) else panic("that's an event")
    (reply, _) = events.apply_batch(edit real, id, [event], Moment.epoch() + 100h, 10_000)
    if expected.starts_with("ERR") {
      expect reply.starts_with("{expected} ")
    } else {
      expect reply == expected
      confirmed.push(event)
    }
  }

  expect replies.flushed(real.book(id), real.campaign_totals(id)) == model.flush()

  // Nothing counts twice, even if its sale has been forgotten and its order's name used again.
  for event in confirmed {
    _ = events.apply_batch(edit real, id, [event], Moment.epoch() + 100h, 10_000)
  }

  expect replies.flushed(real.book(id), real.campaign_totals(id)) == model.flush()
}
