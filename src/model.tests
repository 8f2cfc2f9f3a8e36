// Compares the books with a slow model, which removes no click or sale, and shares no code with
// them. Times are whole units and the half-life is one unit, so the model needs no floats. When the
// unit is a microsecond, the least slack in any setting shows.
import random
import ./protocol
import ./stream { Stream }

type Length = Int where 0 <= it <= 6

data Click { at: Int, visitor: Int, campaign: Text }

// There's a column for each model, with a figure for each campaign.
data Shares { cents: Int, campaigns: List<Text>, columns: List<List<Int>> }

data Refund { at: Int, name: Int, shares: Shares }

// While a sale is held, it and its refunds list no campaigns.
data Sale {
  at: Int,
  visitor: Int,
  order: Int,
  shares: Shares,
  refunds: List<Refund> = [],
  is_held: Bool = true,
  is_kept: Bool = true,
}

data Model {
  unit: Duration,
  window: Length,
  repeat_gap: Length,
  retention: Length,
  lateness: Length,
  wait: Length = 0,
  max_campaigns: Int = 10_000,
  max_entries: Size = 100_000,
  newest: Int = 0,
  campaigns: List<Text> = [],
  clicks: List<Click> = [],  // Sales are divided among all of these, kept or not.
  kept_clicks: List<Click> = [],
  forgotten_clicks: List<Click> = [],
  sales: List<Sale> = [],
}

fn largest_remainder(cents: Int, weights: [Int]) -> List<Int> {
  whole = weights.sum()
  var parts = weights.map(weight => cents * weight / whole)
  neediest = List.filled_by(weights.size, i => i).sorted_by(i => -(cents * weights[i] % whole))
  for i in neediest.first_items(cents - parts.sum()) { parts[i] += 1 }

  parts
}

fn Shares.of(self, campaign: Str, column: Int) -> Int {
  row = @campaigns.find_where(name => name == campaign) else return 0
  @columns[column][row]
}

fn Sale.left_for(self, campaign: Str, column: Int) -> Int {
  @shares.of(campaign, column) - @refunds.sum(refund => refund.shares.of(campaign, column))
}

fn Sale.refunded(self) -> Int { @refunds.sum(refund => refund.shares.cents) }

fn Shares.lines(self) -> Text {
  var text = ""
  for row, campaign in @campaigns {
    text.add("CAMPAIGN {campaign} first={@columns[0][row]} last={@columns[1][row]} ")
    text.add("equal={@columns[2][row]} recency={@columns[3][row]}\n")
  }

  "{text}UNCLAIMED {@cents - @columns[0].sum()}\n"
}

fn Sale.reply(self, shares: Shares, subject: Str) -> Text {
  if @is_held { "OK {subject} held" } else { "{shares.lines()}OK {subject}" }
}

fn Sale.left(self) -> Shares {
  campaigns = @shares.campaigns
  columns = List.filled_by(4, column => campaigns.map(campaign => @left_for(campaign, column)))
  Shares { cents: @shares.cents - @refunded(), campaigns, columns }
}

fn Sale.add_refund(edit self, at: Int, name: Int, cents: Int) {
  left = @left()
  columns = left.columns.map(column => largest_remainder(cents, column))
  @refunds.push(Refund { at, name, shares: Shares { cents, campaigns: left.campaigns, columns } })
}

fn Model.advance(edit self, at: Int) {
  @newest = max(@newest, at)
  for i, held in copy @sales {
    if not held.is_held or @newest < held.at + @wait { continue }
    shares = @divide(held.at, held.visitor, held.shares.cents)
    @sales[i] = Sale { ..held, shares, refunds: [], is_held: false }
    for refund in held.refunds {
      @sales[i].add_refund(refund.at, refund.name, refund.shares.cents)
    }
  }

  @forget()
}

fn Model.forget(edit self) {
  horizon = @newest - @lateness
  @forgotten_clicks += @kept_clicks.filter(click => click.at + @window < horizon)
  @kept_clicks = @kept_clicks.filter(click => click.at + @window >= horizon)
  for i in 0..@sales.size {
    if @sales[i].at + @retention < horizon { @sales[i].is_kept = false }
  }
}

fn Model.is_late(self, at: Int) -> Bool {
  @newest - at > @lateness
    or @forgotten_clicks.any(click => at <= click.at + @window)
    or @sales.any(sale => not sale.is_kept and at <= sale.at + @retention)
}

fn Model.is_idle(self, campaign: Text) -> Bool {
  [0, 1, 2, 3].all(column => @sales.sum(sale => sale.left_for(campaign, column)) == 0)
    and not @kept_clicks.any(click => click.campaign == campaign)
    and not @sales.any(sale => sale.is_kept and sale.shares.campaigns.has(campaign))
}

fn Model.is_full(self) -> Bool {
  sales = @sales.filter(sale => sale.is_kept)
  @kept_clicks.size + sales.sum(sale => 1 + @share_count(sale) + sale.refunds.size) >= @max_entries
}

fn Model.share_count(self, sale: Sale) -> Int {
  if not sale.is_held { return sale.shares.campaigns.size }
  @divide(sale.at, sale.visitor, sale.shares.cents).campaigns.size
}

fn Model.visit(edit self, click: Click) -> Text {
  if @is_full() { return "ERR full" }
  if @newest - click.at > @lateness + @window { return "ERR late" }
  if not @campaigns.has(click.campaign) and @campaigns.size == @max_campaigns {
    var later = copy self
    later.advance(click.at)
    busy = @campaigns.filter(campaign => not later.is_idle(campaign))
    if busy == @campaigns { return "ERR many_campaigns" }
    @campaigns = busy
  }

  @advance(click.at)
  @campaigns.push_unique(click.campaign)
  @clicks.push_unique(click)
  @kept_clicks.push_unique(click)
  "OK\n"
}

fn Model.divide(self, at: Int, visitor: Int, cents: Int) -> Shares {
  clicks = @clicks
    .filter(click => click.visitor == visitor and 0 <= at - click.at <= @window)
    .sorted_by(click => (click.at, click.campaign[..]))
  var visits = List<Click>(), campaigns = List<Text>()
  for i, click in clicks {
    campaigns.push_unique(click.campaign)
    is_repeated = clicks.get(i + 1) is some(next)
      and next.campaign == click.campaign
      and next.at - click.at <= @repeat_gap
    if not is_repeated { visits.push(click) }
  }

  weights = [
    campaigns.map(name => if name == visits[0].campaign { 1 } else { 0 }),
    campaigns.map(name => if name == visits[visits.size - 1].campaign { 1 } else { 0 }),
    campaigns.map(name => visits.sum(visit => if visit.campaign == name { 1 } else { 0 })),
    campaigns.map(name => {
      visits.filter(visit => visit.campaign == name).sum(visit => 64 >> (at - visit.at))
    }),
  ]
  Shares { cents, campaigns, columns: weights.map(column => largest_remainder(cents, column)) }
}

fn Model.find_sale(self, order: Int) -> Int? {
  @sales.find_where(sale => sale.order == order and sale.is_kept)
}

fn Model.purchase(edit self, at: Int, visitor: Int, order: Int, cents: Int) -> Text {
  if @is_full() { return "ERR full" }
  if @find_sale(order) is some(index) {
    sale = @sales[index]
    if (sale.at, sale.visitor, sale.shares.cents) != (at, visitor, cents) { return "ERR conflict" }

    return sale.reply(sale.shares, "sale {order} {cents}") + " repeat\n"
  }

  if @is_late(at) { return "ERR late" }
  shares = Shares { cents, campaigns: [], columns: [[], [], [], []] }
  @sales.push(Sale { at, visitor, order, shares })
  @advance(at)
  sale = @sales[@sales.size - 1]
  sale.reply(sale.shares, "sale {order} {cents}") + "\n"
}

fn Model.refund(edit self, at: Int, order: Int, name: Int, cents: Int) -> Text {
  index = @find_sale(order) else return "ERR no_sale"
  sale = @sales[index]
  if sale.refunds.first_where(refund => refund.name == name) is some(earlier) {
    if (earlier.at, earlier.shares.cents) != (at, cents) { return "ERR conflict" }
    return sale.reply(earlier.shares, "refund {order} {name} {cents}") + " repeat\n"
  }

  if at < sale.at { return "ERR early" }
  if at > sale.at + @retention { return "ERR expired" }
  if sale.refunded() + cents > sale.shares.cents { return "ERR over" }
  if sale.refunded() + cents < sale.shares.cents and @is_full() { return "ERR full" }
  @sales[index].add_refund(at, name, cents)
  @advance(at)
  refunded = @sales[index]
  refunded.reply(refunded.refunds[sale.refunds.size].shares, "refund {order} {name} {cents}") + "\n"
}

fn Model.tick(edit self, at: Int) -> Text {
  @advance(at)
  "OK\n"
}

fn Model.look_up(self, order: Int) -> Text {
  sale = @sales[@find_sale(order) else return "ERR no_sale"]
  figures = "sold={sale.shares.cents} refunded={sale.refunded()} net={sale.left().cents}"
  sale.reply(sale.left(), "order {order} {figures}") + "\n"
}

fn Model.flush(self) -> Text {
  campaigns = @campaigns.sorted()
  columns = List.filled_by(4, column => {
    campaigns.map(campaign => @sales.sum(sale => sale.left_for(campaign, column)))
  })

  sold = @sales.sum(sale => sale.shares.cents)
  refunded = @sales.sum(sale => sale.refunded())
  held = @sales.filter(sale => sale.is_held).sum(sale => sale.left().cents)
  var text = Shares { cents: sold - refunded - held, campaigns, columns }.lines()
  if @wait > 0 { text.add("HELD {held}\n") }
  "{text}OK sold={sold} refunded={refunded} net={sold - refunded}"
}

// Makes up an event at about this time. Returns its line, and the model's reply.
fn Model.random_event(edit self, edit rng: random.Rng, about: Int) -> (Text, Text) {
  at = about - rng.below(4)
  visitor = rng.below(2)
  order = about - rng.below(5)
  cents = [1, 7, 33, 100][rng.below(4)]
  if rng.below(20) == 0 { return ("TICK {@timestamp(at)}", @tick(at)) }
  match rng.below(4) {
    0 => (
      "PURCHASE {@timestamp(at)} {visitor} {order} {cents}",
      @purchase(at, visitor, order, cents),
    )
    1 => {
      name = rng.below(3)
      ("REFUND {@timestamp(at)} {order} {name} {cents}", @refund(at, order, name, cents))
    }
    else => {
      campaign = "campaign-{rng.below(3)}"
      ("VISIT {@timestamp(at)} {visitor} {campaign}", @visit(Click { at, visitor, campaign }))
    }
  }
}

fn Model.timestamp(self, at: Int) -> Moment { Moment.epoch() + @unit * at }

// Opens a real book with the model's settings.
fn open_like(model: Model) -> Stream {
  unit = model.unit
  lookback = "window={unit * model.window} repeat_gap={unit * model.repeat_gap} half_life={unit}"
  delays = "lateness={unit * model.lateness} wait={unit * model.wait}"
  var real = Stream("{lookback} retention={unit * model.retention} {delays}")
  real.max_entries = model.max_entries
  real
}

// The model gives an error's reason, and not its message.
fn Stream.expect_reply(edit self, line: Str, expected: Str) {
  reply = @reply(line)
  if expected.starts_with("ERR") {
    expect reply.starts_with("{expected} ")
  } else {
    expect reply == expected
  }
}

// Now and then, sets the lateness of both books, which is refused if it's less than the wait.
fn Stream.maybe_set(edit self, edit model: Model, edit rng: random.Rng) {
  if rng.below(10) > 0 { return }
  lateness = rng.below(7)
  :set(length) = protocol.parse("SET lateness={model.unit * lateness}") else panic("that's a SET")
  if lateness < model.wait {
    expect @set(length) fails :bad_setting
    return
  }

  @set(length)
  model.lateness = lateness
  model.forget()
}

test "a long stream that's out of order gets the model's replies" (
  seed: u64,
  window: Length,
  repeat_gap: Length,
  retention: Length,
  lateness: Length,
  wait: Length,
) {
  var model = Model { unit: each(1h, 1us), window, repeat_gap, retention, lateness }
  model.wait = each(0, min(wait, lateness))
  var rng = random.new(seed), real = open_like(model), confirmed = List<Text>()
  has_sets = each(false, true)
  for step in 0..200 {
    if has_sets { real.maybe_set(edit model, edit rng) }
    (line, expected) = model.random_event(edit rng, 10 + step / 8)
    real.expect_reply(line, expected)
    if not expected.starts_with("ERR") { confirmed.push(line) }

    order = 10 + step / 8 - step % 8
    expect real.look_up("{order}") == model.look_up(order)
    expect real.flush() == model.flush()
  }

  // Nothing counts twice, even if its sale has been forgotten and its order's name used again.
  for line in confirmed { _ = real.send(line) }

  expect real.flush() == model.flush()
}

// Each event is up to five units behind the book's time, which is less than the wait.
test "if no visit lags by as much as the wait, every sale gets all the visits in its window" (
  seed: u64,
  window: Length,
  repeat_gap: Length,
) {
  var model = Model { unit: 1us, window, repeat_gap, retention: 6, lateness: 6, wait: 6 }
  var rng = random.new(seed), real = open_like(model), bought = List<(Int, Int)>()
  for step in 0..100 {
    (at, visitor) = (10 + step / 3 - rng.below(6), rng.below(2))
    if rng.below(3) == 0 {
      real.expect_reply(
        "PURCHASE {model.timestamp(at)} {visitor} {step} 999",
        "OK sale {step} 999 held\n",
      )
      bought.push((at, visitor))
    } else {
      click = Click { at, visitor, campaign: "campaign-{rng.below(3)}" }
      real.expect_reply(
        "VISIT {model.timestamp(at)} {visitor} {click.campaign}",
        model.visit(click),
      )
    }
  }

  // The model hears of the purchases only now, when it has every visit.
  for order, (at, visitor) in bought {
    model.sales.push(Sale {
      at,
      visitor,
      order,
      shares: model.divide(at, visitor, 999),
      is_held: false,
    })
  }

  real.expect_reply("TICK {model.timestamp(100)}", "OK\n")
  expect real.flush() == model.flush()
}

// ## At the quotas

type SmallQuota = Int where 1 <= it <= 30

test "a client near its quota is told that it's full just when the model is" (
  seed: u64,
  retention: Length,
  max_entries: SmallQuota,
) {
  var model = Model { unit: 1h, window: 1, repeat_gap: 0, retention, lateness: 3, max_entries }
  model.wait = each(0, 3)
  var rng = random.new(seed), real = open_like(model)
  has_sets = each(false, true)
  for step in 0..400 {
    if has_sets { real.maybe_set(edit model, edit rng) }
    (line, expected) = model.random_event(edit rng, 10 + step / 16)
    real.expect_reply(line, expected)
  }

  expect real.flush() == model.flush()
}

// There are more and more names, and most sales are refunded in full, so campaigns often become
// idle. A sale of one cent lists campaigns that got none of it.
fn Model.random_junk_event(edit self, edit rng: random.Rng, about: Int) -> (Text, Text) {
  (at, visitor, kind) = (about - rng.below(4), rng.below(2), rng.below(8))
  if kind == 0 {
    order = @sales.size
    ("PURCHASE {@timestamp(at)} {visitor} {order} 1", @purchase(at, visitor, order, 1))
  } else if kind <= 3 and @sales.last() is some(sale) {
    ("REFUND {@timestamp(sale.at)} {sale.order} 0 1", @refund(sale.at, sale.order, 0, 1))
  } else {
    campaign = "campaign-{rng.below(2 + about / 8)}"
    ("VISIT {@timestamp(at)} {visitor} {campaign}", @visit(Click { at, visitor, campaign }))
  }
}

// Adds campaigns that the model doesn't know of. Each has earned something, so it's never idle.
fn Stream.add_earners(edit self, count: Int) {
  at = Moment.epoch()
  for i in 0..count {
    @expect_reply("VISIT {at} {100 + i % 10} earner-{i}", "OK\n")
  }

  for i in 0..10 { _ = @send("PURCHASE {at} {100 + i} earned-{i} 1000") }
}

test "a book at its limit of campaigns forgets just those that the model does" (
  seed: u64,
  window: Length,
  retention: Length,
  lateness: Length,
) {
  var model = Model { unit: 1us, window, repeat_gap: 1, retention, lateness, max_campaigns: 6 }
  model.wait = each(0, lateness)
  var rng = random.new(seed), real = open_like(model)
  earners = 10_000 - model.max_campaigns
  real.add_earners(earners)
  has_sets = each(false, true)
  for step in 0..400 {
    if has_sets { real.maybe_set(edit model, edit rng) }
    if rng.below(30) == 0 { real.state.remove_old_rows(real.id, 20_000) }
    (line, expected) = model.random_junk_event(edit rng, 10 + step / 3)
    real.expect_reply(line, expected)
    expect real.state.campaign_count(real.id) == earners + model.campaigns.size
  }

  listed = model.campaigns.size
  expect real.flush().lines()[..listed] == model.flush().lines()[..listed]
}
