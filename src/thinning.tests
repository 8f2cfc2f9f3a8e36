// Thinning is checked against a record of every click, whether or not the book kept it.
import random
import server/scenarios
import ./main { log_in, march, open_shop, search_earns, send, shop_line, with_server }
import ./replies
import ./stream { Stream, now }

const present: Moment = now - 100h
const regular: Visitor = Visitor(7)
const stranger: Visitor = Visitor(8)

// These sort on both sides of search, which decides the order of clicks at the same moment.
const campaigns: List<Name> = ["email", "search", "video"]

// The visitor has lost a click between two that they had at these times.
data Loss { visitor: Visitor, start: Moment, end: Moment }

// A book whose dropped clicks are known from watching its table, and not from its own records.
type Watched {
  stream: Stream,
  clicks: Set<ClickKey> = Set(),  // Every click that got OK.
  losses: List<Loss> = [],
  spoiled: Set<Visitor> = Set(),  // A late visit has fallen among these visitors' dropped clicks.
  orders: Int = 0,
}

// The regular has clicked on search at a steady pace up to `present`, and their trail is nearly
// full.
fn steady_trail(settings: Str, pace: Duration, room: Int) -> Watched {
  var watched = Watched { stream: Stream(settings) }
  for i in reverse 0..quotas.clicks_per_trail - room {
    at = present - pace * i
    expect watched.stream.send("VISIT {at} 7 search") == "OK"
    watched.clicks.add((watched.stream.id, regular, at, "search"))
  }

  watched
}

// Both visitors have so many clicks at `present` that a dozen earlier ones fill their trails. Those
// aren't on the record, so purchases have to be earlier too.
fn padded_trails(lookback: Str) -> Watched {
  var stream = Stream("{lookback} retention=2h lateness=0s")
  for visitor in [regular, stranger] {
    for i in 0..quotas.clicks_per_trail - 12 {
      visit = Visit { at: present, campaign: "filler-{i}" }
      stream.state.record_visit(stream.id, visitor, visit, now)
    }
  }

  Watched { stream }
}

fn Watched.has(self, click: ClickKey) -> Bool { @stream.state.clicks.has(click) }

fn Watched.is_among_dropped(self, visitor: Visitor, at: Moment) -> Bool {
  @losses.any(loss => loss.visitor == visitor and loss.start <= at <= loss.end)
}

// Returns the reply, which is expected to be late just if the visit is too old or among dropped
// clicks.
fn Watched.try_click(edit self, at: Moment, campaign: Name, visitor: Visitor = regular) -> Text {
  key: ClickKey = (@stream.id, visitor, at, campaign)
  is_new = not @has(key)
  book = @stream.book()
  trail = @stream.state.clicks.all().under((@stream.id, visitor))
  before = trail.before((@stream.id, visitor, max(at, book.newest else at))).keys()
  is_in_gap = is_new and @is_among_dropped(visitor, at) and not book.is_late(at)

  // The book doesn't remember the losses among clicks that it has since forgotten.
  must_be_late = is_in_gap and not book.has_forgotten(book.window_end(at))
  reply = @stream.send("VISIT {at} {u64(visitor)} {campaign}")
  if reply.starts_with("ERR late ") {
    expect is_in_gap or not book.keeps_visit(at)
    return reply
  }

  expect not must_be_late
  if reply != "OK" {
    expect reply.starts_with("ERR many_clicks ")
    return reply
  }

  @clicks.add(key)
  @note_losses(before)
  if is_new and book.is_late(at) and @is_among_dropped(visitor, at) { @spoiled.add(visitor) }
  reply
}

// A click that's too old to keep was swept, and not dropped.
fn Watched.note_losses(edit self, trail: [ClickKey]) {
  book = @stream.book()
  for i, click in trail {
    if @has(click) or not book.keeps_visit(click.2) { continue }
    start = trail[..i].last_where(other => @has(other)) else panic("a run has ends")
    end = trail[i..].first_where(other => @has(other)) else panic("a run has ends")
    @losses.push(Loss { visitor: click.1, start: start.2, end: end.2 })
  }
}

fn Watched.click(edit self, at: Moment, campaign: Name, visitor: Visitor = regular) {
  expect @try_click(at, campaign, visitor) == "OK"
}

// Expects a purchase to be late just if it's among dropped or forgotten clicks. Otherwise it gets
// the shares that it would if no click had been dropped. Returns whether those were compared.
fn Watched.try_buy(edit self, at: Moment, visitor: Visitor = regular) -> Bool {
  book = @stream.book()
  @orders += 1
  reply = @stream.reply("PURCHASE {at} {u64(visitor)} {@orders} 1000000")
  if @is_among_dropped(visitor, at) or book.has_forgotten(at) {
    expect reply.starts_with("ERR late ")
    return false
  }

  expect not reply.starts_with("ERR")
  if @spoiled.has(visitor) { return false }
  trail = @clicks
    .filter(key => key.1 == visitor)
    .keys()
    .sorted()
    .map(key => Visit { at: key.2, campaign: key.3 })
  split = attribution.attribute(trail, at, 1_000_000, book.settings.lookback)
  expect reply == replies.sold("{@orders}", 1_000_000, Receipt { split, is_repeat: false })
  true
}

fn Watched.buy(edit self, at: Moment) { expect @try_buy(at) }

// ## Making room in a full trail

test "a flood of repeated clicks is one visit, and leaves room for other campaigns" {
  var stream = Stream("window=1d half_life=1h lateness=10m")
  for second in reverse 0..3_000 { stream.accept(["VISIT {now - 1h - 1s * second} 7 banner"]) }
  stream.accept(["VISIT @31T00 7 email"])
  expect stream.send("PURCHASE @31T00 7 A-1 30").lines()[..2] == [
    "CAMPAIGN banner first=30 last=0 equal=15 recency=10",
    "CAMPAIGN email first=0 last=30 equal=15 recency=20",
  ]
}

test "a visit in the same second as a full trail's last click doesn't backdate the run before it" {
  var stream = Stream("window=1d half_life=1s lateness=0s")
  for second in 0..1_000 { stream.accept(["VISIT {now - 999s + 1s * second} 7 search"]) }
  stream.accept(["VISIT {now} 7 email"])

  // The visits are search a second ago, and then email and search now.
  expect stream.send("PURCHASE {now} 7 A-1 300").lines()[..2] == [
    "CAMPAIGN search first=300 last=300 equal=200 recency=180",
    "CAMPAIGN email first=0 last=0 equal=100 recency=120",
  ]
}

test "a visit that's a few minutes late doesn't become a regular visitor's last" {
  var stream = Stream("window=30d")
  for i in reverse 0..=1_000 { stream.accept(["VISIT {now - 5m * i} 7 search"]) }
  stream.accept(["VISIT {now - 14m} 7 email"])

  // Search was clicked again ten minutes ago.
  expect stream.send("PURCHASE {now - 9m} 7 A-1 300")
    .starts_with("CAMPAIGN search first=300 last=300 equal=200 ")
}

// A run keeps both of its ends, so it takes three old clicks to spare one.
test "a full trail refuses visits until the microsecond that it has an old click to spare" {
  var watched = steady_trail("window=1d lateness=1000m", 1m, room: 0)
  expect watched.stream.send("VISIT {present + 3m} 7 email").starts_with("ERR many_clicks ")
  expect watched.stream.book().newest == present

  watched.click(present + 3m + 1us, "email")
  expect watched.stream.send("VISIT {present + 3m + 1us} 7 video").starts_with("ERR many_clicks ")
}

// The trail is thinned at the first of the two clicks, or at the second.
test "thinning changes no share in a stream that's in order" {
  var watched =
    steady_trail("window=1d repeat_gap=1m half_life=1m lateness=0s", 1s, room: each(0, 1))
  var at = present
  for _ in 0..2 {
    at = at + each(0s, 1us, 2m)
    watched.click(at, each(campaigns))
    watched.buy(at)
  }
}

// The horizon is the earliest that an event can be on time. It falls on a click, or between two.
test "thinning changes no share for events that are on time, if there are older clicks to drop" {
  var watched = steady_trail("window=1d repeat_gap=10m half_life=1m lateness=10m", 1m, room: 0)
  horizon = present + each(30s, 1m) - 10m
  watched.click(horizon + 10m, "search")
  watched.click(horizon + each(0s, 1us, 5m, 10m), each(campaigns))
  for minutes in 0..=10 { watched.buy(horizon + 1m * minutes) }
}

// The trail spans 1,000 minutes, so most of it is older than the lateness, or a little, or none.
test "however a full trail's events arrive on time, sales follow the visits that got OK" (
  seed: u64,
) {
  var rng = random.new(seed), newest = present
  lateness = each(10, 990, 1_440)
  window = [995m, 720h][rng.below(2)]
  var watched =
    steady_trail("window={window} half_life=1m lateness={lateness}m", 1m, room: rng.below(3))
  for _ in 0..20 {
    at = newest + 1m * if rng.below(2) == 0 { rng.below(3) } else { -rng.below(lateness + 1) }
    expect not watched.try_click(at, campaigns[rng.below(3)]).starts_with("ERR late ")
    purchased_at = at + 1m * rng.below(3)
    watched.buy(purchased_at)
    newest = max(newest, purchased_at)
  }
}

// Thinning would drop the clicks just before the purchases, and so backdate the visit to search.
test "a visit settles its visitor's sales before it thins their trail" {
  var watched = steady_trail("window=2d half_life=10h lateness=1h wait=1h", 1m, room: 1)
  watched.click(present - 20h, "email")
  purchases = [10m, 20m].map(ago => "PURCHASE {present - ago} 7 A-{ago} 1000000")
  for line in purchases { expect watched.stream.send(line).ends_with(" held") }

  var ticked = copy watched.stream
  ticked.accept(["TICK {present + 2h}"])
  watched.click(present + 2h, "video")
  for line in purchases { expect watched.stream.send(line) == ticked.send(line) }

  watched.stream.max_entries = 50
  expect watched.stream.send("VISIT {present} 8 video") == "OK"
}

// ## Events among dropped clicks
// Only a longer lateness can put one of these on time.

// Thinning leaves search's clicks half an hour apart, up to ten minutes before `present`.
test "a longer lateness lets in no event among its own visitor's dropped clicks" {
  var watched = steady_trail("window=2d half_life=1h lateness=10m", 1m, room: 0)
  watched.click(present, "email")
  watched.stream.set(100h)
  at = present - 100m
  for line in ["VISIT {at} 7 video", "PURCHASE {at} 7 A-1 5"] {
    expect watched.stream.send(line).starts_with("ERR late ")
  }

  watched.stream.accept(["VISIT {at + 1m} 8 search", "VISIT {at} 8 video", "PURCHASE {at} 8 A-1 5"])
  watched.click(present - 1_000m, "video")
  watched.click(present - 10m, "video")
  for purchased_at in [present - 1_000m, present - 10m, present] { watched.buy(purchased_at) }
}

// With the shorter window, the start of the run is forgotten as well as thinned.
test "however the lateness changes, sales follow the visits that got OK on time" (seed: u64) {
  var rng = random.new(seed), newest = present, lateness = 10
  window = each(995m, 720h)
  var watched = steady_trail("window={window} half_life=1h lateness=10m", 1m, room: 0)
  for _ in 0..30 {
    if rng.below(4) == 0 {
      lateness = [0, 10, 100, 1_100][rng.below(4)]
      watched.stream.set(1m * lateness)
    }

    at = newest + 1m * if rng.below(3) == 0 { rng.below(20) } else { -rng.below(lateness + 1) }
    if watched.try_click(at, campaigns[rng.below(3)]) == "OK" { newest = max(newest, at) }
    watched.buy(newest)
    _ = watched.try_buy(newest - 1m * rng.below(lateness + 1))
    expect watched.spoiled.is_empty()
  }
}

// The click at the start of the run is forgotten, and the one after the dropped click isn't.
test "a dropped click is allowed for when the one before it has been forgotten" {
  var watched = steady_trail("window=1000m lateness=0s", 1m, room: 0)
  watched.click(present, "email")
  watched.stream.accept(["TICK {present + 2m}"])
  watched.stream.set(100h)
  expect watched.stream.send("VISIT {present - 990m} 7 video").starts_with("ERR late ")
}

// Visits come on time under a long lateness, and are thinned under a short one, again and again.
// With the shorter window, clicks are forgotten too.
test "thinning makes late just the events among their visitor's dropped clicks, and changes no share" (
  seed: u64,
) {
  (unit, window, has_late_visits) = (each(1us, 1m), each(25, 60), each(false, true))
  var watched = padded_trails("window={unit * window} repeat_gap={unit * 8} half_life={unit}")
  var rng = random.new(seed)
  visitors = [regular, stranger]
  for _ in 0..12 {
    lateness = 1 + rng.below(40)
    watched.stream.set(unit * lateness)
    for _ in 0..10 {
      at = present - unit * (1 + rng.below(if has_late_visits { 40 } else { lateness }))
      campaign: Name = ["email", "video"].get(rng.below(12)) else "search"
      _ = watched.try_click(at, campaign, visitors[rng.below(2)])
    }

    for ago in 1..=lateness {
      _ = watched.try_buy(present - unit * ago, visitors[rng.below(2)])
    }
  }
}

// Late visits to email and search land in the first gap, so the second one starts inside it.
test "a gap stays on record when the click that ended it is dropped" {
  var watched = padded_trails("window=1h repeat_gap=8m half_life=1h")
  for ago in 30..=38 { watched.click(present - 1m * ago, "search") }
  for i in 0..4 { watched.click(present, "banner-{i}") }

  watched.click(present - 33m, "email")
  for ago in 26..=32 { watched.click(present - 1m * ago, "search") }
  expect not watched.has((watched.stream.id, regular, present - 30m, "search"))

  watched.stream.set(1h)
  for ago in 25..=39 { _ = watched.try_buy(present - 1m * ago) }
}

// ## Books that an earlier build saved

// Makes the book as it would be read if a build that kept no record of gaps had saved it.
fn Stream.lose_record_of_gaps(edit self) {
  for key in @state.clicks.all().keys() { @state.clicks.put(key, Click {}) }
  @state.books.put(@id, books.saved_without_gaps(@book()))
}

test "an earlier build's gaps still make events late, and later thinning adds none to them" {
  var watched = padded_trails("window={each(34m, 1h)} repeat_gap=8m half_life=1h")
  watched.stream.set(10m)
  for ago in 28..=35 { watched.click(present - 1m * ago, "search") }
  for ago in 0..5 { watched.click(present - 1s * ago, "search") }
  watched.stream.lose_record_of_gaps()

  // With the shorter window, this forgets the click before the gap.
  watched.stream.set(0s)
  for ago in 1..=7 { watched.click(present - 1m * ago - 1s, "search") }
  for ago in [9m, 4m] { watched.click(present - ago, "search", stranger) }

  watched.stream.set(1h)
  expect watched.losses.any(loss => loss.start > present - 10m)
  expect watched.try_click(present - 30m, "search").starts_with("ERR late ")
  watched.click(present - 5m, "search", stranger)
  for ago in 1..=40 {
    for buyer in [regular, stranger] { _ = watched.try_buy(present - 1m * ago, buyer) }
  }
}

// The clicks that stay are exactly `repeat_gap` apart, which is the widest that a gap can be.
test "an earlier build's widest gap makes events late" {
  var stream = Stream("window=30d")
  stream.clock = march + 720h
  for i in 0..=1_000 { stream.accept(["VISIT {march + 5m * i} 7 search"]) }
  stream.lose_record_of_gaps()
  expect stream.state.clicks.all().keys()[..2].map(key => key.2) == [march, march + 30m]

  stream.set(168h)
  for line in ["VISIT {march + 12m} 7 email", "PURCHASE {march + 26m} 7 A-1 9000"] {
    expect stream.send(line).starts_with("ERR late ")
  }

  // The gap includes the click that starts it.
  expect stream.send("VISIT {march} 7 email").starts_with("ERR late ")
}

// ## Through the server

test "a flood of clicks is refused until it's old, and its sales keep the right last visit"
    with scenarios {
  clicks = List.filled_by(1_001, i => "VISIT {march + 1m * i} 7 search").join("\n")
  refusal = "ERR many_clicks the visitor has too many recent clicks"
  with_server(() => {
    open_shop("analyst")
    answers = send("analyst", clicks)
    expect answers.lines()[1_000..] == [refusal]
    expect answers.starts_with("OK\n".repeat(1_000))
    expect send("analyst", "VISIT 2026-03-01T10:05:00Z 7 email") == refusal
    expect send("analyst", "PURCHASE 2026-03-01T10:10:00Z 7 A-1 10000")
      == "{search_earns(10_000)}\nOK sale A-1 10000"
    expect send("analyst", "FLUSH") == "{search_earns(10_000)}\nOK sold=10000 refunded=0 net=10000"

    expect send("analyst", "VISIT 2026-03-03T00:00:00Z 7 email") == "OK"
    expect send("analyst", "PURCHASE 2026-03-03T00:01:00Z 7 A-2 10000") == """
      CAMPAIGN search first=10000 last=0 equal=5000 recency=4677
      CAMPAIGN email first=0 last=10000 equal=5000 recency=5323
      UNCLAIMED 0
      OK sale A-2 10000
      """
  })
}

test "clicks that are more than half of repeat_gap apart are never spare" with scenarios {
  (pace, reply) = each((15m, "OK"), (16m, "ERR many_clicks the visitor has too many recent clicks"))
  clicks = List.filled_by(1_000, i => "VISIT {march + pace * i} 7 search").join("\n")
  with_server(() => {
    open_shop("analyst")
    expect send("analyst", clicks).count("OK") == 1_000
    expect send("analyst", "VISIT 2026-03-20T00:00:00Z 7 email") == reply
  })
}

// The visitor clicks on search every five minutes, and the last click thins their trail.
fn overfill_trail(connection: Str, visitor: Int, first: Moment) {
  clicks = List.filled_by(1_001, i => "VISIT {first + 5m * i} {visitor} search").join("\n")
  expect send(connection, clicks).count("OK") == 1_001
}

test "a purchase among dropped clicks is late, though a late visit has landed there"
    with scenarios {
  among_dropped = "PURCHASE {march + 26m} 7 A-1 9000"
  with_server(() => {
    open_shop("before")
    overfill_trail("before", 7, march)
    expect send("before", "VISIT {march + 2m} 7 email\nSET lateness=7d") == "OK\n{shop_line("7d")}"
    expect send("before", among_dropped).starts_with("ERR late ")

    scenarios.power_loss()
    scenarios.start([])
    log_in("after")
    expect send("after", "OPEN shop") == shop_line("7d")
    expect send("after", among_dropped).starts_with("ERR late ")
    expect send("after", "PURCHASE 2026-03-04T12:00:00Z 7 A-2 9000") == """
      CAMPAIGN search first=9000 last=9000 equal=6000 recency=6361
      CAMPAIGN email first=0 last=0 equal=3000 recency=2639
      UNCLAIMED 0
      OK sale A-2 9000
      """
    expect send("after", "FLUSH").ends_with("\nOK sold=9000 refunded=0 net=9000")
  })
}

test "an event among dropped clicks is late, though late visits have landed on both sides of it"
    with scenarios {
  with_server(() => {
    open_shop("analyst")
    overfill_trail("analyst", 7, march)
    expect send("analyst", "VISIT {march + 2m} 7 email\nVISIT {march + 27m} 7 social") == "OK\nOK"
    expect send("analyst", "SET lateness=7d") == shop_line("7d")
    for line in ["VISIT {march + 12m} 7 video", "PURCHASE {march + 26m} 7 A-1 9000"] {
      expect send("analyst", line).starts_with("ERR late ")
    }

    totals = send("analyst", "FLUSH")
    expect not totals.contains("video") and totals.ends_with("\nOK sold=0 refunded=0 net=0")
  })
}

test "a gap is forgotten with the click that ends it, and a visit there earns nothing"
    with scenarios {
  with_server(() => {
    log_in("analyst")
    expect send("analyst", "OPEN faded window=4d").starts_with("OK ")
    overfill_trail("analyst", 7, march)
    expect send("analyst", "TICK 2026-03-06T00:45:00Z\nSET lateness=30d").ends_with(" lateness=30d")
    expect send("analyst", "VISIT {march + 12m} 7 email") == "OK"
    for line in ["VISIT {march + 42m} 7 video", "PURCHASE 2026-03-05T00:30:00Z 7 A-1 900"] {
      expect send("analyst", line).starts_with("ERR late ")
    }

    expect send("analyst", "PURCHASE 2026-03-05T00:30:01Z 7 A-1 900")
      == "{search_earns(900)}\nOK sale A-1 900"
  })
}

test "thinning one visitor's trail doesn't make another's events late" with scenarios {
  march_7 = march + 24h * 6
  with_server(() => {
    open_shop("analyst")
    for at in [march_7 + 9h, march_7 + 9h + 20m] {
      expect send("analyst", "VISIT {at} 7 search") == "OK"
    }

    overfill_trail("analyst", 5, march_7)
    expect send("analyst", "SET lateness=7d") == shop_line("7d")
    expect send("analyst", "VISIT 2026-03-07T09:10:00Z 7 email") == "OK"
    expect send("analyst", "PURCHASE 2026-03-07T09:20:00Z 7 A-1 9000") == """
      CAMPAIGN search first=9000 last=9000 equal=6000 recency=6000
      CAMPAIGN email first=0 last=0 equal=3000 recency=3000
      UNCLAIMED 0
      OK sale A-1 9000
      """
    expect send("analyst", "PURCHASE 2026-03-07T00:26:00Z 5 A-2 9000").starts_with("ERR late ")
  })
}
