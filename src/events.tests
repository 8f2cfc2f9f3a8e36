import random
import ./stream { Stream, now }

test "a purchase is divided among its own visitor's visits, in order of their times" {
  var stream = Stream("window=2h half_life=1h")
  stream.accept([
    "VISIT @02T10 7 email",
    "VISIT @02T11 7 after",
    "VISIT @02T09 8 stranger",
    "VISIT @02T08 7 search",
    "VISIT @02T07 7 before",
  ])
  expect stream.send("PURCHASE @02T10 7 A-1 1000") == """
    CAMPAIGN search first=1000 last=0 equal=500 recency=200
    CAMPAIGN email first=0 last=1000 equal=500 recency=800
    UNCLAIMED 0
    OK sale A-1 1000
    """
  expect stream.send("PURCHASE @02T10 9 A-2 500") == "UNCLAIMED 500\nOK sale A-2 500"
}

test "visits at the same moment are in order of their campaigns, whichever arrived first" {
  var stream = Stream("window=1d")
  for campaign in each(["a", "b"], ["b", "a"]) { stream.accept(["VISIT @01T00 7 {campaign}"]) }
  expect stream.send("PURCHASE @01T00 7 A-1 1").lines()[..2] == [
    "CAMPAIGN a first=1 last=0 equal=1 recency=1",
    "CAMPAIGN b first=0 last=1 equal=0 recency=0",
  ]
}

test "a purchase that's sent again keeps its shares, and another can't take its order" {
  var stream = Stream("window=1d")
  stream.accept(["PURCHASE @01T10 7 A-1 500", "VISIT @01T09 7 search"])
  expect stream.send("PURCHASE @01T10 7 A-1 500") == "UNCLAIMED 500\nOK sale A-1 500 repeat"
  for other in ["@01T11 7 A-1 500", "@01T10 8 A-1 500", "@01T10 7 A-1 501"] {
    expect stream.send("PURCHASE {other}").starts_with("ERR conflict ")
  }
}

test "a flush adds up every sale once, and lists campaigns that earned nothing" {
  var stream = Stream("window=1d half_life=1h")
  stream.accept([
    "VISIT @01T08 7 search",
    "PURCHASE @01T08 7 A-1 100",
    "VISIT @01T09 7 email",
    "VISIT @01T09 8 banner",
    "PURCHASE @01T10 7 A-2 30",
    "PURCHASE @01T10 7 A-2 30",
    "PURCHASE @01T10 9 A-3 5",
  ])
  expect stream.flush() == """
    CAMPAIGN banner first=0 last=0 equal=0 recency=0
    CAMPAIGN email first=0 last=30 equal=15 recency=20
    CAMPAIGN search first=130 last=100 equal=115 recency=110
    UNCLAIMED 5
    OK sold=135 refunded=0 net=135
    """
}

// ## Refunds

fn stream_with_sale() -> Stream {
  var stream = Stream("window=1d half_life=1h retention=5d")
  stream.accept(["VISIT @01T08 7 search", "VISIT @01T09 7 email", "PURCHASE @01T10 7 A-1 101"])
  stream
}

test "a full refund reverses the original shares, whatever was clicked since" {
  var stream = stream_with_sale()
  stream.accept(["VISIT @01T07 7 banner", "VISIT @06T09 7 banner"])
  expect stream.send("REFUND @06T10 A-1 R-1 101") == """
    CAMPAIGN search first=101 last=0 equal=51 recency=34
    CAMPAIGN email first=0 last=101 equal=50 recency=67
    UNCLAIMED 0
    OK refund A-1 R-1 101
    """
}

test "refunds in parts come to the same, and one that's sent again counts once" {
  var stream = stream_with_sale()
  parts = ["REFUND @02T00 A-1 R-1 33", "REFUND @02T00 A-1 R-2 33", "REFUND @02T00 A-1 R-3 35"]
  answers = parts.map(line => stream.send(line))
  expect answers.map(answer => "{answer.lines()[0]}") == [
    "CAMPAIGN search first=33 last=0 equal=17 recency=11",
    "CAMPAIGN search first=33 last=0 equal=17 recency=11",
    "CAMPAIGN search first=35 last=0 equal=17 recency=12",
  ]
  for i, line in parts { expect stream.send(line) == "{answers[i]} repeat" }

  expect stream.flush() == """
    CAMPAIGN email first=0 last=0 equal=0 recency=0
    CAMPAIGN search first=0 last=0 equal=0 recency=0
    UNCLAIMED 0
    OK sold=101 refunded=101 net=0
    """
}

test "a refund of an unclaimed sale comes out of the unclaimed total" {
  var stream = Stream("window=1d")
  stream.accept(["PURCHASE @01T10 7 A-1 500"])
  expect stream.send("REFUND @01T10 A-1 R-1 200") == "UNCLAIMED 200\nOK refund A-1 R-1 200"
  expect stream.flush() == "UNCLAIMED 300\nOK sold=500 refunded=200 net=300"
}

test "a rejected refund is told why, and changes no total" {
  var stream = stream_with_sale()
  stream.accept(["REFUND @02T00 A-1 R-1 1"])
  before = stream.flush()
  for (words, reason) in [
    ("@02T00 A-2 R-2 1", "no_sale"),
    ("@01T09 A-1 R-2 1", "early"),
    ("@06T11 A-1 R-2 1", "expired"),
    ("@02T00 A-1 R-2 101", "over"),
    ("@02T00 A-1 R-1 2", "conflict"),
    ("@02T01 A-1 R-1 1", "conflict"),
  ] {
    expect stream.send("REFUND {words}").starts_with("ERR {reason} ")
  }

  expect stream.flush() == before
}

// ## Time

test "an event from the future is rejected, and expires nothing" {
  var stream = Stream("window=1d retention=60d")
  stream.accept(["VISIT @01T08 7 search", "PURCHASE @01T10 7 A-1 100"])
  line = each(
    "VISIT @31T01 7 email",
    "PURCHASE @31T01 7 A-2 5",
    "REFUND @31T01 A-1 R-1 5",
    "TICK @31T01",
  )
  expect stream.send(line).starts_with("ERR future ")
  expect stream.send("PURCHASE @01T10 7 A-2 5").starts_with("CAMPAIGN search first=5 last=5 ")
}

test "a purchase within the lateness finds its whole trail, and a later one is rejected" {
  var stream = Stream("window=2d lateness=1d")
  stream.accept(["VISIT @01T00 7 search", "VISIT @04T00 8 email", "VISIT @01T00 9 email"])
  expect stream.send("PURCHASE @03T00 7 A-1 5").starts_with("CAMPAIGN search first=5 ")
  expect stream.send("PURCHASE @02T23 7 A-2 5").starts_with("ERR late ")

  stream.accept(["VISIT @04T01 8 email"])
  expect stream.send("VISIT @01T00 6 email").starts_with("ERR late ")
  expect stream.send("PURCHASE @03T00 7 A-1 5").ends_with(" repeat")
}

test "a sale can be refunded after its trail is gone, until its own time is up" {
  var stream = stream_with_sale()
  stream.accept(["VISIT @07T10 8 email"])
  expect stream.send("REFUND @06T10 A-1 R-1 1").starts_with("CAMPAIGN search first=1 ")

  stream.accept(["VISIT @07T11 8 email"])
  expect stream.send("REFUND @06T10 A-1 R-2 1").starts_with("ERR no_sale ")
  expect stream.send("PURCHASE @01T10 7 A-1 101").starts_with("ERR late ")
  expect stream.flush().ends_with("OK sold=101 refunded=1 net=100")
}

test "a tick moves a quiet book's time forward, and never back" {
  var stream = stream_with_sale()
  stream.accept(["TICK @07T11", "TICK @01T00"])
  expect stream.send("REFUND @06T10 A-1 R-1 1").starts_with("ERR no_sale ")
}

// ## The edges of each setting
// Each setting has its own length here, so that one can't be mistaken for another.

const uneven_settings = "window=3h repeat_gap=7m half_life=1h retention=5h lateness=2h"
const start: Moment = now - 100h

test "a visit earns from the window's first microsecond to the purchase's own" {
  var stream = Stream(uneven_settings)
  stream.accept([
    "VISIT {start - 1us} 7 before",
    "VISIT {start} 7 search",
    "VISIT {start + 3h} 7 email",
    "VISIT {start + 3h + 1us} 7 after",
  ])
  expect stream.send("PURCHASE {start + 3h} 7 A-1 900") == """
    CAMPAIGN search first=900 last=0 equal=450 recency=100
    CAMPAIGN email first=0 last=900 equal=450 recency=800
    UNCLAIMED 0
    OK sale A-1 900
    """
}

test "a refund is accepted from the purchase's microsecond to the retention period's last" {
  var stream = Stream(uneven_settings)
  stream.accept(["PURCHASE {start} 7 A-1 900"])
  expect stream.send("REFUND {start - 1us} A-1 R-1 1").starts_with("ERR early ")
  expect stream.send("REFUND {start + 5h + 1us} A-1 R-1 1").starts_with("ERR expired ")
  stream.accept(["REFUND {start} A-1 R-1 1", "REFUND {start + 5h} A-1 R-2 899"])
}

test "a click is a repeat up to the last microsecond of repeat_gap" {
  (pause, equal) = each((7m, 450), (7m + 1us, 600))
  var stream = Stream(uneven_settings)
  stream.accept([
    "VISIT {start} 7 search",
    "VISIT {start + pause} 7 search",
    "VISIT {start + 1h} 7 email",
  ])
  reply = stream.send("PURCHASE {start + 1h} 7 A-1 900")
  expect reply.starts_with("CAMPAIGN search first=900 last=0 equal={equal} ")
}

test "an event can be five minutes ahead of the clock, or the lateness if that's less" {
  (lateness, most) = each((2h, 5m), (10s, 10s), (0s, 0s))
  (command, rest) =
    each(("VISIT", "7 search"), ("PURCHASE", "7 A-2 5"), ("REFUND", "A-1 R-1 5"), ("TICK", ""))
  var stream = Stream("window=3h lateness={lateness}")
  stream.accept(["PURCHASE {now} 7 A-1 900"])
  expect stream.send("{command} {now + most + 1us} {rest}").starts_with("ERR future ")
  stream.accept(["{command} {now + most} {rest}"])
}

test "a trail that spans the start of 1970 is in order" {
  var stream = Stream(uneven_settings)
  stream.accept(["VISIT {Moment.epoch() + 1us} 7 email", "VISIT {Moment.epoch() - 1us} 7 search"])
  reply = stream.send("PURCHASE {Moment.epoch() + 1h} 7 A-1 900")
  expect reply.starts_with("CAMPAIGN search first=900 last=0 ")
}

// ## Quotas

test "a full trail has room again once its clicks are old" {
  var stream = Stream("window=1d")
  for i in 0..1_000 { stream.accept(["VISIT @01T00 7 campaign-{i}"]) }
  expect stream.send("VISIT @01T01 7 search").starts_with("ERR many_clicks ")
  stream.accept(["VISIT @01T00 7 campaign-0", "VISIT @01T01 8 search", "VISIT @03T01 7 search"])
}

test "a book with the most campaigns still takes their visits" {
  var stream = Stream("window=1d")
  for i in 0..10_000 { stream.accept(["VISIT @01T00 {i} campaign-{i}"]) }
  expect stream.send("VISIT @01T01 7 search").starts_with("ERR many_campaigns ")
  stream.accept(["VISIT @01T01 7 campaign-0"])
}

test "only a new campaign's accepted visit makes a book forget, and a name can come back" {
  var stream = Stream("window=1d")
  for i in 0..9_000 { stream.accept(["VISIT @01T00 {10 + i} junk-{i}"]) }
  for i in 0..1_000 { stream.accept(["VISIT @03T00 7 campaign-{i}"]) }
  expect stream.send("VISIT @04T00 7 search").starts_with("ERR many_clicks ")
  expect stream.send("VISIT @31T01 8 search").starts_with("ERR future ")
  expect stream.send("VISIT @03T00 8 search").starts_with("ERR many_campaigns ")

  stream.accept(["TICK @04T00", "VISIT @04T00 8 junk-0", "PURCHASE @04T00 9 A-1 5"])
  expect stream.send("VISIT @01T00 8 search").starts_with("ERR late ")
  expect stream.state.campaign_count(stream.id) == 10_000

  stream.accept(["VISIT @03T00 8 search"])
  expect stream.state.campaign_count(stream.id) == 1_002

  stream.accept(["VISIT @04T00 11 junk-1", "PURCHASE @04T00 11 A-2 5"])
  expect stream.flush().contains("CAMPAIGN junk-1 first=5 last=5 equal=5 recency=5\n")
}

test "the rest of a sale can be refunded after the most partial refunds" {
  var stream = Stream("window=1d")
  stream.accept(["PURCHASE @01T10 7 A-1 500"])
  for i in 0..100 { stream.accept(["REFUND @01T10 A-1 R-{i} 1"]) }
  expect stream.send("REFUND @01T10 A-1 more 399").starts_with("ERR many_refunds ")
  expect stream.send("REFUND @01T10 A-1 rest 400") == "UNCLAIMED 400\nOK refund A-1 rest 400"
}

test "a partial refund that's wrong in another way is told why, even with no room" {
  var stream = Stream("window=1d")
  stream.accept(["PURCHASE @01T10 7 A-1 500", "PURCHASE @01T10 7 A-2 500"])
  for i in 0..100 { stream.accept(["REFUND @01T10 A-1 R-{i} 1"]) }
  stream.max_entries = 0
  expect stream.send("REFUND @01T10 A-1 more 1").starts_with("ERR many_refunds ")
  expect stream.send("REFUND @31T01 A-2 R-1 1").starts_with("ERR future ")
  stream.accept(["REFUND @01T10 A-1 rest 400", "REFUND @01T10 A-2 all 500"])
}

// ## Waiting for clicks

test "a sale is held until the last microsecond of its wait, and then no visit changes it" {
  var stream = Stream("{uneven_settings} wait=20m")
  purchase = "PURCHASE {start} 7 A-1 900"
  expect stream.send(purchase) == "OK sale A-1 900 held"
  stream.accept([
    "TICK {start + 20m - 1us}",
    "VISIT {start - 3h} 7 search",
    "VISIT {start} 7 email",
  ])
  expect stream.send(purchase) == "OK sale A-1 900 held repeat"
  expect stream.send("PURCHASE {start + 1h} 7 A-1 900").starts_with("ERR conflict ")
  expect stream.flush().ends_with("UNCLAIMED 0\nHELD 900\nOK sold=900 refunded=0 net=900")

  end = start + 20m
  stream.accept([each("TICK {end}", "VISIT {end} 7 video", "PURCHASE {end} 7 A-2 5")])
  stream.accept(["VISIT {start} 7 video"])
  expect stream.send(purchase) == """
    CAMPAIGN search first=900 last=0 equal=450 recency=100
    CAMPAIGN email first=0 last=900 equal=450 recency=800
    UNCLAIMED 0
    OK sale A-1 900 repeat
    """
}

test "a leap in time settles a sale before it's forgotten, and its order can be held again" {
  var stream = Stream("{uneven_settings} wait=20m")
  stream.accept(["PURCHASE {start} 7 A-1 900", "VISIT {start} 7 search", "TICK {now}"])
  expect stream.send("PURCHASE {now} 7 A-1 5") == "OK sale A-1 5 held"
  expect stream.flush() == """
    CAMPAIGN search first=900 last=900 equal=900 recency=900
    UNCLAIMED 0
    HELD 5
    OK sold=905 refunded=0 net=905
    """
}

// The dates run backward, so the order of acceptance isn't theirs.
test "refunds are judged alike, and come to the same shares, before a sale settles and after" (
  seed: u64,
) {
  var rng = random.new(seed)
  var held = Stream("{uneven_settings} wait=2h"), settled = Stream(uneven_settings)
  var lines = List.filled_by(7, i => "VISIT {start - 11m * i} 7 campaign-{rng.below(5)}")
  lines.push("PURCHASE {start} 7 A-1 {1 + rng.below(400)}")
  for i in 0..110 {
    lines.push("REFUND {start + 1m * (108 - i)} A-1 R-{rng.below(2_000)} {1 + rng.below(5)}")
  }

  for line in lines {
    (reply, expected) = (held.send(line), settled.send(line))
    expect if expected.starts_with("CAMPAIGN") {
      reply.replace(" held", "") == expected.lines().last() and reply.contains(" held")
    } else {
      reply == expected
    }
  }

  held.accept(["TICK {start + 2h}"])
  for line in lines { expect held.send(line) == settled.send(line) }
  expect held.flush().replace("HELD 0\n", "") == settled.flush()
}

test "an event that's rejected settles nothing" {
  var stream = Stream("{uneven_settings} wait=20m")
  stream.accept(["PURCHASE {now - 1h} 7 A-1 900"])
  before = stream.flush()
  (line, reason) = each(
    ("TICK {now + 1h}", "future"),
    ("VISIT {now + 1h} 7 search", "future"),
    ("PURCHASE {now} 7 A-1 900", "conflict"),
    ("REFUND {now + 1h} A-1 R-1 5", "future"),
    ("REFUND {now} A-1 R-1 901", "over"),
    ("REFUND {now} A-2 R-1 5", "no_sale"),
  )
  expect stream.send(line).starts_with("ERR {reason} ")
  expect stream.flush() == before
}

// Only search can be idle. It is if its sale has been refunded, and the visit's time forgets it.
test "a visit settles nothing if the sales that it would settle leave no campaign idle" {
  (is_refunded, elapsed) = (each(false, true), each(7h, 7h + 1us))
  var stream = Stream("{uneven_settings} wait=20m")
  for i in 1..10_000 { stream.accept(["VISIT {start} {10 + i % 10} campaign-{i}"]) }
  for buyer in 10..20 { stream.accept(["PURCHASE {start} {buyer} B-{buyer} 1000"]) }
  stream.accept(["PURCHASE {start} 7 A-1 900", "VISIT {start} 7 search"])
  if is_refunded { stream.accept(["REFUND {start} A-1 R-1 900"]) }

  before = stream.flush()
  reply = stream.send("VISIT {start + elapsed} 8 spring")
  stream.settle()
  if is_refunded and elapsed > 7h {
    expect reply == "OK" and stream.state.campaign_count(stream.id) == 10_000
    expect not stream.flush().contains("search")
  } else {
    expect reply.starts_with("ERR many_campaigns ") and stream.flush() == before
  }
}

// The trail is full, so the visit is refused even if the junk is idle.
test "a batch ends after any refusal that had to look through the held sales" {
  var stream = Stream("{uneven_settings} wait=20m")
  (junk_at, reason) = each((start, "many_campaigns"), (start - 5h, "many_clicks"))
  for i in 0..9_000 { stream.accept(["VISIT {junk_at} {10 + i} junk-{i}"]) }
  for i in 0..1_000 { stream.accept(["VISIT {start} 7 campaign-{i}"]) }
  stream.accept(["PURCHASE {start} 8 A-1 900"])

  :event(event) = protocol.parse("VISIT {start + 1h} 7 spring") else panic("that's an event")
  (reply, count) = apply_batch(edit stream.state, stream.id, [event, event], now, 1_000_000)
  expect reply.starts_with("ERR {reason} ") and count == 1
}

// ## Changing the lateness

// The other sales are older, so with them A-1 is still waiting to be swept when the SET comes.
test "a longer lateness doesn't bring back a sale, or count it again" {
  var stream = Stream(uneven_settings)
  for i in 0..each(0, 10) { stream.accept(["PURCHASE {start - 1m} 7 B-{i} 1"]) }
  stream.accept(["PURCHASE {start} 7 A-1 900", "TICK {start + 7h + 1us}"])
  before = stream.flush()
  stream.set(100h)
  expect stream.send("PURCHASE {start} 7 A-1 900").starts_with("ERR late ")
  expect stream.send("REFUND {start} A-1 R-1 900").starts_with("ERR no_sale ")
  expect stream.flush() == before
  expect stream.send("PURCHASE {start + 5h} 7 A-2 5").starts_with("ERR late ")
  stream.accept(["PURCHASE {start + 5h + 1us} 7 A-2 5"])
}

test "a forgotten refund can't be taken from a new sale of the same name" {
  var stream = Stream(uneven_settings)
  refund = "REFUND {start + 1h} A-1 R-1 100"
  stream.accept(["PURCHASE {start} 7 A-1 900", refund, "TICK {now}"])
  stream.set(200h)
  expect stream.send("PURCHASE {start + 1h} 8 A-1 500").starts_with("ERR late ")
  stream.accept(["PURCHASE {start + 5h + 1us} 8 A-1 500"])
  expect stream.send(refund).starts_with("ERR early ")
}

test "a longer lateness lets in a purchase once its window is past every forgotten click" {
  var stream = Stream(uneven_settings)
  for i in 0..each(0, 10) { stream.accept(["VISIT {start - 1m} {10 + i} banner"]) }
  stream.accept(["VISIT {start} 7 search", "VISIT {start + 1us} 7 email"])
  if each(false, true) {
    stream.accept(["TICK {start + 5h + 1us}"])
  } else {
    stream.accept(["TICK {start + 3h + 1us}"])
    stream.set(0s)
  }

  stream.set(100h)
  expect stream.send("PURCHASE {start + 3h} 7 A-1 900").starts_with("ERR late ")
  expect stream.send("PURCHASE {start + 3h + 1us} 7 A-1 900")
    == "CAMPAIGN email first=900 last=900 equal=900 recency=900\nUNCLAIMED 0\nOK sale A-1 900"
}

test "a campaign that's idle stays idle under a longer lateness, until it's visited" {
  var stream = Stream(uneven_settings)
  for i in 0..10_000 { stream.accept(["VISIT {start} {i} junk-{i}"]) }
  if each(false, true) {
    expect stream.send("VISIT {start} 7 spring").starts_with("ERR many_campaigns ")
  }

  stream.accept(["TICK {start + 6h}"])
  stream.set(50h)
  stream.set(100h)
  stream.accept(["VISIT {start - 10h} 7 junk-0", "VISIT {start} 7 spring"])
  expect stream.state.campaign_totals(stream.id).map(total => total.campaign)
    == ["junk-0", "spring"]
}
