// These tests run the real main on a simulated network, disk and clock.
import random
import tasks
import server/scenarios {
  checkpoint, power_loss, send_sigterm, set_disk_fault, start, stored_rows, wait, write_bytes,
  write_bytes_until,
}

with scenarios

const tokens_setting = "TOKENS=acme:acme-0123456789abcdef,bolt:bolt-0123456789abcdef"

pub fn with_server(scenario: fn()) {
  scenarios.run(main, settings: [tokens_setting, "--listen", "127.0.0.1:8090"], scenario)
}

fn with_quota(max_entries: Int, scenario: fn()) {
  scenarios.run(
    main,
    settings: [tokens_setting, "--listen", "127.0.0.1:8090", "--max-entries", "{max_entries}"],
    scenario,
  )
}

// Sends lines on the named connection, which stays open, and returns what comes back.
pub fn send(connection: Str, lines: Str) -> Text {
  write_bytes(connection, "{lines}\n", 10s).bytes().utf8_lossy().trim_end()
}

pub fn log_in(connection: Str, client: Str = "acme") {
  expect send(connection, "LOGIN {client}-0123456789abcdef") == "OK client {client}"
}

pub fn open_shop(connection: Str, client: Str = "acme") {
  log_in(connection, client)
  expect send(connection, "OPEN shop window=30d").starts_with("OK book shop ")
}

const noon = "2020-01-02T12:00:00Z"
const visit = "VISIT 2020-01-01T12:00:00Z 7 search"
const purchase = "PURCHASE 2020-01-02T12:00:00Z 7 A-1 900"
const refund = "REFUND 2020-01-03T12:00:00Z A-1 R-1 900"

fn earns(campaign: Str, cents: Int) -> Text {
  "CAMPAIGN {campaign} first={cents} last={cents} equal={cents} recency={cents}"
}

pub fn search_earns(cents: Int) -> Text { "{earns("search", cents)}\nUNCLAIMED 0" }

test "nothing runs without a valid token, or after a second LOGIN" {
  lines = each(
    "LOGIN wrong",
    "LOGIN",
    "OPEN other window=1d",
    "LOGIN acme-0123456789abcdef\nLOGIN bolt-0123456789abcdef",
    "LOGIN acme-0123456789abcdef\nLOGIN",
  )
  with_server(() => {
    reply = write_bytes("stranger", "{lines}\nOPEN shop window=1d\n", 1s)
    expect reply.bytes().contains("ERR denied ")
    expect reply.is_closed()

    log_in("analyst")
    expect send("analyst", "OPEN shop").starts_with("ERR no_book ")
  })
}

test "a blank line before the LOGIN is denied" {
  with_server(() => {
    reply = write_bytes("stranger", "\nLOGIN acme-0123456789abcdef\n", 1s)
    expect reply.bytes() == "ERR denied log in once, on the first line, with a valid token\n"
    expect reply.is_closed()
  })
}

test "a client can't open another's book" {
  with_server(() => {
    log_in("ann", "acme")
    log_in("bo", "bolt")
    expect send("ann", "OPEN shop window=30d").starts_with("OK ")
    expect send("bo", "OPEN shop").starts_with("ERR no_book ")
    expect send("bo", "OPEN shop window=7d").starts_with("OK book shop window=7d ")
  })
}

test "a book keeps the settings that it was created with" {
  with_server(() => {
    opened = "OK book shop window=30d repeat_gap=30m half_life=7d retention=90d lateness=1d"
    log_in("before")
    expect send("before", "OPEN shop").starts_with("ERR no_book ")
    expect send("before", "OPEN shop window=30d") == opened
    expect send("before", "OPEN shop window=7d").starts_with("ERR conflict ")

    power_loss()
    start([])
    log_in("after")
    expect send("after", "OPEN shop") == opened
    expect send("after", "OPEN shop window=30d") == opened
  })
}

test "OPEN's reply gives settings that open the same book" {
  given = "window=1h30m repeat_gap=90s half_life=1500ms retention=36h lateness=0s"
  shown = "window=90m repeat_gap=1m30s half_life=1.5s retention=36h lateness=0d"
  with_server(() => {
    log_in("analyst")
    for settings in [given, shown] {
      expect send("analyst", "OPEN odd {settings}") == "OK book odd {shown}"
    }
  })
}

test "a book's wait never changes, and is shown only if it has one" {
  defaults = "window=30d repeat_gap=30m half_life=7d retention=90d lateness=1d"
  with_server(() => {
    log_in("analyst")
    expect send("analyst", "OPEN shop window=30d wait=1h") == "OK book shop {defaults} wait=1h"
    expect send("analyst", "OPEN shop window=30d").starts_with("ERR conflict ")
    expect send("analyst", "OPEN other window=30d wait=25h").starts_with("ERR bad_setting ")
    expect send("analyst", "OPEN other window=30d wait=24h") == "OK book other {defaults} wait=1d"

    expect send("analyst", "OPEN plain window=30d wait=0s") == "OK book plain {defaults}"
    expect send("analyst", "PURCHASE 2026-03-08T10:00:00Z 8 A-1 999")
      == "UNCLAIMED 999\nOK sale A-1 999"
    expect send("analyst", "ORDER A-1") == "UNCLAIMED 999\nOK order A-1 sold=999 refunded=0 net=999"
    expect send("analyst", "FLUSH") == "UNCLAIMED 999\nOK sold=999 refunded=0 net=999"
  })
}

test "events after a rejected OPEN don't go into the book before it" {
  rejected = each("OPEN other", "OPEN other window=soon", "OPEN", " OPEN shop window=2d")
  with_server(() => {
    open_shop("analyst")
    expect send("analyst", rejected).starts_with("ERR ")
    expect send("analyst", visit).starts_with("ERR no_book ")
  })
}

test "times match to the microsecond in any zone, and names differ by case" {
  visits = "VISIT 2026-03-01T10:00:00.0000009Z 7 email\nVISIT 2026-03-01T10:00:00Z 7 Email"
  sale = """
    CAMPAIGN Email first=901 last=0 equal=451 recency=451
    CAMPAIGN email first=0 last=901 equal=450 recency=450
    UNCLAIMED 0
    OK sale A-1 901
    """
  with_server(() => {
    log_in("analyst")
    expect send("analyst", "OPEN zones window=30d\n{visits}").ends_with("\nOK\nOK")
    expect send("analyst", "PURCHASE 2026-03-01T10:00:00Z 7 A-1 901") == sale
    expect send("analyst", "PURCHASE 2026-03-01T05:00:00.0000005-05:00 7 A-1 901")
      == "{sale} repeat"
    expect send("analyst", "PURCHASE 2026-03-01T10:00:00.000001Z 7 A-1 901")
      .starts_with("ERR conflict ")
  })
}

test "confirmed events survive a power failure" {
  with_server(() => {
    open_shop("before")
    expect send("before", "{visit}\n{purchase}") == "OK\n{search_earns(900)}\nOK sale A-1 900"

    power_loss()
    start([])
    open_shop("after")
    expect send("after", purchase) == "{search_earns(900)}\nOK sale A-1 900 repeat"
    expect send("after", "PURCHASE {noon} 7 A-2 5") == "{search_earns(5)}\nOK sale A-2 5"
  })
}

test "old rows are removed after a leap in time, even across a restart" {
  with_server(() => {
    open_shop("analyst")
    for number in 0..20 {
      ancient = "0000-01-01T00:00:00Z {number}"
      expect send("analyst", "VISIT {ancient} search\nPURCHASE {ancient} A-{number} 5")
        == "OK\n{search_earns(5)}\nOK sale A-{number} 5"
    }

    expect send("analyst", visit) == "OK"
    power_loss()
    start([])
    wait(10s)
    expect (stored_rows("clicks").size, stored_rows("sales").size) == (1, 0)

    open_shop("after")
    expect send("after", "FLUSH") == "{search_earns(100)}\nOK sold=100 refunded=0 net=100"
  })
}

test "a dropped book is gone for every connection, and its name starts afresh" {
  with_server(() => {
    open_shop("ann")
    open_shop("amy")
    expect send("ann", "{visit}\n{purchase}").ends_with("OK sale A-1 900")
    expect send("ann", "DROP shop\nOPEN shop window=7d").starts_with("OK\nOK book shop window=7d ")
    expect send("ann", purchase) == "UNCLAIMED 900\nOK sale A-1 900"
    for line in [visit, "FLUSH"] { expect send("amy", line).starts_with("ERR no_book ") }

    wait(10s)
    expect ["clicks", "totals", "dropped"].all(name => stored_rows(name).is_empty())
    expect stored_rows("sales").size == 1
  })
}

test "clients share nothing, even with the same names and visitor numbers" {
  with_server(() => {
    open_shop("ann", "acme")
    open_shop("bo", "bolt")
    expect send("ann", "{visit}\n{purchase}").ends_with("OK sale A-1 900")

    expect send("bo", "REFUND {noon} A-1 R-1 900").starts_with("ERR no_sale ")
    expect send("bo", purchase) == "UNCLAIMED 900\nOK sale A-1 900"
    expect send("bo", "FLUSH") == "UNCLAIMED 900\nOK sold=900 refunded=0 net=900"
    expect send("bo", "VISIT 2021-01-01T00:00:00Z 7 email") == "OK"
    expect send("bo", "DROP shop\nDROP shop").starts_with("OK\nERR no_book ")

    wait(10s)
    expect send("ann", purchase).ends_with(" repeat")
    expect send("ann", "FLUSH") == "{search_earns(900)}\nOK sold=900 refunded=0 net=900"
  })
}

test "ORDER shows what's left of a sale in the open book, even when the client is full" {
  with_quota(3, () => {
    log_in("ann")
    expect send("ann", "ORDER A-1").starts_with("ERR no_book ")
    expect send("ann", "OPEN shop window=30d\n{visit}\n{purchase}").ends_with("OK sale A-1 900")
    expect send("ann", "ORDER A-1")
      == "{search_earns(900)}\nOK order A-1 sold=900 refunded=0 net=900"
    expect send("ann", "ORDER A-2").starts_with("ERR no_sale ")

    open_shop("bo", "bolt")
    expect send("bo", "ORDER A-1").starts_with("ERR no_sale ")

    expect send("ann", refund).ends_with("OK refund A-1 R-1 900")
    expect send("ann", "ORDER A-1") == "{search_earns(0)}\nOK order A-1 sold=900 refunded=900 net=0"
    expect send("ann", "TICK 2021-01-01T00:00:00Z\nORDER A-1").starts_with("OK\nERR no_sale ")
    expect send("ann", "DROP shop\nORDER A-1").starts_with("OK\nERR no_book ")
  })
}

// Every client draws on the same few names, visitors and times.
fn random_line(edit rng: random.Rng, step: Int) -> Text {
  at = Moment.epoch() + 1h * (step / 4 + rng.below(3))
  book = "book-{rng.below(2)}"
  match rng.below(18) {
    0 => "DROP {book}\nOPEN {book} window={2 + rng.below(2)}h retention=4h lateness=2h"
    1 => "OPEN {book} window=2h retention=4h lateness=2h"
    2 => "TICK {at + 2h}"
    3..=4 => "FLUSH\nORDER A-{rng.below(3)}"
    5..=7 => "REFUND {at} A-{rng.below(3)} R-{rng.below(2)} {1 + rng.below(50)}"
    8..=10 => "PURCHASE {at} {rng.below(2)} A-{rng.below(3)} {1 + rng.below(100)}"
    11 => "OPEN waiting window=2h retention=4h lateness=2h wait=2h"
    12 => "SET lateness={rng.below(9)}h"
    else => "VISIT {at} {rng.below(2)} campaign-{rng.below(3)}"
  }
}

// Two clients take turns, and only acme's replies are returned. If bolt isn't active, its lines
// are drawn and not sent, so that acme's stay the same.
fn replies_to_acme(seed: u64, is_bolt_active: Bool) -> List<Text> {
  var rng = random.new(seed), replies = List<Text>()
  clients = if rng.below(2) == 0 { ["acme", "bolt"] } else { ["bolt", "acme"] }
  for step in 0..40 {
    for client in clients {
      line = if step == 0 {
        "LOGIN {client}-0123456789abcdef\nOPEN book-0 window=2h retention=4h lateness=2h"
      } else {
        random_line(edit rng, step)
      }

      if client == "bolt" and not is_bolt_active { continue }
      reply = send("{client}-{is_bolt_active}", line)
      if client == "acme" { replies.push(reply) }
    }
  }

  replies
}

test "a client gets the same replies, whatever another client sends" (seed: u64) {
  with_server(() => {
    alone = replies_to_acme(seed, is_bolt_active: false)
    expect alone[0].starts_with("OK client acme\nOK book book-0 ")

    send_sigterm()
    start(["DATA=other-data"])
    expect replies_to_acme(seed, is_bolt_active: true) == alone
  })
}

test "a line that isn't a command, or is too long, closes the connection" {
  (line, reason) = each(("HELLO".repeat(1), "unknown"), ("x".repeat(1_025), "too_long"))
  with_server(() => {
    log_in("analyst")
    log_in("stranger")
    reply = write_bytes("stranger", "{line}\nOPEN shop window=1d\n", 1s)
    expect reply.bytes().starts_with("ERR {reason} ")
    expect reply.is_closed()
    expect send("analyst", "OPEN shop").starts_with("ERR no_book ")
  })
}

test "a shutdown doesn't wait for an idle client" {
  with_server(() => {
    log_in("analyst")
    since = checkpoint()
    send_sigterm()
    expect since.exit_codes() == [0]
    elapsed_ms = checkpoint().at - since.at
    expect elapsed_ms < 1000
  })
}

// ## Streaming

test "lines that arrive together are answered in order, with either line ending" {
  lines = [
    visit,
    "VISIT soon 7 email",
    purchase,
    "REFUND 2020-01-03T00:00:00Z A-1 R-1 901",
    "FLUSH",
    refund,
  ]
  ending = each("\n", "\r\n")
  with_server(() => {
    open_shop("analyst")
    expect send("analyst", lines.join(ending)) == """
      OK
      ERR bad_time a time looks like 2027-01-08T09:30:00Z
      {search_earns(900)}
      OK sale A-1 900
      ERR over the refund is for more than is left of the sale
      {search_earns(900)}
      OK sold=900 refunded=0 net=900
      {search_earns(900)}
      OK refund A-1 R-1 900
      """
  })
}

test "blank lines are ignored" {
  with_server(() => {
    open_shop("analyst")
    expect send("analyst", "\n{visit}\n \r\n{visit}\n") == "OK\nOK"
  })
}

// Each wait for the disk takes a second, so this counts them. Returns the replies too.
fn timed_stream(book: Str, lines: Str) -> (Text, Int) {
  log_in(book)
  expect send(book, "OPEN {book} window=30d").starts_with("OK book ")
  set_disk_fault(:slow(1s))
  since = checkpoint()
  reply = write_bytes_until(book, "{lines}FLUSH\n", 10m, so_far => so_far.bytes().contains("net="))
  seconds = (checkpoint().at - since.at) / 1_000
  set_disk_fault(:ok)
  (reply.bytes().utf8_lossy(), seconds)
}

test "visits with a blank line after each share their waits for the disk" {
  visits = List.filled_by(30, i => "VISIT {march + 1s * i} {i} search\n")
  spaced = List.filled_by(30, i => visits[i] + ["\n", "   \n", "\r\n"][i % 3])
  with_server(() => {
    expect timed_stream("spaced", spaced.join("")) == timed_stream("plain", visits.join(""))
  })
}

test "wherever blank lines come in a stream, they change no reply and add no wait" (seed: u64) {
  var rng = random.new(seed), plain = "", spaced = ""
  for step in 0..40 {
    (at, order) = (march + 1m * step, "A-{rng.below(5)}")
    line = [
      "VISIT {at} {rng.below(2)} campaign-{rng.below(3)}",
      "PURCHASE {at} {rng.below(2)} {order} 100",
      "REFUND {at} {order} R-{step} 40",
      "TICK {at}",
    ][rng.below(4)]
    plain.add("{line}\n")
    for _ in 0..rng.below(4) { spaced.add(["\n", "\r\n", " \n", "\t \r\n"][rng.below(4)]) }
    spaced.add("{line}\n")
  }

  with_server(() => {
    expect timed_stream("spaced", spaced) == timed_stream("plain", plain)
  })
}

test "a blank line that's too long ends a stream, as any other does" {
  with_server(() => {
    open_shop("analyst")
    reply = write_bytes("analyst", "{visit}\n{" ".repeat(1_025)}\n{purchase}\n", 10s)
    expect reply.bytes() == "OK\nERR too_long the line is too long\n" and reply.is_closed()
  })
}

test "a line isn't run until all of it has arrived" {
  with_server(() => {
    open_shop("analyst")
    expect write_bytes("analyst", "{visit}\n{purchase}", 1s).bytes() == "OK\n"
    expect send("analyst", "00").ends_with("OK sale A-1 90000")
  })
}

test "a line that's cut off by a broken connection isn't run" {
  with_server(() => {
    open_shop("before")
    expect write_bytes("before", "{visit}\n{purchase}", 1s).bytes() == "OK\n"
    scenarios.close("before")
    wait(1s)

    open_shop("after")
    expect send("after", "{purchase}00") == "{search_earns(90_000)}\nOK sale A-1 90000"
  })
}

test "a stream that takes several changes gets one reply for each event" {
  visits = List.filled_by(600, i => "VISIT {noon} 7 campaign-{i}\n").join("")
  purchases = List.filled_by(10, i => "PURCHASE {noon} 7 A-{i} 600\n").join("")
  with_server(() => {
    open_shop("analyst")
    reply = write_bytes_until(
      "analyst",
      "{visits}{purchases}FLUSH\n",
      1m,
      so_far => so_far.bytes().contains("net="),
    )
    endings = reply.bytes().utf8_lossy().lines().filter(line => line.starts_with("OK")).join("\n")
    sales = List.filled_by(10, i => "OK sale A-{i} 600\n").join("")
    expect endings == "OK\n".repeat(600) + sales + "OK sold=6000 refunded=0 net=6000"
  })
}

test "a client that's out of room is stopped, can still refund, and can make room" {
  make_room = each("TICK 2021-01-01T00:00:00Z", "DROP shop")
  later = "VISIT 2021-01-01T00:00:00Z"
  with_quota(3, () => {
    open_shop("ann")
    reply = write_bytes("ann", "{visit}\n{purchase}\nVISIT {noon} 8 email\nFLUSH\n", 10s)
    expect reply.bytes().contains("OK sale A-1 900\nERR full ")
    expect reply.is_closed() and not reply.bytes().contains("sold=")

    open_shop("bo", "bolt")
    expect send("bo", visit) == "OK"

    open_shop("amy")
    expect send("amy", refund).ends_with("OK refund A-1 R-1 900")
    expect send("amy", make_room) == "OK"
    wait(10s)

    // All of the room is back, and no more.
    open_shop("al")
    for visitor in 0..3 { expect send("al", "{later} {visitor} email") == "OK" }
    expect send("al", "{later} 3 email").starts_with("ERR full ")
  })
}

test "the room that a DROP or a TICK makes can be used at once" {
  make_room = each("DROP shop", "TICK 2021-01-01T00:00:00Z")
  with_quota(5, () => {
    open_shop("analyst")
    for i in 0..5 {
      expect send("analyst", "VISIT {noon} 7 campaign-{i}") == "OK"
    }

    expect send("analyst", make_room) == "OK"
    expect send("analyst", "OPEN other window=1d").starts_with("OK ")
    for i in 0..5 {
      expect send("analyst", "VISIT {noon} 7 campaign-{i}") == "OK"
    }
  })
}

// Each line has a connection of its own, since `full` closes it.
fn replies_with_pauses(seed: u64, pause: Duration) -> List<Text> {
  var rng = random.new(seed), replies = List<Text>()
  for step in 0..30 {
    connection = "analyst-{pause}-{step}"
    book = "book-{rng.below(2)}"
    opening = "OPEN {book} window=2h retention=4h lateness=2h\nOPEN {book}"
    line = random_line(edit rng, step * 4)
    replies.push(send(connection, "LOGIN acme-0123456789abcdef\n{opening}\n{line}"))
    scenarios.close(connection)
    wait(pause)
  }

  replies
}

test "a client near its quota gets the same replies, whether or not it waits for the sweeper" (
  seed: u64,
) {
  with_quota(4, () => {
    patient = replies_with_pauses(seed, 10s)
    expect patient[0].starts_with("OK client acme\nOK book ")

    send_sigterm()
    start(["DATA=other-data"])
    expect replies_with_pauses(seed, 1ms) == patient
  })
}

// ## At the quotas

pub const march: Moment = Moment.from_seconds(1_772_323_200)  // This is 2026-03-01T00:00:00Z.

test "junk campaigns make way for a new one once their clicks are old" {
  junk = List.filled_by(10_000, i => "VISIT {march} {i + 1} j{i + 1}").join("\n")
  full_refund = "REFUND {march} A-2 R-1 300"
  totals = """
    {earns("j1", 500)}
    {earns("j2", 0)}
    {earns("spring", 900)}
    UNCLAIMED 0
    OK sold=1700 refunded=300 net=1400
    """
  with_server(() => {
    open_shop("before")
    expect send("before", junk).count("OK") == 10_000
    sales = "PURCHASE {march} 1 A-1 500\nPURCHASE {march} 2 A-2 300"
    expect send("before", "{sales}\n{full_refund}").ends_with("OK refund A-2 R-1 300")
    expect send("before", "VISIT 2026-04-01T00:00:00Z 20000 spring")
      .starts_with("ERR many_campaigns ")
    expect send("before", "FLUSH").count("CAMPAIGN ") == 10_000

    expect send("before", "VISIT 2026-04-01T00:00:01Z 20000 spring") == "OK"
    expect send("before", "PURCHASE 2026-04-01T00:01:00Z 20000 A-3 900")
      .ends_with("OK sale A-3 900")
    expect send("before", "FLUSH") == totals
    expect send("before", full_refund)
      == "{earns("j2", 300)}\nUNCLAIMED 0\nOK refund A-2 R-1 300 repeat"

    power_loss()
    start([])
    open_shop("after")
    expect send("after", "FLUSH") == totals
  })
}

test "a client that's out of room gets no new partial refund until it makes room" {
  on_sale = "REFUND 2026-03-02T00:00:00Z A-1"
  with_quota(10, () => {
    log_in("before")
    expect send("before", "OPEN old window=30d\nPURCHASE {march} 7 A-1 1000")
      .ends_with("OK sale A-1 1000")
    expect send("before", "OPEN shop window=30d").starts_with("OK ")
    for i in 1..=8 {
      expect send("before", "PURCHASE {march} 7 A-{i} 1000").ends_with("OK sale A-{i} 1000")
    }

    expect send("before", "{on_sale} R-1 100") == "UNCLAIMED 100\nOK refund A-1 R-1 100"
    reply = write_bytes("before", "{on_sale} R-2 100\n", 10s)
    expect reply.bytes().starts_with("ERR full ")
    expect reply.is_closed()

    open_shop("after")
    expect send("after", "{on_sale} R-1 100") == "UNCLAIMED 100\nOK refund A-1 R-1 100 repeat"
    expect send("after", "{on_sale} R-3 2000").starts_with("ERR over ")

    expect send("after", "DROP old\n{on_sale} R-2 100")
      == "OK\nUNCLAIMED 100\nOK refund A-1 R-2 100"
    expect send("after", "{on_sale} R-4 800") == "UNCLAIMED 800\nOK refund A-1 R-4 800"
    expect send("after", "FLUSH") == "UNCLAIMED 7000\nOK sold=8000 refunded=1000 net=7000"
  })
}

// ## Waiting for clicks

fn open_waiting(connection: Str, book: Str = "shop") {
  log_in(connection)
  expect send(connection, "OPEN {book} window=30d wait=1h").ends_with(" wait=1h")
}

fn march_8(hour_and_minute: Str) -> Text { "2026-03-08T{hour_and_minute}:00Z" }

const early_visit = "VISIT 2026-03-01T09:55:00Z 7 search"
const lagging_visit = "VISIT 2026-03-08T09:55:00Z 7 email"
const march_purchase = "PURCHASE 2026-03-08T10:00:00Z 7 A-1 10000"
const march_refund = "REFUND 2026-03-08T10:30:00Z A-1 R-1 2500"

const original_shares = """
  CAMPAIGN search first=10000 last=0 equal=5000 recency=3333
  CAMPAIGN email first=0 last=10000 equal=5000 recency=6667
  UNCLAIMED 0
  """
const search_left = "CAMPAIGN search first=7500 last=0 equal=3750 recency=2500"
const email_left = "CAMPAIGN email first=0 last=7500 equal=3750 recency=5000"
const order_line = "OK order A-1 sold=10000 refunded=2500 net=7500"

test "a sale and its refund are held across a restart, and settle with the click that lagged" {
  while_held = """
    {order_line} held
    {earns("email", 0)}
    {earns("search", 0)}
    {earns("social", 0)}
    UNCLAIMED 0
    HELD 7500
    OK sold=10000 refunded=2500 net=7500
    """
  with_server(() => {
    open_waiting("before")
    expect send("before", "{early_visit}\n{march_purchase}") == "OK\nOK sale A-1 10000 held"
    expect send("before", march_purchase) == "OK sale A-1 10000 held repeat"
    expect send("before", march_refund) == "OK refund A-1 R-1 2500 held"
    expect send("before", march_refund) == "OK refund A-1 R-1 2500 held repeat"
    expect send("before", "REFUND {march_8("12:00")} A-1 R-2 8000").starts_with("ERR over ")
    expect send("before", "VISIT 2026-03-08T10:59:59Z 7 social\n{lagging_visit}") == "OK\nOK"
    expect send("before", "ORDER A-1\nFLUSH") == while_held

    power_loss()
    start([])
    open_waiting("after")
    expect send("after", "ORDER A-1\nFLUSH") == while_held

    expect send("after", "TICK {march_8("11:00")}\nVISIT {march_8("09:59")} 7 social") == "OK\nOK"
    expect send("after", "ORDER A-1") == "{search_left}\n{email_left}\nUNCLAIMED 0\n{order_line}"
    expect send("after", march_purchase) == "{original_shares}\nOK sale A-1 10000 repeat"
    expect send("after", march_refund) == """
      CAMPAIGN search first=2500 last=0 equal=1250 recency=833
      CAMPAIGN email first=0 last=2500 equal=1250 recency=1667
      UNCLAIMED 0
      OK refund A-1 R-1 2500 repeat
      """

    // One purchase's wait is already over, and the other's is ended by its own refund's time.
    expect send("after", "PURCHASE {march_8("10:00")} 8 A-2 999")
      == "UNCLAIMED 999\nOK sale A-2 999"
    expect send("after", "PURCHASE {march_8("11:00")} 9 A-3 600") == "OK sale A-3 600 held"
    expect send("after", "VISIT {march_8("10:50")} 9 email") == "OK"
    expect send("after", "REFUND {march_8("12:00")} A-3 R-1 600")
      == "{earns("email", 600)}\nUNCLAIMED 0\nOK refund A-3 R-1 600"
    expect send("after", "FLUSH") == """
      {email_left}
      {search_left}
      {earns("social", 0)}
      UNCLAIMED 999
      HELD 0
      OK sold=11599 refunded=3100 net=8499
      """
  })
}

test "a leap in time settles a sale before its campaign can be judged idle" {
  junk = List.filled_by(10_000, i => "VISIT {march} {i + 1} j{i + 1}").join("\n")
  with_server(() => {
    open_waiting("analyst", "junk")
    expect send("analyst", junk).count("OK") == 10_000
    expect send("analyst", "PURCHASE {march} 1 A-1 500") == "OK sale A-1 500 held"
    expect send("analyst", "VISIT 2026-03-02T00:00:00Z 20000 spring")
      .starts_with("ERR many_campaigns ")
    expect send("analyst", "ORDER A-1") == "OK order A-1 sold=500 refunded=0 net=500 held"

    expect send("analyst", "VISIT 2026-09-01T00:00:00Z 20000 spring") == "OK"
    expect send("analyst", "FLUSH") == """
      {earns("j1", 500)}
      {earns("spring", 0)}
      UNCLAIMED 0
      HELD 0
      OK sold=500 refunded=0 net=500
      """
    expect send("analyst", "ORDER A-1").starts_with("ERR no_sale ")
  })
}

test "a held sale uses the entries that its shares will, and settles when its client is full" {
  with_quota(5, () => {
    open_waiting("before")
    expect send("before", "{early_visit}\n{march_purchase}\n{lagging_visit}")
      == "OK\nOK sale A-1 10000 held\nOK"
    expect send("before", "VISIT {march_8("10:00")} 8 search").starts_with("ERR full ")

    open_waiting("after")
    expect send("after", "TICK {march_8("11:00")}") == "OK"
    expect send("after", "ORDER A-1")
      == "{original_shares}\nOK order A-1 sold=10000 refunded=0 net=10000"
  })
}

// ## Changing the lateness

pub fn shop_line(lateness: Str) -> Text {
  "OK book shop window=30d repeat_gap=30m half_life=7d retention=90d lateness={lateness}"
}

test "a book goes by the lateness that was last set, on every connection and after a restart" {
  totals = """
    {email_left}
    {search_left}
    UNCLAIMED 1499
    OK sold=11499 refunded=2500 net=8999
    """
  with_server(() => {
    log_in("before")
    expect send("before", "SET lateness=7d").starts_with("ERR no_book ")
    expect send("before", "OPEN shop window=30d") == shop_line("1d")
    expect send("before", "{early_visit}\n{lagging_visit}\nTICK 2026-03-11T10:00:00Z")
      == "OK\nOK\nOK"
    expect send("before", march_purchase).starts_with("ERR late ")
    expect send("before", "SET lateness=7d") == shop_line("7d")
    expect send("before", march_purchase) == "{original_shares}\nOK sale A-1 10000"

    power_loss()
    start([])
    log_in("first")
    expect send("first", "OPEN shop window=30d").starts_with("ERR conflict ")
    expect send("first", "OPEN shop window=30d lateness=7d") == shop_line("7d")
    expect send("first", "OPEN shop") == shop_line("7d")
    expect send("first", "PURCHASE 2026-03-04T10:00:00Z 8 A-2 999")
      == "UNCLAIMED 999\nOK sale A-2 999"
    expect send("first", "PURCHASE 2026-03-04T09:59:59Z 8 A-3 500").starts_with("ERR late ")

    log_in("second")
    expect send("second", "OPEN shop\nSET lateness=1h") == "{shop_line("7d")}\n{shop_line("1h")}"
    expect send("first", "PURCHASE 2026-03-11T08:59:59Z 8 A-3 500").starts_with("ERR late ")
    expect send("first", "PURCHASE 2026-03-11T09:00:00Z 8 A-3 500")
      == "UNCLAIMED 500\nOK sale A-3 500"
    expect send("first", "REFUND 2026-03-11T10:00:00Z A-1 R-1 2500") == """
      CAMPAIGN search first=2500 last=0 equal=1250 recency=833
      CAMPAIGN email first=0 last=2500 equal=1250 recency=1667
      UNCLAIMED 0
      OK refund A-1 R-1 2500
      """
    expect send("first", "FLUSH") == totals

    for line in ["SET", "SET lateness=1d lateness=2d"] {
      expect send("first", line).starts_with("ERR args ")
    }

    for word in ["window=7d", "lateness=3651d", "lateness=soon"] {
      expect send("first", "SET {word}").starts_with("ERR bad_setting ")
    }

    expect send("first", "FLUSH") == totals
    expect send("first", "OPEN shop") == shop_line("1h")
    expect send("first", "SET lateness=1h") == shop_line("1h")
    expect send("first", "DROP shop\nSET lateness=1h").starts_with("OK\nERR no_book ")
  })
}

test "a SET can't go below the wait, doesn't end it, and loses no sale that's due" {
  purchases = List.filled_by(5_000, i => "PURCHASE {march_8("10:00")} {i + 1} o{i + 1} 100")
  order = "OK order o999 sold=100 refunded=0 net=100"
  between = each("", "SET lateness=1h\n", "SET lateness=7d\n")
  with_server(() => {
    open_waiting("analyst", "rush")
    for chunk in purchases.chunks(1_000) {
      expect send("analyst", chunk.join("\n")).count(" held") == 1_000
    }

    expect send("analyst", "SET lateness=59m").starts_with("ERR bad_setting ")
    expect send("analyst", "SET lateness=1h").ends_with(" lateness=1h wait=1h")
    expect send("analyst", "ORDER o999") == "{order} held"
    expect send("analyst", "TICK {march_8("11:00")}\n{between}ORDER o999")
      .ends_with("\nUNCLAIMED 100\n{order}")
  })
}

test "a longer lateness keeps a sale for longer" {
  with_server(() => {
    log_in("analyst")
    expect send("analyst", "OPEN brief window=1d retention=2d\nPURCHASE {march} 7 A-1 500")
      .ends_with("OK sale A-1 500")
    expect send("analyst", "SET lateness=10d").ends_with(" lateness=10d")
    expect send("analyst", "TICK 2026-03-13T00:00:00Z\nORDER A-1")
      == "OK\nUNCLAIMED 500\nOK order A-1 sold=500 refunded=0 net=500"
    expect send("analyst", "TICK 2026-03-13T00:00:01Z\nORDER A-1").starts_with("OK\nERR no_sale ")
  })
}

test "a shorter lateness can't be undone" {
  with_server(() => {
    log_in("analyst")
    expect send("analyst", "OPEN slip window=30d retention=2d lateness=7d").starts_with("OK ")
    expect send("analyst", "PURCHASE {march} 7 A-1 500\nTICK 2026-03-06T00:00:00Z\nORDER A-1")
      .ends_with("\nOK order A-1 sold=500 refunded=0 net=500")
    expect send("analyst", "SET lateness=7m\nSET lateness=7d").count("OK book slip ") == 2
    expect send("analyst", "REFUND 2026-03-02T00:00:00Z A-1 R-1 500").starts_with("ERR no_sale ")
    expect send("analyst", "FLUSH") == "UNCLAIMED 500\nOK sold=500 refunded=0 net=500"
  })
}

test "a full client can shorten a lateness, and use the room at once" {
  with_quota(2, () => {
    log_in("before")
    expect send("before", "OPEN past window=1d lateness=200d").starts_with("OK ")
    expect send("before", "VISIT 2026-01-01T00:00:00Z 1 search\nVISIT {march} 2 search") == "OK\nOK"
    expect send("before", "VISIT {march} 3 search").starts_with("ERR full ")

    log_in("after")
    expect send("after", "OPEN past\nSET lateness=1d\nVISIT {march} 3 search")
      .ends_with(" lateness=1d\nOK")
  })
}

test "a longer lateness doesn't let a forgotten order's retry count as a second sale" {
  end = march + 48h
  with_server(() => {
    log_in("before")
    expect send("before", "OPEN retry window=30d retention=2d\nPURCHASE {march} 7 A-1 500")
      .ends_with("OK sale A-1 500")
    expect send("before", "PURCHASE {march + 5s} 7 A-1 500").starts_with("ERR conflict ")
    expect send("before", "TICK 2026-03-05T00:00:00Z\nSET lateness=7d").ends_with(" lateness=7d")

    power_loss()
    start([])
    log_in("after")
    expect send("after", "OPEN retry").ends_with(" lateness=7d")
    for words in ["{march + 5s} 7 A-1", "{end} 7 A-1", "{end} 8 A-2"] {
      expect send("after", "PURCHASE {words} 500").starts_with("ERR late ")
    }

    expect send("after", "FLUSH") == "UNCLAIMED 500\nOK sold=500 refunded=0 net=500"
    expect send("after", "PURCHASE {end + 1s} 7 A-1 500") == "UNCLAIMED 500\nOK sale A-1 500"
  })
}

// ## Races and faults

test "when analysts send one purchase at once, it's counted once" {
  with_server(() => {
    for i in 0..3 { open_shop("analyst-{i}") }
    answers = simulate(only: [], () => tasks.map_index(3, i => send("analyst-{i}", purchase)))
    expect answers.count(answer => answer.ends_with("OK sale A-1 900")) == 1
    expect answers.count(answer => answer.ends_with("OK sale A-1 900 repeat")) == 2
    expect send("analyst-0", "FLUSH") == "UNCLAIMED 900\nOK sold=900 refunded=0 net=900"
  })
}

test "refunds that race can't take more than the sale" {
  with_server(() => {
    for i in 0..3 { open_shop("analyst-{i}") }
    expect send("analyst-0", "{visit}\n{purchase}").ends_with("OK sale A-1 900")
    answers = simulate(only: [], () => {
      tasks.map_index(3, i => send("analyst-{i}", "REFUND {noon} A-1 R-{i} 400"))
    })

    expect answers.count(answer => answer.starts_with("ERR over ")) == 1
    expect send("analyst-0", "FLUSH") == "{search_earns(100)}\nOK sold=900 refunded=800 net=100"
  })
}

test "analysts who race for the room that a DROP made get all of it, and no more" {
  with_quota(3, () => {
    log_in("owner")
    expect send("owner", "OPEN old window=30d\n{visit}\n{purchase}").ends_with("OK sale A-1 900")
    for i in 0..4 { open_shop("analyst-{i}") }
    expect send("owner", "DROP old") == "OK"
    answers = simulate(only: [], () => {
      tasks.map_index(4, i => send("analyst-{i}", "VISIT {noon} {i} email"))
    })

    expect answers.count(answer => answer == "OK") == 3
    expect answers.count(answer => answer.starts_with("ERR full ")) == 1
  })
}

test "of refunds that race for the last room, one gets it, and its copy is a repeat" {
  with_quota(2, () => {
    open_shop("owner")
    expect send("owner", "{purchase}\nOPEN old window=30d\n{visit}").count("OK") == 3
    for i in 0..4 { open_shop("analyst-{i}") }
    expect send("owner", "DROP old") == "OK"
    answers = simulate(only: [], () => {
      tasks.map_index(4, i => send("analyst-{i}", "REFUND {noon} A-1 R-{i % 2} 100"))
    })

    expect answers.count(answer => answer.ends_with(" 100 repeat")) == 1
    expect answers.count(answer => answer.starts_with("ERR full ")) == 2
    expect send("owner", "OPEN shop\nFLUSH").ends_with("OK sold=900 refunded=100 net=800")
  })
}

test "on a full disk a stream is stopped, and totals can still be read" {
  with_server(() => {
    open_shop("writer")
    set_disk_fault(:full)
    reply = write_bytes("writer", "{visit}\n{purchase}\n", 10s)
    expect reply.bytes().starts_with("ERR down ")
    expect reply.is_closed()

    open_shop("reader")
    expect send("reader", "FLUSH") == "UNCLAIMED 0\nOK sold=0 refunded=0 net=0"
    set_disk_fault(:ok)
    expect send("reader", visit) == "OK"
  })
}

test "no kind of write is confirmed until it's on disk, and then it survives by itself" {
  // A write, and then a line whose reply shows that it was kept.
  (line, probe, ending) = each(
    ("VISIT {noon} 8 email", "PURCHASE {noon} 8 A-2 5", "recency=5\nUNCLAIMED 0\nOK sale A-2 5"),
    ("PURCHASE {noon} 8 A-2 5", "FLUSH", "OK sold=905 refunded=0 net=905"),
    ("REFUND {noon} A-1 R-1 5", "FLUSH", "OK sold=900 refunded=5 net=895"),
    ("TICK 2020-01-09T12:00:00Z", "PURCHASE {noon} 8 A-2 5", "behind the book's newest one"),
    ("OPEN other window=1d", "OPEN other", "lateness=1d"),
    ("DROP shop", "FLUSH", "OK sold=0 refunded=0 net=0"),
  )
  with_server(() => {
    open_shop("before")
    expect send("before", purchase).ends_with("OK sale A-1 900")
    set_disk_fault(:slow(2s))
    expect write_bytes("before", "{line}\n", 1s).bytes().is_empty()
    expect write_bytes("before", "", 10s).bytes().contains("OK")

    power_loss()
    set_disk_fault(:ok)
    start([])
    open_shop("after")
    expect send("after", probe).ends_with(ending)
  })
}

test "a repeat on another connection isn't confirmed before the original is on disk" {
  line = each(visit, purchase, "OPEN other window=1d", "SET lateness=7d")
  with_server(() => {
    open_shop("first")
    open_shop("second")
    set_disk_fault(:slow(5s))
    expect write_bytes("first", "{line}\n", 1s).bytes().is_empty()
    expect write_bytes("second", "{line}\n", 1s).bytes().is_empty()
    expect write_bytes("second", "", 20s).bytes().contains("OK")
  })
}

// This runs many times, with a crash, a power loss or a disk fault at each write and sync in turn.
test "whatever fails, a confirmed event is kept, and sending the stream again counts it once" {
  lines = "{visit}\n{purchase}\nFLUSH\nREFUND {noon} A-1 R-1 200"
  with_server(() => {
    open_shop("before")
    first_try = simulate(() => send("before", lines))

    open_shop("after")
    second_try = send("after", lines)
    for confirmation in ["OK sale A-1 900", "OK refund A-1 R-1 200"] {
      if first_try.contains(confirmation) { expect second_try.contains("{confirmation} repeat") }
    }

    expect send("after", "FLUSH") == "{search_earns(700)}\nOK sold=900 refunded=200 net=700"
  })
}

// Each of these sales will have 500 shares, so it takes several changes to settle them.
fn hold_wide_sales(connection: Str) {
  purchases = List.filled_by(10, i => "PURCHASE {noon} 7 A-{i} 500").join("\n")
  expect send(connection, purchases).count("held") == 10
  visits = List.filled_by(500, i => "VISIT {noon} 7 campaign-{i}").join("\n")
  expect send(connection, visits).count("OK") == 500
}

fn has_settled_wide_sales(flush: Str) -> Bool {
  flush.count(" equal=10 recency=10\n") == 500
    and flush.ends_with("UNCLAIMED 0\nHELD 0\nOK sold=5000 refunded=0 net=5000")
}

test "analysts who race to end a wait never see it half settled, or slip a click in" {
  requests = ["FLUSH", "ORDER A-9", "VISIT {noon} 7 straggler"]
  with_server(() => {
    for i in 0..3 { open_waiting("analyst-{i}") }
    hold_wide_sales("analyst-0")
    answers = simulate(only: [], () => {
      tasks.map_index(3, i => send("analyst-{i}", "TICK 2020-01-02T13:00:00Z\n{requests[i]}"))
    })

    expect has_settled_wide_sales(answers[0])
    expect answers[1].count("CAMPAIGN ") == 500 and answers[2] == "OK\nOK"
    expect has_settled_wide_sales(send("analyst-0", "FLUSH"))
  })
}

test "whatever fails while sales settle, each settles once, with all of its clicks" {
  leap = "TICK 2021-01-01T00:00:00Z\nFLUSH"
  with_server(() => {
    open_waiting("before")
    hold_wide_sales("before")
    first_try = simulate(() => send("before", leap))

    open_waiting("after")
    flush = send("after", "FLUSH")
    expect has_settled_wide_sales(flush)
      or (flush.contains("\nHELD 5000\n") and not first_try.starts_with("OK"))
    expect has_settled_wide_sales(send("after", leap))
  })
}

test "a book that's dropped or still settling gives up its room to another at once" {
  make_room = each("DROP shop", "TICK 2021-01-01T00:00:00Z")
  with_quota(5_510, () => {
    open_waiting("before")
    hold_wide_sales("before")
    expect send("before", visit).starts_with("ERR full ")

    open_waiting("after")
    expect send("after", "{make_room}\nOPEN other window=1d\n{visit}").ends_with("\nOK")
    wait(10s)
    expect ["held", "held_by_buyer", "sales", "dropped"].all(name => stored_rows(name).is_empty())
  })
}

test "however SETs race with a purchase that's sent again, it's counted once" {
  requests = [
    "SET lateness=0s",
    "SET lateness=3650d\n{purchase}",
    "TICK 2020-06-01T00:00:00Z\n{purchase}",
  ]
  with_server(() => {
    for i in 0..3 { open_shop("analyst-{i}") }
    expect send("analyst-0", "{visit}\n{purchase}").ends_with("OK sale A-1 900")
    answers = simulate(only: [], () => tasks.map_index(3, i => send("analyst-{i}", requests[i])))
    expect answers[0] == shop_line("0d") and answers[1].starts_with(shop_line("3650d"))
    expect answers[1..].all(answer => answer.ends_with(" repeat") or answer.contains("ERR late "))
    expect send("analyst-0", "FLUSH") == "{search_earns(900)}\nOK sold=900 refunded=0 net=900"
  })
}

// The tick leaves some of the sales for the SET to remove, and A-1 is the last of them.
test "whatever fails, a confirmed SET is kept, and a sale that it follows is counted once" {
  earlier = List.filled_by(5, i => "PURCHASE 2020-01-02T11:00:00Z 8 B-{i} 20").join("\n")
  lines = "TICK 2021-01-01T00:00:00Z\nSET lateness=3650d"
  with_server(() => {
    open_shop("before")
    expect send("before", "{earlier}\n{purchase}").ends_with("OK sale A-1 900")
    first_try = simulate(() => send("before", lines))

    log_in("after")
    opened = send("after", "OPEN shop")
    expect opened == shop_line("3650d")
      or (opened == shop_line("1d") and not first_try.contains("OK book "))
    expect send("after", "{lines}\n{purchase}").starts_with("OK\n{shop_line("3650d")}\nERR late ")
    expect send("after", "FLUSH") == "UNCLAIMED 1000\nOK sold=1000 refunded=0 net=1000"
  })
}
