// One book, with no server or disk around it.
type Stream { state: State, id: BookId }

fn Stream.new(settings: Str) -> Stream {
  :open(name, chosen) = protocol.parse("OPEN shop {settings}") else panic("that's an OPEN")
  var state = State.new()
  id = state.open_book("acme", name, chosen)
  Stream { state, id }
}

// A time is written as @ and the day and hour in January 2020, as in @02T09.
fn Stream.send(edit self, line: Str) -> Text {
  words = line.words().map(word => match word.strip_prefix("@") {
    some(hour) => "2020-01-{hour}:00:00Z"
    none => "{word}"
  })

  :event(event) = protocol.parse(words.join(" ")) else panic("that's an event")
  apply(edit @state, @id, event).trim_end()
}

fn Stream.accept(edit self, lines: [Str]) {
  for line in lines { expect not @send(line).starts_with("ERR") }
}

fn Stream.flush(self) -> Text {
  replies.flushed(@state.book(@id), @state.campaign_totals(@id)).trim_end()
}

test "a purchase is divided among its own visitor's visits, in order of their times" {
  var stream = Stream("window=2h half_life=1h")
  stream.accept([
    "VISIT @02T10 7 email",
    "VISIT @02T11 7 after",
    "VISIT @02T09 8 stranger",
    "VISIT @02T08 7 search",
    "VISIT @02T07 7 before",
  ])
  expect stream.send("PURCHASE @02T10 7 A-1 1000") == """
    CAMPAIGN search first=1000 last=0 equal=500 recency=200
    CAMPAIGN email first=0 last=1000 equal=500 recency=800
    UNCLAIMED 0
    OK sale A-1 1000
    """
  expect stream.send("PURCHASE @02T10 9 A-2 500") == "UNCLAIMED 500\nOK sale A-2 500"
}

test "visits at the same moment are in order of their campaigns, whichever arrived first" {
  var stream = Stream("window=1d")
  for campaign in each(["a", "b"], ["b", "a"]) { stream.accept(["VISIT @01T00 7 {campaign}"]) }
  expect stream.send("PURCHASE @01T00 7 A-1 1").lines()[..2] == [
    "CAMPAIGN a first=1 last=0 equal=1 recency=1",
    "CAMPAIGN b first=0 last=1 equal=0 recency=0",
  ]
}

test "a purchase that's sent again keeps its shares, and another can't take its order" {
  var stream = Stream("window=1d")
  stream.accept(["PURCHASE @01T10 7 A-1 500", "VISIT @01T09 7 search"])
  expect stream.send("PURCHASE @01T10 7 A-1 500") == "UNCLAIMED 500\nOK sale A-1 500 repeat"
  for other in ["@01T11 7 A-1 500", "@01T10 8 A-1 500", "@01T10 7 A-1 501"] {
    expect stream.send("PURCHASE {other}").starts_with("ERR conflict ")
  }
}

test "a flush adds up every sale once, and lists campaigns that earned nothing" {
  var stream = Stream("window=1d half_life=1h")
  stream.accept([
    "VISIT @01T08 7 search",
    "PURCHASE @01T08 7 A-1 100",
    "VISIT @01T09 7 email",
    "VISIT @01T09 8 banner",
    "PURCHASE @01T10 7 A-2 30",
    "PURCHASE @01T10 7 A-2 30",
    "PURCHASE @01T10 9 A-3 5",
  ])
  expect stream.flush() == """
    CAMPAIGN banner first=0 last=0 equal=0 recency=0
    CAMPAIGN email first=0 last=30 equal=15 recency=20
    CAMPAIGN search first=130 last=100 equal=115 recency=110
    UNCLAIMED 5
    OK sold=135
    """
}
