test "each setting goes in its own field" {
  lookback = Lookback { window: 48h, repeat_gap: 10s, half_life: 3h }
  expect parse("OPEN shop lateness=5m half_life=3h window=2d retention=4h repeat_gap=10s wait=1m")
    == :open("shop", Settings { lookback, retention: 4h, lateness: 5m, wait: 1m })
}

test "bad settings are refused" {
  settings = each(
    "lateness=1h",
    "window",
    "window=",
    "window=30",
    "window=-1s",
    "window=3651d",
    "window=1d window=2d",
    "window=1d half_life=0s",
    "window=1d color=1h",
    "window=1d wait=25h",
    "window=1d wait=1us lateness=0s",
  )
  expect parse("OPEN shop {settings}") fails :bad_setting
}

test "the largest visitor and amount are accepted, with a time in any zone" {
  purchase = Purchase {
    at: Moment.epoch() + 1.5s,
    visitor: Visitor(u64.max_value()),
    cents: 1_000_000_000_000,
  }

  expect parse("PURCHASE 1970-01-01T02:00:01.5+02:00 18446744073709551615 A-1 1000000000000")
    == :event(:purchase("A-1", purchase))
}

test "an event with a bad word is told which" {
  at = "2020-01-01T00:00:00Z"
  for cents in ["0", "-5", "1.50", "1000000000001", "99999999999999999999"] {
    expect parse("PURCHASE {at} 7 A-1 {cents}") fails :bad_amount
  }

  for visitor in ["-1", "ann", "18446744073709551616"] {
    expect parse("VISIT {at} {visitor} search") fails :bad_visitor
  }

  for when in ["1577836800", "2020-01-01", "2020-01-01T00:00:00", "2020-02-30T00:00:00Z"] {
    expect parse("VISIT {when} 7 search") fails :bad_time
  }

  expect parse("VISIT {at} 7 spring sale") fails :args
}

expect parse("OPEN") fails :args
expect parse("OPEN café") fails :bad_name
expect parse("OPEN {"x".repeat(129)}") fails :bad_name
expect parse("SET lateness=0s") == :set(0s)
expect parse("SET lateness=3650d") == :set(87_600h)
expect parse("SET {each("lateness", "lateness=", "lateness=-1s", "wait=1h")}") fails :bad_setting
expect parse("ORDER") fails :args
expect parse("ORDER A-1 A-2") fails :args
expect parse("ORDER café") fails :bad_name
expect parse("open shop") fails :unknown

test "no line makes the parser panic" (line: List<u8>) {
  _ = parse(line) catch _ {}
}
