test "each setting goes in its own field" {
  lookback = Lookback { window: 48h, repeat_gap: 10s, half_life: 3h }
  expect parse("OPEN shop lateness=5m half_life=3h window=2d retention=4h repeat_gap=10s")
    == :open("shop", Settings { lookback, retention: 4h, lateness: 5m })
}

test "bad settings are refused" {
  settings = each(
    "lateness=1h",
    "window",
    "window=",
    "window=30",
    "window=-1s",
    "window=3651d",
    "window=1d window=2d",
    "window=1d half_life=0s",
    "window=1d color=1h",
  )
  expect parse("OPEN shop {settings}") fails :bad_setting
}

expect parse("OPEN") fails :args
expect parse("OPEN café") fails :bad_name
expect parse("OPEN {"x".repeat(129)}") fails :bad_name
expect parse("open shop") fails :unknown

test "no line makes the parser panic" (line: List<u8>) {
  _ = parse(line) catch _ {}
}
