import ./splits

const settings: Settings = Settings {
  lookback: Lookback { window: 1h, repeat_gap: 0s, half_life: 1h },
  retention: 1h,
  lateness: 0s,
}

test "a sale that would overflow the total is rejected" {
  var book = Book { client: "acme", name: "shop", settings, sold: Int.max_value() - 5 }
  expect book.add_sale(splits.divide(6, [])) fails :total_too_large
  book.add_sale(splits.divide(5, []))
  expect book.sold == Int.max_value()
}
