import ./splits

const settings: Settings = Settings {
  lookback: Lookback { window: 1h, repeat_gap: 0s, half_life: 1h },
  retention: 1h,
  lateness: 0s,
}

// The book as it would be read if a build that kept no record of gaps had saved it.
pub fn saved_without_gaps(book: Book) -> Book {
  Book { ..book, gaps_before: none, unrecorded_before: book.gaps_before }
}

test "a sale that would overflow the total is rejected" {
  var book = Book { client: "acme", name: "shop", settings, sold: Int.max_value() - 5 }
  expect book.add_sale(splits.divide(6, [])) fails :total_too_large
  book.add_sale(splits.divide(5, []))
  expect book.sold == Int.max_value()
}

test "a book that was saved with no record of what it removed may have removed all that's late" {
  horizon = Moment.epoch() + 9h
  empty = BookV1 { client: "acme", name: "shop", settings: Settings { ..settings, lateness: 1h } }
  expect Book.upgrade(empty) == Book("acme", "shop", empty.settings)

  book = Book.upgrade(BookV1 { ..empty, newest: horizon + 1h })
  expect book.has_forgotten(horizon - 1us) and not book.has_forgotten(horizon)
  expect book.may_have_unrecorded_gap(horizon - 1us) and not book.may_have_unrecorded_gap(horizon)
}
