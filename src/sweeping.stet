// Removes the clicks and sales that are too old to keep, and those of dropped books.
part of state

pub fn State.books_to_sweep(self) -> List<BookId> {
  @dropped.all().keys() + @books.all().keys().filter(id => @has_old_rows(id) or @is_settling(id))
}

fn State.has_old_rows(self, id: BookId) -> Bool {
  claim if @books.row(id) is some(book) { result == not @keeps_all_rows(id, book) }

  (clicks, sales) = @old_rows(id, 1)
  clicks.size + sales.size > 0
}

// Removes up to `limit` of a book's old clicks, and as many of its old sales. Held sales go
// only once their book has been dropped.
pub fn State.remove_old_rows(edit self, id: BookId, limit: Size) {
  claim @follows(old self, id)
  claim @has_same_book(old self, id) and identical(@totals, old @totals)

  // A sale that's due may still need an old click.
  claim if not (old self).is_settled(id) { identical(self, old self) }

  // Every click that could still earn stays. `follows` says the same of sales.
  claim every key: ClickKey {
    if @books.row(key.0) is some(book) and book.keeps_visit(key.2) {
      @clicks.row(key) == (old @clicks).row(key)
    }
  }

  if @is_settling(id) { return }
  client = @client_of(id) else return
  (clicks, sales) = @old_rows(id, limit)
  @remove_old_clicks(id, client, clicks)
  for key in sales {
    invariant @follows(old self, id) and @has_same_book(old self, id)

    @remove_sale(client, key)
  }

  if @books.has(id) { return }

  held = @held.all().under(id).limit(limit).keys()
  prove every key in held { key.0 == id }
  prove (old self).owner(id) == client
  for key in held {
    invariant @differs_only_in(old self, id)

    @remove_held_sale(client, key)
  }

  if clicks.size < limit and sales.size < limit and held.size < limit { @dropped.remove(id) }
}

fn State.remove_old_clicks(edit self, id: BookId, client: Str, keys: [ClickKey]) {
  proved require @owner(id) == client and every key in keys { key.0 == id }
  claim @follows(old self, id) and @has_same_book(old self, id)
  claim identical(self, State {
    ..old self,
    books: @books,
    clicks: @clicks,
    entries_by_client: @entries_by_client,
  })

  claim every key: ClickKey { keys.has(key) or @clicks.row(key) == (old @clicks).row(key) }

  (_, _, last, _) = keys.max_by(key => key.2) else return
  _ = @books.update(id, book => book.forget_through(book.window_end(last)))
  for key in keys { @remove_click(client, key) }
}

fn State.remove_click(edit self, client: Str, key: ClickKey) {
  @clicks.remove(key)
  @count_entries(client, -1)
}

// The book records its whole retention period. A purchase in that may be a retry of it, and one of
// its refunds could be sent again and taken from a new sale of this name.
fn State.remove_sale(edit self, client: Str, key: SaleKey) {
  (entries, at) = @sales.read(key, sale => (sale.entries(), sale.purchase.at)) else return
  _ = @books.update(key.0, book => book.forget_through(book.retention_end(at)))
  @sales.remove(key)
  @count_entries(client, -entries)
}

fn State.remove_held_sale(edit self, client: Str, key: SaleKey) {
  held = @held.get(key) else return
  @held.remove(key)
  @held_by_buyer.remove(buyer_key(key, held.purchase))
  @count_entries(client, -held.entries())
}

fn State.old_rows(self, id: BookId, limit: Size) -> (List<ClickKey>, List<SaleKey>) {
  claim every key in result.0 {
    key.0 == id and if @books.row(id) is some(book) { not book.keeps_visit(key.2) }
  }

  claim every key in result.1 { key.0 == id and @live_sale(id, key.1) is none }
  claim if limit > 0 and @books.row(id) is some(book) {
    (result.0.is_empty() and result.1.is_empty()) == @keeps_all_rows(id, book)
  }

  book = @books.get(id)
    else return (
      @clicks.all().under(id).limit(limit).keys(),
      @sales.all().under(id).limit(limit).keys(),
    )

  (some(visits_start), some(sales_start)) =
    (book.visits_start(), book.sales_start()) else return ([], [])
  clicks = @clicks.all_by(it => it.time).under(id).before((id, visits_start))
  sales = @sales.all_by(it => it.time).under(id).before((id, sales_start))
  (click_keys, sale_keys) = (clicks.limit(limit).keys(), sales.limit(limit).keys())
  prove every key in click_keys { key.0 == id }
  prove every key in click_keys { @clicks.row(key) is not none and key.2 < visits_start }
  prove every key in sale_keys { key.0 == id }
  prove every key in sale_keys {
    @sales.row(key) is some(sale) and sale.purchase.at < sales_start
  }

  prove every key: ClickKey {
    if limit > 0 and key.0 == id and @clicks.row(key) is not none and key.2 < visits_start {
      not click_keys.is_empty()
    }
  }

  prove every order: Name {
    if limit > 0 and @sales.row((id, order)) is some(sale) and sale.purchase.at < sales_start {
      not sale_keys.is_empty()
    }
  }

  (click_keys, sale_keys)
}
