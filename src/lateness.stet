// Changes a book's lateness. A longer one can reach back to rows that have been removed.
part of state

// Returns false, and changes nothing, if the book has to be swept first.
pub fn State.set_lateness(edit self, id: BookId, lateness: Period) -> Bool {
  was = @book(id)
  var book = copy was
  book.set_lateness(lateness)

  // The event that made a sale due may still have to thin a trail or forget campaigns.
  if @is_settling(id) { return false }
  if lateness > was.settings.lateness {
    // An old row would come back just if the sweeper was slow, and its campaign may be gone.
    if @has_old_rows(id) { return false }
    @keep_idle(id, @idle_campaigns(id, was), book)
  }

  @books.put(id, book)
  true
}

// These campaigns' clicks and sales are gone, so their dates have to be late in this book too.
fn State.keep_idle(edit self, id: BookId, campaigns: [Name], book: Book) {
  horizon = book.horizon() else return
  for campaign in campaigns {
    _ = @totals.update((id, campaign), total => { total.needed_until = horizon - 1us })
  }
}

// Whether an event that's on time may be dated among clicks that were dropped from this trail.
fn State.is_among_thinned(self, id: BookId, book: Book, visitor: Visitor, at: Moment) -> Bool {
  book.has_thinned(at) and not book.is_late(at) and is_in_run(at, @trail(id, book, visitor), book)
}

// A click is only dropped from between two on its own campaign that are no more than `gap` apart.
// The earlier of them may since have been forgotten.
fn is_in_run(at: Moment, trail: [Visit], book: Book) -> Bool {
  gap = book.settings.lookback.widest_gap()
  for i, next in trail {
    earliest = next.at - gap
    if not (earliest <= at <= next.at) { continue }
    if book.has_forgotten(book.window_end(earliest)) { return true }
    last = trail.get(i - 1) else continue
    if last.campaign == next.campaign and earliest <= last.at <= at { return true }
  }

  false
}
