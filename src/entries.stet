// Counts the entries that each client keeps, against its quota.
part of state

pub fn State.is_out_of_room(self, id: BookId, max_entries: Size) -> Bool {
  @books.get(id) is some(book) and @entries(book.client) >= max_entries
}

// Old rows count until they're removed, so a client that's out of room is full only if it has none.
// Returns the client's books that have some, or no books if it has room already.
pub fn State.books_to_sweep_for_room(self, id: BookId, max_entries: Size) -> List<BookId> {
  claim if succeeds {
    every other in result { @owner(other) == @owner(id) }
  }

  if not @is_out_of_room(id, max_entries) { return [] }
  ids = @books_to_sweep().filter(other => @client_of(other) == @client_of(id))
  if ids.is_empty() { fail Rejection.full }
  ids
}

fn State.client_of(self, id: BookId) -> Text? {
  @books.get(id)?.client else @dropped.get(id)?.client
}

fn State.entries(self, client: Str) -> Size { @entries_by_client.get(client) else 0 }

fn State.count_entries(edit self, client: Str, change: Int) {
  @entries_by_client.put(client, @entries(client) + change)
}
