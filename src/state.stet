// The stored data, and the rules that every change to it has to follow.
import server/saved_state
import server/store
import ./books { Book, BookId, Settings }
import ./rejection { Rejection }
import ./values { Name }

data BookIndexes { name: store.Index<(Text, Text)> }

BookIndexes is store.Indexes<BookId, Book> {
  fn add_keys(edit self, _id: BookId, row: Book) { @name.add_unique((row.client, row.name)) }
}

pub type State {
  books: store.Table<BookId, Book, store.InMemory, BookIndexes> = store.Table(),
  books_created: Int = 0,
}

pub State is store.Tables

pub const database = saved_state.Database<State>.new()

pub State is saved_state.Stored {
  fn rules(_before: State, _after: State, edit _tx: saved_state.Tx) {}
}

// Finds a client's book, or creates it if it's new and has settings. A book's settings never
// change.
pub fn State.open_book(edit self, client: Str, name: Name, settings: Settings?) -> BookId {
  if @books.find(it => it.name, (client, name)) is some((id, found)) {
    if settings is some(chosen) and chosen != found.settings { fail Rejection.conflict }
    return id
  }

  chosen = settings else fail Rejection.no_book
  @books_created += 1
  id = BookId(@books_created)
  @books.insert(id, Book(client, name, chosen))
  id
}

pub fn State.book(self, id: BookId) -> Book { @books.get(id) else fail Rejection.no_book }
