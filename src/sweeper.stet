// Removes old rows in the background. A stream removes its own as it goes, but a leap in its time
// can leave more than one change should handle. The same goes for settling sales.
import tasks
import server/rules
import ./books { BookId }
import ./state { State, database, settled_entries_per_change }

const rows_per_change = 2_000

pub fn run() {
  while tasks.sleep(5s) is :woke {
    sweep() catch e {
      if not tasks.is_canceled() { Log.line("can't settle sales or remove old rows: {e}") }
    }
  }
}

// The books take turns, so that a busy one can't hold up the others.
fn sweep() {
  loop {
    ids = database.state().books_to_sweep()
    if ids.is_empty() { return }
    sweep_once(ids)
  }
}

pub fn sweep_once(ids: [BookId]) {
  for id in ids {
    database.change(rules.no_caller(), (state, tx) => {
      tx.allow_when_full()
      sweep_book(edit state, id)
    })
  }
}

// Settles one change's worth of due sales, and removes as many old rows.
pub fn sweep_book(edit state: State, id: BookId) {
  claim state.follows(old state, id)

  _ = state.settle_due_sales(id, settled_entries_per_change)
  state.remove_old_rows(id, rows_per_change)
}
