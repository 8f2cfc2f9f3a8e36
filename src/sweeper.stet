// Removes old rows in the background. A stream removes its own as it goes, but a leap in its time
// can leave more than one change should handle.
import tasks
import server/rules
import ./books { BookId }
import ./state { database }

const rows_per_change = 2_000

pub fn run() {
  while tasks.sleep(5s) is :woke {
    sweep() catch e {
      if not tasks.is_canceled() { Log.line("can't remove old rows: {e}") }
    }
  }
}

// The books take turns, so that a busy one can't hold up the others.
fn sweep() {
  loop {
    due = database.state().books_with_old_rows()
    if due.is_empty() { return }
    sweep_once(due)
  }
}

// Removes one change's worth of old rows from each of the books.
pub fn sweep_once(due: [BookId]) {
  for id in due {
    database.change(rules.no_caller(), (state, tx) => {
      tx.allow_when_full()
      state.remove_old_rows(id, rows_per_change)
    })
  }
}
